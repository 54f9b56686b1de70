# Reviews

## 2027-01-08, at 17496b5
One bug, which is slowness. No wrong answer, panic or lost boot was found beyond the gaps below.

Tried, on the built program over real sockets:
- 300 drawn firmwares, with restarts, in shuffled and repeated datagrams. All 17,149 findings, with and
  without a baseline, agreed with a separate judge written from README.md and NOTES.md.
- Odd windows, options, names and datagrams, the longest command, and descriptions in Chinese.
- 200 boards in real time, with 150 to 4,000 codes a boot and up to 3,300 datagrams a second, some
  runs with reports going on. No datagram was lost.
- Eight kills while busy, 40 engineers at once, a second collector on the same data, data behind a
  link, and each data file cut in half. The collector kept its answers, or refused to start.

Below, 01 is `start`, 2F is `restart`, A0 is `success` and E5 is `ignore`. G is `01 10 20 30 40 A0`.

### Bug: FAILURES and GROUP take minutes when failed boots differ in their retries
Input: a boot is 01, the 998 codes 1000 to 13E5, and A0. Four of them (100A, 1014, 101E and 1028) are
retried. Board a runs v1 and sends one good boot, with each of the four twice in a row. Then 200 boards
on v2 send 100 boots each, with each of the four 1 to 9 times at random, and hang just before A0. That's
a new build that never boots, for a seventh of README.md's night. Ask `FAILURES v2 baseline=v1`.

Right answer: the one group, `boots=20000 boards=200 … hung after 13E5`, in a few seconds. README.md
says that "with the largest models, a baseline adds about 0.15 s", and gives no limit that this passes.

What it did: it gave that group after **130 s**.

| 20,000 failures of 1,000 codes | Time |
|-|-|
| `FAILURES v2`, while v2 has no good boot | 1.1 s |
| `FAILURES v2 baseline=v1` | 130 s |
| `FAILURES v2`, once v2 has one good boot | 127 s |
| `FAILURES v2 baseline=v1`, if every failure has the same retries | 0.7 s |

With retries and six codes in any order, 7,000 such failures (5% of a night) took 61 s, and
`GROUP b0 1 baseline=v1` took 53 s more. With 150 codes, a whole night's 143,800 failures took 15 s
with a baseline and 1.9 s without. Datagrams were still collected meanwhile.

### For the owner to decide
1. **One good boot of the new firmware can cancel what a baseline shows.** This is NOTES.md's open
   question. v1 sends G. On v2, `01 10 30`, `01 10 77` and `01 10 10` hang, and
   `FAILURES v2 baseline=v1` says `skipped 20`, `unfamiliar 77` and `repeated 10`. After v2 boots once as
   `01 10 10 77 30 40 A0`, all three are just `hung after`, and the reply doesn't say why. README.md says
   so, but the ticket says that the baseline's boots show what's normal.
2. **A loss after a hang moves it to another group.** With G learned, a hung `01 10 30` is `skipped 20`.
   If the 01 of its power cycle is then lost, it becomes `reached 30 before 20` with `after-gap=0`, though
   the board never reached 20. So one fault is split between two groups.
3. **One lost datagram can hide a reset loop.** A board sends `01 10 20` five times and then G, and the
   third 10 is lost. `LOOPS` is `OK 0`, since that boot is `unknown` and leaves two runs of two.
4. **SLOWER says `OK 0` when it had nothing to compare.** One board boots `old` ten times, and another
   boots `new` ten times, ten times as slowly. `SLOWER new old` looks just as if nothing were slower.
5. **A datagram can be given up in far less than 2 seconds.** One that 80 others overtook became a gap,
   so its good boot wasn't learned from. NOTES.md has the limit of 64, but README.md's Limits doesn't.
6. **A lost heartbeat and a lost start code together hide a hang.** A board hangs at `01 10 20`, and the
   only heartbeat that shows it comes 5 s late. Its next boot succeeds, but that 01 is lost. The two
   become one successful boot with a gap. Regular heartbeats make this rare.

The owner has already settled these, and each went as README.md's Limits says:
- A hang is missed after a lost last datagram, too high a sequence number, two sessions heard in the
  wrong order, a copy that's over a minute late, or a clock that goes back ahead of a heartbeat.
- A slow declared restart is called a hang, as is an unlisted OS code after a gap.
- A skip shows as a plain hang past about 1,000 codes, or if a board's first boot was half of a restart.

## 2027-01-08, a second review, at 3a09bc9
One more bug, which is a slow upgrade. No wrong answer, panic or lost saved boot was found beyond the
gaps below. The code hasn't changed since the review above, so its bug still stands.

Tried, on the built program over real sockets, where that review didn't look:
- Upgrades from data that af19980 (before later passes) and 4a908cb (before windows) had saved, with
  open, hung and waiting boots. From af19980, also a whole night, and eight kills during its first
  start. Going back to 4a908cb and forward again kept every count.
- Writes that fail for 15 s, by a limit on file size, since a really full disk wasn't at hand. Reports
  went on, saving resumed by itself, and what was lost became gaps.
- 18,160 drawn boots with known endings, some with 64-character names. For 60 firmwares, `LOOPS`,
  `SLOWER` and the groups' sizes agreed with a separate judge. For 60 more that lost 6% of their
  datagrams, no group was made up or too large.
- 200 boards in real time, all starting together, or at 6,700 datagrams a second, or with a code that
  differs in every boot. Also `MODEL`, `ORDER` and `SLOWER` at 1,000 codes during a run. None was lost.
- Empty and 65,507-byte datagrams, 3,000 commands sent at once, a restart with 100,000 firmwares, and
  lists of codes in Big5 and UTF-16, which are refused with a clear message.

Setting the collector's own clock back wasn't tried. The roles and G are as above.

### Bug: the first start on older data takes over a minute when good boots differ in their retries
Input: build af19980, the version before later passes were learned. 200 boards on v1 send it 75 boots
each, of which 99% are good. A good boot is `01 10 2F 01`, the 996 codes 1000 to 13E3, and A0. Four of
those (100A, 1014, 101E and 1028) each come 1 to 9 times in a row, at random. Stop it, and start today's
program on its data.

Right answer: it listens within a few seconds. README.md says that this start "takes a few seconds for
15,000" boots, and these boots are within its limits.

What it did: it listened after **91 s**. On a copy of the old data it was stopped after 60 s, and the
next start still took 75 s. Until it listens, engineers are refused and the whole rack's datagrams are
lost. Its counts were right afterward, and the start after that took 0.03 s.

| Saved by af19980 | Without retries | With them |
|-|-|-|
| 15,000 boots of 1,000 codes | 0.7 s | 91 s |
| 144,000 boots of 150 codes | 2.3 s | 11 s |

This only affects a lab that still has such data. Unlike the bug above, it needs no report to be asked.

### For the owner to decide
1. **A board that never comes back from a reboot isn't a failure.** It sends G and E5, and its adapter's
   heartbeats then show eight quiet hours. `FAILURES` is `OK 0`, and `BOARDS` says `idle` with
   `silent=4s`, just as for a healthy board between boots. So a hang before the start code is never seen.
   README.md's Limits doesn't say so.
2. **One code from a power cycle or a watchdog erases a reported hang.** NOTES.md says that a hung boot
   that goes on was only slow, but these two never went on booting:
   - With G learned, two boards are listed as `hung after 20` and `hung after 30`. Each power cycle sends
     an unlisted FF before 01. They become one group, `unfamiliar FF`, and `FIRMWARES` says `hung=0`.
   - `01 10 77` hangs, and is listed as `unfamiliar 77`. A watchdog then sends 2F, and G follows. That
     becomes one good boot, so it leaves `FAILURES`, and 77 is learned as normal.
3. **SLOWER misses a delay that follows a new checkpoint.** On `old`, 20 to 30 takes 500 ms. `new` adds
   25 between them, 10 ms after 20, and takes 5,010 ms in all. After ten boots of each on one board,
   `SLOWER new old` is `OK 0`. If a third build only drops 25 again, it gets `10->5010ms stage 20`
   against `new`, though it's no slower.
4. **SLOWER names many boards when nothing has changed.** 200 boards boot 100 times. Stage 20 takes
   500 ms, and is retried once in half of the boots, at random, all night. `SLOWER v1` gives
   `boards=41 worst=b0:500->1000ms,… stage 20`. That follows NOTES.md's rule on medians, but reads as a
   real slowdown.
5. **One faulty adapter can shut out every later firmware.** Its heartbeats alone name 100,000 firmwares,
   as with a counter in the name. Even after a restart, another board's datagrams for a new `v2` are
   dropped, so its hang is lost and `FAILURES v2` is `not-found`. `STATUS` counts them as dropped, but the
   log says nothing, and no command frees a name. NOTES.md has the limit, which the owner has kept.
6. **MODEL can list codes against their learned order.** After `01 11 12 13 20 A0` and `01 20 30 A0`, it
   lists 01, 11, 12, 30, 13, 20, A0, while `ORDER` rightly says that 20 precedes 30. README.md promises no
   order, but the list reads like one.
7. **An adapter whose clock restarts with its board hides every reset.** It sends three good boots, five
   of `01 10` and a good one, each timed from 0 ms. Only the first is learned, the five are `unknown`,
   `FAILURES` and `LOOPS` are `OK 0`, and `BOARDS` says `gaps=0`. NOTES.md has the rule, but README.md's
   part on adapters doesn't say outright that `ms` has to keep rising across resets.
