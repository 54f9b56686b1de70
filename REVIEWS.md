# Reviews

## 2027-01-08, at 17496b5
One bug, which is slowness. No wrong answer, panic or lost boot was found beyond the gaps below.

Tried, on the built program over real sockets:
- 300 drawn firmwares, with restarts, in shuffled and repeated datagrams. All 17,149 findings, with and
  without a baseline, agreed with a separate judge written from README.md and NOTES.md.
- Odd windows, options, names and datagrams, the longest command, and descriptions in Chinese.
- 200 boards in real time, with 150 to 4,000 codes a boot and up to 3,300 datagrams a second, some
  runs with reports going on. No datagram was lost.
- Eight kills while busy, 40 engineers at once, a second collector on the same data, data behind a
  link, and each data file cut in half. The collector kept its answers, or refused to start.

Below, 01 is `start`, 2F is `restart`, A0 is `success` and E5 is `ignore`. G is `01 10 20 30 40 A0`.

### Bug: FAILURES and GROUP take minutes when failed boots differ in their retries
Input: a boot is 01, the 998 codes 1000 to 13E5, and A0. Four of them (100A, 1014, 101E and 1028) are
retried. Board a runs v1 and sends one good boot, with each of the four twice in a row. Then 200 boards
on v2 send 100 boots each, with each of the four 1 to 9 times at random, and hang just before A0. That's
a new build that never boots, for a seventh of README.md's night. Ask `FAILURES v2 baseline=v1`.

Right answer: the one group, `boots=20000 boards=200 … hung after 13E5`, in a few seconds. README.md
says that "with the largest models, a baseline adds about 0.15 s", and gives no limit that this passes.

What it did: it gave that group after **130 s**.

| 20,000 failures of 1,000 codes | Time |
|-|-|
| `FAILURES v2`, while v2 has no good boot | 1.1 s |
| `FAILURES v2 baseline=v1` | 130 s |
| `FAILURES v2`, once v2 has one good boot | 127 s |
| `FAILURES v2 baseline=v1`, if every failure has the same retries | 0.7 s |

With retries and six codes in any order, 7,000 such failures (5% of a night) took 61 s, and
`GROUP b0 1 baseline=v1` took 53 s more. With 150 codes, a whole night's 143,800 failures took 15 s
with a baseline and 1.9 s without. Datagrams were still collected meanwhile.

### For the owner to decide
1. **One good boot of the new firmware can cancel what a baseline shows.** This is NOTES.md's open
   question. v1 sends G. On v2, `01 10 30`, `01 10 77` and `01 10 10` hang, and
   `FAILURES v2 baseline=v1` says `skipped 20`, `unfamiliar 77` and `repeated 10`. After v2 boots once as
   `01 10 10 77 30 40 A0`, all three are just `hung after`, and the reply doesn't say why. README.md says
   so, but the ticket says that the baseline's boots show what's normal.
2. **A loss after a hang moves it to another group.** With G learned, a hung `01 10 30` is `skipped 20`.
   If the 01 of its power cycle is then lost, it becomes `reached 30 before 20` with `after-gap=0`, though
   the board never reached 20. So one fault is split between two groups.
3. **One lost datagram can hide a reset loop.** A board sends `01 10 20` five times and then G, and the
   third 10 is lost. `LOOPS` is `OK 0`, since that boot is `unknown` and leaves two runs of two.
4. **SLOWER says `OK 0` when it had nothing to compare.** One board boots `old` ten times, and another
   boots `new` ten times, ten times as slowly. `SLOWER new old` looks just as if nothing were slower.
5. **A datagram can be given up in far less than 2 seconds.** One that 80 others overtook became a gap,
   so its good boot wasn't learned from. NOTES.md has the limit of 64, but README.md's Limits doesn't.
6. **A lost heartbeat and a lost start code together hide a hang.** A board hangs at `01 10 20`, and the
   only heartbeat that shows it comes 5 s late. Its next boot succeeds, but that 01 is lost. The two
   become one successful boot with a gap. Regular heartbeats make this rare.

The owner has already settled these, and each went as README.md's Limits says:
- A hang is missed after a lost last datagram, too high a sequence number, two sessions heard in the
  wrong order, a copy that's over a minute late, or a clock that goes back ahead of a heartbeat.
- A slow declared restart is called a hang, as is an unlisted OS code after a gap.
- A skip shows as a plain hang past about 1,000 codes, or if a board's first boot was half of a restart.
