# Boot Checkpoint Comparer

This server is for a lab that reboots racks of prototype boards all night to catch rare hangs. As a board
starts up it emits numbered *checkpoint* codes, and an adapter on the board sends them here over UDP. The
server, which is called the collector, learns from each firmware's successful boots what a normal one looks
like. In the morning, engineers connect over TCP to read the failed boots grouped by where they first went
wrong, the boards that they came from, any reset loops, and the stages that have become slower.

## How it works
- The collector divides each board's checkpoints into *boots*. A boot begins with a start code, and has
  `succeeded` once it reaches a success code. It fails as `hung` if it goes quiet for too long, or as
  `reset` if another start code cuts it short. If there's no telling how it ended, it's `unknown`.
- Firmware can send a restart code to say that its next reset is intentional. Such a *declared restart*
  stays in the same boot. It begins a *later pass*, which runs to the next start code or the boot's end.
- UDP can lose datagrams, so a *gap* marks each place in a boot where checkpoints may be missing. A boot
  with no gap is *complete*, and a complete, successful boot is called *good*.
- A firmware's *model* is what's been learned from its good boots: which codes are required, which precede
  others and which may repeat. A failed boot's *departure* is the first place where it breaks the model.

## Trying it
Build the collector, and start it with no saved data:

    stet build
    tmp/main --adapters 127.0.0.1:7400 --listen 127.0.0.1:7401 --codes codes.example.txt

In [codes.example.txt](codes.example.txt), 01 is the start code and A0 is the success code. Open bash in
another terminal, and define two functions that play an adapter and an engineer:

    send() { echo "BCC1 $*" > /dev/udp/127.0.0.1/7400; }
    ask() {
      echo "$*" >&3; read -r word count <&3; echo "$word $count"
      [ "$word" = OK ] && head -n "$count" <&3
    } 3<>/dev/tcp/127.0.0.1/7401

Now have the boards slot1 and slot2 each boot the firmware v1. Then slot1 boots again, misses code 20 and
goes quiet for over a minute. Each checkpoint is written as `code@milliseconds`.

    send slot1 v1 1 0 01@0 10@40 20@90 30@900 A0@1500
    send slot2 v1 1 0 01@0 10@40 20@90 30@900 A0@1500
    send slot1 v1 1 5 01@5000 10@5040 30@5090
    send slot1 v1 1 8 idle@70000
    sleep 2
    ask FAILURES v1

The reply has one group of failures, and gives slot1's second boot as its example:

    OK 1
    boots=1 boards=1 after-gap=0 see=slot1#2 skipped 20 (memory training)

To see whether one board is to blame, open that boot's group:

    ask GROUP slot1 2

The reply shows how the group's boots ended, and how often each board failed in that way:

    OK 4
    boots=1 boards=1 after-gap=0 see=slot1#2 skipped 20 (memory training)
    end boots=1 hung after 30 (PCIe scan)
    board slot1 boots=1 of=2 rate=50.00% unknown=0 see=2
    board slot2 boots=0 of=1 rate=0.00% unknown=0 see=-

A new firmware may have no good boot to learn from. Have slot3 hang on v2, and judge it by v1's model:

    send slot3 v2 1 0 01@0 10@40 30@90
    send slot3 v2 1 3 idle@70000
    sleep 2
    ask FAILURES v2 baseline=v1

Without `baseline=v1`, the reply could only say that it hung after 30. With it, the reply is:

    OK 1
    boots=1 boards=1 after-gap=0 see=slot3#1 skipped 20 (memory training)

## Running it in a lab
Adapters send to the address in `--adapters`, and engineers connect to the one in `--listen`. There's no
sign-in on either port, so keep both on the lab's own network. `--codes` is the lab's list of meanings,
which codes.example.txt explains. `--hang-after` is how long a booting board may be quiet, which is `60s`
by default. `--data` is the folder to save in, which is `data` by default.

Boots are never deleted. A night of 200 boards, each booting 720 times through 150 codes, takes about 400 MB.

## What an adapter sends
A datagram is ASCII text of up to 1,472 bytes, and gets no reply.

    BCC1 board firmware session sequence code@ms code@ms …
    BCC1 board firmware session sequence idle@ms

- `board` and `firmware` are up to 64 printable characters, with no spaces.
- `session` is any 32-bit number, and has to change whenever the adapter itself restarts. The
  adapter has to stay on while its board resets.
- `sequence` is the number of the datagram's first checkpoint. A session counts them from 0.
- `code` is hexadecimal, up to FFFF. `ms` is the adapter's own clock. It and `sequence` have 48 bits.
- `idle` is a heartbeat. It says that every checkpoint up to that time has been sent, and that the
  next will be number `sequence`. Send one every few seconds, so that a hang shows at once.

## What an engineer asks
A command is one line. The reply is `OK n` and then n lines, or `ERR` and one of `not-found`,
`unavailable`, `busy` and `bad-command`. The last two close the connection.

| Command | Reply |
|-|-|
| `FAILURES firmware [baseline=FIRMWARE] [window]` | Failed boots by first departure, largest group first. `see` has the five boards with the most, each as `board#boot` with its latest |
| `GROUP board number [baseline=FIRMWARE] [window]` | That hung or reset boot's group, how its boots ended, and each board's rate |
| `LOOPS firmware [window]` | Reset loops, longest first, including those that ended in success |
| `SLOWER firmware [baseline]` | Stages that are slower than they first were, or than on the baseline firmware |
| `MODEL firmware` | Each code that's been learned from whole boots, and whether it's required and may repeat |
| `ORDER firmware code` | The codes that it follows and precedes |
| `FIRMWARES [window]` | How each firmware's boots ended, and how many were learned from |
| `BOARDS` | What each board is doing, its gaps, its stale datagrams, and how long its adapter has been silent |
| `BOOTS board [number]` | A board's latest 100 boots, or the 100 up to that number |
| `BOOT board number` | One boot's checkpoints |
| `STATUS` | Datagrams received, saved, malformed and dropped since the collector started |

[NOTES.md](NOTES.md) has the finer rules behind these replies.

### Departures and groups
A departure is `skipped X`, `reached X before Y`, `repeated X` or `unfamiliar X`. If a boot was normal
to its end, it's `hung after X` or `reset after X`. `after-gap` counts a group's boots that had lost
checkpoints by then, and so may really have departed earlier.

A later pass may rightly differ from the first pass, so it's also judged by the later passes of good
boots. That can give `skipped X after a restart` or `reached X before Y after a restart`.

`GROUP` opens a group by any of its boots. On a board's line, `boots` counts those in the group, and `see`
has the latest five. `of` is all its succeeded, hung and reset boots on that firmware, and leaves out its
`unknown` ones.

### Windows
A *window* is `since=TIME`, `until=TIME` or both, where TIME is RFC 3339 with its offset, as in
`since=2027-01-07T18:00:00+08:00`. It has the boots whose `began`, as `BOOTS` prints it, is at or after
`since` and before `until`. What's normal still comes from all the firmware's good boots.

`GROUP` only counts the boots in the window, though the one that names the group may be outside it. `LOOPS`
lists a loop whole if any of its boots is in the window, and `FIRMWARES` leaves out a firmware that has no
boot in it.

### Baselines
Give `baseline=FIRMWARE`, in any order with `since` and `until`, to judge a firmware's failures by another
firmware's good boots, whatever the window. `FAILURES v2 baseline=v1` still only counts v2's boots. To open
one of its groups, give `GROUP` the same options, as in `GROUP slot3 1 baseline=v1`. A baseline that's
unknown, or has no good boot, is `not-found`.

What one of v2's own good boots did is still never a departure. So once v2 has booted without 20, it's no
longer said to skip 20, and a code that it has booted with isn't unfamiliar.

### Slower stages
`SLOWER` compares each board with itself, on two samples of its good boots. With a baseline, those are its
latest 20 on each firmware. Without one, they're its earliest 20 and its latest 20, or half each if it has
fewer than 40. So a board needs 5 good boots on each firmware, or 10 without a baseline. If no board has
enough, the reply is `ERR not-found`.

A code begins a stage only if at least 5 boots in each sample have it. Any other code's time counts
toward the stage before it, if there is one.

## Limits

### Hangs and restarts
- A board that never sends its start code after a good boot is `idle`, and isn't a failure.
- A declared restart that outlasts `--hang-after` is called a hang, so raise that if restarts are slow.
  One that brings new firmware also ends the boot. The next boot begins with a gap, and isn't learned from.
- A restart code from a boot that's been quiet for `--hang-after` is taken for a watchdog's. The boot ends
  as hung, the code is in no boot, and the next boot begins with a gap. So a slow stage just before a
  restart is called a hang.
- If a watchdog keeps trying a dead board, every second try is listed as another hang, after a gap.
- List a power cycle's codes as `ignore`, or a hung boot seems to go on.
- A board's first boot is taken as whole, even if its adapter was plugged in during a declared restart.

### Lost and late datagrams
- A missing datagram is awaited for 2 seconds, but one that more than 64 others overtake becomes a gap
  sooner. If it comes after that, it's counted as stale.
- A lost heartbeat and a lost start code together can hide a hang, since the hung boot and the next one
  then look like one boot with a gap.
- A board that goes quiet straight after a gap isn't called hung, so a hang is missed if its last
  datagram is lost. List the OS's codes as `ignore`, or after a gap one looks like a boot that hangs.
- A gap later in a failed boot, even after its hang, turns `skipped X` into `reached Y before X`, since X
  may be in the gap. So one fault can fill two groups.
- An `unknown` boot of the same firmware doesn't end a run of resets, or count in it. So a lost success
  can join two runs into one loop.

Late datagrams can change a boot, and hide a hang, in three cases:
- Two new sessions are taken in the order first heard. If that's wrong, the live one's next minute
  becomes a gap.
- A copy that comes over a minute after its session ended looks like a new session, and does the same.
  Its boots are also counted again.
- If a checkpoint whose clock has gone back overtakes a heartbeat, a hang that only that heartbeat
  showed is missed.

### Faulty adapters
- `ms` has to keep rising across the board's resets, or they're all `unknown`.
- If an adapter sends a sequence number that's too high, or restarts without a new session, all its
  datagrams are stale until their numbers catch up, and its board's hangs are missed. In `BOARDS`, its
  `stale` count keeps rising while `boots` stands still. To cure it, have it begin a new session, with a
  number that it hasn't just used.
- There's room for 100,000 firmware names, and they're never freed. Once one faulty adapter has used them
  up, every datagram that names a new firmware is dropped.

### Reading the reports
- A stage that's often retried can be called slower by chance.
- `MODEL`'s list isn't the learned order, which `ORDER` gives.

### Size and speed
- Past about 1,000 different codes, a skip may show as a plain hang.
- Nothing is learned from a boot of over 4,096 steps. A *step* is a checkpoint, a declared restart or a gap.
- With ten nights of 15,000 boots saved and 5% failing, a report on one night takes about 0.1 s. But
  `FAILURES`, `GROUP` and `LOOPS` read all of the firmware's unsuccessful boots, whatever the window, and
  `LOOPS` its successful loops too, so they slow down as those build up. Given a window, `FIRMWARES`
  takes 3 s at the limit of 100,000 firmwares.
- `FAILURES` and `GROUP` take about 0.2 s for each million checkpoints that they judge, or twice that in
  later passes, however the failures differ and with or without a baseline. That's about 4 s for 20,000
  failures of 1,000 codes. The largest models add about 0.15 s and 50 MB to a report, or 0.35 s and
  70 MB with a baseline.

## What's proved, and what's only tested
A rule that's proved holds for every input, and `stet prove --thorough` checks those. One that's only tested
holds for the cases that `stet test --thorough --scripts` tries.

The next four rules are proved of every change to the saved data. They assume that Stet's store works as
it says, and aren't checked again when the data is read back.
- A firmware's model agrees with every good boot of it that's saved. It has no ordering that one of them
  broke, requires no code that one lacked, and allows every code and repeat that one had.
- The same goes for what's learned about later passes. Learning from the later passes that an earlier
  version saved is only tested.
- No boot disappears. It keeps all its steps or else has a gap, and once it has a gap it always will.
- A hung boot of up to 4,096 steps stays hung unless it gets another checkpoint.

The rules below are each proved of one part of the program. The code that joins the parts is only tested.
For example, a boot that a report is given is proved to be counted once, but it's only tested that the
report is given each of the right boots once, with the right firmware's model and the right baseline's.

Putting datagrams in order:
- No datagram crashes the code that reads it.
- Within a session, checkpoints are passed on unchanged, in order and never twice. Every jump in their
  numbers is a gap. A checkpoint that's waiting its turn is never passed over.
- There's no gap or new session until some datagram has waited 2 seconds, or 64 are already waiting.

Dividing checkpoints into boots:
- Every checkpoint goes in a boot, unless its role is `ignore`, it comes between a success and the
  next start, or it's a watchdog's restart code.
- A gap or a new session is marked in the boot in progress, and in the next boot that gets a checkpoint.
- A heartbeat that comes twice, or is overtaken by a later heartbeat or checkpoint, changes no boot, if
  no checkpoint is lost and the adapter's clock runs forward.
- A declared restart stays in the same boot, if nothing is lost, the firmware is the same, the adapter's
  clock runs forward and the board isn't quiet for as long as `--hang-after`.
- If a boot is cut off in the middle of a declared restart, or a gap may hide one, the next boot has a
  gap. So that second half is never learned from, or said to skip a code.
- However long a boot is, each start code after its beginning counts as one restart.
- A hung boot of any length stays hung unless that same boot goes on. A gap or an adapter's restart
  doesn't undo the hang.
- Once a boot has been quiet for `--hang-after`, with or without a heartbeat, a start or restart code ends
  it as hung. A restart code leaves it just as it was, and the next boot has a gap. Quiet straight after
  a gap doesn't count.

Finding departures:
- Every hung or reset boot gets a departure. It's true of that boot, and is the first that can be seen.
  After a gap, only unfamiliar and repeated codes can be seen, and with no good boot to judge by, nothing
  can. So in those two cases, `hung after` and `reset after` don't mean that the boot was normal.
- A code is only called skipped if it's required, the boot (or that later pass) doesn't have it, and the
  boot has no gap.
- If the whole boot and its later pass both depart at one checkpoint, the whole boot's departure is given.
- A failure is never blamed for something that a good boot in the model did, and hasn't departed for as
  long as it does just as one did. Departures after a restart are held to good later passes in that way.
- With a baseline, that covers both firmwares' good boots. The baseline's rules are used, less those that
  the firmware's own model rules out.

Counting:
- A failed boot in the window is counted once, in its departure's group, with or without a baseline. One
  outside the window isn't counted, and a window never changes a departure.
- If a window is split in two at some time, each of its boots is in just one of the two.
- A group's counts by ending add up to its boots, as do its counts by board. No rate is over 100%, and
  each is rounded to the nearest hundredth, with halves up.
- An undeclared loop's `resets` counts only boots that are known to have reset.
- A window never changes a loop that it lists.
- The usual number of restarts is the median of the good boots' counts, or the lower of the middle two.

That an ended boot never changes is checked on every save. The compiler checks that no command can change
what's saved, or what's waiting to be.

The rest is only tested. That includes:
- Reading a datagram's fields, the list of codes and a command's options, and which baselines are refused.
- That a bad setting is refused before any data is saved.
- That a whole stream gives the same boots when its datagrams are repeated or up to 2 seconds late. It
  may not if more than 64 overtake one, or in the cases under Limits, above.
- Which sessions count as ended, and whether a boot is found to have succeeded, hung or reset.
- That a model learns all it can, and nothing from another firmware. NOTES.md has its size limits.
- That a firmware as its own baseline gets the same answer.
- The wording and order of each reply, `GROUP`'s `of` and `unknown`, and what `FIRMWARES` counts.
- Which loops are listed, which stages are slower, and when `SLOWER` has too few boots.
- That a stage code that only one of two firmwares sends doesn't change how `SLOWER` compares them.
- How long reports take. The largest test of that is slow/retries.sh, which is run by hand.
- The limits on boards, firmwares and the size of a save, and recovery from crashes and disk faults.

## Upgrading from an earlier version
The first start on data from before later passes were learned reads the saved boots before it listens.
That takes a few seconds for 15,000, or over a minute if they have 1,000 codes and nearly all differ in
their codes or order. Copy the data folder first if you may want to go back, since the earlier version
can't open it afterward. Data from before windows is also indexed again on its first start, which takes
2 to 5 seconds for 150,000 boots. Datagrams that come meanwhile are lost.
