# Notes

## Open questions
- **Does a declared restart ever lapse?** SPEC.md says that it stays part of the same boot. But if
  the board declares one and then hangs, the next start is the rack's power cycle, and joining the
  two would hide the hang. So a start that follows the hang limit of quiet always begins a new boot.
  So does one with another firmware, since no one model could judge that boot. The new boot begins
  with a gap, so nothing is learned from it and it's never said to skip a code.
- **What does "precedes" mean for codes that repeat?** Here it compares their first appearances in a
  boot, in the boots that have both. So the order after a declared restart is only checked for codes
  that are new to the boot, and a code that the second pass skips isn't noticed.
- **What do the real adapters send?** SPEC.md gives no format, so README.md defines one.
- **Could an adapter count its sessions upward, and begin one whenever its clock goes back?** Rule 5
  needs an order to restore, and today's datagrams don't give one in three cases:
  - Two sessions that are both new are taken in the order that they're first heard. If that's wrong,
    the live one's next minute becomes a gap.
  - A copy that comes over a minute after its session ended looks like a new session, and does the same.
    Its boots are also counted again.
  - If a checkpoint whose clock has gone back overtakes a heartbeat, a hang that only that heartbeat
    showed is missed.
- **Might an adapter restart without changing its session, or send a wrong sequence number?** Its
  datagrams are then stale until their numbers catch up, so its hangs are missed. Only the `stale`
  count in BOARDS shows it. Taking them as a new session would instead replay late copies.
- **Should a board that goes quiet right after a gap be a failure?** The gap may have held its success,
  so it stays `booting` and then becomes `unknown`. A hang is missed if its last datagram is lost.
- **Does the running OS cause codes that aren't listed as `ignore`?** After a gap, one looks like a
  boot that then hangs. It's counted under `after-gap`.
- **Is a reset loop that ends in success still a loop?** Here a declared one isn't. Its restarts become
  the firmware's usual number, so one boot with 20 hides every later loop of up to 22.
- **Can a good boot have over 1,000 different codes, or over 4,096 steps?** Past the first limit, a
  skipped code may be reported as a plain hang, with no warning. Past the second, nothing is learned.
- **Might an adapter be first plugged in during a declared restart?** If a board's very first checkpoint
  is a start code, that boot is taken as whole. The alternative is never to learn from a first boot.

## Rules that must always hold
1. An ordering is learned only if every complete, successful boot of that firmware obeys it. The
   same goes for "this code is required" and "this code never repeats".
2. A checkpoint lost in a datagram gap is never called skipped.
3. A declared intentional restart stays part of the same boot.
4. Nothing that a complete, successful boot did is ever reported as a departure.
5. A datagram that comes twice, or a little out of order, changes no boot.
6. A hang that has been reported is never lost, whatever the network or the collector does next.

## Other rules
- A boot is complete if it has no gap. One that may be the second half of a declared restart begins
  with a gap. That's when a declaration, a gap or an adapter's restart has come since the last start
  or success.
- A boot that's cut short is `unknown`, and not a failure, if a success or a declaration may have been
  lost. So is one that's interrupted by a new session, a new firmware or a clock that goes back.
- Hangs go by the adapter's clock, and a silent adapter isn't one. A hung boot that goes on was only
  slow, and leaves the failures.
- Codes between a success and the next start are ignored.
- A missing datagram is awaited for 2 seconds, or until more than 64 later ones have come. After that
  it's stale. A new session waits in the same way for the end of the old one, whose datagrams are
  then stale for a minute.
- After a gap, a boot is only checked for unfamiliar codes, repeats and how it ended. A code that was
  missing before it may be in the gap, so `skipped X` becomes `reached Y before X`, even after a hang.
- BOARDS shows the firmware in the last datagram that was heard, even a stale one.
- A code repeats if it comes twice with no declared restart or gap in between.
- Failures are judged by the model as it is when they're asked for. One good boot is enough for a model.
- A reset loop is 3 or more undeclared resets in a row, or an unsuccessful boot with at least 3 more
  declared restarts than any complete, successful boot has needed.
- A stage lasts from its code to the next. Its repeats are added up between declared restarts, and the
  longest total counts. It's slower on a board if its median is up by both 20% and 10 ms, between two
  samples of 5 to 20 of that board's complete, successful boots.
- A boot of over 4,096 steps counts as hung until it succeeds. It keeps those steps, a gap and its last,
  and counts all its declared restarts.
- A model learns no new orderings past 500,000 pairs (about 1,000 codes), but still unlearns them.
- Datagrams are saved every second. Those that a crash or a full disk loses become gaps.
- Datagrams are dropped past 10,000 boards, 100,000 firmwares, or 100,000 that are waiting to be saved.
  So is one that names a fifth firmware while its board has four others waiting their turn.
- New roles in `--codes`, or a new `--hang-after`, take a restart and only apply to later checkpoints.
