# Notes

README.md explains the terms. A good boot is a complete, successful one.

## Rules that must always hold
1. An ordering is learned only if every good boot of that firmware obeys it, whenever it was saved. The
   same goes for "this code is required" and "this code never repeats". What's learned about later passes
   is likewise obeyed by every later pass of those boots.
2. A checkpoint lost in a datagram gap is never called skipped, in any pass.
3. A declared intentional restart stays part of the same boot. The declaration lapses at the hang limit,
   or with new firmware.
4. Nothing that a good boot did is ever reported as a departure. Nor is anything that it did in a later
   pass reported as a departure after a restart. With a baseline, that covers both firmwares' good boots.
5. A datagram that comes twice, or a little out of order, changes no boot, apart from README.md's three
   cases of late datagrams.
6. A hang that has been reported is never lost, whatever the network or the collector does next. A restart
   code from a board that's been quiet for the hang limit never changes its hung boot.
7. A window never changes a boot's departure or a loop's length.
8. Each failed boot in a window is counted exactly once, as it is across two windows that meet. A baseline
   only regroups them.
9. A group's `end` lines add up to its `boots`, as do its `board` lines, and no rate exceeds 100%.
10. Asking with a baseline changes nothing that's saved, and no later answer.
11. A stage code that only one of two firmwares sends never changes how SLOWER compares them.
12. An undeclared loop's `resets` counts only boots that are known to have reset.

## Other rules
- A boot that may be the second half of a declared restart begins with a gap. That's when a declaration,
  a gap or an adapter's restart has come since the last start or success.
- A boot that's cut short is `unknown`, and not a failure, if a success or a declaration may have been
  lost. So is one that's interrupted by a new session, a new firmware or a clock that goes back.
- Hangs go by the adapter's clock, and a silent adapter isn't one. A hung boot that goes on was only
  slow, and leaves the failures. It goes on with a stage or success code.
- A watchdog's restart code is in no boot even if it names another firmware, or its clock has gone back.
  The board is then `idle` in BOARDS until its next code.
- Codes between a success and the next start are ignored.
- Sessions needn't count upward. A new one waits for the end of the old one as it would for a missing
  datagram, and the old one's datagrams are then stale for a minute.
- BOARDS shows the firmware in the last datagram that was heard, even a stale one.
- "Precedes" compares two codes' first appearances, in the boots or the later passes that have both.
- A code is required after a restart if every later pass of every good boot has it, including the passes
  that end in another restart. With no such pass, nothing is learned.
- A code repeats if it comes twice with no declared restart or gap in between.
- Failures are judged by the model as it is when they're asked for. One good boot is enough for a model.
- With a baseline, the firmware's own good boots add no requirement or ordering. But a code that one of
  them repeated may repeat, and an ordering that it broke doesn't hold. Later passes go the same way. If
  the firmware's own model is full, only the orderings that both models hold are kept.
- A baseline's name is all that follows the first `=`. A bad one is refused before anything is looked up.
- A reset loop is 3 or more undeclared resets in a row, or any boot with at least 3 more declared
  restarts than is usual. A firmware's only good boot sets the usual number, which is 0 if it has none.
- A loop isn't a departure. One that succeeded is still learned from, and stays out of FAILURES.
- Any boot but a `reset` or `unknown` one of the same firmware ends a run of resets. The loop's boots are
  those that reset, and only they give its first boot, its last code and its place in a window.
- Of two loops of equal length, one that succeeded comes first. Otherwise they keep the order in which
  they're found.
- A boot's `began` is the collector's clock as it saves the boot's first checkpoint. That's about a
  second after the checkpoint came at most, or three after a gap, unless saving has fallen behind.
- A window's time is read to the nanosecond, and has to fall in the years 0 to 9999 in UTC. Its offset
  is `Z` or like `+08:00`, and not `+08` or `+0800`. A bad window is refused before anything is looked up.
- Given a window, FIRMWARES lists a firmware whose only boot in it is still booting, with zero counts.
- In a group's `see=`, boards with equally many boots go by name. Groups of equal size go by their
  first boots in the window: ended before open, and then by board and number.
- GROUP's `end` lines go by size, then by the lower code, then hung before reset. Its boards go by the
  highest rate before rounding, then the larger `of`, then name. One whose `of` is 0 has no line, even
  if it has unknown boots.
- A stage lasts from its code to the next stage's, even across a declared restart, or to the boot's end.
  Its repeats are added up by the pass that they began in, and the longest total counts. It's slower on
  a board if its median is up by both 20% and 10 ms between the two samples.
- A boot of over 4,096 steps counts as hung until it succeeds. It keeps those steps, a gap and its last,
  and counts all its declared restarts.
- A model learns no new orderings past 500,000 pairs (about 1,000 codes), but still unlearns them. Whole
  boots and later passes each have that many.
- Datagrams are saved every second. Those that a crash or a full disk loses become gaps.
- Datagrams are dropped past 10,000 boards, or 100,000 that are waiting to be saved. So is one that names
  a fifth firmware while its board has four others waiting their turn.
- New roles in `--codes`, or a new `--hang-after`, take a restart and only apply to later checkpoints.
