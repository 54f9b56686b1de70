# Notes

## Open questions
Should a watchdog's second try be left out too? In `01 10`, quiet, `2F`, quiet, `2F`, quiet, the first 2F
ends the hung boot. The second has no boot to end, so it begins one, as any code would. That one is then
listed as a second hang, after a gap, though the board never came back.

The owner has settled these, and README.md gives the limits that follow:
- A baseline doesn't override rule 4.
- A declaration lapses at the hang limit, or with new firmware, despite rule 3. A lab with slow
  restarts raises `--hang-after`.
- README.md's wire format is ours. Sessions needn't count upward, and go in the order first heard.
  Rule 5 leaves out README.md's three cases of late datagrams.
- A wrong sequence number, or a restart without a new session, is the adapter's fault.
- Quiet straight after a gap isn't a hang. The lab lists the OS's codes as `ignore`.
- A board's first boot is taken as whole. The size limits stay.
- A firmware's only good boot sets its usual restarts, and loops of equal length keep their order.
- The choices below about windows stand, as does the time that FIRMWARES takes at 100,000 firmwares.

## Rules that must always hold
1. An ordering is learned only if every complete, successful boot of that firmware obeys it. The
   same goes for "this code is required" and "this code never repeats".
2. A checkpoint lost in a datagram gap is never called skipped, in any pass.
3. A declared intentional restart stays part of the same boot.
4. Nothing that a complete, successful boot did is ever reported as a departure. Nor is anything that
   it did in a later pass reported as a departure after a restart.
5. A datagram that comes twice, or a little out of order, changes no boot.
6. A hang that has been reported is never lost, whatever the network or the collector does next.
7. What's learned about later passes is obeyed by every later pass of every complete, successful boot
   of that firmware, whenever it was saved.
8. A window never changes a boot's departure or a loop's length.
9. Two windows that meet count each failed boot in them exactly once.
10. A group's `end` lines add up to its `boots`, as do its `board` lines, and no rate exceeds 100%.
11. A baseline only regroups failures. Each failed boot in the window is still counted exactly once.
12. Asking with a baseline changes nothing that's saved, and no later answer.
13. A restart code from a board that's been quiet for the hang limit never changes its hung boot.
14. A stage code that only one of two firmwares sends never changes how SLOWER compares them.
15. An undeclared loop's `resets` counts only boots that are known to have reset.

## Other rules
- A boot is complete if it has no gap. One that may be the second half of a declared restart begins
  with a gap. That's when a declaration, a gap or an adapter's restart has come since the last start
  or success.
- A boot that's cut short is `unknown`, and not a failure, if a success or a declaration may have been
  lost. So is one that's interrupted by a new session, a new firmware or a clock that goes back.
- Hangs go by the adapter's clock, and a silent adapter isn't one. A hung boot that goes on was only
  slow, and leaves the failures. It goes on with a stage or success code.
- A watchdog's restart code is in no boot even if it names another firmware, or its clock has gone back.
  The board is then `idle` in BOARDS until its next code.
- Codes between a success and the next start are ignored.
- A missing datagram is awaited for 2 seconds, or until more than 64 later ones have come. After that
  it's stale. A new session waits in the same way for the end of the old one, whose datagrams are
  then stale for a minute.
- After a gap, a boot is only checked for unfamiliar codes, repeats and how it ended. A code that was
  missing before it may be in the gap, so `skipped X` becomes `reached Y before X`, even after a hang.
- BOARDS shows the firmware in the last datagram that was heard, even a stale one.
- "Precedes" compares two codes' first appearances, in the boots or the later passes that have both.
- A code is required after a restart if every later pass of every complete, successful boot has it,
  including the passes that end in another restart. With no such pass, nothing is learned.
- `skipped X after a restart` means that this pass never reaches X, and the boot has no gap anywhere.
- If the whole boot and its pass both depart at one checkpoint, the whole boot's departure stands.
- A code repeats if it comes twice with no declared restart or gap in between.
- Failures are judged by the model as it is when they're asked for. One good boot is enough for a model.
- With a baseline, rule 4 covers the good boots of both firmwares. The firmware's own add no requirement
  or ordering, but a code that one of them had is familiar, one that it lacked is optional, one that it
  repeated may repeat, and an ordering that it broke doesn't hold. Later passes go the same way. If the
  firmware's own model is full, only the orderings that both models hold are kept.
- A baseline's name is all that follows the first `=`. A bad one is refused before anything is looked up.
- A reset loop is 3 or more undeclared resets in a row, or any boot with at least 3 more declared
  restarts than is usual. That's the median over the firmware's complete, successful boots, the lower
  of the middle two if their count is even, and 0 if there are none.
- A loop isn't a departure. One that succeeded is still learned from, and stays out of FAILURES.
- `unknown` boots of the same firmware don't end a run of resets, but any other boot does. The loop's
  boots are those that reset, and only they give its first boot, its last code and its place in a window.
- Of two loops of equal length, one that succeeded comes first.
- A boot's `began` is the collector's clock as it saves the boot's first checkpoint. That's about a
  second after the checkpoint came at most, or three after a gap, unless saving has fallen behind.
- A window's time is read to the nanosecond, and has to fall in the years 0 to 9999 in UTC. Its offset
  is `Z` or like `+08:00`, and not `+08` or `+0800`. A bad window is refused before anything is looked up.
- Given a window, FIRMWARES lists a firmware whose only boot in it is still booting, with zero counts.
- In a group's `see=`, boards with equally many boots go by name. Groups of equal size go by their
  first boots in the window: ended before open, and then by board and number.
- GROUP's `end` lines go by size, then by the lower code, then hung before reset. Its boards go by the
  highest rate before rounding, then the larger `of`, then name. One whose `of` is 0 has no line, even
  if it has unknown boots.
- A stage lasts from its code to the next stage's, even across a declared restart, or to the boot's end.
  Its repeats are added up by the pass that they began in, and the longest total counts. It's slower on
  a board if its median is up by both 20% and 10 ms between the two samples.
- A boot of over 4,096 steps counts as hung until it succeeds. It keeps those steps, a gap and its last,
  and counts all its declared restarts.
- A model learns no new orderings past 500,000 pairs (about 1,000 codes), but still unlearns them. Whole
  boots and later passes each have that many.
- Datagrams are saved every second. Those that a crash or a full disk loses become gaps.
- Datagrams are dropped past 10,000 boards, 100,000 firmwares, or 100,000 that are waiting to be saved.
  So is one that names a fifth firmware while its board has four others waiting their turn.
- New roles in `--codes`, or a new `--hang-after`, take a restart and only apply to later checkpoints.
