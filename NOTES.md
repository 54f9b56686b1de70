# Notes

## Open questions
- **Does a declared restart ever lapse?** SPEC.md says that it stays part of the same boot. But if
  the board declares one and then hangs, the next start is the rack's power cycle, and joining the
  two would hide the hang. So a declaration lapses once the board has been quiet for the hang limit.
- **What do the real adapters send?** SPEC.md gives no format, so README.md defines one.

## Rules that must always hold
1. An ordering is learned only if every complete, successful boot of that firmware obeys it. The
   same goes for "this code is required" and "this code never repeats".
2. A checkpoint lost in a datagram gap is never called skipped.
3. A declared intentional restart stays part of the same boot.
4. Nothing that a complete, successful boot did is ever reported as a departure.
5. A datagram that comes twice, or a little out of order, changes no report.
6. A hang that was seen is never lost, whatever the network or the collector does next.
