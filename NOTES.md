# Notes

## Open questions
SPEC.md is silent on these, so each has been decided as it says here.
- **What is an output's range?** The span of its calibration readings. Nothing is extrapolated, so if the lowest reading is +3 mV, the note at 0 V isn't played.
- **Is the dead band on each side of a boundary, or across it?** On each side. That's the least that keeps every wobble as wide as the dead band to one trigger. A dead band of over half a step is allowed, though a move of exactly one step is then ignored.
- **Does a change of scale fire a trigger?** Only if the pitch changes. A held pitch that the new scale and range also have is still held.
- **What form do samples take?** Whole microvolts, at one volt to the octave. Correcting the input's own errors is left to the caller.

## Rules that must always hold
1. I get exactly the notes, codes and triggers of the plain integer version, however I split the stream.
2. I only hear notes that are in the current scale and the output's range, even just after I change the scale.
3. A voltage that wobbles within the dead band never fires a second trigger.
4. A trigger fires when the pitch changes, and at no other time.
5. A note's code is the one that comes closest to its pitch, going by my readings, and is never beyond the codes that I measured.
6. No sample can crash or stall my audio callback, and processing never uses the heap.
