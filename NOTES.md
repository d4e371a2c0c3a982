# Notes

## Open questions
SPEC.md is silent on these, so each has been decided as it says here.
- **What is an output's range?** The span of its calibration readings. Nothing is extrapolated, so if the lowest reading is +3 mV, the note at 0 V isn't played.
- **Is the dead band on each side of a boundary, or across it?** On each side. That's the least that keeps every wobble as wide as the dead band to one trigger. A dead band of over half a step is allowed, though a move of exactly one step is then ignored.
- **What if rounding puts one note 3 microvolts or more apart in two keys?** It counts as two notes, and triggers. That follows rule 4, but breaks rule 7 for anyone who hears them as one. It can happen if a period isn't a whole number of microvolts, and either the roots are several repeats apart or the two scales have different periods. With one degree every 100 cents, roots at 0 and 666,667 do it. So does changing from a major scale to one degree every 200 cents, at 2 V or above. Keeping the period's fraction would cure it, but would move today's pitches. A wider limit would make it rarer.
- **Should `retune` swap tunings in place?** It takes one and returns the other, so a caller who passes a stored tuning gets a silent copy, on the heap, in the audio callback. README.md shows how to avoid that. `retune(edit tuning)` would rule it out, but every caller would have to change.
- **What form do samples take?** Whole microvolts, at one volt to the octave. Correcting the input's own errors is left to the caller.

## Rules that must always hold
1. I get exactly the notes, codes and triggers of the plain integer version, however I split the stream.
2. I only hear notes that are in the current scale and the output's range, even just after I change the scale.
3. A voltage that wobbles within the dead band never fires a second trigger.
4. A trigger fires when the note changes, and at no other time. Two notes of one tuning are different, however close they are. After a change of tuning, the playable note that's nearest to the pitch last played is the same note if it's at most 2 microvolts away.
5. A note's code is the one that comes closest to its pitch, going by my readings, and is never beyond the codes that I measured.
6. No sample can crash or stall my audio callback, and processing never uses the heap.
7. Changing key never retriggers or drops a note that both keys have, while my voltage stays within that note's boundaries and dead band in the new key.

## Other rules
- A voltage exactly halfway between two notes goes to the lower note. A pitch exactly halfway between two codes gets the higher code.
- A stream's first sample fires a trigger.
- Two notes may share a code if the scale is finer than the converter. Moving between them still fires a trigger.
- After `retune`, a note that's still held has its new number, pitch, code and boundaries.
- Degrees may come in any order and from any repeat, and those that name the same note count once. Cents and ratios do if they're within a millionth of a cent once folded into one period, or if they round to the same microvolt. The root is only a note if a degree names it.
- Cents and ratios are rounded to the nearest microvolt, and so is the period. A scale that doesn't repeat at the octave can therefore drift by half a microvolt in each repeat.
- Readings may come in any order, and may be repeated exactly. They're refused unless the voltage always rises with the code, or always falls.
- A refusal names the first two readings, in order of code, that stall or go against the way that most of the others run. If one of four or more readings is wrong, it's one of those two.
