# Notes

## Rules that must always hold
These hold with any settling time and shift, with or without a clock or an input's span, and however I split the stream. They use these words:
- My voltage *chooses* a note, and I *hear* that note once it's shifted and stopped at the ends of the output's range. A note in that range is *playable*.
- Two notes of one tuning are different, however close they are. After a change of tuning, the note that's nearest to the old pitch is the *same note* if it's at most 2 microvolts away. For a chosen pitch that's among the notes that can be chosen, and for a heard pitch it's among the playable ones.

1. I get exactly the notes, codes and triggers of the plain integer version.
2. I only hear notes that are in the current scale and the output's range, even just after I change the scale.
3. A voltage that wobbles within the dead band never fires a second trigger. If the tuning loses my note between two ticks, that trigger belongs to the voltage last read, which chose the new note. If the shift or the key moves what I hear while the chosen note stays, that trigger isn't the voltage's.
4. A trigger fires when I no longer hear the same note, and at no other time.
5. A note's code is the one that comes closest to its pitch, going by my readings, and is never beyond the codes that I measured.
6. No sample can crash or stall my audio callback, and processing never uses the heap.
7. Changing key never drops my chosen note if the new tuning has the same note, while my voltage stays within that note's boundaries and dead band in the new key. It only triggers if the shift or an end of the output's range now makes me hear a different one.
8. Without a clock, a voltage that leaves its chosen note for no more samples than the settling time never changes it, unless the tuning loses that note.
9. With a clock, a voltage that isn't read never affects what I hear.
10. Once I set the shift back, I hear the same notes as if I had never moved it.
11. If just one of four or more different readings is wrong, a refusal names it, however often I repeat any.

## Other rules
- Correcting the input's own errors is left to the caller.
- A dead band of over half a step is allowed, though a move of exactly one step is then ignored.
- A voltage exactly halfway between two notes is nearest to the lower note. A pitch exactly halfway between two codes gets the higher code.
- A stream's first sample can be a tick too, and so begin a wait.
- Two notes may share a code if the scale is finer than the converter. Moving between them still fires a trigger.
- Degrees may come in any order and from any repeat, and those that name the same note count once. Cents and ratios do if they're within a millionth of a cent once folded into one period, or if they round to the same microvolt. The root is only a note if a degree names it.
- Cents and ratios are rounded to the nearest microvolt, and so is the period. A scale that doesn't repeat at the octave can therefore drift by half a microvolt in each repeat.
- The readings' order never matters, and exact repeats count once.
- A refusal for a code that has different voltages names the lower voltage first, and its message gives the code and both voltages. If no code has, it names the first two readings, in order of code, that stall or go against the way that most of the others run.
