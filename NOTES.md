# Notes

## Open questions
None.

## Rules that must always hold
These hold with any settling time and shift, with or without a clock or an input's span, and however I split the stream. My voltage *chooses* a note, and I *hear* that note once it's shifted and stopped at the ends of the output's range. A note in that range is *playable*.
1. I get exactly the notes, codes and triggers of the plain integer version, however I split the stream.
2. I only hear notes that are in the current scale and the output's range, even just after I change the scale.
3. A voltage that wobbles within the dead band never fires a second trigger. If the tuning loses my note between two ticks, that trigger belongs to the voltage last read, which chose the new note. If the shift or the key moves what I hear while the chosen note stays, that trigger isn't the voltage's.
4. A trigger fires when the note that I hear changes, and at no other time. Two notes of one tuning are different, however close they are. After a change of tuning, the playable note that's nearest to the pitch last played is the same note if it's at most 2 microvolts away.
5. A note's code is the one that comes closest to its pitch, going by my readings, and is never beyond the codes that I measured.
6. No sample can crash or stall my audio callback, and processing never uses the heap.
7. Changing key never retriggers or drops a note that both keys have, while my voltage stays within that note's boundaries and dead band in the new key. Both keys have it if its two pitches are at most 2 microvolts apart. With a shift or a span, it's the chosen note that's kept, and there's no trigger unless it now leads to a different note. The exception is at the ends, since rule 2 comes first. If the new key puts the note that I hear outside the output's range, even by a microvolt, I hear the note at that end instead, and it triggers. Likewise a chosen note is lost if it's now beyond both my readings and my input's span.
8. Without a clock, a voltage that leaves its chosen note for no more samples than the settling time never changes it, unless the tuning loses that note.
9. With a clock, a voltage that isn't read never affects what I hear.
10. Once I set the shift back, I hear the same notes as if I had never moved it.
11. If just one of four or more different readings is wrong, a refusal names it, however often I repeat any.

## Other rules
- Nothing is extrapolated from the readings, so if the lowest is +3 mV, the note at 0 V isn't played. Correcting the input's own errors is left to the caller.
- My voltage chooses among the scale's notes from the lowest to the highest of my readings and, if I give one, the two ends of my input's span. The ends are included, and a voltage beyond those notes chooses the one at that end. Boundaries, the dead band, waits, the clock and keeping a note through a change of tuning all go by those notes, even with a shift of 0.
- A span is two voltages in either order, each within 1,000 V of 0. It belongs to one tuning, and isn't kept by `retune`. A tuning with no playable note is refused, whatever its span.
- The dead band is on each side of a boundary. One of over half a step is allowed, though a move of exactly one step is then ignored.
- A voltage exactly halfway between two notes goes to the lower note. A pitch exactly halfway between two codes gets the higher code.
- A stream's first sample is read at once, and fires a trigger. It can be a tick too.
- A sample fits a note if it's within that note's boundaries and dead band. The held note is the chosen one, whatever the shift.
- A shift is from -10,000 to 10,000 steps of the current scale. It applies from the next sample, leaves any wait as it is, and is kept through a change of tuning. Of several between two samples, only the last counts.
- The steps are counted from the chosen note, and only then stop at the ends of the output's range. The note at that end doesn't trigger again while it stays there.
- With a shift, a new key can move the note that I hear, even if both keys have it. With a shift of -1, 1.4 V chooses F in C major and plays E. In G major it chooses E and plays D.
- If the shift, the key or the chosen note changes, and I still hear the same note, there's no trigger.
- A wait that begins at sample t is due at the first sample from t on that's at least the current settling time after t.
- Without a clock, a sample that fits the held note cancels any wait. Any other begins a fresh wait, unless it fits the note of one that's under way. That's the note nearest, in the current tuning, to the sample that began it. When the wait is due, the note nearest to that last sample is chosen.
- A tick is a high after a low. The clock counts as low before the stream starts, and during samples that have no clock. A tick begins a wait, unless one is under way, even one that's due at that sample. Only the sample at which it's due is read.
- Switching between the two calls drops any wait, at the first sample of the other kind. An empty block changes nothing.
- A change of tuning keeps any wait. If the held note is gone, the next sample chooses the note nearest to the voltage last read, which may be its own. Without a clock, that ends the wait.
- Two notes may share a code if the scale is finer than the converter. Moving between them still fires a trigger.
- After `retune`, a note that's still held has its new number, pitch, code and boundaries.
- Degrees may come in any order and from any repeat, and those that name the same note count once. Cents and ratios do if they're within a millionth of a cent once folded into one period, or if they round to the same microvolt. The root is only a note if a degree names it.
- Cents and ratios are rounded to the nearest microvolt, and so is the period. A scale that doesn't repeat at the octave can therefore drift by half a microvolt in each repeat.
- The readings' order never matters, and exact repeats count once. They're refused unless the voltage always rises with the code, or always falls.
- If any code has different voltages, a refusal names the lowest such code's reading with the lowest voltage, and then the one with the highest. Its message gives the code and both voltages. Otherwise it names the first two readings, in order of code, that stall or go against the way that most of the others run.
