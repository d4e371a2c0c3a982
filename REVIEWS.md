# Reviews

## 2027-01-08, of f15fcf1
One small bug, in which readings a refusal names. I found no wrong note, code or trigger.

### What I tried
Everything went through a caller that imports the package, in an optimized build.
- 10,000 generated streams (4.3 million samples) against a separate model in Python, with and without AVX-512. They mixed both calls, blocks of 0 to 100, ties, the i32 limits, and changes of tuning, dead band, settling time and shift. All agreed.
- The ticket's eight cases, README.md's examples, the demo and both benchmarks.
- 20,000 scales from ratios against exact arithmetic, odd cents and periods, and every key of 1 to 72 equal steps in four periods. Shared notes were within 2 microvolts.
- 50,000 sets of readings with one wrong and some repeated, which found the bug.
- A million degrees, a million readings and 200 million notes. None took over 3 s.

### Bug: a refusal can name two good readings when a code was measured more than once
Readings are (code, microvolts), given to `Calibration` in this order. NOTES.md says that a refusal names the first two readings that stall or go against the way that most of the others run, and that if one of four or more is wrong, it's one of those two. Each of these is rightly refused, but with "the output stalls or turns back between codes 0 and 2048". It does neither there, so the maker is sent to measure the wrong readings again.

| Readings | What they are | The right answer |
|-|-|-|
| (0, 5,000,000), (2048, 0), (4095, -5,000,000), (0, 5,000,000), (2048, 100), (4095, -4,999,900) | An inverting output measured twice, with a little drift | The two readings of code 2048, which is what's named if the second pass is given first |
| (0, 0), (2048, 2,500,200), (4095, 5,000,200), (0, 0), (2048, 2,500,100), (4095, 5,000,100), (0, 0), (2048, 2,500,000), (4095, 5,000,000) | A rising output measured three times | Two readings of code 2048 |
| (0, 5,000,000), (2048, 0), (4095, 5,000,000), (4095, -5,000,000), (4095, 5,000,000) | One reading with a lost sign, repeated exactly | A pair that has (4095, 5,000,000), as there is without the repeat |

### For the owner to decide
These all do what README.md or NOTES.md says, but could hurt a user. They're in C major with the ticket's readings and dead band, unless they say otherwise.
1. **A harmony goes wrong where the voltage is outside its output's range, even if the shifted note is inside it.** If the second output's lowest reading is +3 mV, then 0, 170 and 330 mV play C, D, E on the lead. With a shift of 2 they play F, F, G and not E, F, G, and the second note has no trigger. Likewise, a shift of 7 can't bring a melody below 0 V into range: -1,000, -830, -670 and 0 mV all play the C at 1 V.
2. **A harmony stops at the end of the range.** With a shift of 2, 9,580, 9,750, 9,920 and 10,000 mV play B, C, C, C. That ends in a second and then a unison, and the last two have no trigger.
3. **A new key can move and retrigger a note that both keys have.** With a shift of -1, a steady 1,400 mV goes from E to D on changing to G major.
4. **A knob that goes one past its limit stops the program.** A shift of 10,001 or a dead band of -1 panics, also in the audio callback.
5. **A glitch is heard if it comes just as the key loses the note.** With a settling time of 4, hold 1,417 mV, change to G major, and play one sample of 5,000 mV. The C at 5 V triggers and sounds for five samples.
6. **With a clock, changing key and back doesn't bring the note back.** 1,410 mV plays F, then E in G major, and still E in C major until the next tick.
7. **Rounding a short period adds up.** One degree that repeats every 200 cents retriggers the C at 2 V after a major scale. One that repeats every cent numbers 10 V as note 12,005, and not 12,000.
