# Reviews
Both reviews below have been dealt with. Their bug is fixed, a tuning can take the input's span, and README.md has new advice on settling times, noise and the ends of the range. The owner has settled their other questions as they stand.

## 2027-01-08, of f15fcf1
One small bug, in which readings a refusal names. I found no wrong note, code or trigger.

### What I tried
Everything went through a caller that imports the package, in an optimized build.
- 10,000 generated streams (4.3 million samples) against a separate model in Python, with and without AVX-512. They mixed both calls, blocks of 0 to 100, ties, the i32 limits, and changes of tuning, dead band, settling time and shift. All agreed.
- The ticket's eight cases, README.md's examples, the demo and both benchmarks.
- 20,000 scales from ratios against exact arithmetic, odd cents and periods, and every key of 1 to 72 equal steps in four periods. Shared notes were within 2 microvolts.
- 50,000 sets of readings with one wrong and some repeated, which found the bug.
- A million degrees, a million readings and 200 million notes. None took over 3 s.

### Bug: a refusal can name two good readings when a code was measured more than once
Readings are (code, microvolts), given to `Calibration` in this order. NOTES.md says that a refusal names the first two readings that stall or go against the way that most of the others run, and that if one of four or more is wrong, it's one of those two. Each of these is rightly refused, but with "the output stalls or turns back between codes 0 and 2048". It does neither there, so the maker is sent to measure the wrong readings again.

| Readings | What they are | The right answer |
|-|-|-|
| (0, 5,000,000), (2048, 0), (4095, -5,000,000), (0, 5,000,000), (2048, 100), (4095, -4,999,900) | An inverting output measured twice, with a little drift | The two readings of code 2048, which is what's named if the second pass is given first |
| (0, 0), (2048, 2,500,200), (4095, 5,000,200), (0, 0), (2048, 2,500,100), (4095, 5,000,100), (0, 0), (2048, 2,500,000), (4095, 5,000,000) | A rising output measured three times | Two readings of code 2048 |
| (0, 5,000,000), (2048, 0), (4095, 5,000,000), (4095, -5,000,000), (4095, 5,000,000) | One reading with a lost sign, repeated exactly | A pair that has (4095, 5,000,000), as there is without the repeat |

### For the owner to decide
These all do what README.md or NOTES.md says, but could hurt a user. They're in C major with the ticket's readings and dead band, unless they say otherwise.
1. **A harmony goes wrong where the voltage is outside its output's range, even if the shifted note is inside it.** If the second output's lowest reading is +3 mV, then 0, 170 and 330 mV play C, D, E on the lead. With a shift of 2 they play F, F, G and not E, F, G, and the second note has no trigger. Likewise, a shift of 7 can't bring a melody below 0 V into range: -1,000, -830, -670 and 0 mV all play the C at 1 V.
2. **A harmony stops at the end of the range.** With a shift of 2, 9,580, 9,750, 9,920 and 10,000 mV play B, C, C, C. That ends in a second and then a unison, and the last two have no trigger.
3. **A new key can move and retrigger a note that both keys have.** With a shift of -1, a steady 1,400 mV goes from E to D on changing to G major.
4. **A knob that goes one past its limit stops the program.** A shift of 10,001 or a dead band of -1 panics, also in the audio callback.
5. **A glitch is heard if it comes just as the key loses the note.** With a settling time of 4, hold 1,417 mV, change to G major, and play one sample of 5,000 mV. The C at 5 V triggers and sounds for five samples.
6. **With a clock, changing key and back doesn't bring the note back.** 1,410 mV plays F, then E in G major, and still E in C major until the next tick.
7. **Rounding a short period adds up.** One degree that repeats every 200 cents retriggers the C at 2 V after a major scale. One that repeats every cent numbers 10 V as note 12,005, and not 12,000.

## 2027-01-08, second review, of fe3a4c8
I found no new bug. The code hasn't changed since the review above, so its bug and its seven questions still stand.

### What I tried
I looked at what that review left out: installing the package, other targets, the audio callback's memory, and signals as a musician makes them.
- `stet add` into a new project, then `stet prove`, `stet prove deps` and `stet release` there. All pass. A caller can't rebuild or edit a `Scale`, and README.md's `claim never allocates` does report a copied tuning.
- checks/main.stet built for Wasm, for JavaScript and with `--min`. All three pass. The build for 64-bit ARM compiles, but I couldn't run it, and this machine can't build for Windows or macOS.
- A C caller, through a small wrapper, with blocks of 0 to 130 that start or end against an unmapped page. Over 25 million samples, with both calls and changes of key and settings, nothing was written outside a block, nothing used the heap, and the answers matched blocks of 1. A shorter run under valgrind was clean.
- Even and bunched scales of up to 500,000 degrees, changing key at each block of 32, and also in one block of a million. The slowest took about 270 ns a sample.
- 14,400 refusals of four to seven readings with one wrong code or voltage, at every position. Each named the wrong reading.
- Smoothed leaps, a chromatic keyboard into a major scale, Pythagorean keys, and cents as tables print them, which led to the list below.

### For the owner to decide
These follow the rules, but could hurt a user. They're in C major with the ticket's readings and dead band, unless they say otherwise.
1. **README.md's advice on settling times only holds for a leap that ends on a note's own pitch.** It says that a one-pole filter takes "up to about 1.5 time constants" to cross the last note, so to start with two. With a time constant of 48 samples and a settling time of 96, a leap from 1,000 to 1,390 mV triggers E at sample 147 and then F at 272. No leap between two notes triggered twice, but 11% of 10,000 leaps between random voltages did, as a sample-and-hold would give. With three time constants it was 1.3%, and with four, none.
2. **With a settling time, noise beyond the dead band can leave a far-off note playing for good.** With a settling time of 96, play 1,000 mV, and then 2,375 mV with a 1 kHz square ripple of 6 mV each way. A second later the C at 1 V is still playing, 16 semitones too low. With a dead band of 0, one microvolt of ripple does the same. README.md warns of this for a fast sweep, but not for a steady voltage.
3. **Readings that end on a whole volt can lose that C when the key changes.** With code 0 at 0 V and code 65,535 at 10 V, hold 0 V and change to F major with the root `5 * 1_000_000 / 12`. Its C is at -1 microvolt, so D plays and triggers. A correctly rounded root can do it too: with the cents 0, 203.91, 407.82, 498.045, 701.955, 905.865 and 1,109.775, hold 10 V and move the root from 0 to 584,963, and B plays and triggers. An earlier ticket asks for this, but rule 7 in NOTES.md doesn't give the exception.
4. **A table that rounds its last degree adds a note.** The cents 0, 146.3, 292.61 and 1,901.96, with a period of 1,901.955, give a fourth degree 4 microvolts above the root. It takes up a step, so a shift that crosses it is one note short.
5. **A black key's note depends on the key before it.** A chromatic keyboard's black keys lie on C major's boundaries, inside the dead band. So 1,250 mV plays D after D, and E after E. From silence they all go down, except G sharp (1,666,667 microvolts), which rounding sends up to A.
6. **A misreading that keeps the direction is accepted.** With 250,700 for 2,507,000 in README.md's first example, the C at 1 V gets code 2,372, which is about 2.9 V. Nothing warns of it.
