# quantizer
In a modular synthesizer, pitch is a voltage, and a quantizer pulls it to the nearest allowed note. This Stet package does that for any musical scale, including ones that don't repeat at the octave, and corrects each note for your output's measured errors. For each sample you get a note, the code for your converter, and a trigger if the note has just changed. It's made to run in an audio callback.

## A first program
Add the package to your project with `stet add PATH_TO_THIS_FOLDER synth/quantizer`. Put this in src/main.stet, and run it with `stet run src/main.stet`.

```stet
import synth/quantizer { Calibration, Quantizer, Reading, Scale, Tuning }

fn main() {
  cents = [0.0, 200.0, 400.0, 500.0, 700.0, 900.0, 1100.0]
  major = Scale.from_cents(cents)

  // These are the voltages that a meter showed for three of the converter's codes.
  output = Calibration([
    Reading { code: 0, microvolts: -12_000 },
    Reading { code: 2048, microvolts: 2_507_000 },
    Reading { code: 4095, microvolts: 4_991_000 },
  ])

  var voice = Quantizer(Tuning(major, output), dead_band: 5000)

  // Do this for each block, of any size.
  samples: [i32; 4] = [82_000, 85_000, 90_000, 590_000]
  var notes = [i32(0); 4], codes = [i32(0); 4], triggers = [false; 4]
  voice.process(samples, edit notes, edit codes, edit triggers)

  Console.print("{notes}")  // [0, 0, 1, 4]
  Console.print("{codes}")  // [10, 10, 145, 484]
  Console.print("{triggers}")  // [true, false, true, true]
}
```

The second sample is just past halfway to D, but it's inside the dead band, so C is held. The shorter examples below go on from the end of this `main`.

demo/main.stet plays a noisy voltage and changes scale as it goes. To try it, run `stet build demo/main.stet -o tmp/demo && tmp/demo` in this folder.

## How a sample becomes a note
Voltages are whole microvolts, at one volt to the octave. Each sample goes through two steps.

1. **The voltage *chooses* a note.** A sample *fits* a note if it's no more than the dead band past the halfway points to that note's neighbors, which are its *boundaries*. The chosen note is held while the samples fit it, and then the nearest note is chosen. A settling time or a clock can delay that. A voltage beyond the notes that it can choose gets the one at that end.
2. **You *hear* that note, moved by the shift and then stopped at the ends of the output's range.** The notes, codes and triggers that you get are all for the heard note. A trigger fires on a stream's first sample, and whenever the heard note changes.

The two notes are the same unless you give a shift or an input's span, as you would to [play a harmony](#playing-a-harmony).

## Calls
| Call | What it does |
|-|-|
| `Scale.from_cents(degrees, period, root)` | Makes a scale. The period is an octave and the root is 0 V unless you give them. |
| `Scale.from_ratios(…)`, `Scale(…)` | Do the same from frequency ratios or from microvolts. |
| `Scale.equal_steps(13, period: 3.0)` | Divides a frequency ratio equally. This one is Bohlen-Pierce. |
| `scale.pitch(note)`, `scale.degree(note)` | Give a note's voltage and its place in the repeat. Note 0 is the first at or above the root. |
| `Calibration(readings)` | Joins two or more readings of one output by straight lines. The voltage has to always rise with the code, or always fall. |
| `Tuning(scale, output, input_span)` | Works out each note and its code. The span is optional. A tuning with no note in the output's range is refused. |
| `tuning.pitch(note)` | Gives a note's voltage, or none if it can't be heard. The fields `lowest_note`, `pitches` and `codes` cover all the notes that can be chosen. |
| `Quantizer(tuning, dead_band, settling_time, shift)` | Holds one stream's state, so make one for each output. The last two are 0 unless you give them. |
| `voice.process(samples, edit notes, edit codes, edit triggers)` | Quantizes the next samples. An empty block changes nothing. |
| `voice.process_clocked(samples, clock, edit notes, edit codes, edit triggers)` | Does the same in time with a clock, which has a Bool for each sample. |
| `voice.retune(tuning)` | Changes the key, the scale or the calibration, and returns the previous tuning. |

The last three calls are for the audio callback, where you can also assign to `voice.dead_band`, `voice.settling_time` and `voice.shift`. Only the last tuning or setting before a sample counts. Make scales, calibrations and tunings outside the callback. Those fail with `ScaleError`, `CalibrationError` and `NoNoteInRange`.

**A value outside its range panics, so keep a knob's value in range before you assign it.** A sample may be any i32. Roots, readings and a span's ends are within 1,000 V of 0, and the dead band is from 0 to 1,000 V. The settling time is from 0 to 1,000,000 samples, the shift is from -10,000 to 10,000, and a number of equal steps can't be negative. A call also panics if its slices aren't all the same size.

## Setting up
- **Measure the output's lowest and highest usable codes.** Its range is from its lowest reading to its highest, and nothing is extrapolated. If the lowest is +3 mV, you never hear the note at 0 V.
- **Check your readings, since a misreading that keeps the direction is accepted.** With 250,700 in place of 2,507,000 in the first program, the C at 1 V gets the code 2,372, which is about 2.9 V.
- **In a table of degrees, give the root as 0, and leave the period out.** A last degree that's rounded differently from the period adds a note. The cents 0, 146.3, 292.61 and 1,901.96, with a period of 1,901.955, give a fourth degree 4 microvolts above the root. It takes up a step, so a shift that crosses it is one note short.
- **Set the dead band above your input's peak-to-peak noise,** and well under half the scale's smallest step.
- **A voltage on a boundary depends on the note before it.** A keyboard's black keys lie on C major's boundaries, so 1,250 mV stays on D after D, and on E after E.

## Waiting for the voltage to settle
A smoothed leap passes through other notes on its way, and would trigger each of them. A settling time makes a new note wait until the voltage has stayed on it for that many more samples.

```stet
var smooth = Quantizer(Tuning(major, output), dead_band: 5000, settling_time: 2)

leap: [i32; 6] = [1_000_000, 1_300_000, 1_800_000, 1_970_000, 1_990_000, 2_000_000]
var heard = [i32(0); 6], levels = [i32(0); 6], changes = [false; 6]
smooth.process(leap, edit heard, edit levels, edit changes)

Console.print("{heard}")  // [7, 7, 7, 7, 7, 14]
```

- A sample that fits the chosen note cancels any wait. Any other begins a fresh wait, unless it fits the note nearest to the sample that began the current one.
- When a wait has lasted the settling time, the note nearest to the latest sample is chosen. A stream's first sample doesn't wait.
- A new settling time also applies to a wait that's under way.

Every new note is late by the settling time, so use the shortest that works. At 48 kHz, a millisecond is 48 samples. Make it at least as long as your longest glitch, and as long as a leap spends on any one note that it passes. Keep it shorter than your shortest note, which would otherwise be skipped. A fast sweep may never change the note at all.

The worst leap ends just beyond a boundary's dead band, since a smoothed leap is slowest as it arrives. With a one-pole filter, this is long enough for a leap from a settled note to trigger at most once, wherever it ends:

    settling time = time constant × ln((largest step + dead band) / (dead band - noise))

Round it up. The step is the scale's, and the noise is from peak to peak. The dead band has to be more than the noise, and at most half the scale's smallest step.

| Scale | Largest step | Dead band | Noise | Time constants |
|-|-|-|-|-|
| Major | 167 mV | 5 mV | None | 3.6 |
| Major | 167 mV | 1 mV | None | 5.2 |
| Major | 167 mV | 5 mV | 4 mV | 5.2 |
| Chromatic | 83 mV | 5 mV | None | 2.9 |

**Noise beyond the dead band can keep a steady voltage from ever settling.** Each swing past a boundary's dead band begins a fresh wait, and the old note goes on, however far off it is. With a dead band of 5 mV and a settling time of 96, go from 1,000 mV to 2,375 mV, rippling by 6 mV each way at 1 kHz, and you go on hearing the C at 1 V. A longer settling time doesn't help. Widen the dead band, or filter the noise out.

## Following a clock
`process_clocked` only reads the voltage after a *tick*, which is a high after a low.

```stet
var stepped = Quantizer(Tuning(major, output), dead_band: 5000)

ramp: [i32; 6] = [1_000_000, 1_170_000, 1_330_000, 1_580_000, 1_670_000, 1_750_000]
clock = [false, false, true, true, false, true]
stepped.process_clocked(ramp, clock, edit heard, edit levels, edit changes)

Console.print("{heard}")  // [7, 7, 9, 9, 9, 12]
```

- The sample that's read comes the settling time after the tick. Further ticks are ignored up to and including that sample. A stream's first sample is read too.
- If that sample fits the chosen note, the note stays. Otherwise the nearest is chosen.
- You can switch between the two calls, as when a cable is plugged in. The first sample of the other kind drops any wait. The clock counts as low while there isn't one, and before the stream starts.

Make the settling time as long as the voltage takes to arrive after a tick, including any smoothing. Keep it shorter than the time between ticks, or some will be ignored.

## Playing a harmony
A shift is how many steps of the scale the heard note is above the chosen one, or below it if the shift is negative. To have a second output play a third above the first, give both the same voltage, scale and input span, each its own calibration, and the second a shift of 2.

```stet
// This output stops just short of the C at 0 V.
second = Calibration([
  Reading { code: 0, microvolts: 3000 },
  Reading { code: 65_535, microvolts: 10_040_000 },
])

input_span = (-5_000_000, 12_000_000)
var lead = Quantizer(Tuning(major, output, input_span), dead_band: 5000)
var harmony = Quantizer(Tuning(major, second, input_span), dead_band: 5000, shift: 2)

tune: [i32; 4] = [0, 170_000, 330_000, 420_000]
lead.process(tune, edit notes, edit codes, edit triggers)
Console.print("{notes}")  // [0, 1, 2, 3], which is C, D, E, F

harmony.process(tune, edit notes, edit codes, edit triggers)
Console.print("{notes}")  // [2, 3, 4, 5], which is E, F, G, A
```

**Give the input's span,** as two voltages in either order. Without it, the voltage can only choose notes in the output's range, so this harmony would take the C for a D, and begin on F. With it, the voltage chooses among the scale's notes from the lowest to the highest of those two voltages and your readings, ends included, even with a shift of 0. So a shift can also bring a melody into range. The span is part of the tuning, so give it for each key.

- A new shift applies from the next sample. It doesn't wait for the voltage to settle or for a tick, and leaves any wait as it is.
- A harmony stops at the end of the output's range, and doesn't trigger again while it stays there.

## Changing key
Give the same degrees another root, and pass the new tuning to `retune`.

```stet
g_major = Tuning(Scale.from_cents(cents, root: 583_333), output)  // G is 7/12 of a volt above C.

// Do this between two blocks. Keep the old tuning to change back, or free it outside the callback.
c_major = voice.retune(g_major)
```

**In an audio callback, move the tuning in.** If you pass one that you still have, as in `voice.retune(keys[k])` or `spare = voice.retune(spare)`, Stet copies it first, which allocates. So keep it in an optional, and take it out, as this function does. Its claim makes `stet prove` report any copy.

```stet
fn swap_keys(edit voice: Quantizer, edit spare: Tuning?) {
  claim never allocates

  if spare.take() is some(next) { spare = voice.retune(next) }
}
```

Rounding can give one note slightly different pitches in two keys. So the new tuning's nearest note to a pitch counts as the *same note* if it's at most 2 microvolts away. Of two that are as near, that's the lower.
- If the new tuning has the chosen note, it's held with its new number, pitch, code and boundaries.
- If not, the next sample chooses the note nearest to the voltage last read, without waiting. That's the sample's own voltage, unless it's between a clock's readings.
- A wait goes on, by the new tuning's notes. Without a clock, a new note ends it.
- The shift is kept, and there's a trigger if you no longer hear the same note. From C major to G major, the third above a steady D goes from F to F sharp, and triggers, but the third above E is still G. A shifted note can move even if both keys have it. With a shift of -1, 1.4 V is heard as E in C major, and as D in G major.

**A note at the very end of the output's range can be lost,** since a pitch that's even a microvolt outside it is never heard. With readings from exactly 0 V to 10 V, hold 0 V and change from C major to F major with the root 416,666. Its C is at -1 microvolt, so you hear D, with a trigger. A correctly rounded root can do this too, and an input's span doesn't prevent it.
- Have your readings reach at least 2 microvolts beyond the lowest and highest notes that you need. Measure a code that's further out, or if there's none, enter 0 V as -2 and 10 V as 10,000,002. That's under a hundredth of a cent.
- Leave the same room at the ends of an input's span, if a shift brings those notes into range.

**If a period isn't a whole number of microvolts, its rounding adds up with each repeat,** and can pass the limit for the same note.
- Keep the roots of such a scale's keys within one period of each other.
- To change between two scales, give them the same period if you can. Write the whole-tone scale as `Scale.equal_steps(6)`. As one degree that repeats every 200 cents, it's 4 microvolts sharp at 2 V, so changing to it from a major scale retriggers there.

## Speed and memory
An hour of a module with eight outputs at 48 kHz, each changing key once a second, takes about 0.5 s. The table gives nanoseconds per sample, with 12 notes to the octave unless it says otherwise. The hour and the table were timed together, on one core of a shared AMD EPYC with AVX-512, and each figure is the median of nine runs.

| Settings | Signal | Blocks of 1 | 16 | 32 | 256 |
|-|-|-|-|-|-|
| No wait or shift | A slow sweep | 1.4 | 0.2 | 0.15 | 0.1 |
| No wait or shift | White noise | 8.5 | 1.3 | 1.1 | 1.0 |
| 24 notes, bunched together | White noise | 12 | 2.9 | 2.1 | 2.1 |
| 1,200 notes | White noise | 9.3 | 2.6 | 1.7 | 1.7 |
| A shift of 2 | A slow sweep | 12 | 1.3 | 0.9 | 0.6 |
| A shift of 2 | White noise | 20 | 2.6 | 1.9 | 1.6 |
| A settling time of 2 ms | A slow sweep | 5.3 | 1.1 | 1.0 | 0.9 |
| A settling time of 2 ms | White noise | 10 | 9.2 | 9.2 | 9.0 |
| The same, with an 8 Hz clock | White noise | 8.2 | 0.5 | 0.3 | 0.1 |
| A tick at every other sample | White noise | 12 | 5.5 | 5.4 | 5.2 |

Blocks in multiples of 16 are fastest. A span that adds notes costs as much as a shift, and having both costs no more. Without AVX-512, a fast signal took up to a third longer. A tuning takes 8 bytes a note, and about 4 a degree, or up to 50 if the degrees are bunched.

To time your own machine, run `stet build bench/hour.stet -o tmp/hour && tmp/hour`, and the same for bench/main.stet.

## What's proved, and what's only tested
**These are proved** for any scale, readings, span, settings, clock and samples, however the stream is split into blocks.

Notes and triggers:
- `process` and `process_clocked` give exactly the notes, codes and triggers of a plain integer version (checks/plain.stet), from the same scale, readings and span. The proof takes a stream one stretch at a time, between changes of tuning, setting or call, and shows that the two versions always remember the same things.
- Notes are chosen, held and shifted, and triggers fire, by the rules on this page.
- Each note that you hear is in the current scale and the output's range, and has the current calibration's code, from the first sample after a change.
- Without a clock, a voltage that leaves its chosen note for no more samples than the settling time never changes it, unless the tuning loses that note.
- With a clock, a voltage that isn't read never affects any output, then or later.
- After `retune`, the chosen note is kept if the new tuning has it, for as long as the voltage fits it.
- Once you set the shift back, the notes and codes are the same as if you had never moved it.
- Once a voltage has chosen a note and triggered it, no wobble within the dead band of that voltage fires another trigger, unless you change the tuning, the dead band or the shift.

That last rule doesn't start from a trigger that only moves the heard note. You get one of those by changing the shift, even back to 0, or by changing the tuning of a stream that has a shift or a span. If the voltage is then at the edge of its dead band, a small wobble can still choose the next note and trigger once more.

Crashes and memory:
- `process`, `process_clocked` and `retune` always end, and never allocate or free memory. That doesn't cover your own code copying a tuning to pass it in, or dropping the one that comes back. `swap_keys` never allocates.
- Those calls, `Scale(…)`, `Calibration(…)` and `Tuning(…)` never panic, unless memory runs out, a value is outside its range or the slices differ in size. No index anywhere in the package is out of range.

Scales, readings and tunings:
- A tuning has every note of its scale from the lowest to the highest of your readings and the span's ends, and no other. Just those in the output's range can be heard, and it's only refused if there's none.
- A code is within half a code of the straight line between the two readings on either side of its voltage, and is never beyond the codes that you measured.
- Readings are accepted just when two of them differ and the voltage always rises with the code, or always falls.
- If any code has different voltages, the refusal names the lowest such code's lowest and highest readings. If leaving out just one of four or more different readings would get them accepted, the refusal names that one. Both hold in any order, and with any repeats.
- A scale made from microvolts has just the degrees that you gave, folded into one period, sorted and counted once. It's only refused for having no degrees or a bad period. A scale made in any way has the root that you gave.

**These are only tested.**
- Cents and ratios are turned into microvolts, each note is counted once, and bad ones are refused. The proofs start from the rounded scale. `Scale.from_cents`, which `from_ratios` and `equal_steps` call, has one `panic` for a rounding that shouldn't be possible.
- Keys that have the same period, and roots within a period of each other, put a shared note within 2 microvolts. The tests try every pair of major keys, and generated keys of other equal temperaments.
- The advised settling time keeps a smoothed leap to one trigger, on generated scales, dead bands, noise and leaps.
- `scale.degree` and `tuning.pitch` are only tested. So are the refusals' messages, which error a scale is refused with, and which readings are named if several are wrong and no code has two voltages.
- The machine code is only tested, since the proofs are about the source. The scripts in test/ compare the optimized build with the plain version, with and without AVX-512, on 48,000 generated streams, on the benchmark's signals and at every microvolt of a 20 V sweep. They also run the longest settling time, and the largest shifts in a tuning of 20 million notes.

How long a call takes is neither proved nor tested, and was measured by hand.

## Working on the package
Start at quantizer.stet, which has the calls. While the voltage stays on one note, hold.stet only checks that it does. Otherwise fold.stet folds a row of samples into one repeat and finds their nearest notes, and chatter.stet holds the crossings that are inside the dead band. With a shift or a span, last_pass.stet then works out what's heard.

rules.stet and timing_rules.stet state the rules for one sample, proved.stet has the laws, and NOTES.md has the rules that must always hold. To check a change, run `stet prove --thorough` and `stet test --thorough --scripts`.
