# quantizer
Snaps streams of pitch voltages to any musical scale, and corrects them for each output's measured errors. For each sample you get a note, the code for your converter, and a trigger if the note has just changed.

Add it to your project with `stet add PATH_TO_THIS_FOLDER synth/quantizer`.

```stet
import synth/quantizer { Calibration, Quantizer, Reading, Scale, Tuning }

fn main() {
  major = Scale.from_cents([0.0, 200.0, 400.0, 500.0, 700.0, 900.0, 1100.0])
  output = Calibration([
    Reading { code: 0, microvolts: -12_000 },
    Reading { code: 2048, microvolts: 2_507_000 },
    Reading { code: 4095, microvolts: 4_991_000 },
  ])

  var voice = Quantizer(Tuning(major, output), dead_band: 5000)

  // Do this for each block, of any size.
  samples: [i32; 4] = [82_000, 85_000, 90_000, 590_000]
  var notes = [i32(0); 4], codes = [i32(0); 4], triggers = [false; 4]
  voice.process(samples, edit notes, edit codes, edit triggers)

  Console.print("{notes}")  // [0, 0, 1, 4]
  Console.print("{codes}")  // [10, 10, 145, 484]
  Console.print("{triggers}")  // [true, false, true, true]
}
```

demo/main.stet plays a noisy voltage and changes scale as it goes. To try it: `stet build demo/main.stet -o tmp/demo && tmp/demo`.

## Calls
Voltages are whole microvolts, at one volt to the octave. A sample may be any i32, and settings go up to 1,000 V.

| Call | What it does |
|-|-|
| `Scale.from_cents(degrees, period, root)` | Makes a scale. The period is an octave and the root is 0 V unless you give them. |
| `Scale.from_ratios(…)`, `Scale(…)` | The same, from frequency ratios or from microvolts. |
| `Scale.equal_steps(13, period: 3.0)` | Divides a frequency ratio equally. This one is Bohlen-Pierce. |
| `scale.pitch(note)`, `scale.degree(note)` | Give a note's voltage and its place in the repeat. Note 0 is the first at or above the root. |
| `Calibration(readings)` | Joins two or more readings of one output by straight lines. The output may invert. |
| `Tuning(scale, output, input_span)` | Works out each note in range and its code. The input's span is optional, and is for [playing a harmony](#playing-a-harmony). It takes 8 bytes a note, and about 4 a degree, or up to 50 if the degrees are bunched. |
| `Quantizer(tuning, dead_band, settling_time, shift)` | Holds one stream's state. Make one for each output. The settling time and the shift are 0 unless you give them. |
| `voice.process(samples, edit notes, edit codes, edit triggers)` | Quantizes the next samples. The four slices have to be the same size. |
| `voice.process_clocked(samples, clock, edit notes, edit codes, edit triggers)` | The same, in time with a clock, which has a Bool for each sample. |
| `voice.retune(tuning)` | Changes the key, the scale or the calibration, and returns the previous tuning. |

`process`, `process_clocked` and `retune` are for the audio callback. Make scales, calibrations and tunings outside it. Those fail with `ScaleError`, `CalibrationError` and `NoNoteInRange`.

- **The output's range is from its lowest reading to its highest,** so measure its lowest and highest usable codes. A voltage beyond the range gets the note at that end.
- **A note is held until the voltage is more than the dead band past the halfway point** to the next note, and then the nearest note is played. Set it above your input's peak-to-peak noise, and well under half the scale's smallest step. You can assign to `voice.dead_band` at any time.

## Waiting for the voltage to settle
A smoothed leap passes through other notes on its way, and would trigger each of them. A settling time makes a new note wait until the voltage has stayed on it for that many more samples. To go on from the example above:

```stet
var smooth = Quantizer(Tuning(major, output), dead_band: 5000, settling_time: 2)

leap: [i32; 6] = [1_000_000, 1_300_000, 1_800_000, 1_970_000, 1_990_000, 2_000_000]
var heard = [i32(0); 6], levels = [i32(0); 6], changes = [false; 6]
smooth.process(leap, edit heard, edit levels, edit changes)

Console.print("{heard}")  // [7, 7, 7, 7, 7, 14]
```

- A sample *fits* a note if it's within that note's boundaries and dead band. One that fits the held note cancels any wait.
- Any other sample begins a fresh wait, unless it fits the note nearest to the sample that began the current one.
- When a wait has lasted the settling time, the note nearest to that sample plays and triggers. Until then the held note goes on. A stream's first sample doesn't wait.

The settling time is from 0 to 1,000,000 samples. You can assign to `voice.settling_time` at any time, and that applies to a wait that's under way too.

## Following a clock
`process_clocked` only reads the voltage after a *tick*, which is a high after a low. The clock counts as low before the stream starts.

```stet
var stepped = Quantizer(Tuning(major, output), dead_band: 5000)

ramp: [i32; 6] = [1_000_000, 1_170_000, 1_330_000, 1_580_000, 1_670_000, 1_750_000]
clock = [false, false, true, true, false, true]
stepped.process_clocked(ramp, clock, edit heard, edit levels, edit changes)

Console.print("{heard}")  // [7, 7, 9, 9, 9, 12]
```

- The sample that's read comes the settling time after the tick, which lets a late voltage arrive. Further ticks are ignored up to and including that sample. A stream's first sample is read too.
- If the sample fits the held note, that stays, with no trigger. Otherwise its nearest note plays and triggers.
- You can switch between the two calls, as when a cable is plugged in. The first sample of the other kind drops any wait, and the clock counts as low while there isn't one. An empty block changes nothing.

## Choosing a settling time
Every new note is late by the settling time, so use the shortest that works. At 48 kHz, a millisecond is 48 samples.
- **Without a clock,** make it at least as long as your longest glitch, and as long as a leap spends on any one note that it passes. Keep it shorter than your shortest note, which would otherwise be skipped. A voltage that never stays on a note for that long, such as a fast sweep, doesn't change the note at all.
- **With a clock,** make it as long as the voltage takes to arrive after a tick, including any smoothing. Keep it shorter than the time between ticks, or some will be ignored.

A smoothed leap is slowest just before it arrives, so the worst is one that ends just beyond a boundary's dead band. With a one-pole filter and no clock, this is long enough for a leap from a settled note to trigger at most once, wherever it ends:

    settling time = time constant × ln((largest step + dead band) / (dead band - noise))

Round it up. The step is the scale's, and the noise is from peak to peak. The dead band has to be more than the noise, and at most half the scale's smallest step. The nearer it is to the noise, the longer you have to wait.

| Scale | Largest step | Dead band | Noise | Time constants |
|-|-|-|-|-|
| Major | 167 mV | 5 mV | None | 3.6 |
| Major | 167 mV | 1 mV | None | 5.2 |
| Major | 167 mV | 5 mV | 4 mV | 5.2 |
| Chromatic | 83 mV | 5 mV | None | 2.9 |

**Noise beyond the dead band can keep a steady voltage from ever settling.** Without a clock, each swing past a boundary's dead band begins a fresh wait, and the old note plays on, however far off it is. With a dead band of 5 mV and a settling time of 96, go from 1,000 mV to 2,375 mV, rippling by 6 mV each way at 1 kHz, and you go on hearing the C at 1 V. A longer settling time doesn't help. Widen the dead band to more than the peak-to-peak noise, or filter the noise out.

## Changing key
Give the same degrees another root, and pass the new tuning to `retune`. To go on from the first example:

```stet
cents = [0.0, 200.0, 400.0, 500.0, 700.0, 900.0, 1100.0]
g_major = Tuning(Scale.from_cents(cents, root: 583_333), output)  // G is 7/12 of a volt above C.

// Do this between two blocks. Keep the old tuning to change back, or free it outside the callback.
c_major = voice.retune(g_major)
```

**In an audio callback, move the tuning in.** If you pass one that you still have, as in `voice.retune(keys[k])` or `spare = voice.retune(spare)`, Stet copies it first, which allocates. So keep it in an optional, and take it out. The claim makes `stet prove` report any copy.

```stet
fn swap_keys(edit voice: Quantizer, edit spare: Tuning?) {
  claim never allocates

  if spare.take() is some(next) { spare = voice.retune(next) }
}
```

Rounding can give one note slightly different pitches in two keys. So `retune` finds the new tuning's note that's nearest to the pitch last chosen, or the lower of two that are as near.
- **If it's at most 2 microvolts away, it's the same note.** It's held with its new number, pitch, code and boundaries, and fires no trigger. A voltage beyond its dead band still moves on, and triggers, after any wait.
- If it's 3 microvolts or more away, the next sample starts a new note without waiting, and triggers. That's the note nearest to the voltage last read, which is the sample's own unless it's between a clock's readings.
- A wait that's under way goes on in the new tuning. Without a clock, a new note ends it.
- When several changes come between two samples, only the last tuning counts. An empty block plays nothing.

**A note at the very end of the output's range can be lost,** since a pitch that's even a microvolt outside it is never played. With readings from exactly 0 V to 10 V, hold 0 V and change from C major to F major with the root 416,666. Its C is at -1 microvolt, so D plays and triggers. A correctly rounded root can do this too, and an input's span doesn't prevent it.
- Have your readings reach at least 2 microvolts beyond the lowest and highest notes that you need. Measure a code that's further out, or if there's none, enter 0 V as -2 and 10 V as 10,000,002. That's under a hundredth of a cent.
- Leave the same room at the ends of an input's span, if a shift brings those notes into range.

If a period isn't a whole number of microvolts, its rounding adds up with each repeat, and can pass the limit.
- Keep the roots of such a scale's keys within one period of each other.
- To change between two scales, give them the same period if you can. Write the whole-tone scale as `Scale.equal_steps(6)`. As one degree that repeats every 200 cents, it's 4 microvolts sharp at 2 V, so changing to it from a major scale retriggers there.

## Playing a harmony
A shift plays the note that's some steps of the scale above the one that the voltage *chooses*, or below it if the shift is negative. To have a second output play a third above the first, give both the same voltage, scale and input span, each its own calibration, and the second a shift of 2. To go on from the first example:

```stet
// This output stops just short of the C at 0 V.
second = Calibration([
  Reading { code: 0, microvolts: 3000 },
  Reading { code: 65_535, microvolts: 10_040_000 },
])

input_span = (-5_000_000, 12_000_000)
var lead = Quantizer(Tuning(major, output, input_span), dead_band: 5000)
var harmony = Quantizer(Tuning(major, second, input_span), dead_band: 5000, shift: 2)

tune: [i32; 4] = [0, 170_000, 330_000, 420_000]
lead.process(tune, edit notes, edit codes, edit triggers)
Console.print("{notes}")  // [0, 1, 2, 3], which is C, D, E, F

harmony.process(tune, edit notes, edit codes, edit triggers)
Console.print("{notes}")  // [2, 3, 4, 5], which is E, F, G, A
```

**Give the input's span,** as two voltages in either order. Without it, the voltage can only choose a note that its output can play, so the harmony above would take the C for a D, and begin on F.
- With it, the voltage chooses among all the scale's notes from the lowest to the highest of those two voltages and your readings, ends included. A voltage beyond those notes chooses the one at that end. So a shift can also bring a melody into range.
- You still never hear a note outside the output's range, and a tuning with none inside it is still refused.
- The span is part of the tuning, so give it for each key.
- A tuning's `lowest_note`, `pitches` and `codes` cover all the notes that may be chosen. `tuning.pitch(note)` is none for one that can't be heard.

The shift is from -10,000 to 10,000. You can assign to `voice.shift` at any time, also in the audio callback. Only the last value before a sample counts.
- **The voltage chooses its note as if there were no shift.** The boundaries, the dead band, the settling time, the clock and the held note in the sections above are all about the chosen note, even if it's out of range and the shift is 0. So once you set the shift back, you hear the same notes as if you had never moved it.
- **A new shift applies from the next sample.** It doesn't wait for the voltage to settle or for a tick, and leaves any wait as it is.
- **The steps are counted from the chosen note, and only then stop at the output's lowest or highest note.**
- **Triggers follow the note that you hear.** There's none if the voltage moves while the shifted note stays at the end of the range.
- **A change of tuning keeps the shift,** and triggers if you then hear a different note, by the same limit of 2 microvolts. From C major to G major, the third above a steady D goes from F to F sharp, and triggers. The third above E is still G, and doesn't.

## Speed
While the voltage stays on one note, `process` only checks that it does, and writes that note (hold.stet). Otherwise it takes up to 32 samples through two passes, with AVX-512 if the processor has it.
1. The first (fold.stet) folds them into one repeat, and compares each with the one boundary in its cell (cells.stet). In most scales the cells are of one size, and a multiplication finds them. In a scale whose degrees are bunched together, they're searched for.
2. The second (chatter.stet) holds the crossings that are inside the dead band. If that's narrow, one addition settles them all. In an equal temperament, narrow means a little under half a step, and in any scale it means at least about an eighth of the smallest step. With a wider band, each hold is followed in turn.

The corrected codes are then gathered from the tuning's table.

With a settling time or a clock (waiting.stet and timing.stet), 16 samples are written at once if they all fit the held note, or if the clock doesn't change in them and none is read. The rest are taken one at a time.

With a shift, or a span that adds notes, one more pass (last_pass.stet) moves the block's notes 8 at a time, and works out their codes and triggers again.

bench/hour.stet plays an hour of a module with eight outputs at 48 kHz, each changing key once a second. That takes about 0.9 s on one core of a shared Xeon, or 1.1 s without AVX-512, and the eight tunings take about 12 KB. To time it: `stet build bench/hour.stet -o tmp/hour && tmp/hour`.

These are rough nanoseconds per sample from bench/main.stet, on the same core. Without AVX-512, a fast signal takes up to twice as long. Blocks in multiples of 16 are fastest.

| Notes per octave | Signal | Blocks of 1 | 16 | 32 | 256 |
|-|-|-|-|-|-|
| 12 | A slow sweep | 2.5 | 0.3 | 0.2 | 0.15 |
| 12 | A 110 Hz sine | 7 | 1.5 | 1.1 | 1.1 |
| 12 | White noise | 11 | 1.8 | 1.2 | 1.1 |
| 24, bunched | White noise | 17 | 3.4 | 2.2 | 2.2 |
| 1,200 | White noise | 15 | 3.2 | 2.4 | 2.4 |

These are for 12 notes with a wait. They don't use AVX-512.

| Settling time | Clock | Signal | Blocks of 1 | 16 | 32 | 256 |
|-|-|-|-|-|-|-|
| 2 ms | None | A slow sweep | 11 | 2 | 1.7 | 1.5 |
| 2 ms | None | A 110 Hz sine | 19 | 13 | 13 | 13 |
| 2 ms | None | White noise | 19 | 14 | 14 | 14 |
| 2 ms | 8 Hz | White noise | 18 | 1 | 0.6 | 0.3 |
| 0 | A tick at every other sample | White noise | 25 | 11 | 10 | 10 |

**A shift costs about 0.6 ns a sample, and 10 to 15 ns a block,** whatever its size. With a shift of 0 that pass is skipped, once a block has been played that way, and testing for it takes well under a nanosecond a block. A span that adds notes needs the same pass whatever the shift, and costs no more with one. These are for 12 notes with no wait. Both halves were timed together, when the machine was quieter than for the tables above.

| Shift | Signal | Blocks of 1 | 16 | 32 | 256 |
|-|-|-|-|-|-|
| 0 | A slow sweep | 1.9 | 0.25 | 0.17 | 0.1 |
| 2 | A slow sweep | 16 | 1.4 | 1 | 0.7 |
| 0 | White noise | 8 | 1 | 0.7 | 0.7 |
| 2 | White noise | 21 | 2.4 | 1.8 | 1.3 |

## What's proved, and what's tested
**Proved of the calls that you make,** for any scale, readings, input span, dead band, settling time, clock, shift and samples, however the stream is split. rules.stet and timing_rules.stet state the rules for one sample, and proved.stet has the laws.

Notes:
- `process` and `process_clocked` give exactly the notes, codes and triggers of the plain integer version (checks/plain.stet), from the same scale, readings and span. The proof takes a stream one stretch at a time, between changes of tuning, setting or call. The two versions start out remembering the same things, and still do after each stretch and each `retune`.
- Each note that you hear is in the current scale and the output's range, and has the current calibration's code, from the first sample after a change.
- With no settling time and no clock, a note is held until a sample is more than the dead band past its boundary, and then the nearest note is chosen. Otherwise notes wait as this page describes.
- Without a clock, a voltage that leaves its chosen note for no more samples than the settling time never changes it, unless the tuning loses that note.
- With a clock, a voltage that isn't read never affects any output, then or later.
- After `retune`, the chosen note is kept if it's among those that the new tuning can choose, to within 2 microvolts. It stays for as long as the voltage is within its new boundaries and dead band.

Shifts:
- From the first sample after you set a shift, each note is that many steps from the chosen one, or else it's the note at that end of the output's range. `retune` keeps the shift.
- Once you set the shift back, the notes and codes are the same as if you had never moved it.

Triggers:
- A trigger fires on a stream's first sample, when the note that you hear changes, and at no other time. After `retune`, the note in range that's nearest to the pitch that you last heard counts as the same note if it's within 2 microvolts.
- Once a voltage has chosen a note and triggered it, no wobble within the dead band of that voltage fires another trigger, unless you change the tuning, the dead band or the shift.

The wobble rule doesn't start from a trigger that only moves the note you hear. You get one of those by changing the shift, even back to 0, or by changing the tuning of a stream that's shifted or has a span. If the voltage is then at the edge of its dead band, a small wobble can still choose the next note and trigger once more.

Crashes and memory:
- `process`, `process_clocked` and `retune` always end, and never allocate or free memory. That doesn't cover your own code copying a tuning to pass it in, or dropping the one that comes back. `swap_keys` above never allocates.
- Those calls, `Scale(…)`, `Calibration(…)` and `Tuning(…)` never panic, unless memory runs out or an argument fails one of the checks below. No index anywhere in the package is out of range.

Scales, readings and tunings:
- A tuning has every note of its scale from the lowest to the highest of your readings and the span's ends, and no other. Just those in the output's range can be heard, and it's only refused if there's none.
- A code is within half a code of the straight line between the two readings on either side of its voltage, and is never beyond the codes that you measured.
- Readings are accepted just when two of them differ and the voltage always rises with the code, or always falls.
- If any code has different voltages, the refusal names the lowest such code's lowest and highest readings.
- If readings are refused, and leaving out just one of four or more different ones would get them accepted, the refusal names that one. Both of these hold in any order, and with any repeats.
- A scale made from microvolts has just the degrees that you gave, folded into one period, sorted and counted once. It's only refused for having no degrees or a bad period. A scale made in any way has the root that you gave.

**Checked at run time:**
- `process` and `process_clocked` panic if their slices aren't all the same size.
- A call or an assignment panics if it's given a root, a reading, an end of a span, a dead band, a settling time or a shift outside its range, or a negative number of equal steps. So keep a knob's value in range before you assign it.
- `Scale.from_cents`, which `from_ratios` and `equal_steps` call, has one `panic` for a rounding that shouldn't be possible.

**Only tested:**
- Turning cents and ratios into microvolts, counting each note once, and refusing bad ones. The proofs start from the rounded scale.
- Keys that have the same period, and roots within a period of each other, put a shared note within 2 microvolts. The tests try every pair of major keys, and generated keys of other equal temperaments.
- The settling time that's advised for a smoothed leap, on generated scales, dead bands, noise and leaps.
- `scale.degree`, `tuning.pitch`, which error a scale is refused with, the refusals' messages, and which readings are named if several are wrong and no code has two voltages.
- The machine code, since the proofs are about the source. The scripts in test/ compare the optimized build with the plain version, with and without AVX-512, on 48,000 generated streams, of which 14,000 have settling times and clocks, 8,000 have shifts and 3,000 have spans, on the benchmark's signals in each of its scales, and at every microvolt of a 20 V sweep. They also run the longest settling time, and the largest shifts in a tuning of 20 million notes, with and without a span.

How long a call takes isn't proved or tested. The times under Speed are measured by hand.
