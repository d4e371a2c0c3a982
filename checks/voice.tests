// What the tests share: outputs, keys, and a voice that plays cases that are written out by hand,
// in millivolts.

import ./compare
import ./plain { Frame }
import ../quantizer {
  Calibration, Code, InputSpan, Quantizer, Reading, Scale, SettlingTime, Shift, Tuning,
}

// An output that's measured at code 0 and at its top code.
pub fn readings_between(lowest: Int, highest: Int, top_code: Code = 65_535) -> List<Reading> {
  [Reading { code: 0, microvolts: lowest }, Reading { code: top_code, microvolts: highest }]
}

// Most tests use this output, which reaches a little beyond 0 V and 10 V.
pub const readings = readings_between(-12_000, 10_040_000)

// A key goes by its root, in microvolts.
pub const key_of_c = 0
pub const key_of_g = 583_333

pub fn major(root: Int) -> Scale {
  Scale.from_cents([0.0, 200.0, 400.0, 500.0, 700.0, 900.0, 1100.0], root: root)
}

pub fn ten_volt_tuning(scale: Scale) -> Tuning { Tuning(scale, Calibration(readings)) }

// One stream that starts in C major. The package and the plain version both play it.
pub data Voice {
  quantizer: Quantizer,
  block_size: Int,
  scale: Scale,
  output: List<Reading>,
  // This is for the next change of tuning too.
  input_span: InputSpan?,
  stream: plain.Stream = plain.Stream {},
  frames: List<Frame> = [],
}

// A test that calls this runs once for each size of block.
pub fn Voice.new(
  settling_time: SettlingTime = 0,
  shift: Shift = 0,
  output: [Reading] = readings,
  input_span: InputSpan? = none,
) -> Voice {
  scale = major(key_of_c)
  quantizer = Quantizer(Tuning(scale, Calibration(output), input_span), 5000, settling_time, shift)
  Voice { quantizer, block_size: each(1, 2, 3, 5, 16, 100), scale, output, input_span }
}

pub fn Voice.change_key(edit self, root: Int) { @change_scale(major(root)) }

pub fn Voice.change_scale(edit self, take scale: Scale) {
  @scale = scale
  _ = @quantizer.retune(Tuning(@scale, Calibration(@output), @input_span))
}

// These three return the notes.
pub fn Voice.play_clocked(edit self, millivolts: [Int], clock: [Int]) -> List<Int> {
  levels = clock.map(level => level == 1)
  @play(millivolts, levels[..])
}

pub fn Voice.play(edit self, millivolts: [Int], clock: [Bool]? = none) -> List<Int> {
  @play_microvolts(millivolts.map(level => i32(1000 * level)), clock)
}

pub fn Voice.play_microvolts(edit self, samples: [i32], clock: [Bool]? = none) -> List<Int> {
  sizes = samples.chunks(@block_size).map(block => block.size) + [0]
  notes = plain.notes_within_reach(@scale, @output, @input_span)
  (frames, expected) =
    compare.play_both(edit @quantizer, edit @stream, notes, samples, sizes, clock)
  expect frames == expected
  @frames.extend(frames)
  frames.map(frame => frame.note)
}

// Returns which of the stream's samples have triggered.
pub fn Voice.triggers(self) -> List<Int> {
  List.filled_by(@frames.size, at => at).filter(at => @frames[at].trigger)
}

pub fn Voice.codes(self) -> List<Int> { @frames.map(frame => frame.code) }
