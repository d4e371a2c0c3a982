// Plays the cases that the tests write out by hand, in millivolts.

import ./compare
import ./plain { Frame }
import ../quantizer { Calibration, InputSpan, Quantizer, Reading, Scale, SettlingTime, Tuning }

pub const readings = [
  Reading { code: 0, microvolts: -12_000 },
  Reading { code: 65_535, microvolts: 10_040_000 },
]

pub const key_of_c = 0
pub const key_of_g = 583_333

pub fn major(root: Int) -> Scale {
  Scale.from_cents([0.0, 200.0, 400.0, 500.0, 700.0, 900.0, 1100.0], root: root)
}

// One stream that starts in C major. The package and the plain version both play it.
pub data Voice {
  quantizer: Quantizer,
  block_size: Int,
  scale: Scale,
  output: List<Reading>,
  // This is for the next change of tuning too.
  input_span: InputSpan?,
  stream: plain.Stream = plain.Stream {},
  frames: List<Frame> = [],
}

// A test that calls this runs once for each size of block.
pub fn Voice.new(
  settling_time: SettlingTime,
  output: [Reading] = readings,
  input_span: InputSpan? = none,
) -> Voice {
  scale = major(key_of_c)
  quantizer = Quantizer(Tuning(scale, Calibration(output), input_span), 5000, settling_time)
  Voice { quantizer, block_size: each(1, 2, 3, 5, 16, 100), scale, output, input_span }
}

pub fn Voice.change_key(edit self, root: Int) { @change_scale(major(root)) }

pub fn Voice.change_scale(edit self, take scale: Scale) {
  @scale = scale
  _ = @quantizer.retune(Tuning(@scale, Calibration(@output), @input_span))
}

// These three return the notes.
pub fn Voice.play_clocked(edit self, millivolts: [Int], clock: [Int]) -> List<Int> {
  levels = clock.map(level => level == 1)
  @play(millivolts, levels[..])
}

pub fn Voice.play(edit self, millivolts: [Int], clock: [Bool]? = none) -> List<Int> {
  @play_microvolts(millivolts.map(level => i32(1000 * level)), clock)
}

pub fn Voice.play_microvolts(edit self, samples: [i32], clock: [Bool]? = none) -> List<Int> {
  sizes = samples.chunks(@block_size).map(block => block.size) + [0]
  notes = plain.notes_within_reach(@scale, @output, @input_span)
  (frames, expected) =
    compare.play_both(edit @quantizer, edit @stream, notes, samples, sizes, clock)
  expect frames == expected
  @frames.extend(frames)
  frames.map(frame => frame.note)
}

// Returns which of the stream's samples have triggered.
pub fn Voice.triggers(self) -> List<Int> {
  List.filled_by(@frames.size, at => at).filter(at => @frames[at].trigger)
}

pub fn Voice.codes(self) -> List<Int> { @frames.map(frame => frame.code) }
