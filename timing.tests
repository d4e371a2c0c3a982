import ./checks/compare
import ./checks/plain { Frame }
import ./quantizer { Calibration, Quantizer, Reading, Scale }

const readings = [
  Reading { code: 0, microvolts: -12_000 },
  Reading { code: 65_535, microvolts: 10_040_000 },
]

const key_of_c = 0
const key_of_g = 583_333

fn major(root: Int) -> Scale {
  Scale.from_cents([0.0, 200.0, 400.0, 500.0, 700.0, 900.0, 1100.0], root: root)
}

// One stream that starts in C major. The package and the plain version both play it.
type Voice {
  quantizer: Quantizer,
  block_size: Int,
  scale: Scale,
  stream: plain.Stream = plain.Stream {},
  frames: List<Frame> = [],
}

// A test that calls this runs once for each size of block.
fn Voice.new(settling_time: SettlingTime) -> Voice {
  scale = major(key_of_c)
  quantizer = Quantizer(Tuning(scale, Calibration(readings)), 5000, settling_time)
  Voice { quantizer, block_size: each(1, 2, 3, 5, 16, 100), scale }
}

fn Voice.change_key(edit self, root: Int) {
  @scale = major(root)
  _ = @quantizer.retune(Tuning(@scale, Calibration(readings)))
}

// Returns the notes.
fn Voice.play(edit self, millivolts: [Int]) -> List<Int> {
  samples = millivolts.map(level => i32(1000 * level))
  sizes = samples.chunks(@block_size).map(block => block.size) + [0]
  frames = compare.run_in_blocks(edit @quantizer, samples, sizes)

  notes = plain.notes_in_range(@scale, readings)
  (dead_band, settling_time) = (u32(@quantizer.dead_band), u32(@quantizer.settling_time))
  expect frames == plain.quantize(notes, dead_band, edit @stream, samples, settling_time)
  @frames.extend(frames)
  frames.map(frame => frame.note)
}

// Returns which of the stream's samples have triggered.
fn Voice.triggers(self) -> List<Int> {
  List.filled_by(@frames.size, at => at).filter(at => @frames[at].trigger)
}

fn Voice.codes(self) -> List<Int> { @frames.map(frame => frame.code) }

const leap = [1000, 1300, 1600, 1800, 1970, 1990, 2000, 2000]

test "a smoothed leap triggers once, when it has settled" {
  var voice = Voice(settling_time: 2)
  expect voice.play(leap) == [7, 7, 7, 7, 7, 7, 14, 14]
  expect voice.triggers() == [0, 6]
  expect voice.codes() == List.filled(6, 6598) + [13_117, 13_117]
}

test "with no settling time, a smoothed leap plays the notes on the way" {
  var voice = Voice(settling_time: 0)
  expect voice.play(leap) == [7, 9, 11, 12, 14, 14, 14, 14]
  expect voice.triggers() == [0, 1, 2, 3, 4]
  expect voice.codes()[..5] == [6598, 8771, 10_401, 11_488, 13_117]
}

test "a sample that fits the held note cancels the wait" {
  var voice = Voice(settling_time: 2)
  expect voice.play([1000, 1580, 1580, 1085, 1580, 1580, 1580]) == [7, 7, 7, 7, 7, 7, 11]
  expect voice.triggers() == [0, 6]
}

test "a whole row that fits the held note cancels the wait" {
  var voice = Voice(settling_time: 2)
  expect voice.play([1000, 1580, 1580]) == [7, 7, 7]
  expect voice.play(List.filled(16, 1000) + [1580, 1580, 1580]) == List.filled(18, 7) + [11]
}

test "a wait that ends on a boundary plays the note nearest to its last sample" {
  var voice = Voice(settling_time: 2)
  expect voice.play([1000, 1248, 1252, 1253, 1248, 1248, 1248]) == [7, 7, 7, 9, 9, 9, 9]
  expect voice.triggers() == [0, 3]
}

test "a change of key keeps the wait, whose note is then the new key's" {
  var voice = Voice(settling_time: 2)
  expect voice.play([1170, 1480]) == [8, 8]
  voice.change_key(key_of_g)
  expect voice.play([1480, 1480]) == [4, 6]
  expect voice.triggers() == [0, 3]
  expect voice.codes() == [7684, 7684, 7684, 9858]
}

test "a note that the new key lacks doesn't wait" {
  var voice = Voice(settling_time: 2)
  expect voice.play([1420, 2000]) == [10, 10]
  voice.change_key(key_of_g)
  expect voice.play([2000, 2000]) == [10, 10]
  expect voice.triggers() == [0, 2]
  expect voice.codes() == [9314, 9314, 13_117, 13_117]
}

test "the note that replaces a lost one gets its whole settling time" {
  // Both 1,916 and 1,957 are nearest to B, and 1,960 is nearest to C but fits B too.
  var voice = Voice(settling_time: 2)
  expect voice.play([1420, 1957, 1957]) == [10, 10, 10]
  voice.change_key(key_of_g)
  expect voice.play([1960, 1916, 1916, 1916]) == [10, 10, 10, 9]
}

test "a shorter settling time applies to the wait that's under way" {
  var voice = Voice(settling_time: 5)
  expect voice.play([1000, 2000, 2000, 2000]) == [7, 7, 7, 7]
  voice.quantizer.settling_time = each(1, 0, 3)
  expect voice.play([2000]) == [14]
  expect voice.triggers() == [0, 4]
}

test "a longer settling time applies to the wait that's under way" {
  var voice = Voice(settling_time: 2)
  expect voice.play([1000, 2000, 2000]) == [7, 7, 7]
  voice.quantizer.settling_time = 4
  expect voice.play([2000, 2000, 2000]) == [7, 7, 14]
}

test "a sample with no settling time leaves no wait behind" {
  var voice = Voice(settling_time: 2)
  expect voice.play([1000, 2000, 2000]) == [7, 7, 7]
  voice.quantizer.settling_time = 0
  expect voice.play([1000]) == [7]
  voice.quantizer.settling_time = 2
  expect voice.play([2000, 2000, 2000]) == [7, 7, 14]
}

test "the settling time is from 0 to a million samples, and 0 unless it's given" {
  expect Quantizer(Tuning(major(key_of_c), Calibration(readings)), 5000).settling_time == 0
  expect [-1, 0, 1_000_000, 1_000_001].map(time => SettlingTime.of(time) is not none)
    == [false, true, true, false]
}

test "waits match the plain version, however the stream is split" (seed: u64) {
  (actual, expected) = compare.run_both(seed, may_wait: true)
  expect actual == expected
}
