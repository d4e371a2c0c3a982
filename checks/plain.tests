// Gives each law in plain_laws.stet a case that meets its conditions.

// These are at 0, 100 and 200 microvolts, and all of them are playable.
fn three_notes() -> List<PlainNote> {
  List.filled_by(3, number => PlainNote { number, pitch: 100 * number, code: number })
}

test "a wobble's first sample only adds a trigger if it's for a new shift" {
  (shift, triggers) = each((0, [false, true, false]), (1, [true, true, false]))
  var stream = Stream { chosen: 0, heard: 0 }
  frames = a_wobble_triggers_once(three_notes(), 10, edit stream, [60, 61, 51], 0, none, i32(shift))
  expect frames.map(frame => frame.trigger) == triggers
}

test "a note that has moved by 2 microvolts is held to the ends of its dead band" {
  var stream = Stream { chosen: 102, heard: 102 }
  frames = a_shared_note_is_held(three_notes(), 10, edit stream, [41, 160], 0, none, 0)
  expect frames == List.filled(2, Frame { note: 1, code: 1, trigger: false })
}
