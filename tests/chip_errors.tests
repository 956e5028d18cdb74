// One read or write fails while the power stays on. After a cut every later operation fails too,
// which hides a Fault that the meter ignored. Here it would carry on, and the rig would notice.

import shakymeter { ChannelCount }
import ../simulated { Tear }
import ./rig {
  Call, Day, Rig, Trouble, frames_in_sector, large_reading, no_cut, small_reading, two_increments,
}

// A fresh frame, two entries and another fresh frame.
const mixed_calls: List<Call> = [small_reading, small_reading, :add(0, 1), large_reading]

const errors: List<(Trouble, Tear)> = [
  (:read_error, :untouched),
  (:write_error, :untouched),
  (:write_error, :finished),
  (:write_error, :shaky),
  (:write_error, :scrambled),
]

// Fails each read and each write of a day in turn, and then checks what later startups report.
fn try_each_error(state: Rig, calls: [Call]) {
  for lean in state.leans() {
    for (trouble, tear) in errors {
      for after in 0..=no_cut {
        var next = copy state
        has_failed = next.live(Day { after, tear, lean, calls }, trouble)
        next.expect_recovery()
        if not has_failed { break }
      }
    }
  }
}

// The day before is cut at each write, so that the errors also fall in every kind of recovery.
fn try_each_error_after_each_cut(start: Rig, calls: [Call]) {
  for after in 0..=no_cut {
    var state = copy start
    was_cut = state.live(Day { after, tear: :shaky, lean: :ones, calls })
    try_each_error(state, calls)
    if not was_cut { break }
  }
}

test "an error in any read or write is reported, and the rules still hold" {
  set_time_limit(120s)

  // These include the moves into a blank sector and into a used one.
  (sectors, frames) = each(
    (2, 0),
    (2, 1),
    (2, frames_in_sector - 2),
    (2, frames_in_sector),
    (2, 2 * frames_in_sector),
    (3, 0),
    (3, 3 * frames_in_sector),
  )

  var rig = Rig.new(8, sectors)
  rig.use_frames(frames)
  try_each_error_after_each_cut(rig, two_increments)
}

test "an error in any read or write of a reading is reported, and the rules still hold" {
  set_time_limit(120s)
  var rig = Rig.new(8)
  rig.use_frames(each(0, 10, 13, 29))
  try_each_error_after_each_cut(rig, mixed_calls)
}

test "an error in any read or write of making room is reported, and the rules still hold" {
  set_time_limit(120s)
  var rig = Rig.new(8)
  rig.use_frames(each(12, 13, 14, 28, 29))
  try_each_error_after_each_cut(rig, [:make_room, small_reading, :make_room, large_reading])
}

// Only there does a startup program the next sector's record again.
test "an error is reported while a move is finished from the log's last slot" {
  var rig = Rig.before_move(2)
  rig.use_slots(63)
  expect rig.live(Day { after: 6, tear: :finished, lean: :ones, calls: [] })
  try_each_error(rig, two_increments)
}

test "totals follow the model through any mix of cuts and errors" (
  channels: ChannelCount,
  seed: Int,
  days: List<(Day, Trouble)>,
) {
  var rig = Rig.new(channels, seed: seed)
  for (day, trouble) in days { _ = rig.live(day, trouble) }
  rig.expect_recovery()
}
