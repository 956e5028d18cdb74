// Several meters are open on one chip, and take turns. Only the newest may count, it always may,
// and the chip holds exactly what was confirmed.

import shakymeter { ChannelCount, Meter, MustReopen, OtherLayout }
import ../flash { Flash }
import ../simulated { Tear }
import ./rig { Amount, Call, Day, Lean, Rig, frames_in_sector, no_cut, report, small_reading }

// This never fits in a lane, so it always takes a frame.
const large = 400

// A meter's age is how many have been opened since.
type Step =
  | open
  | open_with_other_channels
  | call(age: u8, call: Call)
  | use_frames(Amount)
  | change_lean(Lean)

// Takes the steps with the power on, and then drops every meter.
fn take_turns(edit rig: Rig, steps: [Step]) {
  channels = rig.channels
  with Flash = edit rig.chip {
    var meters: List<Meter> = [Meter.open(channels)]
    var confirmed = report(meters[0])
    expect rig.allowed.has(confirmed)

    for step in steps {
      newest = meters.size - 1
      match step {
        :open => meters.push(Meter.open(channels))
        :open_with_other_channels => expect Meter.open(channels % 8 + 1) fails OtherLayout(_)
        :call(age, call) => {
          index = newest - Int(age) % meters.size
          if index == newest {
            call.make(edit meters[index])
            confirmed = call.applied_to(confirmed)
          } else if call is :make_room {
            // It's only refused if it has no room, and writes nothing either way.
            before = Flash.counts
            meters[index].make_room() catch MustReopen(_) {}
            expect (Flash.counts.programs, Flash.counts.erases) == (before.programs, before.erases)
          } else if call.applied_to(confirmed) != confirmed {
            before = Flash.counts
            expect call.make(edit meters[index]) fails MustReopen {}
            for channel in 0..channels { expect meters[index].total(channel) fails MustReopen {} }
            expect (Flash.counts.programs, Flash.counts.erases) == (before.programs, before.erases)
          }
        }
        :use_frames(count) => {
          for _ in 0..count { meters[newest].add(0, large) }
          confirmed[0] += count * large
        }
        :change_lean(lean) => Flash.reading = lean
      }

      expect report(meters[meters.size - 1]) == confirmed
    }

    rig.allowed = [confirmed]
  }
}

test "only the newest meter counts, whatever the turns and the cuts between them" (
  channels: ChannelCount,
  has_third_sector: Bool,
  seed: Int,
  rounds: List<(Day, List<Step>)>,
) {
  set_time_limit(120s)
  var rig = Rig.new(channels, if has_third_sector { 3 } else { 2 }, seed)
  for (day, steps) in rounds {
    _ = rig.live(day)
    take_turns(edit rig, steps)
  }

  rig.expect_recovery()
}

test "an older meter in any frame is refused, wherever the newest has got to in two rounds" {
  set_time_limit(120s)
  (sectors, amount) = (each(2, 3), each(1, large))
  var start = Rig.new(8, sectors)
  for _ in 0..frames_in_sector {
    for distance in 0..=2 * sectors * frames_in_sector {
      var rig = copy start
      take_turns(edit rig, [
        :open,
        :use_frames(distance),
        :call(1, :add(0, amount)),
        :call(0, :add(1, 1)),
      ])
      rig.expect_recovery()
    }

    start.use_frames(1)
  }
}

test "an older meter among its entries is refused, however many readings the newest has stored" {
  set_time_limit(120s)
  call = each(small_reading, :add(0, 1))
  reading = Step.call(0, small_reading)

  // Two sectors hold 310 readings.
  for stored in 0..=320 {
    var rig = Rig.new(8)
    take_turns(
      edit rig,
      [reading, :open] + List.filled(stored, reading) + [:call(1, call), reading],
    )
    rig.expect_recovery()
  }
}

// Returns what a cut in each write of a startup leaves, however earlier cuts read.
fn cut_startups(state: Rig) -> List<Rig> {
  var states = List<Rig>()
  for lean in state.leans() {
    for tear in [Tear.shaky, :scrambled] {
      for after in 0..=no_cut {
        var next = copy state
        if not next.live(Day { after, tear, lean, calls: [] }) { break }
        states.push(next)
      }
    }
  }

  states
}

// The shaky cells read one way as the meter opens, and then every other way as it counts.
fn count_on_shaky_cells(state: Rig, has_slots_left: Bool) {
  var steps = List<Step>()
  for amount in [1, large] {
    for lean in state.leans() { steps += [:change_lean(lean), :call(0, :add(0, amount))] }
  }

  for lean in state.leans() {
    var rig = copy state
    rig.chip.reading = lean
    take_turns(edit rig, steps + [:open, :call(1, :add(0, 1))])
    rig.expect_totals()

    // With no slot left, a half-erased sector may be used, as README.md explains.
    if has_slots_left { expect rig.chip.counts.unsafe_programs == 0 }
  }
}

test "the newest meter is never refused, after cuts in any writes of two startups" {
  set_time_limit(120s)

  // These are a new chip, early and late in a sector, and a move with none or all of its slots
  // used.
  (frames, slots) = each((0, 0), (1, 0), (13, 0), (14, 0), (30, 0), (30, 64))
  var rig = Rig.new(8)
  rig.use_frames(frames)
  rig.use_slots(slots)
  for once in cut_startups(rig) {
    for twice in cut_startups(once) { count_on_shaky_cells(twice, has_slots_left: slots < 64) }
  }
}
