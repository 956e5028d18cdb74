// Tries every way for several days in a row to go: the power fails at each write or not at all, in
// each kind of tear, and the cells that each earlier cut left shaky read as 0 or as 1. The
// sequences that break a recovery are too particular for random cuts to find reliably.

import crc
import ../flash { Fault, Flash, sector_size }
import ../simulated { Tear }
import ./rig {
  Call, Day, Firmware, Rig, chip_holding, large_reading, no_cut, small_reading, steady_day,
  two_increments,
}

// A reading that needs a fresh frame, and then one that's an entry.
const two_readings: List<Call> = [small_reading, small_reading]

// Then an increment that's an entry, a reading that's too large for one, and an entry after that.
const mixed_calls: List<Call> = two_readings + [:add(0, 1), large_reading, small_reading]

// Each day begins with a startup whose totals are checked, and so does a last one with no cut.
fn search(start: Rig, days: Size, calls: [Call], check: fn(Rig)) {
  search_with(start, List.filled(days, Firmware.current), calls, check)
}

fn search_with(start: Rig, firmwares: [Firmware], calls: [Call], check: fn(Rig)) {
  var seen = Set<u64>(), states: List<Rig> = [copy start]
  for firmware in firmwares {
    var next_states = List<Rig>()
    for state in states {
      each_next_day(state, firmware, calls, next => {
        check(next)
        if not seen.has(fingerprint(next)) {
          seen.add(fingerprint(next))
          next_states.push(copy next)
        }
      })
    }

    states = next_states
  }

  for state in states {
    for lean in state.leans() {
      var last = copy state
      expect not last.live(steady_day(lean))
      check(last)
    }
  }
}

fn each_next_day(state: Rig, firmware: Firmware, calls: [Call], visit: fn(Rig)) {
  for lean in state.leans() {
    for tear in [Tear.untouched, :finished, :shaky, :scrambled] {
      for after in 0..=no_cut {
        var next = copy state
        was_cut = next.live(Day { after, tear, lean, calls }, firmware: firmware)
        visit(next)
        if not was_cut { break }
      }
    }
  }
}

fn fingerprint(state: Rig) -> u64 {
  cells = state.chip.cells
  var sum = crc.crc64(crc.crc64(0, cells.bytes), "{cells.is_half_erased} {state.allowed}")
  for patch in cells.patches {
    sum = crc.crc64(crc.crc64(sum, "{patch.sector} {patch.start}"), patch.mask)
  }

  sum
}

fn expect_safe(state: Rig) { expect state.chip.counts.unsafe_programs == 0 }

test "the rules hold through every three days of cuts" {
  set_time_limit(120s)

  // A sector has 15 frames. So this begins on a new chip, early in a sector, and just before the
  // moves into a blank sector and into one that was used before.
  var rig = Rig.new(8)
  rig.use_frames(each(0, 1, 13, 14, 29, 30))
  search(rig, 3, two_increments, expect_safe)
}

test "the rules hold through every three days of cuts in readings" {
  set_time_limit(240s)

  // The move is far off, in the second day's startup or in the first day's first reading.
  var rig = Rig.new(8)
  rig.use_frames(each(1, 28, 29))
  search(rig, 3, two_readings, expect_safe)
}

test "the rules hold through every two days of cuts in a mix of readings and increments" {
  set_time_limit(120s)

  // Here the move also comes in the large reading.
  (channels, frames) = each((8, 0), (8, 13), (8, 14), (8, 28), (3, 38), (1, 63))
  var rig = Rig.new(channels)
  rig.use_frames(frames)
  search(rig, 2, mixed_calls, expect_safe)
}

test "the rules hold through every three days of cuts in making room" {
  set_time_limit(120s)

  // The first day makes room in a blank sector or a used one, or has room until its increment.
  var rig = Rig.new(8)
  rig.use_frames(each(14, 28, 29))
  search(rig, 3, [:make_room, :add(1, 400)], expect_safe)
}

test "the rules hold through every two days of cuts around a closing record, with a rollback too" {
  set_time_limit(120s)

  // The first reading begins the sector's last frame.
  var rig = Rig.new(8)
  rig.use_frames(each(13, 28))
  calls = List.filled(each(1, 8), small_reading) + [:make_room, large_reading, :make_room]
  search_with(rig, [:current, each(Firmware.all)], calls, expect_safe)
}

test "the rules hold through a cut in any entry of a frame, or as its entries run out" {
  set_time_limit(120s)
  (channels, frames) = each((1, 0), (3, 0), (3, 38), (8, 13))
  var rig = Rig.new(channels)
  rig.use_frames(frames)
  search(rig, 1, List.filled(11, small_reading) + [each(small_reading, :add(0, 1))], expect_safe)
}

test "the rules hold through every three days of cuts, with version 1 on some of them" {
  set_time_limit(240s)
  firmwares: [Firmware; 3] = each(
    [:rolled_back, :rolled_back, :current],
    [:rolled_back, :current, :rolled_back],
    [:current, :rolled_back, :rolled_back],
    [:current, :rolled_back, :current],
    [:current, :current, :rolled_back],
  )

  var rig = Rig.new(8)
  rig.use_frames(each(0, 28, 29))
  search_with(rig, firmwares, [:add(0, 1)] + two_readings, expect_safe)
}

// It takes four cuts to leave a shaky mark in one slot of the log and then act on it from another.
test "the rules hold through every four startups of a move" {
  set_time_limit(120s)
  var rig = Rig.new(8)
  rig.use_frames(each(0, 30))
  search(rig, 4, [], expect_safe)
}

// A startup makes the header firm, but a chip may come from a version that didn't.
test "the rules hold when a sector's header has been shaky for as long as it was in use" {
  var rig = Rig.before_move(2)
  var image = rig.image(:ones)
  header = copy image[sector_size..sector_size + 16]
  image[sector_size..sector_size + 16].fill(0xff)
  rig.chip = chip_holding(image)
  rig.chip.cut_power(after: 0, tear: :shaky)
  with Flash = edit rig.chip { expect Flash.program(1, 0, header) fails Fault {} }
  rig.chip.restore_power()

  expect rig.chip.cells.patches.map(patch => (patch.sector, patch.start)) == [(1, 0)]
  search(rig, 2, two_increments, expect_safe)
}

fn with_slots_used(slots: Size) -> Rig {
  var rig = Rig.before_move(2)
  rig.use_slots(slots)
  rig
}

test "the rules hold up to the log's last slot" {
  set_time_limit(120s)
  search(with_slots_used(61), 3, two_increments, expect_safe)
}

// Here a half-erased sector may be used, as README.md explains, so only the totals are checked.
test "the totals hold once the log's slots have run out" {
  set_time_limit(120s)
  search(with_slots_used(64), 3, two_increments, _ => {})
}
