// Examples of getting the erase out of the way beforehand.

import shakymeter { Meter, MustReopen, TooLarge }
import ../flash { Fault, Flash }
import ../simulated { Counts, SimulatedFlash }
import ./rig { Call, Lean, large_reading, report, small_reading }

with Flash = SimulatedFlash.new()

// One more such increment would erase.
fn full_meter() -> Meter {
  var meter = Meter.open(3)
  for _ in 0..39 { meter.add(0, 700) }
  meter
}

fn store_without_erasing(edit meter: Meter, amounts: [Int]) {
  erases = Flash.counts.erases
  meter.add_reading(amounts)
  expect Flash.counts.erases == erases
}

test "making room doesn't touch the flash if there's room already" {
  var meter = Meter.open(3)
  meter.add_reading([1100, 700, 400])
  Flash.counts = Counts {}
  meter.make_room()
  expect Flash.counts == Counts {} and report(meter) == [1100, 700, 400]
}

test "making room in a full sector erases once, and the next increment doesn't" {
  var meter = full_meter()
  Flash.counts = Counts {}
  meter.make_room()
  moved = Counts { reads: 1, bytes_read: 64, programs: 6, erases: 1 }
  expect Flash.counts == moved and report(meter) == [27_300, 0, 0]
  meter.make_room()
  expect Flash.counts == moved

  meter.add(0, 700)
  expect Flash.counts.erases == 1
  expect report(Meter.open(3)) == [28_000, 0, 0]
}

test "none of 2,000 readings erases, if room is made before each" {
  var meter = Meter.open(3)
  for _ in 0..2000 {
    meter.make_room()
    store_without_erasing(edit meter, [1100, 700, 400])
  }

  expect report(Meter.open(3)) == [2_200_000, 1_400_000, 800_000]
}

test "none of 200 large readings erases, if room is made before each" {
  var meter = Meter.open(1)
  for _ in 0..200 {
    meter.make_room()
    store_without_erasing(edit meter, [1_099_511_627_776])
  }

  expect report(Meter.open(1)) == [219_902_325_555_200]
}

test "room is made in a sector that startups have filled" {
  for _ in 0..39 { _ = Meter.open(3) }
  var meter = Meter.open(3)
  meter.make_room()
  store_without_erasing(edit meter, [65_536, 0, 1])
  expect report(Meter.open(3)) == [65_536, 0, 1]
}

test "a cut in the erase or any write of making room changes no total" {
  (today, tomorrow) = each((Lean.zeros, Lean.ones), (Lean.ones, Lean.zeros))
  var meter = full_meter()
  Flash.cut_power(after: each(0..7), tear: :shaky)
  expect meter.make_room() fails Fault {}
  Flash.restore_power()

  Flash.reading = today
  var restarted = Meter.open(3)
  expect report(restarted) == [27_300, 0, 0]
  restarted.make_room()
  store_without_erasing(edit restarted, [5, 5, 5])
  Flash.reading = tomorrow
  expect report(Meter.open(3)) == [27_305, 5, 5]
}

test "if the erase fails while the power stays on, the meter has to be opened again" {
  var meter = full_meter()
  Flash.fail_write(after: 2)
  expect meter.make_room() fails Fault {}
  expect Flash.cells.is_half_erased == [false, true]

  Flash.counts = Counts {}
  expect meter.make_room() fails MustReopen {}
  expect meter.add(0, 1) fails MustReopen {}
  expect Flash.counts == Counts {}
  expect report(Meter.open(3)) == [27_300, 0, 0]
}

test "a meter that has failed can't make room, even if it has some" {
  var meter = Meter.open(3)
  Flash.fail_read(after: 0)
  expect meter.add(0) fails Fault {}
  expect meter.make_room() fails MustReopen {}
}

test "a call that adds nothing or too much doesn't use up the room" {
  var meter = Meter.open(3)
  for _ in 0..38 { meter.add(0, 700) }
  meter.make_room()
  meter.add(0, 0)
  meter.add_reading([0, 0, 0])
  expect meter.add(0, Int.max_value()) fails TooLarge {}
  store_without_erasing(edit meter, [65_536, 0, 0])
}

test "an older meter that has no room is refused, and doesn't erase the newer one's sector" {
  var older = full_meter(), newer = Meter.open(3)
  newer.add(0, 9)
  before = Flash.cells
  expect older.make_room() fails MustReopen {}
  expect older.total(0) fails MustReopen {}
  expect Flash.cells == before and report(Meter.open(3)) == [27_309, 0, 0]
}

test "an older meter that has room only notices the newer one when it adds" {
  var older = Meter.open(3)
  _ = Meter.open(3)
  Flash.counts = Counts {}
  older.make_room()
  expect Flash.counts == Counts {}
  expect older.add(0) fails MustReopen {}
}

test "no call erases after making room, however full the last frames are" {
  set_time_limit(120s)
  (channels, frames) = each((1, 65), (2, 59), (3, 40), (7, 17), (8, 15))
  call = each(Call.add(0, 1), Call.add(0, 400), small_reading, large_reading)
  for _ in 0..frames - 3 { _ = Meter.open(channels) }

  // Two frames are left, which hold 22 readings.
  var meter = Meter.open(channels)
  for _ in 0..each(0..=23) { small_reading.make(edit meter) }
  for _ in 0..2 {
    expected = call.applied_to(report(meter))
    meter.make_room()
    erases = Flash.counts.erases
    call.make(edit meter)
    expect Flash.counts.erases == erases and report(meter) == expected
  }

  expect report(Meter.open(channels)) == report(meter)
}

// The sector's last frame has this many entries.
fn eight_channels_with(entries: Int) -> Meter {
  var meter = Meter.open(8)
  for _ in 0..144 + entries { meter.add_reading([1; 8]) }
  meter
}

test "with eight channels, there's room for a large reading after 150 small ones" {
  var meter = eight_channels_with(6)
  Flash.counts = Counts {}
  meter.make_room()
  expect Flash.counts == Counts {}
  meter.add_reading([1 << 40; 8])
  expect Flash.counts == Counts { reads: 1, bytes_read: 64, programs: 2 }
  expect report(Meter.open(8)) == List.filled(8, 150 + (1 << 40))
}

test "a call that follows a closing record without making room moves on, and loses nothing" {
  var meter = eight_channels_with(each(0, 7))
  meter.make_room()
  meter.add(0, 1 << 40)
  call = each(Call.add(0, 1), small_reading, large_reading)
  expected = call.applied_to(report(meter))
  call.make(edit meter)
  expect Flash.counts.erases == 2 and report(Meter.open(8)) == expected
}

test "a meter that hasn't made room writes no closing record" {
  var meter = eight_channels_with(0)
  meter.add_reading([1 << 40; 8])
  expect Flash.counts.erases == 2
}

test "an older meter writes no closing record" {
  var older = eight_channels_with(0)
  older.make_room()
  _ = Meter.open(8)
  before = Flash.cells
  expect older.add_reading([1 << 40; 8]) fails MustReopen {}
  expect Flash.cells == before
}
