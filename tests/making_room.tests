// Examples of getting the erase out of the way beforehand.

import shakymeter { Meter, MustReopen, TooLarge }
import ../flash { Fault, Flash }
import ../simulated { Counts, Reading, SimulatedFlash }
import ./rig { report }

with Flash = SimulatedFlash.new()

// One more such increment would erase.
fn full_meter() -> Meter {
  var meter = Meter.open(3)
  for _ in 0..39 { meter.add(0, 700) }
  meter
}

fn store_without_erasing(edit meter: Meter, amounts: [Int]) {
  erases = Flash.counts.erases
  meter.add_reading(amounts)
  expect Flash.counts.erases == erases
}

test "making room doesn't touch the flash if there's room already" {
  var meter = Meter.open(3)
  meter.add_reading([1100, 700, 400])
  Flash.counts = Counts {}
  meter.make_room()
  expect Flash.counts == Counts {} and report(meter) == [1100, 700, 400]
}

test "making room in a full sector erases once, and the next increment doesn't" {
  var meter = full_meter()
  Flash.counts = Counts {}
  meter.make_room()
  moved = Counts { reads: 1, bytes_read: 64, programs: 6, erases: 1 }
  expect Flash.counts == moved and report(meter) == [27_300, 0, 0]
  meter.make_room()
  expect Flash.counts == moved

  meter.add(0, 700)
  expect Flash.counts.erases == 1
  expect report(Meter.open(3)) == [28_000, 0, 0]
}

test "none of 2,000 readings erases, if room is made before each" {
  var meter = Meter.open(3)
  for _ in 0..2000 {
    meter.make_room()
    store_without_erasing(edit meter, [1100, 700, 400])
  }

  expect report(Meter.open(3)) == [2_200_000, 1_400_000, 800_000]
}

test "nor does any of 200 large readings" {
  var meter = Meter.open(1)
  for _ in 0..200 {
    meter.make_room()
    store_without_erasing(edit meter, [1_099_511_627_776])
  }

  expect report(Meter.open(1)) == [219_902_325_555_200]
}

test "room is made in a sector that startups have filled" {
  for _ in 0..39 { _ = Meter.open(3) }
  var meter = Meter.open(3)
  meter.make_room()
  store_without_erasing(edit meter, [65_536, 0, 1])
  expect report(Meter.open(3)) == [65_536, 0, 1]
}

test "a cut in the erase or any write of making room changes no total" {
  (today, tomorrow) = each((Reading.zeros, Reading.ones), (Reading.ones, Reading.zeros))
  var meter = full_meter()
  Flash.cut_power(after: each(0..7), tear: :shaky)
  expect meter.make_room() fails Fault {}
  Flash.restore_power()

  Flash.reading = today
  var restarted = Meter.open(3)
  expect report(restarted) == [27_300, 0, 0]
  restarted.make_room()
  store_without_erasing(edit restarted, [5, 5, 5])
  Flash.reading = tomorrow
  expect report(Meter.open(3)) == [27_305, 5, 5]
}

test "if the erase fails while the power stays on, the meter has to be opened again" {
  var meter = full_meter()
  Flash.fail_write(after: 2)
  expect meter.make_room() fails Fault {}
  expect Flash.cells.is_half_erased == [false, true]

  Flash.counts = Counts {}
  expect meter.make_room() fails MustReopen {}
  expect meter.add(0, 1) fails MustReopen {}
  expect Flash.counts == Counts {}
  expect report(Meter.open(3)) == [27_300, 0, 0]
}

test "a meter that has failed can't make room, even if it has some" {
  var meter = Meter.open(3)
  Flash.fail_read(after: 0)
  expect meter.add(0) fails Fault {}
  expect meter.make_room() fails MustReopen {}
}

test "a call that adds nothing or too much doesn't use up the room" {
  var meter = Meter.open(3)
  for _ in 0..38 { meter.add(0, 700) }
  meter.make_room()
  meter.add(0, 0)
  meter.add_reading([0, 0, 0])
  expect meter.add(0, Int.max_value()) fails TooLarge {}
  store_without_erasing(edit meter, [65_536, 0, 0])
}

test "an older meter that has no room is refused, and doesn't erase the newer one's sector" {
  var older = full_meter(), newer = Meter.open(3)
  newer.add(0, 9)
  before = Flash.cells
  expect older.make_room() fails MustReopen {}
  expect older.total(0) fails MustReopen {}
  expect Flash.cells == before and report(Meter.open(3)) == [27_309, 0, 0]
}

test "an older meter that has room only notices the newer one when it adds" {
  var older = Meter.open(3)
  _ = Meter.open(3)
  Flash.counts = Counts {}
  older.make_room()
  expect Flash.counts == Counts {}
  expect older.add(0) fails MustReopen {}
}
