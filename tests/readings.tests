// Examples of storing a whole reading in one call.

import shakymeter { Meter, MustReopen, TooLarge }
import sim
import tasks
import ../flash { Fault, Flash }
import ../simulated { Counts, SimulatedFlash }
import ./rig { Lean, report }

with Flash = SimulatedFlash.new()

test "readings and increments add up, and outlast a restart" {
  var meter = Meter.open(3)
  meter.add_reading([1100, 700, 400])
  meter.add(1, 5)
  meter.add_reading([0, 65_535, 1])
  expect report(meter) == [1100, 66_240, 401]
  expect report(Meter.open(3)) == [1100, 66_240, 401]
}

test "a reading that's cut in any write counts on every channel or on none, for good" {
  (today, tomorrow) = each((Lean.zeros, Lean.ones), (Lean.ones, Lean.zeros))
  after = each(0..2)
  var meter = Meter.open(3)
  meter.add_reading([1100, 700, 400])
  Flash.cut_power(after, tear: :shaky)
  expect meter.add_reading([1100, 700, 400]) fails Fault {}
  Flash.restore_power()

  // The second write is the mark.
  expected = if after == 1 and today == :zeros { [2200, 1400, 800] } else { [1100, 700, 400] }
  Flash.reading = today
  expect report(Meter.open(3)) == expected
  Flash.reading = tomorrow
  expect report(Meter.open(3)) == expected
}

test "a reading that's too large or all zeros doesn't touch the flash, and the meter carries on" {
  var meter = Meter.open(3)
  meter.add(2, 9_223_372_036_854_775_800)
  before = Flash.counts
  expect meter.add_reading([5, 5, 8]) fails TooLarge {}
  meter.add_reading([0, 0, 0])
  expect Flash.counts == before and report(meter) == [0, 0, 9_223_372_036_854_775_800]
  meter.add_reading([5, 5, 7])
  expect report(Meter.open(3)) == [5, 5, 9_223_372_036_854_775_807]
}

test "amounts on either side of what an entry holds are exact" {
  amount = each(65_535, 65_536, 1 << 32, Int.max_value() - 2)
  var meter = Meter.open(2)
  meter.add_reading([1, 1])
  meter.add_reading([1, amount])
  meter.add(0, amount)
  expect report(Meter.open(2)) == [amount + 2, amount + 1]
}

test "an older meter's reading is refused, and changes no cell" {
  var older = Meter.open(3)
  older.add_reading([10, 20, 30])
  var newer = Meter.open(3)
  newer.add_reading([65_536, 0, 1_099_511_627_776])
  before = Flash.cells
  expect older.add_reading([1, 1, 1]) fails MustReopen {}
  expect older.total(0) fails MustReopen {}
  expect Flash.cells == before
  expect report(Meter.open(3)) == [65_546, 20, 1_099_511_627_806]
}

test "after a fault, every reading is refused until the meter is opened again" {
  var meter = Meter.open(2)
  Flash.fail_read(after: 0)
  before = Flash.cells
  expect meter.add_reading([1, 2]) fails Fault {}
  expect meter.add_reading([each(0, 1), 0]) fails MustReopen {}
  expect meter.add(0) fails MustReopen {}
  expect meter.total(0) fails MustReopen {}
  expect Flash.cells == before and report(Meter.open(2)) == [0, 0]
}

test "a reading makes one small read, whether it's a fresh frame, an entry or a move" {
  (stored, programs, erases) = each((0, 3, 0), (1, 2, 0), (11, 3, 0), (429, 6, 1))
  var meter = Meter.open(3)
  for _ in 0..stored { meter.add_reading([1100, 700, 400]) }
  Flash.counts = Counts {}
  meter.add_reading([1100, 700, 400])
  expect Flash.counts == Counts { reads: 1, bytes_read: 64, programs, erases }
}

test "a startup reads each head and one frame, however many readings were stored" {
  var meter = Meter.open(3)
  for _ in 0..each(0, 1, 11, 429, 430, 1000) { meter.add_reading([1100, 700, 400]) }
  Flash.counts = Counts {}
  _ = Meter.open(3)
  expect Flash.counts.reads == 3 and Flash.counts.bytes_read == 2 * 64 + 100
}

test "a negative amount or the wrong number of them panics, before anything is written" {
  mistakes: List<List<Int>> = [[], [1, 2], [1, 2, 3, 4], [1, -1, 3]]
  amounts = mistakes[each(0..4)]
  sim.allow_panics(1)
  expect tasks.isolated(() => {
    var meter = Meter.open(3)
    meter.add_reading(amounts)
  }) fails tasks.StopReport(_)

  expect report(Meter.open(3)) == [0, 0, 0]
}
