// A second meter is opened on a chip while the first is still counting.

import shakymeter { Meter, MustReopen, OtherLayout, Total }
import ../flash { Fault, Flash }
import ../simulated { SimulatedFlash }
import ./rig { report }

with Flash = SimulatedFlash.new()

fn meter_at_ten() -> Meter {
  var meter = Meter.open(3)
  meter.add(0, 10)
  meter
}

// The increment is refused with no program or erase, and so is every call after it.
fn expect_refused(edit older: Meter, amount: Total) {
  (cells, counts) = (Flash.cells, Flash.counts)
  expect older.add(0, amount) fails MustReopen {}
  expect older.total(0) fails MustReopen {}
  expect older.add(0, each(0, 1)) fails MustReopen {}
  expect Flash.cells == cells
  expect Flash.counts.programs == counts.programs and Flash.counts.erases == counts.erases
}

test "an older meter's increment is refused, whether it's a tick or needs a fresh frame" {
  var older = meter_at_ten()
  expect Meter.open(3).total(0) == 10
  expect_refused(edit older, each(5, 700))
  expect report(Meter.open(3)) == [10, 0, 0]
}

test "the newer meter carries on after the older one is refused" {
  var older = meter_at_ten(), newer = Meter.open(3)
  newer.add(1, 4)
  expect_refused(edit older, 5)
  newer.add(1, 3)
  expect report(Meter.open(3)) == [10, 7, 0]
}

test "an older meter is refused when the newer one has come round to its frame" {
  var older = meter_at_ten(), newer = Meter.open(3)
  for _ in 0..79 { newer.add(0, 700) }
  expect_refused(edit older, 1)
  expect report(Meter.open(3)) == [55_310, 0, 0]
}

test "an older meter whose sector is full doesn't erase the newer one's" {
  var older = Meter.open(3)
  for _ in 0..39 { older.add(0, 700) }
  var newer = Meter.open(3)
  newer.add(0, 9)
  expect_refused(edit older, 700)
  expect report(Meter.open(3)) == [27_309, 0, 0]
}

test "a startup that's refused for its settings doesn't disturb the meter in use" {
  var meter = meter_at_ten()
  expect Meter.open(2) fails OtherLayout { channels: 3, sectors: 2 }
  meter.add(0, 5)
  expect meter.total(0) == 15
  expect report(Meter.open(3)) == [15, 0, 0]
}

test "an increment whose read fails writes nothing, and the meter has to be opened again" {
  var meter = meter_at_ten()
  before = Flash.cells
  Flash.fail_read(after: 0)
  expect meter.add(0, 5) fails Fault {}
  expect Flash.cells == before
  expect meter.total(0) fails MustReopen {}
  expect report(Meter.open(3)) == [10, 0, 0]
}

test "the shaky marks of two cut startups aren't taken for a newer meter's" {
  _ = meter_at_ten()
  Flash.reading = :zeros

  // A startup that stays in its sector makes four writes.
  for after in [each(0..4), each(0..4)] {
    Flash.cut_power(after, tear: :shaky)
    expect Meter.open(3) fails Fault {}
    Flash.restore_power()
  }

  Flash.reading = :ones
  var meter = Meter.open(3)
  expect meter.total(0) == 10
  Flash.reading = :zeros
  meter.add(0, 5)
  meter.add(0, 700)
  expect report(Meter.open(3)) == [715, 0, 0]
}
