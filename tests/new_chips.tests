// Which chips count as new: one that has been reset, and one that was never used but isn't blank.

import shakymeter { Damaged, Meter, OtherLayout }
import ../flash { Flash }
import ../simulated { Counts, SimulatedFlash }
import ./rig { report, small_reading }

with Flash = SimulatedFlash.new()

test "a chip starts from 0 once every sector is erased, and takes other channels" {
  var earlier = Meter.open(3)
  for _ in 0..500 { small_reading.make(edit earlier) }
  for sector in [0, 1] { Flash.erase(sector) }

  var meter = Meter.open(5)
  expect report(meter) == [0, 0, 0, 0, 0]
  meter.add_reading([1, 2, 3, 4, 5])
  expect report(Meter.open(5)) == [1, 2, 3, 4, 5]
  expect Meter.open(3) fails OtherLayout { channels: 5, sectors: 2 }
}

// These are a `kept` mark in the last sector, and an `opened` mark in the last but one.
test "an unused chip with a stray mark in a log is refused, with no write or erase" {
  (sectors, offset) = each((2, 56), (3, 32))
  with Flash = SimulatedFlash.new(sectors) {
    Flash.program(1, offset, [0xfe])
    Flash.counts = Counts {}
    expect Meter.open(3) fails Damaged { sector: 1 }
    expect Flash.counts.programs == 0 and Flash.counts.erases == 0
  }
}

test "an unused chip with a stray cell among its frames opens, and that cell is erased" {
  Flash.program(0, 200, [0xfe])
  expect report(Meter.open(3)) == [0, 0, 0]
  expect Flash.cells.bytes[200] == 0xff
}
