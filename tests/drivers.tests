// A chip that's slow to wake or has a worn cell, behind a driver that fails as README.md asks.

import shakymeter { Meter }
import ../flash { Fault, Flash, Sector, SectorCount, sector_size }
import ../simulated { SimulatedFlash }
import ./rig { report, small_reading }

with Flash = SimulatedFlash.new()

// Its erases leave 0xfe in byte 200, which it notices by reading the sector back.
type PoorErase {}

PoorErase is Flash {
  fn sector_count(self) -> SectorCount { Flash.sector_count() }

  fn read(self, sector: Sector, offset: Size, edit bytes: [u8]) fails Fault {
    Flash.read(sector, offset, edit bytes)
  }

  fn program(self, sector: Sector, offset: Size, bytes: [u8]) fails Fault {
    Flash.program(sector, offset, bytes)
  }

  fn erase(self, sector: Sector) fails Fault {
    Flash.erase(sector)
    Flash.program(sector, 200, [0xfe])

    var bytes = [u8(0); sector_size]
    Flash.read(sector, 0, edit bytes)
    if bytes.any(byte => byte != 0xff) { fail Fault {} }
  }
}

test "startups whose first read fails write nothing, and lose nothing" {
  var meter = Meter.open(3)
  for _ in 0..200 { small_reading.make(edit meter) }
  before = Flash.counts
  for _ in 0..3 {
    Flash.fail_read(after: 0)
    expect Meter.open(3) fails Fault {}
  }

  expect Flash.counts.programs == before.programs and Flash.counts.erases == before.erases
  expect report(Meter.open(3)) == [220_000, 140_000, 80_000]
}

test "an erase that didn't take is made again, if the driver reports it" {
  var meter = Meter.open(3)
  for _ in 0..429 { small_reading.make(edit meter) }
  with Flash = PoorErase {} { expect small_reading.make(edit meter) fails Fault {} }
  expect Flash.counts.erases == 2 and Flash.cells.bytes[sector_size + 200] == 0xfe

  expect report(Meter.open(3)) == [471_900, 300_300, 171_600]
  expect Flash.counts.erases == 3 and Flash.cells.bytes[sector_size + 200] == 0xff
}
