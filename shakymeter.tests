import sim
import tasks
import ./flash { sector_size }
import ./simulated { Counts, SimulatedFlash, Tear }
import ./tests/rig { frames_in_sector, report }

with Flash = SimulatedFlash.new()

test "a new chip starts at 0, and totals outlast a restart" {
  var meter = Meter.open(3)
  expect report(meter) == [0, 0, 0]
  meter.add(0)
  meter.add(2, 40)
  meter.add(2, 1_000_000)
  meter.add(0)
  expect report(meter) == [2, 0, 1_000_040]
  expect report(Meter.open(3)) == [2, 0, 1_000_040]
}

test "an increment that fits in its lane clears one cell" {
  var meter = Meter.open(2)
  before = Flash.cells.bytes.sum(byte => byte.count_ones())
  meter.add(1, each(1, 2, lane_cells))
  expect Flash.cells.bytes.sum(byte => byte.count_ones()) == before - 1
}

test "adding nothing writes nothing" {
  var meter = Meter.open(1)
  before = Flash.counts
  meter.add(0, 0)
  expect Flash.counts == before and meter.total(0) == 0
}

test "an increment makes one small read, whether it's a tick, a fresh frame or a move" {
  (frames, amount, programs, erases) =
    each((0, 1, 1, 0), (0, 400, 3, 0), (frames_in_sector - 1, 400, 6, 1))
  var meter = Meter.open(8)
  for _ in 0..frames { meter.add(0, 400) }
  Flash.counts = Counts {}
  meter.add(0, amount)
  expect Flash.counts == Counts { reads: 1, bytes_read: 64, programs, erases }
}

test "a total, nothing and too much don't touch the flash, even in an older meter" {
  var older = Meter.open(1)
  older.add(0, 10)
  _ = Meter.open(1)
  before = Flash.counts
  older.add(0, 0)
  expect older.add(0, Int.max_value()) fails TooLarge {}
  expect older.total(0) == 10 and Flash.counts == before
}

test "the text of MustReopen gives both of its causes" {
  expect MustReopen {}.text()
    == "an increment failed or a newer meter was opened, so this one has to be opened again"
}

test "the texts of Fault, Damaged, OtherLayout, WornOut and TooLarge say what went wrong" {
  expect Fault {}.text() == "a flash operation didn't finish"
  expect Damaged { sector: 2 }.text() == "flash sector 2 is damaged, or holds something else"
  expect OtherLayout { channels: 3, sectors: 2 }.text()
    == "the flash was set up for 3 channels in 2 sectors"
  expect WornOut {}.text() == "the flash has been erased 2^32 - 1 times"
  expect TooLarge {}.text() == "the total would be too large"
}

test "an increment panics if its channel is out of range or its amount is negative" {
  (channel, amount) = each((3, 1), (0, -1))
  sim.allow_panics(1)
  expect tasks.isolated(() => {
    var meter = Meter.open(3)
    meter.add(channel, amount)
  }) fails tasks.StopReport(_)

  expect report(Meter.open(3)) == [0, 0, 0]
}

test "asking for the total of a channel that's out of range panics" {
  meter = Meter.open(3)
  channel = each(3, -1)
  sim.allow_panics(1)
  expect tasks.isolated(() => meter.total(channel)) fails tasks.StopReport(_)
}

test "opening with 0 channels or with 9 panics, and doesn't touch the flash" {
  channels = each(0, 9)
  sim.allow_panics(1)
  expect tasks.isolated(() => Meter.open(channels).channels()) fails tasks.StopReport(_)
  expect Flash.counts == Counts {}
}

test "a shaky tick is read once, and that choice is final" {
  (today, tomorrow, expected) = each(
    (simulated.Reading.zeros, simulated.Reading.ones, 12),
    (simulated.Reading.ones, simulated.Reading.zeros, 5),
  )

  var meter = Meter.open(1)
  meter.add(0, 5)
  Flash.cut_power(after: 0, tear: :shaky)
  expect meter.add(0, 7) fails Fault {}
  Flash.restore_power()

  Flash.reading = today
  expect Meter.open(1).total(0) == expected
  Flash.reading = tomorrow
  expect Meter.open(1).total(0) == expected
}

test "after a fault, nothing is reported or added until the meter is opened again" {
  var meter = Meter.open(2)
  Flash.cut_power(after: 0)
  expect meter.add(0) fails Fault {}
  Flash.restore_power()
  expect meter.total(1) fails MustReopen {}
  expect meter.add(1) fails MustReopen {}
}

test "an increment that would overflow is refused, and the meter carries on" {
  var meter = Meter.open(1)
  meter.add(0, Int.max_value() - 1)
  expect meter.add(0, 2) fails TooLarge {}
  meter.add(0)
  expect Meter.open(1).total(0) == Int.max_value()
}

test "thousands of increments fit between erases, even if all go to one channel" {
  (channels, expected) = each((1, 12_545), (3, 7720), (8, 2895))
  var meter = Meter.open(channels)
  while Flash.counts.erases == 1 { meter.add(0) }
  expect meter.total(0) == expected and Meter.open(channels).total(0) == expected
}

test "a startup reads each head and one frame, and the sectors are erased in turn" {
  sectors = each(2, 3, 5)
  with Flash = SimulatedFlash.new(sectors) {
    for night in 0..frames_in_sector * 2 * sectors {
      Flash.counts = Counts {}
      var meter = Meter.open(8)
      expect Flash.counts.reads == sectors + 1
      expect meter.tail.place.sector == night / frames_in_sector % sectors
        and meter.total(7) == night
      meter.add(7)
    }
  }
}

test "other settings are refused, and nothing is written" {
  _ = Meter.open(3)
  before = Flash.cells
  expect Meter.open(4) fails OtherLayout { channels: 3, sectors: 2 }
  expect Flash.cells == before

  with Flash = SimulatedFlash.new(3) {
    Flash.program(0, 0, before.bytes[..sector_size])
    expect Meter.open(3) fails OtherLayout { channels: 3, sectors: 2 }
  }
}

test "more sectors are refused even if the only header was left shaky" {
  Flash.cut_power(after: 6, tear: :shaky)
  expect Meter.open(3) fails Fault {}
  Flash.restore_power()
  Flash.reading = :zeros
  var meter = Meter.open(3)
  meter.add(0, 5000)

  // In `bytes`, a shaky cell is a 1.
  before = Flash.cells
  with Flash = SimulatedFlash.new(3) {
    Flash.program(0, 0, before.bytes[..sector_size])
    Flash.program(1, 0, before.bytes[sector_size..])
    expect Meter.open(3) fails OtherLayout { channels: 3, sectors: 2 }
  }
}

test "flash that holds something else is refused" {
  sector = each(0, 1)
  Flash.program(sector, 0, "a boot loader")
  expect Meter.open(1) fails Damaged { sector }
  expect Flash.counts.erases == 0
}

test "a damaged header, mark or record is an error, and never a smaller total" {
  // These are in the header, in marks for frames that don't exist, and in frame 1's record.
  offset = each(0, 23, 31, 132)
  var meter = Meter.open(2)
  meter.add(0, 1000)
  Flash.program(0, offset, [0])
  expect Meter.open(2) fails Damaged { sector: 0 }
}

test "nothing more is confirmed once the header of the meter's sector is damaged" {
  var meter = Meter.open(2)
  Flash.program(0, 0, [0])
  expect meter.add(0) fails MustReopen {}
}

// Fills sector `current` on the meter's second round, and cuts the move just after its erase.
fn damage_header_during_move(current: Sector) {
  erases = Flash.sector_count() + current + 1
  for _ in 0..frames_in_sector * erases { _ = Meter.open(8) }
  Flash.cut_power(after: 4, tear: :untouched)
  expect Meter.open(8) fails Fault {}
  Flash.restore_power()
  expect Flash.counts.erases == erases + 1
  Flash.program(current, 0, [0])
}

test "a damaged header is an error even when a move has erased the next sector" {
  (sectors, current) = each((2, 0), (2, 1), (3, 0), (3, 1), (3, 2))
  with Flash = SimulatedFlash.new(sectors) {
    damage_header_during_move(current)
    expect Meter.open(8) fails Damaged { sector: current }
  }
}

// Sector 1 has only held the first move's log, which has so few zeros that a cut erase may well
// leave it looking like a first move that has only just begun.
test "a damaged header is an error when a cut erase has left part of the first move's log" {
  for _ in 0..frames_in_sector {
    var meter = Meter.open(8)
    meter.add(0)
  }

  Flash.cut_power(after: 3, tear: :untouched)
  expect Meter.open(8) fails Fault {}
  Flash.restore_power()
  Flash.erase(1)
  Flash.program(1, head.Row.opened.offset, [0xfe])

  Flash.program(0, 0, [0])
  expect Meter.open(8) fails Damaged { sector: 0 }
}

test "a chip is still new if a cut erase has scrambled its first header" {
  // The first attempt may have written its record of zeros, and the cut erase may have spared that.
  Flash.cut_power(after: each(2, 5), tear: :untouched)
  expect Meter.open(8) fails Fault {}
  Flash.restore_power()
  Flash.program(0, 0, [0; head.header_size])

  var meter = Meter.open(8)
  meter.add(7, 5)
  expect report(Meter.open(8)) == [0, 0, 0, 0, 0, 0, 0, 5]
}
