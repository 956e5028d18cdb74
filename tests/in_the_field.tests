// The package beside version 1, from before readings, which meters in the field still run.
// old_firmware.tests is a copy of it, and README.md lists the versions.

import crc
import random
import shakymeter { ChannelCount, Meter }
import ../flash { Fault, Flash, Sector, SectorCount }
import ../simulated { SimulatedFlash }
import ./old_firmware { OldMeter, Refusal }
import ./rig { Firmware, Rig, random_call, random_day, random_tear, report }

type Operation = read(Sector, Size, Size) | program(Sector, Size, List<u8>) | erase(Sector)

// Notes each operation, and passes it on.
type Recorder { operations: List<Operation> = [] }

Recorder is Flash {
  fn sector_count(self) -> SectorCount { Flash.sector_count() }

  fn read(edit self, sector: Sector, offset: Size, edit bytes: [u8]) fails Fault {
    @operations.push(:read(sector, offset, bytes.size))
    Flash.read(sector, offset, edit bytes)
  }

  fn program(edit self, sector: Sector, offset: Size, bytes: [u8]) fails Fault {
    @operations.push(:program(sector, offset, bytes))
    Flash.program(sector, offset, bytes)
  }

  fn erase(edit self, sector: Sector) fails Fault {
    @operations.push(:erase(sector))
    Flash.erase(sector)
  }
}

// Returns the totals that a startup reports, and the operations of it and of the increments.
fn record_day(
  is_old: Bool,
  channels: ChannelCount,
  increments: [(Int, Int)],
) -> (List<Int>, List<Operation>) {
  var recorder = Recorder {}, reported = List<Int>()
  with Flash = edit recorder {
    if is_old {
      var meter = OldMeter.open(channels)
      reported = meter.totals
      for (channel, amount) in increments { meter.add(channel, amount) }
    } else {
      var meter = Meter.open(channels)
      reported = report(meter)
      for (channel, amount) in increments { meter.add(channel, amount) }
    }
  } catch Fault(_) {}

  (reported, recorder.operations)
}

test "a program that stores no reading reads, programs and erases just as version 1 does" {
  set_time_limit(120s)
  (channels, sectors) = (each(1, 3, 8), each(2, 3))
  var chip = SimulatedFlash.new(sectors), rng = random.new(channels * sectors)
  for _ in 0..600 {
    limits = [2, 300, 100_000]
    increments = List.filled_by(12, _ => (rng.below(channels), rng.below(limits[rng.below(3)])))
    chip.cut_power(after: rng.below(24), tear: random_tear(edit rng))
    var old_chip = copy chip
    expected = with Flash = edit old_chip { record_day(true, channels, increments) }
    found = with Flash = edit chip { record_day(false, channels, increments) }
    expect found == expected
    chip.restore_power()
  }

  expect chip.counts.erases > 2 * sectors
}

// Following the logs mustn't be misled by a half-erased sector, which the last slot may vouch for.
test "a cut startup uses the flash as version 1's does, on more sectors and with no slots left" {
  set_time_limit(120s)
  (sectors, moves, slots) = (each(2, 3, 5), each(1, 2, 6), each(0, 64))
  var full = Rig.before_move(moves, sectors), rng = random.new(sectors * moves)
  full.use_slots(slots)
  for _ in 0..100 {
    var chip = copy full.chip
    for _ in 0..4 {
      chip.reading = :by_patch(rng.next())
      chip.cut_power(after: rng.below(9), tear: random_tear(edit rng))
      var old_chip = copy chip
      expected = with Flash = edit old_chip { record_day(true, 8, []) }
      found = with Flash = edit chip { record_day(false, 8, []) }
      expect found == expected
      chip.restore_power()
    }
  }
}

// The checksums are of the operations of version 2.
test "a program that never makes room reads, programs and erases just as version 2 does" {
  (channels, expected) = each((1, 1_233_810_623), (3, 2_368_153_451), (8, 4_118_586_327))
  var chip = SimulatedFlash.new(), rng = random.new(channels), recorder = Recorder {}
  for _ in 0..300 {
    chip.cut_power(after: rng.below(200), tear: random_tear(edit rng))
    with Flash = edit chip {
      with Flash = edit recorder {
        add_until_cut(channels, edit rng) catch Fault(_) {}
      }
    }

    chip.restore_power()
  }

  expect crc.crc32c(0, "{recorder.operations}") == expected
}

fn add_until_cut(channels: ChannelCount, edit rng: random.Rng) {
  var meter = Meter.open(channels)
  loop {
    limit = [2, 300, 65_536, 100_000][rng.below(4)]
    if rng.chance(0.3) {
      meter.add(rng.below(channels), rng.below(limit))
    } else {
      meter.add_reading(List.filled_by(channels, _ => rng.below(limit)))
    }
  }
}

test "a chip that version 1 left shaky opens, and takes readings"
    with Flash = SimulatedFlash.new() {
  var earlier = OldMeter.open(3)
  earlier.add(0, 10)
  earlier.add(1, 700)
  Flash.cut_power(after: 0, tear: :shaky)
  expect earlier.add(2, 3) fails Fault(_)
  Flash.restore_power()

  Flash.reading = :ones
  var meter = Meter.open(3)
  expect report(meter) == [10, 700, 0]
  meter.add_reading([5, 5, 5])
  Flash.reading = :zeros
  expect report(Meter.open(3)) == [15, 705, 5]
}

test "version 1 refuses a chip with readings, until this version has opened it again"
    with Flash = SimulatedFlash.new() {
  var meter = Meter.open(3)
  meter.add_reading([1100, 700, 400])
  meter.add(1, 5)
  meter.add_reading([0, 65_535, 1])

  before = Flash.cells
  expect OldMeter.open(3) fails Refusal(:damaged)
  expect Flash.cells == before
  expect report(Meter.open(3)) == [1100, 66_240, 401]
  expect OldMeter.open(3).totals == [1100, 66_240, 401]
}

test "totals follow the model through years of brownouts and changes of firmware" {
  (channels, sectors) = each((8, 2), (3, 2), (1, 2), (8, 3))
  var rig = Rig.new(channels, sectors), rng = random.new(channels * sectors)
  for _ in 0..2000 {
    day = random_day(edit rng, writes: 24, calls: 8, draw_call: random_call)
    _ = rig.live(day, firmware: Firmware.all[rng.below(2)])
  }

  rig.expect_recovery()
  expect rig.chip.counts.erases > 30
}
