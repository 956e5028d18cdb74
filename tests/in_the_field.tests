// The package beside the version from before readings, which meters in the field still run.

import random
import shakymeter { ChannelCount, Meter }
import ../flash { Fault, Flash, Sector, SectorCount }
import ../simulated { SimulatedFlash, Tear }
import ./old_firmware { OldMeter }
import ./rig { report }

type Operation = read(Sector, Size, Size) | program(Sector, Size, List<u8>) | erase(Sector)

// Notes each operation, and passes it on.
type Recorder { operations: List<Operation> = [] }

Recorder is Flash {
  fn sector_count(self) -> SectorCount { Flash.sector_count() }

  fn read(edit self, sector: Sector, offset: Size, edit bytes: [u8]) fails Fault {
    @operations.push(:read(sector, offset, bytes.size))
    Flash.read(sector, offset, edit bytes)
  }

  fn program(edit self, sector: Sector, offset: Size, bytes: [u8]) fails Fault {
    @operations.push(:program(sector, offset, bytes))
    Flash.program(sector, offset, bytes)
  }

  fn erase(edit self, sector: Sector) fails Fault {
    @operations.push(:erase(sector))
    Flash.erase(sector)
  }
}

// Returns the totals that a startup reports, and the operations of it and of the increments.
fn record_day(
  is_old: Bool,
  channels: ChannelCount,
  increments: [(Int, Int)],
) -> (List<Int>, List<Operation>) {
  var recorder = Recorder {}, reported = List<Int>()
  with Flash = edit recorder {
    if is_old {
      var meter = OldMeter.open(channels)
      reported = meter.totals
      for (channel, amount) in increments { meter.add(channel, amount) }
    } else {
      var meter = Meter.open(channels)
      reported = report(meter)
      for (channel, amount) in increments { meter.add(channel, amount) }
    }
  } catch Fault(_) {}

  (reported, recorder.operations)
}

test "a program that stores no reading reads, programs and erases just as it used to" {
  set_time_limit(120s)
  (channels, sectors) = (each(1, 3, 8), each(2, 3))
  var chip = SimulatedFlash.new(sectors), rng = random.new(channels * sectors)
  for _ in 0..600 {
    limits = [2, 300, 100_000]
    increments = List.filled_by(12, _ => (rng.below(channels), rng.below(limits[rng.below(3)])))
    chip.cut_power(after: rng.below(24), tear: Tear.all[rng.below(Tear.all.size)])
    var old_chip = copy chip
    expected = with Flash = edit old_chip { record_day(true, channels, increments) }
    found = with Flash = edit chip { record_day(false, channels, increments) }
    expect found == expected
    chip.restore_power()
  }

  expect chip.counts.erases > 2 * sectors
}
