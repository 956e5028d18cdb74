// A chip late in its life. Getting there by counting would take too long, so these tests write by
// hand a sector that the meter has just moved to.

import crc
import shakymeter { Meter, MustReopen, WornOut }
import ../flash { Flash, Sector, SectorCount }
import ./rig { Day, Rig, frames_in_sector }

const channels = 8

fn aged(generation: u32, sector: Sector, sectors: SectorCount) -> Rig {
  header = concat([generation.le_bytes(), [u8(sectors), u8(channels)], "SM"])
  totals = [u8(0); 8 * channels]

  var rig = Rig.new(channels, sectors)
  with Flash = edit rig.chip {
    Flash.program(sector, 0, header + header.map(byte => ~byte))
    Flash.program(sector, 64, concat([totals, crc.crc32c(0, totals).le_bytes()]))
  }

  rig
}

// Where the count of erases gains a bit, a comparison that drops that bit picks an older sector.
test "the newest sector is found as the count of erases passes each power of two" {
  set_time_limit(120s)
  (sector, sectors) = each((0, 2), (1, 2), (0, 3), (1, 3), (2, 3))
  var rig = aged(u32((1 << each(1..32)) - 1), sector, sectors)
  rig.use_frames(2 * frames_in_sector + 1)
  expect rig.chip.counts.erases == 2
  rig.expect_recovery()
}

test "the rules hold through a cut in any write of the 65,536th move" {
  var rig = aged(0xffff, each(0..2), 2)
  rig.use_frames(frames_in_sector - 1)
  expect rig.live(Day { after: each(0..8), tear: :shaky, lean: :ones, calls: [] })
  rig.expect_recovery()
}

test "the meter goes from the last of 255 sectors to the first" {
  var rig = aged(70_000, 253, 255)
  rig.use_frames(2 * frames_in_sector + 1)
  expect rig.chip.cells.bytes.load_le32(0) == 70_002
}

test "a chip that can't count another erase is refused, and keeps its cells" {
  var rig = aged(u32.max_value() - 1, 0, 2)
  rig.use_frames(2 * frames_in_sector - 1)
  before = rig.chip.cells
  with Flash = edit rig.chip { expect Meter.open(channels) fails WornOut {} }
  expect rig.chip.cells == before
}

test "a reading that needs one erase too many fails, and the meter has to be opened again" {
  var rig = aged(u32.max_value(), 0, 2)
  rig.use_frames(frames_in_sector - 2)
  with Flash = edit rig.chip {
    var meter = Meter.open(channels)
    before = Flash.cells
    expect meter.add_reading([each(1, 65_536); channels]) fails WornOut {}
    expect meter.total(0) fails MustReopen {}
    expect Flash.cells == before
  }
}

test "making room fails if that needs one erase too many, and the meter has to be opened again" {
  var rig = aged(u32.max_value(), 0, 2)
  rig.use_frames(frames_in_sector - 3)
  with Flash = edit rig.chip {
    var meter = Meter.open(channels)
    meter.make_room()
    meter.add(0, 400)
    before = Flash.cells
    expect meter.make_room() fails WornOut {}
    expect meter.make_room() fails MustReopen {}
    expect meter.total(0) fails MustReopen {}
    expect Flash.cells == before
  }
}
