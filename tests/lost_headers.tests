// Any number of headers go bad. The meter has to report the right totals, or else refuse the chip
// as damaged and erase nothing, at that startup and at every later one.

import shakymeter { Damaged, Meter }
import ../flash { Fault, Flash, Sector, SectorCount, sector_size }
import ../simulated { Reading, SimulatedFlash }
import ./rig { Day, Rig, chip_holding, report, small_reading }

// `faded` raises one cell.
type Damage = faded | blank

// Stores the reading 1100, 700, 400 this often on a new chip, with no restart.
fn after_readings(sectors: SectorCount, count: Size) -> Rig {
  var rig = Rig.new(3, sectors)
  with Flash = edit rig.chip {
    var meter = Meter.open(3)
    for _ in 0..count { small_reading.make(edit meter) }
    rig.allowed = [report(meter)]
  }

  rig
}

fn damage_header(edit rig: Rig, sector: Sector, damage: Damage) {
  var bytes = copy rig.chip.cells.bytes
  edit header = bytes[sector * sector_size..sector * sector_size + 16]
  match damage {
    :faded => header[3] |= 0x80
    :blank => header.fill(0xff)
  }

  rig.chip = with_bytes(rig.chip, bytes)
}

// Returns a chip with other firm cells, but the same shaky ones, cut erases and counts.
fn with_bytes(chip: SimulatedFlash, bytes: [u8]) -> SimulatedFlash {
  var changed = chip_holding(bytes)
  with Flash = edit changed {
    for patch in chip.cells.patches {
      Flash.cut_power(after: 0, tear: :shaky)
      expect Flash.program(patch.sector, patch.start, patch.mask.map(byte => ~byte)) fails Fault {}
      Flash.restore_power()
    }

    for sector, is_half_erased in chip.cells.is_half_erased {
      if not is_half_erased { continue }
      Flash.cut_power(after: 0, tear: :untouched)
      expect Flash.erase(sector) fails Fault {}
      Flash.restore_power()
    }
  }

  changed.counts = chip.counts
  changed
}

// Returns whether the chip was refused. If it wasn't, the rig has checked the totals.
fn live_or_refuse(edit rig: Rig, day: Day) -> Bool {
  erases = rig.chip.counts.erases
  _ = rig.live(day) catch Damaged(_) {
    rig.chip.restore_power()
    expect rig.chip.counts.erases == erases
    return true
  }

  false
}

fn steady_day(reading: Reading = :random) -> Day {
  Day { after: 40, tear: :mixed, reading, calls: [] }
}

fn expect_right_or_refused(edit rig: Rig, totals: [Int]) {
  expect rig.allowed == [totals]
  for _ in 0..10 { _ = live_or_refuse(edit rig, steady_day()) }
}

test "two faded headers don't take the totals back" {
  var rig = after_readings(3, 1200)
  for sector in [1, 2] { damage_header(edit rig, sector, :faded) }
  expect_right_or_refused(edit rig, [1_320_000, 840_000, 480_000])
}

test "a chip with one faded header opens" {
  var rig = after_readings(3, 1200)
  damage_header(edit rig, each(1, 2), :faded)
  with Flash = edit rig.chip {
    expect report(Meter.open(3)) == [1_320_000, 840_000, 480_000]
  }
}

test "seven faded headers don't take the totals back" {
  var rig = after_readings(8, 3350)
  for sector in 1..=7 { damage_header(edit rig, sector, :faded) }
  expect_right_or_refused(edit rig, [3_685_000, 2_345_000, 1_340_000])
}

test "two blank headers don't take the totals back" {
  var rig = after_readings(3, 500)
  for sector in [0, 1] { damage_header(edit rig, sector, :blank) }
  expect_right_or_refused(edit rig, [550_000, 350_000, 200_000])
}

// The last sector then has no marks, just as on a new chip.
test "a chip isn't taken for new if every header is blank, just after a move to the last sector" {
  (sectors, count) = each((2, 430), (3, 860))
  var rig = after_readings(sectors, count)
  for sector in 0..sectors { damage_header(edit rig, sector, :blank) }
  expect_right_or_refused(edit rig, [1100 * count, 700 * count, 400 * count])
}

test "a faded header doesn't get a half-erased sector used" {
  var rig = Rig.new(3, 3)
  with Flash = edit rig.chip {
    var meter = Meter.open(3)
    for _ in 0..859 { small_reading.make(edit meter) }

    // The last write of the move is the header of sector 2.
    Flash.cut_power(after: 6, tear: :shaky)
    expect small_reading.make(edit meter) fails Fault {}
    Flash.restore_power()
  }

  expect rig.chip.cells.patches.map(patch => (patch.sector, patch.start)) == [(2, 0)]
  rig.allowed = [[944_900, 601_300, 343_600], [946_000, 602_000, 344_000]]
  damage_header(edit rig, 1, :faded)

  // The next startup is cut in each of its writes, so also in any erase.
  _ = live_or_refuse(edit rig, Day { ..steady_day(:ones), after: each(0..=12), tear: :untouched })
  for _ in 0..10 { _ = live_or_refuse(edit rig, steady_day(:zeros)) }
  expect rig.chip.counts.unsafe_programs == 0
}
