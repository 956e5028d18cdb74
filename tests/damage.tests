// The ways to damage a chip's headers, which the proofs assume never happens. The meter then has to
// report the right totals, or else refuse the chip as damaged and erase nothing.
//
// A test goes in damage_with_cuts.tests if it cuts the power, and otherwise in
// damage_without_cuts.tests.

import shakymeter { Damaged, Meter }
import ../flash { Fault, Flash, Sector, SectorCount, sector_size }
import ../simulated { SimulatedFlash }
import ./old_firmware { OldMeter, Refusal }
import ./rig { Day, Firmware, Lean, Rig, chip_holding, report, steady_day }

pub type Damage =
  | intact
  | faded  // One cell is raised.
  | blank
  | stained  // One cell is cleared.
  | forged  // A cell of the generation flips along with its complement, so the header stays whole.
  | flipped(word: Size, cells: u64)  // These cells flip, in the header's word 0 or 1.

pub const kinds_of_damage: List<Damage> = [:intact, :faded, :blank, :stained, :forged]

// `bytes` are those of a whole chip.
pub fn Damage.apply(self, edit bytes: [u8], sector: Sector) {
  edit header = bytes[sector * sector_size..sector * sector_size + 16]
  match self {
    :intact => {}
    :faded => header[3] |= 0x80
    :blank => header.fill(0xff)
    :stained => header[11] &= 0xbf
    :forged => for at in [0, 8] { header[at] ^= 4 }
    :flipped(word, cells) => header.store_le64(8 * word, header.load_le64(8 * word) ^ cells)
  }
}

pub fn damage_header(edit rig: Rig, sector: Sector, damage: Damage) {
  if damage == :intact { return }
  var bytes = copy rig.chip.cells.bytes
  damage.apply(edit bytes, sector)
  rig.chip = with_bytes(rig.chip, bytes)
}

// Returns the damage to each sector's header, for every mix of them.
pub fn every_mix(sectors: SectorCount) -> List<List<Damage>> {
  kinds = kinds_of_damage.size
  List.filled_by(kinds.pow(sectors), mix => {
    List.filled_by(sectors, sector => kinds_of_damage[mix / kinds.pow(sector) % kinds])
  })
}

pub fn with_damage(start: Rig, mix: [Damage]) -> Rig {
  var rig = copy start
  for sector, damage in mix { damage_header(edit rig, sector, damage) }
  rig
}

// Returns a chip with other firm cells, but the same shaky ones, cut erases and counts.
pub fn with_bytes(chip: SimulatedFlash, bytes: [u8]) -> SimulatedFlash {
  require bytes.size == chip.cells.bytes.size

  var changed = chip_holding(bytes)
  with Flash = edit changed {
    for patch in chip.cells.patches {
      Flash.cut_power(after: 0, tear: :shaky)
      expect Flash.program(patch.sector, patch.start, patch.mask.map(byte => ~byte)) fails Fault {}
      Flash.restore_power()
    }

    for sector, is_half_erased in chip.cells.is_half_erased {
      if not is_half_erased { continue }
      Flash.cut_power(after: 0, tear: :untouched)
      expect Flash.erase(sector) fails Fault {}
      Flash.restore_power()
    }
  }

  changed.counts = chip.counts
  changed
}

// Returns whether the chip was refused. If it wasn't, the rig has checked the totals.
pub fn live_or_refuse(edit rig: Rig, day: Day) -> Bool {
  erases = rig.chip.counts.erases
  _ = rig.live(day) catch Damaged(_) {
    rig.chip.restore_power()
    expect rig.chip.counts.erases == erases
    return true
  }

  false
}

pub fn expect_right_or_refused(edit rig: Rig, totals: [Int]) {
  expect rig.allowed == [totals]
  for _ in 0..10 { _ = live_or_refuse(edit rig, steady_day()) }
}

// Stores the reading 1100, 700, 400 this often on a new chip, with no restart.
pub fn after_readings(sectors: SectorCount, count: Size) -> Rig {
  var rig = Rig.new(3, sectors)
  rig.store_readings(count)
  rig
}

// Takes one read of the chip, and opens it with each sector's header damaged in turn.
pub fn try_in_each_sector(state: Rig, lean: Lean, damage: Damage, firmware: Firmware = :current) {
  image = state.image(lean)
  for sector in 0..image.size / sector_size {
    var damaged = copy image
    damage.apply(edit damaged, sector)
    totals = with Flash = chip_holding(damaged) {
      match firmware {
        :current => report(Meter.open(state.channels) catch Damaged(_) { continue })
        :rolled_back => (OldMeter.open(state.channels) catch Refusal(:damaged) { continue }).totals
      }
    }

    expect state.allowed.has(totals)
  }
}
