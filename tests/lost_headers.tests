// Any number of headers go bad. The meter has to report the right totals, or else refuse the chip
// as damaged and erase nothing, at that startup and at every later one.

import random
import shakymeter { Damaged, Meter, MustReopen }
import ../flash { Fault, Flash, Sector, SectorCount, sector_size }
import ../simulated { SimulatedFlash }
import ./old_firmware { OldMeter, Refusal }
import ./rig {
  Call, Day, Lean, Rig, chip_holding, frames_in_sector, no_cut, random_call, random_day, report,
  small_reading, steady_day,
}

// `faded` raises one cell, and `stained` clears one. `forged` flips a cell of the generation and
// the same cell of its complement, so that the header still reads as whole.
type Damage = intact | faded | blank | stained | forged

// Stores the reading 1100, 700, 400 this often on a new chip, with no restart.
fn after_readings(sectors: SectorCount, count: Size) -> Rig {
  var rig = Rig.new(3, sectors)
  rig.store_readings(count)
  rig
}

fn damage_header(edit rig: Rig, sector: Sector, damage: Damage) {
  var bytes = copy rig.chip.cells.bytes
  edit header = bytes[sector * sector_size..sector * sector_size + 16]
  match damage {
    :intact => return
    :faded => header[3] |= 0x80
    :blank => header.fill(0xff)
    :stained => header[11] &= 0xbf
    :forged => for at in [0, 8] { header[at] ^= 4 }
  }

  rig.chip = with_bytes(rig.chip, bytes)
}

// Returns a chip with other firm cells, but the same shaky ones, cut erases and counts.
fn with_bytes(chip: SimulatedFlash, bytes: [u8]) -> SimulatedFlash {
  require bytes.size == chip.cells.bytes.size

  var changed = chip_holding(bytes)
  with Flash = edit changed {
    for patch in chip.cells.patches {
      Flash.cut_power(after: 0, tear: :shaky)
      expect Flash.program(patch.sector, patch.start, patch.mask.map(byte => ~byte)) fails Fault {}
      Flash.restore_power()
    }

    for sector, is_half_erased in chip.cells.is_half_erased {
      if not is_half_erased { continue }
      Flash.cut_power(after: 0, tear: :untouched)
      expect Flash.erase(sector) fails Fault {}
      Flash.restore_power()
    }
  }

  changed.counts = chip.counts
  changed
}

// Returns whether the chip was refused. If it wasn't, the rig has checked the totals.
fn live_or_refuse(edit rig: Rig, day: Day) -> Bool {
  erases = rig.chip.counts.erases
  _ = rig.live(day) catch Damaged(_) {
    rig.chip.restore_power()
    expect rig.chip.counts.erases == erases
    return true
  }

  false
}

fn expect_right_or_refused(edit rig: Rig, totals: [Int]) {
  expect rig.allowed == [totals]
  for _ in 0..10 { _ = live_or_refuse(edit rig, steady_day()) }
}

test "two faded headers don't take the totals back" {
  var rig = after_readings(3, 1200)
  for sector in [1, 2] { damage_header(edit rig, sector, :faded) }
  expect_right_or_refused(edit rig, [1_320_000, 840_000, 480_000])
}

test "a meter carries on after two faded headers, and makes room in their sectors" {
  var rig = after_readings(3, 1200)
  for sector in [1, 2] { damage_header(edit rig, sector, :faded) }
  with Flash = edit rig.chip {
    var meter = Meter.open(3)
    for _ in 0..1000 {
      small_reading.make(edit meter)
      meter.make_room()
    }

    expect report(meter) == [2_420_000, 1_540_000, 880_000]
    expect report(Meter.open(3)) == [2_420_000, 1_540_000, 880_000]
  }
}

test "a chip with one faded header opens" {
  var rig = after_readings(3, 1200)
  damage_header(edit rig, each(1, 2), :faded)
  with Flash = edit rig.chip {
    expect report(Meter.open(3)) == [1_320_000, 840_000, 480_000]
  }
}

test "seven faded headers don't take the totals back" {
  var rig = after_readings(8, 3350)
  for sector in 1..=7 { damage_header(edit rig, sector, :faded) }
  expect_right_or_refused(edit rig, [3_685_000, 2_345_000, 1_340_000])
}

test "the logs are followed past 254 faded headers, with few reads"
    with Flash = SimulatedFlash.new(255) {
  // This ends in sector 2, on the second round. Sector 3 then has the oldest header.
  var meter = Meter.open(8)
  for _ in 0..frames_in_sector * 257 { meter.add(0, 400) }
  var bytes = copy Flash.cells.bytes
  for sector in 0..255 {
    if sector != 3 { bytes[sector * sector_size + 3] |= 0x80 }
  }

  with Flash = chip_holding(bytes) {
    expect report(Meter.open(8)) == report(meter)
    expect Flash.counts.reads == 255 + 3 and Flash.counts.erases == 0
  }
}

test "two blank headers don't take the totals back" {
  var rig = after_readings(3, 500)
  for sector in [0, 1] { damage_header(edit rig, sector, :blank) }
  expect_right_or_refused(edit rig, [550_000, 350_000, 200_000])
}

// The last sector then has no marks, just as on a new chip.
test "a chip isn't taken for new if every header is blank, just after a move to the last sector" {
  (sectors, count) = each((2, 430), (3, 860))
  var rig = after_readings(sectors, count)
  for sector in 0..sectors { damage_header(edit rig, sector, :blank) }
  expect_right_or_refused(edit rig, [1100 * count, 700 * count, 400 * count])
}

test "a faded header doesn't get a half-erased sector used" {
  var rig = Rig.new(3, 3)
  with Flash = edit rig.chip {
    var meter = Meter.open(3)
    for _ in 0..859 { small_reading.make(edit meter) }

    // The last write of the move is the header of sector 2.
    Flash.cut_power(after: 6, tear: :shaky)
    expect small_reading.make(edit meter) fails Fault {}
    Flash.restore_power()
  }

  expect rig.chip.cells.patches.map(patch => (patch.sector, patch.start)) == [(2, 0)]
  rig.allowed = [[944_900, 601_300, 343_600], [946_000, 602_000, 344_000]]
  damage_header(edit rig, 1, :faded)

  // The next startup is cut in each of its writes, so also in any erase.
  _ = live_or_refuse(edit rig, Day { ..steady_day(:ones), after: each(0..=12), tear: :untouched })
  for _ in 0..10 { _ = live_or_refuse(edit rig, steady_day(:zeros)) }
  expect rig.chip.counts.unsafe_programs == 0
}

// Returns the damage to each sector's header, for every mix of them.
fn every_mix(sectors: SectorCount) -> List<List<Damage>> {
  kinds = Damage.all.size
  List.filled_by(kinds.pow(sectors), mix => {
    List.filled_by(sectors, sector => Damage.all[mix / kinds.pow(sector) % kinds])
  })
}

fn with_damage(start: Rig, mix: [Damage]) -> Rig {
  var rig = copy start
  for sector, damage in mix { damage_header(edit rig, sector, damage) }
  rig
}

// Each is in its sector's first frame, its second or its last, in the first round or the second.
fn uncut_chips(sectors: SectorCount) -> List<Rig> {
  var rig = Rig.new(8, sectors), chips = List<Rig>()
  for _ in 0..2 * sectors {
    for frames in [1, 1, frames_in_sector - 2] {
      rig.use_frames(frames)
      chips.push(copy rig)
    }
  }

  chips
}

test "with no cut, any mix of damaged headers is right or refused, at every later startup" {
  set_time_limit(120s)
  sectors = each(2..=4)

  // A day's calls take six frames, so the meter goes on into other sectors.
  day = steady_day(calls: List.filled(6, Call.add(0, 400)))
  for start in uncut_chips(sectors) {
    for mix in every_mix(sectors) {
      var rig = with_damage(start, mix)
      for _ in 0..4 { _ = live_or_refuse(edit rig, day) }
    }
  }
}

// This keeps a meter that refuses everything from passing.
test "with no cut, faded and blank headers don't stop the meter, if one header is left" {
  set_time_limit(120s)
  sectors = each(2..=4)
  for start in uncut_chips(sectors) {
    for mix in every_mix(sectors) {
      if mix.has(:stained) or mix.has(:forged) { continue }
      var rig = with_damage(start, mix)
      has_header = List.filled_by(sectors, sector => {
        mix[sector] == :intact and start.chip.cells.bytes[sector * sector_size + 7] == 'M'
      })

      if has_header.has(true) { rig.expect_recovery() }
    }
  }
}

test "with no cut and one damaged header, the meter opens whenever the old firmware does" {
  sectors = each(2..=4)
  for start in uncut_chips(sectors) {
    for mix in every_mix(sectors) {
      if mix.count(damage => damage != :intact) != 1 { continue }
      var rig = with_damage(start, mix)
      with Flash = copy rig.chip {
        _ = OldMeter.open(8) catch Refusal(:damaged) { continue }
      }

      rig.expect_recovery()
    }
  }
}

// A cut erase may spare a header and not the marks after it, which the simulated tears would take
// too long to hit. So this raises or clears whole rows of marks in any half-erased sector.
fn scramble_marks(edit rig: Rig, edit rng: random.Rng) {
  var bytes = copy rig.chip.cells.bytes
  for sector, is_half_erased in rig.chip.cells.is_half_erased {
    if not is_half_erased { continue }
    for row in sector * sector_size + 16..sector * sector_size + 64 by 8 {
      if rng.chance(0.5) {
        bytes[row..row + 8].fill(if rng.chance(0.8) { 0xff } else { 0 })
      }
    }
  }

  rig.chip = with_bytes(rig.chip, bytes)
}

// On two sectors there are exceptions, which NOTES.md gives.
test "with any cuts and damaged headers, no total is wrong and no half-erased sector is used" {
  set_time_limit(120s)
  (sectors, moves) = (each(3, 4), each(0..=6))
  full = Rig.before_move(moves, sectors)
  var rng = random.new(10 * sectors + moves)
  for _ in 0..1500 {
    var rig = copy full
    kinds = [Damage.faded, :blank, Damage.all[rng.below(Damage.all.size)]]
    for _ in 0..6 {
      // Most days are cut within the writes of one move.
      writes = if rng.chance(0.8) { 9 } else { no_cut + 1 }
      day = random_day(edit rng, writes, calls: 8, draw_call: random_call, noise: 0.2)
      _ = live_or_refuse(edit rig, day) catch MustReopen(_) {
        // After a forged generation, a startup programs another header over a shaky one, which
        // then stays shaky. A call that sees it change is refused, and must never count.
        expect kinds.has(:forged)
        rig.chip.restore_power()
        rig.allowed.truncate(1)
        true
      }

      expect rig.chip.counts.unsafe_programs == 0
      if rng.chance(0.5) { scramble_marks(edit rig, edit rng) }
      odds = [0.0, 0.0, 0.3, 0.8][rng.below(4)]
      for sector in 0..sectors {
        if rng.chance(odds) {
          damage_header(edit rig, sector, kinds[rng.below(kinds.size)])
        }
      }
    }
  }
}

test "one damaged header gets no half-erased sector used, with cuts in any two writes of a move" {
  set_time_limit(120s)
  (sectors, moves) = (each(3, 4), each(1..=4))
  full = Rig.before_move(moves, sectors)
  for first in 0..=8 {
    var cut = copy full
    _ = cut.live(Day { ..steady_day(), after: first, tear: :shaky })
    for mix in every_mix(sectors) {
      if mix.count(damage => damage != :intact) != 1 { continue }
      damaged = with_damage(cut, mix)
      for (today, tomorrow) in [(Lean.ones, Lean.zeros), (Lean.zeros, Lean.ones)] {
        for second in 0..=12 {
          var rig = copy damaged
          _ = live_or_refuse(edit rig, Day { ..steady_day(today), after: second, tear: :untouched })
          _ = live_or_refuse(edit rig, steady_day(tomorrow))
          expect rig.chip.counts.unsafe_programs == 0
        }
      }
    }
  }
}

test "a half-erased sector is refused, if it has the only header left" {
  (sectors, moves) = (each(3, 4), each(4..=7))
  var rig = Rig.before_move(moves, sectors)
  expect rig.live(Day { ..steady_day(), after: 3, tear: :untouched })

  // The cut erase has taken that sector's log, and nothing else.
  (current, next) = ((moves - 1) % sectors, moves % sectors)
  var bytes = copy rig.chip.cells.bytes
  bytes[next * sector_size + 32..next * sector_size + 64].fill(0xff)
  rig.chip = with_bytes(rig.chip, bytes)
  for sector in 0..sectors {
    if sector != next { damage_header(edit rig, sector, :faded) }
  }

  before = rig.chip.cells
  with Flash = edit rig.chip { expect Meter.open(8) fails Damaged { sector: current } }
  expect rig.chip.cells == before
}

test "damaged headers don't take the totals back past a move that ended in the log's last slot" {
  var rig = Rig.before_move(each(1, 2), 4)
  rig.use_slots(63)
  rig.use_frames(2 * frames_in_sector + 2)
  for mix in every_mix(4) {
    var damaged = with_damage(rig, mix)
    expect_right_or_refused(edit damaged, rig.allowed[0])
  }
}

// The first versions didn't make a header firm at startup, so cuts alone can leave such a chip.
test "a chip opens if two headers have been shaky for as long as they were in use" {
  var rig = after_readings(3, 1200), image = rig.image(:ones)
  headers = copy image
  for sector in [1, 2] {
    image[sector * sector_size..sector * sector_size + 16].fill(0xff)
  }

  rig.chip = chip_holding(image)
  with Flash = edit rig.chip {
    for sector in [1, 2] {
      header = headers[sector * sector_size..sector * sector_size + 16]
      Flash.cut_power(after: 0, tear: :shaky)
      expect Flash.program(sector, 0, header) fails Fault {}
      Flash.restore_power()
    }
  }

  expect not rig.live(steady_day(:by_patch(u64(each(0..4)))))
  rig.expect_recovery()
}

test "one decayed mark in another sector's log doesn't stop the meter" {
  (sectors, moves) = (each(2, 3), each(0..=3))
  var start = Rig.new(8, sectors)
  start.use_frames(frames_in_sector * moves + 2)
  for sector in 0..sectors {
    if sector == moves % sectors { continue }
    for cell in 8 * 32..8 * 64 {
      var rig = copy start, bytes = copy start.chip.cells.bytes
      bytes[sector * sector_size + cell / 8] ^= u8(1) << (cell % 8)
      rig.chip = chip_holding(bytes)
      expect not rig.live(steady_day())
    }
  }
}
