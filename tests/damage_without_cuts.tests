// Headers or marks go bad on a chip whose power was never cut. damage.tests has the helpers.

import shakymeter { Meter }
import ../flash { Flash, SectorCount, sector_size }
import ../simulated { SimulatedFlash }
import ./damage {
  Damage, after_readings, damage_header, every_mix, expect_right_or_refused, live_or_refuse,
  with_damage,
}
import ./old_firmware { OldMeter, Refusal }
import ./rig { Call, Rig, chip_holding, frames_in_sector, report, small_reading, steady_day }

test "two faded headers don't take the totals back" {
  var rig = after_readings(3, 1200)
  for sector in [1, 2] { damage_header(edit rig, sector, :faded) }
  expect_right_or_refused(edit rig, [1_320_000, 840_000, 480_000])
}

test "a meter carries on after two faded headers, and makes room in their sectors" {
  var rig = after_readings(3, 1200)
  for sector in [1, 2] { damage_header(edit rig, sector, :faded) }
  with Flash = edit rig.chip {
    var meter = Meter.open(3)
    for _ in 0..1000 {
      small_reading.make(edit meter)
      meter.make_room()
    }

    expect report(meter) == [2_420_000, 1_540_000, 880_000]
    expect report(Meter.open(3)) == [2_420_000, 1_540_000, 880_000]
  }
}

test "a chip with one faded header opens" {
  var rig = after_readings(3, 1200)
  damage_header(edit rig, each(1, 2), :faded)
  with Flash = edit rig.chip {
    expect report(Meter.open(3)) == [1_320_000, 840_000, 480_000]
  }
}

test "seven faded headers don't take the totals back" {
  var rig = after_readings(8, 3350)
  for sector in 1..=7 { damage_header(edit rig, sector, :faded) }
  expect_right_or_refused(edit rig, [3_685_000, 2_345_000, 1_340_000])
}

test "the logs are followed past 254 faded headers, with few reads"
    with Flash = SimulatedFlash.new(255) {
  // This ends in sector 2, on the second round. Sector 3 then has the oldest header.
  var meter = Meter.open(8)
  for _ in 0..frames_in_sector * 257 { meter.add(0, 400) }
  var bytes = copy Flash.cells.bytes
  for sector in 0..255 {
    if sector != 3 { Damage.faded.apply(edit bytes, sector) }
  }

  with Flash = chip_holding(bytes) {
    expect report(Meter.open(8)) == report(meter)
    expect Flash.counts.reads == 255 + 3 and Flash.counts.erases == 0
  }
}

test "two blank headers don't take the totals back" {
  var rig = after_readings(3, 500)
  for sector in [0, 1] { damage_header(edit rig, sector, :blank) }
  expect_right_or_refused(edit rig, [550_000, 350_000, 200_000])
}

// The last sector then has no marks, just as on a new chip.
test "a chip isn't taken for new if every header is blank, just after a move to the last sector" {
  (sectors, count) = each((2, 430), (3, 860))
  var rig = after_readings(sectors, count)
  for sector in 0..sectors { damage_header(edit rig, sector, :blank) }
  expect_right_or_refused(edit rig, [1100 * count, 700 * count, 400 * count])
}

// Each is in its sector's first frame, its second or its last, in the first round or the second.
fn uncut_chips(sectors: SectorCount) -> List<Rig> {
  var rig = Rig.new(8, sectors), chips = List<Rig>()
  for _ in 0..2 * sectors {
    for frames in [1, 1, frames_in_sector - 2] {
      rig.use_frames(frames)
      chips.push(copy rig)
    }
  }

  chips
}

test "with no cut, any mix of damaged headers is right or refused, at every later startup" {
  set_time_limit(120s)
  sectors = each(2..=4)

  // A day's calls take six frames, so the meter goes on into other sectors.
  day = steady_day(calls: List.filled(6, Call.add(0, 400)))
  for start in uncut_chips(sectors) {
    for mix in every_mix(sectors) {
      var rig = with_damage(start, mix)
      for _ in 0..4 { _ = live_or_refuse(edit rig, day) }
    }
  }
}

// This keeps a meter that refuses everything from passing.
test "with no cut, faded and blank headers don't stop the meter, if one header is left" {
  set_time_limit(120s)
  sectors = each(2..=4)
  for start in uncut_chips(sectors) {
    for mix in every_mix(sectors) {
      if mix.has(:stained) or mix.has(:forged) { continue }
      var rig = with_damage(start, mix)
      has_header = List.filled_by(sectors, sector => {
        mix[sector] == :intact and start.chip.cells.bytes[sector * sector_size + 7] == 'M'
      })

      if has_header.has(true) { rig.expect_recovery() }
    }
  }
}

test "with no cut and one damaged header, the meter opens whenever version 1 does" {
  sectors = each(2..=4)
  for start in uncut_chips(sectors) {
    for mix in every_mix(sectors) {
      if mix.count(damage => damage != :intact) != 1 { continue }
      var rig = with_damage(start, mix)
      with Flash = copy rig.chip {
        _ = OldMeter.open(8) catch Refusal(:damaged) { continue }
      }

      rig.expect_recovery()
    }
  }
}

test "one decayed mark in another sector's log doesn't stop the meter" {
  (sectors, moves) = (each(2, 3), each(0..=3))
  var start = Rig.new(8, sectors)
  start.use_frames(frames_in_sector * moves + 2)
  for sector in 0..sectors {
    if sector == moves % sectors { continue }
    for cell in 8 * 32..8 * 64 {
      var rig = copy start, bytes = copy start.chip.cells.bytes
      bytes[sector * sector_size + cell / 8] ^= u8(1) << (cell % 8)
      rig.chip = chip_holding(bytes)
      expect not rig.live(steady_day())
    }
  }
}
