// Headers go bad on a chip whose power is also cut. damage.tests has the helpers.

import random
import shakymeter { ChannelCount, Damaged, Meter, MustReopen }
import ../flash { Fault, Flash, SectorCount, sector_size }
import ./damage {
  Damage, after_readings, damage_header, every_mix, expect_right_or_refused, kinds_of_damage,
  live_or_refuse, try_in_each_sector, with_bytes, with_damage,
}
import ./rig {
  Day, Firmware, Lean, Rig, chip_holding, frames_in_sector, large_reading, no_cut, random_call,
  random_day, small_reading, steady_day,
}

// With one channel, that is a little more than a sector holds.
type FrameCount = Int where 0 <= it <= 70

// Cuts the next move in each write, and then damages each sector's header in turn.
fn try_after_cut_moves(full: Rig, damage: Damage, firmware: Firmware = :current) {
  for state in full.cut_moves() {
    for lean in [Lean.random, :zeros, :ones] { try_in_each_sector(state, lean, damage, firmware) }
  }
}

// Each of eight seeds flips a different cell.
fn flipped_cell(seed: Size) -> Damage { :flipped(seed % 2, u64(1) << (9 * seed)) }

// Fills this many sectors with readings, so that the next startup moves.
fn full_of_readings(filled: Size, sectors: SectorCount, seed: Int) -> Rig {
  var full = Rig.new(8, sectors, seed)
  full.store_readings(155 * filled - 1)
  full
}

test "a damaged header never changes the totals, after a cut in any write of a move" {
  set_time_limit(120s)
  (sectors, moves, seed) = (each(2, 3), each(1..=4), each(0..8))
  try_after_cut_moves(Rig.before_move(moves, sectors, seed), flipped_cell(seed))
}

// On two sectors it can, which is why README.md advises three.
test "a blank header never changes the totals on three sectors, after any cut in a move" {
  set_time_limit(120s)
  try_after_cut_moves(Rig.before_move(each(1..=4), 3, seed: each(0..4)), :blank)
}

test "a damaged header never changes the totals, after a cut in a move from a frame of entries" {
  set_time_limit(120s)
  (sectors, moves, seed) = (each(2, 3), each(1..=4), each(0..8))
  try_after_cut_moves(full_of_readings(moves, sectors, seed), flipped_cell(seed))
}

test "a damaged header never changes the totals, after a cut in a move from a closed frame" {
  set_time_limit(120s)
  var full = Rig.new(8, each(2, 3))
  full.use_frames(frames_in_sector * each(1..=4) - 2)
  expect not full.live(steady_day(calls: [small_reading, :make_room, large_reading]))
  try_after_cut_moves(full, :flipped(0, 1))
}

// On two sectors it can start from 0, as README.md explains.
test "a damaged header never changes version 1's totals on three sectors, after a cut in a move" {
  set_time_limit(120s)
  full = full_of_readings(each(1..=4), 3, seed: each(0..8))
  try_after_cut_moves(full, :flipped(0, 1), :rolled_back)
}

test "a damaged header never changes the totals, after any days" (
  channels: ChannelCount,
  has_third_sector: Bool,
  frames: FrameCount,
  days: List<Day>,
  lean: Lean,
  is_in_complement: Bool,
  flips: u64,
) {
  var rig = Rig.new(channels, if has_third_sector { 3 } else { 2 })
  rig.use_frames(frames)
  for day in days {
    _ = rig.live(day)
    try_in_each_sector(rig, lean, :flipped(Int(is_in_complement), flips))
  }
}

test "a faded header doesn't get a half-erased sector used" {
  var rig = Rig.new(3, 3)
  with Flash = edit rig.chip {
    var meter = Meter.open(3)
    for _ in 0..859 { small_reading.make(edit meter) }

    // The last write of the move is the header of sector 2.
    Flash.cut_power(after: 6, tear: :shaky)
    expect small_reading.make(edit meter) fails Fault {}
    Flash.restore_power()
  }

  expect rig.chip.cells.patches.map(patch => (patch.sector, patch.start)) == [(2, 0)]
  rig.allowed = [[944_900, 601_300, 343_600], [946_000, 602_000, 344_000]]
  damage_header(edit rig, 1, :faded)

  // The next startup is cut in each of its writes, so also in any erase.
  _ = live_or_refuse(edit rig, Day { ..steady_day(:ones), after: each(0..=12), tear: :untouched })
  for _ in 0..10 { _ = live_or_refuse(edit rig, steady_day(:zeros)) }
  expect rig.chip.counts.unsafe_programs == 0
}

test "version 1 can use a half-erased sector after a faded header, and that chip is then refused" {
  var rig = Rig.before_move(2, 3)

  // The cuts are in the header of sector 2, and then in its second erase.
  expect rig.live(Day { ..steady_day(), after: 7, tear: :shaky })
  damage_header(edit rig, 1, :faded)
  expect rig.live(Day { ..steady_day(:ones), after: 6, tear: :untouched }, firmware: :rolled_back)
  expect not rig.live(steady_day(:zeros), firmware: :rolled_back)
  expect rig.chip.counts.unsafe_programs > 0
  expect live_or_refuse(edit rig, steady_day())
}

// A cut erase may spare a header and not the marks after it, which the simulated tears would take
// too long to hit. So this raises or clears whole rows of marks in any half-erased sector.
fn scramble_marks(edit rig: Rig, edit rng: random.Rng) {
  var bytes = copy rig.chip.cells.bytes
  for sector, is_half_erased in rig.chip.cells.is_half_erased {
    if not is_half_erased { continue }
    for row in sector * sector_size + 16..sector * sector_size + 64 by 8 {
      if rng.chance(0.5) {
        bytes[row..row + 8].fill(if rng.chance(0.8) { 0xff } else { 0 })
      }
    }
  }

  rig.chip = with_bytes(rig.chip, bytes)
}

// On two sectors there are exceptions, which README.md gives.
test "with any cuts and damaged headers, no total is wrong and no half-erased sector is used" {
  set_time_limit(120s)
  (sectors, moves) = (each(3, 4), each(0..=6))
  full = Rig.before_move(moves, sectors)
  var rng = random.new(10 * sectors + moves)
  for _ in 0..1500 {
    var rig = copy full
    kinds = [Damage.faded, :blank, kinds_of_damage[rng.below(kinds_of_damage.size)]]
    for _ in 0..6 {
      // Most days are cut within the writes of one move.
      writes = if rng.chance(0.8) { 9 } else { no_cut + 1 }
      day = random_day(edit rng, writes, calls: 8, draw_call: random_call, noise: 0.2)
      _ = live_or_refuse(edit rig, day) catch MustReopen(_) {
        // After a forged generation, a startup programs another header over a shaky one, which
        // then stays shaky. A call that sees it change is refused, and must never count.
        expect kinds.has(:forged)
        rig.chip.restore_power()
        rig.allowed.truncate(1)
        true
      }

      expect rig.chip.counts.unsafe_programs == 0
      if rng.chance(0.5) { scramble_marks(edit rig, edit rng) }
      odds = [0.0, 0.0, 0.3, 0.8][rng.below(4)]
      for sector in 0..sectors {
        if rng.chance(odds) {
          damage_header(edit rig, sector, kinds[rng.below(kinds.size)])
        }
      }
    }
  }
}

test "one damaged header gets no half-erased sector used, with cuts in any two writes of a move" {
  set_time_limit(120s)
  (sectors, moves) = (each(3, 4), each(1..=4))
  full = Rig.before_move(moves, sectors)
  for first in 0..=8 {
    var cut = copy full
    _ = cut.live(Day { ..steady_day(), after: first, tear: :shaky })
    for mix in every_mix(sectors) {
      if mix.count(damage => damage != :intact) != 1 { continue }
      damaged = with_damage(cut, mix)
      for (today, tomorrow) in [(Lean.ones, Lean.zeros), (Lean.zeros, Lean.ones)] {
        for second in 0..=12 {
          var rig = copy damaged
          _ = live_or_refuse(edit rig, Day { ..steady_day(today), after: second, tear: :untouched })
          _ = live_or_refuse(edit rig, steady_day(tomorrow))
          expect rig.chip.counts.unsafe_programs == 0
        }
      }
    }
  }
}

test "a half-erased sector is refused, if it has the only header left" {
  (sectors, moves) = (each(3, 4), each(4..=7))
  var rig = Rig.before_move(moves, sectors)
  expect rig.live(Day { ..steady_day(), after: 3, tear: :untouched })

  // The cut erase has taken that sector's log, and nothing else.
  (current, next) = ((moves - 1) % sectors, moves % sectors)
  var bytes = copy rig.chip.cells.bytes
  bytes[next * sector_size + 32..next * sector_size + 64].fill(0xff)
  rig.chip = with_bytes(rig.chip, bytes)
  for sector in 0..sectors {
    if sector != next { damage_header(edit rig, sector, :faded) }
  }

  before = rig.chip.cells
  with Flash = edit rig.chip { expect Meter.open(8) fails Damaged { sector: current } }
  expect rig.chip.cells == before
}

test "damaged headers don't take the totals back past a move that ended in the log's last slot" {
  var rig = Rig.before_move(each(1, 2), 4)
  rig.use_slots(63)
  rig.use_frames(2 * frames_in_sector + 2)
  for mix in every_mix(4) {
    var damaged = with_damage(rig, mix)
    expect_right_or_refused(edit damaged, rig.allowed[0])
  }
}

// Builds from before version 1 didn't make a header firm at startup, so cuts alone can leave such a
// chip.
test "a chip opens if two headers have been shaky for as long as they were in use" {
  var rig = after_readings(3, 1200), image = rig.image(:ones)
  headers = copy image
  for sector in [1, 2] { Damage.blank.apply(edit image, sector) }

  rig.chip = chip_holding(image)
  with Flash = edit rig.chip {
    for sector in [1, 2] {
      header = headers[sector * sector_size..sector * sector_size + 16]
      Flash.cut_power(after: 0, tear: :shaky)
      expect Flash.program(sector, 0, header) fails Fault {}
      Flash.restore_power()
    }
  }

  expect not rig.live(steady_day(:by_patch(u64(each(0..4)))))
  rig.expect_recovery()
}
