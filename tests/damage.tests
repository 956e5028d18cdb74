// A header goes bad, at any point in the chip's life. The proofs assume that this never happens.
// The meter may refuse such a chip, but it mustn't report any totals other than the right ones.

import shakymeter { ChannelCount, Damaged, Meter }
import ../flash { Flash, SectorCount, sector_size }
import ./old_firmware { OldMeter, Refusal }
import ./rig {
  Day, Lean, Rig, chip_holding, frames_in_sector, large_reading, report, small_reading, steady_day,
}

// With one channel, that is a little more than a sector holds.
type FrameCount = Int where 0 <= it <= 70

// Flips cells in one of the two words of each sector's header in turn.
fn try_damage(state: Rig, lean: Lean, word: Size, flips: u64) {
  image = state.image(lean)
  for start in 0..image.size by sector_size {
    var damaged = copy image
    damaged.store_le64(start + 8 * word, image.load_le64(start + 8 * word) ^ flips)
    expect_allowed_or_damaged(state, damaged)
  }
}

fn expect_allowed_or_damaged(state: Rig, image: [u8]) {
  with Flash = chip_holding(image) {
    meter = Meter.open(state.channels) catch Damaged(_) { return }
    expect state.allowed.has(report(meter))
  }
}

test "a damaged header never changes the totals, after a cut in any write of a move" {
  set_time_limit(120s)
  (sectors, moves, seed) = (each(2, 3), each(1..=4), each(0..8))
  full = Rig.before_move(moves, sectors, seed)
  for state in full.cut_moves() {
    for lean in [Lean.random, :zeros, :ones] {
      try_damage(state, lean, seed % 2, u64(1) << (9 * seed))
    }
  }
}

// On two sectors it can, which is why README.md advises three.
test "a blank header never changes the totals on three sectors, after a cut in any write of a move" {
  set_time_limit(120s)
  full = Rig.before_move(each(1..=4), 3, seed: each(0..4))
  for state in full.cut_moves() {
    for lean in [Lean.random, :zeros, :ones] {
      for start in 0..3 * sector_size by sector_size {
        var image = state.image(lean)
        image[start..start + 16].fill(0xff)
        expect_allowed_or_damaged(state, image)
      }
    }
  }
}

// Fills sectors with readings, and returns what a cut in each write of the next move may leave.
fn cut_moves_after_readings(sectors: SectorCount, moves: Size, seed: Int) -> List<Rig> {
  var full = Rig.new(8, sectors, seed)
  full.store_readings(155 * moves - 1)
  full.cut_moves()
}

test "a damaged header never changes the totals, after a cut in a move from a frame of entries" {
  set_time_limit(120s)
  seed = each(0..8)
  for state in cut_moves_after_readings(each(2, 3), each(1..=4), seed) {
    for lean in [Lean.random, :zeros, :ones] {
      try_damage(state, lean, seed % 2, u64(1) << (9 * seed))
    }
  }
}

test "a damaged header never changes the totals, after a cut in a move from a closed frame" {
  set_time_limit(120s)
  var full = Rig.new(8, each(2, 3))
  full.use_frames(frames_in_sector * each(1..=4) - 2)
  calls = [small_reading, :make_room, large_reading]
  expect not full.live(steady_day(calls: calls))
  for state in full.cut_moves() {
    for lean in [Lean.random, :zeros, :ones] { try_damage(state, lean, 0, 1) }
  }
}

// On two sectors it can start from 0, as NOTES.md explains.
test "nor does it in the old firmware, on three sectors" {
  set_time_limit(120s)
  for state in cut_moves_after_readings(3, each(1..=4), each(0..8)) {
    for lean in [Lean.random, :zeros, :ones] {
      for start in 0..3 * sector_size by sector_size {
        var image = state.image(lean)
        image[start] ^= 1
        with Flash = chip_holding(image) {
          meter = OldMeter.open(8) catch Refusal(:damaged) { continue }
          expect state.allowed.has(meter.totals)
        }
      }
    }
  }
}

test "a damaged header never changes the totals, after any days" (
  channels: ChannelCount,
  has_third_sector: Bool,
  frames: FrameCount,
  days: List<Day>,
  lean: Lean,
  is_in_complement: Bool,
  flips: u64,
) {
  var rig = Rig.new(channels, if has_third_sector { 3 } else { 2 })
  rig.use_frames(frames)
  for day in days {
    _ = rig.live(day)
    try_damage(rig, lean, Int(is_in_complement), flips)
  }
}
