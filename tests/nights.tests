// Long runs of random power cuts.

import random
import shakymeter { ChannelCount }
import ./rig { Day, Rig, no_cut, random_call, random_day, random_increment }

test "totals follow the model through any days" (
  channels: ChannelCount,
  has_third_sector: Bool,
  seed: Int,
  days: List<Day>,
) {
  var rig = Rig.new(channels, if has_third_sector { 3 } else { 2 }, seed)
  for day in days { _ = rig.live(day) }
  rig.expect_recovery()
}

// Generated lists are too short to go round the sectors many times.
test "totals follow the model through years of brownouts" {
  (channels, sectors) = each((8, 2), (3, 2), (8, 3))
  var rig = Rig.new(channels, sectors), rng = random.new(channels * sectors)
  for _ in 0..1000 {
    day = random_day(edit rng, writes: 12, calls: 12, draw_call: random_increment)
    _ = rig.live(day)
  }

  rig.expect_recovery()
  expect rig.chip.counts.erases > 30
}

test "totals follow the model through years of brownouts, with readings" {
  (channels, sectors) = each((8, 2), (3, 2), (1, 2), (8, 3))
  var rig = Rig.new(channels, sectors), rng = random.new(channels * sectors)
  for _ in 0..1000 {
    day = random_day(edit rng, writes: no_cut + 1, calls: 20, draw_call: random_call)
    _ = rig.live(day)
  }

  rig.expect_recovery()
  expect rig.chip.counts.erases > 30
}

// A weak supply can fail at the same point of every startup.
test "the meter still starts after the same cut 100 times in a row" {
  var rig = Rig.before_move(1)

  // The sector is full, so each startup tries to move to the next.
  after = each(0..=8)
  for _ in 0..100 {
    _ = rig.live(Day { after, tear: :shaky, lean: :ones, calls: [] })
  }

  rig.expect_recovery()
}
