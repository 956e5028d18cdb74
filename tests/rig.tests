// A meter on a simulated chip, beside a model that knows only what the meter was asked and what it
// answered. It uses the package as any other program would.

import shakymeter { ChannelCount, Meter }
import ../flash { Fault, Flash }
import ../simulated { Reading, SimulatedFlash, Tear }

// An amount over 192 never fits in a lane, so a few of them fill a sector.
pub type Amount = Int where 0 <= it <= 400
pub type Writes = Int where 0 <= it <= 40

// The power comes on, and fails after this many writes, which may be before the meter has started.
pub data Day { writes: Writes, tear: Tear, reading: Reading, increments: List<(u8, Amount)> }

// `allowed` has the totals that the next startup may report. After an interrupted increment, those
// are the totals before it and the totals after it.
pub data Rig { chip: SimulatedFlash, channels: ChannelCount, allowed: List<List<Int>> }

pub fn Rig.new(channels: ChannelCount, sectors: flash.SectorCount = 2, seed: Int = 0) -> Rig {
  Rig { chip: SimulatedFlash.new(sectors, seed), channels, allowed: [List.filled(channels, 0)] }
}

// Returns whether the power failed before the day's work was done.
pub fn Rig.live(edit self, day: Day) -> Bool {
  @chip.reading = day.reading
  @chip.cut_power(day.writes, day.tear)
  was_cut = with Flash = edit @chip { work(@channels, day.increments, edit @allowed) }
  @chip.restore_power()
  was_cut
}

// Each startup takes one frame.
pub fn Rig.use_frames(edit self, count: Size) {
  for _ in 0..count {
    expect not @live(Day { writes: 40, tear: :mixed, reading: :random, increments: [(0, 1)] })
  }
}

// Starts the meter with steady power, once for each way that shaky cells may lean.
pub fn Rig.expect_recovery(edit self) {
  for reading in [Reading.random, :zeros, :ones] {
    expect not @live(Day { writes: 40, tear: :mixed, reading, increments: [] })
  }

  expect @chip.counts.unsafe_programs == 0
}

fn work(channels: ChannelCount, increments: [(u8, Amount)], edit allowed: List<List<Int>>) -> Bool {
  var meter = Meter.open(channels) catch Fault(_) { return true }

  // Whatever a startup reports is the only answer from then on.
  expect allowed.has(report(meter))
  allowed = [report(meter)]

  for (pick, amount) in increments {
    channel = Int(pick) % channels
    var after = copy allowed[0]
    after[channel] += amount
    allowed.push(after)
    meter.add(channel, amount) catch Fault(_) { return true }
    expect report(meter) == after
    allowed = [after]
  }

  false
}

fn report(meter: Meter) -> List<Int> {
  var totals = List<Int>()
  for channel in 0..meter.channels() { totals.push(meter.total(channel)) }
  totals
}
