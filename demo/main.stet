// Runs a solar meter for ten years on the simulated flash. Every night the power fails in the
// middle of a write, and on some mornings it fails again while the meter is starting.

import random
import shakymeter { Meter }
import ../flash { Fault, Flash }
import ../simulated { SimulatedFlash }

const channel_names: List<Text> = ["generated", "used", "sold"]
const days = 3650
const days_shown = 5

// The watt-hours that `add` confirmed, and those of the increments that a cut interrupted.
data Tally { confirmed: Int = 0, interrupted: Int = 0 }

fn describe(meter: Meter) -> Text {
  var parts = List<Text>()
  for channel, name in channel_names { parts.push("{name} {meter.total(channel)} Wh") }
  parts.join(", ")
}

// Starts the meter, and counts watt-hours until the power fails.
fn run_day(day: Int, edit tally: Tally, edit rng: random.Rng) {
  var meter = Meter.open(channel_names.size)
  if day <= days_shown { Console.print("day {day} starts at {describe(meter)}") }
  loop {
    meter.add(rng.below(channel_names.size)) catch Fault(fault) {
      tally.interrupted += 1
      if day <= days_shown {
        Console.print("  the power fails after {tally.confirmed} Wh in all")
      }

      fail fault
    }

    tally.confirmed += 1
  }
}

fn main() {
  var chip = SimulatedFlash.new(), rng = random.new(1), tally = Tally {}
  for day in 1..=days {
    is_brownout = rng.chance(0.1)
    chip.cut_power(after: if is_brownout { rng.below(8) } else { rng.between(200, 2000) })
    with Flash = edit chip {
      run_day(day, edit tally, edit rng) catch Fault(_) {}
    }

    chip.restore_power()
  }

  meter = with Flash = edit chip { Meter.open(channel_names.size) }
  var total = 0
  for channel in 0..meter.channels() { total += meter.total(channel) }

  counts = chip.counts
  Console.print("after {days} days: {describe(meter)}")
  Console.print("{tally.confirmed} increments were confirmed")
  Console.print(
    "{tally.interrupted} were interrupted, and {total - tally.confirmed} of those counted"
  )
  Console.print("{counts.erases} erases, or one for every {total / counts.erases} increments")
  startup_reads = counts.reads - tally.confirmed - tally.interrupted
  Console.print("{startup_reads} reads in {days + 1} startups, and one for each increment")
}
