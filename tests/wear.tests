// How many calls fit between erases, in a meter that isn't restarted.

import shakymeter { ChannelCount, Meter }
import ../flash { Flash }
import ../simulated { SimulatedFlash }
import ./rig { Call, report }

with Flash = SimulatedFlash.new()

// The amounts are on either side of the most that an entry holds.
const full_entry = Call.reading([65_535; 8])
const oversized_reading = Call.large_reading([65_536; 8])
const oversized_increment = Call.large_add(0, 65_536)
const one = Call.add(0, 1)

// Generated calls would seldom have those amounts, so a test picks among these.
const usual_calls: List<Call> = [
  full_entry,
  oversized_reading,
  one,
  oversized_increment,
  :make_room,
]

type Pick = Int where 0 <= it < 5

// Repeats the calls on a new chip until they've filled three sectors. Returns the fewest that came
// between two erases, without counting the call that erased or any that made room.
fn fewest_between_erases(channels: ChannelCount, calls: [Call]) -> Int {
  with Flash = SimulatedFlash.new() {
    var meter = Meter.open(channels), between = [0, 0, 0]
    loop {
      for call in calls {
        call.make(edit meter)
        if Flash.counts.erases > between.size { return between.sorted()[0] }
        if call != :make_room { between[Flash.counts.erases - 1] += 1 }
      }
    }
  }
}

test "hundreds of readings fit between erases, and one large reading for each frame" {
  (channels, small, large) = each((1, 704, 64), (3, 429, 39), (8, 154, 14))
  expect fewest_between_erases(channels, [full_entry]) == small
  expect fewest_between_erases(channels, [oversized_reading]) == large
}

test "at least 200 calls fit between erases, in any mix of readings and increments of 1" (
  is_reading: List<Bool>,
) {
  calls = is_reading.map(it_is => if it_is { full_entry } else { one })
  expect fewest_between_erases(3, calls + [full_entry]) >= 200
}

// This is the worst mix, since every other frame then holds nothing but its record.
test "239 calls fit between erases, if an increment comes just as each frame's entries run out" {
  calls = List.filled(11, full_entry) + [one]
  expect fewest_between_erases(3, calls) == 239
}

test "nearly as many calls fit between erases, if room is made after each" {
  (channels, small, large, ones) =
    each((1, 694, 64, 12_352), (3, 419, 39, 7527), (8, 152, 14, 2702))
  expect fewest_between_erases(channels, [full_entry, :make_room]) == small
  expect fewest_between_erases(channels, [oversized_reading, :make_room]) == large
  expect fewest_between_erases(channels, [one, :make_room]) == ones
}

test "253 readings of five channels fit between erases, and 243 if room is made after each" {
  ones = Call.reading([1; 8])
  expect fewest_between_erases(5, [ones]) == 253
  expect fewest_between_erases(5, [ones, :make_room]) == 243
}

test "at least 200 calls fit between erases in any mix, wherever room is made" (
  steps: List<(Bool, Bool)>,
) {
  var calls = List<Call>()
  for (is_reading, makes_room) in steps {
    calls.push(if is_reading { full_entry } else { one })
    if makes_room { calls.push(:make_room) }
  }

  expect fewest_between_erases(3, calls + [full_entry, :make_room]) >= 200
}

test "229 calls of the worst mix fit between erases, if room is made after each" {
  calls = List.filled(11, full_entry) + [one]
  expect fewest_between_erases(3, calls.flat_map(call => [call, Call.make_room])) == 229
}

test "thousands of increments of 1 fit between erases after a reading" {
  var meter = Meter.open(each(1, 3, 8))
  full_entry.make(edit meter)
  for _ in 0..2000 { meter.add(0) }
  expect Flash.counts.erases == 1
}

test "a large reading uses just as much flash as a large increment, among any other calls" (
  channels: ChannelCount,
  picks: List<Pick>,
) {
  others = picks.map(pick => usual_calls[pick])
  expect fewest_between_erases(channels, others + [oversized_reading])
    == fewest_between_erases(channels, others + [oversized_increment])
}

test "a large reading takes one frame, and leaves space in it for the calls that follow" {
  expect fewest_between_erases(3, [oversized_reading]) == 39
  expect fewest_between_erases(3, List.filled(192, one) + [oversized_reading]) == 192 + 39 * 193

  // Frame 0 has no entries, so the first of these ten begins frame 1.
  calls = List.filled(10, full_entry) + [oversized_reading]
  expect fewest_between_erases(3, calls) == 10 + 38 * 11
}

test "4,000 readings take ten erases" {
  var meter = Meter.open(3)
  for _ in 0..4000 { meter.add_reading([65_535, 1100, 0]) }
  expect Flash.counts.erases == 10
  expect report(Meter.open(3)) == [262_140_000, 4_400_000, 0]
}

test "1,000 readings, each followed by an increment, take nine erases" {
  var meter = Meter.open(3)
  for _ in 0..1000 {
    meter.add_reading([300, 200, 100])
    meter.add(2, 1)
  }

  expect Flash.counts.erases == 9
  expect report(Meter.open(3)) == [300_000, 200_000, 101_000]
}
