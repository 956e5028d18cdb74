// A meter on a simulated chip, beside a model that knows only what the meter was asked and what it
// answered. It uses the package as any other program would.

import random
import shakymeter { ChannelCount, Meter }
import ../flash { Fault, Flash, sector_size }
import ../simulated { SimulatedFlash, Tear }
import ./old_firmware { OldMeter, Refusal }

// Which way shaky cells read. In the tests, a "reading" is only ever a meter's amounts.
pub type Lean = simulated.Reading

// An amount over 192 never fits in a lane, so a few of them fill a sector.
pub type Amount = Int where 0 <= it <= 400

// With eight channels, a sector has this many frames, and each startup takes one.
pub const frames_in_sector = 15

// Trouble that waits for this many operations never comes, unless the day is a very long one.
pub const no_cut = 40
pub type Operations = Int where 0 <= it <= no_cut

// A reading uses as many of its amounts as there are channels.
pub type Call =
  | add(u8, Amount)
  | large_add(u8, u32)
  | reading([u16; 8])
  | large_reading([u32; 8])
  | make_room

pub const small_reading = Call.reading([1100, 700, 400, 0, 1, 65_535, 256, 3])
pub const large_reading = Call.large_reading([5, 65_536, 0, 0, 1, 2, 3, 4_000_000_000])

// A tick, and then an increment that needs a fresh frame.
pub const two_increments: List<Call> = [:add(0, 1), :add(1, 400)]

// What ends a day. After an error the chip still works, so a meter could carry on by mistake.
pub type Trouble = cut | write_error | read_error

// A rollback is to version 1, which has no call but an increment, and skips the others.
pub type Firmware = current | rolled_back

// The power comes on, and the trouble comes `after` this many writes, or reads for a read error.
// That may be before the meter has started.
pub data Day { after: Operations, tear: Tear, lean: Lean, calls: List<Call> }

pub fn steady_day(lean: Lean = :random, calls: [Call] = []) -> Day {
  Day { after: no_cut, tear: :mixed, lean, calls }
}

// Returns a day that's cut within this many writes, if it makes so many. `noise` is how likely its
// shaky cells are to be read at random, and otherwise each cut's cells lean one way all day.
pub fn random_day(
  edit rng: random.Rng,
  writes: Size,
  calls: Size,
  draw_call: fn(edit random.Rng) -> Call,
  noise: F64 = 0.5,
) -> Day {
  Day {
    after: rng.below(writes),
    tear: random_tear(edit rng),
    lean: if rng.chance(noise) { :random } else { :by_patch(rng.next()) },
    calls: List.filled_by(calls, _ => draw_call(edit rng)),
  }
}

pub fn random_tear(edit rng: random.Rng) -> Tear { Tear.all[rng.below(Tear.all.size)] }

// `allowed` has the totals that the next startup may report. After an interrupted call, those
// are the totals before it and the totals after it.
pub data Rig {
  chip: SimulatedFlash,
  channels: ChannelCount,
  allowed: List<List<Int>>,
  // Version 1 may only refuse the chip if a reading has been tried since the last startup that
  // finished.
  may_refuse_rollback: Bool = false,
}

pub fn Rig.new(channels: ChannelCount, sectors: flash.SectorCount = 2, seed: Int = 0) -> Rig {
  Rig { chip: SimulatedFlash.new(sectors, seed), channels, allowed: [List.filled(channels, 0)] }
}

// Returns a rig of eight channels that has filled this many sectors, so that its next startup
// moves.
pub fn Rig.before_move(filled: Size, sectors: flash.SectorCount = 2, seed: Int = 0) -> Rig {
  var rig = Rig.new(8, sectors, seed)
  rig.use_frames(filled * frames_in_sector)
  rig
}

// Returns whether the trouble came before the day's work was done.
pub fn Rig.live(
  edit self,
  day: Day,
  trouble: Trouble = :cut,
  firmware: Firmware = :current,
) -> Bool {
  @chip.reading = day.lean
  match trouble {
    :cut => @chip.cut_power(day.after, day.tear)
    :write_error => @chip.fail_write(day.after, day.tear)
    :read_error => @chip.fail_read(day.after)
  }

  faults = @chip.counts.faults
  has_failed = match firmware {
    :current => work(edit @chip, @channels, day.calls, edit @allowed, edit @may_refuse_rollback)
    :rolled_back => with Flash = edit @chip {
      old_work(@channels, day.calls, edit @allowed, edit @may_refuse_rollback)
    }
  }

  @chip.restore_power()

  // The caller hears of every fault, and of none that didn't happen.
  expect @chip.counts.faults == faults + Int(has_failed)
  has_failed
}

// Every way for the cells that each cut left shaky to read as all 0 or all 1.
pub fn Rig.leans(self) -> List<Lean> {
  List.filled_by(1 << @chip.cells.patches.size, bits => Lean.by_patch(u64(bits)))
}

pub fn Rig.use_frames(edit self, count: Size) {
  for _ in 0..count { expect not @live(steady_day(calls: [:add(0, 1)])) }
}

// Opens the meter, and stores `small_reading` this often with no restart.
pub fn Rig.store_readings(edit self, count: Size) {
  channels = @channels
  @allowed = with Flash = edit @chip {
    var meter = Meter.open(channels)
    for _ in 0..count { small_reading.make(edit meter) }
    [report(meter)]
  }
}

// Returns what each kind of tear in each write of the next startup leaves, if that's a move.
pub fn Rig.cut_moves(self) -> List<Rig> {
  var states = List<Rig>()
  for tear in Tear.all {
    for after in 0..=8 {
      var state = copy self
      _ = state.live(Day { after, tear, lean: :random, calls: [] })
      states.push(state)
    }
  }

  states
}

// Cuts a full sector's move so often, just before `kept`, that it uses this many of its 64 slots.
pub fn Rig.use_slots(edit self, count: Size) {
  for _ in 0..count {
    expect @live(Day { after: 6, tear: :untouched, lean: :random, calls: [] })
  }
}

// Starts the meter with steady power, once for each way that shaky cells may lean.
pub fn Rig.expect_totals(edit self) {
  for lean in [Lean.random, :zeros, :ones] { expect not @live(steady_day(lean)) }
}

pub fn Rig.expect_recovery(edit self) {
  @expect_totals()
  expect @chip.counts.unsafe_programs == 0
}

// Returns what one read of the whole chip gives.
pub fn Rig.image(self, lean: Lean) -> List<u8> {
  var chip = copy @chip, image = List.filled(@chip.cells.bytes.size, u8(0))
  chip.reading = lean
  with Flash = edit chip {
    for sector in 0..Flash.sector_count() {
      Flash.read(sector, 0, edit image[sector * sector_size..(sector + 1) * sector_size])
    }
  }

  image
}

// Returns a chip whose cells firmly hold these sectors.
pub fn chip_holding(image: [u8]) -> SimulatedFlash {
  var chip = SimulatedFlash.new(image.size / sector_size)
  with Flash = edit chip {
    for sector in 0..Flash.sector_count() {
      Flash.program(sector, 0, image[sector * sector_size..(sector + 1) * sector_size])
    }
  }

  chip
}

fn work(
  edit chip: SimulatedFlash,
  channels: ChannelCount,
  calls: [Call],
  edit allowed: List<List<Int>>,
  edit may_refuse_rollback: Bool,
) -> Bool {
  var meter = with Flash = edit chip {
    Meter.open(channels) catch Fault(_) { return true }
  }

  // Whatever a startup reports is the only answer from then on.
  expect allowed.has(report(meter))
  allowed = [report(meter)]
  may_refuse_rollback = false

  var has_room = false
  for call in calls {
    after = call.applied_to(allowed[0])
    allowed.push(after)
    if call is :reading(_) | :large_reading(_) { may_refuse_rollback = true }
    before = chip.counts
    with Flash = edit chip {
      call.make(edit meter) catch Fault(_) { return true }
    }

    expect report(meter) == after
    if has_room { expect chip.counts.erases == before.erases }
    if has_room and call is :make_room { expect chip.counts == before }
    has_room = call is :make_room
    allowed = [after]
  }

  false
}

fn old_work(
  channels: ChannelCount,
  calls: [Call],
  edit allowed: List<List<Int>>,
  edit may_refuse_rollback: Bool,
) -> Bool {
  var meter = OldMeter.open(channels) catch problem {
    if problem is Fault(_) { return true }
    expect problem is Refusal(:damaged) and may_refuse_rollback
    return false
  }

  expect allowed.has(meter.totals)
  allowed = [meter.totals]
  may_refuse_rollback = false

  for call in calls {
    (pick, amount) = call.increment() else continue
    allowed.push(call.applied_to(allowed[0]))
    meter.add(Int(pick) % channels, amount) catch Fault(_) { return true }
    allowed = [allowed[1]]
  }

  false
}

// Returns the channel that an increment picks and its amount, or none for any other call.
fn Call.increment(self) -> (u8, Int)? {
  match self {
    :add(pick, amount) => (pick, amount)
    :large_add(pick, amount) => (pick, Int(amount))
    :reading(_) | :large_reading(_) | :make_room => none
  }
}

fn Call.amount(self, channel: Int, channels: Int) -> Int {
  match self {
    :add(pick, amount) => if channel == Int(pick) % channels { amount } else { 0 }
    :large_add(pick, amount) => if channel == Int(pick) % channels { Int(amount) } else { 0 }
    :reading(amounts) => Int(amounts[channel])
    :large_reading(amounts) => Int(amounts[channel])
    :make_room => 0
  }
}

pub fn Call.applied_to(self, totals: [Int]) -> List<Int> {
  List.filled_by(totals.size, channel => totals[channel] + @amount(channel, totals.size))
}

pub fn Call.make(self, edit meter: Meter) {
  channels = meter.channels()
  match self {
    :add(pick, amount) => meter.add(Int(pick) % channels, amount)
    :large_add(pick, amount) => meter.add(Int(pick) % channels, Int(amount))
    :make_room => meter.make_room()
    else => meter.add_reading(List.filled_by(channels, channel => @amount(channel, channels)))
  }
}

pub fn random_increment(edit rng: random.Rng) -> Call {
  :add(u8.wrap(rng.next()), Amount(rng.below(300)))
}

// Any kind of call, with small readings often enough to fill frames.
pub fn random_call(edit rng: random.Rng) -> Call {
  var small = [u16(0); 8], large = [u32(0); 8]
  for edit amount in small { amount = u16.wrap(rng.next()) }
  for edit amount in large { amount = u32.wrap(rng.next()) }
  match rng.below(12) {
    0 => :large_reading(large)
    1..=3 => random_increment(edit rng)
    4 | 5 => :make_room
    else => :reading(small)
  }
}

pub fn report(meter: Meter) -> List<Int> {
  var totals = List<Int>()
  for channel in 0..meter.channels() { totals.push(meter.total(channel)) }
  totals
}
