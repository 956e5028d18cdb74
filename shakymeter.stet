// Keeps a few energy totals in NOR flash, through power cuts that leave half-written cells reading
// differently each time.
//
// This file has the public calls. startup.stet finds the totals, and storing.stet writes them.

pub module

// Whatever the flash holds, it can't crash the meter, which has no `panic` of its own. This line
// also covers the provider of Flash, and the simulated one panics if it's misused.
must only panic explicitly

import ./chip { Chip, has_faulted, max_sectors }
import ./flash { Fault, Flash, Sector }
import ./frame { Amounts, Entry, Frame, Kind, Position, Totals, Usage, lane_cells }
import ./handover { Log, Logs, Place }
import ./head { Head, Header, Mark, marks_in_row, max_channels, write_header }
import ./promise { Allowed, Promise, is_kept, is_settled, may_be_found, preceding }
import ./view { FrameCells, View }

part damage, startup, storing, proofs/shakymeter

pub type ChannelCount = head.ChannelCount
pub type Total = frame.Total
pub type Damaged = handover.Damaged
pub type WornOut = handover.WornOut

// The flash has totals that were kept with these other settings.
pub data OtherLayout { channels: Int, sectors: Int }

// This meter's totals may be out of date, because one of its calls failed part way or a newer meter
// has been opened on the chip. Only `Meter.open` can settle what they are.
pub data MustReopen {}

// The increment or the reading would take a total past the largest Int.
pub data TooLarge {}

OtherLayout is Shown {
  fn text(self) -> Text {
    "the flash was set up for {@channels} channels in {@sectors} sectors"
  }
}

MustReopen is Shown {
  fn text(self) -> Text {
    "an increment failed or a newer meter was opened, so this one has to be opened again"
  }
}

TooLarge is Shown {
  fn text(self) -> Text { "the total would be too large" }
}

// Only the newest Meter on a flash may count. It can't be copied, since a copy would pass for it.
// Calls on one flash mustn't overlap, and after a Fault from any of them, drop all of its meters.
pub unique type Meter {
  internal readonly chip: Chip,
  internal readonly tail: Tail,
  totals: Totals,
  usage: Usage = Usage {},
  must_reopen: Bool = false,
  // A meter that has never made room writes no closing record.
  has_made_room: Bool = false,
}
  claim @tail.index < frame.count(@totals.channels) and not @tail.place.is_new()

  // Unless a call has failed, the flash can only give back the totals that the meter has.
  claim @chip.keeps_promise()
  claim if @chip.is_faithful() and not @must_reopen { is_live(@chip, @tail, @totals, @usage) }

  // The rest are the guarantees of every call that changes a meter: `add`, `add_reading` and
  // `make_room`, along with `store`, which does their writing. Each call's own claims only say how
  // it differs.
  claim every method { @channels() == (old self).channels() }

  // Any failure but TooLarge stops the meter for good, and nothing else does.
  claim every method {
    @must_reopen == (fails Fault or fails MustReopen or fails WornOut)
      and if old @must_reopen { fails MustReopen and identical(self, old self) }
  }

  // The caller hears of every fault.
  claim every method { (fails Fault) == has_faulted() }

  // Nothing is written or confirmed until a small read has shown that this is the newest meter, and
  // nothing after a fault. The meter's own sector is never erased.
  claim every method {
    before Flash.read(_, _, bytes) { bytes.size <= 64 }
  }
  claim every method {
    before Flash.program(_, _, _) { may_write(old @tail) }
  }
  claim every method {
    before Flash.erase(sector) { may_write(old @tail) and sector != old @tail.place.sector }
  }
  claim every method {
    if succeeds { Flash.read never called or may_write(old @tail) }
  }

  // A meter that has been overtaken is refused, and writes nothing. While the chip only has this
  // meter's writes, it's never taken for such a one.
  claim every method {
    (fails MustReopen) == (old @must_reopen or is_overtaken returned true)
      and (if fails MustReopen { Flash.program never called and Flash.erase never called })
      and if @chip.is_faithful() { (fails MustReopen) == old @must_reopen }
  }

  // A call erases at most one sector, and none if room has been made. After an erase, hundreds of
  // readings fit before the next.
  claim every method {
    Flash.erase.calls.size <= (if (old self).is_ready() { 0 } else { 1 })
      and if succeeds and Flash.erase called { @fits_promised_readings() }
  }

  // After a failure, the flash has the old totals or the meter's, and no others. proved.stet builds
  // on these to cover a meter's whole life.
  claim every method {
    if @chip.is_faithful() {
      (old @chip).is_faithful()
        and (if succeeds { @chip.goes_on_from(old @chip) })
        and (if fails WornOut { @chip.is_worn_out() })
        and if @must_reopen and not old @must_reopen {
          @chip.promise.allowed == Allowed { reported: old @totals, attempted: @totals }
            and @chip.slots_used() <= 1
        }
    }
  }

// Whether the call has found that this frame is still the last, and has had no fault.
spec fn may_write(tail: Tail) -> Bool {
  Flash.read returned _ and is_overtaken(tail: tail) returned false and not has_faulted()
}

// A frame of a sector.
internal data Tail { place: Place, index: frame.Index }

// Recovers the totals, or starts them at 0 on a new chip. It always writes to the flash, and may
// erase a sector. If the power fails meanwhile, just call it again. Once it succeeds, no meter that
// was opened earlier can add anything.
pub fn Meter.open(channels: ChannelCount) -> Meter fails Fault | Damaged | OtherLayout | WornOut
    uses Flash {
  claim if succeeds { result.channels() == channels and not result.must_reopen }
  claim if succeeds and Flash.erase called { result.fits_promised_readings() }
  claim every Flash.sector_count() returned sectors { Flash.read.calls.size <= sectors + 3 }
  claim Flash.erase.calls.size <= 1
  claim if fails Damaged { Flash.erase never called }

  // The caller hears of every fault, and nothing is written after one.
  claim (fails Fault) == has_faulted()
  claim before Flash.program(_, _, _) { not has_faulted() }
  claim before Flash.erase(_) { not has_faulted() }

  // It's one call of `recover`, so what proved.stet shows of that is true of this.
  claim never uses Flash except [Meter.recover]
  claim Meter.recover.calls.size == 1
  claim if succeeds {
    any Meter.recover returned meter { identical(meter, result) }
  }

  // What it reports has first been sealed, in a fresh frame or in the next sector.
  claim if succeeds {
    frame.append(totals: result.totals) returned _
      or handover.start(totals: result.totals) returned _
  }

  var chip = Chip.unknown()
  Meter.recover(edit chip, channels)
}

pub fn Meter.channels(self) -> ChannelCount { @totals.channels }

// Returns a channel's total, which no later startup will go below. It doesn't read the flash, so it
// doesn't notice a newer meter.
pub fn Meter.total(self, channel: Size) -> Total fails MustReopen {
  require channel < @channels()

  claim if @must_reopen { fails } else { succeeds and result == @totals.values[channel] }

  if @must_reopen { fail MustReopen {} }
  @totals.values[channel]
}

// Adds to a channel's total, and returns once that will outlast any power cut. After a Fault the
// amount has been counted fully or not at all, and the next `open` decides which, for good. If a
// newer meter has been opened, it fails with MustReopen, and the amount never counts.
pub fn Meter.add(edit self, channel: Size, amount: Total = 1)
    fails Fault | MustReopen | TooLarge | WornOut uses Flash {
  require channel < @channels()

  spec is_too_large = old @totals.values[channel] + amount > Int.max_value()
  spec is_refused = old @must_reopen or is_too_large
  spec is_tick = not is_refused
    and old @usage.kind == :ticks
    and 0 < amount <= lane_cells - old @usage.positions[channel]

  claim (fails TooLarge) == (is_too_large and not old @must_reopen)
  claim if is_too_large { identical(self, old self) }
  claim Flash.read.calls.size == if is_refused or amount == 0 { 0 } else { 1 }

  // The one total grows by exactly the amount, unless the call stops before it writes.
  claim if succeeds { frame.is_raised(@totals, old @totals, channel, amount) }
  claim if fails and not is_refused and @chip.is_faithful() {
    if Flash.read failed _ {
      @totals == old @totals
    } else {
      frame.is_raised(@totals, old @totals, channel, amount)
    }
  }

  // An increment that fits in its lane is one write, which clears a single cell.
  claim if is_tick { has_only_ticked() }
  claim before Flash.program(_, _, bytes) {
    if is_tick { clears_one_cell(bytes) }
  }

  // The proofs would miss an operation that went round the Chip, or through a duplicate.
  claim never uses Flash except [Chip.sector_count, Chip.read, Chip.program, Chip.erase]
  claim never uses Chip.duplicate

  total = @total(channel).checked_add(amount) else fail TooLarge {}
  if amount == 0 { return }

  var totals = copy @totals
  totals.values[channel] = total
  if @usage.can_tick(channel, amount) {
    @store(totals, :tick(channel, @usage.positions[channel] + amount))
  } else {
    @store(totals, @step_without_tick(totals, :ticks))
  }
}

// Adds one amount to each channel's total, in order, and returns once that will outlast any power
// cut. After a Fault it has been counted on every channel or on none, and the next `open` decides
// which, for good. It fails as `add` does, and with TooLarge if any of the totals would be.
pub fn Meter.add_reading(edit self, amounts: [Int]) fails Fault | MustReopen | TooLarge | WornOut
    uses Flash {
  require amounts.size == @channels(), amounts.all(amount => amount >= 0)

  spec previous = old @totals.values
  spec is_too_large = any channel in 0..amounts.size {
    previous[channel] + amounts[channel] > Int.max_value()
  }

  spec is_zero = every amount in amounts { amount == 0 }
  spec is_small = every amount in amounts { amount <= 65_535 }

  claim (fails TooLarge) == (is_too_large and not old @must_reopen)
  claim if is_too_large { identical(self, old self) }
  claim Flash.read.calls.size == if old @must_reopen or is_too_large or is_zero { 0 } else { 1 }

  // Each total grows by exactly its amount. After a failure, either all of them have or none has.
  claim if succeeds { has_grown_by(@totals, old @totals, amounts) }
  claim if fails {
    @totals == old @totals or has_grown_by(@totals, old @totals, amounts)
  }

  // A small reading doesn't erase until the sector has no space for it.
  claim if is_small and (old self).readings_left() > 0 {
    Flash.erase never called and (fails or @readings_left() >= (old self).readings_left() - 1)
  }

  // The proofs would miss an operation that went round the Chip, or through a duplicate.
  claim never uses Flash except [Chip.sector_count, Chip.read, Chip.program, Chip.erase]
  claim never uses Chip.duplicate

  var totals = copy @totals
  for channel, amount in amounts {
    invariant totals.channels == @channels() and (channel == 0 or not @must_reopen)

    totals.values[channel] = @total(channel).checked_add(amount) else fail TooLarge {}
  }

  if totals != @totals { @store(totals, @step_without_tick(totals, :entries)) }
}

// Gets any erase out of the way, so that this meter's next increment or reading makes none,
// whatever its amounts. It changes no total. If there's room already it doesn't touch the flash,
// and so doesn't notice a newer meter. Otherwise it fails as `add` does.
pub fn Meter.make_room(edit self) fails Fault | MustReopen | WornOut uses Flash {
  spec is_idle = old @must_reopen or (old self).has_room()

  claim @totals == old @totals
  claim if succeeds { @is_ready() }

  // It only uses the flash if there's no room.
  claim if is_idle { fails == old @must_reopen }
  claim Flash.read.calls.size == if is_idle { 0 } else { 1 }

  // It doesn't erase until the readings that are promised have been stored.
  claim if (old self).readings_left() > @readings_given_up() {
    is_idle and @readings_left() == (old self).readings_left()
  }

  // The proofs would miss an operation that went round the Chip, or through a duplicate.
  claim never uses Flash except [Chip.sector_count, Chip.read, Chip.program, Chip.erase]
  claim never uses Chip.duplicate

  if @must_reopen { fail MustReopen {} }
  @has_made_room = true
  if not @has_room() { @store(@totals, :move) }
}
