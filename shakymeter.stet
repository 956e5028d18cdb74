// Keeps a few energy totals in NOR flash, through power cuts that leave half-written cells reading
// differently each time.
//
// One cell decides whether an increment or a reading counts. A startup can't tell a shaky cell from
// a firm one, but it knows where they may be: after the record of the last committed frame, and in
// any frame that was reserved after it. So it reads that frame once, and seals off all of those
// with a fresh frame beyond them. Only then does it report a total, which no shaky cell can change
// any more.
//
// That also seals off the frame of any meter that's still open. So before a meter writes, it reads
// its sector's head to see that its frame is still the last.

pub module

// Whatever the flash holds, it can't crash the meter, which has no `panic` of its own. This line
// also covers the provider of Flash, and the simulated one panics if it's misused.
must only panic explicitly

import ./chip { Chip, has_faulted, max_sectors }
import ./flash { Fault, Flash, Sector }
import ./frame { Amounts, Entry, Frame, Kind, Position, Totals, Usage, lane_cells }
import ./handover { Log, Logs, Place }
import ./head { Head, Header, Mark, marks_in_row, max_channels, write_header }
import ./promise { Allowed, Promise, is_kept, is_settled, may_be_found, preceding }
import ./view { FrameCells, View }

part proofs/shakymeter

pub type ChannelCount = head.ChannelCount
pub type Total = frame.Total
pub type Damaged = handover.Damaged
pub type WornOut = handover.WornOut

// The flash has totals that were kept with these other settings.
pub data OtherLayout { channels: Int, sectors: Int }

// This meter's totals may be out of date, because one of its calls failed part way or a newer meter
// has been opened on the chip. Only `Meter.open` can settle what they are.
pub data MustReopen {}

// The increment or the reading would take a total past the largest Int.
pub data TooLarge {}

OtherLayout is Shown {
  fn text(self) -> Text {
    "the flash was set up for {@channels} channels in {@sectors} sectors"
  }
}

MustReopen is Shown {
  fn text(self) -> Text {
    "an increment failed or a newer meter was opened, so this one has to be opened again"
  }
}

TooLarge is Shown {
  fn text(self) -> Text { "the total would be too large" }
}

// Only the newest Meter on a flash may count. It can't be copied, since a copy would pass for it.
// Calls on one flash mustn't overlap, and after a Fault from any of them, drop all of its meters.
pub unique type Meter {
  internal readonly chip: Chip,
  internal readonly tail: Tail,
  totals: Totals,
  usage: Usage = Usage {},
  must_reopen: Bool = false,
  // Until then it writes no closing record, and so uses the flash as earlier versions did.
  has_made_room: Bool = false,
}
  claim @tail.index < frame.count(@totals.channels) and not @tail.place.is_new()

  // Unless a call has failed, the flash can only give back the totals that the meter has.
  claim @chip.keeps_promise()
  claim if @chip.is_faithful() and not @must_reopen { is_live(@chip, @tail, @totals, @usage) }

// A frame of a sector.
internal data Tail { place: Place, index: frame.Index }

// The ways to store totals: a tick in a channel's lane, an entry or a fresh frame.
type Step = tick(Size, Position) | entry(Entry, Amounts) | base(Kind)

// Recovers the totals, or starts them at 0 on a new chip. It always writes to the flash, and may
// erase a sector. If the power fails meanwhile, just call it again. Once it succeeds, no meter that
// was opened earlier can add anything.
pub fn Meter.open(channels: ChannelCount) -> Meter fails Fault | Damaged | OtherLayout | WornOut
    uses Flash {
  claim if succeeds { result.channels() == channels and not result.must_reopen }
  claim if succeeds and Flash.erase called { result.has_promised_room() }
  claim every Flash.sector_count() returned sectors { Flash.read.calls.size <= sectors + 3 }
  claim Flash.erase.calls.size <= 1
  claim if fails Damaged { Flash.erase never called }

  // The caller hears of every fault, and nothing is written after one.
  claim (fails Fault) == has_faulted()
  claim before Flash.program(_, _, _) { not has_faulted() }
  claim before Flash.erase(_) { not has_faulted() }

  // It's one call of `recover`, so what proved.stet shows of that is true of this.
  claim never uses Flash except [Meter.recover]
  claim Meter.recover.calls.size == 1
  claim if succeeds {
    any Meter.recover returned meter { identical(meter, result) }
  }

  // What it reports has first been sealed, in a fresh frame or in the next sector.
  claim if succeeds {
    frame.append(totals: result.totals) returned _
      or handover.start(totals: result.totals) returned _
  }

  var chip = Chip.unknown()
  Meter.recover(edit chip, channels)
}

// The work of `open`, on a chip whose past the proofs may know.
internal fn Meter.recover(edit chip: Chip, channels: ChannelCount) -> Meter {
  proved require may_recover(chip, channels)
  proved require if chip.is_faithful() { chip.slots_used() < marks_in_row }

  claim if fails { chip.carries_on_from(old chip) }
  claim if chip.is_faithful() {
    succeeds or fails Fault or (fails WornOut and chip.is_worn_out())
  }

  claim if succeeds and result.chip.is_faithful() {
    (old chip).is_faithful() and (old chip).promise.allowed.has(result.totals)
  }

  // It goes past the frame of a meter that's still open.
  claim if succeeds and result.chip.is_faithful() and (old chip).is_at_rest() {
    result.chip.goes_on_from(old chip)
      and (result.tail.place != (old chip).promise.place
        or result.chip.last_frame() > (old chip).last_frame())
  }

  claim if succeeds { result.channels() == channels and not result.must_reopen }
  claim if succeeds and Flash.erase called { result.has_promised_room() }
  claim every Flash.sector_count() returned sectors { Flash.read.calls.size <= sectors + 3 }
  claim Flash.erase.calls.size <= 1
  claim if fails Damaged { Flash.erase never called }
  claim (fails Fault) == has_faulted()
  claim before Flash.program(_, _, _) { not has_faulted() }
  claim before Flash.erase(_) { not has_faulted() }
  claim if succeeds {
    frame.append(totals: result.totals) returned _
      or handover.start(totals: result.totals) returned _
  }

  // The proofs would miss an operation that went round the Chip, or through a duplicate.
  claim never uses Flash except [Chip.sector_count, Chip.read, Chip.program, Chip.erase]
  claim before Flash.program(_, _, _) { Chip.duplicate never called }
  claim before Flash.erase(_) { Chip.duplicate never called }

  (place, head) = recover_sector(edit chip, channels)
  totals = read_totals(edit chip, place, head)
  last = Tail { place, index: head.last(:reserved) }
  tail = write_base(edit chip, last, Log.of(head), totals, :ticks)
  proof may_allow(chip, tail, totals, Allowed.only(totals))
  chip.allow(proof_only(Allowed.only(totals)))
  Meter { chip: chip.duplicate(), tail, totals }
}

pub fn Meter.channels(self) -> ChannelCount { @totals.channels }

// Returns a channel's total, which no later startup will go below. It doesn't read the flash, so it
// doesn't notice a newer meter.
pub fn Meter.total(self, channel: Size) -> Total fails MustReopen {
  require channel < @channels()

  claim if @must_reopen { fails } else { succeeds and result == @totals.values[channel] }

  if @must_reopen { fail MustReopen {} }
  @totals.values[channel]
}

// Adds to a channel's total, and returns once that will outlast any power cut. After a Fault the
// amount has been counted fully or not at all, and the next `open` decides which, for good. If a
// newer meter has been opened, it fails with MustReopen, and the amount never counts.
pub fn Meter.add(edit self, channel: Size, amount: Total = 1)
    fails Fault | MustReopen | TooLarge | WornOut uses Flash {
  require channel < @channels()

  spec previous = old @totals.values
  spec is_refused = old @must_reopen or previous[channel] + amount > Int.max_value()

  claim @channels() == (old self).channels()

  // The one total grows by exactly the amount. After a failure, nothing has changed or else nothing
  // can be reported.
  claim if succeeds {
    not @must_reopen and every other in 0..max_channels {
      @totals.values[other] == previous[other] + if other == channel { amount } else { 0 }
    }
  }

  claim if is_refused {
    fails and identical(self, old self)
  } else {
    succeeds or (@must_reopen and (fails Fault or fails WornOut or fails MustReopen))
  }

  // It makes one read, and only writes once that has shown that no meter has overtaken it.
  claim Flash.read.calls.size == if is_refused or amount == 0 { 0 } else { 1 }
  claim before Flash.read(_, _, bytes) { bytes.size <= 64 }
  claim before Flash.program(_, _, _) { is_overtaken(tail: old @tail) returned false }
  claim before Flash.erase(_) { is_overtaken(tail: old @tail) returned false }
  claim if is_refused or amount == 0 or fails MustReopen {
    Flash.program never called and Flash.erase never called
  }

  claim if succeeds and amount > 0 { is_overtaken(tail: old @tail) returned false }
  claim if not is_refused { (fails MustReopen) == (is_overtaken returned true) }

  // While the chip only has this meter's writes, it's never taken for an older one.
  claim if @chip.is_faithful() { (fails MustReopen) == old @must_reopen }

  // An increment that fits in its lane is one write, which clears a single cell.
  spec is_tick = not is_refused
    and old @usage.kind == :ticks
    and 0 < amount <= lane_cells - old @usage.positions[channel]

  claim if is_tick {
    Flash.program.calls.size == if is_overtaken returned false { 1 } else { 0 }
      and Flash.erase never called
  }

  claim before Flash.program(_, _, bytes) {
    if is_tick { bytes.size == 1 and bytes[0].count_ones() == 7 }
  }

  claim if (old self).is_ready() { Flash.erase never called }
  claim before Flash.erase(sector) { sector != old @tail.place.sector }

  // The caller hears of every fault, and nothing is written after one.
  claim (fails Fault) == has_faulted()
  claim before Flash.program(_, _, _) { not has_faulted() }
  claim before Flash.erase(_) { not has_faulted() }

  // The proofs would miss an operation that went round the Chip, or through a duplicate.
  claim never uses Flash except [Chip.sector_count, Chip.read, Chip.program, Chip.erase]
  claim never uses Chip.duplicate

  // After a failure, the flash has the old totals or the new ones, and no others.
  claim if @chip.is_faithful() { (old @chip).is_faithful() }
  claim if fails and not is_refused and @chip.is_faithful() {
    @chip.promise.allowed == Allowed { reported: old @totals, attempted: @totals }
      and (if Flash.read failed _ {
        @totals == old @totals
      } else {
        frame.is_raised(@totals, old @totals, channel, amount)
      })
      and @chip.slots_used() <= 1
  }

  claim if fails WornOut and @chip.is_faithful() { @chip.is_worn_out() }
  claim if succeeds and @chip.is_faithful() { @chip.goes_on_from(old @chip) }

  total = @total(channel).checked_add(amount) else fail TooLarge {}
  if amount == 0 { return }

  var totals = copy @totals
  totals.values[channel] = total
  if @usage.has_room(channel, amount) {
    @store(totals, :tick(channel, @usage.positions[channel] + amount))
  } else {
    @store(totals, step_without_tick(@usage, @totals, totals, :ticks))
  }
}

// Adds one amount to each channel's total, in order, and returns once that will outlast any power
// cut. After a Fault it has been counted on every channel or on none, and the next `open` decides
// which, for good. It fails as `add` does, and with TooLarge if any of the totals would be.
pub fn Meter.add_reading(edit self, amounts: [Int]) fails Fault | MustReopen | TooLarge | WornOut
    uses Flash {
  require amounts.size == @channels(), amounts.all(amount => amount >= 0)

  spec previous = old @totals.values
  spec is_too_large = any channel in 0..amounts.size {
    previous[channel] + amounts[channel] > Int.max_value()
  }

  spec is_refused = old @must_reopen or is_too_large
  spec is_zero = every amount in amounts { amount == 0 }

  claim @channels() == (old self).channels()

  // Each total grows by exactly its amount. After a failure, nothing has changed or else nothing
  // can be reported.
  claim if succeeds {
    not @must_reopen and has_grown_by(@totals, old @totals, amounts)
  }

  claim if is_refused {
    identical(self, old self) and if old @must_reopen { fails MustReopen } else { fails TooLarge }
  } else {
    succeeds or (@must_reopen and (fails Fault or fails WornOut or fails MustReopen))
  }

  // It makes one read, and only writes once that has shown that no meter has overtaken it.
  claim Flash.read.calls.size == if is_refused or is_zero { 0 } else { 1 }
  claim before Flash.read(_, _, bytes) { bytes.size <= 64 }
  claim before Flash.program(_, _, _) { is_overtaken(tail: old @tail) returned false }
  claim before Flash.erase(_) { is_overtaken(tail: old @tail) returned false }
  claim if is_refused or is_zero or fails MustReopen {
    Flash.program never called and Flash.erase never called
  }

  claim if succeeds and not is_zero { is_overtaken(tail: old @tail) returned false }
  claim if not is_refused { (fails MustReopen) == (is_overtaken returned true) }
  claim if @chip.is_faithful() { (fails MustReopen) == old @must_reopen }

  // An erase makes room for hundreds of small readings, and there's no other until that's used up.
  spec is_small = every amount in amounts { amount <= 65_535 }

  claim if succeeds and Flash.erase called { @has_promised_room() }
  claim if is_small and (old self).room() > 0 {
    Flash.erase never called and (fails or @room() >= (old self).room() - 1)
  }

  claim if (old self).is_ready() { Flash.erase never called }
  claim before Flash.erase(sector) { sector != old @tail.place.sector }

  // The caller hears of every fault, and nothing is written after one.
  claim (fails Fault) == has_faulted()
  claim before Flash.program(_, _, _) { not has_faulted() }
  claim before Flash.erase(_) { not has_faulted() }

  // The proofs would miss an operation that went round the Chip, or through a duplicate.
  claim never uses Flash except [Chip.sector_count, Chip.read, Chip.program, Chip.erase]
  claim never uses Chip.duplicate

  // After a failure, the flash has the old totals or all of the new ones, and no others.
  claim if @chip.is_faithful() { (old @chip).is_faithful() }
  claim if fails and not is_refused and @chip.is_faithful() {
    @chip.promise.allowed == Allowed { reported: old @totals, attempted: @totals }
      and (@totals == old @totals or has_grown_by(@totals, old @totals, amounts))
      and @chip.slots_used() <= 1
  }

  claim if fails WornOut and @chip.is_faithful() { @chip.is_worn_out() }
  claim if succeeds and @chip.is_faithful() { @chip.goes_on_from(old @chip) }

  var totals = copy @totals
  for channel, amount in amounts {
    invariant totals.channels == @channels() and (channel == 0 or not @must_reopen)
    invariant every other in 0..max_channels {
      totals.values[other] == previous[other] + if other < channel { amounts[other] } else { 0 }
    }

    totals.values[channel] = @total(channel).checked_add(amount) else fail TooLarge {}
  }

  prove not @must_reopen and has_grown_by(totals, @totals, amounts)
  prove (totals == @totals) == is_zero
  if totals != @totals {
    @store(totals, step_without_tick(@usage, @totals, totals, :entries))
  }
}

// Gets any erase out of the way, so that this meter's next increment or reading makes none,
// whatever its amounts. It changes no total. If there's room already it doesn't touch the flash,
// and so doesn't notice a newer meter. Otherwise it fails as `add` does.
pub fn Meter.make_room(edit self) fails Fault | MustReopen | WornOut uses Flash {
  spec is_idle = old @must_reopen or (old self).has_room()

  claim @totals == old @totals
  claim if succeeds { @is_ready() and not @must_reopen }
  claim if old @must_reopen {
    fails MustReopen and identical(self, old self)
  } else {
    succeeds or (@must_reopen and not is_idle)
  }

  // It only uses the flash if there's no room, and then as an increment does.
  claim Flash.read.calls.size == if is_idle { 0 } else { 1 }
  claim before Flash.read(_, _, bytes) { bytes.size <= 64 }
  claim Flash.erase.calls.size <= 1
  claim before Flash.program(_, _, _) { is_overtaken(tail: old @tail) returned false }
  claim before Flash.erase(_) { is_overtaken(tail: old @tail) returned false }
  claim before Flash.erase(sector) { sector != old @tail.place.sector }
  claim if is_idle or fails MustReopen { Flash.program never called and Flash.erase never called }
  claim if not is_idle { (fails MustReopen) == (is_overtaken returned true) }
  claim if @chip.is_faithful() { (fails MustReopen) == old @must_reopen }

  // It doesn't erase until the readings that are promised have been stored.
  claim if succeeds and Flash.erase called { @has_promised_room() }
  claim if (old self).room() > @room_given_up() { is_idle and @room() == (old self).room() }

  // The caller hears of every fault, and nothing is written after one.
  claim (fails Fault) == has_faulted()
  claim before Flash.program(_, _, _) { not has_faulted() }
  claim before Flash.erase(_) { not has_faulted() }

  // The proofs would miss an operation that went round the Chip, or through a duplicate.
  claim never uses Flash except [Chip.sector_count, Chip.read, Chip.program, Chip.erase]
  claim never uses Chip.duplicate

  // After a failure, the flash has the same totals, and no others.
  claim if @chip.is_faithful() { (old @chip).is_faithful() }
  claim if fails and not is_idle and @chip.is_faithful() {
    @chip.promise.allowed == Allowed.only(@totals) and @chip.slots_used() <= 1
  }

  claim if fails WornOut and @chip.is_faithful() { @chip.is_worn_out() }
  claim if succeeds and @chip.is_faithful() { @chip.goes_on_from(old @chip) }

  if @must_reopen { fail MustReopen {} }
  @has_made_room = true
  if not @has_room() { @store(@totals, :base(:ticks)) }
}

// Whether the sector can take a call with any amounts. None needs more than one frame.
fn Meter.has_room(self) -> Bool { not @is_in_last_frame() or @may_close() }

fn Meter.is_in_last_frame(self) -> Bool { @tail.index + 1 == frame.count(@channels()) }

// Whether a closing record stands in for the frame that the sector no longer has. Without one,
// making room has to give up the last frame's entries, and eight channels can't spare those: only
// 144 readings would fit between erases, and 150 are promised.
fn Meter.may_close(self) -> Bool {
  @channels() == max_channels and @is_in_last_frame() and @usage.can_close(@channels())
}

// Chooses the frame's next entry if it has one, and otherwise a fresh frame of the `wanted` kind.
//
// Amounts that no entry can hold keep to the kind that's in use. Otherwise the next call might have
// to take a second frame to change it back.
fn step_without_tick(usage: Usage, before: Totals, after: Totals, wanted: Kind) -> Step {
  claim result is not :tick(_, _) and leads_to(result, usage, before, after)
  claim if every channel in 0..max_channels {
    0 <= after.values[channel] - before.values[channel] <= 65_535
  } {
    if usage.next_entry() is none { result == :base(wanted) } else { result is :entry(_, _) }
  }

  var amounts: Amounts = [0; max_channels]
  for channel in 0..max_channels {
    amounts[channel] =
      u16.of(after.values[channel] - before.values[channel]) else return :base(usage.kind)
  }

  if usage.next_entry() is some(entry) { :entry(entry, amounts) } else { :base(wanted) }
}

// Takes the flash and the meter to these totals, unless a newer meter has been opened.
fn Meter.store(edit self, totals: Totals, step: Step) fails Fault | MustReopen | WornOut {
  proved require not @must_reopen, leads_to(step, @usage, @totals, totals)
  proved require totals.channels == @channels()
  proved require every unused in @channels()..max_channels {
    totals.values[unused] == @totals.values[unused]
  }

  claim @must_reopen == fails and @channels() == (old self).channels()
  claim if succeeds { @totals == totals }
  claim if Flash.read failed _ or fails MustReopen {
    @totals == old @totals
  } else {
    @totals == totals
  }

  claim Flash.read.calls.size == 1
  claim before Flash.read(_, _, bytes) { bytes.size <= 64 }
  claim if succeeds { is_overtaken(tail: old @tail) returned false }
  claim (fails MustReopen) == (is_overtaken returned true)
  claim if fails MustReopen { Flash.program never called and Flash.erase never called }
  claim (fails Fault) == has_faulted()
  claim before Flash.program(_, _, _) { is_overtaken(tail: old @tail) returned false }
  claim before Flash.program(_, _, _) { not has_faulted() }
  claim before Flash.erase(_) { is_overtaken(tail: old @tail) returned false }
  claim before Flash.erase(sector) { sector != old @tail.place.sector and not has_faulted() }

  claim if step is :tick(_, _) {
    Flash.program.calls.size == if is_overtaken returned false { 1 } else { 0 }
      and Flash.erase never called
  }

  claim before Flash.program(_, _, bytes) {
    if step is :tick(_, _) { bytes.size == 1 and bytes[0].count_ones() == 7 }
  }

  spec takes_reading =
    step is :entry(_, _) or (step == :base(:entries) and (old @usage).next_entry() is none)

  claim if succeeds and Flash.erase called { @has_promised_room() }
  claim if takes_reading and (old self).room() > 0 {
    Flash.erase never called and (fails or @room() == (old self).room() - 1)
  }

  claim @has_made_room == old @has_made_room
  claim Flash.erase.calls.size <= 1
  claim if (old self).is_ready() { Flash.erase never called }
  claim if succeeds and step is :base(_) and not (old self).has_room() { @has_room() }

  claim if @chip.is_faithful() { (old @chip).is_faithful() and not fails MustReopen }
  claim if fails and @chip.is_faithful() {
    @chip.promise.allowed == Allowed { reported: old @totals, attempted: @totals }
      and @chip.slots_used() <= 1
  }

  claim if fails WornOut and @chip.is_faithful() { @chip.is_worn_out() }
  claim if succeeds and @chip.is_faithful() { @chip.goes_on_from(old @chip) }

  // This stays set unless the totals are confirmed.
  @must_reopen = true
  if is_overtaken(edit @chip, @tail) { fail MustReopen {} }
  @totals = totals
  spec either = Allowed { reported: old @totals, attempted: totals }
  proof may_allow(@chip, @tail, old @totals, either)
  @chip.allow(proof_only(either))
  proof frames_may_change(@chip)
  (sector, index) = (@tail.place.sector, @tail.index)
  match step {
    :tick(channel, position) => {
      frame.write_tick(edit @chip, sector, index, totals.channels, channel, position)
      prove @chip.keeps_promise()
      @usage.positions[channel] = position
      prove is_stored(@chip, @tail, totals, @usage)
    }
    :entry(entry, amounts) => {
      frame.write_entry(edit @chip, sector, index, totals.channels, entry, amounts)
      prove @chip.keeps_promise()
      @usage.entries = entry + 1
      prove is_stored(@chip, @tail, totals, @usage)
    }
    :base(_) if @has_made_room and @may_close() => {
      spec cells = frame.span(@chip.frames(sector).body, totals.channels, index)
      proof frame.usage_may_be_closed(cells, totals.channels, @usage)
      close_frame(edit @chip, @tail, totals)
      @usage.entries = frame.max_entries
      prove is_stored(@chip, @tail, totals, @usage)
    }
    :base(kind) => {
      @tail = write_base(edit @chip, @tail, Log {}, totals, kind)
      @usage = Usage { kind: frame.kind_at(@tail.index, kind) }

      // A move from the last frame ends in frame 0, which is never the last.
      prove if (old self).is_in_last_frame() { @tail.index == 0 and not @is_in_last_frame() }
      prove is_stored(@chip, @tail, totals, @usage)
    }
  }

  prove @chip.keeps_promise()
  prove is_stored(@chip, @tail, totals, @usage)
  proof may_allow(@chip, @tail, totals, Allowed.only(totals))
  @chip.allow(proof_only(Allowed.only(totals)))
  @must_reopen = false
}

// Whether a meter has been opened since the one that's at this frame. Every startup commits a later
// frame or moves out of the sector, and a meter that comes round to it again changes its header.
//
// The `reserved` and `opened` rows won't do, since a cut startup from before this meter's time may
// have left a shaky mark there. `committed` and `erasing` are only set once those are firm.
internal fn is_overtaken(edit chip: Chip, tail: Tail) -> Bool fails Fault {
  head = Head.read(edit chip, tail.place.sector)
  head.last(:committed) != tail.index
    or head.last(:erasing) > 0
    or head.header() != tail.place.header
}

// Writes the totals as the closing record of the meter's frame.
fn close_frame(edit chip: Chip, tail: Tail, totals: Totals) fails Fault {
  proved require tail.index < frame.count(totals.channels), chip.keeps_promise()
  proved require if chip.is_faithful() {
    is_last(chip, tail, chip.promise.allowed.reported)
      and frame.is_next_closing(
        chip.frames(tail.place.sector),
        tail.index,
        totals,
        chip.promise.allowed,
      )
  }

  claim chip.carries_on_from(old chip)
  claim if succeeds and chip.is_faithful() {
    is_stored(chip, tail, totals, Usage { kind: :entries, entries: frame.max_entries })
      and chip.goes_on_from(old chip)
  }

  proof frames_may_change(chip)
  frame.close(edit chip, tail.place.sector, tail.index, totals)
}

// Writes the totals as a fresh frame after `last`, which is in the next sector if need be. There
// it's a frame of ticks, whatever the kind.
fn write_base(edit chip: Chip, last: Tail, log: Log, totals: Totals, kind: Kind) -> Tail
    fails Fault | WornOut {
  proved require handover.may_start(chip, last.place, log, totals)
  proved require if chip.is_faithful() {
    last.index >= chip.frames(last.place.sector).reserved.firm()
  }

  claim chip.carries_on_from(old chip)
  claim if fails WornOut and chip.is_faithful() { chip.is_worn_out() }
  claim if succeeds {
    result.index < frame.count(totals.channels) and not result.place.is_new()
  }

  claim if succeeds {
    result.index == if Flash.erase called { 0 } else { last.index + 1 }
  }

  claim if not last.place.is_new()
      and not log.has_begun()
      and last.index + 1 < frame.count(totals.channels) {
    Flash.erase never called
  }

  claim Flash.erase.calls.size <= 1
  claim if succeeds {
    frame.append(totals: totals) returned _ or handover.start(totals: totals) returned _
  }

  claim (fails Fault) == has_faulted()
  claim before Flash.program(_, _, _) { not has_faulted() }
  claim before Flash.erase(sector) { sector != last.place.sector and not has_faulted() }
  claim if succeeds and chip.is_faithful() {
    is_last(chip, result, totals)
      and frame.is_fresh(
        chip.frames(result.place.sector),
        result.index,
        totals,
        frame.kind_at(result.index, kind),
      )
  }

  claim if succeeds and chip.is_faithful() {
    chip.goes_on_from(old chip)
      and (result.place != last.place or chip.last_frame() > (old chip).last_frame())
  }

  proof if chip.is_faithful() { unfold is_kept(chip.survey(), chip.promise) }
  index = last.index + 1
  if last.place.is_new() or log.has_begun() or index >= frame.count(totals.channels) {
    return Tail { place: handover.start(edit chip, last.place, log, totals), index: 0 }
  }

  proof frames_may_change(chip)
  frame.append(edit chip, last.place.sector, index, totals, kind)
  Tail { place: last.place, index }
}

// Returns the current sector and its head, after finishing any move that's to be kept. The sector's
// header is then firm.
fn recover_sector(edit chip: Chip, channels: ChannelCount) -> (Place, Head) {
  proved require may_recover(chip, channels)

  claim chip.carries_on_from(old chip)
  claim if chip.is_faithful() {
    succeeds or fails Fault or (fails WornOut and chip.is_worn_out())
  }

  claim if succeeds and chip.is_faithful() {
    is_current(chip, result.0, result.1) and chip.slots_used() <= (old chip).slots_used()
  }

  claim if succeeds and chip.is_faithful() and (old chip).is_at_rest() {
    chip.survey() == (old chip).survey() and chip.promise.place == (old chip).promise.place
  }

  claim if succeeds { result.0.header.channels == channels }
  claim every Flash.sector_count() returned sectors {
    Flash.read.calls.size <= sectors + if succeeds and result.0.is_new() { 1 } else { 2 }
  }

  claim Flash.erase never called
  claim (fails Fault) == has_faulted()
  claim before Flash.program(_, _, _) { not has_faulted() }

  (place, head, logs) = find_newest_sector(edit chip, channels)
  proof handover.logs_agree(chip, place, logs)
  from = handover.follow_logs(place, logs)
  moved = handover.finish(edit chip, from, logs[from.sector]) else {
    // A shaky header may read as blank tomorrow, and nothing else says what the settings are.
    proof header_may_be_repeated(chip)
    if not place.is_new() { write_header(edit chip, place.sector, place.header) }
    return (place, head)
  }

  // The logs aren't followed past a move in the last slot, so the meter may have left this one too.
  moved_head = Head.read(edit chip, moved.sector)
  if moved_head.header() != moved.header or logs[moved.sector].says_keep() {
    fail Damaged { sector: moved.sector }
  }

  (moved, moved_head)
}

// Reads each sector's head once, and returns the one whose header has the highest generation, along
// with all of their logs.
fn find_newest_sector(edit chip: Chip, channels: ChannelCount) -> (Place, Head, Logs) {
  proved require may_recover(chip, channels)

  claim chip.survey().is_after_reading((old chip).survey())
  claim if chip.is_faithful() { succeeds or fails Fault }
  claim if succeeds and chip.is_faithful() {
    may_be_found(chip.survey(), chip.promise.place, result.0)
      and chip.view(result.0.sector).may_read_as(result.1)
      and handover.are_read_from(result.2, chip.survey())
  }

  claim if succeeds { result.0.header.channels == channels }
  claim if succeeds and not result.0.is_new() { result.1.header() == result.0.header }
  claim every Flash.sector_count() returned sectors { Flash.read.calls.size <= sectors }
  claim (fails Fault) == has_faulted()

  sectors = chip.sector_count()
  var sector = sectors - 1
  var head = Head.read(edit chip, sector)
  var logs: Logs = [Log {}; max_sectors]
  logs[sector] = Log.of(head)
  for other in 0..sectors - 1 {
    invariant chip.survey().is_after_reading((old chip).survey())
    invariant sector < sectors and (sector == sectors - 1 or (head.header()?.generation else 0) > 0)
    invariant if chip.is_faithful() {
      sectors == chip.survey().sector_count
        and chip.view(sector).may_read_as(head)
        and is_no_newer(chip.view(sectors - 1), head)
        and every passed in 0..other { is_no_newer(chip.view(passed), head) }
    }

    invariant if chip.is_faithful() {
      logs[sectors - 1].is_reading_of(chip.view(sectors - 1).log)
        and every passed in 0..other { logs[passed].is_reading_of(chip.view(passed).log) }
    }

    other_head = Head.read(edit chip, other)
    logs[other] = Log.of(other_head)
    if generation_of(other_head) > generation_of(head) { (sector, head) = (other, other_head) }
  }

  proof newest_is_found(chip, sectors, sector, head)
  header = head.header() else {
    // The last sector of a new chip stays unused until another has a header. If it isn't, starting
    // from 0 could lose totals.
    if not head.is_unused() { fail Damaged { sector } }
    Header { generation: 0, channels, sectors }
  }

  if header.channels != channels or header.sectors != sectors {
    fail OtherLayout { channels: header.channels, sectors: header.sectors }
  }

  (Place { sector, header }, head, logs)
}

fn generation_of(head: Head) -> u32 { head.header()?.generation else 0 }

// Reads the last frame that was committed. Its record is firm, so one that isn't whole is damage,
// and falling back on an earlier frame would report too little.
fn read_totals(edit chip: Chip, place: Place, head: Head) -> Totals {
  proved require chip.keeps_promise(), not chip.is_faithful() or is_current(chip, place, head)

  claim chip.survey().is_after_reading((old chip).survey())
  claim if chip.is_faithful() { succeeds or fails Fault }
  claim if succeeds and chip.is_faithful() { chip.promise.allowed.has(result) and result.is_tidy() }
  claim if succeeds { result.channels == place.header.channels }
  claim Flash.read.calls.size <= if place.is_new() { 2 } else { 1 }
  claim (fails Fault) == has_faulted()

  proof last_frame_is_allowed(chip, place, head)
  channels = place.header.channels
  if place.is_new() {
    if has_lost_first_header(edit chip, Log.of(head), channels) { fail Damaged { sector: 0 } }
    return Totals { channels }
  }

  read_last_frame(edit chip, place.sector, head, channels)
    else fail Damaged { sector: place.sector }
}

// A move from sector 0 may erase the only other header. If sector 0's is then damaged, the chip
// looks new, and the first move would erase its totals. `log` is the last sector's.
fn has_lost_first_header(edit chip: Chip, log: Log, channels: ChannelCount) -> Bool {
  head = Head.read(edit chip, 0)
  if head.has_blank_header() { return false }
  if not log.has_begun() { return true }

  // Either a new chip's first erase was cut and scrambled the header, or the log is what a cut
  // erase left of an older one. Only in the second case has anything been counted.
  totals = read_last_frame(edit chip, 0, head, channels) else return false
  totals != Totals { channels }
}

// Returns none if the marks or the frame can't be the meter's.
fn read_last_frame(edit chip: Chip, sector: Sector, head: Head, channels: ChannelCount) -> Totals? {
  index = head.last(:committed)
  if not (index <= head.last(:reserved) < frame.count(channels)) { return none }
  Frame.read(edit chip, sector, index, channels).totals()
}
