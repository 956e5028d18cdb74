// How an open meter chooses where new totals go, and writes them there.
//
// A startup seals off the frame of any meter that's still open. So before a meter writes, it reads
// its sector's head to see that its frame is still the last.

part of shakymeter

// The ways to store totals: a tick in a channel's lane, an entry or a fresh frame.
type Step = tick(Size, Position) | entry(Entry, Amounts) | base(Kind)

// Whether the sector can take a call with any amounts. None needs more than one frame.
fn Meter.has_room(self) -> Bool { not @is_in_last_frame() or @may_close() }

fn Meter.is_in_last_frame(self) -> Bool { @tail.index + 1 == frame.count(@channels()) }

// Whether a closing record stands in for the frame that the sector no longer has. Without one,
// making room has to give up the last frame's entries, and eight channels can't spare those: only
// 144 readings would fit between erases, and 150 are promised.
fn Meter.may_close(self) -> Bool {
  @channels() == max_channels and @is_in_last_frame() and @usage.can_close(@channels())
}

// Chooses the frame's next entry if it has one, and otherwise a fresh frame of the `wanted` kind.
//
// Amounts that no entry can hold keep to the kind that's in use. Otherwise the next call might have
// to take a second frame to change it back.
fn step_without_tick(usage: Usage, before: Totals, after: Totals, wanted: Kind) -> Step {
  claim result is not :tick(_, _) and leads_to(result, usage, before, after)
  claim if every channel in 0..max_channels {
    0 <= after.values[channel] - before.values[channel] <= 65_535
  } {
    if usage.next_entry() is none { result == :base(wanted) } else { result is :entry(_, _) }
  }

  var amounts: Amounts = [0; max_channels]
  for channel in 0..max_channels {
    amounts[channel] =
      u16.of(after.values[channel] - before.values[channel]) else return :base(usage.kind)
  }

  if usage.next_entry() is some(entry) { :entry(entry, amounts) } else { :base(wanted) }
}

// Takes the flash and the meter to these totals, unless a newer meter has been opened.
fn Meter.store(edit self, totals: Totals, step: Step) fails Fault | MustReopen | WornOut {
  proved require not @must_reopen, leads_to(step, @usage, @totals, totals)
  proved require totals.channels == @channels()
  proved require every unused in @channels()..max_channels {
    totals.values[unused] == @totals.values[unused]
  }

  claim @must_reopen == fails and @channels() == (old self).channels()
  claim if succeeds { @totals == totals }
  claim if Flash.read failed _ or fails MustReopen {
    @totals == old @totals
  } else {
    @totals == totals
  }

  claim Flash.read.calls.size == 1
  claim before Flash.read(_, _, bytes) { bytes.size <= 64 }
  claim if succeeds { is_overtaken(tail: old @tail) returned false }
  claim (fails MustReopen) == (is_overtaken returned true)
  claim if fails MustReopen { Flash.program never called and Flash.erase never called }
  claim (fails Fault) == has_faulted()
  claim before Flash.program(_, _, _) { is_overtaken(tail: old @tail) returned false }
  claim before Flash.program(_, _, _) { not has_faulted() }
  claim before Flash.erase(_) { is_overtaken(tail: old @tail) returned false }
  claim before Flash.erase(sector) { sector != old @tail.place.sector and not has_faulted() }

  claim if step is :tick(_, _) {
    Flash.program.calls.size == if is_overtaken returned false { 1 } else { 0 }
      and Flash.erase never called
  }

  claim before Flash.program(_, _, bytes) {
    if step is :tick(_, _) { bytes.size == 1 and bytes[0].count_ones() == 7 }
  }

  spec takes_reading =
    step is :entry(_, _) or (step == :base(:entries) and (old @usage).next_entry() is none)

  claim if succeeds and Flash.erase called { @has_promised_room() }
  claim if takes_reading and (old self).room() > 0 {
    Flash.erase never called and (fails or @room() == (old self).room() - 1)
  }

  claim @has_made_room == old @has_made_room
  claim Flash.erase.calls.size <= 1
  claim if (old self).is_ready() { Flash.erase never called }
  claim if succeeds and step is :base(_) and not (old self).has_room() { @has_room() }

  claim if @chip.is_faithful() { (old @chip).is_faithful() and not fails MustReopen }
  claim if fails and @chip.is_faithful() {
    @chip.promise.allowed == Allowed { reported: old @totals, attempted: @totals }
      and @chip.slots_used() <= 1
  }

  claim if fails WornOut and @chip.is_faithful() { @chip.is_worn_out() }
  claim if succeeds and @chip.is_faithful() { @chip.goes_on_from(old @chip) }

  // This stays set unless the totals are confirmed.
  @must_reopen = true
  if is_overtaken(edit @chip, @tail) { fail MustReopen {} }
  @totals = totals
  spec either = Allowed { reported: old @totals, attempted: totals }
  proof may_allow(@chip, @tail, old @totals, either)
  @chip.allow(proof_only(either))
  proof frames_may_change(@chip)
  (sector, index) = (@tail.place.sector, @tail.index)
  match step {
    :tick(channel, position) => {
      frame.write_tick(edit @chip, sector, index, totals.channels, channel, position)
      prove @chip.keeps_promise()
      @usage.positions[channel] = position
      prove is_stored(@chip, @tail, totals, @usage)
    }
    :entry(entry, amounts) => {
      frame.write_entry(edit @chip, sector, index, totals.channels, entry, amounts)
      prove @chip.keeps_promise()
      @usage.entries = entry + 1
      prove is_stored(@chip, @tail, totals, @usage)
    }
    :base(_) if @has_made_room and @may_close() => {
      spec cells = frame.span(@chip.frames(sector).body, totals.channels, index)
      proof frame.usage_may_be_closed(cells, totals.channels, @usage)
      close_frame(edit @chip, @tail, totals)
      @usage.entries = frame.max_entries
      prove is_stored(@chip, @tail, totals, @usage)
    }
    :base(kind) => {
      @tail = write_base(edit @chip, @tail, Log {}, totals, kind)
      @usage = Usage { kind: frame.kind_at(@tail.index, kind) }

      // A move from the last frame ends in frame 0, which is never the last.
      prove if (old self).is_in_last_frame() { @tail.index == 0 and not @is_in_last_frame() }
      prove is_stored(@chip, @tail, totals, @usage)
    }
  }

  prove @chip.keeps_promise()
  prove is_stored(@chip, @tail, totals, @usage)
  proof may_allow(@chip, @tail, totals, Allowed.only(totals))
  @chip.allow(proof_only(Allowed.only(totals)))
  @must_reopen = false
}

// Whether a meter has been opened since the one that's at this frame. Every startup commits a later
// frame or moves out of the sector, and a meter that comes round to it again changes its header.
//
// The `reserved` and `opened` rows won't do, since a cut startup from before this meter's time may
// have left a shaky mark there. `committed` and `erasing` are only set once those are firm.
internal fn is_overtaken(edit chip: Chip, tail: Tail) -> Bool fails Fault {
  head = Head.read(edit chip, tail.place.sector)
  head.last(:committed) != tail.index
    or head.last(:erasing) > 0
    or head.header() != tail.place.header
}

// Writes the totals as the closing record of the meter's frame.
fn close_frame(edit chip: Chip, tail: Tail, totals: Totals) fails Fault {
  proved require tail.index < frame.count(totals.channels), chip.keeps_promise()
  proved require if chip.is_faithful() {
    is_last(chip, tail, chip.promise.allowed.reported)
      and frame.is_next_closing(
        chip.frames(tail.place.sector),
        tail.index,
        totals,
        chip.promise.allowed,
      )
  }

  claim chip.carries_on_from(old chip)
  claim if succeeds and chip.is_faithful() {
    is_stored(chip, tail, totals, Usage { kind: :entries, entries: frame.max_entries })
      and chip.goes_on_from(old chip)
  }

  proof frames_may_change(chip)
  frame.close(edit chip, tail.place.sector, tail.index, totals)
}

// Writes the totals as a fresh frame after `last`, which is in the next sector if need be. There
// it's a frame of ticks, whatever the kind.
fn write_base(edit chip: Chip, last: Tail, log: Log, totals: Totals, kind: Kind) -> Tail
    fails Fault | WornOut {
  proved require handover.may_start(chip, last.place, log, totals)
  proved require if chip.is_faithful() {
    last.index >= chip.frames(last.place.sector).reserved.firm()
  }

  claim chip.carries_on_from(old chip)
  claim if fails WornOut and chip.is_faithful() { chip.is_worn_out() }
  claim if succeeds {
    result.index < frame.count(totals.channels) and not result.place.is_new()
  }

  claim if succeeds {
    result.index == if Flash.erase called { 0 } else { last.index + 1 }
  }

  claim if not last.place.is_new()
      and not log.has_begun()
      and last.index + 1 < frame.count(totals.channels) {
    Flash.erase never called
  }

  claim Flash.erase.calls.size <= 1
  claim if succeeds {
    frame.append(totals: totals) returned _ or handover.start(totals: totals) returned _
  }

  claim (fails Fault) == has_faulted()
  claim before Flash.program(_, _, _) { not has_faulted() }
  claim before Flash.erase(sector) { sector != last.place.sector and not has_faulted() }
  claim if succeeds and chip.is_faithful() {
    is_last(chip, result, totals)
      and frame.is_fresh(
        chip.frames(result.place.sector),
        result.index,
        totals,
        frame.kind_at(result.index, kind),
      )
  }

  claim if succeeds and chip.is_faithful() {
    chip.goes_on_from(old chip)
      and (result.place != last.place or chip.last_frame() > (old chip).last_frame())
  }

  proof if chip.is_faithful() { unfold is_kept(chip.survey(), chip.promise) }
  index = last.index + 1
  if last.place.is_new() or log.has_begun() or index >= frame.count(totals.channels) {
    return Tail { place: handover.start(edit chip, last.place, log, totals), index: 0 }
  }

  proof frames_may_change(chip)
  frame.append(edit chip, last.place.sector, index, totals, kind)
  Tail { place: last.place, index }
}
