// How an open meter chooses where new totals go, and writes them there.
//
// A startup seals off the frame of any meter that's still open. So before a meter writes, it reads
// its sector's head to see that its frame is still the last.
//
// The helpers that are marked `inline` are so only for speed.

part of shakymeter

// What a call writes to store its totals.
type Step =
  | tick(Size, Position)  // One cell, which moves a channel's lane on to this position.
  | entry(Entry, Amounts)  // The amounts, in the frame's next entry.
  | fresh_frame(Kind)  // The totals, as the record of the sector's next frame.
  | closing_record  // The totals, in the last bytes of the sector's last frame.
  | move  // The totals, as frame 0 of the next sector. This is the only step that erases.

// Whether the sector can take a call with any amounts. None needs more than one frame.
fn Meter.has_room(self) -> Bool { not @is_in_last_frame() or @may_close() }

fn Meter.is_in_last_frame(self) -> Bool { @tail.index + 1 == frame.count(@channels()) }

// Whether a closing record stands in for the frame that the sector no longer has. Without one,
// making room has to give up the last frame's entries, and eight channels can't spare those: only
// 144 readings would fit between erases, and 150 are promised.
fn Meter.may_close(self) -> Bool {
  @channels() == max_channels and @is_in_last_frame() and @usage.can_close(@channels())
}

// Chooses the frame's next entry if it has one, and otherwise a record. A fresh frame is of the
// `wanted` kind.
//
// Amounts that no entry can hold keep to the kind that's in use. Otherwise the next call might have
// to take a second frame to change it back.
inline fn Meter.step_without_tick(self, totals: Totals, wanted: Kind) -> Step {
  claim result is not :tick(_, _) and @may_take(result, totals)
  claim if every channel in 0..max_channels {
    0 <= totals.values[channel] - @totals.values[channel] <= 65_535
  } {
    if @usage.next_entry() is none {
      result == @record_step(wanted)
    } else {
      result is :entry(_, _)
    }
  }

  var amounts: Amounts = [0; max_channels]
  for channel in 0..max_channels {
    amounts[channel] =
      u16.of(totals.values[channel] - @totals.values[channel]) else return @record_step(@usage.kind)
  }

  if @usage.next_entry() is some(entry) { :entry(entry, amounts) } else { @record_step(wanted) }
}

// Chooses where a whole record of the totals goes.
fn Meter.record_step(self, kind: Kind) -> Step {
  if not @is_in_last_frame() { return :fresh_frame(kind) }
  if @has_made_room and @may_close() { :closing_record } else { :move }
}

// Takes the flash and the meter to these totals, unless a newer meter has been opened.
fn Meter.store(edit self, totals: Totals, step: Step) fails Fault | MustReopen | WornOut {
  proved require not @must_reopen, @may_take(step, totals)
  proved require totals.channels == @channels()
  proved require every unused in @channels()..max_channels {
    totals.values[unused] == @totals.values[unused]
  }

  spec takes_reading =
    step is :entry(_, _) or (step == :fresh_frame(:entries) and (old @usage).next_entry() is none)

  claim Flash.read.calls.size == 1
  claim @totals == totals or (fails and @totals == old @totals)
  claim @totals == if fails MustReopen or Flash.read failed _ { old @totals } else { totals }
  claim @has_made_room == old @has_made_room
  claim if step is :tick(_, _) { has_only_ticked() }
  claim before Flash.program(_, _, bytes) {
    if step is :tick(_, _) { clears_one_cell(bytes) }
  }

  claim if step == :move { fails or @has_room() } else { Flash.erase never called }
  claim if takes_reading and succeeds { @readings_left() == (old self).readings_left() - 1 }

  // This stays set unless the totals are confirmed.
  @must_reopen = true
  if is_overtaken(edit @chip, @tail) { fail MustReopen {} }
  @totals = totals
  spec either = Allowed { reported: old @totals, attempted: totals }
  proof may_allow(@chip, @tail, old @totals, either)
  @chip.allow(proof_only(either))
  proof frames_may_change(@chip)
  (sector, index) = (@tail.place.sector, @tail.index)
  match step {
    :tick(channel, position) => {
      frame.write_tick(edit @chip, sector, index, totals.channels, channel, position)
      prove @chip.keeps_promise()
      @usage.positions[channel] = position
      prove is_stored(@chip, @tail, totals, @usage)
    }
    :entry(entry, amounts) => {
      frame.write_entry(edit @chip, sector, index, totals.channels, entry, amounts)
      prove @chip.keeps_promise()
      @usage.entries = entry + 1
      prove is_stored(@chip, @tail, totals, @usage)
    }
    :fresh_frame(kind) => {
      @tail = append_frame(edit @chip, @tail, totals, kind)
      @usage = Usage { kind }
      prove is_stored(@chip, @tail, totals, @usage)
    }
    :closing_record => {
      spec cells = frame.span(@chip.frames(sector).body, totals.channels, index)
      proof frame.usage_may_be_closed(cells, totals.channels, @usage)
      close_frame(edit @chip, @tail, totals)
      @usage.is_closed = true
      prove is_stored(@chip, @tail, totals, @usage)
    }
    :move => {
      // The log needn't be read, since a startup never stays in a sector whose log shows a move.
      // It may have missed a shaky `opened` in the first slot, but this move sets that mark again.
      @tail = move_on(edit @chip, @tail.place, Log {}, totals)
      @usage = Usage { kind: :ticks }
      prove is_stored(@chip, @tail, totals, @usage)
    }
  }

  prove @chip.keeps_promise()
  prove is_stored(@chip, @tail, totals, @usage)
  proof may_allow(@chip, @tail, totals, Allowed.only(totals))
  @chip.allow(proof_only(Allowed.only(totals)))
  @must_reopen = false
}

// Whether a meter has been opened since the one that's at this frame. Every startup commits a later
// frame or moves out of the sector, and a meter that comes round to it again changes its header.
//
// The `reserved` and `opened` rows won't do, since a cut startup from before this meter's time may
// have left a shaky mark there. `committed` and `erasing` are only set once those are firm.
internal fn is_overtaken(edit chip: Chip, tail: Tail) -> Bool fails Fault {
  head = Head.read(edit chip, tail.place.sector)
  head.last(:committed) != tail.index
    or head.last(:erasing) > 0
    or head.header() != tail.place.header
}

// Writes the totals as the closing record of the meter's frame.
fn close_frame(edit chip: Chip, tail: Tail, totals: Totals) fails Fault {
  proved require tail.index < frame.count(totals.channels), chip.keeps_promise()
  proved require if chip.is_faithful() {
    is_last(chip, tail, chip.promise.allowed.reported)
      and frame.is_next_closing(
        chip.frames(tail.place.sector),
        tail.index,
        totals,
        chip.promise.allowed,
      )
  }

  claim chip.carries_on_from(old chip)
  claim if succeeds and chip.is_faithful() {
    is_stored(chip, tail, totals, Usage { kind: :entries, is_closed: true })
      and chip.goes_on_from(old chip)
  }

  proof frames_may_change(chip)
  frame.close(edit chip, tail.place.sector, tail.index, totals)
}

// Writes the totals as a fresh frame after `last`, in the same sector.
inline fn append_frame(edit chip: Chip, last: Tail, totals: Totals, kind: Kind) -> Tail
    fails Fault {
  proved require not last.place.is_new(), last.index + 1 < frame.count(totals.channels)
  proved require handover.may_start(chip, last.place, Log {}, totals)
  proved require if chip.is_faithful() {
    last.index >= chip.frames(last.place.sector).reserved.firm()
  }

  claim chip.carries_on_from(old chip)
  claim if succeeds { result == Tail { ..last, index: last.index + 1 } }
  claim if succeeds and chip.is_faithful() { has_begun_frame(chip, old chip, result, totals, kind) }

  proof if chip.is_faithful() { unfold is_kept(chip.survey(), chip.promise) }
  proof frames_may_change(chip)
  index = last.index + 1
  frame.append(edit chip, last.place.sector, index, totals, kind)
  Tail { ..last, index }
}

// Erases the next sector, and writes the totals as its frame 0. That's always a frame of ticks,
// since version 1 (README.md) has to be able to finish a move.
inline fn move_on(edit chip: Chip, from: Place, log: Log, totals: Totals) -> Tail
    fails Fault | WornOut {
  proved require handover.may_start(chip, from, log, totals)

  claim chip.carries_on_from(old chip)
  claim if fails WornOut and chip.is_faithful() { chip.is_worn_out() }
  claim if succeeds { result.index == 0 and not result.place.is_new() }
  claim if succeeds and chip.is_faithful() {
    has_begun_frame(chip, old chip, result, totals, :ticks)
  }

  proof if chip.is_faithful() { unfold is_kept(chip.survey(), chip.promise) }
  Tail { place: handover.start(edit chip, from, log, totals), index: 0 }
}
