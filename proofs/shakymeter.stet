// Why a startup finds allowed totals, and why those that it reports stay the only ones.

part of shakymeter

// Whether every startup ends up at this frame, and no move from its sector has begun for certain.
spec fn is_last(chip: Chip, tail: Tail, totals: Totals) -> Bool {
  here = chip.view(tail.place.sector)
  chip.promise.place == tail.place
    and not tail.place.is_new()
    and totals.channels == tail.place.header.channels
    and here.log.opened.firm() == 0
    and is_settled(here, tail.place)
    and frame.is_sealed(here.frames, tail.index, totals)
}

// Whether that frame has also been used just this far.
spec fn is_stored(chip: Chip, tail: Tail, totals: Totals, usage: Usage) -> Bool {
  cells = frame.span(chip.frames(tail.place.sector).body, totals.channels, tail.index)
  not chip.is_faithful()
    or (is_last(chip, tail, totals) and frame.has_usage(cells, totals.channels, usage))
}

// Whether the flash firmly has what an open meter has in memory.
spec fn is_live(chip: Chip, tail: Tail, totals: Totals, usage: Usage) -> Bool {
  cells = frame.span(chip.frames(tail.place.sector).body, totals.channels, tail.index)
  is_last(chip, tail, totals)
    and chip.promise.allowed == Allowed.only(totals)
    and chip.slots_used() == 0
    and frame.has_usage(cells, totals.channels, usage)
}

// Whether the meter has gone on to this frame, which has nothing but its record yet.
spec fn has_begun_frame(chip: Chip, before: Chip, tail: Tail, totals: Totals, kind: Kind) -> Bool {
  is_last(chip, tail, totals)
    and frame.is_fresh(chip.frames(tail.place.sector), tail.index, totals, kind)
    and chip.goes_on_from(before)
    and (tail.place != before.promise.place or chip.last_frame() > before.last_frame())
}

// Whether the step fits where the meter is, and takes it to these totals.
spec fn Meter.may_take(self, step: Step, totals: Totals) -> Bool {
  match step {
    :tick(channel, position) => @usage.kind == :ticks
      and channel < @channels()
      and position > @usage.positions[channel]
      and frame.is_raised(totals, @totals, channel, position - @usage.positions[channel])
    :entry(entry, amounts) => @usage.next_entry() == entry and every channel in 0..max_channels {
      totals.values[channel] == @totals.values[channel] + amounts[channel]
    }
    :fresh_frame(_) => not @is_in_last_frame()
    :closing_record => @has_made_room and @may_close()
    :move => @is_in_last_frame() and not @is_ready()
  }
}

// Whether the call has made just one write, or none if it stopped at its read.
spec fn has_only_ticked() -> Bool {
  Flash.program.calls.size == if is_overtaken returned false { 1 } else { 0 }
    and Flash.erase never called
}

spec fn clears_one_cell(bytes: [u8]) -> Bool { bytes.size == 1 and bytes[0].count_ones() == 7 }

spec fn has_grown_by(after: Totals, before: Totals, amounts: [Int]) -> Bool {
  after.channels == before.channels and every channel in 0..max_channels {
    after.values[channel] == before.values[channel] + (amounts.get(channel) else 0)
  }
}

// How many more small readings the sector can take. A frame holds one more than its entries, since
// its record has the reading that began it.
spec fn Meter.readings_left(self) -> Int {
  frames = frame.count(@channels()) - 1 - @tail.index
  entries = if @usage.next_entry() is some(next) { frame.max_entries - next } else { 0 }
  frames * (frame.max_entries + 1) + entries
}

// How many of those making room may leave unused: the last frame's entries, or with eight channels
// only the last two.
spec fn Meter.readings_given_up(self) -> Int {
  if @channels() == 8 { 2 } else { frame.max_entries }
}

// What making room leaves, and what keeps the next call from erasing.
internal spec fn Meter.is_ready(self) -> Bool { @has_made_room and @has_room() }

// Whether as many readings as README.md promises fit before the next erase, however often room is
// made.
spec fn Meter.fits_promised_readings(self) -> Bool {
  @readings_left() - @readings_given_up()
    >= if @channels() == 1 { 600 } else if @channels() <= 3 { 400 } else { 150 }
}

spec fn may_recover(chip: Chip, channels: ChannelCount) -> Bool {
  chip.keeps_promise()
    and (not chip.is_faithful() or chip.promise.place.header.channels == channels)
}

// Whether every startup finds this place, and a read of its head may give this.
spec fn is_current(chip: Chip, place: Place, head: Head) -> Bool {
  here = chip.view(place.sector)
  chip.promise.place == place and is_settled(here, place) and here.may_read_as(head)
}

// A sector that a search has passed had no firm header above that of its best head so far.
spec fn is_no_newer(view: View, head: Head) -> Bool {
  not view.header.is_firm()
    or (view.header.written()?.generation else 0) <= (head.header()?.generation else 0)
}

proof fn newest_is_found(chip: Chip, sectors: Int, sector: Sector, head: Head) {
  spec place = chip.promise.place
  spec header = head.header() else Header { ..place.header, generation: 0 }

  require chip.keeps_promise()
  require if chip.is_faithful() {
    sector < sectors == chip.survey().sector_count
      and chip.view(sector).may_read_as(head)
      and (sector == sectors - 1 or (head.header()?.generation else 0) > 0)
      and every other in 0..min(sectors, max_sectors) { is_no_newer(chip.view(other), head) }
  }

  claim if chip.is_faithful() {
    header.channels == place.header.channels
      and header.sectors == place.header.sectors == sectors
      and (head.header() is not none or head.is_unused())
      and may_be_found(chip.survey(), place, Place { sector, header })
  }

  if chip.is_faithful() {
    prove sectors == place.header.sectors
    prove is_no_newer(chip.view(place.sector), head)
    prove is_no_newer(chip.view(preceding(place).sector), head)
    prove sector == place.sector or sector == preceding(place).sector
  }
}

// With no decay, the logs only bear out the headers.
proof fn logs_agree(chip: Chip, found: Place, logs: Logs) {
  require chip.keeps_promise()
  require if chip.is_faithful() {
    may_be_found(chip.survey(), chip.promise.place, found)
      and handover.are_read_from(logs, chip.survey())
  }

  claim if chip.is_faithful() {
    not is_overruled(found, logs)
      and handover.agree_with(logs, found)
      and logs[found.sector].may_be_read_from(chip.view(found.sector).log)
  }
}

proof fn header_may_be_repeated(chip: Chip) {
  spec place = chip.promise.place
  spec torn = chip.survey().with_header(place.sector, place.header, false)
  spec done = chip.survey().with_header(place.sector, place.header, true)

  require chip.keeps_promise()

  claim if chip.is_faithful() and place.is_new() { is_settled(chip.view(place.sector), place) }
  claim if chip.is_faithful() and not place.is_new() {
    is_kept(torn, chip.promise)
      and is_kept(done, chip.promise)
      and is_settled(done.views[place.sector], place)
  }

  claim if chip.is_faithful() { chip.promise.allowed.has_channels(place.header.channels) }
}

proof fn last_frame_is_allowed(chip: Chip, place: Place, head: Head) {
  spec channels = place.header.channels
  spec index = head.last(:committed)
  spec cells = frame.span(chip.frames(place.sector).body, channels, index)

  require chip.keeps_promise(), not chip.is_faithful() or is_current(chip, place, head)

  claim if chip.is_faithful() { chip.promise.allowed.has_channels(channels) }
  claim if chip.is_faithful() and place.is_new() { chip.promise.allowed.has(Totals { channels }) }
  claim if chip.is_faithful() and not place.is_new() {
    index <= head.last(:reserved) < frame.count(channels)
      and frame.always_shows(cells, chip.promise.allowed)
  }

  unfold is_kept(chip.survey(), chip.promise)
}

// Until a move has begun for certain, no other sector has these totals, so the frames may change.
proof fn frames_may_change(chip: Chip) {
  spec place = chip.promise.place
  spec channels = place.header.channels
  spec here = chip.view(place.sector)

  require chip.keeps_promise()
  require if chip.is_faithful() {
    not place.is_new() and is_settled(here, place) and here.log.opened.firm() == 0
  }

  claim if chip.is_faithful() {
    frame.gives(here.frames, channels, chip.promise.allowed)
      and chip.promise.allowed.has_channels(channels)
      and here.log.is_orderly()
  }

  claim every frames: FrameCells {
    if chip.is_faithful() and frame.gives(frames, channels, chip.promise.allowed) {
      is_kept(chip.survey().with_frames(place.sector, frames), chip.promise)
    }
  }
}

// Once totals are sealed, a startup can find no others, so any choice that has them will do.
proof fn may_allow(chip: Chip, tail: Tail, totals: Totals, allowed: Allowed) {
  require chip.keeps_promise(), allowed.has(totals), allowed.has_channels(totals.channels)
  require if chip.is_faithful() { is_last(chip, tail, totals) }
  claim if chip.is_faithful() {
    is_kept(chip.survey(), Promise { ..chip.promise, allowed })
      and totals.is_tidy()
      and chip.slots_used() == 0
      and Log {}.may_be_read_from(chip.view(tail.place.sector).log)
      and chip.frames(tail.place.sector).reserved.firm() == tail.index
  }

  if chip.is_faithful() {
    frame.sealed_frame_gives(chip.frames(tail.place.sector), tail.index, totals, allowed)
  }
}
