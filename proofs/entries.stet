// What a frame of entries stands for, and what writing one of them means in a view.

part of frame

spec fn marks_in(bytes: [u8], channels: ChannelCount) -> u32 {
  if bytes.size == frame_size(channels) { ~bytes.load_le32(record_size(channels)) } else { 0 }
}

// How many entries the marks say there are.
spec fn count_of(marks: u32) -> Int { (marks.bit_width() + 2) / marks_for_entry }

spec fn entry_in(bytes: [u8], channels: ChannelCount, entry: Int) -> [u8] {
  opaque

  claim result.size == 0 or result.size == entry_size(channels)

  if bytes.size != frame_size(channels) or not (0 <= entry < max_entries) { return [] }
  bytes[entry_offset(channels, entry)..entry_offset(channels, entry + 1)]
}

spec fn amount_in(entry: [u8], channel: Int) -> Int {
  claim 0 <= result <= 0xffff

  if 0 <= channel and 2 * channel + 2 <= entry.size {
    Int(~entry.load_le16(2 * channel))
  } else {
    0
  }
}

spec fn holds_amounts(entry: [u8], channels: ChannelCount, amounts: Amounts) -> Bool {
  entry.size == entry_size(channels)
    and every channel in 0..channels { amount_in(entry, channel) == amounts[channel] }
}

// What the first `used` entries add to a channel.
spec fn added(bytes: [u8], channels: ChannelCount, channel: Int, used: Int) -> Int {
  claim result >= 0

  if used <= 0 { return 0 }
  added(bytes, channels, channel, used - 1)
    + amount_in(entry_in(bytes, channels, used - 1), channel)
}

spec fn is_marked(bytes: [u8], channels: ChannelCount, entry: Int) -> Bool {
  0 <= entry < max_entries
    and has_bit(marks_in(bytes, channels), mark_for(entry, entry_in(bytes, channels, entry)))
}

// Whether the bytes are a frame whose record and marked entries add up to these totals.
spec fn shows_entries(bytes: [u8], totals: Totals) -> Bool {
  opaque

  claim if result {
    has_checksum(bytes, totals.channels, :entries) and totals.is_tidy()
  }

  claim if result { bytes.size == frame_size(totals.channels) }

  channels = totals.channels
  used = count_of(marks_in(bytes, channels))
  bytes.size == frame_size(channels)
    and has_checksum(bytes, channels, :entries)
    and totals.is_tidy()
    and used <= max_entries
    and (every entry in 0..used { is_marked(bytes, channels, entry) })
    and every channel in 0..channels {
      bytes.load_le64(8 * channel) + added(bytes, channels, channel, used) == totals.values[channel]
    }
}

spec fn is_blank_from(bytes: [u8], channels: ChannelCount, entry: EntryCount) -> Bool {
  every at in entry_offset(channels, entry)..bytes.size { bytes[at] == 0xff }
}

// Whether this many entries are marked, and the rest are blank.
spec fn has_entries(bytes: [u8], channels: ChannelCount, used: EntryCount) -> Bool {
  opaque

  claim if result { count_of(marks_in(bytes, channels)) == used }

  count_of(marks_in(bytes, channels)) == used and is_blank_from(bytes, channels, used)
}

spec fn is_raised_by(after: Totals, before: Totals, amounts: Amounts) -> Bool {
  after.channels == before.channels and after.is_tidy() and every channel in 0..before.channels {
    after.values[channel] == before.values[channel] + amounts[channel]
  }
}

// Whether this entry takes a sealed frame from the reported totals to the attempted ones.
pub spec fn is_next_entry(
  frames: FrameCells,
  index: Int,
  channels: ChannelCount,
  entry: Entry,
  amounts: Amounts,
  allowed: Allowed,
) -> Bool {
  allowed.reported.channels == channels
    and is_sealed(frames, index, allowed.reported)
    and has_usage(span(frames.body, channels, index), channels, Usage {
      kind: :entries,
      entries: entry,
    })
    and is_raised_by(allowed.attempted, allowed.reported, amounts)
}

// Whether the frame has the reported totals, and these bytes are in its first unmarked entry.
spec fn awaits_mark(frame: [u8], reported: Totals, entry: Entry, bytes: [u8]) -> Bool {
  opaque

  channels = reported.channels
  shows_entries(frame, reported)
    and count_of(marks_in(frame, channels)) == entry
    and entry_in(frame, channels, entry) == bytes
    and is_blank_from(frame, channels, entry + 1)
}

proof fn same_entries_add_same(now: [u8], was: [u8], channels: ChannelCount, used: EntryCount) {
  require now.size == was.size == frame_size(channels)
  require every at in entry_offset(channels, 0)..entry_offset(channels, used) { now[at] == was[at] }
  claim every entry in 0..used {
    entry_in(now, channels, entry) == entry_in(was, channels, entry)
  }

  claim every channel in 0..channels {
    added(now, channels, channel, used) == added(was, channels, channel, used)
  }

  if used > 0 { same_entries_add_same(now, was, channels, used - 1) }
}

proof fn same_record(now: [u8], was: [u8], channels: ChannelCount) {
  require now.size == was.size == frame_size(channels), has_checksum(was, channels, :entries)
  require every at in 0..record_size(channels) { now[at] == was[at] }
  claim has_checksum(now, channels, :entries)
  claim every channel in 0..channels { now.load_le64(8 * channel) == was.load_le64(8 * channel) }
}

// Whatever an entry's cells hold, it counts for nothing until it's marked.
proof fn unmarked_entry_is_ignored(now: [u8], was: [u8], totals: Totals, entry: Entry) {
  spec channels = totals.channels

  require shows_entries(was, totals), count_of(marks_in(was, channels)) == entry
  require now.size == was.size, every at in 0..entry_offset(channels, entry) { now[at] == was[at] }

  claim shows_entries(now, totals) and count_of(marks_in(now, channels)) == entry

  same_entries_add_same(now, was, channels, entry)
}

proof fn start_reads_as_before(
  now: Span,
  was: [u8],
  end: Int,
  bytes: [u8],
  has_finished: Bool,
  read: [u8],
) {
  require 0 <= end <= was.size, now.allows(read)
  require now.is_after_program(Span { low: was, high: was }, end, bytes, has_finished)
  claim read.size == was.size and every at in 0..end { read[at] == was[at] }
}

proof fn amounts_on_blank(
  now: Span,
  was: Span,
  entry: Entry,
  bytes: [u8],
  allowed: Allowed,
  has_finished: Bool,
) {
  spec channels = allowed.reported.channels

  require bytes.size == entry_size(channels), was.low == was.high
  require shows_entries(was.low, allowed.reported), has_entries(was.low, channels, entry)
  require now.is_after_program(was, entry_offset(channels, entry), bytes, has_finished)

  claim always_shows(now, allowed)
  claim if has_finished {
    is_firm_at(now, allowed.reported) and awaits_mark(now.low, allowed.reported, entry, bytes)
  }

  prove every read: List<u8> {
    not now.allows(read) or shows_entries(read, allowed.reported)
  } by {
    if now.allows(read) {
      start_reads_as_before(now, was.low, entry_offset(channels, entry), bytes, has_finished, read)
      unmarked_entry_is_ignored(read, was.low, allowed.reported, entry)
    }
  }

  if has_finished {
    unmarked_entry_is_ignored(now.low, was.low, allowed.reported, entry)
  }
}

proof fn amounts_are_seen(
  model: Model,
  sector: Sector,
  index: Index,
  channels: ChannelCount,
  entry: Entry,
  amounts: Amounts,
  bytes: [u8],
  allowed: Allowed,
  has_finished: Bool,
) {
  require index < count(channels), bytes.size == entry_size(channels)

  spec offset = frame_offset(channels, index) + entry_offset(channels, entry)
  spec survey = Survey.of(model.after_program(sector, offset, bytes, has_finished))
  spec before = Survey.of(model).views[sector].frames
  spec after = survey.views[sector].frames
  spec now = span(after.body, channels, index)
  spec is_next = is_next_entry(before, index, channels, entry, amounts, allowed)

  claim survey == Survey.of(model).with_frames(sector, after)
  claim is_only_change(after.body, before.body, channels, index)
  claim if is_next { gives(after, channels, allowed) }
  claim if is_next and has_finished {
    is_sealed(after, index, allowed.reported)
      and awaits_mark(now.low, allowed.reported, entry, bytes)
  }

  write_is_seen(model, sector, channels, index, entry_offset(channels, entry), bytes, has_finished)
  if is_next {
    was = span(before.body, channels, index)
    prove was.low == was.high and shows_entries(was.low, allowed.reported)
    amounts_on_blank(now, was, entry, bytes, allowed, has_finished)
    prove is_orderly(after, channels)
  }
}

proof fn mark_in_row(now: [u8], was: [u8], channels: ChannelCount, mark: Int) {
  require was.size == frame_size(channels), 0 <= mark < 8 * marks_size
  require view.is_cleared(now, was, record_size(channels) + mark / 8, [~(u8(1) << (mark % 8))])
  claim marks_in(now, channels) == marks_in(was, channels) | (u32(1) << mark)

  at = record_size(channels)
  mask = ~(u32(1) << mark)
  prove every k in 0..4 { now[at + k] == was[at + k] & byte_of(mask, k) }
  prove now.load_le32(at) == was.load_le32(at) & mask
}

proof fn next_mark_is_last(marks: u32, entry: Entry, mark: Int) {
  require count_of(marks) == entry, marks_for_entry * entry <= mark < marks_for_entry * (entry + 1)

  spec marked = marks | (u32(1) << mark)

  claim count_of(marked) == entry + 1 and has_bit(marked, mark)
  claim every other in 0..32 { not has_bit(marks, other) or has_bit(marked, other) }
}

proof fn marked_entry_counts(
  now: [u8],
  was: [u8],
  entry: Entry,
  amounts: Amounts,
  bytes: [u8],
  allowed: Allowed,
) {
  spec channels = allowed.reported.channels

  require holds_amounts(bytes, channels, amounts), awaits_mark(was, allowed.reported, entry, bytes)
  require is_raised_by(allowed.attempted, allowed.reported, amounts)
  require view.is_cleared(now, was, record_size(channels) + mark_for(entry, bytes) / 8, [
    ~(u8(1) << (mark_for(entry, bytes) % 8)),
  ])

  claim shows_entries(now, allowed.attempted) and has_entries(now, channels, entry + 1)

  unfold awaits_mark(was, allowed.reported, entry, bytes)
  mark = mark_for(entry, bytes)
  mark_in_row(now, was, channels, mark)
  next_mark_is_last(marks_in(was, channels), entry, mark)
  same_record(now, was, channels)
  same_entries_add_same(now, was, channels, entry + 1)
}

proof fn mark_is_seen(
  model: Model,
  sector: Sector,
  index: Index,
  channels: ChannelCount,
  entry: Entry,
  amounts: Amounts,
  bytes: [u8],
  allowed: Allowed,
  has_finished: Bool,
) {
  require index < count(channels), holds_amounts(bytes, channels, amounts)

  spec mark = mark_for(entry, bytes)
  spec cell = (frame_offset(channels, index) + record_size(channels)) * 8 + mark
  spec cleared = [~(u8(1) << (cell % 8))]
  spec survey = Survey.of(model.after_program(sector, cell / 8, cleared, has_finished))
  spec before = Survey.of(model).views[sector].frames
  spec after = survey.views[sector].frames
  spec was = span(before.body, channels, index)
  spec now = span(after.body, channels, index)
  spec is_due = allowed.reported.channels == channels
    and is_sealed(before, index, allowed.reported)
    and awaits_mark(was.low, allowed.reported, entry, bytes)
    and is_raised_by(allowed.attempted, allowed.reported, amounts)

  claim survey == Survey.of(model).with_frames(sector, after)
  claim is_only_change(after.body, before.body, channels, index)
  claim if is_due { gives(after, channels, allowed) }
  claim if is_due and has_finished {
    is_sealed(after, index, allowed.attempted)
      and has_usage(now, channels, Usage { kind: :entries, entries: entry + 1 })
  }

  at = record_size(channels) + mark / 8
  prove cell / 8 == frame_offset(channels, index) + at and cell % 8 == mark % 8
  write_is_seen(model, sector, channels, index, at, cleared, has_finished)
  if is_due {
    prove was.low == was.high and shows(was.low, allowed.reported)
    marked_entry_counts(now.low, was.low, entry, amounts, bytes, allowed)
    prove every read: List<u8> { not now.allows(read) or read == now.low or read == was.low } by {
      if now.allows(read) {
        one_cell_reads_two_ways(now, was.low, at, mark % 8, has_finished, read)
      }
    }

    // Those two reads give the attempted totals and the reported ones.
    prove always_shows(now, allowed)
    prove is_orderly(after, channels)
  }
}
