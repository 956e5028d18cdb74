// What a closing record stands for, and what writing one means in a view.

part of frame

spec fn has_closing_record(bytes: [u8], totals: Totals) -> Bool {
  bytes.size == frame_size(totals.channels)
    and has_base(bytes[closing_offset(totals.channels)..], totals, :entries)
}

// Whether the bytes are a closed frame, whose closing record has these totals.
spec fn shows_closing(bytes: [u8], totals: Totals) -> Bool {
  opaque

  claim if result {
    has_checksum(bytes, totals.channels, :entries)
      and count_of(marks_in(bytes, totals.channels)) > max_entries
  }

  is_whole(bytes, totals.channels, :entries)
    and marks_in(bytes, totals.channels) >> closing_mark == 1
    and totals.is_tidy()
    and has_closing_record(bytes, totals)
}

// Whether the bytes are a frame of entries that stop short of a blank closing record.
pub spec fn is_closable(bytes: [u8], channels: ChannelCount) -> Bool {
  opaque

  used = count_of(marks_in(bytes, channels))
  has_checksum(bytes, channels, :entries)
    and used < max_entries
    and entry_offset(channels, used) <= closing_offset(channels)
    and every at in closing_offset(channels)..bytes.size { bytes[at] == 0xff }
}

// Whether a closing record of these totals takes a sealed frame from the reported ones to them.
pub spec fn is_next_closing(
  frames: FrameCells,
  index: Int,
  totals: Totals,
  allowed: Allowed,
) -> Bool {
  allowed.reported.channels == totals.channels
    and allowed.attempted == totals
    and totals.is_tidy()
    and is_sealed(frames, index, allowed.reported)
    and is_closable(span(frames.body, totals.channels, index).low, totals.channels)
}

// Whether the frame has the reported totals, and an unmarked closing record of the attempted ones.
spec fn awaits_closing_mark(bytes: [u8], allowed: Allowed) -> Bool {
  opaque

  allowed.attempted.channels == allowed.reported.channels
    and allowed.attempted.is_tidy()
    and shows_entries(bytes, allowed.reported)
    and has_closing_record(bytes, allowed.attempted)
}

pub proof fn usage_may_be_closed(frame: Span, channels: ChannelCount, usage: Usage) {
  claim if has_usage(frame, channels, usage) and usage.can_close(channels) {
    is_closable(frame.low, channels)
  }
}

proof fn same_base(copied: [u8], record: [u8], totals: Totals) {
  require copied.size == record.size == record_size(totals.channels),
    has_base(record, totals, :entries)
  require every at in 0..record.size { copied[at] == record[at] }
  claim has_base(copied, totals, :entries)
}

proof fn closing_on_blank(
  now: Span,
  was: Span,
  record: [u8],
  allowed: Allowed,
  has_finished: Bool,
) {
  spec channels = allowed.reported.channels

  require allowed.attempted.channels == channels, allowed.attempted.is_tidy()
  require record.size == record_size(channels), has_base(record, allowed.attempted, :entries)
  require was.low == was.high, shows(was.low, allowed.reported), is_closable(was.low, channels)
  require now.is_after_program(was, closing_offset(channels), record, has_finished)

  claim always_shows(now, allowed)
  claim if has_finished {
    is_firm_at(now, allowed.reported) and awaits_closing_mark(now.low, allowed)
  }

  used = count_of(marks_in(was.low, channels))
  prove every read: List<u8> {
    not now.allows(read) or shows_entries(read, allowed.reported)
  } by {
    if now.allows(read) {
      start_reads_as_before(now, was.low, closing_offset(channels), record, has_finished, read)
      unmarked_entry_is_ignored(read, was.low, allowed.reported, used)
    }
  }

  if has_finished {
    unmarked_entry_is_ignored(now.low, was.low, allowed.reported, used)
    same_base(now.low[closing_offset(channels)..], record, allowed.attempted)
  }
}

proof fn closing_record_is_seen(
  model: Model,
  sector: Sector,
  index: Index,
  totals: Totals,
  record: [u8],
  allowed: Allowed,
  has_finished: Bool,
) {
  spec channels = totals.channels

  require index < count(channels), record.size == record_size(channels)
  require has_base(record, totals, :entries)

  spec offset = frame_offset(channels, index) + closing_offset(channels)
  spec survey = Survey.of(model.after_program(sector, offset, record, has_finished))
  spec before = Survey.of(model).views[sector].frames
  spec after = survey.views[sector].frames
  spec now = span(after.body, channels, index)
  spec is_next = is_next_closing(before, index, totals, allowed)

  claim survey == Survey.of(model).with_frames(sector, after)
  claim is_only_change(after.body, before.body, channels, index)
  claim if is_next { gives(after, channels, allowed) }
  claim if is_next and has_finished {
    is_sealed(after, index, allowed.reported) and awaits_closing_mark(now.low, allowed)
  }

  write_is_seen(model, sector, channels, index, closing_offset(channels), record, has_finished)
  if is_next {
    was = span(before.body, channels, index)
    prove was.low == was.high and shows(was.low, allowed.reported)
    closing_on_blank(now, was, record, allowed, has_finished)
    prove is_orderly(after, channels)
  }
}

proof fn marked_closing_counts(now: [u8], was: [u8], allowed: Allowed) {
  spec channels = allowed.reported.channels

  require awaits_closing_mark(was, allowed)
  require view.is_cleared(now, was, record_size(channels) + closing_mark / 8, [
    ~(u8(1) << (closing_mark % 8)),
  ])

  claim shows_closing(now, allowed.attempted)

  mark_in_row(now, was, channels, closing_mark)
}

proof fn closing_mark_is_seen(
  model: Model,
  sector: Sector,
  index: Index,
  channels: ChannelCount,
  allowed: Allowed,
  has_finished: Bool,
) {
  require index < count(channels)

  spec cell = (frame_offset(channels, index) + record_size(channels)) * 8 + closing_mark
  spec cleared = [~(u8(1) << (cell % 8))]
  spec survey = Survey.of(model.after_program(sector, cell / 8, cleared, has_finished))
  spec before = Survey.of(model).views[sector].frames
  spec after = survey.views[sector].frames
  spec was = span(before.body, channels, index)
  spec now = span(after.body, channels, index)
  spec is_due = allowed.has_channels(channels)
    and is_sealed(before, index, allowed.reported)
    and awaits_closing_mark(was.low, allowed)

  claim survey == Survey.of(model).with_frames(sector, after)
  claim is_only_change(after.body, before.body, channels, index)
  claim if is_due { gives(after, channels, allowed) }
  claim if is_due and has_finished {
    is_sealed(after, index, allowed.attempted) and has_checksum(now.low, channels, :entries)
  }

  at = record_size(channels) + closing_mark / 8
  prove cell / 8 == frame_offset(channels, index) + at and cell % 8 == closing_mark % 8
  write_is_seen(model, sector, channels, index, at, cleared, has_finished)
  if is_due {
    prove was.low == was.high and shows(was.low, allowed.reported)
    marked_closing_counts(now.low, was.low, allowed)
    prove every read: List<u8> { not now.allows(read) or read == now.low or read == was.low } by {
      if now.allows(read) {
        one_cell_reads_two_ways(now, was.low, at, closing_mark % 8, has_finished, read)
      }
    }

    // Those two reads give the attempted totals and the reported ones.
    prove always_shows(now, allowed)
    prove is_orderly(after, channels)
  }
}
