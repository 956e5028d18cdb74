// What a frame's bytes stand for, and what reading and writing them means in a view.

part of frame

pub spec fn Frame.content(self) -> [u8] { @bytes[..frame_size(@channels)] }

// The cells of one frame.
pub spec fn span(body: Body, channels: ChannelCount, index: Int) -> Span {
  opaque

  if not (0 <= index < count(channels)) { return Span { low: [], high: [] } }
  start = index * frame_size(channels)
  end = start + frame_size(channels)
  Span { low: body.low[start..end], high: body.high[start..end] }
}

spec fn has_checksum(bytes: [u8], channels: ChannelCount) -> Bool {
  record_size(channels) <= bytes.size <= max_frame_size
    and bytes.load_le32(8 * channels) == crc.crc32c(0, bytes[..8 * channels])
}

// Whether the bytes begin with a record of some totals.
pub spec fn is_whole(bytes: [u8], channels: ChannelCount) -> Bool {
  has_checksum(bytes, channels)
    and every channel in 0..channels { bytes.load_le64(8 * channel) <= Int.max_value() }
}

// Whether they begin with the record of these totals.
pub spec fn has_base(bytes: [u8], totals: Totals) -> Bool {
  has_checksum(bytes, totals.channels) and every channel in 0..totals.channels {
    bytes.load_le64(8 * channel) == totals.values[channel]
  }
}

pub spec fn position_in(bytes: [u8], channels: ChannelCount, channel: Int) -> Int {
  opaque

  claim 0 <= result <= lane_cells

  if bytes.size != frame_size(channels) or not (0 <= channel < channels) { return 0 }
  lane = lane_offset(channels, channel)
  highest(~bytes.load_le64(lane), ~bytes.load_le64(lane + 8), ~bytes.load_le64(lane + 16))
}

spec fn highest(first: u64, second: u64, third: u64) -> Int {
  if third != 0 {
    128 + third.bit_width()
  } else if second != 0 {
    64 + second.bit_width()
  } else {
    first.bit_width()
  }
}

pub spec fn Totals.is_tidy(self) -> Bool {
  every channel in @channels..max_channels { @values[channel] == 0 }
}

// Whether the bytes are a frame whose record and ticks add up to these totals.
pub spec fn shows(bytes: [u8], totals: Totals) -> Bool {
  channels = totals.channels
  bytes.size == frame_size(channels)
    and has_checksum(bytes, channels)
    and totals.is_tidy()
    and every channel in 0..channels {
      bytes.load_le64(8 * channel) + position_in(bytes, channels, channel) == totals.values[channel]
    }
}

// Whether the frame has no shaky cell, and has these totals with its lanes at these positions.
pub spec fn is_firm_at(frame: Span, totals: Totals, positions: [Position; max_channels]) -> Bool {
  opaque

  frame.low == frame.high and shows(frame.low, totals) and every channel in 0..totals.channels {
    position_in(frame.low, totals.channels, channel) == positions[channel]
  }
}

pub spec fn is_only_change(after: Body, before: Body, channels: ChannelCount, index: Int) -> Bool {
  every other in 0..count(channels) {
    other == index or span(after, channels, other) == span(before, channels, other)
  }
}

pub spec fn is_record_written(
  after: Body,
  before: Body,
  index: Index,
  totals: Totals,
  has_finished: Bool,
) -> Bool {
  was = span(before, totals.channels, index)
  now = span(after, totals.channels, index)
  is_only_change(after, before, totals.channels, index)
    and (not (has_finished and was.is_blank() and totals.is_tidy())
      or is_firm_at(now, totals, [0; max_channels]))
    and (not (was.low == was.high and has_base(was.low, totals)) or now == was)
}

proof fn frame_reads(
  model: Model,
  sector: Sector,
  channels: ChannelCount,
  index: Index,
  bytes: [u8],
) {
  require index < count(channels), bytes.size == frame_size(channels)

  spec is_possible = model.sectors[sector].allows(frame_offset(channels, index), bytes)

  claim Survey.of(model.given(is_possible))
    == Survey { ..Survey.of(model), is_faithful: model.is_faithful and is_possible }
  claim Survey.of(model).is_faithful == model.is_faithful
  claim if is_possible {
    span(Survey.of(model).views[sector].frames.body, channels, index).allows(bytes)
  }

  view.read_is_seen(model, is_possible)
  prove Survey.of(model).views[sector] == View.of(model.sectors[sector])
  prove View.of(model.sectors[sector]).frames.body == Body.of(model.sectors[sector])
}

// A write inside one frame changes nothing else.
proof fn write_is_seen(
  model: Model,
  sector: Sector,
  channels: ChannelCount,
  index: Index,
  at: Int,
  bytes: [u8],
  has_finished: Bool,
) {
  require index < count(channels), 0 <= at, at + bytes.size <= frame_size(channels)

  spec offset = frame_offset(channels, index) + at
  spec survey = Survey.of(model.after_program(sector, offset, bytes, has_finished))
  spec before = Survey.of(model).views[sector].frames
  spec body = survey.views[sector].frames.body

  claim survey == Survey.of(model).with_frames(sector, FrameCells { ..before, body })
  claim is_only_change(body, before.body, channels, index)
  claim span(body, channels, index)
    .is_after_program(span(before.body, channels, index), at, bytes, has_finished)

  cells = model.sectors[sector]
  after = cells.after_program(offset, bytes, has_finished)
  view.program_is_seen(model, sector, offset, bytes, has_finished)
  view.head_untouched(cells, offset, bytes, has_finished)
  prove Survey.of(model).views[sector] == View.of(cells)
  prove before.body == Body.of(cells) and body == Body.of(after)
  span_programmed(cells, channels, index, at, bytes, has_finished)
  prove every other in 0..count(channels) {
    other == index or span(body, channels, other) == span(before.body, channels, other)
  } by {
    if other != index {
      span_untouched(cells, channels, index, at, bytes, has_finished, other)
    }
  }
}

proof fn span_programmed(
  cells: Cells,
  channels: ChannelCount,
  index: Index,
  at: Int,
  bytes: [u8],
  has_finished: Bool,
) {
  require index < count(channels), 0 <= at, at + bytes.size <= frame_size(channels)

  spec after = cells.after_program(frame_offset(channels, index) + at, bytes, has_finished)

  claim span(Body.of(after), channels, index)
    .is_after_program(span(Body.of(cells), channels, index), at, bytes, has_finished)
}

proof fn span_untouched(
  cells: Cells,
  channels: ChannelCount,
  index: Index,
  at: Int,
  bytes: [u8],
  has_finished: Bool,
  other: Int,
) {
  require index < count(channels), 0 <= at, at + bytes.size <= frame_size(channels)
  require 0 <= other < count(channels), other != index

  spec after = cells.after_program(frame_offset(channels, index) + at, bytes, has_finished)

  claim span(Body.of(after), channels, other) == span(Body.of(cells), channels, other)
}

proof fn record_is_seen(
  model: Model,
  sector: Sector,
  index: Index,
  totals: Totals,
  record: [u8],
  has_finished: Bool,
) {
  require index < count(totals.channels),
    record.size == record_size(totals.channels),
    has_base(record, totals)

  spec survey = Survey.of(
    model.after_program(sector, frame_offset(totals.channels, index), record, has_finished)
  )
  spec before = Survey.of(model).views[sector].frames
  spec body = survey.views[sector].frames.body

  claim survey == Survey.of(model).with_frames(sector, FrameCells { ..before, body })
  claim is_record_written(body, before.body, index, totals, has_finished)

  write_is_seen(model, sector, totals.channels, index, 0, record, has_finished)
  was = span(before.body, totals.channels, index)
  now = span(body, totals.channels, index)
  prove was.low.size == frame_size(totals.channels)
  if has_finished and was.is_blank() and totals.is_tidy() {
    record_on_blank(now, was, record, totals)
  }

  if was.low == was.high and has_base(was.low, totals) {
    record_on_itself(now, was, record, totals, has_finished)
  }
}

proof fn record_on_blank(now: Span, was: Span, record: [u8], totals: Totals) {
  require record.size == record_size(totals.channels), has_base(record, totals), totals.is_tidy()
  require was.low.size == frame_size(totals.channels),
    was.is_blank(),
    now.is_after_program(was, 0, record, true)
  claim is_firm_at(now, totals, [0; max_channels])

  prove now.low == now.high
  prove now.low[..record.size] == record
  prove has_base(now.low, totals)
  prove every channel in 0..totals.channels { position_in(now.low, totals.channels, channel) == 0 }
}

proof fn record_on_itself(now: Span, was: Span, record: [u8], totals: Totals, has_finished: Bool) {
  require record.size == record_size(totals.channels), has_base(record, totals)
  require was.low == was.high,
    has_base(was.low, totals),
    now.is_after_program(was, 0, record, has_finished)
  claim now == was

  end = 8 * totals.channels
  prove every at in 0..end { was.low[at] == record[at] } by {
    loads_same(was.low, at / 8 * 8, record, at / 8 * 8)
  }

  prove was.low[..end] == record[..end]
  prove every at in 0..record.size { was.low[at] == record[at] }
}
