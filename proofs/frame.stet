// What a frame's bytes stand for, and what reading and writing them means in a view.

part of frame

pub spec fn Frame.content(self) -> [u8] { @bytes[..frame_size(@channels)] }

// The cells of one frame.
pub spec fn span(body: Body, channels: ChannelCount, index: Int) -> Span {
  opaque

  if not (0 <= index < count(channels)) { return Span { low: [], high: [] } }
  start = index * frame_size(channels)
  end = start + frame_size(channels)
  Span { low: body.low[start..end], high: body.high[start..end] }
}

spec fn has_checksum(bytes: [u8], channels: ChannelCount, kind: Kind) -> Bool {
  record_size(channels) <= bytes.size <= max_frame_size
    and bytes.load_le32(8 * channels) == checksum(bytes[..8 * channels], kind)
}

// Whether the bytes begin with a record of some totals.
pub spec fn is_whole(bytes: [u8], channels: ChannelCount, kind: Kind) -> Bool {
  has_checksum(bytes, channels, kind)
    and every channel in 0..channels { bytes.load_le64(8 * channel) <= Int.max_value() }
}

// Whether they begin with the record of these totals.
pub spec fn has_base(bytes: [u8], totals: Totals, kind: Kind) -> Bool {
  has_checksum(bytes, totals.channels, kind) and every channel in 0..totals.channels {
    bytes.load_le64(8 * channel) == totals.values[channel]
  }
}

pub spec fn position_in(bytes: [u8], channels: ChannelCount, channel: Int) -> Int {
  opaque

  claim 0 <= result <= lane_cells

  if bytes.size != frame_size(channels) or not (0 <= channel < channels) { return 0 }
  lane = lane_offset(channels, channel)
  highest(~bytes.load_le64(lane), ~bytes.load_le64(lane + 8), ~bytes.load_le64(lane + 16))
}

spec fn highest(first: u64, second: u64, third: u64) -> Int {
  if third != 0 {
    128 + third.bit_width()
  } else if second != 0 {
    64 + second.bit_width()
  } else {
    first.bit_width()
  }
}

pub spec fn Totals.is_tidy(self) -> Bool {
  every channel in @channels..max_channels { @values[channel] == 0 }
}

// Whether the bytes are a frame of either kind that has these totals.
pub spec fn shows(bytes: [u8], totals: Totals) -> Bool {
  shows_ticks(bytes, totals) or shows_entries(bytes, totals) or shows_closing(bytes, totals)
}

// Whether they're a frame whose record and ticks add up to these totals.
spec fn shows_ticks(bytes: [u8], totals: Totals) -> Bool {
  channels = totals.channels
  bytes.size == frame_size(channels)
    and has_checksum(bytes, channels, :ticks)
    and totals.is_tidy()
    and every channel in 0..channels {
      bytes.load_le64(8 * channel) + position_in(bytes, channels, channel) == totals.values[channel]
    }
}

// Whether the frame has no shaky cell, and has these totals.
pub spec fn is_firm_at(frame: Span, totals: Totals) -> Bool {
  opaque

  frame.low == frame.high and shows(frame.low, totals)
}

pub spec fn has_firm_record(frame: Span, channels: ChannelCount) -> Bool {
  opaque

  frame.low == frame.high and is_whole(frame.low, channels, :ticks)
}

// Whether the frame is of this kind, and has been used just this far. Nothing more is written in
// a closed frame, so its entries no longer matter.
pub spec fn has_usage(frame: Span, channels: ChannelCount, usage: Usage) -> Bool {
  has_checksum(frame.low, channels, usage.kind) and match usage.kind {
    :ticks => every channel in 0..channels {
      position_in(frame.low, channels, channel) == usage.positions[channel]
    }
    :entries => usage.is_closed or has_entries(frame.low, channels, usage.entries)
  }
}

// Whether the frame has one of the allowed totals, however its cells read.
pub spec fn always_shows(frame: Span, allowed: Allowed) -> Bool {
  opaque

  every bytes: List<u8> {
    not frame.allows(bytes) or shows(bytes, allowed.reported) or shows(bytes, allowed.attempted)
  }
}

// A record is only written once its frame is firmly reserved, and only committed after that.
pub spec fn is_orderly(frames: FrameCells, channels: ChannelCount) -> Bool {
  frames.committed.firm() <= frames.committed.traced() <= frames.reserved.firm()
    and frames.reserved.firm() < count(channels)
    and frames.reserved.traced() < count(channels)
    and every index in frames.reserved.firm() + 1..count(channels) {
      span(frames.body, channels, index).is_blank()
    }
}

// Whether every frame that may read as the last one committed has allowed totals.
pub spec fn gives(frames: FrameCells, channels: ChannelCount, allowed: Allowed) -> Bool {
  opaque

  is_orderly(frames, channels) and every index in 0..count(channels) {
    not frames.committed.may_end_at(index)
      or always_shows(span(frames.body, channels, index), allowed)
  }
}

// Whether this frame is firmly the last, and firmly has these totals.
pub spec fn is_sealed(frames: FrameCells, index: Int, totals: Totals) -> Bool {
  opaque

  is_orderly(frames, totals.channels)
    and frames.reserved.firm() == index
    and frames.committed.firm() == index
    and is_firm_at(span(frames.body, totals.channels, index), totals)
}

// Whether it's sealed, and has nothing but its record yet.
pub spec fn is_fresh(frames: FrameCells, index: Int, totals: Totals, kind: Kind) -> Bool {
  is_sealed(frames, index, totals)
    and has_usage(span(frames.body, totals.channels, index), totals.channels, Usage { kind })
}

pub spec fn is_raised(after: Totals, before: Totals, channel: Int, amount: Int) -> Bool {
  after.channels == before.channels and every other in 0..max_channels {
    after.values[other] == before.values[other] + if other == channel { amount } else { 0 }
  }
}

// Whether a tick to `position` takes a sealed frame from the reported totals to the attempted ones.
pub spec fn is_next_tick(
  frames: FrameCells,
  index: Int,
  channels: ChannelCount,
  channel: Int,
  position: Int,
  allowed: Allowed,
) -> Bool {
  amount = position - position_in(span(frames.body, channels, index).low, channels, channel)
  allowed.reported.channels == channels
    and is_sealed(frames, index, allowed.reported)
    and has_checksum(span(frames.body, channels, index).low, channels, :ticks)
    and amount > 0
    and is_raised(allowed.attempted, allowed.reported, channel, amount)
}

pub spec fn has_moved_lane(
  now: Span,
  was: Span,
  channels: ChannelCount,
  channel: Int,
  position: Int,
) -> Bool {
  has_checksum(now.low, channels, :ticks) and every other in 0..channels {
    position_in(now.low, channels, other)
      == if other == channel { position } else { position_in(was.low, channels, other) }
  }
}

pub spec fn is_only_change(after: Body, before: Body, channels: ChannelCount, index: Int) -> Bool {
  every other in 0..count(channels) {
    other == index or span(after, channels, other) == span(before, channels, other)
  }
}

pub spec fn is_record_written(
  after: Body,
  before: Body,
  index: Index,
  totals: Totals,
  kind: Kind,
  has_finished: Bool,
) -> Bool {
  was = span(before, totals.channels, index)
  now = span(after, totals.channels, index)
  is_only_change(after, before, totals.channels, index)
    and (not (has_finished and was.is_blank() and totals.is_tidy())
      or (is_firm_at(now, totals) and has_usage(now, totals.channels, Usage { kind })))
    and (not (was.low == was.high and has_base(was.low, totals, kind)) or after == before)
}

proof fn frame_reads(
  model: Model,
  sector: Sector,
  channels: ChannelCount,
  index: Index,
  bytes: [u8],
) {
  require index < count(channels), bytes.size == frame_size(channels)

  spec is_possible = model.sectors[sector].allows(frame_offset(channels, index), bytes)

  claim Survey.of(model.given(is_possible))
    == Survey { ..Survey.of(model), is_faithful: model.is_faithful and is_possible }
  claim Survey.of(model).is_faithful == model.is_faithful
  claim if is_possible {
    span(Survey.of(model).views[sector].frames.body, channels, index).allows(bytes)
  }
}

// A write inside one frame changes nothing else.
proof fn write_is_seen(
  model: Model,
  sector: Sector,
  channels: ChannelCount,
  index: Index,
  at: Int,
  bytes: [u8],
  has_finished: Bool,
) {
  require index < count(channels), 0 <= at, at + bytes.size <= frame_size(channels)

  spec offset = frame_offset(channels, index) + at
  spec survey = Survey.of(model.after_program(sector, offset, bytes, has_finished))
  spec before = Survey.of(model).views[sector].frames
  spec body = survey.views[sector].frames.body

  claim survey == Survey.of(model).with_frames(sector, FrameCells { ..before, body })
  claim is_only_change(body, before.body, channels, index)
  claim if span(body, channels, index) == span(before.body, channels, index) { body == before.body }
  claim span(body, channels, index)
    .is_after_program(span(before.body, channels, index), at, bytes, has_finished)

  cells = model.sectors[sector]
  after = cells.after_program(offset, bytes, has_finished)
  view.program_is_seen(model, sector, offset, bytes, has_finished)
  view.head_untouched(cells, offset, bytes, has_finished)
  prove Survey.of(model).views[sector] == View.of(cells)
  prove before.body == Body.of(cells) and body == Body.of(after)
  span_programmed(cells, channels, index, at, bytes, has_finished)
}

proof fn span_programmed(
  cells: Cells,
  channels: ChannelCount,
  index: Index,
  at: Int,
  bytes: [u8],
  has_finished: Bool,
) {
  require index < count(channels), 0 <= at, at + bytes.size <= frame_size(channels)

  spec after = cells.after_program(frame_offset(channels, index) + at, bytes, has_finished)

  claim span(Body.of(after), channels, index)
    .is_after_program(span(Body.of(cells), channels, index), at, bytes, has_finished)
}

proof fn record_is_seen(
  model: Model,
  sector: Sector,
  index: Index,
  totals: Totals,
  kind: Kind,
  record: [u8],
  has_finished: Bool,
) {
  require index < count(totals.channels),
    record.size == record_size(totals.channels),
    has_base(record, totals, kind)

  spec survey = Survey.of(
    model.after_program(sector, frame_offset(totals.channels, index), record, has_finished)
  )
  spec before = Survey.of(model).views[sector].frames
  spec body = survey.views[sector].frames.body

  claim survey == Survey.of(model).with_frames(sector, FrameCells { ..before, body })
  claim is_record_written(body, before.body, index, totals, kind, has_finished)

  write_is_seen(model, sector, totals.channels, index, 0, record, has_finished)
  was = span(before.body, totals.channels, index)
  now = span(body, totals.channels, index)
  if has_finished and was.is_blank() and totals.is_tidy() {
    record_on_blank(now, was, record, totals, kind)
  }

  if was.low == was.high and has_base(was.low, totals, kind) {
    record_on_itself(now, was, record, totals, kind, has_finished)
  }
}

proof fn record_on_blank(now: Span, was: Span, record: [u8], totals: Totals, kind: Kind) {
  require record.size == record_size(totals.channels),
    has_base(record, totals, kind),
    totals.is_tidy()
  require was.low.size == frame_size(totals.channels),
    was.is_blank(),
    now.is_after_program(was, 0, record, true)
  claim is_firm_at(now, totals) and has_usage(now, totals.channels, Usage { kind })

  prove has_base(now.low, totals, kind)

  if kind == :ticks {
    prove every channel in 0..totals.channels {
      position_in(now.low, totals.channels, channel) == 0
    }
  }
}

proof fn record_on_itself(
  now: Span,
  was: Span,
  record: [u8],
  totals: Totals,
  kind: Kind,
  has_finished: Bool,
) {
  require record.size == record_size(totals.channels), has_base(record, totals, kind)
  require was.low == was.high,
    has_base(was.low, totals, kind),
    now.is_after_program(was, 0, record, has_finished)
  claim now == was

  end = 8 * totals.channels
  prove every at in 0..end { was.low[at] == record[at] } by {
    loads_same(was.low, at / 8 * 8, record, at / 8 * 8)
  }

  prove every at in 0..record.size { was.low[at] == record[at] }
}

pub proof fn firm_frame_shows(frame: Span, totals: Totals, allowed: Allowed) {
  require is_firm_at(frame, totals), allowed.has(totals)
  claim always_shows(frame, allowed)
}

pub proof fn sealed_frame_gives(frames: FrameCells, index: Int, totals: Totals, allowed: Allowed) {
  require is_sealed(frames, index, totals), allowed.has(totals)
  claim gives(frames, totals.channels, allowed)

  firm_frame_shows(span(frames.body, totals.channels, index), totals, allowed)
}

// The first record of an erased sector is all that it takes to seal it.
pub proof fn first_record_seals(before: FrameCells, body: Body, totals: Totals) {
  spec first = span(body, totals.channels, 0)

  require before.is_blank(),
    totals.is_tidy(),
    is_record_written(body, before.body, 0, totals, :ticks, true)

  claim is_sealed(FrameCells { ..before, body }, 0, totals)
  claim has_firm_record(first, totals.channels) and has_usage(first, totals.channels, Usage {})
}

pub proof fn firm_record_reads(frame: Span, channels: ChannelCount, bytes: [u8]) {
  require has_firm_record(frame, channels), frame.allows(bytes)
  claim bytes == frame.low and frame.low == frame.high and is_whole(bytes, channels, :ticks)
}

proof fn tick_is_seen(
  model: Model,
  sector: Sector,
  index: Index,
  channels: ChannelCount,
  channel: Size,
  position: Position,
  allowed: Allowed,
  has_finished: Bool,
) {
  require index < count(channels), channel < channels, position > 0

  spec cell = (frame_offset(channels, index) + lane_offset(channels, channel)) * 8 + position - 1
  spec tick = [~(u8(1) << (cell % 8))]
  spec survey = Survey.of(model.after_program(sector, cell / 8, tick, has_finished))
  spec before = Survey.of(model).views[sector].frames
  spec after = survey.views[sector].frames
  spec was = span(before.body, channels, index)
  spec now = span(after.body, channels, index)

  claim survey == Survey.of(model).with_frames(sector, after)
  claim is_only_change(after.body, before.body, channels, index)
  claim if is_next_tick(before, index, channels, channel, position, allowed) {
    gives(after, channels, allowed)
  }

  claim if is_next_tick(before, index, channels, channel, position, allowed) and has_finished {
    is_sealed(after, index, allowed.attempted)
      and has_moved_lane(now, was, channels, channel, position)
  }

  at = lane_offset(channels, channel) + (position - 1) / 8
  prove cell / 8 == frame_offset(channels, index) + at and cell % 8 == (position - 1) % 8
  write_is_seen(model, sector, channels, index, at, tick, has_finished)
  if is_next_tick(before, index, channels, channel, position, allowed) {
    prove was.low == was.high and shows_ticks(was.low, allowed.reported)
    tick_counts(now.low, was.low, channel, position, allowed.reported, allowed.attempted)
    prove every bytes: List<u8> {
      not now.allows(bytes) or bytes == now.low or bytes == was.low
    } by {
      if now.allows(bytes) {
        one_cell_reads_two_ways(now, was.low, at, (position - 1) % 8, has_finished, bytes)
      }
    }

    // Those two reads give the attempted totals and the reported ones.
    prove always_shows(now, allowed)
    prove is_orderly(after, channels)
  }
}

proof fn one_cell_reads_two_ways(
  now: Span,
  was: [u8],
  at: Int,
  bit: Int,
  has_finished: Bool,
  bytes: [u8],
) {
  require 0 <= at < was.size, 0 <= bit < 8, now.allows(bytes)
  require now.is_after_program(Span { low: was, high: was }, at, [~(u8(1) << bit)], has_finished)
  claim bytes == now.low or bytes == was

  prove every i in 0..was.size { is_between(now.low[i], bytes[i], now.high[i]) }
  prove every i in 0..was.size { i == at or now.low[i] == was[i] == now.high[i] }
  prove every i in 0..was.size { i == at or bytes[i] == was[i] }
}

proof fn tick_counts(
  now: [u8],
  was: [u8],
  channel: Size,
  position: Position,
  before: Totals,
  after: Totals,
) {
  require channel < before.channels, shows_ticks(was, before)
  require position > position_in(was, before.channels, channel)
  require is_raised(after, before, channel, position - position_in(was, before.channels, channel))
  require view.is_cleared(now, was, lane_offset(before.channels, channel) + (position - 1) / 8, [
    ~(u8(1) << ((position - 1) % 8)),
  ])
  claim shows_ticks(now, after)
  claim every other in 0..before.channels {
    position_in(now, before.channels, other)
      == if other == channel { position } else { position_in(was, before.channels, other) }
  }

  channels = before.channels
  word = lane_offset(channels, channel) + (position - 1) / 64 * 8
  bit = (position - 1) % 64
  view.cell_cleared(now, was, word, bit)
  prove every at in 0..was.size - 7 {
    if at + 8 <= word or word + 8 <= at { now.load_le64(at) == was.load_le64(at) }
  }

  view.highest_cleared(was.load_le64(word), bit)
  prove position_in(now, channels, channel) == position
}
