// After its head, a sector is a series of equal frames. Each is a base record followed by ticks:
//
//   8 bytes for each channel    its total when the frame was begun
//   4 bytes                     the CRC-32C of those totals
//   24 bytes for each channel   its lane of ticks
//
// A channel's total is its base plus the position of the highest tick in its lane. So an increment
// of any size that fits in the lane clears just one cell, and can't be counted in part.
//
// A frame of the other kind has entries in place of its lanes (entries.stet). Its checksum is the
// complement, so version 1 (README.md) refuses it, and doesn't take them for ticks.
// Such a frame may end in a closing record (closing.stet).
//
// Frame 0 is written as the meter moves into the sector. Any other is written between two marks:
// `reserved`, so that no startup takes its cells for blank, and `committed`, so that no startup
// believes a record that was torn.

import crc
import ./cells { Cells, is_between }
import ./chip { Chip, Model }
import ./flash { Fault, Sector, sector_size }
import ./head { ChannelCount, Mark, head_size, marks_in_row, max_channels }
import ./promise { Allowed }
import ./view { Body, FrameCells, Span, Survey, View }

part closing, entries, proofs/closing, proofs/entries, proofs/frame

const lane_size = 24
pub const lane_cells = lane_size * 8
const checksum_size = 4
const max_record_size = 8 * max_channels + checksum_size
const max_frame_size = max_record_size + lane_size * max_channels

pub type Total = Int where it >= 0
pub type Index = Int where 0 <= it <= marks_in_row

// How far the ticks of a lane have got.
pub type Position = Int where 0 <= it <= lane_cells

// What follows a frame's record.
pub type Kind = ticks | entries

// How much of a frame has been used: the lanes of one kind, or the entries of the other.
pub data Usage {
  kind: Kind = :ticks,
  positions: [Position; max_channels] = [0; max_channels],
  entries: EntryCount = 0,
  // Whether it has a closing record, after which it takes nothing more.
  is_closed: Bool = false,
}

// Only the first `channels` values are used.
pub data Totals { channels: ChannelCount, values: [Total; max_channels] = [0; max_channels] }

fn record_size(channels: ChannelCount) -> Size { 8 * channels + checksum_size }

fn frame_size(channels: ChannelCount) -> Size { record_size(channels) + lane_size * channels }

fn frame_offset(channels: ChannelCount, index: Index) -> Size {
  head_size + index * frame_size(channels)
}

fn lane_offset(channels: ChannelCount, channel: Size) -> Size {
  require channel < channels

  record_size(channels) + channel * lane_size
}

fn checksum(values: [u8], kind: Kind) -> u32 {
  match kind {
    :ticks => crc.crc32c(0, values)
    :entries => ~crc.crc32c(0, values)
  }
}

// How many frames a sector has: as many as fit, and as the rows have marks for.
pub fn count(channels: ChannelCount) -> Size {
  min((sector_size - head_size) / frame_size(channels), marks_in_row + 1)
}

// Whether a tick can add this amount.
pub fn Usage.can_tick(self, channel: Size, amount: Total) -> Bool {
  require channel < max_channels

  @kind == :ticks and amount <= lane_cells - @positions[channel]
}

pub fn Usage.next_entry(self) -> Entry? {
  if @kind == :entries and not @is_closed { Entry.of(@entries) } else { none }
}

// What one read of a frame gave.
pub type Frame { channels: ChannelCount, bytes: [u8; max_frame_size] }

pub fn Frame.read(edit chip: Chip, sector: Sector, index: Index, channels: ChannelCount) -> Frame
    fails Fault {
  require index < count(channels)

  claim chip.survey().is_after_read((old chip).survey())
  claim if succeeds { result.channels == channels }
  claim if succeeds and chip.survey().is_faithful {
    span(chip.frames(sector).body, channels, index).allows(result.content())
  }

  var bytes = [u8(0); max_frame_size]
  spec before = chip.model
  chip.read(sector, frame_offset(channels, index), edit bytes[..frame_size(channels)])
  proof frame_reads(before, sector, channels, index, bytes[..frame_size(channels)])
  Frame { channels, bytes }
}

// Returns the totals in the record, or none if it isn't a whole one of this kind.
pub fn Frame.base(self, kind: Kind = :ticks) -> Totals? {
  claim (result is not none) == is_whole(@content(), @channels, kind)
  claim if result is some(base) {
    base.channels == @channels and base.is_tidy() and has_base(@content(), base, kind)
  }

  decode_record(@bytes[..frame_size(@channels)], @channels, kind)
}

// Reads the record that the bytes begin with.
fn decode_record(bytes: [u8], channels: ChannelCount, kind: Kind) -> Totals? {
  require record_size(channels) <= bytes.size <= max_frame_size

  claim (result is not none) == is_whole(bytes, channels, kind)
  claim if result is some(base) {
    base.channels == channels and base.is_tidy() and has_base(bytes, base, kind)
  }

  end = 8 * channels
  if bytes.load_le32(end) != checksum(bytes[..end], kind) { return none }

  var totals = Totals { channels }
  for channel in 0..channels {
    totals.values[channel] = try Total.of(try Int.of(bytes.load_le64(8 * channel)))
  }

  totals
}

// The record is at the start of the result.
fn encode_record(totals: Totals, kind: Kind) -> [u8; max_record_size] {
  claim has_base(result[..record_size(totals.channels)], totals, kind)

  var bytes = [u8(0); max_record_size]
  for channel in 0..totals.channels { bytes.store_le64(8 * channel, u64(totals.values[channel])) }
  end = 8 * totals.channels
  sum = checksum(bytes[..end], kind)
  bytes.store_le32(end, sum)
  bytes
}

// Returns the totals with their ticks, entries or closing record, or none if the meter can't have
// written this frame.
pub fn Frame.totals(self) -> Totals? {
  claim if result is some(totals) { totals.channels == @channels }
  claim every totals: Totals {
    if totals.channels == @channels and shows(@content(), totals) { result == totals }
  }

  var totals = @base(:ticks) else {
    base = try @base(:entries)
    return if @is_closed() { @closing_totals() } else { @with_entries(base) }
  }

  for channel in 0..@channels {
    totals.values[channel] = try totals.values[channel].checked_add(@position(channel))
  }

  totals
}

fn Frame.position(self, channel: Size) -> Position {
  require channel < @channels

  claim result == position_in(@content(), @channels, channel)

  lane = lane_offset(@channels, channel)
  for word in reverse 0..lane_size / 8 {
    ticks = ~@bytes.load_le64(lane + 8 * word)
    if ticks != 0 { return 64 * word + ticks.bit_width() }
  }

  0
}

// Begins a frame that no startup has reserved yet. Once this returns, no earlier frame of the
// sector is ever read again.
pub fn append(edit chip: Chip, sector: Sector, index: Mark, totals: Totals, kind: Kind = :ticks)
    fails Fault {
  require index < count(totals.channels)

  spec before = (old chip).frames(sector)
  spec allowed = old chip.promise.allowed
  spec channels = totals.channels
  spec is_next = gives(before, channels, allowed)
    and index > before.reserved.firm()
    and allowed.has(totals)
    and totals.is_tidy()

  claim chip.survey() == (old chip).survey().with_frames(sector, chip.frames(sector))
  claim span(chip.frames(sector).body, channels, 0) == span(before.body, channels, 0)

  // Wherever it's interrupted, a startup still finds allowed totals.
  claim if is_next { gives(chip.frames(sector), channels, allowed) }
  claim if is_next and succeeds { is_fresh(chip.frames(sector), index, totals, kind) }

  head.set_mark(edit chip, sector, :reserved, index)
  write_record(edit chip, sector, index, totals, kind)
  proof if is_next {
    firm_frame_shows(span(chip.frames(sector).body, channels, index), totals, allowed)
  }

  head.set_mark(edit chip, sector, :committed, index)
}

pub fn write_record(
  edit chip: Chip,
  sector: Sector,
  index: Index,
  totals: Totals,
  kind: Kind = :ticks,
) fails Fault {
  require index < count(totals.channels)

  spec before = (old chip).frames(sector)

  claim chip.survey() == (old chip).survey()
    .with_frames(sector, FrameCells { ..before, body: chip.frames(sector).body })
  claim is_record_written(chip.frames(sector).body, before.body, index, totals, kind, succeeds)

  bytes = encode_record(totals, kind)
  proof {
    record_is_seen(
      chip.model,
      sector,
      index,
      totals,
      kind,
      bytes[..record_size(totals.channels)],
      false,
    )
    record_is_seen(
      chip.model,
      sector,
      index,
      totals,
      kind,
      bytes[..record_size(totals.channels)],
      true,
    )
  }

  chip.program(sector, frame_offset(totals.channels, index), bytes[..record_size(totals.channels)])
}

// Moves a channel's lane on to `position`.
pub fn write_tick(
  edit chip: Chip,
  sector: Sector,
  index: Index,
  channels: ChannelCount,
  channel: Size,
  position: Position,
) fails Fault {
  require index < count(channels), channel < channels, position > 0

  spec before = (old chip).frames(sector)
  spec allowed = old chip.promise.allowed
  spec is_next = is_next_tick(before, index, channels, channel, position, allowed)

  claim chip.survey() == (old chip).survey().with_frames(sector, chip.frames(sector))
  claim is_only_change(chip.frames(sector).body, before.body, channels, index)

  // If it's interrupted, the frame reads with the whole increment or without it.
  claim if is_next { gives(chip.frames(sector), channels, allowed) }
  claim if is_next and succeeds {
    now = span(chip.frames(sector).body, channels, index)
    is_sealed(chip.frames(sector), index, allowed.attempted)
      and has_moved_lane(now, span(before.body, channels, index), channels, channel, position)
  }

  lane = frame_offset(channels, index) + lane_offset(channels, channel)
  proof {
    tick_is_seen(chip.model, sector, index, channels, channel, position, allowed, false)
    tick_is_seen(chip.model, sector, index, channels, channel, position, allowed, true)
  }

  head.clear_cell(edit chip, sector, lane * 8 + position - 1)
}
