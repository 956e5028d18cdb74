// After its head, a sector is a series of equal frames. Each is a base record followed by ticks:
//
//   8 bytes for each channel    its total when the frame was begun
//   4 bytes                     the CRC-32C of those totals
//   24 bytes for each channel   its lane of ticks
//
// A channel's total is its base plus the position of the highest tick in its lane. So an increment
// of any size that fits in the lane clears just one cell, and can't be counted in part.
//
// Frame 0 is written as the meter moves into the sector. Any other is written between two marks:
// `reserved`, so that no startup takes its cells for blank, and `committed`, so that no startup
// believes a record that was torn.

import crc
import ./chip { Chip }
import ./flash { Fault, Sector, sector_size }
import ./head { ChannelCount, Mark, head_size, marks_in_row, max_channels }

const lane_size = 24
pub const lane_cells = lane_size * 8
const checksum_size = 4
const max_record_size = 8 * max_channels + checksum_size
const max_frame_size = max_record_size + lane_size * max_channels

pub type Total = Int where it >= 0
pub type Index = Int where 0 <= it <= marks_in_row

// How far the ticks of a lane have got.
pub type Position = Int where 0 <= it <= lane_cells

// Only the first `channels` values are used.
pub data Totals { channels: ChannelCount, values: [Total; max_channels] = [0; max_channels] }

fn record_size(channels: ChannelCount) -> Size { 8 * channels + checksum_size }

fn frame_size(channels: ChannelCount) -> Size { record_size(channels) + lane_size * channels }

fn frame_offset(channels: ChannelCount, index: Index) -> Size {
  head_size + index * frame_size(channels)
}

fn lane_offset(channels: ChannelCount, channel: Size) -> Size {
  require channel < channels

  record_size(channels) + channel * lane_size
}

// How many frames a sector has: as many as fit, and as the rows have marks for.
pub fn count(channels: ChannelCount) -> Size {
  min((sector_size - head_size) / frame_size(channels), marks_in_row + 1)
}

// One reading of a frame.
pub type Frame { channels: ChannelCount, bytes: [u8; max_frame_size] }

pub fn Frame.read(edit chip: Chip, sector: Sector, index: Index, channels: ChannelCount) -> Frame
    fails Fault {
  require index < count(channels)

  var bytes = [u8(0); max_frame_size]
  chip.read(sector, frame_offset(channels, index), edit bytes[..frame_size(channels)])
  Frame { channels, bytes }
}

// Returns the totals in the record, or none if it isn't whole.
pub fn Frame.base(self) -> Totals? {
  end = 8 * @channels
  if @bytes.load_le32(end) != crc.crc32c(0, @bytes[..end]) { return none }

  var totals = Totals { channels: @channels }
  for channel in 0..@channels {
    totals.values[channel] = try Total.of(try Int.of(@bytes.load_le64(8 * channel)))
  }

  totals
}

// Returns the totals with their ticks, or none if the meter can't have written this frame.
pub fn Frame.totals(self) -> Totals? {
  var totals = try @base()
  for channel in 0..@channels {
    totals.values[channel] = try totals.values[channel].checked_add(@position(channel))
  }

  totals
}

fn Frame.position(self, channel: Size) -> Position {
  require channel < @channels

  lane = lane_offset(@channels, channel)
  for word in reverse 0..lane_size / 8 {
    ticks = ~@bytes.load_le64(lane + 8 * word)
    if ticks != 0 { return 64 * word + ticks.bit_width() }
  }

  0
}

// Begins a frame that no startup has reserved yet. Once this returns, no earlier frame of the
// sector is ever read again.
pub fn append(edit chip: Chip, sector: Sector, index: Mark, totals: Totals) fails Fault {
  require index < count(totals.channels)

  head.set_mark(edit chip, sector, :reserved, index)
  write_record(edit chip, sector, index, totals)
  head.set_mark(edit chip, sector, :committed, index)
}

pub fn write_record(edit chip: Chip, sector: Sector, index: Index, totals: Totals) fails Fault {
  require index < count(totals.channels)

  var bytes = [u8(0); max_record_size]
  for channel in 0..totals.channels { bytes.store_le64(8 * channel, u64(totals.values[channel])) }
  end = 8 * totals.channels
  checksum = crc.crc32c(0, bytes[..end])
  bytes.store_le32(end, checksum)
  chip.program(sector, frame_offset(totals.channels, index), bytes[..record_size(totals.channels)])
}

// Moves a channel's lane on to `position`.
pub fn write_tick(
  edit chip: Chip,
  sector: Sector,
  index: Index,
  channels: ChannelCount,
  channel: Size,
  position: Position,
) fails Fault {
  require index < count(channels), channel < channels, position > 0

  lane = frame_offset(channels, index) + lane_offset(channels, channel)
  head.clear_cell(edit chip, sector, lane * 8 + position - 1)
}
