// A frame of entries that isn't nearly full can take totals that no entry could reach, as a closing
// record in its last bytes. That counts once the cell after the entries' marks is set, so it can't
// be counted in part. It then stands for the whole frame, which takes nothing more.
//
// The version from before closing records takes that cell for an eleventh entry, and refuses it.

part of frame

const closing_mark = marks_for_entry * max_entries

fn closing_offset(channels: ChannelCount) -> Size { frame_size(channels) - record_size(channels) }

// Whether the entries haven't reached the closing record's bytes.
pub fn Usage.can_close(self, channels: ChannelCount) -> Bool {
  @kind == :entries and entry_offset(channels, @entries) <= closing_offset(channels)
}

fn Frame.is_closed(self) -> Bool {
  ~@bytes.load_le32(record_size(@channels)) >> closing_mark == 1
}

fn Frame.closing_totals(self) -> Totals? {
  decode_record(@bytes[closing_offset(@channels)..frame_size(@channels)], @channels, :entries)
}

// Writes a frame's closing record, and then marks it.
pub fn close(edit chip: Chip, sector: Sector, index: Index, totals: Totals) fails Fault {
  require index < count(totals.channels)

  channels = totals.channels
  buffer = encode_record(totals, :entries)
  record = buffer[..record_size(channels)]
  start = frame_offset(channels, index)
  chip.program(sector, start + closing_offset(channels), record)
  head.clear_cell(edit chip, sector, (start + record_size(channels)) * 8 + closing_mark)
}
