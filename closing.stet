// A frame of entries that isn't nearly full can take totals that no entry could reach, as a closing
// record in its last bytes. That counts once the cell after the entries' marks is set, so it can't
// be counted in part. It then stands for the whole frame, which takes nothing more.
//
// Version 2 (README.md) takes that cell for an eleventh entry, and refuses it.

part of frame

const closing_mark = marks_for_entry * max_entries

fn closing_offset(channels: ChannelCount) -> Size { frame_size(channels) - record_size(channels) }

// Whether the closing record's bytes are still free.
pub fn Usage.can_close(self, channels: ChannelCount) -> Bool {
  @kind == :entries
    and not @is_closed
    and entry_offset(channels, @entries) <= closing_offset(channels)
}

fn Frame.is_closed(self) -> Bool {
  ~@bytes.load_le32(record_size(@channels)) >> closing_mark == 1
}

fn Frame.closing_totals(self) -> Totals? {
  decode_record(@bytes[closing_offset(@channels)..frame_size(@channels)], @channels, :entries)
}

// Writes a frame's closing record, and then marks it.
pub fn close(edit chip: Chip, sector: Sector, index: Index, totals: Totals) fails Fault {
  require index < count(totals.channels)

  spec before = (old chip).frames(sector)
  spec allowed = old chip.promise.allowed
  spec is_next = is_next_closing(before, index, totals, allowed)

  claim chip.survey() == (old chip).survey().with_frames(sector, chip.frames(sector))
  claim is_only_change(chip.frames(sector).body, before.body, totals.channels, index)

  // If it's interrupted, the frame reads with all of the new totals or with the old ones.
  claim if is_next { gives(chip.frames(sector), totals.channels, allowed) }
  claim if is_next and succeeds {
    now = span(chip.frames(sector).body, totals.channels, index)
    is_sealed(chip.frames(sector), index, totals)
      and has_usage(now, totals.channels, Usage { kind: :entries, is_closed: true })
  }

  channels = totals.channels
  buffer = encode_record(totals, :entries)
  record = buffer[..record_size(channels)]
  start = frame_offset(channels, index)
  proof {
    closing_record_is_seen(chip.model, sector, index, totals, record, allowed, false)
    closing_record_is_seen(chip.model, sector, index, totals, record, allowed, true)
  }

  chip.program(sector, start + closing_offset(channels), record)
  proof {
    closing_mark_is_seen(chip.model, sector, index, channels, allowed, false)
    closing_mark_is_seen(chip.model, sector, index, channels, allowed, true)
  }

  head.clear_cell(edit chip, sector, (start + record_size(channels)) * 8 + closing_mark)
}
