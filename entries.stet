// In a frame of entries, the space of the lanes holds ten readings:
//
//   4 bytes                               a row of marks, with three cells for each entry
//   2 bytes for each channel, ten times   the complement of each amount, so that a blank one is 0
//
// An entry's amounts are written first, and count once one of its marks is set. That's a single
// cell, so a reading can't be counted in part. There's no room for a checksum with one channel, so
// the choice among the three marks stands in for it: it's the sum of the entry's bytes, modulo 3.

part of frame

pub const max_entries = 10
const marks_size = 4
const marks_for_entry = 3

pub type Entry = Int where 0 <= it < max_entries
pub type EntryCount = Int where 0 <= it <= max_entries

// Only the frame's channels are used.
pub type Amounts = [u16; max_channels]

fn entry_size(channels: ChannelCount) -> Size { 2 * channels }

fn entry_offset(channels: ChannelCount, entry: EntryCount) -> Size {
  record_size(channels) + marks_size + entry * entry_size(channels)
}

// Returns the cell of the row that's set for an entry with these bytes. A flipped cell changes the
// sum by a power of two, which is never a multiple of 3.
fn mark_for(entry: Entry, bytes: [u8]) -> Size {
  marks_for_entry * entry + bytes.sum(byte => Int(byte)) % marks_for_entry
}

// Adds every entry up to the last that's marked. Those are all firm, so one whose bytes don't agree
// with its mark is damage.
fn Frame.with_entries(self, base: Totals) -> Totals? {
  proved require base.channels == @channels, base.is_tidy(), has_base(@content(), base, :entries)

  claim if result is some(totals) { totals.channels == @channels }
  claim every totals: Totals {
    if totals.channels == @channels and shows_entries(@content(), totals) { result == totals }
  }

  marks = ~@bytes.load_le32(record_size(@channels))
  prove marks == marks_in(@content(), @channels)
  used = try EntryCount.of(marks.bit_width().ceil_div(marks_for_entry))
  var totals = base
  for entry in 0..used {
    invariant every channel in 0..@channels {
      totals.values[channel] == base.values[channel] + added(@content(), @channels, channel, entry)
    }

    bytes = @bytes[entry_offset(@channels, entry)..entry_offset(@channels, entry + 1)]
    prove bytes == entry_in(@content(), @channels, entry)
    if (marks >> mark_for(entry, bytes)) & 1 == 0 { return none }
    for channel in 0..@channels {
      invariant totals.channels == @channels and totals.is_tidy()

      amount = Int(~bytes.load_le16(2 * channel))
      prove added(@content(), @channels, channel, entry + 1)
        == added(@content(), @channels, channel, entry) + amount
      totals.values[channel] = try totals.values[channel].checked_add(amount)
    }
  }

  totals
}

// Writes the next entry of a frame, and then marks it.
pub fn write_entry(
  edit chip: Chip,
  sector: Sector,
  index: Index,
  channels: ChannelCount,
  entry: Entry,
  amounts: Amounts,
) fails Fault {
  require index < count(channels)

  spec before = (old chip).frames(sector)
  spec allowed = old chip.promise.allowed
  spec is_next = is_next_entry(before, index, channels, entry, amounts, allowed)

  claim chip.survey() == (old chip).survey().with_frames(sector, chip.frames(sector))
  claim is_only_change(chip.frames(sector).body, before.body, channels, index)

  // If it's interrupted, the frame reads with all of the amounts or with none.
  claim if is_next { gives(chip.frames(sector), channels, allowed) }
  claim if is_next and succeeds {
    now = span(chip.frames(sector).body, channels, index)
    is_sealed(chip.frames(sector), index, allowed.attempted)
      and has_usage(now, channels, Usage { kind: :entries, entries: entry + 1 })
  }

  var buffer = [u8(0); 2 * max_channels]
  for channel in 0..channels { buffer.store_le16(2 * channel, ~amounts[channel]) }
  bytes = buffer[..entry_size(channels)]
  start = frame_offset(channels, index)
  prove holds_amounts(bytes, channels, amounts)
  proof {
    amounts_are_seen(chip.model, sector, index, channels, entry, amounts, bytes, allowed, false)
    amounts_are_seen(chip.model, sector, index, channels, entry, amounts, bytes, allowed, true)
  }

  chip.program(sector, start + entry_offset(channels, entry), bytes)
  proof {
    mark_is_seen(chip.model, sector, index, channels, entry, amounts, bytes, allowed, false)
    mark_is_seen(chip.model, sector, index, channels, entry, amounts, bytes, allowed, true)
  }

  head.clear_cell(edit chip, sector, (start + record_size(channels)) * 8 + mark_for(entry, bytes))
}
