// The first 64 bytes of a sector, which say what state the rest is in. They're eight little-endian
// words of 64 bits: the header, the header's complement, and six rows of marks.
//
// A mark is one cell, which is set by clearing it. It's set only after the step that it reports has
// finished, so even a shaky mark that reads as set shows that the step before it is firm. One that
// reads as unset shows that the step after it hasn't begun.

import ./chip { Chip, Model }
import ./flash { Fault, Sector, SectorCount }
import ./cells { Cells }
import ./view { Survey, View }

part proofs/head

pub const head_size = 64
pub const marks_in_row = 64
pub const header_size = 16
const signature: u64 = 0x4d53

// With more channels, a sector would no longer hold thousands of ticks for each.
pub const max_channels = 8
pub type ChannelCount = Int where 1 <= it <= max_channels

// The marks of a row are numbered from 1, which leaves 0 to mean that none is set.
pub type Mark = Int where 1 <= it <= marks_in_row
pub type LastMark = Int where 0 <= it <= marks_in_row

// frame.stet explains the first two rows, and handover.stet the rest.
pub table Row | offset: Size {
  reserved    | 16
  committed   | 24
  opened      | 32
  erasing     | 40
  filled      | 48
  kept        | 56
}

// Each sector that the meter moves to has the next generation, so the highest is the current one.
pub data Header { generation: u32, channels: ChannelCount, sectors: SectorCount }

// What one read of a head gave. Decisions are made from it, since a second read might differ.
pub type Head { bytes: [u8; head_size] }

pub fn Head.read(edit chip: Chip, sector: Sector) -> Head fails Fault {
  claim chip.survey().is_after_read((old chip).survey())
  claim if succeeds and chip.survey().is_faithful {
    chip.survey().views[sector].may_read_as(result)
  }

  var bytes = [u8(0); head_size]
  spec before = chip.model
  chip.read(sector, 0, edit bytes)
  proof {
    view.read_is_seen(before, before.sectors[sector].allows(0, bytes))
    if chip.model.is_faithful { head_reads(before.sectors[sector], bytes) }
  }

  Head { bytes }
}

// Returns none unless the header is whole. An unfinished program or erase errs only toward 1, so
// what it leaves of a word and its complement can't pass for another header.
pub fn Head.header(self) -> Header? { decode_header(@bytes.load_le64(0), @bytes.load_le64(8)) }

pub fn Head.has_blank_header(self) -> Bool { ~(@bytes.load_le64(0) & @bytes.load_le64(8)) == 0 }

// Returns the highest mark of the row that reads as set.
pub fn Head.last(self, row: Row) -> LastMark { (~@bytes.load_le64(row.offset)).bit_width() }

// Whether there's no trace of a header or of a frame.
pub fn Head.is_unused(self) -> Bool { @bytes[..Row.opened.offset].all(byte => byte == 0xff) }

pub fn write_header(edit chip: Chip, sector: Sector, header: Header) fails Fault {
  claim chip.survey() == (old chip).survey().with_header(sector, header, succeeds)

  word = encode_header(header)
  var bytes = [u8(0); header_size]
  bytes.store_le64(0, word)
  bytes.store_le64(8, ~word)
  proof {
    header_is_seen(chip.model, sector, header, bytes, false)
    header_is_seen(chip.model, sector, header, bytes, true)
  }

  chip.program(sector, 0, bytes)
}

pub fn set_mark(edit chip: Chip, sector: Sector, row: Row, mark: Mark) fails Fault {
  claim chip.survey() == (old chip).survey().with_mark(sector, row, mark, succeeds)

  proof {
    mark_is_seen(chip.model, sector, row, mark, false)
    mark_is_seen(chip.model, sector, row, mark, true)
  }

  clear_cell(edit chip, sector, row.offset * 8 + mark - 1)
}

// Cells are numbered from the lowest bit of the sector's first byte.
pub fn clear_cell(edit chip: Chip, sector: Sector, cell: Size) fails Fault {
  require cell < flash.sector_size * 8

  chip.program(sector, cell / 8, [~(u8(1) << (cell % 8))])
}

pub fn encode_header(header: Header) -> u64 {
  claim decode_header(result, ~result) == header

  (signature << 48)
    | (u64(header.channels) << 40)
    | (u64(header.sectors) << 32)
    | u64(header.generation)
}

pub fn decode_header(word: u64, complement: u64) -> Header? {
  if complement != ~word or word >> 48 != signature { return none }
  Header {
    generation: u32.wrap(word),
    channels: try ChannelCount.of(Int(u8.wrap(word >> 40))),
    sectors: try SectorCount.of(Int(u8.wrap(word >> 32))),
  }
}

// Whichever of a header's zeros read as ones, it isn't taken for another header.
pub proof fn torn_header_is_not_another(header: Header, raised: u64, raised_in_complement: u64) {
  spec word = encode_header(header)

  claim (decode_header(word | raised, ~word | raised_in_complement) else header) == header
}
