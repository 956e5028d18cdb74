// What a read or a write of bytes means in a view.

part of view

pub proof fn header_reads(cells: HeaderCells, word: u64, complement: u64) {
  require cells.word.allows(word), cells.complement.allows(complement)
  claim cells.may_read_as(head.decode_header(word, complement))
}

pub proof fn row_reads(word: Word, bits: u64) {
  require word.allows(bits)
  claim word.may_end_at((~bits).bit_width())

  prove (~word.high).bit_width() <= (~bits).bit_width() <= (~word.low).bit_width() by bits
}

pub proof fn word_reads(cells: Cells, bytes: [u8; head_size], offset: Int) {
  require cells.allows(0, bytes), 0 <= offset <= head_size - 8
  claim Word.at(cells, offset).allows(bytes.load_le64(offset))
}

pub proof fn word_programmed(cells: Cells, offset: Size, bytes: [u8], has_finished: Bool, at: Int) {
  require 0 <= at, at + 8 <= bytes.size, offset + bytes.size <= head_size
  claim Word.at(cells.after_program(offset, bytes, has_finished), offset + at)
    == Word.at(cells, offset + at).after_program(bytes.load_le64(at), has_finished)
}

pub proof fn word_cell_cleared(cells: Cells, at: Int, bit: Int, has_finished: Bool) {
  require 0 <= at <= head_size - 8, 0 <= bit < 64
  claim Word.at(cells.after_program(at + bit / 8, [~(u8(1) << (bit % 8))], has_finished), at)
    == Word.at(cells, at).after_program(~(u64(1) << bit), has_finished)

  cell = [~(u8(1) << (bit % 8))]
  cell_cleared(cleared(cells.low, at + bit / 8, cell), cells.low, at, bit)
  cell_cleared(cleared(cells.high, at + bit / 8, cell), cells.high, at, bit)
}

// Clearing a cell of a byte clears that bit of the word that it's in.
pub proof fn cell_cleared(after: [u8], before: [u8], at: Int, bit: Int) {
  require 0 <= at <= before.size - 8, before.size <= sector_size, 0 <= bit < 64
  require is_cleared(after, before, at + bit / 8, [~(u8(1) << (bit % 8))])
  claim after.load_le64(at) == before.load_le64(at) & ~(u64(1) << bit)

  mask = ~(u64(1) << bit)
  prove every k in 0..8 { after[at + k] == before[at + k] & byte_of(mask, k) }
}

pub proof fn program_is_seen(
  model: Model,
  sector: Sector,
  offset: Size,
  bytes: [u8],
  has_finished: Bool,
) {
  require offset + bytes.size <= sector_size
  claim Survey.of(model.after_program(sector, offset, bytes, has_finished))
    == Survey.of(model)
      .programmed(sector, View.of(model.sectors[sector].after_program(offset, bytes, has_finished)))
}

pub proof fn erase_is_seen(model: Model, sector: Sector, has_finished: Bool) {
  claim Survey.of(model.after_erase(sector, has_finished))
    == Survey.of(model).with_view(sector, View.of(model.sectors[sector].after_erase(has_finished)))
  claim View.of(model.sectors[sector].after_erase(has_finished))
    .is_after_erase(Survey.of(model).views[sector], has_finished)

  cells = model.sectors[sector]
  after = cells.after_erase(has_finished)
  prove Survey.of(model).views[sector] == View.of(cells)
  if not has_finished {
    prove Word.at(after, 0) == Word { low: Word.at(cells, 0).low, high: ones }
    prove Word.at(after, 8) == Word { low: Word.at(cells, 8).low, high: ones }
  }
}

pub proof fn read_is_seen(model: Model, is_possible: Bool) {
  claim Survey.of(model.given(is_possible))
    == Survey { ..Survey.of(model), is_faithful: model.is_faithful and is_possible }
}

pub proof fn head_untouched(cells: Cells, offset: Size, bytes: [u8], has_finished: Bool) {
  require head_size <= offset, offset + bytes.size <= sector_size

  spec after = cells.after_program(offset, bytes, has_finished)
  spec view = View.of(cells)

  claim View.of(after)
    == View { ..view, frames: FrameCells { ..view.frames, body: Body.of(after) } }

  prove every at in 0..57 { Word.at(after, at) == Word.at(cells, at) }
}

pub proof fn highest_cleared(word: u64, bit: Int) {
  require 0 <= bit < 64
  claim (~(word & ~(u64(1) << bit))).bit_width() == max((~word).bit_width(), bit + 1)
}
