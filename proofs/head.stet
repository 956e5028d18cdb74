// What the head's reads and writes mean in a view.

part of head

proof fn head_reads(cells: Cells, bytes: [u8; head_size]) {
  require cells.allows(0, bytes)
  claim View.of(cells).may_read_as(Head { bytes })

  view.word_reads(cells, bytes, 0)
  view.word_reads(cells, bytes, 8)  // The header's complement is read in the same way.
  view.header_reads(View.of(cells).header, bytes.load_le64(0), bytes.load_le64(8))
  prove every row: Row { View.of(cells).row(row).may_end_at(Head { bytes }.last(row)) } by {
    view.word_reads(cells, bytes, row.offset)  // Each row is one word too.
    view.row_reads(View.of(cells).row(row), bytes.load_le64(row.offset))
  }
}

proof fn header_is_seen(
  model: Model,
  sector: Sector,
  header: Header,
  bytes: [u8; header_size],
  has_finished: Bool,
) {
  require bytes.load_le64(0) == encode_header(header), bytes.load_le64(8) == ~encode_header(header)
  claim Survey.of(model.after_program(sector, 0, bytes, has_finished))
    == Survey.of(model).with_header(sector, header, has_finished)

  cells = model.sectors[sector]
  after = cells.after_program(0, bytes, has_finished)
  view.program_is_seen(model, sector, 0, bytes, has_finished)
  view.word_programmed(cells, 0, bytes, has_finished, 0)
  view.word_programmed(cells, 0, bytes, has_finished, 8)
  prove every at in 16..57 { view.Word.at(after, at) == view.Word.at(cells, at) }

  prove View.of(after)
    == View { ..View.of(cells), header: View.of(cells).header.with_header(header, has_finished) }
}

proof fn mark_is_seen(model: Model, sector: Sector, row: Row, mark: Mark, has_finished: Bool) {
  spec cell = row.offset * 8 + mark - 1
  spec bytes = [~(u8(1) << (cell % 8))]

  claim Survey.of(model.after_program(sector, cell / 8, bytes, has_finished))
    == Survey.of(model).with_mark(sector, row, mark, has_finished)

  cells = model.sectors[sector]
  after = cells.after_program(cell / 8, bytes, has_finished)
  view.program_is_seen(model, sector, cell / 8, bytes, has_finished)
  view.word_cell_cleared(cells, row.offset, mark - 1, has_finished)
  prove every at in 0..57 {
    if at + 8 <= row.offset or row.offset + 8 <= at {
      view.Word.at(after, at) == view.Word.at(cells, at)
    }
  }

  prove View.of(after) == View.of(cells).with_mark(row, mark, has_finished)
}
