// A sector's cells, sorted into the parts of its format. The proofs of recovery read this view, and
// head.stet and frame.stet prove what each of their reads and writes means in it.

import ./cells { Cells, cleared, is_between }
import ./chip { Model, max_sectors }
import ./flash { Sector, sector_size }
import ./head { Head, Header, Mark, Row, encode_header, head_size }

part proofs/view

pub const ones: u64 = 0xffff_ffff_ffff_ffff

// Eight bytes of a head, at their lowest and at their highest.
pub spec data Word { low: u64, high: u64 }

pub spec data HeaderCells { word: Word, complement: Word }
pub spec data LogCells { opened: Word, erasing: Word, filled: Word, kept: Word }

// All that follows the head.
pub spec data Body { low: List<u8>, high: List<u8> }
  where low.size == sector_size - head_size and high.size == sector_size - head_size

// Any run of bytes, such as a frame.
pub spec data Span { low: List<u8>, high: List<u8> }

pub spec data FrameCells { reserved: Word, committed: Word, body: Body }

pub spec data View { header: HeaderCells, frames: FrameCells, log: LogCells, is_half_erased: Bool }

// The model of a whole chip, with a view of each sector.
pub spec data Survey {
  sector_count: Int,
  views: List<View>,
  is_faithful: Bool,
  has_used_half_erased: Bool,
} where views.size == max_sectors

pub spec fn Survey.of(model: Model) -> Survey {
  opaque

  Survey {
    sector_count: model.sector_count,
    views: model.sectors.map(cells => View.of(cells)),
    is_faithful: model.is_faithful,
    has_used_half_erased: model.has_used_half_erased,
  }
}

pub spec fn Survey.with_mark(
  self,
  sector: Sector,
  row: Row,
  mark: Mark,
  has_finished: Bool,
) -> Survey {
  @programmed(sector, @views[sector].with_mark(row, mark, has_finished))
}

pub spec fn Survey.with_header(self, sector: Sector, header: Header, has_finished: Bool) -> Survey {
  view = @views[sector]
  @programmed(sector, View { ..view, header: view.header.with_header(header, has_finished) })
}

// Whether this follows a read, which changes no cell.
pub spec fn Survey.is_after_read(self, before: Survey) -> Bool {
  self == Survey { ..before, is_faithful: @is_faithful }
    and (before.is_faithful or not @is_faithful)
}

pub spec fn Survey.with_frames(self, sector: Sector, frames: FrameCells) -> Survey {
  @programmed(sector, View { ..@views[sector], frames })
}

pub spec fn Survey.with_view(self, sector: Sector, view: View) -> Survey {
  Survey { ..self, views: @views.with_item_at(sector, view) }
}

pub spec fn Survey.programmed(self, sector: Sector, view: View) -> Survey {
  is_unsafe = @has_used_half_erased or @views[sector].is_half_erased
  Survey { ..@with_view(sector, view), has_used_half_erased: is_unsafe }
}

pub spec fn View.of(cells: Cells) -> View {
  opaque

  View {
    header: HeaderCells { word: Word.at(cells, 0), complement: Word.at(cells, 8) },
    frames: FrameCells {
      reserved: Word.at(cells, Row.reserved.offset),
      committed: Word.at(cells, Row.committed.offset),
      body: Body.of(cells),
    },
    log: LogCells {
      opened: Word.at(cells, Row.opened.offset),
      erasing: Word.at(cells, Row.erasing.offset),
      filled: Word.at(cells, Row.filled.offset),
      kept: Word.at(cells, Row.kept.offset),
    },
    is_half_erased: cells.is_half_erased,
  }
}

pub spec fn View.row(self, row: Row) -> Word {
  match row {
    :reserved => @frames.reserved
    :committed => @frames.committed
    :opened => @log.opened
    :erasing => @log.erasing
    :filled => @log.filled
    :kept => @log.kept
  }
}

pub spec fn View.with_mark(self, row: Row, mark: Mark, has_finished: Bool) -> View {
  marked = @row(row).with_mark(mark, has_finished)
  match row {
    :reserved => View { ..self, frames: FrameCells { ..@frames, reserved: marked } }
    :committed => View { ..self, frames: FrameCells { ..@frames, committed: marked } }
    :opened => View { ..self, log: LogCells { ..@log, opened: marked } }
    :erasing => View { ..self, log: LogCells { ..@log, erasing: marked } }
    :filled => View { ..self, log: LogCells { ..@log, filled: marked } }
    :kept => View { ..self, log: LogCells { ..@log, kept: marked } }
  }
}

// Whether a read of the sector may give this head.
pub spec fn View.may_read_as(self, head: Head) -> Bool {
  @header.may_read_as(head.header())
    and @frames.reserved.may_end_at(head.last(:reserved))
    and @frames.committed.may_end_at(head.last(:committed))
    and @log.opened.may_end_at(head.last(:opened))
    and @log.erasing.may_end_at(head.last(:erasing))
    and @log.filled.may_end_at(head.last(:filled))
    and @log.kept.may_end_at(head.last(:kept))
    and (not @header.is_blank() or head.has_blank_header())
    and (not @is_unused() or head.is_unused())
}

pub spec fn View.is_erased(self) -> Bool {
  not @is_half_erased and @header.is_blank() and @frames.is_blank() and @log.is_blank()
}

// An erase that's interrupted can only take away from a header.
pub spec fn View.is_after_erase(self, before: View, has_finished: Bool) -> Bool {
  if has_finished {
    @is_erased()
  } else if before.header.is_blank() {
    @header.is_blank()
  } else {
    before.header.written() is none or @header.written() == before.header.written()
  }
}

// Whether every read shows a move out of the sector.
pub spec fn View.is_left(self) -> Bool { @log.erasing.firm() > 0 }

pub spec fn View.is_unused(self) -> Bool {
  @header.is_blank() and @frames.reserved.traced() == 0 and @frames.committed.traced() == 0
}

pub spec fn HeaderCells.is_blank(self) -> Bool {
  opaque

  claim if result { @written() is none }

  @word == Word { low: ones, high: ones } and @complement == Word { low: ones, high: ones }
}

// The header that these cells were programmed with, however shaky they are.
pub spec fn HeaderCells.written(self) -> Header? {
  opaque

  if @word.allows(@word.low) and @complement.allows(@complement.low) {
    head.decode_header(@word.low, @complement.low)
  } else {
    none
  }
}

pub spec fn HeaderCells.is_firm(self) -> Bool {
  opaque

  @word.low == @word.high and @complement.low == @complement.high
}

pub spec fn HeaderCells.may_read_as(self, header: Header?) -> Bool {
  if @is_blank() {
    header is none
  } else {
    @written() is none or header == @written() or (header is none and not @is_firm())
  }
}

pub spec fn HeaderCells.with_header(self, header: Header, has_finished: Bool) -> HeaderCells {
  opaque

  claim if @is_blank() or @written() == header { result.written() == header }
  claim if (@is_blank() or @written() == header) and has_finished { result.is_firm() }
  claim if @written() == header and @is_firm() { result == self }

  word = encode_header(header)
  prove if head.decode_header(@word.low, @complement.low) == header {
    @word.low == word and @complement.low == ~word
  }

  after = HeaderCells {
    word: @word.after_program(word, has_finished),
    complement: @complement.after_program(~word, has_finished),
  }

  if @is_blank() or @written() == header {
    prove after.word.low == word and after.complement.low == ~word
    prove after.word.allows(word) and after.complement.allows(~word)
    prove after.written() == header
  }

  after
}

// Whether it can't read as a header of this generation or a later one.
pub spec fn HeaderCells.is_older(self, generation: u32) -> Bool {
  @is_blank() or (@written() is some(header) and header.generation < generation)
}

// Each mark of a slot is only begun once the marks that it relies on are firm.
pub spec fn LogCells.is_orderly(self) -> Bool {
  @opened.firm() <= @opened.traced() <= @filled.traced() + 1
    and @erasing.firm() <= @erasing.traced() <= @opened.firm()
    and @filled.firm() <= @filled.traced() <= @opened.firm()
    and @kept.firm() <= @kept.traced() <= @filled.firm()
}

pub spec fn LogCells.is_blank(self) -> Bool { @is_orderly() and @opened.traced() == 0 }

// Whether some read has `kept` in force.
pub spec fn LogCells.may_say_keep(self) -> Bool { @kept.traced() >= max(@erasing.firm(), 1) }

// Whether every read has.
pub spec fn LogCells.must_say_keep(self) -> Bool { @kept.firm() >= max(@erasing.traced(), 1) }

pub spec fn FrameCells.is_blank(self) -> Bool {
  @reserved.firm() == @reserved.traced() == 0
    and @committed.firm() == @committed.traced() == 0
    and @body.is_blank()
}

pub spec fn Body.of(cells: Cells) -> Body {
  Body { low: cells.low[head_size..], high: cells.high[head_size..] }
}

pub spec fn Body.is_blank(self) -> Bool {
  opaque

  Span { low: @low, high: @high }.is_blank()
}

pub spec fn Span.is_blank(self) -> Bool {
  @low == @high and every byte in @low { byte == 0xff }
}

pub spec fn Span.allows(self, bytes: [u8]) -> Bool {
  opaque

  bytes.size == @low.size == @high.size
    and every i in 0..bytes.size { is_between(@low[i], bytes[i], @high[i]) }
}

pub spec fn Span.is_after_program(
  self,
  before: Span,
  offset: Int,
  bytes: [u8],
  has_finished: Bool,
) -> Bool {
  is_cleared(@low, before.low, offset, bytes)
    and if has_finished {
      is_cleared(@high, before.high, offset, bytes)
    } else {
      @high == before.high
    }
}

pub spec fn is_cleared(after: [u8], before: [u8], offset: Int, bytes: [u8]) -> Bool {
  after.size == before.size and every at in 0..after.size {
    after[at]
      == if offset <= at < offset + bytes.size {
        before[at] & bytes[at - offset]
      } else {
        before[at]
      }
  }
}

pub spec fn Word.at(cells: Cells, offset: Int) -> Word {
  require 0 <= offset <= head_size - 8

  Word { low: cells.low.load_le64(offset), high: cells.high.load_le64(offset) }
}

pub spec fn Word.allows(self, bits: u64) -> Bool { @low & ~bits == 0 and bits & ~@high == 0 }

pub spec fn Word.after_program(self, bits: u64, has_finished: Bool) -> Word {
  Word { low: @low & bits, high: if has_finished { @high & bits } else { @high } }
}

// The highest mark of a row that always reads as set.
pub spec fn Word.firm(self) -> Int {
  opaque

  claim 0 <= result <= 64

  (~@high).bit_width()
}

// The highest mark of a row that may read as set.
pub spec fn Word.traced(self) -> Int {
  opaque

  claim 0 <= result <= 64

  (~@low).bit_width()
}

pub spec fn Word.is_traced(self, mark: Int) -> Bool {
  opaque

  claim if result { 1 <= mark <= @traced() }

  has_bit(~@low, mark - 1)
}

// Whether a read of the row may have this as its highest mark.
pub spec fn Word.may_end_at(self, last: Int) -> Bool {
  @firm() <= last <= @traced() and (last == 0 or @is_traced(last))
}

pub spec fn Word.with_mark(self, mark: Mark, has_finished: Bool) -> Word {
  opaque

  claim result.traced() == max(@traced(), mark)
  claim result.firm() == if has_finished { max(@firm(), mark) } else { @firm() }
  claim every other in 0..65 {
    result.is_traced(other) == (other == mark or @is_traced(other))
  }

  @after_program(~(u64(1) << (mark - 1)), has_finished)
}
