// Why each step of a move keeps the promise, whether or not it finishes.

part of handover

// Whether the cells may read as this log.
pub spec fn Log.may_be_read_from(self, cells: LogCells) -> Bool {
  cells.opened.may_end_at(@opened)
    and cells.erasing.may_end_at(@erasing)
    and cells.filled.may_end_at(@filled)
    and cells.kept.may_end_at(@kept)
}

// Whether each sector's cells may read as its log.
pub spec fn are_read_from(logs: Logs, survey: Survey) -> Bool {
  every sector in 0..min(survey.sector_count, max_sectors) {
    logs[sector].may_be_read_from(survey.views[sector].log)
  }
}

// Whether these logs lead a startup to no other place.
pub spec fn agree_with(logs: Logs, place: Place) -> Bool {
  not (logs[place.sector].says_keep() and logs[following(place)].says_keep())
}

// Whether the move is over, so that every startup finds `to`.
pub spec fn has_arrived(survey: Survey, promise: Promise, to: Place) -> Bool {
  promise.place == to
    and not to.is_new()
    and is_settled(survey.views[to.sector], to)
    and survey.views[to.sector].log.is_blank()
}

// Whether every startup finds `from`, and `to` is the place after it.
spec fn is_leaving(survey: Survey, promise: Promise, from: Place, to: Place) -> Bool {
  is_kept(survey, promise)
    and promise.place == from
    and is_next(from, to)
    and is_settled(survey.views[from.sector], from)
}

spec fn is_next(from: Place, to: Place) -> Bool {
  not to.is_new()
    and from == preceding(to)
    and to.sector == following(from)
    and to.sector != from.sector
}

// Whether `to` has allowed totals, so that the log in `from` may say to keep it.
spec fn may_keep(survey: Survey, promise: Promise, from: Place, to: Place) -> Bool {
  next = survey.views[to.sector]
  is_kept(survey, promise)
    and is_next(from, to)
    and is_settled(survey.views[from.sector], from)
    and is_filled(next, to)
    and frame.gives(next.frames, to.header.channels, promise.allowed)
    and if promise.place == from {
      next.header.is_blank()
    } else {
      promise.place == to
        and survey.views[from.sector].log.must_say_keep()
        and not is_settled(next, to)
    }
}

pub spec fn may_start(chip: Chip, from: Place, log: Log, totals: Totals) -> Bool {
  not chip.is_faithful()
    or (chip.keeps_promise()
      and chip.promise.place == from
      and is_settled(chip.view(from.sector), from)
      and log.may_be_read_from(chip.view(from.sector).log)
      and chip.slots_used() < marks_in_row
      and chip.promise.allowed.has(totals)
      and totals.is_tidy())
}

pub spec fn may_finish(chip: Chip, from: Place, log: Log) -> Bool {
  not chip.is_faithful()
    or (chip.keeps_promise()
      and may_be_found(chip.survey(), chip.promise.place, from)
      and log.may_be_read_from(chip.view(from.sector).log))
}

// Whether no read of the log says to keep the next sector.
spec fn may_erase(chip: Chip, from: Place, to: Place) -> Bool {
  not chip.is_faithful()
    or (is_leaving(chip.survey(), chip.promise, from, to)
      and chip.view(from.sector).log.opened.firm() > 0
      and not chip.view(from.sector).log.may_say_keep())
}

spec fn may_fill(chip: Chip, from: Place, to: Place, totals: Totals) -> Bool {
  may_erase(chip, from, to)
    and (not chip.is_faithful()
      or (chip.promise.allowed.has(totals)
        and totals.is_tidy()
        and totals.channels == to.header.channels))
}

// `opened` and `erasing` never put `kept` in force.
proof fn attempt_may_be_logged(chip: Chip, from: Place, to: Place, row: Row, slot: Mark) {
  spec log = chip.view(from.sector).log
  spec is_due = if row == :opened {
    slot <= log.filled.traced() + 1
  } else {
    row == :erasing and slot <= log.opened.firm()
  }

  require if chip.is_faithful() { is_leaving(chip.survey(), chip.promise, from, to) and is_due }

  claim if chip.is_faithful() {
    is_leaving(chip.survey().with_mark(from.sector, row, slot, false), chip.promise, from, to)
      and is_leaving(chip.survey().with_mark(from.sector, row, slot, true), chip.promise, from, to)
  }
}

// While no read says to keep the next sector, all that matters there is its header.
proof fn next_may_change(chip: Chip, from: Place, to: Place) {
  require may_erase(chip, from, to)
  claim if chip.is_faithful() { chip.view(to.sector).header.is_older(from.header.generation) }
  claim every view: View {
    if chip.is_faithful() and view.header.is_older(from.header.generation) {
      is_kept(chip.survey().with_view(to.sector, view), chip.promise)
    }
  }
}

proof fn kept_sector_is_filled(chip: Chip, from: Place, log: Log) {
  require may_finish(chip, from, log)
  claim if chip.is_faithful() and not log.says_keep() { chip.promise.place == from }
  claim if chip.is_faithful() and log.says_keep() {
    log.opened > 0 and every to: Place {
      not is_next(from, to) or may_keep(chip.survey(), chip.promise, from, to)
    }
  }

  unfold is_kept(chip.survey(), chip.promise)
}

proof fn first_record_is_whole(chip: Chip, to: Place, first: Frame) {
  spec channels = to.header.channels
  spec cells = frame.span(chip.frames(to.sector).body, channels, 0)

  require if chip.is_faithful() {
    is_filled(chip.view(to.sector), to) and cells.allows(first.content())
  }

  claim if chip.is_faithful() {
    first.content() == cells.low == cells.high and frame.is_whole(first.content(), channels, :ticks)
  }

  // A frame with no shaky cell only reads one way.
  if chip.is_faithful() { frame.firm_record_reads(cells, channels, first.content()) }
}

proof fn choice_may_be_logged(chip: Chip, from: Place, to: Place, row: Row, slot: Mark) {
  spec log = chip.view(from.sector).log
  spec is_due = match row {
    :opened => slot <= log.opened.traced()
    :filled => slot <= log.opened.firm()
    :kept => slot <= log.filled.firm()
    else => false
  }

  require if chip.is_faithful() { may_keep(chip.survey(), chip.promise, from, to) and is_due }

  claim if chip.is_faithful() {
    may_keep(chip.survey().with_mark(from.sector, row, slot, false), chip.promise, from, to)
  }

  claim if chip.is_faithful() {
    may_keep(chip.survey().with_mark(from.sector, row, slot, true), chip.promise, from, to)
  }
}

// Once any of its cells is programmed, a startup may find the new header, or may still miss it.
proof fn header_may_be_begun(chip: Chip, from: Place, to: Place) {
  spec moved = Promise { ..chip.promise, place: to }
  spec torn = chip.survey().with_header(to.sector, to.header, false)
  spec done = chip.survey().with_header(to.sector, to.header, true)

  require if chip.is_faithful() {
    may_keep(chip.survey(), chip.promise, from, to) and chip.view(from.sector).log.must_say_keep()
  }

  claim if chip.is_faithful() {
    is_kept(torn, moved) and is_kept(done, moved) and has_arrived(done, moved, to)
  }
}
