// Moves the meter from a full sector to the next one.
//
// A half-erased sector can read as anything, including what it held before. So its own cells can't
// say whether it's fit to use, and the old sector keeps a log of the move instead. Each attempt has
// a slot in the log, which is one mark in each of four rows:
//
//   1. set `opened`    so that no startup takes this slot for unused
//   2. set `erasing`   which overrules `kept` in any earlier slot
//   3. erase the next sector, and write the totals as its frame 0
//   4. set `filled`    so that no startup erases under this slot again
//   5. set `kept`      which overrules `erasing` in this slot and any earlier one
//   6. write the next sector's header, which makes it the current one
//
// A startup that finds `kept` in force finishes the move, and any other starts it again. Either way
// it first makes its own choice firm, in a slot that's at least as late as any earlier choice. So a
// shaky `kept` can't vouch for a sector that has been half erased since, and a shaky `erasing`
// can't condemn one that's in use.
//
// A log stays until its own sector is erased. So the logs still lead to the current sector if
// headers are damaged, and a startup checks the newest header that it can read against them
// (damage.stet).

import ./chip { Chip, has_faulted, max_sectors }
import ./flash { Fault, Flash, Sector }
import ./frame { Frame, Totals }
import ./head { Head, Header, Mark, Row, marks_in_row, set_mark }
import ./promise { Promise, following, is_filled, is_kept, is_settled, may_be_found, preceding }
import ./view { LogCells, Survey, View }

part proofs/handover

// A sector, and the header that it has or will have. Generation 0 is the last sector of a new chip,
// which has no header and no totals, and only holds the log of the first move.
pub data Place { sector: Sector, header: Header } where sector < header.sectors

// The highest slot in which each mark reads as set.
pub data Log {
  opened: LastSlot = 0,
  erasing: LastSlot = 0,
  filled: LastSlot = 0,
  kept: LastSlot = 0,
}

// It's a byte, since a startup has every sector's log on its stack.
type LastSlot = u8 where it <= marks_in_row

// What one read of each sector's log gave.
pub type Logs = [Log; max_sectors]

// The flash holds something that neither the meter nor a power cut could have left there.
pub data Damaged { sector: Sector }

Damaged is Shown {
  fn text(self) -> Text { "flash sector {@sector} is damaged, or holds something else" }
}

// The header can't count another erase. No real chip lasts for that many.
pub data WornOut {}

WornOut is Shown {
  fn text(self) -> Text { "the flash has been erased 2^32 - 1 times" }
}

pub fn Place.is_new(self) -> Bool { @header.generation == 0 }

fn Place.next(self) -> Place fails WornOut {
  generation = @header.generation.checked_add(1) else fail WornOut {}
  Place { sector: @next_sector(), header: Header { ..@header, generation } }
}

fn Place.next_sector(self) -> Sector {
  if @sector + 1 < @header.sectors { @sector + 1 } else { 0 }
}

pub fn Place.previous_sector(self) -> Sector {
  (if @sector > 0 { @sector } else { @header.sectors }) - 1
}

pub fn Log.of(head: Head) -> Log {
  Log {
    opened: u8(head.last(:opened)),
    erasing: u8(head.last(:erasing)),
    filled: u8(head.last(:filled)),
    kept: u8(head.last(:kept)),
  }
}

// Once a move has begun, the old sector's totals may have been copied, so it takes no more frames.
pub fn Log.has_begun(self) -> Bool { @opened > 0 }

pub fn Log.says_keep(self) -> Bool { @kept > 0 and @kept >= @erasing }

// Whether the next sector is sure to have been filled. In the last slot, an erase may follow
// `kept`.
pub fn Log.vouches_for_next(self) -> Bool { @has_begun() and @says_keep() and @kept < marks_in_row }

// Whether the latest attempt began to erase the next sector, and didn't go on to fill it.
//
// `erasing > filled` would say that, but then one decayed mark could make a finished move look
// unfinished, and get a good chip refused. So `kept` covers for a `filled` that has faded, and a
// stray `erasing` doesn't count unless its slot was opened.
pub fn Log.says_erasing(self) -> Bool { @opened >= @erasing > max(@filled, @kept) }

// A slot that isn't `filled` can't have a shaky `kept`, so it serves again, and an interrupted
// erase uses up nothing. Only a cut in step 4 or 5 does. When none is left, the last slot is reused
// so that the meter can still start, and `finish` makes up for that as far as it can.
fn Log.slot_for_erase(self) -> Mark {
  if @filled < @opened or @opened == marks_in_row { @opened } else { @opened + 1 }
}

// Returns the place whose log a startup has to act on. That's `newest`, which has the newest header
// that could be read, unless the logs show that the meter has also left the sectors after it.
pub fn follow_logs(newest: Place, logs: Logs) -> Place fails WornOut {
  claim if agree_with(logs, newest) { succeeds and result == newest }
  claim if succeeds { result == newest or logs[result.sector].vouches_for_next() }
  claim if succeeds { result.header.channels == newest.header.channels }

  if not logs[newest.sector].vouches_for_next() { return newest }

  // The last move can't have led back to `newest`.
  var place = newest
  for _ in 0..newest.header.sectors - 2 {
    if not logs[place.next_sector()].vouches_for_next() { break }
    place = place.next()
  }

  place
}

// Erases the next sector and moves there, with `totals` as its frame 0. The header of `from` has to
// be firm, since the next sector may hold the only other one.
pub fn start(edit chip: Chip, from: Place, log: Log, totals: Totals) -> Place
    fails Fault | WornOut {
  proved require may_start(chip, from, log, totals)

  claim chip.carries_on_from(old chip)
  claim (fails Fault) == has_faulted()
  claim if fails WornOut and chip.is_faithful() { chip.is_worn_out() }
  claim if succeeds and chip.is_faithful() {
    has_arrived(chip.survey(), chip.promise, result)
      and frame.is_fresh(chip.frames(result.sector), 0, totals, :ticks)
  }

  claim if succeeds and chip.is_faithful() { chip.goes_on_from(old chip) and result != from }

  // Nothing is written to the next sector until this very call has erased it completely.
  claim before Flash.program(sector, _, _) {
    sector == from.sector or Flash.erase(sector) returned _
  }

  claim before Flash.program(_, _, _) { not has_faulted() }
  claim before Flash.erase(sector) { sector != from.sector and not has_faulted() }
  claim Flash.erase.calls.size <= 1
  claim if succeeds { Flash.erase called and not result.is_new() }

  to = from.next()
  proof if chip.is_faithful() { unfold is_kept(chip.survey(), chip.promise) }
  slot = log.slot_for_erase()
  proof attempt_may_be_logged(chip, from, to, :opened, slot)
  set_mark(edit chip, from.sector, :opened, slot)
  proof attempt_may_be_logged(chip, from, to, :erasing, slot)
  set_mark(edit chip, from.sector, :erasing, slot)
  prove if chip.is_faithful() { chip.view(from.sector).log.opened.firm() == slot }
  fill(edit chip, from, to, totals)
  keep(edit chip, from, slot, to)
  to
}

// Finishes an interrupted move, if the log says to keep what it wrote. Otherwise returns none.
pub fn finish(edit chip: Chip, from: Place, log: Log) -> Place? fails Fault | Damaged | WornOut {
  proved require may_finish(chip, from, log)

  claim chip.carries_on_from(old chip)
  claim (fails Fault) == has_faulted()
  claim if fails WornOut and chip.is_faithful() { chip.is_worn_out() }
  claim before Flash.program(_, _, _) { not has_faulted() }
  claim Flash.read.calls.size <= 1
  claim if succeeds and result is some(to) {
    to.header.channels == from.header.channels
      and not to.is_new()
      and to.sector == following(from)
      and log.says_keep()
  }

  claim if succeeds and log.vouches_for_next() { result is not none }
  claim if chip.is_faithful() { never fails Damaged }
  claim if succeeds and chip.is_faithful() {
    if result is some(to) {
      has_arrived(chip.survey(), chip.promise, to)
    } else {
      chip.promise.place == from and chip.survey() == (old chip).survey()
    }
  }

  proof kept_sector_is_filled(chip, from, log)
  if not log.says_keep() { return none }
  slot = Mark.of(log.opened) else fail Damaged { sector: from.sector }
  to = from.next()
  prove if chip.is_faithful() { may_keep(chip.survey(), chip.promise, from, to) }
  first = Frame.read(edit chip, to.sector, 0, to.header.channels)
  base = first.base()
  proof first_record_is_whole(chip, to, first)

  // Only in the last slot may an erase have followed `kept`. So there, the record has to speak for
  // itself, and is programmed again in case it's shaky.
  if log.kept == marks_in_row {
    frame.write_record(edit chip, to.sector, 0, try base)
  } else if base is none {
    fail Damaged { sector: to.sector }
  }

  // Programming a firm record again changes nothing.
  prove if chip.is_faithful() { chip.survey() == (old chip).survey() }
  proof choice_may_be_logged(chip, from, to, :opened, slot)
  set_mark(edit chip, from.sector, :opened, slot)
  keep(edit chip, from, slot, to)
  to
}

fn fill(edit chip: Chip, from: Place, to: Place, totals: Totals) fails Fault {
  proved require may_fill(chip, from, to, totals)

  claim chip.keeps_promise() and chip.is_faithful() == (old chip).is_faithful()
  claim if chip.is_faithful() { chip.view(from.sector) == (old chip).view(from.sector) }
  claim every other in 0..max_sectors {
    other == to.sector or chip.view(other) == (old chip).view(other)
  }

  claim if succeeds and chip.is_faithful() {
    may_keep(chip.survey(), chip.promise, from, to)
      and frame.is_fresh(chip.frames(to.sector), 0, totals, :ticks)
  }

  proof next_may_change(chip, from, to)
  chip.erase(to.sector)
  spec erased = chip.frames(to.sector)
  proof next_may_change(chip, from, to)
  frame.write_record(edit chip, to.sector, 0, totals)
  proof if chip.is_faithful() {
    frame.first_record_seals(erased, chip.frames(to.sector).body, totals)
    frame.sealed_frame_gives(chip.frames(to.sector), 0, totals, chip.promise.allowed)
  }
}

fn keep(edit chip: Chip, from: Place, slot: Mark, to: Place) fails Fault {
  proved require if chip.is_faithful() {
    may_keep(chip.survey(), chip.promise, from, to)
      and chip.view(from.sector).log.opened.firm() == slot
  }

  claim chip.carries_on_from(old chip) and chip.frames(to.sector) == (old chip).frames(to.sector)
  claim if succeeds and chip.is_faithful() { has_arrived(chip.survey(), chip.promise, to) }
  claim every sector in 0..max_sectors {
    chip.view(sector).is_left() == (old chip).view(sector).is_left()
  }

  proof choice_may_be_logged(chip, from, to, :filled, slot)
  set_mark(edit chip, from.sector, :filled, slot)
  proof choice_may_be_logged(chip, from, to, :kept, slot)
  set_mark(edit chip, from.sector, :kept, slot)
  proof header_may_be_begun(chip, from, to)
  chip.promise = proof_only(Promise { ..chip.promise, place: to })
  head.write_header(edit chip, to.sector, to.header)
}
