// A startup's checks that a chip is what its headers say. Power cuts alone never fail one. They
// only read the flash, and come before any erase, so a chip that's refused keeps its totals.
//
// A chip with no header looks new, and starting it from 0 would erase any totals that it has. So it
// has to pass three checks, each of which catches a meter that was in a different place when its
// headers were lost:
//
//   1. It was counting in the last sector. That sector then has marks for frames, or what's left of
//      a header, though a new chip only uses its log.
//   2. It had got as far as leaving the last sector but one, whose log then shows a move. This
//      catches a meter that had only just arrived in the last sector, and set no mark there.
//   3. It was in sector 0, and the log of its move there is gone, as on two sectors once the next
//      move has erased it. Sector 0 then has what's left of a header.
//
// `check_heads` makes the first two, before anything is written. The startup then finishes any move
// that the logs say to keep, and goes on from there. If there's none, it's about to start from 0,
// and only then does `check_first_sector` make the third, which takes more reads.
//
// A chip that has a header gets one check here, which is that a cut erase hasn't merely spared it.
// Any other damage is refused by the code that reads the log or the record in question.

part of shakymeter

// Checks the newest place that was found against what was read of each sector's head.
fn check_heads(newest: Place, head: Head, logs: Logs) fails Damaged {
  if head.header() is none and not head.is_unused() { fail Damaged { sector: newest.sector } }
  if is_overruled(newest, logs) { fail Damaged { sector: newest.previous_sector() } }
}

// Whether the log before this place shows that it isn't what it seems: a chip that looks new has
// been used, or a header is only what a cut erase has spared.
fn is_overruled(place: Place, logs: Logs) -> Bool {
  // The meter has left this place, so the startup follows the logs to a later one.
  own = logs[place.sector]
  if own.vouches_for_next() { return false }

  // On two sectors, a move from here erases the sector before, whose log may then be anything.
  if place.header.sectors == 2 and own.has_begun() { return false }
  before = logs[place.previous_sector()]
  if place.is_new() { before.has_begun() } else { before.says_erasing() }
}

// Checks that a chip that's about to start from 0 has no totals in sector 0. `log` is the last
// sector's.
fn check_first_sector(edit chip: Chip, log: Log, channels: ChannelCount) fails Fault | Damaged {
  claim chip.survey().is_after_read((old chip).survey())
  claim if chip.is_faithful() and (old chip).view(0).header.is_blank() { never fails Damaged }
  claim Flash.read.calls.size <= 2
  claim (fails Fault) == has_faulted()

  head = Head.read(edit chip, 0)
  if head.has_blank_header() { return }
  if not log.has_begun() { fail Damaged { sector: 0 } }

  // Either a new chip's first erase was cut and scrambled the header, or the log is what a cut
  // erase left of an older one. Only in the second case has anything been counted.
  totals = read_last_frame(edit chip, 0, head, channels) else return
  if totals != Totals { channels } { fail Damaged { sector: 0 } }
}
