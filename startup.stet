// How a startup finds the totals, and makes its answer final.
//
// One cell decides whether an increment or a reading counts. A startup can't tell a shaky cell from
// a firm one, but it knows where they may be: after the record of the last committed frame, and in
// any frame that was reserved after it. So it reads that frame once, and seals off all of those
// with a fresh frame beyond them. Only then does it report a total, which no shaky cell can change
// any more.
//
// damage.stet has the checks that it makes on the way, and says how they fit together.

part of shakymeter

// The work of `open`, on a chip whose past the proofs may know.
internal fn Meter.recover(edit chip: Chip, channels: ChannelCount) -> Meter {
  proved require may_recover(chip, channels)
  proved require if chip.is_faithful() { chip.slots_used() < marks_in_row }

  claim if fails { chip.carries_on_from(old chip) }
  claim if chip.is_faithful() {
    succeeds or fails Fault or (fails WornOut and chip.is_worn_out())
  }

  claim if succeeds and result.chip.is_faithful() {
    (old chip).is_faithful() and (old chip).promise.allowed.has(result.totals)
  }

  // It goes past the frame of a meter that's still open.
  claim if succeeds and result.chip.is_faithful() and (old chip).is_at_rest() {
    result.chip.goes_on_from(old chip)
      and (result.tail.place != (old chip).promise.place
        or result.chip.last_frame() > (old chip).last_frame())
  }

  claim if succeeds { result.channels() == channels and not result.must_reopen }
  claim if succeeds and Flash.erase called { result.fits_promised_readings() }
  claim every Flash.sector_count() returned sectors { Flash.read.calls.size <= sectors + 3 }
  claim Flash.erase.calls.size <= 1
  claim if fails Damaged { Flash.erase never called }
  claim (fails Fault) == has_faulted()
  claim before Flash.program(_, _, _) { not has_faulted() }
  claim before Flash.erase(_) { not has_faulted() }
  claim if succeeds {
    frame.append(totals: result.totals) returned _
      or handover.start(totals: result.totals) returned _
  }

  // The proofs would miss an operation that went round the Chip, or through a duplicate.
  claim never uses Flash except [Chip.sector_count, Chip.read, Chip.program, Chip.erase]
  claim before Flash.program(_, _, _) { Chip.duplicate never called }
  claim before Flash.erase(_) { Chip.duplicate never called }

  (place, head) = recover_sector(edit chip, channels)
  totals = read_totals(edit chip, place, head)
  tail = seal(edit chip, Tail { place, index: head.last(:reserved) }, Log.of(head), totals)
  proof may_allow(chip, tail, totals, Allowed.only(totals))
  chip.allow(proof_only(Allowed.only(totals)))
  Meter { chip: chip.duplicate(), tail, totals }
}

// Writes the totals as a frame of ticks after `last`, which is in the next sector if need be.
fn seal(edit chip: Chip, last: Tail, log: Log, totals: Totals) -> Tail fails Fault | WornOut {
  proved require handover.may_start(chip, last.place, log, totals)
  proved require if chip.is_faithful() {
    last.index >= chip.frames(last.place.sector).reserved.firm()
  }

  spec has_space = not last.place.is_new()
    and not log.has_begun()
    and last.index + 1 < frame.count(totals.channels)

  claim chip.carries_on_from(old chip)
  claim if fails WornOut and chip.is_faithful() { chip.is_worn_out() }
  claim if succeeds {
    result.index < frame.count(totals.channels) and not result.place.is_new()
  }

  claim if succeeds {
    result.index == if Flash.erase called { 0 } else { last.index + 1 }
  }

  claim Flash.erase.calls.size <= if has_space { 0 } else { 1 }
  claim if succeeds {
    frame.append(totals: totals) returned _ or handover.start(totals: totals) returned _
  }

  claim (fails Fault) == has_faulted()
  claim before Flash.program(_, _, _) { not has_faulted() }
  claim before Flash.erase(sector) { sector != last.place.sector and not has_faulted() }
  claim if succeeds and chip.is_faithful() {
    has_begun_frame(chip, old chip, result, totals, :ticks)
  }

  if last.place.is_new() or log.has_begun() or last.index + 1 >= frame.count(totals.channels) {
    move_on(edit chip, last.place, log, totals)
  } else {
    append_frame(edit chip, last, totals, :ticks)
  }
}

// Returns the current sector and its head, after finishing any move that's to be kept. The sector's
// header is then firm.
fn recover_sector(edit chip: Chip, channels: ChannelCount) -> (Place, Head) {
  proved require may_recover(chip, channels)

  claim chip.carries_on_from(old chip)
  claim if chip.is_faithful() {
    succeeds or fails Fault or (fails WornOut and chip.is_worn_out())
  }

  claim if succeeds and chip.is_faithful() {
    is_current(chip, result.0, result.1) and chip.slots_used() <= (old chip).slots_used()
  }

  claim if succeeds and chip.is_faithful() and (old chip).is_at_rest() {
    chip.survey() == (old chip).survey() and chip.promise.place == (old chip).promise.place
  }

  claim if succeeds { result.0.header.channels == channels }
  claim every Flash.sector_count() returned sectors {
    Flash.read.calls.size <= sectors + if fails or result.0.is_new() { 3 } else { 2 }
  }

  claim Flash.erase never called
  claim (fails Fault) == has_faulted()
  claim before Flash.program(_, _, _) { not has_faulted() }

  (place, head, logs) = find_newest_sector(edit chip, channels)
  proof logs_agree(chip, place, logs)
  check_heads(place, head, logs)
  from = handover.follow_logs(place, logs)
  moved = handover.finish(edit chip, from, logs[from.sector]) else {
    // The logs only lead on to a place whose move is sure to be finished. So they led nowhere, and
    // the meter is where the newest header says.
    prove from == place
    proof header_may_be_repeated(chip)
    if place.is_new() {
      proof if chip.is_faithful() { unfold is_kept(chip.survey(), chip.promise) }
      check_first_sector(edit chip, logs[place.sector], channels)
    } else {
      // A shaky header may read as blank tomorrow, and nothing else says what the settings are.
      write_header(edit chip, place.sector, place.header)
    }

    return (place, head)
  }

  // The logs aren't followed past a move in the last slot, so the meter may have left this one too.
  moved_head = Head.read(edit chip, moved.sector)
  if moved_head.header() != moved.header or logs[moved.sector].says_keep() {
    fail Damaged { sector: moved.sector }
  }

  (moved, moved_head)
}

// Reads each sector's head once, and returns the one whose header has the highest generation, along
// with all of their logs. If none has a header, that's the last sector, at generation 0.
fn find_newest_sector(edit chip: Chip, channels: ChannelCount) -> (Place, Head, Logs) {
  proved require may_recover(chip, channels)

  claim chip.survey().is_after_read((old chip).survey())
  claim if chip.is_faithful() { succeeds or fails Fault }
  claim if succeeds and chip.is_faithful() {
    may_be_found(chip.survey(), chip.promise.place, result.0)
      and chip.view(result.0.sector).may_read_as(result.1)
      and (result.1.header() is not none or result.1.is_unused())
      and handover.are_read_from(result.2, chip.survey())
  }

  claim if succeeds { result.0.header.channels == channels }
  claim if succeeds and not result.0.is_new() { result.1.header() == result.0.header }
  claim every Flash.sector_count() returned sectors { Flash.read.calls.size <= sectors }
  claim (fails Fault) == has_faulted()

  sectors = chip.sector_count()
  var sector = sectors - 1
  var head = Head.read(edit chip, sector)
  var logs: Logs = [Log {}; max_sectors]
  logs[sector] = Log.of(head)
  for other in 0..sectors - 1 {
    invariant chip.survey().is_after_read((old chip).survey())
    invariant sector < sectors and (sector == sectors - 1 or (head.header()?.generation else 0) > 0)
    invariant if chip.is_faithful() {
      sectors == chip.survey().sector_count
        and chip.view(sector).may_read_as(head)
        and is_no_newer(chip.view(sectors - 1), head)
        and every passed in 0..other { is_no_newer(chip.view(passed), head) }
    }

    invariant if chip.is_faithful() {
      logs[sectors - 1].may_be_read_from(chip.view(sectors - 1).log)
        and every passed in 0..other { logs[passed].may_be_read_from(chip.view(passed).log) }
    }

    other_head = Head.read(edit chip, other)
    logs[other] = Log.of(other_head)
    if generation_of(other_head) > generation_of(head) { (sector, head) = (other, other_head) }
  }

  proof newest_is_found(chip, sectors, sector, head)
  header = head.header() else Header { generation: 0, channels, sectors }
  if header.channels != channels or header.sectors != sectors {
    fail OtherLayout { channels: header.channels, sectors: header.sectors }
  }

  (Place { sector, header }, head, logs)
}

fn generation_of(head: Head) -> u32 { head.header()?.generation else 0 }

// Reads the last frame that was committed. Its record is firm, so one that isn't whole is damage,
// and falling back on an earlier frame would report too little.
fn read_totals(edit chip: Chip, place: Place, head: Head) -> Totals {
  proved require chip.keeps_promise(), not chip.is_faithful() or is_current(chip, place, head)

  claim chip.survey().is_after_read((old chip).survey())
  claim if chip.is_faithful() { succeeds or fails Fault }
  claim if succeeds and chip.is_faithful() { chip.promise.allowed.has(result) and result.is_tidy() }
  claim if succeeds { result.channels == place.header.channels }
  claim Flash.read.calls.size <= if place.is_new() { 0 } else { 1 }
  claim (fails Fault) == has_faulted()

  proof last_frame_is_allowed(chip, place, head)
  channels = place.header.channels
  if place.is_new() { return Totals { channels } }
  read_last_frame(edit chip, place.sector, head, channels)
    else fail Damaged { sector: place.sector }
}

// Returns none if the marks or the frame can't be the meter's.
fn read_last_frame(edit chip: Chip, sector: Sector, head: Head, channels: ChannelCount) -> Totals? {
  index = head.last(:committed)
  if not (index <= head.last(:reserved) < frame.count(channels)) { return none }
  Frame.read(edit chip, sector, index, channels).totals()
}
