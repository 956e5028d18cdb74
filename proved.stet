// The rules that span many startups, proved of the real meter for a whole life, and of one that a
// newer meter has overtaken. Nothing runs this.
//
// The flash is any provider of the port, so any operation may fail, and each read may give anything
// that cells.stet allows. The rules are the `proved require` lines below. Each is stated as long as
// the chip `is_faithful`, which means that no read has gone outside that model.

import ./chip { Chip }
import ./flash { Fault, Flash, SectorCount }
import ./frame { Totals }
import ./head { marks_in_row }
import ./shakymeter {
  ChannelCount, Meter, MustReopen, Tail, TooLarge, Total, WornOut, is_overtaken,
}

pub data Increment { channel: Size, amount: Total }

// A call on an open meter. Making room adds 0 to each total, so every rule below says that it
// changes none.
pub type Call = increment(Increment) | reading(List<Int>) | make_room
pub type Event = open | call(Call)

// What the caller knows: the totals that it was last told, and what they'd be with the whole of
// an increment or a reading that has failed since. With no such call, the two are the same.
spec data Ledger { reported: List<Int>, attempted: List<Int> }

// Each day the meter is opened, and counts until its work is done or something fails.
//
// It begins on an erased chip, and stops once 64 calls in a row have failed, since a move's log may
// then be out of slots (README.md).
pub fn live(channels: ChannelCount, sectors: SectorCount, days: [List<Call>]) uses Flash {
  // Nothing swaps the chip for one whose past is forgotten, of which the rules would say nothing.
  claim never uses Chip.unknown
  claim Chip.erased.calls.size <= 1

  var chip = Chip.erased(channels, sectors), failures_in_row = 0
  var ledger: ProofOnly<Ledger> = proof_only(Ledger.of(Totals { channels }))
  for calls in days {
    invariant is_in_step(chip, ledger, channels)
    invariant not chip.is_faithful() or chip.slots_used() <= failures_in_row <= marks_in_row
    invariant failures_in_row >= 0

    if failures_in_row >= marks_in_row { return }
    var meter = Meter.recover(edit chip, channels) catch problem {
      only_fault_or_wear_stops_startup(chip, problem is Fault(_), problem is WornOut(_))
      half_erased_sector_is_not_used(chip)
      failures_in_row += 1
      continue
    }

    startup_reports_allowed_totals(meter, ledger)
    ledger = proof_only(Ledger.reported_by(meter))
    failures_in_row = Int(not count(edit meter, calls, edit ledger))
    chip = meter.chip.duplicate()
    half_erased_sector_is_not_used(chip)
  }
}

// Returns false if a call failed part way.
fn count(edit meter: Meter, calls: [Call], edit ledger: ProofOnly<Ledger>) -> Bool {
  proved require is_in_step(meter.chip, ledger, meter.channels()),
    has_totals(meter, ledger.reported)
  proved require ledger.attempted == ledger.reported

  claim is_in_step(meter.chip, ledger, (old meter).channels())
  claim if meter.chip.is_faithful() { meter.chip.slots_used() <= Int(not result) }

  for call in calls {
    invariant is_in_step(meter.chip, ledger, meter.channels())
      and has_totals(meter, ledger.reported)
    invariant ledger.attempted == ledger.reported

    if not call.is_valid(meter.channels()) { continue }
    spec raised = call.added_to(ledger.reported)
    call.make(edit meter) catch problem {
      newest_meter_is_not_refused(meter.chip, problem is MustReopen(_))
      if problem is TooLarge(_) { continue }
      ledger = proof_only(Ledger { ..ledger, attempted: raised })
      return false
    }

    ledger = proof_only(Ledger { reported: raised, attempted: raised })
    call_is_reported(meter, ledger)
  }

  true
}

// A newer meter is opened beside any meter that's in use. Any calls follow, until one fails for a
// reason other than TooLarge. Then the older meter makes the check that its calls claim to make
// before every write, on the cells as those calls have left them.
pub fn overtake(older: Meter, events: [Event]) uses Flash {
  proved require is_in_use(older)

  claim never uses Chip.unknown
  claim never uses Chip.erased

  var newest = open_beside(older)
  for event in events {
    invariant is_in_use(newest) and has_passed(newest.chip, older.tail)

    match event {
      :open => newest = open_beside(newest)
      :call(call) => {
        if not call.is_valid(newest.channels()) { continue }
        call.make(edit newest) catch TooLarge(_) {}
      }
    }
  }

  var chip = newest.chip.duplicate()
  is_refused = is_overtaken(edit chip, older.tail)
  older_meter_is_refused(chip, is_refused)
}

// Once any meter has made room, its next call doesn't erase, whatever the flash holds.
pub fn call_after_making_room(edit meter: Meter, call: Call) uses Flash {
  require call.is_valid(meter.channels())

  claim before Flash.erase(_) { not (Meter.make_room returned _) }

  meter.make_room()
  call.make(edit meter)
}

// Making room a second time succeeds, and doesn't touch the flash.
pub fn make_room_twice(edit meter: Meter) uses Flash {
  claim if Meter.make_room returned _ { succeeds }
  claim before Flash.read(_, _, _) { not (Meter.make_room returned _) }
  claim before Flash.program(_, _, _) { not (Meter.make_room returned _) }
  claim before Flash.erase(_) { not (Meter.make_room returned _) }

  meter.make_room()
  meter.make_room()
}

// Any other is the caller's mistake, and panics.
fn Call.is_valid(self, channels: ChannelCount) -> Bool {
  match self {
    :increment(increment) => increment.channel < channels
    :reading(amounts) => amounts.size == channels and amounts.all(amount => amount >= 0)
    :make_room => true
  }
}

fn Call.make(self, edit meter: Meter) {
  proved require @is_valid(meter.channels())

  match self {
    :increment(increment) => meter.add(increment.channel, increment.amount)
    :reading(amounts) => meter.add_reading(amounts)
    :make_room => meter.make_room()
  }
}

spec fn Call.amount_for(self, channel: Int) -> Int {
  match self {
    :increment(increment) => if channel == increment.channel { increment.amount } else { 0 }
    :reading(amounts) => amounts.get(channel) else 0
    :make_room => 0
  }
}

spec fn Call.added_to(self, totals: [Int]) -> List<Int> {
  claim result.size == totals.size
  claim every channel in 0..totals.size {
    result[channel] == totals[channel] + @amount_for(channel)
  }

  range_list(0, totals.size).map(channel => totals[channel] + @amount_for(channel))
}

fn open_beside(meter: Meter) -> Meter {
  proved require is_in_use(meter)

  claim if succeeds { is_in_use(result) and has_passed(result.chip, meter.tail) }
  claim if succeeds and result.chip.is_faithful() {
    meter.chip.is_faithful() and result.chip.goes_on_from(meter.chip)
  }

  var chip = meter.chip.duplicate()
  Meter.recover(edit chip, meter.channels())
}

// An interrupted increment or reading counts fully or not at all, on every channel at once, and
// nothing else changes. Since `live` then makes this answer the only one in the ledger, that choice
// is final.
fn startup_reports_allowed_totals(meter: Meter, ledger: ProofOnly<Ledger>) {
  proved require if meter.chip.is_faithful() {
    has_totals(meter, ledger.reported) or has_totals(meter, ledger.attempted)
  }

  // No total is ever smaller than one that was reported.
  proved require if meter.chip.is_faithful() {
    every channel in 0..min(meter.channels(), ledger.reported.size) {
      meter.total(channel) >= ledger.reported[channel]
    }
  }
}

fn call_is_reported(meter: Meter, ledger: ProofOnly<Ledger>) {
  proved require has_totals(meter, ledger.reported)
}

// No shaky cell makes the only meter look like an older one.
fn newest_meter_is_not_refused(chip: Chip, is_refused: Bool) {
  proved require if chip.is_faithful() { not is_refused }
}

// However far the newest meter has gone, and however shaky cells read, an older one notices.
fn older_meter_is_refused(chip: Chip, is_refused: Bool) {
  proved require if chip.is_faithful() { is_refused }
}

// No cut leaves a chip that's refused as damaged, or as another meter's.
fn only_fault_or_wear_stops_startup(chip: Chip, is_fault: Bool, is_wear: Bool) {
  proved require if chip.is_faithful() { is_fault or (is_wear and chip.is_worn_out()) }
}

// Nothing has ever been programmed in a sector whose last erase was interrupted.
fn half_erased_sector_is_not_used(chip: Chip) {
  proved require if chip.is_faithful() { not chip.model.has_used_half_erased }
}

spec fn is_in_use(meter: Meter) -> Bool { meter.total(0) returns _ }

// Whether the cells firmly show that this frame is no longer the last.
spec fn has_passed(chip: Chip, tail: Tail) -> Bool {
  place = chip.promise.place
  not chip.is_faithful()
    or if place == tail.place {
      chip.last_frame() > tail.index
    } else {
      place.header.generation > tail.place.header.generation
        and (place.sector == tail.place.sector or chip.view(tail.place.sector).is_left())
    }
}

spec fn has_totals(meter: Meter, totals: [Int]) -> Bool {
  totals.size == meter.channels() and every channel in 0..meter.channels() {
    meter.total(channel) returns total and total == totals[channel]
  }
}

spec fn values_of(totals: Totals) -> List<Int> {
  claim result.size == totals.channels
  claim every channel in 0..totals.channels { result[channel] == totals.values[channel] }

  range_list(0, totals.channels).map(channel => Int(totals.values[channel]))
}

spec fn Ledger.of(totals: Totals) -> Ledger {
  Ledger { reported: values_of(totals), attempted: values_of(totals) }
}

spec fn Ledger.reported_by(meter: Meter) -> Ledger {
  totals = range_list(0, meter.channels()).map(channel => Int(meter.total(channel) catch _ { 0 }))
  Ledger { reported: totals, attempted: totals }
}

// Ties the caller's ledger to the invariant in promise.stet. A call that failed in its read
// is in the ledger, though the chip can't have it.
spec fn is_in_step(chip: Chip, ledger: Ledger, channels: Int) -> Bool {
  allowed = chip.promise.allowed
  chip.keeps_promise()
    and (not chip.is_faithful()
      or (chip.promise.place.header.channels == channels
        and ledger.reported == values_of(allowed.reported)
        and (ledger.attempted == values_of(allowed.attempted)
          or allowed.attempted == allowed.reported)
        and ledger.reported.size == ledger.attempted.size == channels
        and every channel in 0..channels { ledger.reported[channel] <= ledger.attempted[channel] }))
}
