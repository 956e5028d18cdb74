import ./simulated { SimulatedFlash, Tear }

with Flash = SimulatedFlash.new()

const old_place = Place { sector: 1, header: Header { generation: 7, channels: 1, sectors: 2 } }
const new_place = Place { sector: 0, header: Header { generation: 8, channels: 1, sectors: 2 } }

// How many writes of `start` come before each of its steps.
const before_erase = 2
const before_filled = 4
const before_kept = 5

fn totals_of(total: frame.Total) -> Totals {
  Totals { channels: 1, values: [total, 0, 0, 0, 0, 0, 0, 0] }
}

fn read_log() -> Log {
  var chip = Chip.unknown()
  Log.of(Head.read(edit chip, old_place.sector))
}

fn interrupt_start(after: Size, tear: Tear, total: frame.Total) {
  var chip = Chip.unknown()
  log = read_log()
  Flash.cut_power(after, tear)
  expect start(edit chip, old_place, log, totals_of(total)) fails Fault {}
  Flash.restore_power()
}

fn expect_moved(total: frame.Total) {
  var chip = Chip.unknown()
  expect Head.read(edit chip, 0).header() == new_place.header
  expect Frame.read(edit chip, 0, 0, 1).totals() == totals_of(total)
}

test "a move erases the next sector, and leaves the totals there" {
  var chip = Chip.unknown()
  frame.write_record(edit chip, 0, 0, totals_of(3))
  expect start(edit chip, old_place, Log {}, totals_of(42)) == new_place
  expect_moved(42)
  expect read_log() == Log { opened: 1, erasing: 1, filled: 1, kept: 1 }
}

test "a move that was kept is finished without another erase" {
  var chip = Chip.unknown()
  interrupt_start(before_kept, :shaky, 42)
  Flash.reading = :zeros
  expect finish(edit chip, old_place, read_log()) == new_place
  expect Flash.counts.erases == 1 and Flash.cells.patches.is_empty()
  expect_moved(42)
}

test "a shaky `kept` doesn't vouch for a sector that's been half erased since" {
  var chip = Chip.unknown()
  interrupt_start(before_kept, :shaky, 42)
  Flash.reading = :ones
  interrupt_start(before_erase, :untouched, 42)

  Flash.reading = :zeros
  expect Frame.read(edit chip, 0, 0, 1).base() == totals_of(42)
  expect read_log() == Log { opened: 2, erasing: 2, filled: 1, kept: 1 }
  expect finish(edit chip, old_place, read_log()) is none
}

test "interrupted erases use up no slots" {
  for _ in 0..5 { interrupt_start(before_erase, :mixed, 42) }
  expect read_log() == Log { opened: 1, erasing: 1 }
}

test "a kept record that isn't whole is damage" {
  var chip = Chip.unknown()
  interrupt_start(before_kept, :finished, 42)
  head.clear_cell(edit chip, 0, head.head_size * 8 + 1)
  expect finish(edit chip, old_place, read_log()) fails Damaged { sector: 0 }
}

test "in the last slot, a shaky record is either made firm or erased again" {
  var chip = Chip.unknown()
  for slot in 1..marks_in_row {
    for row in [head.Row.opened, :erasing, :filled] {
      set_mark(edit chip, old_place.sector, row, slot)
    }
  }

  interrupt_start(before_kept, :shaky, 42)
  Flash.reading = :ones
  interrupt_start(before_filled - 1, :shaky, 43)

  // Patch 0 is `kept`, and patch 1 is the second record.
  Flash.reading = :by_patch(0b10)
  expect finish(edit chip, old_place, read_log()) is none
  Flash.reading = :zeros
  expect finish(edit chip, old_place, read_log()) == new_place
  Flash.reading = :ones
  expect_moved(43)
}

test "the generation never wraps around" {
  var chip = Chip.unknown()
  last = Place { sector: 1, header: Header { ..old_place.header, generation: u32.max_value() } }
  expect start(edit chip, last, Log {}, totals_of(1)) fails WornOut {}
  expect Flash.counts.programs == 0 and Flash.counts.erases == 0
}
