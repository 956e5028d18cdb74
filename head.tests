import ./flash { Flash }
import ./simulated { SimulatedFlash }

with Flash = SimulatedFlash.new()

test "an erased head has no header and no marks" {
  var chip = Chip.unknown()
  head = Head.read(edit chip, 0)
  expect head.header() is none and head.is_unused()
  expect Row.all.all(row => head.last(row) == 0)
}

test "the format of a head, worked by hand" {
  var chip = Chip.unknown()
  write_header(edit chip, 0, Header { generation: 0x0102_0304, channels: 3, sectors: 2 })
  set_mark(edit chip, 0, :committed, 10)
  expect Flash.cells.bytes[..8] == [4, 3, 2, 1, 2, 3, 'S', 'M']
  expect Flash.cells.bytes[8..16] == [0xfb, 0xfc, 0xfd, 0xfe, 0xfd, 0xfc, 0xac, 0xb2]
  expect Flash.cells.bytes[24..27] == [0xff, 0xfd, 0xff]
}

test "a header reads back" (header: Header) {
  var chip = Chip.unknown()
  write_header(edit chip, 1, header)
  expect Head.read(edit chip, 1).header() == header and not Head.read(edit chip, 1).is_unused()
}

test "a torn header reads as itself or as none" (header: Header, seed: Int) {
  var chip = Chip.unknown()
  with Flash = SimulatedFlash.new(seed: seed) {
    Flash.cut_power(after: 0)
    expect write_header(edit chip, 0, header) fails Fault {}
    Flash.restore_power()
    expect (Head.read(edit chip, 0).header() else header) == header
  }
}

test "the highest mark counts, and only in its own row" (row: Row, marks: List<Mark>) {
  var chip = Chip.unknown()
  for mark in marks { set_mark(edit chip, 0, row, mark) }
  head = Head.read(edit chip, 0)
  for other in Row.all {
    expect head.last(other) == if other == row { marks.max() else 0 } else { 0 }
  }
}
