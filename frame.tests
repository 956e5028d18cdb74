import ./flash { Flash }
import ./head { Head }
import ./simulated { SimulatedFlash }

with Flash = SimulatedFlash.new()

fn totals_of(values: [Total]) -> Totals {
  var totals = Totals { channels: values.size }
  for channel, value in values { totals.values[channel] = value }
  totals
}

test count {
  1 => 65
  2 => 59
  3 => 40
  4 => 30
  8 => 15
}

test "the format of a frame of ticks, worked by hand" {
  var chip = Chip.unknown()
  append(edit chip, 0, 1, totals_of([0x0102, 3]))
  write_tick(edit chip, 0, 1, 2, 1, 10)

  // With two channels a frame has 68 bytes, so frame 1 begins at 64 + 68.
  bytes = Flash.cells.bytes[132..200]
  expect bytes[..16] == [2, 1, 0, 0, 0, 0, 0, 0, 3, 0, 0, 0, 0, 0, 0, 0]
  expect bytes.load_le32(16) == crc.crc32c(0, bytes[..16])
  expect bytes[45] == 0xfd and bytes[20..].count(byte => byte != 0xff) == 1
  expect Head.read(edit chip, 0).last(:reserved) == 1
    and Head.read(edit chip, 0).last(:committed) == 1
}

test "every position of a lane reads back, and leaves the other lanes alone" {
  var chip = Chip.unknown()
  channel = each(0..3)
  write_record(edit chip, 0, 39, totals_of([5, 5, 5]))
  for position in 1..=lane_cells {
    write_tick(edit chip, 0, 39, 3, channel, position)
    expected = List.filled_by(3, i => if i == channel { 5 + position } else { 5 })
    expect Frame.read(edit chip, 0, 39, 3).totals() == totals_of(expected.map(n => Total(n)))
  }

  expect Frame.read(edit chip, 0, 39, 3).base() == totals_of([5, 5, 5])
}

test "frames don't overlap each other or the head" {
  var chip = Chip.unknown()
  channels = each(1..=max_channels)
  for index in 0..count(channels) {
    write_record(edit chip, 0, index, totals_of(List.filled(channels, Total(index))))
    for channel in 0..channels {
      write_tick(edit chip, 0, index, channels, channel, lane_cells)
    }
  }

  for index in 0..count(channels) {
    expected = totals_of(List.filled(channels, Total(index + lane_cells)))
    expect Frame.read(edit chip, 0, index, channels).totals() == expected
  }

  expect Flash.cells.bytes[..head_size].all(byte => byte == 0xff)
}

test "a blank record isn't whole, and nor is one with any cell flipped" {
  var chip = Chip.unknown()
  expect Frame.read(edit chip, 0, 0, each(1..=max_channels)).base() is none
  write_record(edit chip, 0, 0, totals_of([77, Int.max_value()]))
  whole = Frame.read(edit chip, 0, 0, 2)
  expect whole.base() == totals_of([77, Int.max_value()])
  for cell in 0..record_size(2) * 8 {
    var flipped = copy whole
    flipped.bytes[cell / 8] ^= u8(1) << (cell % 8)
    expect flipped.base() is none
  }
}

test "ticks can't take a total past the largest Int" {
  var chip = Chip.unknown()
  write_record(edit chip, 0, 0, totals_of([Int.max_value()]))
  write_tick(edit chip, 0, 0, 1, 0, 1)
  expect Frame.read(edit chip, 0, 0, 1).totals() is none
}

test "the format of entries, worked by hand" {
  var chip = Chip.unknown()
  append(edit chip, 0, 1, totals_of([0x0102, 3]), :entries)
  write_entry(edit chip, 0, 1, 2, 0, [0x0201, 0, 0, 0, 0, 0, 0, 0])
  write_entry(edit chip, 0, 1, 2, 1, [1, 0xffff, 0, 0, 0, 0, 0, 0])

  // The bytes of the two entries add up to 1017 and 509, which pick cells 0 and 3 + 2.
  bytes = Flash.cells.bytes[132..200]
  expect bytes[..16] == [2, 1, 0, 0, 0, 0, 0, 0, 3, 0, 0, 0, 0, 0, 0, 0]
  expect bytes.load_le32(16) == ~crc.crc32c(0, bytes[..16])
  expect bytes[20..32] == [0b1101_1110, 0xff, 0xff, 0xff, 0xfe, 0xfd, 0xff, 0xff, 0xfe, 0xff, 0, 0]
  expect bytes[32..].all(byte => byte == 0xff)
  expect Frame.read(edit chip, 0, 1, 2).totals() == totals_of([0x0304, 0x1_0002])
}

test "every entry reads back, and stays inside its frame" (
  channels: ChannelCount,
  readings: [Amounts; max_entries],
) {
  var chip = Chip.unknown(), expected = totals_of(List.filled(channels, Total(5)))
  write_record(edit chip, 0, 1, expected, :entries)
  for entry, amounts in readings {
    write_entry(edit chip, 0, 1, channels, entry, amounts)
    for channel in 0..channels { expected.values[channel] += amounts[channel] }
    expect Frame.read(edit chip, 0, 1, channels).totals() == expected
  }

  expect Flash.cells.bytes[..frame_offset(channels, 1)].all(byte => byte == 0xff)
  expect Flash.cells.bytes[frame_offset(channels, 2)..].all(byte => byte == 0xff)
}

test "a frame of entries is refused with any cell of its record or its amounts flipped" (
  channels: ChannelCount,
  readings: [Amounts; max_entries],
) {
  var chip = Chip.unknown()
  expect Frame.read(edit chip, 0, 0, channels).totals() is none
  write_record(edit chip, 0, 0, totals_of(List.filled(channels, Total(77))), :entries)
  for entry, amounts in readings { write_entry(edit chip, 0, 0, channels, entry, amounts) }
  whole = Frame.read(edit chip, 0, 0, channels)
  for cell in 0..entry_offset(channels, max_entries) * 8 {
    if record_size(channels) <= cell / 8 < entry_offset(channels, 0) { continue }
    var flipped = copy whole
    flipped.bytes[cell / 8] ^= u8(1) << (cell % 8)
    expect flipped.totals() is none
  }
}

test "a mark for an entry that doesn't exist is refused" {
  var chip = Chip.unknown()
  write_record(edit chip, 0, 0, totals_of([77]), :entries)
  for entry in 0..max_entries { write_entry(edit chip, 0, 0, 1, entry, [1; max_channels]) }
  head.clear_cell(edit chip, 0, (head_size + record_size(1)) * 8 + each(30, 31))
  expect Frame.read(edit chip, 0, 0, 1).totals() is none
}

test "entries can't take a total past the largest Int" {
  var chip = Chip.unknown()
  write_record(edit chip, 0, 0, totals_of([Int.max_value()]), :entries)
  write_entry(edit chip, 0, 0, 1, 0, [1; max_channels])
  expect Frame.read(edit chip, 0, 0, 1).totals() is none
}

test "the format of a closing record, worked by hand" {
  var chip = Chip.unknown()
  append(edit chip, 0, 1, totals_of([0x0102, 3]), :entries)
  close(edit chip, 0, 1, totals_of([0x0102, 0x1_0003]))

  bytes = Flash.cells.bytes[132..200]
  expect bytes[20..24] == [0xff, 0xff, 0xff, 0b1011_1111]
  expect bytes[24..48].all(byte => byte == 0xff)
  expect bytes[48..64] == [2, 1, 0, 0, 0, 0, 0, 0, 3, 0, 1, 0, 0, 0, 0, 0]
  expect bytes.load_le32(64) == ~crc.crc32c(0, bytes[48..64])
  expect Frame.read(edit chip, 0, 1, 2).totals() == totals_of([0x0102, 0x1_0003])
}

test "a frame of eight channels can be closed until its eighth entry, and one of ticks never" {
  entries = each(0..=max_entries)
  expect Usage { kind: :entries, entries }.can_close(8) == (entries < 8)
  expect not Usage { kind: :ticks }.can_close(8)
}

test "a closed frame takes no entry and no second closing record" {
  usage = Usage { kind: :entries, entries: each(0..8), is_closed: true }
  expect usage.next_entry() is none and not usage.can_close(8)
}

test "a closing record reads back after any entries, and is refused with any cell flipped" {
  (channels, entries) = (each(1..=max_channels), each(0..=max_entries))
  if not Usage { kind: :entries, entries }.can_close(channels) { return }

  var chip = Chip.unknown()
  write_record(edit chip, 0, 0, totals_of(List.filled(channels, Total(77))), :entries)
  for entry in 0..entries {
    write_entry(edit chip, 0, 0, channels, entry, [0xffff; max_channels])
  }

  totals = totals_of(List.filled(channels, Total(Int.max_value())))
  close(edit chip, 0, 0, totals)
  expect Flash.cells.bytes[frame_offset(channels, 1)..].all(byte => byte == 0xff)

  whole = Frame.read(edit chip, 0, 0, channels)
  expect whole.totals() == totals
  for cell in closing_offset(channels) * 8..frame_size(channels) * 8 {
    var flipped = copy whole
    flipped.bytes[cell / 8] ^= u8(1) << (cell % 8)
    expect flipped.totals() is none
  }
}
