fn read_byte(edit chip: SimulatedFlash, sector: Sector, offset: Size) -> u8 {
  var bytes = [u8(0)]
  chip.read(sector, offset, edit bytes)
  bytes[0]
}

// Returns the least and the most that the first byte of the chip can read as.
fn extremes(edit chip: SimulatedFlash) -> (u8, u8) {
  chip.restore_power()
  chip.reading = :zeros
  least = read_byte(edit chip, 0, 0)
  chip.reading = :ones
  (least, read_byte(edit chip, 0, 0))
}

test "a program only clears cells, and an erase sets those of one sector" {
  var chip = SimulatedFlash.new()
  chip.program(0, 4095, [0b1100_1111])
  chip.program(0, 4095, [0b1111_1100])
  chip.program(1, 0, [7])
  expect read_byte(edit chip, 0, 4095) == 0b1100_1100
  chip.erase(0)
  expect read_byte(edit chip, 0, 4095) == 0xff and read_byte(edit chip, 1, 0) == 7
  expect chip.counts == Counts { reads: 3, bytes_read: 3, programs: 3, erases: 1 }
}

test "nothing works between a cut and the power's return" {
  var chip = SimulatedFlash.new()
  chip.cut_power(after: 1, tear: :untouched)
  chip.program(0, 0, [1])
  expect chip.program(0, 0, [0]) fails Fault {}
  expect chip.erase(0) fails Fault {}
  expect read_byte(edit chip, 0, 0) fails Fault {}
  expect extremes(edit chip) == (1, 1) and chip.counts.faults == 3
}

test "a write error tears one write, and the chip then works again" {
  var chip = SimulatedFlash.new()
  chip.fail_write(after: 1, tear: :shaky)
  chip.program(0, 0, [0x7f])
  expect read_byte(edit chip, 0, 0) == 0x7f
  expect chip.program(0, 0, [0xfe]) fails Fault {}
  chip.program(0, 0, [0xbf])
  expect extremes(edit chip) == (0x3e, 0x3f) and chip.counts.faults == 1
}

test "a read error fails one read, and the chip then works again" {
  var chip = SimulatedFlash.new()
  chip.fail_read(after: 1)
  expect read_byte(edit chip, 0, 0) == 0xff
  chip.program(0, 0, [7])
  expect read_byte(edit chip, 0, 0) fails Fault {}
  expect read_byte(edit chip, 0, 0) == 7 and chip.counts.faults == 1
}

test "an interrupted program tears only the cells that it was clearing" {
  (tear, least, most) =
    each((Tear.untouched, 0x3f, 0x3f), (Tear.finished, 0x0f, 0x0f), (Tear.shaky, 0x0f, 0x3f))

  var chip = SimulatedFlash.new()
  chip.program(0, 0, [0x3f])
  chip.cut_power(after: 0, tear)
  expect chip.program(0, 0, [0x0f]) fails Fault {}
  expect extremes(edit chip) == (u8(least), u8(most))
}

test "an interrupted erase may look like anything, and the sector is unsafe until it's erased" {
  (tear, least, most) = each(
    (Tear.untouched, 0x0f, 0x0f),
    (Tear.finished, 0xff, 0xff),
    (Tear.shaky, 0x0f, 0xff),
    (Tear.scrambled, 0x00, 0xff),
  )

  var chip = SimulatedFlash.new()
  chip.program(0, 0, [0x0f])
  chip.cut_power(after: 0, tear)
  expect chip.erase(0) fails Fault {}
  expect extremes(edit chip) == (u8(least), u8(most))

  chip.program(0, 9, [0])
  chip.program(1, 9, [0])
  chip.erase(0)
  chip.program(0, 9, [0])
  expect chip.counts.unsafe_programs == 1
  expect extremes(edit chip) == (0xff, 0xff)
}

test "a shaky cell reads both ways until it's programmed again" {
  var chip = SimulatedFlash.new()
  chip.cut_power(after: 0, tear: :shaky)
  expect chip.program(0, 0, [0xfe]) fails Fault {}
  chip.restore_power()
  var seen = Set<u8>()
  for _ in 0..40 { seen.add(read_byte(edit chip, 0, 0)) }
  expect seen == Set.of([u8(0xfe), 0xff])

  chip.program(0, 0, [0x7f])
  expect extremes(edit chip) == (0x7e, 0x7f)
  chip.program(0, 0, [0xfe])
  expect extremes(edit chip) == (0x7e, 0x7e) and chip.cells.patches.is_empty()
}

test "a mixed tear has cells of every fate" {
  var chip = SimulatedFlash.new()
  chip.cut_power(after: 0)
  expect chip.program(0, 0, [0; 16]) fails Fault {}
  [patch] = chip.cells.patches else panic("one cut leaves one patch")
  stored = chip.cells.bytes[..16]
  expect stored.any(byte => byte != 0xff)
  expect List.filled_by(16, i => stored[i] & ~patch.mask[i]).any(untouched => untouched != 0)
}

test "each cut's cells can be made to read their own way" {
  var chip = SimulatedFlash.new()
  for byte in [u8(0xfe), 0xfd] {
    chip.cut_power(after: 0, tear: :shaky)
    expect chip.program(0, 0, [byte]) fails Fault {}
    chip.restore_power()
  }

  bits = each(0..4)
  chip.reading = :by_patch(u64(bits))
  expect read_byte(edit chip, 0, 0) == 0xfc + bits
}
