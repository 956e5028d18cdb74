import ./flash { Flash }
import ./simulated { Reading, SimulatedFlash, Tear }

// The writes are near the start of the sector, so that they overlap each other and the header.
type Offset = Int where 0 <= it < 24
type Write = program(Offset, [u8; 3]) | erase

fn read_sector(lean: Reading) -> Image {
  Flash.reading = lean
  var image = [u8(0); sector_size]
  Flash.read(0, 0, edit image)
  image
}

with Flash = SimulatedFlash.new()

// If it didn't, the proofs would say nothing about it.
test "the simulated chip only reads as the proofs allow" (writes: List<(Write, Tear?)>) {
  var cells = Cells.erased()
  for (write, cut) in writes.first_items(8) {
    // A scrambled erase goes beyond the port's promise, and lowers the header's cells too.
    if write is :erase and cut == Tear.scrambled { continue }
    if cut is some(tear) { Flash.cut_power(after: 0, tear) }
    match write {
      :program(offset, bytes) => {
        Flash.program(0, offset, bytes) catch _ {}
        cells = cells.after_program(offset, bytes, has_finished: cut is none)
      }
      :erase => {
        Flash.erase(0) catch _ {}
        cells = cells.after_erase(has_finished: cut is none)
      }
    }

    Flash.restore_power()
    expect cells.is_half_erased == Flash.cells.is_half_erased[0]
    for lean in [Reading.zeros, :ones, :random] { expect cells.allows(0, read_sector(lean)) }
  }
}

test "a cell that was interrupted may read either way, and no other may" {
  cells = Cells.erased().after_program(9, [0xf0], true).after_program(9, [0xee], false)
  for byte in 0..256 { expect cells.allows(9, [u8(byte)]) == (byte is 0xe0 | 0xf0) }
}
