// What the proofs take a flash chip to be. Nothing here runs in a meter, and cells.tests checks it
// against the simulated chip.
//
// It keeps two images of each sector: the lowest that it may read as, and the highest. A cell is
// firm where they agree, and shaky where they don't. After an operation that fails, every cell that
// it was changing counts as shaky, which covers the cells that did get there and those that didn't.

import ./flash { sector_size }
import ./head { header_size }

pub type Image = [u8; sector_size]

pub data Cells { low: Image, high: Image, is_half_erased: Bool }

pub fn Cells.erased() -> Cells {
  Cells { low: [0xff; sector_size], high: [0xff; sector_size], is_half_erased: false }
}

// Whether a read at `offset` may give these bytes.
pub fn Cells.allows(self, offset: Size, bytes: [u8]) -> Bool {
  require offset + bytes.size <= sector_size

  every i in 0..bytes.size { is_between(@low[offset + i], bytes[i], @high[offset + i]) }
}

pub fn is_between(low: u8, byte: u8, high: u8) -> Bool { low & ~byte == 0 and byte & ~high == 0 }

pub fn Cells.after_program(self, offset: Size, bytes: [u8], has_finished: Bool) -> Cells {
  require offset + bytes.size <= sector_size

  Cells {
    ..self,
    low: cleared(@low, offset, bytes),
    high: if has_finished { cleared(@high, offset, bytes) } else { @high },
  }
}

// An erase that fails may leave any cell reading either way, even one that was 1. The exception is
// the header's 1s, since a sector that could read as anything could pass for the newest one.
pub fn Cells.after_erase(self, has_finished: Bool) -> Cells {
  if has_finished { return Cells.erased() }
  low = cleared(@low, header_size, [0; sector_size - header_size])
  Cells { low, high: [0xff; sector_size], is_half_erased: true }
}

// Returns the image with a 0 wherever `bytes` has one.
pub fn cleared(image: Image, offset: Size, bytes: [u8]) -> Image {
  require offset + bytes.size <= sector_size

  claim every at in 0..sector_size {
    result[at]
      == if offset <= at < offset + bytes.size { image[at] & bytes[at - offset] } else { image[at] }
  }

  var changed = image
  for i, byte in bytes { changed[offset + i] &= byte }
  changed
}
