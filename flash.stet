// The NOR flash that a meter keeps its totals in. Provide this port with your chip's driver, or
// with the one in simulated.stet.

pub module

pub const sector_size = 4096

// A meter needs a second sector to hold its totals while it erases the first, and its header has
// one byte for the count.
pub type SectorCount = Int where 2 <= it <= 255
pub type Sector = Int where 0 <= it < 255

// An operation didn't finish, because the power failed or the chip reported an error.
pub data Fault {}

Fault is Shown {
  fn text(self) -> Text { "a flash operation didn't finish" }
}

// Each operation returns only once the chip has finished it. One that's interrupted may leave any
// of the cells that it was changing shaky, which means that each read of them may give 0 or 1.
//
// The meter checks none of them. So a read has to fail unless the chip really answered, and a
// program or an erase has to fail if it didn't take (README.md).
pub port Flash {
  // How many sectors are set aside for the meter. They're numbered from 0.
  sector_count() readonly -> SectorCount

  read(sector: Sector, offset: Size, edit bytes: [u8]) fails Fault
    require offset + bytes.size <= sector_size

  // Makes a cell a firm 0 for each 0 in `bytes`, even if the cell was shaky, and leaves it alone
  // for each 1. The bytes may cross a page of the chip, and may have been programmed before.
  program(sector: Sector, offset: Size, bytes: [u8]) keeps fails Fault
    require offset + bytes.size <= sector_size

  // Makes every cell of the sector a firm 1.
  erase(sector: Sector) keeps fails Fault
}
