// A flash chip in memory, whose power can be cut in the middle of any program or erase. The cells
// that were changing may be left shaky, and then read as 0 one time and as 1 another. It can also
// fail one read or write while the power stays on, as a chip does when it reports an error.

pub module

import random
import ./flash { Fault, Flash, Sector, SectorCount, sector_size }

// What an interrupted operation does to the cells that it was changing.
pub type Tear =
  | untouched  // None of them changes.
  | finished   // All of them change, though the caller is told that the operation failed.
  | shaky      // All of them are left shaky.
  | mixed      // Each has one of those three fates, at random.
  // Like `mixed`, but an erase leaves the whole sector shaky, even the cells that were 1.
  | scrambled

// Which way shaky cells lean when they're read. It has nothing to do with a meter's readings.
pub type Reading =
  | random  // Each read of each cell is a new toss of a coin.
  | zeros
  | ones
  | by_patch(u64)  // The cells of patch i read as bit i % 64 of this number.

// The cells that one power cut left shaky: those whose bit is set in `mask`, which begins at the
// byte `start` of the sector.
pub data Patch { sector: Sector, start: Size, mask: List<u8> }

// Everything that outlasts a power cut. In `bytes`, a shaky cell is a 1.
pub data Cells { bytes: List<u8>, patches: List<Patch>, is_half_erased: List<Bool> }

// Operations that were begun, whether or not they finished.
pub data Counts {
  reads: Int = 0,
  bytes_read: i128 = 0,
  programs: Int = 0,
  erases: Int = 0,
  // Programs in a sector whose last erase was interrupted. A real chip may not keep what they
  // wrote.
  unsafe_programs: Int = 0,
  // Operations that failed, including those that were tried while the power was off.
  faults: Int = 0,
}

// A Size is how many more operations of that kind will finish first.
type Power = on | failing(Size, Tear) | write_error(Size, Tear) | read_error(Size) | off

// It's shared so that a test's helpers can cut the power through the port, as `Flash.cut_power`.
pub shared type SimulatedFlash {
  pub reading: Reading = :random,
  pub counts: Counts = Counts {},
  pub readonly cells: Cells,
  sectors: SectorCount,
  power: Power = :on,
  rng: random.Rng,
}
  claim @cells.bytes.size == @sectors * sector_size and @cells.is_half_erased.size == @sectors

// Returns a new chip, which is erased. The same seed always gives the same tears and reads.
pub fn SimulatedFlash.new(sectors: SectorCount = 2, seed: Int = 0) -> SimulatedFlash {
  cells = Cells {
    bytes: List.filled(sectors * sector_size, u8(0xff)),
    patches: [],
    is_half_erased: List.filled(sectors, false),
  }

  SimulatedFlash { cells, sectors, rng: random.new(seed) }
}

// Lets `after` more programs and erases finish, and cuts the power during the next one. Every
// operation then fails until `restore_power`.
pub fn SimulatedFlash.cut_power(edit self, after: Size, tear: Tear = :mixed) {
  if @power is not :off { @power = :failing(after, tear) }
}

// Like `cut_power`, but only that one program or erase fails, and the chip then works again.
pub fn SimulatedFlash.fail_write(edit self, after: Size, tear: Tear = :mixed) {
  if @power is not :off { @power = :write_error(after, tear) }
}

// Lets `after` more reads finish, and fails the next one, which leaves its bytes as they were.
pub fn SimulatedFlash.fail_read(edit self, after: Size) {
  if @power is not :off { @power = :read_error(after) }
}

// Turns the power on, and calls off a cut or an error that hasn't happened yet. Only one of those
// waits at a time.
pub fn SimulatedFlash.restore_power(edit self) { @power = :on }

pub SimulatedFlash is Flash {
  fn sector_count(self) -> SectorCount { @sectors }

  fn read(edit self, sector: Sector, offset: Size, edit bytes: [u8]) fails Fault {
    @check_sector(sector)
    @begin_read()
    @counts.bytes_read += bytes.size

    address = sector * sector_size + offset
    bytes.copy_from(@cells.bytes[address..address + bytes.size])
    for index, patch in @cells.patches {
      (first, end) = patch.overlap(sector, offset, bytes.size)
      for at in first..end {
        noise = shaky_byte(@reading, index, edit @rng)
        bytes[at - offset] &= noise | ~patch.mask[at - patch.start]
      }
    }
  }

  fn program(edit self, sector: Sector, offset: Size, bytes: [u8]) fails Fault {
    @check_sector(sector)
    cut = @begin_write()
    @counts.programs += 1
    if @cells.is_half_erased[sector] { @counts.unsafe_programs += 1 }

    var cleared = List<u8>(), shaken = List<u8>()
    for i, byte in bytes {
      edit stored = @cells.bytes[sector * sector_size + offset + i]
      (changed, shaky) = fates(stored & ~byte, cut else :finished, edit @rng)
      stored &= ~changed
      cleared.push(changed)
      shaken.push(shaky)
    }

    @cells.update_patches(cleared, Patch { sector, start: offset, mask: shaken })
    if cut is not none { fail @fault() }
  }

  fn erase(edit self, sector: Sector) fails Fault {
    @check_sector(sector)
    cut = @begin_write()
    @counts.erases += 1
    @cells.is_half_erased[sector] = cut is not none

    was_shaky = @cells.shaky_mask(sector)
    var raised = List<u8>(), shaken = List<u8>()
    for i in 0..sector_size {
      edit stored = @cells.bytes[sector * sector_size + i]
      (changed, shaky) = if cut is some(:scrambled) {
        (u8(0), u8(0xff))
      } else {
        fates(~stored | was_shaky[i], cut else :finished, edit @rng)
      }

      stored |= changed | shaky
      raised.push(changed)
      shaken.push(shaky)
    }

    @cells.update_patches(raised, Patch { sector, start: 0, mask: shaken })
    if cut is not none { fail @fault() }
  }
}

fn SimulatedFlash.check_sector(self, sector: Sector) {
  claim sector < @sectors

  if sector >= @sectors { panic("the simulated flash has no such sector") }
}

fn SimulatedFlash.fault(edit self) -> Fault {
  @counts.faults += 1
  Fault {}
}

fn SimulatedFlash.begin_read(edit self) fails Fault {
  if @power is :off { fail @fault() }
  @counts.reads += 1
  if @power is :read_error(left) {
    @power = if left == 0 { :on } else { :read_error(left - 1) }
    if left == 0 { fail @fault() }
  }
}

// Returns how this write is torn, or none if it will finish.
fn SimulatedFlash.begin_write(edit self) -> Tear? fails Fault {
  match @power {
    :on | :read_error(_) => none
    :off => fail @fault()
    :failing(0, tear) => {
      @power = :off
      tear
    }
    :failing(left, tear) => {
      @power = :failing(left - 1, tear)
      none
    }
    :write_error(0, tear) => {
      @power = :on
      tear
    }
    :write_error(left, tear) => {
      @power = :write_error(left - 1, tear)
      none
    }
  }
}

// Of the cells that are changing in one byte, returns those that get there and those left shaky.
fn fates(changing: u8, tear: Tear, edit rng: random.Rng) -> (u8, u8) {
  match tear {
    :untouched => (0, 0)
    :finished => (changing, 0)
    :shaky => (0, changing)
    :mixed | :scrambled => {
      shaky = changing & u8.wrap(rng.next())
      (changing & ~shaky & u8.wrap(rng.next()), shaky)
    }
  }
}

fn shaky_byte(lean: Reading, patch: Size, edit rng: random.Rng) -> u8 {
  match lean {
    :random => u8.wrap(rng.next())
    :zeros => 0
    :ones => 0xff
    :by_patch(bits) => if (bits >> (patch % 64)) & 1 == 1 { 0xff } else { 0 }
  }
}

// Returns the range of offsets that are both in the patch and in the given bytes of a sector.
fn Patch.overlap(self, sector: Sector, offset: Size, size: Size) -> (Int, Int) {
  if sector != @sector { return (0, 0) }
  (max(offset, @start), min(offset + size, @start + @mask.size))
}

fn Cells.shaky_mask(self, sector: Sector) -> List<u8> {
  var mask = List.filled(sector_size, u8(0))
  for patch in @patches {
    (first, end) = patch.overlap(sector, 0, sector_size)
    for at in first..end { mask[at] |= patch.mask[at - patch.start] }
  }

  mask
}

// Records one write, which made some cells firm and left those of a new patch shaky. `settled`
// lines up with the new patch's mask. No cell is ever in two patches, and no patch is empty.
fn Cells.update_patches(edit self, settled: [u8], take new: Patch) {
  for edit patch in @patches {
    (first, end) = patch.overlap(new.sector, new.start, new.mask.size)
    for at in first..end {
      patch.mask[at - patch.start] &= ~(settled[at - new.start] | new.mask[at - new.start])
    }
  }

  @patches.push(new)
  @patches.retain(patch => patch.mask.any(byte => byte != 0))
}
