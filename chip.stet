// The meter's only way to the flash. A Chip passes each operation on to the port, and notes for the
// proofs what that has done to the cells. It also carries the promise that those cells have to keep
// (promise.stet). Neither is ever built, so a Chip costs nothing.

import ./cells { Cells }
import ./flash { Fault, Flash, Sector, SectorCount, sector_size }
import ./promise { Allowed, Promise }
import ./view { FrameCells, Survey, View }
import ./head

pub const max_sectors = 255

// Every cell of the chip, and what has happened to it that the cells don't show.
pub spec data Model {
  sector_count: Int,
  sectors: [Cells; max_sectors],
  // Whether each answer from the port so far is one that such a chip could give. What's proved of
  // the totals depends on this.
  is_faithful: Bool,
  has_used_half_erased: Bool = false,
}

// It's unique because an operation through a copy would be missing from the original's model.
pub unique type Chip { pub readonly model: ProofOnly<Model>, pub promise: ProofOnly<Promise> }

// Where the proof of a meter's life begins: an erased chip keeps the promise that every total is 0.
pub fn Chip.erased(channels: head.ChannelCount, sectors: SectorCount) -> Chip {
  claim result.is_faithful() and result.keeps_promise() and result.slots_used() == 0
  claim result.promise == Promise.new(channels, sectors)

  Chip {
    model: proof_only(erased_model(sectors, is_faithful: true)),
    promise: proof_only(Promise.new(channels, sectors)),
  }
}

// A chip of which the proofs know nothing. Code can't tell it from any other.
pub fn Chip.unknown() -> Chip {
  Chip {
    model: proof_only(erased_model(2, is_faithful: false)),
    promise: proof_only(Promise.new(1, 2)),
  }
}

// Only one of the two may be used afterward. So `recover` claims to write nothing once it has
// called this, and `add`, `add_reading` and `make_room` claim never to call it.
pub fn Chip.duplicate(self) -> Chip { Chip { model: @model, promise: @promise } }

pub spec fn has_faulted() -> Bool {
  Flash.read failed _ or Flash.program failed _ or Flash.erase failed _
}

pub spec fn Chip.survey(self) -> Survey { Survey.of(@model) }
pub spec fn Chip.is_faithful(self) -> Bool { @survey().is_faithful }
pub spec fn Chip.view(self, sector: Sector) -> View { @survey().views[sector] }
pub spec fn Chip.frames(self, sector: Sector) -> FrameCells { @view(sector).frames }
pub spec fn Chip.slots_used(self) -> Int { promise.slots_used(@survey(), @promise.place) }

pub spec fn Chip.is_worn_out(self) -> Bool { @promise.place.header.generation == u32.max_value() }

pub spec fn Chip.keeps_promise(self) -> Bool {
  not @is_faithful() or promise.is_kept(@survey(), @promise)
}

// What each step of any call leaves, even if it fails: the same totals are allowed, the cells still
// give no others, and at most one more slot of the log is used up.
pub spec fn Chip.carries_on_from(self, before: Chip) -> Bool {
  @keeps_promise()
    and @promise.allowed == before.promise.allowed
    and (not @is_faithful() or (before.is_faithful() and @slots_used() <= before.slots_used() + 1))
}

// Whether every startup finds the same sector, and no move from it has begun for certain. That's so
// from when a meter opens until a call fails.
pub spec fn Chip.is_at_rest(self) -> Bool {
  here = @view(@promise.place.sector)
  promise.is_settled(here, @promise.place) and here.log.opened.firm() == 0
}

// The last frame of the current sector that's firmly committed.
pub spec fn Chip.last_frame(self) -> Int { @frames(@promise.place.sector).committed.firm() }

// What each step leaves if it succeeds: the meter never goes back, and each sector that it has left
// says so until it's the current one again.
pub spec fn Chip.goes_on_from(self, before: Chip) -> Bool {
  (now, was) = (@promise.place, before.promise.place)
  (if now == was {
    @last_frame() >= before.last_frame()
  } else {
    now.header.generation > was.header.generation
  })
    and every sector in 0..max_sectors {
      if sector == was.sector or before.view(sector).is_left() {
        sector == now.sector or @view(sector).is_left()
      }
    }
}

// The proofs only accept this where the cells can give no other totals.
pub fn Chip.allow(edit self, allowed: ProofOnly<Allowed>) {
  @promise = proof_only(Promise { ..@promise, allowed })
}

pub fn Chip.sector_count(edit self) -> SectorCount {
  claim @survey().is_after_read((old self).survey())
  claim if @is_faithful() { result == @survey().sector_count }

  count = Flash.sector_count()
  @model = proof_only(@model.given(count == @model.sector_count))
  count
}

pub fn Chip.read(edit self, sector: Sector, offset: Size, edit bytes: [u8]) fails Fault {
  require offset + bytes.size <= sector_size

  Flash.read(sector, offset, edit bytes)
  @model = proof_only(@model.given(@model.sectors[sector].allows(offset, bytes)))
}

pub fn Chip.program(edit self, sector: Sector, offset: Size, bytes: [u8]) fails Fault {
  require offset + bytes.size <= sector_size

  spec before = @model
  @model = proof_only(before.after_program(sector, offset, bytes, has_finished: false))
  Flash.program(sector, offset, bytes)
  @model = proof_only(before.after_program(sector, offset, bytes, has_finished: true))
}

pub fn Chip.erase(edit self, sector: Sector) fails Fault {
  claim @survey() == (old self).survey().with_view(sector, @view(sector))
  claim @view(sector).is_after_erase((old self).view(sector), succeeds)

  spec before = @model
  proof {
    view.erase_is_seen(before, sector, false)
    view.erase_is_seen(before, sector, true)
  }

  @model = proof_only(before.after_erase(sector, has_finished: false))
  Flash.erase(sector)
  @model = proof_only(before.after_erase(sector, has_finished: true))
}

spec fn erased_model(sector_count: Int, is_faithful: Bool) -> Model {
  Model { sector_count, sectors: [Cells.erased(); max_sectors], is_faithful }
}

pub spec fn Model.given(self, is_possible: Bool) -> Model {
  Model { ..self, is_faithful: @is_faithful and is_possible }
}

pub spec fn Model.after_program(
  self,
  sector: Sector,
  offset: Size,
  bytes: [u8],
  has_finished: Bool,
) -> Model {
  require offset + bytes.size <= sector_size

  var model = self
  model.has_used_half_erased = @has_used_half_erased or @sectors[sector].is_half_erased
  model.sectors[sector] = @sectors[sector].after_program(offset, bytes, has_finished)
  model
}

pub spec fn Model.after_erase(self, sector: Sector, has_finished: Bool) -> Model {
  var model = self
  model.sectors[sector] = @sectors[sector].after_erase(has_finished)
  model
}
