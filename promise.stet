// What has to be true of the cells for the meter to keep its word, however they read from now on.

import ./view { Survey, View }
import ./frame { Totals }
import ./handover { Place }
import ./head { Header }
import ./flash { Sector }

// The totals that the next startup may report. They differ only while an increment or a reading is
// being stored, or after one was interrupted.
pub spec data Allowed { reported: Totals, attempted: Totals }

// `place` is the newest sector whose header has been begun.
pub spec data Promise { place: Place, allowed: Allowed }

pub spec fn Allowed.only(totals: Totals) -> Allowed {
  Allowed { reported: totals, attempted: totals }
}

pub spec fn Allowed.has(self, totals: Totals) -> Bool {
  totals == @reported or totals == @attempted
}

pub spec fn Allowed.has_channels(self, channels: Int) -> Bool {
  @reported.channels == channels and @attempted.channels == channels
}

pub spec fn Promise.new(channels: head.ChannelCount, sectors: flash.SectorCount) -> Promise {
  Promise {
    place: Place { sector: sectors - 1, header: Header { generation: 0, channels, sectors } },
    allowed: Allowed.only(Totals { channels }),
  }
}

// The invariant. It holds on an erased chip and after every operation, whether or not that fails.
pub spec fn is_kept(survey: Survey, promise: Promise) -> Bool {
  opaque

  is_in_order(survey, promise.place) and gives_only(survey, promise.place, promise.allowed)
}

// Whether every startup ends up in this place, or in the next if its log says so.
pub spec fn is_in_order(survey: Survey, place: Place) -> Bool {
  here = survey.views[place.sector]
  next = survey.views[following(place)]
  survey.sector_count == place.header.sectors
    and not survey.has_used_half_erased
    and are_older(survey, place, place.sector)
    and is_led_to(survey, place)
    and (is_settled(here, place) or is_vouched_for(survey, place))
    and (not here.log.may_say_keep() or (next.header.is_blank() and is_filled(next, place)))
}

// Whether those sectors' frames only have allowed totals.
pub spec fn gives_only(survey: Survey, place: Place, allowed: Allowed) -> Bool {
  here = survey.views[place.sector]
  channels = place.header.channels
  allowed.has_channels(channels)
    and (if place.is_new() {
      allowed.has(Totals { channels })
    } else {
      frame.gives(here.frames, channels, allowed)
    })
    and (not here.log.may_say_keep()
      or frame.gives(survey.views[following(place)].frames, channels, allowed))
}

// Whether no other sector, apart from `exception`, may read as being as new as this place.
pub spec fn are_older(survey: Survey, place: Place, exception: Int) -> Bool {
  every other in 0..place.header.sectors {
    other == place.sector
      or other == exception
      or survey.views[other].header.is_older(place.header.generation)
  }
}

// Whether the sector always reads as this place.
pub spec fn is_settled(view: View, place: Place) -> Bool {
  not view.is_half_erased
    and view.log.is_orderly()
    and if place.is_new() {
      place.sector == place.header.sectors - 1 and view.is_unused()
    } else {
      view.header.written() == place.header and view.header.is_firm()
    }
}

// A startup that misses a shaky header finds the place before it, whose log leads here again.
pub spec fn is_vouched_for(survey: Survey, place: Place) -> Bool {
  here = survey.views[place.sector]
  before = preceding(place)
  not place.is_new()
    and here.header.written() == place.header
    and is_filled(here, place)
    and is_settled(survey.views[before.sector], before)
    and survey.views[before.sector].log.must_say_keep()
    and are_older(survey, before, place.sector)
    and is_led_to(survey, before)
}

// Whether the sector before this place has the log of the move here, or none on a new chip. On two
// sectors, that's only so until the move back has begun.
pub spec fn is_led_to(survey: Survey, place: Place) -> Bool {
  before = survey.views[preceding(place).sector].log
  (place.header.sectors == 2 and survey.views[place.sector].log.opened.firm() > 0)
    or if place.is_new() { before.is_blank() } else { before.must_say_keep() }
}

// Whether the sector has been fully erased and given its first record, and no move has left it.
pub spec fn is_filled(view: View, place: Place) -> Bool {
  first = frame.span(view.frames.body, place.header.channels, 0)
  not view.is_half_erased
    and view.log.is_blank()
    and frame.has_firm_record(first, place.header.channels)
}

// Whether a startup that has read the heads may take `found` for the current place.
pub spec fn may_be_found(survey: Survey, place: Place, found: Place) -> Bool {
  found == place
    or (found == preceding(place) and not is_settled(survey.views[place.sector], place))
}

// How many slots of the log a move from this place has used up.
pub spec fn slots_used(survey: Survey, place: Place) -> Int {
  survey.views[place.sector].log.filled.traced()
}

pub spec fn following(place: Place) -> Sector {
  if place.sector + 1 < place.header.sectors { place.sector + 1 } else { 0 }
}

pub spec fn preceding(place: Place) -> Place {
  Place {
    sector: if place.sector == 0 { place.header.sectors - 1 } else { place.sector - 1 },
    header: Header { ..place.header, generation: place.header.generation.saturating_sub(1) },
  }
}
