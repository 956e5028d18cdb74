// What has to be true of the cells for the meter to keep its word, however they read from now on.

import ./frame { Totals }
import ./handover { Place }
import ./head
import ./flash

// The totals that the next startup may report. They differ only after an interrupted increment.
pub spec data Allowed { reported: Totals, attempted: Totals }

// `place` is the newest sector whose header has been begun.
pub spec data Promise { place: Place, allowed: Allowed }

pub spec fn Allowed.only(totals: Totals) -> Allowed {
  Allowed { reported: totals, attempted: totals }
}

pub spec fn Allowed.has(self, totals: Totals) -> Bool {
  totals == @reported or totals == @attempted
}

pub spec fn Promise.new(channels: head.ChannelCount, sectors: flash.SectorCount) -> Promise {
  Promise {
    place: Place { sector: sectors - 1, header: head.Header { generation: 0, channels, sectors } },
    allowed: Allowed.only(Totals { channels }),
  }
}
