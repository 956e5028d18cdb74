// The chip is opened with other channels or sectors, as after a change of firmware. The proofs
// assume that this never happens.

import shakymeter { Meter, OtherLayout }
import ../flash { Flash, sector_size }
import ../simulated { Tear }
import ./rig { Day, Lean, Rig, chip_holding }

const most_sectors = 4

// Once a startup has finished, one with any other settings has to be refused, and change no cell.
fn try_other_settings(state: Rig, own: OtherLayout) {
  for lean in [Lean.random, :zeros, :ones] {
    var image = state.image(lean)
    image.grow_to(most_sectors * sector_size, 0xff)
    for sectors in 2..=most_sectors {
      with Flash = chip_holding(image[..sectors * sector_size]) {
        before = Flash.cells
        for channels in [1, 7, 8] {
          if own == OtherLayout { channels, sectors } { continue }
          expect Meter.open(channels) fails OtherLayout(found) and found == own
        }

        expect Flash.cells == before
      }
    }
  }
}

test "other settings are refused, after a cut in any write of any move" {
  set_time_limit(120s)
  (sectors, moves) = (each(2..=most_sectors), each(0..=most_sectors))
  own = OtherLayout { channels: 8, sectors }
  var full = Rig.new(8, sectors)
  full.use_frames(15 * moves)
  for tear in Tear.all {
    for after in 0..=8 {
      var cut = copy full
      _ = cut.live(Day { after, tear, lean: :random, calls: [] })
      if moves > 0 { try_other_settings(cut, own) }
      for lean in cut.leans() {
        var restarted = copy cut
        expect not restarted.live(Day { after: 40, tear, lean, calls: [:add(0, 1)] })
        try_other_settings(restarted, own)
      }
    }
  }
}
