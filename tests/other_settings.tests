// The chip is opened with other channels or sectors, as after a change of firmware. The proofs
// assume that this never happens.

import shakymeter { Meter, OtherLayout }
import ../flash { Flash, sector_size }
import ./rig { Lean, Rig, chip_holding, steady_day }

const most_sectors = 4

// Once a startup has finished, one with any other settings has to be refused, and change no cell.
fn try_other_settings(state: Rig, own: OtherLayout) {
  for lean in [Lean.random, :zeros, :ones] {
    var image = state.image(lean)
    image.grow_to(most_sectors * sector_size, 0xff)
    for sectors in 2..=most_sectors {
      with Flash = chip_holding(image[..sectors * sector_size]) {
        before = Flash.cells
        for channels in [1, 7, 8] {
          if own == OtherLayout { channels, sectors } { continue }
          expect Meter.open(channels) fails OtherLayout(found) and found == own
        }

        expect Flash.cells == before
      }
    }
  }
}

test "other settings are refused, after a cut in any write of any move" {
  set_time_limit(120s)
  (sectors, moves) = (each(2..=most_sectors), each(0..=most_sectors))
  own = OtherLayout { channels: 8, sectors }
  for cut in Rig.before_move(moves, sectors).cut_moves() {
    if moves > 0 { try_other_settings(cut, own) }
    for lean in cut.leans() {
      var restarted = copy cut
      expect not restarted.live(steady_day(lean, [:add(0, 1)]))
      try_other_settings(restarted, own)
    }
  }
}
