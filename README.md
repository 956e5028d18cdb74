# shakymeter
A Stet package that keeps up to eight energy totals in NOR flash, through power cuts that leave half-written cells reading as 0 one day and 1 the next.

- Once a total has been reported, no later startup reports a smaller one.
- An interrupted increment counts fully or not at all, and that choice never changes afterward. A reading of all the channels counts on every one or on none.
- A sector whose erase was interrupted is erased again before use.

All three have the same limits, which NOTES.md explains. The chip has to start out erased, cells that were firmly written or erased mustn't decay, and one move between sectors can absorb only 64 cuts on its last two marks. Calls on one chip mustn't overlap, and after a `Fault` you have to drop every meter on it.

## Using it
Add it with `stet add PATH/TO/THIS/FOLDER solar/shakymeter`. This program runs on the package's simulated flash, and prints `5 Wh` twice:

```stet
import solar/shakymeter { Meter }
import solar/shakymeter/flash { Fault, Flash }
import solar/shakymeter/simulated { SimulatedFlash }

const generated = 0

fn main() {
  var chip = SimulatedFlash.new()
  var meter = with Flash = edit chip { Meter.open(channels: 3) }
  with Flash = edit chip { meter.add(generated, 5) }

  // The power fails during the next increment, and leaves its cell shaky.
  chip.cut_power(after: 0, tear: :shaky)
  with Flash = edit chip { meter.add(generated, 2) catch Fault(_) {} }
  chip.restore_power()

  // The cell reads as unwritten today and as written tomorrow, but the first answer stands.
  for reading in [simulated.Reading.ones, :zeros] {
    chip.reading = reading
    restarted = with Flash = edit chip { Meter.open(channels: 3) }
    Console.print("{restarted.total(generated)} Wh")
  }
}
```

| Call | What it does | It fails with |
|-|-|-|
| `Meter.open(channels)` | Recovers the totals, or starts them at 0 on a new chip | `Fault` if the flash does, `OtherLayout` if the channels or sectors have changed, `Damaged` |
| `meter.add(channel, amount = 1)` | Adds to a total, and returns once that's durable | `Fault`, `MustReopen` after a `Fault` or a later `open`, `TooLarge` past 2^63 - 1 |
| `meter.add_reading(amounts)` | Adds one amount to each total, all in one step, and returns once that's durable | The same. If any total would be `TooLarge`, none changes |
| `meter.make_room()` | Erases now if need be, so that the next increment or reading doesn't | `Fault`, `MustReopen` |
| `meter.total(channel)` | Returns a total, without touching the flash | `MustReopen` once one of those three has failed with anything but `TooLarge` |

The first four calls also fail with `WornOut` after 2^32 - 1 erases. A channel that's out of range, a negative amount or the wrong number of amounts panics.

Only the newest meter on a chip can count. Once a later `Meter.open` has succeeded, an older meter's `add` or `add_reading` fails with `MustReopen` and writes nothing, and from then on its `total` fails too. Until then it still gives its own last totals, since `total`, a call that adds nothing and one that's `TooLarge` don't touch the flash. Nor does its `make_room` if there's room, and otherwise that's refused too. There are two limits:

- **Calls on one chip mustn't overlap.**
- **After a `Fault` from any call, drop every meter on that chip, and open a new one.**

For a real chip, provide the `Flash` port in flash.stet. It needs 2 to 255 sectors of 4 KiB that nothing else uses, and that start out erased. The driver has to block until each operation is done, since the port doesn't allow waits. The chip has to allow a byte to be programmed many times between erases, which rules out flash with ECC, and a program that finishes has to make a shaky cell a firm 0.

The meter believes what the driver tells it, so the driver has to keep two rules:

- **A read must fail with `Fault` unless the chip really answered.** A chip that's still waking may give only 0xff, and the meter can't tell that from a new chip. It then starts from 0 or from older totals, with no error, and erases the right ones, which are lost for good. So check that the chip is there, as by reading its ID. A startup whose first read fails writes nothing, and you can just open again.
- **Check each erase and each write, and fail with `Fault` if it didn't take.** The meter doesn't read them back. After an erase, every byte of the sector has to read as 0xff. After a write, each cell that was given a 0 has to read as 0, and the others mustn't have changed. They may be 0 or shaky already, so don't just compare with the bytes that were written. One worn cell that goes unreported can make up energy, or leave the chip `Damaged` for good.

A blank cell that turns to 0 later, after its erase was checked, is decay. That's outside the promise, and can do the same harm.

Give it at least three sectors if you can, since two have exceptions under "Damaged headers" below.

The package has no reset. To start again from 0, drop every meter and erase all of the sectors, and repeat that if it's interrupted.

To test your own program on the simulated chip, `cut_power` interrupts a write, and `fail_write` and `fail_read` fail one operation while the power stays on.

demo/main.stet runs a meter through ten years of nightly cuts, in about half a second: `stet build demo/main.stet -o tmp/demo && tmp/demo`.

## Damaged headers
However many sectors' headers are damaged, each startup either reports the right totals, or fails with `Damaged` and erases nothing. On three or more sectors that also holds with power cuts, and no half-erased sector is used, up to the limit of 64 cuts in one move. If headers have only faded or gone blank, one is left and there was no cut, the meter opens.

A cut erase together with damaged headers has these limits:

- **On two sectors, the chip can't always settle the answer.** A move there erases the sector that the meter came from, whose log is the only other sign of where the totals are. If the power fails then, and one header or both are damaged afterward, the meter can start from 0 or go back to older totals, with no `Damaged` (NOTES.md).
- **On three or more, the chip may be refused for good,** if the half-erased sector has the only header left, or no sector has one. The totals are still on it, but the meter doesn't recover them.

Damage that changes a cell and its complement together leaves a header that reads as whole. If it changes the channels or sectors, `open` fails with `OtherLayout` instead.

## Storing a whole reading
This program prints `1100 = 700 + 400`, since a reading that's cut is never counted in part:

```stet
import solar/shakymeter { Meter }
import solar/shakymeter/flash { Fault, Flash }
import solar/shakymeter/simulated { SimulatedFlash }

fn main() {
  var chip = SimulatedFlash.new()
  var meter = with Flash = edit chip { Meter.open(channels: 3) }

  // Generated, to the house and to the battery.
  with Flash = edit chip { meter.add_reading([1100, 700, 400]) }

  // The power fails during the next reading, with its amounts half written.
  chip.cut_power(after: 0, tear: :mixed)
  with Flash = edit chip { meter.add_reading([1100, 700, 400]) catch Fault(_) {} }
  chip.restore_power()

  restarted = with Flash = edit chip { Meter.open(channels: 3) }
  Console.print("{restarted.total(0)} = {restarted.total(1)} + {restarted.total(2)}")
}
```

Prefer `add_reading` whenever the channels are measured together and have to balance. It also wears the flash less once amounts reach a few dozen, even with one channel. Prefer `add` for pulses that come one at a time, since thousands of those fit between erases.

These are the calls that fit between two erases, measured on a meter that isn't restarted. The call that erases isn't counted.

| Channels | Readings with any amounts up to 65,535 | Readings with a larger amount |
|-|-|-|
| 1 | 704 | 64 |
| 3 | 429 | 39 |
| 8 | 154 | 14 |

So with three channels, a reading every ten seconds for twelve hours a day takes 54 years to use up 100,000 erase cycles on two sectors. Readings and increments can be mixed in any order, and with three channels the worst mix of such readings and increments of 1 fits 239 calls.

## Making room beforehand
When the supply fails, a capacitor may last for a few writes, but not for an erase. Once `make_room` has succeeded, that meter's next increment or reading doesn't erase, whatever its amounts, and takes at most one small read and three writes. This program prints `0 erases`, where its last reading would otherwise have made one:

```stet
import solar/shakymeter { Meter }
import solar/shakymeter/flash { Flash }
import solar/shakymeter/simulated { SimulatedFlash }

fn main() {
  var chip = SimulatedFlash.new()
  var meter = with Flash = edit chip { Meter.open(channels: 3) }
  with Flash = edit chip {
    meter.make_room()
    for _ in 0..429 {
      meter.add_reading([1100, 700, 400])
      meter.make_room()
    }
  }

  // The supply is failing, and there's only a moment left. This is still the main loop, and never
  // an interrupt, which could overlap another call.
  before = chip.counts.erases
  with Flash = edit chip { meter.add_reading([520, 300, 220]) }
  Console.print("{chip.counts.erases - before} erases")
}
```

**Make room after `Meter.open`, and straight after each increment or reading,** while the supply is good. The room is only promised for one call, and a startup may leave none. Don't make it once the supply has begun to fail, since this is the call that may erase.

**Don't call the meter from a power-fail interrupt.** It may arrive in the middle of another call, and calls that overlap can lose energy that was confirmed, or leave the chip `Damaged`. That goes for `Meter.open` too. To store a last reading safely:

1. Have the interrupt only set a flag, and return.
2. Make every call from one loop or task, which lets the call in progress finish, and looks at the flag before each new one.
3. Once the flag is set, store the last reading from there, and make no more room.

The supply then has to last for the call in progress as well, which may be an erase. If the flag comes between a call and its `make_room`, the last reading may erase too. Should the power fail first, that's an ordinary cut: the last reading counts fully or not at all, and nothing that was confirmed is lost.

If there's room already it doesn't touch the flash, so calling it often costs nothing. Otherwise it makes one small read, one erase and six writes. It changes no total, even if the power is cut. After a failure, open the meter again, as after a failed increment.

It has to allow for any amounts, so it moves on a little before a sector is full. With room made after each call, these fit between two erases:

| Channels | Readings with any amounts up to 65,535 | Readings with a larger amount | Increments of 1 to one channel |
|-|-|-|-|
| 1 | 694 | 64 | 12,352 |
| 3 | 419 | 39 | 7,527 |
| 8 | 152 | 14 | 2,702 |

With three channels, the worst mix of such readings and increments of 1 then fits 229 calls.

## Upgrading and rolling back
A chip that any earlier version wrote opens as it is. A program that never makes room uses the flash exactly as the version before that call did. If it stores no reading either, it does just what the old version from before readings did.

After a rollback on a chip that has taken readings, **expect the old version's `open` to fail with `Damaged`.** Nothing is lost, so don't erase the chip: this version still opens it, with all of its totals. Sometimes the old version does open, such as just after a move, and then its totals are right.

To roll back safely, have this version call `Meter.open` and store no reading afterward. The old version then opens the chip and carries on.

Earlier versions don't follow the logs past damaged headers, so they can lose totals if several are damaged. Apart from that there's one exception, on two sectors only. If a cut erase is followed by damage to sector 0's header and then a rollback, the old version may start from 0 (NOTES.md).

The version that has readings but no `make_room` opens this version's chips, except one that ends in a closing record (below). That takes eight channels, and an amount over 65,535 after making room. It refuses such a chip as `Damaged`, with the same exception on two sectors, and the same way of rolling back avoids both.

## How it works
A sector is a series of frames, each a base record followed by a lane of 192 tick cells for each channel (frame.stet). An increment reads the sector's first 64 bytes, to see that no newer meter has gone past its frame, and then clears one cell. A startup programs the sector's header again, in case it's shaky. Then it reads the last committed frame, and seals off every cell that might be shaky by writing a fresh frame, before it reports anything. When a sector is full, the meter moves to the next, and logs the move in the old one (handover.stet). A startup looks for the newest header, and follows those logs from there in case later headers are damaged. They're in the 64 bytes that it reads of each sector anyway, and it keeps them in 1 KB of stack.

A frame of a second kind has ten entries in place of its lanes (entries.stet). A reading makes the same read as an increment, writes two bytes for each channel in the next entry, and then clears one cell to mark it. If there's no entry left, or an amount is over 65,535, it begins a new frame. In such a frame an increment takes an entry too, and the first that finds none left goes back to a frame of ticks. A startup or a move always begins one of ticks.

No call needs more than one fresh frame, so `make_room` moves to the next sector once the meter is in the last frame. With eight channels, giving up that frame's entries would leave only 144 readings between erases. So there it stays until the eighth entry, and a call that's too large for an entry goes in the frame's last bytes, as a closing record with a CRC and a mark of its own (closing.stet).

| Channels | Frames in a sector | Increments of 1 between erases, if all go to one channel |
|-|-|-|
| 1 | 65 | 12,545 |
| 3 | 40 | 7,720 |
| 8 | 15 | 2,895 |

Increments that are spread over the channels go further, and "thousands between erases" is only promised for increments of 1. An increment of n takes n cells of its lane, and one that doesn't fit begins a new frame. So does each startup, so a meter with three channels that restarts nightly erases at least every 40 days. With two sectors, a startup normally makes three reads, of under 400 bytes in all.

## What's proved
**Over a meter's whole life** (proved.stet). This covers any channels and sectors, any mix of calls, a cut or an error in any flash operation, and shaky cells that read either way. Its limits are under "Where the proofs stop".

- No startup reports a smaller total than one that was reported before.
- An interrupted increment or reading counts in full, on all of its channels, or not at all. The next startup that finishes decides which, for good. Otherwise a startup reports exactly the last totals, so no energy is made up.
- Making room changes no total, wherever it's interrupted.
- Nothing is ever programmed in a sector whose last erase was interrupted.
- The newest meter is never refused with `MustReopen`, unless one of its own calls has failed.
- A startup only fails if a flash operation does, or if the count of erases has reached 2^32 - 1. No cut leaves a chip that's refused as `Damaged` or `OtherLayout`.

**With a second meter on the chip,** whatever cuts came before the first was opened (`overtake` in proved.stet):

- Once a later `open` has succeeded, the older meter changes no cell and confirms no more energy, however far the newer meters have gone and however shaky cells read. A call that would have written fails with `MustReopen`, or with `Fault` if its read does.

**Of each call,** whatever the flash holds:

- The meter can't panic, unless the caller passes a channel or a count of channels that's out of range, a negative amount or the wrong number of amounts. Those are checked at run time. The proof says nothing of a panic in your driver.
- `open`, `add`, `add_reading` and `make_room` fail with `Fault` exactly when one of their flash operations has, and they write nothing after that.
- An `add` that succeeds raises the meter's total for that channel by exactly the amount, and no other. One that fails has either changed nothing, or left a meter that refuses to report.
- The same goes for an `add_reading`, and each of its amounts. If any total would be too large, it fails with `TooLarge` and changes nothing, unless the meter has already failed.
- An `add` or `add_reading` makes one read of at most 64 bytes, or none if it adds nothing, a total would be too large or the meter has already failed. It writes nothing if that read fails, or if it fails with `MustReopen`.
- An increment that fits in its lane, in a frame of ticks (see "How it works"), is one write of a single cell, with no erase.
- Once `make_room` has succeeded, the increment or reading that comes next doesn't erase, whatever its amounts.
- `make_room` makes at most one read of at most 64 bytes, and one erase. A second one straight after it succeeds, and doesn't touch the flash. One that fails leaves a meter that has to be opened again, and it fails on such a meter.
- At least 600 readings fit between erases with one channel, 400 with two or three, and 150 with more, however often room is made. That's for amounts of up to 65,535, with no increment or restart among them, and counts from an erase by `open`, `add_reading` or `make_room`.
- No increment, reading or `make_room` ever erases the sector that the meter is in.
- A startup makes at most one read for each sector and three more, and at most one erase. One that fails with `Damaged` has erased nothing.
- A move to the next sector writes nothing there until its erase has finished.
- A header that's half written or half erased, so that some of its zeros read as ones, is never taken for another header.

To follow the proof, begin with the invariant in promise.stet. view.stet sorts a sector's cells into the parts of its format, and proofs/ has the lemmas. None of that is built into a program.

### Where the proofs stop
These limits apply to the rules on a whole life and on a second meter.

- The chip starts out erased, and is always opened with the same channels and sectors.
- Calls come one at a time, and once one fails with `Fault` or `WornOut`, no meter that was open is used again. One that's kept after another meter's `Fault` can confirm energy that's then lost.
- The proofs stop for good once 64 calls in a row have been interrupted, wherever the cuts fell. A long brownout could do that. The known risk is narrower: 64 cuts on one move's last two marks (NOTES.md).
- The chip behaves as cells.stet says. A write that finishes is firm, and firm cells never decay. An interrupted program only shakes the cells that it was clearing. An interrupted erase may leave anything, except that no 1 in the sector's first 16 bytes becomes a 0. That leaves out a chip that zeroes a sector before erasing it.
- The proofs trust that description, and the four methods in chip.stet that apply it to each operation. It's proved that the meter has no other way to the flash.
- They're about calls that return. The meter's own loops are all bounded, but a driver could hang.

## What's only tested
- That thousands of increments of 1 fit between erases.
- That an `open` that's refused with `OtherLayout` disturbs no meter.
- The totals, and that the meter still starts and counts, after 64 or more cuts in a row. If 64 fell on one move's last marks, the rule on erases can bend, and the others then only hold if that erase shook no blank cell.
- The rules after an erase that scrambles those first 16 bytes too.
- That damage, foreign contents and other settings are refused, with the exceptions in NOTES.md.
- The totals after damage to headers, when such a chip opens, and that no half-erased sector is then used. The proofs' chip never decays.
- All that's said of the old version, against a copy of it in tests/old_firmware.tests.
- That a program that never makes room uses the flash as it did, against a checksum of the last version's operations. What's said of rolling back to that version was only tried by hand.
- That a flipped cell in a stored reading's amounts, or in a closing record, is refused as damage.
- The wear of larger readings, and of readings mixed with increments.
- How many writes `make_room` and the call after it make, and just when there's room already.
- The figures in the tables, that the sectors are erased in turn, and the exact layout of the bytes.
- That the simulated chip stays within the proofs' model, apart from that scrambled erase (cells.tests).

The tests also check the proved rules on the simulated chip, against a model of their own:

| In tests/ | What it tries |
|-|-|
| drivers.tests | A driver that fails reads while its chip wakes, and one that reports an erase that didn't take |
| every_cut.tests | Every sequence of three days (four, for the startups of a move) from a range of starting states. It cuts the power at each write, tears that write in four ways, and lets each cut's shaky cells read as all 0 or all 1. It does so for increments, for readings, for making room and with the old version on some of the days. Longer days of mixed calls, such as those with a closing record, get one or two. |
| readings.tests, wear.tests | Examples of readings, and how many calls of each kind fit between erases |
| making_room.tests | Examples of making room, and each kind of call after it at every fill of a sector's last two frames |
| in_the_field.tests | Every flash operation compared with the old version's, and years of upgrades and rollbacks |
| chip_errors.tests | An error in each read and each write while the power stays on, after a cut at each write of the day before |
| older_meter.tests | Examples of a second meter that's opened while the first is counting |
| many_meters.tests | Meters that take turns on one chip: at random, with the older in each frame and the newest anywhere in the next two rounds, and on the shaky cells of any two cut startups |
| damage.tests | A damaged header in each sector, and on three sectors a blank one, after a cut in any write of a move |
| lost_headers.tests | Every mix of four kinds of damage to the headers of two to four sectors, followed by more startups. On three and four, also one damaged header with cuts in any two writes of a move, and any number with random cuts |
| other_settings.tests | Other channels and sectors, after a cut in any write of a move |
| old_age.tests | The count of erases passing each power of two, up to the last that it can hold |
| nights.tests | Years of random cuts, in which each shaky cell is read at random |

Nothing has been run on a real chip.
