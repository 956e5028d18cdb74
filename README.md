# shakymeter
shakymeter is a Stet package that keeps up to eight energy totals in NOR flash, for meters that often lose power in the middle of a write. Such a cut can leave a cell *shaky*, so that it reads as 0 one day and as 1 the next. Within the [limits](#limits) below, the package makes three promises:

- Once a total has been reported, no later startup reports a smaller one.
- An interrupted call counts fully or not at all, and that choice never changes afterward.
- A sector whose erase was interrupted is erased again before use.

## Using it
Add the package with `stet add PATH/TO/THIS/FOLDER solar/shakymeter`. Each total has a numbered *channel*, and a *reading* is one amount for each channel. This program stores 1,000 readings on the package's simulated flash, and prints `1100000 = 700000 + 400000`:

```stet
import solar/shakymeter { Meter }
import solar/shakymeter/flash { Flash }
import solar/shakymeter/simulated { SimulatedFlash }

fn main() {
  with Flash = SimulatedFlash.new() {
    var meter = Meter.open(channels: 3)
    meter.make_room()
    for _ in 0..1000 {
      // These are the watt-hours that were generated, used and sent to the battery.
      meter.add_reading([1100, 700, 400])
      meter.make_room()
    }

    // The next startup finds the same totals.
    restarted = Meter.open(channels: 3)
    Console.print("{restarted.total(0)} = {restarted.total(1)} + {restarted.total(2)}")
  }
}
```

- `Meter.open(channels)` recovers the totals, or starts them at 0 on a new chip.
- `meter.add_reading(amounts)` adds to every total in one step, and returns once that's durable. Use it for channels that have to balance, or once amounts reach a few dozen.
- `meter.add(channel, amount = 1)` does the same for one total, and is called an *increment*. Use it for pulses that come one at a time.
- `meter.make_room()` erases a sector now if need be, so that the next increment or reading doesn't, whatever its amounts. A failing supply may last for a few writes, but not for an erase. If there's room already, the call doesn't touch the flash.
- `meter.total(channel)` returns a total, without touching the flash.

| Error | What it means |
|-|-|
| `Fault` | A flash operation didn't finish. The next startup decides whether the call counted. |
| `MustReopen` | An earlier call on this meter failed with anything but `TooLarge`, or a newer meter has been opened on the chip. The call didn't count. |
| `TooLarge` | A total would pass 2^63 - 1. Nothing has changed, and the meter carries on. |
| `OtherLayout` | The chip was set up for other channels or sectors. |
| `Damaged` | The chip holds something that no power cut could have left. Nothing has been erased. |
| `WornOut` | The chip has been erased 2^32 - 1 times. |

A channel or a count of channels that's out of range panics, and so does a negative amount or the wrong number of amounts.

To test your own program, the simulated flash has `cut_power`, `fail_write` and `fail_read`. demo/main.stet runs a meter through ten years of nightly cuts: `stet build demo/main.stet -o tmp/demo && tmp/demo`.

## What a caller has to do
- **Make one call at a time on a chip.** Calls that overlap can lose confirmed energy, or leave the chip `Damaged`. So never call the meter from a power-fail interrupt. Have the interrupt set a flag, and have your main loop check it before each call and store the last reading.
- **After a `Fault` from any call, drop every meter on that chip and open a new one.** A meter that's kept can confirm energy that's then lost.
- **If the last reading mustn't erase, make room after `open` and after each increment or reading,** since the room is only promised for one call. Stop once the supply begins to fail. The supply has to last for the call in progress too, and if that call's `make_room` is skipped, the last reading may still erase. Losing power then is an ordinary cut.
- **To start again from 0, drop every meter and erase all of the sectors.** Repeat that if it's interrupted, or the meter may count for a while and then be refused as `Damaged`.

## What a driver has to do
For a real chip, provide the `Flash` port in flash.stet.

- **Give the meter 2 to 255 sectors of 4 KiB,** which start out erased and which nothing else uses. Three or more are safer than two.
- **Use a chip that lets a byte be programmed many times between erases,** which rules out flash with ECC. A program that finishes has to make a shaky cell a firm 0.
- **Block until each operation is done.** The port doesn't allow waits, so a driver can't sleep or call `io.read`.
- **Fail a read with `Fault` unless the chip really answered,** which you can check by reading its ID. A chip that's still waking may give only 0xff. The meter would then start from 0 or from older totals, and erase the right ones.
- **Check each erase and each write, and fail with `Fault` if it didn't take.** The meter doesn't read them back, and one worn cell can make up energy or leave the chip `Damaged`. After an erase, every byte has to read as 0xff. After a write, each cell that was given a 0 has to read as 0, and the others mustn't have changed. Those may be 0 or shaky already, so don't just compare the bytes.

## How it works
Each sector begins with a header and rows of one-cell marks (head.stet), and the rest is a series of *frames*. A frame has a record of the totals, followed by one-cell ticks for increments (frame.stet) or by ten entries for readings (entries.stet). A sector's last frame may end in a closing record (closing.stet). Setting a single cell is what makes a call count, so none can count in part.

The public calls are in shakymeter.stet, and storing.stet chooses what each one writes. When a sector is full, the meter moves to the next, and logs the move in the old one (handover.stet). A startup reads the last frame once, and seals off every cell that might be shaky by writing a fresh frame (startup.stet). damage.stet has its checks for damage.

## Limits
### Wear
This many calls fit between two erases, on a meter that isn't restarted. The call that erases isn't counted. The figures in parentheses are with room made after each call.

| Channels | Increments of 1, all to one channel | Readings with amounts up to 65,535 | Readings with a larger amount |
|-|-|-|-|
| 1 | 12,545 (12,352) | 704 (694) | 64 (64) |
| 3 | 7,720 (7,527) | 429 (419) | 39 (39) |
| 8 | 2,895 (2,702) | 154 (152) | 14 (14) |

With three channels, the worst mix of the first two columns fits 239 (229) calls. Larger increments wear the flash faster: 800 increments of 10 fit, and 80 of 100. Each startup uses some space too, so such a meter erases at least once in 40 startups.

### Long brownouts
One move to the next sector can absorb 64 cuts on its last two marks. After that the meter still starts, but it may use a sector whose erase was interrupted. If that erase shook cells that were blank, the totals can be wrong too.

### Decay
The promises assume that a firm cell keeps its value, and that includes a blank one. Some decay is caught, and some isn't.

- An increment's tick, a reading's mark and a closing record's mark are single cells with no checksum. If one decays, a total can go up or down with no error.
- The amounts of the last ten readings have only a weak check. One flipped cell gives `Damaged`, but about one in three cases of wider damage changes a total with no error.
- However many sectors' headers are damaged, that alone never changes a total. A startup reports the right totals or fails with `Damaged`. If a cell and its complement change together, the header still reads as whole, and the error may be `OtherLayout` instead.

A cut erase together with damaged headers is harder.

- **On three or more sectors,** the totals are still right or refused, and no half-erased sector is used. But the chip may be refused for good, if the half-erased sector has the only header left or no sector has one.
- **On two sectors,** the meter can lose totals with no error, since power cuts alone can leave a chip that reads the same way. It can start from 0 if sector 0's header has gone blank. It can go back to the totals of any frame of the older sector, if the current header is damaged and the erase spared the older one but not its log.

### Earlier versions
There are three earlier versions. *Version 1* has only increments, *version 2* added readings, and *version 3* added `make_room`.

- This version opens their chips with the right totals, with one exception. After a faded header and two cuts, they can use a half-erased sector, and this version refuses a chip that was left in one as `Damaged`.
- After a rollback, all three can still use such a sector, and can lose totals if several headers are damaged.
- Version 1 usually refuses a chip that has taken readings, as `Damaged`, and otherwise reports the right totals. Version 2 only refuses one that ends in a closing record, which takes eight channels and an amount over 65,535 after making room. Don't erase a chip that they refuse, since this version still opens it.
- On two sectors, versions 1 and 2 may start from 0 instead of refusing such a chip, if a cut erase is followed by damage to sector 0's header.

To roll back safely, have this version call `Meter.open` and store no reading afterward.

## What's proved
**These hold over a meter's whole life** (proved.stet), for any channels and sectors, any mix of calls, a cut or an error in any flash operation, and shaky cells that read either way.

- The three promises at the top are kept, and an interrupted reading counts on all of its channels or on none.
- Apart from an interrupted call, a startup reports exactly the last totals, so no energy is made up. Making room changes no total.
- A startup only fails if a flash operation does, or if the chip is worn out.
- The newest meter is never refused with `MustReopen`, unless one of its own calls has failed.
- Once a later `open` has succeeded, an older meter changes no cell and confirms no more energy.

Those proofs assume that the chip starts out erased, is always opened with the same settings, and is used as this page asks. They stop once 64 calls in a row have failed, wherever the cuts fell. They also trust the description of a chip in cells.stet, and the four methods in chip.stet that apply it. That chip never decays, and an interrupted erase never turns a 1 in its first 16 bytes into a 0, which leaves out a chip that zeroes a sector before erasing it. To follow the proofs, begin with the invariant in promise.stet.

**These hold of each call,** whatever the flash holds.

- The meter can't panic, except at the caller's mistakes that are listed above. A driver could still panic or hang.
- A call fails with `Fault` exactly when one of its flash operations has, and writes nothing after that.
- An increment or a reading that succeeds raises the meter's totals by exactly its amounts. One that fails has either changed nothing, or left a meter that refuses to report.
- An increment, a reading or making room takes at most one read of at most 64 bytes, and at most one erase, which is never of the meter's own sector. An increment that fits among its frame's ticks is one write of a single cell.
- Once `make_room` has succeeded, the next increment or reading doesn't erase, and a second `make_room` straight after it doesn't touch the flash.
- At least 600 readings fit between erases with one channel, 400 with two or three, and 150 with more, however often room is made. That's for amounts of up to 65,535, with no increment or restart among them.
- A startup makes at most one read for each sector and three more, and at most one erase. One that fails with `Damaged` has erased nothing.
- A header that's half written or half erased is never taken for another header.

## What's only tested
- The other figures for wear are only tested, including that thousands of increments fit between erases. So are the exact bytes on the flash, the number of writes in a call, and that the sectors are erased in turn.
- What happens on a chip that's damaged, holds something else or has other settings is only tested.
- So are the totals after 64 or more cuts in a row, and after an erase that scrambles a sector's first 16 bytes.
- Version 1's behavior is tested against a copy of it. A program that stores no reading and never makes room uses the flash just as version 1 does. One that never makes room matches a checksum of version 2's operations. Nothing else that's said of versions 2 and 3 has a test.
- That the simulated flash stays within the proofs' description of a chip is only tested.

The tests also check the proved rules against a model of their own (tests/rig.tests), with a cut in every write of several days in a row, and through years of random cuts. Each file in tests/ begins by saying what it tries. Nothing has been run on a real chip.
