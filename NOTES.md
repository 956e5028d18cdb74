# Notes

## Open questions
- **Should the meter stop for good, rather than bend rule 4?** A shaky "erase finished" mark can't be told from a missing one, so each cut that lands on the two marks that end a move has to use up fresh cells, and a sector has room for 64 such attempts. Cuts during the erase itself use up none. After 64 in one move, rules 4 and 5 conflict, and we chose 5: the meter reuses the last attempt's cells. If a further cut then interrupts an erase and leaves the new record reading perfectly, that sector is used without another erase. The record is programmed again first, but if the erase shook cells that were blank, rules 1 to 3 and 5 can break too: one shaky cell in a lane turns 30 Wh into 191.
- **May a new chip be taken to be erased?** We assume so. The log of the very first move goes in the last sector without erasing it, because no cell anywhere could show that such an erase had finished. Totals only ever go in a sector that the meter erased itself. Whoever resets a meter has to erase all of its sectors, and repeat that if it's interrupted. Otherwise the meter may count for a while, and then be refused as `Damaged`. Should the package offer a reset of its own?
- **Should ticks and marks be protected against decay?** They have no checksum, since each is a single cell. If one changes long after it was firmly written, a total can go up or down with no error. The spec only speaks of interrupted cells, and a checksum or a second copy would need a new format.
- **Is it enough to catch most damage to a header during a move?** On a chip of two sectors, a cut move leaves only one firm header. If that's then damaged, two cases get past `Damaged`. If sector 0's header has become completely blank, the meter starts from 0. If the cut erase spared the older sector's header but not its `kept` mark, the meter goes back to that sector's totals. Power cuts alone can leave a chip that reads the same way, so refusing it would break rule 5. A third sector avoids both.
- **Does rule 6 have to hold for larger increments?** An increment of n uses up n cells. With three channels, one channel takes 7,720 increments of 1 between erases, but 800 of 10 and 80 of 100. The alternative is a unit for each channel, or a tick that holds an amount.
- **Should a driver be allowed to wait?** The `Flash` port's operations have to block, so a driver can't sleep or call `io.read`. Allowing that would change the port for every driver.

## Rules that must always hold
1. Once a total has been reported, no later startup reports a smaller one.
2. An interrupted increment counts fully or not at all, and that choice never changes afterward.
3. No energy is made up: a total only grows by what was added to it.
4. A sector whose erase was interrupted is erased again before use.
5. However often the power fails, the meter starts once the power stays on.
6. Thousands of increments fit between erases.
7. A startup makes only a few reads, however much has been counted.
8. Energy that any meter confirmed is there at every later startup, and energy that was refused with `MustReopen` never is.
9. An older meter never changes a cell once a newer one has opened.
10. The newest meter is never refused unless one of its own calls has failed.

Rules 8 to 10 rely on the two limits that README.md puts on callers.

## Other rules
- An interrupted increment is decided by the first startup that finishes. One that's itself interrupted reports nothing, and decides nothing.
- If the current header or record is damaged, `open` fails with `Damaged`. It doesn't fall back on older totals or start from 0, apart from the two cases in the question above. A header whose zeros have only faded may be programmed again instead.
- A chip counts as new if no sector has a header, and the first 16 bytes of sector 0 and the first 32 of the last sector are blank. Once the first move has begun, those of sector 0 may be anything, as long as it holds no total above 0. Whatever else a new chip holds is erased in its turn.
- Other channels or sectors get `OtherLayout` once any startup has finished. Before that nothing has been counted, and the chip may count as new or as `Damaged` instead.
- An `open` that's refused with `OtherLayout` doesn't disturb the meter in use.
- An `add` whose read fails writes nothing, so its amount never counts. It fails with `Fault`, and the meter has to be opened again.
- If the header of a meter's sector is damaged while it's open, its next `add` fails with `MustReopen`, as if a newer meter had been there.
- Adding 0 writes nothing.
- The sectors are erased in turn, so more of them spread the wear.
