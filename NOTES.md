# Notes

## Open questions
- **Should the meter stop for good, rather than bend rule 4?** A shaky "erase finished" mark can't be told from a missing one, so each cut that lands on the two marks that end a move has to use up fresh cells, and a sector has room for 64 such attempts. Cuts during the erase itself use up none. After 64 in one move, rules 4 and 5 conflict, and we chose 5: the meter reuses the last attempt's cells. If a further cut then interrupts an erase and leaves the new record reading perfectly, that sector is used without another erase. The record is programmed again first.
- **May a new chip be taken to be erased?** We assume so. The log of the very first move goes in the last sector without erasing it, because no cell anywhere could show that such an erase had finished. Totals only ever go in a sector that the meter erased itself. Whoever resets a meter has to erase all of its sectors, and repeat that if it's interrupted.

## Rules that must always hold
1. Once a total has been reported, no later startup reports a smaller one.
2. An interrupted increment counts fully or not at all, and that choice never changes afterward.
3. No energy is made up: a total only grows by what was added to it.
4. A sector whose erase was interrupted is erased again before use.
5. However often the power fails, the meter starts once the power stays on.
6. Thousands of increments fit between erases.
7. A startup makes only a few reads, however much has been counted.

## Other rules
- An interrupted increment is decided by the first startup that finishes. One that's itself interrupted reports nothing, and decides nothing.
- If the current header or record is damaged, `open` fails with `Damaged`. It doesn't fall back on older totals, or start from 0.
- A chip counts as new if no sector has a header, and the first 16 bytes of sector 0 and the first 32 of the last sector are blank. Once the first move has begun, those of sector 0 may be anything, as long as it holds no total above 0. Whatever else a new chip holds is erased in its turn.
- Other channels or sectors get `OtherLayout` once any startup has finished. Before that nothing has been counted, and the chip may count as new or as `Damaged` instead.
- Ticks and marks have no checksum. A cell that decays long after it was firmly written is outside the model, and can change a total.
- Adding 0 writes nothing.
- The sectors are erased in turn, so more of them spread the wear.
