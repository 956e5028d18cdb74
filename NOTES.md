# Notes

## Open questions
None.

## Rules that must always hold
README.md gives their limits, and names the earlier versions.

1. Once a total has been reported, or any meter has confirmed energy, no later startup reports less.
2. An interrupted increment or reading counts fully, on all of its channels, or not at all, and that choice never changes afterward.
3. No energy is made up. A total only grows by what was added to it, and never by a call that was refused with `MustReopen`. Making room changes no total, wherever the power is cut.
4. A sector whose erase was interrupted is erased again before use. On three or more sectors, that holds with a damaged header too.
5. Power cuts alone never get a chip refused. However often the power fails, the meter starts once it stays on.
6. Thousands of increments of 1 fit between erases. With no restart, and amounts of up to 65,535, at least 600 readings fit with one channel, 400 with three and 150 with eight. With three channels, at least 200 calls fit in any mix of such readings and increments of 1. Making room doesn't lower these figures, however often it's done.
7. A reading with a larger amount uses no more flash than a large increment.
8. A startup makes only a few reads, however much has been counted.
9. An older meter never changes a cell once a newer one has opened. The newest is never refused unless one of its own calls has failed.
10. The increment or reading that follows making room never erases, whatever its amounts. Making room takes at most one small read and one erase, and doesn't touch the flash if there's room already.
11. Damaged headers alone, however many, never make any startup report wrong totals, and never get the sector with the right ones erased. A startup that refuses the chip as `Damaged` erases nothing.
12. A chip from an earlier version opens with its totals, unless that version left it in a half-erased sector. On a chip that has taken readings, version 1 reports the right totals or refuses to open.

## Other rules
### Startups
- A startup that's itself interrupted reports nothing, and decides nothing about an interrupted call. One whose first read fails writes nothing.
- If the current record is damaged, `open` fails with `Damaged`, and doesn't fall back on an earlier one. A current header that has only faded or gone blank may be programmed again, and with no cut the meter opens as long as one header is left. Older sectors' headers stay damaged until their turn to be erased.
- If damaged headers hide a move that ended in its log's last slot, `open` may repair one of them and still fail with `Damaged`, so a later startup can succeed.
- A chip counts as new if no sector has a header, the first 16 bytes of sector 0 and the first 32 of the last sector are blank, and the last sector but one has no `opened` mark. Once the first move has begun, sector 0 may be anything, as long as it holds no total above 0. Anything in the last sector's log is taken for the first move's, and may get the chip refused as `Damaged`. Whatever else a new chip holds is erased in its turn.
- Other channels or sectors get `OtherLayout` once any startup has finished, and that refusal doesn't disturb the meter in use. Before then nothing has been counted, and the chip may count as new or as `Damaged` instead.
- With two sectors, a startup normally makes three reads, of under 400 bytes in all. It keeps the sectors' logs in 1 KB of stack.

### Open meters
- An increment or a reading whose read fails writes nothing, so it never counts.
- Adding 0, a reading of all zeros and a call that's `TooLarge` don't touch the flash, and don't use up the room that was made. In a meter that has already failed, they fail with `MustReopen`.
- An older meter only notices a newer one in a call that reads the flash. Until then it gives its own last totals, and if it has room, `make_room` succeeds.
- If the header of a meter's sector is damaged while it's open, its next increment or reading fails with `MustReopen`, as if a newer meter had been there.
- Among readings, an increment takes as much flash as a reading does, and two writes. After at most ten in a row, they're single cells again.
- There's room only if a call with any amounts would fit. So making room may erase although the next small call wouldn't have. It then makes six writes, and the call after making room makes at most three.
- Only a meter of eight channels that has made room writes closing records. Rule 6 needs them there, since keeping a whole frame free would leave 144 readings between erases.
- The sectors are erased in turn, so more of them spread the wear.
