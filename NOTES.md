# Notes

## Open questions
None.

## Rules that must always hold
1. Once a total has been reported, or any meter has confirmed energy, no later startup reports less.
2. An interrupted increment or reading counts fully, on all of its channels, or not at all, and that choice never changes afterward.
3. No energy is made up. A total only grows by what was added to it, and never by a call that was refused with `MustReopen`. Making room changes no total, wherever the power is cut.
4. A sector whose erase was interrupted is erased again before use. On three or more sectors, that holds with a damaged header too.
5. Power cuts alone never get a chip refused. However often the power fails, the meter starts once it stays on.
6. Thousands of increments of 1 fit between erases. With no restart, and amounts of up to 65,535, at least 600 readings fit with one channel, 400 with three and 150 with eight. With three channels, at least 200 calls fit in any mix of such readings and increments of 1. Making room doesn't lower these figures, however often it's done.
7. A reading with a larger amount uses no more flash than a large increment.
8. A startup makes only a few reads, however much has been counted.
9. An older meter never changes a cell once a newer one has opened. The newest is never refused unless one of its own calls has failed.
10. The increment or reading that follows making room never erases, whatever its amounts. Making room takes at most one small read and one erase, and doesn't touch the flash if there's room already.
11. Damaged headers alone, however many, never make any startup report wrong totals, and never get the sector with the right ones erased. A startup that refuses the chip as `Damaged` erases nothing.
12. A chip from before readings opens with its totals. On a chip that has taken readings, the version from before them reports the right totals or refuses to open.

### Their limits
- **Calls on one chip mustn't overlap, and after a `Fault` from any call, the caller drops every meter on that chip.** A call that was cut may have left only shaky signs of itself, which a meter that's still open could miss.
- **After 64 cuts on one move's last marks, the meter keeps starting, and rule 4 can bend.** A shaky "erase finished" mark can't be told from a missing one, so each cut that lands on the two marks that end a move has to use up fresh cells, and a sector has room for 64 such attempts. Cuts during the erase itself use up none. After 64 in one move, the meter reuses the last attempt's cells. If a further cut then interrupts an erase and leaves the new record reading perfectly, that sector is used without another erase. The record is programmed again first, but if the erase shook cells that were blank, the other rules can break too: one shaky cell in a lane turns 30 Wh into 191.
- **A new chip is taken to be erased, and the package offers no reset.** The log of the very first move goes in the last sector without erasing it, because no cell anywhere could show that such an erase had finished. Totals only ever go in a sector that the meter erased itself. Whoever resets a meter has to drop it, erase all of its sectors, and repeat that if it's interrupted. Otherwise the meter may count for a while, and then be refused as `Damaged`.
- **Decay of firm ticks and marks is outside the promise.** They have no checksum, since each is a single cell. If one changes long after it was firmly written, a total can go up or down with no error. A reading's mark is such a cell, and so is a closing record's. A blank cell that turns to 0 after its erase is decay too.
- **The meter trusts its driver.** A read has to fail with `Fault` unless the chip really answered, and so does an erase or a write that didn't take. The meter makes no reads to check them.
- **Stored readings have only a weak check,** since 600 readings of one channel leave no room for a checksum on each. Any one flipped cell in a reading's amounts gives `Damaged`, but about one in three cases of wider damage gets through, and changes a total with no error. Only the last ten readings are exposed, since earlier ones are in a record with a CRC.
- **On two sectors, two kinds of damage to a header get past `Damaged`.** A cut move leaves only one firm header there. If sector 0's then becomes completely blank, the meter can start from 0. If the header is damaged, and the cut erase spared the older sector's header but not its `kept` mark, the meter can go back to the totals of any frame of that sector, and not only its last. Power cuts alone can leave a chip that reads the same way, so refusing it would break rule 5. A third sector avoids both.
- **On two sectors, a rollback can start from 0 if a header is damaged too,** despite rule 12. It takes three things at once: the power fails while a move from sector 0 is erasing, sector 0's header is then damaged, and the next startup is by the version from before readings. That version tells such a chip from a new one by sector 0's last frame, and it can't read one that holds readings. The current version refuses that chip as `Damaged`, and with a third sector so does the old one.
- **After a rollback, the version from before making room refuses a chip that ends in a closing record,** as `Damaged`, until this version has opened it. The limit above on starting from 0 then applies to that version too. Closing records are only written with eight channels, where rule 6 needs them: keeping a whole frame free would leave 144 readings between erases.
- **Rule 6 says nothing of larger increments,** for now. An increment of n uses up n cells. With three channels, one channel takes 7,720 increments of 1 between erases, but 800 of 10 and 80 of 100.
- **A driver has to block.** The `Flash` port's operations can't wait, so a driver can't sleep or call `io.read`.

## Other rules
- An interrupted increment or reading is decided by the first startup that finishes. One that's itself interrupted reports nothing, and decides nothing.
- If the current header or record is damaged, `open` fails with `Damaged`. It doesn't fall back on older totals or start from 0, apart from the two cases in the limits above. A header whose zeros have only faded may be programmed again instead. Older sectors' headers stay damaged until their turn to be erased.
- If damaged headers hide a move that ended in its log's last slot, `open` may repair one of them and still fail with `Damaged`, so a later startup can succeed.
- A chip counts as new if no sector has a header, the first 16 bytes of sector 0 and the first 32 of the last sector are blank, and the last sector but one has no `opened` mark. Once the first move has begun, sector 0 may be anything, as long as it holds no total above 0. Anything in the last sector's log is taken for the first move's, and may get the chip refused as `Damaged`. Whatever else a new chip holds is erased in its turn.
- Other channels or sectors get `OtherLayout` once any startup has finished. Before that nothing has been counted, and the chip may count as new or as `Damaged` instead.
- An `open` that's refused with `OtherLayout` doesn't disturb the meter in use.
- An increment or a reading whose read fails writes nothing, so it never counts. It fails with `Fault`, and the meter has to be opened again.
- If the header of a meter's sector is damaged while it's open, its next increment or reading fails with `MustReopen`, as if a newer meter had been there.
- Adding 0, or a reading of all zeros, doesn't touch the flash. In a meter that has already failed, it still fails with `MustReopen`.
- Among readings, an increment takes as much flash as a reading does, and two writes. After at most ten in a row, they're single cells again.
- There's room only if a call with any amounts would fit. So making room may erase although the next small call wouldn't have.
- An older meter that has room makes room without noticing the newer one, since it reads nothing. Its next increment or reading is still refused. One that has no room fails with `MustReopen`, and writes nothing.
- A call that adds nothing, or that's `TooLarge`, doesn't use up the room that was made.
- The sectors are erased in turn, so more of them spread the wear.
