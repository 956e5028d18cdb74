# Reviews

## 2027-01-07, of ed3ac99
**No bug found.**

### What I tried
All of it ran in a separate program that added the package, on a flash driver of my own.

- README.md's three examples and the demo print what it says, and a program with its own driver releases.
- 6 million startups and 167 million calls against a model, with 1 to 8 channels and 2, 3 or 5 sectors. They mixed increments, readings, making room and second meters, with amounts at each edge up to 2^63 - 1. Cuts and errors fell anywhere, and included writes that stop part way and erases that zero the sector first. No total was wrong, no half-erased sector was used, no older meter wrote, and no call erased after making room.
- The real versions from before readings and from before making room. On 100,000 days of calls that they also have, the flash operations were the same. On 150,000 chips that this version wrote, they gave the right totals or refused, and README.md's safe way to roll back always worked.
- Each cell of three chips flipped in turn: one that ends in ticks, one in readings and one in a closing record. Only ticks and marks changed a total.
- One flipped cell in the current header after a cut move, and then six more startups, 480,000 times. Three sectors never gave a wrong total. Two did only in gap 2 below.
- A million readings of eight channels on 255 sectors, with room made before each.

### Known gaps that could hurt a user, for the owner
NOTES.md has each of these. The owner has accepted all but the last, which is its open question.

1. **One decayed tick or mark changes a total with no error.** A total of 30 became anything from 0 to 192. After 22 readings of 1100, one faded mark turned 24,200 into 12,100. With a closing record, one lost 100,700 of 115,000.
2. **On two sectors, a cut erase and then a damaged header can lose totals with no error.** With the header blank, 471,900 became 0. One flipped cell was enough in 660 of 240,000 tries, all with the older sector's header spared and its `kept` mark not. *That can lose more than NOTES.md suggests:* the meter may go back to any frame of the older sector, and not just its last. 30,900 became 15,400, 8,800 or 0.
3. **Two flipped cells in a stored reading can pass.** 2,200 became 51,352.
4. **A meter that's kept after another's `open` fails with `Fault` can confirm energy that's then lost.** It reported 15, and the next startup 10.
5. **After 64 cuts on a move's last marks,** a cut erase that shook one blank cell turned 30 into 191, and the sector was used without another erase. After 63 the total was right.
6. **Larger increments wear the flash quickly.** 8,000 increments of 100 took 101 erases.
7. **On two sectors, a rollback after a cut erase and a damaged header can start from 0.** The version from before readings did in 43 of 200 readings of one such chip.
8. **The version from before making room refuses a chip that ends in a closing record.** Gap 7 then applies to it too, which I saw in 43 of 200 readings.

### One line of NOTES.md says too much
It says that a chip counts as new if the first 16 bytes of sector 0 and the first 32 of the last sector are blank, and that whatever else it holds is erased in its turn. But an erased chip with 0xfe in byte 56 of its last sector is refused as `Damaged` at every startup. I don't count that as a bug, since a chip has to start out erased, and nothing is written or lost.
