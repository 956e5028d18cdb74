# Reviews

## 2027-01-07, of ed3ac99
**No bug found.**

### What I tried
All of it ran in a separate program that added the package, on a flash driver of my own.

- README.md's three examples and the demo print what it says, and a program with its own driver releases.
- 6 million startups and 167 million calls against a model, with 1 to 8 channels and 2, 3 or 5 sectors. They mixed increments, readings, making room and second meters, with amounts at each edge up to 2^63 - 1. Cuts and errors fell anywhere, and included writes that stop part way and erases that zero the sector first. No total was wrong, no half-erased sector was used, no older meter wrote, and no call erased after making room.
- The real versions from before readings and from before making room. On 100,000 days of calls that they also have, the flash operations were the same. On 150,000 chips that this version wrote, they gave the right totals or refused, and README.md's safe way to roll back always worked.
- Each cell of three chips flipped in turn: one that ends in ticks, one in readings and one in a closing record. Only ticks and marks changed a total.
- One flipped cell in the current header after a cut move, and then six more startups, 480,000 times. Three sectors never gave a wrong total. Two did only in gap 2 below.
- A million readings of eight channels on 255 sectors, with room made before each.

### Known gaps that could hurt a user, for the owner
NOTES.md has each of these. The owner has accepted all but the last, which is its open question.

1. **One decayed tick or mark changes a total with no error.** A total of 30 became anything from 0 to 192. After 22 readings of 1100, one faded mark turned 24,200 into 12,100. With a closing record, one lost 100,700 of 115,000.
2. **On two sectors, a cut erase and then a damaged header can lose totals with no error.** With the header blank, 471,900 became 0. One flipped cell was enough in 660 of 240,000 tries, all with the older sector's header spared and its `kept` mark not. *That can lose more than NOTES.md suggests:* the meter may go back to any frame of the older sector, and not just its last. 30,900 became 15,400, 8,800 or 0.
3. **Two flipped cells in a stored reading can pass.** 2,200 became 51,352.
4. **A meter that's kept after another's `open` fails with `Fault` can confirm energy that's then lost.** It reported 15, and the next startup 10.
5. **After 64 cuts on a move's last marks,** a cut erase that shook one blank cell turned 30 into 191, and the sector was used without another erase. After 63 the total was right.
6. **Larger increments wear the flash quickly.** 8,000 increments of 100 took 101 erases.
7. **On two sectors, a rollback after a cut erase and a damaged header can start from 0.** The version from before readings did in 43 of 200 readings of one such chip.
8. **The version from before making room refuses a chip that ends in a closing record.** Gap 7 then applies to it too, which I saw in 43 of 200 readings.

### One line of NOTES.md says too much
It says that a chip counts as new if the first 16 bytes of sector 0 and the first 32 of the last sector are blank, and that whatever else it holds is erased in its turn. But an erased chip with 0xfe in byte 56 of its last sector is refused as `Damaged` at every startup. I don't count that as a bug, since a chip has to start out erased, and nothing is written or lost.

## 2027-01-07, second review, of 94c5635
**One bug found.**

### Bug: on three or more sectors, two damaged headers lose totals with no error
**Input.** No power cut is needed.

1. On a new chip of three sectors, open three channels and store the reading 1100, 700, 400, 1,200 times. The meter reports 1320000, 840000, 480000, and is in sector 2.
2. Let one zero fade in each of two headers: change byte 3 of sector 1 and byte 3 of sector 2 from 0x00 to 0x80. On the simulated chip, program the changed bytes into a new one.
3. Open the meter.

**The right answer** is 1320000, 840000, 480000, or `Damaged`. NOTES.md says that with a damaged current header, `open` "doesn't fall back on older totals or start from 0", apart from two cases. Both of those are on two sectors, and README.md advises a third sector to avoid them.

**What it did.** `open` succeeded, and reported **944900, 601300, 343600**. It also erased sector 2, so the last 341 readings are gone for good. Either faded cell alone gives the right totals.

It happens with any faded zero in the previous sector's header, together with any flipped cell in the current one's. That's 8,192 pairs on each chip that I tried, of 3, 4 and 8 sectors. No other pair of header cells gave a wrong total, and none did on two sectors. More faded headers lose more: on eight sectors, with one faded zero in each header but the oldest, 3,685,000 became 944,900.

### What else I tried
The first review damaged one cell at a time, and ran two earlier versions. I used a separate program too, and found no other bug.

- Every pair of header cells flipped, on six chips.
- This version and the five before it, each as its ticket left it, taking turns on one chip for 6 million startups, most of them ended by a cut. No total was wrong, no half-erased sector was used, and this version never refused a chip.
- A reset that stops between two sectors. The next startup gave the old totals or `Damaged`.
- Ten years of nightly cuts on the simulated chip, which take 0.3 s with 2 sectors and 12 s with 255.

### More known gaps that could hurt a user, for the owner
README.md's limits rule out each of these, and the first review didn't list them.

1. **A blank cell that has turned to 0 goes unnoticed when the meter writes there.** I cleared one cell of the next frame, and the meter opened and confirmed an increment. If the cell was in a lane, the next startup gave a wrong total. If the record needed a 1 there, the chip was refused as `Damaged` from then on. A worn chip could do this, and README.md doesn't tell a driver to check its erases and programs.
2. **A chip that reads as blank for a moment is taken for a new one.** A driver might give 0xff while its chip wakes up. With the first three reads blank on two sectors, or four on three, 220,000 became 0 for good. With two blank on three sectors, 1,540,000 became 1,417,900.
3. **Calls that overlap lose confirmed energy.** With an `open` in the middle of a reading, the meter confirmed 6,600 and the next startup reported 5,500. At other moments it left the chip `Damaged`. A power-fail interrupt that stores the last reading could overlap another call.
4. **On three sectors, one faded header and two cuts can bend the rule on erases.** I cut a move in its header, faded a zero in the old sector's header, and cut the next startup in its erase. When shaky cells then read as 0, the meter used that sector without another erase. Its totals were right.
