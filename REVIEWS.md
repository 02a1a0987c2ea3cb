# Reviews

## 2027-01-08, at 7ed1484
No bug found.

**Tried, in the built program on a terminal**
- 30,000 random moves over twelve seeds (with 0, -1 and both extremes), each to generation 1,600, on
  screens from 80 by 24 to 200 by 60. After each, the screen was checked against a separate model of
  the whole history: both trees, the marks, the lookalikes and their dates, the notes, the marked row
  and the card. That took in dead picks with a living namesake, and deaths older than the record.
- Odd answers to g (leading zeros, other scripts' digits, 20,000 digits, just outside the record),
  keys straight after a refusal or Esc, function keys, junk bytes and a held key.
- A death while marching, stopping and resuming the process, and resizing from 0 by 0 to 1000 by 300.
- 100,000 generations with a dead card kept throughout. Memory stayed at about 12 MB.
- Bad seeds, no terminal, and starting again from the seed that q printed.

**For the owner to decide**

Neither breaks a rule as it's written, and the first is in README.md and NOTES.md.
1. Just under 80 by 24, the card loses forms with no sign. With seed 5, press space, ↓ four times and
   n twice. At 23 rows the dead Ptinola has no feelers listed, at 22 no shell either, and at 21 it has
   no card. A dead species has no row in the table, so those forms can't be read without going back.
   An 80 by 24 terminal with a status line, as in tmux, has 23 rows. Should the card fit there?
2. A number that's pasted after g is ignored, on a terminal that marks pastes as such. With seed 5, go
   to 5, press g, paste 12 and press Enter. The question stays empty, so it goes to the furthest, 30.
   Should pasted digits count as typed?
