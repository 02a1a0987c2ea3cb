# Reviews

The owner has settled every question below. The short card, the pasted number, the 16 colors and
Ctrl-C's seed are now as NOTES.md says. The rest stay as they are: the seed needn't be on the screen,
the parade always opens at 30, and a paste that never ends needs no guard.

## 2027-01-08, at 7ed1484
No bug found.

**Tried, in the built program on a terminal**
- 30,000 random moves over twelve seeds (with 0, -1 and both extremes), each to generation 1,600, on
  screens from 80 by 24 to 200 by 60. After each, the screen was checked against a separate model of
  the whole history: both trees, the marks, the lookalikes and their dates, the notes, the marked row
  and the card. That took in dead picks with a living namesake, and deaths older than the record.
- Odd answers to g (leading zeros, other scripts' digits, 20,000 digits, just outside the record),
  keys straight after a refusal or Esc, function keys, junk bytes and a held key.
- A death while marching, stopping and resuming the process, and resizing from 0 by 0 to 1000 by 300.
- 100,000 generations with a dead card kept throughout. Memory stayed at about 12 MB.
- Bad seeds, no terminal, and starting again from the seed that q printed.

**For the owner to decide**

Neither breaks a rule as it's written, and the first is in README.md and NOTES.md.
1. Just under 80 by 24, the card loses forms with no sign. With seed 5, press space, ↓ four times and
   n twice. At 23 rows the dead Ptinola has no feelers listed, at 22 no shell either, and at 21 it has
   no card. A dead species has no row in the table, so those forms can't be read without going back.
   An 80 by 24 terminal with a status line, as in tmux, has 23 rows. Should the card fit there?
2. A number that's pasted after g is ignored, on a terminal that marks pastes as such. With seed 5, go
   to 5, press g, paste 12 and press Enter. The question stays empty, so it goes to the furthest, 30.
   Should pasted digits count as typed?

## 2027-01-08, at 97544e1
No bug found. This review looked at the moving parade, the colors and the terminal itself.

**Tried, in the built program on a terminal**
- 85,000 frames over 416 seeds, with random keys, and 16 of the seeds marching for over three minutes.
  Each frame was checked against its own table and notes: the marchers' names and colors, †, ✗ and
  "new!", the highlighted members and lookalikes, and that no verdict shows while it's concealed.
- The pace, on screens from 200 by 60 to 640 by 180, and after a terminal stopped reading for 20
  seconds. A generation still takes about five seconds.
- NO_COLOR, the C locale and seven settings of TERM. A dead card is dim in all of them.
- Ctrl-Z, bg and fg under a shell, four signals, closing the terminal, and piped input or output.
- The other codes for arrows and Enter, an arrow that arrives in two parts, Esc straight before an
  arrow, a refusal twice running, and a paste of 1 MB.

**For the owner to decide**

None breaks a rule as it's written, and NOTES.md has the facts of the second.
1. On a terminal with 16 colors, brass turns into the red that marks a false family. Run
   `TERM=xterm tmp/main --seed 5` with COLORTERM unset, and press space, n, n and r. The whole true
   tree and the headings are red, as is the classifier's tree before the reveal. A plum shell is
   bright blue, and an amber one bright yellow, which is hard to read on white. TERM=screen and
   TERM=linux do the same. The words and the ✓ and ✗ are still right. Should there be a palette for 16
   colors, or should README.md ask for 256?
2. A world is easy to lose, and slow to get back. Only q shows the seed, so a world that was started
   without one is gone after Ctrl-C or a closed window. Even with its seed it opens at 30, and g
   refuses 130, which takes 100 presses of n. A night's run takes over 5,000. Should the seed be on
   the screen, and should there be a way to start at a later generation?
3. If a paste starts and its end mark is lost, no key acts, not even q or Ctrl-C. After sending
   `ESC [200~abc`, it was still so half a minute later. Another paste frees it. I could only cause
   this by sending the bytes by hand. Is it worth guarding against?
