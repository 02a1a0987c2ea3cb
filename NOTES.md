# Notes

## Rules that must always hold
1. The classifier never sees the true ancestry: its tree comes from the living beetles alone. In the
   past, those are the beetles then living.
2. A family is marked correct only when its members are exactly the living descendants of one
   ancestor, and every such family is marked correct. In the past, it's judged among those then
   living.
3. Hiding a trait, travelling and picking never change how the beetles evolve.
4. A hidden trait has no say in the classifier's tree.
5. The tree has every living species exactly once, and always joins the most similar groups first.
6. A trait is called a lookalike only if it really arose twice.
7. The parade never ends: the beetles never all die, and a long run doesn't fill the memory.
8. A generation is the same however it's reached, and a seed keeps its history from one version of
   the program to the next.
9. The pick and its card are always true to the real ancestry. A namesake is a stranger.
10. Once a species is picked, there's a card until Esc drops it.
11. Going back over a death and forward again brings the same card.
12. On any terminal with colors, the true tree, the headings and an unjudged tree never have the color
    of a verdict. A beetle's name and its thread between the trees count as the beetle, and keep its
    shell's color.
13. A paste can add digits to g's question, and can do nothing else.
14. At 80 columns or more, a card gives all six forms, or says how many it leaves out.

## Other rules that a user would notice
- The parade opens at generation 30 of one founder's descendants, and from generation 6 on has 7 to
  10 species.
- A generation lasts about five seconds, and in each, one species splits, changes a trait or dies.
- A species that splits becomes an ancestor. Each of its two daughters has a new name and one new
  trait, and one moves to a new home.
- Each home favors three forms. The classifier isn't told a beetle's home.
- Two groups are as alike as their average pair of beetles, with every visible trait counting the
  same. Ties go by the alphabet, and names are random.
- Any number of traits can be hidden, even all six. The parade and the card still show them.
- Every fork of the tree is a family, including the one of all beetles, which is always correct.
  Generation 0 has only the founder, and says that there are no families yet.
- A lookalike is a form that arose separately on the two sides of a false family, in a trait that the
  classifier could see. It needn't be what tipped the join. A family can be false with no lookalike,
  and then the screen says so.
- While paused, the classifier's tree is shown finished, and follows a hidden trait at once.
- A beetle that splits while marching turns into the daughter that stays at home.
- A beetle that dies while marching walks off as a gray ghost, but leaves the tree at once.
- A dead species' name may go to a new one. Its ghost stays a ghost, and is never marked ✗.
- The founder's forms date from generation 0. A form that's lost and regained has arisen again.
- The record holds the furthest generation reached and the 1,000 before it, back to generation 0 at
  most. Until the furthest is reached again, the title reads like "generation 27 of 42".
- b and g pause, even if they're refused or canceled. A refusal takes the place of the line of keys,
  until the next key.
- After b or g moves, the generation has its full five seconds, and the parade has only its living
  species. Going to the generation that's shown changes nothing. Hidden traits and the reveal stay.
- While g asks, only digits, Backspace (or Ctrl-H), Enter, Esc and Ctrl-C act. Enter alone goes to
  the furthest.
- While g asks, a paste's digits 0 to 9 count as typed, in order, so "-1,2" is 12. A pasted line end
  isn't Enter, and no paste clears a refusal. A terminal that doesn't mark pastes sends them as keys.
- ↓ starts at the table's top row and ↑ at its bottom, and both go round. Picking never pauses, and
  hiding a trait keeps the same species picked.
- Back past a birth, the pick passes to the parent. Forward through a split, it passes to the
  daughter that is, or leads to, the species last picked by arrow, or else to the one that stays at
  home. A jump acts as its steps would.
- A pick that dies out keeps its card, even once its death is older than the record. Its portrait
  and its name turn gray, and the other words stay plain. No row is marked, not even a namesake's,
  and the arrows start from the table's ends. Back before the death, it's a living pick again.
- The card gives a birth, a parent and where each form arose only while the truth is revealed. Those
  may be older than the record, and a name there is that of the species that had it then.
- At 80 by 24, the keys are named on the bottom line, but ←→ above the true tree and Esc on the card.
  Where long names and dates need the card's top line, "esc drop" is shortened to "esc".
- A short card leaves out its last forms, and takes no rows from the table or the notes. Its count
  covers nothing at 80 columns until a date has nine digits, and then the end of that line's origin.
- A key that comes straight after Esc is a key of its own, so Alt and a letter acts as both of those.
- The notes take the table's spare rows before they drop a date or cut a list. A list that still
  doesn't fit ends with a count of the rest. There's no paging.
- On a screen of under 22 rows the parade and the card are left out. Under 17 the notes can be cut,
  and under 14 the last species can be too, with no warning. A narrow screen cuts off the right side.
- With 16 colors, red is only for false families and ruby beetles, and green only for true families
  and jade beetles. Amber is yellow, azure blue and plum magenta. What's brass with more colors has
  the terminal's usual color. Nothing yellow or cyan is bright, or bold, which often shows as bright.
- Nothing is saved. Both q and Ctrl-C print "seed N", and Ctrl-C exits with 130. A signal or a closed
  terminal ends the program without it.
