# Notes

## Rules that must always hold
1. The classifier never sees the true ancestry, and a hidden trait has no say in its tree. The tree
   comes from the beetles then living, has each exactly once, and joins the most similar groups first.
2. A family is marked correct just when its members are exactly the descendants of one ancestor that
   are then living.
3. Hiding a trait, travelling and picking never change how the beetles evolve. A generation is the
   same however it's reached, and a seed keeps its history from one version of the program to the next.
4. A trait is called a lookalike only if it really arose twice.
5. The parade never ends: the beetles never all die, and a long run doesn't fill the memory.
6. The pick and its card are always true to the real ancestry. A namesake is a stranger.
7. Once a species is picked, there's a card until Esc drops it, and going back over a death and
   forward again brings the same card.
8. On any terminal with colors, the true tree, the headings and an unjudged tree never have the color
   of a verdict. A beetle's name and its thread between the trees count as the beetle, and keep its
   shell's color.
9. A paste can add digits to g's question, and can do nothing else.
10. At 80 columns or more, a card gives all six forms, or says how many it leaves out.

## Other rules that a user would notice
- All species descend from one founder, and from generation 6 on there are at least 7. One that splits
  becomes an ancestor. Each of its daughters has a new, random name and one new trait, and one moves
  to a new home.
- Each home favors three forms, and the classifier isn't told of it. The founder's forms date from
  generation 0, and a form that's lost and regained has arisen again.
- Two groups are as alike as their average pair of beetles, with every visible trait counting the same.
- Any number of traits can be hidden, even all six. The parade and the card still show them, and the
  same species stays picked. While paused, the tree is shown finished, and follows a hidden trait at
  once.
- The fork of all the beetles is a family too, and is always correct. Generation 0 has only the
  founder, and says that there are no families yet.
- A lookalike needn't be what tipped the join. A family can be false with none, and the screen says so.
- A marcher whose species splits turns into the daughter that stays at home. One that dies leaves the
  tree at once, and walks off as a gray ghost. It stays a ghost, and is never marked ✗, even if its
  name goes to a new species.
- b and g pause even if they're refused or canceled, and a refusal takes the place of the line of keys
  until the next key, which a paste isn't. A generation that they reach has its full five seconds, but
  going to the one that's shown changes nothing.
- While g asks, only digits, Backspace (or Ctrl-H), Enter, Esc and Ctrl-C act. Of a paste, only 0 to 9
  count, so "-1,2" is 12 and a line end isn't Enter. A terminal that doesn't mark pastes sends keys.
- A key that comes straight after Esc is a key of its own, so Alt and a letter acts as both of those.
- With no row marked, ↓ starts at the table's top row and ↑ at its bottom. Both go round.
- A card may tell of a birth, an origin or a death that's older than the record, and a name there is
  that of the species that had it then. On a dead species' card, only the portrait and the name are gray.
- The keys are named on the bottom line, but ←→ above the true tree and Esc on the card. Where long
  names and dates need the card's top line, "esc drop" is shortened to "esc".
- A short card leaves out its last forms, and takes no rows from the table or the notes. Its count
  covers nothing at 80 columns until a date has nine digits, and then the end of that line's origin.
- A list that doesn't fit in the notes ends with a count of the rest, and there's no paging. Under 17
  rows the notes can be cut, and under 14 the last species can be too, with no warning. A narrow screen
  cuts off the right side.
- With 16 colors, red is only for false families and ruby beetles, and green only for true families
  and jade beetles. Amber is yellow, azure blue and plum magenta. What's brass with more colors has
  the terminal's usual color. Nothing yellow or cyan is bright, or bold, which often shows as bright.
- Nothing is saved. The seed is left as "seed N", but not after a signal or a closed terminal. Ctrl-C
  exits with 130.
