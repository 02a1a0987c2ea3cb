# The Endless Beetle Cabinet

Invented beetles march across your terminal, inherit horns, spots and legs, split into species and
die out. A classifier sees only the living ones, and keeps rebuilding their family tree by joining
the most similar. Sometimes it's fooled by strangers that grew alike.

    stet build
    tmp/main              # a new world
    tmp/main --seed 5     # the same history every time

It needs a UTF-8 terminal whose font has braille. 80 by 24 shows the parade and both trees. A larger
one gets larger beetles, threads between the trees, and more room for the notes. A screen under 80 by
24 may cut things. A whole specimen card needs 24 rows. At 23 or 22 it counts the forms that it leaves
out, as "+1 more" or "+2 more", and under 22 there's no card.

```text
 THE ENDLESS BEETLE CABINET  paused                   generation 32 · 7 species
   ⢀⣀    ⢀  ⢀⣀⡀ ⢰⢀⠔                   ⠒⠒⠒⠢⡀  ⢀⣤⣤⣤⣀⡀  ⡀                ⣀⡀   ⡀   ⣀
    ⢀⣭⣵⠤⢤⣤⣵ ⢸⠛⠃ ⡜⠓⠒⠂      ⢀⣬⣦⣤⣬⣶⣄  ⢀⠄ ⡠⠤⠒⠊    ⠉⠉⢉⣤⣼⡤⢤⣬⣵ ⢀⠎  ⡄         ⢀⣬⣵⡤⢤⣬⣵ ⢀⠟
  ⢠⣴⣿⣿⣅⣀⣀⣽⣿⡇⣾⣦⣀⣜⡴⠛⠏⠑⠄   ⢠⢔⣫⣭⣭⣭⣭⣭⣭⡇⣶⣧⣀⣔⠁ ⢀⠤⠄   ⢠⣴⣿⣏⣹⣷⣾⣏⣹⡇⣾⣦⣀⣜        ⢠⣴⣿⣏⣹⣷⣾⣏⣹⡇⣾⣦
  ⠹⢿⣿⣿⠟⠛⠛⢿⣿⡇⣿⡿⠛⢟⢦⣀⡄⢀⠄   ⠱⢔⡲⠶⠶⠶⠶⠶⠶⡇⣿⡿⠛⢟⠉⠉⠑⠤⠄   ⠹⢷⣾⡟⢻⣷⣾⡟⢻⡇⣿⡿⠛⢟        ⠹⢷⣾⡟⢻⣷⣾⡟⢻⡇⣿⡿
    ⠙⠿⢷⠤⠴⠿⢿⠁⢸⣀⡀⠈⢆⣉⣉⡁      ⠙⠿⡿⠿⠿⣿⠟⠁ ⠑⠄ ⠣⠤⣀⡀      ⠙⠿⢿⠧⠼⠿⢿⠁⠘⡄ ⠈⠆         ⠙⠿⢿⠧⠼⠿⢿⠁⠘⣄
   ⠐⠒⠉⠁  ⠐⠁ ⠘⠛⠃ ⢸⠑⢄        ⠈  ⠈       ⣀⣀⣀⡨⠂  ⠐⠿⠿⠿⠒⠊  ⠊⠁  ⠈            ⠒⠊⠁  ⠊⠁  ⠛
   Aurides ✗ spade           Gemmola             Mordomus ✗         Bombator ✗ s
 The classifier ──── 1 ─── 2 ─── 3 ─── 4 ─── 5 ─── 6 ──────────── True ancestry
 4 of 6 correct      horns spots legs  body  shell feelers    ←→ false families
     ╭─✓── Aurides   stag  ░░░░░ spade boxy  amber fan    ║ Bombator  ──┬──╮
   ╭─✗ ╰── Silphula  crown ░░░░░ spade boxy  amber whip   ║ Mordomus  ──╯  ├──╮
 ╭─✗ ╰─✓── Bombator  spike ░░░░░ spade boxy  plum  short  ║ Elatella  ─────╯  ├
 ✓ │   ╰── Mordomus  bare  ░░░░░ oar   boxy  plum  short  ║ Aurides   ──┬──╮  │
 │ ╰────── Elatella  stag  ░░░░░ stilt round amber short  ║ Silphula  ──╯  ├──╯
 ╰─────✓── Gemmola   fork  ░░░░░ stub  boxy  ruby  whip   ║ Gemmola   ──┬──╯
       ╰── Xylina    fork  ░░░░░ stub  drop  ruby  whip   ║ Xylina    ──╯


 ✗ False family 1 of 2: Aurides, Bombator, Mordomus and Silphula
   Their nearest ancestor, Lampator, also gave rise to Elatella, Gemmola
     and Xylina
   Lookalike: spade legs arose separately in generations 17 and 28
 space march  n next  b back  g go to  1-6 hide  r conceal  ↑↓ pick  q quit
```

| Key | What it does |
|-|-|
| Space | Pauses the parade, or lets it march on |
| n | Skips to the next generation |
| b | Pauses, and goes back one generation |
| g | Pauses, and asks for a generation, which you can type or paste. Enter goes there, or alone to the furthest, and Esc cancels |
| 1 to 6 | Hides a trait from the classifier, or shows it again |
| r | Reveals the true ancestry, marks each proposed family ✓ or ✗, and highlights lookalike traits |
| ← → | Chooses which false family to explain |
| ↑ ↓ | Picks a species in the table, and shows its card |
| Esc | Drops the pick and its card |
| q, Ctrl-C | Quits, and leaves the world's seed on the terminal |

Try pausing on a false family and hiding the trait that fooled the classifier. Does it do better?

## The fossil record
You can visit the furthest generation that you've reached and the 1,000 before it, back to the
founder in generation 0 at most. Pick a species first, and the pick follows its line: back through
its ancestors, and forward to it again. With the truth revealed, its card says where to look.

```text
 Elatella lives in the caves · born in 21 of Pimator                   esc drop
    ⠒⠒⠤⡄  ⠐⢄  ⡠          stag horns          arose in 5 in Carabops
      ⡠⣼⠒⣶⠢⣼ ⢰⠁  ⡄       cross bands         arose in 30 in Elatella
     ⣼ ⣿ ⣿ ⣿⡇⣾⣦⣀⣜⡴⠛⠏⠑⠄   stilt legs          arose in 11 in Pimator
     ⢿ ⣿ ⣿ ⣿⡇⣿⡿⠛⢟⢦⣀⡄⢀⠄   a round body        arose in 21 in Elatella
     ⠈⠢⢿⣀⣿⡠⢿⠁⢸  ⠈⠆⠉⠉⠁    an amber shell      arose in 0 in Lampator
    ⣀⣀⠤⠎  ⢀⠜  ⠣          short feelers       arose in 1 in Quisator
```

If the species that you're following dies out, its card stays, with the beetle in gray as it last
lived. No row is marked, and the parade isn't paused.

```text
 Elatella died out in 37 in the caves · born in 21 of Pimator          esc drop
```

Go back to when it was alive, and it's picked again. Go forward, and you get the same card. Esc drops
it, and ↓ or ↑ picks the table's top or bottom row.

## What's proved
These rules hold for every seed, in the past as in the present. The proofs leave three things out:
- **Drawing.** They stop at the tree, the verdicts and the species that the screen is given. What it
  then shows, down to the dates on a card, is only tested.
- **Most of the keys' wiring.** They cover what happens when you step, travel, hide or pick. That each
  key does its own job and no other, and that g reads your digits rightly, is only tested. Where a
  rule says which keys can or can't do something, that's proved too, trusting the terminal library
  to report the keys and the timer.
- **Panics.** A rule says nothing of an action that panics.

**The classifier**
- Its tree depends only on which traits are hidden, and on an alphabetical list of the living
  beetles' names and visible traits. The compiler also stops its folder from importing the ancestry.
- The tree has every living species exactly once, and no two of them share a name.
- Each join is of the two groups that are most alike in their visible traits, and a tie goes to the
  pair that comes first in the alphabet.

**The verdicts**
- A proposed family is judged correct if, and only if, its members are exactly the living
  descendants of one ancestor, out of all that ever lived. The program forgets some ancestors, so
  this is proved against a full history that only the proofs keep.
- If any family is false, one of the false ones is chosen for the screen to explain.
- A false family's lookalikes are exactly the visible forms that both of its branches have, but came
  by in different generations. Each is dated to those generations. A hidden trait is never blamed.

**Evolution**
- Each generation depends only on the one before, so hiding a trait and picking never change it.
- A generation changes the beetles' looks and ancestry by just the one event that the chronicle lists.
  A trait is dated to that generation if its form really changed, and otherwise keeps its date.
- Only the timer, n, b and the Enter that answers g move time. Only the space bar, b and g pause it.
- A change of generation changes neither which traits are hidden nor whether the truth is revealed.
- The beetles never all die, and advancing the clock never panics, short of generation 2^63.
- There are never more than ten species, nine recorded ancestors for each, 24 beetles in the parade
  or twelve events in the chronicle.

**Travel and the pick**
- However a generation is reached, it's the one that the seed gives if it's simply left to run.
- The record has exactly the furthest generation reached and the 1,000 before it, or all since 0.
- A step back goes back one generation, except at the record's start. Asking for a generation in the
  record goes there, and asking for any other moves nothing. After either kind of move, the parade has
  only species then living.
- While g asks, no key steps, marches, hides, reveals, picks or quits. The exception is Ctrl-C,
  which is only tested.
- Pasting adds the text's digits to g's question, in order, and changes nothing else. With no question
  open it changes nothing. That a terminal's paste does just this, and acts as no key, is only tested.
- Once you've picked, the card has a species until you press Esc. Either it's alive in the generation
  shown, or it really died out by then and is kept as it last lived.
- When time moves, the pick stays put or passes to a true ancestor or descendant, never to a namesake.
- Earlier than the generation in which you picked a species, the pick is that species or its ancestor.
  Later, it follows the daughter that stays at home at each split, until one dies out.
- Until you pick again, a generation has the same species for the card, and the same date of death,
  however it's reached. So going back over a death and forward again changes neither.
- A species keeps its true date of birth, parent and home. Each of its forms is credited to the
  generation and the species in which its line last came by it.

## What's only tested
- The screen shows the proposed tree, each mark on its own fork, the true tree, and the lookalikes
  with their dates. At 80 by 24 no note is cut short, and no beetle's label covers another's.
- A false family is told its real nearest ancestor, and which relatives it left out. A plain model
  that remembers the whole history checks those, and the verdicts and lookalikes too.
- Which row an arrow picks, and that a dead species' card is gray and marks no row. Another model of
  the whole history checks the pick's line again, and its births, deaths and origins.
- The card is whole at 80 by 24, with dates of up to seven digits, and tells no birth or origin while
  the truth is concealed. At that size the keys are all named, and the notes drop a date or count a
  list only when no row is empty.
- At 80 columns or more, a card that's short of rows counts the forms that it leaves out.
- No heading, true tree or unjudged tree has the color of a verdict, with 16 colors or with 256.
- Three seeds have the history that they had before there was a record.
- Each key does its job, screens of many sizes can be drawn, and the built program runs on a
  terminal. Both q and Ctrl-C leave the seed, and a signal or a closed terminal ends it.
- The order of the parade and the look of its ghosts, and that no species has the name of an
  ancestor on record.
- Nothing else panics. In the classifier, the verdicts, travel and the drawing, an index or a lookup
  that the compiler can't prove safe is checked at run time.

## The code
| In src/ | What it has |
|-|-|
| anatomy/, classifier/ | What a beetle looks like, and the tree that's built from that |
| ancestry, evolution, habitat, names | What really happens |
| lineages | The proof that the record of ancestors stays true and small |
| verdict, report, pedigree | The classifier's tree set against the truth |
| fossils, picking | The generations on record, and how a pick follows its line through them |
| trail | Where a pick has to be in each generation, for the proof that the journey doesn't matter |
| app, parade | The toy's state |
| screen/, view, main | The drawing, the keys and the terminal |
