# The Endless Beetle Cabinet

This is a toy for anyone who enjoys natural history, to leave running in a terminal. Invented beetles
march across the screen, and about every five seconds a generation passes, in which one species splits
in two, changes a trait or dies out. A classifier sees only the living beetles, and keeps rebuilding
their family tree by joining the most similar. Sometimes it's fooled by strangers that grew alike, and
you can reveal the true ancestry to see where and why.

## Catch the classifier out
You need the Stet toolchain, and a UTF-8 terminal whose font has braille. Run these from this folder:

    stet build
    tmp/main --seed 5

A seed gives the same history every time. Leave it out, and you get a new world.

The parade opens in generation 30. Press the space bar at once to pause it, `n` twice to reach
generation 32, and `r` to reveal the true ancestry. At 80 columns by 24 rows, you'll see this:

```text
 THE ENDLESS BEETLE CABINET  paused                   generation 32 · 7 species
   ⢀⣀    ⢀  ⢀⣀⡀ ⢰⢀⠔                   ⠒⠒⠒⠢⡀  ⢀⣤⣤⣤⣀⡀  ⡀                ⣀⡀   ⡀   ⣀
    ⢀⣭⣵⠤⢤⣤⣵ ⢸⠛⠃ ⡜⠓⠒⠂      ⢀⣬⣦⣤⣬⣶⣄  ⢀⠄ ⡠⠤⠒⠊    ⠉⠉⢉⣤⣼⡤⢤⣬⣵ ⢀⠎  ⡄         ⢀⣬⣵⡤⢤⣬⣵ ⢀⠟
  ⢠⣴⣿⣿⣅⣀⣀⣽⣿⡇⣾⣦⣀⣜⡴⠛⠏⠑⠄   ⢠⢔⣫⣭⣭⣭⣭⣭⣭⡇⣶⣧⣀⣔⠁ ⢀⠤⠄   ⢠⣴⣿⣏⣹⣷⣾⣏⣹⡇⣾⣦⣀⣜        ⢠⣴⣿⣏⣹⣷⣾⣏⣹⡇⣾⣦
  ⠹⢿⣿⣿⠟⠛⠛⢿⣿⡇⣿⡿⠛⢟⢦⣀⡄⢀⠄   ⠱⢔⡲⠶⠶⠶⠶⠶⠶⡇⣿⡿⠛⢟⠉⠉⠑⠤⠄   ⠹⢷⣾⡟⢻⣷⣾⡟⢻⡇⣿⡿⠛⢟        ⠹⢷⣾⡟⢻⣷⣾⡟⢻⡇⣿⡿
    ⠙⠿⢷⠤⠴⠿⢿⠁⢸⣀⡀⠈⢆⣉⣉⡁      ⠙⠿⡿⠿⠿⣿⠟⠁ ⠑⠄ ⠣⠤⣀⡀      ⠙⠿⢿⠧⠼⠿⢿⠁⠘⡄ ⠈⠆         ⠙⠿⢿⠧⠼⠿⢿⠁⠘⣄
   ⠐⠒⠉⠁  ⠐⠁ ⠘⠛⠃ ⢸⠑⢄        ⠈  ⠈       ⣀⣀⣀⡨⠂  ⠐⠿⠿⠿⠒⠊  ⠊⠁  ⠈            ⠒⠊⠁  ⠊⠁  ⠛
   Aurides ✗ spade           Gemmola             Mordomus ✗         Bombator ✗ s
 The classifier ──── 1 ─── 2 ─── 3 ─── 4 ─── 5 ─── 6 ──────────── True ancestry
 4 of 6 correct      horns spots legs  body  shell feelers    ←→ false families
     ╭─✓── Aurides   stag  twin  spade boxy  amber fan    ║ Bombator  ──┬──╮
   ╭─✗ ╰── Silphula  crown twin  spade boxy  amber whip   ║ Mordomus  ──╯  ├──╮
 ╭─✗ ╰─✓── Bombator  spike dots  spade boxy  plum  short  ║ Elatella  ─────╯  ├
 ✓ │   ╰── Mordomus  bare  dots  oar   boxy  plum  short  ║ Aurides   ──┬──╮  │
 │ ╰────── Elatella  stag  bands stilt round amber short  ║ Silphula  ──╯  ├──╯
 ╰─────✓── Gemmola   fork  lines stub  boxy  ruby  whip   ║ Gemmola   ──┬──╯
       ╰── Xylina    fork  plain stub  drop  ruby  whip   ║ Xylina    ──╯


 ✗ False family 1 of 2: Aurides, Bombator, Mordomus and Silphula
   Their nearest ancestor, Lampator, also gave rise to Elatella, Gemmola
     and Xylina
   Lookalike: spade legs arose separately in generations 17 and 28
 space march  n next  b back  g go to  1-6 hide  r conceal  ↑↓ pick  q quit
```

The classifier's tree is on the left, and the true one is on the right. Each of the classifier's forks
proposes a family, which is marked ✓ if it's true and ✗ if it's false. The notes at the bottom explain
one false family. Aurides, Bombator, Mordomus and Silphula were put together, but their nearest common
ancestor has three other living descendants. Three of the four have spade legs, which are a
*lookalike*: Bombator's line came by them separately from the others', so they're no sign of kinship.

Now press `3` to hide legs from the classifier. Does it do better? Press `3` again to show them.

## The keys
| Key | What it does |
|-|-|
| Space | Pauses the parade, or lets it march on |
| n | Skips to the next generation |
| b | Pauses, and goes back one generation |
| g | Pauses, and asks for a generation, which you can type or paste. Enter goes there, or alone to the furthest, and Esc cancels |
| 1 to 6 | Hides a trait from the classifier, or shows it again |
| r | Reveals the true ancestry, marks each proposed family ✓ or ✗, and highlights lookalike traits |
| ← → | Chooses which false family to explain |
| ↑ ↓ | Picks a species in the table, and shows its card |
| Esc | Drops the pick and its card |
| q, Ctrl-C | Quits, and leaves the world's seed on the terminal |

## Cards and the fossil record
To go on with the example, press ↓ five times. That picks Elatella, whose card takes the parade's
place. A card tells of a birth, and of where each form arose, only while the truth is revealed.

```text
 Elatella lives in the caves · born in 21 of Pimator                   esc drop
    ⠒⠒⠤⡄  ⠐⢄  ⡠          stag horns          arose in 5 in Carabops
      ⡠⣼⠒⣶⠢⣼ ⢰⠁  ⡄       cross bands         arose in 30 in Elatella
     ⣼ ⣿ ⣿ ⣿⡇⣾⣦⣀⣜⡴⠛⠏⠑⠄   stilt legs          arose in 11 in Pimator
     ⢿ ⣿ ⣿ ⣿⡇⣿⡿⠛⢟⢦⣀⡄⢀⠄   a round body        arose in 21 in Elatella
     ⠈⠢⢿⣀⣿⡠⢿⠁⢸  ⠈⠆⠉⠉⠁    an amber shell      arose in 0 in Lampator
    ⣀⣀⠤⠎  ⢀⠜  ⠣          short feelers       arose in 1 in Quisator
```

Press `n` five times, and Elatella dies out. Its card stays, with the beetle in gray as it last lived,
and no row of the table is marked. The card's top line now reads:

```text
 Elatella died out in 37 in the caves · born in 21 of Pimator          esc drop
```

Press `b`, and Elatella is alive and picked again, in "generation 36 of 37". With `b` and `g` you can
visit the whole fossil record, which is the furthest generation that you've reached and the 1,000
before it, back to the founder in generation 0 at most. The pick follows its line as you travel: back
through its ancestors, and forward to it again.

## The size of the screen
A screen of 80 by 24 shows the parade and both trees. A larger one gets larger beetles, threads
between the trees, and more room for the notes, and a smaller one may cut things. A whole card needs
24 rows. At 23 or 22 it counts the forms that it leaves out, as "+1 more" or "+2 more", and under 22
there's no card and no parade.

## Running the checks
    stet prove --thorough
    stet test --thorough --scripts

The first proves the claims in the code. The second runs the tests, and then the scripts in test/,
which drive the built program on a terminal. One of those scripts needs python3.

## What's proved
The three rules of the brief, SPEC.md, are proved for every seed, in the past as in the present.

1. **The classifier never sees the true ancestry.** Its tree depends only on which traits are hidden,
   and on an alphabetical list of the living beetles' names and visible traits. The compiler also
   stops its folder from importing the ancestry.
2. **A family is judged correct if, and only if, its members are exactly the living descendants of one
   ancestor,** out of all that ever lived. The program forgets some ancestors, so this is proved
   against a full history that only the proofs keep.
3. **Hiding a trait never changes how the beetles evolve,** and nor does picking or travel. However a
   generation is reached, it's the one that the seed gives if it's simply left to run.

These are proved too:
- **The tree** has every living species exactly once, and no two of them share a name. Each join is of
  the two groups that are most alike in their visible traits, and ties go by the alphabet.
- **A false family** is chosen for the screen to explain whenever there is one. Its lookalikes are
  exactly the visible forms that both of its branches have, but came by in different generations, and
  each is dated to those generations.
- **A generation** changes the beetles' looks and ancestry by just the one event that the chronicle
  lists. A species keeps its true birth, parent and home, and each of its forms is credited to the
  generation and the species in which its line last came by it.
- **The parade never ends.** The beetles never all die, and advancing the clock never panics, short of
  generation 2^63. There are never more than ten species, nine remembered ancestors for each, 24
  beetles in the parade or twelve events in the chronicle.
- **Travel** reaches exactly the generations of the fossil record. A step back goes back one, except at
  the record's start, and asking for a generation goes there, or moves nothing if it's outside the
  record. After a move, the parade has only species then living. No change of generation alters which
  traits are hidden, or whether the truth is revealed.
- **The pick** has a species for its card until you press Esc. That species is alive in the generation
  shown, or really died out by then and is kept as it last lived. Before the generation in which you
  picked it, the pick is that species or its ancestor. After it, the pick follows the daughter that
  stays at home at each split, until one dies out. It never passes to a namesake, and until you pick
  again, a generation has the same species and date of death for the card however it's reached.
- **Only some keys affect time.** Just the timer, n, b and the Enter that answers g move it, and just
  the space bar, b and g pause it. While g asks, no key steps, marches, hides, reveals, picks or quits,
  apart from Ctrl-C. A paste adds its digits to an open question, in order, and changes nothing else.

The proofs have three limits:
- **They stop short of the drawing,** at the tree, the verdicts and the species that the screen is
  given, and at the sum behind the card's 22 and 24 rows.
- **They leave out most of the keys' wiring.** They cover what happens when you step, travel, hide or
  pick. Where a rule above names keys, it trusts the terminal library to report the keys and the timer.
- **They say nothing of an action that panics.**

## What's only tested
- **What the screen shows** is read back by the tests. That covers both trees, each mark on its own
  fork, the lookalikes and their dates, the order of the parade and the look of its ghosts. It also
  covers the card, down to its dates, what it conceals, and the gray of a dead species.
- **Things fit at 80 by 24.** Every key is named, no label covers another, and a card is whole with
  dates of up to seven digits. No note runs off the edge, and the notes drop a date or count a list
  only when no row is empty. At 80 columns or more, a short card counts the forms that it leaves out.
  Screens of many other sizes can be drawn.
- **No heading, true tree or unjudged tree has a verdict's color,** with 16 colors or with 256.
- **A false family is told its real nearest ancestor,** and which relatives it left out. Plain models
  that remember the whole history check those, and check the verdicts, the lookalikes and the pick
  again. No species has the name of a remembered ancestor.
- **Each key does its own job and no other.** That includes which row an arrow picks, how g reads your
  digits, that Ctrl-C acts while g asks, and that a terminal's paste acts as no key.
- **The built program runs on a terminal.** Both q and Ctrl-C leave the seed, and a signal or a closed
  terminal ends it. Three seeds still have the histories that they've always had.
- **Nothing panics outside the clock.** In the classifier, the verdicts, travel and the drawing, an
  index or a lookup that the compiler can't prove safe is checked at run time.

## The code
NOTES.md has the rules that a change has to keep.

| In src/ | What it has |
|-|-|
| anatomy/, classifier/ | What a beetle looks like, and the tree that's built from that |
| ancestry, evolution, habitat, names | What really happens |
| lineages | The proof that the remembered ancestors stay true and few |
| verdict, report, pedigree | The classifier's tree set against the truth |
| fossils, picking | The fossil record, and how a pick follows its line through it |
| trail | Where a pick has to be in each generation, for the proof that the journey doesn't matter |
| app, parade | The toy's state |
| screen/ | Each part of the screen. floor_plan shares out the rows, and palette decides every style |
| view, main | The keys and the terminal |

A module's tests are beside it in a .tests file, and those of b and g are in travel.tests. Tests press
keys through visitor.tests, and read the screen through screen/reading.tests. trail, the spec functions
and the tests' plain models repeat the code on purpose, so keep them apart from what they check.
