# The Endless Beetle Cabinet

Invented beetles march across your terminal, inherit horns, spots and legs, split into species and
die out. A classifier sees only the living ones, and keeps rebuilding their family tree by joining
the most similar. Sometimes it's fooled by strangers that grew alike.

    stet build
    tmp/main              # a new world
    tmp/main --seed 5     # the same history every time

It needs a UTF-8 terminal whose font has braille. 80 by 24 shows everything, and a larger one gets
larger beetles.

```text
 THE ENDLESS BEETLE CABINET  paused                   generation 32 · 7 species
   ⢀⣀    ⢀  ⢀⣀⡀ ⢰⢀⠔                   ⠒⠒⠒⠢⡀  ⢀⣤⣤⣤⣀⡀  ⡀                ⣀⡀   ⡀   ⣀
   ⢀⣀⣉⣱⣀⣀⣀⣱⡀⢸⠛⠃ ⡜⠓⠒⠂     ⢀⣀⣈⣢⣀⣈⣒⣄⡀ ⢀⠄ ⡠⠤⠒⠊    ⠉⢉⣉⣀⣘⣄⣀⣈⣱⡀⢀⠎  ⡄        ⢀⣀⣈⣱⣀⣀⣈⣱⡀⢀⠟
   ⢸⣿⣿⣍⡀⣈⣽⣿⡇⣾⣦⣀⣜⡴⠛⠏⠑⠄    ⢸⣭⣭⣭⣭⣭⣭⣭⡇⣶⣧⣀⣔⠁ ⢀⠤⠄    ⢸⣿⣏⣹⣧⣼⣏⣹⡇⣾⣦⣀⣜         ⢸⣿⣏⣹⣧⣼⣏⣹⡇⣾⣦
   ⢸⣿⣿⠟⠋⠛⢿⣿⡇⣿⡿⠛⢟⢦⣀⡄⢀⠄    ⢸⠶⠶⠶⠶⠶⠶⠶⡇⣿⡿⠛⢟⠉⠉⠑⠤⠄    ⢸⣾⡟⢻⡷⢾⡟⢻⡇⣿⡿⠛⢟         ⢸⣾⡟⢻⡷⢾⡟⢻⡇⣿⡿
   ⠘⠛⠛⢻⠒⠚⠛⢻⠃⢸⣀⡀⠈⢆⣉⣉⡁     ⠘⠛⠛⡻⠛⠛⣛⠟⠃ ⠑⠄ ⠣⠤⣀⡀     ⠘⠛⠛⢛⠗⠚⠛⢻⠃⠘⡄ ⠈⠆        ⠘⠛⠛⢻⠓⠚⠛⢻⠃⠘⣄
   ⠐⠒⠉⠁  ⠐⠁ ⠘⠛⠃ ⢸⠑⢄        ⠈  ⠈       ⣀⣀⣀⡨⠂  ⠐⠿⠿⠿⠒⠊  ⠊⠁  ⠈            ⠒⠊⠁  ⠊⠁  ⠛
   Aurides ✗ spade           Gemmola             Mordomus ✗         Bombator ✗ s
 The classifier ───── 1 ─── 2 ─── 3 ─── 4 ─── 5 ─── 6 ────────── True ancestry ─
 4 of 6 correct       horns spots legs  body  shell feelers
      ╭─✓── Aurides   stag  ░░░░░ spade boxy  amber fan   Bombator  ───┬──╮
   ╭──✗ ╰── Silphula  crown ░░░░░ spade boxy  amber whip  Mordomus  ───╯  ├──╮
 ╭─✗  ╰─✓── Bombator  spike ░░░░░ spade boxy  plum  short Elatella  ──────╯  ├
 ✓ │    ╰── Mordomus  bare  ░░░░░ oar   boxy  plum  short Aurides   ───┬──╮  │
 │ ╰─────── Elatella  stag  ░░░░░ stilt round amber short Silphula  ───╯  ├──╯
 ╰──────✓── Gemmola   fork  ░░░░░ stub  boxy  ruby  whip  Gemmola   ───┬──╯
        ╰── Xylina    fork  ░░░░░ stub  drop  ruby  whip  Xylina    ───╯

 ✗ False family 1 of 2: Aurides, Bombator, Mordomus and Silphula
   Their nearest ancestor, Lampator, also gave rise to Elatella and 2 more
   Lookalike: spade legs arose separately in generations 17 and 28
 space march  n next  1-6 hide a trait  r conceal  ←→ false families  q quit
```

| Key | What it does |
|-|-|
| Space | Pauses the parade, or lets it march on |
| n | Skips to the next generation |
| 1 to 6 | Hides a trait from the classifier, or shows it again |
| r | Reveals the true ancestry, marks each proposed family ✓ or ✗, and highlights lookalike traits |
| ← → | Chooses which false family to explain |
| q | Quits |

Try pausing on a false family and hiding the trait that fooled the classifier. Does it do better?

## What's proved
These hold for every call that returns. That nothing panics is only tested.
- The classifier's tree depends only on which traits are hidden, and on an alphabetical list of the
  living beetles' names and looks. The compiler also stops its folder from importing the ancestry.
- A family is judged correct if, and only if, its members are exactly the living descendants of one
  ancestor on record. That the record is the real history is only tested.
- Hiding a trait, revealing the truth or choosing a family leaves the world and its clock as they
  were, and each generation follows from the one before alone.
- The mask that hides a trait makes all beetles alike in it, and leaves their other traits alone.
- Every beetle that the classifier is given is in its tree exactly once.
- The beetles never all die, and there are never more than ten species.

## What's only tested
- Verdicts and lookalikes agree with a plain model that remembers the whole history.
- The most similar groups are joined first, by comparison with a plain model, and the classifier
  gets its beetles through the mask.
- The record of ancestors stays small in a long run, and no two species in it share a name.
- The drawing and the keys, on screens of many sizes and in the built program.

## The code
| In src/ | What it has |
|-|-|
| anatomy/, classifier/ | What a beetle looks like, and the tree that's built from that |
| ancestry, evolution, habitat, names | What really happens |
| verdict, report, pedigree | The classifier's tree set against the truth |
| app, parade | The toy's state |
| screen/, view, main | The drawing, the keys and the terminal |
