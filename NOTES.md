# Notes

## Open questions
- The spec doesn't say what makes a trait a "lookalike". Here it's a form that arose separately on
  the two sides of a false family, in a trait that the classifier could see. A family can also be
  false with no lookalike, as when a true relative has changed, and then the screen says so.
  - That's about one false family in five. A quarter of those contain a smaller false family that
    has a lookalike. Should they be blamed on it too?
  - A lookalike needn't be what tipped the join: about one family in five that has any is still
    proposed once they're all hidden. Should only those that made a difference be named?
- At 80 by 24 the notes have one row for lookalikes. So about half of all false families get a list
  with no dates, and for one in six it ends in "and 2 more" or the like, though the table highlights
  them all. Is that enough, or should the parade give up rows, or a key page through them?

## Rules that must always hold
1. The classifier never sees the true ancestry: its tree comes from the living beetles alone.
2. A family is marked correct only when its members are exactly the living descendants of one
   ancestor, and every such family is marked correct.
3. Hiding a trait never changes how the beetles evolve.
4. A hidden trait has no say in the classifier's tree.
5. The tree has every living species exactly once, and always joins the most similar groups first.
6. A trait is called a lookalike only if it really arose twice.
7. The parade never ends: the beetles never all die, and a long run doesn't fill the memory.

## Other rules that a user would notice
- The parade opens at generation 30 of one founder's descendants, and keeps 7 to 10 species.
- A generation lasts about five seconds, and in each, one species splits, changes a trait or dies.
- A species that splits becomes an ancestor. Each of its two daughters has a new name and one new
  trait, and one moves to a new home.
- Each home favors three forms. The classifier isn't told a beetle's home.
- Two groups are as alike as their average pair of beetles, with every visible trait counting the
  same. Ties go by the alphabet, and names are random.
- Any number of traits can be hidden, even all six. The parade still shows them.
- Every fork of the tree is a family, including the one of all beetles, which is always correct.
- While paused, the classifier's tree is shown finished, and follows a hidden trait at once.
- A beetle that splits while marching turns into the daughter that stays at home.
- A beetle that dies while marching walks off as a gray ghost, but leaves the tree at once.
- A dead species' name may go to a new one. Its ghost stays a ghost, and is never marked ✗.
- The founder's forms date from generation 0. A form that's lost and regained has arisen again.
- A list in the notes that's too long for its line ends with a count of the rest.
- On a screen of under 22 rows the parade is left out. Under 17 the notes are cut, and under 14 the
  last species can be too, with no warning. A narrow screen cuts off the right side.
- Nothing is saved. Ctrl-C exits with 130.
