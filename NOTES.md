# Notes

## Open questions
- The spec doesn't say what makes a trait a "lookalike". Here it's a form that arose separately on
  the two sides of a false family, in a trait that the classifier could see. A family can also be
  false with no lookalike, as when a true relative has changed, and then the screen says so.

## Rules that must always hold
1. The classifier never sees the true ancestry: its tree comes from the living beetles alone.
2. A family is marked correct only when its members are exactly the living descendants of one
   ancestor, and every such family is marked correct.
3. Hiding a trait never changes how the beetles evolve.
4. A hidden trait has no say in the classifier's tree.
5. The tree has every living species exactly once, and always joins the most similar groups first.
6. A trait is called a lookalike only if it really arose twice.
7. The parade never ends: the beetles never all die, and a long run doesn't fill the memory.
