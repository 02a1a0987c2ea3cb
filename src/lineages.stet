// What a list of lineages has to be like to tell the truth, and why a split or a death keeps it so.
// Each list has a lineage for every living species: `history` with every ancestor that it ever had,
// and `kept` with just those that the program remembers. None of this runs.
import ./ancestry { Ancestor }

pub type Lineage = List<Ancestor>

pub spec fn predate(lines: [Lineage], generation: Int) -> Bool {
  every line in lines {
    every elder in line { elder.split_in < generation }
  }
}

// Whoever descends from an ancestor descends from that one's ancestors too.
spec fn nests_with(line: [Ancestor], other: [Ancestor]) -> Bool {
  every older in line {
    every newer in line {
      if older.split_in <= newer.split_in and other.has(newer) { other.has(older) }
    }
  }
}

spec fn are_nested(lines: [Lineage]) -> Bool {
  every line in lines {
    every other in lines { nests_with(line, other) }
  }
}

spec fn is_oldest_first(line: [Ancestor]) -> Bool {
  every j in 0..line.size {
    every i in 0..j { line[i].split_in < line[j].split_in }
  }
}

spec fn are_related(lines: [Lineage]) -> Bool {
  every i, one in lines {
    every j, other in lines {
      i == j or any elder in one { other.has(elder) }
    }
  }
}

spec fn are_closer(one: [Ancestor], other: [Ancestor], outsider: [Ancestor]) -> Bool {
  any elder in one { other.has(elder) and not outsider.has(elder) }
}

spec fn have_outsider(a: [Ancestor], b: [Ancestor], c: [Ancestor]) -> Bool {
  are_closer(a, b, c) or are_closer(a, c, b) or are_closer(b, c, a)
}

// Of any three species, two share an ancestor that the third lacks, since a fork has two branches.
spec fn are_resolved(lines: [Lineage]) -> Bool {
  every i, a in lines {
    every j, b in lines {
      every k, c in lines { i == j or j == k or i == k or have_outsider(a, b, c) }
    }
  }
}

// An ancestor that's kept at all is kept for just its true descendants.
pub spec fn agree(kept: [Lineage], history: [Lineage]) -> Bool {
  kept.size == history.size and every line in kept {
    every elder in line {
      every at, other in kept { other.has(elder) == history[at].has(elder) }
    }
  }
}

spec fn share_one_since(a: [Ancestor], b: [Ancestor], generation: Int) -> Bool {
  any elder in a { b.has(elder) and elder.split_in >= generation }
}

// The nearest common ancestor of these two species is kept.
spec fn has_fork(kept: [Lineage], history: [Lineage], i: Int, j: Int) -> Bool {
  require kept.size == history.size, 0 <= i < kept.size, 0 <= j < kept.size

  i == j or every elder in history[i] {
    if history[j].has(elder) { share_one_since(kept[i], kept[j], elder.split_in) }
  }
}

spec fn has_every_fork(kept: [Lineage], history: [Lineage]) -> Bool {
  kept.size == history.size and every i in 0..kept.size {
    every j in 0..kept.size { has_fork(kept, history, i, j) }
  }
}

pub spec fn is_true_to(kept: [Lineage], history: [Lineage]) -> Bool {
  are_nested(history)
    and are_related(history)
    and are_resolved(history)
    and agree(kept, history)
    and has_every_fork(kept, history)
    and every line in kept { is_oldest_first(line) }
}

pub spec fn after_split(lines: [Lineage], index: Int, parent: Ancestor) -> [Lineage] {
  require 0 <= index < lines.size

  lines.without(index) + [lines[index] + [parent], lines[index] + [parent]]
}

spec fn drop(line: [Ancestor], forgotten: Ancestor) -> [Ancestor] {
  line.filter(elder => elder != forgotten)
}

pub spec fn after_death(lines: [Lineage], index: Int, forgotten: Ancestor) -> [Lineage] {
  require 0 <= index < lines.size

  lines.without(index).map(line => drop(line, forgotten))
}

// Where a species stood before the one at `index` was removed. The daughters of that one come last.
spec fn old_place(at: Int, index: Int, count: Int) -> Int {
  if at < index { at } else if at + 1 < count { at + 1 } else { index }
}

pub proof fn a_split_keeps_it_true(
  kept: [Lineage],
  history: [Lineage],
  index: Int,
  parent: Ancestor,
) {
  require is_true_to(kept, history), 0 <= index < kept.size, predate(history, parent.split_in)

  claim is_true_to(after_split(kept, index, parent), after_split(history, index, parent))

  later = after_split(history, index, parent)
  prove predate(kept, parent.split_in)
  prove agree(after_split(kept, index, parent), later)
  prove has_every_fork(after_split(kept, index, parent), later)
  prove are_nested(later)
  prove every i, a in later {
    every j, b in later {
      every k, c in later { i == j or j == k or i == k or have_outsider(a, b, c) }
    }
  } by {
    three_after_split(history, index, parent, i, j, k)
  }
}

proof fn three_after_split(lines: [Lineage], index: Int, parent: Ancestor, i: Int, j: Int, k: Int) {
  require are_resolved(lines), 0 <= index < lines.size, predate(lines, parent.split_in)
  require 0 <= i <= lines.size, 0 <= j <= lines.size, 0 <= k <= lines.size

  spec later = after_split(lines, index, parent)
  claim i == j or j == k or i == k or have_outsider(later[i], later[j], later[k])

  (x, y, z) = (
    old_place(i, index, lines.size),
    old_place(j, index, lines.size),
    old_place(k, index, lines.size),
  )

  // Either two of them are the new sisters, or the three had an outsider already.
  prove x == y or y == z or x == z or have_outsider(lines[x], lines[y], lines[z])
}

pub proof fn a_death_keeps_it_true(
  kept: [Lineage],
  history: [Lineage],
  index: Int,
  nearest: Ancestor,
) {
  require is_true_to(kept, history), 0 <= index < kept.size, kept[index].last() == nearest

  claim is_true_to(after_death(kept, index, nearest), history.without(index))

  later = after_death(kept, index, nearest)
  survivors = history.without(index)
  prove agree(later, survivors)
  prove every line in kept { is_oldest_first(drop(line, nearest)) }

  prove every i in 0..later.size {
    every j in 0..later.size { has_fork(later, survivors, i, j) }
  } by {
    two_after_death(kept, history, index, nearest, i, j)
  }
}

proof fn two_after_death(
  kept: [Lineage],
  history: [Lineage],
  index: Int,
  nearest: Ancestor,
  i: Int,
  j: Int,
) {
  require is_true_to(kept, history), 0 <= index < kept.size, kept[index].last() == nearest
  require 0 <= i < kept.size - 1, 0 <= j < kept.size - 1

  spec later = after_death(kept, index, nearest)
  claim has_fork(later, history.without(index), i, j)

  if i == j { return }
  (x, y) = (old_place(i, index, kept.size), old_place(j, index, kept.size))
  if kept[x].has(nearest) and kept[y].has(nearest) {
    a_newer_ancestor_remains(kept, history, index, nearest, x, y)
  }

  still_shared(kept[x], kept[y], nearest)
}

proof fn still_shared(a: [Ancestor], b: [Ancestor], forgotten: Ancestor) {
  require if a.has(forgotten) and b.has(forgotten) { share_one_since(a, b, forgotten.split_in + 1) }

  claim every elder: Ancestor {
    if share_one_since(a, b, elder.split_in) {
      share_one_since(drop(a, forgotten), drop(b, forgotten), elder.split_in)
    }
  }
}

// The dead species was alone on its branch of its nearest ancestor, so two others that descend from
// that one are both on the other branch.
proof fn a_newer_ancestor_remains(
  kept: [Lineage],
  history: [Lineage],
  dead: Int,
  nearest: Ancestor,
  i: Int,
  j: Int,
) {
  require is_true_to(kept, history), 0 <= dead < kept.size, kept[dead].last() == nearest
  require 0 <= i < kept.size, 0 <= j < kept.size, i != j, i != dead, j != dead
  require kept[i].has(nearest), kept[j].has(nearest)

  claim share_one_since(kept[i], kept[j], nearest.split_in + 1)

  prove history[i].has(nearest) and history[j].has(nearest) and history[dead].has(nearest)
  prove not are_closer(history[i], history[dead], history[j])
  prove not are_closer(history[j], history[dead], history[i])
  prove are_closer(history[i], history[j], history[dead])
}

// A forgotten ancestor of two or more species has a kept stand-in, with the same descendants.
pub proof fn no_family_is_lost(
  kept: [Lineage],
  history: [Lineage],
  elder: Ancestor,
  i: Int,
  j: Int,
) {
  require is_true_to(kept, history), 0 <= i < kept.size, 0 <= j < kept.size, i != j
  require history[i].has(elder), history[j].has(elder)

  claim any head in kept[i] {
    every k in 0..kept.size { kept[k].has(head) == history[k].has(elder) }
  }

  // The stand-in is the oldest kept ancestor that isn't older than `elder`.
  head = kept[i].first_where(other => other.split_in >= elder.split_in) else return

  prove every k in 0..kept.size { kept[k].has(head) == history[k].has(elder) } by {
    prove every other in kept[i] {
      history[i].has(other) and kept[k].has(other) == history[k].has(other)
    }

    prove if k != i and history[k].has(elder) { share_one_since(kept[i], kept[k], elder.split_in) }
  }
}

// This is the nearest ancestor that the two have in common.
spec fn part_at(a: [Ancestor], b: [Ancestor], elder: Ancestor) -> Bool {
  a.has(elder) and b.has(elder) and not share_one_since(a, b, elder.split_in + 1)
}

spec fn is_needed(kept: [Lineage], i: Int, elder: Ancestor) -> Bool {
  require 0 <= i < kept.size

  any j in 0..kept.size { j != i and part_at(kept[i], kept[j], elder) }
}

// An ancestor is kept only while both of its branches live.
pub spec fn is_lean(kept: [Lineage]) -> Bool {
  every i, line in kept {
    every elder in line { is_needed(kept, i, elder) }
  }
}

pub proof fn a_split_keeps_it_lean(kept: [Lineage], index: Int, parent: Ancestor) {
  require is_lean(kept), 0 <= index < kept.size, predate(kept, parent.split_in)

  spec later = after_split(kept, index, parent)
  claim is_lean(later)

  prove every i, line in later {
    every elder in line { is_needed(later, i, elder) }
  } by {
    needed_after_split(kept, index, parent, i, elder)
  }
}

proof fn needed_after_split(
  kept: [Lineage],
  index: Int,
  parent: Ancestor,
  i: Int,
  elder: Ancestor,
) {
  require is_lean(kept), 0 <= index < kept.size, predate(kept, parent.split_in)
  require 0 <= i <= kept.size, after_split(kept, index, parent)[i].has(elder)

  spec later = after_split(kept, index, parent)
  claim is_needed(later, i, elder)
}

// Returns the position of a species on the other branch of this ancestor.
spec fn cousin(kept: [Lineage], i: Int, elder: Ancestor) -> Int {
  require 0 <= i < kept.size

  claim 0 <= result < kept.size
  claim if is_needed(kept, i, elder) { result != i and part_at(kept[i], kept[result], elder) }

  range_list(0, kept.size).first_where(j => j != i and part_at(kept[i], kept[j], elder)) else i
}

pub proof fn a_death_keeps_it_lean(kept: [Lineage], index: Int, nearest: Ancestor) {
  require is_lean(kept), are_nested(kept), 0 <= index < kept.size
  require is_oldest_first(kept[index]), kept[index].last() == nearest

  spec later = after_death(kept, index, nearest)
  claim is_lean(later)

  prove every i, line in later {
    every elder in line { is_needed(later, i, elder) }
  } by {
    needed_after_death(kept, index, nearest, i, elder)
  }
}

proof fn needed_after_death(
  kept: [Lineage],
  index: Int,
  nearest: Ancestor,
  i: Int,
  elder: Ancestor,
) {
  require is_lean(kept), are_nested(kept), 0 <= index < kept.size
  require is_oldest_first(kept[index]), kept[index].last() == nearest
  require 0 <= i < kept.size - 1, after_death(kept, index, nearest)[i].has(elder)

  spec later = after_death(kept, index, nearest)
  claim is_needed(later, i, elder)

  x = old_place(i, index, kept.size)
  prove later[i] == drop(kept[x], nearest)
  prove kept[x].has(elder) and elder != nearest and kept[index].has(nearest)
  prove is_needed(kept, x, elder) and is_needed(kept, index, nearest)

  // If the dead species stood for the other branch, its closest relative takes its place.
  first = cousin(kept, x, elder)
  y = if first == index { cousin(kept, index, nearest) } else { first }
  if first == index {
    a_relative_parts_there_too(kept[x], kept[index], kept[y], elder, nearest)
  }

  j = if y < index { y } else { y - 1 }
  prove j != i and later[j] == drop(kept[y], nearest)
  prove part_at(later[i], later[j], elder)
}

proof fn a_relative_parts_there_too(
  a: [Ancestor],
  b: [Ancestor],
  relative: [Ancestor],
  elder: Ancestor,
  newer: Ancestor,
) {
  require part_at(a, b, elder), elder.split_in < newer.split_in, b.has(newer), relative.has(newer)
  require nests_with(b, relative), nests_with(relative, a), nests_with(relative, b)

  claim part_at(a, relative, elder) and not a.has(newer)
}

// Each ancestor in a lineage has a different living species on its other branch.
pub proof fn a_lean_lineage_is_short(kept: [Lineage], i: Int) {
  require is_lean(kept), 0 <= i < kept.size, is_oldest_first(kept[i])

  claim kept[i].size < kept.size

  pigeonhole_in_range(
    kept[i],
    elder => cousin(kept, i, elder) - Int(cousin(kept, i, elder) > i),
    0,
    kept.size - 1,
  )
}
