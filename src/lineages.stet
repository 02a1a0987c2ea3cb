// What a list of lineages has to be like to tell the truth, and why a split or a death keeps it so.
// Each list has a lineage for every living species. None of this runs.
import ./ancestry { Ancestor }

pub type Lineage = List<Ancestor>

pub spec fn predate(lines: [Lineage], generation: Int) -> Bool {
  every line in lines {
    every elder in line { elder.split_in < generation }
  }
}

// Whoever descends from an ancestor descends from that one's ancestors too.
spec fn nests_with(line: [Ancestor], other: [Ancestor]) -> Bool {
  every older in line {
    every newer in line {
      if older.split_in <= newer.split_in and other.has(newer) { other.has(older) }
    }
  }
}

spec fn are_nested(lines: [Lineage]) -> Bool {
  every line in lines {
    every other in lines { nests_with(line, other) }
  }
}

spec fn is_oldest_first(line: [Ancestor]) -> Bool {
  every j in 0..line.size {
    every i in 0..j { line[i].split_in < line[j].split_in }
  }
}

spec fn are_related(lines: [Lineage]) -> Bool {
  every i, one in lines {
    every j, other in lines {
      i == j or any elder in one { other.has(elder) }
    }
  }
}

spec fn are_closer(one: [Ancestor], other: [Ancestor], outsider: [Ancestor]) -> Bool {
  any elder in one { other.has(elder) and not outsider.has(elder) }
}

spec fn have_outsider(a: [Ancestor], b: [Ancestor], c: [Ancestor]) -> Bool {
  are_closer(a, b, c) or are_closer(a, c, b) or are_closer(b, c, a)
}

// Of any three species, two share an ancestor that the third lacks. So every fork has just two
// branches, and there's no room for a family that the tree doesn't show.
spec fn are_resolved(lines: [Lineage]) -> Bool {
  every i, a in lines {
    every j, b in lines {
      every k, c in lines { i == j or j == k or i == k or have_outsider(a, b, c) }
    }
  }
}

// An ancestor that's on record at all is on record for just its true descendants.
pub spec fn agree(record: [Lineage], history: [Lineage]) -> Bool {
  record.size == history.size and every line in record {
    every elder in line {
      every at, other in record { other.has(elder) == history[at].has(elder) }
    }
  }
}

pub spec fn is_true_to(record: [Lineage], history: [Lineage]) -> Bool {
  agree(record, history)
    and are_nested(history)
    and are_related(record)
    and are_resolved(record)
    and every line in record { is_oldest_first(line) }
}

pub spec fn after_split(lines: [Lineage], index: Int, parent: Ancestor) -> [Lineage] {
  require 0 <= index < lines.size

  lines.without(index) + [lines[index] + [parent], lines[index] + [parent]]
}

spec fn drop(line: [Ancestor], forgotten: Ancestor) -> [Ancestor] {
  line.filter(elder => elder != forgotten)
}

pub spec fn after_death(lines: [Lineage], index: Int, forgotten: Ancestor) -> [Lineage] {
  require 0 <= index < lines.size

  lines.without(index).map(line => drop(line, forgotten))
}

// Where a species stood before the one at `index` was removed. The daughters of that one come last.
spec fn old_place(at: Int, index: Int, count: Int) -> Int {
  if at < index { at } else if at + 1 < count { at + 1 } else { index }
}

pub proof fn a_split_keeps_it_true(
  record: [Lineage],
  history: [Lineage],
  index: Int,
  parent: Ancestor,
) {
  require is_true_to(record, history), 0 <= index < record.size, predate(history, parent.split_in)

  claim is_true_to(after_split(record, index, parent), after_split(history, index, parent))

  later = after_split(record, index, parent)
  prove predate(record, parent.split_in)
  prove agree(later, after_split(history, index, parent))
  prove are_nested(after_split(history, index, parent))
  prove are_related(later)
  prove every i, a in later {
    every j, b in later {
      every k, c in later { i == j or j == k or i == k or have_outsider(a, b, c) }
    }
  } by {
    three_after_split(record, index, parent, i, j, k)
  }
}

proof fn three_after_split(
  record: [Lineage],
  index: Int,
  parent: Ancestor,
  i: Int,
  j: Int,
  k: Int,
) {
  require are_resolved(record), 0 <= index < record.size, predate(record, parent.split_in)
  require 0 <= i <= record.size, 0 <= j <= record.size, 0 <= k <= record.size

  spec later = after_split(record, index, parent)
  claim i == j or j == k or i == k or have_outsider(later[i], later[j], later[k])

  (x, y, z) = (
    old_place(i, index, record.size),
    old_place(j, index, record.size),
    old_place(k, index, record.size),
  )
  prove every elder: Ancestor {
    later[i].has(elder) == (record[x].has(elder) or (x == index and elder == parent))
  }

  prove every elder: Ancestor {
    later[j].has(elder) == (record[y].has(elder) or (y == index and elder == parent))
  }

  prove every elder: Ancestor {
    later[k].has(elder) == (record[z].has(elder) or (z == index and elder == parent))
  }

  prove later[i].has(parent) == (x == index)
    and later[j].has(parent) == (y == index)
    and later[k].has(parent) == (z == index)
  prove x == y or y == z or x == z or have_outsider(record[x], record[y], record[z])
}

pub proof fn a_death_keeps_it_true(
  record: [Lineage],
  history: [Lineage],
  index: Int,
  nearest: Ancestor,
) {
  require is_true_to(record, history), 0 <= index < record.size, record[index].last() == nearest

  claim is_true_to(after_death(record, index, nearest), history.without(index))

  later = after_death(record, index, nearest)
  prove are_nested(record)
  prove agree(later, history.without(index))
  prove are_nested(history.without(index))
  prove every line in record { is_oldest_first(drop(line, nearest)) } by {
    stays_in_order(line, nearest)
  }

  prove every line in later { is_oldest_first(line) }
  survivors = record.without(index)
  prove every i, a in survivors {
    every j, b in survivors { i == j or can_spare(a, b, nearest) }
  } by {
    if i != j {
      prove have_outsider(
        record[old_place(i, index, record.size)],
        record[old_place(j, index, record.size)],
        record[index],
      )
      a_newer_ancestor_remains(a, b, record[index], nearest)
    }
  }

  forgetting_loses_nothing(survivors, nearest)
}

proof fn stays_in_order(line: [Ancestor], forgotten: Ancestor) {
  require is_oldest_first(line)

  claim is_oldest_first(drop(line, forgotten))
}

// If both descend from this ancestor, they share a newer one too.
spec fn can_spare(a: [Ancestor], b: [Ancestor], forgotten: Ancestor) -> Bool {
  not (a.has(forgotten) and b.has(forgotten))
    or any elder in a { b.has(elder) and elder.split_in > forgotten.split_in }
}

// The dead species was alone on its branch of its nearest ancestor, so two others that descend from
// that one are both on the other branch.
proof fn a_newer_ancestor_remains(
  a: [Ancestor],
  b: [Ancestor],
  dead: [Ancestor],
  nearest: Ancestor,
) {
  require is_oldest_first(dead), dead.last() == nearest, have_outsider(a, b, dead)
  require nests_with(dead, a), nests_with(dead, b), nests_with(a, dead)

  claim can_spare(a, b, nearest)

  prove dead.has(nearest) and every elder in dead { elder.split_in <= nearest.split_in }
}

proof fn forgetting_loses_nothing(lines: [Lineage], forgotten: Ancestor) {
  require are_nested(lines), are_related(lines), are_resolved(lines)
  require every i, a in lines {
    every j, b in lines { i == j or can_spare(a, b, forgotten) }
  }

  spec later = lines.map(line => drop(line, forgotten))
  claim are_related(later)
  claim are_resolved(later)

  prove every i, a in lines {
    every j, b in lines {
      every k, c in lines {
        if i != j and are_closer(a, b, c) { are_closer(later[i], later[j], later[k]) }
      }
    }
  } by {
    if i != j { still_closer(a, b, c, forgotten) }
  }

  prove every i, a in lines {
    every j, b in lines { i == j or are_closer(later[i], later[j], []) }
  } by {
    if i != j { still_closer(a, b, [], forgotten) }
  }
}

proof fn still_closer(a: [Ancestor], b: [Ancestor], outsider: [Ancestor], forgotten: Ancestor) {
  require can_spare(a, b, forgotten), nests_with(a, outsider)

  claim if are_closer(a, b, outsider) {
    are_closer(drop(a, forgotten), drop(b, forgotten), drop(outsider, forgotten))
  }
}
