// Builds a family tree from looks alone, by joining the two most similar groups until one is left.
// Biologists know the method as UPGMA.
pub module

import /src/anatomy/looks { Looks, Specimen, Trait }
import ./tree { Fork, Tree }

// Returns the specimens with every hidden trait painted over, so that they're all alike in it.
pub fn mask(specimens: [Specimen], hidden: [Trait]) -> List<Specimen> {
  claim result.size == specimens.size
  claim every i in 0..result.size { result[i].name == specimens[i].name }
  claim every i in 0..result.size {
    every kind: Trait {
      result[i].looks.form(kind) == if hidden.has(kind) { 0 } else { specimens[i].looks.form(kind) }
    }
  }

  specimens.map(specimen => Specimen {
    name: specimen.name,
    looks: mask_one(specimen.looks, hidden),
  })
}

pub spec fn look_alike(these: [Specimen], those: [Specimen], hidden: [Trait]) -> Bool {
  these.size == those.size and every i in 0..these.size {
    these[i].name == those[i].name and every kind: Trait {
      hidden.has(kind) or these[i].looks.form(kind) == those[i].looks.form(kind)
    }
  }
}

fn mask_one(beetle: Looks, hidden: [Trait]) -> Looks {
  var masked = beetle
  for kind in Trait.all {
    if hidden.has(kind) { masked.forms[Int(kind)] = 0 }
  }

  masked
}

type Group = List<Specimen>

spec fn are_apart(groups: [Group]) -> Bool {
  every i, a in groups {
    every j, b in groups {
      i == j or every one in a {
        every other in b { one.name != other.name }
      }
    }
  }
}

// Two groups are as alike as their average pair of beetles: `matches` traits in `pairs` pairs.
data Likeness { matches: Int, pairs: Int } where pairs > 0

fn Likeness.exceeds(self, other: Likeness) -> Bool {
  @matches * other.pairs > other.matches * @pairs
}

fn likeness(a: [Specimen], b: [Specimen]) -> Likeness {
  claim result.matches == matches_between(a, b) and result.pairs == a.size * b.size

  Likeness {
    matches: a.sum(one => b.sum(other => shared_traits(one.looks, other.looks))),
    pairs: a.size * b.size,
  }
}

fn shared_traits(a: Looks, b: Looks) -> Int {
  Trait.all.count(kind => a.form(kind) == b.form(kind))
}

spec fn matches_between(a: [Specimen], b: [Specimen]) -> Int {
  opaque

  a.sum(
    one => b.sum(other => Trait.all.count(kind => one.looks.form(kind) == other.looks.form(kind)))
  )
}

// This is positive if the average pair from `a` and `b` has more in common than that from `c` and
// `d`.
spec fn lead(a: [Specimen], b: [Specimen], c: [Specimen], d: [Specimen]) -> Int {
  matches_between(a, b) * (c.size * d.size) - matches_between(c, d) * (a.size * b.size)
}

// The groups at `pair` are more alike than those at `i` and `j`, or tie with them and aren't later.
spec fn beats(groups: [Group], pair: (Int, Int), i: Int, j: Int) -> Bool {
  require 0 <= pair.0 < pair.1 < groups.size, 0 <= i < j < groups.size

  margin = lead(groups[pair.0], groups[pair.1], groups[i], groups[j])
  margin > 0 or (margin == 0 and (pair.0 < i or (pair.0 == i and pair.1 <= j)))
}

spec fn are_closest(groups: [Group], pair: (Int, Int)) -> Bool {
  0 <= pair.0 < pair.1 < groups.size and every i in 0..groups.size {
    every j in i + 1..groups.size { beats(groups, pair, i, j) }
  }
}

// Returns the positions of the two groups that are most alike. A tie goes to the earliest pair.
fn closest_pair(groups: [Group]) -> (Size, Size) {
  require groups.size >= 2
  proved require every group in groups { group.size > 0 }

  claim result.0 < result.1 < groups.size
  claim are_closest(groups, result)

  var closest: (Size, Size) = (0, 1), best = likeness(groups[0], groups[1])
  for i in 0..groups.size {
    for j in i + 1..groups.size {
      invariant closest.0 < closest.1 < groups.size
        and (best.matches, best.pairs) == score(groups, closest.0, closest.1)
      invariant every x in 0..i {
        every y in x + 1..groups.size { beats(groups, closest, x, y) }
      }

      invariant every y in i + 1..j { beats(groups, closest, i, y) }
      invariant closest.0 < i or (closest.0 == i and closest.1 <= j)

      candidate = likeness(groups[i], groups[j])
      if candidate.exceeds(best) {
        proof a_closer_pair_beats_the_beaten(groups, closest, (i, j))
        (closest, best) = ((i, j), candidate)
      }
    }
  }

  closest
}

fn names(group: [Specimen]) -> List<Text> {
  claim every name: Text {
    result.count(leaf => leaf == name) == group.count(member => member.name == name)
  }

  group.map(specimen => specimen.name)
}

// Starting from single beetles, each fork joined the closest two groups, which has left these.
spec fn are_built_greedily(groups: [Group], forks: [Fork], specimens: [Specimen]) -> Bool {
  fork = forks.last() else return groups == specimens.map(specimen => [specimen])
  any earlier: List<Group> {
    any pair: (Int, Int) {
      is_next_join(earlier, pair, fork, groups)
        and are_built_greedily(earlier, forks[..forks.size - 1], specimens)
    }
  }
}

spec fn is_next_join(earlier: [Group], pair: (Int, Int), fork: Fork, later: [Group]) -> Bool {
  (i, j) = pair
  are_closest(earlier, pair)
    and fork.upper == earlier[i].map(member => member.name)
    and fork.lower == earlier[j].map(member => member.name)
    and later == earlier.without(j).with_item_at(i, earlier[i] + earlier[j])
}

// The forks are listed in the order that they were joined.
pub fn classify(specimens: [Specimen]) -> Tree uses nothing {
  require specimens.size >= 1

  // Every beetle is in the tree exactly once.
  claim every name: Text {
    result.leaves.count(leaf => leaf == name) == specimens.count(member => member.name == name)
  }

  claim any whole: Group {
    are_built_greedily([whole], result.forks, specimens)
      and result.leaves == whole.map(member => member.name)
  }

  claim result.forks.size == specimens.size - 1
  claim if specimens.all_distinct(member => member.name) {
    every fork in result.forks { fork.has_two_sides() }
  }

  var groups: List<Group> = specimens.map(specimen => [specimen]), forks = List<Fork>()
  while groups.size > 1 {
    invariant every name: Text {
      groups.sum(group => group.count(member => member.name == name))
        == specimens.count(member => member.name == name)
    }

    invariant if specimens.all_distinct(member => member.name) {
      are_apart(groups) and every fork in forks { fork.has_two_sides() }
    }

    invariant are_built_greedily(groups, forks, specimens)

    spec earlier = groups
    (i, j) = closest_pair(groups)
    lower = groups.remove(j)
    forks.push(Fork { upper: names(groups[i]), lower: names(lower) })
    groups[i].append(lower)
    prove is_next_join(earlier, (i, j), forks[forks.size - 1], groups)
  }

  prove are_built_greedily([groups[0]], forks, specimens)

  Tree { leaves: names(groups[0]), forks }
}

// A score is a fraction, as matches over pairs.
proof fn a_lead_carries_over(best: (Int, Int), better: (Int, Int), other: (Int, Int)) {
  require best.1 > 0, better.1 > 0, other.1 > 0, better.0 * best.1 > best.0 * better.1

  claim if best.0 * other.1 >= other.0 * best.1 { better.0 * other.1 > other.0 * better.1 }
}

spec fn score(groups: [Group], i: Int, j: Int) -> (Int, Int) {
  require 0 <= i < j < groups.size

  (matches_between(groups[i], groups[j]), groups[i].size * groups[j].size)
}

proof fn a_closer_pair_beats_the_beaten(groups: [Group], best: (Int, Int), better: (Int, Int)) {
  require every group in groups { group.size > 0 }
  require 0 <= best.0 < best.1 < groups.size, 0 <= better.0 < better.1 < groups.size
  require lead(groups[better.0], groups[better.1], groups[best.0], groups[best.1]) > 0

  claim every i in 0..groups.size {
    every j in i + 1..groups.size {
      if beats(groups, best, i, j) { beats(groups, better, i, j) }
    }
  } by {
    a_lead_carries_over(
      score(groups, best.0, best.1),
      score(groups, better.0, better.1),
      score(groups, i, j),
    )
  }
}
