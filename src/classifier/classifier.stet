// Builds a family tree from looks alone, by joining the two most similar groups until one is left.
// Biologists know the method as UPGMA.
pub module

import /src/anatomy/looks { Looks, Specimen, Trait }
import ./tree { Fork, Tree }

// Returns the specimens with every hidden trait painted over, so that they're all alike in it.
pub fn mask(specimens: [Specimen], hidden: [Trait]) -> List<Specimen> {
  claim result.size == specimens.size
  claim every i in 0..result.size { result[i].name == specimens[i].name }
  claim every i in 0..result.size {
    every kind: Trait {
      result[i].looks.form(kind) == if hidden.has(kind) { 0 } else { specimens[i].looks.form(kind) }
    }
  }

  specimens.map(specimen => Specimen {
    name: specimen.name,
    looks: mask_one(specimen.looks, hidden),
  })
}

pub spec fn look_alike(these: [Specimen], those: [Specimen], hidden: [Trait]) -> Bool {
  these.size == those.size and every i in 0..these.size {
    these[i].name == those[i].name and every kind: Trait {
      hidden.has(kind) or these[i].looks.form(kind) == those[i].looks.form(kind)
    }
  }
}

fn mask_one(beetle: Looks, hidden: [Trait]) -> Looks {
  var masked = beetle
  for kind in Trait.all {
    if hidden.has(kind) { masked.forms[Int(kind)] = 0 }
  }

  masked
}

type Group = List<Specimen>

spec fn are_apart(groups: [Group]) -> Bool {
  every i, a in groups {
    every j, b in groups {
      i == j or every one in a {
        every other in b { one.name != other.name }
      }
    }
  }
}

// Two groups are as alike as their average pair of beetles: `matches` traits in `pairs` pairs.
data Likeness { matches: Int, pairs: Int } where pairs > 0

fn Likeness.exceeds(self, other: Likeness) -> Bool {
  @matches * other.pairs > other.matches * @pairs
}

fn likeness(a: [Specimen], b: [Specimen]) -> Likeness {
  Likeness {
    matches: a.sum(one => b.sum(other => shared_traits(one.looks, other.looks))),
    pairs: a.size * b.size,
  }
}

fn shared_traits(a: Looks, b: Looks) -> Int {
  Trait.all.count(kind => a.form(kind) == b.form(kind))
}

// Returns the positions of the two groups that are most alike. A tie goes to the earliest pair.
fn closest_pair(groups: [Group]) -> (Size, Size) {
  require groups.size >= 2

  claim result.0 < result.1 < groups.size

  var closest: (Size, Size) = (0, 1), best = likeness(groups[0], groups[1])
  for i in 0..groups.size {
    for j in i + 1..groups.size {
      candidate = likeness(groups[i], groups[j])
      if candidate.exceeds(best) { (closest, best) = ((i, j), candidate) }
    }
  }

  closest
}

fn names(group: [Specimen]) -> List<Text> {
  claim every name: Text {
    result.count(leaf => leaf == name) == group.count(member => member.name == name)
  }

  group.map(specimen => specimen.name)
}

// The forks are listed in the order that they were joined.
pub fn classify(specimens: [Specimen]) -> Tree uses nothing {
  require specimens.size >= 1

  // Every beetle is in the tree exactly once.
  claim every name: Text {
    result.leaves.count(leaf => leaf == name) == specimens.count(member => member.name == name)
  }

  claim result.forks.size == specimens.size - 1
  claim if specimens.all_distinct(member => member.name) {
    every fork in result.forks { fork.has_two_sides() }
  }

  var groups: List<Group> = specimens.map(specimen => [specimen]), forks = List<Fork>()
  while groups.size > 1 {
    invariant every name: Text {
      groups.sum(group => group.count(member => member.name == name))
        == specimens.count(member => member.name == name)
    }

    invariant every group in groups { group.size > 0 }
    invariant if specimens.all_distinct(member => member.name) {
      are_apart(groups) and every fork in forks { fork.has_two_sides() }
    }

    (i, j) = closest_pair(groups)
    lower = groups.remove(j)
    forks.push(Fork { upper: names(groups[i]), lower: names(lower) })
    groups[i].append(lower)
  }

  Tree { leaves: names(groups[0]), forks }
}
