// Checks the classifier's families against the true ancestry, and finds what fooled it.
import ./anatomy/looks { Feature, Trait, form_count }
import ./ancestry { Ancestor, Population, Species }
import ./classifier/tree { Fork }
import ./lineages

// A feature that both sides of a fork have, though they didn't inherit it from one ancestor.
pub data Lookalike {
  feature: Feature,
  bearers: List<Text>,
  // The generations in which the bearers' lines came by it, with the earliest first.
  arose_in: List<Int>,
}

pub data Mistake {
  // The members' nearest common ancestor, and its living descendants that aren't in the family.
  nearest: Ancestor,
  left_out: List<Text>,
  lookalikes: List<Lookalike>,
}

pub type Verdict = correct(Ancestor) | mistaken(Mistake)

spec fn are_the_descendants(family: [Text], elder: Ancestor, living: [Species]) -> Bool {
  (every name in family {
    any species in living { species.name == name }
  }) and every species in living { family.has(species.name) == species.lineage.has(elder) }
}

// A family is correct if, and only if, it's exactly the living descendants of one ancestor.
pub spec fn is_just(verdict: Verdict, fork: Fork, living: [Species]) -> Bool {
  family = fork.upper + fork.lower
  match verdict {
    :correct(elder) => are_the_descendants(family, elder, living)
    :mistaken(_) => every elder: Ancestor { not are_the_descendants(family, elder, living) }
  }
}

// The same rule, for all the ancestors that ever lived.
pub spec fn is_true_to_history(verdict: Verdict, fork: Fork, population: Population) -> Bool {
  family = fork.upper + fork.lower
  match verdict {
    :correct(elder) => population.is_family_of(elder, family)
    :mistaken(_) => every elder: Ancestor { not population.is_family_of(elder, family) }
  }
}

pub proof fn kept_lineages_are_enough(verdict: Verdict, fork: Fork, population: Population) {
  require is_just(verdict, fork, population.living), fork.has_two_sides()

  claim is_true_to_history(verdict, fork, population)

  living = population.living
  family = fork.upper + fork.lower
  kept = ancestry.lineages_of(living)
  prove family.has(fork.upper[0]) and family.has(fork.lower[0])
  i = living.find_where(species => species.name == fork.upper[0]) else return
  j = living.find_where(species => species.name == fork.lower[0]) else return
  prove every at, species in living { kept[at] == species.lineage }
  prove every elder: Ancestor {
    if population.is_family_of(elder, family) {
      any head in kept[i] { are_the_descendants(family, head, living) }
    }
  } by {
    if population.is_family_of(elder, family) {
      lineages.no_family_is_lost(kept, population.history, elder, i, j)
    }
  }
}

// Both species have this feature, and it arose in their lines at different times.
spec fn converge_on(feature: Feature, one: Species, other: Species) -> Bool {
  one.looks.form(feature.kind) == feature.form
    and other.looks.form(feature.kind) == feature.form
    and one.origin(feature.kind) != other.origin(feature.kind)
}

spec fn face_each_other(one: Species, other: Species, fork: Fork) -> Bool {
  (fork.upper.has(one.name) and fork.lower.has(other.name))
    or (fork.lower.has(one.name) and fork.upper.has(other.name))
}

spec fn is_mimic(species: Species, feature: Feature, fork: Fork, living: [Species]) -> Bool {
  any other in living {
    face_each_other(species, other, fork) and converge_on(feature, species, other)
  }
}

// There are at least two dates, and they're just those on which a bearer's line came by the
// feature.
spec fn is_well_dated(alike: Lookalike, fork: Fork, living: [Species]) -> Bool {
  dates = alike.arose_in
  dates.size >= 2 and (every i in 1..dates.size { dates[i - 1] < dates[i] }) and every date: Int {
    dates.has(date) == any species in living {
      species.origin(alike.feature.kind) == date and is_mimic(species, alike.feature, fork, living)
    }
  }
}

// The feature arose on both sides of the fork, and its bearers are just the species that show this.
spec fn is_lookalike(alike: Lookalike, fork: Fork, living: [Species]) -> Bool {
  alike.bearers.size > 0 and is_well_dated(alike, fork, living) and every name: Text {
    alike.bearers.has(name) == any species in living {
      species.name == name and is_mimic(species, alike.feature, fork, living)
    }
  }
}

spec fn accounts_for(found: [Lookalike], feature: Feature, fork: Fork, living: [Species]) -> Bool {
  (any alike in found { alike.feature == feature })
    or every species in living { not is_mimic(species, feature, fork, living) }
}

// These are all the lookalikes that the classifier could see, and nothing else.
spec fn are_the_lookalikes(
  found: [Lookalike],
  fork: Fork,
  living: [Species],
  hidden: [Trait],
) -> Bool {
  (every alike in found {
    not hidden.has(alike.feature.kind) and is_lookalike(alike, fork, living)
  })
    and every feature: Feature {
      hidden.has(feature.kind) or accounts_for(found, feature, fork, living)
    }
}

pub spec fn blames_fairly(
  verdict: Verdict,
  fork: Fork,
  living: [Species],
  hidden: [Trait],
) -> Bool {
  :mistaken(mistake) = verdict else return true
  are_the_lookalikes(mistake.lookalikes, fork, living, hidden)
}

pub fn judge(fork: Fork, living: [Species], hidden: [Trait]) -> Verdict {
  require fork.upper.size > 0

  claim is_just(result, fork, living)
  claim blames_fairly(result, fork, living, hidden)

  family = fork.members()
  if head_of(family, living) is some(head) { return :correct(head) }
  :mistaken(explain(fork, living, hidden))
}

// Returns the ancestor whose living descendants are exactly this family, if there is one.
fn head_of(family: [Text], living: [Species]) -> Ancestor? {
  require family.size > 0

  claim if result is some(elder) { are_the_descendants(family, elder, living) }
  claim if result is none {
    every elder: Ancestor { not are_the_descendants(family, elder, living) }
  }

  if not family.all(name => living.any(species => species.name == name)) { return none }
  member = try living.first_where(species => species.name == family[0])
  for elder in member.lineage {
    if living.all(species => family.has(species.name) == species.lineage.has(elder)) {
      return elder
    }
  }

  none
}

fn explain(fork: Fork, living: [Species], hidden: [Trait]) -> Mistake {
  claim are_the_lookalikes(result.lookalikes, fork, living, hidden)

  family = fork.members()
  members = living.filter(species => family.has(species.name))
  nearest = members[0].lineage.last_where(elder => members.all(member => member.lineage.has(elder)))
    else panic("all living species descend from one founder")
  left_out = living.filter(species => species.lineage.has(nearest) and not family.has(species.name))
  Mistake {
    nearest,
    left_out: left_out.map(species => species.name),
    lookalikes: lookalikes(fork, living, hidden),
  }
}

// Returns the lookalikes that the classifier could see, with the most widespread first.
fn lookalikes(fork: Fork, living: [Species], hidden: [Trait]) -> List<Lookalike> {
  claim are_the_lookalikes(result, fork, living, hidden)

  var found = List<Lookalike>()
  for at, kind in Trait.all {
    invariant every alike in found {
      not hidden.has(alike.feature.kind) and is_lookalike(alike, fork, living)
    }

    invariant every done: Feature {
      Int(done.kind) >= at or hidden.has(done.kind) or accounts_for(found, done, fork, living)
    }

    if hidden.has(kind) { continue }
    for form in 0..form_count {
      invariant every done: Feature {
        Int(done.kind) > at
          or (done.kind == kind and done.form >= form)
          or hidden.has(done.kind)
          or accounts_for(found, done, fork, living)
      }

      if lookalike_in(Feature { kind, form }, fork, living) is some(alike) { found.push(alike) }
    }
  }

  found.sorted_by(lookalike => -lookalike.bearers.size)
}

fn lookalike_in(feature: Feature, fork: Fork, living: [Species]) -> Lookalike? {
  claim if result is some(alike) {
    alike.feature == feature and is_lookalike(alike, fork, living)
  }

  claim if result is none {
    every species in living { not is_mimic(species, feature, fork, living) }
  }

  bearers = bearers_of(feature, fork, living)
  first = try bearers.first()
  arose_in = origins(bearers, feature.kind)

  // The species that the first bearer mimics is a bearer too, which gives a second date.
  prove any other in living {
    is_mimic(other, feature, fork, living) and converge_on(feature, first, other)
  }

  prove arose_in.has(first.origin(feature.kind))
  prove any date in arose_in { date != first.origin(feature.kind) }
  prove arose_in.size >= 2

  Lookalike { feature, bearers: bearers.map(species => species.name), arose_in }
}

fn bearers_of(feature: Feature, fork: Fork, living: [Species]) -> List<Species> {
  claim every species in result {
    living.has(species) and is_mimic(species, feature, fork, living)
  }

  claim every species in living {
    result.has(species) == is_mimic(species, feature, fork, living)
  }

  mimics(fork.upper, fork.lower, feature, living) + mimics(fork.lower, fork.upper, feature, living)
}

fn origins(bearers: [Species], kind: Trait) -> List<Int> {
  claim every date: Int {
    result.has(date) == any species in bearers { species.origin(kind) == date }
  }

  claim every i in 1..result.size { result[i - 1] < result[i] }

  var dates = bearers.map(species => species.origin(kind)).sorted()
  dates.dedup()
  dates
}

// Returns those in `side` that have this feature from another origin than a species in `others`
// has it from.
fn mimics(side: [Text], others: [Text], feature: Feature, living: [Species]) -> List<Species> {
  kind = feature.kind
  living.filter(species => {
    species.looks.form(kind) == feature.form and side.has(species.name) and living.any(model => {
      model.looks.form(kind) == feature.form
        and model.origin(kind) != species.origin(kind)
        and others.has(model.name)
    })
  })
}
