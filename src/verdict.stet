// Checks the classifier's families against the true ancestry, and finds what fooled it.
import ./anatomy/looks { Feature, Trait, form_count }
import ./ancestry { Ancestor, Species }
import ./classifier/tree { Fork }

// A feature that both sides of a fork have, though they didn't inherit it from one ancestor.
pub data Lookalike { feature: Feature, bearers: List<Text> }

pub data Mistake {
  // The members' nearest common ancestor, and its living descendants that aren't in the family.
  nearest: Ancestor,
  left_out: List<Text>,
  lookalikes: List<Lookalike>,
}

pub type Verdict = correct(Ancestor) | mistaken(Mistake)

spec fn are_the_descendants(family: [Text], elder: Ancestor, living: [Species]) -> Bool {
  (every name in family {
    any species in living { species.name == name }
  }) and every species in living { family.has(species.name) == species.lineage.has(elder) }
}

// A family is correct if, and only if, it's exactly the living descendants of one ancestor.
pub spec fn is_just(verdict: Verdict, fork: Fork, living: [Species]) -> Bool {
  family = fork.upper + fork.lower
  match verdict {
    :correct(elder) => are_the_descendants(family, elder, living)
    :mistaken(_) => every elder: Ancestor { not are_the_descendants(family, elder, living) }
  }
}

// Both species have this feature, and it arose in their lines at different times.
spec fn converge_on(feature: Feature, one: Species, other: Species) -> Bool {
  one.looks.form(feature.kind) == feature.form
    and other.looks.form(feature.kind) == feature.form
    and one.origin(feature.kind) != other.origin(feature.kind)
}

spec fn face_each_other(one: Species, other: Species, fork: Fork) -> Bool {
  (fork.upper.has(one.name) and fork.lower.has(other.name))
    or (fork.lower.has(one.name) and fork.upper.has(other.name))
}

spec fn is_mimic(species: Species, feature: Feature, fork: Fork, living: [Species]) -> Bool {
  any other in living {
    face_each_other(species, other, fork) and converge_on(feature, species, other)
  }
}

// The feature arose on both sides of the fork, and its bearers are just the species that show this.
spec fn is_lookalike(alike: Lookalike, fork: Fork, living: [Species]) -> Bool {
  alike.bearers.size > 0 and every name: Text {
    alike.bearers.has(name) == any species in living {
      species.name == name and is_mimic(species, alike.feature, fork, living)
    }
  }
}

spec fn accounts_for(found: [Lookalike], feature: Feature, fork: Fork, living: [Species]) -> Bool {
  (any alike in found { alike.feature == feature })
    or every species in living { not is_mimic(species, feature, fork, living) }
}

// These are all the lookalikes that the classifier could see, and nothing else.
spec fn are_the_lookalikes(
  found: [Lookalike],
  fork: Fork,
  living: [Species],
  hidden: [Trait],
) -> Bool {
  (every alike in found {
    not hidden.has(alike.feature.kind) and is_lookalike(alike, fork, living)
  })
    and every feature: Feature {
      hidden.has(feature.kind) or accounts_for(found, feature, fork, living)
    }
}

pub spec fn blames_fairly(
  verdict: Verdict,
  fork: Fork,
  living: [Species],
  hidden: [Trait],
) -> Bool {
  :mistaken(mistake) = verdict else return true
  are_the_lookalikes(mistake.lookalikes, fork, living, hidden)
}

pub fn judge(fork: Fork, living: [Species], hidden: [Trait]) -> Verdict {
  require fork.upper.size > 0

  claim is_just(result, fork, living)
  claim blames_fairly(result, fork, living, hidden)

  family = fork.members()
  if head_of(family, living) is some(head) { return :correct(head) }
  :mistaken(explain(fork, living, hidden))
}

// Returns the ancestor whose living descendants are exactly this family, if there is one.
fn head_of(family: [Text], living: [Species]) -> Ancestor? {
  require family.size > 0

  claim if result is some(elder) { are_the_descendants(family, elder, living) }
  claim if result is none {
    every elder: Ancestor { not are_the_descendants(family, elder, living) }
  }

  if not family.all(name => living.any(species => species.name == name)) { return none }
  member = try living.first_where(species => species.name == family[0])
  for elder in member.lineage {
    if living.all(species => family.has(species.name) == species.lineage.has(elder)) {
      return elder
    }
  }

  none
}

fn explain(fork: Fork, living: [Species], hidden: [Trait]) -> Mistake {
  claim are_the_lookalikes(result.lookalikes, fork, living, hidden)

  members = named(fork.members(), living)
  nearest = members[0].lineage.last_where(elder => members.all(member => member.lineage.has(elder)))
    else panic("all living species descend from one founder")
  left_out = living.filter(species => species.lineage.has(nearest) and not members.has(species))
  Mistake {
    nearest,
    left_out: left_out.map(species => species.name),
    lookalikes: lookalikes(fork, living, hidden),
  }
}

fn named(names: [Text], living: [Species]) -> List<Species> {
  living.filter(species => names.has(species.name))
}

// Returns the lookalikes that the classifier could see, with the most widespread first.
fn lookalikes(fork: Fork, living: [Species], hidden: [Trait]) -> List<Lookalike> {
  claim are_the_lookalikes(result, fork, living, hidden)

  upper = named(fork.upper, living)
  lower = named(fork.lower, living)
  var found = List<Lookalike>()
  for at, kind in Trait.all {
    invariant every alike in found {
      not hidden.has(alike.feature.kind) and is_lookalike(alike, fork, living)
    }

    invariant every done: Feature {
      Int(done.kind) >= at or hidden.has(done.kind) or accounts_for(found, done, fork, living)
    }

    if hidden.has(kind) { continue }
    for form in 0..form_count {
      invariant every alike in found {
        not hidden.has(alike.feature.kind) and is_lookalike(alike, fork, living)
      }

      invariant every done: Feature {
        Int(done.kind) > at
          or (done.kind == kind and done.form >= form)
          or hidden.has(done.kind)
          or accounts_for(found, done, fork, living)
      }

      feature = Feature { kind, form }
      bearers = mimics(upper, lower, feature) + mimics(lower, upper, feature)
      if not bearers.is_empty() { found.push(Lookalike { feature, bearers }) }
    }
  }

  found.sorted_by(lookalike => -lookalike.bearers.size)
}

// Returns the names of those in `side` that have this feature from another origin than a species
// in `others` has it from.
fn mimics(side: [Species], others: [Species], feature: Feature) -> List<Text> {
  claim every name: Text {
    result.has(name) == any species in side {
      species.name == name and any other in others { converge_on(feature, species, other) }
    }
  }

  kind = feature.kind
  models = others.filter(other => other.looks.form(kind) == feature.form)
  side
    .filter(species => species.looks.form(kind) == feature.form)
    .filter(species => models.any(model => model.origin(kind) != species.origin(kind)))
    .map(species => species.name)
}
