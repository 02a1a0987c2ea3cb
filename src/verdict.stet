// Checks the classifier's families against the true ancestry, and finds what fooled it.
import ./anatomy/looks { Feature, Trait, form_count }
import ./ancestry { Ancestor, Species }
import ./classifier/tree { Fork }

// A feature that both sides of a fork have, though they didn't inherit it from one ancestor.
pub data Lookalike { feature: Feature, bearers: List<Text> }

pub data Mistake {
  // The members' nearest common ancestor, and its living descendants that aren't in the family.
  nearest: Ancestor,
  left_out: List<Text>,
  lookalikes: List<Lookalike>,
}

pub type Verdict = correct(Ancestor) | mistaken(Mistake)

spec fn are_the_descendants(family: [Text], elder: Ancestor, living: [Species]) -> Bool {
  (every name in family {
    any species in living { species.name == name }
  }) and every species in living { family.has(species.name) == species.lineage.has(elder) }
}

// A family is correct if, and only if, it's exactly the living descendants of one ancestor.
pub spec fn is_just(verdict: Verdict, fork: Fork, living: [Species]) -> Bool {
  family = fork.upper + fork.lower
  match verdict {
    :correct(elder) => are_the_descendants(family, elder, living)
    :mistaken(_) => every elder: Ancestor { not are_the_descendants(family, elder, living) }
  }
}

pub fn judge(fork: Fork, living: [Species], hidden: [Trait]) -> Verdict {
  require fork.upper.size > 0

  claim is_just(result, fork, living)

  family = fork.members()
  if head_of(family, living) is some(head) { return :correct(head) }
  :mistaken(explain(fork, living, hidden))
}

// Returns the ancestor whose living descendants are exactly this family, if there is one.
fn head_of(family: [Text], living: [Species]) -> Ancestor? {
  require family.size > 0

  claim if result is some(elder) { are_the_descendants(family, elder, living) }
  claim if result is none {
    every elder: Ancestor { not are_the_descendants(family, elder, living) }
  }

  if not family.all(name => living.any(species => species.name == name)) { return none }
  member = try living.first_where(species => species.name == family[0])
  for elder in member.lineage {
    if living.all(species => family.has(species.name) == species.lineage.has(elder)) {
      return elder
    }
  }

  none
}

fn explain(fork: Fork, living: [Species], hidden: [Trait]) -> Mistake {
  upper = living.filter(species => fork.upper.has(species.name))
  lower = living.filter(species => fork.lower.has(species.name))
  members = upper + lower
  nearest = members[0].lineage.last_where(elder => members.all(member => member.lineage.has(elder)))
    else panic("all living species descend from one founder")
  left_out = living.filter(species => species.lineage.has(nearest) and not members.has(species))
  Mistake {
    nearest,
    left_out: left_out.map(species => species.name),
    lookalikes: lookalikes(upper, lower, hidden),
  }
}

// Returns the lookalikes that the classifier could see, with the most widespread first.
fn lookalikes(upper: [Species], lower: [Species], hidden: [Trait]) -> List<Lookalike> {
  var found = List<Lookalike>()
  for kind in Trait.all {
    if hidden.has(kind) { continue }
    for form in 0..form_count {
      feature = Feature { kind, form }
      bearers = mimics(upper, lower, feature) + mimics(lower, upper, feature)
      if not bearers.is_empty() { found.push(Lookalike { feature, bearers }) }
    }
  }

  found.sorted_by(lookalike => -lookalike.bearers.size)
}

// Returns the names of those in `side` that have this feature from another origin than a species
// in `others` has it from.
fn mimics(side: [Species], others: [Species], feature: Feature) -> List<Text> {
  kind = feature.kind
  models = others.filter(other => other.looks.form(kind) == feature.form)
  side
    .filter(species => species.looks.form(kind) == feature.form)
    .filter(species => models.any(model => model.origin(kind) != species.origin(kind)))
    .map(species => species.name)
}
