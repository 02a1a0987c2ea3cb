// The living species and their true ancestry. This module keeps track of what happens, and
// evolution.stet chooses what does.
import ./anatomy/looks { Feature, Looks, Specimen, Trait, trait_count }
import ./habitat { Habitat }
import ./lineages { Lineage }

// A species that has split in two. A name can be used again, so it takes both fields to tell
// ancestors apart.
pub data Ancestor { name: Text, split_in: Int }

pub data Species {
  name: Text,
  looks: Looks,
  home: Habitat,
  born_in: Int = 0,
  // The species that it split from, which `lineage` may have forgotten. The founder has none.
  parent: Text? = none,
  // For each trait, the generation in which this line came by its present form. A trait changes in
  // at most one species a generation, so equal numbers mean that a form was inherited.
  origins: [Int; trait_count] = [0; trait_count],
  // For each trait, the species in which that happened.
  originators: [Text; trait_count],
  // The oldest ancestor comes first.
  lineage: List<Ancestor> = [],
}

pub fn Species.founder(name: Str, looks: Looks, home: Habitat) -> Species {
  Species { name, looks, home, originators: [name, name, name, name, name, name] }
}

pub fn Species.origin(self, kind: Trait) -> Int { @origins[Int(kind)] }
pub fn Species.originator(self, kind: Trait) -> Str { @originators[Int(kind)] }

pub fn Species.specimen(self) -> Specimen {
  claim result.name == @name and result.looks == @looks

  Specimen { name: @name, looks: @looks }
}

// It differs from `earlier` in this novelty alone. A form is credited to this generation and this
// species if it's really new, and otherwise keeps its origin.
spec fn Species.grew_from(self, earlier: Species, novelty: Feature, generation: Int) -> Bool {
  @looks.form(novelty.kind) == novelty.form and every kind: Trait {
    is_new = @looks.form(kind) != earlier.looks.form(kind)
    is_new == (kind == novelty.kind)
      and @origin(kind) == if is_new { generation } else { earlier.origin(kind) }
      and @originator(kind) == if is_new { @name[..] } else { earlier.originator(kind) }
  }
}

spec fn Species.lacks(self, feature: Feature) -> Bool { @looks.form(feature.kind) != feature.form }

fn Species.grow(edit self, novelty: Feature, generation: Int) {
  @looks.forms[Int(novelty.kind)] = novelty.form
  @origins[Int(novelty.kind)] = generation
  @originators[Int(novelty.kind)] = @name
}

// All that a new species doesn't inherit.
pub data Offspring { name: Text, home: Habitat, novelty: Feature }

fn Species.daughter(self, offspring: Offspring, generation: Int) -> Species {
  claim if @lacks(offspring.novelty) { result.grew_from(self, offspring.novelty, generation) }
  claim result.name == offspring.name and result.home == offspring.home
  claim result.parent == @name and result.born_in == generation
  claim result.lineage == @lineage + [Ancestor { name: @name, split_in: generation }]
  claim result.looks.form(offspring.novelty.kind) == offspring.novelty.form
  claim every kind: Trait {
    kind == offspring.novelty.kind or result.looks.form(kind) == @looks.form(kind)
  }

  var child = Species {
    ..self,
    name: offspring.name,
    home: offspring.home,
    born_in: generation,
    parent: @name,
  }

  child.lineage.push(Ancestor { name: @name, split_in: generation })
  child.grow(offspring.novelty, generation)
  child
}

pub type Population {
  pub readonly living: List<Species>,
  // Every ancestor that each living species ever had. Only proofs can afford to remember them all.
  pub readonly history: ProofOnly<List<Lineage>>,
}
  // The lineages that are kept show just the families of that history, with no ancestor to spare.
  claim lineages.is_true_to(lineages_of(@living), @history)
  claim lineages.is_lean(lineages_of(@living))
  // The beetles never all die.
  claim @living.size >= 1
  // Trees and verdicts know a species by its name alone.
  claim @living.all_distinct(species => species.name)

pub spec fn lineages_of(living: [Species]) -> [Lineage] { living.map(species => species.lineage) }

pub fn Population.new(take founder: Species) -> Population {
  proved require founder.lineage.is_empty()

  claim result.history == [[]]

  Population { living: [founder], history: proof_only([[]]) }
}

pub fn Population.named(self, name: Str) -> read Species? {
  @living.first_where(species => species.name == name)
}

// Returns all that the classifier gets to see. `living` is in order of birth, which would give the
// sisters away, so these are sorted by name.
pub fn Population.specimens(self) -> List<Specimen> {
  claim is_permutation(result, @living.map(species => species.specimen()))
  claim every name: Text {
    result.count(specimen => specimen.name == name)
      == @living.count(species => species.name == name)
  }

  claim result.all_distinct(specimen => specimen.name)
  claim every i in 1..result.size { result[i - 1].name <= result[i].name }

  @living.map(species => species.specimen()).sorted_by(specimen => specimen.name[..])
}

// Returns the names of the living species and their ancestors.
pub fn Population.names_in_use(self) -> List<Text> {
  claim result.size <= @living.size * @living.size
  claim every species in @living { result.has(species.name) }

  var names = List<Text>()
  for at, species in @living {
    invariant names.size <= at * @living.size

    proof lineages.a_lean_lineage_is_short(lineages_of(@living), at)
    names.push(species.name)
    for elder in species.lineage { names.push_unique(elder.name) }
  }

  names
}

// These names are exactly the living descendants of this ancestor, even if it has been forgotten.
pub spec fn Population.is_family_of(self, elder: Ancestor, family: [Text]) -> Bool {
  (every name in family {
    any species in @living { species.name == name }
  }) and every at, species in @living { family.has(species.name) == @history[at].has(elder) }
}

pub spec fn Population.is_alive(self, name: Text) -> Bool {
  any species in @living { species.name == name }
}

// The species called `name` here is the one that was called `was` earlier, or descends from it.
// This goes by every ancestor that each ever had, so a namesake won't do.
pub spec fn Population.continues(self, name: Text, earlier: Population, was: Text) -> Bool {
  @is_alive(name) and earlier.is_alive(was) and every i, before in earlier.living {
    every j, after in @living {
      if before.name == was and after.name == name {
        is_same_or_descendant(earlier.history[i], was, @history[j], name)
      }
    }
  }
}

spec fn is_same_or_descendant(past: [Ancestor], was: Text, line: [Ancestor], name: Text) -> Bool {
  past.size <= line.size
    and (every at in 0..past.size { line[at] == past[at] })
    and was == if line.size == past.size { name } else { line[past.size].name }
}

pub proof fn a_line_carries_on(
  first: Population,
  a: Text,
  second: Population,
  b: Text,
  third: Population,
  c: Text,
) {
  require second.continues(b, first, a), third.continues(c, second, b)

  claim third.continues(c, first, a)
}

// These three say all that one event does to the living, and to the origins of their forms.
pub spec fn Population.follows_split(
  self,
  earlier: Population,
  index: Int,
  first: Offspring,
  second: Offspring,
  generation: Int,
) -> Bool {
  parent = earlier.living.get(index) else return false
  others = earlier.living.without(index)
  elder = Ancestor { name: parent.name, split_in: generation }
  @history == lineages.after_split(earlier.history, index, elder)
    and @living.size == others.size + 2
    and @living[..others.size] == others
    and every at, offspring in [first, second] {
      child = @living[others.size + at]
      (child.name, child.home) == (offspring.name, offspring.home)
        and child.parent == parent.name
        and child.born_in == generation
        and child.grew_from(parent, offspring.novelty, generation)
    }
}

pub spec fn Population.follows_change(
  self,
  earlier: Population,
  index: Int,
  novelty: Feature,
  generation: Int,
) -> Bool {
  @history == earlier.history
    and @living.size == earlier.living.size
    and every at, was in earlier.living {
      now = @living[at]
      if at == index {
        (now.name, now.home, now.parent, now.born_in)
            == (was.name, was.home, was.parent, was.born_in)
          and now.grew_from(was, novelty, generation)
      } else {
        now == was
      }
    }
}

pub spec fn Population.follows_death(self, earlier: Population, index: Int) -> Bool {
  if not 0 <= index < earlier.living.size { return false }
  survivors = earlier.living.without(index)
  @history == earlier.history.without(index)
    and @living.size == survivors.size
    and every at, was in survivors {
      @living[at] == Species { ..was, lineage: @living[at].lineage }
    }
}

// Replaces a species with its two daughters.
pub fn Population.split(
  edit self,
  index: Size,
  first: Offspring,
  second: Offspring,
  generation: Int,
) {
  require index < @living.size
  proved require lineages.predate(@history, generation)
  proved require first.name != second.name
  proved require every species in @living {
    species.name != first.name and species.name != second.name
  }

  proved require @living[index].lacks(first.novelty) and @living[index].lacks(second.novelty)
  proved require first.novelty.kind != second.novelty.kind

  claim @living.size == old @living.size + 1
  claim @follows_split(old self, index, first, second, generation)

  spec elder = Ancestor { name: @living[index].name, split_in: generation }
  spec kept = lineages_of(@living)
  proof lineages.a_split_keeps_it_true(kept, @history, index, elder)
  proof lineages.a_split_keeps_it_lean(kept, index, elder)
  @history = proof_only(lineages.after_split(@history, index, elder))

  parent = @living.remove(index)
  @living.push(parent.daughter(first, generation))
  @living.push(parent.daughter(second, generation))
}

pub fn Population.change(edit self, index: Size, novelty: Feature, generation: Int) {
  require index < @living.size
  proved require @living[index].lacks(novelty)

  claim @living.size == old @living.size
  claim @follows_change(old self, index, novelty, generation)

  @living[index].grow(novelty, generation)
}

// The dead species' nearest ancestor is forgotten with it, so that lineages don't grow for ever.
// That loses no family: only one of its two branches is left, whose own head has the same living
// descendants.
pub fn Population.die_out(edit self, index: Size) {
  require index < @living.size and @living.size > 1

  claim @living.size == old @living.size - 1
  claim @follows_death(old self, index)

  dead = @living.remove(index)
  nearest = dead.lineage.last() else panic("a species with living relatives has an ancestor")
  forget(edit @living, nearest)

  spec kept = lineages_of(old @living)
  prove lineages_of(@living) == lineages.after_death(kept, index, nearest)
  proof lineages.a_death_keeps_it_true(kept, @history, index, nearest)
  proof lineages.a_death_keeps_it_lean(kept, index, nearest)
  @history = proof_only(@history.without(index))
}

fn forget(edit living: List<Species>, forgotten: Ancestor) {
  claim living.size == old living.size
  claim every at, was in old living {
    living[at] == Species { ..was, lineage: was.lineage.filter(elder => elder != forgotten) }
  }

  for edit species in living { species.lineage.retain(elder => elder != forgotten) }
}
