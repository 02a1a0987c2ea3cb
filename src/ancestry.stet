// The living species and their true ancestry. This module keeps the record of what happens, and
// evolution.stet chooses what does.
import ./anatomy/looks { Feature, Looks, Specimen, Trait, trait_count }
import ./habitat { Habitat }

// A species that has split in two. A name can be used again, so it takes both fields to tell
// ancestors apart.
pub data Ancestor { name: Text, split_in: Int }

pub data Species {
  name: Text,
  looks: Looks,
  home: Habitat,
  born_in: Int = 0,
  // For each trait, the generation in which this line came by its present form. A trait changes in
  // at most one species a generation, so equal numbers mean that a form was inherited.
  origins: [Int; trait_count] = [0; trait_count],
  // The oldest ancestor comes first.
  lineage: List<Ancestor> = [],
}

pub fn Species.origin(self, kind: Trait) -> Int { @origins[Int(kind)] }

pub fn Species.specimen(self) -> Specimen {
  claim result.name == @name and result.looks == @looks

  Specimen { name: @name, looks: @looks }
}

fn Species.grow(edit self, novelty: Feature, generation: Int) {
  @looks.forms[Int(novelty.kind)] = novelty.form
  @origins[Int(novelty.kind)] = generation
}

// All that a new species doesn't inherit.
pub data Offspring { name: Text, home: Habitat, novelty: Feature }

fn Species.daughter(self, offspring: Offspring, generation: Int) -> Species {
  claim result.name == offspring.name
  claim result.lineage == @lineage + [Ancestor { name: @name, split_in: generation }]
  claim result.looks.form(offspring.novelty.kind) == offspring.novelty.form
  claim every kind: Trait {
    kind == offspring.novelty.kind or result.looks.form(kind) == @looks.form(kind)
  }

  var child = Species { ..self, name: offspring.name, home: offspring.home, born_in: generation }
  child.lineage.push(Ancestor { name: @name, split_in: generation })
  child.grow(offspring.novelty, generation)
  child
}

pub type Population { pub readonly living: List<Species> }
  // The beetles never all die.
  claim @living.size >= 1

pub fn Population.new(take founder: Species) -> Population { Population { living: [founder] } }

pub fn Population.named(self, name: Str) -> read Species? {
  @living.first_where(species => species.name == name)
}

// Returns all that the classifier gets to see. `living` is in order of birth, which would give the
// sisters away, so these are sorted by name.
pub fn Population.specimens(self) -> List<Specimen> {
  claim is_permutation(result, @living.map(species => species.specimen()))
  claim every i in 1..result.size { result[i - 1].name <= result[i].name }

  @living.map(species => species.specimen()).sorted_by(specimen => specimen.name[..])
}

// Returns whether a living species or one of its ancestors has this name.
pub fn Population.remembers(self, name: Str) -> Bool {
  @living.any(species => species.name == name or species.lineage.any(elder => elder.name == name))
}

// Replaces a species with its two daughters.
pub fn Population.split(
  edit self,
  index: Size,
  first: Offspring,
  second: Offspring,
  generation: Int,
) {
  require index < @living.size

  claim @living.size == old @living.size + 1

  parent = @living.remove(index)
  @living.push(parent.daughter(first, generation))
  @living.push(parent.daughter(second, generation))
}

pub fn Population.change(edit self, index: Size, novelty: Feature, generation: Int) {
  require index < @living.size

  claim @living.size == old @living.size

  @living[index].grow(novelty, generation)
}

// The dead species' nearest ancestor is forgotten with it, so that lineages don't grow for ever.
// That loses no family: only one of its two branches is left, whose own head has the same living
// descendants.
pub fn Population.die_out(edit self, index: Size) {
  require index < @living.size and @living.size > 1

  claim @living.size == old @living.size - 1

  dead = @living.remove(index)
  nearest = dead.lineage.last() else panic("a species with living relatives has an ancestor")
  for edit species in @living { species.lineage.retain(elder => elder != nearest) }
}
