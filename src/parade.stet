// The order of march. The living species take turns to walk on, and a new one goes next.
import ./ancestry { Population, Species }

pub const ticks_per_marcher = 44

// Enough to fill a very wide terminal.
pub const length = 24

// One whose species has died walks on to the end, as a ghost. By then a new species may have its
// name.
pub data Marcher { species: Species, is_ghost: Bool = false }

pub type Parade {
  // The last to walk on comes first.
  pub readonly marchers: List<Marcher> = [],
  // How long ago the first one walked on.
  pub readonly ticks: Size = 0,
}
  claim @marchers.size <= length
  claim @ticks < ticks_per_marcher

pub spec fn Parade.has_only(self, population: Population) -> Bool {
  every marcher in @marchers {
    not marcher.is_ghost and population.living.has(marcher.species)
  }
}

pub fn Parade.new(population: Population) -> Parade {
  claim result.has_only(population)

  var parade = Parade {}
  for _ in 0..length { parade.admit(population) }
  parade
}

pub fn Parade.tick(edit self, population: Population) {
  if @ticks + 1 == ticks_per_marcher { @admit(population) } else { @ticks += 1 }
}

// Lets the marchers evolve in mid-stride. One whose species has split becomes its first daughter.
pub fn Parade.refresh(edit self, population: Population) {
  claim @marchers.size == old @marchers.size
  claim every at, was in old @marchers {
    if was.is_ghost { @marchers[at] == was }
  }

  claim every marcher in @marchers { marcher.is_ghost or population.living.has(marcher.species) }

  for edit marcher in @marchers {
    if marcher.is_ghost { continue }
    name = marcher.species.name
    successor = population.living.first_where(species => {
      species.name == name or species.lineage.last()?.name == name
    })

    match successor {
      some(species) => marcher.species = species
      none => marcher.is_ghost = true
    }
  }
}

// Moves everyone up, and brings on the species that has waited longest.
pub fn Parade.admit(edit self, population: Population) {
  next = population.living.max_by(species => (@turns_waited(species.name), species.born_in))
    else panic("the beetles never all die")
  @marchers = [Marcher { species: next }] + @marchers.first_items(length - 1)
  @ticks = 0
}

fn Parade.turns_waited(self, name: Str) -> Int {
  @marchers.find_where(marcher => not marcher.is_ghost and marcher.species.name == name) else length
}
