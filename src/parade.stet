// The order of march. The living species take turns to walk on, and a new one goes next.
import ./ancestry { Population, Species }

pub const ticks_per_marcher = 44

// Enough to fill a very wide terminal.
pub const length = 24

pub type Parade {
  // The last to walk on comes first. One whose species has died walks on to the end, as a ghost.
  pub readonly marchers: List<Species> = [],
  // How long ago the first one walked on.
  pub readonly ticks: Size = 0,
}
  claim @marchers.size <= length
  claim @ticks < ticks_per_marcher

pub fn Parade.new(population: Population) -> Parade {
  var parade = Parade {}
  for _ in 0..length { parade.admit(population) }
  parade
}

pub fn Parade.tick(edit self, population: Population) {
  if @ticks + 1 == ticks_per_marcher { @admit(population) } else { @ticks += 1 }
}

// Lets the marchers evolve in mid-stride. One whose species has split becomes its first daughter.
pub fn Parade.refresh(edit self, population: Population) {
  for edit marcher in @marchers {
    successor = population.living.first_where(species => {
      species.name == marcher.name or species.lineage.last()?.name == marcher.name
    })

    if successor is some(species) { marcher = species }
  }
}

// Moves everyone up, and brings on the species that has waited longest.
pub fn Parade.admit(edit self, population: Population) {
  next = population.living.max_by(species => (@turns_waited(species.name), species.born_in))
    else panic("the beetles never all die")
  @marchers = [next] + @marchers.first_items(length - 1)
  @ticks = 0
}

fn Parade.turns_waited(self, name: Str) -> Int {
  @marchers.find_where(marcher => marcher.name == name) else length
}
