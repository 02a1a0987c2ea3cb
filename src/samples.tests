// The histories that several modules' tests share.
import ./anatomy/looks { Feature, Form, Looks, Trait }
import ./ancestry { Offspring, Population, Species }
import ./evolution { World }

pub fn offspring(name: Str, kind: Trait, form: Form) -> Offspring {
  Offspring { name, home: :pond, novelty: Feature { kind, form } }
}

// Eve ─┬─ North (spike horn) ─┬─ Ann (twin spots)
//      │                      └─ Cat (round body)
//      └─ South (ruby shell) ─┬─ Dot (many dots)
//                             └─ Bea (clubbed feelers)
pub fn cousins() -> Population {
  var population = Population(Species.founder("Eve", Looks { forms: [0; 6] }, :pond))
  population.split(0, offspring("North", :horns, 1), offspring("South", :shell, 1), 1)
  population.split(0, offspring("Ann", :spots, 1), offspring("Cat", :body, 1), 2)
  population.split(0, offspring("Dot", :spots, 2), offspring("Bea", :feelers, 1), 3)
  population
}

// Returns a seed's world as it is when the parade opens.
pub fn opening(seed: Int) -> World {
  var world = World.founded(seed)
  for _ in 0..30 { world = world.next() }
  world
}
