import ./anatomy/looks { Feature }
import ./samples { cousins, offspring }

// Returns the names of the next few to walk on.
fn Parade.arrivals(edit self, population: Population, count: Size) -> List<Text> {
  for _ in 0..count * ticks_per_marcher { @tick(population) }
  @marchers[..count].map(marcher => marcher.species.name).reversed()
}

test "every species gets its turn" {
  var parade = Parade(cousins())
  expect parade.arrivals(cousins(), 4).sorted() == ["Ann", "Bea", "Cat", "Dot"]
}

test "new species go next, and their parent doesn't walk on again" {
  var population = cousins(), parade = Parade(population)
  population.split(0, offspring("Fay", :legs, 1), offspring("Gus", :body, 2), 4)
  expect parade.arrivals(population, 2).sorted() == ["Fay", "Gus"]
  expect not parade.arrivals(population, 10).has("Ann")
}

test "a marcher changes with its species" {
  var population = cousins(), parade = Parade(population)
  population.change(0, Feature { kind: :legs, form: 3 }, 4)
  parade.refresh(population)
  expect parade.marchers.all(
    marcher => (marcher.species.looks.legs() is :oar) == (marcher.species.name == "Ann")
  )
}

test "a marcher that splits becomes its daughter, and one that dies walks on" {
  var population = cousins(), parade = Parade(population)
  population.split(0, offspring("Fay", :legs, 1), offspring("Gus", :body, 2), 4)
  population.die_out(0)
  parade.refresh(population)
  expect parade.marchers[..4].map(marcher => marcher.species.name).sorted()
    == ["Bea", "Cat", "Dot", "Fay"]
  expect parade.marchers.all(marcher => marcher.is_ghost == (marcher.species.name == "Cat"))
}
