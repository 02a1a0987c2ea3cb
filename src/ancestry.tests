import ./samples { cousins }

fn Population.pedigrees(self) -> List<Text> {
  @living.map(species => (species.lineage.map(elder => elder.name) + [species.name]).join(" "))
}

test "a split replaces the parent, which becomes an ancestor" {
  expect cousins().pedigrees()
    == ["Eve North Ann", "Eve North Cat", "Eve South Dot", "Eve South Bea"]
  expect cousins().named("North") is none
  expect cousins().names_in_use().sorted() == ["Ann", "Bea", "Cat", "Dot", "Eve", "North", "South"]
}

test "a daughter inherits each form with its origin" {
  ann = cousins().living[0]
  expect ann.looks.forms == [1, 1, 0, 0, 0, 0]
  expect ann.origins == [1, 2, 0, 0, 0, 0]
  expect ann.originators == ["North", "Ann", "Eve", "Eve", "Eve", "Eve"]
}

test "a change touches one trait of one species" {
  var population = cousins()
  population.change(0, Feature { kind: :legs, form: 3 }, 4)
  expect population.living[0].looks.forms == [1, 1, 3, 0, 0, 0]
  expect population.living[0].origin(:legs) == 4
  expect population.living[0].originator(:legs) == "Ann"
  expect population.living[1..] == cousins().living[1..]
}

test "an ancestor is forgotten once only one of its branches lives" {
  var population = cousins()
  population.die_out(0)
  expect population.pedigrees() == ["Eve Cat", "Eve South Dot", "Eve South Bea"]
  population.die_out(0)
  expect population.pedigrees() == ["South Dot", "South Bea"]
}

test "a species remembers its parent, even once that's forgotten as an ancestor" {
  var population = cousins()
  population.die_out(0)
  cat = population.living[0]
  expect cat.parent == "North" and cat.born_in == 2 and cat.originator(:horns) == "North"
}

test "the order of the specimens doesn't show who are sisters" {
  expect cousins().specimens().map(specimen => specimen.name) == ["Ann", "Bea", "Cat", "Dot"]
}
