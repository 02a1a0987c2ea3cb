import ./samples { opening }

test "a seed always gives the same world, and another seed another" {
  expect opening(1).population.living == opening(1).population.living
  expect opening(1).population.living != opening(2).population.living
}

test "a long run stays lively, and its lineages stay short" {
  var world = opening(each(1, -7)), splits = 0, changes = 0, deaths = 0
  for _ in 0..1000 {
    world = world.next()
    match world.chronicle[chronicle_size - 1].event {
      :split(_, _, _) => splits += 1
      :changed(_, _, _) => changes += 1
      :died(_, _) => deaths += 1
    }

    living = world.population.living
    ancestors = Set.of(living.flat_map(species => copy species.lineage))
    labels = living.map(species => species.name) + ancestors.map(elder => elder.name)
    expect 7 <= living.size <= 10
    expect ancestors.size == living.size - 1
    expect Set.of(labels).size == labels.size
  }

  expect splits > 100 and changes > 100 and deaths > 100
}

test "the chronicle tells what happened" (seed: Int) {
  before = opening(seed)
  after = before.next()
  (earlier, later) = (before.population.specimens(), after.population.specimens())
  gone = earlier.filter(specimen => not later.has(specimen))
  come = later.filter(specimen => not earlier.has(specimen))
  [was] = gone else panic("one species is affected")
  match after.chronicle[chronicle_size - 1].event {
    :split(parent, stayer, wanderer) => {
      expect was.name == parent
        and come.map(species => species.name) == [stayer.name, wanderer.name].sorted()
      expect stayer.novelty.kind != wanderer.novelty.kind
      expect come.all(child => differences(was, child) == 1)
    }
    :changed(name, novelty, _) => {
      expect was.name == name and come.size == 1 and differences(was, come[0]) == 1
      expect come[0].looks.feature(novelty.kind) == novelty
    }
    :died(name, _) => { expect was.name == name and come.is_empty() }
  }
}

fn differences(a: looks.Specimen, b: looks.Specimen) -> Int {
  Trait.all.count(kind => a.looks.form(kind) != b.looks.form(kind))
}

// Returns each species' name and forms in generation 2000. Any change to the draws before then
// would show here.
fn late_census(seed: Int) -> Text {
  var world = World.founded(seed)
  for _ in 0..2000 { world = world.next() }
  world.population.living
    .map(species => species.name + " " + species.looks.forms.map(form => "{form}").join(""))
    .join(" ")
}

test "each seed keeps the history that it has always had" {
  expect late_census(5)
    == "Vespurus 102301 Elataria 104320 Nocturus 310332 Lampodes 112332 Clerodes 333012 "
      + "Acrator 330032 Ptinodes 041101 Lampana 001301"
  expect late_census(-7)
    == "Gemmomus 442301 Glomodes 402101 Glomax 041012 Chrysomus 301012 Chrysella 223013 "
      + "Quisana 220412 Xylurus 224212 Lucola 123322 Quisosa 423332"
  expect late_census(1)
    == "Vespomus 423242 Zabrion 422243 Pimurus 024400 Dynyx 240042 Melaria 330042 "
      + "Calurus 222112 Troxator 222144"
}
