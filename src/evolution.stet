// Chooses what happens in each generation: one species splits, changes or dies out.
//
// The odds were tuned so that the classifier gets about three families in four right.
import random { Rng }
import ./anatomy/looks { Feature, Looks, Trait, form_count, trait_count }
import ./ancestry { Offspring, Population, Species }
import ./habitat { Habitat }
import ./lineages
import ./names

pub const min_species = 7
pub const max_species = 10

const chance_of_change = 0.2
const chance_of_split = 0.6  // as opposed to an extinction
const chance_of_adapting = 0.35
const rivals_for_fate = 5
const rivals_for_novelty = 4

const chronicle_size = 12

pub type Event =
  | split(parent: Text, stayer: Offspring, wanderer: Offspring)
  | changed(name: Text, novelty: Feature, home: Habitat)
  | died(name: Text, home: Habitat)

// This event, and nothing else, turned the earlier population into the later.
pub spec fn Event.explains(self, earlier: Population, later: Population, generation: Int) -> Bool {
  any index, subject in earlier.living {
    match self {
      :split(parent, stayer, wanderer) => subject.name == parent
        and stayer.home == subject.home
        and wanderer.home != subject.home
        and later.follows_split(earlier, index, stayer, wanderer, generation)
      :changed(name, novelty, _) =>
        subject.name == name and later.follows_change(earlier, index, novelty, generation)
      :died(name, _) => subject.name == name and later.follows_death(earlier, index)
    }
  }
}

pub data Entry { generation: Int, event: Event }

pub type World {
  pub readonly population: Population,
  pub readonly generation: Int = 0,
  // The latest events, with the newest last.
  pub readonly chronicle: List<Entry> = [],
  rng: Rng,
}
  claim @population.living.size <= max_species
  claim @chronicle.size <= chronicle_size
  claim lineages.predate(@population.history, @generation + 1)

// However long the parade runs, no species has more than nine ancestors in its lineage.
pub proof fn lineages_stay_short(world: World, index: Size) {
  require index < world.population.living.size

  claim world.population.living[index].lineage.size <= 9

  lineages.a_lean_lineage_is_short(ancestry.lineages_of(world.population.living), index)
}

// Returns a world of one species, from which all the others will descend.
pub fn World.founded(seed: Int) -> World {
  claim result.generation == 0
    and result.population.living is [only]
    and only.born_in == 0
    and only.parent is none
    and every kind: Trait {
      only.origin(kind) == 0 and only.originator(kind) == only.name
    }

  var rng = random.new(seed), forms: [looks.Form; trait_count] = [0; trait_count]
  for edit form in forms { form = rng.below(form_count) }
  name = names.invent(edit rng, [])
  founder = Species.founder(name, Looks { forms }, one_of(edit rng, Habitat.all))
  World { population: Population(founder), rng }
}

// The population has changed by just the event that the chronicle tells of, under its true date.
pub spec fn World.follows(self, earlier: World) -> Bool {
  @chronicle.last() is some(entry)
    and entry.generation == @generation
    and entry.event.explains(earlier.population, @population, @generation)
}

// Returns the world one generation later.
pub fn World.next(self) -> World uses nothing {
  // The screen undoes a tick that panics, so a panic here would stop the parade for good.
  claim never panics except [count_is_full]

  claim result.generation == @generation + 1
  claim result.population.living.size >= min(@population.living.size + 1, min_species)

  claim result.follows(self)

  generation = @generation.checked_add(1) else count_is_full()
  var population = copy @population, rng = @rng
  count = population.living.size
  event = if count >= min_species and rng.chance(chance_of_change) {
    change_one(edit population, edit rng, generation)
  } else if count <= min_species or (count < max_species and rng.chance(chance_of_split)) {
    split_one(edit population, edit rng, generation)
  } else {
    end_one(edit population, edit rng)
  }

  chronicle = @chronicle.last_items(chronicle_size - 1) + [Entry { generation, event }]
  World { population, generation, chronicle, rng }
}

pub fn count_is_full() -> never { panic("that many generations would take a trillion years") }

fn split_one(edit population: Population, edit rng: Rng, generation: Int) -> Event {
  proved require population.living.size < max_species
  proved require lineages.predate(population.history, generation)

  claim never panics
  claim population.living.size == old population.living.size + 1
  claim result.explains(old population, population, generation)

  index =
    lowest_of_draws(edit rng, population.living.map(species => species.born_in), rivals_for_fate)
  parent = population.living[index]
  taken = population.names_in_use()

  stayer = Offspring {
    name: names.invent(edit rng, taken),
    home: parent.home,
    novelty: choose_novelty(edit rng, population, novelties(parent.looks), parent.home),
  }

  // The sisters change different traits, which `Species.origins` relies on.
  others = novelties(parent.looks).filter(novelty => novelty.kind != stayer.novelty.kind)
  home = one_of(edit rng, Habitat.all.filter(other => other != parent.home))
  wanderer = Offspring {
    name: names.invent(edit rng, taken + [stayer.name]),
    home,
    novelty: choose_novelty(edit rng, population, others, home),
  }

  population.split(index, stayer, wanderer, generation)
  :split(parent.name, stayer, wanderer)
}

fn change_one(edit population: Population, edit rng: Rng, generation: Int) -> Event {
  claim never panics
  claim population.living.size == old population.living.size
  claim result.explains(old population, population, generation)

  last_changes = population.living.map(species => species.origins.max() else panic("it has traits"))
  index = lowest_of_draws(edit rng, last_changes, rivals_for_fate)
  chosen = population.living[index]
  novelty = choose_novelty(edit rng, population, novelties(chosen.looks), chosen.home)
  population.change(index, novelty, generation)
  :changed(chosen.name, novelty, chosen.home)
}

fn end_one(edit population: Population, edit rng: Rng) -> Event {
  proved require population.living.size > 1

  claim never panics
  claim population.living.size == old population.living.size - 1
  claim every generation: Int { result.explains(old population, population, generation) }

  index =
    lowest_of_draws(edit rng, population.living.map(species => species.born_in), rivals_for_fate)
  doomed = population.living[index]
  population.die_out(index)
  :died(doomed.name, doomed.home)
}

// Returns every feature that a beetle with these looks doesn't have.
fn novelties(beetle: Looks) -> List<Feature> {
  claim every feature: Feature {
    result.has(feature) == (beetle.form(feature.kind) != feature.form)
  }

  // So two sisters can always change different traits.
  claim result.any(feature => feature.kind is :horns)
    and result.any(feature => feature.kind is :legs)

  features = Trait.all.flat_map(kind => List.filled_by(form_count, form => Feature { kind, form }))
  prove every feature: Feature { features.has(feature) }
  prove features.has(Feature { kind: :horns, form: (beetle.form(:horns) + 1) % form_count })
  prove features.has(Feature { kind: :legs, form: (beetle.form(:legs) + 1) % form_count })
  features.filter(feature => beetle.form(feature.kind) != feature.form)
}

// Either adapts to `home`, which makes lookalikes, or drifts toward something rare, which gives a
// family a badge of its own.
fn choose_novelty(
  edit rng: Rng,
  population: Population,
  options: [Feature],
  home: Habitat,
) -> Feature {
  proved require options.size > 0

  claim never panics
  claim options.has(result)

  useful = options.filter(feature => habitat.favored_in(home).has(feature))
  if not useful.is_empty() and rng.chance(chance_of_adapting) { return one_of(edit rng, useful) }

  bearers = options.map(feature => {
    population.living.count(species => species.looks.feature(feature.kind) == feature)
  })

  options[lowest_of_draws(edit rng, bearers, rivals_for_novelty)]
}

// Draws some positions at random, and returns the one whose score is lowest.
fn lowest_of_draws(edit rng: Rng, scores: [Int], draws: Size) -> Size {
  require scores.size > 0

  claim result < scores.size

  var best = rng.below(scores.size)
  for _ in 1..draws {
    rival = rng.below(scores.size)
    if scores[rival] < scores[best] { best = rival }
  }

  best
}

fn one_of<T: Copy>(edit rng: Rng, options: [T]) -> T {
  rng.choice(options) else panic("there's something to choose from")
}
