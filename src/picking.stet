// The species that the user has picked, and how the pick follows its line through time.
import ./ancestry { Population }
import ./evolution { Entry, World }
import ./fossils { Record }

// A name is only good for one generation, since it may be given again. So a pick is carried through
// every generation on its way, and never looked up afresh.
pub data Pick {
  name: Text,
  // The way forward to the species that was picked by arrow: the generations in which its line left
  // home, with the next one last. At any other split, the pick stays at home.
  departures: List<Int> = [],
}

// Returns the pick once this event has happened, or none if it died in it.
fn Pick.after(take self, entry: Entry) -> Pick? {
  match entry.event {
    :split(parent, _, wanderer)
      if parent == @name and @departures.last() == entry.generation => Pick {
        name: wanderer.name,
        departures: @departures[..@departures.size - 1],
      }
    :split(parent, stayer, _) if parent == @name => Pick { ..self, name: stayer.name }
    :died(name, _) if name == @name => none
    else => self
  }
}

// Returns the pick once this event has been undone.
fn Pick.before(take self, entry: Entry) -> Pick {
  match entry.event {
    :split(parent, _, wanderer) if wanderer.name == @name => Pick {
      name: parent,
      departures: @departures + [entry.generation],
    }
    :split(parent, stayer, _) if stayer.name == @name => Pick { ..self, name: parent }
    else => self
  }
}

proof fn a_step_forward_keeps_the_line(
  pick: Pick,
  entry: Entry,
  earlier: Population,
  later: Population,
) {
  require entry.event.explains(earlier, later, entry.generation), earlier.is_alive(pick.name)

  claim if pick.after(entry) returns some(next) { later.continues(next.name, earlier, pick.name) }
}

proof fn a_step_back_keeps_the_line(
  pick: Pick,
  entry: Entry,
  earlier: Population,
  later: Population,
) {
  require entry.event.explains(earlier, later, entry.generation), later.is_alive(pick.name)

  claim if pick.before(entry) returns last { later.continues(pick.name, earlier, last.name) }
}

// The pick has moved along its true line, to itself, a descendant or an ancestor.
pub spec fn is_on_line(from: World, was: Text, to: World, name: Text) -> Bool {
  if from.generation <= to.generation {
    to.population.continues(name, from.population, was)
  } else {
    from.population.continues(was, to.population, name)
  }
}

// The species that was picked, or one that descends from it, dies between these generations.
pub spec fn dies_on_the_way(record: Record, from: Int, was: Text, to: Int) -> Bool {
  record.has(from) and record.has(to) and any generation in from..to {
    record.event_after(generation).event is :died(name, _)
      and is_on_line(record.world_in(from), was, record.world_in(generation), name)
  }
}

// Carries the pick from one generation to another. Returns none if it dies out on the way.
pub fn Pick.carried(self, record: Record, from: Int, to: Int) -> Pick? {
  require record.has(from) and record.has(to)

  proved require record.world_in(from).population.is_alive(@name)

  claim if result is some(pick) {
    is_on_line(record.world_in(from), @name, record.world_in(to), pick.name)
  }

  claim if result is none { dies_on_the_way(record, from, @name, to) }

  spec start = record.world_in(from).population
  var pick = self
  if from <= to {
    for generation in from..to {
      invariant record.world_in(generation).population.continues(pick.name, start, @name)

      spec was = pick.name
      spec earlier = record.world_in(generation).population
      spec later = record.world_in(generation + 1).population
      entry = record.event_after(generation)
      proof a_step_forward_keeps_the_line(pick, entry, earlier, later)
      pick = try pick.after(entry)
      proof ancestry.a_line_carries_on(start, @name, earlier, was, later, pick.name)
    }
  } else {
    for generation in reverse to..from {
      invariant start.continues(@name, record.world_in(generation).population, pick.name)

      spec was = pick.name
      spec earlier = record.world_in(generation).population
      spec later = record.world_in(generation + 1).population
      entry = record.event_after(generation)
      proof a_step_back_keeps_the_line(pick, entry, earlier, later)
      pick = pick.before(entry)
      proof ancestry.a_line_carries_on(earlier, pick.name, later, was, start, @name)
    }
  }

  pick
}
