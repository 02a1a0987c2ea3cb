// Where a pick has to be in each generation, going only by the species that was picked by arrow. So
// it can't depend on the journey. None of this runs.
import ./evolution { Entry }
import ./fossils { left_to_run }
import ./picking { Pick }

// The species that an arrow picked, and the generation that was shown.
pub data Choice { name: Text, generation: Int }

spec data Stop { name: Text, departures: [Int] = [], died_in: Int? = none }

// Before the choice, the trail runs through its ancestors. After it, the trail stays at home until
// it meets a death. There's no stop if the trail has come to a species that isn't alive.
spec fn stop_in(seed: Int, choice: Choice, generation: Int) -> Stop? {
  decreases (generation - choice.generation).abs()

  claim if result is some(stop) {
    (every departure in stop.departures { generation < departure })
      and (generation < choice.generation or stop.departures.size == 0)
      and if stop.died_in is some(died_in) { choice.generation < died_in <= generation }
  }

  stop = if generation < choice.generation {
    back_from(try stop_in(seed, choice, generation + 1), try event_in(seed, generation + 1))
  } else if generation > choice.generation {
    on_from(try stop_in(seed, choice, generation - 1), try event_in(seed, generation))
  } else {
    Stop { name: choice.name }
  }

  is_real = stop.died_in is not none or left_to_run(seed, generation).population.is_alive(stop.name)
  if is_real { stop } else { none }
}

spec fn event_in(seed: Int, generation: Int) -> Entry? {
  entry = try left_to_run(seed, generation).chronicle.last()
  if entry.generation == generation { entry } else { none }
}

spec fn back_from(stop: Stop, entry: Entry) -> Stop {
  match entry.event {
    :split(parent, _, wanderer) if wanderer.name == stop.name => Stop {
      name: parent,
      departures: stop.departures + [entry.generation],
    }
    :split(parent, stayer, _) if stayer.name == stop.name => Stop { ..stop, name: parent }
    else => stop
  }
}

spec fn on_from(stop: Stop, entry: Entry) -> Stop {
  if stop.died_in is not none { return stop }
  match entry.event {
    :split(parent, stayer, _) if parent == stop.name => Stop { name: stayer.name }
    :died(victim, _) if victim == stop.name => Stop { ..stop, died_in: entry.generation }
    else => stop
  }
}

pub spec fn leads_to(seed: Int, choice: Choice, generation: Int, pick: Pick) -> Bool {
  stop_in(seed, choice, generation) is some(stop) and match pick {
    :living(name, departures) =>
      stop.name == name and stop.departures == departures and stop.died_in is none
    :dead(species, died_in) => stop.name == species.name and stop.died_in == died_in
  }
}
