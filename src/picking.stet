// The species that the user has picked, and how the pick follows its line through time.
import ./evolution { Entry }
import ./fossils { Record }

// A name is only good for one generation, since it may be given again. So a pick is carried through
// every generation on its way, and never looked up afresh.
pub data Pick {
  name: Text,
  // The way forward to the species that was picked by arrow: the generations in which its line left
  // home, with the next one last. At any other split, the pick stays at home.
  departures: List<Int> = [],
}

// Returns the pick once this event has happened, or none if it died in it.
fn Pick.after(take self, entry: Entry) -> Pick? {
  match entry.event {
    :split(parent, _, wanderer)
      if parent == @name and @departures.last() == entry.generation => Pick {
        name: wanderer.name,
        departures: @departures[..@departures.size - 1],
      }
    :split(parent, stayer, _) if parent == @name => Pick { ..self, name: stayer.name }
    :died(name, _) if name == @name => none
    else => self
  }
}

// Returns the pick once this event has been undone.
fn Pick.before(take self, entry: Entry) -> Pick {
  match entry.event {
    :split(parent, _, wanderer) if wanderer.name == @name => Pick {
      name: parent,
      departures: @departures + [entry.generation],
    }
    :split(parent, stayer, _) if stayer.name == @name => Pick { ..self, name: parent }
    else => self
  }
}

// Carries the pick from one generation to another. Returns none if it dies out on the way.
pub fn Pick.carried(self, record: Record, from: Int, to: Int) -> Pick? {
  require record.has(from) and record.has(to)

  var pick = self
  for generation in from..to { pick = try pick.after(record.event_after(generation)) }
  for generation in reverse to..from { pick = pick.before(record.event_after(generation)) }
  pick
}
