// The species that the user has picked, and how the pick follows its line through time.
import ./ancestry { Population, Species }
import ./evolution { Entry }
import ./fossils { Record, left_to_run }
import ./trail { Choice }

// A name is only good for one generation, since it may be given again. So a pick is carried through
// every generation on its way, and never looked up afresh.
pub type Pick =
  // `departures` is the way forward to the species that was picked by arrow: the generations in
  // which its line left home, with the next one last. At any other split, the pick stays at home.
  | living(name: Text, departures: List<Int>)
  // The species is kept as it last lived, since the card may outlast the record of that time.
  | dead(species: Species, died_in: Int)

// A dead pick has none, so it can't be taken for a living namesake.
pub fn Pick.living_name(self) -> Str? {
  if self is :living(name, _) { name } else { none }
}

pub fn Pick.died_in(self) -> Int? {
  if self is :dead(_, generation) { generation } else { none }
}

// Returns the pick once this event has happened to the earlier population.
fn Pick.after(take self, entry: Entry, earlier: Population) -> Pick {
  :living(name, departures) = self else return self
  match entry.event {
    :split(parent, _, wanderer) if parent == name and departures.last() == entry.generation =>
      :living(wanderer.name, departures[..departures.size - 1])
    :split(parent, stayer, _) if parent == name => :living(stayer.name, departures)
    :died(victim, _) if victim == name =>
      :dead(earlier.named(name) else panic("it lived until now"), entry.generation)
    else => self
  }
}

// Returns the pick once this event has been undone.
fn Pick.before(take self, entry: Entry) -> Pick {
  match self {
    :living(name, departures) => match entry.event {
      :split(parent, _, wanderer) if wanderer.name == name =>
        :living(parent, departures + [entry.generation])
      :split(parent, stayer, _) if stayer.name == name => :living(parent, departures)
      else => self
    }
    // No line ends before the species that was picked by arrow, so no departure lies ahead.
    :dead(species, died_in) if died_in == entry.generation => :living(species.name, [])
    :dead(_, _) => self
  }
}

// A living pick is alive in this generation. A dead one is a species that really died out when it
// says, no later than this, and is just as it last lived.
pub spec fn Pick.is_true_in(self, seed: Int, generation: Int) -> Bool {
  match self {
    :living(name, _) => left_to_run(seed, generation).population.is_alive(name)
    :dead(species, died_in) => 0 < died_in <= generation
      and left_to_run(seed, died_in - 1).population.living.has(species)
      and left_to_run(seed, died_in).chronicle.last() is some(entry)
      and entry.event is :died(victim, _)
      and victim == species.name
  }
}

spec fn Pick.name(self) -> Text {
  match self {
    :living(name, _) => name
    :dead(species, _) => species.name
  }
}

// Who was alive when the pick last was, as of this generation.
spec fn Pick.company(self, seed: Int, generation: Int) -> Population {
  left_to_run(seed, if self is :dead(_, died_in) { died_in - 1 } else { generation }).population
}

// This pick, in generation `to`, is the species that `was` was in `from`, or descends from it.
spec fn Pick.continues(self, seed: Int, to: Int, was: Pick, from: Int) -> Bool {
  @company(seed, to).continues(@name(), was.company(seed, from), was.name())
}

// The pick has moved along its true line, to itself, a descendant or an ancestor.
pub spec fn is_on_line(seed: Int, from: Int, was: Pick, to: Int, pick: Pick) -> Bool {
  if from <= to { pick.continues(seed, to, was, from) } else { was.continues(seed, from, pick, to) }
}

proof fn an_event_keeps_the_line(pick: Pick, entry: Entry, earlier: Population, later: Population) {
  require entry.event.explains(earlier, later, entry.generation)

  claim if pick is :living(was, _) and earlier.is_alive(was) {
    if pick.after(entry, earlier) returns :living(name, _) { later.continues(name, earlier, was) }
  }
}

proof fn a_step_forward_keeps_the_line(pick: Pick, record: Record, generation: Int) {
  require record.start() <= generation < record.furthest()
  require pick.is_true_in(record.seed, generation)

  claim if pick.after(
    record.event_after(generation),
    record.world_in(generation).population,
  ) returns next {
    next.is_true_in(record.seed, generation + 1)
      and next.continues(record.seed, generation + 1, pick, generation)
  } by {
    an_event_keeps_the_line(
      pick,
      record.event_after(generation),
      record.world_in(generation).population,
      record.world_in(generation + 1).population,
    )
  }
}

proof fn a_step_back_keeps_the_line(pick: Pick, record: Record, generation: Int) {
  require record.start() <= generation < record.furthest()
  require pick.is_true_in(record.seed, generation + 1)

  claim if pick.before(record.event_after(generation)) returns last {
    last.is_true_in(record.seed, generation)
      and pick.continues(record.seed, generation + 1, last, generation)
  }
}

proof fn a_step_forward_keeps_to_the_trail(
  pick: Pick,
  choice: Choice,
  record: Record,
  generation: Int,
) {
  require record.start() <= generation < record.furthest()
  require pick.is_true_in(record.seed, generation)
  require trail.leads_to(record.seed, choice, generation, pick)

  claim if pick.after(
    record.event_after(generation),
    record.world_in(generation).population,
  ) returns next {
    trail.leads_to(record.seed, choice, generation + 1, next)
  } by {
    a_step_forward_keeps_the_line(pick, record, generation)
    cases generation < choice.generation
  }
}

proof fn a_step_back_keeps_to_the_trail(
  pick: Pick,
  choice: Choice,
  record: Record,
  generation: Int,
) {
  require record.start() <= generation < record.furthest()
  require trail.leads_to(record.seed, choice, generation + 1, pick)

  claim if pick.before(record.event_after(generation)) returns last {
    trail.leads_to(record.seed, choice, generation, last)
  } by {
    cases generation < choice.generation
  }
}

proof fn a_line_carries_on(
  seed: Int,
  a: Pick,
  first: Int,
  b: Pick,
  second: Int,
  c: Pick,
  third: Int,
) {
  require b.continues(seed, second, a, first), c.continues(seed, third, b, second)

  claim c.continues(seed, third, a, first)

  ancestry.a_line_carries_on(
    a.company(seed, first),
    a.name(),
    b.company(seed, second),
    b.name(),
    c.company(seed, third),
    c.name(),
  )
}

// Carries the pick from one generation to another.
pub fn Pick.carried(self, record: Record, from: Int, to: Int, choice: ProofOnly<Choice>) -> Pick {
  require record.has(from) and record.has(to)

  proved require @is_true_in(record.seed, from) and trail.leads_to(record.seed, choice, from, self)

  claim result.is_true_in(record.seed, to) and is_on_line(record.seed, from, self, to, result)
  claim trail.leads_to(record.seed, choice, to, result)

  var pick = self
  if from <= to {
    for generation in from..to {
      invariant pick.continues(record.seed, generation, self, from)

      spec was = pick
      proof a_step_forward_keeps_the_line(pick, record, generation)
      proof a_step_forward_keeps_to_the_trail(pick, choice, record, generation)
      pick = pick.after(record.event_after(generation), record.world_in(generation).population)
      proof a_line_carries_on(record.seed, self, from, was, generation, pick, generation + 1)
    }
  } else {
    for generation in reverse to..from {
      invariant pick.is_true_in(record.seed, generation)
      invariant @continues(record.seed, from, pick, generation)

      spec was = pick
      proof a_step_back_keeps_the_line(pick, record, generation)
      proof a_step_back_keeps_to_the_trail(pick, choice, record, generation)
      pick = pick.before(record.event_after(generation))
      proof a_line_carries_on(record.seed, pick, generation, was, generation + 1, self, from)
    }
  }

  pick
}
