import /src/anatomy/looks { Feature, Trait, form_count }
import /src/ancestry { Ancestor, Offspring }
import /src/evolution { World, max_species }
import /src/habitat { Habitat }
import /src/names
import /src/report { FalseFamily }
import /src/verdict { Mistake }
import /src/visitor { Visitor, paused, right_arrow }
import ./reading { below_the_parade, bottom_line, drawn_families }

with Palette = palette.Colors { support: :ansi256 }

// What's left for the notes at 80 by 24, when the table is full.
const width = 78
const height = 3

// The last of these comes after a year and a half of marching.
const generations: List<Int> = [30, 300, 3000, 30_000, 300_000, 9_999_000]

const features: List<Feature> =
  Trait.all.flat_map(kind => List.filled_by(form_count, form => Feature { kind, form }))

fn longest_names(initial: Str, count: Size) -> List<Text> {
  List.filled_by(count, at => "{initial}{at}".pad_end(names.max_length, 'a'))
}

// Returns the notes on a false family with these lookalikes, and names that are as long as can be.
fn notes_on(members: Size, lookalikes: List<Lookalike>, rows: Size = height) -> List<Text> {
  mistake = Mistake {
    nearest: Ancestor { name: longest_names("N", 1)[0], split_in: 1 },
    left_out: longest_names("L", max_species - members),
    lookalikes,
  }

  family = FalseFamily { fork: 0, members: longest_names("M", members), mistake }
  findings = Report { verdicts: [:mistaken(mistake)], false_families: [family], focus: 0 }
  lines = inquest(findings, width, rows)
  expect lines.size <= rows and lines.all(line => tui.row_width(line) <= width)
  lines.map(text_of)
}

fn text_of(line: Line) -> Text { line.map(run => run.text).join("") }

// The line ends with all of these items, or with the first few and a count of the rest.
fn tells_of(line: Str, items: [Text]) -> Bool {
  if items is [only] { return line.ends_with(" {only}") }
  any listed in 1..items.size {
    start = items[..listed].join(", ")
    line.ends_with(" {start} and {items.size - listed} more")
      or (listed == items.size - 1 and line.ends_with(" {start} and {items[listed]}"))
  }
}

// Returns each feature with each generation in which it appeared, going by the chronicle alone.
fn appearances(seed: Int, furthest: Int) -> List<(Feature, Int)> {
  var world = World.founded(seed)
  var found = Trait.all.map(kind => (world.population.living[0].looks.feature(kind), 0))
  for generation in 1..=furthest {
    world = world.next()
    match world.chronicle[world.chronicle.size - 1].event {
      :split(_, stayer, wanderer) =>
        found.extend([(stayer.novelty, generation), (wanderer.novelty, generation)])
      :changed(_, novelty, _) => found.push((novelty, generation))
      :died(_, _) => {}
    }
  }

  found
}

// What the notes say of the families.

test "the notes say so when every family is true, and when there are none" {
  var visitor = paused(5)
  expect visitor.press("rg5\r").contains("5 of 5 correct")
  text = "✓ Every family is true. The classifier hasn't been fooled, for now."
  expect visitor.look().runs().any(row => row.has(Run { text, style: tui.Style { color: :green } }))
  expect visitor.go_to(0).contains("There are no families yet: the founder is the only species.")
}

test "the notes and the underlines tell of the lookalikes that were found, and no others" {
  var visitor = Visitor(4, (120, 17)), lookalike_counts = Set<Int>()
  _ = visitor.press(" r")
  for _ in 0..40 {
    screen = visitor.press("n")
    findings = visitor.findings()
    focused = findings.focused() else continue
    mistake = focused.mistake
    notes_shown = screen.cut_text("False family").1 else panic("a family is false")
    [_, kin, _, ..] = notes_shown.lines() else panic("the notes have three rows")
    blame = notes_shown.lines()
      .filter(line => line.contains("ookalike") or line.contains("Others"))
      .join(" ")
    expect kin.contains("ancestor, {mistake.nearest.name},") and kin.contains(mistake.left_out[0])
    expect blame.contains("No lookalike") == mistake.lookalikes.is_empty()
    lookalike_counts.add(mistake.lookalikes.size)

    var underlined = List<Text>()
    for species in visitor.state.world.population.living {
      for kind in Trait.all {
        feature = species.looks.feature(kind)
        expect blame.contains(feature.phrase())
          == mistake.lookalikes.any(alike => alike.feature == feature)
        accusers = findings.false_families.filter(family => {
          family.mistake.lookalikes.any(
            alike => alike.feature == feature and alike.bearers.has(species.name)
          )
        })

        if accusers.size > 0 and not accusers.has(focused) { underlined.push(feature.word()) }
      }
    }

    runs = visitor.look().runs().flat_map(row => row.filter(run => run.style.underline))
    expect runs.map(run => run.text).sorted() == underlined.sorted()
  }

  // Each of the three ways of wording it was tried.
  expect lookalike_counts.has(0) and lookalike_counts.has(1) and lookalike_counts.has(2)
}

test "a lookalike is shown with the generations in which it really arose" {
  seed = each(4, 5)
  history = appearances(seed, 60)
  var visitor = Visitor(seed, (100, 21)), shown = 0
  _ = visitor.press(" r")
  for _ in 30..60 {
    screen = visitor.press("n")
    findings = visitor.findings()
    family = findings.focused() else continue
    for alike in family.mistake.lookalikes {
      start = "Lookalike: {alike.feature.phrase()} arose separately in generations "
      line = screen.lines().first_where(row => row.contains(start)) else panic("it has a line")
      dates = line.words().filter_map(word => word.trim_suffix(",").to_int())
      expect dates == alike.arose_in and Set.of(dates).size >= 2
      expect dates.all(date => history.has((alike.feature, date)))
      shown += 1
    }
  }

  expect shown > 10
}

// How they fit their room.

test "a lookalike's dates are whole or counted, however long the run" {
  first = each(generations)
  for feature in features {
    for count in 2..max_species {
      arose_in = List.filled_by(count, at => first + 7 * at)
      line = notes_on(count, [Lookalike { feature, bearers: [], arose_in }])[2]
      expect line.contains(feature.phrase()) and tells_of(line, arose_in.map(date => "{date}"))
    }
  }
}

test "a false family's members, relatives and lookalikes are whole or counted" {
  count = each(2..max_species)
  found = features.sorted_by(feature => -feature.phrase().size)[..count]
  lines =
    notes_on(count, found.map(feature => Lookalike { feature, bearers: [], arose_in: [1, 2] }))
  expect tells_of(lines[0], longest_names("M", count))
  expect tells_of(lines[1], longest_names("L", max_species - count))
  expect tells_of(lines[2], found.map(feature => feature.phrase()))
}

test "a list wraps if it has the rows, and otherwise counts what doesn't fit" {
  note = Note { start: [Run { text: "> " }], items: ["Dorcella", "Troxella", "Vespella"] }
  expect note.lines(33, 1).map(text_of) == ["> Dorcella, Troxella and Vespella"]
  expect note.lines(30, 1).map(text_of) == ["> Dorcella and 2 more"]
  expect note.lines(30, 2).map(text_of) == ["> Dorcella, Troxella", "    and Vespella"]
  expect note.lines(15, 1).map(text_of) == ["> Dorcella and 2 more"]
}

test "nothing is left undated or counted until every row is used" {
  (members, rows) = (each(2..max_species), each(3..=6))
  for count in 0..=6 {
    for dates in [2, 9] {
      arose_in = List.filled_by(dates, at => 300_000 + at)
      found = features.sorted_by(feature => -feature.phrase().size)[..count]
      lines =
        notes_on(members, found.map(feature => Lookalike { feature, bearers: [], arose_in }), rows)
      told = lines.join(" ")
      is_whole = told.count("3000") == count * dates
        and longest_names("M", members).all(name => told.contains(name))
        and longest_names("L", max_species - members).all(name => told.contains(name))
      expect is_whole or lines.size == rows
      expect told.count("Lookalike: ") == if count <= rows - 2 { count } else { rows - 3 }
      if count > rows - 2 {
        expect tells_of(lines[rows - 1], found[rows - 3..].map(feature => feature.phrase()))
      }
    }
  }
}

test "a lookalike's third date is whole at 80 by 24, two hours into a run" {
  var visitor = Visitor(2)
  visitor.step_to(1424)
  screen = visitor.press(" r{right_arrow}")
  expect screen.contains("Lookalike: an azure shell") and screen.contains("1352, 1404 and 1417")
}

test "the notes use the table's spare rows to date both lookalikes" {
  var visitor = paused(5)
  screen = visitor.press("nnnnnnnr")
  expect screen.contains("generation 37 · 8 species") and screen.contains("False family 1 of 1")
  expect screen.contains("spade legs arose separately in generations 17 and 28")
  expect screen.contains("a crown of horns arose separately in generations 31 and 34")
}

test "at 80 by 24, no row is empty while a note is cut, and no note covers a species" {
  var visitor = paused(each(2, 5)), cut = 0, wrapped = 0
  _ = visitor.press("r")
  for _ in 0..60 {
    screen = visitor.press("n{right_arrow}")
    below = below_the_parade(screen)
    expect not below.contains("…") and bottom_line(screen).contains("q quit")
    expect drawn_families(screen).size == visitor.state.world.population.living.size - 1
    if below.contains(" more") or below.contains("that arose separately") {
      expect not below.lines().any(line => line.is_blank())
      cut += 1
    }

    if below.contains("\n     and ") { wrapped += 1 }
  }

  expect cut > 0 and wrapped > 0
}

// The chronicle.

test "each event of the chronicle fits on its line, however long the run" {
  [parent, one, other] = longest_names("S", 3) else panic("there are three")
  var events = List<Event>()
  for home in Habitat.all {
    events.push(:died(parent, home))
    for novelty in features { events.push(:changed(parent, novelty, home)) }
  }

  for a in features {
    for b in features.filter(feature => feature.kind != a.kind) {
      stayer = Offspring { name: one, home: :pond, novelty: a }
      events.push(:split(parent, stayer, Offspring { name: other, home: :caves, novelty: b }))
    }
  }

  generation = generations[generations.size - 1]
  expect events.all(event => "{generation} {describe(event)}".char_count() <= width)
}

test "the chronicle gives each daughter her own novelty, and credits a home only if it favors one" {
  (oars, stag) = (Feature { kind: :legs, form: 3 }, Feature { kind: :horns, form: 3 })
  stayer = Offspring { name: "Ann", home: :pond, novelty: oars }
  wanderer = Offspring { name: "Bea", home: :caves, novelty: stag }
  expect describe(:split("Eve", stayer, wanderer)) == "Eve → Ann (oar legs) + Bea (stag horns)"
  expect describe(:changed("Ann", oars, :pond)) == "Ann evolves oar legs, to suit life in the pond"
  expect describe(:changed("Ann", stag, :pond)) == "Ann evolves stag horns"
}
