import ./evolution { World }
import ./screen/reading { below_the_parade, bottom_line, drawn_families, engraving }
import ./visitor {
  Visitor, backspace, down_arrow, escape, fooled_twice, left_arrow, paused, right_arrow, up_arrow,
}

test "space freezes the screen, and n still steps a generation" {
  var visitor = Visitor(1)
  frozen = visitor.press(" ")
  expect frozen.contains("paused") and visitor.wait(70) == frozen
  expect visitor.press("n").contains("generation 31")
  expect not visitor.press(" ").contains("paused")
}

test "hiding, revealing, choosing and picking neither hurry evolution nor hold it up" {
  key = each(
    "1",
    "2",
    "3",
    "4",
    "5",
    "6",
    "r",
    left_arrow,
    right_arrow,
    up_arrow,
    down_arrow,
    escape,
  )
  var visitor = Visitor(4, (80, 17)), left_alone = App(4)
  _ = visitor.press("r")
  for _ in 0..=app.ticks_per_generation {
    _ = visitor.press(key)
    _ = visitor.wait(1)
    left_alone.tick()
    expect visitor.state.ticks == left_alone.ticks
    expect visitor.state.world.population.living == left_alone.world.population.living
  }

  expect visitor.state.world.generation == 31
}

test "the beetles march, and give way to the tree on a short screen" {
  var visitor = Visitor(1)
  before = engraving(visitor.wait(0))
  expect before.size > 100 and engraving(visitor.wait(2)) != before

  visitor.session.resize((80, 17))
  screen = visitor.wait(0)
  expect engraving(screen).is_empty()
  expect visitor.state.proposal().leaves.all(name => screen.contains(name))
}

test "any keys work on a screen of any size" (seed: Int, columns: u8, rows: u8, choices: [u8; 8]) {
  keys = [" ", "n", "r", "1", "2", "3", "4", "5", "6", left_arrow, right_arrow]
  var visitor = Visitor(seed, (columns, rows / 4)), expected = App(seed)
  for choice in choices {
    key = keys[choice % keys.size]
    _ = visitor.press(key)
    if key == "n" { expected.step() }
  }

  expect visitor.state.world.population.living == expected.world.population.living
}

test "the first false family has a lookalike, and its members wear it in the parade" {
  var visitor = fooled_twice()
  visitor.session.resize((600, 24))
  chief = visitor.findings().false_families[0].mistake.lookalikes[0]
  screen = visitor.press("")
  expect chief.bearers.all(name => screen.contains("{name} ✗ {chief.feature.word()}"))
}

// Returns each feature with each generation in which it appeared, going by the chronicle alone.
fn appearances(seed: Int, generations: Int) -> List<(looks.Feature, Int)> {
  var world = World.founded(seed)
  var found = Trait.all.map(kind => (world.population.living[0].looks.feature(kind), 0))
  for generation in 1..=generations {
    world = world.next()
    match world.chronicle[world.chronicle.size - 1].event {
      :split(_, stayer, wanderer) =>
        found.extend([(stayer.novelty, generation), (wanderer.novelty, generation)])
      :changed(_, novelty, _) => found.push((novelty, generation))
      :died(_, _) => {}
    }
  }

  found
}

test "a lookalike is shown with the generations in which it really arose" {
  seed = each(4, 5)
  history = appearances(seed, 60)
  var visitor = Visitor(seed, (100, 21)), shown = 0
  _ = visitor.press(" r")
  for _ in 30..60 {
    screen = visitor.press("n")
    findings = visitor.findings()
    family = findings.focused() else continue
    for alike in family.mistake.lookalikes {
      start = "Lookalike: {alike.feature.phrase()} arose separately in generations "
      line = screen.lines().first_where(row => row.contains(start)) else panic("it has a line")
      dates = line.words().filter_map(word => word.trim_suffix(",").to_int())
      expect dates == alike.arose_in and Set.of(dates).size >= 2
      expect dates.all(date => history.has((alike.feature, date)))
      shown += 1
    }
  }

  expect shown > 10
}

test "a ghost stays a ghost when a new species is given its name" {
  var visitor = Visitor(1, (600, 24))
  visitor.step_to(203)
  expect visitor.press(" ").contains("203 Noctites dies out")
  screen = visitor.press("n")
  expect screen.contains("Noctites (") and screen.contains("Noctites †")
}

test "the notes and the underlines tell of the lookalikes that were found, and no others" {
  var visitor = Visitor(4, (120, 17)), lookalike_counts = Set<Int>()
  _ = visitor.press(" r")
  for _ in 0..40 {
    screen = visitor.press("n")
    findings = visitor.findings()
    focused = findings.focused() else continue
    mistake = focused.mistake
    notes_shown = screen.cut_text("False family").1 else panic("a family is false")
    [_, kin, _, ..] = notes_shown.lines() else panic("the notes have three rows")
    blame = notes_shown.lines()
      .filter(line => line.contains("ookalike") or line.contains("Others"))
      .join(" ")
    expect kin.contains("ancestor, {mistake.nearest.name},") and kin.contains(mistake.left_out[0])
    expect blame.contains("No lookalike") == mistake.lookalikes.is_empty()
    lookalike_counts.add(mistake.lookalikes.size)

    var underlined = List<Text>()
    for species in visitor.state.world.population.living {
      for kind in Trait.all {
        feature = species.looks.feature(kind)
        expect blame.contains(feature.phrase())
          == mistake.lookalikes.any(alike => alike.feature == feature)
        accusers = findings.false_families.filter(family => {
          family.mistake.lookalikes.any(
            alike => alike.feature == feature and alike.bearers.has(species.name)
          )
        })

        if accusers.size > 0 and not accusers.has(focused) { underlined.push(feature.word()) }
      }
    }

    runs = visitor.look().runs().flat_map(row => row.filter(run => run.style.underline))
    expect runs.map(run => run.text).sorted() == underlined.sorted()
  }

  // Each of the three ways of wording it was tried.
  expect lookalike_counts.has(0) and lookalike_counts.has(1) and lookalike_counts.has(2)
}

test "two long labels side by side are both whole in the smallest parade" {
  var visitor = Visitor(5, (80, 22))
  screen = visitor.press(" rn")
  expect screen.contains("Bombator ✗ spade ") and screen.contains(" Silphula ✗ spade")
}

test "a lookalike's third date is whole at 80 by 24, two hours into a run" {
  var visitor = Visitor(2)
  visitor.step_to(1424)
  screen = visitor.press(" r{right_arrow}")
  expect screen.contains("Lookalike: an azure shell") and screen.contains("1352, 1404 and 1417")
}

test "every key is named on the screen whenever it does something" {
  var visitor = Visitor(5, each((80, 24), (100, 24), (101, 24), (140, 50)))
  always_named = ["space ", "n next", "b back", "g go to", "1-6 hide", "↑↓ pick", "q quit"]
  for key in ["", " ", "r", down_arrow, "r", escape] {
    screen = visitor.press(key)
    expect always_named.all(hint => screen.contains(" {hint}")) and not screen.contains("…")
    expect screen.contains(if visitor.state.is_revealed { " r conceal" } else { " r reveal" })
    expect screen.contains(" ←→ false families") == visitor.state.is_revealed
    expect screen.contains(" esc drop") == (visitor.state.pick is not none)
  }

  expect visitor.press("g").contains("0-9 type  enter furthest  esc cancel")
  expect visitor.press("1").contains("backspace erase  enter go  esc cancel")
}

test "the notes use the table's spare rows to date both lookalikes" {
  var visitor = paused(5)
  screen = visitor.press("nnnnnnnr")
  expect screen.contains("generation 37 · 8 species") and screen.contains("False family 1 of 1")
  expect screen.contains("spade legs arose separately in generations 17 and 28")
  expect screen.contains("a crown of horns arose separately in generations 31 and 34")
}

test "at 80 by 24, no row is empty while a note is cut, and no note covers a species" {
  var visitor = paused(each(2, 5)), cut = 0, wrapped = 0
  _ = visitor.press("r")
  for _ in 0..60 {
    screen = visitor.press("n{right_arrow}")
    below = below_the_parade(screen)
    expect not below.contains("…") and bottom_line(screen).contains("q quit")
    expect drawn_families(screen).size == visitor.state.world.population.living.size - 1
    if below.contains(" more") or below.contains("that arose separately") {
      expect not below.lines().any(line => line.is_blank())
      cut += 1
    }

    if below.contains("\n     and ") { wrapped += 1 }
  }

  expect cut > 0 and wrapped > 0
}

test "any journey can be drawn on a screen of any size, and leaves the world as it would have been" (
  seed: Int,
  columns: u8,
  rows: u8,
  choices: [u8; 12],
) {
  keys = ["n", "b", "r", "3", "g", "g0\r", "g2\r", "g\r", "\r", escape, up_arrow, down_arrow]
  var visitor = Visitor(seed, (columns, rows / 4)), left_alone = World.founded(seed)
  for choice in choices { _ = visitor.press(keys[choice % keys.size]) }
  for _ in 0..visitor.state.world.generation { left_alone = left_alone.next() }
  expect visitor.state.world.population.living == left_alone.population.living
  expect visitor.state.world.chronicle == left_alone.chronicle
}
