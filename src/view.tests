import ./evolution { World }
import ./screen/reading {
  below_the_parade, bottom_line, cabinet_rows, drawn_families, drawn_true_families, engraving,
  last_stage_line, squeezed,
}
import ./visitor {
  Visitor, backspace, down_arrow, escape, fooled_twice, left_arrow, paused, right_arrow, up_arrow,
}

test "the screen shows every living species with its traits, and the keys" {
  var visitor = Visitor(1, each((80, 24), (140, 50)))
  screen = visitor.press("")
  for species in visitor.state.world.population.living {
    words = [species.name] + Trait.all.map(kind => species.looks.feature(kind).word())
    expect squeezed(screen).contains(words.join(" "))
  }

  expect screen.contains("generation 30") and screen.contains("q quit")
}

test "the classifier finishes its tree, and starts again in the next generation" {
  var visitor = Visitor(1)
  expect visitor.wait(4).contains("making join 2 of")
  expect visitor.wait(59).contains("proposes")
  screen = visitor.wait(1)
  expect screen.contains("generation 31") and screen.contains("making join 1 of")
}

test "space freezes the screen, and n still steps a generation" {
  var visitor = Visitor(1)
  frozen = visitor.press(" ")
  expect frozen.contains("paused") and visitor.wait(70) == frozen
  expect visitor.press("n").contains("generation 31")
  expect not visitor.press(" ").contains("paused")
}

test "a digit covers its trait's column, and uncovers it again" {
  var visitor = Visitor(1)
  before = visitor.press(" ")
  expect visitor.press("3").contains("░░░░░") and visitor.state.hidden == [:legs]
  expect visitor.press("3") == before
  expect visitor.press("123456").contains("blindfolded")
}

test "hiding, revealing, choosing and picking neither hurry evolution nor hold it up" {
  key = each(
    "1",
    "2",
    "3",
    "4",
    "5",
    "6",
    "r",
    left_arrow,
    right_arrow,
    up_arrow,
    down_arrow,
    escape,
  )
  var visitor = Visitor(4, (80, 17)), left_alone = App(4)
  _ = visitor.press("r")
  for _ in 0..=app.ticks_per_generation {
    _ = visitor.press(key)
    _ = visitor.wait(1)
    left_alone.tick()
    expect visitor.state.ticks == left_alone.ticks
    expect visitor.state.world.population.living == left_alone.world.population.living
  }

  expect visitor.state.world.generation == 31
}

test "the beetles march, and give way to the tree on a short screen" {
  var visitor = Visitor(1)
  before = engraving(visitor.wait(0))
  expect before.size > 100 and engraving(visitor.wait(2)) != before

  visitor.session.resize((80, 17))
  screen = visitor.wait(0)
  expect engraving(screen).is_empty()
  expect visitor.state.proposal().leaves.all(name => screen.contains(name))
}

test "no verdict shows until the truth is revealed" {
  var visitor = Visitor(3)
  before = visitor.press(" ")
  expect not before.contains("✓") and not before.contains("✗")

  screen = visitor.press("r")
  expect screen.contains("7 of 8 correct") and screen.count("✓") == 7
  expect screen.lines().any(line => line.contains("✗─") and line.contains("─ Lucax"))
  expect screen.contains("False family 1 of 1: Lucax and Ptinisca")
  expect screen.contains("also gave rise to Rutator") and screen.contains("No lookalike")
  expect visitor.press("r") == before
}

test "the arrows go round the false families, lighting up their members and lookalikes" {
  var visitor = fooled_twice()
  families = visitor.findings().false_families
  expect families.any(family => family.mistake.lookalikes.size > 0)
  for family in families + families {
    // The members are lit in both trees.
    var lit = family.members + family.members + ["paused"]
    for alike in family.mistake.lookalikes { lit.grow_by(alike.bearers.size, alike.feature.word()) }
    expect visitor.lit_words().sorted() == lit.sorted()
    if family.mistake.lookalikes.first() is some(chief) {
      expect visitor.press("").contains(chief.feature.phrase())
    }

    _ = visitor.press(right_arrow)
  }

  expect visitor.press(left_arrow).contains("False family {families.size} of")
}

// Returns each single word that's in reverse video.
fn Visitor.lit_words(edit self) -> List<Text> {
  lit = @look().runs().flat_map(row => row.filter(run => run.style.reverse))
  lit.map(run => "{run.text.trim()}").filter(text => not text.has(' '))
}

test "the true tree hangs beside the classifier's, with the real sisters together" {
  var visitor = Visitor(3)
  screen = visitor.press("r")
  expect screen.contains("True ancestry")

  // A row's words are a name, six traits and the name in the true tree.
  true_order = screen.lines()
    .filter(line => line.contains("─ "))
    .filter_map(line => line.words().filter(word => word[0].is_letter()).get(7))

  expect true_order.join(" ").ends_with("Ptinisca Lucax Rutator")
}

test "any keys work on a screen of any size" (seed: Int, columns: u8, rows: u8, choices: [u8; 8]) {
  keys = [" ", "n", "r", "1", "2", "3", "4", "5", "6", left_arrow, right_arrow]
  var visitor = Visitor(seed, (columns, rows / 4)), expected = App(seed)
  for choice in choices {
    key = keys[choice % keys.size]
    _ = visitor.press(key)
    if key == "n" { expected.step() }
  }

  expect visitor.state.world.population.living == expected.world.population.living
}

test "the first false family has a lookalike, and its members wear it in the parade" {
  var visitor = fooled_twice()
  visitor.session.resize((600, 24))
  chief = visitor.findings().false_families[0].mistake.lookalikes[0]
  screen = visitor.press("")
  expect chief.bearers.all(name => screen.contains("{name} ✗ {chief.feature.word()}"))
}

// Returns each feature with each generation in which it appeared, going by the chronicle alone.
fn appearances(seed: Int, generations: Int) -> List<(looks.Feature, Int)> {
  var world = World.founded(seed)
  var found = Trait.all.map(kind => (world.population.living[0].looks.feature(kind), 0))
  for generation in 1..=generations {
    world = world.next()
    match world.chronicle[world.chronicle.size - 1].event {
      :split(_, stayer, wanderer) =>
        found.extend([(stayer.novelty, generation), (wanderer.novelty, generation)])
      :changed(_, novelty, _) => found.push((novelty, generation))
      :died(_, _) => {}
    }
  }

  found
}

test "a lookalike is shown with the generations in which it really arose" {
  seed = each(4, 5)
  history = appearances(seed, 60)
  var visitor = Visitor(seed, (100, 21)), shown = 0
  _ = visitor.press(" r")
  for _ in 30..60 {
    screen = visitor.press("n")
    findings = visitor.findings()
    family = findings.focused() else continue
    for alike in family.mistake.lookalikes {
      start = "Lookalike: {alike.feature.phrase()} arose separately in generations "
      line = screen.lines().first_where(row => row.contains(start)) else panic("it has a line")
      dates = line.words().filter_map(word => word.trim_suffix(",").to_int())
      expect dates == alike.arose_in and Set.of(dates).size >= 2
      expect dates.all(date => history.has((alike.feature, date)))
      shown += 1
    }
  }

  expect shown > 10
}

test "a ghost stays a ghost when a new species is given its name" {
  var visitor = Visitor(1, (600, 24))
  visitor.step_to(203)
  expect visitor.press(" ").contains("203 Noctites dies out")
  screen = visitor.press("n")
  expect screen.contains("Noctites (") and screen.contains("Noctites †")
}

test "the screen shows the proposed tree, and revealing only puts each verdict on its own fork" {
  var visitor = Visitor(each(2, 4, 5), each((100, 38), (80, 24)))
  _ = visitor.press(" ")
  for key in "n1n1n2n3n2n4n5n6n3n".chars {
    concealed = drawn_families(visitor.press("{key}"))
    forks = visitor.state.proposal().forks
    expect concealed == Map.of(forks, fork => (fork.members(), '┤'))

    revealed = drawn_families(visitor.press("r"))
    expect revealed.size == forks.size
    for at, judged in visitor.findings().verdicts {
      expect revealed.get(forks[at].members()) == if judged is :correct(_) { '✓' } else { '✗' }
    }

    _ = visitor.press("r")
  }
}

test "the true tree's forks are just the living descendants of each ancestor" {
  var visitor = Visitor(each(2, 4), each((100, 38), (80, 24)))
  _ = visitor.press(" r")
  for key in "n1n2n3n4n5n6".chars {
    drawn = drawn_true_families(visitor.press("{key}"))
    living = visitor.state.world.population.living
    families = living.flat_map(species => copy species.lineage).map(elder => {
      living.filter(species => species.lineage.has(elder)).map(species => species.name).sorted()
    })

    expect Set.of(drawn.map(family => family.sorted())) == Set.of(families)
  }
}

test "each digit covers just its own column, and the parade still shows that trait" {
  at = each(0..6)
  var visitor = Visitor(1)
  before = visitor.press(" ")
  screen = visitor.press("{at + 1}")
  expect visitor.state.hidden == [Trait.all[at]] and engraving(screen) == engraving(before)
  for species in visitor.state.world.population.living {
    var words = Trait.all.map(kind => species.looks.feature(kind).word())
    words[at] = "░░░░░"
    expect squeezed(screen).contains("{species.name} {words.join(" ")}")
  }
}

test "the notes and the underlines tell of the lookalikes that were found, and no others" {
  var visitor = Visitor(4, (120, 17)), lookalike_counts = Set<Int>()
  _ = visitor.press(" r")
  for _ in 0..40 {
    screen = visitor.press("n")
    findings = visitor.findings()
    focused = findings.focused() else continue
    mistake = focused.mistake
    notes_shown = screen.cut_text("False family").1 else panic("a family is false")
    [_, kin, _, ..] = notes_shown.lines() else panic("the notes have three rows")
    blame = notes_shown.lines()
      .filter(line => line.contains("ookalike") or line.contains("Others"))
      .join(" ")
    expect kin.contains("ancestor, {mistake.nearest.name},") and kin.contains(mistake.left_out[0])
    expect blame.contains("No lookalike") == mistake.lookalikes.is_empty()
    lookalike_counts.add(mistake.lookalikes.size)

    var underlined = List<Text>()
    for species in visitor.state.world.population.living {
      for kind in Trait.all {
        feature = species.looks.feature(kind)
        expect blame.contains(feature.phrase())
          == mistake.lookalikes.any(alike => alike.feature == feature)
        accusers = findings.false_families.filter(family => {
          family.mistake.lookalikes.any(
            alike => alike.feature == feature and alike.bearers.has(species.name)
          )
        })

        if accusers.size > 0 and not accusers.has(focused) { underlined.push(feature.word()) }
      }
    }

    runs = visitor.look().runs().flat_map(row => row.filter(run => run.style.underline))
    expect runs.map(run => run.text).sorted() == underlined.sorted()
  }

  // Each of the three ways of wording it was tried.
  expect lookalike_counts.has(0) and lookalike_counts.has(1) and lookalike_counts.has(2)
}

test "two long labels side by side are both whole in the smallest parade" {
  var visitor = Visitor(5, (80, 22))
  screen = visitor.press(" rn")
  expect screen.contains("Bombator ✗ spade ") and screen.contains(" Silphula ✗ spade")
}

test "a lookalike's third date is whole at 80 by 24, two hours into a run" {
  var visitor = Visitor(2)
  visitor.step_to(1424)
  screen = visitor.press(" r{right_arrow}")
  expect screen.contains("Lookalike: an azure shell") and screen.contains("1352, 1404 and 1417")
}

test "a thread is level just where the two trees have the same name" {
  var visitor = Visitor(5, (100, 17)), level = 0, slanted = 0
  _ = visitor.press(" r")
  for _ in 0..10 {
    for line in visitor.press("n").lines().filter(row => row.contains("─ ")) {
      // A row's words are a name, six traits and the name in the true tree.
      [name, _, _, _, _, _, _, true_name] =
        line.words().filter(word => word[0].is_letter()) else continue
      is_level = engraving(line).count(glyph => Int(glyph) & Int('⠤') == Int('⠤')) == 8
      expect is_level == (name == true_name)
      if is_level { level += 1 } else { slanted += 1 }
    }
  }

  expect level > 0 and slanted > 0
}

test "b goes back to a generation as it was, and n goes on beyond the furthest" {
  var visitor = paused(5)
  screen = visitor.press("bbb")
  expect screen.contains("generation 27 of 30 · 7 species")
  expect drawn_families(screen).keys().max_by(family => family.size)?.sorted()
    == ["Elatella", "Gemmola", "Ptinola", "Silphola", "Umbrax", "Xylina", "Zabrisca"]
  expect squeezed(screen).contains("Silphola spike dots oar boxy plum short")
  expect screen.lines()
      .first_where(line => line.starts_with(" 2"))
      ?.starts_with(" 27 Chrysola dies")
    == true
  expect not screen.contains("Bombator") and not screen.contains("Mordomus")

  later = visitor.press("nnnn")
  expect later.contains("generation 31 · ")
  expect later.contains("31 Umbrax → Silphula") and later.contains("+ Aurides")
  var direct = paused(5)
  expect cabinet_rows(later) == cabinet_rows(direct.press("n"))
}

test "b pauses, clears the parade of ghosts and the unborn, and keeps my settings" {
  var visitor = Visitor(5, (600, 24))
  expect last_stage_line(visitor.press("nnnnnnn3r")).contains("†")
  screen = visitor.press("b")
  expect screen.contains("paused") and screen.contains("True ancestry")
  expect visitor.state.hidden == [:legs]
  labels = last_stage_line(screen)
  marching = labels.words().filter(word => word[0] is 'A'..='Z').map(word => "{word}")
  expect not labels.contains("†")
  expect Set.of(marching[..marching.size - 1]) == Set.of(visitor.state.proposal().leaves)
}

test "generation 0 has the founder and no families, and b stays there and says why" {
  var visitor = paused(5)
  concealed = visitor.press("b".repeat(30))
  expect concealed.contains("generation 0 of 30 · 1 species")
  expect concealed.contains("no families yet")
  expect concealed.contains(World.founded(5).population.living[0].name)

  revealed = visitor.press("r")
  expect revealed.contains("no families yet") and not revealed.contains("✓")
  refused = visitor.press("b")
  expect refused.contains("generation 0 of 30") and refused.contains("The record starts here")

  screen = visitor.press("n")
  expect screen.contains("2 species") and screen.contains("1 of 1 correct")
  expect not screen.contains("The record starts")
  expect visitor.press("r").contains("proposes 1 family")
}

test "in the past, the trees and the notes are those that were shown at the time" {
  var visitor = paused(each(2, 5)), seen = List<Text>()
  _ = visitor.press("r2")
  for _ in 0..20 { seen.push(below_the_parade(visitor.press("n"))) }
  _ = visitor.press("n")
  for screen in seen.reversed() { expect below_the_parade(visitor.press("b")) == screen }
}

test "g pauses and asks, and then only digits, Backspace, Enter and Esc act" {
  var visitor = Visitor(5)
  asked = visitor.press("g")
  expect asked.contains("paused") and asked.contains("(0 to 30)")
  expect visitor.press("12{backspace}7").contains("? 17 ")
  before = visitor.press("")
  expect visitor.press("nq rbg-{left_arrow}{up_arrow}{down_arrow}\x1a") == before

  screen = visitor.press("\r")
  expect screen.contains("generation 17 of 30") and not visitor.session.has_quit()
  expect visitor.state.hidden.is_empty()
  expect visitor.press("g3{escape}") == screen
  expect visitor.press("g123\x08\r").contains("generation 12 of 30")
  expect visitor.press("g{backspace}\r").contains("generation 30 · ")
  expect visitor.press("g{"0".repeat(30)}27\r").contains("generation 27 of 30")
}

test "g refuses what's outside the record, and marching goes on from its start" {
  var visitor = paused(5)
  visitor.step_to(1100)
  at_rest = visitor.press("")
  before = at_rest.cut_text(bottom_line(at_rest)).0
  expect visitor.press("g").contains("(100 to 1100)")
  _ = visitor.press(escape)
  for number in ["99", "1101", "9".repeat(30), "9".repeat(200)] {
    question = bottom_line(visitor.press("g{number}"))
    expect question.contains("{number.last_bytes(8)} ") and question.contains("esc cancel")
    screen = visitor.press("\r")
    expect screen.starts_with(before) and screen.contains("outside the record")
    expect visitor.state.typed is none
  }

  expect visitor.go_to(100).contains("generation 100 of 1100")
  screen = visitor.press("b")
  expect screen.contains("generation 100 of 1100") and screen.contains("The record starts here")
  _ = visitor.press(" ")
  expect visitor.wait(app.ticks_per_generation - 1).contains("generation 100 of 1100")
  expect visitor.wait(1).contains("generation 101 of 1100")
}

test "a generation that's travelled to has its full time, and staying put changes nothing" {
  var visitor = Visitor(5)
  _ = visitor.wait(10)
  before = visitor.press(" ")
  expect visitor.go_to(30) == before and visitor.state.ticks == 10
  _ = visitor.go_to(12)
  expect visitor.state.ticks == 0
}

test "every key is named on the screen whenever it does something" {
  var visitor = Visitor(5, each((80, 24), (100, 24), (101, 24), (140, 50)))
  always_named = ["space ", "n next", "b back", "g go to", "1-6 hide", "↑↓ pick", "q quit"]
  for key in ["", " ", "r", down_arrow, "r", escape] {
    screen = visitor.press(key)
    expect always_named.all(hint => screen.contains(" {hint}")) and not screen.contains("…")
    expect screen.contains(if visitor.state.is_revealed { " r conceal" } else { " r reveal" })
    expect screen.contains(" ←→ false families") == visitor.state.is_revealed
    expect screen.contains(" esc drop") == (visitor.state.pick is not none)
  }

  expect visitor.press("g").contains("0-9 type  enter furthest  esc cancel")
  expect visitor.press("1").contains("backspace erase  enter go  esc cancel")
}

test "the notes use the table's spare rows to date both lookalikes" {
  var visitor = paused(5)
  screen = visitor.press("nnnnnnnr")
  expect screen.contains("generation 37 · 8 species") and screen.contains("False family 1 of 1")
  expect screen.contains("spade legs arose separately in generations 17 and 28")
  expect screen.contains("a crown of horns arose separately in generations 31 and 34")
}

test "at 80 by 24, no row is empty while a note is cut, and no note covers a species" {
  var visitor = paused(each(2, 5)), cut = 0, wrapped = 0
  _ = visitor.press("r")
  for _ in 0..60 {
    screen = visitor.press("n{right_arrow}")
    below = below_the_parade(screen)
    expect not below.contains("…") and bottom_line(screen).contains("q quit")
    expect drawn_families(screen).size == visitor.state.world.population.living.size - 1
    if below.contains(" more") or below.contains("that arose separately") {
      expect not below.lines().any(line => line.is_blank())
      cut += 1
    }

    if below.contains("\n     and ") { wrapped += 1 }
  }

  expect cut > 0 and wrapped > 0
}

test "where there's no room for threads, a rule parts the traits from the true tree's names" {
  var visitor = Visitor(5, each((80, 24), (95, 40)))
  expect not visitor.press(" ").contains("║")
  screen = visitor.press("r")
  for species in visitor.state.world.population.living {
    traits = Trait.all.map(kind => species.looks.feature(kind).word()).join(" ")
    expect squeezed(screen).contains("{species.name} {traits} ║ ")
    expect screen.contains("  ║ {species.name} ")
  }
}

test "any journey can be drawn on a screen of any size, and leaves the world as it would have been" (
  seed: Int,
  columns: u8,
  rows: u8,
  choices: [u8; 12],
) {
  keys = ["n", "b", "r", "3", "g", "g0\r", "g2\r", "g\r", "\r", escape, up_arrow, down_arrow]
  var visitor = Visitor(seed, (columns, rows / 4)), left_alone = World.founded(seed)
  for choice in choices { _ = visitor.press(keys[choice % keys.size]) }
  for _ in 0..visitor.state.world.generation { left_alone = left_alone.next() }
  expect visitor.state.world.population.living == left_alone.population.living
  expect visitor.state.world.chronicle == left_alone.chronicle
}

// What a terminal that marks pastes sends for one.
fn pasted(text: Str) -> Text { "\x1b[200~{text}\x1b[201~" }

test "a pasted number counts as typed, and its line end isn't Enter" {
  var visitor = paused(5)
  _ = visitor.go_to(5)
  asked = visitor.press("g" + pasted("12" + each("\n", "\r", "\r\n")))
  expect asked.contains("? 12 ") and asked.contains("generation 5 of 30")
  expect visitor.press("\r").contains("generation 12 of 30 · 10 species")
  expect visitor.press("g2{pasted("71")}{backspace}\r").contains("generation 27 of 30")
}

test "a paste's letters are never keys, and its digits act only while g asks" {
  var visitor = paused(5)
  before = visitor.press("")
  expect visitor.press(pasted("n2q")) == before and not visitor.session.has_quit()
  expect visitor.press("g" + pasted("n1 q7r")).contains("? 17 ")
  expect visitor.press("\r").contains("generation 17 of 30") and not visitor.state.is_revealed

  refused = visitor.press("g{pasted("9".repeat(20_000))}\r")
  expect refused.contains("outside the record") and refused.contains("generation 17 of 30")
  expect visitor.press(pasted("1")) == refused
}

test "whenever it comes, any paste does just what typing its digits into a question would" (
  choices: [u8; 5],
  asks: Bool,
  pieces: List<u8>,
  other: Char,
) {
  keys = [" ", "n", "r", "3", "g", "g7", "g99\r", "\r", escape, down_arrow]
  scraps = "0129ngq -٣２\r\n\x03\x1a{backspace}{escape}[{other}".char_list()
  text = pieces.map(piece => "{scraps[piece % scraps.size]}").join("")
  before = choices.map(choice => copy keys[choice % keys.size]).join("")
    + if asks { "g" } else { "" }

  var paster = Visitor(5), typist = Visitor(5)
  _ = (paster.press(before), typist.press(before))
  digits = text.char_list().filter(glyph => glyph is '0'..='9').map(digit => "{digit}").join("")
  typed = if typist.state.typed is none { "" } else { digits }
  expect paster.press(pasted(text)) == typist.press(typed)
  expect paster.state.typed == typist.state.typed and not paster.session.has_quit()

  // Nothing has changed out of sight either.
  expect paster.press("\rn") == typist.press("\rn")
}
