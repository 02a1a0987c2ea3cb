import extra/tui { Run }
import /src/visitor { Visitor, fooled_twice, left_arrow, paused, right_arrow }
import ./reading {
  cabinet_top, drawn_families, drawn_true_families, engraving, squeezed, table_and_notes,
}

// Returns each single word that's in reverse video.
fn Visitor.lit_words(edit self) -> List<Text> {
  lit = @look().runs().flat_map(row => row.filter(run => run.style.reverse))
  lit.map(run => "{run.text.trim()}").filter(text => not text.has(' '))
}

// Returns the row in which the classifier's tree has this species.
fn Visitor.table_row(edit self, name: Str) -> List<Run> {
  screen = @look()
  place = @state.proposal().leaves.find_where(leaf => leaf == name) else panic("it's alive")
  screen.runs()[cabinet_top(screen.text()) + heading_rows + place]
}

// Returns whether a thread runs straight across this line's gutter.
fn is_level(line: Str) -> Bool {
  engraving(line).count(glyph => Int(glyph) & Int('⠤') == Int('⠤')) == 8
}

// The table, and the classifier at work.

test "the screen shows every living species with its traits, and the keys" {
  var visitor = Visitor(1, each((80, 24), (140, 50)))
  screen = visitor.press("")
  for species in visitor.state.world.population.living {
    words = [species.name] + Trait.all.map(kind => species.looks.feature(kind).word())
    expect squeezed(screen).contains(words.join(" "))
  }

  expect screen.contains("generation 30") and screen.contains("q quit")
}

test "the traits' columns are wider from 120 columns" {
  (columns, width) = each((119, 6), (120, 8))
  var visitor = paused(5, (columns, 24))
  expect visitor.press("").contains("horns".pad_end(width) + "spots")
}

test "the classifier finishes its tree, and starts again in the next generation" {
  var visitor = Visitor(1)
  expect visitor.wait(4).contains("making join 2 of")
  expect visitor.wait(59).contains("proposes")
  screen = visitor.wait(1)
  expect screen.contains("generation 31") and screen.contains("making join 1 of")
}

test "a digit covers its trait's column, and uncovers it again" {
  var visitor = Visitor(1)
  before = visitor.press(" ")
  expect visitor.press("3").contains("░░░░░") and visitor.state.hidden == [:legs]
  expect visitor.press("3") == before
  expect visitor.press("123456").contains("blindfolded")
}

test "each digit covers just its own column, and the parade still shows that trait" {
  at = each(0..6)
  var visitor = Visitor(1)
  before = visitor.press(" ")
  screen = visitor.press("{at + 1}")
  expect visitor.state.hidden == [Trait.all[at]] and engraving(screen) == engraving(before)
  for species in visitor.state.world.population.living {
    var words = Trait.all.map(kind => species.looks.feature(kind).word())
    words[at] = "░░░░░"
    expect squeezed(screen).contains("{species.name} {words.join(" ")}")
  }
}

// The verdicts.

test "no verdict shows until the truth is revealed" {
  var visitor = Visitor(3)
  before = visitor.press(" ")
  expect not before.contains("✓") and not before.contains("✗")

  screen = visitor.press("r")
  expect screen.contains("7 of 8 correct") and screen.count("✓") == 7
  expect screen.lines().any(line => line.contains("✗─") and line.contains("─ Lucax"))
  expect screen.contains("False family 1 of 1: Lucax and Ptinisca")
  expect screen.contains("also gave rise to Rutator") and screen.contains("No lookalike")
  expect visitor.press("r") == before
}

test "the screen shows the proposed tree, and revealing only puts each verdict on its own fork" {
  var visitor = Visitor(each(2, 4, 5), each((100, 38), (80, 24)))
  _ = visitor.press(" ")
  for key in "n1n1n2n3n2n4n5n6n3n".chars {
    concealed = drawn_families(visitor.press("{key}"))
    forks = visitor.state.proposal().forks
    expect concealed == Map.of(forks, fork => (fork.members(), '┤'))

    revealed = drawn_families(visitor.press("r"))
    expect revealed.size == forks.size
    for at, judged in visitor.findings().verdicts {
      expect revealed.get(forks[at].members()) == if judged is :correct(_) { '✓' } else { '✗' }
    }

    _ = visitor.press("r")
  }
}

test "the arrows go round the false families, lighting up their members and lookalikes" {
  var visitor = fooled_twice()
  families = visitor.findings().false_families
  expect families.any(family => family.mistake.lookalikes.size > 0)
  for family in families + families {
    // The members are lit in both trees.
    var lit = family.members + family.members + ["paused"]
    for alike in family.mistake.lookalikes { lit.grow_by(alike.bearers.size, alike.feature.word()) }
    expect visitor.lit_words().sorted() == lit.sorted()
    if family.mistake.lookalikes.first() is some(chief) {
      expect visitor.press("").contains(chief.feature.phrase())
    }

    _ = visitor.press(right_arrow)
  }

  expect visitor.press(left_arrow).contains("False family {families.size} of")
}

// The true tree.

test "the true tree hangs beside the classifier's, with the real sisters together" {
  var visitor = Visitor(3)
  screen = visitor.press("r")
  expect screen.contains("True ancestry")

  // A row's words are a name, six traits and the name in the true tree.
  true_order = screen.lines()
    .filter(line => line.contains("─ "))
    .filter_map(line => line.words().filter(word => word[0].is_letter()).get(7))

  expect true_order.join(" ").ends_with("Ptinisca Lucax Rutator")
}

test "the true tree's forks are just the living descendants of each ancestor" {
  var visitor = Visitor(each(2, 4), each((100, 38), (80, 24)))
  _ = visitor.press(" r")
  for key in "n1n2n3n4n5n6".chars {
    drawn = drawn_true_families(visitor.press("{key}"))
    living = visitor.state.world.population.living
    families = living.flat_map(species => copy species.lineage).map(elder => {
      living.filter(species => species.lineage.has(elder)).map(species => species.name).sorted()
    })

    expect Set.of(drawn.map(family => family.sorted())) == Set.of(families)
  }
}

test "a thread is level just where the two trees have the same name" {
  var visitor = Visitor(5, (100, 17)), level = 0, slanted = 0
  _ = visitor.press(" r")
  for _ in 0..10 {
    for line in visitor.press("n").lines().filter(row => row.contains("─ ")) {
      // A row's words are a name, six traits and the name in the true tree.
      [name, _, _, _, _, _, _, true_name] =
        line.words().filter(word => word[0].is_letter()) else continue
      expect is_level(line) == (name == true_name)
      if is_level(line) { level += 1 } else { slanted += 1 }
    }
  }

  expect level > 0 and slanted > 0
}

test "where there's no room for threads, a rule parts the traits from the true tree's names" {
  var visitor = Visitor(5, each((80, 24), (95, 40)))
  expect not visitor.press(" ").contains("║")
  screen = visitor.press("r")
  for species in visitor.state.world.population.living {
    traits = Trait.all.map(kind => species.looks.feature(kind).word()).join(" ")
    expect squeezed(screen).contains("{species.name} {traits} ║ ")
    expect screen.contains("  ║ {species.name} ")
  }
}

test "a level thread is faint, and one that slants has its beetle's color, from 96 columns" {
  var visitor = paused(5, (96, 24))
  visitor.support = :ansi16
  _ = visitor.press("n".repeat(12) + "r")
  threads = [
    ("Aurella", Style { dim: true }),
    ("Umbrurus", Style { dim: true }),
    ("Silphula", Style { dim: true }),
    ("Bombator", Style { color: :blue }),
    ("Scarola", Style { color: :blue }),
    ("Iridites", Style { color: :magenta }),
    ("Carabaria", Style { color: :red }),
    ("Dynyx", Style { color: :red }),
  ]

  for (name, style) in threads {
    row = visitor.table_row(name)
    expect row.first_where(run => not engraving(run.text).is_empty())?.style == style
    expect is_level(row.map(run => run.text).join("")) == style.dim
  }

  visitor.session.resize((95, 24))
  lines = table_and_notes(visitor.press(""))
  expect engraving(lines.join("")).is_empty() and lines[..8].all(line => line.contains("║"))
}
