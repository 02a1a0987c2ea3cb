// Someone sitting at the toy, with no real terminal.
type Visitor { state: App, session: ui.Session }

fn Visitor.new(seed: Int, size: (Int, Int) = (80, 24)) -> Visitor {
  Visitor { state: App(seed), session: ui.Session.new(size) }
}

fn Visitor.look(edit self) -> tui.Frame {
  @session.render((edit provider) => with ui.View = edit provider { show(edit @state) })
}

fn Visitor.press(edit self, keys: Str) -> Text {
  @session.send_keys(keys)
  @look().text()
}

fn Visitor.wait(edit self, ticks: Int) -> Text {
  for _ in 0..ticks {
    _ = @look()
    @session.advance(tick_time)
  }

  @look().text()
}

test "the screen shows every living species with its traits, and the keys" {
  var visitor = Visitor(1, each((80, 24), (140, 50)))
  screen = visitor.press("")
  for species in visitor.state.world.population.living {
    words = [species.name] + Trait.all.map(kind => species.looks.feature(kind).word())
    expect screen.words().list().join(" ").contains(words.join(" "))
  }

  expect screen.contains("generation 30") and screen.contains("q quit")
}

test "the classifier finishes its tree, and starts again in the next generation" {
  var visitor = Visitor(1)
  expect visitor.wait(4).contains("making join 2 of")
  expect visitor.wait(59).contains("proposes")
  screen = visitor.wait(1)
  expect screen.contains("generation 31") and screen.contains("making join 1 of")
}

test "space freezes the screen, and n still steps a generation" {
  var visitor = Visitor(1)
  frozen = visitor.press(" ")
  expect frozen.contains("paused") and visitor.wait(70) == frozen
  expect visitor.press("n").contains("generation 31")
  expect not visitor.press(" ").contains("paused")
}

test "a digit covers its trait's column, and uncovers it again" {
  var visitor = Visitor(1)
  before = visitor.press(" ")
  expect visitor.press("3").contains("░░░░░") and visitor.state.hidden == [:legs]
  expect visitor.press("3") == before
  expect visitor.press("123456").contains("blindfolded")
}

fn engraving(screen: Str) -> List<Char> { screen.char_list().filter(glyph => glyph is '⠁'..='⣿') }

test "the beetles march, and give way to the tree on a short screen" {
  var visitor = Visitor(1)
  before = engraving(visitor.wait(0))
  expect before.size > 100 and engraving(visitor.wait(2)) != before

  visitor.session.resize((80, 17))
  screen = visitor.wait(0)
  expect engraving(screen).is_empty()
  expect visitor.state.proposal().leaves.all(name => screen.contains(name))
}
