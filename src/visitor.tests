// Someone sitting at the toy, with no real terminal, for the tests that press keys.
import colors { ColorSupport }
import extra/term_ui as ui
import extra/tui { Frame }
import ./app { App }
import ./evolution { max_species }
import ./report { Report }
import ./screen/reading { marked }
import ./view

pub const up_arrow = "\x1b[A"
pub const down_arrow = "\x1b[B"
pub const right_arrow = "\x1b[C"
pub const left_arrow = "\x1b[D"
pub const escape = "\x1b"
pub const backspace = "\x7f"

pub data Visitor { state: App, session: ui.Session, support: ColorSupport = :ansi256 }

// The parade is marching, in generation 30.
pub fn Visitor.new(seed: Int, size: (Int, Int) = (80, 24)) -> Visitor {
  Visitor { state: App(seed), session: ui.Session.new(size) }
}

// Returns a visitor who has paused the parade in generation 30.
pub fn paused(seed: Int, size: (Int, Int) = (80, 24)) -> Visitor {
  var visitor = Visitor(seed, size)
  _ = visitor.press(" ")
  visitor
}

// Pauses, reveals the truth and steps on until at least two families are false.
pub fn fooled_twice() -> Visitor {
  var visitor = paused(4)
  _ = visitor.press("r")
  while visitor.findings().false_families.size < 2 { _ = visitor.press("n") }
  visitor
}

// Picks Elatella in generation 32, and steps on to its death.
pub fn mourning_elatella() -> Visitor {
  var visitor = paused(5)
  expect marked(visitor.press("nn" + down_arrow.repeat(5))) == "Elatella"
  _ = visitor.press("nnnnn")
  visitor
}

pub fn Visitor.look(edit self) -> Frame {
  @session.render((edit provider) => with ui.View = edit provider {
    view.show(edit @state, @support)
  })
}

pub fn Visitor.press(edit self, keys: Str) -> Text {
  @session.send_keys(keys, uses_alt: false)
  @look().text()
}

pub fn Visitor.wait(edit self, ticks: Int) -> Text {
  for _ in 0..ticks {
    _ = @look()
    @session.advance(view.tick_time)
  }

  @look().text()
}

// Does what pressing n would until this generation, without the cost of drawing those on the way.
pub fn Visitor.step_to(edit self, generation: Int) {
  while @state.world.generation < generation { @state.step() }
}

pub fn Visitor.go_to(edit self, generation: Int) -> Text { @press("g{generation}\r") }

pub fn Visitor.pick(edit self, name: Str) -> Text {
  for _ in 0..max_species {
    screen = @press(down_arrow)
    if marked(screen) == name { return screen }
  }

  panic("{name} isn't in the table")
}

pub fn Visitor.findings(self) -> Report { @state.findings() else panic("the truth is revealed") }
