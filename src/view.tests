import ./evolution { World }
import ./visitor { Visitor, backspace, down_arrow, escape, left_arrow, right_arrow, up_arrow }

test "space freezes the screen, and n still steps a generation" {
  var visitor = Visitor(1)
  frozen = visitor.press(" ")
  expect frozen.contains("paused") and visitor.wait(70) == frozen
  expect visitor.press("n").contains("generation 31")
  expect not visitor.press(" ").contains("paused")
}

test "hiding, revealing, choosing and picking neither hurry evolution nor hold it up" {
  key = each(
    "1",
    "2",
    "3",
    "4",
    "5",
    "6",
    "r",
    left_arrow,
    right_arrow,
    up_arrow,
    down_arrow,
    escape,
  )
  var visitor = Visitor(4, (80, 17)), left_alone = App(4)
  _ = visitor.press("r")
  for _ in 0..=app.ticks_per_generation {
    _ = visitor.press(key)
    _ = visitor.wait(1)
    left_alone.tick()
    expect visitor.state.ticks == left_alone.ticks
    expect visitor.state.world.population.living == left_alone.world.population.living
  }

  expect visitor.state.world.generation == 31
}

test "any keys work on a screen of any size" (seed: Int, columns: u8, rows: u8, choices: [u8; 8]) {
  keys = [" ", "n", "r", "1", "2", "3", "4", "5", "6", left_arrow, right_arrow]
  var visitor = Visitor(seed, (columns, rows / 4)), expected = App(seed)
  for choice in choices {
    key = keys[choice % keys.size]
    _ = visitor.press(key)
    if key == "n" { expected.step() }
  }

  expect visitor.state.world.population.living == expected.world.population.living
}

test "every key is named on the screen whenever it does something" {
  var visitor = Visitor(5, each((80, 24), (100, 24), (101, 24), (140, 50)))
  always_named = ["space ", "n next", "b back", "g go to", "1-6 hide", "↑↓ pick", "q quit"]
  for key in ["", " ", "r", down_arrow, "r", escape] {
    screen = visitor.press(key)
    expect always_named.all(hint => screen.contains(" {hint}")) and not screen.contains("…")
    expect screen.contains(if visitor.state.is_revealed { " r conceal" } else { " r reveal" })
    expect screen.contains(" ←→ false families") == visitor.state.is_revealed
    expect screen.contains(" esc drop") == (visitor.state.pick is not none)
  }

  expect visitor.press("g").contains("0-9 type  enter furthest  esc cancel")
  expect visitor.press("1").contains("backspace erase  enter go  esc cancel")
}

test "any journey can be drawn on a screen of any size, and leaves the world as it would have been" (
  seed: Int,
  columns: u8,
  rows: u8,
  choices: [u8; 12],
) {
  keys = ["n", "b", "r", "3", "g", "g0\r", "g2\r", "g\r", "\r", escape, up_arrow, down_arrow]
  var visitor = Visitor(seed, (columns, rows / 4)), left_alone = World.founded(seed)
  for choice in choices { _ = visitor.press(keys[choice % keys.size]) }
  for _ in 0..visitor.state.world.generation { left_alone = left_alone.next() }
  expect visitor.state.world.population.living == left_alone.population.living
  expect visitor.state.world.chronicle == left_alone.chronicle
}
