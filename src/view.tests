// The screen as a whole. Each part's own tests are beside it in screen/.
import ./evolution { World }
import ./screen/reading { bottom_line, stage_lines, table_and_notes }
import ./visitor { Visitor, down_arrow, escape, left_arrow, paused, right_arrow, up_arrow }

// A plain model of the generation that some keys lead to, while the record still starts at 0.
data Journey { shown: Int = 30, furthest: Int = 30, typed: Text? = none }

fn Journey.press(edit self, key: Char) {
  match (@typed, key) {
    (none, 'n') => @shown += 1
    (none, 'b') if @shown > 0 => @shown -= 1
    (none, 'g') => @typed = ""
    (some(digits), '0'..='9') => @typed = "{digits}{key}"
    (some(_), '\x1b') => @typed = none
    (some(digits), '\r') => {
      wanted = if digits.is_empty() { some(@furthest) } else { digits.to_int() }
      if wanted is some(generation) and generation <= @furthest { @shown = generation }
      @typed = none
    }
    else => {}
  }

  @furthest = max(@furthest, @shown)
}

// What the keys do.

test "space freezes the screen, and n still steps a generation" {
  var visitor = Visitor(1)
  frozen = visitor.press(" ")
  expect frozen.contains("paused") and visitor.wait(70) == frozen
  expect visitor.press("n").contains("generation 31")
  expect not visitor.press(" ").contains("paused")
}

test "hiding, revealing, choosing and picking neither hurry evolution nor hold it up" {
  key = each(
    "1",
    "2",
    "3",
    "4",
    "5",
    "6",
    "r",
    left_arrow,
    right_arrow,
    up_arrow,
    down_arrow,
    escape,
  )
  var visitor = Visitor(4, (80, 17)), left_alone = App(4)
  _ = visitor.press("r")
  for _ in 0..=app.ticks_per_generation {
    _ = visitor.press(key)
    _ = visitor.wait(1)
    left_alone.tick()
    expect visitor.state.ticks == left_alone.ticks
    expect visitor.state.world.population.living == left_alone.world.population.living
  }

  expect visitor.state.world.generation == 31
}

test "any keys work on screens of any size, and lead to the world of the generation that's due" (
  seed: Int,
  steps: [(u8, u8, u8); 20],
) {
  arrows = [up_arrow, down_arrow, left_arrow, right_arrow]
  settings = [" ", "r", "1", "2", "3", "4", "5", "6"]
  travel = ["n", "n", "b", "g", "g0\r", "g2\r", "g\r", "\r", escape]
  keys = arrows[..] + settings + travel

  var visitor = Visitor(seed), journey = Journey {}
  for (choice, columns, rows) in steps {
    chosen = keys[choice % keys.size]
    visitor.session.resize((columns, rows / 4))
    _ = visitor.press(chosen)
    if not arrows.has(chosen) {
      for key in chosen.chars { journey.press(key) }
    }

    expect visitor.state.world.generation == journey.shown
  }

  var left_alone = World.founded(seed)
  for _ in 0..journey.shown { left_alone = left_alone.next() }
  expect visitor.state.world.population.living == left_alone.population.living
  expect visitor.state.world.chronicle == left_alone.chronicle
}

test "every key is named on the screen whenever it does something" {
  var visitor = Visitor(5, each((80, 24), (100, 24), (101, 24), (140, 50)))
  always_named = ["space ", "n next", "b back", "g go to", "1-6 hide", "↑↓ pick", "q quit"]
  for key in ["", " ", "r", down_arrow, "r", escape] {
    screen = visitor.press(key)
    expect always_named.all(hint => screen.contains(" {hint}")) and not screen.contains("…")
    expect screen.contains(if visitor.state.is_revealed { " r conceal" } else { " r reveal" })
    expect screen.contains(" ←→ false families") == visitor.state.is_revealed
    expect screen.contains(" esc drop") == (visitor.state.pick is not none)
  }

  expect visitor.press("g").contains("0-9 type  enter furthest  esc cancel")
  expect visitor.press("1").contains("backspace erase  enter go  esc cancel")
}

test "the line of keys has its longer words from 101 columns" {
  (columns, words) = each(
    (100, "1-6 hide  r reveal  ↑↓ pick"),
    (101, "1-6 hide a trait  r reveal the true ancestry  ↑↓ pick"),
  )

  var visitor = paused(5, (columns, 24))
  expect bottom_line(visitor.press("")).contains(words)
}

// How the rows are shared out.

test "the parade grows with the screen" {
  (size, rows) = each(
    ((80, 21), 0),
    ((80, 22), 5),
    ((80, 23), 6),
    ((80, 24), 7),
    ((80, 38), 7),
    ((96, 25), 7),
    ((96, 26), 8),
    ((120, 30), 10),
    ((200, 60), 16),
  )

  var visitor = paused(5, size)
  expect stage_lines(visitor.press("")).size == rows
}

test "the table's species are on every other row from 38 rows" {
  (rows, pitch) = each((37, 1), (38, 2))
  var visitor = paused(5, (80, rows))
  lines = table_and_notes(visitor.press(""))
  for at, name in visitor.state.proposal().leaves { expect lines[at * pitch].contains(name) }
}

test "a short screen gives up the notes before any species, or the keys" {
  var visitor = paused(5, (80, 17))
  screen = visitor.press("n".repeat(10) + "r")
  names = visitor.state.proposal().leaves
  lines = table_and_notes(screen)
  expect names.size == 10 and lines.size == 10 + 3
  for at, name in names { expect lines[at].cut_text("║").0.contains(name) }
  expect lines[10].contains("False family")
  expect lines[12].contains("an azure shell") and lines[12].ends_with("generations 38 and 39")

  visitor.session.resize((80, 14))
  shorter = visitor.press("")
  expect bottom_line(shorter) == bottom_line(screen) and bottom_line(shorter).contains("q quit")

  // The library ends the last row with an ellipsis, for the notes that had no room.
  table_only = table_and_notes(shorter)
  expect table_only.size == 10 and table_only[..9] == lines[..9]
  expect table_only[9] == lines[9].pad_end(79) + "…"
}
