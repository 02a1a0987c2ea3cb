// Most of these run the real main, so they see the colors that a terminal is really sent.
import codec
import colors
import sha256
import extra/tui { Frame, Run }
import /src/main { any_visit, screen_after }
import /src/visitor { down_arrow, paused }
import ./reading { cabinet_top, engraving, stage_runs }

with main

const sixteen_colors = ("TERM", "xterm")
const many_colors = ("TERM", "xterm-256color")

// The last test says what these stand for, and when to change them.
const digest_with_colors = "ea8b603394aa3655"
const digest_without_colors = "0d0139f3d81cd73e"

// How bright one of a terminal's 216 mixed colors is, from 0 for black to 1 for white.
fn luminance(style: Style) -> F64 {
  :numbered(number) = style.color else panic("a named color is whatever the terminal makes it")
  levels =
    [0.0, 95.0, 135.0, 175.0, 215.0, 255.0].map(level => colors.srgb_to_linear(level / 255.0))
  mix = Int(number) - 16
  0.2126 * levels[mix / 36] + 0.7152 * levels[mix / 6 % 6] + 0.0722 * levels[mix % 6]
}

table hue(color: Color) -> Color {
  :numbered(9)  => :red
  :numbered(10) => :green
  :numbered(11) => :yellow
  :numbered(12) => :blue
  :numbered(13) => :magenta
  :numbered(14) => :cyan
  else          => color
}

// Returns the runs that have this color, or its bright form.
fn painted(screen: Frame, color: Color) -> List<Run> {
  screen.runs().flat_map(row => row.filter(run => hue(run.style.color) == color))
}

fn colors_of(screen: Frame, text: Str) -> Set<Color> {
  Set.of(screen.runs().flat_map(row => {
    row.filter(run => run.text.contains(text)).map(run => run.style.color)
  }))
}

data Cell { column: Int, row: Int, glyph: Char, style: Style }

// Returns the cells that aren't blank.
fn cells(screen: Frame) -> List<Cell> {
  var found = List<Cell>()
  for row, runs in screen.runs() {
    var column = 0
    for run in runs {
      for glyph in run.text.chars {
        if glyph != ' ' { found.push(Cell { column, row, glyph, style: run.style }) }
        column += 1
      }
    }
  }

  found
}

// A cell's color among 256 tells what it stands for, and so which of 16 it has to have. What isn't
// listed may have any but a verdict's.
table due_color(among_256: Color) -> Color? {
  :red or :numbered(168)  => Color.red           // a false family, or ruby
  :green or :numbered(36) => Color.green         // a true family, or jade
  :numbered(172)          => Color.yellow        // amber
  :numbered(33)           => Color.blue          // azure
  :numbered(135)          => Color.magenta       // plum
  :numbered(163)          => Color.numbered(13)  // a lookalike
  else                    => none
}

test "lookalikes have the contrast that WCAG asks of text, on white and on black" {
  light = luminance(Colors { support: :ansi256 }.style(each(Role.lookalike, :accused_lookalike)))
  expect 1.05 / (light + 0.05) >= 4.5 and (light + 0.05) / 0.05 >= 4.5
}

test "a hidden trait's heading is struck, and an accused name and the cursor are reversed" {
  var visitor = paused(5)
  _ = visitor.press("nnr2")
  screen = visitor.look()
  runs = screen.runs()[cabinet_top(screen.text())..].flat_map(row => copy row)
  expect runs.has(Run { text: "spots", style: Style { dim: true, strike: true } })
  expect runs.has(Run { text: "horns", style: Style { color: :numbered(137), bold: true } })
  expect runs.filter(run => run.text == "Aurides").map(run => run.style)
    == List.filled(2, Style { color: :red, bold: true, reverse: true })

  _ = visitor.press("g")
  question = visitor.look().runs().last() else panic("it has rows")
  expect question.filter(run => run.style.reverse)
    == [Run { text: " ", style: Style { reverse: true } }]
}

test "on any terminal, only a judged tree's branches have a verdict's color, and no heading does" (
  seed: Int,
  extra_columns: u8,
  extra_rows: u8,
  choices: [u8; 6],
) {
  run_as_written()
  keys = any_visit(extra_columns, extra_rows, choices)
  for setting in [sixteen_colors, many_colors] {
    screen = screen_after(keys, setting, seed)
    lines = screen.text().lines().map(line => "{line}")
    top = cabinet_top(screen.text())
    traits_column = lines[top + 1].cut_text("horns").0.char_count()
    is_judged = lines[top].contains("True ancestry")
    for cell in cells(screen).filter(cell => hue(cell.style.color) is :red | :green) {
      expect not [0, top, top + 1, screen.rows - 1].has(cell.row)
      if cell.glyph is '─'..='╿' | '●' { expect is_judged and cell.column < traits_column }
    }
  }
}

test "with 16 colors, only ruby beetles are red until the reveal, and then only verdicts join them" {
  run_as_written()
  setting = ("TERM", each("xterm", "screen", "linux"))
  concealed = screen_after(" nn", setting)
  red = painted(concealed, :red)
  expect Set.of(red.filter(run => engraving(run.text).is_empty()).map(run => run.text))
    == Set.of(["Gemmola", "Xylina"])
  expect red.any(run => not engraving(run.text).is_empty())
    and painted(concealed, :green).is_empty()

  revealed = screen_after(" nnr", setting)
  expect revealed.text().contains("4 of 6 correct")
  expect painted(revealed, :green).sum(run => run.text.count("✓")) == 4
  expect painted(revealed, :red).count(run => run.text.starts_with("✗") or run.text.contains("─✗"))
    == 2 + 1  // The notes have one too.
  for text in ["╮", "╯", "├", "║", "CABINET", "The classifier", "True ancestry", "horns", "space"] {
    expect colors_of(revealed, text) == Set.of([Color.usual])
  }
}

test "with 16 colors, each shell has the color of its name" {
  run_as_written()
  screen = screen_after("g12\r", sixteen_colors)
  expect painted(screen, :green).any(run => run.text == "Bombites")
  expect painted(screen, :red).any(run => run.text == "Dorcina")
  expect painted(screen, :yellow).any(run => run.text == "Acrola")
  expect painted(screen, :magenta).any(run => run.text == "Silphola")

  later = screen_after("g12\r{"n".repeat(26)}", sixteen_colors)
  expect later.text().contains("generation 38 ")
  expect painted(later, :blue).any(run => run.text == "Scarola")
}

test "with 16 colors, an amber card's name and a newborn's label aren't brightened by bold" {
  run_as_written()
  card = screen_after(" nn{down_arrow.repeat(5)}", sixteen_colors)
  expect stage_runs(card)[0].has(Run { text: "Elatella", style: Style { color: :yellow } })
  parade = screen_after(" nn", sixteen_colors)
  labels = stage_runs(parade).last() else panic("it's shown")
  expect labels.has(Run { text: " new!", style: Style { color: :cyan } })
}

test "with 16 colors, every cell keeps its meaning, and none is bright yellow or bright cyan" (
  seed: Int,
  extra_columns: u8,
  extra_rows: u8,
  choices: [u8; 6],
) {
  run_as_written()
  keys = any_visit(extra_columns, extra_rows, choices)
  rich = cells(screen_after(keys, many_colors, seed))
  poor = cells(screen_after(keys, sixteen_colors, seed))
  expect poor.size == rich.size
  for at, cell in poor {
    (color, model) = (cell.style.color, rich[at])
    match due_color(model.style.color) {
      some(due) => expect color == due
      none => expect hue(color) is not :red | :green
    }

    // Many such terminals show bold as the bright form of its color.
    is_brightenable = hue(color) is :yellow | :cyan
    if is_brightenable { expect color == hue(color) }
    bold = model.style.bold and not is_brightenable
    expect cell == Cell { ..model, style: Style { ..model.style, color, bold } }
  }
}

// This catches any change to a cell or a style of four screens, but can't say which. If it fails,
// build the last commit too, run both programs with --seed 5 at 80 by 24, and compare them after
// each list of keys below. If you didn't mean all that differs, mend the code. If you did, put the
// digest that the failure prints in its constant, and say in the commit what now looks different.
test "with more colors or with none, four screens are as they always were" {
  run_as_written()
  (setting, digest) = each(
    (many_colors, digest_with_colors),
    (("COLORTERM", "truecolor"), digest_with_colors),
    (("NO_COLOR", "1"), digest_without_colors),
  )

  screens = [" nn", " nnr", "g12\r", "g12\r{"n".repeat(26)}"].map(keys => {
    screen_after(keys, setting).runs().map(row => tui.format_runs(row, :true_color)).join("\n")
  })

  expect codec.hex(sha256.sha256(screens.join("\n"))[..8]) == digest
}
