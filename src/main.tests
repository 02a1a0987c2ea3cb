// These tests run the real main on a fake terminal. Time is simulated, so waiting takes no time.
import codec
import sha256
import sockets { FakeSignals }
import system { FakeEnv, FakeLog, FakeStdin, FakeStdout }
import unix { FakeTerminal }
import extra/tui { Color, Frame, Run, Style }

with Env = FakeEnv.new(),
  Log = FakeLog.new(),
  Signals = FakeSignals.new(),
  Stdin = FakeStdin { input: [], stays_open: true },
  Stdout, Console = FakeStdout.new(),
  Terminal = FakeTerminal.new()

// Takes a terminal back to the shell's screen.
const leave_screen = "\x1b[?1049l"

test "q quits, and the terminal is put back" {
  // If the q were lost, the program would rightly keep running.
  run_as_written()
  Stdin.after(1s, "n")
  Stdin.after(2s, "q")
  expect main() == 0 and Terminal.mode is :normal
  expect Stdout.out.contains("BEETLE CABINET")
}

test "Ctrl-C isn't a success, but it leaves the seed, even while g asks" {
  run_as_written()
  Env.arguments = ["--seed", "5"]
  Stdin.after(1s, each(" \x03", " g1\x03"))
  expect main() == 130 and Terminal.mode is :normal
  expect Stdout.out.ends_with("{leave_screen}seed 5\n")
}

test "Ctrl-C acts while g is asking, and q doesn't" {
  run_as_written()
  Stdin.after(1s, "g1q\x1a")
  Stdin.after(2s, "\x03")
  expect main() == 130
}

test "a key that comes straight after Esc isn't lost" {
  run_as_written()
  Stdin.after(1s, "g\x1bq")
  Stdin.after(2s, "\x03")
  expect main() == 0
}

test "the terminal is put back after SIGTERM" {
  run_as_written()  // If the signal were lost, the program would rightly keep running.
  Signals.after(1s, :term)
  _ = main()
  expect Terminal.mode is :normal and Signals.exit_signal == :term
}

test "it says so if there's no terminal" {
  Terminal.attached = false
  expect main() == 1 and Log.lines.any(line => line.contains("can't use the terminal"))
}

test "--seed chooses the world" {
  run_as_written()
  Env.arguments = ["--seed", "7"]
  Stdin.after(1s, "q")
  expect main() == 0
  expect App(7).world.population.living.all(species => Stdout.out.contains(species.name))
  expect Stdout.out.ends_with("seed 7\n")
}

test "the seed that's left on the terminal is that of the world that was shown" {
  run_as_written()
  Stdin.after(1s, "q")
  expect main() == 0
  seed = Stdout.out.utf8_lossy().cut_text("seed ").1?.trim().to_int() else panic("it leaves a seed")
  expect App(seed).world.population.living.all(species => Stdout.out.contains(species.name))
}

test "a seed that isn't a number is refused" {
  Env.arguments = ["--seed", "beetle"]
  expect main() == 2
}

const sixteen_colors = ("TERM", "xterm")
const many_colors = ("TERM", "xterm-256color")

// Types these keys on a terminal that has this setting, and returns what it shows a moment later.
fn screen_after(keys: Str, setting: (Str, Str), seed: Int = 5) -> Frame {
  Env.vars = Map.of_pairs([("TERM", "xterm")])
  Env.vars[setting.0] = setting.1
  Env.arguments = ["--seed", "{seed}"]
  Stdout.out.clear()
  Stdin.after(10ms, keys)
  Stdin.after(100ms, "q")
  expect main() == 0

  var pane = tui.Pane.new(Terminal.columns, Terminal.rows, 0)
  _ = pane.push(Stdout.out.cut_bytes(leave_screen).0)
  pane.frame(0)
}

// Returns the runs that have this color, or its bright form.
fn painted(screen: Frame, color: Color) -> List<Run> {
  screen.runs().flat_map(row => row.filter(run => hue(run.style.color) == color))
}

table hue(color: Color) -> Color {
  :numbered(9)  => :red
  :numbered(10) => :green
  :numbered(11) => :yellow
  :numbered(12) => :blue
  :numbered(13) => :magenta
  :numbered(14) => :cyan
  else          => color
}

fn is_engraved(run: Run) -> Bool { run.text.char_list().any(glyph => glyph is '⠁'..='⣿') }

fn colors_of(screen: Frame, text: Str) -> Set<Color> {
  Set.of(screen.runs().flat_map(row => {
    row.filter(run => run.text.contains(text)).map(run => run.style.color)
  }))
}

test "with 16 colors, only ruby beetles are red until the reveal, and then only verdicts join them" {
  run_as_written()
  setting = ("TERM", each("xterm", "screen", "linux"))
  concealed = screen_after(" nn", setting)
  red = painted(concealed, :red)
  expect Set.of(red.filter(run => not is_engraved(run)).map(run => run.text))
    == Set.of(["Gemmola", "Xylina"])
  expect red.any(run => is_engraved(run)) and painted(concealed, :green).is_empty()

  revealed = screen_after(" nnr", setting)
  expect revealed.text().contains("4 of 6 correct")
  expect painted(revealed, :green).sum(run => run.text.count("✓")) == 4
  expect painted(revealed, :red).count(run => run.text.starts_with("✗") or run.text.contains("─✗"))
    == 2 + 1  // The notes have one too.
  for text in ["╮", "╯", "├", "║", "CABINET", "The classifier", "True ancestry", "horns", "space"] {
    expect colors_of(revealed, text) == Set.of([Color.usual])
  }
}

test "with 16 colors, each shell has the color of its name" {
  run_as_written()
  screen = screen_after("g12\r", sixteen_colors)
  expect painted(screen, :green).any(run => run.text == "Bombites")
  expect painted(screen, :red).any(run => run.text == "Dorcina")
  expect painted(screen, :yellow).any(run => run.text == "Acrola")
  expect painted(screen, :magenta).any(run => run.text == "Silphola")

  later = screen_after("g12\r{"n".repeat(26)}", sixteen_colors)
  expect later.text().contains("generation 38 ")
  expect painted(later, :blue).any(run => run.text == "Scarola")
}

test "with 16 colors, an amber card's name and a newborn's label aren't brightened by bold" {
  run_as_written()
  card = screen_after(" nn{"\x1b[B".repeat(5)}", sixteen_colors)
  expect card.runs()[1].has(Run { text: "Elatella", style: Style { color: :yellow } })
  parade = screen_after(" nn", sixteen_colors)
  expect parade.runs()[7].has(Run { text: " new!", style: Style { color: :cyan } })
}

// The digests are of every cell and style, from before there was a palette for 16 colors.
test "with more colors or with none, four screens are as they always were" {
  run_as_written()
  (setting, digest) = each(
    (many_colors, "ea8b603394aa3655"),
    (("COLORTERM", "truecolor"), "ea8b603394aa3655"),
    (("NO_COLOR", "1"), "0d0139f3d81cd73e"),
  )

  screens = [" nn", " nnr", "g12\r", "g12\r{"n".repeat(26)}"].map(keys => {
    screen_after(keys, setting).runs().map(row => tui.format_runs(row, :true_color)).join("\n")
  })

  expect codec.hex(sha256.sha256(screens.join("\n"))[..8]) == digest
}

data Cell { column: Int, row: Int, glyph: Char, style: Style }

// Returns the cells that aren't blank.
fn cells(screen: Frame) -> List<Cell> {
  var found = List<Cell>()
  for row, runs in screen.runs() {
    var column = 0
    for run in runs {
      for glyph in run.text.chars {
        if glyph != ' ' { found.push(Cell { column, row, glyph, style: run.style }) }
        column += 1
      }
    }
  }

  found
}

// Sizes the terminal, and returns keys that lead to any of the kinds of screen that there are.
fn any_visit(extra_columns: u8, extra_rows: u8, choices: [u8]) -> Text {
  Terminal.columns = 80 + extra_columns / 4
  Terminal.rows = 22 + extra_rows / 12
  keys = [" ", "n", "nnn", "b", "r", "r", "3", "\x1b[B", "\x1b[A", "\x1b[C", "g12\r", "g99\r"]
  choices.map(choice => copy keys[choice % keys.size]).join("")
}

test "on any terminal, only a judged tree's branches have a verdict's color, and no heading does" (
  seed: Int,
  extra_columns: u8,
  extra_rows: u8,
  choices: [u8; 6],
) {
  run_as_written()
  keys = any_visit(extra_columns, extra_rows, choices)
  for setting in [sixteen_colors, many_colors] {
    screen = screen_after(keys, setting, seed)
    lines = screen.text().lines().map(line => "{line}")
    top = lines.find_where(line => line.contains("The classifier")) else panic("it's shown")
    traits_column = lines[top + 1].cut_text("horns").0.char_count()
    is_judged = lines[top].contains("True ancestry")
    for cell in cells(screen).filter(cell => hue(cell.style.color) is :red | :green) {
      expect not [0, top, top + 1, screen.rows - 1].has(cell.row)
      if cell.glyph is '─'..='╿' | '●' { expect is_judged and cell.column < traits_column }
    }
  }
}

// A cell's color among 256 tells what it stands for, and so which of 16 it has to have. What isn't
// listed may have any but a verdict's.
table due_color(among_256: Color) -> Color? {
  :red or :numbered(168)  => Color.red           // a false family, or ruby
  :green or :numbered(36) => Color.green         // a true family, or jade
  :numbered(172)          => Color.yellow        // amber
  :numbered(33)           => Color.blue          // azure
  :numbered(135)          => Color.magenta       // plum
  :numbered(163)          => Color.numbered(13)  // a lookalike
  else                    => none
}

test "with 16 colors, every cell keeps its meaning, and none is bright yellow or bright cyan" (
  seed: Int,
  extra_columns: u8,
  extra_rows: u8,
  choices: [u8; 6],
) {
  run_as_written()
  keys = any_visit(extra_columns, extra_rows, choices)
  rich = cells(screen_after(keys, many_colors, seed))
  poor = cells(screen_after(keys, sixteen_colors, seed))
  expect poor.size == rich.size
  for at, cell in poor {
    (color, model) = (cell.style.color, rich[at])
    match due_color(model.style.color) {
      some(due) => expect color == due
      none => expect hue(color) is not :red | :green
    }

    // Many such terminals show bold as the bright form of its color.
    is_brightenable = hue(color) is :yellow | :cyan
    if is_brightenable { expect color == hue(color) }
    bold = model.style.bold and not is_brightenable
    expect cell == Cell { ..model, style: Style { ..model.style, color, bold } }
  }
}

test "however the keys end it, and on whatever screen, the last line brings the same world back" (
  extra_columns: u8,
  extra_rows: u8,
  choices: [u8; 4],
) {
  run_as_written()
  (last_keys, exit_code) = each(("q", 0), ("\x03", 130), ("g1\x03", 130))
  Stdin.after(10ms, any_visit(extra_columns, extra_rows, choices))
  Stdin.after(100ms, last_keys)
  expect Int(main()) == exit_code and Terminal.mode is :normal

  (drawn, left) = Stdout.out.cut_bytes(leave_screen)
  seed = left?.strip_prefix("seed ")?.strip_suffix("\n")?.to_int() else panic("it leaves no seed")
  expect App(seed).world.population.living.all(species => drawn.contains(species.name))
}
