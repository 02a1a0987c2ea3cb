// These tests run the real main on a fake terminal. Time is simulated, so waiting takes no time.
import extra/tui { Frame }
import ./visitor { down_arrow, escape, right_arrow, up_arrow }

with main

// Takes a terminal back to the shell's screen.
const leave_screen = "\x1b[?1049l"

// Types these keys on a terminal that has this setting, and returns what it shows a moment later.
pub fn screen_after(keys: Str, setting: (Str, Str), seed: Int = 5) -> Frame {
  Env.vars = Map.of_pairs([("TERM", "xterm")])
  Env.vars[setting.0] = setting.1
  Env.arguments = ["--seed", "{seed}"]
  Stdout.out.clear()
  Stdin.after(10ms, keys)
  Stdin.after(100ms, "q")
  expect main() == 0

  var pane = tui.Pane.new(Terminal.columns, Terminal.rows, 0)
  _ = pane.push(Stdout.out.cut_bytes(leave_screen).0)
  pane.frame(0)
}

// Sizes the terminal, and returns keys that lead to any of the kinds of screen that there are.
pub fn any_visit(extra_columns: u8, extra_rows: u8, choices: [u8]) -> Text {
  Terminal.columns = 80 + extra_columns / 4
  Terminal.rows = 22 + extra_rows / 12
  keys = [" ", "n", "nnn", "b", "r", "r", "3", down_arrow, up_arrow, right_arrow, "g12\r", "g99\r"]
  choices.map(choice => copy keys[choice % keys.size]).join("")
}

// Types these keys and then ends the program, in each way that keys can, with this delay before
// both. Returns the seed that's left on the terminal, which has to be that of the world shown.
fn seed_left_after(keys: Str, delay: Duration) -> Int {
  run_as_written()  // If the last key were lost, the program would rightly keep running.
  (last_keys, exit_code) = each(("q", 0), ("\x03", 130), ("g1\x03", 130))
  Stdin.after(delay, keys)
  Stdin.after(2 * delay, last_keys)
  expect Int(main()) == exit_code and Terminal.mode is :normal

  (drawn, left) = Stdout.out.cut_bytes(leave_screen)
  seed = left?.strip_prefix("seed ")?.strip_suffix("\n")?.to_int() else panic("it leaves no seed")
  expect Stdout.out.ends_with("{leave_screen}seed {seed}\n") and drawn.contains("BEETLE CABINET")
  expect App(seed).world.population.living.all(species => drawn.contains(species.name))
  seed
}

// Starting.

test "--seed chooses the world, and the last line gives it back" {
  seed = each(5, 7)
  Env.arguments = ["--seed", "{seed}"]
  expect seed_left_after(each(" ", "n"), 1s) == seed
}

test "it says so if there's no terminal" {
  Terminal.attached = false
  expect main() == 1 and Log.lines.any(line => line.contains("can't use the terminal"))
}

test "a seed that isn't a number is refused" {
  Env.arguments = ["--seed", "beetle"]
  expect main() == 2
}

// Ending.

test "however the keys end it, and on whatever screen, the last line brings the same world back" (
  extra_columns: u8,
  extra_rows: u8,
  choices: [u8; 4],
) {
  _ = seed_left_after(any_visit(extra_columns, extra_rows, choices), 50ms)
}

test "Ctrl-C acts while g is asking, and q doesn't" {
  run_as_written()
  Stdin.after(1s, "g1q\x1a")
  Stdin.after(2s, "\x03")
  expect main() == 130
}

test "a key that comes straight after Esc isn't lost" {
  run_as_written()
  Stdin.after(1s, "g{escape}q")
  Stdin.after(2s, "\x03")
  expect main() == 0
}

test "the terminal is put back after SIGTERM" {
  run_as_written()  // If the signal were lost, the program would rightly keep running.
  Signals.after(1s, :term)
  _ = main()
  expect Terminal.mode is :normal and Signals.exit_signal == :term
}
