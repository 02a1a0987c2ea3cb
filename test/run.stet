// Types into the built program, PROGRAM, on a terminal of its own, and checks what it draws.
import exec
import net
import settings
import tasks
import extra/tui

// Plays the program's output on `screen`, which is a terminal emulator, until that shows `text`.
fn wait_for(terminal: net.Conn, edit screen: tui.Pane, text: Str) {
  while not screen.frame(0).text().contains(text) {
    output = tasks.limit_waits(10s, () => terminal.next()) catch _ { none }
    _ = screen.push(output else panic("it didn't show {text}, but {screen.frame(0).text()}"))
  }
}

fn main() {
  program = settings.program("PROGRAM") else panic("PROGRAM isn't set")
  options = exec.Start {
    input: :terminal,
    output: :terminal,
    rows: 24,
    columns: 80,
    input_permit: exec.any_input(),
  }

  :started(child) = exec.start(program, options) else panic("it didn't start")
  terminal = Exec.stream(child, :input) else panic("it has no terminal")
  var screen = tui.Pane.new(80, 24, 0)
  wait_for(terminal, edit screen, "generation 30")
  wait_for(terminal, edit screen, "generation 31")
  terminal.add(" ".bytes)
  wait_for(terminal, edit screen, "paused")
  terminal.add("3".bytes)
  wait_for(terminal, edit screen, "░░░░░")
  terminal.add("r".bytes)
  wait_for(terminal, edit screen, "True ancestry")

  // Fill the record, and cross the whole of it both ways.
  for hundreds in 1..=11 {
    terminal.add("n".repeat(100).bytes)
    wait_for(terminal, edit screen, "generation {31 + 100 * hundreds} ")
  }

  terminal.add("\x1b[Bg".bytes)
  wait_for(terminal, edit screen, "(131 to 1131)")
  terminal.add("131\rb".bytes)
  wait_for(terminal, edit screen, "The record starts here")
  wait_for(terminal, edit screen, "generation 131 of 1131")
  terminal.add("g\r".bytes)
  wait_for(terminal, edit screen, "generation 1131 · ")
  wait_for(terminal, edit screen, "born in")

  // A line that stays at home meets a death within a few dozen generations.
  terminal.add("g131\r\x1b[Bg\r".bytes)
  wait_for(terminal, edit screen, "died out in")
  terminal.add("g131\r".bytes)
  wait_for(terminal, edit screen, " lives ")

  // The library splits a paste of over 16 MiB into several.
  terminal.add("g\x1b[200~{"0".repeat(17 << 20)}\r132q\x1b[201~".bytes)
  wait_for(terminal, edit screen, "0132 ")
  terminal.add("\r".bytes)
  wait_for(terminal, edit screen, "generation 132 of 1131")
  terminal.add("q".bytes)
  wait_for(terminal, edit screen, "seed ")

  // Read to the end, since it can't end while the terminal's buffer is full.
  while tasks.limit_waits(10s, () => terminal.next()) is not none {}
  if not exec.wait_for_end(child) is :exited(0) { panic("it didn't end cleanly") }
}
