// beetles [--seed N]
//
// Shows the Endless Beetle Cabinet on the terminal until the user quits.
import cli
import io
import screen_io { ScreenIo }
import terminal
import extra/term_ui as ui
import ./app { App }
import ./view

// A parade of evolving beetles, and a classifier that tries to guess their family tree.
data Options {
  seed: Int?,  // the same number always gives the same history
}

Options is cli.Cli

// How long the program has to finish after a signal such as SIGTERM.
const time_to_stop = 5s

// Takes over the terminal, runs the view until it ends, and then puts the terminal back. Returns
// none if a signal stopped it.
fn run_on_screen(edit app: App) -> ui.Ending? {
  (ending, received) = terminal.full_screen(time_to_stop, screen => with ScreenIo = screen.io() {
    // Without Alt, a key that comes quickly after Esc is still a key of its own.
    options = ui.Options { uses_mouse: false, uses_alt: false }
    support = ScreenIo.palette()
    ui.run(edit app, options, (edit draft, edit provider) => with ui.View = edit provider {
      view.show(edit draft, support)
    })
  })

  // If a signal stopped the program, it exits by that signal once main has returned.
  signal = received else return ending
  Signals.exit_with_signal(signal)
  none
}

fn main() -> u8 {
  options = cli.read<Options>("beetles") catch e { return cli.report(e) }
  var app = App(options.seed else Random.below(Int.max_value()))
  ending = run_on_screen(edit app) catch e {
    return io.report(1, "beetles: can't use the terminal: {e}")
  }

  last_line = "seed {app.record.seed}"
  match ending {
    some(:quit) => Console.print(last_line)
    // Besides Ctrl-C, this may be a terminal that has closed, and then there's nobody to tell.
    some(:interrupted) => io.write_stdout("{last_line}\n") catch _ {}
    none => {}
  }

  if ending is some(:quit) { 0 } else { 130 }  // as a shell reports Ctrl-C
}
