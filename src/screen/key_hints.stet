// Names keys and what they do, in the same way wherever they're on the screen.
import extra/tui { Run }
import ./palette { Palette }

pub fn hints(keys: [(Str, Str)]) -> List<Run> {
  keys.flat_map(((key, action)) => [
    Run { text: " {key}", style: Palette.style(:heading) },
    Run { text: " {action} ", style: Palette.style(:faint) },
  ])
}
