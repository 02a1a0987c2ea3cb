// The bottom line, which has the keys, or else a question or a refusal.
import extra/term_ui as ui
import extra/tui { Run, Style }
import /src/app { App, Refusal }
import /src/fossils { Record }
import ./palette

pub fn show(state: App, columns: Size) {
  runs = if state.typed is some(digits) {
    question(digits, state.record, columns)
  } else if state.refusal is some(refusal) {
    [Run { text: " {excuse(refusal, state.record)}", style: palette.heading }]
  } else {
    key_list(state)
  }

  ui.styled_text(runs, wraps: false)
}

// A number that's too long for the line shows its end, where the typing is.
fn question(digits: Str, record: Record, columns: Size) -> List<Run> {
  prompt = " Generation ({record.start()} to {record.furthest()})? "
  keys = hints(
    if digits.is_empty() {
      [("0-9", "type"), ("enter", "furthest"), ("esc", "cancel")]
    } else {
      [("backspace", "erase"), ("enter", "go"), ("esc", "cancel")]
    }
  )

  room = max(columns - prompt.size - 2 - tui.row_width(keys), "{record.furthest()}".size)
  number = if digits.size <= room { digits } else { "…{digits.last_bytes(room - 1)}" }
  [
    Run { text: prompt, style: palette.heading },
    Run { text: number },
    Run { text: " ", style: Style { reverse: true } },
    Run { text: " " },
  ] + keys
}

fn excuse(refusal: Refusal, record: Record) -> Text {
  match refusal {
    :at_the_start if record.start() == 0 =>
      "The record starts here, with the founder. Nothing came before."
    :at_the_start =>
      "The record starts here, {fossils.depth.with_commas()} generations before the furthest."
    :outside_the_record =>
      "That's outside the record, which runs from {record.start()} to {record.furthest()}."
  }
}

fn key_list(state: App) -> List<Run> {
  var keys: List<(Str, Str)> = [
    ("space", if state.is_paused { "march" } else { "pause" }),
    ("n", "next"),
    ("1-6", "hide a trait"),
    ("r", if state.is_revealed { "conceal" } else { "reveal the true ancestry" }),
  ]

  if state.is_revealed { keys.push(("←→", "false families")) }
  keys.push(("q", "quit"))
  hints(keys)
}

fn hints(keys: [(Str, Str)]) -> List<Run> {
  keys.flat_map(((key, action)) => [
    Run { text: " {key}", style: palette.heading },
    Run { text: " {action} ", style: palette.faint },
  ])
}
