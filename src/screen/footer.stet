// The bottom line, which has the keys, or else a question or a refusal.
import extra/term_ui as ui
import extra/tui { Run }
import /src/app { App, Refusal }
import /src/fossils { Record }
import ./key_hints { hints }
import ./palette { Palette }

const wordy_columns = 101

pub fn show(state: App, columns: Size) {
  runs = if state.typed is some(digits) {
    question(digits, state.record, columns)
  } else if state.refusal is some(refusal) {
    [Run { text: " {excuse(refusal, state.record)}", style: Palette.style(:heading) }]
  } else {
    key_list(state, columns)
  }

  ui.styled_text(runs, wraps: false)
}

// A number that's too long for the line shows its end, where the typing is.
fn question(digits: Str, record: Record, columns: Size) -> List<Run> {
  prompt = " Generation ({record.start()} to {record.furthest()})? "
  keys = hints(
    if digits.is_empty() {
      [("0-9", "type"), ("enter", "furthest"), ("esc", "cancel")]
    } else {
      [("backspace", "erase"), ("enter", "go"), ("esc", "cancel")]
    }
  )

  room = max(columns - prompt.size - 2 - tui.row_width(keys), "{record.furthest()}".size)
  number = if digits.size <= room { digits } else { "…{digits.last_bytes(room - 1)}" }
  [
    Run { text: prompt, style: Palette.style(:heading) },
    Run { text: number },
    Run { text: " ", style: Palette.style(:cursor) },
    Run { text: " " },
  ] + keys
}

fn excuse(refusal: Refusal, record: Record) -> Text {
  match refusal {
    :at_the_start if record.start() == 0 =>
      "The record starts here, with the founder. Nothing came before."
    :at_the_start =>
      "The record starts here, {fossils.depth.with_commas()} generations before the furthest."
    :outside_the_record =>
      "That's outside the record, which runs from {record.start()} to {record.furthest()}."
  }
}

// There's no room here for ←→ and Esc, which are named beside the verdicts and on the card.
fn key_list(state: App, columns: Size) -> List<Run> {
  is_wide = columns >= wordy_columns
  reveal_action = if is_wide { "reveal the true ancestry" } else { "reveal" }
  hints([
    ("space", if state.is_paused { "march" } else { "pause" }),
    ("n", "next"),
    ("b", "back"),
    ("g", "go to"),
    ("1-6", if is_wide { "hide a trait" } else { "hide" }),
    ("r", if state.is_revealed { "conceal" } else { reveal_action }),
    ("↑↓", "pick"),
    ("q", "quit"),
  ])
}
