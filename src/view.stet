// How the screen is divided, and what each key does.
import extra/term_ui as ui
import extra/tui { Run, Style }
import ./anatomy/looks { Trait }
import ./app { App, Refusal }
import ./fossils { Record }
import ./screen/cabinet
import ./screen/notes
import ./screen/palette
import ./screen/procession

const tick_time = 80ms
const roomy_rows = 36
const min_note_rows = 3
const min_parade_rows = 5
const trait_keys: [Char; looks.trait_count] = ['1', '2', '3', '4', '5', '6']

pub fn show(edit state: App) {
  // Evolution gets one tick for each beat of the timer. Nothing but that, n and travel moves it.
  claim before App.tick(_) { ui.every("tick", tick_time) returned true }
  claim after ui.every(_, _) returned true { App.tick called }
  claim App.tick.calls.size <= 1 and App.step.calls.size <= 1
  claim (old state.is_paused) or ui.every("tick", tick_time) called
  claim before App.step(_) { last ui.is_pressed(key) returned true and key is :char('n') }
  claim before App.step_back(_) { last ui.is_pressed(key) returned true and key is :char('b') }
  claim App.step_back called or state.has_moved_on(old state, App.tick called, App.step called)

  // Only the space bar starts it, and only that or travel stops it.
  claim before App.toggle_pause(_) { last ui.is_pressed(key) returned true and key is :char(' ') }
  claim App.toggle_pause called or state.is_paused == (old state.is_paused or App.step_back called)

  if not state.is_paused and ui.every("tick", tick_time) { state.tick() }
  ui.intercept_keys(event => {
    if event is :key(_, _) { state.dismiss_refusal() }
    false
  })

  handle_keys(edit state)

  title_line(state)
  ui.with_size((columns, rows) => exhibits(state, columns, rows))
  bottom_line(state)
}

fn handle_keys(edit state: App) {
  if ui.is_pressed(:char(' ')) { state.toggle_pause() }
  if ui.is_pressed(:char('n')) { state.step() }
  if ui.is_pressed(:char('b')) { state.step_back() }
  if ui.is_pressed(:char('r')) { state.toggle_reveal() }
  if ui.is_pressed(:left) { state.move_focus(-1) }
  if ui.is_pressed(:right) { state.move_focus(1) }
  if ui.is_pressed(:char('q')) { ui.quit() }
  for at, kind in Trait.all {
    if ui.is_pressed(:char(trait_keys[at])) { state.toggle_hidden(kind) }
  }
}

fn title_line(state: App) {
  ui.row(gap: 1, padding: (1, 0), () => {
    ui.label("THE ENDLESS BEETLE CABINET", style: palette.heading)
    if state.is_paused { ui.label(" paused ", style: Style { reverse: true }) }
    (shown, furthest) = (state.world.generation, state.record.furthest())
    date = if shown < furthest { "{shown} of {furthest}" } else { "{shown}" }
    census = "generation {date} · {state.world.population.living.size} species"
    ui.label(census, align: :right, width: :fill)
  })
}

// The cabinet and the notes get their rows first, and the parade grows with what's left.
fn exhibits(state: App, columns: Size, rows: Size) {
  pitch = if rows >= roomy_rows { 2 } else { 1 }
  free = rows - cabinet.height(pitch)
  parade_rows = min(min(free - min_note_rows, free * 7 / 10), max(columns / 12, 7))
  if parade_rows >= min_parade_rows {
    ui.canvas(height: :fixed(parade_rows), (edit frame) => {
      procession.draw(edit frame, state.parade, state.world.generation, state.findings())
    })
  }

  ui.canvas(
    height: :fixed(cabinet.height(pitch)),
    (edit frame) => cabinet.draw(edit frame, state, pitch),
  )
  ui.column(padding: (1, 0), () => field_notes(state))
}

fn field_notes(state: App) {
  ui.with_size((columns, rows) => {
    if state.findings() is some(findings) { notes.inquest(findings, columns, rows) }

    ui.with_size((_, rows_left) => notes.chronicle(state.world.chronicle, rows_left))
  })
}

fn bottom_line(state: App) {
  refusal = state.refusal else return key_line(state)
  ui.label(" {excuse(refusal, state.record)}", style: palette.heading)
}

fn excuse(refusal: Refusal, record: Record) -> Text {
  match refusal {
    :at_the_start if record.start() == 0 =>
      "The record starts here, with the founder. Nothing came before."
    :at_the_start => "The record starts here. It keeps only the {fossils.depth.with_commas()} generations before the furthest."
  }
}

fn key_line(state: App) {
  var keys: List<(Str, Str)> = [
    ("space", if state.is_paused { "march" } else { "pause" }),
    ("n", "next"),
    ("1-6", "hide a trait"),
    ("r", if state.is_revealed { "conceal" } else { "reveal the true ancestry" }),
  ]

  if state.is_revealed { keys.push(("←→", "false families")) }
  keys.push(("q", "quit"))

  var runs = List<Run>()
  for (key, action) in keys {
    runs.push(Run { text: " {key}", style: palette.heading })
    runs.push(Run { text: " {action} ", style: palette.faint })
  }

  ui.styled_text(runs, wraps: false)
}
