// What the screen shows, from top to bottom, and what each key does.
import colors { ColorSupport }
import extra/term_ui as ui
import extra/tui { Frame }
import ./anatomy/looks { Trait }
import ./app { App }
import ./report { Report }
import ./screen/cabinet
import ./screen/card
import ./screen/floor_plan { FloorPlan }
import ./screen/footer
import ./screen/notes
import ./screen/palette { Palette }
import ./screen/procession

pub const tick_time = 80ms
const note_margin = 1
const trait_keys: [Char; looks.trait_count] = ['1', '2', '3', '4', '5', '6']

pub fn show(edit state: App, support: ColorSupport) {
  // Evolution gets one tick for each beat of the timer. Nothing but that, n and travel moves it.
  claim before App.tick(_) { ui.every("tick", tick_time) returned true }
  claim after ui.every(_, _) returned true { App.tick called }
  claim App.tick.calls.size <= 1 and App.step.calls.size <= 1
  claim (old state.is_paused) or ui.every("tick", tick_time) called
  claim before App.step(_) { last ui.is_pressed(key) returned true and key is :char('n') }
  claim before App.step_back(_) { last ui.is_pressed(key) returned true and key is :char('b') }
  claim before App.ask(_) { last ui.is_pressed(key) returned true and key is :char('g') }
  claim before App.answer(_) { last ui.is_pressed(key) returned true and key is :enter }
  claim App.step_back called
    or App.answer called
    or state.has_moved_on(old state, App.tick called, App.step called)

  // Only the space bar starts it, and only that or travel stops it.
  claim before App.toggle_pause(_) { last ui.is_pressed(key) returned true and key is :char(' ') }
  claim App.toggle_pause called
    or state.is_paused == (old state.is_paused or App.step_back called or App.ask called)

  // Once a species is picked, only Esc takes its card away.
  claim before App.drop_pick(_) { last ui.is_pressed(key) returned true and key is :escape }
  claim App.drop_pick called or (old state.pick) is none or state.pick is not none

  // While it asks for a generation, no key acts on anything else.
  claim if (old state.typed) is not none {
    not (App.step called
        or App.step_back called
        or App.toggle_pause called
        or App.move_focus called)
      and not (App.move_pick called or App.drop_pick called or ui.quit called)
      and (state.hidden, state.is_revealed) == (old state.hidden, old state.is_revealed)
  }

  if not state.is_paused and ui.every("tick", tick_time) { state.tick() }
  if state.refusal is not none { dismiss_at_any_key(edit state) }
  if state.typed is none { handle_keys(edit state) } else { handle_question(edit state) }

  with Palette = palette.Colors { support } {
    title_line(state)
    ui.with_size((columns, rows) => exhibits(state, columns, rows))
    ui.with_size(height: :fixed(1), (columns, _) => footer.show(state, columns))
  }
}

// The key still does its job, in another pass. That's too slow to ask of every key.
fn dismiss_at_any_key(edit state: App) {
  ui.intercept_keys(event => {
    if event is :key(_, _) { state.dismiss_refusal() }
    false
  })
}

fn handle_keys(edit state: App) {
  if ui.is_pressed(:char(' ')) { state.toggle_pause() }
  if ui.is_pressed(:char('n')) { state.step() }
  if ui.is_pressed(:char('b')) { state.step_back() }
  if ui.is_pressed(:char('g')) { state.ask() }
  if ui.is_pressed(:char('r')) { state.toggle_reveal() }
  if ui.is_pressed(:left) { state.move_focus(-1) }
  if ui.is_pressed(:right) { state.move_focus(1) }
  if ui.is_pressed(:up) { state.move_pick(:up) }
  if ui.is_pressed(:down) { state.move_pick(:down) }
  if ui.is_pressed(:escape) { state.drop_pick() }
  if ui.is_pressed(:char('q')) { ui.quit() }
  for at, kind in Trait.all {
    if ui.is_pressed(:char(trait_keys[at])) { state.toggle_hidden(kind) }
  }
}

fn handle_question(edit state: App) {
  if ui.is_pressed(:enter) { state.answer() }
  if ui.is_pressed(:escape) { state.cancel_question() }

  // Some terminals send Backspace as Ctrl-H.
  if ui.is_pressed(:backspace) or ui.is_pressed(:char('h'), mods: :ctrl) { state.erase_digit() }

  // Taking every other key but Ctrl-C keeps even Ctrl-Z from acting.
  ui.on_event(event => {
    if event is :key(:char(digit), :plain) and digit.is_digit() { state.type_digit(digit) }
    if event is :paste(text) { state.paste(text) }
    event is not :key(:char('c'), :ctrl)
  })
}

fn title_line(state: App) {
  ui.row(gap: 1, padding: (1, 0), () => {
    ui.label("THE ENDLESS BEETLE CABINET", style: Palette.style(:heading))
    if state.is_paused { ui.label(" paused ", style: Palette.style(:paused_badge)) }
    (shown, furthest) = (state.world.generation, state.record.furthest())
    date = if shown < furthest { "{shown} of {furthest}" } else { "{shown}" }
    census = "generation {date} · {state.world.population.living.size} species"
    ui.label(census, align: :right, width: :fill)
  })
}

fn exhibits(state: App, columns: Size, rows: Size) {
  plan = FloorPlan(columns, rows, state.world.population.living.size)
  findings = state.findings()
  inquest = match findings {
    some(found) => notes.inquest(found, columns - 2 * note_margin, plan.room_for_inquest())
    none => []
  }

  if plan.stage_rows > 0 {
    ui.canvas(height: :fixed(plan.stage_rows), (edit frame) => stage(edit frame, state, findings))
  }

  ui.canvas(
    height: :fixed(plan.cabinet_rows(inquest.size)),
    (edit frame) => cabinet.draw(edit frame, state, plan.pitch),
  )
  ui.column(padding: (note_margin, 0), () => {
    for line in inquest { ui.styled_text(line, wraps: false) }
    ui.with_size((_, rows_left) => notes.chronicle(state.world.chronicle, rows_left))
  })
}

fn stage(edit frame: Frame, state: App, findings: Report?) {
  match state.picked() {
    some(species) => card.draw(edit frame, species, state.pick?.died_in(), state.is_revealed)
    none => procession.draw(edit frame, state.parade, state.world.generation, findings)
  }
}
