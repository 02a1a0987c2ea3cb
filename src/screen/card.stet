// The specimen card: a line on who the picked species is, and its portrait beside its six forms.
import extra/tui { Frame, Run }
import /src/anatomy/looks { Trait, trait_count }
import /src/ancestry { Species }
import ./key_hints { hints }
import ./palette { Palette, Role }
import ./portrait

const heading_rows = 1
const margin = 1
const gap_after_portrait = 3
const form_width = 20
const min_columns = 80  // A narrower screen just cuts off the right side.

// A card with fewer rows than this leaves out its last forms.
pub const whole_rows = heading_rows + trait_count

// The portrait has every row below the heading, and the forms are centered beside it.
data Layout { body_rows: Size, forms_column: Size, forms_top: Size, forms_width: Int }

fn Layout.new(columns: Size, body_rows: Size) -> Layout {
  forms_column = margin + portrait.width(body_rows) + gap_after_portrait
  forms_top = heading_rows + max(body_rows - trait_count, 0) / 2
  forms_width = max(columns, min_columns) - forms_column
  Layout { body_rows, forms_column, forms_top, forms_width }
}

pub fn draw(edit frame: Frame, species: Species, died_in: Int?, is_revealed: Bool) {
  body_rows = Size.of(frame.rows - heading_rows) else return
  layout = Layout(frame.columns, body_rows)

  draw_top_line(edit frame, heading(species, died_in, is_revealed))
  portrait.engrave(species.looks, body_rows, 0.0, is_ghost: died_in is not none)
    .print(edit frame, margin, heading_rows)
  for at, line in form_lines(species, is_revealed, layout) {
    frame.put(layout.forms_column, layout.forms_top + at, line, Palette.style(:plain))
  }
}

fn heading(species: Species, died_in: Int?, is_revealed: Bool) -> List<Run> {
  (role, fate) = match died_in {
    some(generation) => (Role.ghost, "died out in {generation}")
    none => (Role.card_name(species.looks.shell()), "lives")
  }

  [
    Run { text: species.name, style: Palette.style(role) },
    Run { text: " {fate} {species.home.place}" },
    Run { text: if is_revealed { " · {birth(species)}" } else { "" } },
  ]
}

fn birth(species: Species) -> Text {
  match species.parent {
    some(parent) => "born in {species.born_in} of {parent}"
    none => "born in {species.born_in}, the founder"
  }
}

// The hint gives way to a long heading: first its margin goes, and then its second word.
fn draw_top_line(edit frame: Frame, words: [Run]) {
  words_end = margin + tui.row_width(words)
  has_room = words_end + " esc drop".size <= frame.columns
  hint = hints([("esc", if has_room { "drop" } else { "" })])

  frame.put_row(margin, 0, words)
  frame.put_row(max(frame.columns - tui.row_width(hint), words_end), 0, hint)
}

// Returns a line for each form that has a row. The last one counts any that don't.
fn form_lines(species: Species, is_revealed: Bool, layout: Layout) -> List<Text> {
  listed = Trait.all.first_items(layout.body_rows)
  left_out = trait_count - listed.size
  List.filled_by(listed.size, at => {
    line = form_line(species, listed[at], is_revealed)
    is_last = at == listed.size - 1
    if is_last and left_out > 0 { with_count(line, left_out, layout.forms_width) } else { line }
  })
}

fn form_line(species: Species, kind: Trait, is_revealed: Bool) -> Text {
  phrase = species.looks.feature(kind).phrase()
  if not is_revealed { return phrase }
  "{phrase.pad_end(form_width)}arose in {species.origin(kind)} in {species.originator(kind)}"
}

// The count only has to take the place of the line's end once a date has nine digits.
fn with_count(line: Str, left_out: Int, width: Int) -> Text {
  count = "  +{left_out} more"
  "{line.first_bytes(width - count.size)}{count}"
}

test with_count {
  "oar legs", 1, 17 => "oar legs  +1 more"
  "oar legs", 2, 15 => "oar le  +2 more"
}
