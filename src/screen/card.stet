// The specimen card: a line on who the picked species is, and its portrait beside its six forms.
import extra/tui { Frame, Run }
import /src/anatomy/looks { Trait }
import /src/ancestry { Species }
import ./footer
import ./palette { Palette }
import ./portrait

const form_width = 20
const min_columns = 80  // A narrower screen just cuts off the right side.

pub fn draw(edit frame: Frame, species: Species, died_in: Int?, is_revealed: Bool) {
  portrait_rows = Size.of(frame.rows - 1) else return
  is_ghost = died_in is not none
  portrait.engrave(species.looks, portrait_rows, 0.0, is_ghost).print(edit frame, 1, 1)

  fate = if died_in is some(generation) { "died out in {generation}" } else { "lives" }
  name_style = Palette.style(if is_ghost { :ghost } else { :card_name(species.looks.shell()) })
  heading = [
    Run { text: species.name, style: name_style },
    Run { text: " {fate} {species.home.place}" },
    Run { text: if is_revealed { " · {birth(species)}" } else { "" } },
  ]

  frame.put_row(1, 0, heading)
  draw_way_out(edit frame, 1 + tui.row_width(heading))

  column = portrait.width(portrait_rows) + 4
  top = 1 + max(portrait_rows - looks.trait_count, 0) / 2
  listed = Trait.all.first_items(portrait_rows)
  for at, kind in listed {
    frame.put(column, top + at, species.looks.feature(kind).phrase(), Palette.style(:plain))
    if is_revealed {
      origin = "arose in {species.origin(kind)} in {species.originator(kind)}"
      frame.put(column + form_width, top + at, origin, Palette.style(:plain))
    }
  }

  if listed.size < looks.trait_count { draw_count(edit frame, looks.trait_count - listed.size) }
}

// Follows the last form's words. It only has to cover their end once a date has nine digits.
fn draw_count(edit frame: Frame, left_out: Int) {
  count = "  +{left_out} more"
  (column, row) = frame.write_position()
  frame.put(
    min(column, max(frame.columns, min_columns) - count.size),
    row,
    count,
    Palette.style(:plain),
  )
}

// The hint gives way to a long heading: first its margin goes, and then its second word.
fn draw_way_out(edit frame: Frame, heading_end: Int) {
  has_room = heading_end + " esc drop".size <= frame.columns
  hint = footer.hints([("esc", if has_room { "drop" } else { "" })])
  frame.put_row(max(frame.columns - tui.row_width(hint), heading_end), 0, hint)
}

fn birth(species: Species) -> Text {
  match species.parent {
    some(parent) => "born in {species.born_in} of {parent}"
    none => "born in {species.born_in}, the founder"
  }
}
