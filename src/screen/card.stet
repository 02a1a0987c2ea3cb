// The specimen card: a line on who the picked species is, and its portrait beside its six forms.
import colors { ColorSupport }
import extra/tui { Frame, Run }
import /src/anatomy/looks { Trait }
import /src/ancestry { Species }
import ./footer
import ./palette
import ./portrait

const form_width = 20
const min_columns = 80  // A narrower screen just cuts off the right side.

pub fn draw(
  edit frame: Frame,
  species: Species,
  died_in: Int?,
  is_revealed: Bool,
  support: ColorSupport,
) {
  portrait_rows = Size.of(frame.rows - 1) else return
  inks = if died_in is none {
    portrait.natural_inks(species.looks, support)
  } else {
    portrait.ghost_inks
  }

  portrait.engrave(species.looks, portrait_rows, 0.0, inks).print(edit frame, 1, 1)

  fate = if died_in is some(generation) { "died out in {generation}" } else { "lives" }
  name_style = if died_in is none { palette.emphasized(inks.shell, support) } else { inks.shell }
  heading = [
    Run { text: species.name, style: name_style },
    Run { text: " {fate} {species.home.place}" },
    Run { text: if is_revealed { " · {birth(species)}" } else { "" } },
  ]

  frame.put_row(1, 0, heading)
  draw_way_out(edit frame, 1 + tui.row_width(heading), support)

  column = portrait.width(portrait_rows) + 4
  top = 1 + max(portrait_rows - looks.trait_count, 0) / 2
  listed = Trait.all.first_items(portrait_rows)
  for at, kind in listed {
    frame.put(column, top + at, species.looks.feature(kind).phrase(), palette.plain)
    if is_revealed {
      origin = "arose in {species.origin(kind)} in {species.originator(kind)}"
      frame.put(column + form_width, top + at, origin, palette.plain)
    }
  }

  if listed.size < looks.trait_count { draw_count(edit frame, looks.trait_count - listed.size) }
}

// Follows the last form's words. It only has to cover their end once a date has nine digits.
fn draw_count(edit frame: Frame, left_out: Int) {
  count = "  +{left_out} more"
  (column, row) = frame.write_position()
  frame.put(min(column, max(frame.columns, min_columns) - count.size), row, count, palette.plain)
}

// The hint gives way to a long heading: first its margin goes, and then its second word.
fn draw_way_out(edit frame: Frame, heading_end: Int, support: ColorSupport) {
  has_room = heading_end + " esc drop".size <= frame.columns
  hint = footer.hints([("esc", if has_room { "drop" } else { "" })], support)
  frame.put_row(max(frame.columns - tui.row_width(hint), heading_end), 0, hint)
}

fn birth(species: Species) -> Text {
  match species.parent {
    some(parent) => "born in {species.born_in} of {parent}"
    none => "born in {species.born_in}, the founder"
  }
}
