// Draws the parade, with a label under each beetle.
import math { tau }
import extra/tui { Frame, Run }
import /src/anatomy/looks
import /src/names
import /src/parade { Marcher, Parade, ticks_per_marcher }
import /src/report { Report }
import ./palette { Palette }
import ./portrait

const strides_per_marcher = 5.0
const generations_as_new = 2
const widest_label = names.max_length + " ✗ ".char_count() + looks.max_word_length

pub fn draw(edit frame: Frame, shown: Parade, generation: Int, findings: Report?) {
  portrait_rows = Size.of(frame.rows - 1) else return
  width = portrait.width(portrait_rows)
  spacing = max(max(width, widest_label) + 1, frame.columns.ceil_div(parade.length - 1))
  for at, marcher in shown.marchers {
    column = (at - 1) * spacing + shown.ticks * spacing / ticks_per_marcher
    if column >= frame.columns { break }

    // Each species walks out of step with the others.
    strides = strides_per_marcher * F64(shown.ticks) / F64(ticks_per_marcher)
    stride = (tau * strides + F64(marcher.species.born_in)).sin()
    beetle = marcher.species.looks
    portrait.engrave(beetle, portrait_rows, stride, marcher.is_ghost).print(edit frame, column, 0)

    name_style = Palette.style(if marcher.is_ghost { :ghost } else { :beetle(beetle.shell()) })
    label = [
      Run { text: marcher.species.name, style: name_style },
      accusation(marcher, findings) else remark(marcher, generation),
    ]
    frame.put_row(column + (width - tui.row_width(label)) / 2, portrait_rows, label)
  }
}

// A member of the false family that has the focus is labeled with its chief lookalike.
fn accusation(marcher: Marcher, findings: Report?) -> Run? {
  found = try findings
  family = try found.focused()
  name = marcher.species.name
  if marcher.is_ghost or not family.members.has(name) { return none }
  match family.mistake.lookalikes.first_where(alike => alike.bearers.has(name)) {
    some(alike) => Run { text: " ✗ {alike.feature.word()}", style: Palette.style(:accused) }
    none => Run { text: " ✗", style: Palette.style(:accused) }
  }
}

fn remark(marcher: Marcher, generation: Int) -> Run {
  if marcher.is_ghost { return Run { text: " †", style: Palette.style(:ghost) } }
  is_new = generation - marcher.species.born_in < generations_as_new
  Run { text: if is_new { " new!" } else { "" }, style: Palette.style(:fresh) }
}
