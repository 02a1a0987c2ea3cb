// Draws the parade, with a label under each beetle.
import colors { ColorSupport }
import math { tau }
import extra/tui { Frame, Run }
import /src/anatomy/looks
import /src/names
import /src/parade { Marcher, Parade, ticks_per_marcher }
import /src/report { Report }
import ./palette
import ./portrait { ghost_inks }

const strides_per_marcher = 5.0
const generations_as_new = 2
const widest_label = names.max_length + " ✗ ".char_count() + looks.max_word_length

pub fn draw(
  edit frame: Frame,
  shown: Parade,
  generation: Int,
  findings: Report?,
  support: ColorSupport,
) {
  portrait_rows = Size.of(frame.rows - 1) else return
  width = portrait.width(portrait_rows)
  spacing = max(max(width, widest_label) + 1, frame.columns.ceil_div(parade.length - 1))
  for at, marcher in shown.marchers {
    column = (at - 1) * spacing + shown.ticks * spacing / ticks_per_marcher
    if column >= frame.columns { break }

    // Each species walks out of step with the others.
    strides = strides_per_marcher * F64(shown.ticks) / F64(ticks_per_marcher)
    stride = (tau * strides + F64(marcher.species.born_in)).sin()
    inks = if marcher.is_ghost {
      ghost_inks
    } else {
      portrait.natural_inks(marcher.species.looks, support)
    }

    portrait.engrave(marcher.species.looks, portrait_rows, stride, inks)
      .print(edit frame, column, 0)

    label = [
      Run { text: marcher.species.name, style: inks.shell },
      accusation(marcher, findings) else remark(marcher, generation, support),
    ]
    frame.put_row(column + (width - tui.row_width(label)) / 2, portrait_rows, label)
  }
}

// A member of the false family that has the focus is labeled with its chief lookalike.
fn accusation(marcher: Marcher, findings: Report?) -> Run? {
  found = try findings
  family = try found.focused()
  name = marcher.species.name
  if marcher.is_ghost or not family.members.has(name) { return none }
  match family.mistake.lookalikes.first_where(alike => alike.bearers.has(name)) {
    some(alike) => Run { text: " ✗ {alike.feature.word()}", style: palette.accused }
    none => Run { text: " ✗", style: palette.accused }
  }
}

fn remark(marcher: Marcher, generation: Int, support: ColorSupport) -> Run {
  if marcher.is_ghost { return Run { text: " †", style: palette.faint } }
  is_new = generation - marcher.species.born_in < generations_as_new
  Run { text: if is_new { " new!" } else { "" }, style: palette.busy(support) }
}
