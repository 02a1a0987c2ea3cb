// The field notes below the cabinet.
import extra/term_ui as ui
import extra/tui { Run }
import /src/evolution { Entry, Event }
import /src/habitat
import /src/report { Report }
import /src/verdict { Lookalike }
import ./palette { Palette }

fn describe(event: Event) -> Text {
  match event {
    :split(parent, stayer, wanderer) => "{parent} → {stayer.name} ({stayer.novelty.phrase()}) + "
      + "{wanderer.name} ({wanderer.novelty.phrase()})"
    :changed(name, novelty, home) if habitat.favored_in(home).has(novelty) =>
      "{name} evolves {novelty.phrase()}, to suit life {home.place}"
    :changed(name, novelty, _) => "{name} evolves {novelty.phrase()}"
    :died(name, home) => "{name} dies out {home.place} †"
  }
}

// Lists the latest events that fit, with the newest first.
pub fn chronicle(entries: [Entry], rows: Size) {
  for age, entry in entries.last_items(rows).reversed() {
    style = Palette.style(if age == 0 { :plain } else { :faint })
    ui.label("{entry.generation} {describe(entry.event)}", style: style)
  }
}

pub type Line = List<Run>

// Explains the false family that has the focus. It takes three rows, and as many more of `rows` as
// it needs to say everything.
pub fn inquest(findings: Report, columns: Int, rows: Int) -> List<Line> {
  if findings.verdicts.is_empty() {
    return [[Run { text: "There are no families yet: the founder is the only species." }]]
  }

  family = findings.focused() else {
    text = "✓ Every family is true. The classifier hasn't been fooled, for now."
    return [[Run { text, style: Palette.style(:correct) }]]
  }

  mistake = family.mistake
  title = "✗ False family {findings.focus + 1} of {findings.false_families.size}: "
  kin = "  Their nearest ancestor, {mistake.nearest.name}, also gave rise to "
  notes = [
    Note { start: [Run { text: title, style: Palette.style(:accused) }], items: family.members },
    Note { start: [Run { text: kin }], items: mistake.left_out },
  ] + blame(mistake.lookalikes, columns, max(rows - 2, 1))

  // The dates get the spare rows first, and the members last, since the table shows those too.
  var lines = List<Line>()
  for at in reverse 0..notes.size {
    lines = notes[at].lines(columns, rows - at - lines.size) + lines
  }

  lines
}

// Returns at most `rows` notes. Each dates one lookalike, unless the last has to list the rest.
fn blame(lookalikes: [Lookalike], columns: Int, rows: Size) -> List<Note> {
  if lookalikes.is_empty() {
    text = "  No lookalike made this join: any likeness that it saw was inherited."
    return [Note { start: [Run { text }], items: [] }]
  }

  if lookalikes.size <= rows { return lookalikes.map(alike => how_it_arose(alike, columns)) }
  text = if rows == 1 {
    "  Lookalikes that arose separately: "
  } else {
    "  Others that arose separately: "
  }

  rest = Note {
    start: [Run { text }],
    items: lookalikes[rows - 1..].map(alike => alike.feature.phrase()),
  }

  lookalikes[..rows - 1].map(alike => how_it_arose(alike, columns)) + [rest]
}

// Dates get longer as a run goes on, and the wording gives way before they do.
fn how_it_arose(alike: Lookalike, columns: Int) -> Note {
  var note = Note {
    start: [
      Run { text: "  Lookalike: " },
      Run { text: alike.feature.phrase(), style: Palette.style(:accused_lookalike) },
      Run { text: " arose separately in generations " },
    ],
    items: alike.arose_in.map(generation => "{generation}"),
  }

  if note.wrapped(note.items.size, columns).size > 1 {
    note.start[2].text = " arose in generations "
  }

  note
}

// A sentence that ends with a list, which is in the style of the last run before it.
data Note { start: Line, items: List<Text> }

// Lists as many of the items as fit, and counts the rest. If none do, it takes one row all the
// same, and runs off the edge.
fn Note.lines(self, columns: Int, rows: Int) -> List<Line> {
  for listed in reverse 1..=@items.size {
    lines = @wrapped(listed, columns)
    if lines.size <= max(rows, 1) { return lines }
  }

  @wrapped(min(@items.size, 1), Int.max_value())
}

// Lists this many of the items, on as many lines as that takes. No item is broken in two.
fn Note.wrapped(self, listed: Size, columns: Int) -> List<Line> {
  var items = copy @items[..listed], lines = List<Line>(), line = copy @start
  if listed < @items.size { items.push("{@items.size - listed} more") }
  style = @start[@start.size - 1].style
  for at, item in items {
    comma = if at < items.size - 2 { "," } else { "" }
    lead = if at == 0 { "" } else if at == items.size - 1 { " and " } else { " " }
    piece = Run { text: "{lead}{item}{comma}", style }
    if at > 0 and tui.row_width(line) + piece.text.size > columns {
      lines.push(replace(edit line, [Run { text: "   " }]))
    }

    line.push(piece)
  }

  lines + [line]
}

expect describe(:died("Troxa", :dunes)) == "Troxa dies out on the dunes †"
