// The field notes below the cabinet.
import extra/term_ui as ui
import extra/tui { Run }
import /src/evolution { Entry, Event }
import /src/habitat
import /src/report { Report }
import /src/verdict { Lookalike }
import ./palette

fn describe(event: Event) -> Text {
  match event {
    :split(parent, stayer, wanderer) => "{parent} → {stayer.name} ({stayer.novelty.phrase()}) + "
      + "{wanderer.name} ({wanderer.novelty.phrase()})"
    :changed(name, novelty, home) if habitat.favored_in(home).has(novelty) =>
      "{name} evolves {novelty.phrase()}, to suit life {home.place}"
    :changed(name, novelty, _) => "{name} evolves {novelty.phrase()}"
    :died(name, home) => "{name} dies out {home.place} †"
  }
}

// Lists the latest events that fit, with the newest first.
pub fn chronicle(entries: [Entry], rows: Size) {
  for age, entry in entries.last_items(rows).reversed() {
    style = if age == 0 { palette.plain } else { palette.faint }
    ui.label("{entry.generation} {describe(entry.event)}", style: style)
  }
}

// Explains the false family that has the focus. It takes three rows, and says more if there's room.
pub fn inquest(findings: Report, columns: Size, rows: Size) {
  if findings.verdicts.is_empty() {
    return ui.label("There are no families yet: the founder is the only species.")
  }

  family = findings.focused() else return ui.label(
    "✓ Every family is true. The classifier hasn't been fooled, for now.",
    style: palette.correct,
  )

  mistake = family.mistake
  title = "✗ False family {findings.focus + 1} of {findings.false_families.size}: "
  ui.label(with_list(title, family.members, columns), style: palette.accused)
  ui.label(
    with_list(
      "  Their nearest ancestor, {mistake.nearest.name}, also gave rise to ",
      mistake.left_out,
      columns,
    )
  )

  if mistake.lookalikes.is_empty() {
    ui.label("  No lookalike made this join: any likeness that it saw was inherited.")
  } else if mistake.lookalikes.size > rows - 2 {
    phrases = mistake.lookalikes.map(alike => alike.feature.phrase())
    ui.label(with_list("  Lookalikes that arose separately: ", phrases, columns))
  } else {
    for alike in mistake.lookalikes { lookalike_line(alike, columns) }
  }
}

fn lookalike_line(alike: Lookalike, columns: Size) {
  (lead, phrase) = ("  Lookalike: ", alike.feature.phrase())
  runs: List<Run> = [
    Run { text: lead },
    Run { text: phrase, style: palette.accused_lookalike },
    Run { text: how_it_arose(alike.arose_in, columns - lead.size - phrase.size) },
  ]

  ui.styled_text(runs, wraps: false)
}

// Dates get longer as a run goes on, and the wording gives way before they do.
fn how_it_arose(generations: [Int], columns: Int) -> Text {
  dates = generations.map(generation => "{generation}")
  in_full = " arose separately in generations {prose_list(dates)}"
  if in_full.size <= columns { return in_full }
  with_list(" arose in generations ", dates, columns)
}

// Ends a line with as many of the items as fit, and a count of the rest.
fn with_list(start: Str, items: [Text], columns: Int) -> Text {
  var line = "{start}{prose_list(items)}"
  for shown in reverse 1..items.size {
    if line.char_count() <= columns { break }
    line = "{start}{items[..shown].join(", ")} and {items.size - shown} more"
  }

  line
}

fn prose_list(items: [Text]) -> Text {
  if items.size < 2 { return items.join("") }
  "{items[..items.size - 1].join(", ")} and {items[items.size - 1]}"
}

expect with_list("> ", ["Dorcella", "Troxella", "Vespella"], 33)
  == "> Dorcella, Troxella and Vespella"

expect with_list("> ", ["Dorcella", "Troxella", "Vespella"], 30) == "> Dorcella and 2 more"
expect describe(:died("Troxa", :dunes)) == "Troxa dies out on the dunes †"
