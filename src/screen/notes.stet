// The field notes below the cabinet.
import extra/term_ui as ui
import /src/evolution { Entry, Event }
import /src/habitat
import ./palette

fn describe(event: Event) -> Text {
  match event {
    :split(parent, stayer, wanderer) => "{parent} → {stayer.name} ({stayer.novelty.phrase()}) + "
      + "{wanderer.name} ({wanderer.novelty.phrase()})"
    :changed(name, novelty, home) if habitat.favored_in(home).has(novelty) =>
      "{name} evolves {novelty.phrase()}, to suit life {home.place}"
    :changed(name, novelty, _) => "{name} evolves {novelty.phrase()}"
    :died(name, home) => "{name} dies out {home.place} †"
  }
}

// Lists the latest events that fit, with the newest first.
pub fn chronicle(entries: [Entry], rows: Size) {
  for age, entry in entries.last_items(rows).reversed() {
    style = if age == 0 { palette.plain } else { palette.faint }
    ui.label("{entry.generation} {describe(entry.event)}", style: style)
  }
}

expect describe(:died("Troxa", :dunes)) == "Troxa dies out on the dunes †"
