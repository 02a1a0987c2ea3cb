import /src/anatomy/looks { Form, Looks }
import /src/evolution { World }
import /src/habitat { Habitat }
import /src/view
import /src/visitor { Visitor, down_arrow, escape, mourning_elatella, paused }
import ./reading {
  engraving, last_stage_line, marked, on_stage, squeezed, stage_lines, stage_runs, table_and_notes,
}

with Palette = palette.Colors { support: :ansi256 }

type Date = Int where it >= 0

// Returns the lines of a card, in the room that it has at 80 by 24, or more.
fn lines_of(species: Species, died_in: Int?, size: (Int, Int)) -> List<Text> {
  var frame = Frame.new(size)
  draw(edit frame, species, died_in, true)
  frame.text().lines().map(line => "{line}")
}

// Returns the styles of the card's portrait and of its name.
fn Visitor.card_inks(edit self, name: Str) -> List<tui.Style> {
  runs = stage_runs(@look()).flat_map(row => copy row)
  inked = runs.filter(run => run.text == name or not engraving(run.text).is_empty())
  expect inked.any(run => run.text == name) and inked.size > 1
  inked.map(run => run.style)
}

// What a card tells.

test "the founder's card has no parent, and dates every form to itself" {
  var visitor = paused(5)
  _ = visitor.press("rg0\r")
  founder = World.founded(5).population.living[0]
  forms =
    Trait.all.map(kind => "{founder.looks.feature(kind).phrase()} arose in 0 in {founder.name}")
  shown = on_stage(visitor.press(down_arrow))
  expect shown.starts_with("{founder.name} lives {founder.home.place} · born in 0, the founder ")
  expect shown.ends_with(forms.join(" "))
}

test "a card tells its history only while the truth is revealed, and says when its species dies" {
  var visitor = paused(5)
  revealed = on_stage(visitor.press("nnr" + down_arrow.repeat(5)))
  expect revealed.starts_with("Elatella lives in the caves · born in 21 of Pimator")
  expect revealed.contains("a round body arose in 21 in Elatella")
  expect revealed.contains("cross bands arose in 30 in Elatella")
  expect on_stage(visitor.press("2")) == revealed

  screen = visitor.press("r")
  elatella = visitor.state.picked() else panic("it's still picked")
  forms = Trait.all.map(kind => elatella.looks.feature(kind).phrase()).join(" ")
  expect on_stage(screen).starts_with("Elatella lives in the caves ")
  expect on_stage(screen).ends_with(forms) and not screen.contains("Pimator")
  expect not on_stage(screen).bytes.any(byte => byte.is_digit())

  for _ in 0..4 { expect visitor.press("n").contains("Elatella lives") }
  after = visitor.press("n")
  expect after.contains("37 Elatella dies")
    and not after.contains("lives")
    and marked(after) is none
  expect after.contains("Elatella died out in 37") and engraving(after) == engraving(screen)
}

test "a card credits each form to the species in which it arose" {
  var visitor = paused(5)
  shown = on_stage(visitor.press("n".repeat(12) + "r" + down_arrow.repeat(5)))
  expect shown.starts_with("Scarola lives") and shown.contains("born in 38 of Mordomus")
  expect shown.contains("an azure shell arose in 38 in Scarola")
  expect shown.contains("a bare head arose in 28 in Mordomus")
}

test "a card tells of what's older than the record" {
  var visitor = paused(5)
  visitor.step_to(1100)
  _ = visitor.press("rg100\r")
  var early = paused(5)
  _ = early.press("r" + "n".repeat(70))
  for _ in visitor.state.world.population.living {
    shown = on_stage(visitor.press(down_arrow))
    expect shown == on_stage(early.press(down_arrow))
    expect shown.words().any(word => word.to_int() is some(date) and date < 100)
  }
}

// The card of a species that has died out.

test "a dead species keeps its card, in gray, and tells its history only once that's revealed" {
  var visitor = mourning_elatella()
  screen = visitor.press("")
  expect screen.contains("generation 37 · 8 species") and marked(screen) is none
  expect on_stage(screen)
    == "Elatella died out in 37 in the caves esc drop "
      + "stag horns cross bands stilt legs a round body an amber shell short feelers"
  expect visitor.card_inks("Elatella").all(ink => ink == tui.Style { dim: true })

  revealed = visitor.press("r")
  shown = on_stage(revealed)
  expect shown.starts_with("Elatella died out in 37 in the caves · born in 21 of Pimator esc drop")
  expect shown.contains("cross bands arose in 30 in Elatella")
  expect revealed.contains("6 of 7 correct") and marked(revealed) is none
}

test "a death doesn't pause the parade, and the card stays as time goes on" {
  var visitor = paused(5)
  _ = visitor.press(down_arrow.repeat(4) + " ")
  screen = visitor.wait(16s.ms() / view.tick_time.ms())
  expect screen.contains("generation 33 · ") and not screen.contains("paused")
  expect on_stage(screen).starts_with("Ptinola died out in 32")
}

test "going back over a death picks the species again, and going forward brings the same card" {
  var visitor = mourning_elatella()
  card_rows = stage_runs(visitor.look())
  screen = visitor.press("b")
  expect screen.contains("generation 36 of 37") and marked(screen) == "Elatella"
  expect on_stage(screen).starts_with("Elatella lives in the caves")
  inks = visitor.card_inks("Elatella")
  expect inks.has(Palette.style(:beetle(:amber))) and not inks.any(ink => ink.dim)

  later = visitor.press("nnnnnn")
  expect later.contains("generation 42 · ") and later.contains("Elatella died out in 37")
  expect stage_runs(visitor.look()) == card_rows
  expect on_stage(visitor.press("2")).contains("cross bands")
  expect stage_runs(visitor.look()) == card_rows
}

test "after a jump over a death, the card has the beetle as it last lived" {
  var visitor = paused(5)
  _ = visitor.press("n".repeat(12))
  _ = visitor.go_to(27)
  young = on_stage(visitor.press(down_arrow))
  expect young.starts_with("Elatella lives") and young.contains("many dots")

  dead = on_stage(visitor.go_to(42))
  expect dead.starts_with("Elatella died out in 37")
  expect dead.contains("cross bands") and not dead.contains("many dots")
  expect on_stage(visitor.press("r")).contains("cross bands arose in 30 in Elatella")
}

test "after a jump, the card is that of the descendant in which the line ended" {
  var visitor = paused(5)
  expect marked(visitor.press("rg0\r" + down_arrow)) == "Lampator"
  screen = visitor.press("g\r")
  dead = on_stage(screen)
  expect screen.contains("generation 30 · ")
  expect dead.starts_with("Scarax died out in 9 in the caves · born in 4 of Gemmella")
  expect on_stage(visitor.go_to(9)) == dead

  alive = visitor.press("b")
  expect on_stage(alive).starts_with("Scarax lives") and marked(alive) == "Scarax"
}

test "a card outlasts the record of its death" {
  var visitor = mourning_elatella()
  dead = on_stage(visitor.press("r"))
  visitor.step_to(1036)
  expect marked(visitor.go_to(36)) == "Elatella"
  expect on_stage(visitor.press("g\r")) == dead

  for start in 37..40 {
    expect on_stage(visitor.press("n")) == dead
    expect on_stage(visitor.go_to(start)) == dead
    refused = visitor.press("b")
    expect refused.contains("The record starts here") and on_stage(refused) == dead
    _ = visitor.press("g\r")
  }
}

test "Esc drops a dead species' card for good, unless it only cancels a question" {
  var visitor = mourning_elatella(), unpicked = paused(5)
  expect visitor.press("g{escape}").contains("Elatella died out in 37")
  expect visitor.press(escape) == unpicked.press("nnnnnnn")
  screen = visitor.press("b")
  expect screen == unpicked.press("b")
  expect marked(screen) is none and not screen.contains("esc drop")
}

// How a card fits its room.

test "any card is whole, with the longest names and dates" (forms: [Form; 6], home: Habitat) {
  beetle = Looks { forms }
  species = Species {
    ..Species.founder("Tenebella", beetle, home),
    name: "Chrysella",
    parent: "Silphella",
    born_in: 9_999_006,
    origins: [9_999_000, 9_999_001, 9_999_002, 9_999_003, 9_999_004, 9_999_005],
  }

  (died_in, fate) = each((none, "lives"), (some(9_999_007), "died out in 9999007"))
  for size in [(80, 7), (120, 10), (240, 20)] {
    lines = lines_of(species, died_in, size)
    expect lines[0].contains("Chrysella {fate} {home.place} · born in 9999006 of Silphella ")
    is_cramped = died_in is not none and size.0 == 80
    expect lines[0].trim_end().ends_with(if is_cramped { " esc" } else { " esc drop" })
    for at, kind in Trait.all {
      expect lines.any(line => {
        line.contains(" {beetle.feature(kind).phrase()} ")
          and line.contains(" arose in 999900{at} in Tenebella")
      })
    }

    var alone = Frame.new(size)
    portrait.engrave(beetle, size.1 - 1, 0.0, is_ghost: false).print(edit alone, 0, 0)
    expect engraving(lines.join("")).size == engraving(alone.text()).size
  }
}

test "at 80 columns, a dead species' card has all of its hint until the dates have six digits" {
  species = Species {
    ..Species.founder("Chrysella", Looks { forms: [0; 6] }, :meadow),
    parent: "Silphella",
    born_in: 99_998,
  }

  expect lines_of(species, 99_999, (80, 7))[0]
    == " Chrysella died out in 99999 in the meadow · born in 99998 of Silphella esc drop"
  expect lines_of(species, 100_000, (80, 7))[0].trim_end()
    == " Chrysella died out in 100000 in the meadow · born in 99998 of Silphella   esc"
}

test "a short card counts the forms that it leaves out, beside the last that it shows" {
  var visitor = Visitor(5, (80, 23))
  concealed = visitor.press(" " + down_arrow.repeat(4) + "nn")
  expect stage_lines(concealed).size == 6
    and stage_lines(concealed)[0].starts_with(" Ptinola died out")
  expect squeezed(last_stage_line(concealed)).ends_with(" an amber shell +1 more")
  expect squeezed(last_stage_line(visitor.press("r")))
    .ends_with(" an amber shell arose in 0 in Lampator +1 more")

  visitor.session.resize((80, 22))
  shorter = visitor.press("")
  expect stage_lines(shorter).size == 5
  expect squeezed(last_stage_line(shorter))
    .ends_with(" an oval body arose in 20 in Pimator +2 more")

  visitor.session.resize((80, 24))
  expect stage_lines(visitor.press("")).size == 7
  whole = on_stage(visitor.press(""))
  expect whole.count("arose in") == 6 and whole.contains("short feelers")
  expect not whole.contains("more")

  visitor.session.resize((80, 21))
  expect not visitor.press("").contains("Ptinola died out")
}

test "on a narrow screen, the count is cut off with the rest, and covers nothing" {
  var visitor = paused(5, (60, 23))
  concealed = visitor.press(down_arrow.repeat(4) + "nn")
  expect on_stage(concealed).starts_with("Ptinola ")
  expect last_stage_line(concealed).ends_with("an amber shell  +1 more")
  expect last_stage_line(visitor.press("r")).ends_with("arose in 0 in Lampa")
}

test "a short card takes no rows from the table or the notes" {
  var visitor = Visitor(5, (80, 23))
  screen = visitor.press(" " + "n".repeat(10) + "r" + down_arrow)
  expect stage_lines(screen).size == 6 and stage_lines(screen)[0].starts_with(" Aurella lives")
  expect last_stage_line(screen).ends_with(" +1 more")

  lines = table_and_notes(screen)
  names = visitor.state.proposal().leaves
  expect names.size == 10
  for at, name in names { expect lines[at].cut_text("║").0.contains(name) }
  [members, kin, blame] = lines[names.size..] else panic("the notes have three rows")
  expect members.contains("False family") and kin.contains("Their nearest ancestor")
  expect blame.contains("an azure shell") and blame.ends_with("generations 38 and 39")
}

test "at 80 columns or more, a card of any height gives each form or counts it" (
  forms: [Form; 6],
  date: Date,
  extra_columns: u8,
  is_revealed: Bool,
) {
  beetle = Looks { forms }
  for (rows, arose_in) in [2, 3, 4, 5, 6, 7, 8].flat_map(rows => [
    (rows, date),
    (rows, 9_999_999),
  ]) {
    species = Species { ..Species.founder("Tenebella", beetle, :pond), origins: [arose_in; 6] }
    var frame = Frame.new((80 + extra_columns / 8, rows))
    draw(edit frame, species, none, is_revealed)
    lines = frame.text().lines().map(line => "{line}")
    listed = lines.filter(line => {
      Trait.all.any(kind => line.contains(" {beetle.feature(kind).phrase()}"))
    })

    left_out = 6 - listed.size
    expect lines.count(line => line.contains("more")) == Int(left_out > 0)
    expect left_out == 0 or listed[listed.size - 1].ends_with(" +{left_out} more")

    // The count covers nothing.
    if is_revealed and arose_in <= 9_999_999 {
      expect listed.all(line => "{line} ".contains(" arose in {arose_in} in Tenebella "))
    }

    var alone = Frame.new((80, rows))
    portrait.engrave(beetle, rows - 1, 0.0, is_ghost: true).print(edit alone, 0, 0)
    expect engraving(frame.text()).size == engraving(alone.text()).size
  }
}
