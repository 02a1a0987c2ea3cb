import /src/anatomy/looks { Form, Looks }
import /src/habitat { Habitat }
import ./reading { engraving }

// Returns the lines of a card, in the room that it has at 80 by 24, or more.
fn lines_of(species: Species, died_in: Int?, size: (Int, Int)) -> List<Text> {
  var frame = Frame.new(size)
  draw(edit frame, species, died_in, true, :ansi256)
  frame.text().lines().map(line => "{line}")
}

test "any card is whole, with the longest names and dates" (forms: [Form; 6], home: Habitat) {
  beetle = Looks { forms }
  species = Species {
    ..Species.founder("Tenebella", beetle, home),
    name: "Chrysella",
    parent: "Silphella",
    born_in: 9_999_006,
    origins: [9_999_000, 9_999_001, 9_999_002, 9_999_003, 9_999_004, 9_999_005],
  }

  (died_in, fate) = each((none, "lives"), (some(9_999_007), "died out in 9999007"))
  for size in [(80, 7), (120, 10), (240, 20)] {
    lines = lines_of(species, died_in, size)
    expect lines[0].contains("Chrysella {fate} {home.place} · born in 9999006 of Silphella ")
    is_cramped = died_in is not none and size.0 == 80
    expect lines[0].trim_end().ends_with(if is_cramped { " esc" } else { " esc drop" })
    for at, kind in Trait.all {
      expect lines.any(line => {
        line.contains(" {beetle.feature(kind).phrase()} ")
          and line.contains(" arose in 999900{at} in Tenebella")
      })
    }

    var alone = Frame.new(size)
    portrait.engrave(beetle, size.1 - 1, 0.0, portrait.natural_inks(beetle, :ansi256))
      .print(edit alone, 0, 0)
    expect engraving(lines.join("")).size == engraving(alone.text()).size
  }
}

test "at 80 columns, a dead species' card has all of its hint until the dates have six digits" {
  species = Species {
    ..Species.founder("Chrysella", Looks { forms: [0; 6] }, :meadow),
    parent: "Silphella",
    born_in: 99_998,
  }

  expect lines_of(species, 99_999, (80, 7))[0]
    == " Chrysella died out in 99999 in the meadow · born in 99998 of Silphella esc drop"
  expect lines_of(species, 100_000, (80, 7))[0].trim_end()
    == " Chrysella died out in 100000 in the meadow · born in 99998 of Silphella   esc"
}

type Date = Int where it >= 0

test "at 80 columns or more, a card of any height gives each form or counts it" (
  forms: [Form; 6],
  date: Date,
  extra_columns: u8,
  is_revealed: Bool,
) {
  beetle = Looks { forms }
  for (rows, arose_in) in [2, 3, 4, 5, 6, 7, 8].flat_map(rows => [
    (rows, date),
    (rows, 9_999_999),
  ]) {
    species = Species { ..Species.founder("Tenebella", beetle, :pond), origins: [arose_in; 6] }
    var frame = Frame.new((80 + extra_columns / 8, rows))
    draw(edit frame, species, none, is_revealed, :ansi256)
    lines = frame.text().lines().map(line => "{line}")
    listed = lines.filter(line => {
      Trait.all.any(kind => line.contains(" {beetle.feature(kind).phrase()}"))
    })

    left_out = 6 - listed.size
    expect lines.count(line => line.contains("more")) == Int(left_out > 0)
    expect left_out == 0 or listed[listed.size - 1].ends_with(" +{left_out} more")

    // The count covers nothing.
    if is_revealed and arose_in <= 9_999_999 {
      expect listed.all(line => "{line} ".contains(" arose in {arose_in} in Tenebella "))
    }

    var alone = Frame.new((80, rows))
    portrait.engrave(beetle, rows - 1, 0.0, portrait.ghost_inks).print(edit alone, 0, 0)
    expect engraving(frame.text()).size == engraving(alone.text()).size
  }
}
