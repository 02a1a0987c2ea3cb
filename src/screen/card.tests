import /src/anatomy/looks { Form, Looks }
import /src/habitat { Habitat }

// Returns the lines of a card, in the room that it has at 80 by 24, or more.
fn lines_of(species: Species, size: (Int, Int)) -> List<Text> {
  var frame = Frame.new(size)
  draw(edit frame, species, none, true)
  frame.text().lines().map(line => "{line}")
}

fn dot_count(text: Str) -> Int { text.char_list().count(glyph => glyph is '⠁'..='⣿') }

test "any card is whole, with the longest names and dates" (forms: [Form; 6], home: Habitat) {
  beetle = Looks { forms }
  species = Species {
    ..Species.founder("Tenebella", beetle, home),
    name: "Chrysella",
    parent: "Silphella",
    born_in: 9_999_006,
    origins: [9_999_000, 9_999_001, 9_999_002, 9_999_003, 9_999_004, 9_999_005],
  }

  for size in [(80, 7), (120, 10), (240, 20)] {
    lines = lines_of(species, size)
    expect lines[0].contains("Chrysella lives {home.place} · born in 9999006 of Silphella")
    expect lines[0].contains(" esc drop")
    for at, kind in Trait.all {
      expect lines.any(line => {
        line.contains(" {beetle.feature(kind).phrase()} ")
          and line.contains(" arose in 999900{at} in Tenebella")
      })
    }

    var alone = Frame.new(size)
    portrait.engrave(beetle, size.1 - 1, 0.0, portrait.natural_inks(beetle)).print(edit alone, 0, 0)
    expect dot_count(lines.join("")) == dot_count(alone.text())
  }
}
