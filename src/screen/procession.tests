import /src/app { App }
import /src/classifier/tree { Fork, Tree }
import /src/samples { cousins }
import /src/visitor { Visitor, fooled_twice }
import ./reading { engraving }

with Palette = palette.Colors { support: :ansi256 }

// Returns the words under the beetles, from left to right.
fn label_words(frame: Frame) -> List<Text> {
  last_row = frame.runs()[frame.rows - 1].map(run => run.text).join("")
  last_row.words().map(word => "{word}")
}

// What the label should say: who it is, and then that it's dead, accused or new.
fn due_label(marcher: Marcher, generation: Int, findings: Report) -> Text {
  name = marcher.species.name
  if marcher.is_ghost { return "{name} †" }
  if findings.focused() is some(family) and family.members.has(name) {
    worn = family.mistake.lookalikes.filter(alike => alike.bearers.has(name))
    return if worn is [chief, ..] { "{name} ✗ {chief.feature.word()}" } else { "{name} ✗" }
  }

  if marcher.species.born_in >= generation - 1 { "{name} new!" } else { name }
}

test "the beetles march, and give way to the tree on a short screen" {
  var visitor = Visitor(1)
  before = engraving(visitor.wait(0))
  expect before.size > 100 and engraving(visitor.wait(2)) != before

  visitor.session.resize((80, 17))
  screen = visitor.wait(0)
  expect engraving(screen).is_empty()
  expect visitor.state.proposal().leaves.all(name => screen.contains(name))
}

test "each beetle has its own label, whole and apart, in a parade of any size" (
  seed: Int,
  ticks: u8,
  extra_columns: u8,
) {
  var state = App(seed)
  state.toggle_reveal()
  for _ in 0..ticks { state.tick() }
  findings = state.findings() else panic("the truth is revealed")
  generation = state.world.generation
  due = state.parade.marchers.map(marcher => due_label(marcher, generation, findings)).join(" ")

  for rows in [5, 6, 7, 10] {
    var frame = Frame.new((120 + Int(extra_columns), rows))
    draw(edit frame, state.parade, generation, findings)

    // The screen's edges may cut the first word and the last.
    words = label_words(frame)
    expect " {due} ".contains(" {words[1..words.size - 1].join(" ")} ")
    expect words.count(word => word[0] is 'A'..='Z') >= frame.columns / (4 * rows) - 1
  }
}

test "two long labels side by side are both whole in the smallest parade" {
  var visitor = Visitor(5, (80, 22))
  screen = visitor.press(" rn")
  expect screen.contains("Bombator ✗ spade ") and screen.contains(" Silphula ✗ spade")
}

test "the first false family has a lookalike, and its members wear it in the parade" {
  var visitor = fooled_twice()
  visitor.session.resize((600, 24))
  chief = visitor.findings().false_families[0].mistake.lookalikes[0]
  screen = visitor.press("")
  expect chief.bearers.all(name => screen.contains("{name} ✗ {chief.feature.word()}"))
}

test "a ghost stays a ghost when a new species is given its name" {
  var visitor = Visitor(1, (600, 24))
  visitor.step_to(203)
  expect visitor.press(" ").contains("203 Noctites dies out")
  screen = visitor.press("n")
  expect screen.contains("Noctites (") and screen.contains("Noctites †")
}

test "a ghost isn't accused along with a living beetle of the same name" {
  living = cousins().living
  mismatch = Tree { leaves: ["Ann", "Bea"], forks: [Fork { upper: ["Ann"], lower: ["Bea"] }] }
  findings = Report(mismatch, living, [], [])
  expect accusation(Marcher { species: living[0] }, findings)?.text == " ✗"
  expect accusation(Marcher { species: living[0], is_ghost: true }, findings) is none
}
