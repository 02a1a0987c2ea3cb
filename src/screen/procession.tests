import /src/app { App }
import /src/classifier/tree { Fork, Tree }
import /src/samples { cousins }

// Returns the words under the beetles, from left to right.
fn label_words(frame: Frame) -> List<Text> {
  last_row = frame.runs()[frame.rows - 1].map(run => run.text).join("")
  last_row.words().map(word => "{word}")
}

// What the label should say: who it is, and then that it's dead, accused or new.
fn due_label(marcher: Marcher, generation: Int, findings: Report) -> Text {
  name = marcher.species.name
  if marcher.is_ghost { return "{name} †" }
  if findings.focused() is some(family) and family.members.has(name) {
    worn = family.mistake.lookalikes.filter(alike => alike.bearers.has(name))
    return if worn is [chief, ..] { "{name} ✗ {chief.feature.word()}" } else { "{name} ✗" }
  }

  if marcher.species.born_in >= generation - 1 { "{name} new!" } else { name }
}

test "each beetle has its own label, whole and apart, in a parade of any size" (
  seed: Int,
  ticks: u8,
  extra_columns: u8,
) {
  var state = App(seed)
  state.toggle_reveal()
  for _ in 0..ticks { state.tick() }
  findings = state.findings() else panic("the truth is revealed")
  generation = state.world.generation
  due = state.parade.marchers.map(marcher => due_label(marcher, generation, findings)).join(" ")

  for rows in [5, 6, 7, 10] {
    var frame = Frame.new((120 + Int(extra_columns), rows))
    draw(edit frame, state.parade, generation, findings, :ansi256)

    // The screen's edges may cut the first word and the last.
    words = label_words(frame)
    expect " {due} ".contains(" {words[1..words.size - 1].join(" ")} ")
    expect words.count(word => word[0] is 'A'..='Z') >= frame.columns / (4 * rows) - 1
  }
}

test "a ghost isn't accused along with a living beetle of the same name" {
  living = cousins().living
  mismatch = Tree { leaves: ["Ann", "Bea"], forks: [Fork { upper: ["Ann"], lower: ["Bea"] }] }
  findings = Report(mismatch, living, [], [])
  expect accusation(Marcher { species: living[0] }, findings)?.text == " ✗"
  expect accusation(Marcher { species: living[0], is_ghost: true }, findings) is none
}
