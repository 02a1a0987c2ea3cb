// Travel through the fossil record, by b and by g's question.
import ./app
import ./evolution { World }
import ./screen/reading {
  below_the_parade, bottom_line, cabinet_rows, drawn_families, last_stage_line, squeezed,
}
import ./visitor { Visitor, backspace, down_arrow, escape, left_arrow, paused, up_arrow }

// What a terminal that marks pastes sends for one.
fn pasted(text: Str) -> Text { "\x1b[200~{text}\x1b[201~" }

// Going back with b.

test "b goes back to a generation as it was, and n goes on beyond the furthest" {
  var visitor = paused(5)
  screen = visitor.press("bbb")
  expect screen.contains("generation 27 of 30 · 7 species")
  expect drawn_families(screen).keys().max_by(family => family.size)?.sorted()
    == ["Elatella", "Gemmola", "Ptinola", "Silphola", "Umbrax", "Xylina", "Zabrisca"]
  expect squeezed(screen).contains("Silphola spike dots oar boxy plum short")
  expect screen.lines()
      .first_where(line => line.starts_with(" 2"))
      ?.starts_with(" 27 Chrysola dies")
    == true
  expect not screen.contains("Bombator") and not screen.contains("Mordomus")

  later = visitor.press("nnnn")
  expect later.contains("generation 31 · ")
  expect later.contains("31 Umbrax → Silphula") and later.contains("+ Aurides")
  var direct = paused(5)
  expect cabinet_rows(later) == cabinet_rows(direct.press("n"))
}

test "b pauses, clears the parade of ghosts and the unborn, and keeps my settings" {
  var visitor = Visitor(5, (600, 24))
  expect last_stage_line(visitor.press("nnnnnnn3r")).contains("†")
  screen = visitor.press("b")
  expect screen.contains("paused") and screen.contains("True ancestry")
  expect visitor.state.hidden == [:legs]
  labels = last_stage_line(screen)
  marching = labels.words().filter(word => word[0] is 'A'..='Z').map(word => "{word}")
  expect not labels.contains("†")
  expect Set.of(marching[..marching.size - 1]) == Set.of(visitor.state.proposal().leaves)
}

test "generation 0 has the founder and no families, and b stays there and says why" {
  var visitor = paused(5)
  concealed = visitor.press("b".repeat(30))
  expect concealed.contains("generation 0 of 30 · 1 species")
  expect concealed.contains("no families yet")
  expect concealed.contains(World.founded(5).population.living[0].name)

  revealed = visitor.press("r")
  expect revealed.contains("no families yet") and not revealed.contains("✓")
  refused = visitor.press("b")
  expect refused.contains("generation 0 of 30") and refused.contains("The record starts here")

  screen = visitor.press("n")
  expect screen.contains("2 species") and screen.contains("1 of 1 correct")
  expect not screen.contains("The record starts")
  expect visitor.press("r").contains("proposes 1 family")
}

test "in the past, the trees and the notes are those that were shown at the time" {
  var visitor = paused(each(2, 5)), seen = List<Text>()
  _ = visitor.press("r2")
  for _ in 0..20 { seen.push(below_the_parade(visitor.press("n"))) }
  _ = visitor.press("n")
  for screen in seen.reversed() { expect below_the_parade(visitor.press("b")) == screen }
}

// Asking for a generation with g.

test "g pauses and asks, and then only digits, Backspace, Enter and Esc act" {
  var visitor = Visitor(5)
  asked = visitor.press("g")
  expect asked.contains("paused") and asked.contains("(0 to 30)")
  expect visitor.press("12{backspace}7").contains("? 17 ")
  before = visitor.press("")
  expect visitor.press("nq rbg-{left_arrow}{up_arrow}{down_arrow}\x1a") == before

  screen = visitor.press("\r")
  expect screen.contains("generation 17 of 30") and not visitor.session.has_quit()
  expect visitor.state.hidden.is_empty()
  expect visitor.press("g3{escape}") == screen
  expect visitor.press("g123\x08\r").contains("generation 12 of 30")
  expect visitor.press("g{backspace}\r").contains("generation 30 · ")
  expect visitor.press("g{"0".repeat(30)}27\r").contains("generation 27 of 30")
}

test "g refuses what's outside the record, and marching goes on from its start" {
  var visitor = paused(5)
  visitor.step_to(1100)
  at_rest = visitor.press("")
  before = at_rest.cut_text(bottom_line(at_rest)).0
  expect visitor.press("g").contains("(100 to 1100)")
  _ = visitor.press(escape)
  for number in ["99", "1101", "9".repeat(30), "9".repeat(200)] {
    question = bottom_line(visitor.press("g{number}"))
    expect question.contains("{number.last_bytes(8)} ") and question.contains("esc cancel")
    screen = visitor.press("\r")
    expect screen.starts_with(before) and screen.contains("outside the record")
    expect visitor.state.typed is none
  }

  expect visitor.go_to(100).contains("generation 100 of 1100")
  screen = visitor.press("b")
  expect screen.contains("generation 100 of 1100") and screen.contains("The record starts here")
  _ = visitor.press(" ")
  expect visitor.wait(app.ticks_per_generation - 1).contains("generation 100 of 1100")
  expect visitor.wait(1).contains("generation 101 of 1100")
}

test "a refusal says where the record starts, before it's full and after" {
  var visitor = paused(5)
  _ = visitor.go_to(0)
  expect bottom_line(visitor.press("b"))
    == " The record starts here, with the founder. Nothing came before."

  visitor.step_to(1030)
  _ = visitor.go_to(30)
  screen = visitor.press("b")
  expect screen.contains("generation 30 of 1030")
  expect bottom_line(screen) == " The record starts here, 1,000 generations before the furthest."
  expect bottom_line(visitor.go_to(29)) == " That's outside the record, which runs from 30 to 1030."
}

test "a generation that's travelled to has its full time, and staying put changes nothing" {
  var visitor = Visitor(5)
  _ = visitor.wait(10)
  before = visitor.press(" ")
  expect visitor.go_to(30) == before and visitor.state.ticks == 10
  _ = visitor.go_to(12)
  expect visitor.state.ticks == 0
}

// Pasting.

test "a pasted number counts as typed, and its line end isn't Enter" {
  var visitor = paused(5)
  _ = visitor.go_to(5)
  asked = visitor.press("g" + pasted("12" + each("\n", "\r", "\r\n")))
  expect asked.contains("? 12 ") and asked.contains("generation 5 of 30")
  expect visitor.press("\r").contains("generation 12 of 30 · 10 species")
  expect visitor.press("g2{pasted("71")}{backspace}\r").contains("generation 27 of 30")
}

test "a paste's letters are never keys, and its digits act only while g asks" {
  var visitor = paused(5)
  before = visitor.press("")
  expect visitor.press(pasted("n2q")) == before and not visitor.session.has_quit()
  expect visitor.press("g" + pasted("n1 q7r")).contains("? 17 ")
  expect visitor.press("\r").contains("generation 17 of 30") and not visitor.state.is_revealed

  refused = visitor.press("g{pasted("9".repeat(20_000))}\r")
  expect refused.contains("outside the record") and refused.contains("generation 17 of 30")
  expect visitor.press(pasted("1")) == refused
}

test "whenever it comes, any paste does just what typing its digits into a question would" (
  choices: [u8; 5],
  asks: Bool,
  pieces: List<u8>,
  other: Char,
) {
  keys = [" ", "n", "r", "3", "g", "g7", "g99\r", "\r", escape, down_arrow]
  scraps = "0129ngq -٣２\r\n\x03\x1a{backspace}{escape}[{other}".char_list()
  text = pieces.map(piece => "{scraps[piece % scraps.size]}").join("")
  before = choices.map(choice => copy keys[choice % keys.size]).join("")
    + if asks { "g" } else { "" }

  var paster = Visitor(5), typist = Visitor(5)
  _ = (paster.press(before), typist.press(before))
  digits = text.char_list().filter(glyph => glyph is '0'..='9').map(digit => "{digit}").join("")
  typed = if typist.state.typed is none { "" } else { digits }
  expect paster.press(pasted(text)) == typist.press(typed)
  expect paster.state.typed == typist.state.typed and not paster.session.has_quit()

  // Nothing has changed out of sight either.
  expect paster.press("\rn") == typist.press("\rn")
}
