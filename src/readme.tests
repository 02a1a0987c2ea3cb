// README.md's example runs as it's shown.
import ./screen/reading { stage_lines }
import ./visitor { Visitor, down_arrow }

const readme: [u8] = embed "../README.md"

fn is_pictured(lines: Str) -> Bool { readme.contains("```text\n{lines.trim_end()}\n```") }

test "the keys that README.md gives lead to its pictures" {
  var visitor = Visitor(5)
  expect is_pictured(visitor.press(" nnr"))
  expect is_pictured(stage_lines(visitor.press("33" + down_arrow.repeat(5))).join("\n"))
  expect is_pictured(stage_lines(visitor.press("nnnnn"))[0])

  screen = visitor.press("b")
  expect screen.contains("generation 36 of 37") and screen.contains("►Elatella")
}
