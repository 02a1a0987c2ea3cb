// Reads a screen back as a visitor would, for the tests of what it shows.
//
// From the top, a screen has the title, the stage (the parade or a card), the cabinet (two rows of
// headings and the table), the notes and the bottom line.
import extra/tui { Frame, Run }
import ./cabinet

const title_rows = 1
const cabinet_heading_rows = 2

// From this height, the table's species are on every other row.
const roomy_screen_rows = 38

// Returns the words, with one space between each two.
pub fn squeezed(text: Str) -> Text { text.words().list().join(" ") }

// Returns just the braille, of which the portraits and the threads are made.
pub fn engraving(text: Str) -> List<Char> { text.char_list().filter(glyph => glyph is '⠁'..='⣿') }

// Returns the row of the cabinet's top edge.
pub fn cabinet_top(screen: Str) -> Size {
  screen.lines().find_where(line => line.contains("The classifier")) else panic("it's shown")
}

pub fn stage_lines(screen: Str) -> List<Text> {
  screen.lines()[title_rows..cabinet_top(screen)].map(line => "{line}")
}

pub fn stage_runs(screen: Frame) -> List<List<Run>> {
  screen.runs()[title_rows..cabinet_top(screen.text())]
}

// This has the parade's labels, or the last of a card's forms.
pub fn last_stage_line(screen: Str) -> Text { stage_lines(screen).last() else panic("it's shown") }

// Returns the words on the stage, without the pictures.
pub fn on_stage(screen: Str) -> Text {
  stage_lines(screen).join(" ").words().filter(word => engraving(word).is_empty()).join(" ")
}

pub fn below_the_parade(screen: Str) -> Text {
  screen.cut_text("The classifier").1 else panic("it's shown")
}

// Returns the lines between the cabinet's headings and the bottom line.
pub fn table_and_notes(screen: Str) -> List<Text> {
  lines = screen.lines()
  lines[cabinet_top(screen) + cabinet_heading_rows..lines.size - 1].map(line => "{line}")
}

// This has the keys, or else a question or a refusal.
pub fn bottom_line(screen: Str) -> Text { screen.lines().last() else panic("it has lines") }

// Returns the name in the row that's marked.
pub fn marked(screen: Str) -> Text? {
  rest = try screen.cut_text("►").1
  rest.cut(' ').0
}

// Returns each family of the classifier's tree, with the glyph at its fork.
pub fn drawn_families(screen: Str) -> Map<List<Text>, Char> { read_tree(cabinet_rows(screen)) }

// Reads the true tree in a mirror, which spells its names backward.
pub fn drawn_true_families(screen: Str) -> List<List<Text>> {
  mirror = cabinet_rows(screen).map(row => row.reversed().map(glyph => match glyph {
    '╮' => '╭'
    '╯' => '╰'
    '├' => '┤'
    else => glyph
  }))

  read_tree(mirror).keys().map(family => {
    family.map(name => name.char_list().reversed().map(glyph => "{glyph}").join(""))
  })
}

// Returns the rows below the cabinet's top edge, all of one width.
pub fn cabinet_rows(screen: Str) -> List<List<Char>> {
  lines = screen.lines()
  top = cabinet_top(screen)
  height = cabinet.height(if lines.size >= roomy_screen_rows { 2 } else { 1 })
  end = lines.find_where(line => line.contains("False family")) else lines.size
  lines[top + 1..min(top + height, end)].map(line => line.pad_end(200).char_list())
}

// Returns each family of the leftmost tree, with the glyph at its fork.
fn read_tree(rows: [List<Char>]) -> Map<List<Text>, Char> {
  first_forks = rows.map(row => row.find_where(glyph => glyph is '┤' | '┬' | '✓' | '✗') else 999)
  root = first_forks.find_min_by(column => column) else panic("it has rows")
  var marks = Map<List<Text>, Char>()
  _ = read_branch(rows, root, first_forks[root], edit marks)
  marks
}

// Follows a branch of a tree to the right, as a reader's eye would, and returns the names that it
// leads to. It notes the mark on each fork that it passes.
fn read_branch(
  rows: [List<Char>],
  row: Size,
  start: Size,
  edit marks: Map<List<Text>, Char>,
) -> List<Text> {
  var column = start
  while rows[row][column] == '─' { column += 1 }
  if rows[row][column] == ' ' {
    rest = rows[row][column..].map(glyph => "{glyph}").join("")
    return [rest.trim_start().cut(' ').0]
  }

  // In a tight tree, a fork can be level with its upper arm.
  var top = row, bottom = row
  while rows[top - 1][column] is '│' | '╭' { top -= 1 }
  while rows[bottom][column] != '╰' { bottom += 1 }
  upper = read_branch(rows, top, column + 1, edit marks)
  members = upper + read_branch(rows, bottom, column + 1, edit marks)
  marks[members] = if rows[row][column] == '┬' { '┤' } else { rows[row][column] }
  members
}
