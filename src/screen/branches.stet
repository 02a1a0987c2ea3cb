// Draws a tree's branches with box-drawing characters.
import extra/tui { Frame, Style }
import /src/classifier/tree { Tree }

// How to draw one fork. A mark takes the place of the joint.
pub data Pen { style: Style = Style {}, mark: Char? = none }

pub type RootSide = left | right

// The top of a branch. A leaf's height is 0.
data Node { row: Int, height: Int }
data Joint { node: Node, upper: Node, lower: Node }

fn joints(shown: Tree, pitch: Size) -> List<Joint> {
  // Each branch is known by its first leaf.
  var tops = Map<Text, Node>(), found = List<Joint>()
  for at, leaf in shown.leaves { tops[leaf] = Node { row: at * pitch, height: 0 } }
  for fork in shown.forks {
    upper = tops.get(fork.upper[0]) else panic("a fork's members are leaves")
    lower = tops.get(fork.lower[0]) else panic("a fork's members are leaves")
    node = Node { row: (upper.row + lower.row) / 2, height: max(upper.height, lower.height) + 1 }
    found.push(Joint { node, upper, lower })
    tops[fork.upper[0]] = node
  }

  found
}

table mirrored(glyph: Char) -> Char {
  '╭'  => '╮'
  '╰'  => '╯'
  '┤'  => '├'
  else => glyph
}

// The leaves are `pitch` rows apart, and there's a pen for each fork.
pub fn draw(shown: Tree, pens: [Pen], width: Size, pitch: Size, root_side: RootSide) -> Frame {
  require pens.size == shown.forks.size

  var frame = Frame.new((width, shown.leaves.size * pitch))
  placed = joints(shown, pitch)
  root = placed.last() else return frame
  for at, joint in placed {
    for (column, row, glyph) in cells(joint, pens[at].mark, root.node.height, width) {
      match root_side {
        :left => frame.put(column, row, "{glyph}", pens[at].style)
        :right => frame.put(width - 1 - column, row, "{mirrored(glyph)}", pens[at].style)
      }
    }
  }

  frame
}

fn Node.column(self, root_height: Int, width: Size) -> Int {
  (root_height - @height) * width / root_height
}

// Returns the column, row and glyph of each cell of a joint and its two arms.
fn cells(joint: Joint, mark: Char?, root_height: Int, width: Size) -> List<(Int, Int, Char)> {
  spine = joint.node.column(root_height, width)
  var found = List<(Int, Int, Char)>()
  for row in joint.upper.row..joint.lower.row { found.push((spine, row, '│')) }
  for (arm, corner) in [(joint.upper, '╭'), (joint.lower, '╰')] {
    found.push((spine, arm.row, corner))
    for column in spine + 1..arm.column(root_height, width) { found.push((column, arm.row, '─')) }
  }

  junction = if joint.node.row == joint.upper.row { '┬' } else { '┤' }
  found.push((spine, joint.node.row, mark else junction))
  found
}
