import /src/classifier/tree { Fork }

fn picture(pens: [Pen], pitch: Size, root_side: RootSide) -> List<Text> {
  forks: List<Fork> = [
    Fork { upper: ["b"], lower: ["c"] },
    Fork { upper: ["a"], lower: ["b", "c"] },
  ]
  text = draw(Tree { leaves: ["a", "b", "c"], forks }, pens, 6, pitch, root_side).text()
  text.trim_end().lines().map(line => "{line.trim_end()}")
}

test "a roomy tree has each joint between its arms" {
  expect picture([Pen {}, Pen {}], 2, :left) == ["╭─────", "┤", "│  ╭──", "╰──┤", "   ╰──"]
}

test "a tight tree can face the other way" {
  expect picture([Pen {}, Pen {}], 1, :right) == ["─────┬", "──┬──╯", "──╯"]
}

test "each mark is drawn on its own fork" {
  expect picture([Pen { mark: '✗' }, Pen { mark: '✓' }], 1, :left) == ["✓─────", "╰──✗──", "   ╰──"]
}
