import /src/anatomy/looks { Form }

fn tray(beetles: [[Form; 6]]) -> List<Specimen> {
  List.filled_by(beetles.size, i => Specimen { name: "{i}", looks: Looks { forms: beetles[i] } })
}

fn joins(specimens: [Specimen]) -> List<Text> {
  classify(specimens).forks.map(fork => "{fork.upper.join("")}+{fork.lower.join("")}")
}

test "one beetle is a tree with no families" {
  expect classify(tray([[0; 6]])) == Tree { leaves: ["0"], forks: [] }
}

test "the most similar are joined first" {
  specimens = tray([[0, 0, 0, 0, 0, 0], [1, 1, 1, 1, 1, 1], [0, 0, 0, 0, 2, 2], [1, 1, 1, 1, 1, 3]])
  expect joins(specimens) == ["1+3", "0+2", "02+13"]
  expect classify(specimens).leaves == ["0", "2", "1", "3"]
}

test "a tie goes to the earliest pair" {
  expect joins(tray([[2; 6], [2; 6], [2; 6]])) == ["0+1", "01+2"]
}

test "hidden traits have no say" {
  specimens = tray([[0, 0, 0, 0, 0, 0], [0, 0, 1, 0, 0, 0], [1, 1, 1, 0, 0, 0]])
  expect joins(mask(specimens, [])) == ["0+1", "01+2"]
  expect joins(mask(specimens, [:horns, :spots])) == ["1+2", "0+12"]
}

// A plain model: the average number of traits in which a beetle of `a` differs from one of `b`.
fn distance(beetles: [[Form; 6]], a: [Text], b: [Text]) -> F64 {
  var differences = 0
  for i, one in beetles {
    for j, other in beetles {
      if not (a.has("{i}") and b.has("{j}")) { continue }
      for at in 0..6 {
        if one[at] != other[at] { differences += 1 }
      }
    }
  }

  F64(differences) / F64(a.size * b.size)
}

test "no two groups are ever closer than the two that are joined" (beetles: [[Form; 6]; 10]) {
  result = classify(tray(beetles))
  var groups: List<List<Text>> = List.filled_by(10, i => ["{i}"])
  for fork in result.forks {
    expect groups.has(fork.upper) and groups.has(fork.lower) and fork.upper != fork.lower
    joined = distance(beetles, fork.upper, fork.lower)
    expect groups.all(a => groups.all(b => a == b or distance(beetles, a, b) >= joined))
    groups.retain(group => group != fork.upper and group != fork.lower)
    groups.push(fork.members())
  }

  expect groups == [result.leaves]
}
