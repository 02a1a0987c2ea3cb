import ./anatomy/looks { Looks }
import ./classifier/classifier
import ./evolution { World }
import ./samples { cousins }

const eve = Ancestor { name: "Eve", split_in: 1 }

fn verdict_on(upper: List<Text>, lower: List<Text>) -> Verdict {
  judge(Fork { upper, lower }, cousins().living, [])
}

test "all the living descendants of an ancestor are a family, however they were joined" {
  expect verdict_on(["Ann"], ["Cat"]) == :correct(Ancestor { name: "North", split_in: 2 })
  expect verdict_on(["Ann", "Bea"], ["Cat", "Dot"]) == :correct(eve)
}

test "a family that leaves out a descendant is false" {
  expect verdict_on(["Ann", "Cat"], ["Bea"])
    == :mistaken(Mistake { nearest: eve, left_out: ["Dot"], lookalikes: [] })
}

test "a false family comes true when the one that it left out dies" {
  var population = cousins()
  population.die_out(2)
  expect judge(Fork { upper: ["Ann", "Cat"], lower: ["Bea"] }, population.living, [])
    == :correct(eve)
  expect head_of(["Ann", "Cat", "Bea", "Dot"], population.living) is none
}

test "a form that arose twice is blamed, unless it was hidden" {
  oars = Feature { kind: :legs, form: 3 }
  var population = cousins()
  population.change(0, oars, 4)
  population.change(3, oars, 5)
  fork = Fork { upper: ["Ann"], lower: ["Bea"] }
  expect explain(fork, population.living, []).lookalikes
    == [Lookalike { feature: oars, bearers: ["Ann", "Bea"], arose_in: [4, 5] }]
  expect explain(fork, population.living, [:legs]).lookalikes.is_empty()
}

test "a form that's lost and regained has arisen again" {
  stubs = Feature { kind: :legs, form: 0 }
  var population = cousins()
  population.change(0, Feature { kind: :legs, form: 3 }, 4)
  population.change(0, stubs, 5)
  expect explain(Fork { upper: ["Ann"], lower: ["Dot", "Bea"] }, population.living, []).lookalikes
    == [Lookalike { feature: stubs, bearers: ["Ann", "Dot", "Bea"], arose_in: [0, 5] }]
}

// A plain model that reads only the chronicle, and never forgets. A line's `path` spells out every
// turn taken since the founder, so its ancestors are the prefixes of that. `sources` names, for
// each trait, the mutation that it was inherited from. `elders` names the species at each turn.
data Line { path: Text, looks: Looks, sources: List<Text>, elders: List<Text> = [] }

fn Line.after(self, turn: Str, novelty: Feature, generation: Int) -> Line {
  var line = Line { ..self, path: @path + turn }
  line.looks.forms[Int(novelty.kind)] = novelty.form
  line.sources[Int(novelty.kind)] = "{line.path} in {generation}"
  line
}

fn follow(edit lines: Map<Text, Line>, entry: evolution.Entry) {
  match entry.event {
    :split(parent, stayer, wanderer) => {
      var line = lines.swap_remove(parent) else panic("the parent was alive")
      line.elders.push(parent)
      lines[stayer.name] = line.after("s", stayer.novelty, entry.generation)
      lines[wanderer.name] = line.after("w", wanderer.novelty, entry.generation)
    }
    :changed(name, novelty, _) =>
      lines[name] = line_of(lines, name).after("", novelty, entry.generation)
    :died(name, _) => _ = lines.swap_remove(name)
  }
}

fn line_of(lines: Map<Text, Line>, name: Str) -> Line { lines.get(name) else panic("it's alive") }

fn is_family(lines: Map<Text, Line>, family: [Text]) -> Bool {
  path = line_of(lines, family[0]).path
  any size in 0..path.size {
    lines.all((name, line) => family.has(name) == line.path.starts_with(path.first_bytes(size)))
  }
}

// Returns the name of the family's nearest common ancestor, and of its other living descendants.
fn nearest_kin(lines: Map<Text, Line>, family: [Text]) -> (Text, List<Text>) {
  first = line_of(lines, family[0])
  var shared = copy first.path
  while not family.all(name => line_of(lines, name).path.starts_with(shared)) { _ = shared.pop() }
  kin = lines.keys()
    .filter(name => line_of(lines, name).path.starts_with(shared) and not family.has(name))
  (first.elders[shared.size], kin.sorted())
}

fn convergences(lines: Map<Text, Line>, fork: Fork) -> Set<(Text, Feature)> {
  var found = Set<(Text, Feature)>()
  for one in fork.upper {
    for other in fork.lower {
      (a, b) = (line_of(lines, one), line_of(lines, other))
      for at, kind in Trait.all {
        if a.looks.forms[at] == b.looks.forms[at] and a.sources[at] != b.sources[at] {
          found.extend([(copy one, a.looks.feature(kind)), (copy other, b.looks.feature(kind))])
        }
      }
    }
  }

  found
}

test "verdicts agree with the whole history, and the classifier is only sometimes fooled" {
  var world = World.founded(each(1, 2, 3)), right = 0, wrong = 0, fooled = 0
  founder = world.population.living[0]
  var lines = Map<Text, Line>()
  lines[founder.name] = Line { path: "", looks: founder.looks, sources: List.filled(6, Text()) }
  for _ in 0..400 {
    world = world.next()
    follow(edit lines, world.chronicle[world.chronicle.size - 1])
    for fork in classifier.classify(world.population.specimens()).forks {
      verdict = judge(fork, world.population.living, [])
      expect (verdict is :correct(_)) == is_family(lines, fork.members())
      :mistaken(mistake) = verdict else {
        right += 1
        continue
      }

      blamed =
        mistake.lookalikes.flat_map(alike => alike.bearers.map(name => (copy name, alike.feature)))
      expect Set.of(blamed) == convergences(lines, fork)
      expect mistake.left_out.size > 0 and is_family(lines, fork.members() + mistake.left_out)
      expect (mistake.nearest.name, mistake.left_out.sorted()) == nearest_kin(lines, fork.members())
      wrong += 1
      if blamed.size > 0 { fooled += 1 }
    }
  }

  expect 2 * wrong < right < 6 * wrong
  expect 3 * fooled > 2 * wrong
}
