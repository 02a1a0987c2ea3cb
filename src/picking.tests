import random
import ./anatomy/looks { Trait }
import ./app { App }
import ./evolution { World }
import ./screen/reading { marked, on_stage }
import ./visitor { Visitor, down_arrow, escape, mourning_elatella, paused, up_arrow }

// A plain model that reads only the chronicle, and never forgets. A species is known by its `path`,
// which has an s or a w for each split since the founder at which its line stayed or wandered.
data Life {
  path: Text,
  name: Text,
  born_in: Int,
  parent: Text?,
  // The generation and the species in which each form arose.
  origins: List<(Int, Text)>,
}

// Returns who lived in each generation.
fn whole_history(seed: Int, furthest: Int) -> List<List<Life>> {
  var world = World.founded(seed)
  founder = world.population.living[0].name
  origins = List.filled(6, (0, copy founder))
  var lives: List<Life> = [Life { path: "", name: founder, born_in: 0, parent: none, origins }]
  var history: List<List<Life>> = [lives]
  for now in 1..=furthest {
    world = world.next()
    match world.chronicle[world.chronicle.size - 1].event {
      :split(parent, stayer, wanderer) => {
        was = lives.remove(place_of(parent, lives))
        for (turn, born) in [("s", stayer), ("w", wanderer)] {
          var child = Life { ..was, path: was.path + turn, name: born.name, born_in: now, parent }
          child.origins[Int(born.novelty.kind)] = (now, born.name)
          lives.push(child)
        }
      }
      :changed(name, novelty, _) =>
        lives[place_of(name, lives)].origins[Int(novelty.kind)] = (now, name)
      :died(name, _) => _ = lives.remove(place_of(name, lives))
    }

    history.push(lives)
  }

  history
}

fn place_of(name: Str, lives: [Life]) -> Size {
  lives.find_where(life => life.name == name) else panic("it's alive")
}

// The pick is on the line that leads to the chosen species, and from there on stays at home.
fn on_the_line(chosen: Str, lives: [Life]) -> Life? {
  lives.first_where(life => {
    chosen.starts_with(life.path)
      or (life.path.strip_prefix(chosen) is some(rest) and not rest.has('w'))
  })
}

// Returns the last species of the line that had lived by now, and when it died out, if it has.
fn last_on_the_line(chosen: Str, history: [List<Life>], now: Int) -> (Life, Int?) {
  for generation in reverse 0..=now {
    life = on_the_line(chosen, history[generation]) else continue
    return (life, if generation < now { generation + 1 } else { none })
  }

  panic("every line starts with the founder")
}

fn Life.is_told_by(self, species: Species) -> Bool {
  origins = Trait.all.map(kind => (species.origin(kind), "{species.originator(kind)}"))
  (species.name, species.born_in, species.parent, origins) == (@name, @born_in, @parent, @origins)
}

type Move = up | down | drop | back | step | march | jump(u8) | hide(Trait)

fn App.make(edit self, move: Move) {
  match move {
    :up => @move_pick(:up)
    :down => @move_pick(:down)
    :drop => @drop_pick()
    :back => @step_back()
    :step => @step()
    :march => {
      if @is_paused { @toggle_pause() }
      for _ in 0..app.ticks_per_generation { @tick() }
    }
    :jump(share) => {
      @ask()
      for digit in "{Int(share) * @record.furthest() / 255}".chars { @type_digit(digit) }
      @answer()
    }
    :hide(kind) => @toggle_hidden(kind)
  }
}

// Makes the moves, and compares the living and the pick with the model's after each.
fn check_moves(seed: Int, furthest: Int, moves: [Move]) {
  history = whole_history(seed, furthest + moves.size)
  var state = App(seed), chosen: Text? = none
  while state.world.generation < furthest { state.step() }
  for move in moves {
    state.make(move)
    lives = history[state.world.generation]
    expect state.world.population.living.size == lives.size
    for at, species in state.world.population.living { expect lives[at].is_told_by(species) }

    if move is :up | :down {
      chosen = lives[place_of(state.picked()?.name else panic("an arrow picks"), lives)].path
    }

    if move is :drop { chosen = none }
    if chosen is some(path) {
      (due, died_in) = last_on_the_line(path, history, state.world.generation)
      expect state.picked() is some(species) and due.is_told_by(species)
      expect state.pick?.died_in() == died_in
      expect state.pick?.living_name() == on_the_line(path, lives)?.name
    } else {
      expect state.picked() is none and state.pick is none
    }
  }
}

test "however time moves, the pick is where the whole history says" (seed: Int, moves: [Move; 24]) {
  check_moves(seed, 40, moves)
}

test "every species can be followed far back and forth, past its namesakes" {
  var moves = List<Move>(), rng = random.new(1)
  for _ in 0..150 {
    moves.grow_by(1 + rng.below(9), :down)
    for _ in 0..3 {
      moves.extend([:jump(u8(rng.below(256))), :back, :step, :step])
    }
  }

  check_moves(each(1, 5), 400, moves)
}

test "the arrows go round the table from either end, Esc drops the pick, and none of them pauses" {
  var visitor = Visitor(5)
  rows = visitor.state.proposal().leaves
  expect marked(visitor.press("")) is none
  for name in rows + rows { expect marked(visitor.press(down_arrow)) == name }
  expect marked(visitor.press(escape)) is none
  for name in (rows + rows).reversed() { expect marked(visitor.press(up_arrow)) == name }
  expect not visitor.state.is_paused and visitor.press("").count("►") == 1
}

test "from a dead species' card, the arrows pick the table's top row or its bottom one" {
  var visitor = mourning_elatella()
  (key, name) = each((down_arrow, "Aurides"), (up_arrow, "Quisodes"))
  screen = visitor.press(key)
  expect marked(screen) == name and on_stage(screen).starts_with("{name} lives")
}

test "hiding a trait keeps the same species picked, and so does canceling a question" {
  var visitor = paused(5)
  _ = visitor.pick("Elatella")
  for key in "123456".chars { expect marked(visitor.press("{key}")) == "Elatella" }
  expect marked(visitor.press("g{escape}")) == "Elatella"
}

test "the pick goes back to its ancestors, and forward to the species that was picked" {
  var visitor = paused(5)
  expect marked(visitor.press("n".repeat(12) + "r" + down_arrow.repeat(5))) == "Scarola"
  expect marked(visitor.go_to(37)) == "Mordomus"
  var screen = visitor.go_to(27)
  expect marked(screen) == "Silphola" and screen.contains("generation 27 of 42")
  screen = visitor.press("g\r")
  expect marked(screen) == "Scarola" and screen.contains("generation 42 · ")

  _ = visitor.go_to(27)
  _ = visitor.press(escape)
  _ = visitor.pick("Silphola")
  expect marked(visitor.go_to(42)) == "Bombator"
}

test "a dead pick goes back to its ancestors, and forward to its death and not to its sister" {
  var visitor = paused(5)
  expect marked(visitor.press(down_arrow.repeat(4))) == "Ptinola"
  dead = on_stage(visitor.press("nn"))
  expect dead.starts_with("Ptinola died out in 32 in the pond")

  earlier = visitor.go_to(20)
  expect marked(earlier) == "Pimator" and on_stage(earlier).starts_with("Pimator lives")
  screen = visitor.press("g\r")
  expect screen.contains("generation 32 · ") and on_stage(screen) == dead
  expect visitor.state.proposal().leaves.has("Elatella") and marked(screen) is none
}

test "a namesake is a stranger to the pick" {
  var visitor = paused(1)
  visitor.step_to(204)
  _ = visitor.press("r")
  expect visitor.pick("Noctites").contains("born in 204 of Ptinula")
  expect marked(visitor.go_to(202)) == "Ptinula"
  expect visitor.pick("Noctites").contains("born in 191 of Troxana")
  screen = visitor.go_to(204)
  expect marked(screen) is none and screen.contains("Noctites died out in 203")
  expect screen.contains("born in 191 of Troxana")
  expect marked(visitor.go_to(202)) == "Noctites"

  // The arrows don't start from the namesake's row either.
  _ = visitor.go_to(204)
  rows = visitor.state.proposal().leaves
  (key, row) = each((down_arrow, 0), (up_arrow, rows.size - 1))
  expect marked(visitor.press(key)) == rows[row]
}
