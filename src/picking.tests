import random
import ./anatomy/looks { Trait }
import ./app { App }
import ./evolution { World }

// A plain model that reads only the chronicle, and never forgets. A species is known by its `path`,
// which has an s or a w for each split since the founder at which its line stayed or wandered.
data Life {
  path: Text,
  name: Text,
  born_in: Int,
  parent: Text?,
  // The generation and the species in which each form arose.
  origins: List<(Int, Text)>,
}

// Returns who lived in each generation.
fn whole_history(seed: Int, furthest: Int) -> List<List<Life>> {
  var world = World.founded(seed)
  founder = world.population.living[0].name
  origins = List.filled(6, (0, copy founder))
  var lives: List<Life> = [Life { path: "", name: founder, born_in: 0, parent: none, origins }]
  var history: List<List<Life>> = [lives]
  for now in 1..=furthest {
    world = world.next()
    match world.chronicle[world.chronicle.size - 1].event {
      :split(parent, stayer, wanderer) => {
        was = lives.remove(place_of(parent, lives))
        for (turn, born) in [("s", stayer), ("w", wanderer)] {
          var child = Life { ..was, path: was.path + turn, name: born.name, born_in: now, parent }
          child.origins[Int(born.novelty.kind)] = (now, born.name)
          lives.push(child)
        }
      }
      :changed(name, novelty, _) =>
        lives[place_of(name, lives)].origins[Int(novelty.kind)] = (now, name)
      :died(name, _) => _ = lives.remove(place_of(name, lives))
    }

    history.push(lives)
  }

  history
}

fn place_of(name: Str, lives: [Life]) -> Size {
  lives.find_where(life => life.name == name) else panic("it's alive")
}

// The pick is on the line that leads to the chosen species, and from there on stays at home.
fn on_the_line(chosen: Str, lives: [Life]) -> Life? {
  lives.first_where(life => {
    chosen.starts_with(life.path)
      or (life.path.strip_prefix(chosen) is some(rest) and not rest.has('w'))
  })
}

// Returns the last species of the line that had lived by now, and when it died out, if it has.
fn last_on_the_line(chosen: Str, history: [List<Life>], now: Int) -> (Life, Int?) {
  for generation in reverse 0..=now {
    life = on_the_line(chosen, history[generation]) else continue
    return (life, if generation < now { generation + 1 } else { none })
  }

  panic("every line starts with the founder")
}

fn Life.is_told_by(self, species: Species) -> Bool {
  origins = Trait.all.map(kind => (species.origin(kind), "{species.originator(kind)}"))
  (species.name, species.born_in, species.parent, origins) == (@name, @born_in, @parent, @origins)
}

type Move = up | down | drop | back | step | march | jump(u8) | hide(Trait)

fn App.make(edit self, move: Move) {
  match move {
    :up => @move_pick(:up)
    :down => @move_pick(:down)
    :drop => @drop_pick()
    :back => @step_back()
    :step => @step()
    :march => {
      if @is_paused { @toggle_pause() }
      for _ in 0..app.ticks_per_generation { @tick() }
    }
    :jump(share) => {
      @ask()
      for digit in "{Int(share) * @record.furthest() / 255}".chars { @type_digit(digit) }
      @answer()
    }
    :hide(kind) => @toggle_hidden(kind)
  }
}

// Makes the moves, and compares the living and the pick with the model's after each.
fn check_moves(seed: Int, furthest: Int, moves: [Move]) {
  history = whole_history(seed, furthest + moves.size)
  var state = App(seed), chosen: Text? = none
  while state.world.generation < furthest { state.step() }
  for move in moves {
    state.make(move)
    lives = history[state.world.generation]
    expect state.world.population.living.size == lives.size
    for at, species in state.world.population.living { expect lives[at].is_told_by(species) }

    if move is :up | :down {
      chosen = lives[place_of(state.picked()?.name else panic("an arrow picks"), lives)].path
    }

    if move is :drop { chosen = none }
    if chosen is some(path) {
      (due, died_in) = last_on_the_line(path, history, state.world.generation)
      expect state.picked() is some(species) and due.is_told_by(species)
      expect state.pick?.died_in() == died_in
      expect state.pick?.living_name() == on_the_line(path, lives)?.name
    } else {
      expect state.picked() is none and state.pick is none
    }
  }
}

test "however time moves, the pick is where the whole history says" (seed: Int, moves: [Move; 24]) {
  check_moves(seed, 40, moves)
}

test "every species can be followed far back and forth, past its namesakes" {
  var moves = List<Move>(), rng = random.new(1)
  for _ in 0..150 {
    moves.grow_by(1 + rng.below(9), :down)
    for _ in 0..3 {
      moves.extend([:jump(u8(rng.below(256))), :back, :step, :step])
    }
  }

  check_moves(each(1, 5), 400, moves)
}
