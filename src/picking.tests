import random
import ./anatomy/looks { Trait }
import ./app { App }
import ./evolution { World }

// A plain model that reads only the chronicle, and never forgets. A species is known by its `path`,
// which has an s or a w for each split since the founder at which its line stayed or wandered.
data Life {
  path: Text,
  name: Text,
  born_in: Int,
  parent: Text?,
  // The generation and the species in which each form arose.
  origins: List<(Int, Text)>,
}

// Returns who lived in each generation.
fn whole_history(seed: Int, furthest: Int) -> List<List<Life>> {
  var world = World.founded(seed)
  founder = world.population.living[0].name
  origins = List.filled(6, (0, copy founder))
  var lives: List<Life> = [Life { path: "", name: founder, born_in: 0, parent: none, origins }]
  var history: List<List<Life>> = [lives]
  for now in 1..=furthest {
    world = world.next()
    match world.chronicle[world.chronicle.size - 1].event {
      :split(parent, stayer, wanderer) => {
        was = lives.remove(place_of(parent, lives))
        for (turn, born) in [("s", stayer), ("w", wanderer)] {
          var child = Life { ..was, path: was.path + turn, name: born.name, born_in: now, parent }
          child.origins[Int(born.novelty.kind)] = (now, born.name)
          lives.push(child)
        }
      }
      :changed(name, novelty, _) =>
        lives[place_of(name, lives)].origins[Int(novelty.kind)] = (now, name)
      :died(name, _) => _ = lives.remove(place_of(name, lives))
    }

    history.push(lives)
  }

  history
}

fn place_of(name: Str, lives: [Life]) -> Size {
  lives.find_where(life => life.name == name) else panic("it's alive")
}

// The pick is on the line that leads to the chosen species, and from there on stays at home.
fn on_the_line(chosen: Str, lives: [Life]) -> Life? {
  lives.first_where(life => {
    chosen.starts_with(life.path)
      or (life.path.strip_prefix(chosen) is some(rest) and not rest.has('w'))
  })
}

type Move = up | down | drop | back | step | march | jump(u8) | hide(Trait)

fn App.make(edit self, move: Move) {
  match move {
    :up => @move_pick(:up)
    :down => @move_pick(:down)
    :drop => @drop_pick()
    :back => @step_back()
    :step => @step()
    :march => {
      if @is_paused { @toggle_pause() }
      for _ in 0..app.ticks_per_generation { @tick() }
    }
    :jump(share) => {
      @ask()
      for digit in "{Int(share) * @record.furthest() / 255}".chars { @type_digit(digit) }
      @answer()
    }
    :hide(kind) => @toggle_hidden(kind)
  }
}

// Makes the moves, and compares the living and the pick with the model's after each.
fn check_moves(seed: Int, furthest: Int, moves: [Move]) {
  history = whole_history(seed, furthest + moves.size)
  var state = App(seed), chosen: Text? = none
  while state.world.generation < furthest { state.step() }
  for move in moves {
    state.make(move)
    lives = history[state.world.generation]
    shown = state.world.population.living.map(
      species => (
        copy species.name,
        species.born_in,
        copy species.parent,
        Trait.all.map(kind => (species.origin(kind), "{species.originator(kind)}")),
      )
    )

    expect shown
      == lives.map(life => (copy life.name, life.born_in, copy life.parent, copy life.origins))

    if move is :up | :down {
      chosen = lives[place_of(state.picked()?.name else panic("an arrow picks"), lives)].path
    }

    due = if chosen is some(path) and move is not :drop { on_the_line(path, lives) } else { none }
    expect state.picked()?.name == due?.name and state.pick?.name == due?.name
    if due is none { chosen = none }
  }
}

test "however time moves, the pick is where the whole history says" (seed: Int, moves: [Move; 24]) {
  check_moves(seed, 40, moves)
}

test "every species can be followed far back and forth, past its namesakes" {
  var moves = List<Move>(), rng = random.new(1)
  for _ in 0..150 {
    moves.grow_by(1 + rng.below(9), :down)
    for _ in 0..3 {
      moves.extend([:jump(u8(rng.below(256))), :back, :step, :step])
    }
  }

  check_moves(each(1, 5), 400, moves)
}
