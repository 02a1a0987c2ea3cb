// The fossil record: the furthest generation reached, and those just before it.
import ./evolution { Entry, World }

// How many generations are kept before the furthest. The claims below say 1000 and not `depth` on
// purpose: that's the number that users are promised, so a slip here has to fail their proofs.
pub const depth = 1000

// The oldest world comes first. They're frozen so that a copy of the record can share them.
pub type Record { pub readonly seed: Int, worlds: List<Frozen<World>> }
  // It's always full, back to generation 0 at most, and never fuller.
  claim @worlds.last() is some(last) and @worlds.size == min(last.generation, 1000) + 1
  claim every at, world in @worlds { world.generation == @worlds[0].generation + at }
  claim every world in @worlds { identical(world.value, left_to_run(@seed, world.generation)) }
  claim every at in 1..@worlds.size { @worlds[at].follows(@worlds[at - 1].value) }

// The world that the seed gives after so many generations, if it's simply left to run.
pub spec fn left_to_run(seed: Int, generations: Int) -> World {
  if generations <= 0 { World.founded(seed) } else { left_to_run(seed, generations - 1).next() }
}

// Returns a record of generation 0 alone.
pub fn Record.new(seed: Int) -> Record {
  claim result.seed == seed and result.furthest() == 0

  Record { seed, worlds: [Frozen.of(World.founded(seed))] }
}

pub fn Record.start(self) -> Int {
  claim result == max(@furthest() - 1000, 0)

  @worlds[0].generation
}

pub fn Record.furthest(self) -> Int { @worlds[@worlds.size - 1].generation }

pub fn Record.has(self, generation: Int) -> Bool {
  claim result == (generation >= 0 and 0 <= @furthest() - generation <= 1000)

  @start() <= generation <= @furthest()
}

pub fn Record.world_in(self, generation: Int) -> read World {
  require @has(generation)

  claim result.generation == generation and identical(result, left_to_run(@seed, generation))

  @worlds[generation - @start()].value
}

// Returns what turned this generation into the next.
pub fn Record.event_after(self, generation: Int) -> read Entry {
  require @start() <= generation < @furthest()

  claim result.generation == generation + 1
  claim result.event.explains(
    @world_in(generation).population,
    @world_in(generation + 1).population,
    generation + 1,
  )

  @world_in(generation + 1).chronicle.last() else panic("something happens in every generation")
}

// Reaches one generation further, and forgets the oldest if it has to.
pub fn Record.extend(edit self) {
  claim @seed == old @seed and @furthest() == (old self).furthest() + 1

  next = @world_in(@furthest()).next()
  @worlds.push(Frozen.of(next))
  if @worlds.size > depth + 1 { _ = @worlds.remove(0) }
}
