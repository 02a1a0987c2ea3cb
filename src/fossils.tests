test "the record reaches back to the founder, until that's more than 1,000 generations ago" {
  var record = Record(5), ranges = List<(Int, Int)>()
  for generation in 0..=1100 {
    if generation is 0 | 30 | 1000 | 1001 | 1100 {
      ranges.push((record.start(), record.furthest()))
    }

    expect not record.has(record.start() - 1) and not record.has(generation + 1)
    record.extend()
  }

  expect ranges == [(0, 0), (0, 30), (0, 1000), (1, 1001), (100, 1100)]
}

test "each generation on record is that of a world that was left to run" {
  var record = Record(5), world = World.founded(5)
  for _ in 0..1100 { record.extend() }
  for generation in 0..=1100 {
    if generation >= 100 {
      expect record.world_in(generation).population.living == world.population.living
      expect record.world_in(generation).chronicle == world.chronicle
    }

    world = world.next()
  }
}
