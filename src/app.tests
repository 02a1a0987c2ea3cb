import ./samples

test "a generation passes on time, unless the parade is paused" {
  var app = App(1)
  for _ in 1..ticks_per_generation { app.tick() }
  app.toggle_pause()
  for _ in 0..200 { app.tick() }
  expect app.world.generation == 30
  app.toggle_pause()
  app.tick()
  expect app.world.generation == 31
}

test "hiding traits never changes how the beetles evolve" (seed: Int, steps: [(Trait, u8); 6]) {
  var meddled = App(seed), left_alone = App(seed)
  for (kind, wait) in steps {
    meddled.toggle_hidden(kind)
    for _ in 0..wait {
      meddled.tick()
      left_alone.tick()
    }

    expect meddled.world.population.living == left_alone.world.population.living
  }
}

test "with every trait hidden, the classifier has nothing to go on but the alphabet" (seed: Int) {
  var app = App(seed)
  for kind in Trait.all { app.toggle_hidden(kind) }
  expect app.proposal().leaves.is_sorted()
  expect app.proposal().forks.all(fork => fork.lower.size == 1)

  for kind in Trait.all { app.toggle_hidden(kind) }
  expect app.proposal() == App(seed).proposal()
}

test "whichever traits are hidden, the tree is that of beetles that don't differ in them" {
  var app = App(each(1, 4)), specimens = app.world.population.specimens()
  for at, kind in Trait.all {
    if each(false, true) {
      app.toggle_hidden(kind)
      for edit specimen in specimens { specimen.looks.forms[at] = 3 }
    }
  }

  expect app.proposal() == classifier.classify(specimens)
}

test "a trait is no longer blamed once it's hidden" {
  var app = App(4), blamed_in_sight = 0
  kind = each(Trait.all)
  app.toggle_reveal()
  for _ in 0..60 {
    blamed_in_sight += app.families_blaming(kind)
    app.toggle_hidden(kind)
    expect app.families_blaming(kind) == 0
    app.toggle_hidden(kind)
    app.step()
  }

  expect blamed_in_sight > 0
}

fn App.families_blaming(self, kind: Trait) -> Int {
  found = @findings() else panic("the truth is revealed")
  found.false_families.count(family => family.members.any(name => family.blames(name, kind)))
}

test "a false family keeps the focus while it lasts, and then another takes it" {
  var app = App(4), kept = 0, passed_on = 0
  app.toggle_reveal()
  for _ in 0..40 {
    app.move_focus(-1)
    chosen = app.chosen_family
    app.step()
    found = app.findings() else panic("the truth is revealed")
    if found.false_families.any(family => family.members == chosen) {
      expect found.focused()?.members == chosen
      kept += 1
    } else if found.false_families.size > 0 {
      expect found.focused() == found.false_families[0]
      passed_on += 1
    }
  }

  expect kept > 0 and passed_on > 0
}

test "the record opens with the generations before the parade, and grows as it goes on" {
  var app = App(5)
  expect (app.record.start(), app.record.furthest()) == (0, 30)
  app.step()
  for _ in 0..ticks_per_generation { app.tick() }
  expect app.record.furthest() == 32
  expect app.world.population.living == samples.opening(5).next().next().population.living
}
