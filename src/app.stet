// The toy's state, and what time and the keys do to it. It knows nothing about the screen.
import ./anatomy/looks { Trait }
import ./ancestry { Species }
import ./classifier/classifier
import ./classifier/tree { Tree }
import ./evolution { World }
import ./fossils { Record }
import ./parade { Parade }
import ./picking { Pick }
import ./report { Report }
import ./trail { Choice }
import ./verdict

pub const ticks_per_generation = 64
const ticks_per_join = 4

// The parade opens after this many generations, so that there's already a tree to puzzle over.
const prehistory = 30

// Why a journey wasn't made.
pub type Refusal = at_the_start | outside_the_record

pub type App {
  // The screen copies its state at each event, and this keeps the record out of that.
  pub readonly record: Frozen<Record>,
  // The generation that's shown.
  pub readonly world: World,
  // How far the present generation has run.
  pub readonly ticks: Size = 0,
  pub readonly parade: Parade,
  pub readonly is_paused: Bool = false,
  pub readonly hidden: List<Trait> = [],
  pub readonly is_revealed: Bool = false,
  pub readonly pick: Pick? = none,
  // What an arrow last picked. It means nothing while there's no pick.
  pub readonly choice: ProofOnly<Choice> = proof_only(Choice { name: "", generation: 0 }),
  // The digits typed so far, while the user is being asked for a generation.
  pub readonly typed: Text? = none,
  pub readonly refusal: Refusal? = none,
  // The members of the false family that the user last chose to look at.
  chosen_family: List<Text> = [],
  // How long the classifier has been working on its present tree.
  sorting_ticks: Size = 0,
}
  // A generation is the same however it was reached.
  claim @record.has(@world.generation)
  claim identical(@world, fossils.left_to_run(@record.seed, @world.generation))
  claim every method { @record.seed == old @record.seed }
  claim every method {
    @record.furthest() == max((old @record).furthest(), @world.generation)
  }

  // The next generation is never overdue.
  claim @sorting_ticks <= @ticks < ticks_per_generation
  // Only time and travel change the generation. Hiding a trait can't touch it, or even delay it.
  claim every method except [tick, step, next_generation, step_back, answer, go_to, turn_to] {
    identical(@world, old @world) and @ticks == old @ticks
  }

  // The pick is a living species or one that has really died out, and only the arrows can take it
  // off its true line.
  claim if @pick is some(pick) { pick.is_true_in(@record.seed, @world.generation) }
  claim every method except [move_pick] {
    if @pick is some(pick) {
      (old @pick) is some(was)
        and picking.is_on_line(@record.seed, old @world.generation, was, @world.generation, pick)
    }
  }

  // Where it is depends on what an arrow last picked, and not on the journey since.
  claim if @pick is some(pick) {
    trail.leads_to(@record.seed, @choice, @world.generation, pick)
  }
  claim every method except [move_pick] { @choice == old @choice }

  // It's dropped only by the user.
  claim every method except [drop_pick] { (old @pick) is none or @pick is not none }

  // Only toggling the pause, stepping back and asking for a generation stop or start the parade.
  claim every method except [toggle_pause, step_back, ask] { @is_paused == old @is_paused }

  // A trait stays hidden, and the truth concealed, until the user says otherwise.
  claim every method except [toggle_hidden] { @hidden == old @hidden }
  claim every method except [toggle_reveal] { @is_revealed == old @is_revealed }

pub fn App.new(seed: Int) -> App {
  claim result.record.seed == seed

  var record = Record(seed)
  for _ in 0..prehistory { record.extend() }
  world = record.world_in(prehistory)
  App { parade: Parade(world.population), world, record: Frozen.of(record) }
}

pub fn App.tick(edit self) {
  claim never panics except [evolution.count_is_full]

  // What time does to the world depends on the pause, and on no other choice of the user's.
  spec is_due = not (old @is_paused) and (old @ticks) + 1 == ticks_per_generation
  claim identical(@world, if is_due { (old @world).next() } else { old @world })
  claim @ticks == if is_due { 0 } else if old @is_paused { old @ticks } else { old @ticks + 1 }

  if @is_paused { return }
  @parade.tick(@world.population)
  if @ticks + 1 == ticks_per_generation { return @next_generation() }
  @ticks += 1
  @sorting_ticks += 1
}

// Skips to the next generation. The parade moves up too, or a paused one would fill with ghosts.
pub fn App.step(edit self) {
  claim identical(@world, (old @world).next()) and @ticks == 0

  @next_generation()
  @parade.admit(@world.population)
}

fn App.next_generation(edit self) {
  claim identical(@world, (old @world).next()) and @ticks == 0

  if @world.generation == @record.furthest() { @record.edit_value(record => record.extend()) }
  @turn_to(@world.generation + 1)
  @parade.refresh(@world.population)
}

// The world and its clock are just what a tick, a step, both or neither would have left.
pub spec fn App.has_moved_on(self, earlier: App, has_ticked: Bool, has_stepped: Bool) -> Bool {
  ticks = earlier.ticks + Int(has_ticked and not earlier.is_paused)
  world = if ticks == ticks_per_generation { earlier.world.next() } else { earlier.world }
  if has_stepped {
    identical(@world, world.next()) and @ticks == 0
  } else {
    identical(@world, world) and @ticks == ticks % ticks_per_generation
  }
}

pub fn App.toggle_pause(edit self) { @is_paused = not @is_paused }

// Returns the fork that the classifier is shown working on, which is past the last one once it has
// finished. A paused screen always shows the finished tree.
pub fn App.join_in_hand(self) -> Size? {
  if @is_paused { none } else { @sorting_ticks / ticks_per_join }
}

// Every change of generation comes through here, so the pick can't be left behind.
fn App.turn_to(edit self, generation: Int) {
  require @record.has(generation)

  if @pick is some(pick) {
    @pick = pick.carried(@record, @world.generation, generation, @choice)
  }

  @world = @record.world_in(generation)
  @ticks = 0
  @sorting_ticks = 0
}

// Pauses, and goes back one generation if the record does.
pub fn App.step_back(edit self) {
  spec is_at_start = (old @world.generation) == (old @record).start()
  claim @is_paused and @world.generation == (old @world.generation) - Int(not is_at_start)
  claim if is_at_start { @refusal == :at_the_start } else { @parade.has_only(@world.population) }

  @is_paused = true
  if @world.generation == @record.start() {
    @refusal = :at_the_start
  } else {
    @go_to(@world.generation - 1)
  }
}

// Pauses, and asks which generation to go to.
pub fn App.ask(edit self) {
  @is_paused = true
  @typed = ""
}

pub fn App.type_digit(edit self, digit: Char) {
  if edit @typed is some(digits) { digits.push_char(digit) }
}

pub fn App.paste(edit self, text: Str) {
  // It adds its digits to an open question, in order, and does nothing else.
  claim identical(self, App { ..old self, typed: @typed })
  claim match old @typed {
    some(earlier) => @typed is some(digits)
      and digits.bytes == earlier.bytes + text.bytes.filter(byte => byte is '0'..='9')
    none => @typed is none
  }

  edit digits = @typed else return
  for byte in text.bytes {
    if byte.is_digit() { digits.push(byte) }
  }
}

pub fn App.erase_digit(edit self) {
  if edit @typed is some(digits) { _ = digits.pop() }
}

pub fn App.cancel_question(edit self) { @typed = none }

// Closes the question, and goes to the generation that was typed, or to the furthest if none was.
pub fn App.answer(edit self) {
  claim @typed is none
  claim @world.generation == old @world.generation or @parade.has_only(@world.population)
  claim if (old @typed) is some(digits) {
    wanted = if digits.is_empty() { some((old @record).furthest()) } else { digits.to_int() }
    if wanted is some(generation) and (old @record).has(generation) {
      @world.generation == generation
    } else {
      identical(self, App { ..old self, typed: none, refusal: :outside_the_record })
    }
  }

  digits = @typed.take() else return
  wanted = if digits.is_empty() { some(@record.furthest()) } else { digits.to_int() }
  if wanted is some(generation) and @record.has(generation) {
    if generation != @world.generation { @go_to(generation) }
  } else {
    @refusal = :outside_the_record
  }
}

// The parade starts afresh, since its ghosts and marchers belong to another time.
fn App.go_to(edit self, generation: Int) {
  require @record.has(generation)

  claim @world.generation == generation and @ticks == 0
  claim @parade.has_only(@world.population)

  @turn_to(generation)
  @parade = Parade(@world.population)
}

pub fn App.dismiss_refusal(edit self) { @refusal = none }

pub fn App.toggle_hidden(edit self, kind: Trait) {
  claim every other: Trait {
    @hidden.has(other) == ((old @hidden).has(other) != (other == kind))
  }

  if @hidden.has(kind) { @hidden.retain(other => other != kind) } else { @hidden.push(kind) }
  @sorting_ticks = 0
}

pub fn App.toggle_reveal(edit self) { @is_revealed = not @is_revealed }

pub fn App.move_focus(edit self, places: Int) {
  if @findings() is some(findings) { @chosen_family = findings.members_after(places) }
}

pub type Direction = up | down

// Picks the next species in the classifier's table, going round, or else the first from that end.
pub fn App.move_pick(edit self, direction: Direction) {
  claim @pick?.living_name() == @choice.name and @choice.generation == @world.generation

  names = @proposal().leaves
  current = names.find_where(name => @pick?.living_name() == name)
  row = match direction {
    :up => (current else 0) - 1
    :down => (current else -1) + 1
  }

  chosen = names[row.floor_mod(names.size)]
  prove names.count(name => name == chosen) > 0
  @pick = Pick.living(chosen, [])
  @choice = proof_only(Choice { name: chosen, generation: @world.generation })
}

pub fn App.drop_pick(edit self) { @pick = none }

// Returns the species for the card. One that has died out is as it last lived.
pub fn App.picked(self) -> read Species? {
  claim (result is none) == (@pick is none)
  claim if result is some(species) {
    @pick is some(pick) and match pick {
      :living(name, _) => @world.population.living.has(species) and species.name == name
      :dead(kept, _) => species == kept
    }
  }

  match try @pick {
    :living(name, _) => @world.population.named(name)
    :dead(species, _) => species
  }
}

// Returns the verdicts on the classifier's tree, if the truth is revealed.
pub fn App.findings(self) -> Report? {
  claim (result is not none) == @is_revealed
  claim if result is some(found) {
    found.is_fair(@proposal(), @world.population.living, @hidden)
  }

  // A family is marked correct if, and only if, its members are exactly the living descendants of
  // one ancestor, out of all that ever lived.
  claim if result is some(found) {
    every at, fork in @proposal().forks {
      verdict.is_true_to_history(found.verdicts[at], fork, @world.population)
    }
  }

  // No family has the focus just when all are correct, which is what the screen then says.
  claim if result is some(found) {
    (found.focused() is none) == every judged in found.verdicts { judged is :correct(_) }
  }

  // A trait that the classifier couldn't see is never blamed for fooling it.
  claim if result is some(found) {
    every family in found.false_families {
      every alike in family.mistake.lookalikes { not @hidden.has(alike.feature.kind) }
    }
  }

  if not @is_revealed { return none }
  proposal = @proposal()
  findings = Report(proposal, @world.population.living, @hidden, @chosen_family)
  prove every at, fork in proposal.forks {
    verdict.is_true_to_history(findings.verdicts[at], fork, @world.population)
  } by {
    verdict.kept_lineages_are_enough(findings.verdicts[at], fork, @world.population)
  }

  findings
}

// Returns the classifier's tree. It's cheap to build, so it's never stored and can't go stale.
pub fn App.proposal(self) -> Tree {
  // The classifier gets every living beetle, with just the hidden traits masked.
  claim result == classifier.classify(classifier.mask(@world.population.specimens(), @hidden))

  // It has every living species exactly once, and none on both sides of a fork.
  claim every name: Text {
    result.leaves.count(leaf => leaf == name)
      == @world.population.living.count(species => species.name == name)
  }

  claim every fork in result.forks { fork.has_two_sides() }

  classifier.classify(classifier.mask(@world.population.specimens(), @hidden))
}

// Whatever their users did on the way, two visits to one generation of one seed find the same
// world.
pub proof fn the_way_there_makes_no_difference(a: App, b: App) {
  require a.record.seed == b.record.seed and a.world.generation == b.world.generation

  claim identical(a.world, b.world)
}

// So going back over a death and forward again brings the same card, as does any other journey.
pub proof fn the_way_there_gives_the_same_card(a: App, b: App) {
  require a.record.seed == b.record.seed and a.world.generation == b.world.generation
  require a.choice == b.choice and a.pick is not none and b.pick is not none

  claim a.picked() == b.picked() and a.pick?.died_in() == b.pick?.died_in()
}

// Two worlds whose living beetles are alike get the same tree, whatever their histories.
pub proof fn ancestry_is_never_seen(a: App, b: App) {
  require a.world.population.specimens() == b.world.population.specimens()
  require a.hidden == b.hidden

  claim if a.proposal() returns one {
    if b.proposal() returns other { one == other }
  }
}

// Two worlds whose beetles differ only in hidden traits get the same tree.
pub proof fn hidden_traits_have_no_say(a: App, b: App) {
  require every kind: Trait { a.hidden.has(kind) == b.hidden.has(kind) }
  require classifier.look_alike(
    a.world.population.specimens(),
    b.world.population.specimens(),
    a.hidden,
  )

  claim if a.proposal() returns one {
    if b.proposal() returns other { one == other }
  }
}
