// The cabinet: the classifier's tree, with a row of traits for each living species.
import extra/tui { Frame, Style }
import /src/anatomy/looks { Trait, trait_count }
import /src/ancestry { Species }
import /src/app { App }
import /src/classifier/tree { Tree }
import /src/evolution { max_species }
import /src/names
import /src/pedigree
import /src/report { Report }
import ./branches { Pen }
import ./key_hints { hints }
import ./palette { Palette, Role }
import ./plate { Plate, dots_across, dots_down }

const heading_rows = 2
const name_width = names.max_length + 2
const home_width = 12
const min_tree_width = max_species - 1
const max_tree_width = 45

// The rows that the cabinet needs if its species are `pitch` rows apart.
pub fn height(pitch: Size) -> Size { heading_rows + (max_species - 1) * pitch + 1 }

// What's between the traits and the true tree's names: threads across it, or else a rule down it.
table Gutter | width: Size {
  threads    | 9
  rule       | 3
}

// From left to right, a row has the classifier's tree, a name and the traits. Then comes the home,
// or once the truth is revealed, a gutter, the name again and the true tree.
data Layout { margin: Size, tree_width: Size, trait_width: Size, gutter: Gutter, pitch: Size }

fn Layout.new(columns: Size, pitch: Size, has_true_tree: Bool) -> Layout {
  trait_width = if columns >= 120 { 8 } else { 6 }
  gutter: Gutter = if columns >= 96 { :threads } else { :rule }
  (trees, tail) = if has_true_tree { (2, gutter.width + name_width - 1) } else { (1, home_width) }
  spare = columns - name_width - trait_count * trait_width - tail
  tree_width = ((spare - 2) / trees).clamp(min_tree_width, max_tree_width)
  margin = max((spare - trees * tree_width) / 2, 0)
  Layout { margin, tree_width, trait_width, gutter, pitch }
}

fn Layout.name_column(self) -> Size { @margin + @tree_width + 1 }

fn Layout.trait_column(self, at: Size) -> Size {
  @margin + @tree_width + name_width + at * @trait_width
}

fn Layout.after_traits(self) -> Size { @trait_column(trait_count) }
fn Layout.true_name_column(self) -> Size { @after_traits() + @gutter.width }
fn Layout.true_tree_column(self) -> Size { @true_name_column() + names.max_length + 1 }
fn Layout.row(self, leaf: Size) -> Size { heading_rows + leaf * @pitch }

// There are findings just while the truth is revealed, so they alone say whether it is.
pub fn draw(edit frame: Frame, state: App, pitch: Size) {
  proposal = state.proposal()
  findings = state.findings()
  layout = Layout(frame.columns, pitch, has_true_tree: findings is not none)
  draw_headings(edit frame, state.hidden, activity(state, proposal, findings), layout)

  pens = List.filled_by(proposal.forks.size, at => match findings {
    some(found) => verdict_pen(at, found)
    none => working_pen(at, state.join_in_hand())
  })

  frame.put_frame(
    layout.margin,
    heading_rows,
    branches.draw(proposal, pens, layout.tree_width, pitch, :left),
  )

  population = state.world.population
  listed = proposal.leaves.map(name => {
    copy (population.named(name) else panic("every leaf is a living species"))
  })

  for at, species in listed {
    draw_species(edit frame, species, state.hidden, findings, layout, layout.row(at))
    if state.pick?.living_name() == species.name {
      frame.put(layout.name_column() - 1, layout.row(at), "►", Palette.style(:pick_marker))
    }
  }

  match findings {
    some(found) =>
      draw_truth(edit frame, pedigree.true_tree(population, proposal.leaves), listed, found, layout)
    none => draw_homes(edit frame, listed, layout)
  }
}

fn draw_headings(edit frame: Frame, hidden: [Trait], status: Str, layout: Layout) {
  frame.put(0, 0, "─".repeat(frame.columns), Palette.style(:faint))
  frame.put(layout.margin - 1, 0, " The classifier ", Palette.style(:heading))
  frame.put(layout.margin, 1, status, Palette.style(:faint))
  for at, kind in Trait.all {
    style = Palette.style(if hidden.has(kind) { :hidden_heading } else { :heading })
    frame.put(layout.trait_column(at) - 1, 0, " {at + 1} ", Palette.style(:plain))
    frame.put(layout.trait_column(at), 1, kind.name, style)
  }
}

fn activity(state: App, proposal: Tree, findings: Report?) -> Text {
  if proposal.forks.is_empty() { return "no families yet" }
  if findings is some(found) {
    return "{found.verdicts.size - found.false_families.size} of {found.verdicts.size} correct"
  }

  if state.hidden.size == trait_count { return "blindfolded: A to Z" }
  if state.join_in_hand() is some(at) and at < proposal.forks.size {
    return "making join {at + 1} of {proposal.forks.size}"
  }

  "proposes {proposal.forks.size.with_noun("family", "families")}"
}

// The classifier inks its tree in one join at a time.
fn working_pen(fork: Size, in_hand: Size?) -> Pen {
  match in_hand {
    some(at) if fork == at => Pen { style: Palette.style(:fresh), mark: '●' }
    some(at) if fork > at => Pen { style: Palette.style(:faint) }
    else => Pen { style: Palette.style(:brass) }
  }
}

fn verdict_pen(fork: Size, findings: Report) -> Pen {
  if findings.verdicts[fork] is :correct(_) {
    return Pen { style: Palette.style(:correct), mark: '✓' }
  }

  has_focus = findings.focused()?.fork == fork
  Pen { style: Palette.style(if has_focus { :accused } else { :mistaken }), mark: '✗' }
}

fn draw_species(
  edit frame: Frame,
  species: Species,
  hidden: [Trait],
  findings: Report?,
  layout: Layout,
  row: Size,
) {
  is_accused = findings is some(found) and accuses(found, species)
  frame.put(layout.name_column(), row, species.name, name_style(species, is_accused))
  for at, kind in Trait.all {
    if hidden.has(kind) {
      frame.put(layout.trait_column(at), row, "░░░░░", Palette.style(:faint))
    } else {
      style = Palette.style(trait_role(species.name, kind, findings))
      frame.put(layout.trait_column(at), row, species.looks.feature(kind).word(), style)
    }
  }
}

fn accuses(findings: Report, species: Species) -> Bool {
  findings.focused() is some(family) and family.members.has(species.name)
}

fn name_style(species: Species, is_accused: Bool) -> Style {
  Palette.style(if is_accused { :accused_name } else { :beetle(species.looks.shell()) })
}

fn trait_role(name: Str, kind: Trait, findings: Report?) -> Role {
  found = findings else return :plain
  if found.focused() is some(family) and family.blames(name, kind) { return :accused_lookalike }
  if found.false_families.any(other => other.blames(name, kind)) { :lookalike } else { :plain }
}

fn draw_homes(edit frame: Frame, listed: [Species], layout: Layout) {
  column = layout.after_traits() + 3
  frame.put(column, 1, "home", Palette.style(:faint))
  for at, species in listed {
    frame.put(column, layout.row(at), species.home.name, Palette.style(:faint))
  }
}

// `listed` is in the order of the classifier's tree.
fn draw_truth(edit frame: Frame, truth: Tree, listed: [Species], findings: Report, layout: Layout) {
  draw_truth_headings(edit frame, layout)
  draw_true_tree(edit frame, truth, layout)
  for species in listed {
    row = layout.row(place_in(truth, species))
    style = name_style(species, accuses(findings, species))
    frame.put(layout.true_name_column(), row, species.name, style)
  }

  match layout.gutter {
    :threads => draw_threads(edit frame, truth, listed, layout)
    :rule => draw_rule(edit frame, listed.size, layout)
  }
}

fn place_in(truth: Tree, species: Species) -> Size {
  truth.leaves.find(species.name) else panic("both trees have the same leaves")
}

// Both end just past the true tree's root.
fn draw_truth_headings(edit frame: Frame, layout: Layout) {
  end = layout.true_tree_column() + layout.tree_width + 1
  title = " True ancestry "
  frame.put(end - title.size, 0, title, Palette.style(:heading))
  arrows = hints([("←→", "false families")])
  frame.put_row(end - tui.row_width(arrows), 1, arrows)
}

fn draw_true_tree(edit frame: Frame, truth: Tree, layout: Layout) {
  pens = List.filled(truth.forks.size, Pen { style: Palette.style(:brass) })
  drawn = branches.draw(truth, pens, layout.tree_width, layout.pitch, :right)
  frame.put_frame(layout.true_tree_column(), heading_rows, drawn)
}

// A thread joins a species' rows in the two trees, so threads cross where the trees disagree.
fn draw_threads(edit frame: Frame, truth: Tree, listed: [Species], layout: Layout) {
  var threads = Plate(layout.gutter.width - 1, frame.rows)
  for at, species in listed {
    place = place_in(truth, species)
    from = (0.0, F64(layout.row(at) * dots_down + 2))
    to = (F64(threads.columns * dots_across - 1), F64(layout.row(place) * dots_down + 2))
    style = Palette.style(if at == place { :faint } else { :beetle(species.looks.shell()) })
    threads.line(from, to, style)
  }

  threads.print(edit frame, layout.after_traits(), 0)
}

fn draw_rule(edit frame: Frame, species_count: Size, layout: Layout) {
  for row in layout.row(0)..=layout.row(species_count - 1) {
    frame.put(layout.after_traits() + 1, row, "║", Palette.style(:brass))
  }
}
