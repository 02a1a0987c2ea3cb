// The cabinet: the classifier's tree, with a row of traits for each living species.
import extra/tui { Frame, Style }
import /src/anatomy/looks { Trait, trait_count }
import /src/ancestry { Species }
import /src/app { App }
import /src/classifier/tree { Tree }
import /src/evolution { max_species }
import /src/names
import /src/pedigree
import /src/report { Report }
import ./branches { Pen }
import ./key_hints { hints }
import ./palette { Palette, Role }
import ./plate { Plate, dots_across, dots_down }

const heading_rows = 2
const name_width = names.max_length + 2
const home_width = 12
const narrow_gutter = 3
const wide_gutter = 9
const min_tree_width = max_species - 1
const max_tree_width = 45

// The rows that the cabinet needs if its species are `pitch` rows apart.
pub fn height(pitch: Size) -> Size { heading_rows + (max_species - 1) * pitch + 1 }

// From left to right, a row has the classifier's tree, a name and the traits. Then comes the home,
// or once the truth is revealed, a gutter and the name in the true tree. A wide gutter has threads
// across it, and a narrow one a rule down it.
data Layout { margin: Size, tree_width: Size, trait_width: Size, gutter: Size, pitch: Size }

fn Layout.new(columns: Size, pitch: Size, is_revealed: Bool) -> Layout {
  trait_width = if columns >= 120 { 8 } else { 6 }
  gutter = if columns >= 96 { wide_gutter } else { narrow_gutter }
  (trees, tail) = if is_revealed { (2, gutter + name_width - 1) } else { (1, home_width) }
  spare = columns - name_width - trait_count * trait_width - tail
  tree_width = ((spare - 2) / trees).clamp(min_tree_width, max_tree_width)
  margin = max((spare - trees * tree_width) / 2, 0)
  Layout { margin, tree_width, trait_width, gutter, pitch }
}

fn Layout.name_column(self) -> Size { @margin + @tree_width + 1 }

fn Layout.trait_column(self, at: Size) -> Size {
  @margin + @tree_width + name_width + at * @trait_width
}

fn Layout.after_traits(self) -> Size { @trait_column(trait_count) }
fn Layout.row(self, leaf: Size) -> Size { heading_rows + leaf * @pitch }

pub fn draw(edit frame: Frame, state: App, pitch: Size) {
  layout = Layout(frame.columns, pitch, state.is_revealed)
  proposal = state.proposal()
  findings = state.findings()
  draw_headings(edit frame, state.hidden, activity(state, proposal, findings), layout)

  pens = List.filled_by(proposal.forks.size, at => match findings {
    some(found) => verdict_pen(at, found)
    none => working_pen(at, state.join_in_hand())
  })

  frame.put_frame(
    layout.margin,
    heading_rows,
    branches.draw(proposal, pens, layout.tree_width, pitch, :left),
  )

  population = state.world.population
  listed = proposal.leaves.map(name => {
    copy (population.named(name) else panic("every leaf is a living species"))
  })

  for at, species in listed {
    draw_species(edit frame, species, state.hidden, findings, layout, layout.row(at))
    if state.pick?.living_name() == species.name {
      frame.put(layout.name_column() - 1, layout.row(at), "►", Palette.style(:pick_marker))
    }
  }

  if state.is_revealed {
    draw_truth(
      edit frame,
      pedigree.true_tree(population, proposal.leaves),
      listed,
      findings,
      layout,
    )
  } else {
    draw_homes(edit frame, listed, layout)
  }
}

fn draw_homes(edit frame: Frame, listed: [Species], layout: Layout) {
  column = layout.after_traits() + 3
  frame.put(column, 1, "home", Palette.style(:faint))
  for at, species in listed {
    frame.put(column, layout.row(at), species.home.name, Palette.style(:faint))
  }
}

// `listed` is in the order of the classifier's tree. Threads cross where the two trees disagree.
fn draw_truth(
  edit frame: Frame,
  truth: Tree,
  listed: [Species],
  findings: Report?,
  layout: Layout,
) {
  name_column = layout.after_traits() + layout.gutter
  tree_column = name_column + names.max_length + 1
  title = " True ancestry "
  frame.put(tree_column + layout.tree_width + 1 - title.size, 0, title, Palette.style(:heading))
  arrows = hints([("←→", "false families")])
  frame.put_row(tree_column + layout.tree_width + 1 - tui.row_width(arrows), 1, arrows)
  pens = List.filled(truth.forks.size, Pen { style: Palette.style(:brass) })
  frame.put_frame(
    tree_column,
    heading_rows,
    branches.draw(truth, pens, layout.tree_width, layout.pitch, :right),
  )

  var threads = Plate(wide_gutter - 1, frame.rows)
  for at, species in listed {
    place = truth.leaves.find(species.name) else panic("both trees have the same leaves")
    frame.put(name_column, layout.row(place), species.name, name_style(species, findings))
    from = (0.0, F64(layout.row(at) * dots_down + 2))
    to = (F64(threads.columns * dots_across - 1), F64(layout.row(place) * dots_down + 2))
    style = Palette.style(if at == place { :faint } else { :beetle(species.looks.shell()) })
    threads.line(from, to, style)
  }

  if layout.gutter == wide_gutter { return threads.print(edit frame, layout.after_traits(), 0) }
  for row in layout.row(0)..=layout.row(listed.size - 1) {
    frame.put(layout.after_traits() + 1, row, "║", Palette.style(:brass))
  }
}

// The classifier inks its tree in one join at a time.
fn working_pen(fork: Size, in_hand: Size?) -> Pen {
  match in_hand {
    some(at) if fork == at => Pen { style: Palette.style(:fresh), mark: '●' }
    some(at) if fork > at => Pen { style: Palette.style(:faint) }
    else => Pen { style: Palette.style(:brass) }
  }
}

fn verdict_pen(fork: Size, findings: Report) -> Pen {
  match findings.verdicts[fork] {
    :correct(_) => Pen { style: Palette.style(:correct), mark: '✓' }
    :mistaken(_) if findings.focused()?.fork == fork => Pen {
      style: Palette.style(:accused),
      mark: '✗',
    }
    :mistaken(_) => Pen { style: Palette.style(:mistaken), mark: '✗' }
  }
}

fn draw_headings(edit frame: Frame, hidden: [Trait], status: Str, layout: Layout) {
  frame.put(0, 0, "─".repeat(frame.columns), Palette.style(:faint))
  frame.put(layout.margin - 1, 0, " The classifier ", Palette.style(:heading))
  frame.put(layout.margin, 1, status, Palette.style(:faint))
  for at, kind in Trait.all {
    style = Palette.style(if hidden.has(kind) { :hidden_heading } else { :heading })
    frame.put(layout.trait_column(at) - 1, 0, " {at + 1} ", Palette.style(:plain))
    frame.put(layout.trait_column(at), 1, kind.name, style)
  }
}

fn activity(state: App, proposal: Tree, findings: Report?) -> Text {
  if proposal.forks.is_empty() { return "no families yet" }
  if findings is some(found) {
    return "{found.verdicts.size - found.false_families.size} of {found.verdicts.size} correct"
  }

  if state.hidden.size == trait_count { return "blindfolded: A to Z" }
  if state.join_in_hand() is some(at) and at < proposal.forks.size {
    return "making join {at + 1} of {proposal.forks.size}"
  }

  "proposes {proposal.forks.size.with_noun("family", "families")}"
}

fn draw_species(
  edit frame: Frame,
  species: Species,
  hidden: [Trait],
  findings: Report?,
  layout: Layout,
  row: Size,
) {
  frame.put(layout.name_column(), row, species.name, name_style(species, findings))
  for at, kind in Trait.all {
    if hidden.has(kind) {
      frame.put(layout.trait_column(at), row, "░░░░░", Palette.style(:faint))
    } else {
      style = Palette.style(trait_role(species.name, kind, findings))
      frame.put(layout.trait_column(at), row, species.looks.feature(kind).word(), style)
    }
  }
}

fn name_style(species: Species, findings: Report?) -> Style {
  is_accused =
    findings is some(found) and found.focused() is some(family) and family.members.has(species.name)
  Palette.style(if is_accused { :accused_name } else { :beetle(species.looks.shell()) })
}

fn trait_role(name: Str, kind: Trait, findings: Report?) -> Role {
  found = findings else return :plain
  if found.focused() is some(family) and family.blames(name, kind) { return :accused_lookalike }
  if found.false_families.any(other => other.blames(name, kind)) { :lookalike } else { :plain }
}
