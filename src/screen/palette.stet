// What each thing on the screen looks like. Drawing code names a thing's role, as in
// `Palette.style(:heading)`, and never makes a style of its own or asks what the terminal supports.
import colors { ColorSupport }
import extra/tui { Color, Style }
import /src/anatomy/looks { Shell }

// What's accused belongs to the false family that has the focus.
pub type Role =
  | plain
  | faint
  | brass  // trees that aren't being judged, the rule between them, and a beetle's limbs
  | heading
  | hidden_heading
  | paused_badge
  | cursor
  | pick_marker
  | fresh  // the join that's being made, and the label of a newborn
  | correct
  | mistaken
  | accused
  | accused_name
  | lookalike
  | accused_lookalike
  | beetle(Shell)  // its body, its name and its thread
  | card_name(Shell)
  | ghost

pub port Palette {
  style(role: Role) pure -> Style
}

// The palette for a terminal that has these colors. They're middle tones, so that they can be read
// on a light terminal or a dark one.
//
// A terminal with 16 colors would be sent the nearest that it has, and for brass that's the red of
// a false family. So a color that would mislead there is chosen here.
pub data Colors { support: ColorSupport }

pub Colors is Palette {
  fn style(self, role: Role) -> Style {
    match role {
      :plain => Style {}
      :faint | :ghost => Style { dim: true }
      :brass => @brass()
      :heading => @emphasized(@brass())
      :hidden_heading => Style { dim: true, strike: true }
      :paused_badge | :cursor => Style { reverse: true }
      :pick_marker => Style { bold: true }
      :fresh => @emphasized(Style { color: :cyan })
      :correct => Style { color: :green }
      :mistaken => Style { color: :red }
      :accused => Style { color: :red, bold: true }
      :accused_name => Style { color: :red, bold: true, reverse: true }
      :lookalike => Style { color: lookalike_color, underline: true }
      :accused_lookalike => Style { color: lookalike_color, reverse: true }
      :beetle(shell) => Style { color: shell_color(shell, @support) }
      :card_name(shell) => @emphasized(Style { color: shell_color(shell, @support) })
    }
  }
}

const lookalike_color = Color.numbered(163)

fn Colors.brass(self) -> Style {
  if @support is :ansi16 { Style {} } else { Style { color: :numbered(137) } }
}

table shell_color(shell: Shell, support: ColorSupport) -> Color {
  :jade  | :ansi16 => :green
  :jade  | _       => :numbered(36)
  :ruby  | :ansi16 => :red
  :ruby  | _       => :numbered(168)
  :amber | :ansi16 => :yellow
  :amber | _       => :numbered(172)
  :azure | :ansi16 => :blue
  :azure | _       => :numbered(33)
  :plum  | :ansi16 => :magenta
  :plum  | _       => :numbered(135)
}

// With 16 colors, bold often means bright, and bright yellow or cyan can't be read on white.
fn Colors.emphasized(self, style: Style) -> Style {
  Style { ..style, bold: not (@support is :ansi16 and style.color is :yellow | :cyan) }
}
