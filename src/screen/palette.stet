// These are middle tones, so that they can be read on a light terminal or a dark one.
//
// A terminal with 16 colors would be sent the nearest that it has, and for brass that's the red of
// a false family. So a color that would mislead there is chosen by what the terminal supports.
import colors { ColorSupport }
import extra/tui { Style }
import /src/anatomy/looks { Shell }

pub const plain = Style {}
pub const faint = Style { dim: true }
pub const marker = Style { bold: true }
pub const correct = Style { color: :green }
pub const mistaken = Style { color: :red }
pub const accused = Style { color: :red, bold: true }
pub const lookalike = Style { color: :numbered(163), underline: true }
pub const accused_lookalike = Style { color: :numbered(163), reverse: true }

pub fn brass(support: ColorSupport) -> Style {
  if support is :ansi16 { plain } else { Style { color: :numbered(137) } }
}

pub fn heading(support: ColorSupport) -> Style { emphasized(brass(support), support) }
pub fn busy(support: ColorSupport) -> Style { emphasized(Style { color: :cyan }, support) }

pub table of_shell(shell: Shell, support: ColorSupport) -> Style {
  :jade  | :ansi16 => Style { color: :green }
  :jade  | _       => Style { color: :numbered(36) }
  :ruby  | :ansi16 => Style { color: :red }
  :ruby  | _       => Style { color: :numbered(168) }
  :amber | :ansi16 => Style { color: :yellow }
  :amber | _       => Style { color: :numbered(172) }
  :azure | :ansi16 => Style { color: :blue }
  :azure | _       => Style { color: :numbered(33) }
  :plum  | :ansi16 => Style { color: :magenta }
  :plum  | _       => Style { color: :numbered(135) }
}

// With 16 colors, bold often means bright, and bright yellow or cyan can't be read on white.
pub fn emphasized(style: Style, support: ColorSupport) -> Style {
  Style { ..style, bold: not (support is :ansi16 and style.color is :yellow | :cyan) }
}
