// These are middle tones, so that they can be read on a light terminal or a dark one.
import extra/tui { Style }
import /src/anatomy/looks { Shell }

pub const plain = Style {}
pub const faint = Style { dim: true }
pub const marker = Style { bold: true }
pub const brass = Style { color: :numbered(137) }
pub const heading = Style { ..brass, bold: true }
pub const busy = Style { color: :cyan, bold: true }
pub const correct = Style { color: :green }
pub const mistaken = Style { color: :red }
pub const accused = Style { color: :red, bold: true }
pub const lookalike = Style { color: :numbered(163), underline: true }
pub const accused_lookalike = Style { color: :numbered(163), reverse: true }

pub table of_shell(shell: Shell) -> Style {
  :jade  => Style { color: :numbered(36) }
  :ruby  => Style { color: :numbered(168) }
  :amber => Style { color: :numbered(172) }
  :azure => Style { color: :numbered(33) }
  :plum  => Style { color: :numbered(135) }
}
