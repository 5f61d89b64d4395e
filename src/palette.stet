// How a subtitle's state looks. Each has a sign as well as a color, for terminals that have none.
import extra/tui { Color, Style }
import ./warnings { Warning }

pub const anchor_sign = "◆"
pub const anchor_style = Style { color: :green, bold: true }

// In order of how much each needs to be noticed.
pub table Look | color: Color | sign: Str {
  fine         | :usual       | ""
  too_fast     | :yellow      | "»"
  overlapping  | :red         | "×"
  both         | :magenta     | "×»"
}

pub fn look_of(warning: Warning) -> Look {
  match (warning.overlaps, warning.is_too_fast) {
    (false, false) => :fine
    (false, true) => :too_fast
    (true, false) => :overlapping
    (true, true) => :both
  }
}
