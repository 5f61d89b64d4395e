// How a subtitle's state looks. Each has a sign as well as a color, for terminals that have none.
import extra/tui { Color, Style }
import ./warnings { Warning }

pub const overlap_sign = "×"
pub const anchor_sign = "◆"
pub const anchor_style = Style { color: :green, bold: true }

// In order of how much each needs to be noticed.
pub table Look | color: Color {
  fine         | :usual
  tight        | :blue  // too brief or too close, and nothing worse
  too_fast     | :yellow
  overlapping  | :red
  both         | :magenta
}

pub fn look_of(warning: Warning) -> Look {
  match (warning.overlaps, warning.is_too_fast) {
    (false, false) => if warning.is_raised() { :tight } else { :fine }
    (false, true) => :too_fast
    (true, false) => :overlapping
    (true, true) => :both
  }
}

pub fn signs_of(warning: Warning) -> Text {
  var signs = ""
  if warning.overlaps { signs.add(overlap_sign) }
  if warning.is_too_fast { signs.add("»") }
  if warning.is_too_brief { signs.add("!") }
  if warning.is_too_close { signs.add("~") }
  signs
}
