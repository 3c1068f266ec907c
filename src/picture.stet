// Draws yarn in its colors.
import extra/tui { Run, Style }
import ./yarn { Color }

pub fn ink(color: Color) -> tui.Color {
  (red, green, blue) = color.rgb
  :rgb(red, green, blue)
}

// The background is set too, so that a swatch keeps its color in a row that's shown in reverse.
pub fn swatch(color: Color) -> Run {
  Run { text: "██", style: Style { color: ink(color), background: ink(color) } }
}
