// Draws yarn and hats in their colors. A cell of the screen holds two rows of knitting.
import extra/tui { Frame, Run, Style }
import ./hat { Hat }
import ./tastes { Tastes }
import ./yarn { Color }

// The share of a hat's height below the crown's shaping.
const straight_share = 0.5
const ribbing_rows = 4

pub fn ink(color: Color) -> tui.Color { shaded(color, 100) }

fn shaded(color: Color, percent: Int) -> tui.Color {
  (red, green, blue) = color.rgb
  :rgb(u8(Int(red) * percent / 100), u8(Int(green) * percent / 100), u8(Int(blue) * percent / 100))
}

// The background is set too, so that a swatch keeps its color in a row that's shown in reverse.
pub fn swatch(color: Color) -> Run {
  Run { text: "██", style: Style { color: ink(color), background: ink(color) } }
}

// How many lines of the screen a hat takes.
pub fn lines_for(wanted: Tastes) -> Int { wanted.hat_rows.ceil_div(2) }

// How many columns give a hat its natural shape.
pub fn columns_for(wanted: Tastes) -> Int { wanted.hat_rows + 2 }

// Draws the hat with its brim on the frame's last line, squeezed if the frame is narrow. Rows that
// haven't been chosen are faint stitches.
pub fn draw_hat(edit frame: Frame, hat: Hat) {
  rows = hat.rows()
  width = min(frame.columns, columns_for(hat.tastes))
  margin = (frame.columns - width) / 2
  for line in 0..lines_for(hat.tastes) {
    for column in 0..width {
      (text, style) = cell(
        stitch_at(rows, hat.tastes.hat_rows, width, 2 * line + 1, column),
        stitch_at(rows, hat.tastes.hat_rows, width, 2 * line, column),
      )
      frame.put(margin + column, frame.rows - 1 - line, text, style)
    }
  }
}

type Stitch = outside | unchosen | knitted(tui.Color)

table cell(upper: Stitch, lower: Stitch) -> (Str, Style) {
  :knitted(a) | :knitted(b) => (if a == b { "█" } else { "▀" }, Style { color: a, background: b })
  _           | :knitted(b) => ("▄", Style { color: b })
  _           | :unchosen   => ("v", Style { dim: true })
  _           | _           => (" ", Style {})
}

fn stitch_at(rows: [Color], hat_rows: Int, width: Int, row: Int, column: Int) -> Stitch {
  if row >= hat_rows { return :outside }
  from_middle = F64((2 * column + 1 - width).abs()) / F64(width)
  if from_middle > girth(row, hat_rows) { return :outside }

  color = rows.get(row) else return :unchosen
  is_purl = column % 2 == 1
  :knitted(shaded(color, if not is_purl { 100 } else if row < ribbing_rows { 82 } else { 95 }))
}

// A row's width, as a share of the brim's. The crown is half an ellipse.
fn girth(row: Int, hat_rows: Int) -> F64 {
  height = (F64(row) + 0.5) / F64(hat_rows)
  if height <= straight_share { return 1.0 }
  rise = (height - straight_share) / (1.0 - straight_share)
  (1.0 - rise * rise).sqrt()
}
