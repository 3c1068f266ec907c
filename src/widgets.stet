// The pieces that more than one screen draws.
import extra/term_ui as ui
import extra/tui { Style }
import ./catalog { Page }
import ./hat { Hat }
import ./pattern { Line }
import ./picture
import ./wrapping

// Shows a hat over its caption, halfway down the screen. Hats stand level if their captions are
// given the same number of lines.
pub fn portrait(hat: Hat, width: Int, caption: [Text] = [], caption_lines: Size = 0) {
  if width <= 0 { return }
  ui.column(width: :fixed(width), () => {
    ui.spacer()
    ui.canvas(
      height: :fixed(picture.lines_for(hat.tastes)),
      (edit frame) => picture.draw_hat(edit frame, hat),
    )
    ui.column(height: :fixed(caption_lines), () => {
      for line in caption { ui.label(line, align: :center) }
    })

    ui.spacer()
  })
}

// Like `ui.text`, but a line may also end at a long number's commas.
pub fn paragraph(text: Str, width: Int, style: Style, align: ui.Align = :left) {
  ui.text(wrapping.wrap(text, width).join("\n"), style: style, align: align)
}

pub fn pattern_lines(page: Page, width: Int) {
  for line in pattern.lines(page) { pattern_line(line, width) }
}

pub fn pattern_line(line: Line, width: Int) {
  match line {
    :words(run) => paragraph(run.text, width, run.style)
    :amounts(text) => ui.text(wrapping.wrap(text, width, :items).join("\n"))
    :blank | :swatched(_) => ui.styled_text(line.runs())
  }
}
