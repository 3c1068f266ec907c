// The pieces that more than one screen draws.
import extra/term_ui as ui
import extra/tui { Style }
import ./catalog { Page }
import ./hat { Hat }
import ./pattern
import ./picture
import ./wrapping { Breaks }

// Like `ui.text`, but a line may end inside a long number, or only between a list's items.
pub fn paragraph(
  text: Str,
  width: Int,
  style: Style = Style {},
  align: ui.Align = :left,
  breaks: Breaks = :words,
) {
  ui.text(wrapping.wrap(text, width, breaks).join("\n"), style: style, align: align)
}

// Shows a hat over its caption, halfway down the screen. Hats stand level if their captions are
// given the same number of lines.
pub fn portrait(hat: Hat, width: Int, caption: [Text] = [], caption_lines: Size = 0) {
  if width <= 0 { return }
  ui.column(width: :fixed(width), () => {
    ui.spacer()
    ui.canvas(
      height: :fixed(picture.lines_for(hat.tastes)),
      (edit frame) => picture.draw_hat(edit frame, hat),
    )
    ui.column(height: :fixed(caption_lines), () => {
      for line in caption { ui.label(line, align: :center) }
    })

    ui.spacer()
  })
}

pub fn pattern_lines(page: Page, width: Int) {
  for line in pattern.lines(page) {
    match line {
      [run] if run.text.starts_with(pattern.spare_heading) =>
        paragraph(run.text, width, breaks: :items)
      [run] => paragraph(run.text, width, run.style)
      else => ui.styled_text(line)
    }
  }
}
