// The hats that are drawn beside a page of choices.
import big { Integer }
import extra/term_ui as ui
import ./browser { Browser }
import ./numerals
import ./picture
import ./widgets
import ./wrapping

// This leaves room for a caption.
const min_portrait_width = 18
const portrait_gap = 2

// A preview gains a stripe this often.
const knitting_beat = 30ms

// Shows the hat with the highlighted stripe, and beside it some ways to finish it.
pub fn show(edit browser: Browser, room: Int, height: Int) {
  hat = browser.page().hat_with(browser.selected())
  narrowest = max(min_portrait_width, picture.columns_for(hat.tastes) * 3 / 4)
  places = max(2, room / (narrowest + portrait_gap))
  width = room / places - portrait_gap
  slots = Size(places - 1)
  if browser.has_samples_to_knit(slots) and ui.every("knit", knitting_beat) {
    browser.knit_samples(slots)
  }

  // Part of a number would name another hat, so the numbers are left out unless they all fit.
  number_lines = number_caption(browser.front().last(), width).size
  is_numbered = picture.lines_for(hat.tastes) + number_lines <= height
  caption_lines = if is_numbered { number_lines } else { 1 }

  ui.row(width: :fill, gap: portrait_gap, padding: (1, 0), () => {
    if not hat.is_finished() {
      widgets.portrait(hat, width, ["With this stripe"], caption_lines)
    }

    for at in 0..browser.sample_count(slots) {
      match browser.samples().get(at) {
        some(sample) if is_numbered => widgets.portrait(
          sample.page.hat,
          width,
          number_caption(sample.number, width),
          caption_lines,
        )
        some(sample) =>
          widgets.portrait(sample.page.hat, width, ["One way to finish"], caption_lines)
        none => widgets.portrait(hat, width, [], caption_lines)
      }
    }
  })
}

fn number_caption(number: Integer, width: Int) -> List<Text> {
  wrapping.wrap("No. {numerals.exact(number)}", width)
}
