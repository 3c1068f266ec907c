// A finished hat: its pattern, its picture and what keeping it would leave.
import big { Integer }
import extra/term_ui as ui
import ./batch { Batch }
import ./browser { Browser }
import ./catalog { Page }
import ./counting
import ./footer
import ./hat { Hat }
import ./numerals
import ./picture
import ./widgets

// The border, the padding and the scrollbar around a pattern.
const pattern_margin = 5

// The blank columns on either side of the picture.
const portrait_padding = 2

// This is longer than the time between a held key's repeats.
const pause_before_counting = 100ms

pub fn show(edit browser: Browser, batch: Batch) {
  claim browser.setup == (old browser).setup

  count_leftover(edit browser)
  shown = browser.shown else return
  pattern_and_picture(shown.page.value)
  ui.with_size(height: :fixed(1), (columns, _) => {
    ui.label(leftover_note(shown.page.hat, shown.leftover?.count, columns))
  })

  // These share a line, which leaves room for the tallest hat.
  ui.row(() => {
    if batch.has_twin_of(shown.page.hat) { ui.label("Already in the batch.  ") }
    footer.batch_size(batch)
  })

  footer.keys([("↑ ↓", "scroll"), ("← →", "turn"), ("backspace", "back")])
}

fn pattern_and_picture(page: Page) {
  ui.with_size((columns, _) => ui.row(height: :fill, () => {
    hat_width = min(columns / 2, picture.columns_for(page.hat.tastes) + 2 * portrait_padding)
    ui.panel("Pattern", width: :fill, padding: (1, 0), () => {
      ui.scroll(
        "pattern {page.first}",
        () => widgets.pattern_lines(page, columns - hat_width - pattern_margin),
      )
    })

    ui.row(
      padding: (portrait_padding, 0),
      () => widgets.portrait(page.hat, hat_width - 2 * portrait_padding),
    )
  }))
}

// A slow count waits until the knitter stops at a hat, so that it doesn't hold up her turning.
fn count_leftover(edit browser: Browser) {
  shown = browser.shown else return
  if shown.leftover is not none { return }

  page = shown.page
  if counting.is_quick(page.hat.bag, page.hat.tastes)
      or ui.every("count {page.first}", pause_before_counting) {
    browser.count_leftover()
  }
}

fn leftover_note(hat: Hat, count: Integer?, width: Int) -> Text {
  rows = hat.bag.total_rows() - hat.tastes.hat_rows
  start = "Keeping it leaves {rows.with_noun("row", "rows")}"
  hats = count else return "{start}. Counting their hats."
  if hats.is_zero() { return "{start}, and no hat to choose from." }

  in_full = "{start}, and {numerals.hats(hats)} to choose from."
  if in_full.size <= width { return in_full }
  "{start}, and {numerals.in_words(hats)} hats to choose from."
}
