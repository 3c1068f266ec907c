// A page of choices: the stripes that can come next, each with its count, and the previews.
import big { Integer }
import extra/term_ui as ui
import extra/tui { Run, Style }
import ./batch { Batch }
import ./browser { Browser }
import ./catalog { Page }
import ./counting { Tally }
import ./footer
import ./numerals
import ./picture
import ./previews_view
import ./widgets

// What a choice's line has besides its count, with the panel's border and the scrollbar.
const choice_margin = 17

const border = 2
const min_list_width = 36

pub fn show(edit browser: Browser, batch: Batch) {
  ui.with_size((columns, rows) => ui.row(height: :fill, () => {
    width = list_width(browser.front().value, columns)
    ui.column(width: :fixed(width), () => {
      ui.panel(page_title(browser.page().value), () => {
        page_summary(browser.page().value, width - border)
        ui.separator()
        choice_list(edit browser, width)
      })

      // These aren't under the previews, whose numbers need every line.
      footer.batch_size(batch)
      footer.keys([("↑ ↓", "move"), ("← →", "color"), ("backspace", "back")])
    })

    previews_view.show(edit browser, columns - width, rows)
  }))
}

// Long counts get more digits on a wide screen, and always have room for their names.
fn list_width(front: Page, columns: Int) -> Int {
  for_digits = choice_margin + numerals.exact(front.count).size
  longest_name = front.choices.map(choice => numerals.in_words(choice.hats).size).max() else 0
  max(max(min_list_width, choice_margin + longest_name), min(for_digits, columns * 2 / 5))
}

fn page_title(page: Page) -> Text {
  if page.hat.stripes.is_empty() { return "Choose the brim" }
  "Choose stripe {page.hat.stripes.size + 1}, {page.hat.rows_to_go().with_noun("row", "rows")} to go"
}

fn page_summary(page: Page, width: Int) {
  scope = if page.hat.stripes.is_empty() { "in all" } else { "from here" }
  widgets.paragraph("{numerals.hats(page.count)} {scope}", width, Style { bold: true })
  widgets.paragraph(numerals.span(page.first, page.last()), width, ui.theme().muted)
}

fn choice_list(edit browser: Browser, width: Int) {
  page = browser.page()
  count_width = width - choice_margin

  // Each page has a list of its own, which keeps its own scroll position.
  name = "choices {page.hat.stripes.size}"
  browser.select(ui.list(name, page.choices.size, browser.selected(), at => {
    choice_line(page.choices[at], count_width)
  }))

  count = page.choices[browser.selected()].hats
  if not fits(count, count_width) {
    ui.separator()
    widgets.paragraph("Exactly {numerals.exact(count)}", width - border, ui.theme().muted)
  }
}

fn fits(count: Integer, width: Int) -> Bool { numerals.exact(count).size <= width }

fn choice_line(choice: Tally, count_width: Int) {
  count = if fits(choice.hats, count_width) {
    numerals.exact(choice.hats)
  } else {
    numerals.in_words(choice.hats)
  }

  rows = "{choice.stripe.rows}"
  text = " {choice.stripe.color.name.pad_end(6)} {rows.pad_start(2)} {count.pad_start(count_width)}"
  ui.styled_text([picture.swatch(choice.stripe.color), Run { text }], wraps: false)
}
