// The catalog's screens: a page of choices, and a finished hat.
import big { Integer }
import extra/term_ui as ui
import extra/tui { Run, Style }
import ./batch { Batch }
import ./browser { Browser }
import ./catalog { Page }
import ./counting { Tally }
import ./footer
import ./hat_view
import ./numerals
import ./picture
import ./widgets
import ./wrapping

// What a choice's line has besides its count, with the panel's border and the scrollbar.
const choice_margin = 17
const border = 2

const min_list_width = 36

// This leaves room for a caption.
const min_portrait_width = 18
const portrait_gap = 2
const knitting_beat = 30ms

pub fn show(edit browser: Browser, batch: Batch) {
  claim browser.setup == (old browser).setup

  if browser.shown is not none {
    hat_view.show(edit browser, batch)
    if ui.is_pressed(:left) { browser.turn(-1) }
    if ui.is_pressed(:right) { browser.turn(1) }
  } else {
    choices(edit browser, batch)
  }

  if ui.is_pressed(:char('s'), help: "surprise") { browser.surprise() }
}

fn choices(edit browser: Browser, batch: Batch) {
  ui.with_size((columns, rows) => ui.row(height: :fill, () => {
    width = list_width(browser.front().value, columns)
    ui.column(width: :fixed(width), () => {
      ui.panel(page_title(browser.page().value), () => {
        page_summary(browser.page().value, width - border)
        ui.separator()
        choice_list(edit browser, width)
      })

      // These aren't under the previews, whose numbers need every line.
      footer.batch_size(batch)
      footer.keys([("↑ ↓", "move"), ("← →", "color"), ("backspace", "back")])
    })

    previews(edit browser, columns - width, rows)
  }))
}

// Long counts get more digits on a wide screen, and always have room for their names.
fn list_width(front: Page, columns: Int) -> Int {
  for_digits = choice_margin + numerals.exact(front.count).size
  longest_name = front.choices.map(choice => numerals.in_words(choice.hats).size).max() else 0
  max(max(min_list_width, choice_margin + longest_name), min(for_digits, columns * 2 / 5))
}

fn page_title(page: Page) -> Text {
  if page.hat.stripes.is_empty() { return "Choose the brim" }
  "Choose stripe {page.hat.stripes.size + 1}, {page.hat.rows_to_go().with_noun("row", "rows")} to go"
}

fn page_summary(page: Page, width: Int) {
  scope = if page.hat.stripes.is_empty() { "in all" } else { "from here" }
  widgets.paragraph("{numerals.hats(page.count)} {scope}", width, Style { bold: true })
  widgets.paragraph(numerals.span(page.first, page.last()), width, ui.theme().muted)
}

fn choice_list(edit browser: Browser, width: Int) {
  page = browser.page()
  count_width = width - choice_margin

  // Each page has a list of its own, which keeps its own scroll position.
  name = "choices {page.hat.stripes.size}"
  browser.select(ui.list(name, page.choices.size, browser.selected(), at => {
    choice_line(page.choices[at], count_width)
  }))

  count = page.choices[browser.selected()].hats
  if not fits(count, count_width) {
    ui.separator()
    widgets.paragraph("Exactly {numerals.exact(count)}", width - border, ui.theme().muted)
  }

  if ui.is_pressed(:left) { browser.skip_color(-1) }
  if ui.is_pressed(:right) { browser.skip_color(1) }
  if ui.is_pressed(:enter, help: "choose") { browser.choose() }
}

fn fits(count: Integer, width: Int) -> Bool { numerals.exact(count).size <= width }

fn choice_line(choice: Tally, count_width: Int) {
  count = if fits(choice.hats, count_width) {
    numerals.exact(choice.hats)
  } else {
    numerals.in_words(choice.hats)
  }

  rows = "{choice.stripe.rows}"
  text = " {choice.stripe.color.name.pad_end(6)} {rows.pad_start(2)} {count.pad_start(count_width)}"
  ui.styled_text([picture.swatch(choice.stripe.color), Run { text }], wraps: false)
}

// Shows the hat with the highlighted stripe, and beside it some ways to finish it.
fn previews(edit browser: Browser, room: Int, height: Int) {
  hat = browser.page().hat_with(browser.selected())
  narrowest = max(min_portrait_width, picture.columns_for(hat.tastes) * 3 / 4)
  places = max(2, room / (narrowest + portrait_gap))
  width = room / places - portrait_gap
  slots = Size(places - 1)
  if browser.has_samples_to_knit(slots) and ui.every("knit", knitting_beat) {
    browser.knit_samples(slots)
  }

  // Part of a number would name another hat, so the numbers are left out unless they all fit.
  number_lines = number_caption(browser.front().last(), width).size
  is_numbered = picture.lines_for(hat.tastes) + number_lines <= height
  caption_lines = if is_numbered { number_lines } else { 1 }

  ui.row(width: :fill, gap: portrait_gap, padding: (1, 0), () => {
    if not hat.is_finished() {
      widgets.portrait(hat, width, ["With this stripe"], caption_lines)
    }

    for at in 0..browser.sample_count(slots) {
      match browser.samples().get(at) {
        some(sample) if is_numbered => widgets.portrait(
          sample.page.hat,
          width,
          number_caption(sample.number, width),
          caption_lines,
        )
        some(sample) =>
          widgets.portrait(sample.page.hat, width, ["One way to finish"], caption_lines)
        none => widgets.portrait(hat, width, [], caption_lines)
      }
    }
  })
}

fn number_caption(number: Integer, width: Int) -> List<Text> {
  wrapping.wrap("No. {numerals.exact(number)}", width)
}
