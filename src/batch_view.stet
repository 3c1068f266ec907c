// The batch's screen: the kept hats, the selected one in full, and what's left in the bag.
import extra/term_ui as ui
import extra/tui { Style }
import ./app { BatchScreen }
import ./batch { Batch }
import ./catalog { Page }
import ./footer
import ./numerals
import ./pattern
import ./picture
import ./setup { Setup }
import ./widgets

const scrollbar = 1
const gap = 2

// The most lines that `summary` takes across a whole screen.
const summary_lines = 7

pub fn show(batch: Batch, form: Setup, edit screen: BatchScreen) {
  ui.with_size((columns, rows) => {
    if batch.is_empty() {
      ui.label("No hats kept yet.")
      ui.spacer()
      summary(form, screen, columns)
    } else {
      kept_hats(batch, form, edit screen, columns, rows)
    }
  })
}

fn kept_hats(batch: Batch, form: Setup, edit screen: BatchScreen, columns: Size, rows: Size) {
  hat = batch.pages[screen.selected].hat
  hat_width = columns / 3
  width = columns - hat_width - gap

  // The list leaves most of the screen to the pattern.
  max_list_height = rows / 4

  // An arrow moves the pattern by several lines, and by more on a taller screen.
  scroll_step = rows / 4

  // A tall hat needs every line, so then the summary goes beside it.
  is_tall = picture.lines_for(hat.tastes) + summary_lines > rows
  ui.row(height: :fill, gap: gap, () => {
    ui.column(width: :fill, () => {
      hat_list(batch, edit screen, width, max_list_height)
      ui.separator()
      selected_pattern(batch, screen.selected, width, scroll_step)
      if is_tall { summary(form, screen, width) }
    })

    widgets.portrait(hat, hat_width)
  })

  if not is_tall { summary(form, screen, columns) }
}

fn hat_list(batch: Batch, edit screen: BatchScreen, width: Int, max_height: Size) {
  count = batch.pages.size
  selected = ui.list("kept", count, screen.selected, height: :fixed(min(count, max_height)), at => {
    ui.label(hat_line(batch.pages[at].value, at + 1, width - scrollbar))
  })

  if selected != screen.selected { (screen.selected, screen.refused) = (selected, none) }
}

// Part of a number would name another hat, so one that doesn't fit is left to the pattern.
fn hat_line(page: Page, place: Int, width: Int) -> Text {
  line = "Hat {place}: {page.hat.tastes.hat_rows} rows"
  numbered = "{line}, No. {numerals.exact(page.first)}"
  if numbered.size <= width { numbered } else { line }
}

// Up and down belong to the list, so left and right scroll this.
fn selected_pattern(batch: Batch, at: Size, width: Int, step: Int) {
  name = "pattern {at} of {batch.pages.size}"
  ui.scroll(name, takes_focus: false, () => {
    widgets.pattern_lines(batch.pages[at].value, width - scrollbar)
  })

  if ui.is_pressed(:left) { ui.scroll_by(name, -step) }
  if ui.is_pressed(:right) { ui.scroll_by(name, step) }
}

fn summary(form: Setup, screen: BatchScreen, width: Int) {
  ui.separator()
  widgets.pattern_line(pattern.left_in_bag(form.bag), width)
  if form.count.is_zero() {
    ui.label("What's left makes no hat.", style: Style { bold: true })
  }

  if screen.refused is some(color) {
    ui.label("The bag can't hold that much {color.name}.", style: ui.theme().error)
  }

  footer.keys([("↑ ↓", "move"), ("← →", "scroll the pattern")])
}
