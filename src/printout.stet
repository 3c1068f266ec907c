// What's left on the terminal after the knitter quits.
import extra/tui { Run }
import ./app { App }
import ./pattern

pub fn lines(app: App) -> List<List<Run>> {
  // A pattern is a kept hat's, or else that of the hat on the screen, from the form's yarn.
  claim before pattern.lines(page) {
    (any kept in app.batch.pages { page == kept.value })
      or (app.stage is :browsing(browser)
        and browser.shown is some(shown)
        and page == shown.value
        and app.setup().makes(page.hat))
  }

  var out = List<List<Run>>()
  for at, page in app.batch.pages {
    out.push(pattern.plain("Hat {at + 1} of {app.batch.pages.size}"))
    out.append(pattern.lines(page.value))
    out.push([])
  }

  if not app.batch.is_empty() {
    out.push(pattern.plain(pattern.left_in_bag(app.setup().bag)))
  }

  shown = app.hat_to_print() else return out
  if not app.batch.is_empty() { out.append([[], pattern.plain("Not in the batch:")]) }
  out + pattern.lines(shown.value)
}
