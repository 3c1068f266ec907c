// What's left on the terminal after the knitter quits.
import ./app { App }
import ./catalog { Page }
import ./pattern { Line }

spec fn has_pattern(paper: [Line], page: Page) -> Bool {
  any end in 0..=paper.size { paper[..end].ends_with(pattern.lines(page)) }
}

pub fn lines(app: App) -> List<Line> {
  // A pattern is a kept hat's, or else that of the catalog's finished hat, from the form's yarn.
  claim before pattern.lines(page) {
    (any kept in app.batch.pages { page == kept.value })
      or (app.stage is :browsing(browser)
        and browser.shown?.page is some(shown)
        and page == shown.value
        and app.setup().makes(page.hat))
  }

  // No hat is lost. The printout has the whole pattern of every kept hat, and ends with that of the
  // catalog's finished hat, whatever is in front of it.
  claim every kept in app.batch.pages { has_pattern(result, kept.value) }
  claim if app.stage is :browsing(browser) and browser.shown?.page is some(shown) {
    result.ends_with(pattern.lines(shown.value))
  }

  var out = List<Line>()
  for at, page in app.batch.pages {
    invariant every kept in app.batch.pages[..at] { has_pattern(out, kept.value) }

    out.push(pattern.plain("Hat {at + 1} of {app.batch.pages.size}"))
    out.append(pattern.lines(page.value))
    spec end = out.size
    out.push(:blank)

    // That's where this hat's pattern ends, and later lines only go after it.
    prove out[..end].ends_with(pattern.lines(page.value))
  }

  if not app.batch.is_empty() { out.push(pattern.left_in_bag(app.setup().bag)) }

  shown = app.finished_hat() else return out
  if not app.batch.is_empty() { out.append([:blank, pattern.plain("Not in the batch:")]) }
  out + pattern.lines(shown.value)
}
