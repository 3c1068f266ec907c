// The catalog: which of its screens is showing, and all of its keys.
import extra/term_ui as ui
import ./app { App, GoTo }
import ./backspace_key
import ./batch { Batch }
import ./browser { Browser }
import ./choices_view
import ./go_to_view
import ./hat_view

// `ui.key_help` names the keys in the order that they're asked for.
pub fn show(edit app: App) {
  :browsing(browser) = edit app.stage else return
  browse(edit browser, app.batch)
  if ui.is_pressed(:char('g'), help: "go to") { app.go_to = GoTo {} }
  if edit app.go_to is some(dialog) and go_to_view.show(edit browser, edit dialog) {
    app.go_to = none
  }

  if backspace_key.is_pressed() { _ = browser.go_back() }
  if app.finished_hat() is not none and ui.is_pressed(:char('k'), help: "keep") { app.keep() }
  if ui.is_pressed(:escape, help: "back") { app.go_back() }
  if ui.is_pressed(:char('y'), help: "yarn") { app.close_catalog() }
}

// The screen, and the keys that only move among its hats. This much is also drawn behind the batch.
// Up and down belong to the widgets.
pub fn browse(edit browser: Browser, batch: Batch) {
  claim browser.setup == (old browser).setup

  if browser.shown is none {
    // This ties the keys to the list, so that they only count while it has the focus.
    ui.component("choices", () => {
      choices_view.show(edit browser, batch)
      if ui.is_pressed(:left) { browser.skip_color(-1) }
      if ui.is_pressed(:right) { browser.skip_color(1) }
      if ui.is_pressed(:enter, help: "choose") { browser.choose() }
    })
  } else {
    hat_view.show(edit browser, batch)
    if ui.is_pressed(:left) { browser.turn(-1) }
    if ui.is_pressed(:right) { browser.turn(1) }
  }

  if ui.is_pressed(:char('s'), help: "surprise") { browser.surprise() }
}
