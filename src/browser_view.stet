// The catalog's screens: a page of choices, and a finished hat.
import extra/term_ui as ui
import ./batch { Batch }
import ./browser { Browser }
import ./choices_view
import ./hat_view

pub fn show(edit browser: Browser, batch: Batch) {
  claim browser.setup == (old browser).setup

  if browser.shown is not none {
    hat_view.show(edit browser, batch)
    if ui.is_pressed(:left) { browser.turn(-1) }
    if ui.is_pressed(:right) { browser.turn(1) }
  } else {
    choices_view.show(edit browser, batch)
  }

  if ui.is_pressed(:char('s'), help: "surprise") { browser.surprise() }
}
