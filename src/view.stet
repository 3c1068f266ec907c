// Chooses the screen, and has what all screens share.
import extra/term_ui as ui
import extra/tui { Style }
import ./app { App, Question }
import ./browser_view
import ./pattern
import ./picture
import ./setup_view

// This runs again after every key or timer, so change the state only inside a handler, such as
// `if ui.is_pressed(…)` or `if ui.every(…)`.
pub fn show(edit app: App) {
  // Each hat that's drawn or written out comes from the yarn and tastes on the form.
  claim before picture.draw_hat(_, hat) { (old app).setup().makes(hat) }
  claim before pattern.lines(page) { (old app).setup().makes(page.hat) and page.hat.is_finished() }

  // In the catalog, no yarn is made or lost, nothing changes the tastes and only k changes the bag.
  claim if (old app).stage is :browsing(_) {
    app.has_same_yarn(old app)
      and app.setup().tastes == (old app).setup().tastes
      and (app.setup().bag == (old app).setup().bag or ui.is_pressed(key: :char('k')) returned true)
  }

  // Only Esc, y and the last k leave it, so no run of other keys can spill onto the form.
  claim if (old app).stage is :browsing(_) and app.stage is :entering(_) {
    ui.is_pressed(key: :escape) returned true
      or ui.is_pressed(key: :char('y')) returned true
      or ui.is_pressed(key: :char('k')) returned true
  }

  drop_stray_keys(edit app)
  if edit app.stage is :browsing(browser) {
    browser_view.show(edit browser, app.batch)
    if ui.is_pressed(:char('g'), help: "go to") { app.question = Question {} }
    if edit app.question is some(question)
        and browser_view.ask_for_number(edit browser, edit question) {
      app.question = none
    }

    if ui.is_pressed(:backspace) { _ = browser.go_back() }
    if app.hat_to_print() is not none and ui.is_pressed(:char('k'), help: "keep") { app.keep() }
    if ui.is_pressed(:escape, help: "back") { app.go_back() }
    if ui.is_pressed(:char('y'), help: "yarn") { app.close_catalog() }
  } else if edit app.stage is :entering(form) {
    ui.label("Every Possible Striped Hat", style: Style { bold: true }, align: :center)
    setup_view.show(edit form, app.batch)
    if ui.is_pressed(:enter, help: "browse the hats") { app.open_catalog() }
  }

  has_patterns = app.hat_to_print() is not none or not app.batch.is_empty()
  if ui.is_pressed(:char('q'), help: if has_patterns { "quit and print" } else { "quit" }) {
    ui.quit()
  }

  ui.key_help()
}

fn drop_stray_keys(edit app: App) {
  now = ui.elapsed()
  ui.intercept_keys(event => {
    match (app.typeahead.note(event, now), event) {
      // A held s repeats faster than a surprise is found, so the presses that pile up count as one.
      (some(:char('s')), :key(:char('s'), :plain)) => app.question is none

      // This may be Alt and a key. One press mustn't both leave the catalog and change the yarn.
      (some(:escape), :key(:backspace | :left | :right | :char('0'..='9' | 'e'), _)) =>
        app.stage is :entering(_)
      else => false
    }
  })
}
