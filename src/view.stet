// Chooses the screen, and has what all screens share.
import extra/term_ui as ui
import ./app { App }
import ./batch_view
import ./browser_view
import ./hat { Hat }
import ./pattern
import ./picture
import ./setup_view

// This runs several times for every key or timer, so a change that mustn't be repeated goes inside
// a handler, such as `if ui.is_pressed(…)` or `if ui.every(…)`. Two kinds of change are made while
// drawing, since repeating them does nothing:
// - Each list stores its selection, and the form's lists store which of them has the focus. Moving
//   either one may also end a number that's being typed, or clear the batch's refusal.
// - A quick count of what a hat would leave is worked out when it's first needed.
pub fn show(edit app: App) {
  spec was = old app

  // Each hat that's drawn or written out comes from the yarn and tastes on the form, or else is a
  // kept hat on the batch's screen.
  claim before picture.draw_hat(_, hat) { may_show(was, hat) }
  claim before pattern.lines(page) { may_show(was, page.hat) and page.hat.is_finished() }

  // Outside the form, no yarn is made or lost, and nothing changes the tastes.
  claim if not was.is_on_form() {
    app.has_same_yarn(was) and app.setup().tastes == was.setup().tastes
  }

  // Only k and x change the batch, or change the bag from outside the form.
  claim if was.is_on_form() { app.batch == was.batch }
  claim if not was.is_on_form() and (app.batch != was.batch or app.setup().bag != was.setup().bag) {
    ui.is_pressed(key: :char('k')) returned true or ui.is_pressed(key: :char('x')) returned true
  }

  // A kept hat never changes: each was in the batch already, or has the form's yarn and tastes.
  claim every page in app.batch.pages { was.batch.pages.has(page) or was.setup().makes(page.hat) }

  // Only Esc and y lead to the form, so no run of other keys can spill onto it.
  claim if not was.is_on_form() and app.is_on_form() {
    ui.is_pressed(key: :escape) returned true or ui.is_pressed(key: :char('y')) returned true
  }

  drop_stray_keys(edit app)
  if app.batch_screen is none { form_or_catalog(edit app) } else { batch_over_stage(edit app) }
  ui.key_help()
}

spec fn may_show(app: App, hat: Hat) -> Bool {
  app.setup().makes(hat)
    or (app.batch_screen is not none and any page in app.batch.pages { page.hat == hat })
}

fn form_or_catalog(edit app: App) {
  if edit app.stage is :entering(form) {
    setup_view.show(edit form, app.batch)
    if ui.is_pressed(:enter, help: "browse the hats") { app.open_catalog() }
  } else {
    browser_view.show(edit app)
  }

  if ui.is_pressed(:char('b'), help: "batch") { app.open_batch() }
  quit_key(app)
}

// The batch is a dialog that fills the screen. The stage is still drawn behind it, and gets no
// keys, so that its lists keep their focus and their scroll positions.
fn batch_over_stage(edit app: App) {
  // The prover can't see that the dialog keeps keys from the form. Drawing a copy shows it that the
  // form's handlers can't change the yarn from here, as the claims in `show` need.
  var form = copy app.setup()
  if edit app.stage is :browsing(browser) {
    browser_view.browse(edit browser, app.batch)
  } else {
    setup_view.show(edit form, app.batch)
  }

  ui.dialog("batch", "The batch", width: :fill, height: :fill, () => {
    if edit app.batch_screen is some(screen) { batch_view.show(app.batch, form, edit screen) }
    if not app.batch.is_empty() and ui.is_pressed(:char('x'), help: "put back") { app.put_back() }
    if ui.is_pressed(:escape, help: "back") { app.close_batch() }
    quit_key(app)
    ui.key_help()
  })
}

fn quit_key(app: App) {
  // A page of choices has no room for the longer words.
  for_batch = if app.batch.is_empty() { "quit" } else { "quit & print" }
  help = if app.finished_hat() is none { for_batch } else { "quit and print" }
  if ui.is_pressed(:char('q'), help: help) { ui.quit() }
}

fn drop_stray_keys(edit app: App) {
  now = ui.elapsed()
  ui.intercept_keys(event => {
    match (app.typeahead.note(event, now), event) {
      // A held s repeats faster than a surprise is found, so the presses that pile up count as one.
      (some(:char('s')), :key(:char('s'), :plain)) => app.go_to is none

      // This may be Alt and a key. One press mustn't both reach the form and change the yarn.
      (some(:escape), _) if setup_view.changes_value(event) =>
        app.stage is :entering(_) and app.batch_screen is none
      else => false
    }
  })
}
