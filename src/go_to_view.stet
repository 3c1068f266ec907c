// The "Go to" dialog, which finds a hat by its number.
import extra/term_ui as ui
import ./app { GoTo }
import ./browser { Browser }
import ./footer
import ./numerals

// Returns true when the dialog should close.
pub fn show(edit browser: Browser, edit dialog: GoTo) -> Bool {
  var is_done = false
  ui.dialog("number", "Go to a hat", width: :fixed(72), () => {
    ui.text(numerals.span(browser.front().first, browser.front().last()), style: ui.theme().muted)
    if ui.text_input("typed", edit dialog.typed, placeholder: "its number") {
      is_done = numerals.parse(dialog.typed) is some(number) and browser.look_up(number)
      if not is_done { dialog.refused = dialog.typed }
    }

    if dialog.refused == dialog.typed { ui.text(refusal(dialog.typed), style: ui.theme().error) }

    footer.keys([("← →", "move"), ("backspace", "delete"), ("enter", "go")])
    if ui.is_pressed(:escape, help: "cancel") { is_done = true }
  })

  is_done
}

fn refusal(typed: Str) -> Text {
  if numerals.digits_of(typed) is none {
    "That isn't a hat number. Check its digits and commas."
  } else {
    "No hat has that number."
  }
}
