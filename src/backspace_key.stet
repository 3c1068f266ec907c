// Backspace, which most terminals send as byte 127, and some as byte 8, or Ctrl-H.
import extra/term_ui as ui
import extra/tui { Event }

// Use this in place of `ui.is_pressed(:backspace)`, which only knows byte 127.
pub fn is_pressed() -> Bool {
  ui.is_pressed(:backspace) or ui.is_pressed(:char('h'), mods: :ctrl)
}

pub fn matches(event: Event) -> Bool { event is :key(:backspace, _) | :key(:char('h'), :ctrl) }
