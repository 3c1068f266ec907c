// The lines at the foot of a screen.
import extra/term_ui as ui
import extra/tui { Run }

// Names keys and what they do, as `ui.key_help` does. That has one line, and can't list the
// widgets' own keys.
pub fn keys(help: [(Str, Str)]) {
  var runs = List<Run>()
  for (key, action) in help {
    runs.push(Run { text: if runs.is_empty() { "{key} " } else { "  {key} " } })
    runs.push(Run { text: action, style: ui.theme().muted })
  }

  ui.styled_text(runs, wraps: false)
}
