// The lines at the foot of a screen.
import extra/term_ui as ui
import extra/tui { Run }
import ./batch { Batch }

// Names keys and what they do, as `ui.key_help` does. That has one line, and can't list the
// widgets' own keys.
pub fn keys(help: [(Str, Str)]) {
  var runs = List<Run>()
  for (key, action) in help {
    runs.push(Run { text: if runs.is_empty() { "{key} " } else { "  {key} " } })
    runs.push(Run { text: action, style: ui.theme().muted })
  }

  ui.styled_text(runs, wraps: false)
}

// Says how many hats have been kept, if any have.
pub fn batch_size(batch: Batch) {
  if not batch.is_empty() { ui.label(hats_kept(batch)) }
}

// Says too that their yarn has been taken off, so that the knitter doesn't enter it again.
pub fn batch_warning(batch: Batch) {
  if batch.is_empty() { return }

  whose = if batch.pages.size == 1 { "Its" } else { "Their" }
  rows = batch.total_rows().with_commas()
  ui.label("{hats_kept(batch)}. {whose} {rows} rows are already out of the bag.")
}

fn hats_kept(batch: Batch) -> Text { "{batch.pages.size.with_noun("hat")} in the batch" }
