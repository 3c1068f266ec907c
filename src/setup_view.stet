// The screen for entering yarn and tastes.
import big
import extra/term_ui as ui
import extra/tui { Event, Run, Style }
import ./backspace_key
import ./batch { Batch }
import ./footer
import ./numerals
import ./picture
import ./setup { Section, Setup, Taste }
import ./tastes { Tastes }
import ./widgets
import ./yarn { Color }

const rows_per_mark = 2

// The name by which a section's list is drawn, and is given the focus.
table list_name(section: Section) -> Str {
  :bag    => "bag"
  :tastes => "tastes"
}

// Whether this key can change the yarn or the tastes. A key that's added below has to be added here
// too, or else pressing it with Alt in the catalog would go back to the form and change that.
pub fn changes_value(event: Event) -> Bool {
  backspace_key.matches(event) or event is :key(:left | :right | :char('0'..='9' | 'e'), _)
}

pub fn show(edit form: Setup, batch: Batch) {
  // The lists forget the focus while the catalog is showing, so the form remembers it.
  ui.autofocus(list_name(form.section))

  ui.label("Every Possible Striped Hat", style: Style { bold: true }, align: :center)
  ui.row(height: :fill, () => {
    ui.panel("Rows of yarn in the bag", width: :fill, padding: (1, 0), () => bag_list(edit form))
    ui.column(width: :fill, () => {
      ui.panel("Tastes", height: :fit, padding: (1, 0), () => taste_list(edit form))
      ui.panel(
        "These make",
        height: :fill,
        padding: (1, 1),
        () => ui.with_size((columns, _) => outcome(form, columns)),
      )
    })
  })

  footer.batch_warning(batch)
  footer.keys([("↑ ↓", "move"), ("← →", "change"), ("backspace", "delete a digit")])
}

fn bag_list(edit form: Setup) {
  selected = ui.list(list_name(:bag), Color.all.size, Int(form.color), at => {
    color = Color.all[at]
    rows = form.bag.rows_of(color)
    amount = if rows == 0 { "·" } else { "{rows}" }

    // Yarn beyond one whole hat makes no difference, so the strand stops there.
    strand = "━".repeat(min(rows, form.tastes.hat_rows).ceil_div(rows_per_mark))
    ui.styled_text(
      runs: [
        picture.swatch(color),
        Run { text: " {color.name.pad_end(6)} {amount.pad_start(3)} " },
        Run { text: strand, style: Style { color: picture.ink(color) } },
      ],
      wraps: false,
    )
  })

  form.select_color(Color.all[selected])
  if ui.has_focus(list_name(:bag)) { form.section = :bag } else { form.stop_typing() }

  // `changes_value` has to list each of these keys.
  if ui.is_pressed(:left) { form.add_rows(-1) }
  if ui.is_pressed(:right) { form.add_rows(1) }
  for digit in 0..=9 {
    if ui.is_pressed(:char(Char('0' + u8(digit)))) { form.type_digit(digit) }
  }

  if backspace_key.is_pressed() { form.delete_digit() }
  if ui.is_pressed(:char('e'), help: "empty the bag") { form.empty_bag() }
  ui.label("Type a number, or use ← and →.", style: ui.theme().muted)
}

fn taste_list(edit form: Setup) {
  selected = ui.list(
    list_name(:tastes),
    Taste.all.size,
    Int(form.taste),
    height: :fixed(Taste.all.size),
    at => {
      taste = Taste.all[at]
      ui.label("{taste.title.pad_end(18)} ‹ {taste_value(form.tastes, taste).pad_start(3)} ›")
    },
  )
  form.taste = Taste.all[selected]
  if ui.has_focus(list_name(:tastes)) { form.section = :tastes }

  // `changes_value` has to list each of these keys.
  if ui.is_pressed(:left) { form.adjust_taste(-1) }
  if ui.is_pressed(:right) { form.adjust_taste(1) }
  ui.label("Tab moves between the two lists.", style: ui.theme().muted)
}

fn taste_value(wanted: Tastes, taste: Taste) -> Text {
  match taste {
    :hat_rows => "{wanted.hat_rows}"
    :thinnest => "{wanted.thinnest}"
    :thickest => "{wanted.thickest}"
    :even_stripes => if wanted.wants_even_stripes { "yes" } else { "no" }
    :every_color => if wanted.wants_every_color { "yes" } else { "no" }
  }
}

fn outcome(form: Setup, width: Int) {
  widgets.paragraph(numerals.hats(form.count), width, Style { bold: true }, align: :center)
  ui.label(" ")
  if form.count.is_zero() {
    ui.text(form.advice(), align: :center)
  } else if form.count.compare(big.Integer.from_int(1_000_000)) >= 0 {
    ui.text("That's {numerals.in_words(form.count)}, and no two are alike.", align: :center)
  }
}
