// A finished hat, written out for knitting.
import extra/tui { Run, Style }
import ./catalog { Page }
import ./hat { Hat }
import ./numerals
import ./picture
import ./tastes { Tastes }
import ./yarn { Bag }

// Returns the pattern's lines. It ends with the yarn and tastes, which the hat's number depends on.
pub fn lines(page: Page) -> List<List<Run>> {
  title = Run { text: "Hat No. {numerals.exact(page.first)}", style: Style { bold: true } }
  var out: List<List<Run>> = [[title], [], plain("Knit from the brim up:")]
  var knitted = 0
  for stripe in page.hat.stripes {
    rows = row_range(knitted + 1, knitted + stripe.rows)
    out.push([
      Run { text: "  {rows.pad_end(11)} " },
      picture.swatch(stripe.color),
      Run { text: " {stripe.color.name.pad_end(6)} {stripe.rows.with_noun("row", "rows")}" },
    ])
    knitted += stripe.rows
  }

  out
    + [[], plain("Rows used: {yarn_used(page.hat)}"), plain("Tastes: {in_words(page.hat.tastes)}")]
}

pub fn left_in_bag(bag: Bag) -> Text {
  balls = bag.colors().map(color => "{color.name} {bag.rows_of(color)}")
  "Left in the bag: {if balls.is_empty() { "nothing" } else { balls.join(", ") }}"
}

pub fn plain(take text: Text) -> List<Run> { [Run { text }] }

fn row_range(first: Int, last: Int) -> Text {
  if first == last { "Row {first}" } else { "Rows {first}-{last}" }
}

fn yarn_used(hat: Hat) -> Text {
  hat.bag.colors()
    .map(color => "{color.name} {hat.rows_used(color)} of {hat.bag.rows_of(color)}")
    .join(", ")
}

fn in_words(wanted: Tastes) -> Text {
  var text = "{wanted.hat_rows} rows, in stripes of {wanted.thinnest} to {wanted.thickest}"
  if wanted.wants_even_stripes { text.add(", even stripes only") }
  if wanted.wants_every_color { text.add(", using every color") }
  text
}
