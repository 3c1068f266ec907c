// A finished hat, written out for knitting.
import extra/tui { Run, Style }
import ./catalog { Page }
import ./numerals
import ./packing { Ball }
import ./picture
import ./tastes { Tastes }
import ./yarn { Bag, Color }

// A line's kind tells a narrow screen where to break it.
pub type Line =
  | blank
  | words(Run)
  | amounts(Text)        // a list of colors, each with its rows
  | swatched(List<Run>)  // a stripe, or a ball to pack

pub fn Line.runs(self) -> List<Run> {
  match self {
    :blank => []
    :words(run) => [run]
    :amounts(text) => [Run { text }]
    :swatched(runs) => runs
  }
}

pub fn plain(take text: Text) -> Line { :words(Run { text }) }

// Returns the pattern's lines. It ends with the yarn and tastes, which the hat's number depends on.
pub fn lines(page: Page) -> List<Line> {
  title = Run { text: "Hat No. {numerals.exact(page.first)}", style: Style { bold: true } }
  var out: List<Line> = [:words(title), :blank, plain("Knit from the brim up:")]
  var knitted = 0
  for stripe in page.hat.stripes {
    rows = row_range(knitted + 1, knitted + stripe.rows)
    out.push(
      color_line("  {rows.pad_end(11)} ", stripe.color, stripe.rows.with_noun("row", "rows"))
    )
    knitted += stripe.rows
  }

  out.append([:blank, plain("Yarn to pack:")])
  for ball in packing.balls_for(page.hat) { out.push(color_line("  ", ball.color, share_of(ball))) }
  out.append([:blank, plain("Tastes: {in_words(page.hat.tastes)}")])

  // These aren't packed, but the number would name another hat without them.
  spare = packing.spare_colors(page.hat)
  if not spare.is_empty() {
    out.push(:amounts("Also in the bag: {amounts(page.hat.bag, spare)}"))
  }

  out
}

pub fn left_in_bag(bag: Bag) -> Line {
  colors = bag.colors()
  :amounts("Left in the bag: {if colors.is_empty() { "nothing" } else { amounts(bag, colors) }}")
}

fn row_range(first: Int, last: Int) -> Text {
  if first == last { "Row {first}" } else { "Rows {first}-{last}" }
}

fn color_line(take before: Text, color: Color, after: Str) -> Line {
  name = Run { text: " {color.name.pad_end(6)} {after}" }
  :swatched([Run { text: before }, picture.swatch(color), name])
}

fn share_of(ball: Ball) -> Text {
  share = "{ball.taken} of {ball.held.with_noun("row", "rows")}"
  if ball.is_used_up() { "{share}, used up" } else { share }
}

fn amounts(bag: Bag, colors: [Color]) -> Text {
  colors.map(color => "{color.name} {bag.rows_of(color)}").join(", ")
}

fn in_words(wanted: Tastes) -> Text {
  var text = "{wanted.hat_rows} rows, in stripes of {wanted.thinnest} to {wanted.thickest}"
  if wanted.wants_even_stripes { text.add(", even stripes only") }
  if wanted.wants_every_color { text.add(", using every color") }
  text
}
