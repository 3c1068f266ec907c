// Reads colors and hats off the screen, as someone who looked at it would.
import extra/tui { Frame, Style }
import ./yarn { Color }

// A hat's rows from the brim up, as far as they're knitted, and the words under it.
pub data Portrait { rows: List<Color>, caption: Text = "" }

data Cell { char: Char, style: Style }

fn cells_of(frame: Frame) -> List<List<Cell>> {
  frame.runs().map(line => line.flat_map(run => {
    run.text.char_list().map(char => Cell { char, style: run.style })
  }))
}

fn yarn_of(ink: tui.Color) -> Color? {
  Color.all.first_where(color => ink == :rgb(color.rgb.0, color.rgb.1, color.rgb.2))
}

// The colors in a cell, the lower one first. Purl stitches are shaded, so they have none.
fn Cell.yarns(self) -> List<Color> {
  inks: List<tui.Color> = match @char {
    '█' => [@style.color, @style.color]
    '▀' => [@style.background, @style.color]
    '▄' => [@style.color]
    else => []
  }

  inks.filter_map(ink => yarn_of(ink))
}

// Each run of cells that aren't blank, and twice the column of its middle.
fn words_in(line: [Cell]) -> List<(Text, Int)> {
  var words = List<(Text, Int)>(), word = ""
  for at in 0..=line.size {
    if line.get(at) is some(cell) and cell.char != ' ' {
      word.push_char(cell.char)
    } else if not word.is_empty() {
      middle = 2 * at - word.char_count()
      words.push((replace(edit word, ""), middle))
    }
  }

  words
}

// The hats beside the screen's panel, from left to right. A number that was wrapped is joined up.
pub fn portraits(frame: Frame) -> List<Portrait> {
  cells = cells_of(frame)
  edge = cells[0].find_where(cell => cell.char == '╮') else panic("there's no panel")
  portraits_in(cells[..cells.size - 1].map(line => copy line[min(edge + 1, line.size)..]))
}

// The rows of the hat that's in the right third of the batch's screen.
pub fn kept_portrait(frame: Frame) -> List<Color>? {
  lines = cells_of(frame).map(line => copy line[line.size * 2 / 3..line.size - 1])
  portraits_in(lines).first()?.rows
}

fn portraits_in(lines: [List<Cell>]) -> List<Portrait> {
  brim = lines.find_last_where(line => line.any(cell => not cell.yarns().is_empty())) else return []
  middles = words_in(lines[brim]).map(((_, middle)) => middle)

  var found = middles.map(middle => Portrait {
    rows: lines[..brim + 1].reversed().flat_map(line => {
      [middle / 2 - 1, middle / 2].flat_map(column => line.get(column)?.yarns() else [])
    }),
  })

  for line in lines[brim + 1..] {
    for (word, at) in words_in(line) {
      nearest = middles.find_min_by(middle => (middle - at).abs()) else panic("there's a hat")
      found[nearest].caption = "{found[nearest].caption} {word}".trim().replace(", ", ",")
    }
  }

  found
}

// Each swatch's color and the name that follows it, from the top of the screen down.
pub fn swatches(frame: Frame) -> List<(Color?, Text)> {
  cells_of(frame).filter_map(line => {
    at = try line.find_where(cell => cell.char == '█')
    (name, _) = try words_in(line[at..]).get(1)
    if Color.from_name(name) is none { return none }

    // A highlighted line is in reverse, which mustn't change its swatch.
    style = line[at].style
    (yarn_of(if style.reverse { style.background } else { style.color }), name)
  })
}
