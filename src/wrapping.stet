// Splits text into lines. The widgets can wrap text too, but not at a number's commas.

// Where a line may end.
pub type Breaks =
  // At a space or after a comma, so that a long number breaks between its thousands.
  | words
  // Only between a list's items, so that a color stays with its rows.
  | items

// A piece that's wider than `width` has a line to itself.
pub fn wrap(text: Str, width: Int, breaks: Breaks = :words) -> List<Text> {
  marked = match breaks {
    :words => text.replace(",", ",\n").replace(" ", " \n")
    :items => text.replace(", ", ", \n")
  }

  var lines = List<Text>(), line = ""
  for piece in marked.split('\n') {
    if not line.is_empty() and line.size + piece.trim_end().size > width {
      lines.push(line.trim_end())
      line.clear()
    }

    line.add(piece)
  }

  lines + [line]
}
