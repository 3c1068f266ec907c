import big { Integer }
import ./model { SmallWorld }
import ./yarn { BallRows }

fn printed(page: Page) -> List<Text> {
  lines(page).map(line => tui.format_runs(line.runs(), :plain))
}

test "a pattern has the hat's number, its rows, and what the number depends on" {
  tastes = Tastes { hat_rows: 8, thickest: 7, wants_every_color: true }
  front = catalog.front_page(Bag.of([(:red, 1), (:sky, 30)]), tastes)
  page = front.find(Integer.from_int(4)) else panic("the red row can be any of 8")
  expect printed(page).join("\n") == """
    Hat No. 4

    Knit from the brim up:
      Rows 1-3    ██ sky    3 rows
      Row 4       ██ red    1 row
      Rows 5-8    ██ sky    4 rows

    Yarn to pack:
      ██ sky    7 of 30 rows
      ██ red    1 of 1 row, used up

    Tastes: 8 rows, in stripes of 1 to 7, using every color
    """
}

test "the colors that a hat leaves out aren't packed, but follow its tastes" {
  bag = Bag.of([(:white, 1), (:red, 8), (:black, 999)])
  front = catalog.front_page(bag, Tastes { hat_rows: 8, thinnest: 8, thickest: 8 })
  page = front.find(Integer.from_int(1)) else panic("there's a red hat")
  expect printed(page).join("\n") == """
    Hat No. 1

    Knit from the brim up:
      Rows 1-8    ██ red    8 rows

    Yarn to pack:
      ██ red    8 of 8 rows, used up

    Tastes: 8 rows, in stripes of 8 to 8
    Also in the bag: white 1, black 999
    """
}

// What someone who finds a pattern in a drawer can tell from it.
data Reading { number: Int, rows: List<Color>, bag: Bag, tastes: Tastes }

fn number_in(word: Str) -> Int {
  word.replace(",", "").to_int() else panic("{word} isn't a number")
}

fn color_in(word: Str) -> Color { Color.from_name(word) else panic("{word} isn't a color") }

fn read_back(paper: [Text]) -> Reading? {
  var rows = List<Color>(), bag = Bag.empty(), picked_up = List<Color>()
  for line in paper.filter(each_line => each_line.starts_with("  Row")) {
    [_, span, _, color, count, _] = line.words().list() else return none
    (first, last) = span.cut('-')
    if number_in(first) != rows.size + 1 { return none }
    rows.grow_by(number_in(count), color_in(color))
    if number_in(last else first) != rows.size { return none }
    picked_up.push_unique(color_in(color))
  }

  [_, _, list, ending] = paper.split_where(line => line.is_empty()) else return none
  if list[0] != "Yarn to pack:" or list.size != picked_up.size + 1 { return none }
  for at, ball in list[1..] {
    ["██", color, used, "of", held, ..] = ball.words().list() else return none
    if color_in(color) != picked_up[at] { return none }
    if number_in(used) != rows.count(row => row == color_in(color)) { return none }
    if ball.ends_with(", used up") != (used == held) { return none }
    bag.set(color_in(color), BallRows(number_in(held)))
  }

  for line in ending[1..] {
    for ball in (try line.strip_prefix("Also in the bag: ")).split(',') {
      [color, held] = ball.words().list() else return none
      if rows.has(color_in(color)) or number_in(held) == 0 { return none }
      bag.set(color_in(color), BallRows(number_in(held)))
    }
  }

  wanted = ending[0]
  ["Tastes:", height, "rows,", "in", "stripes", "of", thinnest, "to", thickest, ..] =
    wanted.words().list() else return none
  Reading {
    number: number_in(try paper[0].strip_prefix("Hat No. ")),
    rows,
    bag,
    tastes: Tastes {
      hat_rows: number_in(height),
      thinnest: number_in(thinnest),
      thickest: number_in(thickest),
      wants_even_stripes: wanted.contains(", even stripes only"),
      wants_every_color: wanted.contains(", using every color"),
    },
  }
}

fn expect_to_read_back(bag: Bag, tastes: Tastes, probe: Int) {
  front = catalog.front_page(bag, tastes)
  count = front.count.to_int() else panic("the test's catalogs are small")
  if count == 0 { return }
  number = probe % count + 1
  page = front.find(Integer.from_int(number)) else panic("that number is in the catalog")
  expect read_back(printed(page)) == Reading { number, rows: page.hat.rows(), bag, tastes }
}

test "a pattern reads back as its hat, its number, its yarn and its tastes" (
  world: SmallWorld,
  probe: u16,
) {
  expect_to_read_back(world.bag(), world.tastes(), probe)
}

test "a pattern gives every taste, and yarn that its hat doesn't use" {
  tastes = Tastes {
    hat_rows: 24,
    thinnest: 2,
    thickest: 11,
    wants_even_stripes: each(false, true),
    wants_every_color: each(false, true),
  }

  expect_to_read_back(
    Bag.of([(:white, 999), (:green, 12), (:brown, 13), (:black, 2)]),
    tastes,
    each(0, 1234),
  )
}
