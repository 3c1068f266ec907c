import ./model { SmallWorld }
import ./yarn { Color }

fn stripes_on(page: Page) -> List<(Color, Int)> {
  page.hat.stripes.map(stripe => (stripe.color, Int(stripe.rows)))
}

fn numbered(page: Page, number: Int) -> List<(Color, Int)>? {
  stripes_on(try page.find(Integer.from_int(number)))
}

// Opens every choice in turn, and returns the finished hats' pages.
fn browse_all(page: Page) -> List<Page> {
  if page.hat.is_finished() { return [page] }
  var found = List<Page>()
  for at in 0..page.choices.size { found.append(browse_all(page.open(at))) }
  found
}

test "a small catalog, in order" {
  front = front_page(Bag.of([(:sky, 8), (:red, 4)]), Tastes { hat_rows: 8, thinnest: 3 })
  expect numbered(front, 0) is none and numbered(front, 6) is none
  expect numbered(front, 1) == [(:red, 3), (:sky, 5)]
  expect numbered(front, 2) == [(:red, 4), (:sky, 4)]
  expect numbered(front, 3) == [(:sky, 4), (:red, 4)]
  expect numbered(front, 4) == [(:sky, 5), (:red, 3)]
  expect numbered(front, 5) == [(:sky, 8)]
  expect numbered(front.open(1), 1) is none and numbered(front.open(1), 2) == numbered(front, 2)
}

test "a bag that makes no hat has an empty catalog" {
  front = front_page(Bag.of([(:red, 7)]), Tastes { hat_rows: 8 })
  expect front.count.is_zero() and front.choices.is_empty() and numbered(front, 1) is none
}

test "browsing meets every hat once, under the number that finds it" (
  world: SmallWorld,
  probe: u16,
) {
  set_time_limit(120s)
  listed = model.hats_in_order(world.bag(), world.tastes()).map(rows => model.stripes_of(rows))
  front = front_page(world.bag(), world.tastes())
  pages = browse_all(front)
  expect pages.map(page => stripes_on(page)) == listed
  for at, page in pages { expect page.first.to_int() == at + 1 }

  at = probe % (listed.size + 1)
  expect numbered(front, at + 1) == listed.get(at)
}

type Leftover = Int where 0 <= it <= 24

// These are too many to list.
test "hats from a bag of many colors keep the rules" (
  balls: [Leftover; 7],
  allows_single_rows: Bool,
  span: u8,
  wants_every_color: Bool,
  probe: u64,
) {
  set_time_limit(120s)
  var bag = Bag.empty()
  for at, rows in balls { bag.set(Color.all[2 * at], rows) }
  tastes = Tastes {
    hat_rows: 20,
    thinnest: if allows_single_rows { 1 } else { 2 },
    thickest: 2 + Int(span) % 8,
    wants_every_color,
  }

  front = front_page(bag, tastes)
  split = Integer.from_i128(probe).div_rem_floor(front.count) else return
  found = front.find(split.remainder.add_int(1)) else panic("that number is in the catalog")
  var page = front
  while not page.hat.is_finished() {
    expect add_up(page.choices) == page.count
    page = page.toward(found.first)
  }

  rows = found.hat.stripes.flat_map(stripe => List.filled(stripe.rows, stripe.color))
  expect rows.size == 20 and model.is_tasteful(rows, bag, tastes)
  expect Color.all.all(color => rows.count(row => row == color) <= bag.rows_of(color))
}

fn written(front: Page, number: Int) -> Text {
  stripes = numbered(front, number) else panic("that number is in the catalog")
  stripes.map(((color, rows)) => "{color.name} {rows}").join(", ")
}

// People write these numbers down, so mend the code and not these hats. They were worked out by
// another program, and name their colors so that they don't follow a change to the card.
test "a number that was written down still names its hat" {
  example = Bag.of([(:cream, 16), (:yellow, 6), (:pink, 10), (:sky, 12), (:teal, 8)])
  expect written(
    front_page(example, Tastes { hat_rows: 28, thinnest: 2, thickest: 8 }),
    31_415_926_535,
  ) == "pink 3, teal 2, yellow 2, cream 4, pink 2, teal 2, sky 5, cream 2, pink 2, cream 2, pink 2"

  woodland = Bag.of([(:white, 20), (:green, 6), (:brown, 9), (:black, 4)])
  fussy = Tastes {
    hat_rows: 24,
    thinnest: 2,
    thickest: 6,
    wants_even_stripes: true,
    wants_every_color: true,
  }

  expect written(front_page(woodland, fussy), 10_000)
    == "white 2, green 2, white 2, brown 2, white 2, green 2, white 2, green 2, black 2, white 2, "
      + "black 2, white 2"
}

test "the whole card of colors keeps its order" {
  // Each of these hats has one stripe of every color, so the first has them in the card's order.
  bag = Bag.of(Color.all.map(color => (color, yarn.BallRows(2))))
  front = front_page(bag, Tastes { hat_rows: 32, thinnest: 2 })
  expect written(front, 1).replace(" 2", "")
    == "white, cream, yellow, orange, red, pink, plum, lilac, "
      + "navy, sky, teal, mint, green, brown, gray, black"
  expect written(front, 12_345_678_901_234).replace(" 2", "")
    == "sky, plum, teal, navy, brown, orange, cream, lilac, "
      + "white, mint, gray, red, pink, green, black, yellow"
}
