import ./model { SmallWorld }
import ./yarn { Color }

fn stripes_on(page: Page) -> List<(Color, Int)> {
  page.hat.stripes.map(stripe => (stripe.color, Int(stripe.rows)))
}

fn numbered(page: Page, number: Int) -> List<(Color, Int)>? {
  stripes_on(try page.find(Integer.from_int(number)))
}

// Opens every choice in turn, and returns the finished hats' pages.
fn browse_all(page: Page) -> List<Page> {
  if page.hat.is_finished() { return [page] }
  var found = List<Page>()
  for at in 0..page.choices.size { found.append(browse_all(page.open(at))) }
  found
}

test "a small catalog, in order" {
  front = front_page(Bag.of([(:sky, 8), (:red, 4)]), Tastes { hat_rows: 8, thinnest: 3 })
  expect numbered(front, 0) is none and numbered(front, 6) is none
  expect numbered(front, 1) == [(:red, 3), (:sky, 5)]
  expect numbered(front, 2) == [(:red, 4), (:sky, 4)]
  expect numbered(front, 3) == [(:sky, 4), (:red, 4)]
  expect numbered(front, 4) == [(:sky, 5), (:red, 3)]
  expect numbered(front, 5) == [(:sky, 8)]
  expect numbered(front.open(1), 1) is none and numbered(front.open(1), 2) == numbered(front, 2)
}

test "a bag that makes no hat has an empty catalog" {
  front = front_page(Bag.of([(:red, 7)]), Tastes { hat_rows: 8 })
  expect front.count.is_zero() and front.choices.is_empty() and numbered(front, 1) is none
}

test "browsing meets every hat once, under the number that finds it" (
  world: SmallWorld,
  probe: u16,
) {
  set_time_limit(120s)
  listed = model.every_hat(world.bag(), world.tastes())
    .map(rows => model.stripes_of(rows))
    .sorted_by(stripes => stripes.map(((color, rows)) => (Int(color), rows)))
  front = front_page(world.bag(), world.tastes())
  pages = browse_all(front)
  expect pages.map(page => stripes_on(page)) == listed
  for at, page in pages { expect page.first.to_int() == at + 1 }

  at = probe % (listed.size + 1)
  expect numbered(front, at + 1) == listed.get(at)
}

type Leftover = Int where 0 <= it <= 24

// These are too many to list, but each page that's opened checks its own sum.
test "hats from a bag of many colors keep the rules" (
  balls: [Leftover; 7],
  allows_single_rows: Bool,
  span: u8,
  wants_every_color: Bool,
  probe: u64,
) {
  set_time_limit(120s)
  var bag = Bag.empty()
  for at, rows in balls { bag.set(Color.all[2 * at], rows) }
  tastes = Tastes {
    hat_rows: 20,
    thinnest: if allows_single_rows { 1 } else { 2 },
    thickest: 2 + Int(span) % 8,
    wants_every_color,
  }

  front = front_page(bag, tastes)
  split = Integer.from_i128(probe).div_rem_floor(front.count) else return
  found = front.find(split.remainder.add_int(1)) else panic("that number is in the catalog")
  rows = found.hat.stripes.flat_map(stripe => List.filled(stripe.rows, stripe.color))
  expect rows.size == 20 and model.is_tasteful(rows, bag, tastes)
  expect Color.all.all(color => rows.count(row => row == color) <= bag.rows_of(color))
}
