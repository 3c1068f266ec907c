// Two slow catalogs. One lists every hat, and the other counts them a row at a time. They're
// written from the spec, and share no rule with the program.
import ./tastes { Tastes }
import ./yarn { Bag, Color }

type FewRows = Int where 0 <= it <= 9
type Thinnest = Int where 1 <= it <= 3
type Thickest = Int where 1 <= it <= 9
type Height = Int where 8 <= it <= 9

// Yarn and tastes whose hats are few enough to list.
pub data SmallWorld {
  white: FewRows,
  red: FewRows,
  black: FewRows,
  hat_rows: Height,
  thinnest: Thinnest,
  thickest: Thickest,
  wants_even_stripes: Bool,
  wants_every_color: Bool,
}

pub fn SmallWorld.bag(self) -> Bag { Bag.of([(:white, @white), (:red, @red), (:black, @black)]) }

pub fn SmallWorld.tastes(self) -> Tastes {
  Tastes {
    hat_rows: @hat_rows,
    thinnest: @thinnest,
    thickest: @thickest,
    wants_even_stripes: @wants_even_stripes,
    wants_every_color: @wants_every_color,
  }
}

// Tries every color that's left in every row, and returns the rows of each hat that passes.
pub fn every_hat(bag: Bag, tastes: Tastes) -> List<List<Color>> {
  var hats: List<List<Color>> = [[]]
  for _ in 0..tastes.hat_rows {
    var taller = List<List<Color>>()
    for rows in hats {
      for color in Color.all {
        if rows.count(row => row == color) < bag.rows_of(color) { taller.push(rows + [color]) }
      }
    }

    hats = taller
  }

  hats.filter(rows => is_tasteful(rows, bag, tastes))
}

// Every hat in the catalog's order, so that No. 1 is first.
pub fn hats_in_order(bag: Bag, tastes: Tastes) -> List<List<Color>> {
  every_hat(bag, tastes)
    .sorted_by(rows => stripes_of(rows).map(((color, width)) => (Int(color), width)))
}

pub fn is_tasteful(rows: [Color], bag: Bag, tastes: Tastes) -> Bool {
  if not stripes_of(rows).all(((_, width)) => is_tasteful_width(width, tastes)) { return false }
  not tastes.wants_every_color or Color.all.all(color => bag.rows_of(color) == 0 or rows.has(color))
}

// The bag once these rows have been knitted from it.
pub fn left_after(bag: Bag, rows: [Color]) -> Bag {
  var left = bag
  for color in rows { left.set(color, left.rows_of(color) - 1) }
  left
}

pub fn rows_of(stripes: [(Color, Int)]) -> List<Color> {
  stripes.flat_map(((color, rows)) => List.filled(rows, color))
}

// Each stripe's color and width, as someone who looked at the hat would see them.
pub fn stripes_of(rows: [Color]) -> List<(Color, Int)> {
  var stripes = List<(Color, Int)>()
  for at, color in rows {
    if at > 0 and rows[at - 1] == color {
      stripes[stripes.size - 1].1 += 1
    } else {
      stripes.push((color, 1))
    }
  }

  stripes
}

// Counts the ways to finish a hat, a row at a time, and remembers what it has worked out.
pub type RowCounter { bag: Bag, tastes: Tastes, known: Map<List<Int>, i128> = Map() }

pub fn RowCounter.new(bag: Bag, tastes: Tastes) -> RowCounter { RowCounter { bag, tastes } }

// How many hats begin with these stripes.
pub fn RowCounter.hats_from(edit self, stripes: [(Color, Int)]) -> i128 {
  @count(rows_of(stripes), may_widen: false)
}

fn RowCounter.count(edit self, rows: [Color], may_widen: Bool) -> i128 {
  to_go = @tastes.hat_rows - rows.size
  left = Color.all.map(color => @bag.rows_of(color) - rows.count(row => row == color))
  if to_go < 0 or left.any(amount => amount < 0) { return 0 }
  if to_go == 0 {
    return if is_tasteful(rows, @bag, @tastes) { 1 } else { 0 }
  }

  // What's below the top stripe only matters for the yarn that it took, as long as it's tasteful.
  stripes = stripes_of(rows)
  (top, width) = stripes.last().map(((color, wide)) => (Int(color), wide)) else (-1, 0)
  state = left + [top, width, if may_widen { 1 } else { 0 }]
  if @known.get(state) is some(hats) { return hats }

  may_change = stripes.all(((_, wide)) => is_tasteful_width(wide, @tastes))
  var hats: i128 = 0
  for color in Color.all {
    if left[Int(color)] > 0 and (if Int(color) == top { may_widen } else { may_change }) {
      hats += @count(rows + [color], may_widen: true)
    }
  }

  @known[state] = hats
  hats
}

pub fn is_tasteful_width(width: Int, tastes: Tastes) -> Bool {
  tastes.thinnest <= width <= tastes.thickest and not (tastes.wants_even_stripes and width % 2 == 1)
}
