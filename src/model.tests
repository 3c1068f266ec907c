// A slow catalog that lists every hat. It's written from the spec, and shares no rule with the
// program.
import ./tastes { Tastes }
import ./yarn { Bag, Color }

type FewRows = Int where 0 <= it <= 9
type Thinnest = Int where 1 <= it <= 3
type Thickest = Int where 1 <= it <= 9
type Height = Int where 8 <= it <= 9

// Yarn and tastes whose hats are few enough to list.
pub data SmallWorld {
  white: FewRows,
  red: FewRows,
  black: FewRows,
  hat_rows: Height,
  thinnest: Thinnest,
  thickest: Thickest,
  wants_even_stripes: Bool,
  wants_every_color: Bool,
}

pub fn SmallWorld.bag(self) -> Bag { Bag.of([(:white, @white), (:red, @red), (:black, @black)]) }

pub fn SmallWorld.tastes(self) -> Tastes {
  Tastes {
    hat_rows: @hat_rows,
    thinnest: @thinnest,
    thickest: @thickest,
    wants_even_stripes: @wants_even_stripes,
    wants_every_color: @wants_every_color,
  }
}

// Tries every color that's left in every row, and returns the rows of each hat that passes.
pub fn every_hat(bag: Bag, tastes: Tastes) -> List<List<Color>> {
  var hats: List<List<Color>> = [[]]
  for _ in 0..tastes.hat_rows {
    var taller = List<List<Color>>()
    for rows in hats {
      for color in Color.all {
        if rows.count(row => row == color) < bag.rows_of(color) { taller.push(rows + [color]) }
      }
    }

    hats = taller
  }

  hats.filter(rows => is_tasteful(rows, bag, tastes))
}

pub fn is_tasteful(rows: [Color], bag: Bag, tastes: Tastes) -> Bool {
  for (_, width) in stripes_of(rows) {
    if width < tastes.thinnest or width > tastes.thickest { return false }
    if tastes.wants_even_stripes and width % 2 == 1 { return false }
  }

  not tastes.wants_every_color or Color.all.all(color => bag.rows_of(color) == 0 or rows.has(color))
}

// Each stripe's color and width, as someone who looked at the hat would see them.
pub fn stripes_of(rows: [Color]) -> List<(Color, Int)> {
  var stripes = List<(Color, Int)>()
  for at, color in rows {
    if at > 0 and rows[at - 1] == color {
      stripes[stripes.size - 1].1 += 1
    } else {
      stripes.push((color, 1))
    }
  }

  stripes
}
