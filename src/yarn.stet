// The colors that yarn comes in, and a bag of leftovers.

// The catalog is in this order, so moving a color, or adding one above the last, renumbers hats
// that people may have written down.
pub table Color | rgb: (u8, u8, u8) {
  white         | (250, 250, 250)
  cream         | (245, 228, 185)
  yellow        | (250, 210, 70)
  orange        | (245, 145, 60)
  red           | (210, 55, 60)
  pink          | (248, 165, 195)
  plum          | (145, 65, 130)
  lilac         | (190, 160, 230)
  navy          | (50, 70, 150)
  sky           | (130, 195, 245)
  teal          | (35, 145, 150)
  mint          | (165, 230, 195)
  green         | (75, 150, 70)
  brown         | (140, 95, 60)
  gray          | (155, 155, 160)
  black         | (60, 60, 66)
}

// How many rows a ball of yarn will cover.
pub type BallRows = Int where 0 <= it <= 999

// There's a place for each color, so a bag doesn't depend on the order in which it was filled.
pub type Bag { rows: [BallRows; 16] }

pub fn Bag.empty() -> Bag { Bag { rows: [0; 16] } }

// If a color is listed twice, the later one counts.
pub fn Bag.of(balls: [(Color, BallRows)]) -> Bag {
  var bag = Bag.empty()
  for (color, rows) in balls { bag.set(color, rows) }
  bag
}

pub fn Bag.rows_of(self, color: Color) -> BallRows { @rows[Int(color)] }

pub fn Bag.set(edit self, color: Color, rows: BallRows) {
  claim @rows_of(color) == rows
  claim every other: Color {
    other == color or @rows_of(other) == (old self).rows_of(other)
  }

  @rows[Int(color)] = rows
}

pub fn Bag.total_rows(self) -> Int { Color.all.sum(color => @rows_of(color)) }

// The colors that there's some of, in the catalog's order.
pub fn Bag.colors(self) -> List<Color> { Color.all.filter(color => @rows_of(color) > 0) }

test "a bag is the same whichever ball went in first" {
  bag = Bag.of([(:black, 3), (:white, 9), (:red, 0)])
  expect bag == Bag.of([(:white, 9), (:black, 3)])
  expect bag.colors() == [:white, :black] and bag.rows_of(:black) == 3
}
