// Yarn and tastes that several tests use. The small ones are named for how many hats they make.
import ./setup { Setup }
import ./tastes { Tastes }
import ./yarn { Bag, BallRows, Color }

// No. 1 is white 4 and red 4, and No. 2 is red 4 and white 4. There's yarn to keep five.
pub fn two_hats() -> Setup {
  Setup.new(Bag.of([(:white, 20), (:red, 20)]), Tastes { hat_rows: 8, thinnest: 4, thickest: 4 })
}

// In order, they're white 3 and cream 5, white 4 and cream 4, cream 4 and white 4, cream 5 and
// white 3, and all cream.
pub fn five_hats() -> Setup {
  Setup.new(Bag.of([(:white, 4), (:cream, 8)]), Tastes { hat_rows: 8, thinnest: 3, thickest: 8 })
}

// Each is all of one color, or has 4 rows each of two.
pub fn nine_hats() -> Setup {
  bag = Bag.of([(:white, 8), (:red, 8), (:sky, 8)])
  Setup.new(bag, Tastes { hat_rows: 8, thinnest: 4, thickest: 8 })
}

// Nos. 8 to 13 begin with one row of cream.
pub fn twenty_eight_hats() -> Setup {
  Setup.new(Bag.of([(:white, 2), (:cream, 6)]), Tastes { hat_rows: 8, thickest: 8 })
}

// The example bag, with a hat of 16 rows. There's yarn to keep three.
pub fn short_hat() -> Setup {
  example = Setup.example()
  Setup.new(example.bag, Tastes { ..example.tastes, hat_rows: 16 })
}

// 40 rows of each of the card's first colors, which no one hat can run out of.
pub fn plenty(colors: Int, tastes: Tastes) -> Setup {
  Setup.new(Bag.of(Color.all[..colors].map(color => (color, BallRows(40)))), tastes)
}

// Its counts are too long for a choice's line at 80 by 24, and its patterns are too tall.
pub fn six_colors() -> Setup { plenty(6, Tastes { hat_rows: 40, thickest: 8 }) }

// 999 rows of every color.
pub fn fullest_bag(tastes: Tastes) -> Setup {
  Setup.new(Bag.of(Color.all.map(color => (color, BallRows(999)))), tastes)
}
