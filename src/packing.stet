// The yarn that goes in a pouch with a hat's pattern.
import ./hat { Hat }
import ./yarn { BallRows, Color }

// The rows that a hat takes of a color, and those that the bag held.
pub data Ball { color: Color, taken: Int, held: BallRows }

pub fn Ball.is_used_up(self) -> Bool { @taken == @held }

// The hat's colors, in the order that the knitter first picks them up.
pub fn balls_for(hat: Hat) -> List<Ball> {
  var balls = List<Ball>()
  for stripe in hat.stripes {
    if balls.find_where(ball => ball.color == stripe.color) is some(place) {
      balls[place].taken += stripe.rows
    } else {
      balls.push(Ball {
        color: stripe.color,
        taken: stripe.rows,
        held: hat.bag.rows_of(stripe.color),
      })
    }
  }

  balls
}

// The colors in the bag that the hat doesn't use, in the card's order.
pub fn spare_colors(hat: Hat) -> List<Color> {
  hat.bag.colors().filter(color => hat.rows_used(color) == 0)
}
