// The yarn that goes in a pouch with a hat's pattern.
import ./hat { Hat, Stripe, height, rows_in }
import ./yarn { BallRows, Color }

// The rows that a hat takes of a color, and those that the bag held.
pub data Ball { color: Color, taken: Int, held: BallRows }

pub fn Ball.is_used_up(self) -> Bool { @taken == @held }

// The position of the color's first stripe, or else of the end.
spec fn first_use(stripes: [Stripe], color: Color) -> Int {
  stripes.find_where(stripe => stripe.color == color) else stripes.size
}

// The hat's colors, in the order that the knitter first picks them up.
pub fn balls_for(hat: Hat) -> List<Ball> {
  // The list has each of the hat's colors once, and no other.
  claim every color: Color {
    result.count(ball => ball.color == color) == if rows_in(hat.stripes, color) > 0 { 1 } else { 0 }
  }

  // They're in the order of their first stripes.
  claim every i in 1..result.size {
    first_use(hat.stripes, result[i - 1].color) < first_use(hat.stripes, result[i].color)
  }

  // Its rows are the hat's and the bag's, and add up to the hat's height.
  claim every ball in result {
    ball.taken == rows_in(hat.stripes, ball.color) and ball.held == hat.bag.rows_of(ball.color)
  }

  claim result.sum(ball => ball.taken) == height(hat.stripes)

  // No ball runs out early, and one is used up just when the hat leaves none of it.
  claim every ball in result { ball.taken <= ball.held }
  claim every ball in result {
    ball.is_used_up() == (hat.bag.rows_of(ball.color) - rows_in(hat.stripes, ball.color) == 0)
  }

  var balls = List<Ball>()
  for at, stripe in hat.stripes {
    invariant every color: Color {
      balls.count(ball => ball.color == color)
        == if rows_in(hat.stripes[..at], color) > 0 { 1 } else { 0 }
    }

    invariant every ball in balls {
      ball.taken == rows_in(hat.stripes[..at], ball.color)
        and ball.held == hat.bag.rows_of(ball.color)
    }

    invariant balls.sum(ball => ball.taken) == height(hat.stripes[..at])
    invariant every ball in balls { first_use(hat.stripes, ball.color) < at }

    // A new color is first used by this stripe, so it belongs after all the others.
    invariant every j in 0..balls.size, i in 0..j {
      first_use(hat.stripes, balls[i].color) < first_use(hat.stripes, balls[j].color)
    }

    if balls.find_where(ball => ball.color == stripe.color) is some(place) {
      balls[place].taken += stripe.rows
    } else {
      balls.push(Ball {
        color: stripe.color,
        taken: stripe.rows,
        held: hat.bag.rows_of(stripe.color),
      })
    }
  }

  balls
}

// The colors in the bag that the hat doesn't use, in the card's order.
pub fn spare_colors(hat: Hat) -> List<Color> {
  // With the yarn to pack, that's the whole bag, which the hat's number depends on.
  claim every color: Color {
    result.has(color) == (hat.bag.rows_of(color) > 0 and rows_in(hat.stripes, color) == 0)
  }

  hat.bag.colors().filter(color => hat.rows_used(color) == 0)
}
