// Counts hats without listing them.
//
// Going stripe by stripe would have to remember how much of each color is left, and a full bag has
// too many such states. So this goes color by color. Lay down one color's stripes, and they cut the
// hat into gaps for the other colors to fill. All that the other colors need to know is how many
// rows they have to fill, and how many cuts there are.
//
// A gap may stay empty, which would let two stripes of one color touch. Inclusion and exclusion
// takes those hats out again. A *block* is one or more stripes of a color that are stuck together,
// and each join in it flips its sign. A hat with touching stripes is then counted as often with a
// minus as with a plus, and every proper hat is counted once.
import big { Integer }
import ./hat { Hat, Stripe }
import ./tastes { Tastes }
import ./yarn { Bag, Color }

// A stripe that can come next, and how many finished hats go on that way.
pub data Tally { stripe: Stripe, hats: Integer }

pub spec fn is_in_order(tallies: [Tally]) -> Bool {
  every j in 0..tallies.size {
    every i in 0..j { tallies[i].stripe.is_before(tallies[j].stripe) }
  }
}

pub fn count_hats(bag: Bag, tastes: Tastes) -> Integer {
  hat = Hat.new(bag, tastes)
  blocks = Blocks.new(tastes, tastes.hat_rows)
  Fillings.new(hat).with_balls(balls_left(hat), blocks).ways[tastes.hat_rows][0]
}

// Returns each next stripe that leads to a finished hat, by color and then from thin to thick.
pub fn tally_next_stripes(hat: Hat) -> List<Tally> {
  claim every tally in result { hat.can_take(tally.stripe) and tally.hats.value() > 0 }
  claim is_in_order(result)

  tally_balls(hat, balls_left(hat), Fillings.new(hat), Blocks.new(hat.tastes, hat.rows_to_go()))
}

// The rest of a hat takes from `fewest` to `most` rows of this color.
data Ball { color: Color, fewest: Int, most: Int }

spec fn is_by_color(balls: [Ball]) -> Bool {
  every j in 0..balls.size {
    every i in 0..j { Int(balls[i].color) < Int(balls[j].color) }
  }
}

fn balls_left(hat: Hat) -> List<Ball> {
  claim is_by_color(result)

  Color.all.filter(color => hat.yarn_left(color) > 0).map(color => Ball {
    color,
    fewest: if hat.still_needs(color) { 1 } else { 0 },
    most: min(hat.yarn_left(color), hat.rows_to_go()),
  })
}

// `others` has every color but those in `balls`. Each color needs the fillings of all the rest, and
// halving the list lets them share most of that work.
fn tally_balls(hat: Hat, balls: [Ball], others: Fillings, blocks: Blocks) -> List<Tally> {
  proved require is_by_color(balls)
  claim every tally in result { hat.can_take(tally.stripe) and tally.hats.value() > 0 }
  claim is_in_order(result)
  claim every tally in result {
    any ball in balls { ball.color == tally.stripe.color }
  }

  if balls.is_empty() { return [] }
  if balls is [ball] { return tally_ball(hat, ball, others, blocks) }

  front = balls[..balls.size / 2]
  back = balls[balls.size / 2..]
  tally_balls(hat, front, others.with_balls(back, blocks), blocks)
    + tally_balls(hat, back, others.with_balls(front, blocks), blocks)
}

fn tally_ball(hat: Hat, ball: Ball, others: Fillings, blocks: Blocks) -> List<Tally> {
  claim every tally in result { hat.can_take(tally.stripe) and tally.hats.value() > 0 }
  claim is_in_order(result)
  claim every tally in result { tally.stripe.color == ball.color }

  var tallies = List<Tally>()
  for rows in 1..=ball.most {
    invariant every tally in tallies {
      tally.stripe.color == ball.color and tally.stripe.rows < rows
    }

    stripe = Stripe { color: ball.color, rows }
    if not hat.can_take(stripe) { continue }

    var hats = Integer.from_int(0)
    for later_rows in 0..=ball.most - rows {
      for count, ways in blocks.ways[later_rows] {
        // Another color has to come straight after this stripe.
        fillings = others.with_first_gap_filled(hat.rows_to_go() - rows - later_rows, count)
        hats = hats.add(ways.mul(fillings))
      }
    }

    if hats.sign() < 0 { panic("a count is never negative") }
    if not hats.is_zero() { tallies.push(Tally { stripe, hats }) }
  }

  tallies
}

// `ways[rows][count]` is the signed number of ways to split that many rows of one color into that
// many blocks.
type Blocks { ways: List<List<Integer>> }

fn Blocks.new(tastes: Tastes, max_rows: Int) -> Blocks {
  var ways: List<List<Integer>> = [[Integer.from_int(1)]]
  for rows in 1..=max_rows {
    var splits = List.filled(rows / tastes.thinnest + 1, Integer.from_int(0))
    for last_stripe in 1..=rows {
      if not tastes.allows_stripe_of(last_stripe) { continue }
      for count, before in ways[rows - last_stripe] {
        // The last stripe begins a new block, or is stuck to the block before it.
        splits[count + 1] = splits[count + 1].add(before)
        if count > 0 { splits[count] = splits[count].sub(before) }
      }
    }

    ways.push(splits)
  }

  Blocks { ways }
}

// `ways[rows][cuts]` is the number of ways for some colors to fill that many rows, spread over the
// `cuts + 1` gaps that other colors leave. It only goes up to the most cuts that the hat's other
// rows could make.
type Fillings { ways: List<List<Integer>> }

// With no colors, there's one way to fill no rows, and no way to fill more.
fn Fillings.new(hat: Hat) -> Fillings {
  ways = List.filled_by(hat.rows_to_go() + 1, rows => {
    max_cuts = (hat.rows_to_go() - rows) / hat.tastes.thinnest
    List.filled(max_cuts + 1, Integer.from_int(if rows == 0 { 1 } else { 0 }))
  })

  Fillings { ways }
}

fn Fillings.with_balls(self, balls: [Ball], blocks: Blocks) -> Fillings {
  var fillings = self
  for ball in balls { fillings = fillings.with_ball(ball, blocks) }
  fillings
}

// The new color's blocks go among the cuts in any order, and are then cuts themselves.
fn Fillings.with_ball(self, ball: Ball, blocks: Blocks) -> Fillings {
  var ways = @ways.map(row => List.filled(row.size, Integer.from_int(0)))
  for own_rows in ball.fewest..=ball.most {
    for count, splits in blocks.ways[own_rows] {
      if splits.is_zero() { continue }
      for cuts in 0..ways[own_rows].size {
        placings = splits.mul_int(interleavings(cuts, count))
        for rows in own_rows..ways.size {
          if cuts >= ways[rows].size { break }
          rest = @ways[rows - own_rows][cuts + count]
          if not rest.is_zero() { ways[rows][cuts] = ways[rows][cuts].add(placings.mul(rest)) }
        }
      }
    }
  }

  Fillings { ways }
}

// Leaves out the fillings in which the gap before the first cut is empty. There are as many of
// those as there are fillings with one cut fewer.
fn Fillings.with_first_gap_filled(self, rows: Int, cuts: Int) -> Integer {
  if cuts == 0 { @ways[rows][0] } else { @ways[rows][cuts].sub(@ways[rows][cuts - 1]) }
}

// The number of ways to shuffle two lists of these sizes together, keeping each in its own order.
fn interleavings(a: Int, b: Int) -> Int {
  var ways = 1
  for i in 1..=b { ways = ways * (a + i) / i }
  ways
}
