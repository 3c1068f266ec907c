import random
import ./model { SmallWorld }
import ./yarn

fn count_of(balls: [(Color, yarn.BallRows)], tastes: Tastes) -> Text {
  count_hats(Bag.of(balls), tastes).decimal()
}

fn bag_with_all(rows: yarn.BallRows) -> Bag { Bag.of(Color.all.map(color => (color, rows))) }

test "counts that can be worked out by hand" {
  expect count_of([], Tastes { hat_rows: 8 }) == "0"
  expect count_of([(:red, 7)], Tastes { hat_rows: 8 }) == "0"
  expect count_of([(:red, 8)], Tastes { hat_rows: 8 }) == "1"
  expect count_of([(:red, 4), (:sky, 4)], Tastes { hat_rows: 8 }) == "70"
  expect count_of([(:red, 4), (:sky, 4)], Tastes { hat_rows: 8, thickest: 1 }) == "2"
  expect count_of([(:red, 8), (:sky, 8)], Tastes { hat_rows: 8, wants_every_color: true }) == "254"
  expect count_of([(:red, 9), (:sky, 9)], Tastes { hat_rows: 9, wants_even_stripes: true }) == "0"
}

test "the largest counts are exact" {
  any_rows = count_hats(bag_with_all(999), Tastes { hat_rows: 40 })
  expect any_rows == Integer.from_int(16).pow(40)
  single_rows = count_hats(bag_with_all(20), Tastes { hat_rows: 40, thickest: 1 })
  expect single_rows == Integer.from_int(15).pow(39).mul_int(16)
}

// These were worked out by another program, which went stripe by stripe.
test "full-size hats from bags that run short" {
  example: List<(Color, yarn.BallRows)> = [
    (:cream, 16),
    (:yellow, 6),
    (:pink, 10),
    (:sky, 12),
    (:teal, 8),
  ]
  expect count_of(example, Tastes { hat_rows: 28, thinnest: 2, thickest: 8 }) == "56879124883"

  uneven = Bag.of([(:white, 20), (:red, 3), (:plum, 9), (:navy, 14), (:black, 5)])
  tastes = Tastes { hat_rows: 40, thickest: 3, wants_every_color: true }
  expect count_hats(uneven, tastes).decimal() == "2574881173993374140795280"
}

test "the counts agree with a list of every hat" (world: SmallWorld, turns: List<u8>) {
  var listed = model.every_hat(world.bag(), world.tastes()).map(rows => model.stripes_of(rows))
  expect count_hats(world.bag(), world.tastes()).to_int() == listed.size

  var hat = Hat.new(world.bag(), world.tastes())
  for depth, turn in turns + [0] {
    var expected = Map<(Color, Int), Int>(), counted = Map<(Color, Int), Int>()
    for stripes in listed {
      if stripes.get(depth) is some(next) { expected.increment(next) }
    }

    tallies = tally_next_stripes(hat)
    for tally in tallies {
      counted[(tally.stripe.color, tally.stripe.rows)] = tally.hats.to_int() else panic("too many")
    }

    expect counted == expected and tallies.size == expected.size
    if tallies.is_empty() { return }
    stripe = tallies[turn % tallies.size].stripe
    hat = hat.with_stripe(stripe)
    listed.retain(stripes => stripes[depth] == (stripe.color, stripe.rows))
  }
}

// Follows one path to the crown, and compares the count under every stripe that could come next.
fn expect_counts_by_rows(bag: Bag, tastes: Tastes, turns: [u8]) {
  var counter = model.RowCounter.new(bag, tastes), hat = Hat.new(bag, tastes)
  expect count_hats(bag, tastes).to_i128() == counter.hats_from([])

  while not hat.is_finished() {
    below = hat.stripes.map(stripe => (stripe.color, Int(stripe.rows)))
    var expected = List<(Color, Int, i128?)>()
    for color in Color.all.filter(other => below.last()?.0 != other) {
      for rows in 1..=tastes.hat_rows {
        if not model.is_tasteful_width(rows, tastes) { continue }
        hats = counter.hats_from(below + [(color, rows)])
        if hats > 0 { expected.push((color, rows, hats)) }
      }
    }

    tallies = tally_next_stripes(hat)
    expect tallies.map(tally => (tally.stripe.color, Int(tally.stripe.rows), tally.hats.to_i128()))
      == expected
    if tallies.is_empty() { return }
    hat = hat.with_stripe(tallies[turns[below.size % turns.size] % tallies.size].stripe)
  }
}

test "each choice's count is right in taller hats, with any five colors" (
  seed: u64,
  turns: [u8; 8],
) {
  set_time_limit(120s)
  var rng = random.new(seed), colors = copy Color.all[..], bag = Bag.empty()
  rng.shuffle(edit colors)
  for at, most in [14, 8, 4, 3, 2] { bag.set(colors[at], most - rng.below(3)) }
  thinnest = 1 + rng.below(2)
  tastes = Tastes {
    hat_rows: 10 + rng.below(11),
    thinnest,
    thickest: thinnest + 1 + rng.below(8),
    wants_even_stripes: rng.below(4) == 0,
    wants_every_color: rng.below(2) == 0,
  }

  expect_counts_by_rows(bag, tastes, turns)
}

test "each choice's count is right in a hat of 40 rows, and with many colors" {
  set_time_limit(120s)
  (bag, tastes) = each(
    (
      Bag.of([(:white, 25), (:teal, 4), (:green, 15), (:black, 2)]),
      Tastes { hat_rows: 40, thickest: 6 },
    ),
    (
      Bag.of(
        Color.all[7..].map(color => (color, yarn.BallRows(if color is :teal { 5 } else { 1 })))
      ),
      Tastes { hat_rows: 12, wants_every_color: true },
    ),
  )
  expect_counts_by_rows(bag, tastes, [7, 200, 33, 4, 91])
}
