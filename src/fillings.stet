// What counting's tables hold, and how that gives the number of hats. This is all for proofs.
import ./designs {
  fewest_rows, hats_below, hats_from, is_knittable, is_tasteful, ranks, stripe_at, suits,
}
import ./hat { Hat, Stripe, height, rows_in }
import ./tastes { Tastes, max_hat_rows }
import ./yarn { Bag, Color }

// How many more rows a color must have, and may have. Either can go below 0 as it's knitted. A list
// of limits has one for each color on the card.
pub spec data Limit { fewest: Int, most: Int }

// The limits after a stripe of the color that's at this place on the card.
pub spec fn spent(limits: [Limit], at: Int, rows: Int) -> [Limit] {
  claim result.size == limits.size

  limit = limits.get(at) else return limits
  limits.with_item_at(at, Limit { fewest: limit.fewest - rows, most: limit.most - rows })
}

pub spec fn may_stop(limits: [Limit]) -> Bool {
  every at in 0..limits.size { limits[at].fewest <= 0 <= limits[at].most }
}

// The number of ways to put stripes and this many cuts in a line, so that the stripes have this
// many rows, and each color keeps its limit. Two stripes of one color need something between them,
// and a cut will do.
pub spec fn fillings(tastes: Tastes, limits: [Limit], rows: Int, cuts: Int) -> Int {
  opaque

  decreases (max(rows, 0), max(cuts, 0), 2, 0)

  if rows < 0 or cuts < 0 { return 0 }
  (if rows == 0 and cuts == 0 and may_stop(limits) { 1 } else { 0 })
    + (if cuts > 0 { fillings(tastes, limits, rows, cuts - 1) } else { 0 })
    + starting_any(tastes, limits, rows, cuts, limits.size)
}

// How many of those start with a stripe of one of the card's first colors.
pub spec fn starting_any(
  tastes: Tastes,
  limits: [Limit],
  rows: Int,
  cuts: Int,
  colors: Int,
) -> Int {
  opaque

  decreases (max(rows, 0), max(cuts, 0), 1, max(colors, 0))

  if colors <= 0 { return 0 }
  starting_any(tastes, limits, rows, cuts, colors - 1)
    + starting(tastes, limits, rows, cuts, colors - 1, max_hat_rows)
}

// How many start with the color that's at this place on the card, in a stripe of up to `width`
// rows.
pub spec fn starting(
  tastes: Tastes,
  limits: [Limit],
  rows: Int,
  cuts: Int,
  at: Int,
  width: Int,
) -> Int {
  opaque

  decreases (max(rows, 0), max(cuts, 0), 0, max(width, 0))

  if width <= 0 or rows <= 0 or cuts < 0 { return 0 }
  thinner = starting(tastes, limits, rows, cuts, at, width - 1)
  if not suits(tastes, width) { return thinner }
  thinner
    + fillings(tastes, spent(limits, at, width), rows - width, cuts)
    - starting(tastes, spent(limits, at, width), rows - width, cuts, at, max_hat_rows)
}

// How many don't start with that color, and so can follow a stripe of it.
pub spec fn following(tastes: Tastes, limits: [Limit], rows: Int, cuts: Int, at: Int) -> Int {
  fillings(tastes, limits, rows, cuts) - starting(tastes, limits, rows, cuts, at, max_hat_rows)
}

// These two say what the definitions do, with no special case for a line that has run out of rows.
pub proof fn by_first_stripe(
  tastes: Tastes,
  limits: [Limit],
  rows: Int,
  cuts: Int,
  at: Int,
  width: Int,
) {
  require width > 0
  claim starting(tastes, limits, rows, cuts, at, width)
    == starting(tastes, limits, rows, cuts, at, width - 1)
      + (if suits(tastes, width) {
        following(tastes, spent(limits, at, width), rows - width, cuts, at)
      } else {
        0
      })
}

pub proof fn by_first_thing(tastes: Tastes, limits: [Limit], rows: Int, cuts: Int) {
  claim fillings(tastes, limits, rows, cuts)
    == (if rows == 0 and cuts == 0 and may_stop(limits) { 1 } else { 0 })
      + fillings(tastes, limits, rows, cuts - 1)
      + starting_any(tastes, limits, rows, cuts, limits.size)
}

pub proof fn no_rows_no_stripe(tastes: Tastes, limits: [Limit], rows: Int, cuts: Int, colors: Int) {
  require rows <= 0 or cuts < 0
  claim starting_any(tastes, limits, rows, cuts, colors) == 0
  decreases max(colors, 0)

  if colors > 0 { no_rows_no_stripe(tastes, limits, rows, cuts, colors - 1) }
}

// Whether these are the limits on the rest of a hat. Yarn beyond the crown makes no difference.
pub spec fn describes(limits: [Limit], bag: Bag, tastes: Tastes, stripes: [Stripe]) -> Bool {
  to_go = tastes.hat_rows - height(stripes)
  limits.size == Color.all.size and every at in 0..Color.all.size {
    color = Color.all[at]
    max(limits[at].fewest, 0) == max(fewest_rows(bag, tastes, color) - rows_in(stripes, color), 0)
      and min(limits[at].most, to_go) == min(bag.rows_of(color) - rows_in(stripes, color), to_go)
  }
}

// The rest of a hat is a filling with no cuts, which doesn't start with the top stripe's color.
pub proof fn hats_are_fillings(limits: [Limit], bag: Bag, tastes: Tastes, stripes: [Stripe]) {
  require describes(limits, bag, tastes, stripes) and is_tasteful(tastes, stripes)

  spec to_go = tastes.hat_rows - height(stripes)
  claim hats_from(bag, tastes, stripes)
    == if stripes.last() is some(top) {
      following(tastes, limits, to_go, 0, Int(top.color))
    } else {
      fillings(tastes, limits, to_go, 0)
    }

  decreases (max(tastes.hat_rows - height(stripes), 0), ranks + 1, 0)

  if to_go > 0 {
    hats_are_fillings_below(limits, bag, tastes, stripes, Color.all.size - 1, max_hat_rows)
  } else {
    no_rows_no_stripe(tastes, limits, to_go, 0, limits.size)
  }
}

// The same for the hats whose next stripe is of an earlier color than `at`, or of that color and up
// to `width` rows.
proof fn hats_are_fillings_below(
  limits: [Limit],
  bag: Bag,
  tastes: Tastes,
  stripes: [Stripe],
  at: Int,
  width: Int,
) {
  require describes(limits, bag, tastes, stripes) and is_tasteful(tastes, stripes)

  spec to_go = tastes.hat_rows - height(stripes)
  spec top = if stripes.last() is some(last) { Int(last.color) } else { Color.all.size }

  require to_go > 0 and 0 <= at < Color.all.size and 0 <= width <= max_hat_rows

  claim hats_below(bag, tastes, stripes, at * max_hat_rows + width)
    == starting_any(tastes, limits, to_go, 0, at)
      - (if top < at { starting(tastes, limits, to_go, 0, top, max_hat_rows) } else { 0 })
      + (if top != at { starting(tastes, limits, to_go, 0, at, width) } else { 0 })

  decreases (max(tastes.hat_rows - height(stripes), 0), at * max_hat_rows + width, at)

  if width > 0 {
    stripe = stripe_at(at * max_hat_rows + width - 1)
    hats_are_fillings_below(limits, bag, tastes, stripes, at, width - 1)
    if is_tasteful(tastes, stripes + [stripe]) {
      hats_are_fillings(spent(limits, at, width), bag, tastes, stripes + [stripe])
    } else {
      designs.no_hat_is_distasteful(bag, tastes, stripes + [stripe], ranks)
    }
  } else if at > 0 {
    hats_are_fillings_below(limits, bag, tastes, stripes, at - 1, max_hat_rows)
  }
}

pub spec fn is_hopeless(limit: Limit) -> Bool { limit.most < 0 or limit.most < limit.fewest }

// Nothing keeps a limit that's already been passed, or that no number of rows is within.
pub proof fn hopeless_limit(tastes: Tastes, limits: [Limit], rows: Int, cuts: Int, own: Int) {
  require 0 <= own < limits.size and is_hopeless(limits[own])
  claim fillings(tastes, limits, rows, cuts) == 0
  decreases (max(rows, 0), max(cuts, 0), 2, 0)

  if cuts > 0 { hopeless_limit(tastes, limits, rows, cuts - 1, own) }
  hopeless_any(tastes, limits, rows, cuts, own, limits.size)
}

// The three definitions call each other, so an induction over them takes three lemmas.
proof fn hopeless_any(
  tastes: Tastes,
  limits: [Limit],
  rows: Int,
  cuts: Int,
  own: Int,
  colors: Int,
) {
  require 0 <= own < limits.size and is_hopeless(limits[own])
  claim starting_any(tastes, limits, rows, cuts, colors) == 0
  decreases (max(rows, 0), max(cuts, 0), 1, max(colors, 0))

  if colors > 0 {
    hopeless_any(tastes, limits, rows, cuts, own, colors - 1)
    hopeless_start(tastes, limits, rows, cuts, own, colors - 1, max_hat_rows)
  }
}

pub proof fn hopeless_start(
  tastes: Tastes,
  limits: [Limit],
  rows: Int,
  cuts: Int,
  own: Int,
  at: Int,
  width: Int,
) {
  require 0 <= own < limits.size and is_hopeless(limits[own])
  claim starting(tastes, limits, rows, cuts, at, width) == 0
  decreases (max(rows, 0), max(cuts, 0), 0, max(width, 0))

  if width > 0 and rows > 0 {
    hopeless_start(tastes, limits, rows, cuts, own, at, width - 1)
    hopeless_limit(tastes, spent(limits, at, width), rows - width, cuts, own)
    hopeless_start(tastes, spent(limits, at, width), rows - width, cuts, own, at, max_hat_rows)
  }
}

pub proof fn no_yarn_no_stripe(
  tastes: Tastes,
  limits: [Limit],
  rows: Int,
  cuts: Int,
  own: Int,
  width: Int,
) {
  require 0 <= own < limits.size and limits[own].most <= 0
  claim starting(tastes, limits, rows, cuts, own, width) == 0
  decreases max(width, 0)

  if width > 0 {
    no_yarn_no_stripe(tastes, limits, rows, cuts, own, width - 1)
    hopeless_limit(tastes, spent(limits, own, width), rows - width, cuts, own)
    hopeless_start(tastes, spent(limits, own, width), rows - width, cuts, own, own, max_hat_rows)
  }
}

pub proof fn always_hopeless(tastes: Tastes, limits: [Limit], own: Int) {
  require 0 <= own < limits.size and is_hopeless(limits[own])
  claim every rows: Int {
    every cuts: Int { fillings(tastes, limits, rows, cuts) == 0 }
  } by {
    hopeless_limit(tastes, limits, rows, cuts, own)
  }
}

// With no yarn at all, a line can only have its cuts.
pub proof fn only_cuts(tastes: Tastes, limits: [Limit], rows: Int, cuts: Int) {
  require cuts >= 0 and every limit in limits { limit.fewest == 0 and limit.most == 0 }
  claim fillings(tastes, limits, rows, cuts) == if rows == 0 { 1 } else { 0 }
  decreases cuts

  if cuts > 0 { only_cuts(tastes, limits, rows, cuts - 1) }
  prove every colors in 0..limits.size + 1 {
    starting_any(tastes, limits, rows, cuts, colors) == 0
  } by {
    if colors > 0 {
      no_yarn_no_stripe(tastes, limits, rows, cuts, colors - 1, max_hat_rows)
    }
  }
}

// The limits, with another for the color at `own`.
pub spec fn limited(limits: [Limit], own: Int, fewest: Int, most: Int) -> [Limit] {
  require 0 <= own < limits.size

  limits.with_item_at(own, Limit { fewest, most })
}

// A color has either the most rows that it may, or fewer. Counting goes through them that way.
pub proof fn most_or_fewer(
  tastes: Tastes,
  limits: [Limit],
  rows: Int,
  cuts: Int,
  own: Int,
  range: Limit,
) {
  require 0 <= own < limits.size and range.fewest <= range.most

  spec whole = limited(limits, own, range.fewest, range.most)
  spec fewer = limited(limits, own, range.fewest, range.most - 1)
  spec most = limited(limits, own, range.most, range.most)
  claim fillings(tastes, whole, rows, cuts)
    == fillings(tastes, fewer, rows, cuts) + fillings(tastes, most, rows, cuts)

  decreases (max(rows, 0), max(cuts, 0), 2, 0)

  if cuts > 0 { most_or_fewer(tastes, limits, rows, cuts - 1, own, range) }
  most_or_fewer_any(tastes, limits, rows, cuts, own, range, limits.size)
}

proof fn most_or_fewer_any(
  tastes: Tastes,
  limits: [Limit],
  rows: Int,
  cuts: Int,
  own: Int,
  range: Limit,
  colors: Int,
) {
  require 0 <= own < limits.size and range.fewest <= range.most and colors <= limits.size

  spec whole = limited(limits, own, range.fewest, range.most)
  spec fewer = limited(limits, own, range.fewest, range.most - 1)
  spec most = limited(limits, own, range.most, range.most)
  claim starting_any(tastes, whole, rows, cuts, colors)
    == starting_any(tastes, fewer, rows, cuts, colors)
      + starting_any(tastes, most, rows, cuts, colors)

  decreases (max(rows, 0), max(cuts, 0), 1, max(colors, 0))

  if colors > 0 {
    most_or_fewer_any(tastes, limits, rows, cuts, own, range, colors - 1)
    most_or_fewer_start(tastes, limits, rows, cuts, own, range, colors - 1, max_hat_rows)
  }
}

pub proof fn most_or_fewer_start(
  tastes: Tastes,
  limits: [Limit],
  rows: Int,
  cuts: Int,
  own: Int,
  range: Limit,
  at: Int,
  width: Int,
) {
  require 0 <= own < limits.size and range.fewest <= range.most and 0 <= at < limits.size

  spec whole = limited(limits, own, range.fewest, range.most)
  spec fewer = limited(limits, own, range.fewest, range.most - 1)
  spec most = limited(limits, own, range.most, range.most)
  claim starting(tastes, whole, rows, cuts, at, width)
    == starting(tastes, fewer, rows, cuts, at, width)
      + starting(tastes, most, rows, cuts, at, width)

  decreases (max(rows, 0), max(cuts, 0), 0, max(width, 0))

  if width > 0 and rows > 0 {
    most_or_fewer_start(tastes, limits, rows, cuts, own, range, at, width - 1)
    rest = spent(limits, at, width)
    left = if at == own {
      Limit { fewest: range.fewest - width, most: range.most - width }
    } else {
      range
    }

    prove spent(whole, at, width) == limited(rest, own, left.fewest, left.most)
    prove spent(fewer, at, width) == limited(rest, own, left.fewest, left.most - 1)
    prove spent(most, at, width) == limited(rest, own, left.most, left.most)
    most_or_fewer(tastes, rest, rows - width, cuts, own, left)
    most_or_fewer_start(tastes, rest, rows - width, cuts, own, left, at, max_hat_rows)
  }
}

// The limits on the rest of a hat.
pub spec fn limit_for(hat: Hat, color: Color) -> Limit {
  Limit {
    fewest: max(fewest_rows(hat.bag, hat.tastes, color) - rows_in(hat.stripes, color), 0),
    most: min(
      hat.bag.rows_of(color) - rows_in(hat.stripes, color),
      hat.tastes.hat_rows - height(hat.stripes),
    ),
  }
}

pub spec fn limits_for(hat: Hat) -> [Limit] {
  claim result.size == Color.all.size
    and every at in 0..Color.all.size { result[at] == limit_for(hat, Color.all[at]) }
  claim describes(result, hat.bag, hat.tastes, hat.stripes)

  Color.all.map(color => limit_for(hat, color))
}

// The hats under a stripe are the fillings that can follow it, with what yarn it leaves.
pub proof fn hats_under_follow(hat: Hat, stripe: Stripe) {
  spec own = Int(stripe.color)
  spec to_go = hat.tastes.hat_rows - height(hat.stripes)
  claim designs.hats_under(hat, stripe)
    == if suits(hat.tastes, stripe.rows) and hat.stripes.last()?.color != stripe.color {
      following(hat.tastes, spent(limits_for(hat), own, stripe.rows), to_go - stripe.rows, 0, own)
    } else {
      0
    }

  if is_tasteful(hat.tastes, hat.stripes + [stripe]) {
    hats_are_fillings(
      spent(limits_for(hat), own, stripe.rows),
      hat.bag,
      hat.tastes,
      hat.stripes + [stripe],
    )
  } else {
    designs.no_hat_is_distasteful(hat.bag, hat.tastes, hat.stripes + [stripe], ranks)
  }
}

// `Hat.can_take` never turns away a stripe that a knittable hat goes on with.
pub proof fn refusal_loses_no_hat(hat: Hat, stripe: Stripe) {
  claim hat.can_take(stripe) or designs.hats_under(hat, stripe) == 0

  own = Int(stripe.color)
  to_go = hat.tastes.hat_rows - height(hat.stripes)
  rest = spent(limits_for(hat), own, stripe.rows)
  hats_under_follow(hat, stripe)
  if stripe.rows > limit_for(hat, stripe.color).most {
    hopeless_limit(hat.tastes, rest, to_go - stripe.rows, 0, own)
    hopeless_start(hat.tastes, rest, to_go - stripe.rows, 0, own, own, max_hat_rows)
  } else if stripe.rows == to_go {
    no_rows_no_stripe(hat.tastes, rest, 0, 0, rest.size)
    prove every color in Color.all {
      color == stripe.color or not hat.still_needs(color) or rest[Int(color)].fewest > 0
    }
  }
}
