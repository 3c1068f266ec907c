// What counting's tables hold, and how that gives the number of hats. This is all for proofs.
import ./designs {
  fewest_rows, hats_below, hats_from, is_knittable, is_tasteful, ranks, stripe_at, suits,
}
import ./hat { Stripe, height, rows_in }
import ./tastes { Tastes, max_hat_rows }
import ./yarn { Bag, Color }

// How many more rows a color must have, and may have. Either can go below 0 as it's knitted. A list
// of limits has one for each color on the card.
pub spec data Limit { fewest: Int, most: Int }

pub spec fn spent(limits: [Limit], at: Int, rows: Int) -> [Limit] {
  claim result.size == limits.size

  limit = limits.get(at) else return limits
  limits.with_item_at(at, Limit { fewest: limit.fewest - rows, most: limit.most - rows })
}

pub spec fn may_stop(limits: [Limit]) -> Bool {
  every at in 0..limits.size { limits[at].fewest <= 0 <= limits[at].most }
}

// The number of ways to put stripes and this many cuts in a line, so that the stripes have this
// many rows, and each color keeps its limit. Two stripes of one color need something between them,
// and a cut will do.
pub spec fn fillings(tastes: Tastes, limits: [Limit], rows: Int, cuts: Int) -> Int {
  opaque

  decreases (max(rows, 0), max(cuts, 0), 2, 0)

  if rows < 0 or cuts < 0 { return 0 }
  (if rows == 0 and cuts == 0 and may_stop(limits) { 1 } else { 0 })
    + (if cuts > 0 { fillings(tastes, limits, rows, cuts - 1) } else { 0 })
    + starting_any(tastes, limits, rows, cuts, limits.size)
}

// How many of those start with a stripe of one of the card's first colors.
pub spec fn starting_any(
  tastes: Tastes,
  limits: [Limit],
  rows: Int,
  cuts: Int,
  colors: Int,
) -> Int {
  opaque

  decreases (max(rows, 0), max(cuts, 0), 1, max(colors, 0))

  if colors <= 0 { return 0 }
  starting_any(tastes, limits, rows, cuts, colors - 1)
    + starting(tastes, limits, rows, cuts, colors - 1, max_hat_rows)
}

// How many start with the color that's at this place on the card, in a stripe of up to `width`
// rows.
pub spec fn starting(
  tastes: Tastes,
  limits: [Limit],
  rows: Int,
  cuts: Int,
  at: Int,
  width: Int,
) -> Int {
  opaque

  decreases (max(rows, 0), max(cuts, 0), 0, max(width, 0))

  if width <= 0 or rows <= 0 or cuts < 0 { return 0 }
  thinner = starting(tastes, limits, rows, cuts, at, width - 1)
  if not suits(tastes, width) { return thinner }
  thinner
    + fillings(tastes, spent(limits, at, width), rows - width, cuts)
    - starting(tastes, spent(limits, at, width), rows - width, cuts, at, max_hat_rows)
}

// How many don't start with that color, and so can follow a stripe of it.
pub spec fn following(tastes: Tastes, limits: [Limit], rows: Int, cuts: Int, at: Int) -> Int {
  fillings(tastes, limits, rows, cuts) - starting(tastes, limits, rows, cuts, at, max_hat_rows)
}

// These two say what the definitions do, with no special case for a line that has run out of rows.
pub proof fn by_first_stripe(
  tastes: Tastes,
  limits: [Limit],
  rows: Int,
  cuts: Int,
  at: Int,
  width: Int,
) {
  require width > 0
  claim starting(tastes, limits, rows, cuts, at, width)
    == starting(tastes, limits, rows, cuts, at, width - 1)
      + (if suits(tastes, width) {
        following(tastes, spent(limits, at, width), rows - width, cuts, at)
      } else {
        0
      })
}

pub proof fn by_first_thing(tastes: Tastes, limits: [Limit], rows: Int, cuts: Int) {
  claim fillings(tastes, limits, rows, cuts)
    == (if rows == 0 and cuts == 0 and may_stop(limits) { 1 } else { 0 })
      + fillings(tastes, limits, rows, cuts - 1)
      + starting_any(tastes, limits, rows, cuts, limits.size)

  if rows < 0 or cuts < 0 { no_rows_no_stripe(tastes, limits, rows, cuts, limits.size) }
}

pub proof fn no_rows_no_stripe(tastes: Tastes, limits: [Limit], rows: Int, cuts: Int, colors: Int) {
  require rows <= 0 or cuts < 0
  claim starting_any(tastes, limits, rows, cuts, colors) == 0
  decreases max(colors, 0)

  if colors > 0 { no_rows_no_stripe(tastes, limits, rows, cuts, colors - 1) }
}

// Whether these are the limits on the rest of a hat. Yarn beyond the crown makes no difference.
pub spec fn describes(limits: [Limit], bag: Bag, tastes: Tastes, stripes: [Stripe]) -> Bool {
  to_go = tastes.hat_rows - height(stripes)
  limits.size == Color.all.size and every at in 0..Color.all.size {
    color = Color.all[at]
    max(limits[at].fewest, 0) == max(fewest_rows(bag, tastes, color) - rows_in(stripes, color), 0)
      and min(limits[at].most, to_go) == min(bag.rows_of(color) - rows_in(stripes, color), to_go)
  }
}

// The rest of a hat is a filling with no cuts, which doesn't start with the top stripe's color.
pub proof fn hats_are_fillings(limits: [Limit], bag: Bag, tastes: Tastes, stripes: [Stripe]) {
  require describes(limits, bag, tastes, stripes) and is_tasteful(tastes, stripes)

  spec to_go = tastes.hat_rows - height(stripes)
  claim hats_from(bag, tastes, stripes)
    == if stripes.last() is some(top) {
      following(tastes, limits, to_go, 0, Int(top.color))
    } else {
      fillings(tastes, limits, to_go, 0)
    }

  decreases (max(tastes.hat_rows - height(stripes), 0), ranks + 1, 0)

  if to_go > 0 {
    hats_are_fillings_below(limits, bag, tastes, stripes, Color.all.size - 1, max_hat_rows)
  } else {
    no_rows_no_stripe(tastes, limits, to_go, 0, limits.size)
    if to_go == 0 { stops_when_knittable(limits, bag, tastes, stripes) }
  }
}

proof fn stops_when_knittable(limits: [Limit], bag: Bag, tastes: Tastes, stripes: [Stripe]) {
  require describes(limits, bag, tastes, stripes) and is_tasteful(tastes, stripes)
  require height(stripes) == tastes.hat_rows
  claim may_stop(limits) == is_knittable(bag, tastes, stripes)
}

proof fn hats_are_fillings_below(
  limits: [Limit],
  bag: Bag,
  tastes: Tastes,
  stripes: [Stripe],
  at: Int,
  width: Int,
) {
  require describes(limits, bag, tastes, stripes) and is_tasteful(tastes, stripes)

  spec to_go = tastes.hat_rows - height(stripes)
  spec top = if stripes.last() is some(last) { Int(last.color) } else { Color.all.size }

  require to_go > 0 and 0 <= at < Color.all.size and 0 <= width <= max_hat_rows

  claim hats_below(bag, tastes, stripes, at * max_hat_rows + width)
    == starting_any(tastes, limits, to_go, 0, at)
      - (if top < at { starting(tastes, limits, to_go, 0, top, max_hat_rows) } else { 0 })
      + (if top != at { starting(tastes, limits, to_go, 0, at, width) } else { 0 })

  decreases (max(tastes.hat_rows - height(stripes), 0), at * max_hat_rows + width, at)

  if width > 0 {
    stripe = stripe_at(at * max_hat_rows + width - 1)
    prove Int(stripe.color) == at and stripe.rows == width
    hats_are_fillings_below(limits, bag, tastes, stripes, at, width - 1)
    by_first_stripe(tastes, limits, to_go, 0, at, width)
    designs.taste_of_one_more(tastes, stripes, stripe)
    limits_after(limits, bag, tastes, stripes, stripe)
    if is_tasteful(tastes, stripes + [stripe]) {
      hats_are_fillings(spent(limits, at, width), bag, tastes, stripes + [stripe])
    } else {
      designs.no_hat_is_distasteful(bag, tastes, stripes + [stripe], ranks)
    }
  } else if at > 0 {
    hats_are_fillings_below(limits, bag, tastes, stripes, at - 1, max_hat_rows)
  }
}

pub proof fn limits_after(
  limits: [Limit],
  bag: Bag,
  tastes: Tastes,
  stripes: [Stripe],
  stripe: Stripe,
) {
  require describes(limits, bag, tastes, stripes)
  claim describes(spent(limits, Int(stripe.color), stripe.rows), bag, tastes, stripes + [stripe])
  claim height(stripes + [stripe]) == height(stripes) + stripe.rows
}

pub spec fn is_hopeless(limit: Limit) -> Bool { limit.most < 0 or limit.most < limit.fewest }

// Nothing keeps a limit that's already been passed, or that no number of rows is within.
pub proof fn hopeless_limit(tastes: Tastes, limits: [Limit], rows: Int, cuts: Int, own: Int) {
  require 0 <= own < limits.size and is_hopeless(limits[own])
  claim fillings(tastes, limits, rows, cuts) == 0
  decreases (max(rows, 0), max(cuts, 0), 2, 0)

  if cuts > 0 { hopeless_limit(tastes, limits, rows, cuts - 1, own) }
  hopeless_any(tastes, limits, rows, cuts, own, limits.size)
}

proof fn hopeless_any(
  tastes: Tastes,
  limits: [Limit],
  rows: Int,
  cuts: Int,
  own: Int,
  colors: Int,
) {
  require 0 <= own < limits.size and is_hopeless(limits[own])
  claim starting_any(tastes, limits, rows, cuts, colors) == 0
  decreases (max(rows, 0), max(cuts, 0), 1, max(colors, 0))

  if colors > 0 {
    hopeless_any(tastes, limits, rows, cuts, own, colors - 1)
    hopeless_start(tastes, limits, rows, cuts, own, colors - 1, max_hat_rows)
  }
}

pub proof fn hopeless_start(
  tastes: Tastes,
  limits: [Limit],
  rows: Int,
  cuts: Int,
  own: Int,
  at: Int,
  width: Int,
) {
  require 0 <= own < limits.size and is_hopeless(limits[own])
  claim starting(tastes, limits, rows, cuts, at, width) == 0
  decreases (max(rows, 0), max(cuts, 0), 0, max(width, 0))

  if width > 0 and rows > 0 {
    hopeless_start(tastes, limits, rows, cuts, own, at, width - 1)
    hopeless_limit(tastes, spent(limits, at, width), rows - width, cuts, own)
    hopeless_start(tastes, spent(limits, at, width), rows - width, cuts, own, at, max_hat_rows)
  }
}

pub proof fn no_yarn_no_stripe(
  tastes: Tastes,
  limits: [Limit],
  rows: Int,
  cuts: Int,
  own: Int,
  width: Int,
) {
  require 0 <= own < limits.size and limits[own].most <= 0
  claim starting(tastes, limits, rows, cuts, own, width) == 0
  decreases max(width, 0)

  if width > 0 {
    no_yarn_no_stripe(tastes, limits, rows, cuts, own, width - 1)
    hopeless_limit(tastes, spent(limits, own, width), rows - width, cuts, own)
    hopeless_start(tastes, spent(limits, own, width), rows - width, cuts, own, own, max_hat_rows)
  }
}
