// What the catalog counts, written as plainly as it can be. This is all for proofs, and it mustn't
// call the rules that it checks.
import ./hat { Hat, Stripe, height, rows_in }
import ./tastes { Tastes, max_hat_rows }
import ./yarn { Bag, Color }

pub spec fn suits(tastes: Tastes, rows: Int) -> Bool {
  tastes.thinnest <= rows <= tastes.thickest and (rows % 2 == 0 or not tastes.wants_even_stripes)
}

pub spec fn is_tasteful(tastes: Tastes, stripes: [Stripe]) -> Bool {
  (every stripe in stripes { suits(tastes, stripe.rows) })
    and every i in 1..stripes.size { stripes[i - 1].color != stripes[i].color }
}

pub spec fn fewest_rows(bag: Bag, tastes: Tastes, color: Color) -> Int {
  if tastes.wants_every_color and bag.rows_of(color) > 0 { 1 } else { 0 }
}

// Whether these stripes are a whole hat that the knitter could make, and would like.
pub spec fn is_knittable(bag: Bag, tastes: Tastes, stripes: [Stripe]) -> Bool {
  height(stripes) == tastes.hat_rows and is_tasteful(tastes, stripes) and every color in Color.all {
    fewest_rows(bag, tastes, color) <= rows_in(stripes, color) <= bag.rows_of(color)
  }
}

// Each stripe has a rank: by color, and then from thin to thick. This is how many there are.
pub const ranks = 16 * max_hat_rows

pub spec fn rank_of(stripe: Stripe) -> Int {
  claim 0 <= result < ranks

  Int(stripe.color) * max_hat_rows + stripe.rows - 1
}

pub spec fn stripe_at(rank: Int) -> Stripe {
  require 0 <= rank < ranks
  claim rank_of(result) == rank

  Stripe { color: Color.all[rank / max_hat_rows], rows: rank % max_hat_rows + 1 }
}

// How many knittable hats begin with these stripes. It tries every stripe there is, again and
// again, until the hat is tall enough.
pub spec fn hats_from(bag: Bag, tastes: Tastes, stripes: [Stripe]) -> Int {
  opaque

  decreases (max(tastes.hat_rows - height(stripes), 0), ranks + 1)
  claim result >= 0

  if height(stripes) < tastes.hat_rows { return hats_below(bag, tastes, stripes, ranks) }
  if is_knittable(bag, tastes, stripes) { 1 } else { 0 }
}

// How many of them go on with a stripe of a lower rank than this.
pub spec fn hats_below(bag: Bag, tastes: Tastes, stripes: [Stripe], rank: Int) -> Int {
  opaque

  require 0 <= rank <= ranks
  decreases (max(tastes.hat_rows - height(stripes), 0), rank)
  claim result >= 0

  if rank == 0 or height(stripes) >= tastes.hat_rows { return 0 }
  hats_below(bag, tastes, stripes, rank - 1)
    + hats_from(bag, tastes, stripes + [stripe_at(rank - 1)])
}

// How many knittable hats begin as this one does, and how many of those go on with a given stripe.
pub spec fn hats_like(hat: Hat) -> Int { hats_from(hat.bag, hat.tastes, hat.stripes) }

pub spec fn hats_under(hat: Hat, stripe: Stripe) -> Int {
  hats_from(hat.bag, hat.tastes, hat.stripes + [stripe])
}

pub proof fn no_hat_is_distasteful(bag: Bag, tastes: Tastes, stripes: [Stripe], rank: Int) {
  require not is_tasteful(tastes, stripes) and 0 <= rank <= ranks
  claim hats_below(bag, tastes, stripes, rank) == 0
  claim if rank == ranks { hats_from(bag, tastes, stripes) == 0 }
  decreases (max(tastes.hat_rows - height(stripes), 0), rank)

  if rank > 0 and height(stripes) < tastes.hat_rows {
    no_hat_is_distasteful(bag, tastes, stripes, rank - 1)
    no_hat_is_distasteful(bag, tastes, stripes + [stripe_at(rank - 1)], ranks)
  }
}
