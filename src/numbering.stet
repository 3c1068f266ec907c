// What a hat's number means, and why no two hats share one. This is all for proofs.
import ./counting { Tally, accounts_for, are_right, is_in_order }
import ./designs { hats_below, hats_from, is_knittable, rank_of, ranks, stripe_at }
import ./hat { Hat, Stripe, height }
import ./tastes { Tastes }
import ./yarn { Bag }

pub spec fn total(choices: [Tally]) -> Int { choices.sum(choice => choice.hats.value()) }

// The first number among the hats that begin with these stripes. Before them come the hats that
// begin the same way for a while, and then have a stripe of a lower rank.
pub spec fn first_number(bag: Bag, tastes: Tastes, stripes: [Stripe]) -> Int {
  decreases stripes.size
  claim result >= 1

  top = stripes.last() else return 1
  first_number(bag, tastes, unpicked(stripes))
    + hats_below(bag, tastes, unpicked(stripes), rank_of(top))
}

// The number just after theirs.
pub spec fn end_number(bag: Bag, tastes: Tastes, stripes: [Stripe]) -> Int {
  first_number(bag, tastes, stripes) + hats_from(bag, tastes, stripes)
}

spec fn unpicked(stripes: [Stripe]) -> [Stripe] { stripes[..max(stripes.size - 1, 0)] }

// These are just the stripes that some knittable hat goes on with, in order and rightly counted.
pub spec fn are_choices(choices: [Tally], hat: Hat) -> Bool {
  are_right(choices, hat)
    and is_in_order(choices)
    and every stripe: Stripe { accounts_for(choices, hat, stripe) }
}

// The choices before `at` have all the hats that go on with a lower stripe than the one there.
pub proof fn choices_add_up(choices: [Tally], hat: Hat, at: Int) {
  require are_choices(choices, hat) and height(hat.stripes) < hat.tastes.hat_rows
  require 0 <= at <= choices.size

  spec rank = if at < choices.size { rank_of(choices[at].stripe) } else { ranks }
  claim total(choices[..at]) == hats_below(hat.bag, hat.tastes, hat.stripes, rank)

  add_up_below(choices, hat, at, rank)
}

proof fn add_up_below(choices: [Tally], hat: Hat, at: Int, rank: Int) {
  require are_choices(choices, hat) and height(hat.stripes) < hat.tastes.hat_rows
  require 0 <= at <= choices.size and 0 <= rank <= ranks
  require every i in 0..choices.size { (i < at) == (rank_of(choices[i].stripe) < rank) }
  claim total(choices[..at]) == hats_below(hat.bag, hat.tastes, hat.stripes, rank)
  decreases rank

  if rank == 0 { return }
  if at > 0 and rank_of(choices[at - 1].stripe) == rank - 1 {
    add_up_below(choices, hat, at - 1, rank - 1)
  } else {
    add_up_below(choices, hat, at, rank - 1)
  }
}

// The hats under a stripe come before those under any stripe of a higher rank.
proof fn ranks_take_turns(bag: Bag, tastes: Tastes, stripes: [Stripe], stripe: Stripe, rank: Int) {
  require height(stripes) < tastes.hat_rows and rank_of(stripe) < rank <= ranks
  claim hats_below(bag, tastes, stripes, rank_of(stripe))
      + hats_from(bag, tastes, stripes + [stripe])
    <= hats_below(bag, tastes, stripes, rank)
  decreases rank

  if rank - 1 > rank_of(stripe) { ranks_take_turns(bag, tastes, stripes, stripe, rank - 1) }
}

proof fn within_the_page_below(bag: Bag, tastes: Tastes, stripes: [Stripe]) {
  require stripes.size > 0 and height(stripes) <= tastes.hat_rows
  claim height(unpicked(stripes)) < height(stripes)
  claim first_number(bag, tastes, unpicked(stripes)) <= first_number(bag, tastes, stripes)
  claim end_number(bag, tastes, stripes) <= end_number(bag, tastes, unpicked(stripes))

  ranks_take_turns(bag, tastes, unpicked(stripes), stripes[stripes.size - 1], ranks)
}

pub proof fn within_the_catalog(bag: Bag, tastes: Tastes, stripes: [Stripe]) {
  require height(stripes) <= tastes.hat_rows
  claim end_number(bag, tastes, stripes) <= end_number(bag, tastes, [])
  decreases stripes.size

  if stripes.size > 0 {
    within_the_page_below(bag, tastes, stripes)
    within_the_catalog(bag, tastes, unpicked(stripes))
  }
}

// Each hat's numbers lie within those of the page below it, and the choices on a page don't
// overlap.
proof fn branches_share_no_number(bag: Bag, tastes: Tastes, a: [Stripe], b: [Stripe]) {
  require height(a) <= tastes.hat_rows and height(b) <= tastes.hat_rows
  require not a.is_prefix_of(b) and not b.is_prefix_of(a)
  claim end_number(bag, tastes, a) <= first_number(bag, tastes, b)
    or end_number(bag, tastes, b) <= first_number(bag, tastes, a)
  decreases a.size + b.size

  within_the_page_below(bag, tastes, a)
  within_the_page_below(bag, tastes, b)
  if not unpicked(a).is_prefix_of(b) {
    branches_share_no_number(bag, tastes, unpicked(a), b)
  } else if not unpicked(b).is_prefix_of(a) {
    branches_share_no_number(bag, tastes, a, unpicked(b))
  } else {
    (top_of_a, top_of_b) = (a[a.size - 1], b[b.size - 1])
    if rank_of(top_of_a) < rank_of(top_of_b) {
      ranks_take_turns(bag, tastes, unpicked(a), top_of_a, rank_of(top_of_b))
    } else {
      ranks_take_turns(bag, tastes, unpicked(a), top_of_b, rank_of(top_of_a))
    }
  }
}

pub proof fn hats_share_no_number(bag: Bag, tastes: Tastes, a: [Stripe], b: [Stripe]) {
  require is_knittable(bag, tastes, a) and is_knittable(bag, tastes, b) and a != b
  claim first_number(bag, tastes, a) != first_number(bag, tastes, b)

  // They're equally tall, so neither begins with the other.
  prove not a.is_prefix_of(b) and not b.is_prefix_of(a)

  branches_share_no_number(bag, tastes, a, b)
}
