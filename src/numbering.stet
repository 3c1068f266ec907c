// What a hat's number means, and why no two hats share one. This is all for proofs.
import ./counting { Tally, is_in_order }
import ./hat { Hat, Stripe }

pub spec fn total(choices: [Tally]) -> Int { choices.sum(choice => choice.hats.value()) }

// To a proof, this is none if the counting panics.
fn counted(hat: Hat) -> List<Tally>? { counting.tally_next_stripes(hat) }

pub spec fn offered(hat: Hat) -> [Tally] { counted(hat) else [] }

pub spec fn total_before(choices: [Tally], stripe: Stripe) -> Int {
  choices.sum(choice => if choice.stripe.is_before(stripe) { choice.hats.value() } else { 0 })
}

pub spec fn total_through(choices: [Tally], stripe: Stripe) -> Int {
  choices.sum(choice => if stripe.is_before(choice.stripe) { 0 } else { choice.hats.value() })
}

// The hats that begin as this one does are numbered from `first_number` up to `end_number`, which
// isn't one of them.
pub spec fn first_number(hat: Hat) -> Int {
  decreases hat.stripes.size

  last = hat.stripes.last() else return 1
  first_number(hat.unpicked()) + total_before(offered(hat.unpicked()), last)
}

pub spec fn end_number(hat: Hat) -> Int {
  last = hat.stripes.last() else return 1 + total(offered(hat))
  first_number(hat.unpicked()) + total_through(offered(hat.unpicked()), last)
}

// The counts added up on every page on the way to this hat.
pub spec fn is_numbered(hat: Hat) -> Bool {
  decreases hat.stripes.size

  if hat.stripes.size == 0 { return true }
  below = hat.unpicked()
  is_numbered(below)
    and first_number(below) + total(offered(below)) == end_number(below)
    and every choice in offered(below) { choice.hats.value() > 0 }
}

pub proof fn sums_around(choices: [Tally], at: Int) {
  require is_in_order(choices) and 0 <= at < choices.size
  claim total_before(choices, choices[at].stripe) == total(choices[..at])
  claim total_through(choices, choices[at].stripe)
    == total(choices[..at]) + choices[at].hats.value()
}

proof fn sums_grow(choices: [Tally], a: Stripe, b: Stripe) {
  require every choice in choices { choice.hats.value() > 0 }
  claim 0 <= total_before(choices, a) and total_through(choices, a) <= total(choices)
  claim if a.is_before(b) { total_through(choices, a) <= total_before(choices, b) }
}

// Each hat's numbers lie within those of the page below it, and the choices on a page don't
// overlap.
pub proof fn branches_share_no_number(a: Hat, b: Hat) {
  require a.bag == b.bag and a.tastes == b.tastes and is_numbered(a) and is_numbered(b)
  require not a.stripes.is_prefix_of(b.stripes) and not b.stripes.is_prefix_of(a.stripes)
  claim end_number(a) <= first_number(b) or end_number(b) <= first_number(a)
  decreases a.stripes.size + b.stripes.size

  top_of_a = a.stripes[a.stripes.size - 1]
  top_of_b = b.stripes[b.stripes.size - 1]
  sums_grow(offered(a.unpicked()), top_of_a, top_of_b)
  sums_grow(offered(b.unpicked()), top_of_b, top_of_a)
  if not a.unpicked().stripes.is_prefix_of(b.stripes) {
    branches_share_no_number(a.unpicked(), b)
  } else if not b.unpicked().stripes.is_prefix_of(a.stripes) {
    branches_share_no_number(a, b.unpicked())
  }
}
