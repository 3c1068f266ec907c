import ./tastes { Tastes }
import ./yarn { Bag }

type Slots = Int where 0 <= it <= 9

test "samples are different hats from the page, under their own numbers" (slots: Slots) {
  front = catalog.front_page(Bag.of([(:red, 2), (:sky, 6)]), Tastes { hat_rows: 8 })
  page = front.open(0)
  var samples = pick_samples(Frozen.of(page), slots)
  for _ in 0..8 * slots { knit_stripe(edit samples) }

  expect Set.of(samples.map(sample => sample.number.decimal())).size == min(slots, 6)
  for sample in samples { expect page.find(sample.number)?.hat == sample.page.hat }
}
