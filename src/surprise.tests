import ./fakes { EveryByte }
import ./tastes { Tastes }
import ./yarn { Bag }

test "every remaining hat is as likely as any other" with Random = EveryByte {} {
  // After one red row at the brim, the other can be any of the top 6.
  front = catalog.front_page(Bag.of([(:red, 2), (:sky, 6)]), Tastes { hat_rows: 8 })
  page = front.open(0)
  expect page.count.to_int() == 6

  var picks = Map<Int, Int>()
  for _ in 0..6 * 32 {
    picks.increment(pick(page).first.to_int() else panic("it's small"))
  }

  expect picks == Map.of([1, 2, 3, 4, 5, 6], number => (number, 32))
}

test "both ends of the largest catalog can be drawn" with Random = EveryByte {} {
  count = Integer.from_int(16).pow(40)
  first = Integer.from_int(1)
  Random.bytes.answer_next(List.filled(21, u8(0)))
  expect number_among(first, count) == first
  Random.bytes.answer_next([u8(0)] + List.filled(20, u8(255)))
  expect number_among(first, count) == count
}
