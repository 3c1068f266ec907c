fn hat_of(tastes: Tastes, stripes: [(Color, StripeRows)]) -> Hat {
  var hat = Hat.new(Bag.of([(:red, 6), (:sky, 20), (:mint, 2)]), tastes)
  for (color, rows) in stripes {
    stripe = Stripe { color, rows }
    if not hat.can_take(stripe) { panic("the test's own stripes break a rule") }
    hat = hat.with_stripe(stripe)
  }

  hat
}

// Returns each number of rows that the next stripe can have in this color.
fn widths(hat: Hat, color: Color) -> List<Int> {
  var found = List<Int>()
  for rows in 1..=40 {
    if hat.can_take(Stripe { color, rows }) { found.push(rows) }
  }

  found
}

test "a stripe can use up a color, but no more" {
  hat = hat_of(Tastes { hat_rows: 20 }, [(:red, 4), (:sky, 1)])
  expect widths(hat, :red) == [1, 2] and widths(hat, :plum).is_empty()
}

test "a stripe differs from the one below it, and stops at the crown" {
  hat = hat_of(Tastes { hat_rows: 8 }, [(:red, 5)])
  expect widths(hat, :red).is_empty() and widths(hat, :sky) == [1, 2, 3]
  expect not hat.is_finished() and hat.with_stripe(Stripe { color: :sky, rows: 3 }).is_finished()
}

test "a stripe follows the tastes" {
  tastes = Tastes { hat_rows: 20, thinnest: 3, thickest: 6 }
  expect widths(hat_of(tastes, []), :sky) == [3, 4, 5, 6]
  expect widths(hat_of(Tastes { ..tastes, wants_even_stripes: true }, []), :sky) == [4, 6]
}

test "a hat can't be finished while a wanted color is missing" {
  hat = hat_of(Tastes { hat_rows: 8, wants_every_color: true }, [(:red, 3), (:sky, 3)])
  expect widths(hat, :red) == [1] and widths(hat, :mint) == [1, 2]
}
