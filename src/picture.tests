import ./hat { Stripe }
import ./yarn { Bag }

fn drawn(hat_rows: tastes.HatRows, stripes: [Stripe], width: Int) -> Frame {
  var hat = Hat.new(Bag.of([(:red, 40), (:sky, 40)]), Tastes { hat_rows })
  for stripe in stripes {
    if not hat.can_take(stripe) { panic("the test's own stripes break a rule") }
    hat = hat.with_stripe(stripe)
  }

  var frame = Frame.new((width, lines_for(hat.tastes)))
  draw_hat(edit frame, hat)
  frame
}

test "an unfinished hat shows what's left to choose" {
  frame = drawn(10, [Stripe { color: :red, rows: 3 }], 12)
  expect frame.text().lines()
    == ["  vvvvvvvv", "vvvvvvvvvvvv", "vvvvvvvvvvvv", "▄▄▄▄▄▄▄▄▄▄▄▄", "████████████"]
}

test "every row is drawn in its own color, from the brim up" {
  stripes = [
    Stripe { color: :red, rows: 1 },
    Stripe { color: :sky, rows: 5 },
    Stripe { color: :red, rows: 3 },
  ]

  // A hat that's one column wide has one run on each line.
  styles = drawn(9, stripes, 1).runs().map(line => (line[0].style.color, line[0].style.background))
  (red, sky) = (ink(:red), ink(:sky))
  expect styles == [(red, :usual), (red, red), (sky, sky), (sky, sky), (sky, red)]
}

test "no two yarns look the same on a terminal with 256 colors" {
  expect Set.of(Color.all.map(color => tui.format_runs([swatch(color)], :ansi256))).size == 16
}
