// A pattern on the screen, beside a finished hat and in the batch. pattern.tests checks its words.
import /test/keyboard { down, right }
import ./forms
import ./onlooker
import ./player { Player, after }
import ./setup { Setup }
import ./tastes { Tastes }
import ./yarn { Bag, Color }

test "a finished hat lists its yarn to pack, each with its swatch" {
  player = after("\rg50,963,211,378\r{down.repeat(20)}")
  expect player.yarn_to_pack() == [
    "  ██ teal   7 of 8 rows",
    "  ██ pink   5 of 10 rows",
    "  ██ cream  8 of 16 rows",
    "  ██ yellow 5 of 6 rows",
    "  ██ sky    3 of 12 rows",
  ]
  expect onlooker.swatches(player.frame).last_items(5).map(((color, _)) => color)
    == [:teal, :pink, :cream, :yellow, :sky]
  expect not player.shows("Rows used") and not player.shows("Also in the bag")
}

test "the yarn to pack follows the hat's order, and marks a ball that's used up" {
  tastes = Tastes { hat_rows: 8, thinnest: 4, thickest: 8 }
  var player = Player.new(Setup.new(Bag.of([(:white, 4), (:red, 8)]), tastes))
  (white, red) = ("  ██ white  4 of 4 rows, used up", "  ██ red    4 of 8 rows")
  player.press("\rg1\r")
  expect player.yarn_to_pack() == [white, red]
  player.press(right)
  expect player.shown_number() == 2 and player.yarn_to_pack() == [red, white]
}

test "the longest lines of yarn to pack are whole beside the tallest hat, and in the batch" {
  bag = Bag.of([(:yellow, 20), (:black, 999)])
  var player = Player.new(Setup.new(bag, Tastes { hat_rows: 40, thickest: 1 }))
  list: List<Text> = ["  ██ black  20 of 999 rows", "  ██ yellow 20 of 20 rows, used up"]
  player.press("\rg2\r{down.repeat(40)}")
  expect player.yarn_to_pack() == list
  player.press("k")
  expect player.shows("The batch")
  player.press(right.repeat(10))
  expect player.yarn_to_pack() == list
}

test "all 16 lines of yarn to pack can be scrolled to, even in the fullest batch screen" {
  set_time_limit(120s)
  tastes = Tastes { hat_rows: each(32, 40), thinnest: 2, thickest: 3, wants_every_color: true }
  var player = Player.new(forms.fullest_bag(tastes))
  player.press("\rg1\r")
  rows = (player.app.finished_hat() else panic("a hat is shown")).hat.rows()

  // Keeping the hat and refilling the bag lets x add its refusal.
  (keys, scroll) = each(("", down), ("ky999bx", right))
  player.press(keys)
  expect player.shows("can't hold") == (scroll == right)

  var seen = Set<Text>()
  for _ in 0..30 {
    seen.extend(player.pattern_lines())
    player.press(scroll)
  }

  for color in Color.all {
    expect seen.has("  ██ {color.name.pad_end(6)} {rows.count(row => row == color)} of 999 rows")
  }
}

test "a color that a hat leaves out stays on one line with its rows" {
  var player = Player.new(forms.fullest_bag(Tastes { hat_rows: each(8, 28, 40), thinnest: 8 }))
  player.press("\rg1\r" + each(down.repeat(20), "kb{right.repeat(5)}"))
  rows = (player.app.finished_hat() else player.app.batch.pages[0]).hat.rows()
  lines = player.pattern_lines()
  for color in Color.all {
    expect lines.any(line => line.contains("{color.name} 999")) == not rows.has(color)
  }
}
