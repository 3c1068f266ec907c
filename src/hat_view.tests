// A finished hat's screen. widgets.tests has the tests of its yarn to pack.
import /test/keyboard { down, right, up }
import ./forms
import ./model
import ./onlooker
import ./player { Player, after, keep }
import ./setup { Setup }
import ./tastes { Tastes }
import ./yarn { Bag }

test "up and down scroll a long pattern to either end" {
  var player = Player.new(forms.six_colors())
  player.press("\rg1\r")
  expect player.shows("Hat No. 1 ") and not player.shows("Row 40")
  player.press(down.repeat(40))
  expect player.shows("Row 40 ██ cream") and player.shows("Tastes: 40 rows")
  player.press(up.repeat(40))
  expect player.shows("Hat No. 1 ")
}

test "a finished hat says what keeping it leaves" {
  expect after("\rg50,963,211,378\r").shows("Keeping it leaves 24 rows, and no hat to choose from.")

  var player = Player.new(forms.short_hat())
  player.press("\rg301,762\r")
  expect player.shows("Keeping it leaves 36 rows, and 1,013,756 hats to choose from.")

  player = Player.new(Setup.new(Bag.of([(:red, each(9, 16))]), Tastes { hat_rows: 8 }))
  expect not player.shows("Keeping")
  player.press("\r\r")
  expect player.shows(
    if player.app.setup().bag.rows_of(:red) == 9 {
      "Keeping it leaves 1 row, and no hat to choose from."
    } else {
      "Keeping it leaves 8 rows, and 1 hat to choose from."
    }
  )
}

test "a long count of what's left goes by its name, unless the screen is wide" {
  (columns, count) =
    each((80, "1.4 quindecillion"), (121, Integer.from_int(16).pow(40).decimal().with_commas()))
  var player = Player.new(forms.fullest_bag(Tastes { hat_rows: 40 }), (columns, 24))
  player.press("\rg1\r")
  player.wait(4)
  expect player.shows("Keeping it leaves 15,944 rows, and {count} hats to choose from.")
}

test "a slow count waits until turning stops, and is never that of another hat" {
  (bag, tastes) = (Bag.of([(:white, 41), (:red, 40), (:sky, 20)]), Tastes { hat_rows: 40 })
  var player = Player.new(Setup.new(bag, tastes))
  player.press("\rg1\r")
  for keys in [right, right, "s", "g1\r", "g1\r"] {
    player.press(keys)
    player.wait(3)
    expect player.shows("Keeping it leaves 61 rows. Counting their hats.")
    if keys == right { continue }

    player.wait(1)
    rows = (player.app.finished_hat() else panic("a hat is shown")).hat.rows()
    count = counting.count_hats(model.left_after(bag, rows), tastes)
    expect player.shows(
      "Keeping it leaves 61 rows, and {numerals.exact(count)} hats to choose from."
    )
    expect player.session.next_timeout() is none
  }
}

test "both notes show beside the tallest hat, without scrolling" {
  bag = Bag.of([(:white, 999), (:red, 999)])
  var player = Player.new(Setup.new(bag, Tastes { hat_rows: 40, thickest: 1 }))
  player.press("\r{keep("1")}g1\r")
  player.wait(4)
  expect player.shows("Keeping it leaves 1,918 rows, and 2 hats to choose from.")
  expect player.shows("Already in the batch.") and not player.shows("…")
  expect onlooker.portraits(player.frame)[0].rows == player.app.batch.pages[0].hat.rows()
}
