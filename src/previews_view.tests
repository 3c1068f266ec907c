// The previews. view.tests checks that their numbers are never cut off.
import /test/keyboard { down, right }
import ./forms
import ./model
import ./onlooker { Portrait }
import ./player { Player, after, in_catalog }
import ./setup { Setup }
import ./tastes { Tastes }
import ./yarn { Bag, BallRows, Color }

test "the previews follow the highlighted stripe, and then the screen rests" {
  var player = in_catalog(forms.five_hats())
  player.press(down + down)
  player.wait(3)
  expect player.shows("With this stripe No. 3") and player.session.next_timeout() is none
  player.press(down)
  expect not player.shows("No. 3")
  player.wait(3)
  expect player.shows("With this stripe No. 4")
}

test "the pictures are of the highlighted stripe, of a hat under it and of the finished hat" {
  var player = in_catalog(forms.five_hats())
  player.press(down.repeat(3))
  player.wait(3)
  fourth = model.rows_of([(:cream, 5), (:white, 3)])
  expect onlooker.portraits(player.frame) == [
    Portrait { rows: model.rows_of([(:cream, 5)]), caption: "With this stripe" },
    Portrait { rows: fourth, caption: "No. 4" },
  ]

  player.press("\r\r")
  expect onlooker.portraits(player.frame) == [Portrait { rows: fourth }]
}

test "going to a preview's number finds the hat in its picture" (moves: [u8; 2]) {
  set_time_limit(120s)
  var player = Player.new(Setup.example(), (140, 24))
  player.press("\r{down.repeat(moves[0] % 30)}\r{down.repeat(moves[1] % 30)}")
  while player.session.next_timeout() is not none { player.wait(1) }

  previews = onlooker.portraits(player.frame)
  expect previews.size == 4
  for preview in previews[1..] {
    expect preview.rows.starts_with(previews[0].rows)
    player.press("g{preview.caption}\r")
    expect player.shows("Hat {preview.caption} ")
    expect player.app.finished_hat()?.hat.rows() == preview.rows
    expect onlooker.portraits(player.frame) == [Portrait { rows: preview.rows }]
  }
}

test "a preview of a newborn's hat from the example bag has its whole number" {
  var player = after("\t{right.repeat(12)}\r{right.repeat(4)}")
  player.wait(1)

  // Every hat with a teal brim has a number of 15 digits.
  caption = onlooker.portraits(player.frame)[1].caption
  expect caption.size == "No. 600,387,098,954,960".size and not caption.contains("…")
}

test "the keys and the batch's size take no line from the previews' numbers" {
  bag = Bag.of(Color.all[..6].map(color => (color, BallRows(999))))
  var player = Player.new(Setup.new(bag, Tastes { hat_rows: 40, thickest: 8 }))
  player.press("\rsk")
  player.wait(1)
  expect player.shows("1 hat in the batch") and not player.shows("…")
  expect onlooker.portraits(player.frame)[1].caption.starts_with("No. ")
}
