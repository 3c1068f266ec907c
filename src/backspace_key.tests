// Backspace on every screen, by either of its bytes.
import /test/keyboard { backspace, ctrl_h, down, escape }
import ./forms
import ./player { Player, after }

test "Backspace stops at the front page, and only deletes a digit on the form" {
  var player = after("{down}\r\rs{backspace.repeat(10)}")
  expect player.shows("Choose the brim") and player.shows("56,879,124,883 hats in all")
  player.press(escape)
  expect player.shows("██ cream 16 ")
  player.press(backspace)
  expect player.shows("██ cream 1 ") and player.shows("1,015,682,454 hats")
}

test "Backspace deletes a digit if it's sent as Ctrl-H" {
  expect after("15{ctrl_h}6").app.setup().bag.rows_of(:white) == 16
}

test "Ctrl-H goes back as far as the front page, and with Alt leaves the yarn alone" {
  var player = after("{down}\r\rs{ctrl_h.repeat(10)}")
  expect player.shows("Choose the brim") and player.shows("56,879,124,883 hats in all")
  player.press(escape + ctrl_h)
  expect player.shows("Rows of yarn in the bag") and player.shows("██ cream 16 ")
}

// Each screen, and the keys that lead to it from the form.
table Place       | keys: Str {
  bag             | ""
  typing          | "123"
  tastes          | "\t"
  front_page      | "\r"
  later_page      | "\r\r"
  finished_hat    | "\r\rg5\r"
  go_to           | "\rg123"
  empty_go_to     | "\r\rg"
  batch_over_form | "b"
  batch_over_hat  | "\rg5\rkg1\rb"
}

// Returns the screen after each press, with this byte for Backspace.
fn screens_with(byte: Str, start: Player, presses: [(Bool, Bool)]) -> List<Text> {
  var player = copy start, screens = List<Text>()
  for (has_alt, is_then_digit) in presses {
    player.press(if has_alt { escape + byte } else { byte })
    if is_then_digit { player.press("2") }
    screens.push(player.screen)
  }

  screens
}

test "on every screen, byte 8 does just what byte 127 does, with or without Alt" (
  presses: [(Bool, Bool); 4],
) {
  set_time_limit(120s)
  for place in Place.all {
    var start = Player.new(forms.nine_hats())
    start.press(place.keys)
    expect screens_with(ctrl_h, start, presses) == screens_with(backspace, start, presses)
  }
}
