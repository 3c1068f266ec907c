// Keys that pile up while the program is busy. main.tests sends some through a terminal too.
import /test/keyboard { backspace, ctrl_s, down, right }
import ./fakes { EveryByte }
import ./forms
import ./player { after, in_catalog }

table Stroke | keys: Str {
  ctrl_s     | ctrl_s
  enter      | "\r"
  erase      | backspace
  down       | down
  right      | right
  go_to      | "g2\r"
  yarn       | "y\r"
}

// Returns the screen that these piles of keys lead to, and how many draws they took.
fn outcome_of(piles: [Text]) -> (Text, u8) {
  with Random = EveryByte {} {
    var player = in_catalog(forms.twenty_eight_hats())
    for pile in piles { player.press(pile) }
    (player.screen, Random.next)
  }
}

test "keys that pile up do what they would one by one, but a run of s is one press" (
  steps: List<(Stroke, u8)>,
) {
  set_time_limit(120s)
  var pile = "sss", one_by_one: List<Text> = ["s"]
  for (stroke, draw) in steps {
    presses = draw % 4
    pile.add(stroke.keys + "s".repeat(presses))
    one_by_one.push(stroke.keys)
    if presses > 0 { one_by_one.push("s") }
  }

  expect outcome_of([pile]) == outcome_of(one_by_one)
}

test "each pile of a held s brings a new hat" {
  expect outcome_of(["sss", "ss", "s"]) == outcome_of(["s", "s", "s"])
  expect outcome_of(["s", "s", "s"]).1 == 3
}

test "in the dialog, every s is typed" { expect after("\rsgsss").app.go_to?.typed == "sss" }

test "no hat turns up after a surprise is put away" {
  var player = after("\r\rss{backspace}")
  while player.session.next_timeout() is not none { player.wait(1) }
  player.wait(100)
  expect player.shows("Choose stripe 2, 26 rows to go") and player.app.finished_hat() is none
}
