// The catalog's keys. Those that go to a number, keep a hat or mean Backspace have their own files.
import /test/keyboard { backspace, down, escape, left, right }
import ./fakes { EveryByte }
import ./forms
import ./player { in_catalog }

// ## The arrows

test "left and right go from color to color" {
  var player = in_catalog(forms.five_hats())
  player.press("{right}{right}\r")
  expect player.shows("No. 3")
  player.press("{backspace}{down}{left}{left}\r")
  expect player.shows("No. 1")
}

test "left and right turn from hat to hat, and stop at the ends" {
  var player = in_catalog(forms.five_hats())
  player.press("g2\r{left}{left}")
  expect player.shows("Hat No. 1")
  player.press(right.repeat(6))
  expect player.shows("Hat No. 5") and player.shows("Rows 1-8 ██ cream")
}

// ## Surprises

test "a surprise is any hat from here, whichever stripe is highlighted" with Random = EveryByte {} {
  var player = in_catalog(forms.twenty_eight_hats())
  (keys, first, count) = each(("", 1, 28), ("{right}\r", 8, 6))
  player.press(keys + each("", down))

  var picks = Map<Int, Int>()
  for _ in 0..2 * count {
    player.press("s")
    picks.increment(player.shown_number() else panic("no hat is shown"))
  }

  expect picks == Map.of(List.filled_by(count, at => first + at), number => (number, 2))
}

test "a surprise keeps the chosen stripes, and going back returns to them" {
  var player = in_catalog(forms.five_hats())
  player.press("{down}\r")
  for _ in 0..5 {
    player.press("s")
    expect player.shows("Hat No. 2") and player.shows("Rows 1-4 ██ white")
  }

  player.press(escape)
  expect player.shows("1 hat from here")
}

test "a surprise keeps the chosen stripes after a look at another hat" {
  var player = in_catalog(forms.five_hats())
  player.press("{down}\rg4\r{right}s")
  expect player.shown_number() == 2
}

test "the stripe that finishes a hat doesn't narrow a surprise" with Random = EveryByte {} {
  var player = in_catalog(forms.five_hats())
  player.press("{down.repeat(4)}\r")
  expect player.shown_number() == 5 and player.stripes() == "cream 8"

  var seen = Set<Int>()
  for _ in 0..10 {
    player.press("s")
    seen.add(player.shown_number() else panic("no hat is shown"))
  }

  expect seen == Set.of([1, 2, 3, 4, 5])
}

// ## Going back

test "going back retraces each step, as far as the bag" {
  var player = in_catalog(forms.five_hats())
  player.press("{down}\r\r{backspace}")
  expect player.shows("1 hat from here")
  player.press(escape)
  expect player.shows("5 hats in all")
  player.press("\r")
  expect player.shows("No. 2")
  player.press(backspace + escape)
  expect player.shows("Rows of yarn in the bag") and player.app.setup().bag.rows_of(:white) == 4
}

test "changing the yarn starts a new catalog" {
  var player = in_catalog(forms.five_hats())
  player.press("\rye\r")
  expect player.app.stage is :entering(_) and player.shows("The bag is empty")
  player.press("8\r")
  expect player.shows("1 hat in all")
}

test "holding any key but Esc, y or k, anywhere in the catalog, never reaches the yarn" {
  set_time_limit(120s)
  var start = in_catalog(forms.five_hats())
  start.press(each("", "\r", "\r\r", "s", "\rs", "g1", "\rsg1"))
  for event in start.session.active_events() {
    if event is :key(:escape | :char('y' | 'k' | 'q'), _) { continue }

    // That's enough presses to go back from the deepest page, and then some.
    var player = copy start
    for _ in 0..6 { player.session.send_event(event) }
    player.press("")
    expect player.app.setup().bag == start.app.setup().bag
    expect player.app.setup().tastes == start.app.setup().tastes
    expect player.app.stage is :browsing(_)
  }
}
