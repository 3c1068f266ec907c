// The form.
import /test/keyboard { backspace, click, down, escape, left, paste, right, shift_tab, up }
import ./counting
import ./errands { Errand }
import ./forms
import ./player { Player, after, keep }
import ./yarn { Bag }

// ## Typing the yarn

test "yarn is typed in, and the count follows" {
  player = after("e14{down}14")
  expect player.app.setup().bag == Bag.of([(:white, 14), (:cream, 14)])
  count = counting.count_hats(player.app.setup().bag, player.app.setup().tastes)
  expect player.screen.contains("{count.decimal().with_commas()} hats")
}

test "the first digit replaces a ball's rows, and they stay in range" {
  expect after("{down}7").app.setup().bag.rows_of(:cream) == 7
  expect after("{down}{backspace}2").app.setup().bag.rows_of(:cream) == 12
  expect after("9999{right}").app.setup().bag.rows_of(:white) == 999
  expect after("{left}{right}").app.setup().bag.rows_of(:white) == 1
}

test "a digit that would pass 999 is ignored, an arrow ends a number, and a paste does nothing" {
  var player = after("")
  for (keys, rows) in [
    ("1200", 120),
    (right, 121),
    ("5", 5),
    ("{down}{up}7", 7),
    (paste("24"), 7),
  ] {
    player.press(keys)
    expect player.app.setup().bag.rows_of(:white) == rows and player.shows("██ white {rows} ")
  }
}

test "a number starts afresh after leaving the bag and coming back" {
  expect after("12{each("\t\t", "\ry")}5").app.setup().bag.rows_of(:white) == 5
}

test "a number starts afresh after a look at the batch" {
  var player = after("12b{escape}")
  player.press("5")
  expect player.app.setup().bag.rows_of(:white) == 5
}

// ## Changing the tastes

test "each taste can be changed" {
  expect after("\t{left}{down}{right}{down}{left}{down}{right}{down}{left}").app.setup().tastes
    == Tastes {
      hat_rows: 27,
      thinnest: 3,
      thickest: 7,
      wants_even_stripes: true,
      wants_every_color: true,
    }
}

test "the thinnest and thickest stripes never cross" {
  expect after("\t{down}{right.repeat(8)}").app.setup().tastes.thickest == 10
  expect after("\t{down}{down}{left.repeat(9)}").app.setup().tastes.thinnest == 1
}

test "the tastes stop at the ends of their ranges, and no catalog opens without a hat" {
  var player = after("\t{right.repeat(20)}")
  expect player.shows("Rows in the hat ‹ 40 ›") and player.shows(" 600,387,098,954,960 hats")
  player.press(left.repeat(40))
  expect player.shows("Rows in the hat ‹ 8 ›") and player.shows(" 904 hats")
  player.press(down + right.repeat(50))
  expect player.shows("Thinnest stripe ‹ 40 ›") and player.shows("Thickest stripe ‹ 40 ›")
  expect player.shows(" 0 hats")

  before = copy player.screen
  player.press("\r")
  expect player.app.stage is :entering(_) and player.screen == before
}

// ## What it shows

test "the form shows the yarn and tastes that it holds" {
  (is_even, has_every_color) = each((true, false), (false, true))
  tastes = Tastes {
    hat_rows: 12,
    thinnest: 3,
    thickest: 7,
    wants_even_stripes: is_even,
    wants_every_color: has_every_color,
  }

  player = Player.new(Setup.new(Bag.of([(:white, 999), (:red, 1), (:black, 13)]), tastes))
  expect player.panel(1)
    .starts_with("██ white 999 ━━━━━━ ██ cream · ██ yellow · ██ orange · ██ red 1 ━ ")
  expect player.panel(1).contains("██ gray · ██ black 13 ━━━━━━ ")
  (even, all) = if is_even { ("yes", "no") } else { ("no", "yes") }
  expect player.panel(3).starts_with(
    "Rows in the hat ‹ 12 › Thinnest stripe ‹ 3 › Thickest stripe ‹ 7 › "
      + "Even stripes only ‹ {even} › Use every color ‹ {all} ›"
  )
}

test "a count of a million or more is also given by name" {
  bag = Bag.of([(:white, 20), (:red, 20)])
  var player = Player.new(Setup.new(bag, Tastes { hat_rows: 20, thickest: 20 }))

  // `panel` drops the space after each comma.
  expect player.panel(3).ends_with(" 1,048,576 hats That's 1.0 million,and no two are alike.")
  player.press("\t{left}")
  expect player.panel(3).ends_with(" 524,288 hats")
}

test "it says why there are no hats" {
  expect after("e").screen.contains("The bag is empty")
  expect after("e27").screen.contains("covers 27 of the hat's 28")
  expect after("e28").screen.contains("There's enough yarn")
}

test "the form says how many rows the batch has taken out of the bag" {
  var player = Player.new(forms.two_hats())
  player.press("\r{keep("1")}y")
  expect player.batch_line() == "1 hat in the batch. Its 8 rows are already out of the bag."
  player.press("\t{right.repeat(4)}\r")
  expect player.batch_line() == "1 hat in the batch"
  player.press("{keep("1")}y")
  expect player.batch_line() == "2 hats in the batch. Their 20 rows are already out of the bag."
  expect player.shows("██ white 8 ") and player.shows("██ red 12 ")
  player.press("bxx{escape}")
  expect player.batch_line() is none
  expect player.shows("██ white 20 ") and player.shows("██ red 20 ")
}

// ## Coming back to it

test "no key that the form listens for changes it by arriving together with Esc" {
  start = after(each(down, "\t"))
  for event in start.session.active_events() {
    var player = copy start
    player.session.send_event(:key(:escape, :plain))
    player.session.send_event(event)
    player.press("")
    expect player.app.setup().bag == start.app.setup().bag
    expect player.app.setup().tastes == start.app.setup().tastes
  }
}

test "the form comes back in the list and on the line that were left" {
  var player = after("\t{right}\r")
  player.press(each("y", escape))
  player.press(right)
  expect player.app.setup().tastes.hat_rows == 30 and player.app.setup().bag.rows_of(:white) == 0
  expect player.shows("299,735,934,047 hats")
  expect after("{down}\ry{right}").app.setup().bag.rows_of(:cream) == 17
}

test "the form keeps its place when a hat is kept or put back" {
  var player = Player.new(forms.two_hats())
  player.press("\t{down}{down}\r{keep("1")}y{right}")
  expect player.app.setup().tastes.thickest == 5
  expect player.app.setup().bag == Bag.of([(:white, 16), (:red, 16)])
  player.press("\rbx{escape}y{right}")
  expect player.app.setup().tastes.thickest == 6
  expect player.app.setup().bag == Bag.of([(:white, 20), (:red, 20)])
}

// These are made in turn, from the top of the bag's list.
table Move    | keys: Str    | reaches: Str {
  tab         | "\t"         | "Rows in the hat"
  down        | down         | "Thinnest stripe"
  click_yarn  | click(8, 7)  | "red"
  click_taste | click(50, 5) | "Thickest stripe"
  shift_tab   | shift_tab    | "red"
}

test "however the knitter returns to the form, she's on the line that she left" (
  errands: [Errand; 4],
) {
  set_time_limit(120s)

  // The second hat empties the bag, so k may open the batch.
  tastes = Tastes { hat_rows: 8, thinnest: 4, thickest: 4 }
  start = Player.new(Setup.new(Bag.of([(:white, 8), (:red, 8)]), tastes))
  keys: List<Str> = errands.map(errand => errand.keys)
  for is_piled_up in [false, true] {
    var player = copy start
    for move in Move.all {
      player.press(move.keys)
      if is_piled_up {
        player.press(keys.join(""))
      } else {
        for key in keys { player.press(key) }
      }

      while not player.shows("Rows of yarn in the bag") { player.press(escape) }
      expect player.highlighted_words() == move.reaches
    }
  }
}
