// The batch's screen. keeping.tests has the tests of how a hat gets there.
import /test/keyboard { backspace, down, escape, right, up }
import ./forms
import ./model
import ./onlooker
import ./player { Player, after, in_catalog, keep, no_hat_left }
import ./printout
import ./tastes { Tastes }
import ./yarn { Bag, Color }

// Keeps cream 6, sky 4, cream 6, and then pink 4, yellow 4, pink 4, teal 4.
fn with_two_kept() -> Player {
  var player = Player.new(forms.short_hat())
  player.press("\r{keep("301,762")}{keep("535,426")}")
  player
}

// ## Opening and closing it

test "an empty batch says so" {
  (keys, covers_hat) = each(("b", false), ("\rb", false), ("\rsb", true))
  player = after(keys)
  expect player.shows("No hats kept yet.") and not player.shows(no_hat_left)
  expect (player.app.finished_hat() is not none) == covers_hat
}

test "the batch opens when what's left makes no hat, and Esc then gives the form" {
  var player = after("\r{keep("50,963,211,378")}")
  expect player.kept_lines() == ["Hat 1: 28 rows, No. 50,963,211,378"]
  expect player.shows("Left in the bag: cream 8, yellow 1, pink 5, sky 9, teal 1")
  expect player.shows(no_hat_left)

  before = copy player.screen
  player.press(backspace.repeat(10) + "kbsgye0\r\t")
  expect player.screen == before
  player.press(escape)
  expect player.shows("██ cream 8 ") and player.shows("██ teal 1 ")
  expect player.shows("1 hat in the batch") and player.session.focused_name() == "bag"
}

test "Esc from the batch returns to the same screen, with its focus and its scrolling" {
  var player = with_two_kept()
  player.press(each("y{down}", "y\t{down}", "\r", "{down.repeat(30)}{up}", "\rg1\r{down}"))
  player.session.resize((80, each(24, 12)))
  player.wait(50)
  before = copy player
  player.press("b")
  player.press(up + right)
  player.press(escape)
  expect player.frame.runs() == before.frame.runs()
  expect player.session.focused_name() == before.session.focused_name()
}

test "a catalog starts again only if the yarn has changed" {
  var player = with_two_kept()
  player.press("\rb{escape}")
  expect player.shows("Choose stripe 2")
  player.press("b{up}x")
  expect player.shows("Left in the bag: cream 16, yellow 2, pink 2, sky 12, teal 4")
  player.press(escape)
  expect player.shows("Choose the brim") and player.shows("139,058 hats in all")

  printed = printout.lines(player.app).map(line => tui.format_runs(line.runs(), :plain))
  expect printed[0] == "Hat 1 of 1" and printed[1] == "Hat No. 535,426"
  expect printed.join("\n").contains(
    "Yarn to pack:\n  ██ pink   8 of 10 rows\n  ██ yellow 4 of 6 rows\n  ██ teal   4 of 8 rows\n\n"
      + "Tastes: 16 rows, in stripes of 2 to 8\nAlso in the bag: cream 4, sky 8\n"
  )
}

test "a catalog gives way to the form if the yarn that was put back leaves it no hat" {
  // White is used up, and then the knitter asks for every color, in one stripe.
  var player =
    Player.new(Setup.new(Bag.of([(:white, 8), (:red, 8)]), Tastes { hat_rows: 8, thinnest: 8 }))
  player.press("\r{keep("1")}y\t{down.repeat(4)}{right}\r")
  expect player.shows("1 hat in all")
  player.press("bx")
  expect player.shows(no_hat_left)
  player.press(escape)
  expect player.shows("Rows of yarn in the bag") and player.shows("0 hats")
  expect player.highlighted_words() == "Use every color yes"
}

// ## Reading the kept hats

test "the last hat starts selected, and the picture and the pattern follow the selection" {
  var player = with_two_kept()
  player.press("b")
  expect player.kept_lines() == ["Hat 1: 16 rows, No. 301,762", "Hat 2: 16 rows, No. 535,426"]
  expect ui.highlighted_text(player.frame).contains("Hat 2:") and not player.shows(no_hat_left)
  expect player.stripes() == "pink 4, yellow 4, pink 4, teal 4"
  player.press(up)
  expect player.stripes() == "cream 6, sky 4, cream 6" and player.shows("cream 12 of 16 rows")
  expect onlooker.kept_portrait(player.frame)
    == model.rows_of([(:cream, 6), (:sky, 4), (:cream, 6)])
}

test "the list leaves out a number that doesn't fit, and the pattern has all of it" {
  set_time_limit(120s)
  (number, line) = each(
    ("1,461,501,637,330,902,918,203,684,832,716,283,019,655,932,542,976", "Hat 1: 40 rows"),
    ("1", "Hat 1: 40 rows, No. 1"),
  )
  var player = in_catalog(forms.fullest_bag(Tastes { hat_rows: 40 }))
  player.press("{keep(number)}b")
  expect player.kept_lines() == [line]
  expect player.pattern_lines().join(" ").replace(", ", ",").starts_with("Hat No. {number} ")
  if number != "1" { expect player.stripes() == "black 40" }
}

test "each of 49 tall hats can be selected, seen and read to its end" {
  set_time_limit(120s)
  bag = Bag.of([(:white, 999), (:red, 999)])
  var player = Player.new(Setup.new(bag, Tastes { hat_rows: 40, thickest: 1 }))
  player.press("\r{"sk".repeat(49)}")
  expect player.shows("Left in the bag: white 19, red 19") and player.shows(no_hat_left)
  for at in reverse 0..49 {
    rows = player.app.batch.pages[at].hat.rows()
    expect ui.highlighted_text(player.frame).contains("Hat {at + 1}: 40 rows")
    expect onlooker.kept_portrait(player.frame) == rows
    expect player.read_pattern() == List.filled_by(40, row => "Row {row + 1} ██ {rows[row].name}")
    expect player.shows("white 20 of {999 - 20 * at} rows") and player.shows("Tastes: 40 rows")
    player.press(up)
  }
}

test "nothing is cut off in the batch when it has all of its messages" {
  var player = Player.new(Setup.new(Bag.of([(:white, 40)]), Tastes { hat_rows: each(28, 30, 40) }))
  player.press("\rsk{escape}")
  player.press("{"999{down}".repeat(16)}\t{down}{right.repeat(20)}{down.repeat(3)}{right}bx")
  expect player.shows("black 999") and player.shows(no_hat_left) and player.shows("can't hold")
  expect onlooker.kept_portrait(player.frame) == player.app.batch.pages[0].hat.rows()
  expect player.read_pattern().size == 1
}

test "nothing is cut off in the batch, with every color and long numbers" {
  set_time_limit(120s)
  tastes = Tastes { hat_rows: each(28, 30, 40), thinnest: 2 }
  var player = Player.new(forms.fullest_bag(tastes))
  player.press("\r{"sk".repeat(6)}b")
  for color in Color.all {
    expect player.shows("{color.name} {player.app.setup().bag.rows_of(color)}")
  }

  page = player.app.batch.pages[5]
  expect player.read_pattern().size == page.hat.stripes.size and player.shows("Tastes: ")
  expect onlooker.kept_portrait(player.frame) == page.hat.rows()
}

// ## Putting a hat back

test "putting the only hat back gives the bag as it was" {
  var player = after("\r{keep("50,963,211,378")}{escape}bx")
  expect player.shows("No hats kept yet.")
  player.press("x{escape}")
  expect player.shows("56,879,124,883 hats") and player.app.stage is :entering(_)
  expect player.app.setup().bag == Setup.example().bag and printout.lines(player.app).is_empty()
}

test "after x the next hat is selected, or else the last" {
  var player = with_two_kept()
  player.press("{keep("1")}{up}x")
  expect ui.highlighted_text(player.frame) == "Hat 2: 16 rows, No. 1"
  player.press("x")
  expect ui.highlighted_text(player.frame) == "Hat 1: 16 rows, No. 301,762"

  // The batch was opened by k, and the bag makes hats again.
  player.press(escape)
  expect player.shows("1,013,756 hats in all")
}

test "after x, the selected hat's yarn to pack is still from its own bag" {
  var player = Player.new(forms.two_hats())
  player.press("\r{keep("1")}{keep("2")}{keep("1")}{keep("2")}b{up}{up}x")
  expect ui.highlighted_text(player.frame) == "Hat 2: 8 rows, No. 1"
  expect player.yarn_to_pack() == ["  ██ white  4 of 12 rows", "  ██ red    4 of 12 rows"]
  expect player.shows("Left in the bag: white 8, red 8")
}

test "a hat stays in the batch if the bag can't hold its rows" {
  var player = Player.new(forms.nine_hats())
  player.press("\r{keep("4")}y996\t{right.repeat(4)}\tbx")
  expect player.shows("The bag can't hold that much white.") and player.kept_lines().size == 1
  expect player.shows("Left in the bag: white 996, red 4, sky 8")
  expect player.shows("white 4 of 8") and player.shows("Tastes: 8 rows")
  player.press(escape)
  player.press("995b")
  expect not player.shows("can't hold")
  player.press("x")
  expect player.shows("Left in the bag: white 999, red 8, sky 8")
}

test "a refusal names the first full color on the card, and only under its own hat" {
  var player = Player.new(forms.nine_hats())
  player.press("\r{keep("9")}{keep("3")}y999{down.repeat(4)}999\r\rbx")
  expect player.stripes() == "red 4, white 4" and player.shows("can't hold that much white.")
  player.press(up)
  expect not player.shows("can't hold")
  player.press("{down}{escape}")
  expect player.shows("Choose stripe 2")
}
