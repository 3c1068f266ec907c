// Going to a hat by its number. numerals.stet has the tests of which texts are numbers.
import /test/keyboard { backspace, ctrl_u, down, escape, paste, up }
import ./forms
import ./pattern
import ./player { Player, after, in_catalog }
import ./tastes { HatRows, Tastes }

// ## Finding a hat

test "a number finds its hat, wherever the knitter is" {
  var player = in_catalog(forms.five_hats())
  player.press("\rg4\r")
  expect player.shows("Hat No. 4") and player.shows("Rows 1-5 ██ cream 5 rows")
  player.press(backspace)
  expect player.shows("5 rows to go")
}

test "a friend's number finds her hat, with or without its commas and its words" {
  typed = each(
    "50,963,211,378",
    "50963211378",
    "No. 50,963,211,378",
    "no.50963211378",
    " Hat No. 50,963,211,378 ",
  )
  player = after("\rg{typed}\r")
  expect player.shows("Hat No. 50,963,211,378 ") and player.app.go_to is none
  expect player.stripes()
    == "teal 2, pink 3, cream 4, yellow 3, cream 2, sky 3, teal 2, yellow 2, pink 2, cream 2, teal 3"
}

test "leading zeros make no difference, however many there are" {
  var player = in_catalog(forms.five_hats())
  player.press("g{paste(each("0", "0,00", "0".repeat(5010)) + "4")}\r")
  expect player.shown_number() == 4
}

test "a hat keeps its number when the same yarn is entered another way" {
  first = after("e14{down}20\rg1,000\r")
  second = after("e{down}{down}5{up}20{down}0{up}{up}14\rg1000\r")
  expect first.shows("Hat No. 1,000") and first.screen == second.screen
}

fn expect_title_to_find_its_hat(colors: Int, hat_rows: HatRows) {
  var player = Player.new(forms.plenty(colors, Tastes { hat_rows }))
  player.press("\rs")
  page = player.app.finished_hat() else panic("there's a surprise")
  player.press("{backspace}g{pattern.lines(page.value)[0].runs()[0].text}\r")
  expect player.app.finished_hat()?.hat.rows() == page.hat.rows()
}

type FewColors = Int where 2 <= it <= 4

test "a hat's printed title, typed back, finds that hat" (colors: FewColors, hat_rows: HatRows) {
  set_time_limit(120s)
  expect_title_to_find_its_hat(colors, hat_rows)
}

test "a title from the largest catalog, which is wider than the dialog, finds its hat" {
  set_time_limit(120s)
  expect_title_to_find_its_hat(16, 40)
}

// ## Refusing a text

const not_a_number = "That isn't a hat number. Check its digits and commas."
const no_such_hat = "No hat has that number."

test "a damaged number is refused, and opens no hat" {
  typed =
    each("50,963,21,378", "1,2,3,4", "1234,567", ",234", "1,234,", "1 234", "+5", "-1", "No.", "")
  player = after("\rg{typed}\r")
  expect player.app.finished_hat() is none and player.app.go_to?.typed == typed
  expect player.shows(not_a_number) and not player.shows(no_such_hat)
}

test "a well-written number outside the catalog has no hat" {
  player = after("\rg{each("0", "56,879,124,884", "No. 56879124884")}\r")
  expect player.shows(no_such_hat) and not player.shows(not_a_number)
}

test "a number that names no hat is refused" {
  var player = in_catalog(forms.five_hats())
  (typed, message) = each(
    ("", not_a_number),
    ("0", no_such_hat),
    ("6", no_such_hat),
    ("-1", not_a_number),
    ("q", not_a_number),
    ("2.0", not_a_number),
    ("9".repeat(80), no_such_hat),
  )
  player.press("g{typed}\r")
  expect player.shows(message) and player.app.finished_hat() is none
  player.press(escape)
  expect player.app.go_to is none and player.shows("5 hats in all")
}

test "a pasted number of thousands of digits is refused" {
  var player = in_catalog(forms.five_hats())
  player.press("g{paste("9".repeat(5010))}\r")
  expect player.shows("No hat has that number")
}

test "a damaged number can be mended" {
  var player = after("\rg1,2345\r")
  expect player.shows(not_a_number)
  player.press(backspace)
  expect not player.shows(not_a_number) and not player.shows(no_such_hat)
  player.press("\r")
  expect player.shows("Hat No. 1,234 ")
  expect player.stripes()
    == "cream 2, yellow 2, cream 2, yellow 2, cream 2, yellow 2, cream 2, pink 2, cream 2, teal 2, "
      + "sky 2, pink 2, teal 4"
}

test "a refusal goes away when the number is corrected" {
  var player = in_catalog(forms.five_hats())
  player.press("g40\r{backspace}")
  expect not player.shows("No hat has that number")
}

table Edit | keys: Str {
  zero     | "0"
  three    | "3"
  seven    | "7"
  comma    | ","
  group    | ",003"
  erase    | backspace
  clear    | ctrl_u
  paste    | paste("2")
  enter    | "\r"
}

test "the dialog says why it refused a text, and only under that text" (edits: List<Edit>) {
  var player = in_catalog(forms.five_hats()), refused: Text? = none
  player.press("g2\rg")
  for step in edits {
    typed = copy (player.app.go_to else panic("the dialog is open")).typed
    player.press(step.keys)
    if step is :enter {
      if numerals.parse(typed)?.to_int() is some(number) and 1 <= number <= 5 {
        expect player.app.go_to is none and player.shown_number() == number
        return
      }

      refused = typed
      expect player.app.go_to?.typed == typed
    }

    is_refused = player.app.go_to?.typed == refused
    is_number = numerals.parse(refused else "") is not none
    expect player.shows(no_such_hat) == (is_refused and is_number)
    expect player.shows(not_a_number) == (is_refused and not is_number)
    expect player.shown_number() == 2
  }
}

// ## Other keys

test "in the dialog, the batch's keys are text" {
  player = after("\rsgkbx")
  expect player.app.go_to?.typed == "kbx" and player.app.batch.is_empty()
}
