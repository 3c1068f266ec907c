// What holds on every screen. Each screen's own tests are beside it.
import /test/keyboard { escape, right }
import ./forms
import ./model
import ./onlooker
import ./player { Player, after, in_catalog }
import ./tastes { HatRows, Tastes }
import ./yarn { Color }

test "each screen names its keys" {
  (keys, named) = each(
    ("", "↑ ↓ move|← → change|backspace delete|Tab moves|e empty|enter browse|b batch|q quit"),
    (
      "\r",
      "↑ ↓ move|← → color|backspace back|enter choose|s surprise|g go|escape back|y yarn|b batch|q quit",
    ),
    (
      "\rs",
      "↑ ↓ scroll|← → turn|backspace back|k keep|s surprise|g go|escape back|y yarn|b batch|q quit and print",
    ),
    ("\rg", "← → move|backspace delete|enter go|escape cancel"),
    ("\rskb", "↑ ↓ move|← → scroll|x put back|escape back|q quit & print"),
  )
  player = after(keys)
  for help in named.split('|') { expect player.shows(help) }
  expect not player.shows("…")
}

test "each swatch is the color that's named beside it" {
  (keys, count) = each(("", 16), ("\r", 17), ("\rg1\r", 14))
  swatches = onlooker.swatches(after(keys).frame)
  expect swatches.size == count
  for (color, name) in swatches { expect color == Color.from_name(name) }
}

test "no keys or clicks show a hat that the bag can't make" (choices: List<u8>) {
  set_time_limit(120s)
  var player = in_catalog(forms.five_hats())
  for choice in choices {
    events = player.session.active_events()
    player.session.send_event(events[choice % events.size])
    player.wait(1)
    page = player.app.finished_hat() else continue
    (form, rows) = (player.app.setup(), page.hat.rows())
    expect rows.size == form.tastes.hat_rows and model.is_tasteful(rows, form.bag, form.tastes)
    expect rows.all(color => rows.count(row => row == color) <= form.bag.rows_of(color))
  }
}

// ## Screens of other sizes

type Colors = Int where 2 <= it <= 16
type Columns = Int where 80 <= it <= 200
type Lines = Int where 24 <= it <= 50

// Visits each screen of a catalog of `colors` to the power of `hat_rows` hats.
fn expect_nothing_cut_off(colors: Colors, hat_rows: HatRows, size: (Int, Int), moves: Int) {
  var player = Player.new(forms.plenty(colors, Tastes { hat_rows }), size)
  count = player.app.setup().count.decimal()
  expect not player.shows("…")

  player.press("\r{right.repeat(moves)}")
  player.wait(1)
  expect not player.shows("…")
  expect ui.highlighted_text(player.frame)
    .contains("{Color.all[min(moves, colors - 1)].name.pad_end(6)}  1 ")

  // A caption has all of its hat's number, or else no digits. Up to 33 of them always fit.
  :browsing(browser) = player.app.stage else panic("the catalog is open")
  captions = onlooker.portraits(player.frame)[1..].map(portrait => portrait.caption)
  is_numbered = count.size <= 33 or captions.any(caption => caption.bytes.any(c => c.is_digit()))
  expect captions.size > 0
    and captions == browser.samples().map(sample => {
      if is_numbered { "No. {sample.number.decimal().with_commas()}" } else { "One way to finish" }
    })

  player.press("g{count}")
  expect player.shows(count.with_commas()) and not player.shows("…")
  player.press("\r")
  expect player.panel(1).starts_with("Hat No. {count.with_commas()} ") and not player.shows("…")
}

test "nothing is cut off, on any screen of at least 80 by 24" (
  colors: Colors,
  hat_rows: HatRows,
  size: (Columns, Lines),
  moves: u8,
) {
  set_time_limit(120s)
  expect_nothing_cut_off(colors, hat_rows, (size.0, size.1), Int(moves) % 16)
}

test "nothing is cut off in the tallest hats, however long their numbers are" {
  set_time_limit(120s)
  expect_nothing_cut_off(each(6, 7, 16), 40, each((80, 24), (80, 26)), 15)
}

test "a screen of any size can be drawn" (columns: u8, rows: u8) {
  set_time_limit(120s)
  var player = in_catalog(forms.five_hats())
  player.session.resize((Int(columns), Int(rows)))
  for keys in ["", "g", escape, "b", escape, "s", "k", right, "x", escape, "s", "y"] {
    player.press(keys)
    player.wait(2)
  }

  expect player.app.stage is :entering(_)
}
