import /test/keyboard { backspace, down, escape, left, right }
import ./fakes { EveryByte }
import ./forms
import ./model
import ./onlooker
import ./player { Player, after, in_catalog }
import ./setup { Setup }
import ./tastes { HatRows, Tastes }
import ./yarn { Color }

test "each swatch is the color that's named beside it" {
  (keys, count) = each(("", 16), ("\r", 17), ("\rg1\r", 14))
  swatches = onlooker.swatches(after(keys).frame)
  expect swatches.size == count
  for (color, name) in swatches { expect color == Color.from_name(name) }
}

test "choosing a stripe opens the hats that begin that way" {
  var player = in_catalog(forms.five_hats())
  expect player.shows("5 hats in all") and player.shows("Nos. 1 to 5") and player.shows("cream 8 1")
  player.press("{down}\r")
  expect player.shows("1 hat from here") and player.shows("No. 2") and player.shows("4 rows to go")
  player.press("\r")
  expect player.shows("Hat No. 2") and player.shows("Rows 5-8 ██ cream")
}

test "going back retraces each step, as far as the bag" {
  var player = in_catalog(forms.five_hats())
  player.press("{down}\r\r{backspace}")
  expect player.shows("1 hat from here")
  player.press(escape)
  expect player.shows("5 hats in all")
  player.press("\r")
  expect player.shows("No. 2")
  player.press(backspace + escape)
  expect player.shows("Rows of yarn in the bag") and player.app.setup().bag.rows_of(:white) == 4
}

test "holding any key but Esc, y or k, anywhere in the catalog, never reaches the yarn" {
  set_time_limit(120s)
  var start = in_catalog(forms.five_hats())
  start.press(each("", "\r", "\r\r", "s", "\rs", "g1", "\rsg1"))
  for event in start.session.active_events() {
    if event is :key(:escape | :char('y' | 'k' | 'q'), _) { continue }

    // That's enough presses to go back from the deepest page, and then some.
    var player = copy start
    for _ in 0..6 { player.session.send_event(event) }
    player.press("")
    expect player.app.setup().bag == start.app.setup().bag
    expect player.app.setup().tastes == start.app.setup().tastes
    expect player.app.stage is :browsing(_)
  }
}

test "left and right go from color to color" {
  var player = in_catalog(forms.five_hats())
  player.press("{right}{right}\r")
  expect player.shows("No. 3")
  player.press("{backspace}{down}{left}{left}\r")
  expect player.shows("No. 1")
}

test "the counts on the screen add up" {
  var player = Player.new(Setup.example(), (80, 50))
  player.press("\r")
  var sum = 0
  for line in player.screen.lines() {
    words = line.replace("│", " ").replace(",", "").words().map(word => copy word)
    if words.get(0) == "██" { sum += words[3].to_int() else panic("no count in {line}") }
  }

  expect player.shows("{sum.with_commas()} hats in all")
}

// The hats under a brim of 1 to 8 rows, with six colors that can't run out. These are a(39) down to
// a(32), where a(0) is 1, and each a(n) is 5 times the sum of the 8 before it.
const long_counts: List<(Text, Text)> = [
  ("1,856,567,724,236,369,493,486,225,187,500", "1.8 nonillion"),
  ("309,428,107,561,259,307,460,166,718,750", "309.4 octillion"),
  ("51,571,376,847,199,978,134,658,578,125", "51.5 octillion"),
  ("8,595,233,739,033,794,435,060,640,625", "8.5 octillion"),
  ("1,432,539,667,256,062,500,280,800,000", "1.4 octillion"),
  ("238,756,729,667,807,538,612,000,000", "238.7 septillion"),
  ("39,792,808,021,055,016,672,000,000", "39.7 septillion"),
  ("6,632,137,960,691,984,287,110,000", "6.6 septillion"),
]

test "a long count is cut short to its name, and is exact when it's highlighted" {
  var player = Player.new(forms.six_colors())
  player.press("\r")
  for at, (exact, name) in long_counts {
    expect player.choice_lines()[at] == "white {at + 1} {name}"
    expect player.panel(1).ends_with("Exactly {exact}")
    player.press(down)
  }
}

test "a wide screen has every digit of every choice's count" {
  var player = Player.new(forms.six_colors(), (200, 60))
  player.press("\r")
  expect player.choice_lines() == Color.all[..6].flat_map(color => {
    List.filled_by(8, at => "{color.name} {at + 1} {long_counts[at].0}")
  })

  expect not player.shows("Exactly")
}

test "long totals and numbers keep every digit, on each screen that has them" {
  in_all = "13,367,280,982,360,609,143,335,778,210,000"
  var player = Player.new(forms.six_colors())
  expect player.panel(3).contains("{in_all} hats That's 13.3 nonillion")
  player.press("\r")
  expect player.panel(1).starts_with("{in_all} hats in all Nos. 1 to {in_all} ")

  player.press("{down}\r")
  (first, last) =
    ("1,856,567,724,236,369,493,486,225,187,501", "2,165,995,831,797,628,800,946,391,906,250")
  expect player.panel(1).starts_with("{long_counts[1].0} hats from here Nos. {first} to {last} ")
  expect player.choice_lines()[0] == "cream 1 {long_counts[2].1}"
  expect player.panel(1).ends_with("Exactly {long_counts[2].0}")

  player.press("g")
  expect player.shows("Nos. 1 to {in_all} ")
  player.press("{first}\r")
  expect player.panel(1).starts_with("Hat No. {first} Knit from the brim up: Rows 1-2 ██ white")
}

test "the longest name of a count fits on its line" {
  var player = Player.new(forms.plenty(16, Tastes { hat_rows: 40 }))
  player.press("\r")

  // That's 15 × 16^38, since the second row is any other color, and the rest are any at all.
  expect player.choice_lines()[0] == "white 1 85.6 quattuordecillion"
  expect player.panel(1)
    .ends_with("Exactly 85,634,861,562,357,592,863,497,158,166,969,708,182,964,797,440")
}

test "changing the yarn starts a new catalog" {
  var player = in_catalog(forms.five_hats())
  player.press("\rye\r")
  expect player.app.stage is :entering(_) and player.shows("The bag is empty")
  player.press("8\r")
  expect player.shows("1 hat in all")
}

test "a surprise keeps the chosen stripes, and going back returns to them" {
  var player = in_catalog(forms.five_hats())
  player.press("{down}\r")
  for _ in 0..5 {
    player.press("s")
    expect player.shows("Hat No. 2") and player.shows("Rows 1-4 ██ white")
  }

  player.press(escape)
  expect player.shows("1 hat from here")
}

test "left and right turn from hat to hat, and stop at the ends" {
  var player = in_catalog(forms.five_hats())
  player.press("g2\r{left}{left}")
  expect player.shows("Hat No. 1")
  player.press(right.repeat(6))
  expect player.shows("Hat No. 5") and player.shows("Rows 1-8 ██ cream")
}

type Colors = Int where 2 <= it <= 16
type Columns = Int where 80 <= it <= 200
type Lines = Int where 24 <= it <= 50

// Visits each screen of a catalog of `colors` to the power of `hat_rows` hats.
fn expect_nothing_cut_off(colors: Colors, hat_rows: HatRows, size: (Int, Int), moves: Int) {
  var player = Player.new(forms.plenty(colors, Tastes { hat_rows }), size)
  count = player.app.setup().count.decimal()
  expect not player.shows("…")

  player.press("\r{right.repeat(moves)}")
  player.wait(1)
  expect not player.shows("…")
  expect ui.highlighted_text(player.frame)
    .contains("{Color.all[min(moves, colors - 1)].name.pad_end(6)}  1 ")

  // A caption has all of its hat's number, or else no digits. Up to 33 of them always fit.
  :browsing(browser) = player.app.stage else panic("the catalog is open")
  captions = onlooker.portraits(player.frame)[1..].map(portrait => portrait.caption)
  is_numbered = count.size <= 33 or captions.any(caption => caption.bytes.any(c => c.is_digit()))
  expect captions.size > 0
    and captions == browser.samples().map(sample => {
      if is_numbered { "No. {sample.number.decimal().with_commas()}" } else { "One way to finish" }
    })

  player.press("g{count}")
  expect player.shows(count.with_commas()) and not player.shows("…")
  player.press("\r")
  expect player.panel(1).starts_with("Hat No. {count.with_commas()} ") and not player.shows("…")
}

test "nothing is cut off, on any screen of at least 80 by 24" (
  colors: Colors,
  hat_rows: HatRows,
  size: (Columns, Lines),
  moves: u8,
) {
  set_time_limit(120s)
  expect_nothing_cut_off(colors, hat_rows, (size.0, size.1), Int(moves) % 16)
}

test "nothing is cut off in the tallest hats, however long their numbers are" {
  set_time_limit(120s)
  expect_nothing_cut_off(each(6, 7, 16), 40, each((80, 24), (80, 26)), 15)
}

test "each screen names its keys" {
  (keys, named) = each(
    ("", "↑ ↓ move|← → change|backspace delete|Tab moves|e empty|enter browse|b batch|q quit"),
    (
      "\r",
      "↑ ↓ move|← → color|backspace back|enter choose|s surprise|g go|escape back|y yarn|b batch|q quit",
    ),
    (
      "\rs",
      "↑ ↓ scroll|← → turn|backspace back|k keep|s surprise|g go|escape back|y yarn|b batch|q quit and print",
    ),
    ("\rg", "← → move|backspace delete|enter go|escape cancel"),
    ("\rskb", "↑ ↓ move|← → scroll|x put back|escape back|q quit & print"),
  )
  player = after(keys)
  for help in named.split('|') { expect player.shows(help) }
  expect not player.shows("…")
}

test "a screen of any size can be drawn" (columns: u8, rows: u8) {
  set_time_limit(120s)
  var player = in_catalog(forms.five_hats())
  player.session.resize((Int(columns), Int(rows)))
  for keys in ["", "g", escape, "b", escape, "s", "k", right, "x", escape, "s", "y"] {
    player.press(keys)
    player.wait(2)
  }

  expect player.app.stage is :entering(_)
}

test "no keys or clicks show a hat that the bag can't make" (choices: List<u8>) {
  set_time_limit(120s)
  var player = in_catalog(forms.five_hats())
  for choice in choices {
    events = player.session.active_events()
    player.session.send_event(events[choice % events.size])
    player.wait(1)
    page = player.app.finished_hat() else continue
    (form, rows) = (player.app.setup(), page.hat.rows())
    expect rows.size == form.tastes.hat_rows and model.is_tasteful(rows, form.bag, form.tastes)
    expect rows.all(color => rows.count(row => row == color) <= form.bag.rows_of(color))
  }
}

test "a surprise is any hat from here, whichever stripe is highlighted" with Random = EveryByte {} {
  var player = in_catalog(forms.twenty_eight_hats())
  (keys, first, count) = each(("", 1, 28), ("{right}\r", 8, 6))
  player.press(keys + each("", down))

  var picks = Map<Int, Int>()
  for _ in 0..2 * count {
    player.press("s")
    picks.increment(player.shown_number() else panic("no hat is shown"))
  }

  expect picks == Map.of(List.filled_by(count, at => first + at), number => (number, 2))
}

test "the stripe that finishes a hat doesn't narrow a surprise" with Random = EveryByte {} {
  var player = in_catalog(forms.five_hats())
  player.press("{down.repeat(4)}\r")
  expect player.shown_number() == 5 and player.stripes() == "cream 8"

  var seen = Set<Int>()
  for _ in 0..10 {
    player.press("s")
    seen.add(player.shown_number() else panic("no hat is shown"))
  }

  expect seen == Set.of([1, 2, 3, 4, 5])
}

test "a surprise keeps the chosen stripes after a look at another hat" {
  var player = in_catalog(forms.five_hats())
  player.press("{down}\rg4\r{right}s")
  expect player.shown_number() == 2
}
