// Keeping a hat, which spans the catalog, the batch and the form.
import /test/keyboard { down, escape, left, right, up }
import ./forms
import ./model
import ./player { Player, keep, no_hat_left }
import ./setup { Setup }
import ./tastes { Tastes }
import ./yarn { Bag, Color }

// ## Keeping with k

test "keeping a hat starts the catalog of what's left, and holding k keeps just one" {
  var player = Player.new(forms.short_hat())
  expect player.shows("1,458,192 hats") and not player.shows("in the batch")
  player.press("\rg301,762\r")
  expect player.stripes() == "cream 6, sky 4, cream 6"
  player.press("kkkkk")
  expect player.shows("1,013,756 hats in all") and player.shows("1 hat in the batch")
  player.press("g535,426\r")
  expect player.stripes() == "pink 4, yellow 4, pink 4, teal 4"
  player.press("k")
  expect player.shows("43,368 hats in all") and player.shows("2 hats in the batch")
  player.press("y")
  expect player.shows("██ cream 4 ") and player.shows("2 hats in the batch")
}

test "a hat can be kept however it was reached, and k does nothing elsewhere" {
  var player = Player.new(forms.nine_hats())
  player.press("k\rk\rk")
  expect player.app.batch.is_empty() and player.shows("Choose stripe 2")
  player.press(each("\r", "s", "g9\r", "s{right}"))
  page = player.app.finished_hat() else panic("a hat is shown")
  player.press("k")
  expect player.app.batch.pages == [page] and player.shows("Choose the brim")
}

test "a hat is already in the batch if it has the same stripes, whatever its number" {
  var player = Player.new(forms.nine_hats())
  player.press("\rg4\r")
  expect player.stripes() == "red 4, white 4" and not player.shows("Already")
  player.press("k")
  expect player.shows("7 hats in all")
  player.press("g4\r")
  expect player.stripes() == "red 4, sky 4" and not player.shows("Already")
  player.press(left)
  expect player.shows("Hat No. 3 ") and player.stripes() == "red 4, white 4"
  expect player.shows("Already in the batch.") and player.shows("1 hat in the batch")
  expect player.shows("Keeping it leaves 8 rows, and 1 hat to choose from.")
  player.press("k")
  expect player.shows("1 hat in all")
  player.press("\r")
  expect player.stripes() == "sky 8"
  player.press("k")
  expect player.kept_lines()
    == ["Hat 1: 8 rows, No. 4", "Hat 2: 8 rows, No. 3", "Hat 3: 8 rows, No. 1"]
  expect player.shows("Left in the bag: nothing")
}

test "using every color means those that are still left" {
  tastes = Tastes { hat_rows: 8, thinnest: 2, thickest: 8, wants_every_color: true }
  var player = Player.new(Setup.new(Bag.of([(:white, 12), (:red, 2), (:sky, 6)]), tastes))
  expect player.shows("30 hats")
  player.press("\rg1\r")
  expect player.stripes() == "white 2, red 2, white 2, sky 2"
  expect player.shows("Keeping it leaves 12 rows, and 15 hats to choose from.")
  player.press("k")
  expect player.shows("15 hats in all")
  for number in 1..=15 {
    player.press("g{number}\r")
    expect player.shown_number() == number and not player.stripes().contains("red")
  }
}

test "the catalog's keys work after k, and after x" {
  var player = Player.new(forms.nine_hats())
  player.press("\r{keep("9")}{each("", "{keep("1")}bx{escape}")}{down}\r")
  expect player.stripes() == "white 8"
}

// ## A plan on paper

type Chore = keep(u8) | put_back(u8) | type_rows(Bool, u8) | switch_every_color

// A kept hat, as the knitter would note it on paper.
data Noted { number: Int, rows: List<Color>, bag: Bag, tastes: Tastes }

// Plans a batch by hand, beside the program. Each chore begins and ends in the form's bag.
type Planner { player: Player, bag: Bag, tastes: Tastes, kept: List<Noted> = [] }

fn Planner.keep(edit self, probe: Int) {
  listed = model.hats_in_order(@bag, @tastes)
  if listed.is_empty() { return }

  number = probe % listed.size + 1
  rows = listed[number - 1]
  rest = model.left_after(@bag, rows)
  count = model.every_hat(rest, @tastes).size
  hats = if count == 0 { "no hat" } else { count.with_noun("hat") }
  total = Color.all.sum(color => rest.rows_of(color)).with_noun("row")

  @player.press("\rg{number}\r")
  expect @player.shows("Keeping it leaves {total}, and {hats} to choose from.")
  expect @player.shows("Already in the batch.") == @kept.any(hat => hat.rows == rows)
  @player.press("k")
  expect @player.shows(if count == 0 { no_hat_left } else { "{hats} in all" })
  @player.press(escape)
  @kept.push(Noted { number, rows, bag: @bag, tastes: @tastes })
  @bag = rest
}

fn Planner.put_back(edit self, probe: Int) {
  if @kept.is_empty() { return }

  at = probe % @kept.size
  @player.press("b{up.repeat(@kept.size - 1 - at)}x")
  totals = Color.all.map(color => @bag.rows_of(color) + @kept[at].rows.count(row => row == color))
  if totals.find_where(rows => rows > 999) is some(full) {
    expect @player.shows("The bag can't hold that much {Color.all[full].name}.")
  } else {
    for color in Color.all { @bag.set(color, totals[Int(color)]) }
    _ = @kept.remove(at)
  }

  @player.press(escape)
}

// What the form should say of the hats that have been noted.
fn Planner.warning(self) -> Text? {
  if @kept.is_empty() { return none }

  rows = @kept.sum(hat => hat.rows.size)
  (hats, whose) = if @kept.size == 1 { ("hat", "Its") } else { ("hats", "Their") }
  "{@kept.size} {hats} in the batch. {whose} {rows} rows are already out of the bag."
}

test "any run of keeping, putting back and changing the form agrees with a plan on paper" (
  chores: [Chore; 12],
) {
  set_time_limit(120s)
  (bag, tastes) = (Bag.of([(:white, 21), (:cream, 14)]), Tastes { hat_rows: 8, thinnest: 2 })
  var plan = Planner { player: Player.new(Setup.new(bag, tastes)), bag, tastes }
  for chore in chores {
    match chore {
      :keep(probe) => plan.keep(probe)
      :put_back(probe) => plan.put_back(probe)
      :type_rows(is_white, draw) => {
        rows = if draw % 2 == 0 { Int(draw) % 23 } else { 999 - Int(draw) % 9 }
        plan.player.press("{up}{if is_white { "" } else { down }}\t\t{rows}")
        plan.bag.set(if is_white { :white } else { :cream }, rows)
      }
      :switch_every_color => {
        plan.player.press("\t{down.repeat(4)}{right}\t")
        plan.tastes.wants_every_color = not plan.tastes.wants_every_color
      }
    }

    expect plan.player.batch_line() == plan.warning()
    app = plan.player.app
    expect app.setup().bag == plan.bag and app.setup().tastes == plan.tastes
    expect plan.kept == app.batch.pages.map(page => Noted {
      number: page.first.to_int() else panic("the catalog is small"),
      rows: page.hat.rows(),
      bag: page.hat.bag,
      tastes: page.hat.tastes,
    })
  }
}
