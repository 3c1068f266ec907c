// A Session runs the view with no terminal.
import ./counting
import ./tastes { Tastes }
import ./yarn { Bag }

const down = "\x1b[B"
const right = "\x1b[C"
const left = "\x1b[D"
const backspace = "\x7f"

type Player { app: App, session: ui.Session, screen: Text = "" }

fn Player.new(size: (Int, Int) = (80, 24)) -> Player {
  var player = Player { app: App.new(), session: ui.Session.new(size) }
  player.press("")
  player
}

fn Player.press(edit self, keys: Str) {
  @session.send_keys(keys)
  @screen =
    @session.render((edit provider) => with ui.View = edit provider { show(edit @app) }).text()
}

fn after(keys: Str) -> Player {
  var player = Player.new()
  player.press(keys)
  player
}

test "yarn is typed in, and the count follows" {
  player = after("e14{down}14")
  expect player.app.setup.bag == Bag.of([(:white, 14), (:cream, 14)])
  count = counting.count_hats(player.app.setup.bag, player.app.setup.tastes)
  expect player.screen.contains("{count.decimal().with_commas()} hats")
}

test "the first digit replaces a ball's rows, and they stay in range" {
  expect after("{down}7").app.setup.bag.rows_of(:cream) == 7
  expect after("{down}{backspace}2").app.setup.bag.rows_of(:cream) == 12
  expect after("9999{right}").app.setup.bag.rows_of(:white) == 999
  expect after("{left}{right}").app.setup.bag.rows_of(:white) == 1
}

test "each taste can be changed" {
  expect after("\t{left}{down}{right}{down}{left}{down}{right}{down}{left}").app.setup.tastes
    == Tastes {
      hat_rows: 27,
      thinnest: 3,
      thickest: 7,
      wants_even_stripes: true,
      wants_every_color: true,
    }
}

test "the thinnest and thickest stripes never cross" {
  expect after("\t{down}{right.repeat(8)}").app.setup.tastes.thickest == 10
  expect after("\t{down}{down}{left.repeat(9)}").app.setup.tastes.thinnest == 1
}

test "it says why there are no hats" {
  expect after("e").screen.contains("The bag is empty")
  expect after("e27").screen.contains("covers 27 of the hat's 28")
  expect after("e28").screen.contains("There's enough yarn")
}
