// Checks that turning from hat to hat stays quick in the built program, in the catalog that's
// slowest to count. On the way there, it chooses a stripe and takes a surprise from the example
// bag.
import ./keyboard { down, left, right }
import ./program { Program, slowest_count }

// A held arrow key mustn't search the catalog again each time that it repeats. The limit is in
// searches and not in seconds, so that it suits any machine.
fn check_turning(edit hats: Program, search: Str, arrows: Str) {
  one_search = hats.time_keys(search)
  turning = hats.time_keys(arrows)
  if turning > one_search * 6 { panic("turning took {turning}, and a search {one_search}") }
}

// Nor may it count what each hat would leave. These turns only change a hat's last rows, and that
// count would make them take several searches.
fn check_short_turns(edit hats: Program, arrows: Str) {
  one_search = hats.time_keys("g1\r")
  turning = hats.time_keys(arrows.repeat(100))
  if turning > one_search {
    panic("short turns took {turning}, and a search {one_search}")
  }
}

fn main() {
  var hats = Program.start()
  hats.press("\r\r")
  hats.wait_for("7,974,489,193 hats from here")
  hats.press("s")
  hats.wait_for("Rows 1-2    ██ cream")

  hats.open_slowest_catalog()
  check_turning(edit hats, "s", left.repeat(20) + right.repeat(40))
  hats.press(down.repeat(10))  // With its yarn to pack, the pattern is taller than the screen.
  hats.wait_for("Tastes: 40 rows")
  check_turning(edit hats, "g1\r", right.repeat(14))
  hats.wait_for("Hat No. 15 ")
  hats.press("g{slowest_count}\r")
  hats.wait_for("Hat No. {slowest_count}")
  hats.wait_for("Rows 39-40  ██ gray")
  check_short_turns(edit hats, right + left)
  hats.wait_for("Keeping it leaves 15,944 rows, and {slowest_count} hats to choose from.")
  hats.press("q")
  hats.expect_end(:exited(0))
}
