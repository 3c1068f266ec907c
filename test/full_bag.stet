// Knits up the fullest bag in the smallest hats, in the built program, and prints them all.
import ./keyboard { down, escape, left }
import ./program { Program }

// That's 16 colors of 999 rows, in hats of 8.
const hat_count = 1998

fn main() {
  var hats = Program.start()
  hats.press("\t{left.repeat(20)}{down}{left}\t{"999{down}".repeat(16)}\r")
  for kept in 1..hat_count {
    hats.press("sk")
    hats.wait_for("{kept.with_noun("hat")} in the batch")
  }

  hats.press("sk")
  hats.wait_for("Left in the bag: nothing")
  hats.wait_for("Hat 1998: 8 rows")
  hats.press(escape)
  hats.wait_for("1,998 hats in the batch. Their 15,984 rows are already out of the bag.")
  hats.press("q")
  hats.wait_for("Hat 1998 of 1998")
  hats.expect_end(:exited(0))
}
