// Holds s down in the built program, where keys really do pile up behind a slow surprise.
import ./keyboard { ctrl_c }
import ./program { Program }

// The wait should be two surprises: the one that's under way, and one for the presses behind it.
// The limit is twice that, for a busy machine, and isn't in seconds, so that it suits a slow one.
fn check_wait(wait: Duration, one_surprise: Duration) {
  if wait > one_surprise * 4 {
    panic("it took {wait} to be ready, and a surprise {one_surprise}")
  }
}

fn main() {
  var hats = Program.start()
  hats.press("\rs")
  hats.wait_for("Hat No. ")
  seen = hats.hold("s", 2)
  if seen < 5 { panic("only {seen} hats went by") }

  hats.open_slowest_catalog()
  one_surprise = hats.time_keys("s")
  _ = hats.hold("s", 1)
  check_wait(hats.time_keys(""), one_surprise)

  // Holding it for longer makes the wait no longer, and Ctrl-C is as prompt as any other key.
  _ = hats.hold("s", 5)
  let_go = Clock.monotonic()
  hats.press(ctrl_c)
  hats.expect_end(:exited(130))
  check_wait(Clock.monotonic() - let_go, one_surprise)
}
