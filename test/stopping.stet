// Sends SIGTERM to the built program while it's busy with slow keys, which it finishes first.
import tasks
import ./program { Program }

const busy_time = 10s

fn main() {
  var hats = Program.start()
  hats.press("\r")
  hats.open_slowest_catalog()
  one_surprise = hats.time_keys("s")

  count = 1 + busy_time.ms() / max(one_surprise.ms(), 1)
  hats.press("sk".repeat(count))
  _ = tasks.sleep(one_surprise)
  hats.send_signal(:term)
  hats.wait_for("Left in the bag: ")
  hats.expect_end(:killed(15))
}
