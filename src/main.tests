// These tests run the real main on a fake terminal. Time is simulated, so waiting takes no time.
import sockets { FakeSignals }
import system { FakeEnv, FakeLog, FakeStdin, FakeStdout }
import unix { FakeTerminal }
import ./fakes { EveryByte }

with Env = FakeEnv.new(),
  Log = FakeLog.new(),
  Signals = FakeSignals.new(),
  Stdin = FakeStdin { input: [], stays_open: true },
  Stdout, Console = FakeStdout.new(),
  Terminal = FakeTerminal.new()

test "q quits, and the terminal is put back" {
  // If the q were lost, the program would rightly keep running.
  run_as_written()
  Stdin.after(2s, "q")
  expect main() == 0 and Terminal.mode is :normal
  expect Stdout.out.contains("Every Possible Striped Hat")
}

// What's left on the terminal once the program has given it back.
fn printed() -> Text {
  var screen = tui.Pane.new(100, 50, 0)
  _ = screen.push(Stdout.out.replace("\n", "\r\n"))
  screen.frame(0).text().trim()
}

test "a surprise's rows stay on the terminal after quitting" {
  run_as_written()
  Stdin.after(1s, "\r\rsq")
  expect main() == 0
  expect printed().starts_with("Hat No. ") and printed().contains("Rows 1-2    ██ cream  2 rows")
}

test "what's printed has the yarn and tastes that were last on the form" {
  run_as_written()
  (down, left) = ("\x1b[B", "\x1b[D")

  // Take a surprise from the example bag, and then go back and change both the yarn and the tastes.
  Stdin.after(1s, "\rsye4{down}7\t{left.repeat(20)}{down.repeat(3)}{left}\rg2\rq")
  expect main() == 0
  expect printed() == """
    Hat No. 2

    Knit from the brim up:
      Rows 1-2    ██ white  2 rows
      Rows 3-6    ██ cream  4 rows
      Rows 7-8    ██ white  2 rows

    Rows used: white 4 of 4, cream 4 of 7
    Tastes: 8 rows, in stripes of 2 to 8, even stripes only
    """
}

test "a hat that was put away isn't printed" {
  run_as_written()
  Stdin.after(1s, "\rs\x7fq")
  expect main() == 0 and printed() == ""
}

test "thirty presses of s at once are one surprise" with Random = EveryByte {} {
  run_as_written()
  Stdin.after(1s, "\r\r{"s".repeat(30)}q")
  expect main() == 0 and printed().count("Hat No. ") == 1
  expect printed().contains("Rows 1-2    ██ cream  2 rows")

  // This is the first draw, 0x1_0101_0101, from the 7,974,489,193 hats that begin that way.
  expect printed().starts_with("Hat No. 4,311,810,306\n")
}

test "a key after a pile of presses acts on the hat that they picked" {
  run_as_written()
  Stdin.after(1s, "\r\rss\x7fq")
  expect main() == 0 and printed() == ""
}

test "Esc and the next key aren't lost when they pile up behind a surprise" {
  run_as_written()
  Stdin.after(1s, "\rss\x1bq")
  Stdin.after(2s, "\x03")
  expect main() == 0 and printed() == ""
}

test "each of the catalog's keys works straight after Esc" {
  run_as_written()

  // Esc puts the surprise away, which leaves the page of hats that begin with 2 rows of cream.
  (keys, code, expected) = each(
    ("g7\rq", 0, "Hat No. 7\n"),
    ("\rsq", 0, "Rows 3-4    ██ yellow"),
    ("\x1b[B\rsq", 0, "Rows 3-5    ██ yellow"),
    ("\x7f\x1b[B\rsq", 0, "Rows 1-3    ██ cream"),
    ("\x1b\x1b[B\rsq", 0, "Rows 1-3    ██ cream"),
    ("y7\rsq", 0, " of 7, cream"),
    ("\x03q", 130, ""),
  )
  Stdin.after(1s, "\r\rss\x1b{keys}")
  Stdin.after(2s, "\x03")
  expect main() == code and printed().contains(expected)
}

test "a key that's pressed with Alt never changes the yarn" {
  run_as_written()
  place = each("", "\r", "\r\r", "\rg")
  key = each("\x7f", "e", "0", "9", "\x1b[C", "\x1b[D")
  Stdin.after(1s, "\x1b[B{place}")
  Stdin.after(2s, "\x1b{key}".repeat(4))
  Stdin.after(3s, "\x1b")
  Stdin.after(4s, "y\rsq")
  expect main() == 0 and printed().contains(" of 16, yellow ")
}

test "Ctrl-C isn't a success" {
  run_as_written()
  Stdin.after(1s, "\x03")
  expect main() == 130
}

test "the terminal is put back after SIGTERM" {
  run_as_written()  // If the signal were lost, the program would rightly keep running.
  Signals.after(1s, :term)
  _ = main()
  expect Terminal.mode is :normal and Signals.exit_signal == :term
}

test "it says so if there's no terminal" {
  Terminal.attached = false
  expect main() == 1 and Log.lines.any(line => line.contains("can't use the terminal"))
}
