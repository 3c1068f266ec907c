// These tests run the real main on a fake terminal. Time is simulated, so waiting takes no time.
import sockets { FakeSignals }
import system { FakeEnv, FakeLog, FakeStdin, FakeStdout }
import unix { FakeTerminal, SignalKind }
import /test/keyboard { backspace, ctrl_c, ctrl_h, down, escape, left, right }
import ./errands { Errand }
import ./fakes { EveryByte }
import ./forms
import ./setup { Setup }
import ./tastes { Tastes }
import ./yarn { Bag, Color }

with Env = FakeEnv.new(),
  Log = FakeLog.new(),
  Signals = FakeSignals.new(),
  Stdin = FakeStdin { input: [], stays_open: true },
  Stdout, Console = FakeStdout.new(),
  Terminal = FakeTerminal.new()

// The keys that turn the example form into this one. They end on the last taste, with the bag's
// last color selected.
fn enter(form: Setup) -> Text {
  var keys = "e", at = 0
  for color in form.bag.colors() {
    keys.add("{down.repeat(Int(color) - at)}{form.bag.rows_of(color)}")
    at = Int(color)
  }

  (from, to) = (Setup.example().tastes, form.tastes)
  changes = [
    to.hat_rows - from.hat_rows,
    to.thinnest - from.thinnest,
    to.thickest - max(from.thickest, to.thinnest),
    if to.wants_even_stripes { 1 } else { 0 },
    if to.wants_every_color { 1 } else { 0 },
  ]
  arrows = changes.map(change => (if change < 0 { left } else { right }).repeat(change.abs()))
  "{keys}\t{arrows.join(down)}"
}

fn keep_first_and_go_to_second() -> Text { "{enter(forms.two_hats())}\rg1\rkg2\r" }

// What's left on the terminal once the program has given it back.
fn printed() -> Text {
  var screen = tui.Pane.new(100, 80, 0)
  _ = screen.push(Stdout.out.replace("\n", "\r\n"))
  screen.frame(0).text().trim()
}

// The rows of a color that the bag held, by the printed pattern, whether or not its hat uses any.
fn printed_rows_of(name: Str) -> Int? {
  paper = printed()
  words = (try paper.cut_text("Yarn to pack:").1).replace(",", "").words().map(word => copy word)
  at = try words.find(name)
  words[if words[at - 1] == "██" { at + 3 } else { at + 1 }].to_int()
}

type Leaving = key(Str) | signal(SignalKind)

// Runs the program afresh, and returns what it prints.
fn printed_after(keys: Str, leaving: Leaving) -> Text {
  with Random = EveryByte {},
      Signals = FakeSignals.new(),
      Stdin = FakeStdin { input: [], stays_open: true },
      Stdout, Console = FakeStdout.new() {
    Stdin.after(1s, keys)
    match leaving {
      :key(key) => Stdin.after(2s, key)
      :signal(signal) => Signals.after(2s, signal)
    }

    _ = main()
    printed()
  }
}

const first_hat_kept = """
  Hat 1 of 1
  Hat No. 1

  Knit from the brim up:
    Rows 1-4    ██ white  4 rows
    Rows 5-8    ██ red    4 rows

  Yarn to pack:
    ██ white  4 of 20 rows
    ██ red    4 of 20 rows

  Tastes: 8 rows, in stripes of 4 to 4

  Left in the bag: white 16, red 16
  """

const second_hat_not_kept = """
  Not in the batch:
  Hat No. 2

  Knit from the brim up:
    Rows 1-4    ██ red    4 rows
    Rows 5-8    ██ white  4 rows

  Yarn to pack:
    ██ red    4 of 16 rows
    ██ white  4 of 16 rows

  Tastes: 8 rows, in stripes of 4 to 4
  """

// ## Starting and stopping

test "it says so if there's no terminal" {
  Terminal.attached = false
  expect main() == 1 and Log.lines.any(line => line.contains("can't use the terminal"))
}

test "q quits, and the terminal is put back" {
  // If the q were lost, the program would rightly keep running.
  run_as_written()
  Stdin.after(2s, "q")
  expect main() == 0 and Terminal.mode is :normal
  expect Stdout.out.contains("Every Possible Striped Hat")
}

test "Ctrl-C isn't a success" {
  run_as_written()
  Stdin.after(1s, ctrl_c)
  expect main() == 130 and printed() == ""
}

test "the terminal is put back after SIGTERM" {
  run_as_written()  // If the signal were lost, the program would rightly keep running.
  Signals.after(1s, :term)
  _ = main()
  expect Terminal.mode is :normal and Signals.exit_signal == :term
}

test "a hangup or SIGQUIT prints nothing, and ends the program by that signal" {
  run_as_written()
  signal = each(SignalKind.hup, SignalKind.quit)
  Stdin.after(1s, "\rsk")
  Signals.after(2s, signal)
  _ = main()
  expect Signals.exit_signal == signal and printed() == ""
}

// ## Printing the catalog's hat

test "a surprise's rows stay on the terminal after quitting" {
  run_as_written()
  Stdin.after(1s, "\r\rsq")
  expect main() == 0
  expect printed().starts_with("Hat No. ") and printed().contains("Rows 1-2    ██ cream  2 rows")
}

test "what's printed has the yarn and tastes that were last on the form" {
  run_as_written()

  // Take a surprise from the example bag, and then go back and change both the yarn and the tastes.
  Stdin.after(1s, "\rsye4{down}7\t{left.repeat(20)}{down.repeat(3)}{left}\rg2\rq")
  expect main() == 0
  expect printed() == """
    Hat No. 2

    Knit from the brim up:
      Rows 1-2    ██ white  2 rows
      Rows 3-6    ██ cream  4 rows
      Rows 7-8    ██ white  2 rows

    Yarn to pack:
      ██ white  4 of 4 rows, used up
      ██ cream  4 of 7 rows

    Tastes: 8 rows, in stripes of 2 to 8, even stripes only
    """
}

test "a hat that was put away isn't printed" {
  run_as_written()
  Stdin.after(1s, "\rs{backspace}q")
  expect main() == 0 and printed() == ""
}

test "the yarn to pack is printed in the order that it's picked up" {
  run_as_written()
  Stdin.after(1s, "\rg50,963,211,378\rq")
  expect main() == 0 and not printed().contains("Rows used")
  expect printed().cut_text("██ teal   3 rows\n\n").1 == """
    Yarn to pack:
      ██ teal   7 of 8 rows
      ██ pink   5 of 10 rows
      ██ cream  8 of 16 rows
      ██ yellow 5 of 6 rows
      ██ sky    3 of 12 rows

    Tastes: 28 rows, in stripes of 2 to 8
    """
}

test "a hat of all 16 colors has a line of yarn to pack for each" {
  set_time_limit(120s)
  run_as_written()
  tastes = "{right.repeat(12)}{down}{left}{down}{left.repeat(5)}{down}{down}{right}"
  Stdin.after(1s, "{"3{down}".repeat(16)}\t{tastes}\rg1\rq")
  expect main() == 0
  list = Color.all.map(color => {
    share = if color is :green | :brown | :gray | :black {
      "1 of 3 rows"
    } else {
      "3 of 3 rows, used up"
    }

    "  ██ {color.name.pad_end(6)} {share}\n"
  })

  expect printed().ends_with(
    "\n\nYarn to pack:\n{list.join("")}\nTastes: 40 rows, in stripes of 1 to 3, using every color"
  )
}

// ## Printing the batch

test "README.md's first hat is printed as it's shown there" {
  run_as_written()
  Stdin.after(1s, "e12{down.repeat(4)}6\t{left.repeat(20)}\r{down}\r\r\rkq")
  expect main() == 0
  expect printed() == """
    Hat 1 of 1
    Hat No. 6

    Knit from the brim up:
      Rows 1-3    ██ white  3 rows
      Rows 4-5    ██ red    2 rows
      Rows 6-8    ██ white  3 rows

    Yarn to pack:
      ██ white  6 of 12 rows
      ██ red    2 of 6 rows

    Tastes: 8 rows, in stripes of 2 to 8

    Left in the bag: white 6, red 4
    """
}

test "the batch is printed, then what's left, and then the hat on the screen" {
  run_as_written()
  Stdin.after(1s, "{enter(forms.nine_hats())}\rg4\rkg7\rq")
  expect main() == 0
  expect printed() == """
    Hat 1 of 1
    Hat No. 4

    Knit from the brim up:
      Rows 1-4    ██ red    4 rows
      Rows 5-8    ██ white  4 rows

    Yarn to pack:
      ██ red    4 of 8 rows
      ██ white  4 of 8 rows

    Tastes: 8 rows, in stripes of 4 to 8
    Also in the bag: sky 8

    Left in the bag: white 4, red 4, sky 8

    Not in the batch:
    Hat No. 7

    Knit from the brim up:
      Rows 1-8    ██ sky    8 rows

    Yarn to pack:
      ██ sky    8 of 8 rows, used up

    Tastes: 8 rows, in stripes of 4 to 8
    Also in the bag: white 4, red 4
    """
}

test "a hat that's already in the batch is printed again, with the bag that's left" {
  run_as_written()
  Stdin.after(1s, "{enter(forms.two_hats())}\rg1\rkg1\r")
  Stdin.after(2s, "q")
  expect main() == 0 and Stdout.out.contains("Already in the batch.")
  expect printed() == """
    {first_hat_kept}

    Not in the batch:
    Hat No. 1

    Knit from the brim up:
      Rows 1-4    ██ white  4 rows
      Rows 5-8    ██ red    4 rows

    Yarn to pack:
      ██ white  4 of 16 rows
      ██ red    4 of 16 rows

    Tastes: 8 rows, in stripes of 4 to 4
    """
}

test "kept hats are printed in order, each with the bag that it came from" {
  run_as_written()
  Stdin.after(1s, "\t{left.repeat(12)}\rg301,762\rkkkkkg535,426\rkg1\rkq")
  expect main() == 0
  expect printed().starts_with("Hat 1 of 3\nHat No. 301,762\n")
  expect printed()
    .contains("to 8\nAlso in the bag: yellow 6, pink 10, teal 8\n\nHat 2 of 3\nHat No. 535,426\n")
  expect printed().contains(
    "Yarn to pack:\n  ██ pink   8 of 10 rows\n  ██ yellow 4 of 6 rows\n  ██ teal   4 of 8 rows\n\n"
      + "Tastes: 16 rows, in stripes of 2 to 8\nAlso in the bag: cream 4, sky 8\n\n"
      + "Hat 3 of 3\nHat No. 1\n"
  )
  expect printed().ends_with("to 8\n\nLeft in the bag: sky 4")
}

test "each kept hat's yarn to pack is from the bag as it was then" {
  run_as_written()
  bag = Bag.of([(:white, 12), (:red, 1), (:sky, 6)])
  Stdin.after(1s, "{enter(Setup.new(bag, Tastes { hat_rows: 8, thickest: 8 }))}\rg1,217\rkg38\rkq")
  expect main() == 0
  expect printed() == """
    Hat 1 of 2
    Hat No. 1,217

    Knit from the brim up:
      Rows 1-3    ██ sky    3 rows
      Row 4       ██ red    1 row
      Rows 5-8    ██ white  4 rows

    Yarn to pack:
      ██ sky    3 of 6 rows
      ██ red    1 of 1 row, used up
      ██ white  4 of 12 rows

    Tastes: 8 rows, in stripes of 1 to 8

    Hat 2 of 2
    Hat No. 38

    Knit from the brim up:
      Rows 1-2    ██ white  2 rows
      Rows 3-5    ██ sky    3 rows
      Rows 6-8    ██ white  3 rows

    Yarn to pack:
      ██ white  5 of 8 rows
      ██ sky    3 of 3 rows, used up

    Tastes: 8 rows, in stripes of 1 to 8

    Left in the bag: white 3
    """
}

test "emptying the bag leaves the batch alone" {
  run_as_written()
  tastes = Tastes { hat_rows: 8, thinnest: 2, thickest: 8, wants_every_color: true }
  form = Setup.new(Bag.of([(:white, 12), (:red, 2), (:sky, 6)]), tastes)
  Stdin.after(1s, "{enter(form)}\rg1\rky\teq")
  expect main() == 0
  expect printed().ends_with(
    "  ██ white  4 of 12 rows\n  ██ red    2 of 2 rows, used up\n  ██ sky    2 of 6 rows\n\n"
      + "Tastes: 8 rows, in stripes of 2 to 8, using every color\n\nLeft in the bag: nothing"
  )
}

test "49 hats are all printed" {
  set_time_limit(120s)
  run_as_written()
  form = Setup.new(Bag.of([(:white, 999), (:red, 999)]), Tastes { hat_rows: 40, thickest: 1 })
  Stdin.after(1s, "{enter(form)}\r{"sk".repeat(49)}q")
  expect main() == 0
  for place in 1..=49 { expect Stdout.out.contains("Hat {place} of 49\n") }
  for name in ["white", "red  "] { expect printed().contains("  ██ {name}  20 of 39 rows\n") }
  expect printed().ends_with(
    " 20 of 39 rows\n\nTastes: 40 rows, in stripes of 1 to 1\n\nLeft in the bag: white 19, red 19"
  )
}

// ## Quitting from the batch

test "a hat that the batch covers is printed after the kept ones" {
  run_as_written()
  (key, code) = each(("q", 0), (ctrl_c, 130))
  Stdin.after(1s, "{keep_first_and_go_to_second()}b{key}")
  expect main() == code and printed() == "{first_hat_kept}\n\n{second_hat_not_kept}"
}

test "a hat that an empty batch covers is printed alone" {
  run_as_written()
  keys = "\rg50,963,211,378\r"
  paper = printed_after("{keys}b", :key("q"))
  expect paper.starts_with("Hat No. 50,963,211,378\n") and paper == printed_after(keys, :key("q"))
}

test "once a hat has been put back, the batch covers none" {
  run_as_written()
  Stdin.after(1s, "{enter(forms.two_hats())}\rg1\rkg1\rkg2\rbxq")
  expect main() == 0 and printed() == first_hat_kept
}

test "a hat that can't be put back doesn't cost the one that the batch covers" {
  run_as_written()
  Stdin.after(1s, "{enter(forms.two_hats())}\rg1\rky\t999\rg2\rbxq")
  expect main() == 0 and printed().starts_with("Hat 1 of 1\n")
  expect printed().contains("white 16, red 999\n\nNot in the batch:\nHat No. 2\n")
}

test "quitting from the batch prints just what Esc and then q would" (errands: [Errand; 5]) {
  set_time_limit(120s)
  run_as_written()
  for last in ["b", "\rsb", "\rsbx"] {
    keys = enter(forms.two_hats()) + errands.map(errand => errand.keys).join("") + last
    expect printed_after(keys, :key("q")) == printed_after(keys, :key("{escape}q"))
  }
}

// ## Leaving by Ctrl-C or a signal

test "Ctrl-C prints the batch and the finished hat" {
  run_as_written()
  Stdin.after(1s, "{keep_first_and_go_to_second()}{each("", "g1")}{ctrl_c}")
  expect main() == 130 and printed() == "{first_hat_kept}\n\n{second_hat_not_kept}"
}

test "SIGINT and SIGTERM print them too, and the program ends by that signal" {
  run_as_written()
  signal = each(SignalKind.int, SignalKind.term)
  Stdin.after(1s, keep_first_and_go_to_second())
  Signals.after(2s, signal)
  _ = main()
  expect Signals.exit_signal == signal and printed() == "{first_hat_kept}\n\n{second_hat_not_kept}"
}

test "on any screen, Ctrl-C, SIGINT and SIGTERM print just what q does" (errands: [Errand; 5]) {
  set_time_limit(120s)
  run_as_written()
  keys = enter(forms.two_hats()) + errands.map(errand => errand.keys).join("")
  by_q = printed_after(keys, :key("q"))
  for leaving in [Leaving.key(ctrl_c), :key("g{ctrl_c}"), :signal(:int), :signal(:term)] {
    expect printed_after(keys, leaving) == by_q
  }
}

// ## Keys that pile up

test "thirty presses of s at once are one surprise" with Random = EveryByte {} {
  run_as_written()
  Stdin.after(1s, "\r\r{"s".repeat(30)}q")
  expect main() == 0 and printed().count("Hat No. ") == 1
  expect printed().contains("Rows 1-2    ██ cream  2 rows")

  // This is the first draw, 0x1_0101_0101, from the 7,974,489,193 hats that begin that way.
  expect printed().starts_with("Hat No. 4,311,810,306\n")
}

test "a key after a pile of presses acts on the hat that they picked" {
  run_as_written()
  Stdin.after(1s, "\r\rss{backspace}q")
  expect main() == 0 and printed() == ""
}

test "Esc and the next key aren't lost when they pile up behind a surprise" {
  run_as_written()
  Stdin.after(1s, "\rss{escape}q")
  Stdin.after(2s, ctrl_c)
  expect main() == 0 and printed() == ""
}

test "each of the catalog's keys works straight after Esc" {
  run_as_written()

  // Esc puts the surprise away, which leaves the page of hats that begin with 2 rows of cream.
  (keys, code, expected) = each(
    ("g7\rq", 0, "Hat No. 7\n"),
    ("\rsq", 0, "Rows 3-4    ██ yellow"),
    ("{down}\rsq", 0, "Rows 3-5    ██ yellow"),
    ("{backspace}{down}\rsq", 0, "Rows 1-3    ██ cream"),
    ("{escape}{down}\rsq", 0, "Rows 1-3    ██ cream"),
    ("y7\rsq", 0, "Hat No. "),
    ("{ctrl_c}q", 130, ""),
  )
  Stdin.after(1s, "\r\rss{escape}{keys}")
  Stdin.after(2s, ctrl_c)
  expect main() == code and printed().contains(expected)
  if keys.starts_with("y7") { expect printed_rows_of("white") == 7 }
}

test "a key that's pressed with Alt never changes the yarn" {
  run_as_written()
  place = each("", "b", "\r", "\r\r", "\rg", "\rb")
  key = each(backspace, ctrl_h, "e", "0", "9", right, left)
  Stdin.after(1s, "{down}{place}")
  Stdin.after(2s, "{escape}{key}".repeat(4))
  Stdin.after(3s, escape)
  Stdin.after(4s, "y\rsq")
  expect main() == 0 and printed_rows_of("cream") == 16
}
