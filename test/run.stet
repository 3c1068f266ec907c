// Types into the built program, PROGRAM, on a terminal of its own, and checks what it draws.
//
// It browses the example bag, and then the catalog that's slowest to count.
import exec
import net
import settings
import tasks
import extra/tui

// Plays the program's output on `screen`, which is a terminal emulator, until that shows `text`.
fn wait_for(terminal: net.Conn, edit screen: tui.Pane, text: Str) {
  while not screen.frame(0).text().contains(text) {
    output = tasks.limit_waits(60s, () => terminal.next()) catch _ { none }
    _ = screen.push(output else panic("it didn't show {text}, but {screen.frame(0).text()}"))
  }
}

// Types keys that end at a finished hat, and returns how long the program takes over them.
fn time_keys(terminal: net.Conn, edit screen: tui.Pane, keys: Str) -> Duration {
  start = Clock.monotonic()
  terminal.add("{keys}g".bytes)
  wait_for(terminal, edit screen, "escape cancel")
  taken = Clock.monotonic() - start
  terminal.add("\x1b".bytes)
  wait_for(terminal, edit screen, "quit and print")
  taken
}

// A held arrow key mustn't search the catalog again each time that it repeats. The limit is in
// searches and not in seconds, so that it suits any machine.
fn check_turning(terminal: net.Conn, edit screen: tui.Pane, search: Str, arrows: Str) {
  one_search = time_keys(terminal, edit screen, search)
  turning = time_keys(terminal, edit screen, arrows)
  if turning > one_search * 6 { panic("turning took {turning}, and a search {one_search}") }
}

fn main() {
  program = settings.program("PROGRAM") else panic("PROGRAM isn't set")
  options = exec.Start {
    input: :terminal,
    output: :terminal,
    rows: 60,
    columns: 200,
    input_permit: exec.any_input(),
  }

  :started(child) = exec.start(program, options) else panic("it didn't start")
  terminal = Exec.stream(child, :input) else panic("it has no terminal")
  var screen = tui.Pane.new(200, 60, 0)
  wait_for(terminal, edit screen, "56,879,124,883 hats")
  terminal.add("\r\r".bytes)
  wait_for(terminal, edit screen, "7,974,489,193 hats from here")
  terminal.add("s".bytes)
  wait_for(terminal, edit screen, "Rows 1-2    ██ cream")

  // Every color has 999 rows, and the hat has 40, in stripes of 1 or 2.
  (down, right, left) = ("\x1b[B", "\x1b[C", "\x1b[D")
  terminal.add("y\t{right.repeat(12)}{down}{left}{down}{left.repeat(6)}\t".bytes)
  terminal.add("{"999{down}".repeat(16)}\r".bytes)

  // The yarn can't run out, so this is 16/15 of a(40), where a(n) = 15 (a(n - 1) + a(n - 2)).
  count = "1,269,733,275,515,666,547,980,210,852,956,090,393,066,406,250,000"
  wait_for(terminal, edit screen, "{count} hats in all")
  check_turning(terminal, edit screen, "s", left.repeat(20) + right.repeat(40))
  wait_for(terminal, edit screen, "Tastes: 40 rows")
  check_turning(terminal, edit screen, "g1\r", right.repeat(14))
  wait_for(terminal, edit screen, "Hat No. 15 ")
  terminal.add("g{count}\r".bytes)
  wait_for(terminal, edit screen, "Hat No. {count}")
  wait_for(terminal, edit screen, "Rows 39-40  ██ gray")
  terminal.add("q".bytes)

  // Read to the end, since it can't end while the terminal's buffer is full.
  while tasks.limit_waits(60s, () => terminal.next()) is not none {}
  if not exec.wait_for_end(child) is :exited(0) { panic("it didn't end cleanly") }
}
