// Runs the built program, PROGRAM, on a terminal of its own, for the scripts beside this file.
import exec
import settings
import tasks
import unix { SignalKind }
import extra/tui
import ./keyboard { down, escape, left, right }

// `screen` is a terminal emulator, on which the program's output is played.
pub type Program { child: exec.Child, screen: tui.Pane }

// The yarn can't run out, so this is 16/15 of a(40), where a(n) = 15 (a(n - 1) + a(n - 2)).
pub const slowest_count = "1,269,733,275,515,666,547,980,210,852,956,090,393,066,406,250,000"

pub fn Program.start() -> Program {
  path = settings.program("PROGRAM") else panic("PROGRAM isn't set")
  options = exec.Start {
    input: :terminal,
    output: :terminal,
    rows: 60,
    columns: 200,
    input_permit: exec.any_input(),
  }

  :started(child) = exec.start(path, options) else panic("it didn't start")
  var program = Program { child, screen: tui.Pane.new(200, 60, 0) }
  program.wait_for("56,879,124,883 hats")
  program
}

pub fn Program.press(self, keys: Str) {
  terminal = Exec.stream(@child, :input) else panic("it has no terminal")
  terminal.add(keys.bytes)
}

pub fn Program.send_signal(self, signal: SignalKind) {
  if Exec.signal(@child, signal, false) is not :done { panic("it couldn't be sent {signal.name}") }
}

// Waits for more output, and returns none if the program has ended.
fn Program.next_output(self, limit: Duration) -> List<u8>? {
  terminal = Exec.stream(@child, :input) else panic("it has no terminal")
  tasks.limit_waits(limit, () => terminal.next())
}

pub fn Program.wait_for(edit self, text: Str) {
  while not @screen.frame(0).text().contains(text) {
    output = @next_output(60s) catch _ { none }
    _ = @screen.push(output else panic("it didn't show {text}, but {@screen.frame(0).text()}"))
  }
}

// Repeats a key thirty times a second, as a keyboard does. Returns how many screens were seen.
pub fn Program.hold(edit self, key: Str, seconds: Int) -> Int {
  var screens = Set<Text>()
  for _ in 0..30 * seconds {
    @press(key)
    _ = tasks.sleep(33ms)
    var output = List<u8>()
    while (@next_output(1ms) catch _ { none }) is some(more) { output.append(more) }
    if output.is_empty() { continue }
    _ = @screen.push(output)
    screens.add(@screen.frame(0).text())
  }

  screens.size
}

// Types keys that end at a finished hat, and returns how long the program takes over them.
pub fn Program.time_keys(edit self, keys: Str) -> Duration {
  start = Clock.monotonic()
  @press("{keys}g")
  @wait_for("escape cancel")
  taken = Clock.monotonic() - start
  @press(escape)
  @wait_for("quit and print")
  taken
}

// Goes from the example bag's catalog to the one that's slowest to count. Every color has 999 rows,
// and the hat has 40, in stripes of 1 or 2.
pub fn Program.open_slowest_catalog(edit self) {
  @press("y\t{right.repeat(12)}{down}{left}{down}{left.repeat(6)}\t")
  @press("{"999{down}".repeat(16)}\r")
  @wait_for("{slowest_count} hats in all")
}

pub fn Program.expect_end(self, expected: exec.StopResult) {
  // Read to the end, since it can't end while the terminal's buffer is full.
  while @next_output(60s) is not none {}
  actual = exec.wait_for_end(@child)
  if actual != expected { panic("it ended with {actual}, and not {expected}") }
}
