// hats
//
// Shows the catalog on the terminal until the user quits.
import cli
import io
import screen_io { ScreenIo }
import terminal
import unix { SignalKind }
import extra/term_ui as ui
import extra/tui
import ./app { App }
import ./printout
import ./view

// Browses every striped baby hat that a bag of leftover yarn could make.
data Options is cli.Cli {}

// How long the program has to finish after a signal such as SIGTERM. Keys that have piled up are
// handled first, and if they outlast this, nothing is printed.
const time_to_stop = 1m

// Takes over the terminal, runs the view until it ends, and then puts the terminal back.
// Returns the signal that stopped it too, if one did.
fn run_on_screen(edit app: App) -> (ui.Ending, SignalKind?) {
  // An Esc and the next key arrive together if they wait behind a surprise, and aren't Alt then.
  options = ui.Options { uses_alt: false }
  terminal.full_screen(time_to_stop, screen => with ScreenIo = screen.io() {
    ui.run(edit app, options, (edit draft, edit provider) => with ui.View = edit provider {
      view.show(edit draft)
    })
  })
}

fn print_patterns(app: App) {
  palette = terminal.palette(:output)
  for line in printout.lines(app) { Console.print(tui.format_runs(line.runs(), palette)) }
}

fn main() -> u8 {
  _ = cli.read<Options>("hats") catch e { return cli.report(e) }
  var app = App.new()
  (ending, received) = run_on_screen(edit app) catch e {
    return io.report(1, "hats: can't use the terminal: {e}")
  }

  // After a hangup there's no terminal to print to, and SIGQUIT asks for no more work.
  if received is not some(:hup | :quit) { print_patterns(app) }

  // If a signal stopped the program, it exits by that signal once main has returned.
  if received is some(signal) { Signals.exit_with_signal(signal) }
  match ending {
    :quit => 0
    :interrupted => 130  // as a shell reports Ctrl-C
  }
}
