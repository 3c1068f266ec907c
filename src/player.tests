// A knitter at the keyboard, who presses keys and reads the screen's text. A Session runs the view
// with no terminal.
import extra/term_ui as ui
import extra/tui
import /test/keyboard { right }
import ./app { App }
import ./setup { Setup }
import ./view

pub data Player {
  app: App,
  session: ui.Session,
  frame: tui.Frame = tui.Frame.new((0, 0)),
  screen: Text = "",
}

// Starts on this form.
pub fn Player.new(form: Setup, size: (Int, Int) = (80, 24)) -> Player {
  var player = Player { app: App { stage: :entering(form) }, session: ui.Session.new(size) }
  player.press("")
  player
}

// The keys arrive together, as if they'd piled up, and a moment after any before them.
pub fn Player.press(edit self, keys: Str) {
  @session.advance(1us)
  @session.send_keys(keys, uses_alt: false)
  @frame = @session.render((edit provider) => with ui.View = edit provider { view.show(edit @app) })
  @screen = @frame.text()
}

// Lets time pass. The previews gain a stripe at each beat.
pub fn Player.wait(edit self, beats: Int) {
  for _ in 0..beats {
    @session.advance(30ms)
    @press("")
  }
}

// Starts on the example form, as the program does, and presses these keys.
pub fn after(keys: Str) -> Player {
  var player = Player.new(Setup.example())
  player.press(keys)
  player
}

// Starts on this form, and opens its catalog.
pub fn in_catalog(form: Setup) -> Player {
  var player = Player.new(form)
  player.press("\r")
  player
}

// The keys that keep the hat with this number, from anywhere in the catalog.
pub fn keep(number: Str) -> Text { "g{number}\rk" }

pub const no_hat_left = "What's left makes no hat."

pub fn Player.shows(self, text: Str) -> Bool { @screen.words().list().join(" ").contains(text) }

// The text that follows this many borders on each line, with any number that was wrapped joined up.
pub fn Player.panel(self, borders: Int) -> Text {
  lines = @screen.lines().filter_map(line => line.split_text("│").get(borders))
  lines.join(" ").replace("┃", "").words().list().join(" ").replace(", ", ",")
}

// The words on the line that the keys act on, without its numbers or swatch.
pub fn Player.highlighted_words(self) -> Text {
  ui.highlighted_text(@frame).words().filter(word => word[0].is_letter()).join(" ")
}

// The line that says how many hats are in the batch, without any previews that are beside it.
pub fn Player.batch_line(self) -> Text? {
  line = try @screen.lines().first_where(line => line.contains("in the batch"))
  line.cut_text("  ").0
}

// The choices that are in sight, without their swatches or the scrollbar.
pub fn Player.choice_lines(self) -> List<Text> {
  @screen.lines()
    .filter_map(line => line.strip_prefix("│██"))
    .map(line => line.cut_text("│").0.replace("┃", "").words().list().join(" "))
}

pub fn Player.shown_number(self) -> Int? { (try @app.finished_hat()).first.to_int() }

// The stripes in the pattern that's on the screen.
pub fn Player.stripes(self) -> Text {
  @screen.lines()
    .filter(line => line.contains(" Row"))
    .filter_map(line => line.cut_text("██ ").1)
    .filter(rest => rest.contains(" row"))
    .map(rest => rest.words().list()[..2].join(" "))
    .join(", ")
}

// The lines that are in sight in the pattern, without the border, the scrollbar or the picture.
pub fn Player.pattern_lines(self) -> List<Text> {
  var lines = @screen.lines().filter_map(line => line.strip_prefix("│ ")), width = @frame.columns

  // In the batch, the pattern is between two rules, and as wide as they are.
  if lines.first_where(line => line.starts_with("──")) is some(rule) {
    width = rule.count("─")
    lines = copy lines.split_where(line => line.starts_with("──"))[1]
  }

  lines.map(line => {
    chars = line.char_list().first_items(width).map(char => "{char}")
    copy chars.split_where(char => char == "│" or char == "┃")[0].join("").trim_end()
  })
}

// The lines that are in sight under "Yarn to pack:".
pub fn Player.yarn_to_pack(self) -> List<Text> {
  parts = @pattern_lines().split_where(line => line.is_empty()).map(part => copy part)
  list = parts.first_where(part => part.first() == "Yarn to pack:") else return []
  copy list[1..]
}

// The batch's list, as far as it's in sight.
pub fn Player.kept_lines(self) -> List<Text> {
  @screen.lines()[1..]
    .split_where(line => line.contains("──"))[0]
    .map(line => copy line.trim_prefix("│ ").cut_text("  ").0)
}

// Scrolls to the end of the selected hat's pattern, and returns each stripe's line that went by.
pub fn Player.read_pattern(edit self) -> List<Text> {
  var seen = List<Text>()
  for _ in 0..10 {
    expect not @shows("…")
    for line in @screen.lines() {
      if line.starts_with("│   Row") { seen.push_unique(line.words().list()[1..5].join(" ")) }
    }

    @press(right)
  }

  seen
}
