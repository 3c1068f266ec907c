// What a terminal sends for the keys that aren't text. The tests in src/ use these too.

pub const up = "\x1b[A"
pub const down = "\x1b[B"
pub const right = "\x1b[C"
pub const left = "\x1b[D"
pub const shift_tab = "\x1b[Z"
pub const escape = "\x1b"
pub const backspace = "\x7f"
pub const ctrl_c = "\x03"
pub const ctrl_s = "\x13"
pub const ctrl_u = "\x15"

// Some terminals send this for Backspace.
pub const ctrl_h = "\x08"

pub fn paste(text: Str) -> Text { "\x1b[200~{text}\x1b[201~" }

// Presses and releases the left button. Columns and lines count from 1.
pub fn click(column: Int, line: Int) -> Text { "\x1b[<0;{column};{line}M\x1b[<0;{column};{line}m" }
