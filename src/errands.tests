// Short runs of keys that go from screen to screen, for tests to draw at random.
import /test/keyboard { escape }

// None of these moves the form's highlight, even if it's pressed on the form.
pub table Errand | keys: Str {
  enter          | "\r"
  surprise       | "\rs"
  keep           | "\rsk"
  batch          | "b"
  put_back       | "bx"
  back           | escape
  yarn           | "y"
}
