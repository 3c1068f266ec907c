import big
import ./numerals

test wrap {
  "Nos. 1 to 56,879,124,883", 24, :words => ["Nos. 1 to 56,879,124,883"]
  "Nos. 1 to 56,879,124,883", 20, :words => ["Nos. 1 to 56,879,", "124,883"]
  "1,024 hats", 5, :words                => ["1,024", "hats"]
  "Left: red 4, sky 12", 19, :items      => ["Left: red 4, sky 12"]
  "Left: red 4, sky 12", 18, :items      => ["Left: red 4,", "sky 12"]
  "Left: red 4, sky 12", 0, :items       => ["Left: red 4,", "sky 12"]
}

test "wrapping a number loses none of it" (bytes: [u8; 21], width: u8) {
  text = numerals.hats(big.Nat.from_bytes(bytes).to_integer())
  lines = wrap(text, width)
  expect lines.join(" ").replace(", ", ",") == text
  expect lines.all(line => line.size <= max(width, 4))
}
