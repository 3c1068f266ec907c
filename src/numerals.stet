// Writes the catalog's very large numbers.
import big { Integer }

// The names of 1,000, of 1,000,000 and so on. The largest catalog has 16^40 hats.
const thousands: List<Text> = [
  "thousand", "million", "billion", "trillion", "quadrillion", "quintillion", "sextillion",
  "septillion", "octillion", "nonillion", "decillion", "undecillion", "duodecillion",
  "tredecillion", "quattuordecillion", "quindecillion",
]

pub fn exact(number: Integer) -> Text { number.decimal().with_commas() }

pub fn hats(count: Integer) -> Text {
  if count.to_int() == 1 { "1 hat" } else { "{exact(count)} hats" }
}

pub fn span(first: Integer, last: Integer) -> Text {
  if first == last { "No. {exact(first)}" } else { "Nos. {exact(first)} to {exact(last)}" }
}

// Returns a count's leading digits and its name, as in "12.3 million". The other digits are
// dropped.
pub fn in_words(count: Integer) -> Text {
  digits = count.decimal()
  if digits.size <= 3 { return digits }
  whole = (digits.size - 1) % 3 + 1
  "{digits[..whole]}.{digits[whole..whole + 1]} {thousands[(digits.size - 1) / 3 - 1]}"
}

// Returns the digits of a hat's number that's typed or pasted, or none if it isn't well written.
// That's digits alone or with their usual commas, perhaps after "No." or "Hat No.".
pub fn digits_of(text: Str) -> Text? {
  lower = text.trim().lower_ascii()
  written = (lower.strip_prefix("hat no.") else lower.trim_prefix("no.")).trim_start()
  digits = written.replace(",", "")
  if digits.is_empty() or not digits.bytes.all(c => c.is_digit()) { return none }
  if written == digits or written == digits.with_commas() { digits } else { none }
}

// Reads a well-written number. One that has more than 5,000 digits after any leading zeros is none,
// which does no harm, since no catalog has so many hats.
pub fn parse(text: Str) -> Integer? {
  digits = try digits_of(text)
  first = digits.bytes.find_where(c => c != '0') else digits.size - 1
  Integer.parse_decimal(digits[first..])
}

// 21 bytes hold the number of any hat.
test "a hat's number reads back as it was written" (bytes: [u8; 21]) {
  number = big.Nat.from_bytes(bytes).to_integer()
  expect parse(exact(number)) == number
}

test "of all short runs of digits and commas, just the well-written ones are read" {
  for size in 0..=12 {
    for commas in 0..1 << size {
      text =
        List.filled_by(size, at => if (commas >> at) & 1 == 1 { "," } else { "{at % 10}" }).join("")
      groups = text.split(',').map(group => group.size)
      is_good = if groups.size == 1 {
        size > 0
      } else {
        1 <= groups[0] <= 3 and groups[1..].all(digits => digits == 3)
      }

      expect parse(text)?.to_int() == if is_good { text.replace(",", "").to_int() } else { none }
    }
  }
}

test "a number may follow No. or Hat No., in any case of letters" (capitals: u8, spaces: [u8; 3]) {
  words = each("", "no.", "hat no.").char_list()
  var text = " ".repeat(spaces[0])
  for at, letter in words {
    text.add(if (capitals >> at) & 1 == 1 { "{letter}".upper_ascii() } else { "{letter}" })
  }

  text.add(" ".repeat(spaces[1]) + each("1234", "1,234") + " ".repeat(spaces[2]))
  expect parse(text) == Integer.from_int(1234)
}

test "nothing else may come before, inside or after a number" {
  stray = each("+", "-", ".", "_", "x", "٣", "5 5", "No", "Nos.", "Hat", "Hat 5", "No .", "No.No.")
  text = each("1234", "1,234", "No. 1,234")
  for at in 0..=text.size { expect parse("{text[..at]}{stray}{text[at..]}") is none }
}

test "numbers are written exactly, or by name" {
  expect hats(Integer.from_int(1)) == "1 hat" and hats(Integer.from_int(1200)) == "1,200 hats"
  expect in_words(Integer.from_int(999)) == "999"
  expect in_words(Integer.from_int(1000)) == "1.0 thousand"
  expect in_words(Integer.from_int(999_999_999)) == "999.9 million"
  expect in_words(Integer.from_int(16).pow(40)) == "1.4 quindecillion"
}

test "each power of a thousand has its own name" {
  names = List.filled_by(16, at => in_words(Integer.from_int(1000).pow(at + 1)).replace("1.0 ", ""))
  expect names.join(" ")
    == "thousand million billion trillion quadrillion quintillion sextillion septillion "
      + "octillion nonillion decillion undecillion duodecillion tredecillion quattuordecillion "
      + "quindecillion"
}
