// Picks hats at random.
import big { Integer, Nat }
import ./catalog { Page }

// Returns one of the page's hats, each as likely as any other.
pub fn pick(page: Page) -> Page {
  require not page.count.is_zero()
  claim result.hat.is_finished() and page.hat.stripes.is_prefix_of(result.hat.stripes)
  claim result.hat.bag == page.hat.bag and result.hat.tastes == page.hat.tastes

  // The draw is among all of the page's numbers, and the hat is the one that was drawn.
  claim before number_among(first, count) { first == page.first and count == page.count }
  claim last number_among returned number and result.first.value() == number.value()

  page.find(number_among(page.first, page.count)) else panic("the number is on the page")
}

// Returns one of the `count` numbers that begin at `first`. A seeded generator wouldn't do, since a
// catalog can have more hats than there are seeds.
pub fn number_among(first: Integer, count: Integer) -> Integer {
  require count.sign() > 0

  bits = count.magnitude.bit_length()
  loop {
    // Taking a remainder would favor the low numbers, so one that's too high is drawn again.
    offset = Nat.from_bytes(Random.bytes(bits.ceil_div(8))).low_bits(bits).to_integer()
    if offset.compare(count) < 0 { return first.add(offset) }
  }
}
