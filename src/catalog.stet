// The numbered catalog. Hats are numbered from 1, in order of their first stripe, then their second
// and so on, so the hats that begin the same way have consecutive numbers.
import big { Integer }
import ./counting { Tally }
import ./hat { Hat }
import ./numbering { end_number, first_number, is_numbered, offered, total }
import ./tastes { Tastes }
import ./yarn { Bag }

// All the hats that begin as `hat` does. There are `count` of them, numbered from `first`.
pub type Page {
  pub readonly hat: Hat,
  pub readonly first: Integer,
  pub readonly count: Integer,
  pub readonly choices: List<Tally>,
}
  // The counts under the next choices add up exactly to the current count.
  claim if not @hat.is_finished() { total(@choices) == @count.value() }
  // A finished hat has just one number.
  claim if @hat.is_finished() { @count.value() == 1 }
  // Every choice keeps the rules, and has some hats under it.
  claim every choice in @choices { @hat.can_take(choice.stripe) and choice.hats.value() > 0 }
  // The choices and the numbers depend on nothing but the yarn, the tastes and the stripes.
  claim @choices == offered(@hat) and is_numbered(@hat)
  claim @first.value() == first_number(@hat) and @first.value() + @count.value() == end_number(@hat)

// With the same yarn and tastes, two finished hats have the same number just when they're the same
// hat, however each was reached.
pub proof fn each_number_names_one_hat(a: Page, b: Page) {
  require a.hat.bag == b.hat.bag and a.hat.tastes == b.hat.tastes
  require a.hat.is_finished() and b.hat.is_finished()
  claim (a.first.value() == b.first.value()) == (a.hat.stripes == b.hat.stripes)

  if a.hat.stripes != b.hat.stripes { numbering.branches_share_no_number(a.hat, b.hat) }
}

pub spec fn Page.covers(self, number: Int) -> Bool {
  @first.value() <= number < @first.value() + @count.value()
}

// Returns the page that has every hat.
pub fn front_page(bag: Bag, tastes: Tastes) -> Page {
  claim result.hat.bag == bag and result.hat.tastes == tastes and result.hat.stripes.is_empty()
  claim result.first.value() == 1

  Page.new(Hat.new(bag, tastes), Integer.from_int(1), counting.count_hats(bag, tastes))
}

// The choices are counted afresh, and not by dividing up `count`, so each checks the other.
fn Page.new(take hat: Hat, take first: Integer, take count: Integer) -> Page {
  proved require is_numbered(hat) and first.value() == first_number(hat)
  proved require hat.stripes.is_empty() or first.value() + count.value() == end_number(hat)

  choices = counting.tally_next_stripes(hat)
  recount = if hat.is_finished() { Integer.from_int(1) } else { add_up(choices) }
  if recount.compare(count) != 0 { panic("the choices don't add up to the page's count") }
  Page { hat, first, count, choices }
}

fn add_up(choices: [Tally]) -> Integer {
  claim result.value() == total(choices)

  var sum = Integer.from_int(0)
  for choice in choices { sum = sum.add(choice.hats) }
  sum
}

pub fn Page.last(self) -> Integer { @first.add(@count).sub_int(1) }

pub fn Page.has(self, number: Integer) -> Bool {
  claim result == @covers(number.value())

  @first.compare(number) <= 0 and number.compare(@last()) <= 0
}

// The number of the first hat under the choice at this position.
pub fn Page.first_under(self, at: Size) -> Integer {
  require at < @choices.size

  @first.add(add_up(@choices[..at]))
}

// Returns the hat with the stripe that's at this position among the choices.
pub fn Page.hat_with(self, at: Size) -> Hat {
  require at < @choices.size

  (copy @hat).with_stripe(@choices[at].stripe)
}

// Returns the page of the hats that go on with the choice at this position.
pub fn Page.open(self, at: Size) -> Page {
  require at < @choices.size
  claim result.hat.stripes == @hat.stripes + [@choices[at].stripe]
  claim result.hat.bag == @hat.bag and result.hat.tastes == @hat.tastes
  claim result.count.value() == @choices[at].hats.value()
  claim result.first.value() == @first.value() + total(@choices[..at])

  hat = @hat_with(at)
  prove hat.unpicked() == @hat
  proof numbering.sums_around(@choices, at)
  Page.new(hat, @first_under(at), @choices[at].hats)
}

// Adds the next stripe of the hat that has this number.
pub fn Page.toward(self, number: Integer) -> Page {
  require @has(number) and not @hat.is_finished()
  claim result.covers(number.value())
  claim @hat.stripes.is_prefix_of(result.hat.stripes)
  claim result.hat.stripes.size == @hat.stripes.size + 1
  claim result.hat.bag == @hat.bag and result.hat.tastes == @hat.tastes

  var end = @first
  for at, choice in @choices {
    invariant end.value() == @first.value() + total(@choices[..at]) <= number.value()

    end = end.add(choice.hats)
    if number.compare(end) < 0 { return @open(at) }
  }

  panic("the choices cover every number on the page")
}

// Returns the page of the one hat that has this number, or none if that isn't among this page's.
pub fn Page.find(self, number: Integer) -> Page? {
  claim (result is not none) == @covers(number.value())
  claim if result is some(found) {
    found.hat.is_finished()
      and found.first.value() == number.value()
      and @hat.stripes.is_prefix_of(found.hat.stripes)
      and found.hat.bag == @hat.bag
      and found.hat.tastes == @hat.tastes
  }

  if not @has(number) { return none }
  var page = self
  while not page.hat.is_finished() { page = page.toward(number) }
  page
}
