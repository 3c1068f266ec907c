// The numbered catalog. Hats are numbered from 1, in order of their first stripe, then their second
// and so on, so the hats that begin the same way have consecutive numbers.
import big { Integer }
import ./counting { Tally }
import ./designs { hats_like, is_knittable }
import ./hat { Hat, Stripe }
import ./numbering { are_choices, first_number, total }
import ./tastes { Tastes, max_hat_rows }
import ./yarn { Bag }

// All the hats that begin as `hat` does. There are `count` of them, numbered from `first`.
pub type Page {
  pub readonly hat: Hat,
  pub readonly first: Integer,
  pub readonly count: Integer,
  pub readonly choices: List<Tally>,
}
  // The count is the number of knittable hats that begin this way.
  claim @count.value() == hats_like(@hat)
  // The counts under the next choices add up exactly to the current count.
  claim if not @hat.is_finished() { total(@choices) == @count.value() }
  // A finished hat is one that could be knitted, and has just one number.
  claim if @hat.is_finished() {
    is_knittable(@hat.bag, @hat.tastes, @hat.stripes) and @count.value() == 1
  }
  // Every choice keeps the rules, and has some hats under it.
  claim every choice in @choices { @hat.can_take(choice.stripe) and choice.hats.value() > 0 }
  // No choice is left out, they're in order, and each has the right count.
  claim are_choices(@choices, @hat)
  // The numbers depend on nothing but the yarn, the tastes and the stripes.
  claim @first.value() == first_number(@hat.bag, @hat.tastes, @hat.stripes)

// With the same yarn and tastes, two finished hats have the same number just when they're the same
// hat, however each was reached.
pub proof fn each_number_names_one_hat(a: Page, b: Page) {
  require a.hat.bag == b.hat.bag and a.hat.tastes == b.hat.tastes
  require a.hat.is_finished() and b.hat.is_finished()
  claim (a.first.value() == b.first.value()) == (a.hat.stripes == b.hat.stripes)

  if a.hat.stripes != b.hat.stripes {
    numbering.hats_share_no_number(a.hat.bag, a.hat.tastes, a.hat.stripes, b.hat.stripes)
  }
}

// Any hat that could be knitted has a number on the front page, and looking that up finds it.
pub proof fn no_hat_is_left_out(front: Page, stripes: [Stripe], number: Integer) {
  spec (bag, tastes) = (front.hat.bag, front.hat.tastes)

  require front.hat.stripes.is_empty() and is_knittable(bag, tastes, stripes)
  require number.value() == first_number(bag, tastes, stripes)

  claim front.covers(number.value())
  claim if front.find(number) returns answer {
    answer is some(found) and found.hat.stripes == stripes
  }

  numbering.within_the_catalog(bag, tastes, stripes)
  if front.find(number) is some(found) and found.hat.stripes != stripes {
    numbering.hats_share_no_number(bag, tastes, found.hat.stripes, stripes)
  }
}

pub spec fn Page.covers(self, number: Int) -> Bool {
  @first.value() <= number < @first.value() + @count.value()
}

// Returns the page that has every hat.
pub fn front_page(bag: Bag, tastes: Tastes) -> Page {
  claim result.hat.bag == bag and result.hat.tastes == tastes and result.hat.stripes.is_empty()
  claim result.first.value() == 1
  claim never panics except ["deep recursion"]
  claim terminates

  Page.new(Hat.new(bag, tastes), Integer.from_int(1), counting.count_hats(bag, tastes))
}

fn Page.new(take hat: Hat, take first: Integer, take count: Integer) -> Page {
  proved require first.value() == first_number(hat.bag, hat.tastes, hat.stripes)
  proved require count.value() == hats_like(hat)

  choices = counting.tally_next_stripes(hat)
  proof if not hat.is_finished() { numbering.choices_add_up(choices, hat, choices.size) }
  prove if hat.is_finished() { is_knittable(hat.bag, hat.tastes, hat.stripes) }
  Page { hat, first, count, choices }
}

fn add_up(choices: [Tally]) -> Integer {
  claim result.value() == total(choices)

  var sum = Integer.from_int(0)
  for choice in choices { sum = sum.add(choice.hats) }
  sum
}

pub fn Page.last(self) -> Integer { @first.add(@count).sub_int(1) }

pub fn Page.has(self, number: Integer) -> Bool {
  claim result == @covers(number.value())

  @first.compare(number) <= 0 and number.compare(@last()) <= 0
}

// The number of the first hat under the choice at this position.
pub fn Page.first_under(self, at: Size) -> Integer {
  require at < @choices.size

  @first.add(add_up(@choices[..at]))
}

// Returns the hat with the stripe that's at this position among the choices.
pub fn Page.hat_with(self, at: Size) -> Hat {
  require at < @choices.size

  (copy @hat).with_stripe(@choices[at].stripe)
}

// Returns the page of the hats that go on with the choice at this position.
pub fn Page.open(self, at: Size) -> Page {
  require at < @choices.size
  claim result.hat.stripes == @hat.stripes + [@choices[at].stripe]
  claim result.hat.bag == @hat.bag and result.hat.tastes == @hat.tastes
  claim result.count.value() == @choices[at].hats.value()
  claim result.first.value() == @first.value() + total(@choices[..at])
  claim never panics except ["deep recursion"]
  claim terminates

  hat = @hat_with(at)
  proof numbering.choices_add_up(@choices, @hat, at)
  Page.new(hat, @first_under(at), @choices[at].hats)
}

// Adds the next stripe of the hat that has this number.
pub fn Page.toward(self, number: Integer) -> Page {
  require @has(number) and not @hat.is_finished()
  claim result.covers(number.value())
  claim @hat.stripes.is_prefix_of(result.hat.stripes)
  claim result.hat.stripes.size == @hat.stripes.size + 1
  claim result.hat.bag == @hat.bag and result.hat.tastes == @hat.tastes

  var end = @first
  for at, choice in @choices {
    invariant end.value() == @first.value() + total(@choices[..at]) <= number.value()

    end = end.add(choice.hats)
    if number.compare(end) < 0 { return @open(at) }
  }

  panic("the choices cover every number on the page")
}

// Returns the page of the one hat that has this number, or none if that isn't among this page's.
pub fn Page.find(self, number: Integer) -> Page? {
  claim never panics except ["deep recursion"]
  claim terminates
  claim (result is not none) == @covers(number.value())
  claim if result is some(found) {
    found.hat.is_finished()
      and found.first.value() == number.value()
      and @hat.stripes.is_prefix_of(found.hat.stripes)
      and found.hat.bag == @hat.bag
      and found.hat.tastes == @hat.tastes
  }

  if not @has(number) { return none }
  var page = self
  while not page.hat.is_finished() {
    invariant page.covers(number.value())
    decreases max_hat_rows - page.hat.stripes.size

    page = page.toward(number)
  }

  page
}
