// The form on which the knitter enters yarn and tastes.
import big { Integer }
import ./counting
import ./designs { hats_from }
import ./hat { Hat, rows_in }
import ./tastes { HatRows, StripeRows, Tastes }
import ./yarn { Bag, BallRows, Color }

pub table Taste | title: Str {
  hat_rows      | "Rows in the hat"
  thinnest      | "Thinnest stripe"
  thickest      | "Thickest stripe"
  even_stripes  | "Even stripes only"
  every_color   | "Use every color"
}

// The form's two lists.
pub type Section = bag | tastes

pub type Setup {
  pub readonly bag: Bag,
  pub readonly tastes: Tastes,
  // How many hats those make.
  pub readonly count: Integer,
  pub readonly color: Color = :white,
  // Whether the next digit goes after the color's number, or replaces it.
  is_typing: Bool = false,
  pub taste: Taste = :hat_rows,
  // The list that the knitter is in, or was in when she left the form.
  pub section: Section = :bag,
}
  // The count on the form is right, whatever was changed last.
  claim @count.value() == hats_from(@bag, @tastes, [])

// Whether the hat comes from the yarn and tastes on this form.
pub spec fn Setup.makes(self, hat: Hat) -> Bool { hat.bag == @bag and hat.tastes == @tastes }

pub spec fn Setup.is_like(self, other: Setup) -> Bool {
  @bag == other.bag and @tastes == other.tastes
}

// Whether this is what's left of the other form once the hat has been knitted.
pub spec fn Setup.is_left_of(self, other: Setup, hat: Hat) -> Bool {
  @tastes == other.tastes and every color: Color {
    @bag.rows_of(color) + rows_in(hat.stripes, color) == other.bag.rows_of(color)
  }
}

// Whether the bag would have too much of this color if the hat's rows went into it.
pub spec fn Setup.overflows(self, hat: Hat, color: Color) -> Bool {
  @bag.rows_of(color) + rows_in(hat.stripes, color) > 999
}

pub fn Setup.new(bag: Bag, tastes: Tastes) -> Setup {
  Setup { bag, tastes, count: counting.count_hats(bag, tastes) }
}

// Something to play with before the knitter has entered anything.
pub fn Setup.example() -> Setup {
  bag = Bag.of([(:cream, 16), (:yellow, 6), (:pink, 10), (:sky, 12), (:teal, 8)])
  Setup.new(bag, Tastes { hat_rows: 28, thinnest: 2, thickest: 8 })
}

fn Setup.set(edit self, bag: Bag, tastes: Tastes) {
  if bag == @bag and tastes == @tastes { return }
  (@bag, @tastes, @count) = (bag, tastes, counting.count_hats(bag, tastes))
}

// Like the tastes, a ball stays as it was if a key would take it out of its range.
fn Setup.set_rows(edit self, rows: Int) {
  var bag = copy @bag
  bag.set(@color, BallRows.of(rows) else return)
  @set(bag, copy @tastes)
}

pub fn Setup.select_color(edit self, color: Color) {
  if color != @color { (@color, @is_typing) = (color, false) }
}

pub fn Setup.add_rows(edit self, change: Int) {
  @set_rows(@bag.rows_of(@color) + change)
  @is_typing = false
}

pub fn Setup.type_digit(edit self, digit: Int) {
  @set_rows(if @is_typing { @bag.rows_of(@color) * 10 + digit } else { digit })
  @is_typing = true
}

pub fn Setup.stop_typing(edit self) { @is_typing = false }

pub fn Setup.delete_digit(edit self) {
  @set_rows(@bag.rows_of(@color) / 10)
  @is_typing = true
}

pub fn Setup.empty_bag(edit self) { @set(Bag.empty(), copy @tastes) }

// Returns the form with the hat's rows taken out of its bag.
pub fn Setup.without(self, hat: Hat) -> Setup {
  proved require @makes(hat)
  claim result.is_left_of(self, hat)

  var bag = Bag.empty(), form = self
  for color in Color.all { bag.set(color, hat.yarn_left(color)) }
  form.set(bag, copy @tastes)
  form
}

// Returns a kept hat's rows to the bag. If they don't all fit, it changes nothing, and returns the
// first color on the card that doesn't.
pub fn Setup.take_back(edit self, hat: Hat) -> Color? {
  spec was = old self
  claim if result is some(full) {
    self == was
      and was.overflows(hat, full)
      and every color: Color { Int(color) >= Int(full) or not was.overflows(hat, color) }
  } else {
    was.is_left_of(self, hat)
  }

  var bag = Bag.empty()
  for color in Color.all {
    bag.set(color, BallRows.of(@bag.rows_of(color) + hat.rows_used(color)) else return color)
  }

  @set(bag, copy @tastes)
  none
}

// Moves the selected taste up or down, or switches it. The thinnest and the thickest stripe push
// each other along, so that they never cross.
pub fn Setup.adjust_taste(edit self, change: Int) {
  var wanted = copy @tastes
  match @taste {
    :hat_rows => wanted.hat_rows = HatRows.of(wanted.hat_rows + change) else return
    :thinnest => {
      wanted.thinnest = StripeRows.of(wanted.thinnest + change) else return
      wanted.thickest = max(wanted.thinnest, wanted.thickest)
    }
    :thickest => {
      wanted.thickest = StripeRows.of(wanted.thickest + change) else return
      wanted.thinnest = min(wanted.thinnest, wanted.thickest)
    }
    :even_stripes => wanted.wants_even_stripes = not wanted.wants_even_stripes
    :every_color => wanted.wants_every_color = not wanted.wants_every_color
  }

  @set(copy @bag, wanted)
}

// Says what to change, for when the count is 0.
pub fn Setup.advice(self) -> Text {
  in_bag = @bag.total_rows()
  if in_bag == 0 {
    return "The bag is empty. Pick a color, and type how many rows it will cover."
  }

  if in_bag < @tastes.hat_rows {
    return "The bag covers {in_bag} of the hat's {@tastes.hat_rows} rows. Add yarn, or make the hat smaller."
  }

  "There's enough yarn, but no hat suits these tastes. Try loosening one."
}
