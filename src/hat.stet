// A hat, finished or not, and the rules about which stripe may come next.
import ./tastes { StripeRows, Tastes }
import ./yarn { Bag, Color }

pub data Stripe { color: Color, rows: StripeRows }

// The catalog's order: by color, and then from thin to thick.
pub spec fn Stripe.is_before(self, other: Stripe) -> Bool {
  Int(@color) < Int(other.color) or (@color == other.color and @rows < other.rows)
}

// The stripes go from the brim to the crown.
pub type Hat {
  pub readonly bag: Bag,
  pub readonly tastes: Tastes,
  pub readonly stripes: List<Stripe>,
}
  // No hat uses more of a color than the bag holds.
  claim every color: Color { rows_in(@stripes, color) <= @bag.rows_of(color) }
  // No hat is too tall.
  claim height(@stripes) <= @tastes.hat_rows
  // Every stripe is to the knitter's taste.
  claim every stripe in @stripes { @tastes.thinnest <= stripe.rows <= @tastes.thickest }
  claim if @tastes.wants_even_stripes {
    every stripe in @stripes { stripe.rows % 2 == 0 }
  }
  // Stripes that touch differ, so two lists of stripes never knit up as the same hat.
  claim every i in 1..@stripes.size { @stripes[i - 1].color != @stripes[i].color }
  // A finished hat has every color in the bag, if the knitter asked for that.
  claim if @tastes.wants_every_color and height(@stripes) == @tastes.hat_rows {
    every color: Color { @bag.rows_of(color) == 0 or rows_in(@stripes, color) > 0 }
  }

pub spec fn height(stripes: [Stripe]) -> Int { stripes.sum(stripe => stripe.rows) }

pub spec fn rows_in(stripes: [Stripe], color: Color) -> Int {
  stripes.sum(stripe => if stripe.color == color { stripe.rows } else { 0 })
}

// Returns a hat that has no stripes yet.
pub fn Hat.new(bag: Bag, tastes: Tastes) -> Hat { Hat { bag, tastes, stripes: [] } }

pub fn Hat.rows_to_go(self) -> Int {
  claim result == @tastes.hat_rows - height(@stripes)

  @tastes.hat_rows - @stripes.sum(stripe => stripe.rows)
}

pub fn Hat.is_finished(self) -> Bool { @rows_to_go() == 0 }

pub fn Hat.rows_used(self, color: Color) -> Int {
  claim result == rows_in(@stripes, color)

  @stripes.sum(stripe => if stripe.color == color { stripe.rows } else { 0 })
}

pub fn Hat.yarn_left(self, color: Color) -> Int { @bag.rows_of(color) - @rows_used(color) }

// Whether the hat can't be finished without a stripe of this color.
pub fn Hat.still_needs(self, color: Color) -> Bool {
  @tastes.wants_every_color and @bag.rows_of(color) > 0 and @rows_used(color) == 0
}

// Whether this stripe breaks no rule by coming next. There may be no way to finish the hat after
// it.
pub fn Hat.can_take(self, stripe: Stripe) -> Bool {
  if @stripes.last()?.color == stripe.color { return false }
  if not @tastes.allows_stripe_of(stripe.rows) { return false }
  if stripe.rows > @yarn_left(stripe.color) or stripe.rows > @rows_to_go() { return false }
  stripe.rows < @rows_to_go()
    or Color.all.all(color => color == stripe.color or not @still_needs(color))
}

pub fn Hat.with_stripe(take self, stripe: Stripe) -> Hat {
  proved require @can_take(stripe)
  claim result.stripes == @stripes + [stripe]
  claim result.bag == @bag and result.tastes == @tastes

  Hat { ..self, stripes: @stripes + [stripe] }
}

// The color of each row that's been knitted, from the brim up.
pub fn Hat.rows(self) -> List<Color> {
  claim result.size == height(@stripes)
  claim every color: Color { result.count(row => row == color) <= @bag.rows_of(color) }

  var rows = List<Color>()
  for at, stripe in @stripes {
    invariant every color: Color {
      rows.count(row => row == color) == rows_in(@stripes[..at], color)
    }

    rows.grow_by(stripe.rows, stripe.color)
  }

  rows
}
