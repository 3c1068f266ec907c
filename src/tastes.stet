// What the knitter wants a hat to be like.

pub const max_hat_rows = 40

pub type HatRows = Int where 8 <= it <= max_hat_rows
pub type StripeRows = Int where 1 <= it <= max_hat_rows

pub data Tastes {
  hat_rows: HatRows,
  thinnest: StripeRows = 1,
  thickest: StripeRows = max_hat_rows,
  // In a hat that's knitted flat, this leaves every end of yarn at the same edge.
  wants_even_stripes: Bool = false,
  wants_every_color: Bool = false,
}

pub fn Tastes.allows_stripe_of(self, rows: Int) -> Bool {
  @thinnest <= rows <= @thickest and (rows % 2 == 0 or not @wants_even_stripes)
}
