// Why counting's sum over blocks adds one color to the fillings of the others. This is all for
// proofs.
//
// Both sides are taken apart by what comes first in the line: nothing, a cut, a stripe of another
// color or a stripe of the new one. In each case, what's left is a smaller case of the same fact.
import ./designs { suits }
import ./fillings { Limit, fillings, may_stop, spent, starting, starting_any }
import ./tastes { Tastes, max_hat_rows }

// The number of ways to shuffle two lists of these sizes together, by Pascal's triangle.
pub spec fn shuffles(a: Int, b: Int) -> Int {
  opaque

  decreases max(a + b, 0)

  if a < 0 or b < 0 { return 0 }
  if a == 0 and b == 0 { 1 } else { shuffles(a - 1, b) + shuffles(a, b - 1) }
}

// The signed number of ways to split this many rows of one color into this many blocks.
pub spec fn splits(tastes: Tastes, rows: Int, blocks: Int) -> Int {
  opaque

  decreases (max(rows, 0), max_hat_rows + 1)

  if blocks == 0 and rows == 0 { 1 } else { splits_up_to(tastes, rows, blocks, max_hat_rows) }
}

// The part of those whose last stripe has up to `width` rows. That stripe is a block of its own, or
// is stuck to the one before it, which flips the sign.
pub spec fn splits_up_to(tastes: Tastes, rows: Int, blocks: Int, width: Int) -> Int {
  opaque

  decreases (max(rows, 0), max(width, 0))

  if width <= 0 or rows <= 0 or blocks <= 0 { return 0 }
  thinner = splits_up_to(tastes, rows, blocks, width - 1)
  if not suits(tastes, width) { return thinner }
  thinner + splits(tastes, rows - width, blocks - 1) - splits(tastes, rows - width, blocks)
}

pub proof fn by_last_stripe(tastes: Tastes, rows: Int, blocks: Int, width: Int) {
  require width > 0 and blocks > 0
  claim splits_up_to(tastes, rows, blocks, width)
    == splits_up_to(tastes, rows, blocks, width - 1)
      + (if suits(tastes, width) {
        splits(tastes, rows - width, blocks - 1) - splits(tastes, rows - width, blocks)
      } else {
        0
      })
}

// Each block has a stripe, so there's no room for very many.
pub proof fn too_many_blocks(tastes: Tastes, rows: Int, blocks: Int, width: Int) {
  require rows < blocks * tastes.thinnest
  claim splits_up_to(tastes, rows, blocks, width) == 0
  claim if width == max_hat_rows { splits(tastes, rows, blocks) == 0 }
  decreases (max(rows, 0), max(width, 0))

  if width > 0 and rows > 0 and blocks > 0 {
    too_many_blocks(tastes, rows, blocks, width - 1)
    if suits(tastes, width) {
      too_many_blocks(tastes, rows - width, blocks - 1, max_hat_rows)
      too_many_blocks(tastes, rows - width, blocks, max_hat_rows)
    }
  }
}

pub proof fn no_more_blocks(tastes: Tastes, rows: Int) {
  require rows >= 0
  claim every blocks: Int {
    blocks <= rows / tastes.thinnest or splits(tastes, rows, blocks) == 0
  } by {
    if blocks > rows / tastes.thinnest { too_many_blocks(tastes, rows, blocks, max_hat_rows) }
  }
}

pub proof fn no_wider_stripe(tastes: Tastes, rows: Int, blocks: Int, width: Int) {
  require 0 <= rows <= width
  claim splits_up_to(tastes, rows, blocks, width) == splits_up_to(tastes, rows, blocks, rows)
  decreases width

  if width > rows { no_wider_stripe(tastes, rows, blocks, width - 1) }
}

// A line with some cuts, exactly `own_rows` of a new color, and `other_rows` of the other colors.
pub spec data Weave {
  tastes: Tastes,
  others: List<Limit>,
  own_rows: Int,
  other_rows: Int,
  cuts: Int,
}

// The ways to put the new color among the cuts in this many blocks.
pub spec fn Weave.placings(self, blocks: Int) -> Int {
  splits(@tastes, @own_rows, blocks) * shuffles(@cuts, blocks)
}

// The sum that counting works out, over each number of blocks below `end`. To the other colors, the
// blocks are more cuts.
pub spec fn Weave.total(self, end: Int) -> Int {
  opaque

  decreases max(end, 0)

  if end <= 0 { return 0 }
  @total(end - 1) + @term(end - 1)
}

pub spec fn Weave.term(self, blocks: Int) -> Int {
  @placings(blocks) * fillings(@tastes, @others, @other_rows, @cuts + blocks)
}

// The parts of that sum in which the line starts with one other color, with any of them, or with
// the new one.
spec fn Weave.other_first(self, end: Int, at: Int, width: Int) -> Int {
  opaque

  decreases max(end, 0)

  if end <= 0 { return 0 }
  @other_first(end - 1, at, width)
    + @placings(end - 1) * starting(@tastes, @others, @other_rows, @cuts + end - 1, at, width)
}

spec fn Weave.others_first(self, end: Int, colors: Int) -> Int {
  opaque

  decreases max(end, 0)

  if end <= 0 { return 0 }
  @others_first(end - 1, colors)
    + @placings(end - 1) * starting_any(@tastes, @others, @other_rows, @cuts + end - 1, colors)
}

pub spec fn Weave.own_first(self, end: Int, width: Int) -> Int {
  opaque

  decreases max(end, 0)

  if end <= 0 { return 0 }
  @own_first(end - 1, width)
    + splits_up_to(@tastes, @own_rows, end, width) * shuffles(@cuts, end - 1)
      * fillings(@tastes, @others, @other_rows, @cuts + end - 1)
}

spec fn Weave.after_cut(self) -> Weave { Weave { ..self, cuts: @cuts - 1 } }

spec fn Weave.after_own(self, width: Int) -> Weave { Weave { ..self, own_rows: @own_rows - width } }

spec fn Weave.after_other(self, at: Int, width: Int) -> Weave {
  Weave { ..self, others: spent(@others, at, width), other_rows: @other_rows - width }
}

// The sums come apart just as the fillings do.
proof fn other_first_by_stripe(weave: Weave, end: Int, at: Int, width: Int) {
  spec rest = weave.after_other(at, width)
  claim weave.other_first(end, at, width)
    == if width <= 0 {
      0
    } else {
      weave.other_first(end, at, width - 1)
        + (if suits(weave.tastes, width) {
          rest.total(end) - rest.other_first(end, at, max_hat_rows)
        } else {
          0
        })
    }

  decreases max(end, 0)

  if end > 0 {
    other_first_by_stripe(weave, end - 1, at, width)
    if width > 0 {
      fillings.by_first_stripe(
        weave.tastes,
        weave.others,
        weave.other_rows,
        weave.cuts + end - 1,
        at,
        width,
      )
    }
  }
}

proof fn own_first_by_stripe(weave: Weave, end: Int, width: Int) {
  spec rest = weave.after_own(width)
  claim weave.own_first(end, width)
    == if width <= 0 {
      0
    } else {
      weave.own_first(end, width - 1)
        + (if suits(weave.tastes, width) {
          rest.total(end) - rest.own_first(end, max_hat_rows)
        } else {
          0
        })
    }

  decreases max(end, 0)

  if end > 0 {
    own_first_by_stripe(weave, end - 1, width)
    if width > 0 { by_last_stripe(weave.tastes, weave.own_rows, end, width) }
  }
}

proof fn others_first_by_color(weave: Weave, end: Int, colors: Int) {
  claim weave.others_first(end, colors)
    == if colors <= 0 {
      0
    } else {
      weave.others_first(end, colors - 1) + weave.other_first(end, colors - 1, max_hat_rows)
    }

  decreases max(end, 0)

  if end > 0 { others_first_by_color(weave, end - 1, colors) }
}

// Pascal's rule says whether the first of the cuts and blocks is a cut or a block.
proof fn total_by_first_thing(weave: Weave, end: Int) {
  require end > 0 and weave.cuts >= 0

  spec is_empty = weave.own_rows == 0 and weave.other_rows == 0 and weave.cuts == 0
  claim weave.total(end)
    == (if is_empty and may_stop(weave.others) { 1 } else { 0 })
      + weave.after_cut().total(end)
      + weave.own_first(end - 1, max_hat_rows)
      + weave.others_first(end, weave.others.size)

  decreases end

  fillings.by_first_thing(weave.tastes, weave.others, weave.other_rows, weave.cuts + end - 1)
  if end > 1 { total_by_first_thing(weave, end - 1) }
}

proof fn nothing_to_weave(weave: Weave, end: Int, at: Int, width: Int) {
  spec rows = weave.own_rows + weave.other_rows
  claim if rows < 0 or weave.cuts < 0 { weave.total(end) == 0 }
  claim if rows <= 0 or weave.cuts < 0 {
    weave.own_first(end, width) == 0 and weave.other_first(end, at, width) == 0
  }

  decreases max(end, 0)

  if end > 0 { nothing_to_weave(weave, end - 1, at, width) }
}

pub spec fn exactly(rows: Int) -> Limit { Limit { fewest: rows, most: rows } }

// The other colors leave out the new one, which is at `own` on the card, and the sum goes on until
// there's no room for more blocks.
pub spec fn Weave.is_for(self, own: Int, end: Int) -> Bool {
  0 <= own < @others.size
    and @others[own] == exactly(0)
    and end > 0
    and @own_rows < end * @tastes.thinnest
}

pub spec fn Weave.limits(self, own: Int) -> [Limit] {
  require 0 <= own < @others.size

  @others.with_item_at(own, exactly(@own_rows))
}

pub spec fn Weave.rows(self) -> Int { @own_rows + @other_rows }

// The sum is the number of fillings that have the new color too. The next three lemmas show that
// for each way that the line can start.
pub proof fn adds_a_color(weave: Weave, own: Int, end: Int) {
  require weave.is_for(own, end)
  claim fillings(weave.tastes, weave.limits(own), weave.rows(), weave.cuts) == weave.total(end)
  decreases (max(weave.rows(), 0), max(weave.cuts + 1, 0), 2, 0)

  if weave.cuts < 0 {
    nothing_to_weave(weave, end, 0, 0)
  } else {
    fillings.by_first_thing(weave.tastes, weave.limits(own), weave.rows(), weave.cuts)
    total_by_first_thing(weave, end)
    adds_a_color(weave.after_cut(), own, end)
    any_color_first(weave, own, end, weave.others.size)
    too_many_blocks(weave.tastes, weave.own_rows, end, max_hat_rows)
  }
}

proof fn any_color_first(weave: Weave, own: Int, end: Int, colors: Int) {
  require weave.is_for(own, end) and 0 <= colors <= weave.others.size
  claim starting_any(weave.tastes, weave.limits(own), weave.rows(), weave.cuts, colors)
    == weave.others_first(end, colors)
      + (if own < colors { weave.own_first(end, max_hat_rows) } else { 0 })
  decreases (max(weave.rows(), 0), max(weave.cuts + 1, 0), 1, colors)

  others_first_by_color(weave, end, colors)
  if colors > 0 {
    any_color_first(weave, own, end, colors - 1)
    if colors - 1 == own {
      own_color_first(weave, own, end, max_hat_rows)
      others_lack_it(weave, own, end)
    } else {
      other_color_first(weave, own, end, colors - 1, max_hat_rows)
    }
  }
}

pub proof fn own_color_first(weave: Weave, own: Int, end: Int, width: Int) {
  require weave.is_for(own, end)
  claim starting(weave.tastes, weave.limits(own), weave.rows(), weave.cuts, own, width)
    == weave.own_first(end, width)
  decreases (max(weave.rows(), 0), max(weave.cuts + 1, 0), 0, max(width, 0))

  own_first_by_stripe(weave, end, width)
  nothing_to_weave(weave, end, own, width)
  if width > 0 and weave.rows() > 0 {
    own_color_first(weave, own, end, width - 1)
    rest = weave.after_own(width)

    // What's left after that stripe is a weave with fewer rows of the new color.
    prove spent(weave.limits(own), own, width) == rest.limits(own)
    adds_a_color(rest, own, end)
    own_color_first(rest, own, end, max_hat_rows)
  }
}

proof fn other_color_first(weave: Weave, own: Int, end: Int, at: Int, width: Int) {
  require weave.is_for(own, end) and 0 <= at < weave.others.size and at != own
  claim starting(weave.tastes, weave.limits(own), weave.rows(), weave.cuts, at, width)
    == weave.other_first(end, at, width)
  decreases (max(weave.rows(), 0), max(weave.cuts + 1, 0), 0, max(width, 0))

  other_first_by_stripe(weave, end, at, width)
  nothing_to_weave(weave, end, at, width)
  if width > 0 and weave.rows() > 0 {
    other_color_first(weave, own, end, at, width - 1)
    rest = weave.after_other(at, width)

    // What's left after that stripe is a weave with fewer rows of the other colors.
    prove spent(weave.limits(own), at, width) == rest.limits(own)
    adds_a_color(rest, own, end)
    other_color_first(rest, own, end, at, max_hat_rows)
  }
}

proof fn others_lack_it(weave: Weave, own: Int, end: Int) {
  require 0 <= own < weave.others.size and weave.others[own] == exactly(0)
  claim weave.other_first(end, own, max_hat_rows) == 0
  decreases max(end, 0)

  if end > 0 {
    others_lack_it(weave, own, end - 1)
    fillings.no_yarn_no_stripe(
      weave.tastes,
      weave.others,
      weave.other_rows,
      weave.cuts + end - 1,
      own,
      max_hat_rows,
    )
  }
}

// With no cuts, the fillings that don't start with the new color have their first gap filled.
pub spec fn Weave.first_gap_filled(self, end: Int) -> Int {
  opaque

  decreases max(end, 0)

  if end <= 0 { return 0 }
  @first_gap_filled(end - 1) + splits(@tastes, @own_rows, end - 1) * (
    fillings(@tastes, @others, @other_rows, end - 1)
      - fillings(@tastes, @others, @other_rows, end - 2)
  )
}

pub proof fn one_way_alone(size: Int) {
  require size >= 0
  claim shuffles(0, size) == 1 and shuffles(size, 0) == 1
}

proof fn gap_is_filled_or_not(weave: Weave, end: Int) {
  require weave.cuts == 0 and end > 0
  claim weave.first_gap_filled(end) == weave.total(end) - weave.own_first(end - 1, max_hat_rows)
  decreases end

  one_way_alone(end - 1)
  if end > 1 { gap_is_filled_or_not(weave, end - 1) }
}

// This is the sum that counts the hats under a stripe.
pub proof fn follows_own_color(weave: Weave, own: Int, end: Int) {
  require weave.is_for(own, end) and weave.cuts == 0
  claim fillings.following(weave.tastes, weave.limits(own), weave.rows(), 0, own)
    == weave.first_gap_filled(end)

  adds_a_color(weave, own, end)
  own_color_first(weave, own, end, max_hat_rows)
  gap_is_filled_or_not(weave, end)
  too_many_blocks(weave.tastes, weave.own_rows, end, max_hat_rows)
}

// This is how counting works out Pascal's triangle.
pub proof fn next_shuffles(a: Int, b: Int) {
  require a >= 0 and b > 0
  claim shuffles(a, b) * b == shuffles(a, b - 1) * (a + b)
  decreases a + b

  if a > 0 { next_shuffles(a - 1, b) }
  if b > 1 { next_shuffles(a, b - 1) }
}

// The triangle's numbers fit in an Int, since each row at most doubles them.
pub proof fn few_shuffles(a: Int, b: Int) {
  require a + b >= 0
  claim 0 <= shuffles(a, b) <= 1 << (a + b)
  decreases a + b

  if a + b > 0 {
    few_shuffles(a - 1, b)
    few_shuffles(a, b - 1)
  }
}

// Two lots of rows have room for no more stripes apart than together.
pub proof fn stripes_add_up(tastes: Tastes, a: Int, b: Int) {
  require a >= 0 and b >= 0
  claim a / tastes.thinnest + b / tastes.thinnest <= (a + b) / tastes.thinnest <= a + b
}
