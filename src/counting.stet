// Counts hats without listing them.
//
// Going stripe by stripe would have to remember how much of each color is left, and a full bag has
// too many such states. So this goes color by color. Lay down one color's stripes, and they cut the
// hat into gaps for the other colors to fill. All that the other colors need to know is how many
// rows they have to fill, and how many cuts there are.
//
// A gap may stay empty, which would let two stripes of one color touch. Inclusion and exclusion
// takes those hats out again. A *block* is one or more stripes of a color that are stuck together,
// and each join in it flips its sign. A hat with touching stripes is then counted as often with a
// minus as with a plus, and every proper hat is counted once.
//
// designs.stet says what the counts should be, fillings.stet what the tables hold, and weaving.stet
// why adding a color this way is right.
import big { Integer }
import ./designs { hats_from, hats_under }
import ./fillings { Limit, fillings, following, limit_for, limited, limits_for }
import ./hat { Hat, Stripe, height }
import ./tastes { Tastes, max_hat_rows }
import ./weaving { Weave, exactly, shuffles, splits, splits_up_to }
import ./yarn { Bag, Color }

// A stripe that can come next, and how many finished hats go on that way.
pub data Tally { stripe: Stripe, hats: Integer }

pub spec fn is_in_order(tallies: [Tally]) -> Bool {
  every j in 0..tallies.size {
    every i in 0..j { tallies[i].stripe.is_before(tallies[j].stripe) }
  }
}

// Each of these has the right count, and isn't a dead end.
pub spec fn are_right(tallies: [Tally], hat: Hat) -> Bool {
  every tally in tallies {
    hat.can_take(tally.stripe) and tally.hats.value() == hats_under(hat, tally.stripe) > 0
  }
}

// The stripe is among these, unless no hat goes on with it.
pub spec fn accounts_for(tallies: [Tally], hat: Hat, stripe: Stripe) -> Bool {
  hats_under(hat, stripe) == 0 or any tally in tallies { tally.stripe == stripe }
}

pub fn count_hats(bag: Bag, tastes: Tastes) -> Integer {
  claim result.value() == hats_from(bag, tastes, [])

  hat = Hat.new(bag, tastes)
  blocks = Blocks.new(tastes, tastes.hat_rows)
  filled = Fillings.new(hat).with_colors(quotas_for(hat), blocks)
  prove filled.limits == limits_for(hat)
  proof fillings.hats_are_fillings(limits_for(hat), bag, tastes, [])
  filled.ways[tastes.hat_rows][0]
}

// Whether `count_hats` takes no more than a few milliseconds. For each color, it loops over rows
// and over blocks, twice each.
pub fn is_quick(bag: Bag, tastes: Tastes) -> Bool {
  max_blocks = tastes.hat_rows / tastes.thinnest
  bag.colors().size * (tastes.hat_rows * max_blocks).pow(2) <= 4_000_000
}

// Returns each next stripe that leads to a finished hat, by color and then from thin to thick.
pub fn tally_next_stripes(hat: Hat) -> List<Tally> {
  claim are_right(result, hat) and is_in_order(result)
  claim every stripe: Stripe { accounts_for(result, hat, stripe) } by {
    fillings.refusal_loses_no_hat(hat, stripe)
  }

  tally_colors(hat, quotas_for(hat), Fillings.new(hat), Blocks.new(hat.tastes, hat.rows_to_go()))
}

// The rest of a hat takes from `fewest` to `most` rows of this color.
data Quota { color: Color, fewest: Int, most: Int }

spec fn Quota.limit(self) -> Limit { Limit { fewest: @fewest, most: @most } }

spec fn has_color(quotas: [Quota], at: Int) -> Bool {
  any quota in quotas { Int(quota.color) == at }
}

spec fn is_by_color(quotas: [Quota]) -> Bool {
  every j in 0..quotas.size {
    every i in 0..j { Int(quotas[i].color) < Int(quotas[j].color) }
  }
}

fn quotas_for(hat: Hat) -> List<Quota> {
  claim is_by_color(result)
  claim every quota in result { quota.limit() == limit_for(hat, quota.color) }
  claim every at in 0..Color.all.size { has_color(result, at) or limits_for(hat)[at] == exactly(0) }

  var quotas = List<Quota>()
  for done, color in Color.all {
    invariant every quota in quotas {
      Int(quota.color) < done and quota.limit() == limit_for(hat, quota.color)
    }

    if hat.yarn_left(color) == 0 { continue }
    fewest = if hat.still_needs(color) { 1 } else { 0 }
    quotas.push(Quota { color, fewest, most: min(hat.yarn_left(color), hat.rows_to_go()) })
  }

  quotas
}

// `others` has every color but those in `quotas`. Each color needs the fillings of all the rest,
// and halving the list lets them share most of that work.
fn tally_colors(hat: Hat, quotas: [Quota], others: Fillings, blocks: Blocks) -> List<Tally> {
  proved require is_by_color(quotas) and others.is_for(hat) and others.matches(blocks)
  proved require every quota in quotas {
    quota.limit() == limit_for(hat, quota.color) and others.limits[Int(quota.color)] == exactly(0)
  }

  proved require every at in 0..Color.all.size {
    has_color(quotas, at) or others.limits[at] == limits_for(hat)[at]
  }

  claim are_right(result, hat) and is_in_order(result)
  claim every tally in result { has_color(quotas, Int(tally.stripe.color)) }
  claim every stripe: Stripe {
    if has_color(quotas, Int(stripe.color)) { accounts_for(result, hat, stripe) }
  }

  if quotas.is_empty() { return [] }
  if quotas is [quota] { return tally_color(hat, quota, others, blocks) }

  front = quotas[..quotas.size / 2]
  back = quotas[quotas.size / 2..]
  tally_colors(hat, front, others.with_colors(back, blocks), blocks)
    + tally_colors(hat, back, others.with_colors(front, blocks), blocks)
}

// Whether the table is made for the rest of this hat.
spec fn Fillings.is_for(self, hat: Hat) -> Bool {
  @tastes == hat.tastes and @ways.size == hat.tastes.hat_rows - height(hat.stripes) + 1
}

spec fn Fillings.matches(self, blocks: Blocks) -> Bool {
  blocks.tastes == @tastes and blocks.ways.size == @ways.size
}

// Whether this color isn't in the table yet, and has no more rows than the table does.
spec fn Fillings.can_add(self, quota: Quota) -> Bool {
  @limits[Int(quota.color)] == exactly(0) and quota.fewest >= 0 and quota.most < @ways.size
}

// Whether these are the fillings of all the hat's colors but one.
spec fn Fillings.lacks_only(self, color: Color, hat: Hat) -> Bool {
  @is_for(hat) and @limits == limited(limits_for(hat), Int(color), 0, 0)
}

fn tally_color(hat: Hat, quota: Quota, others: Fillings, blocks: Blocks) -> List<Tally> {
  proved require quota.limit() == limit_for(hat, quota.color)
  proved require others.lacks_only(quota.color, hat) and others.matches(blocks)
  claim are_right(result, hat) and is_in_order(result)
  claim every tally in result { tally.stripe.color == quota.color }
  claim every stripe: Stripe {
    if stripe.color == quota.color { accounts_for(result, hat, stripe) }
  } by {
    fillings.refusal_loses_no_hat(hat, stripe)
  }

  var tallies = List<Tally>()
  for rows in 1..quota.most + 1 {
    invariant every tally in tallies {
      tally.stripe.color == quota.color and tally.stripe.rows < rows
    }

    invariant every thinner: Stripe {
      if thinner.color == quota.color and thinner.rows < rows {
        accounts_for(tallies, hat, thinner)
      }
    }

    stripe = Stripe { color: quota.color, rows }
    if not hat.can_take(stripe) { continue }

    hats = count_under(hat, stripe, quota, others, blocks)
    if not hats.is_zero() { tallies.push(Tally { stripe, hats }) }
  }

  tallies
}

// Counts the hats that go on with this stripe, by how many more rows its color has later.
fn count_under(
  hat: Hat,
  stripe: Stripe,
  quota: Quota,
  others: Fillings,
  blocks: Blocks,
) -> Integer {
  proved require hat.can_take(stripe) and quota.limit() == limit_for(hat, stripe.color)
  proved require others.lacks_only(stripe.color, hat) and others.matches(blocks)
  claim result.value() == hats_under(hat, stripe)

  to_go = hat.rows_to_go() - stripe.rows
  spec own = Int(stripe.color)
  spec fewest = quota.fewest - stripe.rows
  var hats = Integer.from_int(0)
  proof {
    fillings.hopeless_limit(hat.tastes, limited(others.limits, own, fewest, -1), to_go, 0, own)
    fillings.hopeless_start(
      hat.tastes,
      limited(others.limits, own, fewest, -1),
      to_go,
      0,
      own,
      own,
      max_hat_rows,
    )
  }

  for later_rows in 0..quota.most - stripe.rows + 1 {
    invariant hats.value()
      == following(hat.tastes, limited(others.limits, own, fewest, later_rows - 1), to_go, 0, own)

    spec fewer = hats.value()
    spec weave = others.weave(later_rows, to_go, 0)
    for count, ways in blocks.ways[later_rows] {
      invariant hats.value() == fewer + weave.first_gap_filled(count)

      proof weaving.stripes_add_up(hat.tastes, later_rows, stripe.rows)

      // Another color has to come straight after this stripe.
      hats = hats.add(ways.mul(others.with_first_gap_filled(to_go - later_rows, count)))
    }

    proof {
      range = Limit { fewest, most: later_rows }
      weaving.follows_own_color(weave, own, blocks.ways[later_rows].size)
      fillings.most_or_fewer(hat.tastes, others.limits, to_go, 0, own, range)
      fillings.most_or_fewer_start(
        hat.tastes,
        others.limits,
        to_go,
        0,
        own,
        range,
        own,
        max_hat_rows,
      )
    }
  }

  prove fillings.spent(limits_for(hat), own, stripe.rows)
    == limited(others.limits, own, fewest, quota.most - stripe.rows)
  proof fillings.hats_under_follow(hat, stripe)
  hats
}

// `ways[rows][count]` is the signed number of ways to split that many rows of one color into that
// many blocks.
type Blocks { ways: List<List<Integer>>, tastes: ProofOnly<Tastes> }
  claim every rows, row in @ways { are_splits(row, @tastes, rows) }

spec fn are_splits(row: [Integer], tastes: Tastes, rows: Int) -> Bool {
  row.size == rows / tastes.thinnest + 1
    and every count, ways in row { ways.value() == splits(tastes, rows, count) }
}

fn Blocks.new(tastes: Tastes, max_rows: Int) -> Blocks {
  proved require 0 <= max_rows <= max_hat_rows
  claim result.tastes == tastes and result.ways.size == max_rows + 1

  var ways: List<List<Integer>> = [[Integer.from_int(1)]]
  for rows in 1..=max_rows {
    invariant ways.size == rows and every fewer, row in ways { are_splits(row, tastes, fewer) }

    ways.push(next_splits(ways, tastes))
  }

  Blocks { ways, tastes: proof_only(tastes) }
}

// Works out the next row of the table.
fn next_splits(ways: [List<Integer>], tastes: Tastes) -> List<Integer> {
  proved require 0 < ways.size <= max_hat_rows
  proved require every fewer, row in ways { are_splits(row, tastes, fewer) }
  claim are_splits(result, tastes, ways.size)

  rows = ways.size
  var next = List.filled(rows / tastes.thinnest + 1, Integer.from_int(0))
  for last_stripe in 1..rows + 1 {
    invariant next.size == rows / tastes.thinnest + 1
    invariant every i in 0..next.size {
      next[i].value() == splits_up_to(tastes, rows, i, last_stripe - 1)
    }

    if not tastes.allows_stripe_of(last_stripe) { continue }
    spec below = rows - last_stripe
    for count, before in ways[rows - last_stripe] {
      invariant next.size == rows / tastes.thinnest + 1
      invariant every i in 0..next.size {
        next[i].value()
          == splits_up_to(tastes, rows, i, last_stripe - 1)
            + (if 0 < i <= count { splits(tastes, below, i - 1) } else { 0 })
            - (if 0 < i < count { splits(tastes, below, i) } else { 0 })
      }

      // The last stripe begins a new block, or is stuck to the block before it.
      next[count + 1] = next[count + 1].add(before)
      if count > 0 { next[count] = next[count].sub(before) }
    }

    proof weaving.no_more_blocks(tastes, below)
  }

  prove every i in 0..next.size { next[i].value() == splits(tastes, rows, i) } by {
    weaving.no_wider_stripe(tastes, rows, i, max_hat_rows)
  }

  next
}

// `ways[rows][cuts]` is the number of ways for some colors to fill that many rows, spread over the
// `cuts + 1` gaps that other colors leave. It only goes up to the most cuts that the hat's other
// rows could make.
type Fillings {
  ways: List<List<Integer>>,
  tastes: ProofOnly<Tastes>,
  limits: ProofOnly<List<Limit>>,
}
  claim @limits.size == Color.all.size and @ways.size <= max_hat_rows + 1
  claim has_room_for_cuts(@ways, @tastes)
  claim are_fillings(@ways, @tastes, @limits)

spec fn has_room_for_cuts(ways: [List<Integer>], tastes: Tastes) -> Bool {
  every rows in 0..ways.size {
    ways[rows].size == (ways.size - 1 - rows) / tastes.thinnest + 1
  }
}

spec fn are_fillings(ways: [List<Integer>], tastes: Tastes, limits: [Limit]) -> Bool {
  every rows in 0..ways.size {
    every cuts in 0..ways[rows].size {
      ways[rows][cuts].value() == fillings(tastes, limits, rows, cuts)
    }
  }
}

spec fn no_colors() -> [Limit] { range_list(0, Color.all.size).map(_ => exactly(0)) }

// With no colors, there's one way to fill no rows, and no way to fill more.
fn Fillings.new(hat: Hat) -> Fillings {
  claim result.is_for(hat) and result.limits == no_colors()

  ways = List.filled_by(hat.rows_to_go() + 1, rows => {
    max_cuts = (hat.rows_to_go() - rows) / hat.tastes.thinnest
    List.filled(max_cuts + 1, Integer.from_int(if rows == 0 { 1 } else { 0 }))
  })

  prove every rows in 0..ways.size {
    every cuts in 0..ways[rows].size {
      ways[rows][cuts].value() == fillings(hat.tastes, no_colors(), rows, cuts)
    }
  } by {
    fillings.only_cuts(hat.tastes, no_colors(), rows, cuts)
  }

  Fillings { ways, tastes: proof_only(hat.tastes), limits: proof_only(no_colors()) }
}

fn Fillings.with_colors(self, quotas: [Quota], blocks: Blocks) -> Fillings {
  proved require @matches(blocks) and is_by_color(quotas)
  proved require every quota in quotas { @can_add(quota) }
  claim result.matches(blocks)
  claim every quota in quotas { result.limits[Int(quota.color)] == quota.limit() }
  claim every at in 0..Color.all.size { has_color(quotas, at) or result.limits[at] == @limits[at] }

  var filled = self
  for quota in quotas { filled = filled.with_color(quota, blocks) }
  filled
}

spec fn Fillings.weave(self, own_rows: Int, rows: Int, cuts: Int) -> Weave {
  Weave { tastes: @tastes, others: @limits, own_rows, other_rows: rows - own_rows, cuts }
}

// The new color's blocks go among the cuts in any order, and are then cuts themselves.
fn Fillings.with_color(self, quota: Quota, blocks: Blocks) -> Fillings {
  spec own = Int(quota.color)
  proved require @matches(blocks) and @can_add(quota)
  claim result.matches(blocks) and result.limits == limited(@limits, own, quota.fewest, quota.most)

  var ways = @ways.map(row => List.filled(row.size, Integer.from_int(0)))
  proof fillings.always_hopeless(
    @tastes,
    limited(@limits, own, quota.fewest, min(quota.fewest - 1, quota.most)),
    own,
  )
  for own_rows in quota.fewest..quota.most + 1 {
    // The table keeps its shape, and has the fillings with fewer rows of the new color.
    invariant ways.size == @ways.size and has_room_for_cuts(ways, @tastes)
    invariant are_fillings(
      ways,
      @tastes,
      limited(@limits, own, quota.fewest, min(own_rows - 1, quota.most)),
    )

    spec fewer = ways
    for count, signed_ways in blocks.ways[own_rows] {
      invariant every rows in 0..ways.size {
        every cuts in 0..ways[rows].size {
          ways[rows][cuts].value()
            == fewer[rows][cuts].value() + @weave(own_rows, rows, cuts).total(count)
        }
      }

      if not signed_ways.is_zero() { @add_placings(edit ways, own_rows, count, signed_ways) }
    }

    prove every rows in 0..ways.size {
      every cuts in 0..ways[rows].size {
        ways[rows][cuts].value()
          == fillings(@tastes, limited(@limits, own, quota.fewest, own_rows), rows, cuts)
      }
    } by {
      weaving.adds_a_color(@weave(own_rows, rows, cuts), own, blocks.ways[own_rows].size)
      fillings.most_or_fewer(@tastes, @limits, rows, cuts, own, Limit {
        fewest: quota.fewest,
        most: own_rows,
      })
    }
  }

  Fillings {
    ways,
    tastes: @tastes,
    limits: proof_only(limited(@limits, own, quota.fewest, quota.most)),
  }
}

// Adds the fillings in which the new color has this many rows, in `count` blocks.
fn Fillings.add_placings(
  self,
  edit ways: List<List<Integer>>,
  own_rows: Int,
  count: Int,
  signed_ways: Integer,
) {
  proved require ways.size == @ways.size and has_room_for_cuts(ways, @tastes)
  proved require 0 <= own_rows < ways.size and 0 <= count <= own_rows / @tastes.thinnest
  proved require signed_ways.value() == splits(@tastes, own_rows, count)
  claim ways.size == @ways.size and has_room_for_cuts(ways, @tastes)
  claim every r in 0..ways.size {
    every c in 0..ways[r].size {
      ways[r][c].value() == (old ways)[r][c].value() + @weave(own_rows, r, c).term(count)
    }
  }

  for cuts in 0..ways[own_rows].size {
    invariant every r in 0..ways.size {
      every c in 0..ways[r].size {
        ways[r][c].value()
          == (old ways)[r][c].value()
            + (if c < cuts { @weave(own_rows, r, c).term(count) } else { 0 })
      }
    }

    placings = signed_ways.mul_int(interleavings(cuts, count))
    for rows in own_rows..ways.size {
      invariant every r in 0..ways.size {
        every c in 0..ways[r].size {
          ways[r][c].value()
            == (old ways)[r][c].value()
              + (if c < cuts or (c == cuts and r < rows) {
                @weave(own_rows, r, c).term(count)
              } else {
                0
              })
        }
      }

      if cuts >= ways[rows].size { break }

      proof weaving.stripes_add_up(@tastes, ways.size - 1 - rows, own_rows)
      rest = @ways[rows - own_rows][cuts + count]
      if not rest.is_zero() { ways[rows][cuts] = ways[rows][cuts].add(placings.mul(rest)) }
    }
  }

  // Later rows have no more cuts than this one, so the loops reached them all.
  prove every r in own_rows..ways.size { ways[r].size <= ways[own_rows].size }
}

// Leaves out the fillings in which the gap before the first cut is empty. There are as many of
// those as there are fillings with one cut fewer.
fn Fillings.with_first_gap_filled(self, rows: Int, cuts: Int) -> Integer {
  proved require 0 <= rows < @ways.size and 0 <= cuts < @ways[rows].size
  claim result.value()
    == fillings(@tastes, @limits, rows, cuts) - fillings(@tastes, @limits, rows, cuts - 1)

  if cuts == 0 { @ways[rows][0] } else { @ways[rows][cuts].sub(@ways[rows][cuts - 1]) }
}

// The number of ways to shuffle two lists of these sizes together, keeping each in its own order.
fn interleavings(a: Int, b: Int) -> Int {
  proved require a >= 0 and b >= 0 and a + b <= max_hat_rows
  claim result == shuffles(a, b)

  var ways = 1
  proof weaving.one_way_alone(a)
  for i in 1..b + 1 {
    invariant ways == shuffles(a, i - 1)

    proof weaving.next_shuffles(a, i)
    proof weaving.few_shuffles(a, i - 1)
    prove 0 <= ways <= 1 << max_hat_rows
    ways = ways * (a + i) / i
  }

  ways
}
