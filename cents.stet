// Rounds a statement's lines to whole cents, so that they still add up to a total.

import ./money { Money, Price, millionths_per_cent }

pub spec fn is_within_a_cent(cents: Int, millionths: Int) -> Bool {
  (cents * millionths_per_cent - millionths).abs() < millionths_per_cent
}

// Rounds each amount down, and then hands out the cents that are still needed, one each, to those
// that lost most. On a tie, the earlier one wins.
pub fn round_to_total(exact: [Money], total: Price) -> List<Price> {
  proved require is_within_a_cent(total.units, exact.sum(amount => amount.units))

  claim result.size == exact.size
  claim result.sum(amount => amount.units) == total.units
  claim every at, amount in result { is_within_a_cent(amount.units, exact[at].units) }

  var rounded = exact.map(amount => Price.units(amount.units / millionths_per_cent))
  prove rounded.sum(amount => amount.units) * millionths_per_cent
      + exact.sum(amount => loss(amount))
    == exact.sum(amount => amount.units)
  prove rounded.sum(amount => amount.units) <= total.units
  needed = total.units - rounded.sum(amount => amount.units)

  var by_loss = List.filled_by(exact.size, at => at)
  prove by_loss == range_list(0, exact.size)
  prove by_loss.sum(at => loss(exact[at])) == exact.sum(amount => loss(amount))
  by_loss.sort_by_int(at => -loss(exact[at]))
  prove every at in by_loss { 0 <= at < exact.size }
  prove every j in 0..by_loss.size {
    every i in 0..j { by_loss[i] != by_loss[j] }
  }

  prove by_loss.sum(at => loss(exact[at])) == exact.sum(amount => loss(amount))
  spec losses = by_loss.map(at => loss(exact[at]))
  proof enough_have_lost(losses, needed)
  for turn, at in by_loss[..needed] {
    invariant rounded.size == exact.size
    invariant rounded.sum(amount => amount.units) + needed - turn == total.units
    invariant every later in by_loss[turn..] {
      rounded[later].units == exact[later].units / millionths_per_cent
    }

    invariant every each, amount in rounded { is_within_a_cent(amount.units, exact[each].units) }

    prove losses[turn] > 0
    rounded[at] += 0.01
  }

  rounded
}

// The millionths that an amount loses by being rounded down.
fn loss(amount: Money) -> Int { amount.units % millionths_per_cent }

// Each amount loses less than a cent, so no cent has to go to one that lost nothing.
proof fn enough_have_lost(losses: [Int], needed: Int) {
  require every lost in losses { 0 <= lost < millionths_per_cent }
  require every j in 0..losses.size {
    every i in 0..j { losses[i] >= losses[j] }
  }

  require is_within_a_cent(needed, losses.sum())

  claim 0 <= needed <= losses.size
  claim every at in 0..needed { losses[at] > 0 }

  // The amounts ahead of the last cent can't have lost it all, so the next has lost something.
  if needed > 0 {
    prove losses[..needed - 1].sum() <= (needed - 1) * millionths_per_cent
    prove losses[needed - 1..].sum() > 0
    prove any lost in losses[needed - 1..] { lost > 0 }
  }
}
