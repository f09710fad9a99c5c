// Rounds amounts to whole cents, so that they still add up to a total.

import ./money { Money, Price, millionths_per_cent }

// Rounds each amount down, and then hands out the cents that are still needed, one each, to those
// that lost most. On a tie, the earlier one wins.
pub fn round_to_total(exact: [Money], total: Price) -> List<Price> {
  var rounded = exact.map(amount => Price.units(amount.units / millionths_per_cent))
  needed = total.units - rounded.sum(amount => amount.units)

  var by_loss = List.filled_by(exact.size, at => at)
  by_loss.sort_by_int(at => -(exact[at].units % millionths_per_cent))
  for at in by_loss[..needed] { rounded[at] += 0.01 }

  rounded
}
