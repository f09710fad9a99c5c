// Why rounding keeps the co-hosts' and the creator's shares near their percents.
part of sharing

// `cut` is one co-host's share of `pool`, taken when `left` remained and had drifted by `slack`.
proof fn rounding_adds_under_a_millionth(
  pool: Int,
  left: Int,
  cut: Int,
  part: Int,
  unassigned: Int,
  slack: Int,
) {
  require 0 < part <= unassigned
  require (left * whole - pool * unassigned).abs() <= slack * whole
  require (cut * unassigned - left * part).abs() < unassigned

  claim (cut * whole - pool * part).abs() * unassigned < (unassigned + slack * part) * whole
  claim ((left - cut) * whole - pool * (unassigned - part)).abs() < (slack + 1) * whole
}

// A co-host is off by at most a millionth, plus one for each co-host before them.
pub proof fn cohost_is_within_their_place(payouts: [Payout], cohosts: Cohosts, pool: Int, at: Int) {
  require pays_cohosts(payouts, cohosts, pool) and 0 <= at < cohosts.size

  spec part = cohosts[at].percent.units

  claim (payouts[at].amount.units * whole - pool * part).abs() <= (at + 1) * whole

  has_room_for(cohosts, at)
}

// Of any pool, each of any number of co-hosts on equal percents is owed their percent to within a
// millionth.
pub proof fn equal_cohosts_are_within_a_millionth(pool: Int, cohosts: Cohosts, at: Int) {
  require pool >= 0 and 0 <= at < cohosts.size and have_equal_percents(cohosts)

  claim is_near(owed_to_cohost(pool, cohosts, at), cohosts[0].percent, pool, 1)

  part = cohosts[0].percent.units
  if part > 0 {
    (low, high) = (pool * part / whole, (pool * part + whole - 1) / whole)
    next_share_stays_between(pool, cohosts, at, low, high)
    has_room_for(cohosts, at)
  }
}

proof fn equals_are_paid(payouts: [Payout], cohosts: Cohosts, start: Int, end: Int) {
  require 0 <= start <= end and payouts.size == cohosts.size
  require every at, payout in payouts {
    payout.amount.units == owed_to_cohost(end, cohosts, at) - owed_to_cohost(start, cohosts, at)
  }

  claim pays_equals(payouts, cohosts, end - start)

  if have_equal_percents(cohosts) {
    prove every at, payout in payouts {
      is_near(payout.amount.units, cohosts[0].percent, end - start, 2)
    } by {
      equal_cohosts_are_within_a_millionth(start, cohosts, at)
      equal_cohosts_are_within_a_millionth(end, cohosts, at)
    }
  }
}

// If the first co-host's exact share is between two neighboring millionths, so is each later one's.
proof fn next_share_stays_between(pool: Int, cohosts: Cohosts, at: Int, low: Int, high: Int) {
  require 0 <= at < cohosts.size and have_equal_percents(cohosts) and cohosts[0].percent > 0
  require 0 <= low <= high <= low + 1
  require low * whole <= pool * cohosts[0].percent.units <= high * whole

  spec part = cohosts[0].percent.units
  spec unassigned = unassigned_by(cohosts[..at])

  claim low * unassigned <= left_after(pool, cohosts[..at]) * part <= high * unassigned

  if at > 0 {
    next_share_stays_between(pool, cohosts, at - 1, low, high)
    has_room_for(cohosts, at)
    rounds_between(left_after(pool, cohosts[..at - 1]), part, unassigned + part, low, high)
  }
}

proof fn has_room_for(cohosts: Cohosts, at: Int) {
  require 0 <= at < cohosts.size

  claim cohosts[at].percent.units <= unassigned_by(cohosts[..at])
}

// Rounding a share moves the next equal one by at most as much, and away from the nearer millionth.
proof fn rounds_between(left: Int, part: Int, unassigned: Int, low: Int, high: Int) {
  require 0 < part <= unassigned and 0 <= low <= high <= low + 1
  require low * unassigned <= left * part <= high * unassigned

  spec cut = nearest(left, part, unassigned)

  claim low <= cut <= high
  claim if unassigned >= 2 * part {
    low * (unassigned - part) <= (left - cut) * part <= high * (unassigned - part)
  }
}

// However large the proceeds, rounding moves what the creator is owed by at most half a millionth
// for each other party. Both sides are in millionths, times `whole` for each of the three percents.
pub proof fn creator_keeps_their_percent(proceeds: Int, app_percent: Percent, to: Recipients) {
  require proceeds >= 0

  spec scale = whole * whole * whole
  spec after_app = whole - app_percent.units
  spec after_agency = whole - (to.agency?.percent else 0).units
  spec exact = proceeds * after_app * after_agency * unassigned_by(to.cohosts)

  claim 2 * (owed(:creator, proceeds, app_percent, to) * scale - exact).abs()
    <= (2 + to.cohosts.size) * scale

  left = proceeds - nearest(proceeds, app_percent.units, whole)
  pool = left - nearest(left, whole - after_agency, whole)
  cohosts_leave_their_percent(pool, to.cohosts, to.cohosts.size)

  // The agency's rounding is added to the app's, and then the co-hosts' to that.
  errors_add(left, proceeds * after_app, whole, 1, pool, after_agency, 1)
  errors_add(
    pool,
    proceeds * after_app * after_agency,
    whole * whole,
    2,
    left_after(pool, to.cohosts),
    unassigned_by(to.cohosts),
    to.cohosts.size,
  )
}

// `rough` is `halves` half millionths from `exact / scale`, and `next` is `more` from a part of
// `rough`.
proof fn errors_add(
  rough: Int,
  exact: Int,
  scale: Int,
  halves: Int,
  next: Int,
  part: Int,
  more: Int,
) {
  require scale > 0 and 0 <= part <= whole
  require 2 * (rough * scale - exact).abs() <= halves * scale
  require 2 * (next * whole - rough * part).abs() <= more * whole

  claim 2 * (next * scale * whole - exact * part).abs() <= (halves + more) * scale * whole

  prove 2 * ((rough * scale - exact) * part).abs() <= halves * scale * whole
}

proof fn cohosts_leave_their_percent(pool: Int, cohosts: Cohosts, count: Int) {
  require pool >= 0 and 0 <= count <= cohosts.size

  spec left = left_after(pool, cohosts[..count])

  claim left >= 0
    and 2 * (left * whole - pool * unassigned_by(cohosts[..count])).abs() <= count * whole

  if count > 0 {
    at = count - 1
    cohosts_leave_their_percent(pool, cohosts, at)
    if cohosts[at].percent > 0 {
      rounding_adds_half_a_millionth(
        pool,
        left_after(pool, cohosts[..at]),
        cohosts[at].percent.units,
        unassigned_by(cohosts[..at]),
        at,
      )
    }
  }
}

proof fn rounding_adds_half_a_millionth(
  pool: Int,
  left: Int,
  part: Int,
  unassigned: Int,
  halves: Int,
) {
  require left >= 0 and 0 < part <= unassigned
  require 2 * (left * whole - pool * unassigned).abs() <= halves * whole

  spec cut = nearest(left, part, unassigned)

  claim cut <= left
  claim 2 * ((left - cut) * whole - pool * (unassigned - part)).abs() <= (halves + 1) * whole

  drift = left * whole - pool * unassigned
  prove 2 * ((unassigned - part) * drift).abs() <= unassigned * halves * whole
}
