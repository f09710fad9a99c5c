// How a gift's proceeds, which are what's left after tax and the store's fee, are shared out.
pub module

part proofs/sharing

import ./money { Fraction, Money, Percent, Span, nearest, whole }
import ./names { Name }

pub data Partner { name: Name, percent: Percent }

pub type Cohosts = List<Partner>
  where it.sum(cohost => cohost.percent.units) <= whole,
    "the co-hosts' percents add up to more than 100"

const no_cohosts: Cohosts = []

pub data Recipients {
  creator: Name,
  agency: Partner? = none,        // Its percent is of what the app leaves.
  cohosts: Cohosts = no_cohosts,  // Each one's percent is of what the agency leaves.
}

pub data Payout { name: Name, amount: Money }

pub data Shares { app: Money, agency: Payout?, cohosts: List<Payout>, creator: Payout }

pub spec fn Shares.agency_millionths(self) -> Int {
  if @agency is some(agency) { agency.amount.units } else { 0 }
}

pub spec fn Shares.millionths(self) -> Int {
  @app.units
    + @agency_millionths()
    + @cohosts.sum(cohost => cohost.amount.units)
    + @creator.amount.units
}

// A co-host is named by their place in the list, counting from 0.
pub type Party = app | agency | cohost(Int) | creator

pub spec fn Shares.millionths_to(self, party: Party) -> Int {
  match party {
    :app => @app.units
    :agency => @agency_millionths()
    :cohost(at) => if 0 <= at < @cohosts.size { @cohosts[at].amount.units } else { 0 }
    :creator => @creator.amount.units
  }
}

// The millionths that a party would get from a single gift with these proceeds.
pub spec fn owed(party: Party, proceeds: Int, app_percent: Percent, to: Recipients) -> Int {
  claim if proceeds == 0 { result == 0 }

  app = nearest(proceeds, app_percent.units, whole)
  agency = nearest(proceeds - app, (to.agency?.percent else 0).units, whole)
  pool = proceeds - app - agency
  match party {
    :app => app
    :agency => agency
    :cohost(at) => owed_to_cohost(pool, to.cohosts, at)
    :creator => left_after(pool, to.cohosts)
  }
}

spec fn owed_to_cohost(pool: Int, cohosts: [Partner], at: Int) -> Int {
  if not 0 <= at < cohosts.size { return 0 }
  nearest(left_after(pool, cohosts[..at]), cohosts[at].percent.units, unassigned_by(cohosts[..at]))
}

// The millionths of a pool that these co-hosts leave.
spec fn left_after(pool: Int, cohosts: [Partner]) -> Int {
  claim if pool == 0 { result == 0 }

  last = cohosts.last() else return pool
  earlier = cohosts[..cohosts.size - 1]
  left = left_after(pool, earlier)
  left - nearest(left, last.percent.units, unassigned_by(earlier))
}

pub spec fn unassigned_by(cohosts: [Partner]) -> Int {
  whole - cohosts.sum(cohost => cohost.percent.units)
}

// Whether a share is less than `slack` millionths away from the exact percent of a total.
pub spec fn is_near(share: Int, percent: Percent, total: Int, slack: Int) -> Bool {
  (share * whole - total * percent.units).abs() < slack * whole
}

// Whether everyone gets the percent that was agreed. The creator gets what the co-hosts leave, so
// each of them can move that by a millionth.
pub spec fn Shares.follow(self, app_percent: Percent, to: Recipients) -> Bool {
  after_app = @millionths() - @app.units
  pool = after_app - @agency_millionths()
  is_near(@app.units, app_percent, @millionths(), 1)
    and is_near(@agency_millionths(), to.agency?.percent else 0, after_app, 1)
    and pays_cohosts(@cohosts, to.cohosts, pool)
    and pays_equals(@cohosts, to.cohosts, pool)
    and (@creator.amount.units * whole - pool * unassigned_by(to.cohosts)).abs()
      <= to.cohosts.size * whole
}

// A co-host's own rounding moves their share by under a millionth. Each co-host before them moves
// what's left by under a millionth too, and they bear only their own part of that.
pub spec fn pays_cohosts(payouts: [Payout], cohosts: [Partner], pool: Int) -> Bool {
  payouts.size == cohosts.size and every at, payout in payouts {
    part = cohosts[at].percent.units
    is_cohosts_part(payout.amount.units, pool, part, unassigned_by(cohosts[..at]), at)
  }
}

// Whether a share is less than `1 + earlier * part / unassigned` millionths from its part of the
// pool.
spec fn is_cohosts_part(share: Int, pool: Int, part: Int, unassigned: Int, earlier: Int) -> Bool {
  opaque
  error = (share * whole - pool * part).abs()
  if part == 0 { error == 0 } else { error * unassigned < (unassigned + earlier * part) * whole }
}

spec fn have_equal_percents(cohosts: [Partner]) -> Bool {
  every cohost in cohosts { cohost.percent == cohosts[0].percent }
}

// Co-hosts on equal percents don't add to one another's error, however many there are. A receipt
// is the difference of two totals, and each of those is less than a millionth off.
spec fn pays_equals(payouts: [Payout], cohosts: [Partner], pool: Int) -> Bool {
  if have_equal_percents(cohosts) {
    every payout in payouts { is_near(payout.amount.units, cohosts[0].percent, pool, 2) }
  }
}

// Whether the shares go to just these recipients.
pub spec fn Shares.go_to(self, to: Recipients) -> Bool {
  @creator.name == to.creator
    and @agency?.name == to.agency?.name
    and @cohosts.size == to.cohosts.size
    and every at, cohost in @cohosts { cohost.name == to.cohosts[at].name }
}

// Shares out a span of the running total that these recipients have been sent.
pub fn share(proceeds: Span, app_percent: Percent, to: Recipients) -> Shares {
  claim result.millionths() == proceeds.amount().units
  claim result.go_to(to)
  claim result.follow(app_percent, to)
  claim every party: Party {
    result.millionths_to(party)
      == owed(party, proceeds.end.units, app_percent, to)
        - owed(party, proceeds.start.units, app_percent, to)
  }

  var left = proceeds
  app = left.deduct(Fraction.percent(app_percent))

  var agency: Payout? = none
  if to.agency is some(partner) {
    agency = Payout { name: partner.name, amount: left.deduct(Fraction.percent(partner.percent)) }
  }

  cohosts = pay_cohosts(edit left, to.cohosts)
  Shares { app, agency, cohosts, creator: Payout { name: to.creator, amount: left.amount() } }
}

// If each co-host's percent of the pool were rounded by itself, together they could come to more
// than the pool. So each takes a part of what's left: after one takes 20%, another's 20% is 20/80.
fn pay_cohosts(edit pool: Span, cohosts: Cohosts) -> List<Payout> {
  spec start = (old pool).start.units
  spec end = (old pool).end.units

  claim result.sum(payout => payout.amount.units) + pool.amount().units == (old pool).amount().units
  claim pays_cohosts(result, cohosts, end - start)
  claim pays_equals(result, cohosts, end - start) by {
    equals_are_paid(result, cohosts, start, end)
  }

  claim (pool.amount().units * whole - (end - start) * unassigned_by(cohosts)).abs()
    <= cohosts.size * whole
  claim every index, payout in result { payout.name == cohosts[index].name }
  claim every index, payout in result {
    payout.amount.units
      == owed_to_cohost(end, cohosts, index) - owed_to_cohost(start, cohosts, index)
  }

  claim pool.amount().units == left_after(end, cohosts) - left_after(start, cohosts)

  spec total = pool.amount().units
  var payouts = List<Payout>(), unassigned = whole
  for at, cohost in cohosts {
    // What's left has drifted from its exact value by at most a millionth for each co-host so far.
    invariant (pool.amount().units * whole - total * unassigned).abs() <= at * whole

    // The co-hosts so far are paid, and each end of the span is what they'd leave of that total.
    invariant pays_cohosts(payouts, cohosts[..at], total)
    invariant unassigned == unassigned_by(cohosts[..at])
    invariant pool.start.units == left_after(start, cohosts[..at])
    invariant pool.end.units == left_after(end, cohosts[..at])

    spec left = pool.amount().units
    part = cohost.percent.units

    // Once all 100% is assigned, any other co-host has 0%, and 0/0 isn't a fraction.
    var amount: Money = 0
    if part > 0 {
      amount = pool.deduct(Fraction { numerator: part, denominator: unassigned })
      proof rounding_adds_under_a_millionth(total, left, amount.units, part, unassigned, at)
    }

    // This step makes the proof much quicker.
    prove is_cohosts_part(amount.units, total, part, unassigned, at)
    unassigned -= part
    payouts.push(Payout { name: cohost.name, amount })
  }

  payouts
}
