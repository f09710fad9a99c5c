// How a gift's proceeds, which are what's left after tax and the store's fee, are shared out.
pub module

import ./money { Fraction, Money, Percent, Span, nearest, whole }

pub data Partner { name: Text, percent: Percent }

pub type Cohosts = List<Partner>
  where it.sum(cohost => cohost.percent.units) <= whole,
    "the co-hosts' percents add up to more than 100"

pub data Recipients {
  creator: Text,
  agency: Partner? = none,  // Its percent is of what the app leaves.
  cohosts: Cohosts = [],    // Each one's percent is of what the agency leaves.
}

pub data Payout { name: Text, amount: Money }

pub data Shares { app: Money, agency: Payout?, cohosts: List<Payout>, creator: Payout }

pub spec fn Shares.agency_cents(self) -> Int {
  if @agency is some(agency) { agency.amount.units } else { 0 }
}

pub spec fn Shares.cents(self) -> Int {
  @app.units + @agency_cents() + @cohosts.sum(cohost => cohost.amount.units) + @creator.amount.units
}

// Whether a share is less than a cent away from the exact percent of some cents.
pub spec fn is_near(share: Int, percent: Percent, cents: Int) -> Bool {
  (share * whole - cents * percent.units).abs() < whole
}

// Whether the app and the agency get the percents that were agreed.
pub spec fn Shares.follow(self, app_percent: Percent, to: Recipients) -> Bool {
  is_near(@app.units, app_percent, @cents())
    and is_near(@agency_cents(), to.agency?.percent else 0, @cents() - @app.units)
}

// Whether the shares go to just these recipients.
pub spec fn Shares.go_to(self, to: Recipients) -> Bool {
  @creator.name == to.creator
    and @agency?.name == to.agency?.name
    and @cohosts.size == to.cohosts.size
    and every at, cohost in @cohosts { cohost.name == to.cohosts[at].name }
}

// Shares out a span of the running total that these recipients have been sent.
pub fn share(proceeds: Span, app_percent: Percent, to: Recipients) -> Shares {
  claim result.cents() == proceeds.amount().units
  claim result.go_to(to)
  claim result.follow(app_percent, to)

  var left = proceeds
  app = left.deduct(Fraction.percent(app_percent))

  var agency: Payout? = none
  if to.agency is some(partner) {
    agency = Payout { name: partner.name, amount: left.deduct(Fraction.percent(partner.percent)) }
  }

  cohosts = pay_cohosts(edit left, to.cohosts)
  Shares { app, agency, cohosts, creator: Payout { name: to.creator, amount: left.amount() } }
}

// If each co-host's percent of the pool were rounded by itself, together they could come to more
// than the pool. So each takes a part of what's left: after one takes 20%, another's 20% is 20/80.
fn pay_cohosts(edit pool: Span, cohosts: Cohosts) -> List<Payout> {
  claim result.sum(payout => payout.amount.units) + pool.amount().units == (old pool).amount().units
  claim result.size == cohosts.size
  claim every at, payout in result { payout.name == cohosts[at].name }

  var payouts = List<Payout>(), unassigned = whole
  for cohost in cohosts {
    part = cohost.percent.units

    // Once all 100% is assigned, any other co-host has 0%, and 0/0 isn't a fraction.
    var amount: Money = 0
    if part > 0 {
      amount = pool.deduct(Fraction { numerator: part, denominator: unassigned })
    }

    unassigned -= part
    payouts.push(Payout { name: cohost.name, amount })
  }

  payouts
}
