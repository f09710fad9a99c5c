// The running total of each deal, which keeps rounding from eating a share of many small gifts.
pub module

import ./money { Money, Percent, Span }
import ./sharing { Party, Recipients, Shares, owed }
import ./sums { only_if }

// Gifts with the same Deal are shared in the same way, so they're rounded as one running total.
data Deal { app_percent: Percent, to: Recipients }

// How one gift was shared out. Only proofs keep these.
pub data Settlement { app_percent: Percent, to: Recipients, shares: Shares }

// This doesn't use Deal, so that a slip in that key can't change what's claimed.
spec fn Settlement.is_under(self, app_percent: Percent, to: Recipients) -> Bool {
  @app_percent == app_percent and @to == to
}

pub spec fn proceeds_in(settled: [Settlement]) -> Int {
  settled.sum(gift => gift.shares.millionths())
}

// The millionths that have been shared out under one deal.
pub spec fn proceeds_under(settled: [Settlement], app_percent: Percent, to: Recipients) -> Int {
  settled.sum(gift => only_if(gift.is_under(app_percent, to), gift.shares.millionths()))
}

// The millionths that one party has been paid under one deal.
pub spec fn paid_under(
  settled: [Settlement],
  app_percent: Percent,
  to: Recipients,
  party: Party,
) -> Int {
  settled.sum(gift => only_if(gift.is_under(app_percent, to), gift.shares.millionths_to(party)))
}

// Under every deal, the gifts together have paid everyone what one gift of all their proceeds
// would.
pub spec fn pay_as_one_gift(settled: [Settlement]) -> Bool {
  every app_percent: Percent, to: Recipients, party: Party {
    paid_under(settled, app_percent, to, party)
      == owed(party, proceeds_under(settled, app_percent, to), app_percent, to)
  }
}

pub type Deals { proceeds_so_far: Map<Deal, Money>, settled: ProofOnly<List<Settlement>> }
  claim every deal: Deal {
    (@proceeds_so_far.get(deal) else 0).units == proceeds_under(@settled, deal.app_percent, deal.to)
  }
  claim pay_as_one_gift(@settled)

// Code can't compare `settled`, so without this a Viewer would have no `==`.
pub Deals is Equal {
  fn equals(self, other: Deals) -> Bool { @proceeds_so_far == other.proceeds_so_far }
}

// Every gift so far, oldest first.
pub spec fn Deals.settlements(self) -> [Settlement] { @settled }

pub fn Deals.new() -> Deals {
  claim result.settlements().is_empty()

  Deals { proceeds_so_far: Map(), settled: proof_only([]) }
}

// Shares out a gift's proceeds, going on from the earlier gifts under the same deal.
pub fn Deals.settle(edit self, proceeds: Money, app_percent: Percent, to: Recipients) -> Shares {
  proved require proceeds_in(@settlements()) + proceeds.units <= Int.max_value()

  claim result.millionths() == proceeds.units
  claim result.go_to(to) and result.follow(app_percent, to)
  claim @settlements() == old @settlements() + [Settlement { app_percent, to, shares: result }]

  prove every gift in @settled { gift.shares.millionths() >= 0 }
  prove proceeds_under(@settled, app_percent, to) <= proceeds_in(@settled)
  edit so_far = @proceeds_so_far.get_or_insert(Deal { app_percent, to }, 0)
  span = Span { start: so_far, end: so_far + proceeds }
  so_far = span.end

  shares = sharing.share(span, app_percent, to)
  @settled = proof_only(@settled + [Settlement { app_percent, to, shares }])
  shares
}
