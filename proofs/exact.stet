// Why a receipt is near its exact values. Each rounding adds at most a millionth to the error of
// the amount that it starts from, and taking a part of an amount never makes its error larger.
part of exact

spec fn portion_of_draw(draw: Draw, portion: Portion) -> Int {
  match portion {
    :cash => draw.cash_value.units
    :tax => draw.tax.units
    :store_fee => draw.store_fee.units
    :proceeds => draw.cash_value.units - draw.tax.units - draw.store_fee.units
  }
}

// The cash is rounded first, the tax is a rounded part of that, and the fee of what's left.
spec fn roundings(portion: Portion) -> Int {
  match portion {
    :cash => 1
    :tax => 2
    :store_fee | :proceeds => 3
  }
}

pub proof fn totals_are_nearly_exact(earlier: [Draw], draws: [Draw], purchases: [Purchase]) {
  require are_traced(earlier + draws, purchases)

  spec cash = draws.sum(draw => draw.cash_value.units)
  spec tax = draws.sum(draw => draw.tax.units)
  spec fees = draws.sum(draw => draw.store_fee.units)

  claim exact_total(:cash, draws, purchases).is_within(draws.size, cash)
  claim exact_total(:tax, draws, purchases).is_within(2 * draws.size, tax)
  claim exact_total(:store_fee, draws, purchases).is_within(3 * draws.size, fees)
  claim exact_total(:proceeds, draws, purchases).is_within(3 * draws.size, cash - tax - fees)

  total_is_nearly_exact(:cash, earlier, draws, purchases)
  total_is_nearly_exact(:tax, earlier, draws, purchases)
  total_is_nearly_exact(:store_fee, earlier, draws, purchases)
  total_is_nearly_exact(:proceeds, earlier, draws, purchases)
}

proof fn total_is_nearly_exact(
  portion: Portion,
  earlier: [Draw],
  draws: [Draw],
  purchases: [Purchase],
) {
  require are_traced(earlier + draws, purchases)

  claim exact_total(portion, draws, purchases)
    .is_within(roundings(portion) * draws.size, draws.sum(draw => portion_of_draw(draw, portion)))

  if draws.last() is some(last) {
    before = draws[..draws.size - 1]
    total_is_nearly_exact(portion, earlier, before, purchases)
    pack = purchases[last.purchase_number - 1]
    if last.kind == :paid {
      draw_is_nearly_exact(portion, last, pack)
      errors_of_sum(
        exact_total(portion, before, purchases),
        roundings(portion) * before.size,
        before.sum(draw => portion_of_draw(draw, portion)),
        exact_portion(portion, last.coins, pack),
        roundings(portion),
        portion_of_draw(last, portion),
      )
    }
  }
}

proof fn draw_is_nearly_exact(portion: Portion, draw: Draw, pack: Purchase) {
  require draw.kind == :paid and pack.paid_coins > 0 and draw.is_fair_part_of(pack)

  claim exact_portion(portion, draw.coins, pack)
    .is_within(roundings(portion), portion_of_draw(draw, portion))

  (cash, tax, fee) = (draw.cash_value.units, draw.tax.units, draw.store_fee.units)
  (price, pack_tax, pack_fee) = (pack.price.units, pack.tax_cents(), pack.fee_cents())
  coins = draw.coins * millionths_per_cent
  errors_of_split(cash, 1, price, tax, pack_tax, coins, pack.paid_coins)
  errors_of_split(cash - tax, 2, price - pack_tax, fee, pack_fee, coins, pack.paid_coins)
}

// `rough` is within `slack` of `total * count / out_of`, and `cut` is a rounded part of it. Then
// the cut and what it leaves are each within one more of their own parts of the total.
proof fn errors_of_split(
  rough: Int,
  slack: Int,
  total: Int,
  cut: Int,
  part: Int,
  count: Int,
  out_of: Int,
) {
  require 0 <= part <= total and out_of > 0
  require (rough * out_of - total * count).abs() <= slack * out_of
  require is_near_part(cut, rough, part, total)

  claim (cut * out_of - part * count).abs() <= (slack + 1) * out_of
  claim ((rough - cut) * out_of - (total - part) * count).abs() <= (slack + 1) * out_of

  if total > 0 {
    drift = rough * out_of - total * count
    prove (drift * part).abs() <= slack * out_of * total
    prove (drift * (total - part)).abs() <= slack * out_of * total
    prove ((cut * total - rough * part) * out_of).abs() <= total * out_of
  }
}

proof fn errors_of_sum(a: Ratio, a_slack: Int, near_a: Int, b: Ratio, b_slack: Int, near_b: Int) {
  require a.is_within(a_slack, near_a) and b.is_within(b_slack, near_b)

  claim a.plus(b).is_within(a_slack + b_slack, near_a + near_b)
}

// `rough` is within `slack` of an exact amount, and `share` is within `more` of a percent of
// `rough`.
proof fn errors_of_percent(exact: Ratio, slack: Int, rough: Int, part: Int, more: Int, share: Int) {
  require exact.is_within(slack, rough) and 0 <= part <= whole
  require (share * whole - rough * part).abs() <= more * whole

  claim exact.percent(part).is_within(slack + more, share)

  prove ((rough * exact.denominator - exact.numerator) * part).abs()
    <= slack * exact.denominator * whole
}

pub proof fn shares_are_nearly_exact(
  shares: Shares,
  draws: [Draw],
  purchases: [Purchase],
  app_percent: Percent,
  to: Recipients,
) {
  require exact_total(:proceeds, draws, purchases).is_within(3 * draws.size, shares.millionths())
  require shares.follow(app_percent, to)

  claim are_nearly_exact(shares, draws, purchases, app_percent, to)

  proceeds = exact_total(:proceeds, draws, purchases)
  prove every party: Party {
    exact_share(party, proceeds, app_percent, to)
      .is_within(3 * draws.size + parties_paid(to), shares.millionths_to(party))
  } by {
    share_is_nearly_exact(party, shares, proceeds, 3 * draws.size, app_percent, to)
  }
}

proof fn share_is_nearly_exact(
  party: Party,
  shares: Shares,
  proceeds: Ratio,
  slack: Int,
  app_percent: Percent,
  to: Recipients,
) {
  require proceeds.is_within(slack, shares.millionths()) and shares.follow(app_percent, to)

  spec share = shares.millionths_to(party)

  claim exact_share(party, proceeds, app_percent, to).is_within(slack + parties_paid(to), share)

  (app, agency) = (app_percent.units, (to.agency?.percent else 0).units)
  after_app = shares.millionths() - shares.app.units
  pool = after_app - shares.agency_millionths()
  exact_after_app = proceeds.percent(whole - app)
  exact_pool = exact_after_app.percent(whole - agency)
  errors_of_percent(proceeds, slack, shares.millionths(), whole - app, 1, after_app)
  errors_of_percent(exact_after_app, slack + 1, after_app, whole - agency, 1, pool)

  parties = parties_paid(to)
  match party {
    :app => errors_of_percent(proceeds, slack, shares.millionths(), app, parties, share)
    :agency => errors_of_percent(exact_after_app, slack + 1, after_app, agency, parties - 1, share)
    :cohost(at) => if 0 <= at < to.cohosts.size {
      cohost_is_within_their_place(shares.cohosts, to.cohosts, pool, at)
      errors_of_percent(
        exact_pool,
        slack + 2,
        pool,
        to.cohosts[at].percent.units,
        parties - 2,
        share,
      )
    } else {
      errors_of_percent(exact_pool, slack + 2, pool, 0, parties - 2, share)
    }
    :creator =>
      errors_of_percent(exact_pool, slack + 2, pool, unassigned_by(to.cohosts), parties - 2, share)
  }
}
