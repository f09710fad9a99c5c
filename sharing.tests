fn share_first(proceeds: Money, app_percent: Percent, to: Recipients) -> Shares {
  share(Span { start: 0, end: proceeds }, app_percent, to)
}

fn with_cohosts(percents: [Percent]) -> Recipients {
  Recipients { creator: "Mia", cohosts: percents.map(percent => Partner { name: "Leo", percent }) }
}

// The app's share, the agency's if there is one, the co-hosts' and the creator's.
fn amounts(shares: Shares) -> List<Money> {
  var all: List<Money> = [shares.app]
  if shares.agency is some(agency) { all.push(agency.amount) }
  all + shares.cohosts.map(cohost => cohost.amount) + [shares.creator.amount]
}

test "the app, the agency and the co-hosts are paid in turn" {
  to = Recipients {
    creator: "Mia",
    agency: Partner { name: "Starlight", percent: 20 },
    cohosts: [Partner { name: "Leo", percent: 25 }, Partner { name: "Ana", percent: 10 }],
  }

  expect share_first(100, 50, to) == Shares {
    app: 50,
    agency: Payout { name: "Starlight", amount: 10 },
    cohosts: [Payout { name: "Leo", amount: 10 }, Payout { name: "Ana", amount: 4 }],
    creator: Payout { name: "Mia", amount: 26 },
  }
}

test "a creator who is alone gets all that the app leaves" {
  expect amounts(share_first(5.82, 50, Recipients { creator: "Mia" })) == [2.91, 2.91]
}

test "co-hosts who round up can't take more than there is" {
  one: Money = 0.000001
  expect amounts(share_first(one, 0, with_cohosts([50, 50, 0]))) == [0, one, 0, 0, 0]
  expect amounts(share_first(one * 2, 0, with_cohosts([25, 25, 25]))) == [0, one, 0, one, 0]
}

test "a thousand co-hosts on equal percents are each within a millionth" {
  (percent, pool): (Percent, Money) = each((0.1, 0.001499), (0.07, 0.000715), (0.0999, 0.123456))
  shares = share_first(pool, 0, with_cohosts(List.filled(1000, percent)))
  for cohost in shares.cohosts {
    expect (cohost.amount.units * whole - pool.units * percent.units).abs() < whole
  }
}

// The next three tests show why the claims on co-hosts and the creator aren't tighter.
test "on a later gift, a co-host on an equal percent can be nearly two millionths off" {
  // 14% of these 13 millionths is 1.82.
  span = Span { start: 0.000022, end: 0.000035 }
  shares = share(span, 0, with_cohosts(List.filled(7, Percent(14))))
  expect shares.cohosts.map(cohost => cohost.amount.units) == [2, 2, 2, 2, 2, 2, 0]
}

test "a large co-host gets the millionths that many small ones round away" {
  percents = List.filled<Percent>(49, 0.39) + [80]
  expect share_first(0.000100, 0, with_cohosts(percents)).cohosts[49].amount == 0.000099
}

test "the creator pays for the millionths that many small co-hosts round up" {
  to = with_cohosts(List.filled<Percent>(50, 0.6))
  expect share_first(0.000100, 0, to).creator.amount == 0.000058

  // That's 12 millionths under 70%, and the loss doesn't grow with the proceeds.
  expect share_first(1.000100, 0, to).creator.amount == 0.700058
}

test "many small co-hosts leave the creator her percent" {
  to = with_cohosts(List.filled<Percent>(50, 0.6))
  expect amounts(share_first(1, 0, to))[1..] == List.filled<Money>(50, 0.006) + [0.70]
  expect share_first(1001, 0, to).creator.amount == 700.70
}

test "a span that's shared in two parts pays everyone the same" (
  span: Span,
  middle: Money,
  app_percent: Percent,
  to: Recipients,
) {
  points = [span.start, span.end, middle].sorted()
  first = amounts(share(Span { start: points[0], end: points[1] }, app_percent, to))
  second = amounts(share(Span { start: points[1], end: points[2] }, app_percent, to))
  both = amounts(share(Span { start: points[0], end: points[2] }, app_percent, to))
  for at, amount in both { expect first[at] + second[at] == amount }
}
