fn share_first(proceeds: Money, app_percent: Percent, to: Recipients) -> Shares {
  share(Span { start: 0, end: proceeds }, app_percent, to)
}

fn with_cohosts(percents: [Percent]) -> Recipients {
  Recipients { creator: "Mia", cohosts: percents.map(percent => Partner { name: "Leo", percent }) }
}

// The app's share, the agency's if there is one, the co-hosts' and the creator's.
fn amounts(shares: Shares) -> List<Money> {
  var all: List<Money> = [shares.app]
  if shares.agency is some(agency) { all.push(agency.amount) }
  all + shares.cohosts.map(cohost => cohost.amount) + [shares.creator.amount]
}

test "the app, the agency and the co-hosts are paid in turn" {
  to = Recipients {
    creator: "Mia",
    agency: Partner { name: "Starlight", percent: 20 },
    cohosts: [Partner { name: "Leo", percent: 25 }, Partner { name: "Ana", percent: 10 }],
  }

  expect share_first(100, 50, to) == Shares {
    app: 50,
    agency: Payout { name: "Starlight", amount: 10 },
    cohosts: [Payout { name: "Leo", amount: 10 }, Payout { name: "Ana", amount: 4 }],
    creator: Payout { name: "Mia", amount: 26 },
  }
}

test "a creator who is alone gets all that the app leaves" {
  expect amounts(share_first(5.82, 50, Recipients { creator: "Mia" })) == [2.91, 2.91]
}

test "co-hosts who round up can't take more than there is" {
  expect amounts(share_first(0.01, 0, with_cohosts([50, 50, 0]))) == [0, 0.01, 0, 0, 0]
  expect amounts(share_first(0.02, 0, with_cohosts([25, 25, 25]))) == [0, 0.01, 0, 0.01, 0]
}

test "a span that's shared in two parts pays everyone the same" (
  span: Span,
  middle: Money,
  app_percent: Percent,
  to: Recipients,
) {
  points = [span.start, span.end, middle].sorted()
  first = amounts(share(Span { start: points[0], end: points[1] }, app_percent, to))
  second = amounts(share(Span { start: points[1], end: points[2] }, app_percent, to))
  both = amounts(share(Span { start: points[0], end: points[2] }, app_percent, to))
  for at, amount in both { expect first[at] + second[at] == amount }
}
