// Why counting the events on each side of a day finds where a period starts and ends, and how the
// totals split there.
part of statement

proof fn dates_split_events(events: [Event], period: Period) {
  require not lacks_dates(period, events)
  require every j in 0..events.size {
    every i in 0..j { are_in_order(events[i].date(), events[j].date()) }
  }

  claim are_split_at(events, bounds_of(period, events).0, bounds_of(period, events).1, period)

  if not events.is_empty() { dates_split_events(events[..events.size - 1], period) }
}

proof fn periods_meet(events: [Event], period: Period, next: Period) {
  require period.to is some(last) and next.from is some(first) and last.plus_days(1) == first
  require not lacks_dates(period, events)

  claim bounds_of(period, events).1 == bounds_of(next, events).0

  if period.to is some(last) and next.from is some(first) {
    prove every day: Day { (day <= last) == (day < first) } by {
      time.epoch_day_is_monotonic(day, last)
    }
  }
}

proof fn event_totals_split(events: [Event], start: Int, end: Int) {
  require 0 <= start <= end <= events.size

  spec before = events[..start]
  spec within = events[start..end]

  claim gift_count(before) <= gift_count(events[..end])
  claim cents_paid_in(before) >= 0
    and cents_paid_in(events[..end]) == cents_paid_in(before) + cents_paid_in(within)
  claim every kind: CoinKind {
    coins_bought_in(events[..end], kind)
      == coins_bought_in(before, kind) + coins_bought_in(within, kind)
  }
}

proof fn receipt_totals_split(receipts: [Receipt], start: Int, end: Int) {
  require 0 <= start <= end <= receipts.size

  spec before = receipts[..start]
  spec within = receipts[start..end]

  claim cash_value_of(before) >= 0 and cash_value_of(within) >= 0
  claim cash_value_of(receipts[..end]) == cash_value_of(before) + cash_value_of(within)
  claim every kind: CoinKind {
    coins_spent_on(receipts[..end], kind)
      == coins_spent_on(before, kind) + coins_spent_on(within, kind)
  }
}
