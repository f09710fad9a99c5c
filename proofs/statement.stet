// Why counting the events on each side of a day finds where a period starts and ends.
part of statement

proof fn dates_split_events(events: [Event], period: Period) {
  require not lacks_dates(period, events)
  require every j in 0..events.size {
    every i in 0..j { are_in_order(events[i].date(), events[j].date()) }
  }

  claim are_split_at(events, bounds_of(period, events).0, bounds_of(period, events).1, period)

  if not events.is_empty() { dates_split_events(events[..events.size - 1], period) }
}

proof fn periods_meet(events: [Event], period: Period, next: Period) {
  require period.to is some(last) and next.from is some(first) and last.plus_days(1) == first
  require not lacks_dates(period, events)

  claim bounds_of(period, events).1 == bounds_of(next, events).0

  if period.to is some(last) and next.from is some(first) {
    prove every day: Day { (day <= last) == (day < first) } by {
      time.epoch_day_is_monotonic(day, last)
    }
  }
}
