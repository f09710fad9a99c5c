// Why a history's dates are all in order, when each is only compared with the one before it.
part of history

// Either every event has a date or none does, and no date is earlier than any before it.
pub proof fn dates_are_in_order(events: [Event]) {
  require can_happen(events)

  claim every event in events { (event.date() is none) == (events[0].date() is none) }
  claim every j in 0..events.size {
    every i in 0..j { are_in_order(events[i].date(), events[j].date()) }
  }

  if events.last() is some(last) {
    before = events[..events.size - 1]
    prove can_happen(before) and can_follow(last, before)
    dates_are_in_order(before)
  }
}
