// The day on which something was bought or sent, and the days that a statement covers.
pub module

import time

// The standard Date also has a year 0.
pub type Day = time.Date where it.year >= 1, "must be in the years 0001 to 9999"

// A period includes its first and last days. With one left out, it has no limit on that side.
pub data Period { from: Day? = none, to: Day? = none }
  where are_in_order(from, to), "a period's first day can't be after its last"

// Whether the earlier day is no later than the other, or either is missing.
pub fn are_in_order(earlier: Day?, later: Day?) -> Bool {
  first = earlier else return true
  second = later else return true
  first <= second
}

// Why an event can't have its date, or lack one, after the events before it.
pub type DateOutOfTurn = missing | unexpected | too_early(date: Day, previous: Day)

DateOutOfTurn is Shown {
  fn text(self) -> Text {
    match self {
      :missing => "it needs a date, since the first event has one"
      :unexpected => "it can't have a date, since the first event has none"
      :too_early(date, previous) =>
        "its date, {date}, is earlier than the one before it, {previous}"
    }
  }
}

pub fn Period.has_limit(self) -> Bool { @from is not none or @to is not none }
pub fn Period.starts_after(self, day: Day?) -> Bool { not are_in_order(@from, day) }
pub fn Period.ends_before(self, day: Day?) -> Bool { not are_in_order(day, @to) }
