// Totals the receipts of a period: what a viewer spent, who got it, and what they still hold.
pub module

import json { Json }
import ./balance { Balance, bought_in, held_after, spent_on }
import ./creators { CreatorTotal, creators_on }
import ./dates { Day, Period }
import ./history { Event, History, Refused }
import ./lines { Line, lines_for }
import ./money { Price }

pub type Statement {
  pub readonly from: Day?,
  pub readonly to: Day?,
  pub readonly opening: Balance,
  pub readonly bought: Balance,
  pub readonly spent: Balance,
  pub readonly closing: Balance,
  pub readonly creators: List<CreatorTotal>,
  pub readonly lines: List<Line>,
}

pub Statement is Json

// Why a history that has receipts has no statement for a period.
pub type NoStatement = undated | count_too_large

NoStatement is Shown {
  fn text(self) -> Text {
    match self {
      :undated => "the events have no dates, so a statement can't have a first or last day"
      :count_too_large => "the statement would have more coins than can be counted"
    }
  }
}

// The whole history is traced, so an event outside the period can still refuse it.
pub fn Statement.of(history: History, period: Period = Period {}) -> Statement
    fails Refused | NoStatement {
  receipts = history.receipts()
  events = history.events
  if period.has_limit() and events.any(event => event.date() is none) { fail NoStatement.undated }

  // The dates are in order, so the period's events are together, and so are its receipts.
  start = events.count(event => period.starts_after(event.date()))
  end = events.count(event => not period.ends_before(event.date()))
  (first_receipt, end_receipt) = (gift_count(events[..start]), gift_count(events[..end]))
  within = receipts[first_receipt..end_receipt]

  opening = held_after(events[..start], receipts[..first_receipt])
  closing = held_after(events[..end], receipts[..end_receipt])
  bought = bought_in(events[start..end]) else fail NoStatement.count_too_large
  spent = spent_on(within, opening.cash + bought.cash - closing.cash)
    else fail NoStatement.count_too_large
  creators = creators_on(within) else fail NoStatement.count_too_large
  lines = lines_for(within, spent.cash)
  Statement { from: period.from, to: period.to, opening, bought, spent, closing, creators, lines }
}

// The sum of the creators' amounts.
pub fn Statement.creators_get(self) -> Price {
  Price.units(@lines.sum(line => if line.role == :creator { line.amount.units } else { 0 }))
}

fn gift_count(events: [Event]) -> Int { events.count(event => event is :gift(_)) }
