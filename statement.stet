// Totals the receipts of a period: what a viewer spent, who got it, and what they still hold.
pub module

part proofs/statement

import json { Json }
import time
import ./balance { Balance, bought_balance, held_balance, spent_balance }
import ./cents { is_within_a_cent }
import ./creators { CreatorTotal, are_creators_on, coins_sent_to, creators_on }
import ./dates { Day, Period, are_in_order }
import ./gifts { Receipt }
import ./history { Event, History, Refused, can_happen, dates_are_in_order }
import ./lines { Line, are_lines_for, lines_for }
import ./money { Price, millionths_per_cent }
import ./names { Keys }
import ./packs { CoinKind }
import ./reading_back { creators_pair_up, find_mismatch }
import ./totals {
  cash_value_of, coins_bought_in, coins_spent_on, event_totals_split, gifts_sent_in,
  receipt_totals_split, start_is_in_credit,
}

pub type Statement {
  pub readonly from: Day?,
  pub readonly to: Day?,
  pub readonly opening: Balance,
  pub readonly bought: Balance,
  pub readonly spent: Balance,
  pub readonly closing: Balance,
  pub readonly creators: List<CreatorTotal>,
  pub readonly lines: List<Line>,
}
  claim @opening.paid_coins + @bought.paid_coins - @spent.paid_coins == @closing.paid_coins
  claim @opening.bonus_coins + @bought.bonus_coins - @spent.bonus_coins == @closing.bonus_coins
  claim @opening.cash.units + @bought.cash.units - @spent.cash.units == @closing.cash.units
  claim @lines.sum(line => line.amount.units) == @spent.cash.units

  // This is `is_within_a_cent`, spelled out. These claims run when a statement is read back, and a
  // call to another module's spec function would then panic on a huge amount.
  claim every line in @lines {
    -millionths_per_cent
      < line.amount.units * millionths_per_cent - line.exact.units
      < millionths_per_cent
  }
  claim find_mismatch(@creators, @lines) is none,
    "the table of creators doesn't agree with their lines"

pub Statement is Json

// Why a history that has receipts has no statement for a period.
pub type NoStatement = undated | count_too_large

NoStatement is Shown {
  fn text(self) -> Text {
    match self {
      :undated => "the events have no dates, so a statement can't have a first or last day"
      :count_too_large => "the statement would have more coins than can be counted"
    }
  }
}

// Where a period's events start and end among a history's.
spec fn bounds_of(period: Period, events: [Event]) -> (Int, Int) {
  (
    events.count(event => period.starts_after(event.date())),
    events.count(event => not period.ends_before(event.date())),
  )
}

// Whether just the events ahead of `start` are before the period, and just those from `end` on are
// after it.
spec fn are_split_at(events: [Event], start: Int, end: Int, period: Period) -> Bool {
  0 <= start <= end <= events.size and every at, event in events {
    if event.date() is some(day) {
      (at < start) == (period.from is some(first) and day < first)
        and (at >= end) == (period.to is some(last) and day > last)
    } else {
      start <= at < end
    }
  }
}

// Whether this is the right statement for a period, given all of a history's events and receipts.
pub spec fn Statement.is_for(self, period: Period, events: [Event], receipts: [Receipt]) -> Bool {
  (start, end) = bounds_of(period, events)
  (earlier, through) = (gifts_sent_in(events[..start]), gifts_sent_in(events[..end]))
  are_split_at(events, start, end, period)
    and earlier <= through <= receipts.size
    and (@from, @to) == (period.from, period.to)
    and @opening.is_held_after(events[..start], receipts[..earlier])
    and @closing.is_held_after(events[..end], receipts[..through])
    and @bought.is_bought_in(events[start..end])
    and is_within_a_cent(@spent.cash.units, cash_value_of(receipts[earlier..through]))
    and are_creators_on(@creators, receipts[earlier..through])
    and are_lines_for(@lines, receipts[earlier..through])
}

spec fn lacks_dates(period: Period, events: [Event]) -> Bool {
  (period.from is not none or period.to is not none) and events.any(event => event.date() is none)
}

// Whether the period's coins of one kind that were bought or spent, or one creator's, pass
// 2^63 - 1.
spec fn has_too_many_coins(period: Period, events: [Event], receipts: [Receipt]) -> Bool {
  (start, end) = bounds_of(period, events)
  (earlier, through) = (gifts_sent_in(events[..start]), gifts_sent_in(events[..end]))
  if not (start <= end and earlier <= through <= receipts.size) { return false }
  within = receipts[earlier..through]
  (any kind: CoinKind {
    max(coins_bought_in(events[start..end], kind), coins_spent_on(within, kind)) > Int.max_value()
  }) or any key: Text { coins_sent_to(key, within) > Int.max_value() }
}

// The whole history is traced, so an event outside the period can still refuse it.
pub fn Statement.of(history: History, period: Period = Period {}) -> Statement
    fails Refused | NoStatement {
  claim if not can_happen(history.events) { fails Refused }
  claim if history.receipts() returns traced {
    if lacks_dates(period, history.events) {
      fails NoStatement.undated
    } else if has_too_many_coins(period, history.events, traced) {
      fails NoStatement.count_too_large
    } else {
      succeeds and result.is_for(period, history.events, traced)
    }
  }

  receipts = history.receipts()
  events = history.events
  if period.has_limit() and events.any(event => event.date() is none) { fail NoStatement.undated }

  // The dates are in order, so the period's events are together, and so are its receipts.
  start = events.count(event => period.starts_after(event.date()))
  end = events.count(event => not period.ends_before(event.date()))
  (first_receipt, end_receipt) = (count_gifts(events[..start]), count_gifts(events[..end]))
  proof dates_are_in_order(events)
  proof dates_split_events(events, period)
  proof start_is_in_credit(history, receipts, start)
  proof start_is_in_credit(history, receipts, end)

  // The totals by the period's end are those before it, plus its own.
  proof event_totals_split(events, start, end)
  proof receipt_totals_split(receipts, first_receipt, end_receipt)

  within = receipts[first_receipt..end_receipt]
  opening = held_balance(events[..start], receipts[..first_receipt])
  closing = held_balance(events[..end], receipts[..end_receipt])
  bought = bought_balance(events[start..end]) else fail NoStatement.count_too_large
  spent = spent_balance(within, opening.cash + bought.cash - closing.cash)
    else fail NoStatement.count_too_large
  var keys = Keys.new()
  creators = creators_on(within, edit keys) else fail NoStatement.count_too_large
  lines = lines_for(within, spent.cash, edit keys)
  proof creators_pair_up(creators, lines, within)
  Statement { from: period.from, to: period.to, opening, bought, spent, closing, creators, lines }
}

// The sum of the creators' amounts.
pub fn Statement.creators_get(self) -> Price {
  prove @lines.sum(line => if line.role == :creator { line.amount.units } else { 0 })
    <= @lines.sum(line => line.amount.units)
  Price.units(@lines.sum(line => if line.role == :creator { line.amount.units } else { 0 }))
}

fn count_gifts(events: [Event]) -> Int {
  claim result == gifts_sent_in(events)

  events.count(event => event is :gift(_))
}

// However a history is divided, no cent is lost between one statement and the next.
pub proof fn closing_is_next_opening(history: History, period: Period, next: Period) {
  require period.to is some(last) and next.from is some(first) and last.plus_days(1) == first

  claim if Statement.of(history, period) returns before
      and Statement.of(history, next) returns after {
    before.closing == after.opening
  }

  if not lacks_dates(period, history.events) { periods_meet(history.events, period, next) }
}
