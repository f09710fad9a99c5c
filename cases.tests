// Short ways to write events and histories, and two sample histories, for any of the library's
// tests.
import time
import ./dates { Day, Period }
import ./gifts { Gift, GiftCoins, Terms }
import ./history { Event, History }
import ./money { Percent, Price }
import ./packs { Coins, Purchase }
import ./sharing { Partner, Recipients }

// An empty text stands for no date.
pub fn day(text: Str) -> Day? {
  if text.is_empty() { return none }
  Day(time.Date.parse(text) else panic("{text} isn't a date"))
}

pub fn period(from: Str, to: Str) -> Period { Period { from: day(from), to: day(to) } }

pub fn history_of(take events: List<Event>, app_percent: Percent = 50) -> History {
  History { terms: Terms { spending_order: :paid_first, app_percent }, events }
}

pub fn pack(date: Str, price: Price, paid_coins: Coins, store: Str = "Web") -> Event {
  :purchase(Purchase { store, price, paid_coins, date: day(date) })
}

pub fn reward(date: Str, bonus_coins: Coins, store: Str = "Daily reward") -> Event {
  :purchase(Purchase { store, bonus_coins, date: day(date) })
}

pub fn gift(date: Str, creator: Str, coins: GiftCoins, name: Str = "Rose") -> Event {
  shared_gift(date, Recipients { creator }, coins, name)
}

pub fn shared_gift(date: Str, to: Recipients, coins: GiftCoins, name: Str = "Rose") -> Event {
  :gift(Gift { name, coins, to, date: day(date) })
}

// One pack, which is spent over three months.
pub fn winter() -> History {
  purchase = Purchase {
    store: "Web",
    price: 0.99,
    paid_coins: 70,
    bonus_coins: 5,
    tax_percent: 20,
    store_fee_percent: 30,
    date: day("2026-11-30"),
  }

  to = Recipients { creator: "Leo", cohosts: [Partner { name: "Mia", percent: 20 }] }
  history_of([
    :purchase(purchase),
    gift("2026-11-30", "Mia", 1),
    shared_gift("2026-12-01", to, 30),
    gift("2026-12-31", "Mia", 9),
    gift("2027-01-01", "Mia", 35),
  ])
}

// Three coins for 1.00, which are sent on three days.
pub fn thirds() -> History {
  history_of([
    pack("2026-12-01", 1, 3),
    gift("2026-12-01", "Mia", 1),
    gift("2026-12-02", "Mia", 1),
    gift("2026-12-03", "Mia", 1),
  ])
}
