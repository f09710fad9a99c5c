// Compares the library with a slow model, which keeps every coin by itself, with its own
// millionths.
import ./gifts { Gift, Receipt, Terms, Viewer }
import ./model_packs { Pack, Rate, rounded }
import ./money { Money, Percent }
import ./report
import ./sharing { Partner, Recipients }
import ./wallet { NotEnoughCoins, SpendingOrder }

type SomeCoins = Int where 1 <= it <= 20

// There are only a few deals, so that the same one comes up again.
table Deal | creator: Str | app: Rate | agency: Rate | cohosts: [Int] {
  alone    | "Mia"        | 50        | 0            | []
  promoted | "Mia"        | 35        | 0            | []
  rival    | "Leo"        | 50        | 0            | []
  signed   | "Mia"        | 50        | 20           | []
  hosted   | "Mia"        | 50        | 0            | [25, 10]
  managed  | "Mia"        | 50        | 20           | [25, 10]
  panel    | "Ana"        | 0         | 15           | [33, 33, 34, 0]
}

type Step = buy(Pack) | send(coins: SomeCoins, order: SpendingOrder, deal: Deal)

data Coin { purchase: Int, is_bonus: Bool, cash: Int = 0, tax: Int = 0, fee: Int = 0 }

// The cash, tax and fee of a pack's first coins, in millionths.
fn value_of_first(pack: Pack, coins: Int) -> (Int, Int, Int) {
  charges = pack.charges()
  cash = rounded(charges.price * 10_000, coins, pack.paid)
  tax = rounded(cash, charges.tax, charges.price)
  (cash, tax, rounded(cash - tax, charges.fee(), charges.price - charges.tax))
}

fn coins_of(pack: Pack, purchase: Int) -> List<Coin> {
  paid = List.filled_by(pack.paid, at => {
    (was, now) = (value_of_first(pack, at), value_of_first(pack, at + 1))
    Coin { purchase, is_bonus: false, cash: now.0 - was.0, tax: now.1 - was.1, fee: now.2 - was.2 }
  })

  paid + List.filled(pack.bonus, Coin { purchase, is_bonus: true })
}

fn place_in_line(coin: Coin, order: SpendingOrder) -> (Bool, Int, Bool) {
  match order {
    :pack_by_pack => (false, coin.purchase, coin.is_bonus)
    :paid_first => (coin.is_bonus, coin.purchase, false)
    :bonus_first => (not coin.is_bonus, coin.purchase, false)
  }
}

// What the app, the agency, each co-host and the creator are owed from all of a deal's proceeds.
fn owed(proceeds: Int, deal: Deal) -> List<Int> {
  app = rounded(proceeds, deal.app, 100)
  var shares: List<Int> = [app, rounded(proceeds - app, deal.agency, 100)]
  for at, percent in deal.cohosts {
    shares.push(rounded(proceeds - shares.sum(), percent, 100 - deal.cohosts[..at].sum()))
  }

  shares + [proceeds - shares.sum()]
}

fn send(edit viewer: Viewer, coins: SomeCoins, order: SpendingOrder, deal: Deal) -> Receipt {
  to = Recipients {
    creator: deal.creator,
    agency: if deal.agency > 0 {
      Partner { name: "Agency", percent: Percent(deal.agency) }
    } else {
      none
    },
    cohosts: deal.cohosts.map(percent => Partner { name: "Co-host", percent: Percent(percent) }),
  }

  terms = Terms { spending_order: order, app_percent: Percent(deal.app) }
  viewer.send(Gift { name: "Rose", coins, to }, terms)
}

fn expect_coins(receipt: Receipt, spent: [Coin]) {
  lots = spent.chunks_by(coin => (coin.purchase, coin.is_bonus)).list()
  expect receipt.draws.size == lots.size
  for at, draw in receipt.draws {
    lot = lots[at]
    expect (draw.purchase_number, draw.kind == :bonus) == (lot[0].purchase, lot[0].is_bonus)
    expect draw.store == "Store {lot[0].purchase}"
    expect draw.coins == lot.size
    expect draw.cash_value.units == lot.sum(coin => coin.cash)
    expect draw.tax.units == lot.sum(coin => coin.tax)
    expect draw.store_fee.units == lot.sum(coin => coin.fee)
  }
}

fn millionths_paid(receipt: Receipt) -> List<Int> {
  shares = receipt.shares
  first: List<Int> = [shares.app.units, shares.agency?.amount.units else 0]
  first + shares.cohosts.map(cohost => cohost.amount.units) + [shares.creator.amount.units]
}

type Printed = Decimal(6)

// Reads the amounts back from a printed receipt, where they're the only words with a point.
fn expect_printed_exactly(receipt: Receipt) {
  words = report.text(receipt).words().filter(word => word.has('.') and not word.has('%'))
  printed = words.map(word => (Printed.read(word) else panic("{word} isn't an amount")).units)

  shares = receipt.shares
  var amounts = List<Money>()
  if receipt.cash_value > 0 { amounts.extend([shares.creator.amount, receipt.cash_value]) }
  for draw in receipt.draws { amounts.extend([draw.cash_value, draw.tax, draw.store_fee]) }
  amounts.extend([receipt.tax, receipt.store_fees, shares.app])
  if shares.agency is some(agency) { amounts.push(agency.amount) }
  for cohost in shares.cohosts { amounts.push(cohost.amount) }
  amounts.extend([shares.creator.amount, receipt.cash_value])
  expect printed == amounts.map(amount => amount.units)

  // They all have the same places, and no place past the second is 0 in all of them.
  places = words.map(word => (word.cut('.').1 else "").size)
  expect places.all(count => count == places[0])
  expect places[0] == 2 or (places[0] > 2 and words.any(word => not word.ends_with("0")))
}

test "any history matches a model that follows each coin" (steps: List<Step>) {
  var viewer = Viewer.new(), held = List<Coin>(), purchases = 0, proceeds = Map<Deal, Int>()
  for step in steps {
    match step {
      :buy(pack) => {
        purchases += 1
        viewer.buy(pack.purchase("Store {purchases}"))
        held += coins_of(pack, purchases)
      }
      :send(coins, order, deal) if coins > held.size => {
        expect send(edit viewer, coins, order, deal) fails NotEnoughCoins { .. }
      }
      :send(coins, order, deal) => {
        receipt = send(edit viewer, coins, order, deal)
        line = held.sorted_by(coin => place_in_line(coin, order))
        held = copy line[coins..]
        expect_coins(receipt, line[..coins])
        expect_printed_exactly(receipt)

        before = proceeds.get(deal) else 0
        after = before + line[..coins].sum(coin => coin.cash - coin.tax - coin.fee)
        proceeds[deal] = after
        (was, now) = (owed(before, deal), owed(after, deal))
        expect millionths_paid(receipt) == List.filled_by(now.size, at => now[at] - was[at])
      }
    }

    expect viewer.wallet.coins == held.size
  }
}

// Every count of paid coins in a Pack divides this, so any coin is a whole number of these parts.
const parts = 27_720

// How much of each million goes to the app, the agency, each co-host and the creator.
fn exact_rates(deal: Deal) -> List<Int> {
  pool = (100 - deal.app) * (100 - deal.agency)
  first: List<Int> = [deal.app * 100 * 100, (100 - deal.app) * deal.agency * 100]
  first + deal.cohosts.map(percent => pool * percent) + [pool * (100 - deal.cohosts.sum())]
}

// This doesn't use the model, so that it would notice if the rules for rounding were themselves
// unfair.
test "in any history, each share is within a few millionths of its exact value" (
  steps: List<Step>,
) {
  var viewer = Viewer.new(), packs = List<Pack>()
  for step in steps {
    match step {
      :buy(pack) => {
        packs.push(pack)
        viewer.buy(pack.purchase("Store {packs.size}"))
      }
      :send(coins, _, _) if coins > viewer.wallet.coins => {}
      :send(coins, order, deal) => {
        receipt = send(edit viewer, coins, order, deal)
        proceeds = receipt.draws.filter(draw => draw.kind == :paid).sum(draw => {
          pack = packs[draw.purchase_number - 1]
          charges = pack.charges()
          (charges.price - charges.tax - charges.fee()) * draw.coins * parts / pack.paid
        })

        // A cent's `rate` in a million is `rate / 100` millionths.
        slack = 3 * receipt.draws.size + 2 + deal.cohosts.size + Int(deal.agency > 0)
        rates = exact_rates(deal)
        for at, share in millionths_paid(receipt) {
          expect (share * parts * 100 - proceeds * rates[at]).abs() <= slack * parts * 100
        }
      }
    }
  }
}
