// Compares statements with a slow model, which goes through a history one event at a time, and
// hands out one cent at a time.
import time
import ./balance { Balance }
import ./creators { CreatorTotal }
import ./dates { Day, Period }
import ./gifts { Gift, Receipt, Terms }
import ./history { Event, History }
import ./lines { Line, Role }
import ./model_packs { Few, Pack, Rate }
import ./money { Money, Percent, Price }
import ./names { Name }
import ./sharing { Partner, Recipients }
import ./statement { Statement }
import ./wallet { SpendingOrder }

// Every role draws on the same few people, so that they meet. These are all different people.
table Person | composed: Str | decomposed: Str {
  zoe        | "Zo\u{e9}"    | "Zoe\u{301}"
  small_zoe  | "zo\u{e9}"    | "zoe\u{301}"
  viet       | "Vi\u{1ec7}t" | "Vie\u{302}\u{323}t"
}

table Padding | text: Str {
  bare        | ""
  space       | " "
  wide_spaces | "\u{a0}\u{3000}"
  among_marks | "\u{200f}\t\u{61c}"
}

// One way to write a person's name. The model knows whose it is without normalizing any text.
data Spelling { person: Person, before: Padding, after: Padding, accents: Accents }
type Accents = composed | decomposed | after_a_mark

fn Spelling.name(self) -> Name {
  letters: Text = match @accents {
    :composed => @person.composed
    :decomposed => @person.decomposed
    :after_a_mark => @person.decomposed.replace("e", "e\u{200e}")
  }

  "{@before.text}{letters}{@after.text}"
}

fn person_named(name: Name?) -> Person? {
  written = try name
  if written.has('Z') { :zoe } else if written.has('z') { :small_zoe } else { :viet }
}

data Sending { coins: Few, creator: Spelling, agency: Spelling?, cohosts: (Spelling?, Spelling?) }
type Step = buy(pack: Pack, store: Spelling) | send(Sending) | next_day

fn nth_day(number: Int) -> Day {
  Day(time.Date.of(2026, 12, 28)?.plus_days(number) else panic("that's a date"))
}

// A gift is cut down to the coins that are held, so that the history isn't refused.
fn history_after(steps: [Step], spending_order: SpendingOrder, app: Rate) -> History {
  var events = List<Event>(), today = 1, held = 0
  for step in steps {
    match step {
      :next_day => today += 1
      :buy(pack, store) => {
        held += pack.paid + pack.bonus
        events.push(:purchase(pack.purchase(store.name(), nth_day(today))))
      }
      :send(sending) => {
        coins = min(sending.coins + 1, held)
        if coins == 0 { continue }
        held -= coins
        to = Recipients {
          creator: sending.creator.name(),
          agency: sending.agency.map(agency => Partner { name: agency.name(), percent: 20 }),
          cohosts: [sending.cohosts.0, sending.cohosts.1].filter_map(
            cohost => cohost.map(spelling => Partner { name: spelling.name(), percent: 25 })
          ),
        }

        events.push(:gift(Gift { name: "Rose", coins, to, date: nth_day(today) }))
      }
    }
  }

  History { terms: Terms { spending_order, app_percent: Percent(app) }, events }
}

data Amounts { paid: Int = 0, bonus: Int = 0, millionths: Int = 0 }

fn Amounts.add(edit self, change: Amounts, sign: Int = 1) {
  @paid += sign * change.paid
  @bonus += sign * change.bonus
  @millionths += sign * change.millionths
}

fn Amounts.rounded(self) -> Balance {
  cents = @millionths / 10_000 + Int(@millionths % 10_000 >= 5000)
  Balance { paid_coins: @paid, bonus_coins: @bonus, cash: Price.units(cents) }
}

fn amounts_on(receipt: Receipt) -> Amounts {
  paid = receipt.draws.filter(draw => draw.kind == :paid).sum(draw => draw.coins)
  Amounts { paid, bonus: receipt.coins - paid, millionths: receipt.cash_value.units }
}

// Each payment to this role on a receipt.
fn payments(receipt: Receipt, role: Role) -> List<(Name?, Money)> {
  shares = receipt.shares
  match role {
    :creator => [(shares.creator.name, shares.creator.amount)]
    :cohost => shares.cohosts.map(cohost => (some(cohost.name), cohost.amount))
    :agency => if shares.agency is some(agency) { [(agency.name, agency.amount)] } else { [] }
    :app => [(none, shares.app)]
    :store => receipt.draws.map(draw => (some(draw.store), draw.store_fee))
    :tax => [(none, receipt.tax)]
  }
}

fn model_lines(receipts: [Receipt], spent: Price) -> List<Line> {
  var lines = List<Line>()
  for role in [Role.creator, :cohost, :agency, :app, :store, :tax] {
    paid = receipts.flat_map(receipt => payments(receipt, role))
    is_always_shown = role is :app | :tax
    people: List<Person?> = if is_always_shown { [none] } else { Person.all.map(one => some(one)) }
    var of_role = List<Line>()
    for person in people {
      own = paid.filter(payment => person_named(payment.0) == person)
      if own.is_empty() and not is_always_shown { continue }
      exact = own.sum(payment => payment.1.units)
      of_role.push(Line {
        role,
        name: if own.first() is some(first) { first.0 } else { none },
        amount: Price.units(exact / 10_000),
        exact: Money.units(exact),
      })
    }

    lines += of_role.sorted_by(line => (-line.exact.units, line.name else ""))
  }

  while lines.sum(line => line.amount.units) < spent.units {
    most_lost = lines.map(line => lost_by(line)).max() else panic("the app has a line")
    at = lines.find_where(line => lost_by(line) == most_lost) else panic("one lost the most")
    lines[at].amount += 0.01
  }

  lines
}

fn lost_by(line: Line) -> Int { line.exact.units - line.amount.units * 10_000 }

fn model_creator(name: Name, receipts: [Receipt]) -> CreatorTotal {
  own = receipts.filter(receipt => person_named(receipt.shares.creator.name) == person_named(name))
  CreatorTotal {
    name,
    gifts: own.size,
    coins: own.sum(receipt => receipt.coins),
    cash_value: Money.units(own.sum(receipt => receipt.cash_value.units)),
    gets: Money.units(own.sum(receipt => receipt.shares.creator.amount.units)),
  }
}

fn expect_model(history: History, period: Period) {
  var opening = Amounts {}, bought = Amounts {}, spent = Amounts {}, closing = Amounts {}
  var unseen = history.receipts().reversed(), within = List<Receipt>()
  for event in history.events {
    date = event.date() else panic("these events have dates")
    if period.to is some(last) and date > last { continue }
    is_early = period.from is some(first) and date < first
    match event {
      :purchase(pack) => {
        change = Amounts {
          paid: pack.paid_coins,
          bonus: pack.bonus_coins,
          millionths: pack.price.units * 10_000,
        }

        if is_early { opening.add(change) } else { bought.add(change) }
        closing.add(change)
      }
      :gift(_) => {
        receipt = unseen.pop() else panic("each gift has a receipt")
        if is_early { opening.add(amounts_on(receipt), -1) } else { spent.add(amounts_on(receipt)) }
        closing.add(amounts_on(receipt), -1)
        if not is_early { within.push(receipt) }
      }
    }
  }

  cash = opening.rounded().cash + bought.rounded().cash - closing.rounded().cash
  lines = model_lines(within, cash)
  names = lines.filter(line => line.role == :creator).filter_map(line => line.name)

  statement = Statement.of(history, period)
  expect (statement.from, statement.to) == (period.from, period.to)
  expect (statement.opening, statement.closing) == (opening.rounded(), closing.rounded())
  expect (statement.bought, statement.spent)
    == (bought.rounded(), Balance { ..spent.rounded(), cash })
  expect statement.lines == lines
  expect statement.creators == names.map(name => model_creator(name, within))
}

test "any period's statement matches the model" (
  steps: List<Step>,
  order: SpendingOrder,
  app: Rate,
  start: Few,
  days: Few,
) {
  history = history_after(steps, order, app)
  (first, last) = (nth_day(start / 2), nth_day(start / 2 + days))
  for from in [none, some(first)] {
    for to in [none, some(last)] { expect_model(history, Period { from, to }) }
  }
}

// This doesn't use the model, so that it would notice if the rules for rounding themselves lost a
// cent.
test "a statement for each day accounts for every cent that one for all of them does" (
  steps: List<Step>,
  order: SpendingOrder,
  app: Rate,
) {
  history = history_after(steps, order, app)
  var held = Balance { paid_coins: 0, bonus_coins: 0, cash: 0 }, paid_out = 0
  for number in 0..=steps.count(step => step is :next_day) + 1 {
    statement = Statement.of(history, Period { from: nth_day(number), to: nth_day(number) })
    expect statement.opening == held
    expect statement.lines.all(line => lost_by(line).abs() < 10_000)
    held = statement.closing
    paid_out += statement.lines.sum(line => line.amount.units)
  }

  whole = Statement.of(history)
  expect held == whole.closing
  expect paid_out + held.cash.units == whole.bought.cash.units
}

test "however many gifts and days its coins are spread over, a pack's fee is charged once" (
  steps: List<Step>,
  order: SpendingOrder,
) {
  // Enough gifts are added to spend every coin, each on a day of its own.
  var all_steps = copy steps, fees = 0
  for step in steps {
    :buy(pack, store) = step else continue
    fees += pack.charges().fee() * 10_000
    sending = Sending { coins: 12, creator: store, agency: none, cohosts: (none, none) }
    all_steps.extend([:next_day, :send(sending), :next_day, :send(sending)])
  }

  history = history_after(all_steps, order, 50)
  var to_stores = 0
  for number in 1..=all_steps.count(step => step is :next_day) + 1 {
    lines = Statement.of(history, Period { from: nth_day(number), to: nth_day(number) }).lines
    to_stores += lines.filter(line => line.role == :store).sum(line => line.exact.units)
    expect to_stores <= fees
  }

  expect to_stores == fees
}
