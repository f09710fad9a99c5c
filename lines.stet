// The lines of a statement, which say where the money went.
pub module

import ./cents { is_within_a_cent, round_to_total }
import ./gifts { Receipt }
import ./money { Money, Price }
import ./names { Keys, Name, key_of }
import ./sharing { Payout }
import ./sums { only_if }
import ./totals { cash_value_of }

// The lines are in this order.
pub type Role = creator | cohost | agency | app | store | tax

pub data Line {
  role: Role,
  name: Name?,  // As it's first spelled on the receipts. The app and tax have none.
  amount: Price,
  exact: Money,  // The line's total on the receipts.
}

// Each of these has one line.
data Payee { role: Role, key: Text? = none }
data Total { name: Name? = none, exact: Money = 0 }

// The millionths that a receipt pays in this role to the names that have this key.
spec fn paid_on(receipt: Receipt, role: Role, key: Text?) -> Int {
  shares = receipt.shares
  match role {
    :creator => only_if(key == key_of(shares.creator.name), shares.creator.amount.units)
    :cohost =>
      shares.cohosts.sum(cohost => only_if(key == key_of(cohost.name), cohost.amount.units))
    :agency => only_if(key == key_of(shares.agency?.name), shares.agency_millionths())
    :app => only_if(key is none, shares.app.units)
    :store => receipt.draws.sum(draw => only_if(key == key_of(draw.store), draw.store_fee.units))
    :tax => only_if(key is none, receipt.tax.units)
  }
}

// The first name in this role on a receipt that has this key.
spec fn spelling_on(receipt: Receipt, role: Role, key: Text?) -> Name? {
  shares = receipt.shares
  match role {
    :creator => if key == key_of(shares.creator.name) { shares.creator.name } else { none }
    :cohost => shares.cohosts.first_where(cohost => key == key_of(cohost.name))?.name
    :agency => if key == key_of(shares.agency?.name) { shares.agency?.name } else { none }
    :store => receipt.draws.first_where(draw => key == key_of(draw.store))?.store
    :app | :tax => none
  }
}

pub spec fn first_spelling(receipts: [Receipt], role: Role, key: Text?) -> Name? {
  claim if needs_line(receipts, role, key) { key_of(result) == key } else { result is none }

  last = receipts.last() else return none
  first_spelling(receipts[..receipts.size - 1], role, key) else spelling_on(last, role, key)
}

spec fn is_named_on(receipt: Receipt, role: Role, key: Text?) -> Bool {
  shares = receipt.shares
  match role {
    :creator => key == key_of(shares.creator.name)
    :cohost => shares.cohosts.any(cohost => key == key_of(cohost.name))
    :agency => key is not none and key == key_of(shares.agency?.name)
    :store => receipt.draws.any(draw => key == key_of(draw.store))
    :app | :tax => key is none
  }
}

spec fn needs_line(receipts: [Receipt], role: Role, key: Text?) -> Bool {
  (role is :app | :tax and key is none) or receipts.any(receipt => is_named_on(receipt, role, key))
}

// Whether the app, tax and everyone on the receipts have one line each, with their first spelling
// and all that the receipts pay them under any, and nobody else has one.
pub spec fn are_lines_for(lines: [Line], receipts: [Receipt]) -> Bool {
  opaque
  (every line in lines {
    line.exact.units == receipts.sum(receipt => paid_on(receipt, line.role, key_of(line.name)))
      and line.name == first_spelling(receipts, line.role, key_of(line.name))
  })
    and (every j in 0..lines.size {
      every i in 0..j {
        lines[i].role != lines[j].role or key_of(lines[i].name) != key_of(lines[j].name)
      }
    })
    and every role: Role, key: Text? {
      lines.any(line => line.role == role and key_of(line.name) == key)
        == needs_line(receipts, role, key)
    }
}

internal fn lines_for(receipts: [Receipt], spent: Price, edit keys: Keys) -> List<Line> {
  proved require cash_value_of(receipts) <= Int.max_value()
  proved require is_within_a_cent(spent.units, cash_value_of(receipts))

  claim are_lines_for(result, receipts)
  claim result.sum(line => line.exact.units) == cash_value_of(receipts)
  claim result.sum(line => line.amount.units) == spent.units
  claim every line in result { is_within_a_cent(line.amount.units, line.exact.units) }

  by_payee = totals_by_payee(receipts, edit keys)
  var totals = by_payee.entry_list()
  totals.sort_by(total => (Int(total.key.role), -total.value.exact.units, total.value.name else ""))
  prove every total in totals { by_payee.get(total.key) == total.value }
  prove every j in 0..totals.size {
    every i in 0..j { totals[i].key != totals[j].key }
  }

  amounts = round_to_total(totals.map(total => total.value.exact), spent)
  lines = List.filled_by(totals.size, at => Line {
    role: totals[at].key.role,
    name: totals[at].value.name,
    amount: amounts[at],
    exact: totals[at].value.exact,
  })

  prove every role: Role, key: Text? {
    lines.any(line => line.role == role and key_of(line.name) == key)
      == by_payee.has(Payee { role, key })
  }

  lines
}

spec fn total_of(totals: Map<Payee, Total>, payee: Payee) -> Int {
  (totals.get(payee)?.exact else 0).units
}

spec fn name_of(totals: Map<Payee, Total>, payee: Payee) -> Name? { totals.get(payee)?.name }

spec fn sum_of(totals: Map<Payee, Total>) -> Int { totals.values().sum(total => total.exact.units) }

fn totals_by_payee(receipts: [Receipt], edit keys: Keys) -> Map<Payee, Total> {
  proved require cash_value_of(receipts) <= Int.max_value()

  claim sum_of(result) == cash_value_of(receipts)
  claim every payee: Payee {
    result.has(payee) == needs_line(receipts, payee.role, payee.key)
      and total_of(result, payee)
        == receipts.sum(receipt => paid_on(receipt, payee.role, payee.key))
  }

  claim every payee: Payee {
    name_of(result, payee) == first_spelling(receipts, payee.role, payee.key)
  }

  var totals = Map<Payee, Total>()
  totals[Payee { role: :app }] = Total {}
  totals[Payee { role: :tax }] = Total {}
  for at, receipt in receipts {
    invariant sum_of(totals) == cash_value_of(receipts[..at])

    add_receipt(edit totals, edit keys, receipt)
  }

  totals
}

fn add_receipt(edit totals: Map<Payee, Total>, edit keys: Keys, receipt: Receipt) {
  proved require sum_of(totals) + receipt.cash_value.units <= Int.max_value()

  claim sum_of(totals) == sum_of(old totals) + receipt.cash_value.units
  claim every payee: Payee {
    totals.has(payee) == ((old totals).has(payee) or is_named_on(receipt, payee.role, payee.key))
  }

  claim every payee: Payee {
    total_of(totals, payee) == total_of(old totals, payee) + paid_on(receipt, payee.role, payee.key)
  }

  claim every payee: Payee {
    name_of(totals, payee)
      == (name_of(old totals, payee) else spelling_on(receipt, payee.role, payee.key))
  }

  shares = receipt.shares
  fees = receipt.draws.map(draw => Payout { name: draw.store, amount: draw.store_fee })
  add(edit totals, edit keys, :creator, shares.creator.name, shares.creator.amount)
  add_each(edit totals, edit keys, :cohost, shares.cohosts)
  if shares.agency is some(agency) {
    add(edit totals, edit keys, :agency, agency.name, agency.amount)
  }

  add(edit totals, edit keys, :app, none, shares.app)
  add_each(edit totals, edit keys, :store, fees)
  add(edit totals, edit keys, :tax, none, receipt.tax)
}

fn add_each(edit totals: Map<Payee, Total>, edit keys: Keys, role: Role, payouts: [Payout]) {
  spec all = payouts.sum(payout => payout.amount.units)

  proved require sum_of(totals) + all <= Int.max_value()

  claim sum_of(totals) == sum_of(old totals) + all
  claim every payee: Payee {
    is_paid = payee.role == role and payouts.any(payout => payee.key == key_of(payout.name))
    totals.has(payee) == ((old totals).has(payee) or is_paid)
  }

  claim every payee: Payee {
    paid = payouts.sum(payout => only_if(payee.key == key_of(payout.name), payout.amount.units))
    total_of(totals, payee) == total_of(old totals, payee) + only_if(payee.role == role, paid)
  }

  claim every payee: Payee {
    first = payouts.first_where(payout => payee.key == key_of(payout.name))?.name
    name_of(totals, payee)
      == (name_of(old totals, payee) else if payee.role == role { first } else { none })
  }

  for payout in payouts {
    add(edit totals, edit keys, role, payout.name, payout.amount)
  }
}

fn add(edit totals: Map<Payee, Total>, edit keys: Keys, role: Role, name: Name?, amount: Money) {
  spec paid = Payee { role, key: key_of(name) }

  proved require sum_of(totals) + amount.units <= Int.max_value()

  claim sum_of(totals) == sum_of(old totals) + amount.units
  claim every payee: Payee {
    totals.has(payee) == ((old totals).has(payee) or payee == paid)
      and total_of(totals, payee)
        == total_of(old totals, payee) + only_if(payee == paid, amount.units)
  }

  claim every payee: Payee {
    name_of(totals, payee)
      == (name_of(old totals, payee) else if payee == paid { name } else { none })
  }

  payee = Payee { role, key: name.map(spelling => keys.of(spelling)) }
  edit total = totals.get_or_insert(payee, Total {})
  if total.name is none { total.name = name }
  total.exact += amount
}
