// The lines of a statement, which say where the money went.
pub module

import ./cents { is_within_a_cent, round_to_total }
import ./gifts { Receipt, cash_value_of }
import ./ledger { only_if }
import ./money { Money, Price }
import ./names { Name }
import ./sharing { Payout }

// The lines are in this order.
pub type Role = creator | cohost | agency | app | store | tax

pub data Line {
  role: Role,
  name: Name?,  // The app and tax have none.
  amount: Price,
  exact: Money,  // The line's total on the receipts.
}

// Each of these has one line.
data Payee { role: Role, name: Name? = none }

// The millionths that a receipt pays to this name in this role.
spec fn paid_on(receipt: Receipt, role: Role, name: Name?) -> Int {
  shares = receipt.shares
  match role {
    :creator => only_if(name == shares.creator.name, shares.creator.amount.units)
    :cohost => shares.cohosts.sum(cohost => only_if(name == cohost.name, cohost.amount.units))
    :agency => only_if(name == shares.agency?.name, shares.agency_millionths())
    :app => only_if(name is none, shares.app.units)
    :store => receipt.draws.sum(draw => only_if(name == draw.store, draw.store_fee.units))
    :tax => only_if(name is none, receipt.tax.units)
  }
}

spec fn is_named_on(receipt: Receipt, role: Role, name: Name?) -> Bool {
  shares = receipt.shares
  match role {
    :creator => name == shares.creator.name
    :cohost => shares.cohosts.any(cohost => name == cohost.name)
    :agency => name is not none and name == shares.agency?.name
    :store => receipt.draws.any(draw => name == draw.store)
    :app | :tax => name is none
  }
}

spec fn needs_line(receipts: [Receipt], role: Role, name: Name?) -> Bool {
  (role is :app | :tax and name is none)
    or receipts.any(receipt => is_named_on(receipt, role, name))
}

// Whether the app, tax and everyone on the receipts have one line each, with all that the receipts
// pay them, and nobody else has one.
pub spec fn are_lines_for(lines: [Line], receipts: [Receipt]) -> Bool {
  opaque
  (every line in lines {
    line.exact.units == receipts.sum(receipt => paid_on(receipt, line.role, line.name))
  })
    and (every j in 0..lines.size {
      every i in 0..j {
        lines[i].role != lines[j].role or lines[i].name != lines[j].name
      }
    })
    and every role: Role, name: Name? {
      lines.any(line => line.role == role and line.name == name) == needs_line(receipts, role, name)
    }
}

internal fn lines_for(receipts: [Receipt], spent: Price) -> List<Line> {
  proved require cash_value_of(receipts) <= Int.max_value()
  proved require is_within_a_cent(spent.units, cash_value_of(receipts))

  claim are_lines_for(result, receipts)
  claim result.sum(line => line.exact.units) == cash_value_of(receipts)
  claim result.sum(line => line.amount.units) == spent.units
  claim every line in result { is_within_a_cent(line.amount.units, line.exact.units) }

  by_payee = totals_by_payee(receipts)
  var totals = by_payee.entry_list()
  totals.sort_by(total => (Int(total.key.role), -total.value.units, total.key.name else ""))
  prove every total in totals { by_payee.get(total.key) == total.value }
  prove every j in 0..totals.size {
    every i in 0..j { totals[i].key != totals[j].key }
  }

  amounts = round_to_total(totals.map(total => total.value), spent)
  lines = List.filled_by(totals.size, at => Line {
    role: totals[at].key.role,
    name: totals[at].key.name,
    amount: amounts[at],
    exact: totals[at].value,
  })

  prove every role: Role, name: Name? {
    lines.any(line => line.role == role and line.name == name) == by_payee.has(Payee { role, name })
  }

  lines
}

spec fn total_of(totals: Map<Payee, Money>, payee: Payee) -> Int {
  (totals.get(payee) else 0).units
}

spec fn sum_of(totals: Map<Payee, Money>) -> Int { totals.values().sum(total => total.units) }

fn totals_by_payee(receipts: [Receipt]) -> Map<Payee, Money> {
  proved require cash_value_of(receipts) <= Int.max_value()

  claim sum_of(result) == cash_value_of(receipts)
  claim every payee: Payee {
    result.has(payee) == needs_line(receipts, payee.role, payee.name)
      and total_of(result, payee)
        == receipts.sum(receipt => paid_on(receipt, payee.role, payee.name))
  }

  var totals = Map<Payee, Money>()
  totals[Payee { role: :app }] = 0
  totals[Payee { role: :tax }] = 0
  for at, receipt in receipts {
    invariant sum_of(totals) == cash_value_of(receipts[..at])

    add_receipt(edit totals, receipt)
  }

  totals
}

fn add_receipt(edit totals: Map<Payee, Money>, receipt: Receipt) {
  proved require sum_of(totals) + receipt.cash_value.units <= Int.max_value()

  claim sum_of(totals) == sum_of(old totals) + receipt.cash_value.units
  claim every payee: Payee {
    totals.has(payee) == ((old totals).has(payee) or is_named_on(receipt, payee.role, payee.name))
  }

  claim every payee: Payee {
    total_of(totals, payee)
      == total_of(old totals, payee) + paid_on(receipt, payee.role, payee.name)
  }

  shares = receipt.shares
  fees = receipt.draws.map(draw => Payout { name: draw.store, amount: draw.store_fee })
  add(edit totals, :creator, shares.creator.name, shares.creator.amount)
  add_each(edit totals, :cohost, shares.cohosts)
  if shares.agency is some(agency) { add(edit totals, :agency, agency.name, agency.amount) }
  add(edit totals, :app, none, shares.app)
  add_each(edit totals, :store, fees)
  add(edit totals, :tax, none, receipt.tax)
}

fn add_each(edit totals: Map<Payee, Money>, role: Role, payouts: [Payout]) {
  spec all = payouts.sum(payout => payout.amount.units)

  proved require sum_of(totals) + all <= Int.max_value()

  claim sum_of(totals) == sum_of(old totals) + all
  claim every payee: Payee {
    is_paid = payee.role == role and payouts.any(payout => payee.name == payout.name)
    totals.has(payee) == ((old totals).has(payee) or is_paid)
  }

  claim every payee: Payee {
    paid = payouts.sum(payout => only_if(payee.name == payout.name, payout.amount.units))
    total_of(totals, payee) == total_of(old totals, payee) + only_if(payee.role == role, paid)
  }

  for payout in payouts { add(edit totals, role, payout.name, payout.amount) }
}

fn add(edit totals: Map<Payee, Money>, role: Role, take name: Name?, amount: Money) {
  spec paid = Payee { role, name: old name }

  proved require sum_of(totals) + amount.units <= Int.max_value()

  claim sum_of(totals) == sum_of(old totals) + amount.units
  claim every payee: Payee {
    totals.has(payee) == ((old totals).has(payee) or payee == paid)
      and total_of(totals, payee)
        == total_of(old totals, payee) + only_if(payee == paid, amount.units)
  }

  totals.get_or_insert(Payee { role, name }, 0) += amount
}
