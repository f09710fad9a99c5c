// The lines of a statement, which say where the money went.
pub module

part proofs/lines

import ./cents { is_within_a_cent, round_to_total }
import ./gifts { Receipt }
import ./money { Money, Price }
import ./names { Keys, Name, key_of }
import ./sharing { Payout }
import ./sums { only_if }
import ./totals { cash_value_of }

// The lines are in this order.
pub type Role = creator | cohost | agency | app | store | tax

pub data Line {
  role: Role,
  name: Name?,  // As it's first spelled on the receipts. The app and tax have none.
  amount: Price,
  exact: Money,  // The line's total on the receipts.
}

// One amount on a receipt, and whom it's paid to.
spec data Payment { role: Role, name: Name?, amount: Money }

spec fn payments_on(receipt: Receipt) -> [Payment] {
  shares = receipt.shares
  agency = if shares.agency is some(paid) { [paid] } else { [] }
  [Payment { role: :creator, name: shares.creator.name, amount: shares.creator.amount }]
    + payments_as(:cohost, shares.cohosts)
    + payments_as(:agency, agency)
    + [Payment { role: :app, name: none, amount: shares.app }]
    + receipt.draws.map(draw => Payment { role: :store, name: draw.store, amount: draw.store_fee })
    + [Payment { role: :tax, name: none, amount: receipt.tax }]
}

spec fn payments_as(role: Role, payouts: [Payout]) -> [Payment] {
  payouts.map(payout => Payment { role, name: payout.name, amount: payout.amount })
}

spec fn payments_in(receipts: [Receipt]) -> [Payment] {
  receipts.flat_map(receipt => payments_on(receipt))
}

// Whether the payment is in this role, and to one of the names that have this key.
spec fn Payment.is_to(self, role: Role, key: Text?) -> Bool {
  @role == role and key_of(@name) == key
}

spec fn paid_to(payments: [Payment], role: Role, key: Text?) -> Int {
  payments.sum(payment => only_if(payment.is_to(role, key), payment.amount.units))
}

spec fn first_spelling(payments: [Payment], role: Role, key: Text?) -> Name? {
  claim if needs_line(payments, role, key) { key_of(result) == key } else { result is none }

  payments.first_where(payment => payment.is_to(role, key))?.name
}

spec fn needs_line(payments: [Payment], role: Role, key: Text?) -> Bool {
  (role is :app | :tax and key is none) or payments.any(payment => payment.is_to(role, key))
}

// Whether the app, tax and everyone on the receipts have one line each, with their first spelling
// and all that the receipts pay them under any, and nobody else has one.
pub spec fn are_lines_for(lines: [Line], receipts: [Receipt]) -> Bool {
  opaque
  payments = payments_in(receipts)
  (every line in lines {
    line.exact.units == paid_to(payments, line.role, key_of(line.name))
      and line.name == first_spelling(payments, line.role, key_of(line.name))
  })
    and (every j in 0..lines.size {
      every i in 0..j {
        lines[i].role != lines[j].role or key_of(lines[i].name) != key_of(lines[j].name)
      }
    })
    and every role: Role, key: Text? {
      lines.any(line => line.role == role and key_of(line.name) == key)
        == needs_line(payments, role, key)
    }
}

internal fn lines_for(receipts: [Receipt], spent: Price, edit keys: Keys) -> List<Line> {
  proved require cash_value_of(receipts) <= Int.max_value()
  proved require is_within_a_cent(spent.units, cash_value_of(receipts))

  claim are_lines_for(result, receipts)
  claim result.sum(line => line.exact.units) == cash_value_of(receipts)
  claim result.sum(line => line.amount.units) == spent.units
  claim every line in result { is_within_a_cent(line.amount.units, line.exact.units) }

  tally = tally_of(receipts, edit keys)
  var entries = tally.by_payee.entry_list()
  entries.sort_by(
    entry => (Int(entry.key.role), -entry.value.exact.units, entry.value.name else "")
  )
  prove every entry in entries { tally.by_payee.get(entry.key) == entry.value }
  prove every j in 0..entries.size {
    every i in 0..j { entries[i].key != entries[j].key }
  }

  amounts = round_to_total(entries.map(entry => entry.value.exact), spent)
  lines = List.filled_by(entries.size, at => {
    (payee, total) = (entries[at].key, entries[at].value)
    Line { role: payee.role, name: total.name, amount: amounts[at], exact: total.exact }
  })

  prove every role: Role, name_key: Text? {
    lines.any(line => line.role == role and key_of(line.name) == name_key)
      == tally.by_payee.has(Payee { role, name_key })
  }

  lines
}

// Whom one line is for: all the names in a role that match, and so have the same key.
data Payee { role: Role, name_key: Text? = none }

// A payee's first spelling, and all that they've been paid.
data Total { name: Name? = none, exact: Money = 0 }

// The total of each payee, over the payments that have been added so far.
type Tally { by_payee: Map<Payee, Total>, payments: ProofOnly<List<Payment>> }
  claim every payee: Payee {
    total = @by_payee.get(payee) else Total {}
    @by_payee.has(payee) == needs_line(@payments, payee.role, payee.name_key)
      and total.name == first_spelling(@payments, payee.role, payee.name_key)
      and total.exact.units == paid_to(@payments, payee.role, payee.name_key)
  }
  claim @by_payee.values().sum(total => total.exact.units) == sum_of(@payments)

spec fn sum_of(payments: [Payment]) -> Int { payments.sum(payment => payment.amount.units) }

fn tally_of(receipts: [Receipt], edit keys: Keys) -> Tally {
  proved require cash_value_of(receipts) <= Int.max_value()

  claim result.payments == payments_in(receipts)
    and sum_of(result.payments) == cash_value_of(receipts)

  var by_payee = Map<Payee, Total>()
  by_payee[Payee { role: :app }] = Total {}
  by_payee[Payee { role: :tax }] = Total {}
  var tally = Tally { by_payee, payments: proof_only([]) }
  for at, receipt in receipts {
    invariant tally.payments == payments_in(receipts[..at])
    invariant sum_of(tally.payments) == cash_value_of(receipts[..at])

    tally.add_receipt(receipt, edit keys)
  }

  tally
}

fn Tally.add_receipt(edit self, receipt: Receipt, edit keys: Keys) {
  proved require sum_of(@payments) + receipt.cash_value.units <= Int.max_value()

  claim @payments == old @payments + payments_on(receipt)
  claim sum_of(@payments) == sum_of(old @payments) + receipt.cash_value.units

  proof payments_make_the_cash_value(receipt)
  shares = receipt.shares
  fees = receipt.draws.map(draw => Payout { name: draw.store, amount: draw.store_fee })
  @add(:creator, shares.creator.name, shares.creator.amount, edit keys)
  @add_each(:cohost, shares.cohosts, edit keys)
  if shares.agency is some(agency) { @add(:agency, agency.name, agency.amount, edit keys) }
  @add(:app, none, shares.app, edit keys)
  @add_each(:store, fees, edit keys)
  @add(:tax, none, receipt.tax, edit keys)
}

fn Tally.add_each(edit self, role: Role, payouts: [Payout], edit keys: Keys) {
  proved require sum_of(@payments) + payouts.sum(payout => payout.amount.units) <= Int.max_value()

  claim @payments == old @payments + payments_as(role, payouts)

  for payout in payouts { @add(role, payout.name, payout.amount, edit keys) }
}

fn Tally.add(edit self, role: Role, name: Name?, amount: Money, edit keys: Keys) {
  proved require sum_of(@payments) + amount.units <= Int.max_value()

  claim @payments == old @payments + [Payment { role, name, amount }]

  payee = Payee { role, name_key: name.map(spelling => keys.of(spelling)) }
  edit total = @by_payee.get_or_insert(payee, Total {})
  if total.name is none { total.name = name }
  total.exact += amount
  @payments = proof_only(@payments + [Payment { role, name, amount }])
}
