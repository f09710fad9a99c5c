// The lines of a statement, which say where the money went.
pub module

import ./cents { round_to_total }
import ./gifts { Receipt }
import ./money { Money, Price }
import ./names { Name }

// The lines are in this order.
pub type Role = creator | cohost | agency | app | store | tax

pub data Line {
  role: Role,
  name: Name?,  // The app and tax have none.
  amount: Price,
  exact: Money,  // The line's total on the receipts.
}

// Each of these has one line.
data Payee { role: Role, name: Name? = none }

// The amounts add up to `spent`, which has to be less than a cent from the receipts' cash value.
internal fn lines_for(receipts: [Receipt], spent: Price) -> List<Line> {
  var totals = totals_by_payee(receipts).entry_list()
  totals.sort_by(total => (Int(total.key.role), -total.value.units, total.key.name else ""))
  amounts = round_to_total(totals.map(total => total.value), spent)
  List.filled_by(totals.size, at => Line {
    role: totals[at].key.role,
    name: totals[at].key.name,
    amount: amounts[at],
    exact: totals[at].value,
  })
}

fn totals_by_payee(receipts: [Receipt]) -> Map<Payee, Money> {
  var totals = Map<Payee, Money>()
  totals[Payee { role: :app }] = 0
  totals[Payee { role: :tax }] = 0
  for receipt in receipts { add_receipt(edit totals, receipt) }

  totals
}

fn add_receipt(edit totals: Map<Payee, Money>, receipt: Receipt) {
  shares = receipt.shares
  add(edit totals, :creator, shares.creator.name, shares.creator.amount)
  for cohost in shares.cohosts { add(edit totals, :cohost, cohost.name, cohost.amount) }
  if shares.agency is some(agency) { add(edit totals, :agency, agency.name, agency.amount) }
  add(edit totals, :app, none, shares.app)
  for draw in receipt.draws { add(edit totals, :store, draw.store, draw.store_fee) }
  add(edit totals, :tax, none, receipt.tax)
}

fn add(edit totals: Map<Payee, Money>, role: Role, take name: Name?, amount: Money) {
  totals.get_or_insert(Payee { role, name }, 0) += amount
}
