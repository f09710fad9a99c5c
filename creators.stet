// What each creator on a statement was sent, and what they got of it.
pub module

import ./gifts { Receipt, cash_value_of }
import ./ledger { only_if }
import ./money { Money }
import ./names { Name }
import ./packs { Coins }

pub data CreatorTotal {
  name: Name,
  gifts: Int = 0,
  coins: Coins = 0,
  cash_value: Money = 0,
  gets: Money = 0,  // As the creator, and not as a co-host or an agency.
}

spec fn is_sent_to(receipt: Receipt, name: Name) -> Bool { receipt.shares.creator.name == name }

pub spec fn coins_sent_to(name: Name, receipts: [Receipt]) -> Int {
  receipts.sum(receipt => only_if(is_sent_to(receipt, name), receipt.coins))
}

spec fn CreatorTotal.is_for(self, receipts: [Receipt]) -> Bool {
  @gifts == receipts.count(receipt => is_sent_to(receipt, @name))
    and @coins == coins_sent_to(@name, receipts)
    and @cash_value.units
      == receipts.sum(receipt => only_if(is_sent_to(receipt, @name), receipt.cash_value.units))
    and @gets.units == receipts.sum(
      receipt => only_if(is_sent_to(receipt, @name), receipt.shares.creator.amount.units)
    )
}

// Whether each creator on the receipts has one total, of just their own gifts, and nobody else has.
pub spec fn are_creators_on(totals: [CreatorTotal], receipts: [Receipt]) -> Bool {
  opaque
  (every total in totals { total.is_for(receipts) and total.gifts > 0 })
    and (every j in 0..totals.size {
      every i in 0..j { totals[i].name != totals[j].name }
    })
    and every receipt in receipts { totals.any(total => is_sent_to(receipt, total.name)) }
}

// They're in the order of their lines. This is none if one of them has too many coins to count.
internal fn creators_on(receipts: [Receipt]) -> List<CreatorTotal>? {
  proved require cash_value_of(receipts) <= Int.max_value()

  claim (result is none) == any name: Name { coins_sent_to(name, receipts) > Int.max_value() }
  claim if result is some(totals) { are_creators_on(totals, receipts) }

  var by_name = Map<Name, CreatorTotal>()
  for at, receipt in receipts {
    invariant every name: Name {
      so_far = by_name.get(name) else CreatorTotal { name }
      so_far.name == name
        and so_far.is_for(receipts[..at])
        and by_name.has(name) == (so_far.gifts > 0)
    }

    creator = receipt.shares.creator
    prove coins_sent_to(creator.name, receipts[..at]) + receipt.coins
      <= coins_sent_to(creator.name, receipts)
    prove cash_value_of(receipts[..at]) + receipt.cash_value.units <= cash_value_of(receipts)
    edit total = by_name.get_or_insert(creator.name, CreatorTotal { name: creator.name })
    total.gifts += 1
    total.coins = try total.coins.checked_add(receipt.coins)
    total.cash_value += receipt.cash_value
    total.gets += creator.amount
  }

  by_name.values().sorted_by(total => (-total.gets.units, total.name[..]))
}
