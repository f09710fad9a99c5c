// What each creator on a statement was sent, and what they got of it.
pub module

import ./gifts { Receipt }
import ./money { Money }
import ./names { Name }
import ./packs { Coins }

pub data CreatorTotal {
  name: Name,
  gifts: Int = 0,
  coins: Coins = 0,
  cash_value: Money = 0,
  gets: Money = 0,  // As the creator, and not as a co-host or an agency.
}

// They're in the order of their lines. This is none if one of them has too many coins to count.
internal fn creators_on(receipts: [Receipt]) -> List<CreatorTotal>? {
  var by_name = Map<Name, CreatorTotal>()
  for receipt in receipts {
    creator = receipt.shares.creator
    edit total = by_name.get_or_insert(creator.name, CreatorTotal { name: creator.name })
    total.gifts += 1
    total.coins = try total.coins.checked_add(receipt.coins)
    total.cash_value += receipt.cash_value
    total.gets += creator.amount
  }

  by_name.values().sorted_by(total => (-total.gets.units, total.name[..]))
}
