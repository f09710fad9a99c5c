// What each creator on a statement was sent, and what they got of it.
pub module

import ./gifts { Receipt }
import ./money { Money }
import ./names { Keys, Name, key_of }
import ./packs { Coins }
import ./sums { only_if }
import ./totals { cash_value_of }

pub data CreatorTotal {
  name: Name,  // As it's first spelled on the receipts.
  gifts: Int = 0,
  coins: Coins = 0,
  cash_value: Money = 0,
  gets: Money = 0,  // As the creator, and not as a co-host or an agency.
} where gets <= cash_value, "gets is more than cash_value"

spec fn is_sent_to(receipt: Receipt, key: Text?) -> Bool {
  key_of(receipt.shares.creator.name) == key
}

pub spec fn coins_sent_to(key: Text?, receipts: [Receipt]) -> Int {
  receipts.sum(receipt => only_if(is_sent_to(receipt, key), receipt.coins))
}

spec fn creator_spelling(key: Text?, receipts: [Receipt]) -> Name? {
  receipts.first_where(receipt => is_sent_to(receipt, key))?.shares.creator.name
}

// Whether this adds up the gifts to the names that have this key.
spec fn CreatorTotal.is_for(self, key: Text?, receipts: [Receipt]) -> Bool {
  @gifts == receipts.count(receipt => is_sent_to(receipt, key))
    and @coins == coins_sent_to(key, receipts)
    and @cash_value.units
      == receipts.sum(receipt => only_if(is_sent_to(receipt, key), receipt.cash_value.units))
    and @gets.units == receipts.sum(
      receipt => only_if(is_sent_to(receipt, key), receipt.shares.creator.amount.units)
    )
}

// Whether each creator on the receipts has one total, of just their own gifts, and nobody else has.
pub spec fn are_creators_on(totals: [CreatorTotal], receipts: [Receipt]) -> Bool {
  opaque
  (every total in totals {
    total.is_for(key_of(total.name), receipts)
      and total.gifts > 0
      and total.name == creator_spelling(key_of(total.name), receipts)
  })
    and (every j in 0..totals.size {
      every i in 0..j { key_of(totals[i].name) != key_of(totals[j].name) }
    })
    and every receipt in receipts { totals.any(total => is_sent_to(receipt, key_of(total.name))) }
}

// Each creator's total, in the order of their lines, or none if one has too many coins to count.
internal fn creators_on(receipts: [Receipt], edit keys: Keys) -> List<CreatorTotal>? {
  proved require cash_value_of(receipts) <= Int.max_value()

  claim (result is none) == any key: Text { coins_sent_to(key, receipts) > Int.max_value() }
  claim if result is some(all) { are_creators_on(all, receipts) }

  var by_key = Map<Text, CreatorTotal>()
  for at, receipt in receipts {
    invariant every key: Text {
      if by_key.get(key) is some(so_far) {
        so_far.is_for(key, receipts[..at]) and so_far.gifts > 0
      } else {
        not receipts[..at].any(earlier => is_sent_to(earlier, key))
      }
    }

    invariant every key: Text {
      by_key.get(key)?.name == creator_spelling(key, receipts[..at])
    }

    creator = receipt.shares.creator
    prove coins_sent_to(key_of(creator.name), receipts[..at]) + receipt.coins
      <= coins_sent_to(key_of(creator.name), receipts)
    prove cash_value_of(receipts[..at]) + receipt.cash_value.units <= cash_value_of(receipts)
    key = keys.of(creator.name)
    prove by_key.has(key) or CreatorTotal { name: creator.name }.is_for(key, receipts[..at])
    edit total = by_key.get_or_insert(key, CreatorTotal { name: creator.name })
    total.gifts += 1
    total.coins = try total.coins.checked_add(receipt.coins)
    total.cash_value += receipt.cash_value
    total.gets += creator.amount
  }

  prove every key, total in by_key { key_of(total.name) == key }
  prove every receipt in receipts {
    key_of(receipt.shares.creator.name) is some(key) and by_key.has(key)
  }

  totals = by_key.values().sorted_by(total => (-total.gets.units, total.name[..]))
  prove every key, _ in by_key { totals.any(total => key_of(total.name) == key) }
  totals
}
