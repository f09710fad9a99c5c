// What each creator on a statement was sent, and what they got of it.
pub module

import ./gifts { Receipt }
import ./lines {
  Line, are_lines_for, creator_is_paid_once_per_receipt, first_spelling, payments_in,
}
import ./money { Money }
import ./names { Keys, Name, key_of }
import ./packs { Coins }
import ./sums { only_if }
import ./totals { cash_value_of }

pub data CreatorTotal {
  name: Name,  // As it's first spelled on the receipts.
  gifts: Int = 0,
  coins: Coins = 0,
  cash_value: Money = 0,
  gets: Money = 0,  // As the creator, and not as a co-host or an agency.
} where gets <= cash_value, "gets is more than cash_value"

spec fn is_sent_to(receipt: Receipt, key: Text?) -> Bool {
  key_of(receipt.shares.creator.name) == key
}

pub spec fn coins_sent_to(key: Text?, receipts: [Receipt]) -> Int {
  receipts.sum(receipt => only_if(is_sent_to(receipt, key), receipt.coins))
}

// Whether this adds up the gifts to the names that have this key.
spec fn CreatorTotal.is_for(self, key: Text?, receipts: [Receipt]) -> Bool {
  @gifts == receipts.count(receipt => is_sent_to(receipt, key))
    and @coins == coins_sent_to(key, receipts)
    and @cash_value.units
      == receipts.sum(receipt => only_if(is_sent_to(receipt, key), receipt.cash_value.units))
    and @gets.units == receipts.sum(
      receipt => only_if(is_sent_to(receipt, key), receipt.shares.creator.amount.units)
    )
}

// Whether each creator on the receipts has one total, of just their own gifts, and nobody else has.
pub spec fn are_creators_on(totals: [CreatorTotal], receipts: [Receipt]) -> Bool {
  opaque
  (every total in totals {
    total.is_for(key_of(total.name), receipts)
      and total.gifts > 0
      and total.name == first_spelling(payments_in(receipts), :creator, key_of(total.name))
  })
    and (every j in 0..totals.size {
      every i in 0..j { key_of(totals[i].name) != key_of(totals[j].name) }
    })
    and every receipt in receipts { totals.any(total => is_sent_to(receipt, key_of(total.name))) }
}

// They're in the order of their lines. This is none if one of them has too many coins to count.
internal fn creators_on(receipts: [Receipt], edit keys: Keys) -> List<CreatorTotal>? {
  proved require cash_value_of(receipts) <= Int.max_value()

  claim (result is none) == any key: Text { coins_sent_to(key, receipts) > Int.max_value() }
  claim if result is some(all) { are_creators_on(all, receipts) }

  var by_key = Map<Text, CreatorTotal>()
  for at, receipt in receipts {
    invariant every key: Text {
      so_far = by_key.get(key) else CreatorTotal { name: "nobody" }
      so_far.is_for(key, receipts[..at]) and by_key.has(key) == (so_far.gifts > 0)
    }

    invariant every key: Text {
      by_key.get(key)?.name == first_spelling(payments_in(receipts[..at]), :creator, key)
    }

    creator = receipt.shares.creator
    prove coins_sent_to(key_of(creator.name), receipts[..at]) + receipt.coins
      <= coins_sent_to(key_of(creator.name), receipts)
    prove cash_value_of(receipts[..at]) + receipt.cash_value.units <= cash_value_of(receipts)
    edit total = by_key.get_or_insert(keys.of(creator.name), CreatorTotal { name: creator.name })
    total.gifts += 1
    total.coins = try total.coins.checked_add(receipt.coins)
    total.cash_value += receipt.cash_value
    total.gets += creator.amount
  }

  prove every key, total in by_key { key_of(total.name) == key }
  prove every receipt in receipts {
    key_of(receipt.shares.creator.name) is some(key) and by_key.has(key)
  }

  totals = by_key.values().sorted_by(total => (-total.gets.units, total.name[..]))
  prove every key, _ in by_key { totals.any(total => key_of(total.name) == key) }
  totals
}

spec fn is_line_of(line: Line, total: CreatorTotal) -> Bool {
  line.role == :creator and line.name == total.name and line.exact == total.gets
}

// Whether the totals and the creators' lines have the same names, once each, and the same amounts.
pub spec fn pair_up(totals: [CreatorTotal], lines: [Line]) -> Bool {
  opaque

  (every j in 0..totals.size {
    every i in 0..j { totals[i].name != totals[j].name }
  })
    and (every j in 0..lines.size {
      every i in 0..j {
        lines[i].role != :creator or lines[j].role != :creator or lines[i].name != lines[j].name
      }
    })
    and (every total in totals { lines.any(line => is_line_of(line, total)) })
    and every line in lines {
      line.role != :creator or totals.any(total => is_line_of(line, total))
    }
}

// A Bool wouldn't do for Statement's claim, which could only use one from code that's proved to
// return, and a Map can fill up.
internal type Mismatch = repeated_total | line_without_total | total_without_line

// This is run on each statement that's read back, where `pair_up` would take quadratic time. Names
// are compared as they're spelled, since an older statement may have a line for each spelling.
internal fn find_mismatch(totals: [CreatorTotal], lines: [Line]) -> Mismatch? {
  claim (result is none) == pair_up(totals, lines)

  var unpaired = Map<Name, Money>()
  for at, total in totals {
    invariant every name: Name {
      unpaired.has(name) == totals[..at].any(each => each.name == name)
    }

    invariant every each in totals[..at] { unpaired.get(each.name) == each.gets }

    invariant every j in 0..at {
      every i in 0..j { totals[i].name != totals[j].name }
    }

    if unpaired.has(total.name) { return :repeated_total }
    unpaired[total.name] = total.gets
  }

  spec all = unpaired
  for at, line in lines {
    invariant every name: Name {
      is_paired = lines[..at].any(each => each.role == :creator and each.name == name)
      unpaired.get(name) == if is_paired { none } else { all.get(name) }
    }

    invariant every each in lines[..at] {
      each.role != :creator or (each.name is some(name) and all.get(name) == each.exact)
    }

    invariant every j in 0..at {
      every i in 0..j {
        lines[i].role != :creator or lines[j].role != :creator or lines[i].name != lines[j].name
      }
    }

    if line.role != :creator { continue }
    name = line.name else return :line_without_total
    if unpaired.swap_remove(name) != line.exact { return :line_without_total }
  }

  prove every name, _ in unpaired { totals.any(total => total.name == name) }
  if unpaired.is_empty() { none } else { :total_without_line }
}

// So every statement that's written passes that check.
pub proof fn creators_pair_up(totals: [CreatorTotal], lines: [Line], receipts: [Receipt]) {
  require are_creators_on(totals, receipts) and are_lines_for(lines, receipts)

  claim pair_up(totals, lines)

  unfold are_creators_on(totals, receipts)
  unfold pair_up(totals, lines)
  prove every total in totals {
    lines.any(line => line.role == :creator and key_of(line.name) == key_of(total.name))
  } by {
    creator_is_paid_once_per_receipt(receipts, key_of(total.name))
  }

  prove every total in totals { lines.any(line => is_line_of(line, total)) } by {
    creator_is_paid_once_per_receipt(receipts, key_of(total.name))
  }

  prove every line in lines {
    line.role != :creator or totals.any(total => key_of(line.name) == key_of(total.name))
  } by {
    creator_is_paid_once_per_receipt(receipts, key_of(line.name))
  }
}
