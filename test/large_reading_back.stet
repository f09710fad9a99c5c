// Saves a statement with 200,000 creators, and checks that it reads back without comparing every
// row with every line.
import gifts { Gift, Terms }
import history { Event, History }
import json
import packs { Purchase }
import sharing { Recipients }
import statement { Statement }

const creators = 200_000

// Reading takes under a second, and would take minutes if it were quadratic.
const time_limit = 10s

fn main() -> u8 {
  var events: List<Event> = [
    :purchase(Purchase { store: "Web", price: 2000, paid_coins: creators }),
  ]
  for number in 0..creators {
    to = Recipients { creator: "Zoe\u{301} {number}" }
    events.push(:gift(Gift { name: "Rose", coins: 1, to }))
  }

  terms = Terms { spending_order: :paid_first, app_percent: 50 }
  saved = json.encode(Statement.of(History { terms, events }))

  start = Clock.monotonic()
  read_back = json.decode_strict<Statement>(saved)
  taken = Clock.monotonic() - start
  is_whole = read_back.creators.size == creators and json.encode(read_back) == saved
  Console.print("{read_back.creators.size} creators were read in {taken}, unchanged: {is_whole}")
  if is_whole and taken <= time_limit { 0 } else { 1 }
}
