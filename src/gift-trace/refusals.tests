// The histories that the command refuses, and what it says about each.
import server/scenarios { CommandResult, run_command }
import ./inputs { galaxy, gift_json, history_json, plain_pack, purchase_json }
import ./main { expect_refused, with_tool }

test "input that's empty, or isn't in UTF-8, is refused" with scenarios {
  history = history_json([purchase_json(plain_pack), gift_json(1, creator: "Zo\u{e9}")])
  latin_1 = history.char_list().map(letter => u8(Int(letter)))
  with_tool(() => {
    expect run_command("", input: "")
      == CommandResult { exit_code: 1, stderr: "gift-trace: must be JSON, but is empty\n" }
    expect run_command("", input: latin_1)
      == CommandResult { exit_code: 1, stderr: "gift-trace: must be JSON in UTF-8\n" }
  })
}

table BadPurchase | fields: Str                       | message: Str {
  part_cent       | `"price": 0.999, "paid_coins": 1` | `.price": must have at most 2 digits after the point`
  over_a_unit     | `"price": 1.001, "paid_coins": 1` | `.price": must have at most 2 digits after the point`
  negative        | `"price": -1, "paid_coins": 1`    | `.price": must be at least 0`
  no_coins        | `"price": 1, "bonus_coins": 5`    | `": a purchase with a price needs paid_coins`
  no_price        | `"paid_coins": 1`                 | `": paid_coins need a price, and free coins are bonus_coins`
  owed_coins      | `"bonus_coins": -1`               | `.bonus_coins": must be at least 0`
  large_fee       | `"store_fee_percent": 101`        | `.store_fee_percent": must be 0 to 100`
}

test "a purchase that makes no sense is refused" with scenarios {
  bad = each(BadPurchase.all)
  with_tool(() => expect_refused([purchase_json(bad.fields)], `"events[0]` + bad.message))
}

test "a misspelled fee isn't taken as no fee" with scenarios {
  with_tool(() => {
    result = run_command("", input: galaxy.replace("store_fee_percent", "store_fee_precent"))
    expect result.exit_code == 1 and result.stdout == ""
    expect result.stderr.contains("Did you mean store_fee_percent?")
  })
}

test "a gift that makes no sense is refused" with scenarios {
  cohosts = `"cohosts": [{"name": "Leo", "percent": 60}, {"name": "Ana", "percent": 40.0001}]`
  with_tool(() => {
    expect_refused(
      [gift_json(1, creator: "")],
      `"events[0].to.creator": must have from 1 to 200 characters`,
    )
    expect_refused([gift_json(0)], `"events[0].coins": must be at least 1`)
    expect_refused(
      [gift_json(1, partners: cohosts)],
      `"events[0].to.cohosts": the co-hosts' percents add up to more than 100`,
    )
  })
}

test "a percent with five decimal places is refused" with scenarios {
  gift = gift_json(1, partners: `"agency": {"name": "Star", "percent": 12.34567}`)
  message = `"events[1].to.agency.percent": must have at most 4 digits after the point`
  with_tool(() => expect_refused([purchase_json(plain_pack), gift], message))
}

test "a gift can't spend coins that are bought after it" with scenarios {
  events = [
    purchase_json(`"bonus_coins": 2`),
    gift_json(1),
    gift_json(2, name: "Tulip"),
    purchase_json(`"bonus_coins": 9`),
  ]

  with_tool(
    () => expect_refused(events, `"events[2]": the gift costs 2 coins, but the viewer has 1`)
  )
}

test "the most that can be paid is printed exactly, and a cent more is refused" with scenarios {
  events: List<Text> = [purchase_json(`"price": 9223372036854.77, "paid_coins": 1`), gift_json(1)]
  with_tool(() => {
    expect run_command("", input: history_json(events)).stdout.lines()[0]
      == "Rose, 1 coin: Mia gets 4,611,686,018,427.385 of the 9,223,372,036,854.770 paid (50.0%)"
    expect_refused(
      events + [purchase_json(`"price": 0.01, "paid_coins": 1`)],
      `"events[2]": the purchases add up to more coins or money than can be counted`,
    )
  })
}

test "purchases that can't be added up are refused" with scenarios {
  huge = purchase_json(`"bonus_coins": 9223372036854775807`)
  with_tool(
    () => expect_refused(
      [huge, huge],
      `"events[1]": the purchases add up to more coins or money than can be counted`,
    )
  )
}

test "a very long store's name is refused, and isn't printed for each gift" with scenarios {
  reward = purchase_json(`"bonus_coins": 4000`, store: "x".repeat(120_000))
  input = history_json([reward, gift_json(1), gift_json(1), gift_json(1)])
  with_tool(() => {
    result = run_command("", input: input)
    expect (result.exit_code, result.stdout.size) == (1, 0)
    expect result.stderr
      == `gift-trace: "events[0].store": must have from 1 to 200 characters` + "\n"
  })
}

test "a store's name can have 200 letters of two bytes each, but not 201" with scenarios {
  longest = purchase_json(`"bonus_coins": 4000`, store: "\u{e9}".repeat(200))
  too_long = purchase_json(`"bonus_coins": 4000`, store: "\u{e9}".repeat(201))
  with_tool(() => {
    expect run_command("", input: history_json([longest])) == CommandResult {}
    expect_refused([too_long], `"events[0].store": must have from 1 to 200 characters`)
  })
}

test "a name that's cut inside an emoji is refused, and the message says where" with scenarios {
  pack = purchase_json(plain_pack)
  (cut, whole) = (gift_json(1, creator: `Mia \ud83c`), gift_json(1, creator: `Mia \ud83c\udf39`))
  with_tool(() => {
    expect_refused([pack, cut], `"events[1].to.creator": has half of a surrogate pair`)
    expect run_command("", input: history_json([pack, whole])).stdout
      .starts_with("Rose, 1 coin: Mia \u{1f339} gets 0.005")
  })
}

// Each name and date in this history is written as its path.
const every_text = `{"type": "purchase", "date": "events[0].date", "store": "events[0].store",`
  + `"bonus_coins": 1}, {"date": "events[1].date", "name": "events[1].name", "coins": 1, "to": {`
  + `"creator": "events[1].to.creator", "agency": {"name": "events[1].to.agency.name",`
  + `"percent": 1}, "cohosts": [{"name": "events[1].to.cohosts[0].name", "percent": 1},`
  + `{"name": "events[1].to.cohosts[1].name", "percent": 1}]}, "type": "gift"}`

test "whatever is wrong with a name or a date, the message has its path" with scenarios {
  paths = every_text.split('"').filter(word => word.starts_with("events["))
  path = paths[each(0..paths.size)]
  bad = each(`"Mia \ud83c"`, `"\udf39 Mia"`, `"\ud83c\ud83c\udf39"`, `""`, "7", "[]", `{}`)

  // A date is a good name too.
  var events = every_text.replace("\"{path}\"", bad)
  for other in paths { events = events.replace(other, "2026-12-01") }
  with_tool(() => {
    result = run_command("", input: history_json([events]))
    expect (result.exit_code, result.stdout) == (1, "")
    expect result.stderr.starts_with("gift-trace: \"{path}\": ")
  })
}
