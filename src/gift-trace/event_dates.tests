// How the command reads the dates of a history's events.
import server/scenarios { CommandResult, run_command }
import ./inputs { galaxy, gift_json, history_json, plain_pack, purchase_json }
import ./main { expect_refused, with_tool }

test "dates change no receipt" with scenarios {
  dated = galaxy.replace(`{"type"`, `{"date": "2024-02-29", "type"`)
  options = each("", "--json")
  with_tool(() => {
    expect run_command(options, input: dated) == run_command(options, input: galaxy)
  })
}

test "a date of null counts as left out" with scenarios {
  with_tool(() => {
    expect run_command("", input: galaxy.replace(`"gift", `, `"gift", "date": null, `))
      == run_command("galaxy.json")
  })
}

test "dates can run from the year 1 to the year 9999" with scenarios {
  dated = [purchase_json(`"bonus_coins": 1`, date: "0001-01-01"), gift_json(1, date: "9999-12-31")]
  undated = [purchase_json(`"bonus_coins": 1`), gift_json(1)]
  with_tool(() => {
    expect run_command("", input: history_json(dated))
      == run_command("", input: history_json(undated))
  })
}

table BadDates | first: Str   | second: Str  | message: Str {
  backwards    | "2026-12-02" | "2026-12-01" | `": its date, 2026-12-01, is earlier than the one before it, 2026-12-02`
  only_first   | "2026-12-01" | ""           | `": it needs a date, since the first event has one`
  only_second  | ""           | "2026-12-01" | `": it can't have a date, since the first event has none`
  no_such_day  | "2026-12-01" | "2027-02-29" | `.date": must be a date, such as 2026-01-02`
  too_short    | "2026-12-01" | "2027-1-5"   | `.date": must be a date, such as 2026-01-02`
  year_zero    | "0001-01-01" | "0000-12-31" | `.date": must be in the years 0001 to 9999`
}

test "an event with a bad date is refused" with scenarios {
  bad = each(BadDates.all)
  options = each("", "--statement")
  events = [purchase_json(`"bonus_coins": 1`, date: bad.first), gift_json(1, date: bad.second)]
  with_tool(() => expect_refused(events, `"events[1]` + bad.message, options))
}

test "if both a gift's date and its coins are at fault, the reason is its date" with scenarios {
  events = [purchase_json(plain_pack, date: "2026-12-02"), gift_json(101, date: "2026-12-01")]
  message = `"events[1]": its date, 2026-12-01, is earlier than the one before it, 2026-12-02`
  with_tool(() => expect_refused(events, message))
}
