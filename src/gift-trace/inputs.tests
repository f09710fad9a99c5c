// The histories that the command's tests give it. These functions escape nothing, so that a test
// can write its JSON wrongly.

pub const galaxy: Str = embed "../../examples/galaxy.json"
pub const winter: Str = embed "../../examples/winter.json"

// The fields of a purchase of 100 coins for 1.00.
pub const plain_pack = `"price": 1, "paid_coins": 100`

pub fn history_json(events: [Text], order: Str = "paid_first", app_percent: Str = "50") -> Text {
  terms = `{"spending_order": "` + order + `", "app_percent": ` + app_percent + "}"
  `{"terms": ` + terms + `, "events": [` + events.join(", ") + "]}"
}

pub fn purchase_json(fields: Str, store: Str = "Web", date: Str = "") -> Text {
  event_json("purchase", date, `"store": "` + store + `", ` + fields)
}

// `partners` has any more fields of `to`, such as its agency.
pub fn gift_json(
  coins: Int,
  creator: Str = "Mia",
  name: Str = "Rose",
  partners: Str = "",
  date: Str = "",
) -> Text {
  to = `"creator": "` + creator + `"` + if partners.is_empty() { "" } else { ", {partners}" }
  event_json("gift", date, `"name": "` + name + `", "coins": ` + "{coins}" + `, "to": {` + to + "}")
}

// An empty date is left out.
fn event_json(kind: Str, date: Str, fields: Str) -> Text {
  dated = if date.is_empty() { "" } else { `"date": "` + date + `", ` }
  `{"type": "` + kind + `", ` + dated + fields + "}"
}
