// Checks that events which are entered one at a time follow the same rules as a history.
import ./cases { gift, pack, reward }

const terms = Terms { spending_order: :bonus_first, app_percent: 50 }

type Outcome = bought | sent(Receipt) | refused(Text)

fn enter(edit viewer: Viewer, event: Event) -> Outcome {
  match event {
    :purchase(purchase) => {
      viewer.buy(purchase) catch e { return :refused("{e}") }
      :bought
    }
    :gift(sent) => :sent(viewer.send(sent, terms) catch e { return :refused("{e}") })
  }
}

fn viewer_after(events: [Event]) -> Viewer {
  var viewer = Viewer.new()
  for event in events { expect enter(edit viewer, event) is not :refused(_) }
  viewer
}

test "a gift that's entered late can't spend coins that came after it" {
  var viewer = viewer_after([pack("2026-12-01", 1, 100), reward("2026-12-20", 100)])
  expect enter(edit viewer, gift("2026-12-05", "Mia", 100))
    == :refused("its date, 2026-12-05, is earlier than the one before it, 2026-12-20")
  expect viewer.wallet.coins == 200
  expect enter(edit viewer, gift("2026-12-20", "Mia", 100)) is :sent(receipt)
    and receipt.draws.map(draw => (draw.kind, draw.coins)) == [(:bonus, 100)]
}

test "in the order of their dates, the same events pay the creator" {
  var viewer = viewer_after([pack("2026-12-01", 1, 100)])
  expect enter(edit viewer, gift("2026-12-05", "Mia", 100)) is :sent(receipt)
    and receipt.shares.creator.amount == 0.50
  expect enter(edit viewer, reward("2026-12-20", 100)) == :bought
}

test "only the dates of accepted events count" {
  var viewer = viewer_after([pack("2026-12-01", 1, 100)])
  expect enter(edit viewer, gift("2026-12-31", "Mia", 101))
    == :refused("the gift costs 101 coins, but the viewer has 100")
  expect enter(edit viewer, gift("2026-12-02", "Mia", 10)) is :sent(receipt)
    and receipt.shares.creator.amount == 0.05
  expect enter(edit viewer, pack("2026-12-01", 1, 100))
    == :refused("its date, 2026-12-01, is earlier than the one before it, 2026-12-02")
  expect enter(edit viewer, gift("", "Mia", 10))
    == :refused("it needs a date, since the first event has one")
  expect viewer.wallet.coins == 90
}

test "after an undated first event, no other can have a date" {
  var viewer = viewer_after([pack("", 1, 100)])
  expect enter(edit viewer, gift("2026-12-02", "Mia", 10))
    == :refused("it can't have a date, since the first event has none")
  expect enter(edit viewer, gift("", "Mia", 10)) is :sent(_)
}

// There are few dates, so that they tie. A huge reward is refused once any coins are held.
type When = undated | first | second | third
type Action = buy | get_reward | get_huge_reward | send_few | send_many

fn event_of(action: Action, when: When) -> Event {
  date = if when == :undated { "" } else { "2026-12-0{Int(when)}" }
  match action {
    :buy => pack(date, 1, 100)
    :get_reward => reward(date, 10)
    :get_huge_reward => reward(date, Int.max_value())
    :send_few => gift(date, "Mia", 7)
    :send_many => gift(date, "Leo", 101)
  }
}

// What a history makes of its last event.
fn last_outcome(events: [Event]) -> Outcome {
  receipts = History { terms, events }.receipts() catch e {
    expect e.event_index == events.size - 1
    return :refused(e.reason)
  }

  if events[events.size - 1] is :gift(_) { :sent(receipts[receipts.size - 1]) } else { :bought }
}

test "each event gets what it would in a history, and a refused one leaves no trace" (
  steps: List<(Action, When)>,
) {
  var viewer = Viewer.new(), accepted = List<Event>()
  for (action, when) in steps {
    event = event_of(action, when)
    outcome = enter(edit viewer, event)
    expect outcome == last_outcome(accepted + [event])
    if outcome is not :refused(_) { accepted.push(event) }
    expect viewer == viewer_after(accepted)
  }
}
