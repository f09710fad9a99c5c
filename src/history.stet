// Traces all of a viewer's gifts at once, from a list of what they bought and sent.
pub module

import json { Json }
import ./gifts { Gift, Receipt, Terms, Viewer }
import ./packs { Purchase }

pub type Event = purchase(Purchase) | gift(Gift)
pub data History { terms: Terms, events: List<Event> }  // The oldest event is first.

pub Event is Json { tag = :member("type") }
pub History is Json

pub data Refused { event_index: Int, reason: Text }

Refused is Shown {
  // This names the event in the same way as an error in the JSON does.
  fn text(self) -> Text { "\"events[{@event_index}]\": {@reason}" }
}

// Returns a receipt for each gift. An event that can't have happened fails the whole history,
// since the receipts after it would be for the wrong coins.
pub fn History.receipts(self) -> List<Receipt> fails Refused {
  var viewer = Viewer.new(), receipts = List<Receipt>()
  for event_index, event in @events {
    match event {
      :purchase(purchase) => viewer.buy(purchase)
      :gift(gift) => receipts.push(viewer.send(gift, @terms))
    } catch e {
      fail Refused { event_index, reason: "{e}" }
    }
  }

  receipts
}
