// All that the queue knows, which is what the events in its journal add up to.
import json { Json }
import ./journal { Damaged, Journal }
import ./requests { Request }

pub type Event = submitted(List<Request>)

pub Event is Json { is_saved = true }

// `waiting` has each page's requests in the order that they came, and no page that has none.
pub type Ledger { pub readonly waiting: Map<Text, List<Request>> = Map() }

pub fn Ledger.apply(edit self, take event: Event) {
  match take event {
    :submitted(requests) => for request in take requests {
      @waiting.get_or_insert(request.page, []).push(request)
    }
  }
}

// Returns the position after the event, once it's stored.
pub fn record(journal: Journal, event: Event) -> Size { journal.append(json.encode(event)) }

pub fn load(journal: Journal) -> Ledger {
  var ledger = Ledger {}
  journal.read(0, (record, end) => {
    ledger.apply(json.decode_saved<Event>(record) catch _ { fail Damaged { at: end } })
  })

  ledger
}
