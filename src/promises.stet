// A catalog's claim and its life. The code calls it a promise, since `claim` is a keyword.
import json { Json }
import ./spectrum { Band }
import ./state { Series, Stamp }
import ./support { Terms }

// A live promise is one that the accepted runs have to support.
pub table Status | is_live: Bool {
  draft          | true
  withdrawn      | false
}

pub table may_become(from: Status, to: Status) -> Bool {
  :draft | :withdrawn => true
  _      | _          => false
}

pub data Event is Json { status: Status, made: Stamp }

// What's promised never changes, so a manager publishes exactly the draft that they read.
pub data Promise { series: Series, terms: Terms, band: Band, status: Status, history: List<Event> }

pub fn Promise.draft(series: Series, terms: Terms, band: Band, made: Stamp) -> Promise {
  Promise { series, terms, band, status: :draft, history: [Event { status: :draft, made }] }
}

pub fn Promise.record(edit self, take event: Event) {
  require may_become(@status, event.status)

  @status = event.status
  @history.push(event)
}
