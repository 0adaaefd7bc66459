// A catalog's claim and its life. The code calls it a promise, since `claim` is a keyword.
import json { Json }
import ./spectrum { Band }
import ./state { Series, Stamp }
import ./support { Objection, Terms }

// A live promise is one that the accepted runs have to support.
pub table Status | is_live: Bool {
  draft          | true
  outdated       | false  // A draft that lost its support.
  withdrawn      | false
}

pub table may_become(from: Status, to: Status) -> Bool {
  :draft | :outdated or :withdrawn => true
  _      | _                       => false
}

pub data Contradiction is Json { run: Text, objection: Objection }

// Why a promise lost its support: a run was loaded or accepted again, or one was excluded.
pub type Cause = contradicted_by(Contradiction) | unmeasured_without(Text)
pub Cause is Json

pub data Event is Json {
  status: Status,
  made: Stamp,
  cause: Cause? = none,
  replacement: Text? = none,
}

// What's promised never changes, so a manager publishes exactly the draft that they read.
pub data Promise {
  series: Series,
  terms: Terms,
  band: Band,
  status: Status,
  history: List<Event>,
  replaces: Text? = none,
}

pub fn Promise.draft(series: Series, terms: Terms, band: Band, made: Stamp) -> Promise {
  Promise { series, terms, band, status: :draft, history: [Event { status: :draft, made }] }
}

pub fn Promise.record(edit self, take event: Event) {
  require may_become(@status, event.status)

  @status = event.status
  @history.push(event)
}
