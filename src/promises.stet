// A catalog's claim and its life. The code calls it a promise, since `claim` is a keyword.
import codec
import json { Json }
import ./averages
import ./bands { Evidence }
import ./listings { Listing }
import ./outline { Step }
import ./spectrum { Band, Curve, Level, Rounding }
import ./state { Series, Stamp }
import ./support { objection, Objection, Terms }

// A live promise is one that the accepted runs have to support.
pub table Status | is_live: Bool {
  draft          | true
  published      | true
  outdated       | false  // A draft that lost its support.
  suspended      | false  // A published promise that lost its support.
  withdrawn      | false
}

pub table may_become(from: Status, to: Status) -> Bool {
  :draft     | :published or :outdated or :withdrawn => true
  :published | :suspended or :withdrawn              => true
  :suspended | :published or :withdrawn              => true
  _          | _                                     => false
}

pub table needs_manager(from: Status, to: Status) -> Bool {
  :draft or :suspended     | :published => true
  :published or :suspended | :withdrawn => true
  _                        | _          => false
}

pub data Contradiction is Json { run: Text, objection: Objection }

// Why a promise lost its support: a run was loaded or accepted again, or one was excluded.
pub type Cause = contradicted_by(Contradiction) | unmeasured_without(Text)
pub Cause is Json

pub data Event is Json {
  status: Status,
  made: Stamp,
  cause: Cause? = none,
  replacement: Text? = none,
}

// What's promised never changes, so a manager publishes exactly the draft that they read.
pub data Promise {
  series: Series,
  terms: Terms,
  band: Band,
  status: Status,
  history: List<Event>,
  replaces: Text? = none,
  curve: List<Step> = [],  // This is drawn when the promise is published.
  average: Level? = none,  // This faces the same way as the limit.
  round_to_nm: Rounding? = none,
  number: Int = 0,  // Promises count from 1 as they're drafted. Those of earlier versions have 0.
}
  where (average is not some(level) or terms.limit.headroom(level) >= 0)
    and (round_to_nm is not some(rounding)
      or has_right_ends(band, rounding, is_replacement: replaces is not none))

// Only a replacement may have ends that aren't round, and only if it has no room for two that are.
fn has_right_ends(band: Band, round_to_nm: Rounding, is_replacement: Bool) -> Bool {
  match band.rounded(round_to_nm) {
    some(round) => round == band
    none => is_replacement
  }
}

// The engineer's side of it: a claim that someone drafted never needs its ends retyped.
pub proof fn a_drafted_band_is_round(promise: Promise, round_to_nm: Rounding) {
  require promise.replaces is none and promise.round_to_nm == round_to_nm
  claim promise.band.from_nm % round_to_nm == 0 and promise.band.to_nm % round_to_nm == 0
}

// Buyers see this id, so it's random. One that showed the time would show when a run was loaded.
pub fn random_promise_id() -> Text { codec.hex(Random.bytes(16)) }

pub fn Promise.draft(
  number: Int,
  series: Series,
  terms: Terms,
  band: Band,
  made: Stamp,
  average: Level? = none,
  round_to_nm: Rounding? = none,
) -> Promise {
  history: List<Event> = [Event { status: :draft, made }]
  Promise { series, terms, band, status: :draft, history, average, round_to_nm, number }
}

pub fn Promise.record(edit self, take event: Event) {
  require may_become(@status, event.status)

  @status = event.status
  @history.push(event)
}

pub fn Promise.is_supported_by(self, evidence: Evidence) -> Bool {
  evidence.supports(@terms, @band) and averages.supports(evidence.curves, @terms, @band, @average)
}

// A failing point is named before a failing average.
pub fn Promise.objection_from(self, curve: Curve) -> Objection? {
  objection(curve, @terms, @band)
    else :fails_average(try averages.failure(curve, @terms, @band, @average))
}

pub fn Promise.listing(self) -> Listing? {
  claim (result is not none) == (@status is :published)

  // This names every field, so a listing can't gain one that depends on anything private.
  claim if result is some(listing) {
    listing == Listing {
      coating: @series.coating,
      quantity: @series.quantity,
      limit: @terms.limit,
      band: @band,
      curve: @curve,
      average: @average,
    }
  }

  if @status is not :published { return none }
  Series { coating, quantity } = @series
  Listing { coating, quantity, limit: @terms.limit, band: @band, curve: @curve, average: @average }
}
