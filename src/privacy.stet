// Proves what the buyers' replies don't depend on. Nothing calls this code.
import error
import ./access
import ./catalog { Entry }
import ./listings { Need }
import ./outline { answers_to, bounds, divides, draw, height_for, is_set_by, is_tight, Step }
import ./paging { Cursor, Page, PageSize }
import ./promises { Promise }
import ./spectrum { Band, Curve }
import ./state { Runs, State }
import ./support { bears_on, Terms }

// Every public route that reads the stored data, with its inputs. Add a case for each new one.
pub type Get = search(need: Need, cursor: Cursor, limit: PageSize) | show(id: Text)

type Outcome = page(Page<Entry>) | entry(Entry) | refused(error.Error)

fn outcome_of(state: State, get: Get) -> Outcome {
  match get {
    :search(need, cursor, limit) => :page(catalog.find(state, need, cursor, limit))
    :show(id) => :entry(catalog.look_up(state, id) catch refusal { return :refused(refusal) })
  }
}

// Replacing every run, with its batch, its points and its reasons, changes no reply or refusal. So
// runs only reach a buyer by way of a published claim's band, average and curve.
pub fn runs_change_no_reply(edit state: State, get: Get, take others: Runs) -> ProofOnly<Bool>
    fails nothing {
  claim result

  before = outcome_of(state, get)
  state.runs = others
  after = outcome_of(state, get)
  proof_only(identical(before, after))
}

// Nor can a buyer who asks for a claim tell that any claim was added or changed, unless it's
// published and the change is to what they're meant to see.
pub fn hidden_claims_change_no_entry(
  edit state: State,
  asked_id: Text,
  id: Str,
  take now: Promise,
) -> ProofOnly<Bool> fails nothing {
  claim result

  was = state.promises.get(id).map(stored => access.listing(stored)) else none
  looks_the_same = match was {
    none => now.status is not :published
    some(shown) => now.status is :published
      and (now.series.coating, now.series.quantity) == (shown.coating, shown.quantity)
      and (now.terms.limit, now.band, now.curve) == (shown.limit, shown.band, shown.curve)
      and now.average == shown.average
  }

  if not looks_the_same { return proof_only(true) }
  before = outcome_of(state, :show(asked_id))
  state.promises.put(id, access.for_staff(now))
  after = outcome_of(state, :show(asked_id))
  proof_only(identical(before, after))
}

spec fn round_alike(one: Curve, other: Curve, terms: Terms) -> Bool {
  one.points.size == other.points.size and every at, point in one.points {
    point.nm == other.points[at].nm
      and height_for(terms, point) == height_for(terms, other.points[at])
  }
}

spec fn call_for_the_same(step: Step, one: Curve, other: Curve, terms: Terms) -> Bool {
  answers_to(step, one, terms) == answers_to(step, other, terms)
    and bounds(step, one, terms) == bounds(step, other, terms)
    and is_set_by(step, one, terms) == is_set_by(step, other, terms)
}

proof fn curves_that_round_alike(step: Step, one: Curve, other: Curve, terms: Terms) {
  require round_alike(one, other, terms)
  claim call_for_the_same(step, one, other, terms)
}

proof fn same_division(ones: [Step], others: [Step], band: Band) {
  require divides(ones, band) and divides(others, band)
  claim ones.size == others.size and every i in 0..ones.size { ones[i].band == others[i].band }

  prove every i in 0..min(ones.size, others.size) { ones[i].band == others[i].band }
}

proof fn one_tight_height(
  one: Step,
  other: Step,
  these: [Frozen<Curve>],
  those: [Frozen<Curve>],
  terms: Terms,
) {
  require one.band == other.band and these.size == those.size
  require every i, curve in these {
    call_for_the_same(one, curve.value, those[i].value, terms)
      and call_for_the_same(other, curve.value, those[i].value, terms)
  }

  require is_tight(one, these, terms) and every curve in these { bounds(one, curve.value, terms) }
  require is_tight(other, those, terms)
    and every curve in those { bounds(other, curve.value, terms) }
  claim one == other
}

// A curve says nothing about a reading that's finer than its rounding.
pub proof fn exact_readings_change_no_curve(
  these: [Frozen<Curve>],
  those: [Frozen<Curve>],
  terms: Terms,
  band: Band,
) {
  require these.size == those.size
  require every i, curve in these { round_alike(curve.value, those[i].value, terms) }
  claim draw(these, terms, band) == draw(those, terms, band)

  prove every i, curve in these {
    every step: Step { call_for_the_same(step, curve.value, those[i].value, terms) }
  } by {
    curves_that_round_alike(step, curve.value, those[i].value, terms)
  }

  spec ones = draw(these, terms, band)
  spec others = draw(those, terms, band)
  same_division(ones, others, band)
  prove every i in 0..ones.size { ones[i] == others[i] } by {
    one_tight_height(ones[i], others[i], these, those, terms)
  }
}
