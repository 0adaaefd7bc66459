// The routes on which staff draft and manage claims.
import error
import json { Json }
import server/http { Body, Created, Later, Request, Response, Staff }
import server/verbs { Verbs }
import ./access
import ./averages
import ./outline { Step }
import ./paging { Cursor, Page, PageSize }
import ./promises { Event, may_become, needs_manager, Promise, random_promise_id, Status }
import ./queries
import ./spectrum { Band, Level, Quantity, Rounding, Wavelength }
import ./state { database, Series, Stamp, State }
import ./stored {
  averages_carry_over, curve_follows_runs, curves_follow_runs, is_sound, is_valid,
  losses_are_dealt_with, promise_at, supports,
}
import ./support { Limit, Terms }

pub fn add_routes(edit router: http.Router<Text>) {
  router.read("GET /claims", list)
  router.write("POST /claims/:id/withdraw", withdraw)

  // These may read every point of a series, so they get as long as an exclusion does.
  router.with(http.Options { cpu: 30s }, group => {
    group.read("GET /claims/:id", show)
    group.write("POST /coatings/:id/claims", draft)
    group.write("POST /claims/:id/publish", publish)
  })
}

data ClaimResponse is Json {
  id: Text,
  coating: Text,
  quantity: Quantity,
  limit: Limit,
  average: Level?,
  band: Band,
  margin: Level,
  max_spacing_nm: Wavelength,
  round_to_nm: Rounding?,
  status: Status,
  history: List<Event>,
  replaces: Text?,
  curve: List<Step>,
}

fn response_for(id: Str, promise: Promise) -> ClaimResponse {
  ClaimResponse {
    id,
    coating: promise.series.coating,
    quantity: promise.series.quantity,
    limit: promise.terms.limit,
    average: promise.average,
    band: promise.band,
    margin: promise.terms.margin,
    max_spacing_nm: promise.terms.max_spacing_nm,
    round_to_nm: promise.round_to_nm,
    status: promise.status,
    history: promise.history,
    replaces: promise.replaces,
    curve: promise.curve,
  }
}

data Filter is http.Query {
  coating: Text? = none,
  status: Status? = none,
  from: Text = "",
  limit: PageSize = 50,
}

fn Filter.admits(self, promise: Promise) -> Bool {
  (@coating is none or @coating == promise.series.coating)
    and (@status is none or @status == promise.status)
}

fn list(caller: Staff<Text>, request: Request, sent: Later<Filter>) -> Page<ClaimResponse> {
  filter = queries.read(request, sent)
  cursor = Cursor.read("claims", filter.from)
  database.read(request, state => {
    viewer = access.viewer_for(caller)
    oldest_first = state.promises.all_by(it => it.drafted)
    cursor.page(oldest_first.page(cursor.position, filter.limit, (id, stored) => {
      promise = viewer.open(stored)
      if filter.admits(promise) { some(response_for(id, promise)) } else { none }
    }))
  })
}

// A draft comes with the curve that publishing it now would draw.
fn show(caller: Staff<Text>, request: Request, id: Str) -> ClaimResponse {
  database.read(request, state => {
    viewer = access.viewer_for(caller)
    var promise = viewer.promise(state, id)
    if promise.status is :draft {
      curves = viewer.evidence(state, promise.series).curves
      promise.curve = outline.draw(curves, promise.terms, promise.band)
    }

    response_for(id, promise)
  })
}

data NewClaim is Json {
  quantity: Quantity,
  limit: Limit,
  average: Level? = none,
  margin: Level,
  max_spacing_nm: Wavelength,
  round_to_nm: Rounding? = none,
  band: Band? = none,  // If this is left out, the claim gets the widest band of its limit.
}

fn unsupported() -> error.Error {
  error.conflict("The accepted runs don't support that claim.", code: "unsupported")
}

fn draft(caller: Staff<Text>, request: Request, id: Str, new: NewClaim) -> Response {
  access.permit(caller, :draft)
  if new.average is some(average) and new.limit.headroom(average) < 0 {
    fail error.with_field(error.bad_request("can't be looser than the limit"), "average")
  }

  round_to_nm = new.round_to_nm else 1
  if new.band is some(chosen) and chosen.rounded(round_to_nm) != chosen {
    fail error.with_field(
      error.bad_request("must have ends that are multiples of round_to_nm"),
      "band",
    )
  }

  series = Series { coating: id, quantity: new.quantity }
  terms = Terms { limit: new.limit, margin: new.margin, max_spacing_nm: new.max_spacing_nm }
  database.write(request, caller, (state, tx) => {
    _ = error.found(state.coatings.get(id))
    evidence = access.viewer_for(caller).evidence(state, series)
    band = match new.band {
      none => evidence.widest_bands(terms, round_to_nm).first() else fail unsupported()
      some(chosen) => if evidence.supports(terms, chosen) { chosen } else { fail unsupported() }
    }

    prove supports(state.runs, series, terms, band)
    if not averages.supports(evidence.curves, terms, band, new.average) { fail unsupported() }
    proof averages_carry_over(evidence.curves, state.runs, series, terms, band)
    claim_id = random_promise_id()
    (number, made) = (state.next_promise_number(), Stamp.of(tx))
    promise = Promise.draft(number, series, terms, band, made, new.average, new.round_to_nm)
    prove is_sound(promise, state.runs)
    state.promises.insert(claim_id, access.for_staff(promise))
    Created(response_for(claim_id, promise)).respond()
  })
}

fn check_may_become(promise: Promise, to: Status) {
  if not may_become(promise.status, to) {
    fail error.conflict("The claim is {promise.status}.", code: "wrong_status")
  }
}

// Saves a claim that someone has published or withdrawn.
fn put(edit state: State, id: Str, take promise: Promise) {
  proved require promise.status is :published | :withdrawn
  proved require is_sound(promise, state.runs)
  proved require curve_follows_runs(promise_at(state.promises, id), promise, state.runs)
  claim if is_valid(old state) { is_valid(state) and losses_are_dealt_with(old state, state) }
  claim curves_follow_runs(old state, state)

  state.promises.put(id, access.for_staff(promise))
}

// A claim is published or withdrawn whole, so any terms that came with that would be dropped.
fn refuse_terms(request: Request, body: Body) {
  queries.refuse_unknown(request, known: [])
  if body.bytes.is_empty() { return }
  refusal = error.bad_request("Send \{} or no body.")
  lenient = json.Options { allow_duplicates: true, keep_deeper_raw: true }  // so as to name a field
  sent = json.parse_with(body.bytes, lenient) catch _ { fail refusal }
  fields = sent.root().as_object() else fail refusal
  for field in fields { fail error.with_field(refusal, field.name) }
}

// A suspended claim can be published again, once the runs support it again.
fn publish(caller: Staff<Text>, request: Request, id: Str, body: Body) -> Response {
  access.permit(caller, :publish)
  refuse_terms(request, body)
  database.write(request, caller, (state, tx) => {
    viewer = access.viewer_for(caller)
    var promise = viewer.promise(state, id)
    check_may_become(promise, :published)
    evidence = viewer.evidence(state, promise.series)
    if not promise.is_supported_by(evidence) { fail unsupported() }
    proof averages_carry_over(
      evidence.curves, state.runs, promise.series, promise.terms, promise.band,
    )
    promise.curve = outline.draw(evidence.curves, promise.terms, promise.band)
    promise.record(Event { status: :published, made: Stamp.of(tx) })
    put(edit state, id, promise)
    http.json_of(200, response_for(id, promise))
  })
}

fn withdraw(caller: Staff<Text>, request: Request, id: Str, body: Body) -> Response {
  access.permit(caller, :draft)
  refuse_terms(request, body)
  database.write(request, caller, (state, tx) => {
    var promise = access.viewer_for(caller).promise(state, id)
    check_may_become(promise, :withdrawn)
    if needs_manager(promise.status, :withdrawn) { access.permit(caller, :publish) }
    promise.record(Event { status: :withdrawn, made: Stamp.of(tx) })
    put(edit state, id, promise)
    http.json_of(200, response_for(id, promise))
  })
}
