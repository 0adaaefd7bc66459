// The routes on which staff draft and manage claims.
import error
import json { Json }
import server/http { Created, Request, Response, Staff }
import server/verbs { Verbs }
import ./access
import ./paging { Page, PageSize }
import ./promises { Event, may_become, Promise, Status }
import ./spectrum { Band, Level, Quantity, Wavelength }
import ./state { database, Series, Stamp }
import ./support { Limit, Terms }

pub fn add_routes(edit router: http.Router<Text>) {
  router.read("GET /claims", list)
  router.read("GET /claims/:id", show)
  router.write("POST /coatings/:id/claims", draft)
  router.write("POST /claims/:id/withdraw", withdraw)
}

data ClaimResponse is Json {
  id: Text,
  coating: Text,
  quantity: Quantity,
  limit: Limit,
  band: Band,
  margin: Level,
  max_spacing_nm: Wavelength,
  status: Status,
  history: List<Event>,
  replaces: Text?,
}

fn response_for(id: Str, promise: Promise) -> ClaimResponse {
  ClaimResponse {
    id,
    coating: promise.series.coating,
    quantity: promise.series.quantity,
    limit: promise.terms.limit,
    band: promise.band,
    margin: promise.terms.margin,
    max_spacing_nm: promise.terms.max_spacing_nm,
    status: promise.status,
    history: promise.history,
    replaces: promise.replaces,
  }
}

data Filter is http.Query {
  coating: Text? = none,
  status: Status? = none,
  from: Text = "",
  limit: PageSize = 50,
}

fn Filter.admits(self, promise: Promise) -> Bool {
  (@coating is none or @coating == promise.series.coating)
    and (@status is none or @status == promise.status)
}

fn list(caller: Staff<Text>, request: Request, filter: Filter) -> Page<ClaimResponse> {
  database.read(request, state => {
    viewer = access.viewer_for(caller)
    Page.of(state.promises.all().page(filter.from, filter.limit, (id, stored) => {
      promise = viewer.open(stored)
      if filter.admits(promise) { some(response_for(id, promise)) } else { none }
    }))
  })
}

fn show(caller: Staff<Text>, request: Request, id: Str) -> ClaimResponse {
  database.read(request, state => response_for(id, access.viewer_for(caller).promise(state, id)))
}

data NewClaim is Json {
  quantity: Quantity,
  limit: Limit,
  margin: Level,
  max_spacing_nm: Wavelength,
  band: Band? = none,  // If this is left out, the claim gets the widest band.
}

fn unsupported() -> error.Error {
  error.conflict("The accepted runs don't support that claim.", code: "unsupported")
}

fn draft(caller: Staff<Text>, request: Request, id: Str, new: NewClaim) -> Response {
  access.permit(caller, :draft)
  series = Series { coating: id, quantity: new.quantity }
  terms = Terms { limit: new.limit, margin: new.margin, max_spacing_nm: new.max_spacing_nm }
  database.write(request, caller, (state, tx) => {
    _ = error.found(state.coatings.get(id))
    evidence = access.viewer_for(caller).evidence(state, series)
    band = match new.band {
      none => evidence.widest_bands(terms).first() else fail unsupported()
      some(chosen) => if evidence.supports(terms, chosen) { chosen } else { fail unsupported() }
    }

    claim_id = tx.new_id()
    promise = Promise.draft(series, terms, band, Stamp.of(tx))
    state.promises.insert(claim_id, access.for_staff(promise))
    Created(response_for(claim_id, promise)).respond()
  })
}

fn check_step(promise: Promise, to: Status) {
  if not may_become(promise.status, to) {
    fail error.conflict("The claim is {promise.status}.", code: "wrong_status")
  }
}

fn withdraw(caller: Staff<Text>, request: Request, id: Str) -> Response {
  access.permit(caller, :draft)
  database.write(request, caller, (state, tx) => {
    var promise = access.viewer_for(caller).promise(state, id)
    check_step(promise, :withdrawn)
    promise.record(Event { status: :withdrawn, made: Stamp.of(tx) })
    state.promises.put(id, access.for_staff(promise))
    http.json_of(200, response_for(id, promise))
  })
}
