// The routes for production runs, which only staff see.
import error
import json { Json }
import system
import server/http { Created, Later, Request, Response, Staff }
import server/verbs { Verbs }
import ./access
import ./paging { Cursor, Page, Wanted }
import ./queries
import ./review
import ./spectrum { Curve, Point, Quantity, Wavelength }
import ./state { database, Decision, NewName, NewReason, Run, RunStatus, Series, Stamp }

pub fn add_routes(edit router: http.Router<Text>) {
  router.read("GET /coatings/:id/runs", list)
  router.read("GET /runs/:id", show)

  // At worst, this reads every point of a series for each live claim, and again for its average.
  router.with(http.Options { cpu: 30s }, group => group.write("POST /runs/:id/exclude", exclude))

  // A run that narrows a claim with an average reads all of the others. Any limit on that work
  // would refuse a run for how many came before it, and leave the claim that it contradicts
  // published.
  router.any_cpu(uncapped => {
    uncapped.with(http.Options { memory: system.no_limit, time_limit: forever }, group => {
      group.write("POST /runs/:id/accept", accept)
      group.with(
        http.Options { max_body: 1 << 20 },
        large => large.write("POST /coatings/:id/runs", load),
      )
    })
  })
}

data RunResponse is Json {
  id: Text,
  coating: Text,
  quantity: Quantity,
  batch: Text,
  loaded: Stamp,
  status: RunStatus,
  decisions: List<Decision>,
  from_nm: Wavelength,
  to_nm: Wavelength,
  point_count: Int,
  points: List<Point>? = none,  // Only a request for one run gets these.
}

fn response_for(id: Str, run: Run) -> RunResponse {
  RunResponse {
    id,
    coating: run.series.coating,
    quantity: run.series.quantity,
    batch: run.batch,
    loaded: run.loaded,
    status: run.status(),
    decisions: run.decisions,
    from_nm: run.curve.shortest(),
    to_nm: run.curve.longest(),
    point_count: run.curve.points.size,
  }
}

fn list(caller: Staff<Text>, request: Request, id: Str, sent: Later<Wanted>) -> Page<RunResponse> {
  wanted = queries.read(request, sent)
  cursor = Cursor.read("runs of {id}", wanted.from)
  database.read(request, state => {
    viewer = access.viewer_for(caller)
    _ = error.found(state.coatings.get(id))
    rows = state.runs.all_with_key(it => it.coating, id)
    cursor.page(rows.page(cursor.position, wanted.limit, (run_id, stored) => {
      response_for(run_id, viewer.open(stored))
    }))
  })
}

fn show(caller: Staff<Text>, request: Request, id: Str) -> RunResponse {
  database.read(request, state => {
    run = access.viewer_for(caller).run(state, id)
    RunResponse { ..response_for(id, run), points: run.curve.points }
  })
}

type Scan = List<Point> where 1 <= it.size <= 10_000, "must have 1 to 10,000 points"
data NewRun is Json { batch: NewName, quantity: Quantity, points: Scan }

fn load(caller: Staff<Text>, request: Request, id: Str, new: NewRun) -> Response {
  access.permit(caller, :manage_runs)
  scan = Curve.from_scan(new.points)
  curve = Frozen.of(error.check_field("points", scan, "must not repeat a wavelength"))
  database.write(request, caller, (state, tx) => {
    _ = error.found(state.coatings.get(id))
    run_id = tx.new_id()
    if state.runs.has(run_id) { panic("a new id is never in use") }
    series = Series { coating: id, quantity: new.quantity }
    run = Run { series, batch: new.batch, curve, loaded: Stamp.of(tx) }
    review.save_run(edit state, tx, access.viewer_for(caller), run_id, run)
    Created(response_for(run_id, run)).respond()
  })
}

data Why is Json { reason: NewReason }

fn exclude(caller: Staff<Text>, request: Request, id: Str, why: Why) -> Response {
  decide(caller, request, id, :excluded, why)
}

// Takes back an exclusion, which stays on the record.
fn accept(caller: Staff<Text>, request: Request, id: Str, why: Why) -> Response {
  decide(caller, request, id, :accepted, why)
}

fn decide(caller: Staff<Text>, request: Request, id: Str, status: RunStatus, why: Why) -> Response {
  access.permit(caller, :manage_runs)
  database.write(request, caller, (state, tx) => {
    viewer = access.viewer_for(caller)
    var run = viewer.run(state, id)
    if run.status() == status {
      fail error.conflict("The run is already {status}.", code: "unchanged")
    }

    run.decisions.push(Decision { status, reason: why.reason, made: Stamp.of(tx) })
    review.save_run(edit state, tx, viewer, id, run)
    http.json_of(200, response_for(id, run))
  })
}
