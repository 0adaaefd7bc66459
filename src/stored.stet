// What's true of the stored runs and claims. This has only definitions and lemmas for the proofs.
// They look at every row, and use none of the indexes or the lookups that the routes use.
import ./access
import ./promises { Promise }
import ./spectrum { Band, Curve }
import ./state { Promises, Run, Runs, Series, State }
import ./support { agrees, is_supported, spans, Terms }

pub spec fn run_at(runs: Runs, id: Text) -> Run? { access.contents(try runs.row(id)) }

pub spec fn promise_at(promises: Promises, id: Text) -> Promise? {
  access.contents(try promises.row(id))
}

// The curve of the run with this id, if it's in the series and its last decision didn't exclude it.
pub spec fn accepted_curve(runs: Runs, series: Series, id: Text) -> Frozen<Curve>? {
  run = try run_at(runs, id)
  if run.series != series or run.decisions.last()?.status is some(:excluded) { return none }
  run.curve
}

// The list has the curves of the series' accepted runs, and no others.
pub spec fn are_accepted(curves: [Frozen<Curve>], runs: Runs, series: Series) -> Bool {
  (every id: Text {
    if accepted_curve(runs, series, id) is some(curve) { curves.has(curve) }
  })
    and every curve in curves {
      any id: Text { accepted_curve(runs, series, id) == curve }
    }
}
