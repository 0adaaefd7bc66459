// Saves a run, and in the same change deals with every claim that loses its support.
import server/saved_state { Tx }
import ./access { Viewer }
import ./outline
import ./promises { Cause, Contradiction, Event, Promise }
import ./spectrum { Band, Curve }
import ./state { Run, Stamp, State }
import ./support { objection }

pub fn save_run(edit state: State, edit tx: Tx, viewer: Viewer, run_id: Str, run: Run) {
  state.runs.put(run_id, access.for_staff(run))
  evidence = viewer.evidence(state, run.series)

  // The other runs already agree with every live claim, so only this one has to be read.
  added: List<Frozen<Curve>> = if run.status() is :accepted { [run.curve] } else { [] }
  for (id, was) in viewer.live_promises(state, run.series) {
    var promise = copy was
    left = evidence.widest_within(was.terms, was.band, added)
    if left == was.band {
      for curve in added {
        promise.curve = outline.loosen(promise.curve, curve.value, was.terms)
      }
    } else {
      promise.record(Event {
        status: if was.status is :published { :suspended } else { :outdated },
        made: Stamp.of(tx),
        cause: cause_of_loss(was, run_id, run),
        replacement: draft_replacement(edit state, edit tx, id, was, left),
      })
    }

    if promise != was { state.promises.put(id, access.for_staff(promise)) }
  }
}

// Returns the new draft's id, or none if nothing is left of the band.
fn draft_replacement(edit state: State, edit tx: Tx, id: Str, was: Promise, left: Band?) -> Text? {
  draft = Promise.draft(was.series, was.terms, try left, Stamp.of(tx))
  new_id = tx.new_id()
  state.promises.insert(new_id, access.for_staff(Promise { ..draft, replaces: id }))
  new_id
}

fn cause_of_loss(promise: Promise, run_id: Str, run: Run) -> Cause {
  if run.status() is :excluded { return :unmeasured_without(run_id) }
  found = objection(run.curve.value, promise.terms, promise.band)
    else panic("a claim that was supported can only lose that to the new run")
  :contradicted_by(Contradiction { run: run_id, objection: found })
}
