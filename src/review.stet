// Saves a run, and in the same change deals with every claim that loses its support.
import server/saved_state { Tx }
import ./access { Viewer }
import ./promises { Cause, Contradiction, Event, Promise }
import ./spectrum { Curve }
import ./state { Run, Stamp, State }
import ./support { objection }

pub fn save_run(edit state: State, edit tx: Tx, viewer: Viewer, run_id: Str, run: Run) {
  state.runs.put(run_id, access.for_staff(run))
  evidence = viewer.evidence(state, run.series)

  // The other runs already agree with every live claim, so only this one has to be read.
  added: List<Frozen<Curve>> = if run.status() is :accepted { [run.curve] } else { [] }
  for (id, was) in viewer.live_promises(state, run.series) {
    left = evidence.widest_within(was.terms, was.band, added)
    if left == was.band { continue }

    var promise = copy was, replacement: Text? = none
    if left is some(band) {
      new_id = tx.new_id()
      draft = Promise.draft(promise.series, promise.terms, band, Stamp.of(tx))
      state.promises.insert(new_id, access.for_staff(Promise { ..draft, replaces: id }))
      replacement = new_id
    }

    cause = cause_of_loss(promise, run_id, run)
    promise.record(Event { status: :outdated, made: Stamp.of(tx), cause, replacement })
    state.promises.put(id, access.for_staff(promise))
  }
}

fn cause_of_loss(promise: Promise, run_id: Str, run: Run) -> Cause {
  if run.status() is :excluded { return :unmeasured_without(run_id) }
  found = objection(run.curve.value, promise.terms, promise.band)
    else panic("a claim that was supported can only lose that to the new run")
  :contradicted_by(Contradiction { run: run_id, objection: found })
}
