// The rules that every change to the stored data has to keep, whichever route makes it. A change
// that breaks one saves nothing.
import server/saved_state { Tx }
import ./access
import ./promises { may_become, Promise }
import ./state { Run, Stamp, State }

pub fn enforce(before: State, after: State, edit tx: Tx) {
  // A new table won't compile until it's listed here.
  State { coatings, runs, promises } = after

  // The description gives the conditions of measurement, so an edit would change its claims.
  tx.guard_rule("a coating never changes", coatings.all_old_rows(before.coatings, _ => false))

  by_engineer = runs.all_changes(before.runs, (_, _, _) => access.is_allowed(tx.role, :manage_runs))
  tx.guard_rule("only an engineer changes runs", by_engineer)

  by_author = promises.all_changes(before.promises, (_, _, _) => access.is_allowed(tx.role, :draft))
  tx.guard_rule("only an engineer or a manager changes claims", by_author)

  // By the rules above, nobody else's change has touched a private row.
  viewer = access.viewer_in(tx) else return

  runs_kept = runs.all_changes(before.runs, (_, old_row, new_row) => match (old_row, new_row) {
    (none, _) => true
    (some(_), none) => false
    (some(was), some(now)) => gained_a_decision(viewer.open(was), viewer.open(now), Stamp.of(tx))
  })

  tx.guard_rule("a run only ever gains a decision", runs_kept)

  in_order = promises.all_changes(
    before.promises,
    (_, old_row, new_row) => match (old_row, new_row) {
      (_, none) => false
      (none, some(now)) => viewer.open(now).status is :draft
      (some(was), some(now)) => took_a_step(viewer.open(was), viewer.open(now))
    },
  )

  tx.guard_rule("a claim starts as a draft, and then only takes recorded steps", in_order)

  claims_supported = promises.all_changes(before.promises, (_, _, new_row) => {
    promise = viewer.open(new_row else return true)
    not promise.status.is_live
      or viewer.evidence(after, promise.series).supports(promise.terms, promise.band)
  })

  tx.guard_rule("a claim is live only if the accepted runs support it", claims_supported)
}

fn gained_a_decision(was: Run, now: Run, stamp: Stamp) -> Bool {
  last = now.decisions.last() else return false
  last.made == stamp and now == Run { ..was, decisions: was.decisions + [last] }
}

fn took_a_step(was: Promise, now: Promise) -> Bool {
  last = now.history.last() else return false
  may_become(was.status, last.status)
    and now == Promise { ..was, status: last.status, history: was.history + [last] }
}
