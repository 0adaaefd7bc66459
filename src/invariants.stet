// The rules that every change to the stored data has to keep, whichever route makes it. A change
// that breaks one saves nothing.
import server/saved_state { Tx }
import ./access
import ./state { Run, Stamp, State }

pub fn enforce(before: State, after: State, edit tx: Tx) {
  // A new table won't compile until it's listed here.
  State { coatings, runs } = after

  // The description gives the conditions of measurement, so an edit would change its claims.
  tx.guard_rule("a coating never changes", coatings.all_old_rows(before.coatings, _ => false))

  by_engineer = runs.all_changes(before.runs, (_, _, _) => access.is_allowed(tx.role, :manage_runs))
  tx.guard_rule("only an engineer changes runs", by_engineer)

  // By the rules above, nobody else's change has touched a private row.
  viewer = access.viewer_in(tx) else return

  runs_kept = runs.all_changes(before.runs, (_, old_row, new_row) => match (old_row, new_row) {
    (none, _) => true
    (some(_), none) => false
    (some(was), some(now)) => gained_a_decision(viewer.open(was), viewer.open(now), Stamp.of(tx))
  })

  tx.guard_rule("a run only ever gains a decision", runs_kept)
}

fn gained_a_decision(was: Run, now: Run, stamp: Stamp) -> Bool {
  last = now.decisions.last() else return false
  last.made == stamp and now == Run { ..was, decisions: was.decisions + [last] }
}
