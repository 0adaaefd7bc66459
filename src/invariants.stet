// The rules that every change to the stored data has to keep, whichever route makes it. A change
// that breaks one saves nothing.
import server/saved_state { Tx }
import ./access { Viewer }
import ./averages
import ./promises { may_become, needs_manager, Promise }
import ./state { Run, Stamp, State }
import ./visible { is_visible }

// This is inline so that each `proved require` is proved of the routes, and not of any two states.
pub inline fn enforce(before: State, after: State, edit tx: Tx) {
  // A new table won't compile until it's listed here.
  State { coatings, runs, promises } = after

  // The description gives the conditions of measurement, so an edit would change its claims.
  coatings_kept = coatings.all_old_rows(before.coatings, _ => false)
  keeps_coatings = tx.keeps_rule("a coating never changes", coatings_kept)
  proved require keeps_coatings

  coatings_named = coatings.all_changes(before.coatings, (_, _, new_row) => {
    is_visible((new_row else return true).name)
  })

  names_coatings = tx.keeps_rule("a new coating's name can be seen", coatings_named)
  proved require names_coatings

  by_engineer = runs.all_changes(before.runs, (_, _, _) => access.is_allowed(tx.role, :manage_runs))
  tx.guard_rule("only an engineer changes runs", by_engineer)

  by_author = promises.all_changes(before.promises, (_, _, _) => access.is_allowed(tx.role, :draft))
  tx.guard_rule("only an engineer or a manager changes claims", by_author)

  // By the rules above, nobody else's change has touched a private row.
  viewer = access.viewer_in(tx) else return

  runs_kept = runs.all_changes(before.runs, (_, old_row, new_row) => match (old_row, new_row) {
    (none, _) => true
    (some(_), none) => false
    (some(was), some(now)) => gained_a_decision(viewer.open(was), viewer.open(now), Stamp.of(tx))
  })

  keeps_runs = tx.keeps_rule("a run only ever gains a decision", runs_kept)
  proved require keeps_runs

  // Only what the change adds is tested, so that an older row can't block a decision on its run.
  runs_legible = runs.all_changes(before.runs, (_, old_row, new_row) => {
    run = viewer.open(new_row else return true)
    (old_row is not none or is_visible(run.batch))
      and (run.decisions.last().map(last => is_visible(last.reason)) else true)
  })

  keeps_runs_legible = tx.keeps_rule("a new batch name or reason can be seen", runs_legible)
  proved require keeps_runs_legible

  in_order = promises.all_changes(
    before.promises,
    (_, old_row, new_row) => match (old_row, new_row) {
      (_, none) => false
      (none, some(now)) => viewer.open(now).status is :draft
      (some(was), some(now)) => changed_on_the_record(viewer.open(was), viewer.open(now))
    },
  )

  tx.guard_rule("a claim starts as a draft, and each change of its status is recorded", in_order)

  by_manager = promises.all_changes(before.promises, (_, old_row, new_row) => {
    was = viewer.open(old_row else return true).status
    now = viewer.open(new_row else return true).status
    not needs_manager(was, now) or access.is_allowed(tx.role, :publish)
  })

  tx.guard_rule("only a manager publishes a claim or withdraws a published one", by_manager)

  // These two keep every live claim supported, whether it's the claim or a run that changes.
  claims_supported = promises.all_changes(before.promises, (id, _, new_row) => {
    promise = viewer.open(new_row else return true)
    not promise.status.is_live
      or was_covered(viewer, before, id, promise)
      or was_covered(viewer, before, promise.replaces else id, promise)
      or promise.is_supported_by(viewer.evidence(after, promise.series))
  })

  tx.guard_rule("a claim is live only if the accepted runs support it", claims_supported)

  runs_reviewed = runs.all_changes(before.runs, (_, _, new_row) => {
    is_reviewed(viewer, after, viewer.open(new_row else return true))
  })

  tx.guard_rule("a run leaves no claim live that it undermines", runs_reviewed)

  numbered_last = promises.all_changes(before.promises, (_, old_row, new_row) => {
    old_row is not none
      or before.promises.size() < viewer.open(new_row else return true).number <= promises.size()
  })

  tx.guard_rule("a new claim is numbered after every earlier one", numbered_last)

  // This quota keeps a change short enough for other writers to wait for.
  few_claims = promises.all_changes(before.promises, (_, _, new_row) => {
    promises.count_by(it => it.live, viewer.open(new_row else return true).series.key()) <= 100
  })

  tx.guard_rule(
    "a series has few enough claims",
    few_claims,
    message: "A coating may have 100 draft or published claims of each quantity.",
  )
}

// Whether the claim with this id was live before the change, and promised at least as much. The
// runs that didn't change then needn't be read again. A replacement's average is left to the proof
// in `State.rules`, since checking it here would read them all a second time.
fn was_covered(viewer: Viewer, before: State, id: Str, promise: Promise) -> Bool {
  stored = before.promises.get(id) else return false
  was = viewer.open(stored)
  was.status.is_live
    and was.series == promise.series
    and was.terms == promise.terms
    and was.band.contains(promise.band)
}

fn is_reviewed(viewer: Viewer, state: State, run: Run) -> Bool {
  live = viewer.live_promises(state, run.series)
  match run.status() {
    :accepted => live.all(((_, promise)) => promise.objection_from(run.curve.value) is none)
    :excluded => {
      evidence = viewer.evidence(state, run.series)
      live.all(((_, promise)) => {
        evidence.measures(promise.terms, promise.band)
          and (promise.average is none
            or averages.any_spans(evidence.curves, promise.terms, promise.band))
      })
    }
  }
}

fn gained_a_decision(was: Run, now: Run, stamp: Stamp) -> Bool {
  last = now.decisions.last() else return false
  last.made == stamp and now == Run { ..was, decisions: was.decisions + [last] }
}

// The simplified curve isn't compared, since it follows the runs.
fn changed_on_the_record(was: Promise, now: Promise) -> Bool {
  redrawn = Promise { ..was, curve: now.curve }
  if now == redrawn { return true }
  last = now.history.last() else return false
  may_become(was.status, last.status)
    and now == Promise { ..redrawn, status: last.status, history: was.history + [last] }
}
