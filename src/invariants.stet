// The rules that every change to the stored data has to keep, whichever route makes it. Each one is
// checked on every change, and a change that breaks it saves nothing. Each table has a `guard_`
// function, which `State.rules` calls.
//
// A rule that uses `keeps_rule` is also proved: its `proved require` shows that no route can break
// it. One that uses `guard_rule` is only checked here, so a route with a bug would get 500.
// The functions are inline so that the proofs are about the routes, and not about any two states.
import server/saved_state { Tx }
import ./access { Viewer }
import ./averages
import ./promises { may_become, needs_manager, Promise }
import ./state { Run, Stamp, State }
import ./visible { is_visible }

pub inline fn guard_coatings(before: State, after: State, edit tx: Tx) {
  // The description gives the conditions of measurement, so an edit would change its claims.
  unchanged = after.coatings.all_old_rows(before.coatings, _ => false)
  kept = tx.keeps_rule("a coating never changes", unchanged)
  proved require kept

  named = tx.keeps_rule("a new coating's name can be seen", coatings_are_named(before, after))
  proved require named
}

pub inline fn guard_runs(before: State, after: State, edit tx: Tx) {
  by_engineer =
    after.runs.all_changes(before.runs, (_, _, _) => access.is_allowed(tx.role, :manage_runs))
  tx.guard_rule("only an engineer changes runs", by_engineer)

  // By the rule above, nobody else's change has touched a run.
  viewer = access.viewer_in(tx) else return

  only_decided = runs_are_kept(viewer, before, after, Stamp.of(tx))
  kept = tx.keeps_rule("a run only ever gains a decision", only_decided)
  proved require kept

  legible = runs_are_legible(viewer, before, after)
  kept_legible = tx.keeps_rule("a new batch name or reason can be seen", legible)
  proved require kept_legible

  // This and the claims' rule on support keep every live claim supported, whichever of the two
  // changes. `State.rules` proves that too, from the definitions in stored.stet.
  reviewed = runs_are_reviewed(viewer, before, after)
  tx.guard_rule("a run leaves no claim live that it undermines", reviewed)
}

pub inline fn guard_claims(before: State, after: State, edit tx: Tx) {
  by_author =
    after.promises.all_changes(before.promises, (_, _, _) => access.is_allowed(tx.role, :draft))
  tx.guard_rule("only an engineer or a manager changes claims", by_author)

  // By the rule above, nobody else's change has touched a claim.
  viewer = access.viewer_in(tx) else return

  recorded = claims_are_recorded(viewer, before, after)
  tx.guard_rule("a claim starts as a draft, and each change of its status is recorded", recorded)

  approved = claims_are_approved(viewer, before, after, tx.role)
  tx.guard_rule("only a manager publishes a claim or withdraws a published one", approved)

  supported = claims_are_supported(viewer, before, after)
  tx.guard_rule("a claim is live only if the accepted runs support it", supported)

  numbered = claims_are_numbered(viewer, before, after)
  tx.guard_rule("a new claim is numbered after every earlier one", numbered)

  // This quota keeps a change short enough for other writers to wait for. An honest request can go
  // over it, so it has a message, which is sent with a 409.
  tx.guard_rule(
    "a series has few enough claims",
    claims_are_few(viewer, before, after),
    message: "A coating may have 100 draft or published claims of each quantity.",
  )
}

// What the rules on coatings and runs test.

fn coatings_are_named(before: State, after: State) -> Bool {
  after.coatings.all_changes(before.coatings, (_, _, new_row) => {
    is_visible((new_row else return true).name)
  })
}

fn runs_are_kept(viewer: Viewer, before: State, after: State, stamp: Stamp) -> Bool {
  after.runs.all_changes(before.runs, (_, old_row, new_row) => match (old_row, new_row) {
    (none, _) => true
    (some(_), none) => false
    (some(was), some(now)) => gained_a_decision(viewer.open(was), viewer.open(now), stamp)
  })
}

fn gained_a_decision(was: Run, now: Run, stamp: Stamp) -> Bool {
  last = now.decisions.last() else return false
  last.made == stamp and now == Run { ..was, decisions: was.decisions + [last] }
}

// Only what the change adds is tested, so that an older row can't block a decision on its run.
fn runs_are_legible(viewer: Viewer, before: State, after: State) -> Bool {
  after.runs.all_changes(before.runs, (_, old_row, new_row) => {
    run = viewer.open(new_row else return true)
    (old_row is not none or is_visible(run.batch))
      and (run.decisions.last().map(last => is_visible(last.reason)) else true)
  })
}

fn runs_are_reviewed(viewer: Viewer, before: State, after: State) -> Bool {
  after.runs.all_changes(before.runs, (_, _, new_row) => {
    is_reviewed(viewer, after, viewer.open(new_row else return true))
  })
}

fn is_reviewed(viewer: Viewer, state: State, run: Run) -> Bool {
  live = viewer.live_promises(state, run.series)
  match run.status() {
    :accepted => live.all(((_, promise)) => promise.objection_from(run.curve.value) is none)
    :excluded => {
      evidence = viewer.evidence(state, run.series)
      live.all(((_, promise)) => {
        evidence.measures(promise.terms, promise.band)
          and (promise.average is none
            or averages.any_spans(evidence.curves, promise.terms, promise.band))
      })
    }
  }
}

// What the rules on claims test.

fn claims_are_recorded(viewer: Viewer, before: State, after: State) -> Bool {
  after.promises.all_changes(before.promises, (_, old_row, new_row) => match (old_row, new_row) {
    (_, none) => false
    (none, some(now)) => viewer.open(now).status is :draft
    (some(was), some(now)) => changed_on_the_record(viewer.open(was), viewer.open(now))
  })
}

// The simplified curve isn't compared, since it follows the runs.
fn changed_on_the_record(was: Promise, now: Promise) -> Bool {
  redrawn = Promise { ..was, curve: now.curve }
  if now == redrawn { return true }
  last = now.history.last() else return false
  may_become(was.status, last.status)
    and now == Promise { ..redrawn, status: last.status, history: was.history + [last] }
}

fn claims_are_approved(viewer: Viewer, before: State, after: State, role: Int) -> Bool {
  after.promises.all_changes(before.promises, (_, old_row, new_row) => {
    was = viewer.open(old_row else return true).status
    now = viewer.open(new_row else return true).status
    not needs_manager(was, now) or access.is_allowed(role, :publish)
  })
}

fn claims_are_supported(viewer: Viewer, before: State, after: State) -> Bool {
  after.promises.all_changes(before.promises, (id, _, new_row) => {
    promise = viewer.open(new_row else return true)
    not promise.status.is_live
      or was_covered(viewer, before, id, promise)
      or was_covered(viewer, before, promise.replaces else id, promise)
      or promise.is_supported_by(viewer.evidence(after, promise.series))
  })
}

// Whether the claim with this id was live before the change, and promised at least as much. The
// runs that didn't change then needn't be read again. A replacement's average is left to the proof
// in `State.rules`, since checking it here would read them all a second time.
fn was_covered(viewer: Viewer, before: State, id: Str, promise: Promise) -> Bool {
  stored = before.promises.get(id) else return false
  was = viewer.open(stored)
  was.status.is_live
    and was.series == promise.series
    and was.terms == promise.terms
    and was.band.contains(promise.band)
}

fn claims_are_numbered(viewer: Viewer, before: State, after: State) -> Bool {
  after.promises.all_changes(before.promises, (_, old_row, new_row) => {
    old_row is not none
      or before.promises.size()
        < viewer.open(new_row else return true).number
        <= after.promises.size()
  })
}

fn claims_are_few(viewer: Viewer, before: State, after: State) -> Bool {
  after.promises.all_changes(before.promises, (_, _, new_row) => {
    series = viewer.open(new_row else return true).series
    after.promises.count_by(it => it.live, series.key()) <= 100
  })
}
