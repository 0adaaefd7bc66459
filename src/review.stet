// Saves a run, and in the same change deals with every claim that loses its support.
import server/saved_state { Tx }
import ./access { Viewer }
import ./averages { keeps_average, spans }
import ./bands { Evidence }
import ./outline { Step }
import ./promises { Cause, Contradiction, Event, Promise, random_promise_id }
import ./spectrum { Band, Curve, Level }
import ./state { Run, Runs, Series, Stamp, State }
import ./stored {
  accepted_curve, are_accepted, average_holds, curve_follows_runs, curves_follow_runs,
  is_average_left, is_backed, is_cause, is_covered, is_dealt_with, is_sound, is_spanned, is_valid,
  is_well_drawn, is_what_is_left, losses_are_dealt_with, promise_at, run_at, stands_up_to,
  support_carries_over, supports,
}
import ./support { agrees, objection, passes }

// What happened to the run that was just saved. A series may have very many runs, so a case only
// has the accepted ones if it needs them.
type Change =
  | accepted(Frozen<Curve>)
  | narrows_an_average(Frozen<Curve>, Evidence)  // It was accepted, and cuts such a claim's band.
  | excluded(Evidence)

// What a change does to one live claim. One that stands gets this curve, which a draft doesn't
// have.
type Verdict = stands(List<Step>) | falls(Loss)

// `left` and `average` are for the replacement, and there's none if nothing is left.
data Loss { cause: Cause, left: Band?, average: Level? }

pub fn save_run(edit state: State, tx: Tx, viewer: Viewer, run_id: Str, run: Run) {
  proved require if run_at(state.runs, run_id) is some(was) {
    was.series == run.series and was.curve == run.curve
  }

  claim if is_valid(old state) { is_valid(state) }
  claim curves_follow_runs(old state, state)
  claim if is_valid(old state) { losses_are_dealt_with(old state, state) }

  // The shop's side of it: a run whose points all pass ends no claim, unless it fails its average.
  claim if is_valid(old state) and run.status() is :accepted {
    every id: Text {
      if promise_at(old state.promises, id) is some(was)
          and was.status.is_live
          and (if was.average is some(average) {
            keeps_average(run.curve.value, was.terms, was.band, average)
          })
          and every point in run.curve.points { passes(was.terms, point) } {
        promise_at(state.promises, id) is some(now) and now.status is not (:suspended | :outdated)
      }
    }
  }

  // Nor does accepting one fetch the others, unless it narrows a claim that has an average.
  spec narrows_none = every id: Text {
    if promise_at(old state.promises, id) is some(was)
        and was.status.is_live
        and was.series == run.series
        and was.average is not none {
      agrees(run.curve.value, was.terms, was.band.from_nm, was.band.to_nm)
    }
  }

  claim if run.status() is :accepted and narrows_none { Viewer.evidence never called }

  state.runs.put(run_id, access.for_staff(run))
  spec saved = state
  proof saving_a_run(old state.runs, state.runs, run_id, run)
  live = viewer.live_promises(state, run.series)
  change: Change = if run.status() is :excluded {
    :excluded(viewer.evidence(state, run.series))
  } else if live.any(((_, was)) => narrows_average(run, was)) {
    :narrows_an_average(run.curve, viewer.evidence(state, run.series))
  } else {
    :accepted(run.curve)
  }

  for done, (id, was) in live {
    // The claims that are still to be reviewed are as they were fetched.
    invariant every i in done..live.size { promise_at(state.promises, live[i].0) == live[i].1 }
    invariant every other: Text {
      if promise_at(saved.promises, other) is some(promise) {
        promise_at(state.promises, other) is not none
          and (promise_at(state.promises, other) == promise
            or any i in 0..done { live[i].0 == other })
      }
    }

    invariant if is_valid(old state) {
      every i in 0..done { is_dealt_with(live[i].0, live[i].1, saved, state) }
    }

    invariant if is_valid(old state) {
      every other: Text {
        if promise_at(state.promises, other) is some(promise) {
          is_sound(promise, saved.runs) or any i in done..live.size { live[i].0 == other }
        }
      }
    }

    review_claim(edit state, tx, id, was, run_id, change)
  }
}

// The other runs' averages are only known to pass over a claim's whole band.
fn narrows_average(run: Run, promise: Promise) -> Bool {
  promise.average is not none
    and objection(run.curve.value, promise.terms, promise.band) is not none
}

// Moves a live claim's curve for the run that was just saved, or else ends the claim and drafts its
// replacement. No other claim is touched.
fn review_claim(edit state: State, tx: Tx, id: Str, was: Promise, run_id: Str, change: Change) {
  proved require promise_at(state.promises, id) == was and was.status.is_live
  proved require change.is_true_of(run_id, was, state.runs)
  claim identical(state.runs, old state.runs)
  claim every other: Text {
    if other != id and promise_at(old state.promises, other) is some(promise) {
      promise_at(state.promises, other) == promise
    }
  }

  claim every other: Text {
    if promise_at(state.promises, other) is some(promise) {
      if other == id {
        curve_follows_runs(was, promise, state.runs)
      } else {
        promise.status is :draft or promise_at(old state.promises, other) == promise
      }
    }
  }

  claim promise_at(state.promises, id) is not none
  claim if is_sound_but_for(run_id, was, state.runs) { is_dealt_with(id, was, old state, state) }
  claim if is_sound_but_for(run_id, was, state.runs) {
    every other: Text {
      if promise_at(state.promises, other) is some(promise) {
        is_sound(promise, state.runs)
          or (other != id and promise_at(old state.promises, other) == promise)
      }
    }
  }

  var promise = copy was
  match change.verdict_on(was, run_id, proof_only(state.runs)) {
    :stands(curve) => promise.curve = curve
    :falls(loss) => promise.record(Event {
      status: if was.status is :published { :suspended } else { :outdated },
      made: Stamp.of(tx),
      cause: loss.cause,
      replacement: draft_replacement(edit state, tx, id, was, loss),
    })
  }

  if promise != was { state.promises.put(id, access.for_staff(promise)) }
}

fn Change.verdict_on(self, was: Promise, run_id: Str, runs: ProofOnly<Runs>) -> Verdict {
  proved require @is_true_of(run_id, was, runs)
  claim result.is_right_for(was, run_id, runs)

  match self {
    // An average that falls here keeps its band, over which no other run fails it.
    :accepted(curve) => after_acceptance(was, run_id, curve, [curve], runs)
    :narrows_an_average(curve, all) => after_acceptance(was, run_id, curve, all.curves, runs)
    :excluded(others) => after_exclusion(was, run_id, others, runs)
  }
}

// The other runs already agree with the claim, so only this one can spoil part of its band or fail
// its average. A replacement's average is worked out from `averaged`.
fn after_acceptance(
  was: Promise,
  run_id: Str,
  curve: Frozen<Curve>,
  averaged: [Frozen<Curve>],
  runs: ProofOnly<Runs>,
) -> Verdict {
  proved require accepted_curve(runs, was.series, run_id) == curve
  proved require are_accepted(averaged, runs, was.series)
    or (averaged == [curve] and narrows_no_average(curve.value, was))
  claim result.is_right_for(was, run_id, runs)

  left = bands.widest_agreed(curve.value, was.terms, was.band, was.round_to_nm else 1)
  if left == was.band and averages.failure(curve.value, was.terms, was.band, was.average) is none {
    return :stands(outline.loosen(was.curve, curve.value, was.terms))
  }

  // Finding the worst point is a little slower than that test, and most claims stand.
  found = was.objection_from(curve.value) else panic("a run that ends a claim objects to it")
  cause: Cause = :contradicted_by(Contradiction { run: run_id, objection: found })
  :falls(Loss { cause, left, average: average_left(was, left, averaged, runs) })
}

// An exclusion can only leave part of the band unmeasured, or leave no run that spans it.
fn after_exclusion(was: Promise, run_id: Str, others: Evidence, runs: ProofOnly<Runs>) -> Verdict {
  proved require is_excluded(run_id, was.series, runs)
  proved require are_accepted(others.curves, runs, was.series)
  claim result.is_right_for(was, run_id, runs)

  proof support_carries_over(others.curves, runs, was.series)
  left = others.widest_measured(was.terms, was.band, was.round_to_nm else 1)
  if left == was.band
      and (was.average is none or averages.any_spans(others.curves, was.terms, was.band)) {
    return :stands(outline.loosen_unmeasured(was.curve, others.curves, was.terms))
  }

  average = average_left(was, left, others.curves, runs)
  :falls(Loss { cause: :unmeasured_without(run_id), left, average })
}

fn average_left(
  was: Promise,
  left: Band?,
  curves: [Frozen<Curve>],
  runs: ProofOnly<Runs>,
) -> Level? {
  claim if result is some(level) { was.terms.limit.headroom(level) >= 0 }
  claim if left is some(part)
      and supports(runs, was.series, was.terms, part)
      and decide_the_average(curves, was, part, runs) {
    is_average_left(result, part, was, runs)
  }

  averages.for_replacement(curves, was.terms, try left, try was.average)
}

// Returns the new draft's id, or none if nothing is left of the band.
fn draft_replacement(edit state: State, tx: Tx, id: Str, was: Promise, loss: Loss) -> Text? {
  number = state.next_promise_number()
  draft = Promise.draft(number, was.series, was.terms, try loss.left, Stamp.of(tx), loss.average)
  new_id = random_promise_id()
  state.promises.insert(new_id, access.for_staff(Promise {
    ..draft,
    replaces: id,
    round_to_nm: was.round_to_nm,
  }))

  new_id
}

// The definitions that the proofs use. `runs` is the table, with the changed run already saved.

spec fn Change.is_true_of(self, run_id: Text, was: Promise, runs: Runs) -> Bool {
  match self {
    :accepted(curve) =>
      accepted_curve(runs, was.series, run_id) == curve and narrows_no_average(curve.value, was)
    :narrows_an_average(curve, all) => accepted_curve(runs, was.series, run_id) == curve
      and are_accepted(all.curves, runs, was.series)
    :excluded(others) =>
      is_excluded(run_id, was.series, runs) and are_accepted(others.curves, runs, was.series)
  }
}

spec fn narrows_no_average(curve: Curve, was: Promise) -> Bool {
  was.average is none or agrees(curve, was.terms, was.band.from_nm, was.band.to_nm)
}

// The curves are all of the accepted ones, or just the only one that fails the average over this
// part.
spec fn decide_the_average(curves: [Frozen<Curve>], was: Promise, part: Band, runs: Runs) -> Bool {
  average = was.average else return true
  are_accepted(curves, runs, was.series)
    or (curves.size == 1
      and not keeps_average(curves[0].value, was.terms, part, average)
      and (any id: Text { accepted_curve(runs, was.series, id) == curves[0] })
      and every id: Text {
        if accepted_curve(runs, was.series, id) is some(curve) and curve != curves[0] {
          keeps_average(curve.value, was.terms, part, average)
        }
      })
}

spec fn is_excluded(run_id: Text, series: Series, runs: Runs) -> Bool {
  run_at(runs, run_id) is some(run) and run.series == series and run.status() is :excluded
}

// A claim stands exactly if it's still supported. One that falls has a true cause, and the band and
// the average that its replacement should get.
spec fn Verdict.is_right_for(self, was: Promise, run_id: Text, runs: Runs) -> Bool {
  match self {
    :stands(curve) => curve_follows_runs(was, Promise { ..was, curve }, runs)
      and if is_sound_but_for(run_id, was, runs) {
        is_still_supported(was, runs) and is_sound(Promise { ..was, curve }, runs)
      }
    :falls(loss) => (if loss.average is some(level) { was.terms.limit.headroom(level) >= 0 })
      and if is_sound_but_for(run_id, was, runs) {
        not is_still_supported(was, runs)
          and is_cause(loss.cause, was, runs)
          and is_what_is_left(loss.left, was, runs)
          and if loss.left is some(part) { is_average_left(loss.average, part, was, runs) }
      }
  }
}

spec fn is_still_supported(was: Promise, runs: Runs) -> Bool {
  supports(runs, was.series, was.terms, was.band) and average_holds(was, runs)
}

// What's still known of a live claim when one run has just changed.
spec fn is_sound_but_for(run_id: Text, promise: Promise, runs: Runs) -> Bool {
  (if promise.status is :published { is_well_drawn(promise) })
    and (every id: Text {
      if id != run_id and accepted_curve(runs, promise.series, id) is some(curve) {
        stands_up_to(promise, curve.value)
      }
    })
    and run_at(runs, run_id) is some(run)
    and is_covered(runs, promise.series, promise.terms, promise.band, extra: run.curve.points)
    and (if promise.average is not none {
      spans(run.curve.value, promise.terms, promise.band)
        or is_spanned(runs, promise.series, promise.terms, promise.band)
    })
    and if promise.status is :published and run.status() is :accepted { is_backed(promise, runs) }
}

proof fn saving_a_run(before: Runs, after: Runs, run_id: Text, run: Run) {
  require after.differs_only_at(before, run_id) and run_at(after, run_id) == run
  require if run_at(before, run_id) is some(was) {
    was.series == run.series and was.curve == run.curve
  }

  claim every promise: Promise {
    if is_sound(promise, before) {
      if promise.status.is_live and promise.series == run.series {
        is_sound_but_for(run_id, promise, after)
      } else {
        is_sound(promise, after)
      }
    }
  }

  claim if run.status() is :accepted {
    every promise: Promise {
      if is_sound(promise, before)
          and promise.status.is_live
          and every point in run.curve.points { passes(promise.terms, point) } {
        supports(after, promise.series, promise.terms, promise.band)
      }
    }
  }

  claim if run.status() is :accepted {
    every promise: Promise {
      if is_sound(promise, before)
          and promise.status.is_live
          and promise.average is some(average)
          and keeps_average(run.curve.value, promise.terms, promise.band, average) {
        average_holds(promise, after)
      }
    }
  }

  prove every series: Series {
    every id: Text {
      if id != run_id or series != run.series {
        accepted_curve(after, series, id) == accepted_curve(before, series, id)
      }
    }
  }
}
