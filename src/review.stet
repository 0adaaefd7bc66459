// Saves a run, and in the same change deals with every claim that loses its support.
import server/saved_state { Tx }
import ./access { Viewer }
import ./averages { keeps_average, spans }
import ./bands { Evidence }
import ./outline { Step }
import ./promises { Cause, Contradiction, Event, Promise, random_promise_id }
import ./spectrum { Band, Curve, Level }
import ./state { Run, Runs, Series, Stamp, State }
import ./stored {
  accepted_curve, are_accepted, average_holds, curve_follows_runs, curves_follow_runs,
  is_average_left, is_backed, is_cause, is_covered, is_dealt_with, is_sound, is_spanned, is_valid,
  is_well_drawn, is_what_is_left, losses_are_dealt_with, promise_at, run_at, stands_up_to,
  support_carries_over, supports,
}
import ./support { agrees, clears, objection }

pub fn save_run(edit state: State, tx: Tx, viewer: Viewer, run_id: Str, run: Run) {
  proved require if run_at(state.runs, run_id) is some(was) {
    was.series == run.series and was.curve == run.curve
  }

  claim if is_valid(old state) { is_valid(state) }
  claim curves_follow_runs(old state, state)
  claim if is_valid(old state) { losses_are_dealt_with(old state, state) }

  // The shop's side of it: a run whose points all pass ends no claim, unless it fails its average.
  claim if is_valid(old state) and run.status() is :accepted {
    every id: Text {
      if promise_at(old state.promises, id) is some(was)
          and was.status.is_live
          and (if was.average is some(average) {
            keeps_average(run.curve.value, was.terms, was.band, average)
          })
          and every point in run.curve.points { clears(was.terms, point) } {
        promise_at(state.promises, id) is some(now) and now.status is not (:suspended | :outdated)
      }
    }
  }

  // Nor does accepting one fetch the others, unless it narrows a claim that has an average.
  spec narrows_none = every id: Text {
    if promise_at(old state.promises, id) is some(was)
        and was.status.is_live
        and was.series == run.series
        and was.average is not none {
      agrees(run.curve.value, was.terms, was.band.from_nm, was.band.to_nm)
    }
  }

  claim if run.status() is :accepted and narrows_none { Viewer.evidence never called }

  state.runs.put(run_id, access.for_staff(run))
  spec saved = state
  proof saving_a_run(old state.runs, state.runs, run_id, run)
  live = viewer.live_promises(state, run.series)
  needs_rest = run.status() is :excluded or live.any(((_, was)) => narrows_average(run, was))
  rest = if needs_rest { some(viewer.evidence(state, run.series)) } else { none }
  for done, (id, was) in live {
    // The claims that are still to be reviewed are as they were fetched.
    invariant every i in done..live.size { promise_at(state.promises, live[i].0) == live[i].1 }
    invariant every other: Text {
      if promise_at(saved.promises, other) is some(promise) {
        promise_at(state.promises, other) is not none
          and (promise_at(state.promises, other) == promise
            or any i in 0..done { live[i].0 == other })
      }
    }

    invariant if is_valid(old state) {
      every i in 0..done { is_dealt_with(live[i].0, live[i].1, saved, state) }
    }

    invariant if is_valid(old state) {
      every other: Text {
        if promise_at(state.promises, other) is some(promise) {
          is_sound(promise, saved.runs) or any i in done..live.size { live[i].0 == other }
        }
      }
    }

    review_claim(edit state, tx, id, was, rest, run_id, run)
  }
}

// The other runs' averages are only known to pass over a claim's whole band.
fn narrows_average(run: Run, promise: Promise) -> Bool {
  promise.average is not none
    and objection(run.curve.value, promise.terms, promise.band) is not none
}

// Moves a live claim's curve for the run that was just saved, or else ends the claim and drafts its
// replacement. No other claim is touched.
fn review_claim(
  edit state: State,
  tx: Tx,
  id: Str,
  was: Promise,
  rest: Evidence?,
  run_id: Str,
  run: Run,
) {
  proved require promise_at(state.promises, id) == was and was.status.is_live
  proved require run_at(state.runs, run_id) == run and run.series == was.series
  proved require is_rest_for(run, was, rest, state.runs)
  claim identical(state.runs, old state.runs)
  claim every other: Text {
    if other != id and promise_at(old state.promises, other) is some(promise) {
      promise_at(state.promises, other) == promise
    }
  }

  claim every other: Text {
    if promise_at(state.promises, other) is some(promise) {
      if other == id {
        curve_follows_runs(was, promise, state.runs)
      } else {
        promise.status is :draft or promise_at(old state.promises, other) == promise
      }
    }
  }

  claim promise_at(state.promises, id) is not none
  claim if is_sound_but_for(run_id, was, state.runs) { is_dealt_with(id, was, old state, state) }
  claim if is_sound_but_for(run_id, was, state.runs) {
    every other: Text {
      if promise_at(state.promises, other) is some(promise) {
        is_sound(promise, state.runs)
          or (other != id and promise_at(old state.promises, other) == promise)
      }
    }
  }

  var promise = copy was
  left = what_is_left(was, rest, run, proof_only(run_id), proof_only(state.runs))
  if left == was.band
      and average_stands(was, rest, run, proof_only(run_id), proof_only(state.runs)) {
    promise.curve = followed_curve(was, rest, run, proof_only(run_id), proof_only(state.runs))
    prove curve_follows_runs(was, promise, state.runs)
    prove if is_sound_but_for(run_id, was, state.runs) { is_sound(promise, state.runs) }
  } else {
    average = average_left(was, left, rest, run, proof_only(run_id), proof_only(state.runs))
    cause = cause_of_loss(was, run_id, run, proof_only(state.runs))
    prove if is_sound_but_for(run_id, was, state.runs) and left is some(part) {
      is_average_left(average, part, was, state.runs)
    }

    promise.record(Event {
      status: if was.status is :published { :suspended } else { :outdated },
      made: Stamp.of(tx),
      cause,
      replacement: draft_replacement(edit state, tx, id, was, left, average),
    })
  }

  if promise != was { state.promises.put(id, access.for_staff(promise)) }
}

// The other runs already agree with every live claim. So a new run can only spoil part of a band,
// and an exclusion can only leave part of it unmeasured.
fn what_is_left(
  was: Promise,
  rest: Evidence?,
  run: Run,
  run_id: ProofOnly<Text>,
  runs: ProofOnly<Runs>,
) -> Band? {
  proved require run_at(runs, run_id) == run and run.series == was.series
  proved require is_rest_for(run, was, rest, runs)
  claim if is_sound_but_for(run_id, was, runs) {
    is_what_is_left(result, was, runs)
      and (result == was.band) == supports(runs, was.series, was.terms, was.band)
  }

  step = was.round_to_nm else 1
  if run.status() is :excluded and rest is some(evidence) {
    proof support_carries_over(evidence.curves, runs, was.series)
    return evidence.widest_measured(was.terms, was.band, step)
  }

  prove accepted_curve(runs, was.series, run_id) == run.curve
  bands.widest_agreed(run.curve.value, was.terms, was.band, step)
}

// Likewise, only a new run can fail an average, and an exclusion can only leave no run spanning.
fn average_stands(
  was: Promise,
  rest: Evidence?,
  run: Run,
  run_id: ProofOnly<Text>,
  runs: ProofOnly<Runs>,
) -> Bool {
  proved require run_at(runs, run_id) == run and run.series == was.series
  proved require is_rest_for(run, was, rest, runs)
  claim if is_sound_but_for(run_id, was, runs) { result == average_holds(was, runs) }

  if run.status() is :excluded and rest is some(evidence) {
    return was.average is none or averages.any_spans(evidence.curves, was.terms, was.band)
  }

  averages.failure(run.curve.value, was.terms, was.band, was.average) is none
}

// The replacement's average. Without `rest`, the band is whole, and the new run is the only one
// that fails the old average, so it's the worst.
fn average_left(
  was: Promise,
  left: Band?,
  rest: Evidence?,
  run: Run,
  run_id: ProofOnly<Text>,
  runs: ProofOnly<Runs>,
) -> Level? {
  proved require run_at(runs, run_id) == run and run.series == was.series
  proved require is_rest_for(run, was, rest, runs)
  claim if result is some(level) { was.terms.limit.headroom(level) >= 0 }
  claim if left is some(part)
      and is_sound_but_for(run_id, was, runs)
      and supports(runs, was.series, was.terms, part)
      and (rest is not none or (part == was.band and not average_holds(was, runs))) {
    is_average_left(result, part, was, runs)
  }

  (part, average) = (try left, try was.average)
  match rest {
    some(evidence) => averages.for_replacement(evidence.curves, was.terms, part, average)
    none => averages.for_replacement([run.curve], was.terms, part, average)
  }
}

// The curve of a claim that still stands. A draft has none.
fn followed_curve(
  was: Promise,
  rest: Evidence?,
  run: Run,
  run_id: ProofOnly<Text>,
  runs: ProofOnly<Runs>,
) -> List<Step> {
  proved require run_at(runs, run_id) == run and run.series == was.series
  proved require is_rest_for(run, was, rest, runs)
  spec now = Promise { ..was, curve: result }
  claim curve_follows_runs(was, now, runs)
  claim if is_sound_but_for(run_id, was, runs)
      and supports(runs, was.series, was.terms, was.band)
      and average_holds(was, runs) {
    is_sound(now, runs)
  }

  if run.status() is :excluded and rest is some(evidence) {
    return outline.loosen_unmeasured(was.curve, evidence.curves, was.terms)
  }

  prove accepted_curve(runs, was.series, run_id) == run.curve
  outline.loosen(was.curve, run.curve.value, was.terms)
}

// Returns the new draft's id, or none if nothing is left of the band.
fn draft_replacement(
  edit state: State,
  tx: Tx,
  id: Str,
  was: Promise,
  left: Band?,
  average: Level?,
) -> Text? {
  number = state.next_promise_number()
  draft = Promise.draft(number, was.series, was.terms, try left, Stamp.of(tx), average)
  new_id = random_promise_id()
  state.promises.insert(new_id, access.for_staff(Promise {
    ..draft,
    replaces: id,
    round_to_nm: was.round_to_nm,
  }))

  new_id
}

fn cause_of_loss(promise: Promise, run_id: Str, run: Run, runs: ProofOnly<Runs>) -> Cause {
  proved require run_at(runs, run_id) == run and run.series == promise.series
  claim if is_sound_but_for(run_id, promise, runs)
      and not (supports(runs, promise.series, promise.terms, promise.band)
        and average_holds(promise, runs)) {
    is_cause(result, promise, runs)
  }

  if run.status() is :excluded { return :unmeasured_without(run_id) }
  found = promise.objection_from(run.curve.value)
    else panic("a claim that was supported can only lose that to the new run")
  :contradicted_by(Contradiction { run: run_id, objection: found })
}

// `rest` has the series' accepted runs. They aren't needed if this one was accepted, unless it
// narrows a claim with an average.
spec fn is_rest_for(run: Run, was: Promise, rest: Evidence?, runs: Runs) -> Bool {
  match rest {
    none => run.status() is :accepted
      and (was.average is none
        or agrees(run.curve.value, was.terms, was.band.from_nm, was.band.to_nm))
    some(evidence) => are_accepted(evidence.curves, runs, run.series)
  }
}

// What's still known of a live claim when one run has just changed.
spec fn is_sound_but_for(run_id: Text, promise: Promise, runs: Runs) -> Bool {
  (if promise.status is :published { is_well_drawn(promise) })
    and (every id: Text {
      if id != run_id and accepted_curve(runs, promise.series, id) is some(curve) {
        stands_up_to(promise, curve.value)
      }
    })
    and run_at(runs, run_id) is some(run)
    and is_covered(runs, promise.series, promise.terms, promise.band, extra: run.curve.points)
    and (if promise.average is not none {
      spans(run.curve.value, promise.terms, promise.band)
        or is_spanned(runs, promise.series, promise.terms, promise.band)
    })
    and if promise.status is :published and run.status() is :accepted { is_backed(promise, runs) }
}

proof fn saving_a_run(before: Runs, after: Runs, run_id: Text, run: Run) {
  require after.differs_only_at(before, run_id) and run_at(after, run_id) == run
  require if run_at(before, run_id) is some(was) {
    was.series == run.series and was.curve == run.curve
  }

  claim every promise: Promise {
    if is_sound(promise, before) {
      if promise.status.is_live and promise.series == run.series {
        is_sound_but_for(run_id, promise, after)
      } else {
        is_sound(promise, after)
      }
    }
  }

  claim if run.status() is :accepted {
    every promise: Promise {
      if is_sound(promise, before)
          and promise.status.is_live
          and every point in run.curve.points { clears(promise.terms, point) } {
        supports(after, promise.series, promise.terms, promise.band)
      }
    }
  }

  claim if run.status() is :accepted {
    every promise: Promise {
      if is_sound(promise, before)
          and promise.status.is_live
          and promise.average is some(average)
          and keeps_average(run.curve.value, promise.terms, promise.band, average) {
        average_holds(promise, after)
      }
    }
  }

  prove every series: Series {
    every id: Text {
      if id != run_id or series != run.series {
        accepted_curve(after, series, id) == accepted_curve(before, series, id)
      }
    }
  }
}
