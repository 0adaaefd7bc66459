// What's true of the stored runs and claims. This has only definitions and lemmas for the proofs.
// They look at every row, and use none of the indexes or the lookups that the routes use.
import ./access
import ./averages { keeps_average, sets_average, spans, total, weight }
import ./bands { is_preferred }
import ./outline {
  answers_to, bounds, divides, is_at_limit, is_ideal, is_no_worse, is_rounded, is_set_by, Step,
}
import ./promises { Cause, Promise, Status }
import ./spectrum { Band, Curve, Level, Point, Wavelength }
import ./state { Promises, Run, Runs, Series, State }
import ./support { agrees, is_supported, passes, passes_at, Terms }

pub spec fn run_at(runs: Runs, id: Text) -> Run? { access.contents(try runs.row(id)) }

pub spec fn promise_at(promises: Promises, id: Text) -> Promise? {
  access.contents(try promises.row(id))
}

// The curve of the run with this id, if it's in the series and its last decision didn't exclude it.
pub spec fn accepted_curve(runs: Runs, series: Series, id: Text) -> Frozen<Curve>? {
  run = try run_at(runs, id)
  if run.series != series or run.decisions.last()?.status is some(:excluded) { return none }
  run.curve
}

// The list has the curves of the series' accepted runs, and no others.
pub spec fn are_accepted(curves: [Frozen<Curve>], runs: Runs, series: Series) -> Bool {
  (every id: Text {
    if accepted_curve(runs, series, id) is some(curve) { curves.has(curve) }
  })
    and every curve in curves {
      any id: Text { accepted_curve(runs, series, id) == curve }
    }
}

// An accepted run of the series has a passing point here, or `extra` does.
pub spec fn has_passing_point(
  runs: Runs,
  series: Series,
  terms: Terms,
  units: Int,
  extra: [Point],
) -> Bool {
  passes_at(extra, terms, units) or any id: Text {
    accepted_curve(runs, series, id) is some(curve) and passes_at(curve.points, terms, units)
  }
}

// The thousandth of a nanometer that starts at `units` lies between two close passing points.
pub spec fn is_bracketed(
  runs: Runs,
  series: Series,
  terms: Terms,
  units: Int,
  extra: [Point],
) -> Bool {
  any below: Int {
    any above: Int {
      below <= units < above
        and above - below <= terms.max_spacing_nm.units
        and has_passing_point(runs, series, terms, below, extra)
        and has_passing_point(runs, series, terms, above, extra)
    }
  }
}

// Every part of the band was measured, by the accepted runs and any `extra` points.
pub spec fn is_covered(
  runs: Runs,
  series: Series,
  terms: Terms,
  band: Band,
  extra: [Point],
) -> Bool {
  every units in (band.from_nm * 1000)..(band.to_nm * 1000) {
    is_bracketed(runs, series, terms, units, extra)
  }
}

// No accepted run of the series spoils the band, and every part of it was measured.
pub spec fn supports(runs: Runs, series: Series, terms: Terms, band: Band) -> Bool {
  (every id: Text {
    if accepted_curve(runs, series, id) is some(curve) {
      agrees(curve.value, terms, band.from_nm, band.to_nm)
    }
  }) and is_covered(runs, series, terms, band, extra: [])
}

// So what's proved of a list of curves holds of the stored runs.
pub proof fn support_carries_over(curves: [Frozen<Curve>], runs: Runs, series: Series) {
  require are_accepted(curves, runs, series)
  claim every terms: Terms {
    every band: Band {
      supports(runs, series, terms, band) == is_supported(curves, terms, band.from_nm, band.to_nm)
    }
  }
}

pub spec fn is_spanned(runs: Runs, series: Series, terms: Terms, band: Band) -> Bool {
  any id: Text {
    accepted_curve(runs, series, id) is some(curve) and spans(curve.value, terms, band)
  }
}

// An accepted run of the series spans the band, and each that does clears the average by the
// margin.
pub spec fn supports_average(
  runs: Runs,
  series: Series,
  terms: Terms,
  band: Band,
  average: Level,
) -> Bool {
  is_spanned(runs, series, terms, band) and every id: Text {
    if accepted_curve(runs, series, id) is some(curve) {
      keeps_average(curve.value, terms, band, average)
    }
  }
}

pub proof fn averages_carry_over(
  curves: [Frozen<Curve>],
  runs: Runs,
  series: Series,
  terms: Terms,
  band: Band,
) {
  require are_accepted(curves, runs, series)
  claim is_spanned(runs, series, terms, band) == averages.is_spanned(curves, terms, band)
  claim every average: Level {
    supports_average(runs, series, terms, band, average)
      == averages.is_supported(curves, terms, band, average)
  }
}

// The runs support the claim's average, if it has one.
pub spec fn average_holds(promise: Promise, runs: Runs) -> Bool {
  if promise.average is some(average) {
    supports_average(runs, promise.series, promise.terms, promise.band, average)
  }
}

// The claim's curve covers its band in rounded steps.
pub spec fn is_well_drawn(promise: Promise) -> Bool {
  divides(promise.curve, promise.band)
    and every step in promise.curve { is_rounded(step, promise.terms) }
}

// The run doesn't contradict the claim, and isn't worse than the curve that buyers see.
pub spec fn stands_up_to(promise: Promise, curve: Curve) -> Bool {
  agrees(curve, promise.terms, promise.band.from_nm, promise.band.to_nm)
    and (if promise.average is some(average) {
      keeps_average(curve, promise.terms, promise.band, average)
    })
    and if promise.status is :published {
      every step in promise.curve { bounds(step, curve, promise.terms) }
    }
}

pub spec fn has_evidence(step: Step, promise: Promise, runs: Runs) -> Bool {
  any id: Text {
    accepted_curve(runs, promise.series, id) is some(curve)
      and answers_to(step, curve.value, promise.terms)
  }
}

// Each step that answers to no accepted run is at the limit.
pub spec fn is_backed(promise: Promise, runs: Runs) -> Bool {
  every step in promise.curve {
    is_at_limit(step, promise.terms) or has_evidence(step, promise, runs)
  }
}

pub spec fn is_sound(promise: Promise, runs: Runs) -> Bool {
  if promise.status is not (:draft | :published) { return true }
  supports(runs, promise.series, promise.terms, promise.band)
    and average_holds(promise, runs)
    and (if promise.status is :published { is_well_drawn(promise) and is_backed(promise, runs) })
    and every id: Text {
      if accepted_curve(runs, promise.series, id) is some(curve) {
        stands_up_to(promise, curve.value)
      }
    }
}

// `State.rules` proves that every change keeps this true.
pub spec fn is_valid(state: State) -> Bool {
  every id: Text {
    if promise_at(state.promises, id) is some(promise) { is_sound(promise, state.runs) }
  }
}

pub proof fn a_new_shop_is_valid() { claim is_valid(State {}) }

// What that means for a draft or published claim, without the definition of support. Each point in
// its band clears the limit by the margin.
pub proof fn a_live_claim_holds(state: State, id: Text, promise: Promise) {
  require is_valid(state) and promise_at(state.promises, id) == promise
  require promise.status is :draft | :published
  claim every run_id: Text {
    if accepted_curve(state.runs, promise.series, run_id) is some(curve) {
      every point in curve.points {
        if promise.band.has(point.nm) { passes(promise.terms, point) }
      }
    }
  }
}

// And any stretch of its band that no accepted run measured is within the spacing.
pub proof fn a_live_claim_crosses_no_wide_gap(
  state: State,
  id: Text,
  promise: Promise,
  gap_from: Wavelength,
  gap_to: Wavelength,
) {
  require is_valid(state) and promise_at(state.promises, id) == promise
  require promise.status is :draft | :published
  require gap_from < gap_to and promise.band.overlaps(gap_from, gap_to)
  require every run_id: Text {
    if accepted_curve(state.runs, promise.series, run_id) is some(curve) {
      every point in curve.points { point.nm <= gap_from or gap_to <= point.nm }
    }
  }

  claim gap_to - gap_from <= promise.terms.max_spacing_nm

  // The place where the gap meets the band has a close point on each side of it.
  spec units = max(gap_from.units, promise.band.from_nm * 1000)
  prove is_bracketed(state.runs, promise.series, promise.terms, units, extra: [])
}

// And some accepted run spans the band of its average. The exact average of each that does clears
// the claim's by the margin.
pub proof fn a_live_average_holds(state: State, id: Text, promise: Promise, average: Level) {
  require is_valid(state) and promise_at(state.promises, id) == promise
  require promise.status is :draft | :published and promise.average == average

  spec terms = promise.terms
  spec band = promise.band
  claim is_spanned(state.runs, promise.series, terms, band)
  claim every run_id: Text {
    if accepted_curve(state.runs, promise.series, run_id) is some(curve)
        and spans(curve.value, terms, band) {
      match terms.limit {
        :at_most(_) =>
          total(curve.value, band) <= (average.units - terms.margin.units) * weight(band)
        :at_least(_) =>
          total(curve.value, band) >= (average.units + terms.margin.units) * weight(band)
      }
    }
  } by {
    if accepted_curve(state.runs, promise.series, run_id) is some(curve)
        and spans(curve.value, terms, band) {
      averages.rounding_changes_no_comparison(curve.value, terms, band, average)
    }
  }
}

// An accepted run calls for just this height, or it's the limit for want of one.
pub spec fn is_called_for(step: Step, promise: Promise, runs: Runs) -> Bool {
  if not has_evidence(step, promise, runs) { return is_at_limit(step, promise.terms) }
  any id: Text {
    accepted_curve(runs, promise.series, id) is some(curve)
      and is_set_by(step, curve.value, promise.terms)
  }
}

// A curve is as tight as it can be when it's published. After that, a step only moves outward, and
// only as far as the accepted runs call for.
pub spec fn curve_follows_runs(was: Promise?, now: Promise, runs: Runs) -> Bool {
  if now.status is not :published { return true }
  if was is some(earlier) and earlier.status is :published {
    now.curve.size == earlier.curve.size and every i, step in now.curve {
      is_no_worse(now.terms.limit, earlier.curve[i].percent.units, than: step.percent.units)
        and (step == earlier.curve[i] or is_called_for(step, now, runs))
    }
  } else {
    every step in now.curve { is_ideal(step, now.terms) or is_called_for(step, now, runs) }
  }
}

pub spec fn curves_follow_runs(before: State, after: State) -> Bool {
  every id: Text {
    if promise_at(after.promises, id) is some(now) {
      curve_follows_runs(promise_at(before.promises, id), now, after.runs)
    }
  }
}

pub spec fn is_cause(cause: Cause, promise: Promise, runs: Runs) -> Bool {
  match cause {
    :contradicted_by(found) => accepted_curve(runs, promise.series, found.run) is some(curve)
      and found.objection.is_true_of(curve.value, promise.terms, promise.band)
      and if found.objection is :fails_average(_) {
        promise.average is some(average)
          and not keeps_average(curve.value, promise.terms, promise.band, average)
      }
    :unmeasured_without(run_id) => run_at(runs, run_id) is some(run)
      and run.series == promise.series
      and is_covered(runs, promise.series, promise.terms, promise.band, extra: run.curve.points)
      and (not is_covered(runs, promise.series, promise.terms, promise.band, extra: [])
        or (promise.average is not none
          and spans(run.curve.value, promise.terms, promise.band)
          and not is_spanned(runs, promise.series, promise.terms, promise.band)))
  }
}

// `left` is the widest supported part of the claim's band, or none if no part is supported. If any
// such part has round ends, it's the widest of those.
pub spec fn is_what_is_left(left: Band?, promise: Promise, runs: Runs) -> Bool {
  (if left is some(part) {
    lies_in(part, promise.band) and supports(runs, promise.series, promise.terms, part)
  })
    and every other: Band {
      if lies_in(other, promise.band) and supports(runs, promise.series, promise.terms, other) {
        left is some(part) and is_preferred(part, other, promise.round_to_nm else 1)
      }
    }
}

// A replacement over this part keeps the average if it can. Otherwise it gets the tightest once
// that's rounded, or none if no run spans the part.
pub spec fn is_average_left(average: Level?, part: Band, was: Promise, runs: Runs) -> Bool {
  opaque
  kept = was.average else return average is none
  level = average else return not is_spanned(runs, was.series, was.terms, part)
  supports_average(runs, was.series, was.terms, part, level)
    and if supports_average(runs, was.series, was.terms, part, kept) {
      level == kept
    } else {
      any id: Text {
        accepted_curve(runs, was.series, id) is some(curve)
          and sets_average(curve.value, was.terms, part, level)
      }
    }
}

spec fn lies_in(part: Band, band: Band) -> Bool {
  band.from_nm <= part.from_nm and part.to_nm <= band.to_nm
}

// `was` is the claim with this id, as it stood while it was a draft or published. It's suspended or
// outdated exactly if it has lost its support, and then it has its cause and its replacement.
pub spec fn is_dealt_with(id: Text, was: Promise, before: State, after: State) -> Bool {
  now = promise_at(after.promises, id) else return false
  if supports(after.runs, was.series, was.terms, was.band) and average_holds(was, after.runs) {
    return now.status is not (:suspended | :outdated)
  }

  event = now.history.last() else return false
  now.status == (if was.status is :published { Status.suspended } else { Status.outdated })
    and event.status == now.status
    and event.cause is some(cause)
    and is_cause(cause, was, after.runs)
    and match event.replacement {
      none => is_what_is_left(none, was, after.runs)
      some(new_id) => promise_at(before.promises, new_id) is none
        and promise_at(after.promises, new_id) is some(draft)
        and draft.status is :draft
        and draft.replaces == id
        and draft.series == was.series
        and draft.terms == was.terms
        and draft.round_to_nm == was.round_to_nm
        and is_what_is_left(draft.band, was, after.runs)
        and is_average_left(draft.average, draft.band, was, after.runs)
    }
}

pub spec fn losses_are_dealt_with(before: State, after: State) -> Bool {
  every id: Text {
    if promise_at(before.promises, id) is some(was) and was.status is :draft | :published {
      is_dealt_with(id, was, before, after)
    }
  }
}
