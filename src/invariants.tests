// These tests break each rule on purpose. The routes never do, so nothing else
// would notice if a rule were weakened or removed.
import server/private_rows { Private }
import server/saved_state
import ./access { for_staff, Role }
import ./promises { Event, Status }
import ./review
import ./samples { band, usual_terms }
import ./spectrum { Curve }
import ./support { Terms }
import ./state { Coating, Decision, Series, Stamp }

const series = Series { coating: "vis", quantity: :reflectance }
const stamp = Stamp { by: "eve", at: Moment.epoch() }

fn flat_run(percent: spectrum.Reading) -> Run {
  points = [spectrum.Point { nm: 400, percent }, spectrum.Point { nm: 410, percent }]
  Run { series, batch: "b", curve: Frozen.of(Curve { points }), loaded: stamp }
}

// A coating with one run.
fn shop() -> State {
  var state = State {}
  state.coatings.insert("vis", Coating { name: "VIS", description: "" })
  state.runs.insert("r1", for_staff(flat_run(0.2)))
  state
}

// Returns the first rule that this edit breaks, or "" if there's none.
fn broken_rule(before: State, role: Role, make_edit: fn(edit State)) -> Text {
  var after = copy before, tx = saved_state.fake_tx("eve", Moment.epoch(), role.code)
  make_edit(edit after)
  saved_state.run_rules(before, after, edit tx)
  tx.broken_rule.map(e => "{e.text()}") else ""
}

test "a coating never changes" {
  rule = "a coating never changes"
  expect broken_rule(shop(), :engineer, state => state.coatings.remove("vis")) == rule
}

test "only an engineer changes runs" {
  run = for_staff(flat_run(0.1))
  expect broken_rule(shop(), :engineer, state => state.runs.insert("r2", run)) == ""
  expect broken_rule(shop(), each(Role.manager, Role.admin), state => state.runs.insert("r2", run))
    == "only an engineer changes runs"
}

fn with_decisions(decisions: [Decision]) -> Private<Run> {
  for_staff(Run { ..flat_run(0.2), decisions })
}

test "a run only ever gains a decision, in its maker's name" {
  rule = "a run only ever gains a decision"
  dusty = Decision { status: :excluded, reason: "dust", made: stamp }
  forged = Decision { ..dusty, made: Stamp { ..stamp, by: "max" } }
  expect broken_rule(shop(), :engineer, state => state.runs.put("r1", with_decisions([dusty])))
    == ""
  expect broken_rule(shop(), :engineer, state => state.runs.remove("r1")) == rule
  for run in [for_staff(Run { ..flat_run(0.1), decisions: [dusty] }), with_decisions([forged])] {
    expect broken_rule(shop(), :engineer, state => state.runs.put("r1", run)) == rule
  }

  var excluded = shop()
  excluded.runs.put("r1", with_decisions([dusty]))
  reworded = with_decisions([Decision { ..dusty, reason: "drift" }, dusty])
  for run in [with_decisions([]), reworded] {
    expect broken_rule(excluded, :engineer, state => state.runs.put("r1", run)) == rule
  }
}

test "a new name or reason can be seen" {
  unseen = "\u{ad}"
  coating = Coating { name: unseen, description: "" }
  expect broken_rule(shop(), :engineer, state => state.coatings.insert("nir", coating))
    == "a new coating's name can be seen"

  rule = "a new batch name or reason can be seen"
  unnamed = Run { ..flat_run(0.2), batch: unseen }
  silent = Decision { status: each(:excluded, :accepted), reason: unseen, made: stamp }
  expect broken_rule(shop(), :engineer, state => state.runs.put("r2", for_staff(unnamed))) == rule
  expect broken_rule(shop(), :engineer, state => state.runs.put("r1", with_decisions([silent])))
    == rule

  // A run that was saved before this rule can still be decided on.
  var older = shop()
  older.runs.put("r1", for_staff(Run { ..unnamed, decisions: [silent] }))
  explained =
    for_staff(Run { ..unnamed, decisions: [silent, Decision { ..silent, reason: "dust" }] })
  expect broken_rule(older, :engineer, state => state.runs.put("r1", explained)) == ""
}

fn draft_to(to_nm: spectrum.Edge) -> Promise {
  Promise.draft(1, series, usual_terms, band(400, to_nm), stamp)
}

fn averaging(average: spectrum.Level) -> Promise { Promise { ..draft_to(410), average } }

fn shop_with(promise: Promise) -> State {
  var state = shop()
  state.promises.insert("c1", for_staff(promise))
  state
}

fn rule_against(before: State, role: Role, promise: Promise) -> Text {
  broken_rule(before, role, state => state.promises.put("c1", for_staff(promise)))
}

fn moved_to(take promise: Promise, status: Status) -> Promise {
  Promise { ..promise, status, history: promise.history + [Event { status, made: stamp }] }
}

test "only an engineer or a manager changes claims" {
  expect rule_against(shop(), each(Role.engineer, Role.manager), draft_to(410)) == ""
  expect rule_against(shop(), :admin, draft_to(410))
    == "only an engineer or a manager changes claims"
}

test "a claim starts as a draft, and each change of its status is recorded" {
  rule = "a claim starts as a draft, and each change of its status is recorded"
  (draft, withdrawn) = (draft_to(410), moved_to(draft_to(410), :withdrawn))
  expect rule_against(shop_with(draft), :manager, withdrawn) == ""
  expect rule_against(shop(), :manager, withdrawn) == rule
  expect rule_against(shop_with(draft), :manager, draft_to(405)) == rule
  expect rule_against(shop_with(averaging(0.3)), :manager, each(draft, averaging(0.4))) == rule
  by_tens = Promise { ..draft, round_to_nm: 10 }
  expect rule_against(shop_with(by_tens), :manager, each(draft, Promise {
    ..draft,
    round_to_nm: 5,
  })) == rule

  expect rule_against(shop_with(draft), :manager, Promise { ..draft, status: :withdrawn }) == rule
  expect rule_against(shop_with(withdrawn), :manager, moved_to(withdrawn, :draft)) == rule
  expect broken_rule(shop_with(draft), :manager, state => state.promises.remove("c1")) == rule
}

test "a new claim is numbered after every earlier one" {
  number = each(0..=3)
  second = for_staff(Promise { ..draft_to(410), number })
  expect broken_rule(shop_with(draft_to(410)), :engineer, state => state.promises.put("c2", second))
    == if number == 2 { "" } else { "a new claim is numbered after every earlier one" }
}

test "claims that an earlier version saved are listed first, by when they were drafted" {
  var state = shop()
  for (id, hour) in [("c", 1), ("a", 2), ("b", 3)] {
    made = Stamp { ..stamp, at: Moment.epoch() + 1h * hour }
    state.promises.insert(
      id,
      for_staff(Promise.draft(0, series, usual_terms, band(400, 410), made)),
    )
  }

  state.promises.insert("0", for_staff(Promise {
    ..draft_to(410),
    number: state.next_promise_number(),
  }))

  expect state.promises.all_by(it => it.drafted).keys() == ["c", "a", "b", "0"]
}

test "a claim is live only if the accepted runs support it" {
  rule = "a claim is live only if the accepted runs support it"
  strict = Promise { ..draft_to(410), terms: Terms { ..usual_terms, margin: 0.31 } }
  expect rule_against(shop(), :engineer, draft_to(411)) == rule
  expect rule_against(shop(), :engineer, strict) == rule
  expect rule_against(shop(), :engineer, averaging(0.3)) == ""
  expect rule_against(shop(), :engineer, averaging(0.299999)) == rule
}

test "a replacement can't borrow support for more than its original had" {
  wider = for_staff(Promise { ..draft_to(411), replaces: "c1" })
  expect broken_rule(shop_with(draft_to(410)), :engineer, state => state.promises.put("c2", wider))
    == "a claim is live only if the accepted runs support it"
}

test "a run leaves no claim live that it undermines" {
  (rule, before) = ("a run leaves no claim live that it undermines", shop_with(draft_to(410)))
  excluded = with_decisions([Decision { status: :excluded, reason: "dust", made: stamp }])
  expect broken_rule(before, :engineer, state => state.runs.put("r2", for_staff(flat_run(0.4))))
    == ""
  expect broken_rule(before, :engineer, state => state.runs.put("r2", for_staff(flat_run(0.41))))
    == rule
  expect broken_rule(before, :engineer, state => state.runs.put("r1", excluded)) == rule
}

test "a run leaves no claim live whose average it undermines" {
  rule = "a run leaves no claim live that it undermines"
  var before = shop_with(averaging(0.3))
  expect broken_rule(before, :engineer, state => state.runs.put("r2", for_staff(flat_run(0.21))))
    == rule

  // These two still measure the band, but neither spans it.
  before.runs.insert("blue", for_staff(Run { ..flat_run(0.2), curve: samples.curve("400:0.2") }))
  before.runs.insert("red", for_staff(Run { ..flat_run(0.2), curve: samples.curve("410:0.2") }))
  excluded = with_decisions([Decision { status: :excluded, reason: "dust", made: stamp }])
  expect broken_rule(before, :engineer, state => state.runs.put("r1", excluded)) == rule
}

fn add_runs(edit state: State, count: Int) {
  for i in 0..count { state.runs.insert("{i}", for_staff(flat_run(0.2))) }
}

type RunCount = Int where 0 <= it <= 30_000

// The run is new, or else was excluded and is accepted again.
test "a run is saved and has its say, however many came before it" (
  count: RunCount,
  is_new: Bool,
  passes: Bool,
) {
  set_time_limit(120s)
  var before = shop_with(draft_to(410)), run = flat_run(if passes { 0.4 } else { 0.7 })
  add_runs(edit before, count)
  if not is_new {
    run.decisions.push(Decision { status: :excluded, reason: "dust", made: stamp })
    before.runs.insert("last", for_staff(run))
    run.decisions.push(Decision { status: :accepted, reason: "clean", made: stamp })
  }

  tx = saved_state.fake_tx("eve", Moment.epoch(), Role.engineer.code)
  viewer = access.viewer_in(tx) else panic("an engineer is one of the staff")
  var after = copy before
  review.save_run(edit after, tx, viewer, "last", run)
  expect broken_rule(before, :engineer, state => state = copy after) == ""
  expect viewer.run(after, "last") == run
  expect viewer.promise(after, "c1").status == if passes { Status.draft } else { Status.outdated }
}

fn add_drafts(edit state: State, count: Int) {
  for i in 0..count { state.promises.insert("{i}", for_staff(draft_to(410))) }
}

test "a series has at most 100 live claims" {
  expect broken_rule(shop(), :engineer, state => add_drafts(edit state, 100)) == ""
  expect broken_rule(shop(), :engineer, state => add_drafts(edit state, 101)).contains("100 draft")
}

test "only a manager publishes a claim or withdraws a published one" {
  rule = "only a manager publishes a claim or withdraws a published one"
  published = moved_to(draft_to(410), :published)
  suspended = moved_to(published, :suspended)
  expect rule_against(shop_with(published), :engineer, suspended) == ""
  changes = [
    (draft_to(410), published),
    (suspended, moved_to(suspended, :published)),
    (published, moved_to(published, :withdrawn)),
  ]

  for (was, now) in changes {
    expect rule_against(shop_with(was), :manager, now) == ""
    expect rule_against(shop_with(was), :engineer, now) == rule
  }
}

test "a suspended claim can't come back without support" {
  suspended = moved_to(moved_to(draft_to(420), :published), :suspended)
  expect rule_against(shop_with(suspended), :manager, moved_to(suspended, :published))
    == "a claim is live only if the accepted runs support it"
}
