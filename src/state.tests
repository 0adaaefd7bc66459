// These tests break each rule in `State.rules` on purpose. The routes never do, so nothing else
// would notice if a rule were weakened or removed.
import ./access { for_staff, Role }

const series = Series { coating: "vis", quantity: :reflectance }
const stamp = Stamp { by: "eve", at: Moment.epoch() }

fn flat_run(percent: spectrum.Reading) -> Run {
  points = [spectrum.Point { nm: 400, percent }, spectrum.Point { nm: 410, percent }]
  Run { series, batch: "b", curve: Frozen.of(Curve { points }), loaded: stamp }
}

// A coating with one run.
fn shop() -> State {
  var state = State {}
  state.coatings.insert("vis", Coating { name: "VIS", description: "" })
  state.runs.insert("r1", for_staff(flat_run(0.2)))
  state
}

// Returns the first rule that this edit breaks, or "" if there's none.
fn broken_rule(before: State, role: Role, make_edit: fn(edit State)) -> Text {
  var after = copy before, tx = saved_state.fake_tx("eve", Moment.epoch(), role.code)
  make_edit(edit after)
  saved_state.run_rules(before, after, edit tx)
  tx.broken_rule.map(e => "{e.text()}") else ""
}

test "a coating never changes" {
  rule = "a coating never changes"
  expect broken_rule(shop(), :engineer, state => state.coatings.remove("vis")) == rule
}

test "a run is never edited or removed" {
  rule = "a run is never edited or removed"
  better = for_staff(flat_run(0.1))
  expect broken_rule(shop(), :engineer, state => state.runs.insert("r2", better)) == ""
  expect broken_rule(shop(), :engineer, state => state.runs.put("r1", better)) == rule
  expect broken_rule(shop(), :engineer, state => state.runs.remove("r1")) == rule
}
