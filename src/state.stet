// The stored data. invariants.stet has the rules that every change to it has to keep.
import json { Json }
import unicode
import server/private_rows { Private }
import server/saved_state { Tx }
import server/store
import ./invariants
import ./promises { Promise }
import ./spectrum { Curve, Quantity }
import ./stored { curves_follow_runs, is_valid, losses_are_dealt_with }
import ./visible { is_visible }

pub type Name = Text where not it.is_blank() and it.size <= 200, "must have 1 to 200 bytes"

pub type Reason = Text
  where not unicode.trim(it).is_empty() and it.size <= 2_000, "must say why, in at most 2,000 bytes"

// Requests use these. The stored types stay wider, so that rows from earlier versions can be read.
pub type NewName = Name where is_visible(it), "must have a visible character"
pub type NewReason = Reason where is_visible(it), "must say why"

pub type Description = Text where it.size <= 4_000, "must have at most 4,000 bytes"

// A product in the catalog. Buyers see both fields once it has a published claim.
pub data Coating { name: Name, description: Description }

pub data CoatingIndexes { name: store.Index<Text> }

pub CoatingIndexes is store.Indexes<Text, Coating> {
  fn add_keys(edit self, _id: Text, coating: Coating) {
    @name.add_unique(unicode.name_key(coating.name))
  }
}

// Who did something, by their id, and when.
pub data Stamp is Json { by: Text, at: Moment }

pub fn Stamp.of(tx: Tx) -> Stamp { Stamp { by: tx.user_id, at: tx.now } }

// One quantity of one coating. A claim answers to the runs of its own series.
pub data Series { coating: Text, quantity: Quantity }

pub fn Series.key(self) -> (Text, Text) { (@coating, @quantity.name) }

pub type RunStatus = accepted | excluded
pub data Decision is Json { status: RunStatus, reason: Reason, made: Stamp }

// One measured curve of one production batch.
pub data Run {
  series: Series,
  batch: Name,
  curve: Frozen<Curve>,
  loaded: Stamp,
  decisions: List<Decision> = [],
}

// The status isn't stored by itself, so there's no way to exclude a run without a reason.
pub fn Run.status(self) -> RunStatus {
  claim if result is :excluded {
    @decisions.last() is some(last) and last.status is :excluded and last.reason.size > 0
  }

  @decisions.last()?.status else :accepted
}

pub data RunIndexes { coating: store.Index<Text>, accepted: store.Index<(Text, Text)> }

pub RunIndexes is store.Indexes<Text, Private<Run>> {
  fn add_keys(edit self, _id: Text, stored: Private<Run>) {
    run = stored.read_for_index(@coating)
    @coating.add(run.series.coating)
    if run.status() is :accepted { @accepted.add(run.series.key()) }
  }
}

pub data PromiseIndexes {
  live: store.Index<(Text, Text)>,
  published: store.Index<Text>,
  drafted: store.Index<(Int, Moment)>,
}

pub PromiseIndexes is store.Indexes<Text, Private<Promise>> {
  fn add_keys(edit self, _id: Text, stored: Private<Promise>) {
    promise = stored.read_for_index(@live)
    @drafted.add((promise.number, promise.history[0].made.at))
    if promise.status.is_live { @live.add(promise.series.key()) }
    if promise.status is :published { @published.add(promise.series.coating) }
  }
}

pub type Runs = store.Table<Text, Private<Run>, store.InMemory, RunIndexes>
pub type Promises = store.Table<Text, Private<Promise>, store.InMemory, PromiseIndexes>

pub type State {
  pub coatings: store.Table<Text, Coating, store.InMemory, CoatingIndexes> = store.Table(),
  pub runs: Runs = store.Table(),
  pub promises: Promises = store.Table(),
}

pub State is store.Tables

// No claim is ever removed, so this is above all of their numbers.
pub fn State.next_promise_number(self) -> Int { @promises.size() + 1 }

pub const database = saved_state.Database<State>.new()

pub State is saved_state.Stored {
  keeps_members = true

  fn rules(before: State, after: State, edit tx: Tx) {
    // These never run. They're proved of every route, but not of tests that break a rule on
    // purpose.
    if not tx.skips_proof {
      proved require if is_valid(before) { is_valid(after) }
      proved require curves_follow_runs(before, after)
      proved require if is_valid(before) { losses_are_dealt_with(before, after) }
    }

    // A new table won't compile until it's listed here. Give it a guard too.
    State { coatings: _, runs: _, promises: _ } = after

    // The first rule that's broken decides the refusal. The claims' quota comes last, so that its
    // 409 never hides a bug.
    invariants.guard_coatings(before, after, edit tx)
    invariants.guard_runs(before, after, edit tx)
    invariants.guard_claims(before, after, edit tx)
  }
}
