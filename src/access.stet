// Who may do what. Handlers ask here, and don't test the caller's role themselves.
// Private rows can only be opened here too.
import error
import server/http { Staff }
import server/private_rows { Private, Reader }
import server/saved_state { Tx }
import ./bands { Evidence }
import ./listings { Listing }
import ./promises { Promise }
import ./spectrum { Band }
import ./state { Run, Series, State }
import ./stored { accepted_curve, are_accepted, promise_at, support_carries_over, supports }
import ./support { is_supported, Terms }

// A role's code is what server/members stores. The codes don't rank the roles: `may` decides.
pub table Role | code: Int {
  engineer     | 1
  manager      | 2
  admin        | 3
}

pub fn role_with_code(code: Int) -> Role? { Role.all.first_where(role => role.code == code) }

// All staff may read everything about the coatings, so reading isn't listed.
pub type Action = add_coating | manage_runs | draft | publish | manage_staff

table may(role: Role, action: Action) -> Bool {
  :engineer or :manager | :add_coating or :draft => true
  :engineer             | :manage_runs           => true
  :manager              | :publish               => true
  :admin                | :manage_staff          => true
  _                     | _                      => false
}

pub fn is_allowed(role_code: Int, action: Action) -> Bool {
  role_with_code(role_code) is some(role) and may(role, action)
}

pub fn permit(caller: Staff<Text>, action: Action) {
  if not is_allowed(caller.role, action) {
    fail error.forbidden("Your role may not do that.", code: "not_allowed")
  }
}

// The owner of every private row.
const shop = "shop"

pub fn for_staff<T>(take row: T) -> Private<T> { Private(shop, row) }

// What a private row holds. Only proofs can call this.
pub spec fn contents<T: Copy + Owned>(stored: Private<T>) -> T? {
  stored.read(private_rows.read_as(stored.owner))
}

// One of the staff, who may open private rows.
pub check Viewer { reader: Reader }

pub fn viewer_for(_caller: Staff<Text>) -> Viewer { Viewer { reader: private_rows.read_as(shop) } }

// Returns none unless the change is made by one of the staff.
pub fn viewer_in(tx: Tx) -> Viewer? {
  claim if result is not none { tx.role >= 1 }

  _ = try role_with_code(tx.role)
  Viewer { reader: private_rows.read_as(shop) }
}

pub fn Viewer.open<T>(self, stored: Private<T>) -> read T {
  stored.read(@reader) else panic("every private row belongs to the shop")
}

pub fn Viewer.run(self, state: State, id: Str) -> Run { @open(error.found(state.runs.get(id))) }

pub fn Viewer.promise(self, state: State, id: Str) -> Promise {
  @open(error.found(state.promises.get(id)))
}

pub fn Viewer.evidence(self, state: State, series: Series) -> Evidence {
  claim are_accepted(result.curves, state.runs, series)
  claim every terms: Terms {
    every band: Band {
      supports(state.runs, series, terms, band)
        == is_supported(result.curves, terms, band.from_nm, band.to_nm)
    }
  }

  rows = state.runs.all_with_key(it => it.accepted, series.key()).to_list()
  curves = rows.map(((_, stored)) => @open(stored).curve)
  prove every i, (id, _) in rows { accepted_curve(state.runs, series, id) == curves[i] }
  prove every id: Text {
    if accepted_curve(state.runs, series, id) is not none {
      any row in rows { row.0 == id }
    }
  }

  proof support_carries_over(curves, state.runs, series)
  Evidence { curves }
}

// The id and the run whose curve is at this place in the series' evidence, which is in loading
// order.
pub fn Viewer.accepted_run(self, state: State, series: Series, at: Size) -> (Text, Run) {
  id = state.runs.all_with_key(it => it.accepted, series.key()).keys()[at]
  (id, @run(state, id))
}

pub fn Viewer.live_promises(self, state: State, series: Series) -> List<(Text, Promise)> {
  claim every (id, promise) in result {
    promise_at(state.promises, id) == promise
      and promise.status.is_live
      and promise.series == series
  }

  claim every id: Text {
    if promise_at(state.promises, id) is some(promise)
        and promise.status.is_live
        and promise.series == series {
      result.has((id, promise))
    }
  }

  claim every i in 0..result.size {
    every j in 0..i { result[i].0 != result[j].0 }
  }

  rows = state.promises.all_with_key(it => it.live, series.key()).to_list()
  rows.map(((id, stored)) => (id, @open(stored)))
}

// What anyone may see of a claim, which is nothing unless it's published.
pub fn listing(stored: Private<Promise>) -> Listing? {
  Viewer { reader: private_rows.read_as(shop) }.open(stored).listing()
}
