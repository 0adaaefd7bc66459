// The buyers' routes, which need no account.
import error
import json { Json }
import server/http { Anyone, Later, Request }
import server/private_rows { Private }
import server/verbs { Verbs }
import ./access
import ./listings { Listing, Need }
import ./outline { is_no_worse, Step }
import ./paging { Cursor, Page, PageSize }
import ./promises { Promise }
import ./queries
import ./spectrum { Band, Level, Quantity, Wavelength }
import ./state { database, Run, State }
import ./stored { accepted_curve, is_valid, promise_at, run_at }
import ./support { Limit }

pub fn add_routes(edit router: http.Router<Text>) {
  // The only private rows that these routes open are claims, through `access.listing`.
  claim never uses private_rows.read_as except [access.listing]

  router.read("GET /catalog", search)
  router.read("GET /catalog/:id", show)
}

pub data Product is Json { id: Text, name: Text, description: Text }

pub data Entry is Json {
  id: Text,
  coating: Product,
  quantity: Quantity,
  limit: Limit,
  average: Level?,
  band: Band,
  curve: List<Step>,
}

fn entry_for(state: State, id: Str, listing: Listing) -> Entry {
  coating = state.coatings.get(listing.coating) else panic("a coating is never removed")
  Entry {
    id,
    coating: Product { id: listing.coating, name: coating.name, description: coating.description },
    quantity: listing.quantity,
    limit: listing.limit,
    average: listing.average,
    band: listing.band,
    curve: listing.curve,
  }
}

data Search is http.Query {
  quantity: Quantity? = none,
  from_nm: Wavelength? = none,
  to_nm: Wavelength? = none,
  at_most: Level? = none,
  at_least: Level? = none,
  average_at_most: Level? = none,
  average_at_least: Level? = none,
  from: Text = "",
  limit: PageSize = 50,
}

fn Search.need(self) -> Need {
  claim fails
    == ((@at_most is not none and @at_least is not none)
      or ((@at_most is not none or @at_least is not none) and @quantity is none)
      or (@average_at_most is not none and @average_at_least is not none)
      or ((@average_at_most is not none or @average_at_least is not none) and @quantity is none)
      or (@from_nm is some(shortest) and @to_nm is some(longest) and shortest > longest))
  claim if succeeds {
    (result.quantity, result.from_nm, result.to_nm) == (@quantity, @from_nm, @to_nm)
      and (result.limit is none) == (@at_most is none and @at_least is none)
      and (if @at_most is some(level) { result.limit == Limit.at_most(level) })
      and (if @at_least is some(level) { result.limit == Limit.at_least(level) })
      and (result.average is none) == (@average_at_most is none and @average_at_least is none)
      and (if @average_at_most is some(level) { result.average == Limit.at_most(level) })
      and (if @average_at_least is some(level) { result.average == Limit.at_least(level) })
  }

  limit = one_side(@at_most, @at_least, "Give at_most or at_least, but not both.")
  average = one_side(
    @average_at_most,
    @average_at_least,
    "Give average_at_most or average_at_least, but not both.",
  )
  if (limit is not none or average is not none) and @quantity is none {
    fail error.bad_request("Say which quantity the limit is on.")
  }

  if @from_nm is some(from) and @to_nm is some(to) and from > to {
    fail error.bad_request("from_nm can't be above to_nm.")
  }

  Need { quantity: @quantity, from_nm: @from_nm, to_nm: @to_nm, limit, average }
}

fn one_side(at_most: Level?, at_least: Level?, refusal: error.Sentence) -> Limit? {
  match (at_most, at_least) {
    (none, none) => none
    (some(level), none) => :at_most(level)
    (none, some(level)) => :at_least(level)
    (some(_), some(_)) => fail error.bad_request(refusal)
  }
}

// The handlers only pass on their inputs, so that the claims below cover all that buyers are sent.

fn search(_: Anyone, request: Request, sent: Later<Search>) -> Page<Entry> {
  query = queries.read(request, sent)
  need = query.need()
  cursor = Cursor.read(
    "catalog",
    query.from,
    refusal: "must be the `next` of an earlier page. For a wavelength, use from_nm.",
  )

  database.read(request, state => find(state, need, cursor, query.limit))
}

fn show(_: Anyone, request: Request, id: Str) -> Entry {
  database.read(request, state => look_up(state, id))
}

pub fn find(state: State, need: Need, cursor: Cursor, limit: PageSize) -> Page<Entry> {
  claim every entry in result.items { entry.answers(need, state) }

  found = find_listings(state, need, cursor, limit)
  Page {
    items: found.items.map(((id, listing)) => entry_for(state, id, listing)),
    next: found.next,
  }
}

fn find_listings(
  state: State,
  need: Need,
  cursor: Cursor,
  limit: PageSize,
) -> Page<(Text, Listing)> {
  claim every (id, listing) in result.items {
    promise_at(state.promises, id)?.listing() == listing and listing.satisfies(need)
  }

  rows = state.promises.all_by(it => it.published)
  cursor.page(
    rows.page(cursor.position, limit, (id, stored) => (copy id, try matching_listing(stored, need)))
  )
}

fn matching_listing(stored: Private<Promise>, need: Need) -> Listing? {
  spec listed = access.contents(stored)?.listing()
  claim result == if listed is some(each) and each.satisfies(need) { listed } else { none }

  listing = try access.listing(stored)
  if listing.meets(need) { some(listing) } else { none }
}

// So a search has every published claim to choose from. A proof can't follow them through pages.
pub fn has_every_published_claim(state: State) -> ProofOnly<Bool> {
  claim result

  ids = state.promises.all_by(it => it.published).keys()
  proof_only(
    every id: Text {
      if promise_at(state.promises, id)?.status is some(:published) { ids.has(id) }
    }
  )
}

// A claim that isn't published gets 404, as if it didn't exist.
pub fn look_up(state: State, id: Str) -> Entry {
  claim succeeds == (promise_at(state.promises, id)?.status is some(:published))
  claim if succeeds { result.id == id and result.answers(Need {}, state) }

  stored = error.found(state.promises.get(id))
  entry_for(state, id, error.found(access.listing(stored)))
}

// The entry is the listing of a published claim that satisfies the need, with its coating's name
// and description.
spec fn Entry.answers(self, need: Need, state: State) -> Bool {
  promise_at(state.promises, @id)?.listing() is some(listing)
    and listing.satisfies(need)
    and @coating.id == listing.coating
    and @quantity == listing.quantity
    and @limit == listing.limit
    and @average == listing.average
    and @band == listing.band
    and @curve == listing.curve
    and state.coatings.row(listing.coating) is some(coating)
    and @coating.name == coating.name
    and @coating.description == coating.description
}

// The buyer's side of it: take any entry that's sent, and any point that an accepted run measured
// in its band. The point keeps the limit, and the curve has a step there that's no better than it.
pub proof fn no_run_belies_an_entry(
  state: State,
  need: Need,
  entry: Entry,
  run_id: Text,
  run: Run,
  at: Size,
) {
  require is_valid(state) and entry.answers(need, state)
  require run_at(state.runs, run_id) == run and run.status() is :accepted
  require run.series.coating == entry.coating.id and run.series.quantity == entry.quantity
  require at < run.curve.points.size and entry.band.has(run.curve.points[at].nm)

  spec point = run.curve.points[at]
  claim entry.limit.allows(point.percent)
  claim any step in entry.curve { step.band.has(point.nm) }
  claim every step in entry.curve {
    if step.band.has(point.nm) {
      is_no_worse(entry.limit, point.percent.units, than: step.percent.units)
    }
  }

  prove accepted_curve(state.runs, run.series, run_id) == run.curve
}
