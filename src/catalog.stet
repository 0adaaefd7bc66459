// The buyers' routes, which need no account.
import error
import json { Json }
import server/http { Anyone, Request }
import server/private_rows
import server/verbs { Verbs }
import ./access
import ./listings { Listing, Need }
import ./outline { Step }
import ./paging { Page, PageSize }
import ./spectrum { Band, Level, Quantity, Wavelength }
import ./state { database, State }
import ./support { Limit }

pub fn add_routes(edit router: http.Router<Text>) {
  // The only private rows that these routes open are claims, through `access.listing`.
  claim never uses private_rows.read_as except [access.listing]

  router.read("GET /catalog", search)
  router.read("GET /catalog/:id", show)
}

data Product is Json { id: Text, name: Text, description: Text }

data Entry is Json {
  id: Text,
  coating: Product,
  quantity: Quantity,
  limit: Limit,
  band: Band,
  curve: List<Step>,
}

fn entry_for(state: State, id: Str, listing: Listing) -> Entry {
  coating = state.coatings.get(listing.coating) else panic("a coating is never removed")
  Entry {
    id,
    coating: Product { id: listing.coating, name: coating.name, description: coating.description },
    quantity: listing.quantity,
    limit: listing.limit,
    band: listing.band,
    curve: listing.curve,
  }
}

data Search is http.Query {
  quantity: Quantity? = none,
  from_nm: Wavelength? = none,
  to_nm: Wavelength? = none,
  at_most: Level? = none,
  at_least: Level? = none,
  from: Text = "",
  limit: PageSize = 50,
}

fn Search.need(self) -> Need {
  claim fails
    == ((@at_most is not none and @at_least is not none)
      or ((@at_most is not none or @at_least is not none) and @quantity is none)
      or (@from_nm is some(shortest) and @to_nm is some(longest) and shortest > longest))
  claim if succeeds {
    (result.quantity, result.from_nm, result.to_nm) == (@quantity, @from_nm, @to_nm)
      and (result.limit is none) == (@at_most is none and @at_least is none)
      and (if @at_most is some(level) { result.limit == Limit.at_most(level) })
      and (if @at_least is some(level) { result.limit == Limit.at_least(level) })
  }

  limit: Limit? = match (@at_most, @at_least) {
    (none, none) => none
    (some(level), none) => :at_most(level)
    (none, some(level)) => :at_least(level)
    (some(_), some(_)) => fail error.bad_request("Give at_most or at_least, but not both.")
  }

  if limit is not none and @quantity is none {
    fail error.bad_request("Say which quantity the limit is on.")
  }

  if @from_nm is some(from) and @to_nm is some(to) and from > to {
    fail error.bad_request("from_nm can't be above to_nm.")
  }

  Need { quantity: @quantity, from_nm: @from_nm, to_nm: @to_nm, limit }
}

fn search(_: Anyone, request: Request, query: Search) -> Page<Entry> {
  need = query.need()
  database.read(request, state => {
    rows = state.promises.all_by(it => it.published)
    Page.of(rows.page(query.from, query.limit, (id, stored) => {
      listing = try access.listing(stored)
      if listing.meets(need) { some(entry_for(state, id, listing)) } else { none }
    }))
  })
}

// A claim that isn't published gets 404, as if it didn't exist.
fn show(_: Anyone, request: Request, id: Str) -> Entry {
  database.read(request, state => {
    stored = error.found(state.promises.get(id))
    entry_for(state, id, error.found(access.listing(stored)))
  })
}
