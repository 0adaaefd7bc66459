// The route on which staff try out limits and margins. It saves nothing.
import error
import json { Json }
import server/http { Later, Request, Staff }
import server/verbs { Verbs }
import ./access
import ./queries
import ./spectrum { Band, Level, Quantity, Wavelength }
import ./state { database, Series }
import ./support { Limit, Terms }

pub fn add_routes(edit router: http.Router<Text>) {
  // Twenty limits on ten million points take about a second. A spacing that's far too fine for them
  // can leave a gap after each point, which takes ten times as long, and this much memory.
  router.with(
    http.Options { cpu: 10s, memory: 1 << 30 },
    group => group.read("GET /coatings/:id/bands", find_bands),
  )
}

const max_limits = 20

// Each `at_most` and each `at_least` proposes one limit.
data Proposal is http.Query {
  quantity: Quantity,
  at_most: List<Level> = [],
  at_least: List<Level> = [],
  margin: Level,
  max_spacing_nm: Wavelength,
}

data Coverage is Json { limit: Limit, bands: List<Band> }
data Findings is Json { accepted_runs: Int, limits: List<Coverage> }

fn find_bands(caller: Staff<Text>, request: Request, id: Str, sent: Later<Proposal>) -> Findings {
  proposal = queries.read(request, sent)
  limits = proposal.at_most.map(level => Limit.at_most(level))
    + proposal.at_least.map(level => Limit.at_least(level))
  if not (1 <= limits.size <= max_limits) {
    fail error.bad_request("Propose 1 to {max_limits} limits, as at_most or at_least.")
  }

  database.read(request, state => {
    _ = error.found(state.coatings.get(id))
    series = Series { coating: id, quantity: proposal.quantity }
    evidence = access.viewer_for(caller).evidence(state, series)
    found = limits.map(limit => {
      terms = Terms { limit, margin: proposal.margin, max_spacing_nm: proposal.max_spacing_nm }
      Coverage { limit, bands: evidence.widest_bands(terms) }
    })

    Findings { accepted_runs: evidence.curves.size, limits: found }
  })
}
