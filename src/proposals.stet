// The routes on which staff try out limits, margins and bands. They save nothing.
import error
import json { Json }
import server/http { Later, Request, Staff }
import server/verbs { Verbs }
import ./access
import ./figures { Question, Side }
import ./queries
import ./spectrum { Band, Edge, Level, Point, Quantity, Reading, Rounding, Wavelength }
import ./state { database, Series }
import ./support { Limit, Terms }

pub fn add_routes(edit router: http.Router<Text>) {
  // Twenty limits on ten million points take about a second. A spacing that's far too fine for them
  // can leave a gap after each point, which takes ten times as long, and this much memory.
  router.with(http.Options { cpu: 10s, memory: 1 << 30 }, group => {
    group.read("GET /coatings/:id/bands", find_bands)
    group.read("GET /coatings/:id/figures", find_figures)
  })
}

const max_limits = 20

// Each `at_most` and each `at_least` proposes one limit.
data Proposal is http.Query {
  quantity: Quantity,
  at_most: List<Level> = [],
  at_least: List<Level> = [],
  margin: Level,
  max_spacing_nm: Wavelength,
  round_to_nm: Rounding? = none,
}

data Coverage is Json { limit: Limit, bands: List<Band> }
data Findings is Json { accepted_runs: Int, limits: List<Coverage> }

fn find_bands(caller: Staff<Text>, request: Request, id: Str, sent: Later<Proposal>) -> Findings {
  proposal = queries.read(request, sent)
  limits = proposal.at_most.map(level => Limit.at_most(level))
    + proposal.at_least.map(level => Limit.at_least(level))
  if not (1 <= limits.size <= max_limits) {
    fail error.bad_request("Propose 1 to {max_limits} limits, as at_most or at_least.")
  }

  database.read(request, state => {
    _ = error.found(state.coatings.get(id))
    series = Series { coating: id, quantity: proposal.quantity }
    evidence = access.viewer_for(caller).evidence(state, series)
    found = limits.map(limit => {
      terms = Terms { limit, margin: proposal.margin, max_spacing_nm: proposal.max_spacing_nm }
      Coverage { limit, bands: evidence.widest_bands(terms, proposal.round_to_nm else 1) }
    })

    Findings { accepted_runs: evidence.curves.size, limits: found }
  })
}

data NamedBand is http.Query {
  quantity: Quantity,
  side: Side,
  from_nm: Edge,
  to_nm: Edge,
  margin: Level,
  max_spacing_nm: Wavelength,
}

data PointSource is Json { run: Text, batch: Text, nm: Wavelength, percent: Reading }
data RunSource is Json { run: Text, batch: Text }

data FiguresResponse is Json {
  limit: Limit,
  limit_set_by: PointSource,
  average: Level?,
  average_set_by: RunSource?,
  accepted_runs: Int,
  spanning_runs: Int,
}

fn find_figures(
  caller: Staff<Text>,
  request: Request,
  id: Str,
  sent: Later<NamedBand>,
) -> FiguresResponse {
  NamedBand { quantity, side, from_nm, to_nm, margin, max_spacing_nm } = queries.read(request, sent)
  if from_nm >= to_nm { fail error.bad_request("from_nm has to be below to_nm.") }
  question = Question { side, margin, max_spacing_nm, band: Band { from_nm, to_nm } }
  database.read(request, state => {
    _ = error.found(state.coatings.get(id))
    (viewer, series) = (access.viewer_for(caller), Series { coating: id, quantity })
    evidence = viewer.evidence(state, series)
    found = figures.find(evidence, question)
      else fail error.conflict("The accepted runs support no limit there.", code: "unsupported")
    (run_id, run) = viewer.accepted_run(state, series, found.limit_set_by.run)
    Point { nm, percent } = found.limit_set_by.point
    FiguresResponse {
      limit: found.limit,
      limit_set_by: PointSource { run: run_id, batch: run.batch, nm, percent },
      average: found.average?.level,
      average_set_by: found.average.map(average => {
        (worst_id, worst) = viewer.accepted_run(state, series, average.run)
        RunSource { run: worst_id, batch: worst.batch }
      }),
      accepted_runs: evidence.curves.size,
      spanning_runs: found.average?.spanning_runs else 0,
    }
  })
}
