// Reads the query of a list or a search. The library would skip a parameter that it doesn't know,
// and so drop what the caller asked for without saying so.
import error
import format
import url
import server/http { Later, Query, Request }

const names<T: Query>: List<Str> = format.names_of<T, http.InQuery>()

// Unknown names are refused first, so that a misspelled one is named, and not the one it was for.
pub fn read<T: Query + Owned + http.Input>(request: Request, query: Later<T>) -> T {
  refuse_unknown(request, known: names<T>)
  query.read()
}

pub fn refuse_unknown(request: Request, known: [Str]) {
  (_, query) = request.target().cut('?')
  for param in url.parse_query(query else "") {
    if not known.has(param.name) {
      fail error.with_field(error.bad_request("there's no such parameter"), param.name)
    }
  }
}
