// The library ignores a query's unknown names, so a misspelled filter would just filter nothing.
import error
import format
import url
import server/http { Request }

const known_names<T: http.Query>: List<Str> = format.names_of<T, http.InQuery>()

// Refuses a name that isn't one of the query's fields. That comes first, so that a misspelled name
// isn't just reported as missing.
pub fn read_strictly<T: http.Query + Owned + http.Input>(
  request: Request,
  query: http.Later<T>,
) -> T {
  (_, sent) = request.target().cut('?')
  for param in url.parse_query(sent else "") {
    if not known_names<T>.has(param.name) {
      fail error.with_field(error.bad_request("isn't a query parameter of this route"), param.name)
    }
  }

  query.read()
}
