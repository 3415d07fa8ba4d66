// The library ignores a query's unknown names, so a misspelled filter would just filter nothing.
import error
import url
import server/http { Request }

// Call this before the query is read, so that a misspelled name isn't just reported as missing.
pub fn check_names(request: Request, known: [Str]) {
  (_, query) = request.target().cut('?')
  for param in url.parse_query(query else "") {
    if not known.has(param.name) {
      fail error.with_field(error.bad_request("isn't a query parameter of this route"), param.name)
    }
  }
}
