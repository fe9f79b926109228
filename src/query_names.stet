// Refuses the names in a query that its route doesn't take. The library would skip them, so a
// request with a misspelled one would do something else than was asked.
import error
import format
import url
import server/http { Input, Request }

// A handler's input that allows only the fields of its query, Q, and the names in Q's `removed`.
// Take it just after the caller, so that its refusal comes before those of the other inputs.
pub data OnlyNamesOf<Q> {}

// The same, for a route that takes no query.
pub type NoQuery = OnlyNamesOf<Empty>

pub data Empty is http.Query {}

pub OnlyNamesOf<Q: http.Query> is Input {
  source = :request

  fn read(request: Request, _name: Str) -> OnlyNamesOf<Q> {
    refuse_unknown_names(request.target(), names_of<Q>)
    OnlyNamesOf {}
  }
}

const names_of<Q: http.Query>: List<Str> = format.names_of<Q, http.InQuery>() + Q.removed

pub fn refuse_unknown_names(target: Str, known: [Str]) {
  for param in url.parse_query(target.cut('?').1 else "") {
    if not known.has(param.name) {
      fail error.with_field(
        error.bad_request("isn't a known field", code: "unknown_name"),
        param.name,
      )
    }
  }
}
