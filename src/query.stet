// The library skips a query's unknown names, so a misspelled one would get an answer to some other
// question. A handler that takes one of these inputs refuses them. Put it before its other inputs.
import error
import format
import url
import server/http

const names_in<T: http.Query>: List<Str> = format.names_of<T, http.InQuery>()

// The query has no name but T's.
pub type Only<T> {}

pub Only<T: http.Query> is http.Input {
  source = :request
  fn read(request: http.Request, _name: Str) -> Only<T> {
    refuse_others(request, names_in<T>)
    Only {}
  }
}

// The same for a list, which takes `limit` and `after` too.
pub type OnlyPaged<T> {}

pub OnlyPaged<T: http.Query> is http.Input {
  source = :request
  fn read(request: http.Request, _name: Str) -> OnlyPaged<T> {
    refuse_others(request, names_in<T> + ["limit", "after"])
    OnlyPaged {}
  }
}

// The failure is worded as the library's is for an unknown field in a body.
fn refuse_others(request: http.Request, known: [Str]) {
  (_, query) = request.target().cut('?')
  sent = url.parse_query(query else "")
  other = sent.first_where(param => not known.has(param.name)) else return
  fail error.with_field(error.bad_request("isn't a known field", code: "unknown_name"), other.name)
}
