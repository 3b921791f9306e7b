// A list gets its page from here, so that it can't ignore a filter that it's given.
import error
import url
import server/db
import server/http
import server/owned

pub data Unfiltered {}

// The library skips a name that it doesn't know, and reads an empty value as one that's left out.
// Either would list more than was asked for.
pub fn page<F: record of Any, most>(
  request: http.Request,
  _filter: F,
  paging: owned.Wanted<most>,
) -> db.PageRequest {
  for url.Param { name, value } in url.parse_query(request.target().cut('?').1 else "") {
    if name is "after" | "limit" { continue }
    if not has_field<F>(name) { refuse(name, "this list doesn't take it") }
    if value.is_empty() { refuse(name, "it needs a value") }
  }

  paging.page()
}

fn has_field<F: record of Any>(name: Str) -> Bool {
  for part<T> in F {
    if part.name == name { return true }
  }

  false
}

fn refuse(name: Str, reason: error.Sentence) {
  fail error.with_field(error.bad_request(reason), name)
}
