// Reads a list's query. The library skips a field that a query's type doesn't have, so a misspelled
// filter would list everything.
import error
import format
import url
import server/http { Later, Request }

// The most items that the caller wants in one reply.
pub type Limit = Int where 1 <= it <= 200

// For a list whose work depends on what's stored, and not on `limit`. When memory is short, the
// server doesn't let a read go on past its CPU limit, so this is all the time that a request has.
// Other requests still run during a `database.read`.
pub const long_read = http.Options { cpu: 30s }

// An unknown field is refused first, so that a misspelled field is named, and not the one that's
// missing because of it.
pub fn read<T: http.Query + Owned + http.Input>(request: Request, query: Later<T>) -> T {
  refuse_unknown_fields<T>(request)
  query.read()
}

// Fails with 400 for a field that T doesn't have, in the words that a body's would get.
pub fn refuse_unknown_fields<T: http.Query + Owned>(request: Request) {
  known = format.names_of<T, http.InQuery>() catch _ { panic("a query is a record") }
  (_, sent) = request.target().cut('?')
  for field in url.parse_query(sent else "") {
    if not known.has(field.name) {
      unknown = error.bad_request("isn't a known field", code: "unknown_name")
      fail error.with_field(unknown, field.name)
    }
  }
}
