// A change that waits for the books' lock holds a connection, and enough of those would leave none
// for the reports. So all but the next few wait here, before their transactions begin.
import error
import json
import server/db { Tx }
import server/http { Input }
import server/marks
import server/repeats
import server/row_ids
import server/slots
import server/verbs { Caller, Outcome }
import ./routes { Declared, Route }

// One late entry can have years of sales worked out again, while other changes wait their turn.
const time_limit = 5m

const max_connections = 3

// Adds a route as `routes.change` does, for a change to the books. It waits inside its route,
// because any wait before that would be under the 30 s that other requests have.
pub inline fn add_change<W: Caller<Text>, A: record of Input + Declared, O: row_ids.Searchable + Outcome of db.Recorded>(
  edit router: http.Router<Text>,
  route: Route<http.Writes, W, A>,
  handler: pure fn(W, edit Tx, ..A) -> O fails error.Error | json.Error allowing marks.InTx,
) {
  from handler

  router.with(http.Options { time_limit }, group => group.writes(route.planned, call => {
    W.enter(call.verified(), call.request)
    key = repeats.key_sent(call)
    slots.run_when_free("books", () => max_connections, time_limit, () => {
      routes.run_change(call, key, :optional, handler)
    }) else fail error.unavailable("a change waited too long for its turn")
  }))
}
