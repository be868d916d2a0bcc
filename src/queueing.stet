// A change that waits for the books' lock holds a connection, and enough of those would leave none
// for the reports. So all but the next few wait here, before their transactions begin.
import error
import server/http
import server/slots
import ./books

const changes_to_books: List<Text> = [
  "/purchases", "/sales", "/returns", "/entries/:id/void", "/months/:month/close",
]

const max_connections = 3

pub data QueuedChanges { max_body: Size }

pub QueuedChanges is http.Order<Text> {
  fn answer(self, edit arrived: http.Arrived<Text>, steps: http.OrderSteps<Text>) -> http.Response {
    arrived.require_path()
    route = arrived.require_route()
    if not changes_to_books.has(arrived.pattern(route)) { return arrived.run(steps, route) }

    // Neither a stranger nor a body that's still on its way gets a place.
    arrived.require_caller()
    arrived.read_body(steps, @max_body)
    slots.run_when_free(
      "books",
      () => max_connections,
      books.time_limit,
      () => arrived.run(steps, route),
    ) else fail error.unavailable("a change waited too long for its turn")
  }
}
