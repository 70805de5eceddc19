// A write that waits for a draw's or a fill's locks holds a database connection meanwhile. So only
// a few writes run at once, and the rest queue here, where they hold none. Reads don't queue, and
// nor do entries, which have a deadline to meet and wait for neither.
import error
import server/http
import server/slots
import ./access { User }

// This is a quarter of a process's connections.
const max_writes = 4

pub data WriteQueue { max_body: Size }

pub WriteQueue is http.Order<User> {
  fn answer(self, edit arrived: http.Arrived<User>, steps: http.OrderSteps<User>) -> http.Response {
    arrived.require_path()
    route = arrived.require_route()
    is_entry = arrived.pattern(route) is "/weeks/:week/entry" | "/weeks/:week/entry/repeat"
    if not route.writes or is_entry or arrived.caller() is none { return arrived.run(steps, route) }

    // A client that's slow to send its body mustn't hold a place.
    arrived.read_body(steps, @max_body)
    slots.run_when_free("writes", () => max_writes, 20s, () => arrived.run(steps, route))
      else fail error.unavailable("too many writes are waiting", code: "busy")
  }
}
