// An entry has a deadline to meet, so no crowd of other requests may use up what it needs. Each
// request takes its turn in one of these queues, where it holds no database connection.
import error
import server/http
import server/slots
import ./access { User }

// Of a process's 16 connections, 14 are for transactions. The other queues leave four for entries.
table Queue | at_once: Int {
  writes    | 4  // These may wait for a draw or a fill.
  reads     | 4
  replays   | 2  // These read all of a draw's inputs.
  entries   | 2  // Each account has this queue to itself.
}

fn queue_for(pattern: Str, writes: Bool) -> Queue {
  match pattern {
    "/weeks/:week/entry" | "/weeks/:week/entry/repeat" if writes => :entries
    "/weeks/:week/replay" | "/weeks/:week/inputs" => :replays
    else => if writes { :writes } else { :reads }
  }
}

// A request that's in a queue counts toward this. The library shares it among up to four cores, and
// leaves a busy core a quarter of its share. That has to be more than a crowd of 1,000.
pub const max_running = 4 * 4 * 1250

pub data Queues { max_body: Size }

pub Queues is http.Order<User> {
  fn answer(self, edit arrived: http.Arrived<User>, steps: http.OrderSteps<User>) -> http.Response {
    arrived.require_path()
    route = arrived.require_route()
    user = arrived.caller() else return arrived.run(steps, route)

    queue = queue_for(arrived.pattern(route), route.writes)
    name = if queue is :entries { "{queue.name}/{user.account_id}" } else { queue.name }

    // A client that's slow to send its body mustn't hold a place.
    arrived.read_body(steps, @max_body)
    slots.run_when_free(name, () => queue.at_once, 20s, () => arrived.run(steps, route))
      else fail error.unavailable("too many requests are waiting", code: "busy")
  }
}
