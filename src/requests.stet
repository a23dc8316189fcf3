// What happens to every request, whatever its route, and the limits that some routes raise.
import error
import tasks
import server/http
import server/slots
import ./access { Login }
import ./locks

// For the routes that may change very many approvals, such as all of an app's or a customer's.
pub const bulk_limits = http.Options { time_limit: 15m, cpu: 60s }

pub data Steps { lock_timeout: Duration }

pub Steps is http.Order<Login> {
  fn answer(
    self,
    edit arrived: http.Arrived<Login>,
    steps: http.OrderSteps<Login>,
  ) -> http.Response {
    arrived.require_path()
    route = arrived.require_route()

    // Its sender may think that a query limits what it ends.
    if route.writes and arrived.request().target().contains("?") {
      arrived.require_caller()
      fail error.bad_request("A write can't have a query.")
    }

    run_in_turn(edit arrived, steps, route) catch e {
      // A write that didn't wait in the database waits here, where it keeps no connection.
      // Otherwise a client that retries at once would use up its hour's quota in a second or two.
      if locks.is_busy(e) { _ = tasks.sleep(@lock_timeout) }
      fail e
    }
  }
}

// Each keeps one of the database's connections, and may take minutes. So a customer's further
// writes wait here, or one customer could keep everyone else from withdrawing.
const writes_at_once = 4
const longest_wait = 20s  // Until its route runs, a request only has 30 s.

fn run_in_turn(
  edit arrived: http.Arrived<Login>,
  steps: http.OrderSteps<Login>,
  route: http.Match,
) -> http.Response {
  is_customers = route.writes and arrived.pattern(route).starts_with("/consents/")
  if not is_customers { return arrived.run(steps, route) }

  whose = arrived.caller()?.account_id() else return arrived.run(steps, route)
  slots.run_when_free(whose, () => writes_at_once, longest_wait, () => arrived.run(steps, route))
    else fail locks.busy()
}
