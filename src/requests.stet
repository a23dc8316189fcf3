// What happens to every request, whatever its route.
import tasks
import server/http
import ./access { Login }
import ./locks

pub data Steps { lock_timeout: Duration }

pub Steps is http.Order<Login> {
  fn answer(
    self,
    edit arrived: http.Arrived<Login>,
    steps: http.OrderSteps<Login>,
  ) -> http.Response {
    arrived.require_path()
    route = arrived.require_route()
    arrived.run(steps, route) catch e {
      // A write that didn't wait in the database waits here, where it keeps no connection.
      // Otherwise a client that retries at once would use up its hour's quota in a second or two.
      if locks.is_busy(e) { _ = tasks.sleep(@lock_timeout) }
      fail e
    }
  }
}
