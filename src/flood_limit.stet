// Limits how much strangers can make the server save. It keeps a record of each mutation for a day,
// even one that changes nothing or is canceled, so they're counted here, before any route runs.
import error
import server/http
import server/rate

// A whole train may share its Wi-Fi's address, so this only stops a flood.
const writes_per_network = rate.Rate { name: "open_writes", n: 1_000, per: 10m }

// The server library has its own limits for these, and staff need them even during a flood.
const for_accounts: List<Text> = [
  "/_calls/account/join",
  "/_calls/account/sign_in",
  "/_calls/reset/send_link",
  "/_calls/reset/set_password",
]

// Every request passes through this, so it covers a mutation that's opened to visitors later.
pub data FloodLimit {}

pub FloodLimit is http.Order<Text> {
  fn answer(self, edit arrived: http.Arrived<Text>, steps: http.OrderSteps<Text>) -> http.Response {
    arrived.require_path()
    route = arrived.require_route()
    is_limited =
      route.writes and not route.needs_caller and not for_accounts.has(arrived.pattern(route))
    if is_limited and not rate.spend(writes_per_network, "{arrived.request().source()}", 1) {
      fail error.bad_request(
        "A lot of replies have come from this network. Try again in a few minutes."
      )
    }

    arrived.run(steps, route)
  }
}
