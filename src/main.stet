// A grain warehouse's receipt office. SPEC.md describes it, and NOTES.md lists what must always
// hold.
import cores
import settings
import system
import server/auth
import server/config
import server/http
import server/saved_state
import server/saved_state_disk
import ./action_routes
import ./entry_routes
import ./office { Limits, Office }
import ./receipt_routes
import ./state { database }
import ./stock_routes
import ./ticket_routes
import ./tokens
import ./upgrade
import ./wire

const host = "127.0.0.1"

// The spec refuses a repeated request (R4, R10), so an idempotency-key header mustn't replay one.
const store_options = saved_state.Options { idempotency_key_ttl: 0s }

fn add_routes(edit router: http.Router<Text>) {
  // No route is open to a stranger, which is why `serve` can do without the check on Host.
  claim before http.Router.adds(_, route, _) { route.entry is :credential }

  action_routes.add_routes(edit router)
  entry_routes.add_routes(edit router)
  receipt_routes.add_routes(edit router)
  stock_routes.add_routes(edit router)
  ticket_routes.add_routes(edit router)
}

pub fn main() {
  // These are the spec's limits. Only slow/full_size.py reaches the first two.
  claim before serve(limits, _) {
    limits.tickets == 1_000_000
      and limits.receipts == 1_000_000
      and limits.open_receipts_per_holder == 10_000
      and limits.transfers_per_caller == 100_000
  }

  serve(Limits {})
}

pub fn serve(limits: Limits, rows_per_change: Int = 1000) {
  system.private_file_modes()  // so that this machine's other users can't read what it saves
  port = settings.port("PORT") else 8080
  callers = tokens.from_env()
  office = Office { callers: Set.of(callers.names()), limits }

  // The library's check on Host protects what a browser can read without a token. Here every call
  // needs one, so the check would only get ahead of the spec's refusals.
  http_config = http.Config { max_body: wire.max_body, any_host: http.any_host() }

  // Check the settings first, since opening the data may upgrade it, and that can't be undone.
  http_config.validate(host)
  with saved_state.Store = saved_state_disk.open(database, store_options),
      settings.Given = settings.give(office) {
    upgrade.run(rows_per_change)
    cores.each(config.core_count(port), _ => {
      http.serve(
        host,
        port,
        http_config,
        request => auth.by_token(request.bearer(), callers),
        wire.render_error,
        add_routes,
        store: database.upkeep(),
        order: wire.SpecOrder {},
      )
    })
  }
}
