// Lends audiences of customers to advertising partners. NOTES.md lists the rules that must always
// hold, and README.md says what checks each of them.
import cores
import settings
import system
import server/config
import server/http
import server/saved_state
import ./access
import ./lists
import ./imports
import ./audiences
import ./partners
import ./consents
import ./withdrawals
import ./loans
import ./recalls
import ./collecting
import ./acknowledging
import ./permitted_lists
import ./customers
import ./copies   // Nothing calls it, but this has its claims proved.
import ./privacy  // likewise
import ./pace { Pace }
import ./state { database }

fn add_routes(edit router: http.Router<Text>) {
  lists.add_routes(edit router)
  imports.add_routes(edit router)
  audiences.add_routes(edit router)
  partners.add_routes(edit router)
  consents.add_routes(edit router)
  withdrawals.add_routes(edit router)
  loans.add_routes(edit router)
  recalls.add_routes(edit router)
  collecting.add_routes(edit router)
  acknowledging.add_routes(edit router)
  permitted_lists.add_routes(edit router)
  customers.add_routes(edit router)
  router.health("/healthz", () => true)
}

// Only staff save idempotency keys, and a limit on them would refuse withdrawals too.
const store_options = saved_state.Options { max_idempotency_keys_per_caller: system.no_limit }

pub fn main() { serve(Pace {}) }

pub fn serve(pace: Pace) {
  system.private_file_modes()  // so that this machine's other users can't read what it saves
  host = settings.host("HOST") else "127.0.0.1"
  port = settings.port("PORT") else 8080
  staff_tokens = config.tokens_from_env("STAFF_TOKENS")
  http_config = http.Config { max_body: 65_536, staff_role: access.staff_role }

  // Check the settings first, since opening the data may upgrade it, and that can't be undone.
  http_config.validate(host)
  with saved_state.Store = database.open(store_options), settings.Given = settings.give(pace) {
    cores.each(config.core_count(port), _ => {
      http.serve(
        host,
        port,
        http_config,
        request => access.sign_in(request, staff_tokens),
        http.coded_errors,
        add_routes,
        store: database.upkeep(),
      )
    })
  }
}
