// A delivery log for concrete pours. SPEC.md has its routes, and NOTES.md what must always hold.

// No `where` or `require` in this program can fail, so none is left to catch a route's slip.
must only panic explicitly

import cores
import settings
import system
import server/auth
import server/config
import server/http
import server/saved_state
import ./refusals
import ./routes
import ./sign_in
import ./state { database }

const host = "127.0.0.1"

fn main() {
  system.private_file_modes()  // so that this machine's other users can't read what it saves
  port = settings.port("PORT") else 8080
  tokens = sign_in.read_tokens()

  // The library's check of Host guards what a browser can reach without a token, which is nothing.
  http_config = http.Config { max_body: 65_536, any_host: http.any_host() }

  // Check the settings first, since opening the data may upgrade it, and that can't be undone.
  http_config.validate(host)

  // A replayed reply could show a pour to someone who has since left its crew.
  store_options = saved_state.Options { idempotency_key_ttl: 0s }
  with saved_state.Store = database.open(store_options), settings.Given = settings.give(tokens) {
    cores.each(config.core_count(port), _ => {
      http.serve(
        host,
        port,
        http_config,
        request => auth.by_token(request.bearer(), tokens),
        refusals.respond,
        routes.add_routes,
        store: database.upkeep(),
        order: routes.SpecOrder {},
      )
    })
  }
}
