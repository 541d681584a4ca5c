// A service that merges response time histograms, and answers with bounds that always hold. Nobody
// signs in, so anyone who can reach it can use all of it. NOTES.md lists what must never happen,
// and README.md says what stops it.

import cores
import settings
import system
import server/auth
import server/config
import server/http
import server/jobs
import server/saved_state { Tx }
import server/saved_state_disk
import ./posting
import ./questions
import ./retries { Fingerprint }
import ./roster
import ./state { SlotKey, State, database }
import ./targets

fn add_routes(edit router: http.Router<()>) {
  posting.add_routes(edit router)
  targets.add_routes(edit router)
  roster.add_routes(edit router)
  questions.add_routes(edit router)

  router.health("/healthz", () => true)
  router.background(
    () => jobs.when_due(database, state => state.histograms.times(it => it.folds), fold)
  )

  router.background(
    () => jobs.when_due(database, state => state.keyed_posts.times(it => it.expires), forget)
  )
}

fn fold(edit state: State, edit _tx: Tx, key: SlotKey) { state.fold(key) }
fn forget(edit state: State, edit _tx: Tx, post: Fingerprint) { state.keyed_posts.remove(post) }

// One collector or proxy may post for thousands of servers, with a new key for each minute of each.
const store_options = saved_state.Options { max_idempotency_keys_per_caller: 20_000_000 }

// HOSTS lists the names that the server answers to, and DATA is the folder for its data.
fn main() {
  system.private_file_modes()  // so that this machine's other users can't read what it saves
  host = settings.host("HOST") else "127.0.0.1"
  port = settings.port("PORT") else 8080

  // A question about the largest group takes 70 KB, if it's all percent-encoded.
  http_config = http.Config { max_body: 262_144, max_header_bytes: 98_304 }

  // Check the settings first, since opening the data may upgrade it, and that can't be undone.
  http_config.validate(host)
  with saved_state.Store = saved_state_disk.open(database, store_options) {
    // Up to four cores serve requests. They share what's provided above, and each has its own
    // copy of anything that's created inside this call.
    cores.each(config.core_count(port), _ => {
      http.serve(
        host,
        port,
        http_config,
        auth.no_sign_in,
        http.coded_errors,
        add_routes,
        store: database.upkeep(),
      )
    })
  }
}
