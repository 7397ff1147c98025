// A service that works out parking occupancy from lane counters, and repairs it with hand counts.
// NOTES.md lists the rules that must always hold.

import cores
import settings
import system
import server/auth
import server/config
import server/http
import server/saved_state
import server/saved_state_disk
import server/work_queue
import ./counts
import ./drivers
import ./garages
import ./office
import ./outages
import ./readings
import ./state { database, max_garages }

fn add_routes(edit router: http.Router<Text>) {
  garages.add_routes(edit router)
  readings.add_routes(edit router)
  counts.add_routes(edit router)
  outages.add_routes(edit router)
  office.add_routes(edit router)
  drivers.add_routes(edit router)
  router.health("/healthz", () => true)
}

// HOSTS lists the names that the server answers to, and DATA is the folder for its data.
fn main() {
  system.private_file_modes()  // so that this machine's other users can't read what it saves
  host = settings.host("HOST") else "127.0.0.1"
  port = settings.port("PORT") else 8080
  tokens = config.tokens_from_file(settings.path("TOKENS_FILE") else "tokens.txt")
  http_config = http.Config { max_body: 65_536, logged_params: ["garage"] }

  // Check the settings first, since opening the data may upgrade it, and that can't be undone.
  http_config.validate(host)
  with saved_state.Store = saved_state_disk.open(database),
      drivers.Replays = work_queue.new(max_garages) {
    cores.each(config.core_count(port), _ => {
      http.serve(
        host,
        port,
        http_config,
        request => auth.by_token(request.bearer(), tokens),
        http.coded_errors,
        add_routes,
        store: database.upkeep(),
      )
    })
  }
}
