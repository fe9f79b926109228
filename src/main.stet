// A service that summarizes network traffic, and reports the address blocks behind the load.
// NOTES.md lists what must always hold, and README.md describes the routes.

import cores
import settings
import system
import server/config
import server/http
import server/jobs
import server/rules
import server/saved_state
import server/saved_state_disk
import ./access
import ./admin
import ./ingest
import ./link_report
import ./query_names
import ./reports
import ./state { admin_role, database }

// No route, even one that's added later, succeeds or saves before it has checked its query's names.
claim before http.route_answers(_, _, answer) inside http.run_route {
  if answer is :passed(_) { query_names.refuse_unknown_names returned _ }
}

claim before saved_state.Database.write(_, _, _, _) inside http.run_route {
  query_names.refuse_unknown_names returned _
}

fn add_routes(edit router: http.Router<Text>) {
  admin.add_routes(edit router)
  ingest.add_routes(edit router)
  reports.add_routes(edit router)
  link_report.add_routes(edit router)
  router.background(
    () => jobs.when_due(
      database,
      state => state.history.merge_times(),
      (state, _, minute) => state.history.merge_hour(minute),
    )
  )

  router.health("/healthz", () => true)
}

// Each post has a key of its own, so a limit on keys would shut out an appliance that posts often.
// They're kept on disk.
fn store_options(lateness: ingest.Lateness) -> saved_state.Options {
  saved_state.Options {
    idempotency_key_ttl: lateness.key_lifetime(),
    max_idempotency_keys_per_caller: system.no_limit,
  }
}

fn upgrade_history() {
  database.upkeep().run(() => {
    while not database.state().history.is_upgraded() {
      database.change(rules.no_caller(), (state, _) => state.history.upgrade_some())
    }
  })
}

fn main() {
  system.private_file_modes()  // so that this machine's other users can't read what it saves
  host = settings.host("HOST") else "127.0.0.1"
  port = settings.port("PORT") else 8080
  admins = config.tokens_from_env("ADMIN_TOKENS")
  lateness = ingest.Lateness.from_env()
  http_config = http.Config {
    max_body: 65_536,
    staff_role: admin_role,
    logged_params: ["customer", "id"],
  }

  // Check the settings first, since opening the data may upgrade it, and that can't be undone.
  http_config.validate(host)
  with saved_state.Store = saved_state_disk.open(database, store_options(lateness)),
      settings.Given = settings.give(lateness) {
    upgrade_history()
    cores.each(config.core_count(port), _ => {
      http.serve(
        host,
        port,
        http_config,
        request => access.sign_in(request, admins),
        http.coded_errors,
        add_routes,
        store: database.upkeep(),
      )
    })
  }
}
