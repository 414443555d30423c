// A backup drop box that learns what each sender's uploads normally look like, and stops suspicious
// ones from pushing good copies out. NOTES.md lists the rules that must always hold.

import client
import cores
import settings
import start as startup
import system
import server/auth
import server/config
import server/http
import server/members
import server/private_rows
import server/saved_state
import ./access
import ./accounts
import ./alerts
import ./delivery { Address }
import ./privacy
import ./senders
import ./state { database, technician_role }
import ./upgrade
import ./uploads

// A sender's row is opened only for its owner or a technician, or to add an upload by its own key.
// The rules and the upgrade look inside too, but show nobody what they see. Alerts show it to
// ALERT_URL alone.
claim never uses private_rows.read_as except [
  access.read_sender,
  access.sender_of_key,
  access.read_for_service,
  state.State.rules,
]

// Only this background job calls out, so no upload waits for another server.
claim never uses Http except [delivery.post_forever]

fn add_routes(edit router: http.Router<Text>) {
  claim never uses http.Router.adds except [add_other_routes, uploads.add_key_routes]

  add_other_routes(edit router)
  uploads.add_key_routes(edit router)
  if settings.Given<Address>.get().url is some(url) {
    router.background(alerts.watch_forever)
    router.background(() => delivery.post_forever(url))
  }
}

const open_to_anyone: List<Text> = ["POST /join", "POST /login", "GET /healthz"]

const for_technicians: List<Text> = [
  "POST /senders",
  "POST /senders/:id/key",
  "PUT /senders/:id/ignored_warnings",
  "POST /senders/:id/uploads/:upload_id/accept",
]

fn add_other_routes(edit router: http.Router<Text>) {
  // The library turns a key away from a route that doesn't list its kind.
  claim before http.Router.with(_, options, _) { options.caller_kinds.is_empty() }

  claim before http.Router.adds(_, route, _) {
    route.entry is :staff
      or (route.entry is :credential and not for_technicians.has(route.text))
      or open_to_anyone.has(route.text)
  }

  accounts.add_routes(edit router)
  senders.add_routes(edit router)
  uploads.add_routes(edit router)
  router.health("/healthz", () => true)
}

fn sign_in(request: http.SignInRequest) -> auth.SignIn<Text> {
  members.identify_caller(request, database.members())
}

fn main() {
  startup.embed_helpers()      // so that there is no second file to ship for TLS
  system.private_file_modes()  // so that this machine's other users can't read the backups
  host = settings.host("HOST") else "127.0.0.1"
  port = settings.port("PORT") else 8080
  http_config = http.Config {
    max_body: 65_536,
    staff_role: technician_role,
    logged_params: ["id", "upload_id"],
  }

  // Check the settings first, since opening the data may upgrade it, and that can't be undone.
  http_config.validate(host)
  alert_address = Address.from_settings()
  with settings.Given = settings.give(alert_address),
      saved_state.Store = database.open(saved_state.Options { files: uploads.quota_per_sender }) {
    members.add_admin_from_env("TECHNICIAN_NAME", "TECHNICIAN_PASSWORD", database, technician_role)
    upgrade.date_earlier_senders()
    cores.each(config.core_count(port), _ => {
      with Http = client.new_pool() {
        http.serve(
          host,
          port,
          http_config,
          sign_in,
          http.coded_errors,
          add_routes,
          store: database.upkeep(),
        )
      }
    })
  }
}
