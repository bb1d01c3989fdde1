// A service that meters fertilizer and manure against each field's nitrogen allowance.
//
// Here is what must never happen, and what stops it. A "rule" is a function in rules.stet or
// quota.stet, which every change has to pass. README.md says which of those are proved.
//
// Nitrogen and land
// - Recutting or moving land makes or loses a gram or a square meter: the claims of `Farm.divide`,
//   `Farm.combine`, `Farm.transfer` and `Farm.withdraw`, and the rule `transfers_balance`.
// - A withdrawn field doesn't come back as it left: the claims of `Withdrawn.new` and
//   `Farm.register`.
// - Manure releases more than it contained: the claims of `Manure.releases`.
// - What beans leave is lost or counted twice: the claims of `Farm.plant`.
// - Work on one field changes another: the claims of Farm's methods.
//
// Allowances
// - A farmer gets a bag beyond their allowance: the claims of `Farm.collect`.
// - A bag is counted twice: the claims of `Farm.spread_from_shed`.
// - A field gets more than its crop can use, and nobody said so: the claims in farm/spreading.stet.
// - Moving land adds to what its farmers may collect: the claims in farm/moving.stet.
//
// Late records and cancels
// - A late record removes nitrogen, and nobody said to replace it: the claims in farm/planting.stet
//   and farm/spreading.stet.
// - Work is lost to a mistyped season, more than 20 back: the rule `new_entries_are_recent`.
// - A cancel changes other land: the claims in tracing.stet. model.tests checks each field's share.
// - A canceled spreading stays on land that was passed on, or comes off twice: cancel_search.stet
//   follows the land to any farm, and a unique index refuses a second cancel.
//
// Requests
// - A cancel or a withdrawal goes ahead when its body asks for something else: both begin with
//   `bodies.require_no_fields`, and bodies.tests sends every kind of change a field too many.
// - A change that's sent again with its key within 30 days is recorded twice: `database.write`
//   saves the key with the change, and `main` has the store keep it that long.
//
// Histories
// - Nitrogen or land comes or goes with no entry: the rules `nitrogen_adds_up` and `land_adds_up`.
// - A history fills the server, or is too long for a cancel to follow: the rule `Quota.allows`.
// - A farmer uses up the staff's part of that quota: the rule `Quota.leaves_room_for_staff`.
// - A field's history lists an entry twice or other land's work, or depends on the page size:
//   field_history.stet keys the entries by their ids, and the store's own `page` walks them.
//
// Who may do what
// - Anyone but the admin gives out a role: the rule `admin_gives_roles`.
// - Someone who has land changes a crop or a product: the rule `landless_member_sets_catalog`.
// - A farmer sees another's farm, or is staff on their own: the claims in access.stet.
// - A field's history shows a farmer an earlier farmer's entries: the claims of `access.entry_for`.
// - Anyone but a member or the admin changes that member's password: server/members refuses that,
//   and the claims below keep every route to the calls that it checks.

import cores
import settings
import system
import server/auth
import server/config
import server/http
import server/members
import server/private_rows
import server/saved_state
import ./access
import ./accounts
import ./agronomy
import ./corrections
import ./depot
import ./fieldwork
import ./history
import ./land
import ./reports
import ./state { admin_rank, database }

// A farm or its history can only be read by the rules, or for someone whom access.stet lets in.
claim never uses private_rows.read_as except [
  access.viewer_for,
  access.writer_for,
  state.State.rules,
]

// A password changes only for a member who knows the old one, or on the admin's own permission.
claim never uses members.new_password except [accounts.change_password]
claim never uses members.set_password except [accounts.reset_password]
claim never uses members.as_self
claim never uses members.allowed_by_app

fn add_routes(edit router: http.Router<Text>) {
  accounts.add_routes(edit router)
  agronomy.add_routes(edit router)
  land.add_routes(edit router)
  fieldwork.add_routes(edit router)
  depot.add_routes(edit router)
  corrections.add_routes(edit router)
  reports.add_routes(edit router)
  history.add_routes(edit router)
  router.health("/healthz", () => true)
}

fn sign_in(request: http.SignInRequest) -> auth.SignIn<Text> {
  members.identify_caller(request, database.members())
}

// HOSTS lists the names that the server answers to, and DATA is the folder for its data. ADMIN_NAME
// and ADMIN_PASSWORD make the admin's account.
pub fn main() {
  system.private_file_modes()  // so that this machine's other users can't read what it saves
  host = settings.host("HOST") else "127.0.0.1"
  port = settings.port("PORT") else 8080
  http_config = http.Config { max_body: 65_536, staff_role: admin_rank }

  store_options = saved_state.Options {
    // A cancel saves every farm that has some of its land, and a large one takes about 10 MB.
    max_change_bytes: 1 << 30,
    // Farms can be offline for weeks. A member has the usual 100,000 keys for each of those days.
    idempotency_key_ttl: 30 * 24h,
    max_idempotency_keys_per_caller: 30 * 100_000,
  }

  // Check the settings first, since opening the data may upgrade it, and that can't be undone.
  http_config.validate(host)
  with saved_state.Store = database.open(store_options) {
    members.add_admin_from_env("ADMIN_NAME", "ADMIN_PASSWORD", database, admin_rank)
    cores.each(config.core_count(port), _ => {
      http.serve(
        host,
        port,
        http_config,
        sign_in,
        http.coded_errors,
        add_routes,
        store: database.upkeep(),
      )
    })
  }
}
