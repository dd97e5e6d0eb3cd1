// A ledger of estates and of the gifts that are brought back into them. NOTES.md lists the rules
// that must always hold, and README.md says how each is checked.

import cores
import settings
import system
import server/auth
import server/config
import server/http
import server/members
import server/private_rows
import server/saved_state
import ./access
import ./accounts
import ./estate
import ./estates
import ./gifts
import ./keys
import ./privacy
import ./saving
import ./state { database }

// A saved estate can only be read for its administrator. That takes this claim and those in
// access.stet. It trusts sign-in, and doesn't follow an estate once it has been read.
claim never uses private_rows.read_as except [access.viewer_for, access.writer_for]

// A gift is only removed by the route for that. `State.rules` rules out losing one any other way.
claim never uses estate.Estate.remove_gift except [gifts.delete]

// Only a correction makes an estate's next version, and `State.rules` keeps the particulars as they
// are until one does. So no route can change them from old figures.
claim never uses estate.Estate.corrected except [saving.save_correction]

// A route could still remove the row itself, so keys.tests tries each one with a key.
claim never uses saving.remove except [estates.delete]

fn add_routes(edit router: http.Router<Text>) {
  accounts.add_routes(edit router)
  estates.add_routes(edit router)
  gifts.add_routes(edit router)
  keys.add_routes(edit router)
  router.health("/healthz", () => true)
}

fn sign_in(request: http.SignInRequest) -> auth.SignIn<Text> {
  members.identify_caller(request, database.members())
}

// HOSTS lists the names that the server answers to, and DATA is the folder for its data.
fn main() {
  system.private_file_modes()  // so that this machine's other users can't read what it saves
  host = settings.host("HOST") else "127.0.0.1"
  port = settings.port("PORT") else 8080

  http_config = http.Config {
    max_body: 65_536,
    logged_params: ["id"],  // The log shows each write's :id, so it mustn't be a secret.
  }

  // Check the settings first, since opening the data may upgrade it, and that can't be undone.
  http_config.validate(host)
  with saved_state.Store = database.open() {
    // Up to four cores serve requests. They share what's provided above, and each has its own
    // copy of anything that's created inside this call.
    cores.each(config.core_count(port), _ => {
      http.serve(
        host,
        port,
        http_config,
        sign_in,
        http.coded_errors,
        add_routes,
        store: database.upkeep(),
      )
    })
  }
}
