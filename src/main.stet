// A server that audits traces of a valid/ready handshake. NOTES.md lists what must always hold.

import cores
import settings
import system
import server/attachments
import server/auth
import server/config
import server/http
import server/members
import server/private_rows
import server/saved_state
import server/saved_state_disk
import ./access
import ./accounts
import ./audits
import ./dashboard
import ./downloads
import ./state { database }
import ./workers

// A saved audit can only be read for its owner, once they've signed in or in a change that's made
// for them, apart from the traces that a worker reads. That takes this claim and those in
// src/access.stet.
// - It trusts sign-in, and doesn't cover another program that opens the same data.
// - It doesn't follow an audit's contents once they've been read. Nor does it hide keys, counts or
//   what's in an index, and `==` can confirm an exact guess.
claim never uses private_rows.read_as except [
  access.viewer_for,
  access.writer_for,
  access.inputs_for_worker,
]

// An index needs no Reader, so a new one could otherwise open anyone's audits.
claim never uses private_rows.Private.read_for_index except [state.AuditIndexes.add_keys]

fn add_routes(edit router: http.Router<Text>) {
  accounts.add_routes(edit router)
  audits.add_routes(edit router)
  downloads.add_routes(edit router)
  dashboard.add_routes(edit router)
  workers.add_background_work(edit router)
  router.health("/healthz", () => true)
}

fn sign_in(request: http.SignInRequest) -> auth.SignIn<Text> {
  members.identify_caller(request, database.members())
}

// HOSTS lists the names that the server answers to, DATA is the folder for its data, and
// QUOTA_BYTES is how much each engineer may store.
fn main() {
  system.private_file_modes()  // so that this machine's other users can't read what it saves
  host = settings.host("HOST") else "127.0.0.1"
  port = settings.port("PORT") else 8080
  quota = audits.Quota { bytes: settings.int("QUOTA_BYTES", 0) else (1 << 30) }

  http_config = http.Config {
    max_body: 65_536,
    logged_params: ["id"],  // The log shows each write's :id, so it mustn't be a secret.
  }

  store_options = saved_state.Options {
    // A browser's event streams and downloads can send a cookie, but not a bearer token.
    members: members.Options { token_transport: :cookie },

    // Uploads check the quota themselves, since the library's would also refuse the report of an
    // audit that had been accepted.
    files: attachments.Options { max_bytes_per_owner: system.no_limit },
  }

  // Check the settings first, since opening the data may upgrade it, and that can't be undone.
  http_config.validate(host)
  with saved_state.Store = saved_state_disk.open(database, store_options),
      settings.Given = settings.give(quota) {
    // Up to four cores serve requests. They share what's provided above, and each has its own
    // copy of anything that's created inside this call.
    cores.each(config.core_count(port), _ => {
      http.serve(
        host,
        port,
        http_config,
        sign_in,
        http.coded_errors,
        add_routes,
        store: database.upkeep(),
      )
    })
  }
}
