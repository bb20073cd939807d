// Hints for Your Grid: a sudoku team's puzzles, tips and grids, over HTTP. sudoku/ has the logic,
// state.stet has the stored data and its rules, and access.stet says who may see what. NOTES.md
// lists what must always hold.

import cores
import settings
import system
import server/auth
import server/config
import server/http
import server/members
import server/private_rows
import server/saved_state
import ./access
import ./accounts
import ./changes
import ./feeds
import ./grids
import ./look_back
import ./privacy
import ./puzzles
import ./roles { Role }
import ./stalls
import ./state { database }
import ./team
import ./tips

// Stored rows are only read by the rules, and through access.stet, which decides who gets what.
claim never uses private_rows.read_as except [access.read_row, state.State.rules]

// Only one route deletes an account, and it excuses no session from giving the password.
claim never uses members.remove_account except [accounts.leave]
claim before members.delete_account(password_grace: grace) { grace == 0s }

fn add_routes(edit router: http.Router<Text>) {
  // Only a start may change a member without regard to rank.
  claim never uses members.allowed_by_app

  accounts.add_routes(edit router)
  team.add_routes(edit router)
  puzzles.add_routes(edit router)
  tips.add_routes(edit router)
  grids.add_routes(edit router)
  feeds.add_routes(edit router)
  look_back.add_routes(edit router)
  stalls.add_routes(edit router)
  router.health("/healthz", () => true)
}

fn sign_in(request: http.SignInRequest) -> auth.SignIn<Text> {
  members.identify_caller(request, database.members())
}

// HOSTS lists the names that the server answers to, and DATA is the folder for its data. COACH_NAME
// and COACH_PASSWORD make a head coach's account, which replaces any earlier head coaches.
fn main() {
  system.private_file_modes()  // so that this machine's other users can't read what it saves
  host = settings.host("HOST") else "127.0.0.1"
  port = settings.port("PORT") else 8080

  http_config = http.Config {
    max_body: 65_536,
    staff_role: Role.coach.rank,
    logged_params: ["id"],  // The log shows each write's :id, so it mustn't be a secret.
  }

  // Check the settings first, since opening the data may upgrade it, and that can't be undone.
  http_config.validate(host)
  with saved_state.Store = database.open() {
    members.add_admin_from_env_with(
      "COACH_NAME",
      "COACH_PASSWORD",
      database,
      Role.head_coach.rank,
      (draft, added) => team.dismiss_other_head_coaches(edit draft.tx, added.id),
    )

    cores.each(config.core_count(port), _ => {
      http.serve(
        host,
        port,
        http_config,
        sign_in,
        http.coded_errors,
        add_routes,
        store: database.upkeep(),
      )
    })
  }
}
