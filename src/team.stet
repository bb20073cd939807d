// The routes for who is on the team. Anyone may sign up, but sees nothing until a coach lets them
// in.
import error
import json { Json }
import server/http { Request, Response, SignedIn }
import server/members { Member }
import server/saved_state { Tx }
import server/verbs { Verbs }
import ./access { Coach }
import ./paging { PageQuery }
import ./roles { Role, role_of }
import ./state { database }

pub fn add_routes(edit router: http.Router<Text>) {
  router.read("GET /me", show_self)
  router.read("GET /members", list)
  router.write("PUT /members/:id/role", set_role)
}

data MemberResponse is Json { id: Text, name: Text, role: Role }
data MembersResponse { members: List<MemberResponse>, next: Text? }
MembersResponse is Json { writes_null = true }

fn describe(member: Member) -> MemberResponse {
  MemberResponse { id: member.id, name: member.name, role: role_of(member.role) }
}

fn show_self(caller: SignedIn<Text>) -> MemberResponse {
  describe(error.found(database.members().get(caller.id)))
}

fn list(_: Coach, query: PageQuery) -> MembersResponse {
  page = database.members().list(query.from, query.limit)
  MembersResponse { members: page.items.map(member => describe(member)), next: page.next }
}

data NewRole is Json { role: Role }

// A coach can only change someone who ranks below them, and can't give more than their own rank.
fn set_role(coach: Coach, request: Request, id: Str, new: NewRole) -> Response {
  database.write(request, coach, (_, tx) => {
    members.set_role(edit tx, id, new.role.rank, members.as_staff(coach), database)
    http.json_of(200, describe(error.found(tx.members.get(id))))
  })
}

// Runs in the change by which a start makes a head coach, so that a crash can't leave two. No
// member may dismiss someone of their own rank, so this goes by the authority of whoever runs the
// server.
pub fn dismiss_other_head_coaches(edit tx: Tx, new_id: Str) {
  for member in tx.members.list().items {
    if member.role == Role.head_coach.rank and member.id != new_id {
      members.set_role(edit tx, member.id, Role.outsider.rank, members.allowed_by_app(), database)
    }
  }
}
