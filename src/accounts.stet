// Joining, logging in and being given a role. Everyone chooses their own password, so that an admin
// can't sign in as a team and read its sealed forecasts.
import error
import json { Json }
import server/account
import server/http { Anyone, NoLimit, Request, Response, SignedIn, Staff }
import server/members
import server/verbs { Verbs }
import ./paging { Page, Wanted }
import ./roles { Role }
import ./state { database }

pub fn add_routes(edit router: http.Router<Text>) {
  router.write("POST /logout", log_out)
  router.read("GET /members", list)
  router.write("PUT /members/:id/role", set_role)

  // These hash a password, so they get a longer time limit.
  router.with(members.slow, group => {
    group.write("POST /join", join)
    group.write("POST /login", log_in)
    group.write("POST /password", change_password)
  })
}

data MemberReply is Json { id: Text, name: Text, role: Role }

fn describe(member: members.Member) -> MemberReply {
  MemberReply { id: member.id, name: member.name, role: roles.role_at(member.role) }
}

data Login is Json { name: Text, password: account.Password }

// server/members limits how often an address may join or log in.
fn join(_: Anyone<NoLimit>, request: Request, sent: Login) -> Response {
  login = members.Login(sent.name, sent.password)
  members.sign_up_and_log_in(request, login, database, (_, member) => {
    http.json_of(201, describe(member.to_member()))
  })
}

fn log_in(_: Anyone<NoLimit>, request: Request, sent: Login) -> Response {
  login = members.Login(sent.name, sent.password)
  members.log_in(request, login, database, (_, member) => http.json_of(200, describe(member)))
}

fn log_out(caller: SignedIn<Text>, request: Request) -> Response {
  members.log_out(request, caller, database)
}

data NewPassword is Json { password: account.Password, new_password: account.Password }

fn change_password(caller: SignedIn<Text>, request: Request, sent: NewPassword) -> Response {
  members.new_password(request, caller, sent.password, sent.new_password, database, (_, member) => {
    http.json_of(200, describe(member))
  })
}

fn list(_: Staff<Text>, wanted: Wanted) -> Page<MemberReply> {
  page = database.members().list(wanted.from, wanted.limit)
  Page { items: page.items.map(describe), next: page.next }
}

data NewRole is Json { role: Role }

fn set_role(admin: Staff<Text>, request: Request, id: Str, new: NewRole) -> Response {
  database.write(request, admin, (_, tx) => {
    members.set_role(edit tx, id, Int(new.role), members.as_staff(admin), database)
    http.json_of(200, describe(error.found(tx.members.get(id))))
  })
}
