// Accounts. Only people whom an admin has invited have one, and they may all read every record.
import json { Json }
import server/account
import server/auth
import server/http { Anyone, Created, NoLimit, Reply, Request, Response, SignedIn, Staff }
import server/members
import server/password_reset
import server/verbs { Verbs }
import ./crew { Person, Role }
import ./state { database }

pub fn add_routes(edit router: http.Router<Text>) {
  router.write("POST /people", invite)
  router.write("POST /logout", log_out)

  // These hash a password, so they get a longer time limit.
  router.with(members.slow, group => {
    group.write("POST /join", join)
    group.write("POST /login", log_in)
  })
}

data Invitee is Json { name: Text, role: Role }
data Invitation is Json { id: Text }

fn invite(admin: Staff<Text>, request: Request, invitee: Invitee) -> Response {
  database.write(request, admin, (state, tx) => {
    code = auth.new_token()
    member =
      password_reset.invite_by_hand(edit tx, invitee.name, code, members.as_staff(admin), database)
    state.people.put(member.id, Person { name: member.name, role: invitee.role })
    Created(Invitation { id: member.id }).respond().with_token("code", code)
  })
}

data Joining is Json { code: Text, password: account.Password }

// The library limits the rate of this route and the next.
fn join(_: Anyone<NoLimit>, request: Request, joining: Joining) -> Response {
  password_reset.finish(
    request,
    joining.code,
    joining.password,
    database,
    (_, _) => http.empty(204),
  )
}

fn log_in(_: Anyone<NoLimit>, request: Request) -> Response {
  members.log_in_by_name(request, database)
}

fn log_out(caller: SignedIn<Text>, request: Request) -> Response {
  members.log_out(request, caller, database)
}
