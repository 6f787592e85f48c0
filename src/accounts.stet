// Accounts. Only people whom an admin has invited have one, and they may all read every record.
import error
import json { Json }
import server/account
import server/auth
import server/http { Anyone, Created, NoLimit, Reply, Request, Response, SignedIn, Staff }
import server/members
import server/password_reset
import server/verbs { Verbs }
import ./crew { Person, Role }
import ./state { admin_role, database }
import ./views { Page, Paging }

pub fn add_routes(edit router: http.Router<Text>) {
  router.read("GET /people", list)
  router.write("POST /people", invite)
  router.write("DELETE /people/:id", dismiss)
  router.write("POST /logout", log_out)

  // These hash a password, so they get a longer time limit.
  router.with(members.slow, group => {
    group.write("POST /join", join)
    group.write("POST /login", log_in)
    group.write("POST /password", change_password)
  })
}

// Adds the admin whom ADMIN_NAME names, unless that name has been used. The same change shuts out
// every earlier admin, whom nobody could dismiss otherwise.
pub fn add_admin() {
  members.add_admin_from_env_with(
    "ADMIN_NAME",
    "ADMIN_PASSWORD",
    database,
    admin_role,
    (draft, admin) => {
      for member in draft.tx.members.list().items {
        if member.role >= admin_role and member.id != admin.id {
          members.disable(edit draft.tx, member.id, members.allowed_by_app(), database)
        }
      }
    },
  )
}

data PersonView is Json { id: Text, name: Text, role: Role, is_dismissed: Bool }

fn list(_: Staff<Text>, paging: Paging) -> Page<PersonView> {
  accounts = database.members()
  page = database.state().people.all().page(paging.from, paging.limit, (id, person) => {
    PersonView {
      id,
      name: person.name,
      role: person.role,
      is_dismissed: accounts.get(id)?.disabled == true,
    }
  })

  Page { items: page.items, next: page.next }
}

data Invitee is Json { name: Text, role: Role }
data Invitation is Json { id: Text }

fn invite(admin: Staff<Text>, request: Request, invitee: Invitee) -> Response {
  database.write(request, admin, (state, tx) => {
    code = auth.new_token()
    member =
      password_reset.invite_by_hand(edit tx, invitee.name, code, members.as_staff(admin), database)
    state.people.put(member.id, Person { name: member.name, role: invitee.role })
    Created(Invitation { id: member.id }).respond().with_token("code", code)
  })
}

// The account is only shut, so that its name stays with what it signed.
fn dismiss(admin: Staff<Text>, request: Request, id: Str) -> Response {
  database.write(request, admin, (state, tx) => {
    if not state.people.has(id) { fail error.not_found() }
    members.disable(edit tx, id, members.as_staff(admin), database)
    http.empty(204)
  })
}

data Joining is Json { code: Text, password: account.Password }

// The library limits the rate of this route and the next.
fn join(_: Anyone<NoLimit>, request: Request, joining: Joining) -> Response {
  password_reset.finish(
    request,
    joining.code,
    joining.password,
    database,
    (_, _) => http.empty(204),
  )
}

fn log_in(_: Anyone<NoLimit>, request: Request) -> Response {
  members.log_in_by_name(request, database)
}

data NewPassword is Json { old_password: account.Password, new_password: account.Password }

fn change_password(caller: SignedIn<Text>, request: Request, body: NewPassword) -> Response {
  members.new_password(
    request,
    caller,
    body.old_password,
    body.new_password,
    database,
    (_, member) => member.to_response(),
  )
}

fn log_out(caller: SignedIn<Text>, request: Request) -> Response {
  members.log_out(request, caller, database)
}
