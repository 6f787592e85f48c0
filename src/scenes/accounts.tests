// Invitations, passwords, dismissal, and replacing the admin.
import json
import server/scenarios { TestClient, anonymous, as_user, start, wait }
import ../main { either_version, with_server }
import ../samples { truck_a }
import ./helpers { hire, invite, join, log_in, pile_a, pile_b, plan, refusal, with_pier }

// Restarts the server with this name as its admin's.
fn start_with_admin(name: Str) {
  start(["ADMIN_NAME={name}", "ADMIN_PASSWORD={name} password"])
}

fn expect_shut_out(admin: TestClient) {
  expect admin.get("/piers").status() == 401
  expect invite(admin, "friend", "designer").status() == 401
  login = json.object().put("name", admin.name).put("password", "{admin.name} password")
  expect refusal(anonymous().post("/login", login.finish())) == "403 shut_out"
}

// "hired" and "invited" are two of the crew, and "weak" comes with a password that's too short.
const admin_names: List<Text> = ["admin", "ann", "bo", "hired", "invited", "weak", ""]

test "only an admin invites, and an invitation works once" with scenarios {
  with_server(() => {
    admin = log_in("admin")
    invitation = invite(admin, "rahim", "engineer")
    expect join("rahim", invitation).status() == 204
    expect join("thief", invitation).status() == 403

    expect invite(log_in("rahim"), "friend", "inspector").status() == 403
    expect invite(anonymous(), "friend", "inspector").status() == 401
    expect invite(admin, "friend", "owner").status() == 400
  })
}

test "inviting someone again can't change the role of an account in use" with scenarios {
  with_server(() => {
    admin = log_in("admin")
    _ = hire(admin, "rahim", "engineer")
    expect invite(admin, "rahim", "inspector").status() == 409
    expect invite(admin, "admin", "designer").status() == 409
  })
}

test "an invitation that has expired can be made again" with scenarios {
  with_server(() => {
    first = invite(log_in("admin"), "rahim", "engineer")
    wait(8 * 24h)
    expect join("rahim", first).status() == 403
    _ = hire(log_in("admin"), "rahim", "engineer")
  })
}

test "logging out ends just that session, and a wrong old password changes nothing" with scenarios {
  with_server(() => {
    first = hire(log_in("admin"), "karim", "tester")
    second = log_in("karim")
    expect first.post("/logout", `{}`).status() == 204
    expect first.get("/piers").status() == 401
    expect second.get("/piers").status() == 200

    change = `{"old_password":"wrong password","new_password":"another password"}`
    expect refusal(second.post("/password", change)) == "403 bad_password"
    expect second.get("/piers").status() == 200
    expect anonymous().post("/login", `{"name":"karim","password":"another password"}`).status()
      == 401
    expect log_in("karim").get("/piers").status() == 200
  })
}

test "a new password ends the old sessions" with scenarios {
  with_server(() => {
    rahim = hire(log_in("admin"), "rahim", "engineer")
    changed =
      rahim.post("/password", `{"old_password":"rahim password","new_password":"another password"}`)
    expect rahim.get("/piers").status() == 401
    expect as_user("rahim").with_login(changed).get("/piers").status() == 200
  })
}

test "someone who's dismissed is shut out, and their signatures stand" with scenarios {
  with_pier(crew => {
    crew.prepare(pile_a)
    id = crew.admin.get("{pile_a}/history").text_at("items.1.signed.id")
    expect crew.engineer.delete("/people/{id}").status() == 403
    expect crew.admin.delete("/people/{id}").status() == 204

    expect crew.pass(pile_b, "drilling").status() == 401
    expect anonymous().post("/login", `{"name":"nasrin","password":"nasrin password"}`).status()
      == 403
    expect crew.admin.get("/people").json_at("items.1.is_dismissed") == "true"
    expect crew.log(pile_a, 1, truck_a).status() == 201
  })
}

test "dismissing someone ends an invitation that they haven't used" with scenarios {
  with_server(() => {
    admin = log_in("admin")
    invitation = invite(admin, "rahim", "engineer")
    expect admin.delete("/people/{invitation.text_at("id")}").status() == 204
    expect join("rahim", invitation).status() == 403
  })
}

test "a new admin shuts out both of an earlier version's for good, and the crew stays"
    with scenarios {
  scenarios.run(either_version, autostart: false, settings: ["VERSION=earlier"], () => {
    start_with_admin("first")
    first = log_in("first")
    designer = hire(first, "farida", "designer")
    invitation = invite(first, "rahim", "engineer")
    _ = designer.post("/piers", `{"name":"P1","piles":[` + plan("A") + "]}")
    history = designer.get("{pile_a}/history").body
    start_with_admin("second")
    second = log_in("second")

    // This start adds no admin.
    start(["VERSION=today"])
    for admin in [first, second] { expect admin.get("/people").status() == 200 }

    start_with_admin("third")
    third = log_in("third")
    for index, name in ["third", "third", "first", "farida", ""] {
      if index > 0 { start_with_admin(name) }
      for admin in [first, second] { expect_shut_out(admin) }
      expect invite(third, "tester{index}", "tester").status() == 201
      expect designer.post("/piers/P1/piles", plan("B{index}")).status() == 201
      expect invite(designer, "friend", "designer").status() == 403
      expect designer.get("{pile_a}/history").body == history
    }

    expect join("rahim", invitation).status() == 204
  })
}

test "after any two starts, the admin who was added last is the only one" with scenarios {
  set_time_limit(120s)
  names = [each(admin_names), each(admin_names)]
  with_server(() => {
    var admins: List<TestClient> = [log_in("admin")]
    hired = hire(admins[0], "hired", "designer")
    invitation = invite(admins[0], "invited", "tester")

    for name in names {
      if name == "weak" {
        start(["ADMIN_NAME=weak", "ADMIN_PASSWORD=x"])
      } else {
        start_with_admin(name)
      }

      if name is "ann" | "bo" and not admins.any(admin => admin.name == name) {
        admins.push(log_in(name))
      }

      newest = admins[admins.size - 1]
      expect newest.get("/people").status() == 200
      expect hired.get("/people").status() == 403
      for earlier in admins[..admins.size - 1] {
        expect invite(newest, earlier.name, "designer").status() == 409
        expect_shut_out(earlier)
      }
    }

    expect join("invited", invitation).status() == 204
    expect log_in("invited").get("/people").status() == 403
  })
}

test "whatever fails as a new admin is added, the old one is shut out just if they're in"
    with scenarios {
  set_time_limit(120s)
  with_server(() => {
    old_admin = log_in("admin")
    simulate(() => start_with_admin("ann"))
    start_with_admin("")
    is_added =
      anonymous().post("/login", `{"name":"ann","password":"ann password"}`).status() == 200
    expect old_admin.get("/people").status() == if is_added { 401 } else { 200 }
  })
}
