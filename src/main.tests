// These tests run the real server on a simulated network, disk and clock.
import json
import server/scenarios { Reply, TestClient, anonymous, as_user, kill, start, wait }

fn with_server(scene: fn()) {
  scenarios.run(main, settings: ["ADMIN_NAME=admin", "ADMIN_PASSWORD=admin password"], scene)
}

fn log_in(name: Str) -> TestClient {
  login = json.object().put("name", name).put("password", "{name} password").finish()
  as_user(name).with_login(anonymous().post("/login", login))
}

fn invite(by: TestClient, name: Str, role: Str) -> Reply {
  by.post("/people", json.object().put("name", name).put("role", role).finish())
}

fn join(name: Str, invitation: Reply) -> Reply {
  body = json.object().put("code", invitation.text_at("code")).put("password", "{name} password")
  anonymous().post("/join", body.finish())
}

fn hire(admin: TestClient, name: Str, role: Str) -> TestClient {
  expect join(name, invite(admin, name, role)).status() == 204
  log_in(name)
}

test "only an admin invites, and an invitation works once" with scenarios {
  with_server(() => {
    admin = log_in("admin")
    invitation = invite(admin, "rahim", "engineer")
    expect join("rahim", invitation).status() == 204
    expect join("thief", invitation).status() == 403

    expect invite(log_in("rahim"), "friend", "inspector").status() == 403
    expect invite(anonymous(), "friend", "inspector").status() == 401
    expect invite(admin, "friend", "owner").status() == 400
  })
}

test "inviting someone again can't change the role of an account in use" with scenarios {
  with_server(() => {
    admin = log_in("admin")
    _ = hire(admin, "rahim", "engineer")
    expect invite(admin, "rahim", "inspector").status() == 409
    expect invite(admin, "admin", "designer").status() == 409
  })
}

test "an invitation that has expired can be made again" with scenarios {
  with_server(() => {
    first = invite(log_in("admin"), "rahim", "engineer")
    wait(8 * 24h)
    expect join("rahim", first).status() == 403
    _ = hire(log_in("admin"), "rahim", "engineer")
  })
}
