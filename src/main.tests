// How a scene starts the server, and two searches of all its routes. The scenes on each topic are
// in scenes/.
import json
import server/access_test { Customer }
import server/request_search
import server/scenarios
import ./scenes/helpers { hire, hire_crew, plan, steady_trucks }

pub fn with_server(scene: fn()) {
  scenarios.run(main, settings: ["ADMIN_NAME=admin", "ADMIN_PASSWORD=admin password"], scene)
}

// With VERSION=earlier, the admin is added as an earlier version did it, with nobody shut out.
pub fn either_version() -> u8 {
  if Env.get("VERSION") == "earlier" {
    add_admin_only() catch _ { return 1 }
  }

  main()
}

fn add_admin_only() {
  with saved_state.Store = database.open() {
    members.add_admin_from_env("ADMIN_NAME", "ADMIN_PASSWORD", database, admin_role)
    database.close()
  }
}

// The crew shares everything, so the two "customers" differ only in their people and their pier.
// This passes through every route, for the two searches below to copy.
fn set_up_customer(name: Str) -> Customer {
  crew = hire_crew("{name}_")
  (pier, first, second) = ("/piers/{name}", "/piers/{name}/piles/A", "/piers/{name}/piles/A1")
  _ = crew.add_pier(name, ["A"])
  _ = crew.reject(first, ["A1"])
  _ = crew.set_tolerance(second, 100)
  _ = crew.cast(second, steady_trucks(short: [2]))
  _ = crew.order_repair(second, 13_000, 14_000)
  _ = crew.finish_repair(second, 1)
  _ = crew.report(second, "sound", 12_000, 16_000)
  _ = crew.accept(second)
  expect crew.engineer.post("{pier}/release", `{}`).status() == 201
  _ = crew.designer.post("{pier}/piles", plan("B"))

  change = json.object()
    .put("old_password", "{name}_spare password")
    .put("new_password", "{name} changed it")
  expect hire(crew.admin, "{name}_spare", "tester").post("/password", change.finish()).status()
    == 200

  Customer {
    people: [crew.designer, crew.engineer, crew.inspector, crew.tester],
    staff: [crew.admin],
    staff_only: ["/people/*"],
  }
}

test "a stranger can use no route, and only an admin manages people" with scenarios {
  set_time_limit(5m)
  access_test.run(with_server, set_up_customer, [:shared("/*")])
}

// This sends thousands of generated requests, and fails if one breaks a rule of the store, causes
// a panic or gets a 500.
test "no sequence of requests breaks a rule" (seed: request_search.Seed) with scenarios {
  set_time_limit(5m)
  request_search.run(with_server, seed, set_up_customer)
}
