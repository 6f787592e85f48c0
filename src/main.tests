// How a scene starts the server, and two searches of all its routes. The scenes on each topic are
// in scenes/.
import json
import tasks
import server/access_test { Customer }
import server/request_search
import server/scenarios { Reply, kill, start, wait }
import ./depths { Depth }
import ./samples { pipe_out, sounding, truck_a, truck_z }
import ./scenes/helpers {
  doubts_in, findings_in, hire, hire_crew, pile_a, pile_b, plan, refusal, span_json, steady_truck,
  steady_trucks, with_pier, with_tolerance,
}

pub fn with_server(scene: fn()) {
  scenarios.run(main, settings: ["ADMIN_NAME=admin", "ADMIN_PASSWORD=admin password"], scene)
}

// With VERSION=earlier, the admin is added as an earlier version did it, with nobody shut out.
pub fn either_version() -> u8 {
  if Env.get("VERSION") == "earlier" {
    add_admin_only() catch _ { return 1 }
  }

  main()
}

fn add_admin_only() {
  with saved_state.Store = database.open() {
    members.add_admin_from_env("ADMIN_NAME", "ADMIN_PASSWORD", database, admin_role)
    database.close()
  }
}

// The crew shares everything, so the two "customers" differ only in their people and their pier.
// This passes through every route, for the two searches below to copy.
fn set_up_customer(name: Str) -> Customer {
  crew = hire_crew("{name}_")
  (pier, first, second) = ("/piers/{name}", "/piers/{name}/piles/A", "/piers/{name}/piles/A1")
  _ = crew.add_pier(name, ["A"])
  _ = crew.reject(first, ["A1"])
  _ = crew.set_tolerance(second, 100)
  _ = crew.cast(second, steady_trucks(short: [2]))
  _ = crew.order_repair(second, 13_000, 14_000)
  _ = crew.finish_repair(second, 1)
  _ = crew.report(second, "sound", 12_000, 16_000)
  _ = crew.accept(second)
  expect crew.engineer.post("{pier}/release", `{}`).status() == 201
  _ = crew.designer.post("{pier}/piles", plan("B"))

  change = json.object()
    .put("old_password", "{name}_spare password")
    .put("new_password", "{name} changed it")
  expect hire(crew.admin, "{name}_spare", "tester").post("/password", change.finish()).status()
    == 200

  Customer {
    people: [crew.designer, crew.engineer, crew.inspector, crew.tester],
    staff: [crew.admin],
    staff_only: ["/people/*"],
  }
}

test "a pulled pipe is reported at once, and a pour that stops short is in doubt" with scenarios {
  with_pier(crew => {
    crew.prepare(pile_a)
    _ = crew.log(pile_a, 1, steady_truck(1))
    expect findings_in(crew.log(pile_a, 2, (3_500, 12_000, 15_000))) == "unburied_pipe 12000-16000"
    expect doubts_in(crew.finish(pile_a)) == "test_of_suspect 2000-16000"
  })
}

test "a pulled pipe that a sounding logs puts the next truck in doubt" with scenarios {
  with_pier(crew => {
    finished = crew.cast(pile_a, [truck_a, (0, 13_000, 12_000), truck_z])
    expect findings_in(finished) == "unburied_pipe 13000-13000, unburied_pipe 1000-16000"
    expect doubts_in(finished) == "test_of_suspect 1000-16000"
    _ = crew.report(pile_a, "sound", 13_000, 13_000)
    expect refusal(crew.accept(pile_a)) == "409 doubts_remain"
    _ = crew.report(pile_a, "sound", 1_000, 16_000)
    expect crew.accept(pile_a).status() == 201
  })
}

test "a pulled pipe's doubt outlasts a good sounding, and ends with the next truck" with scenarios {
  cases: List<(Int, Text, Text)> = [
    (14_999, "unburied_pipe 13000-14999, unburied_pipe 7000-16000", "test_of_suspect 7000-16000"),
    (15_000, "", ""),
  ]
  (pipe, findings, doubts) = each(cases)
  with_pier(crew => {
    finished = crew.cast(pile_a, [
      truck_a,
      (0, 13_000, pipe),
      sounding,
      (5_000, 7_000, 16_000),
      (5_000, 1_000, 10_000),
    ])
    expect findings_in(finished) == findings and doubts_in(finished) == doubts
  })
}

test "a truck with no rise and an unburied pipe puts the next truck in doubt too" with scenarios {
  with_pier(crew => {
    finished = crew.cast(pile_a, [truck_a, (500, 13_000, 12_000), truck_z])
    expect findings_in(finished)
      == "unburied_pipe 13000-13000, no_rise 13000-13000, unburied_pipe 1000-16000"
    expect doubts_in(finished) == "test_of_suspect 1000-16000"
  })
}

fn tolerance_of(pile: Reply) -> Int { pile.int_at("design.level_tolerance_mm") }

test "a design may have a tolerance of up to 500 mm, which a replacement doesn't inherit"
    with scenarios {
  with_pier(crew => {
    plan_c = plan("C").replace("}}", `,"level_tolerance_mm":500}}`)
    for wrong in ["501", "-1", "0.5"] {
      expect crew.designer.post("/piers/P1/piles", plan_c.replace("500", wrong)).status() == 400
    }

    expect tolerance_of(crew.designer.post("/piers/P1/piles", plan_c)) == 500
    _ = crew.reject("/piers/P1/piles/C", ["C1"])
    expect tolerance_of(crew.tester.get("/piers/P1/piles/C1")) == 0
  })
}

test "the designer sets a tolerance anew until the log has a reading" with scenarios {
  with_pier(crew => {
    crew.prepare(pile_a)
    noted = `{"level_tolerance_mm":200,"note":"thick slurry"}`
    expect refusal(crew.engineer.post("{pile_a}/tolerance", noted)) == "403 wrong_role"
    for mm in [501, -1] { expect crew.set_tolerance(pile_a, mm).status() == 400 }
    expect crew.designer.post("{pile_a}/tolerance", `{}`).status() == 400
    expect crew.set_tolerance(pile_a, 500).status() == 201
    pile = crew.designer.post("{pile_a}/tolerance", noted)
    expect pile.status() == 201 and pile.text_at("status") == "authorized"
    expect tolerance_of(pile) == 200

    history = crew.tester.get("{pile_a}/history")
    expect history.int_at("items.size") == 7
    expect history.int_at("items.0.event.level_tolerance_mm") == 0
    expect history.json_at("items.5.event") == `{"type":"tolerance_set","level_tolerance_mm":500}`
    expect history.json_at("items.6.event") == `{"type":"tolerance_set","level_tolerance_mm":200}`
    expect history.text_at("items.6.note") == "thick slurry"

    expect crew.log(pile_a, 1, truck_a).status() == 201
    expect refusal(crew.set_tolerance(pile_a, 300)) == "409 wrong_stage"
    kill()
    start([])
    expect tolerance_of(crew.tester.get(pile_a)) == 200
  })
}

test "setting a tolerance doesn't renew the cleaning, and the same one is taken again"
    with scenarios {
  with_pier(crew => {
    crew.prepare(pile_a)
    wait(3h)
    for _ in 0..2 {
      expect crew.set_tolerance(pile_a, 200).text_at("status") == "authorized"
    }

    expect crew.tester.get("{pile_a}/history").int_at("items.size") == 7
    wait(1h)
    expect refusal(crew.log(pile_a, 1, truck_a)) == "409 cleaning_expired"
  })
}

test "a pile that's finished, rejected or missing takes no tolerance" with scenarios {
  with_pier(crew => {
    _ = crew.cast(pile_a, steady_trucks(short: [2]))
    expect refusal(crew.set_tolerance(pile_a, 500)) == "409 wrong_stage"
    for (pile, replacement) in [(pile_a, "A1"), (pile_b, "B1")] {
      _ = crew.reject(pile, [replacement])
      expect refusal(crew.set_tolerance(pile, 500)) == "409 pile_rejected"
    }

    expect crew.set_tolerance("/piers/P1/piles/Z", 500).status() == 404
  })
}

test "a tolerance that races with the first truck is taken only if it came first" with scenarios {
  with_pier(crew => {
    crew.prepare(pile_a)
    outcomes = simulate(only: [], () => tasks.map_index(2, i => {
      reply = if i == 0 { crew.set_tolerance(pile_a, 200) } else { crew.log(pile_a, 1, truck_a) }
      if reply.status() == 201 { "{tolerance_of(reply)}" } else { refusal(reply) }
    }))

    if tolerance_of(crew.tester.get(pile_a)) == 200 {
      expect outcomes == ["200", "200"]
    } else {
      expect outcomes == ["409 wrong_stage", "0"]
    }
  })
}

test "a truck that's short by no more than the tolerance needs no test, even after a restart"
    with scenarios {
  with_tolerance(crew => {
    _ = crew.findings_after(pile_a, [(5m, truck_a)])
    kill()
    start([])
    _ = crew.log(pile_a, 2, (2_985, 9_000, 16_000))
    _ = crew.log(pile_a, 3, (7_000, 1_000, 12_000))
    expect findings_in(crew.finish(pile_a)) == ""
    expect crew.tester.get("{pile_a}/width?depth_mm=11000").body == `{"width_mm":974}`
    expect crew.accept(pile_a).status() == 201
  })
}

test "short runs that overlap make one range, which one test has to cover" with scenarios {
  with_tolerance(crew => {
    finished = crew.cast(pile_a, [
      truck_a,
      (3_000, 9_000, 16_000),
      (3_000, 5_000, 12_000),
      (3_000, 1_000, 8_000),
    ])
    expect findings_in(finished) == "too_little_concrete 5000-13000, too_little_concrete 1000-9000"
    expect doubts_in(finished) == "test_of_suspect 1000-13000"
    _ = crew.report(pile_a, "sound", 5_000, 13_000)
    _ = crew.report(pile_a, "sound", 1_000, 9_000)
    expect refusal(crew.accept(pile_a)) == "409 doubts_remain"
    _ = crew.report(pile_a, "sound", 1_000, 13_000)
    expect crew.accept(pile_a).status() == 201
  })
}

test "a short run shows as soon as its last truck is logged" with scenarios {
  short = "too_little_concrete 4000-13000"
  with_tolerance(crew => {
    expect crew.findings_after(pile_a, [
      (5m, truck_a),
      (5m, (3_000, 9_000, 16_000)),
      (5m, (911, 8_000, 12_000)),
      (5m, (3_000, 4_000, 11_000)),
      (5m, (3_000, 1_000, 7_000)),
    ]) == ["", "", "", short, short]
  })
}

test "a sounding that's higher by no more than the tolerance shows no width" with scenarios {
  with_tolerance(crew => {
    expect findings_in(crew.cast(pile_a, [truck_a, (0, 12_800, 16_000), truck_z])) == ""
    log = crew.tester.get("{pile_a}/trucks")
    expect not log.json_at("trucks.1").contains("filled")
    expect not log.json_at("trucks.1").contains("width_mm")
    expect log.json_at("trucks.2.filled") == span_json(1_000, 12_800).finish()
    expect crew.tester.get("{pile_a}/width?depth_mm=12900").body == `{"width_mm":null}`
  })
}

test "a rise within the tolerance doesn't use up a pulled pipe's doubt" with scenarios {
  with_tolerance(crew => {
    finished = crew.cast(pile_a, [truck_a, (0, 13_000, 12_000), (1, 12_999, 16_000), truck_z])
    expect findings_in(finished)
      == "unburied_pipe 13000-13000, unburied_pipe 12999-16000, no_rise 12999-16000, "
        + "unburied_pipe 1000-16000"
    expect doubts_in(finished) == "test_of_suspect 1000-16000"
  })
}

test "a good pour that's sounded with the pipe out needs no test, and is shown as it was logged"
    with scenarios {
  with_tolerance(crew => {
    _ = crew.cast(pile_a, [truck_a, truck_z, (0, 1_100, pipe_out)])
    expect crew.accept(pile_a).status() == 201
    crew.cast_and_accept(pile_b)
    expect crew.release().status() == 201

    if each(false, true) {
      kill()
      start([])
    }

    pile = crew.tester.get(pile_a)
    expect pile.text_at("status") == "accepted" and crew.may_proceed()
    expect findings_in(pile) == "" and doubts_in(pile) == ""
    expect pile.json_at("pour")
      == `{"bottom_mm":20000,"level_mm":1100,"trucks":3,"volume_litres":16000}`

    (log, history) = (crew.tester.get("{pile_a}/trucks"), crew.tester.get("{pile_a}/history"))
    for index, fields in [
      `"number":1,"volume_litres":6000,"level_mm":13000,"pipe_mm":19700`,
      `"number":2,"volume_litres":10000,"level_mm":1000,"pipe_mm":16000`,
      `"number":3,"volume_litres":0,"level_mm":1100,"pipe_out":true`,
    ] {
      expect log.json_at("trucks.{index}").starts_with(`{` + fields + `,"at":`)
      expect history.json_at("items.{6 + index}.event") == `{"type":"poured",` + fields + "}"
    }
  })
}

test "after a restart, a pour takes pipe_out, and one that gave a pipe_mm of 0 stays in doubt"
    with scenarios {
  with_tolerance(crew => {
    finished = crew.cast(pile_a, [truck_a, truck_z, (0, 1_100, 0)])
    expect doubts_in(finished) == "test_of_suspect 1000-1100"
    _ = crew.set_tolerance(pile_b, 200)
    crew.prepare(pile_b)
    _ = crew.log(pile_b, 1, truck_a)
    _ = crew.log(pile_b, 2, truck_z)
    kill()
    start([])

    expect crew.tester.get(pile_a).body == finished.body
    expect crew.log(pile_b, 3, (0, 1_100, pipe_out)).text_at("status") == "pouring"
    _ = crew.finish(pile_b)
    expect crew.accept(pile_b).status() == 201
  })
}

test "concrete that follows a sounding with the pipe out needs a test" with scenarios {
  with_tolerance(crew => {
    finished = crew.cast(pile_a, [truck_a, (0, 13_000, pipe_out), truck_z])
    expect findings_in(finished) == "unburied_pipe 1000-16000"
    expect refusal(crew.accept(pile_a)) == "409 doubts_remain"
    _ = crew.report(pile_a, "sound", 1_000, 16_000)
    expect crew.accept(pile_a).status() == 201
  })
}

test "concrete that follows a pulled pipe needs a test, even if it only overflows" with scenarios {
  cases: List<(Depth?, Text)> = [
    (pipe_out, "unburied_pipe 1000-16000"),
    (0, "unburied_pipe 1000-1000, unburied_pipe 1000-16000"),
  ]
  (pipe, findings) = each(cases)
  with_pier(crew => {
    finished = crew.cast(pile_a, [truck_a, truck_z, (0, 1_000, pipe), (5_000, 1_000, 16_000)])
    expect refusal(crew.accept(pile_a)) == "409 doubts_remain"
    expect findings_in(finished) == findings
    expect doubts_in(finished) == "test_of_suspect 1000-16000"
    _ = crew.report(pile_a, "sound", 1_000, 16_000)
    expect crew.accept(pile_a).status() == 201
  })
}

test "a pipe that's pulled during a clear rise puts the next truck in doubt" with scenarios {
  with_pier(crew => {
    finished = crew.cast(pile_a, [truck_a, (4_000, 9_000, 0), (7_000, 1_000, 16_000)])
    _ = crew.report(pile_a, "sound", 9_000, 13_000)
    expect refusal(crew.accept(pile_a)) == "409 doubts_remain"
    expect findings_in(finished) == "unburied_pipe 9000-13000, unburied_pipe 1000-16000"
    expect doubts_in(finished) == "test_of_suspect 1000-16000"
    _ = crew.report(pile_a, "sound", 1_000, 16_000)
    expect crew.accept(pile_a).status() == 201
  })
}

test "a truck that only inherits a pulled pipe's doubt doesn't start it again" with scenarios {
  with_pier(crew => {
    finished =
      crew.cast(pile_a, [truck_a, (4_000, 9_000, 0), (3_500, 5_000, 12_000), (3_500, 1_000, 8_000)])
    expect findings_in(finished) == "unburied_pipe 9000-13000, unburied_pipe 5000-12000"
    expect doubts_in(finished) == "test_of_suspect 5000-13000"
  })
}

test "a stranger can use no route, and only an admin manages people" with scenarios {
  set_time_limit(5m)
  access_test.run(with_server, set_up_customer, [:shared("/*")])
}

// This sends thousands of generated requests, and fails if one breaks a rule of the store, causes
// a panic or gets a 500.
test "no sequence of requests breaks a rule" (seed: request_search.Seed) with scenarios {
  set_time_limit(5m)
  request_search.run(with_server, seed, set_up_customer)
}
