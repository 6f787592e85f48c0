// How a scene starts the server, and two searches of all its routes. The scenes on each topic are
// in scenes/.
import json
import tasks
import server/access_test { Customer }
import server/request_search
import server/scenarios { Reply, kill, start, wait }
import ./depths { Depth }
import ./samples { Measured, opening_sounding, pipe_out, sounding, truck_a, truck_z }
import ./scenes/helpers {
  doubts_in, findings_in, hire, hire_crew, pile_a, pile_b, pile_c, plan, refusal, short_times,
  span_json, steady_truck, steady_trucks, texts_in, with_pier, with_tolerance,
}

pub fn with_server(scene: fn()) {
  scenarios.run(main, settings: ["ADMIN_NAME=admin", "ADMIN_PASSWORD=admin password"], scene)
}

// With VERSION=earlier, the admin is added as an earlier version did it, with nobody shut out.
pub fn either_version() -> u8 {
  if Env.get("VERSION") == "earlier" {
    add_admin_only() catch _ { return 1 }
  }

  main()
}

fn add_admin_only() {
  with saved_state.Store = database.open() {
    members.add_admin_from_env("ADMIN_NAME", "ADMIN_PASSWORD", database, admin_role)
    database.close()
  }
}

// The crew shares everything, so the two "customers" differ only in their people and their pier.
// This passes through every route, for the two searches below to copy.
fn set_up_customer(name: Str) -> Customer {
  crew = hire_crew("{name}_")
  (pier, first, second) = ("/piers/{name}", "/piers/{name}/piles/A", "/piers/{name}/piles/A1")
  _ = crew.add_pier(name, ["A"])
  _ = crew.reject(first, ["A1"])
  _ = crew.set_tolerance(second, 100)
  _ = crew.cast(second, steady_trucks(short: [2]))
  _ = crew.order_repair(second, 13_000, 14_000)
  _ = crew.finish_repair(second, 1)
  _ = crew.report(second, "sound", 12_000, 16_000)
  _ = crew.accept(second)
  expect crew.engineer.post("{pier}/release", `{}`).status() == 201
  _ = crew.designer.post("{pier}/piles", plan("B"))

  change = json.object()
    .put("old_password", "{name}_spare password")
    .put("new_password", "{name} changed it")
  expect hire(crew.admin, "{name}_spare", "tester").post("/password", change.finish()).status()
    == 200

  Customer {
    people: [crew.designer, crew.engineer, crew.inspector, crew.tester],
    staff: [crew.admin],
    staff_only: ["/people/*"],
  }
}

test "pouring can't be authorized on an expired cleaning inspection" with scenarios {
  with_pier(crew => {
    expect crew.pass(pile_a, "drilling").text_at("status") == "awaiting_cleaning"
    expect crew.pass(pile_a, "cleaning").text_at("status") == "awaiting_cage"
    expect refusal(crew.authorize(pile_a)) == "409 cage_unsigned"

    wait(4h)
    expect crew.pass(pile_a, "cage").text_at("status") == "cleaning_expired"
    expect refusal(crew.authorize(pile_a)) == "409 cleaning_expired"

    expect crew.pass(pile_a, "cleaning").text_at("status") == "awaiting_authorization"
    expect crew.authorize(pile_a).is_time_near("hole.cleaning_expires_at", 4h)
    expect crew.tester.get("{pile_a}/history").int_at("items.size") == 6
  })
}

test "only an inspector signs a stop, and a failed one is kept with its reason" with scenarios {
  with_pier(crew => {
    crew.prepare(pile_a)
    failed = `{"stop":"cage","passed":false,"note":"spacers missing"}`
    expect refusal(crew.engineer.post("{pile_a}/inspections", failed)) == "403 wrong_role"
    expect crew.inspector.post("{pile_a}/inspections", failed).text_at("status") == "awaiting_cage"
    expect crew.tester.get("{pile_a}/history").text_at("items.5.note") == "spacers missing"

    for unclear in [
      `{"stop":"cage"}`,
      `{"stop":"drilling","passed":true}`,
      `{"stop":"cage","passed":true,"x":1}`,
    ] {
      expect crew.inspector.post("{pile_a}/inspections", unclear).status() == 400
    }

    expect crew.pass("/piers/P1/piles/Z", "drilling").status() == 404
  })
}

test "the first truck needs an authorization that hasn't lapsed" with scenarios {
  with_pier(crew => {
    expect refusal(crew.log(pile_a, 1, truck_a)) == "409 drilling_unsigned"
    crew.prepare(pile_a)
    wait(4h)
    expect refusal(crew.log(pile_a, 1, truck_a)) == "409 cleaning_expired"
    _ = crew.pass(pile_a, "cleaning")
    expect refusal(crew.log(pile_a, 1, truck_a)) == "409 not_authorized"
    _ = crew.authorize(pile_a)
    expect crew.log(pile_a, 1, truck_a).text_at("status") == "pouring"

    // Once there's concrete on the bottom, the cleaning has done its job.
    wait(5h)
    expect crew.log(pile_a, 2, truck_z).int_at("pour.level_mm") == 1_000
    expect refusal(crew.pass(pile_a, "cleaning")) == "409 wrong_stage"
  })
}

test "a sounding before any concrete is refused, and changes nothing" with scenarios {
  with_pier(crew => {
    crew.prepare(pile_a)
    history = crew.tester.get("{pile_a}/history").body
    expect refusal(crew.log(pile_a, 1, opening_sounding)) == "409 no_concrete_yet"
    expect crew.tester.get(pile_a).text_at("status") == "authorized"
    expect crew.tester.get("{pile_a}/trucks").json_at("trucks") == "[]"
    expect crew.tester.get("{pile_a}/history").body == history
    expect findings_in(crew.log(pile_a, 1, truck_a)) == ""
  })
}

test "a sounding doesn't let concrete in on an expired cleaning" with scenarios {
  with_pier(crew => {
    crew.prepare(pile_a)
    wait(10m)
    expect refusal(crew.log(pile_a, 1, opening_sounding)) == "409 no_concrete_yet"
    wait(3h + 55m)
    expect refusal(crew.log(pile_a, 2, truck_a)) == "409 cleaning_expired"
    expect refusal(crew.log(pile_a, 1, truck_a)) == "409 cleaning_expired"

    expect crew.pass(pile_a, "cleaning").status() == 201
    expect crew.authorize(pile_a).status() == 201
    expect crew.log(pile_a, 1, truck_a).status() == 201
  })
}

test "a sounding before any concrete is refused for any other fault that it has" with scenarios {
  with_pier(crew => {
    expect refusal(crew.log(pile_a, 1, opening_sounding)) == "409 drilling_unsigned"
    crew.prepare(pile_a)
    expect refusal(crew.log(pile_a, 2, opening_sounding)) == "409 out_of_sequence"
    expect refusal(crew.log(pile_a, 1, (0, 20_001, 19_700))) == "409 below_bottom"
    wait(4h)
    expect refusal(crew.log(pile_a, 1, opening_sounding)) == "409 cleaning_expired"
    _ = crew.pass(pile_a, "cleaning")
    expect refusal(crew.log(pile_a, 1, opening_sounding)) == "409 not_authorized"
    _ = crew.reject(pile_a, ["A1"])
    expect refusal(crew.log(pile_a, 1, opening_sounding)) == "409 pile_rejected"
  })
}

test "the log gives the pile's width at each depth" with scenarios {
  with_pier(crew => {
    crew.prepare(pile_a)
    _ = crew.log(pile_a, 1, steady_truck(1))
    expect crew.log(pile_a, 2, steady_truck(2, 2_000)).int_at("pour.volume_litres") == 5_500

    log = crew.designer.get("{pile_a}/trucks")
    expect log.int_at("trucks.0.width_mm") == 1_055
    expect log.json_at("trucks.1.filled") == `{"from_mm":12000,"to_mm":16000}`
    expect crew.designer.get("{pile_a}/width?depth_mm=14000").body == `{"width_mm":797}`
    expect crew.designer.get("{pile_a}/width?depth_mm=5000").body == `{"width_mm":null}`
  })
}

test "a truck that's sent twice at once is logged once" with scenarios {
  with_pier(crew => {
    crew.prepare(pile_a)
    statuses =
      simulate(only: [], () => tasks.map_index(2, _ => crew.log(pile_a, 1, truck_a).status()))
    expect statuses.sorted() == [201, 409]
    expect crew.tester.get(pile_a).int_at("pour.trucks") == 1
  })
}

test "a failed inspection that races with the first truck never lets both through" with scenarios {
  with_pier(crew => {
    crew.prepare(pile_a)
    outcomes = simulate(only: [], () => tasks.map_index(2, i => {
      reply = if i == 0 {
        crew.inspector.post("{pile_a}/inspections", `{"stop":"cleaning","passed":false}`)
      } else {
        crew.log(pile_a, 1, truck_a)
      }

      if reply.status() == 201 { "taken" } else { refusal(reply) }
    }))

    if crew.tester.get(pile_a).text_at("status") == "pouring" {
      expect outcomes == ["409 wrong_stage", "taken"]
    } else {
      expect outcomes == ["taken", "409 cleaning_unsigned"]
    }
  })
}

test "a pile with a clean log needs only the designer's word" with scenarios {
  with_pier(crew => {
    expect refusal(crew.accept(pile_a)) == "409 wrong_stage"
    expect refusal(crew.report(pile_a, "sound", 0, 20_000)) == "409 wrong_stage"
    expect crew.cast(pile_a, steady_trucks()).text_at("status") == "awaiting_decision"
    expect refusal(crew.log(pile_a, 5, steady_truck(5))) == "409 wrong_stage"
    expect crew.accept(pile_a).text_at("status") == "accepted"
    expect refusal(crew.accept(pile_a)) == "409 already_accepted"
  })
}

// The other scenes read these two lists through `findings_in` and `doubts_in`.
test "a finding has just its sign and its span, and a doubt its need and its span" with scenarios {
  with_pier(crew => {
    finished = crew.cast(pile_a, steady_trucks(short: [2]))
    expect finished.json_at("findings")
      == `[{"sign":"too_little_concrete","span":{"from_mm":12000,"to_mm":16000}}]`
    expect finished.json_at("doubts")
      == `[{"need":"test_of_suspect","span":{"from_mm":12000,"to_mm":16000}}]`
  })
}

test "two short trucks in a row make one range, which one test has to cover" with scenarios {
  with_pier(crew => {
    finished = crew.cast(pile_a, steady_trucks(short: [2, 3]))
    expect findings_in(finished)
      == "too_little_concrete 12000-16000, too_little_concrete 8000-12000"
    expect doubts_in(finished) == "test_of_suspect 8000-16000"

    _ = crew.report(pile_a, "sound", 8_000, 12_000)
    expect crew.report(pile_a, "sound", 12_000, 16_000).text_at("status") == "in_doubt"
    expect refusal(crew.report(pile_a, "sound", 8_000, 20_001)) == "409 below_bottom"
    expect crew.report(pile_a, "sound", 16_000, 8_000).status() == 400
    expect refusal(crew.accept(pile_a)) == "409 doubts_remain"

    _ = crew.report(pile_a, "sound", 8_000, 16_000)
    expect crew.accept(pile_a).status() == 201
    kill()
    start([])
    expect crew.tester.get(pile_a).text_at("status") == "accepted"
  })
}

test "a pulled pipe is reported at once, and a pour that stops short is in doubt" with scenarios {
  with_pier(crew => {
    crew.prepare(pile_a)
    _ = crew.log(pile_a, 1, steady_truck(1))
    expect findings_in(crew.log(pile_a, 2, (3_500, 12_000, 15_000))) == "unburied_pipe 12000-16000"
    expect doubts_in(crew.finish(pile_a)) == "test_of_suspect 2000-16000"
  })
}

test "a sounding doesn't hide a long pause" with scenarios {
  with_pier(crew => {
    expect crew.findings_after(pile_a, [(5m, truck_a), (50m, sounding), (50m, truck_z)])
      == ["", "", "long_pause 1000-16000"]
    expect crew.finish(pile_a).text_at("status") == "in_doubt"
    expect refusal(crew.accept(pile_a)) == "409 doubts_remain"
    _ = crew.report(pile_a, "sound", 1_000, 15_999)
    expect refusal(crew.accept(pile_a)) == "409 doubts_remain"
    _ = crew.report(pile_a, "sound", 1_000, 16_000)
    expect crew.accept(pile_a).status() == 201
  })
}

test "a sounding after the last truck doesn't make up a long pause" with scenarios {
  with_pier(crew => {
    expect crew.findings_after(pile_a, [(5m, truck_a), (30m, truck_z), (85m, (0, 1_000, 16_000))])
      == ["", "", ""]
    _ = crew.finish(pile_a)
    expect crew.accept(pile_a).status() == 201
  })
}

test "a long pause is reported once, by the truck that ends it and not by a sounding"
    with scenarios {
  with_pier(crew => {
    expect crew.findings_after(pile_a, [(5m, truck_a), (70m, sounding), (5m, truck_z)])
      == ["", "", "long_pause 1000-16000"]
  })
}

test "a sounding is kept, and checked for an unburied pipe and a fall" with scenarios {
  with_pier(crew => {
    expect crew.findings_after(pile_a, [(5m, truck_a), (20m, (0, 13_400, 14_000))])
      == ["", "unburied_pipe 13000-14000, level_fell 13000-20000"]
    expect crew.tester.get(pile_a).int_at("pour.level_mm") == 13_400
    expect crew.tester.get("{pile_a}/trucks").int_at("trucks.1.number") == 2
    expect crew.tester.get("{pile_a}/history").int_at("items.6.event.volume_litres") == 0
  })
}

test "a fall in the level, and a pipe's tip below the surface, are in the range to test"
    with scenarios {
  readings: List<(Measured, Measured, Int, Int)> = [
    // The level falls, with the pipe well buried.
    ((0, 13_400, 19_700), truck_z, 13_000, 20_000),
    // The pipe is a millimetre too high, which puts the next truck in doubt too.
    ((3_500, 9_000, 14_999), truck_z, 1_000, 16_000),
    ((3_500, 9_000, 14_999), (7_000, 1_000, 12_000), 1_000, 14_999),
  ]
  (measured, last, from_mm, to_mm) = each(readings)
  with_pier(crew => {
    _ = crew.findings_after(pile_a, [(5m, truck_a), (5m, measured), (5m, last)])
    expect crew.finish(pile_a).int_at("doubts.size") == 1
    _ = crew.report(pile_a, "sound", from_mm + 1, 20_000)
    _ = crew.report(pile_a, "sound", 0, to_mm - 1)
    expect refusal(crew.accept(pile_a)) == "409 doubts_remain"
    _ = crew.report(pile_a, "sound", from_mm, to_mm)
    expect crew.accept(pile_a).status() == 201
  })
}

test "a pulled pipe that a sounding logs puts the next truck in doubt" with scenarios {
  with_pier(crew => {
    finished = crew.cast(pile_a, [truck_a, (0, 13_000, 12_000), truck_z])
    expect findings_in(finished) == "unburied_pipe 13000-13000, unburied_pipe 1000-16000"
    expect doubts_in(finished) == "test_of_suspect 1000-16000"
    _ = crew.report(pile_a, "sound", 13_000, 13_000)
    expect refusal(crew.accept(pile_a)) == "409 doubts_remain"
    _ = crew.report(pile_a, "sound", 1_000, 16_000)
    expect crew.accept(pile_a).status() == 201
  })
}

test "a pulled pipe's doubt outlasts a good sounding, and ends with the next truck" with scenarios {
  cases: List<(Int, Text, Text)> = [
    (14_999, "unburied_pipe 13000-14999, unburied_pipe 7000-16000", "test_of_suspect 7000-16000"),
    (15_000, "", ""),
  ]
  (pipe, findings, doubts) = each(cases)
  with_pier(crew => {
    finished = crew.cast(pile_a, [
      truck_a,
      (0, 13_000, pipe),
      sounding,
      (5_000, 7_000, 16_000),
      (5_000, 1_000, 10_000),
    ])
    expect findings_in(finished) == findings and doubts_in(finished) == doubts
  })
}

test "a truck that doesn't raise the level needs a test down to the pipe's tip" with scenarios {
  cases: List<(Int, Text, Int)> = [
    (13_000, "no_rise 13000-16000", 16_000),
    (13_100, "level_fell 13000-20000, no_rise 13000-16000", 20_000),
  ]
  (level, findings, to_mm) = each(cases)
  with_pier(crew => {
    finished = crew.cast(pile_a, [truck_a, (6_000, level, 16_000), truck_z])
    expect findings_in(finished) == findings
    expect doubts_in(finished) == "test_of_suspect 13000-{to_mm}"
    _ = crew.report(pile_a, "sound", 13_000, to_mm - 1)
    expect refusal(crew.accept(pile_a)) == "409 doubts_remain"
    _ = crew.report(pile_a, "sound", 13_000, to_mm)
    expect crew.accept(pile_a).status() == 201
  })
}

test "a truck with no rise and an unburied pipe puts the next truck in doubt too" with scenarios {
  with_pier(crew => {
    finished = crew.cast(pile_a, [truck_a, (500, 13_000, 12_000), truck_z])
    expect findings_in(finished)
      == "unburied_pipe 13000-13000, no_rise 13000-13000, unburied_pipe 1000-16000"
    expect doubts_in(finished) == "test_of_suspect 1000-16000"
  })
}

test "a truck may overflow the pile once the level has reached the cutoff" with scenarios {
  with_pier(crew => {
    expect findings_in(crew.cast(pile_a, [truck_a, (10_000, 2_000, 16_000), (2_000, 2_000, 5_000)]))
      == ""
    expect crew.accept(pile_a).status() == 201
  })
}

test "a truck that leaves the level a millimetre below the cutoff, with no rise, has vanished"
    with scenarios {
  with_pier(crew => {
    finished = crew.cast(pile_a, [truck_a, (10_000, 2_001, 16_000), (2_000, 2_001, 5_000)])
    expect findings_in(finished) == "no_rise 2001-5000, below_cutoff 2000-2001"
    expect doubts_in(finished) == "test_of_suspect 2000-5000"
  })
}

test "first concrete that's dropped through the slurry needs a test down to the bottom"
    with scenarios {
  with_pier(crew => {
    expect findings_in(crew.cast(pile_a, [(15_000, 1_000, 3_000)])) == "unburied_pipe 1000-20000"
    _ = crew.report(pile_a, "sound", 1_000, 19_999)
    expect refusal(crew.accept(pile_a)) == "409 doubts_remain"
    _ = crew.report(pile_a, "sound", 1_000, 20_000)
    expect crew.accept(pile_a).status() == 201
  })
}

fn tolerance_of(pile: Reply) -> Int { pile.int_at("design.level_tolerance_mm") }

test "a design may have a tolerance of up to 500 mm, which a replacement doesn't inherit"
    with scenarios {
  with_pier(crew => {
    plan_c = plan("C").replace("}}", `,"level_tolerance_mm":500}}`)
    for wrong in ["501", "-1", "0.5"] {
      expect crew.designer.post("/piers/P1/piles", plan_c.replace("500", wrong)).status() == 400
    }

    expect tolerance_of(crew.designer.post("/piers/P1/piles", plan_c)) == 500
    _ = crew.reject("/piers/P1/piles/C", ["C1"])
    expect tolerance_of(crew.tester.get("/piers/P1/piles/C1")) == 0
  })
}

test "the designer sets a tolerance anew until the log has a reading" with scenarios {
  with_pier(crew => {
    crew.prepare(pile_a)
    noted = `{"level_tolerance_mm":200,"note":"thick slurry"}`
    expect refusal(crew.engineer.post("{pile_a}/tolerance", noted)) == "403 wrong_role"
    for mm in [501, -1] { expect crew.set_tolerance(pile_a, mm).status() == 400 }
    expect crew.designer.post("{pile_a}/tolerance", `{}`).status() == 400
    expect crew.set_tolerance(pile_a, 500).status() == 201
    pile = crew.designer.post("{pile_a}/tolerance", noted)
    expect pile.status() == 201 and pile.text_at("status") == "authorized"
    expect tolerance_of(pile) == 200

    history = crew.tester.get("{pile_a}/history")
    expect history.int_at("items.size") == 7
    expect history.int_at("items.0.event.level_tolerance_mm") == 0
    expect history.json_at("items.5.event") == `{"type":"tolerance_set","level_tolerance_mm":500}`
    expect history.json_at("items.6.event") == `{"type":"tolerance_set","level_tolerance_mm":200}`
    expect history.text_at("items.6.note") == "thick slurry"

    expect crew.log(pile_a, 1, truck_a).status() == 201
    expect refusal(crew.set_tolerance(pile_a, 300)) == "409 wrong_stage"
    kill()
    start([])
    expect tolerance_of(crew.tester.get(pile_a)) == 200
  })
}

test "setting a tolerance doesn't renew the cleaning, and the same one is taken again"
    with scenarios {
  with_pier(crew => {
    crew.prepare(pile_a)
    wait(3h)
    for _ in 0..2 {
      expect crew.set_tolerance(pile_a, 200).text_at("status") == "authorized"
    }

    expect crew.tester.get("{pile_a}/history").int_at("items.size") == 7
    wait(1h)
    expect refusal(crew.log(pile_a, 1, truck_a)) == "409 cleaning_expired"
  })
}

test "a pile that's finished, rejected or missing takes no tolerance" with scenarios {
  with_pier(crew => {
    _ = crew.cast(pile_a, steady_trucks(short: [2]))
    expect refusal(crew.set_tolerance(pile_a, 500)) == "409 wrong_stage"
    for (pile, replacement) in [(pile_a, "A1"), (pile_b, "B1")] {
      _ = crew.reject(pile, [replacement])
      expect refusal(crew.set_tolerance(pile, 500)) == "409 pile_rejected"
    }

    expect crew.set_tolerance("/piers/P1/piles/Z", 500).status() == 404
  })
}

test "a tolerance that races with the first truck is taken only if it came first" with scenarios {
  with_pier(crew => {
    crew.prepare(pile_a)
    outcomes = simulate(only: [], () => tasks.map_index(2, i => {
      reply = if i == 0 { crew.set_tolerance(pile_a, 200) } else { crew.log(pile_a, 1, truck_a) }
      if reply.status() == 201 { "{tolerance_of(reply)}" } else { refusal(reply) }
    }))

    if tolerance_of(crew.tester.get(pile_a)) == 200 {
      expect outcomes == ["200", "200"]
    } else {
      expect outcomes == ["409 wrong_stage", "0"]
    }
  })
}

test "a truck that's short by no more than the tolerance needs no test, even after a restart"
    with scenarios {
  with_tolerance(crew => {
    _ = crew.findings_after(pile_a, [(5m, truck_a)])
    kill()
    start([])
    _ = crew.log(pile_a, 2, (2_985, 9_000, 16_000))
    _ = crew.log(pile_a, 3, (7_000, 1_000, 12_000))
    expect findings_in(crew.finish(pile_a)) == ""
    expect crew.tester.get("{pile_a}/width?depth_mm=11000").body == `{"width_mm":974}`
    expect crew.accept(pile_a).status() == 201
  })
}

test "short runs that overlap make one range, which one test has to cover" with scenarios {
  with_tolerance(crew => {
    finished = crew.cast(pile_a, [
      truck_a,
      (3_000, 9_000, 16_000),
      (3_000, 5_000, 12_000),
      (3_000, 1_000, 8_000),
    ])
    expect findings_in(finished) == "too_little_concrete 5000-13000, too_little_concrete 1000-9000"
    expect doubts_in(finished) == "test_of_suspect 1000-13000"
    _ = crew.report(pile_a, "sound", 5_000, 13_000)
    _ = crew.report(pile_a, "sound", 1_000, 9_000)
    expect refusal(crew.accept(pile_a)) == "409 doubts_remain"
    _ = crew.report(pile_a, "sound", 1_000, 13_000)
    expect crew.accept(pile_a).status() == 201
  })
}

test "a short run shows as soon as its last truck is logged" with scenarios {
  short = "too_little_concrete 4000-13000"
  with_tolerance(crew => {
    expect crew.findings_after(pile_a, [
      (5m, truck_a),
      (5m, (3_000, 9_000, 16_000)),
      (5m, (911, 8_000, 12_000)),
      (5m, (3_000, 4_000, 11_000)),
      (5m, (3_000, 1_000, 7_000)),
    ]) == ["", "", "", short, short]
  })
}

test "a sounding that's higher by no more than the tolerance shows no width" with scenarios {
  with_tolerance(crew => {
    expect findings_in(crew.cast(pile_a, [truck_a, (0, 12_800, 16_000), truck_z])) == ""
    log = crew.tester.get("{pile_a}/trucks")
    expect not log.json_at("trucks.1").contains("filled")
    expect not log.json_at("trucks.1").contains("width_mm")
    expect log.json_at("trucks.2.filled") == span_json(1_000, 12_800).finish()
    expect crew.tester.get("{pile_a}/width?depth_mm=12900").body == `{"width_mm":null}`
  })
}

test "a rise within the tolerance doesn't use up a pulled pipe's doubt" with scenarios {
  with_tolerance(crew => {
    finished = crew.cast(pile_a, [truck_a, (0, 13_000, 12_000), (1, 12_999, 16_000), truck_z])
    expect findings_in(finished)
      == "unburied_pipe 13000-13000, unburied_pipe 12999-16000, no_rise 12999-16000, "
        + "unburied_pipe 1000-16000"
    expect doubts_in(finished) == "test_of_suspect 1000-16000"
  })
}

test "a good pour that's sounded with the pipe out needs no test, and is shown as it was logged"
    with scenarios {
  with_tolerance(crew => {
    _ = crew.cast(pile_a, [truck_a, truck_z, (0, 1_100, pipe_out)])
    expect crew.accept(pile_a).status() == 201
    crew.cast_and_accept(pile_b)
    expect crew.release().status() == 201

    if each(false, true) {
      kill()
      start([])
    }

    pile = crew.tester.get(pile_a)
    expect pile.text_at("status") == "accepted" and crew.may_proceed()
    expect findings_in(pile) == "" and doubts_in(pile) == ""
    expect pile.json_at("pour")
      == `{"bottom_mm":20000,"level_mm":1100,"trucks":3,"volume_litres":16000}`

    (log, history) = (crew.tester.get("{pile_a}/trucks"), crew.tester.get("{pile_a}/history"))
    for index, fields in [
      `"number":1,"volume_litres":6000,"level_mm":13000,"pipe_mm":19700`,
      `"number":2,"volume_litres":10000,"level_mm":1000,"pipe_mm":16000`,
      `"number":3,"volume_litres":0,"level_mm":1100,"pipe_out":true`,
    ] {
      expect log.json_at("trucks.{index}").starts_with(`{` + fields + `,"at":`)
      expect history.json_at("items.{6 + index}.event") == `{"type":"poured",` + fields + "}"
    }
  })
}

test "after a restart, a pour takes pipe_out, and one that gave a pipe_mm of 0 stays in doubt"
    with scenarios {
  with_tolerance(crew => {
    finished = crew.cast(pile_a, [truck_a, truck_z, (0, 1_100, 0)])
    expect doubts_in(finished) == "test_of_suspect 1000-1100"
    _ = crew.set_tolerance(pile_b, 200)
    crew.prepare(pile_b)
    _ = crew.log(pile_b, 1, truck_a)
    _ = crew.log(pile_b, 2, truck_z)
    kill()
    start([])

    expect crew.tester.get(pile_a).body == finished.body
    expect crew.log(pile_b, 3, (0, 1_100, pipe_out)).text_at("status") == "pouring"
    _ = crew.finish(pile_b)
    expect crew.accept(pile_b).status() == 201
  })
}

test "a top that sank with the pipe out isn't accepted until that's tested" with scenarios {
  cases: List<(List<Int>, Text, Int, Int)> = [
    ([1_100, 1_201], "level_fell 1000-20000", 1_000, 20_000),
    ([2_500], "level_fell 1000-20000, below_cutoff 2000-2500", 1_000, 20_000),
  ]
  (levels, findings, from_mm, to_mm) = each(cases)
  with_tolerance(crew => {
    finished = crew.cast(pile_a, [truck_a, truck_z] + levels.map(level => (0, level, pipe_out)))
    expect findings_in(finished) == findings
    expect doubts_in(finished) == "test_of_suspect {from_mm}-{to_mm}"
    expect refusal(crew.accept(pile_a)) == "409 doubts_remain"
    _ = crew.report(pile_a, "sound", from_mm, to_mm)
    expect crew.accept(pile_a).status() == 201
  })
}

test "a top that sank isn't cleared by a test of the space that it left" with scenarios {
  with_pier(crew => {
    finished = crew.cast(pile_a, [truck_a, truck_z, (0, 1_900, pipe_out)])
    _ = crew.report(pile_a, "sound", 1_000, 1_900)
    expect refusal(crew.accept(pile_a)) == "409 doubts_remain"
    expect findings_in(finished) == "level_fell 1000-20000"
    _ = crew.report(pile_a, "sound", 1_000, 20_000)
    expect crew.accept(pile_a).status() == 201
  })
}

test "concrete that follows a sounding with the pipe out needs a test" with scenarios {
  with_tolerance(crew => {
    finished = crew.cast(pile_a, [truck_a, (0, 13_000, pipe_out), truck_z])
    expect findings_in(finished) == "unburied_pipe 1000-16000"
    expect refusal(crew.accept(pile_a)) == "409 doubts_remain"
    _ = crew.report(pile_a, "sound", 1_000, 16_000)
    expect crew.accept(pile_a).status() == 201
  })
}

test "concrete that follows a pulled pipe needs a test, even if it only overflows" with scenarios {
  cases: List<(Depth?, Text)> = [
    (pipe_out, "unburied_pipe 1000-16000"),
    (0, "unburied_pipe 1000-1000, unburied_pipe 1000-16000"),
  ]
  (pipe, findings) = each(cases)
  with_pier(crew => {
    finished = crew.cast(pile_a, [truck_a, truck_z, (0, 1_000, pipe), (5_000, 1_000, 16_000)])
    expect refusal(crew.accept(pile_a)) == "409 doubts_remain"
    expect findings_in(finished) == findings
    expect doubts_in(finished) == "test_of_suspect 1000-16000"
    _ = crew.report(pile_a, "sound", 1_000, 16_000)
    expect crew.accept(pile_a).status() == 201
  })
}

test "a pipe that's pulled during a clear rise puts the next truck in doubt" with scenarios {
  with_pier(crew => {
    finished = crew.cast(pile_a, [truck_a, (4_000, 9_000, 0), (7_000, 1_000, 16_000)])
    _ = crew.report(pile_a, "sound", 9_000, 13_000)
    expect refusal(crew.accept(pile_a)) == "409 doubts_remain"
    expect findings_in(finished) == "unburied_pipe 9000-13000, unburied_pipe 1000-16000"
    expect doubts_in(finished) == "test_of_suspect 1000-16000"
    _ = crew.report(pile_a, "sound", 1_000, 16_000)
    expect crew.accept(pile_a).status() == 201
  })
}

test "a truck that only inherits a pulled pipe's doubt doesn't start it again" with scenarios {
  with_pier(crew => {
    finished =
      crew.cast(pile_a, [truck_a, (4_000, 9_000, 0), (3_500, 5_000, 12_000), (3_500, 1_000, 8_000)])
    expect findings_in(finished) == "unburied_pipe 9000-13000, unburied_pipe 5000-12000"
    expect doubts_in(finished) == "test_of_suspect 5000-13000"
  })
}

test "pipe_out is taken only in place of pipe_mm, for a sounding that follows concrete"
    with scenarios {
  with_tolerance(crew => {
    crew.prepare(pile_a)
    expect refusal(crew.log(pile_a, 1, (0, 20_000, pipe_out))) == "409 no_concrete_yet"
    _ = crew.log(pile_a, 1, truck_a)
    _ = crew.log(pile_a, 2, truck_z)

    history = crew.tester.get("{pile_a}/history").body
    expect crew.log(pile_a, 3, (500, 400, pipe_out)).status() == 400
    expect refusal(crew.log(pile_a, 4, (0, 1_000, pipe_out))) == "409 out_of_sequence"
    expect refusal(crew.log(pile_a, 3, (0, 20_001, pipe_out))) == "409 below_bottom"

    opening = `{"number":3,"volume_litres":0,"level_mm":1000`
    for ending in [
      `,"pipe_out":true,"pipe_mm":0}`,
      `}`,
      `,"pipe_out":false}`,
      `,"pipe_mm":null}`,
      `,"pipe_mm":16000,"pipe_out":null}`,
    ] {
      expect crew.engineer.post("{pile_a}/trucks", opening + ending).status() == 400
    }

    expect crew.tester.get("{pile_a}/history").body == history

    taken = crew.engineer.post("{pile_a}/trucks", opening + `,"pipe_mm":16000,"pipe_out":false}`)
    expect taken.int_at("pour.trucks") == 3
    for list in ["trucks", "history"] {
      expect not crew.tester.get("{pile_a}/{list}").contains("pipe_out")
    }
  })
}

test "a defect reopens an accepted pile, and a sound test doesn't" with scenarios {
  with_pier(crew => {
    _ = crew.cast(pile_a, steady_trucks())
    _ = crew.accept(pile_a)
    expect crew.report(pile_a, "sound", 0, 20_000).text_at("status") == "accepted"
    expect crew.report(pile_a, "defect", 5_000, 6_000).text_at("status") == "in_doubt"
    expect crew.report(pile_a, "sound", 5_000, 6_000).text_at("status") == "awaiting_decision"
  })
}

test "a neck is found, repaired, tested again and accepted" with scenarios {
  with_pier(crew => {
    _ = crew.cast(pile_a, steady_trucks(short: [2]))
    _ = crew.report(pile_a, "defect", 13_000, 14_000)
    expect refusal(crew.order_repair(pile_a, 12_500, 20_001)) == "409 below_bottom"
    expect crew.order_repair(pile_a, 12_500, 14_500).int_at("doubts.2.repair") == 1
    expect refusal(crew.accept(pile_a)) == "409 doubts_remain"

    repaired = crew.engineer.post("{pile_a}/repairs", `{"repair":1,"note":"pressure grouted"}`)
    expect repaired.text_at("doubts.2.need") == "retest_of_repair"
    expect refusal(crew.accept(pile_a)) == "409 doubts_remain"

    _ = crew.report(pile_a, "sound", 12_000, 16_000)
    expect crew.accept(pile_a).text_at("status") == "accepted"
    expect crew.order_repair(pile_a, 2_000, 3_000).text_at("status") == "in_doubt"
  })
}

test "a rejected pile is closed, and its replacements start from the beginning" with scenarios {
  with_pier(crew => {
    _ = crew.cast(pile_a, steady_trucks(short: [2]))
    expect crew.reject(pile_a, ["A1", "A2"]).json_at("replaced_by") == `["A1","A2"]`
    expect crew.tester.get("/piers/P1/piles/A2").text_at("status") == "awaiting_drilling"
    expect refusal(crew.report(pile_a, "sound", 0, 20_000)) == "409 pile_rejected"
    expect refusal(crew.accept(pile_a)) == "409 pile_rejected"
    expect refusal(crew.reject(pile_a, ["A3"])) == "409 pile_rejected"
  })
}

test "a rejection without a new pile changes nothing" with scenarios {
  with_pier(crew => {
    expect crew.reject(pile_a, []).status() == 400
    expect refusal(crew.reject(pile_a, ["A1", "B"])) == "409 name_taken"
    expect crew.tester.get(pile_a).text_at("status") == "awaiting_drilling"
    expect crew.tester.get("/piers/P1").int_at("piles.size") == 2
    expect crew.tester.get("{pile_a}/history").int_at("items.size") == 1
  })
}

// This runs many times, each with a different crash, power loss or disk fault inside `simulate`.
test "whatever fails, an acknowledged truck is kept and a retry doesn't log it twice"
    with scenarios {
  with_pier(crew => {
    crew.prepare(pile_a)
    reply = simulate(() => crew.log(pile_a, 1, truck_a))

    is_logged = crew.tester.get("{pile_a}/trucks").int_at("trucks.size") == 1
    if reply.end is :status(201) { expect is_logged }
    expect crew.log(pile_a, 1, truck_a).status() == if is_logged { 409 } else { 201 }
    expect crew.tester.get("{pile_a}/history").int_at("items.size") == 6
  })
}

test "a pile's history comes a page at a time, and its log all at once" with scenarios {
  with_pier(crew => {
    _ = crew.cast(pile_a, [truck_a, truck_z])
    first = crew.tester.get("{pile_a}/history?limit=5")
    expect texts_in(first, "items", "event.type")
      == ["designed", "inspected", "inspected", "inspected", "authorized"]
    last = crew.tester.get("{pile_a}/history?limit=5&from={first.text_at("next").percent_encode()}")
    expect texts_in(last, "items", "event.type") == ["poured", "poured", "pour_finished"]

    log = crew.tester.get("{pile_a}/trucks?limit=1")
    expect log.int_at("trucks.size") == 2
    expect log.int_at("trucks.0.width_mm") == 1_044 and log.int_at("trucks.1.width_mm") == 1_030
  })
}

test "the design says how deep the pipe has to be buried" with scenarios {
  cases: List<(Int, Text)> = [(3_000, ""), (3_001, "unburied_pipe 1000-16000")]
  (burial, findings) = each(cases)
  with_pier(crew => {
    crew.prepare_pile_c(`"min_burial_mm":` + "{burial}")
    _ = crew.log(pile_c, 1, truck_a)
    expect findings_in(crew.log(pile_c, 2, truck_z)) == findings
  })
}

test "the design says how long a cleaning lasts" with scenarios {
  is_late = each(false, true)
  with_pier(crew => {
    crew.prepare_pile_c(short_times)
    wait(if is_late { 30m } else { 30m - 1s })
    reply = crew.log(pile_c, 1, truck_a)
    if is_late {
      expect refusal(reply) == "409 cleaning_expired"
    } else {
      expect reply.status() == 201
    }
  })
}

test "the design says how long a pause may be" with scenarios {
  cases: List<(Duration, Text)> = [(10m - 1s, ""), (10m + 1s, "long_pause 1000-16000")]
  (pause, findings) = each(cases)
  with_pier(crew => {
    crew.prepare_pile_c(short_times)
    _ = crew.log(pile_c, 1, truck_a)
    wait(pause)
    expect findings_in(crew.log(pile_c, 2, truck_z)) == findings
  })
}

test "repairs that touch are two doubts, and each needs a test once it's done" with scenarios {
  with_pier(crew => {
    _ = crew.cast(pile_a, [truck_a, truck_z])
    _ = crew.order_repair(pile_a, 5_000, 6_000)
    ordered = crew.order_repair(pile_a, 6_000, 7_000)
    expect doubts_in(ordered) == "repair 5000-6000, repair 6000-7000"
    expect ordered.int_at("doubts.0.repair") == 1 and ordered.int_at("doubts.1.repair") == 2

    _ = crew.finish_repair(pile_a, 2)
    expect doubts_in(crew.report(pile_a, "sound", 2_000, 20_000)) == "repair 5000-6000"
    expect doubts_in(crew.finish_repair(pile_a, 1)) == "retest_of_repair 5000-6000"
    expect refusal(crew.accept(pile_a)) == "409 doubts_remain"
    _ = crew.report(pile_a, "sound", 5_000, 6_000)
    expect crew.accept(pile_a).status() == 201
  })
}

test "a pile that's rejected during its pour keeps its log, and takes no more" with scenarios {
  with_server(() => {
    crew = hire_crew()
    _ = crew.add_pier("P1", ["A"])
    crew.prepare(pile_a)
    _ = crew.log(pile_a, 1, truck_a)
    _ = crew.log(pile_a, 2, (6_000, 13_000, 16_000))
    expect crew.reject(pile_a, ["A1"]).status() == 201

    pile = crew.tester.get(pile_a)
    expect pile.text_at("status") == "rejected"
    expect findings_in(pile) == "no_rise 13000-16000" and doubts_in(pile) == ""
    expect crew.tester.get("{pile_a}/trucks").int_at("trucks.size") == 2
    expect crew.tester.get("{pile_a}/width?depth_mm=15000").int_at("width_mm") == 1_044
    expect refusal(crew.log(pile_a, 3, truck_z)) == "409 pile_rejected"
    expect refusal(crew.finish(pile_a)) == "409 pile_rejected"

    pier = crew.tester.get("/piers/P1")
    expect pier.json_at("piles")
      == `[{"name":"A","status":"rejected"},{"name":"A1","status":"awaiting_drilling"}]`
    expect pier.json_at("waiting_for") == `["A1"]`
  })
}

test "a hole that's drilled deeper passes each stop again, and is read from its new bottom"
    with scenarios {
  with_pier(crew => {
    crew.prepare(pile_a)
    deeper = `{"stop":"drilling","passed":true,"depth_mm":20600}`
    expect crew.inspector.post("{pile_a}/inspections", deeper).text_at("status")
      == "awaiting_cleaning"
    expect crew.pass(pile_a, "cleaning").text_at("status") == "awaiting_cage"
    _ = crew.pass(pile_a, "cage")
    _ = crew.authorize(pile_a)
    expect findings_in(crew.log(pile_a, 1, truck_a)) == "unburied_pipe 13000-20600"
    expect crew.tester.get("{pile_a}/width?depth_mm=20600").int_at("width_mm") == 1_002
  })
}

test "a note may have 4,000 bytes, and is kept as it was written" with scenarios {
  longest = "ক".repeat(1_333) + "."
  expect longest.size == 4_000
  with_pier(crew => {
    cases: List<(Text, Int)> = [(longest, 201), (longest + ".", 400)]
    for (note, status) in cases {
      body = json.object().put("stop", "cage").put("passed", false).put("note", note)
      expect crew.inspector.post("{pile_a}/inspections", body.finish()).status() == status
    }

    history = crew.tester.get("{pile_a}/history")
    expect history.int_at("items.size") == 2 and history.text_at("items.1.note") == longest
  })
}

test "a stranger can use no route, and only an admin manages people" with scenarios {
  set_time_limit(5m)
  access_test.run(with_server, set_up_customer, [:shared("/*")])
}

// This sends thousands of generated requests, and fails if one breaks a rule of the store, causes
// a panic or gets a 500.
test "no sequence of requests breaks a rule" (seed: request_search.Seed) with scenarios {
  set_time_limit(5m)
  request_search.run(with_server, seed, set_up_customer)
}
