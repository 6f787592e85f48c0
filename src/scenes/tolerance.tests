// Setting the allowance for the tape's error, and reading a log with it.
import tasks
import server/scenarios { Reply, kill, start, wait }
import ../samples { truck_a, truck_z }
import ./helpers {
  doubts_in, findings_in, pile_a, pile_b, plan, refusal, span_json, steady_trucks, with_pier,
  with_tolerance,
}

fn tolerance_of(pile: Reply) -> Int { pile.int_at("design.level_tolerance_mm") }

test "a design may have a tolerance of up to 500 mm, which a replacement doesn't inherit"
    with scenarios {
  with_pier(crew => {
    plan_c = plan("C").replace("}}", `,"level_tolerance_mm":500}}`)
    for wrong in ["501", "-1", "0.5"] {
      expect crew.designer.post("/piers/P1/piles", plan_c.replace("500", wrong)).status() == 400
    }

    expect tolerance_of(crew.designer.post("/piers/P1/piles", plan_c)) == 500
    _ = crew.reject("/piers/P1/piles/C", ["C1"])
    expect tolerance_of(crew.tester.get("/piers/P1/piles/C1")) == 0
  })
}

test "the designer sets a tolerance anew until the log has a reading" with scenarios {
  with_pier(crew => {
    crew.prepare(pile_a)
    noted = `{"level_tolerance_mm":200,"note":"thick slurry"}`
    expect refusal(crew.engineer.post("{pile_a}/tolerance", noted)) == "403 wrong_role"
    for mm in [501, -1] { expect crew.set_tolerance(pile_a, mm).status() == 400 }
    expect crew.designer.post("{pile_a}/tolerance", `{}`).status() == 400
    expect crew.set_tolerance(pile_a, 500).status() == 201
    pile = crew.designer.post("{pile_a}/tolerance", noted)
    expect pile.status() == 201 and pile.text_at("status") == "authorized"
    expect tolerance_of(pile) == 200

    history = crew.tester.get("{pile_a}/history")
    expect history.int_at("items.size") == 7
    expect history.int_at("items.0.event.level_tolerance_mm") == 0
    expect history.json_at("items.5.event") == `{"type":"tolerance_set","level_tolerance_mm":500}`
    expect history.json_at("items.6.event") == `{"type":"tolerance_set","level_tolerance_mm":200}`
    expect history.text_at("items.6.note") == "thick slurry"

    expect crew.log(pile_a, 1, truck_a).status() == 201
    expect refusal(crew.set_tolerance(pile_a, 300)) == "409 wrong_stage"
    kill()
    start([])
    expect tolerance_of(crew.tester.get(pile_a)) == 200
  })
}

test "setting a tolerance doesn't renew the cleaning, and the same one is taken again"
    with scenarios {
  with_pier(crew => {
    crew.prepare(pile_a)
    wait(3h)
    for _ in 0..2 {
      expect crew.set_tolerance(pile_a, 200).text_at("status") == "authorized"
    }

    expect crew.tester.get("{pile_a}/history").int_at("items.size") == 7
    wait(1h)
    expect refusal(crew.log(pile_a, 1, truck_a)) == "409 cleaning_expired"
  })
}

test "a pile that's finished, rejected or missing takes no tolerance" with scenarios {
  with_pier(crew => {
    _ = crew.cast(pile_a, steady_trucks(short: [2]))
    expect refusal(crew.set_tolerance(pile_a, 500)) == "409 wrong_stage"
    for (pile, replacement) in [(pile_a, "A1"), (pile_b, "B1")] {
      _ = crew.reject(pile, [replacement])
      expect refusal(crew.set_tolerance(pile, 500)) == "409 pile_rejected"
    }

    expect crew.set_tolerance("/piers/P1/piles/Z", 500).status() == 404
  })
}

test "a tolerance that races with the first truck is taken only if it came first" with scenarios {
  with_pier(crew => {
    crew.prepare(pile_a)
    outcomes = simulate(only: [], () => tasks.map_index(2, i => {
      reply = if i == 0 { crew.set_tolerance(pile_a, 200) } else { crew.log(pile_a, 1, truck_a) }
      if reply.status() == 201 { "{tolerance_of(reply)}" } else { refusal(reply) }
    }))

    if tolerance_of(crew.tester.get(pile_a)) == 200 {
      expect outcomes == ["200", "200"]
    } else {
      expect outcomes == ["409 wrong_stage", "0"]
    }
  })
}

test "a truck that's short by no more than the tolerance needs no test, even after a restart"
    with scenarios {
  with_tolerance(crew => {
    _ = crew.findings_after(pile_a, [(5m, truck_a)])
    kill()
    start([])
    _ = crew.log(pile_a, 2, (2_985, 9_000, 16_000))
    _ = crew.log(pile_a, 3, (7_000, 1_000, 12_000))
    expect findings_in(crew.finish(pile_a)) == ""
    expect crew.tester.get("{pile_a}/width?depth_mm=11000").body == `{"width_mm":974}`
    expect crew.accept(pile_a).status() == 201
  })
}

test "short runs that overlap make one range, which one test has to cover" with scenarios {
  with_tolerance(crew => {
    finished = crew.cast(pile_a, [
      truck_a,
      (3_000, 9_000, 16_000),
      (3_000, 5_000, 12_000),
      (3_000, 1_000, 8_000),
    ])
    expect findings_in(finished) == "too_little_concrete 5000-13000, too_little_concrete 1000-9000"
    expect doubts_in(finished) == "test_of_suspect 1000-13000"
    _ = crew.report(pile_a, "sound", 5_000, 13_000)
    _ = crew.report(pile_a, "sound", 1_000, 9_000)
    expect refusal(crew.accept(pile_a)) == "409 doubts_remain"
    _ = crew.report(pile_a, "sound", 1_000, 13_000)
    expect crew.accept(pile_a).status() == 201
  })
}

test "a short run shows as soon as its last truck is logged" with scenarios {
  short = "too_little_concrete 4000-13000"
  with_tolerance(crew => {
    expect crew.findings_after(pile_a, [
      (5m, truck_a),
      (5m, (3_000, 9_000, 16_000)),
      (5m, (911, 8_000, 12_000)),
      (5m, (3_000, 4_000, 11_000)),
      (5m, (3_000, 1_000, 7_000)),
    ]) == ["", "", "", short, short]
  })
}

test "a sounding that's higher by no more than the tolerance shows no width" with scenarios {
  with_tolerance(crew => {
    expect findings_in(crew.cast(pile_a, [truck_a, (0, 12_800, 16_000), truck_z])) == ""
    log = crew.tester.get("{pile_a}/trucks")
    expect not log.json_at("trucks.1").contains("filled")
    expect not log.json_at("trucks.1").contains("width_mm")
    expect log.json_at("trucks.2.filled") == span_json(1_000, 12_800).finish()
    expect crew.tester.get("{pile_a}/width?depth_mm=12900").body == `{"width_mm":null}`
  })
}
