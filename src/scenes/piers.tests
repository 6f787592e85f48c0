// Laying out a pier, and releasing it.
import tasks
import server/scenarios { anonymous, kill, start }
import ../main { with_server }
import ./helpers { hire_crew, pile_a, pile_b, plan, refusal, steady_trucks, texts_in, with_pier }

test "a designer lays out a pier, and it survives a crash" with scenarios {
  with_pier(crew => {
    expect crew.designer.post("/piers/P1/piles", plan("C")).status() == 201
    kill()
    start([])

    expect crew.tester.get("/piers").text_at("items.0.name") == "P1"
    expect crew.tester.get("/piers/P1").int_at("piles.size") == 3
    expect crew.tester.get(pile_a).int_at("design.cleaning_valid_minutes") == 240
    expect crew.tester.get("{pile_a}/history").text_at("items.0.signed.name") == "farida"
    expect anonymous().get(pile_a).status() == 401
  })
}

test "a pier needs piles with names of their own and a sensible design" with scenarios {
  with_pier(crew => {
    expect refusal(crew.add_pier("P1", ["C"])) == "409 name_taken"
    expect refusal(crew.add_pier("P2", ["A", "A"])) == "409 name_taken"
    expect crew.add_pier("P2", []).status() == 400
    expect crew.add_pier("P/2", ["A"]).status() == 400
    expect crew.designer.get("/piers/P2").status() == 404

    expect crew.designer.post("/piers/P2/piles", plan("C")).status() == 404
    expect crew.designer.post("/piers/P1/piles", plan("C").replace("20000", "2000")).status() == 400
    expect refusal(crew.engineer.post("/piers/P1/piles", plan("C"))) == "403 wrong_role"
    expect refusal(crew.admin.post("/piers/P1/piles", plan("C"))) == "403 wrong_role"
  })
}

test "a pier's name may have 40 letters" with scenarios {
  with_pier(crew => {
    expect crew.add_pier("p".repeat(40), ["A"]).status() == 201
    expect crew.add_pier("p".repeat(41), ["A"]).status() == 400
  })
}

test "piers are listed a page at a time, in the order of their names' bytes" with scenarios {
  with_server(() => {
    crew = hire_crew()
    for name in ["P2", "p1", "P10", "P1"] { expect crew.add_pier(name, ["A"]).status() == 201 }

    first = crew.tester.get("/piers?limit=3")
    expect texts_in(first, "items", "name") == ["P1", "P10", "P2"]
    last = crew.tester.get("/piers?limit=3&from={first.text_at("next").percent_encode()}")
    expect texts_in(last, "items", "name") == ["p1"] and last.json_at("next") == "null"
    for limit in [0, 201] {
      expect crew.tester.get("/piers?limit={limit}").status() == 400
    }
  })
}

test "a pier waits for every pile, and for the replacement of one that's rejected" with scenarios {
  with_pier(crew => {
    expect crew.add_pier("P10", ["A"]).status() == 201  // Another pier's piles don't count.
    crew.cast_and_accept(pile_a)
    expect refusal(crew.release()) == "409 piles_not_accepted"

    _ = crew.reject(pile_b, ["B1"])
    _ = crew.reject("/piers/P1/piles/B1", ["B2"])
    expect refusal(crew.release()) == "409 piles_not_accepted"
    expect crew.engineer.get("/piers/P1").json_at("waiting_for") == `["B2"]`

    crew.cast_and_accept("/piers/P1/piles/B2")
    expect not crew.may_proceed()
    expect crew.release().text_at("release.name") == "rahim"
    expect crew.may_proceed()
    expect refusal(crew.release()) == "409 already_released"
    expect crew.engineer.get("/piers").json_at("items")
      == `[{"name":"P1","may_proceed":true},{"name":"P10","may_proceed":false}]`
  })
}

test "a release is withdrawn as soon as the pier has a pile that isn't accepted" with scenarios {
  setback = each("defect", "repair", "rejection", "extra pile")
  with_pier(crew => {
    for pile in [pile_a, pile_b] { crew.cast_and_accept(pile) }
    _ = crew.release()
    _ = crew.report(pile_a, "sound", 0, 20_000)
    expect crew.may_proceed()

    reply = match setback {
      "defect" => crew.report(pile_a, "defect", 5_000, 6_000)
      "repair" => crew.order_repair(pile_a, 5_000, 6_000)
      "rejection" => crew.reject(pile_a, ["A1"])
      else => crew.designer.post("/piers/P1/piles", plan("C"))
    }

    expect reply.status() == 201 and not crew.may_proceed()
    expect refusal(crew.release()) == "409 piles_not_accepted"
    expect crew.engineer.get("/piers/P1/history").json_at("items.0.event") == `{"type":"released"}`
  })
}

test "a defect that races with the acceptance and the release always stops the pier"
    with scenarios {
  with_pier(crew => {
    crew.cast_and_accept(pile_a)
    _ = crew.cast(pile_b, steady_trucks())
    statuses = simulate(only: [], () => tasks.map_index(3, i => match i {
      0 => crew.report(pile_b, "defect", 5_000, 6_000).status()
      1 => crew.accept(pile_b).status()
      else => crew.release().status()
    }))

    expect statuses[0] == 201 and not crew.may_proceed()
    expect crew.tester.get(pile_b).text_at("status") == "in_doubt"
  })
}
