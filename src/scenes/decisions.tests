// Tests, repairs, acceptance and rejection.
import server/scenarios
import ../main { with_server }
import ../samples { truck_a, truck_z }
import ./helpers {
  doubts_in, findings_in, hire_crew, pile_a, refusal, steady_truck, steady_trucks, with_pier,
}

test "a pile with a clean log needs only the designer's word" with scenarios {
  with_pier(crew => {
    expect refusal(crew.accept(pile_a)) == "409 wrong_stage"
    expect refusal(crew.report(pile_a, "sound", 0, 20_000)) == "409 wrong_stage"
    expect crew.cast(pile_a, steady_trucks()).text_at("status") == "awaiting_decision"
    expect refusal(crew.log(pile_a, 5, steady_truck(5))) == "409 wrong_stage"
    expect crew.accept(pile_a).text_at("status") == "accepted"
    expect refusal(crew.accept(pile_a)) == "409 already_accepted"
  })
}

test "a defect reopens an accepted pile, and a sound test doesn't" with scenarios {
  with_pier(crew => {
    _ = crew.cast(pile_a, steady_trucks())
    _ = crew.accept(pile_a)
    expect crew.report(pile_a, "sound", 0, 20_000).text_at("status") == "accepted"
    expect crew.report(pile_a, "defect", 5_000, 6_000).text_at("status") == "in_doubt"
    expect crew.report(pile_a, "sound", 5_000, 6_000).text_at("status") == "awaiting_decision"
  })
}

test "a neck is found, repaired, tested again and accepted" with scenarios {
  with_pier(crew => {
    _ = crew.cast(pile_a, steady_trucks(short: [2]))
    _ = crew.report(pile_a, "defect", 13_000, 14_000)
    expect refusal(crew.order_repair(pile_a, 12_500, 20_001)) == "409 below_bottom"
    expect crew.order_repair(pile_a, 12_500, 14_500).int_at("doubts.2.repair") == 1
    expect refusal(crew.accept(pile_a)) == "409 doubts_remain"

    repaired = crew.engineer.post("{pile_a}/repairs", `{"repair":1,"note":"pressure grouted"}`)
    expect repaired.text_at("doubts.2.need") == "retest_of_repair"
    expect refusal(crew.accept(pile_a)) == "409 doubts_remain"

    _ = crew.report(pile_a, "sound", 12_000, 16_000)
    expect crew.accept(pile_a).text_at("status") == "accepted"
    expect crew.order_repair(pile_a, 2_000, 3_000).text_at("status") == "in_doubt"
  })
}

test "repairs that touch are two doubts, and each needs a test once it's done" with scenarios {
  with_pier(crew => {
    _ = crew.cast(pile_a, [truck_a, truck_z])
    _ = crew.order_repair(pile_a, 5_000, 6_000)
    ordered = crew.order_repair(pile_a, 6_000, 7_000)
    expect doubts_in(ordered) == "repair 5000-6000, repair 6000-7000"
    expect ordered.int_at("doubts.0.repair") == 1 and ordered.int_at("doubts.1.repair") == 2

    _ = crew.finish_repair(pile_a, 2)
    expect doubts_in(crew.report(pile_a, "sound", 2_000, 20_000)) == "repair 5000-6000"
    expect doubts_in(crew.finish_repair(pile_a, 1)) == "retest_of_repair 5000-6000"
    expect refusal(crew.accept(pile_a)) == "409 doubts_remain"
    _ = crew.report(pile_a, "sound", 5_000, 6_000)
    expect crew.accept(pile_a).status() == 201
  })
}

test "a rejected pile is closed, and its replacements start from the beginning" with scenarios {
  with_pier(crew => {
    _ = crew.cast(pile_a, steady_trucks(short: [2]))
    expect crew.reject(pile_a, ["A1", "A2"]).json_at("replaced_by") == `["A1","A2"]`
    expect crew.tester.get("/piers/P1/piles/A2").text_at("status") == "awaiting_drilling"
    expect refusal(crew.report(pile_a, "sound", 0, 20_000)) == "409 pile_rejected"
    expect refusal(crew.accept(pile_a)) == "409 pile_rejected"
    expect refusal(crew.reject(pile_a, ["A3"])) == "409 pile_rejected"
  })
}

test "a pile that's rejected during its pour keeps its log, and takes no more" with scenarios {
  with_server(() => {
    crew = hire_crew()
    _ = crew.add_pier("P1", ["A"])
    crew.prepare(pile_a)
    _ = crew.log(pile_a, 1, truck_a)
    _ = crew.log(pile_a, 2, (6_000, 13_000, 16_000))
    expect crew.reject(pile_a, ["A1"]).status() == 201

    pile = crew.tester.get(pile_a)
    expect pile.text_at("status") == "rejected"
    expect findings_in(pile) == "no_rise 13000-16000" and doubts_in(pile) == ""
    expect crew.tester.get("{pile_a}/trucks").int_at("trucks.size") == 2
    expect crew.tester.get("{pile_a}/width?depth_mm=15000").int_at("width_mm") == 1_044
    expect refusal(crew.log(pile_a, 3, truck_z)) == "409 pile_rejected"
    expect refusal(crew.finish(pile_a)) == "409 pile_rejected"

    pier = crew.tester.get("/piers/P1")
    expect pier.json_at("piles")
      == `[{"name":"A","status":"rejected"},{"name":"A1","status":"awaiting_drilling"}]`
    expect pier.json_at("waiting_for") == `["A1"]`
  })
}

test "a rejection without a new pile changes nothing" with scenarios {
  with_pier(crew => {
    expect crew.reject(pile_a, []).status() == 400
    expect refusal(crew.reject(pile_a, ["A1", "B"])) == "409 name_taken"
    expect crew.tester.get(pile_a).text_at("status") == "awaiting_drilling"
    expect crew.tester.get("/piers/P1").int_at("piles.size") == 2
    expect crew.tester.get("{pile_a}/history").int_at("items.size") == 1
  })
}
