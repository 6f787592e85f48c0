// The inspection stops, and the authorization that the first truck needs.
import json
import tasks
import server/scenarios { wait }
import ../samples { opening_sounding, truck_a, truck_z }
import ./helpers { findings_in, pile_a, pile_c, refusal, short_times, with_pier }

test "pouring can't be authorized on an expired cleaning inspection" with scenarios {
  with_pier(crew => {
    expect crew.pass(pile_a, "drilling").text_at("status") == "awaiting_cleaning"
    expect crew.pass(pile_a, "cleaning").text_at("status") == "awaiting_cage"
    expect refusal(crew.authorize(pile_a)) == "409 cage_unsigned"

    wait(4h)
    expect crew.pass(pile_a, "cage").text_at("status") == "cleaning_expired"
    expect refusal(crew.authorize(pile_a)) == "409 cleaning_expired"

    expect crew.pass(pile_a, "cleaning").text_at("status") == "awaiting_authorization"
    expect crew.authorize(pile_a).is_time_near("hole.cleaning_expires_at", 4h)
    expect crew.tester.get("{pile_a}/history").int_at("items.size") == 6
  })
}

test "only an inspector signs a stop, and a failed one is kept with its reason" with scenarios {
  with_pier(crew => {
    crew.prepare(pile_a)
    failed = `{"stop":"cage","passed":false,"note":"spacers missing"}`
    expect refusal(crew.engineer.post("{pile_a}/inspections", failed)) == "403 wrong_role"
    expect crew.inspector.post("{pile_a}/inspections", failed).text_at("status") == "awaiting_cage"
    expect crew.tester.get("{pile_a}/history").text_at("items.5.note") == "spacers missing"

    for unclear in [
      `{"stop":"cage"}`,
      `{"stop":"drilling","passed":true}`,
      `{"stop":"cage","passed":true,"x":1}`,
    ] {
      expect crew.inspector.post("{pile_a}/inspections", unclear).status() == 400
    }

    expect crew.pass("/piers/P1/piles/Z", "drilling").status() == 404
  })
}

test "a note may have 4,000 bytes, and is kept as it was written" with scenarios {
  longest = "ক".repeat(1_333) + "."
  expect longest.size == 4_000
  with_pier(crew => {
    cases: List<(Text, Int)> = [(longest, 201), (longest + ".", 400)]
    for (note, status) in cases {
      body = json.object().put("stop", "cage").put("passed", false).put("note", note)
      expect crew.inspector.post("{pile_a}/inspections", body.finish()).status() == status
    }

    history = crew.tester.get("{pile_a}/history")
    expect history.int_at("items.size") == 2 and history.text_at("items.1.note") == longest
  })
}

test "a hole that's drilled deeper passes each stop again, and is read from its new bottom"
    with scenarios {
  with_pier(crew => {
    crew.prepare(pile_a)
    deeper = `{"stop":"drilling","passed":true,"depth_mm":20600}`
    expect crew.inspector.post("{pile_a}/inspections", deeper).text_at("status")
      == "awaiting_cleaning"
    expect crew.pass(pile_a, "cleaning").text_at("status") == "awaiting_cage"
    _ = crew.pass(pile_a, "cage")
    _ = crew.authorize(pile_a)
    expect findings_in(crew.log(pile_a, 1, truck_a)) == "unburied_pipe 13000-20600"
    expect crew.tester.get("{pile_a}/width?depth_mm=20600").int_at("width_mm") == 1_002
  })
}

test "the first truck needs an authorization that hasn't lapsed" with scenarios {
  with_pier(crew => {
    expect refusal(crew.log(pile_a, 1, truck_a)) == "409 drilling_unsigned"
    crew.prepare(pile_a)
    wait(4h)
    expect refusal(crew.log(pile_a, 1, truck_a)) == "409 cleaning_expired"
    _ = crew.pass(pile_a, "cleaning")
    expect refusal(crew.log(pile_a, 1, truck_a)) == "409 not_authorized"
    _ = crew.authorize(pile_a)
    expect crew.log(pile_a, 1, truck_a).text_at("status") == "pouring"

    // Once there's concrete on the bottom, the cleaning has done its job.
    wait(5h)
    expect crew.log(pile_a, 2, truck_z).int_at("pour.level_mm") == 1_000
    expect refusal(crew.pass(pile_a, "cleaning")) == "409 wrong_stage"
  })
}

test "the design says how long a cleaning lasts" with scenarios {
  is_late = each(false, true)
  with_pier(crew => {
    crew.prepare_pile_c(short_times)
    wait(if is_late { 30m } else { 30m - 1s })
    reply = crew.log(pile_c, 1, truck_a)
    if is_late {
      expect refusal(reply) == "409 cleaning_expired"
    } else {
      expect reply.status() == 201
    }
  })
}

test "a sounding doesn't let concrete in on an expired cleaning" with scenarios {
  with_pier(crew => {
    crew.prepare(pile_a)
    wait(10m)
    expect refusal(crew.log(pile_a, 1, opening_sounding)) == "409 no_concrete_yet"
    wait(3h + 55m)
    expect refusal(crew.log(pile_a, 2, truck_a)) == "409 cleaning_expired"
    expect refusal(crew.log(pile_a, 1, truck_a)) == "409 cleaning_expired"

    expect crew.pass(pile_a, "cleaning").status() == 201
    expect crew.authorize(pile_a).status() == 201
    expect crew.log(pile_a, 1, truck_a).status() == 201
  })
}

test "a failed inspection that races with the first truck never lets both through" with scenarios {
  with_pier(crew => {
    crew.prepare(pile_a)
    outcomes = simulate(only: [], () => tasks.map_index(2, i => {
      reply = if i == 0 {
        crew.inspector.post("{pile_a}/inspections", `{"stop":"cleaning","passed":false}`)
      } else {
        crew.log(pile_a, 1, truck_a)
      }

      if reply.status() == 201 { "taken" } else { refusal(reply) }
    }))

    if crew.tester.get(pile_a).text_at("status") == "pouring" {
      expect outcomes == ["409 wrong_stage", "taken"]
    } else {
      expect outcomes == ["taken", "409 cleaning_unsigned"]
    }
  })
}
