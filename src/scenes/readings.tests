// What the log takes, and how it's shown.
import tasks
import server/scenarios { wait }
import ../samples { opening_sounding, pipe_out, truck_a, truck_z }
import ./helpers { findings_in, pile_a, refusal, steady_truck, texts_in, with_pier, with_tolerance }

test "a sounding before any concrete is refused, and changes nothing" with scenarios {
  with_pier(crew => {
    crew.prepare(pile_a)
    history = crew.tester.get("{pile_a}/history").body
    expect refusal(crew.log(pile_a, 1, opening_sounding)) == "409 no_concrete_yet"
    expect crew.tester.get(pile_a).text_at("status") == "authorized"
    expect crew.tester.get("{pile_a}/trucks").json_at("trucks") == "[]"
    expect crew.tester.get("{pile_a}/history").body == history
    expect findings_in(crew.log(pile_a, 1, truck_a)) == ""
  })
}

test "a sounding before any concrete is refused for any other fault that it has" with scenarios {
  with_pier(crew => {
    expect refusal(crew.log(pile_a, 1, opening_sounding)) == "409 drilling_unsigned"
    crew.prepare(pile_a)
    expect refusal(crew.log(pile_a, 2, opening_sounding)) == "409 out_of_sequence"
    expect refusal(crew.log(pile_a, 1, (0, 20_001, 19_700))) == "409 below_bottom"
    wait(4h)
    expect refusal(crew.log(pile_a, 1, opening_sounding)) == "409 cleaning_expired"
    _ = crew.pass(pile_a, "cleaning")
    expect refusal(crew.log(pile_a, 1, opening_sounding)) == "409 not_authorized"
    _ = crew.reject(pile_a, ["A1"])
    expect refusal(crew.log(pile_a, 1, opening_sounding)) == "409 pile_rejected"
  })
}

test "a sounding is kept, and checked for an unburied pipe and a fall" with scenarios {
  with_pier(crew => {
    expect crew.findings_after(pile_a, [(5m, truck_a), (20m, (0, 13_400, 14_000))])
      == ["", "unburied_pipe 13000-14000, level_fell 13000-20000"]
    expect crew.tester.get(pile_a).int_at("pour.level_mm") == 13_400
    expect crew.tester.get("{pile_a}/trucks").int_at("trucks.1.number") == 2
    expect crew.tester.get("{pile_a}/history").int_at("items.6.event.volume_litres") == 0
  })
}

test "pipe_out is taken only in place of pipe_mm, for a sounding that follows concrete"
    with scenarios {
  with_tolerance(crew => {
    crew.prepare(pile_a)
    expect refusal(crew.log(pile_a, 1, (0, 20_000, pipe_out))) == "409 no_concrete_yet"
    _ = crew.log(pile_a, 1, truck_a)
    _ = crew.log(pile_a, 2, truck_z)

    history = crew.tester.get("{pile_a}/history").body
    expect crew.log(pile_a, 3, (500, 400, pipe_out)).status() == 400
    expect refusal(crew.log(pile_a, 4, (0, 1_000, pipe_out))) == "409 out_of_sequence"
    expect refusal(crew.log(pile_a, 3, (0, 20_001, pipe_out))) == "409 below_bottom"

    opening = `{"number":3,"volume_litres":0,"level_mm":1000`
    for ending in [
      `,"pipe_out":true,"pipe_mm":0}`,
      `}`,
      `,"pipe_out":false}`,
      `,"pipe_mm":null}`,
      `,"pipe_mm":16000,"pipe_out":null}`,
    ] {
      expect crew.engineer.post("{pile_a}/trucks", opening + ending).status() == 400
    }

    expect crew.tester.get("{pile_a}/history").body == history

    taken = crew.engineer.post("{pile_a}/trucks", opening + `,"pipe_mm":16000,"pipe_out":false}`)
    expect taken.int_at("pour.trucks") == 3
    for list in ["trucks", "history"] {
      expect not crew.tester.get("{pile_a}/{list}").contains("pipe_out")
    }
  })
}

test "the log gives the pile's width at each depth" with scenarios {
  with_pier(crew => {
    crew.prepare(pile_a)
    _ = crew.log(pile_a, 1, steady_truck(1))
    expect crew.log(pile_a, 2, steady_truck(2, 2_000)).int_at("pour.volume_litres") == 5_500

    log = crew.designer.get("{pile_a}/trucks")
    expect log.int_at("trucks.0.width_mm") == 1_055
    expect log.json_at("trucks.1.filled") == `{"from_mm":12000,"to_mm":16000}`
    expect crew.designer.get("{pile_a}/width?depth_mm=14000").body == `{"width_mm":797}`
    expect crew.designer.get("{pile_a}/width?depth_mm=5000").body == `{"width_mm":null}`
  })
}

test "a pile's history comes a page at a time, and its log all at once" with scenarios {
  with_pier(crew => {
    _ = crew.cast(pile_a, [truck_a, truck_z])
    first = crew.tester.get("{pile_a}/history?limit=5")
    expect texts_in(first, "items", "event.type")
      == ["designed", "inspected", "inspected", "inspected", "authorized"]
    last = crew.tester.get("{pile_a}/history?limit=5&from={first.text_at("next").percent_encode()}")
    expect texts_in(last, "items", "event.type") == ["poured", "poured", "pour_finished"]

    log = crew.tester.get("{pile_a}/trucks?limit=1")
    expect log.int_at("trucks.size") == 2
    expect log.int_at("trucks.0.width_mm") == 1_044 and log.int_at("trucks.1.width_mm") == 1_030
  })
}

test "a truck that's sent twice at once is logged once" with scenarios {
  with_pier(crew => {
    crew.prepare(pile_a)
    statuses =
      simulate(only: [], () => tasks.map_index(2, _ => crew.log(pile_a, 1, truck_a).status()))
    expect statuses.sorted() == [201, 409]
    expect crew.tester.get(pile_a).int_at("pour.trucks") == 1
  })
}

// This runs many times, each with a different crash, power loss or disk fault inside `simulate`.
test "whatever fails, an acknowledged truck is kept and a retry doesn't log it twice"
    with scenarios {
  with_pier(crew => {
    crew.prepare(pile_a)
    reply = simulate(() => crew.log(pile_a, 1, truck_a))

    is_logged = crew.tester.get("{pile_a}/trucks").int_at("trucks.size") == 1
    if reply.end is :status(201) { expect is_logged }
    expect crew.log(pile_a, 1, truck_a).status() == if is_logged { 409 } else { 201 }
    expect crew.tester.get("{pile_a}/history").int_at("items.size") == 6
  })
}
