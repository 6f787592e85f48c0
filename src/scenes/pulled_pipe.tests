// A pipe that's pulled out of the concrete, or taken out of the hole.
import server/scenarios { kill, start }
import ../depths { Depth }
import ../samples { pipe_out, sounding, truck_a, truck_z }
import ./helpers {
  doubts_in, findings_in, pile_a, pile_b, refusal, steady_truck, with_pier, with_tolerance,
}

test "a pulled pipe is reported at once, and a pour that stops short is in doubt" with scenarios {
  with_pier(crew => {
    crew.prepare(pile_a)
    _ = crew.log(pile_a, 1, steady_truck(1))
    expect findings_in(crew.log(pile_a, 2, (3_500, 12_000, 15_000))) == "unburied_pipe 12000-16000"
    expect doubts_in(crew.finish(pile_a)) == "test_of_suspect 2000-16000"
  })
}

test "a pulled pipe that a sounding logs puts the next truck in doubt" with scenarios {
  with_pier(crew => {
    finished = crew.cast(pile_a, [truck_a, (0, 13_000, 12_000), truck_z])
    expect findings_in(finished) == "unburied_pipe 13000-13000, unburied_pipe 1000-16000"
    expect doubts_in(finished) == "test_of_suspect 1000-16000"
    _ = crew.report(pile_a, "sound", 13_000, 13_000)
    expect refusal(crew.accept(pile_a)) == "409 doubts_remain"
    _ = crew.report(pile_a, "sound", 1_000, 16_000)
    expect crew.accept(pile_a).status() == 201
  })
}

test "a pulled pipe's doubt outlasts a good sounding, and ends with the next truck" with scenarios {
  cases: List<(Int, Text, Text)> = [
    (14_999, "unburied_pipe 13000-14999, unburied_pipe 7000-16000", "test_of_suspect 7000-16000"),
    (15_000, "", ""),
  ]
  (pipe, findings, doubts) = each(cases)
  with_pier(crew => {
    finished = crew.cast(pile_a, [
      truck_a,
      (0, 13_000, pipe),
      sounding,
      (5_000, 7_000, 16_000),
      (5_000, 1_000, 10_000),
    ])
    expect findings_in(finished) == findings and doubts_in(finished) == doubts
  })
}

test "a truck with no rise and an unburied pipe puts the next truck in doubt too" with scenarios {
  with_pier(crew => {
    finished = crew.cast(pile_a, [truck_a, (500, 13_000, 12_000), truck_z])
    expect findings_in(finished)
      == "unburied_pipe 13000-13000, no_rise 13000-13000, unburied_pipe 1000-16000"
    expect doubts_in(finished) == "test_of_suspect 1000-16000"
  })
}

test "a rise within the tolerance doesn't use up a pulled pipe's doubt" with scenarios {
  with_tolerance(crew => {
    finished = crew.cast(pile_a, [truck_a, (0, 13_000, 12_000), (1, 12_999, 16_000), truck_z])
    expect findings_in(finished)
      == "unburied_pipe 13000-13000, unburied_pipe 12999-16000, no_rise 12999-16000, "
        + "unburied_pipe 1000-16000"
    expect doubts_in(finished) == "test_of_suspect 1000-16000"
  })
}

test "concrete that follows a sounding with the pipe out needs a test" with scenarios {
  with_tolerance(crew => {
    finished = crew.cast(pile_a, [truck_a, (0, 13_000, pipe_out), truck_z])
    expect findings_in(finished) == "unburied_pipe 1000-16000"
    expect refusal(crew.accept(pile_a)) == "409 doubts_remain"
    _ = crew.report(pile_a, "sound", 1_000, 16_000)
    expect crew.accept(pile_a).status() == 201
  })
}

test "concrete that follows a pulled pipe needs a test, even if it only overflows" with scenarios {
  cases: List<(Depth?, Text)> = [
    (pipe_out, "unburied_pipe 1000-16000"),
    (0, "unburied_pipe 1000-1000, unburied_pipe 1000-16000"),
  ]
  (pipe, findings) = each(cases)
  with_pier(crew => {
    finished = crew.cast(pile_a, [truck_a, truck_z, (0, 1_000, pipe), (5_000, 1_000, 16_000)])
    expect refusal(crew.accept(pile_a)) == "409 doubts_remain"
    expect findings_in(finished) == findings
    expect doubts_in(finished) == "test_of_suspect 1000-16000"
    _ = crew.report(pile_a, "sound", 1_000, 16_000)
    expect crew.accept(pile_a).status() == 201
  })
}

test "a pipe that's pulled during a clear rise puts the next truck in doubt" with scenarios {
  with_pier(crew => {
    finished = crew.cast(pile_a, [truck_a, (4_000, 9_000, 0), (7_000, 1_000, 16_000)])
    _ = crew.report(pile_a, "sound", 9_000, 13_000)
    expect refusal(crew.accept(pile_a)) == "409 doubts_remain"
    expect findings_in(finished) == "unburied_pipe 9000-13000, unburied_pipe 1000-16000"
    expect doubts_in(finished) == "test_of_suspect 1000-16000"
    _ = crew.report(pile_a, "sound", 1_000, 16_000)
    expect crew.accept(pile_a).status() == 201
  })
}

test "a truck that only inherits a pulled pipe's doubt doesn't start it again" with scenarios {
  with_pier(crew => {
    finished =
      crew.cast(pile_a, [truck_a, (4_000, 9_000, 0), (3_500, 5_000, 12_000), (3_500, 1_000, 8_000)])
    expect findings_in(finished) == "unburied_pipe 9000-13000, unburied_pipe 5000-12000"
    expect doubts_in(finished) == "test_of_suspect 5000-13000"
  })
}

test "a good pour that's sounded with the pipe out needs no test, and is shown as it was logged"
    with scenarios {
  with_tolerance(crew => {
    _ = crew.cast(pile_a, [truck_a, truck_z, (0, 1_100, pipe_out)])
    expect crew.accept(pile_a).status() == 201
    crew.cast_and_accept(pile_b)
    expect crew.release().status() == 201

    if each(false, true) {
      kill()
      start([])
    }

    pile = crew.tester.get(pile_a)
    expect pile.text_at("status") == "accepted" and crew.may_proceed()
    expect findings_in(pile) == "" and doubts_in(pile) == ""
    expect pile.json_at("pour")
      == `{"bottom_mm":20000,"level_mm":1100,"trucks":3,"volume_litres":16000}`

    (log, history) = (crew.tester.get("{pile_a}/trucks"), crew.tester.get("{pile_a}/history"))
    for index, fields in [
      `"number":1,"volume_litres":6000,"level_mm":13000,"pipe_mm":19700`,
      `"number":2,"volume_litres":10000,"level_mm":1000,"pipe_mm":16000`,
      `"number":3,"volume_litres":0,"level_mm":1100,"pipe_out":true`,
    ] {
      expect log.json_at("trucks.{index}").starts_with(`{` + fields + `,"at":`)
      expect history.json_at("items.{6 + index}.event") == `{"type":"poured",` + fields + "}"
    }
  })
}

test "after a restart, a pour takes pipe_out, and one that gave a pipe_mm of 0 stays in doubt"
    with scenarios {
  with_tolerance(crew => {
    finished = crew.cast(pile_a, [truck_a, truck_z, (0, 1_100, 0)])
    expect doubts_in(finished) == "test_of_suspect 1000-1100"
    _ = crew.set_tolerance(pile_b, 200)
    crew.prepare(pile_b)
    _ = crew.log(pile_b, 1, truck_a)
    _ = crew.log(pile_b, 2, truck_z)
    kill()
    start([])

    expect crew.tester.get(pile_a).body == finished.body
    expect crew.log(pile_b, 3, (0, 1_100, pipe_out)).text_at("status") == "pouring"
    _ = crew.finish(pile_b)
    expect crew.accept(pile_b).status() == 201
  })
}
