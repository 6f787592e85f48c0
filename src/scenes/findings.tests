// The signs in a log, and the ranges that they send to testing. A pulled pipe has a file of its
// own.
import server/scenarios { kill, start, wait }
import ../samples { Measured, pipe_out, sounding, truck_a, truck_z }
import ./helpers {
  doubts_in, findings_in, pile_a, pile_c, refusal, short_times, steady_trucks, with_pier,
  with_tolerance,
}

// The other scenes read these two lists through `findings_in` and `doubts_in`.
test "a finding has just its sign and its span, and a doubt its need and its span" with scenarios {
  with_pier(crew => {
    finished = crew.cast(pile_a, steady_trucks(short: [2]))
    expect finished.json_at("findings")
      == `[{"sign":"too_little_concrete","span":{"from_mm":12000,"to_mm":16000}}]`
    expect finished.json_at("doubts")
      == `[{"need":"test_of_suspect","span":{"from_mm":12000,"to_mm":16000}}]`
  })
}

test "two short trucks in a row make one range, which one test has to cover" with scenarios {
  with_pier(crew => {
    finished = crew.cast(pile_a, steady_trucks(short: [2, 3]))
    expect findings_in(finished)
      == "too_little_concrete 12000-16000, too_little_concrete 8000-12000"
    expect doubts_in(finished) == "test_of_suspect 8000-16000"

    _ = crew.report(pile_a, "sound", 8_000, 12_000)
    expect crew.report(pile_a, "sound", 12_000, 16_000).text_at("status") == "in_doubt"
    expect refusal(crew.report(pile_a, "sound", 8_000, 20_001)) == "409 below_bottom"
    expect crew.report(pile_a, "sound", 16_000, 8_000).status() == 400
    expect refusal(crew.accept(pile_a)) == "409 doubts_remain"

    _ = crew.report(pile_a, "sound", 8_000, 16_000)
    expect crew.accept(pile_a).status() == 201
    kill()
    start([])
    expect crew.tester.get(pile_a).text_at("status") == "accepted"
  })
}

test "a fall in the level, and a pipe's tip below the surface, are in the range to test"
    with scenarios {
  readings: List<(Measured, Measured, Int, Int)> = [
    // The level falls, with the pipe well buried.
    ((0, 13_400, 19_700), truck_z, 13_000, 20_000),
    // The pipe is a millimetre too high, which puts the next truck in doubt too.
    ((3_500, 9_000, 14_999), truck_z, 1_000, 16_000),
    ((3_500, 9_000, 14_999), (7_000, 1_000, 12_000), 1_000, 14_999),
  ]
  (measured, last, from_mm, to_mm) = each(readings)
  with_pier(crew => {
    _ = crew.findings_after(pile_a, [(5m, truck_a), (5m, measured), (5m, last)])
    expect crew.finish(pile_a).int_at("doubts.size") == 1
    _ = crew.report(pile_a, "sound", from_mm + 1, 20_000)
    _ = crew.report(pile_a, "sound", 0, to_mm - 1)
    expect refusal(crew.accept(pile_a)) == "409 doubts_remain"
    _ = crew.report(pile_a, "sound", from_mm, to_mm)
    expect crew.accept(pile_a).status() == 201
  })
}

test "the design says how deep the pipe has to be buried" with scenarios {
  cases: List<(Int, Text)> = [(3_000, ""), (3_001, "unburied_pipe 1000-16000")]
  (burial, findings) = each(cases)
  with_pier(crew => {
    crew.prepare_pile_c(`"min_burial_mm":` + "{burial}")
    _ = crew.log(pile_c, 1, truck_a)
    expect findings_in(crew.log(pile_c, 2, truck_z)) == findings
  })
}

test "first concrete that's dropped through the slurry needs a test down to the bottom"
    with scenarios {
  with_pier(crew => {
    expect findings_in(crew.cast(pile_a, [(15_000, 1_000, 3_000)])) == "unburied_pipe 1000-20000"
    _ = crew.report(pile_a, "sound", 1_000, 19_999)
    expect refusal(crew.accept(pile_a)) == "409 doubts_remain"
    _ = crew.report(pile_a, "sound", 1_000, 20_000)
    expect crew.accept(pile_a).status() == 201
  })
}

test "a sounding doesn't hide a long pause" with scenarios {
  with_pier(crew => {
    expect crew.findings_after(pile_a, [(5m, truck_a), (50m, sounding), (50m, truck_z)])
      == ["", "", "long_pause 1000-16000"]
    expect crew.finish(pile_a).text_at("status") == "in_doubt"
    expect refusal(crew.accept(pile_a)) == "409 doubts_remain"
    _ = crew.report(pile_a, "sound", 1_000, 15_999)
    expect refusal(crew.accept(pile_a)) == "409 doubts_remain"
    _ = crew.report(pile_a, "sound", 1_000, 16_000)
    expect crew.accept(pile_a).status() == 201
  })
}

test "a sounding after the last truck doesn't make up a long pause" with scenarios {
  with_pier(crew => {
    expect crew.findings_after(pile_a, [(5m, truck_a), (30m, truck_z), (85m, (0, 1_000, 16_000))])
      == ["", "", ""]
    _ = crew.finish(pile_a)
    expect crew.accept(pile_a).status() == 201
  })
}

test "a long pause is reported once, by the truck that ends it and not by a sounding"
    with scenarios {
  with_pier(crew => {
    expect crew.findings_after(pile_a, [(5m, truck_a), (70m, sounding), (5m, truck_z)])
      == ["", "", "long_pause 1000-16000"]
  })
}

test "the design says how long a pause may be" with scenarios {
  cases: List<(Duration, Text)> = [(10m - 1s, ""), (10m + 1s, "long_pause 1000-16000")]
  (pause, findings) = each(cases)
  with_pier(crew => {
    crew.prepare_pile_c(short_times)
    _ = crew.log(pile_c, 1, truck_a)
    wait(pause)
    expect findings_in(crew.log(pile_c, 2, truck_z)) == findings
  })
}

test "a truck that doesn't raise the level needs a test down to the pipe's tip" with scenarios {
  cases: List<(Int, Text, Int)> = [
    (13_000, "no_rise 13000-16000", 16_000),
    (13_100, "level_fell 13000-20000, no_rise 13000-16000", 20_000),
  ]
  (level, findings, to_mm) = each(cases)
  with_pier(crew => {
    finished = crew.cast(pile_a, [truck_a, (6_000, level, 16_000), truck_z])
    expect findings_in(finished) == findings
    expect doubts_in(finished) == "test_of_suspect 13000-{to_mm}"
    _ = crew.report(pile_a, "sound", 13_000, to_mm - 1)
    expect refusal(crew.accept(pile_a)) == "409 doubts_remain"
    _ = crew.report(pile_a, "sound", 13_000, to_mm)
    expect crew.accept(pile_a).status() == 201
  })
}

test "a truck may overflow the pile once the level has reached the cutoff" with scenarios {
  with_pier(crew => {
    expect findings_in(crew.cast(pile_a, [truck_a, (10_000, 2_000, 16_000), (2_000, 2_000, 5_000)]))
      == ""
    expect crew.accept(pile_a).status() == 201
  })
}

test "a truck that leaves the level a millimetre below the cutoff, with no rise, has vanished"
    with scenarios {
  with_pier(crew => {
    finished = crew.cast(pile_a, [truck_a, (10_000, 2_001, 16_000), (2_000, 2_001, 5_000)])
    expect findings_in(finished) == "no_rise 2001-5000, below_cutoff 2000-2001"
    expect doubts_in(finished) == "test_of_suspect 2000-5000"
  })
}

test "a top that sank with the pipe out isn't accepted until that's tested" with scenarios {
  cases: List<(List<Int>, Text, Int, Int)> = [
    ([1_100, 1_201], "level_fell 1000-20000", 1_000, 20_000),
    ([2_500], "level_fell 1000-20000, below_cutoff 2000-2500", 1_000, 20_000),
  ]
  (levels, findings, from_mm, to_mm) = each(cases)
  with_tolerance(crew => {
    finished = crew.cast(pile_a, [truck_a, truck_z] + levels.map(level => (0, level, pipe_out)))
    expect findings_in(finished) == findings
    expect doubts_in(finished) == "test_of_suspect {from_mm}-{to_mm}"
    expect refusal(crew.accept(pile_a)) == "409 doubts_remain"
    _ = crew.report(pile_a, "sound", from_mm, to_mm)
    expect crew.accept(pile_a).status() == 201
  })
}

test "a top that sank isn't cleared by a test of the space that it left" with scenarios {
  with_pier(crew => {
    finished = crew.cast(pile_a, [truck_a, truck_z, (0, 1_900, pipe_out)])
    _ = crew.report(pile_a, "sound", 1_000, 1_900)
    expect refusal(crew.accept(pile_a)) == "409 doubts_remain"
    expect findings_in(finished) == "level_fell 1000-20000"
    _ = crew.report(pile_a, "sound", 1_000, 20_000)
    expect crew.accept(pile_a).status() == 201
  })
}
