// Requests that are sent again under an `idempotency-key`.
import tasks
import server/scenarios { Reply, anonymous, kill, move_clock, start, stored_rows, wait }
import ../main { with_server }
import ../samples { truck_a, truck_z }
import ./helpers {
  Crew, every_step, hire_crew, log_in, pile_a, pile_b, refusal, steady_trucks, texts_in, with_pier,
}

// Restarts the server after this long, and logs everyone in again.
fn crew_after(time: Duration) -> Crew {
  wait(time)
  kill()
  start([])
  Crew {
    admin: log_in("admin"),
    engineer: log_in("rahim"),
    inspector: log_in("nasrin"),
    tester: log_in("karim"),
    designer: log_in("farida"),
  }
}

// Sends every step, each under a key of its own.
fn Crew.send_every_step(self) -> List<Reply> {
  var replies = List<Reply>()
  for index, (job, path, body) in every_step() {
    replies.push(@with_key("step-{index}").in_role(job).post(path, body))
  }

  replies
}

test "a sound test that's resent after a day doesn't clear a later defect" with scenarios {
  with_pier(crew => {
    _ = crew.cast(pile_a, [truck_a, truck_z])
    expect crew.with_key("report-1").report(pile_a, "sound", 2_000, 20_000).status() == 201
    _ = crew.report(pile_a, "defect", 9_000, 10_000)
    history = crew.tester.get("{pile_a}/history").body

    wait(25h)
    var later = copy crew
    for is_next_year in [false, true] {
      if is_next_year { later = crew_after(400 * 24h) }
      resent = later.with_key("report-1").report(pile_a, "sound", 2_000, 20_000)
      expect later.tester.get(pile_a).int_at("tests.size") == 2
      expect later.tester.get("{pile_a}/history").body == history
      expect refusal(resent) == "409 already_done"
      expect refusal(later.accept(pile_a)) == "409 doubts_remain"
    }

    expect later.with_key("report-2").report(pile_a, "sound", 2_000, 20_000).status() == 201
    expect later.accept(pile_a).status() == 201
  })
}

test "a cleaning inspection that's resent after a day doesn't renew the cleaning" with scenarios {
  with_pier(crew => {
    _ = crew.pass(pile_a, "drilling")
    expect crew.with_key("clean-1").pass(pile_a, "cleaning").status() == 201
    _ = crew.pass(pile_a, "cage")
    history = crew.tester.get("{pile_a}/history").body

    wait(25h)
    _ = crew.with_key("clean-1").pass(pile_a, "cleaning")
    expect crew.tester.get(pile_a).text_at("status") == "cleaning_expired"
    expect crew.tester.get("{pile_a}/history").body == history
    expect refusal(crew.authorize(pile_a)) == "409 cleaning_expired"
  })
}

test "a release that was withdrawn isn't put back by resending it" with scenarios {
  with_server(() => {
    crew = hire_crew()
    _ = crew.add_pier("P1", ["A"])
    _ = crew.cast(pile_a, [truck_a, truck_z])
    _ = crew.accept(pile_a)
    first = crew.with_key("r1").release()
    expect first.status() == 201 and crew.may_proceed()

    _ = crew.report(pile_a, "defect", 9_000, 10_000)
    _ = crew.report(pile_a, "sound", 9_000, 10_000)
    expect crew.accept(pile_a).status() == 201
    expect crew.engineer.get("/piers/P1").json_at("waiting_for") == "[]" and not crew.may_proceed()

    resent = crew.with_key("r1").release()
    expect resent.status() == 201 and resent.body == first.body
    expect not crew.may_proceed()

    expect crew.with_key("r2").release().status() == 201 and crew.may_proceed()
    expect texts_in(crew.engineer.get("/piers/P1/history"), "items", "event.type")
      == ["released", "released"]
  })
}

test "no step is signed twice, however late it's repeated" with scenarios {
  delay = each(0s, 24h - 1m, 24h + 1m, 3_650 * 24h)
  with_pier(crew => {
    crew.cast_and_accept(pile_b)
    first = crew.send_every_step()
    expect first.all(reply => reply.status() == 201)
    history = stored_rows("history")

    for index, repeat in crew_after(delay).send_every_step() {
      if delay < 24h {
        expect repeat.status() == 201 and repeat.body == first[index].body
      } else {
        expect refusal(repeat) == "409 already_done"
      }
    }

    expect stored_rows("history") == history
  })
}

test "a key is used up only by a request that's taken, and only for its sender" with scenarios {
  delay = each(0s, 25h)
  with_pier(crew => {
    keyed = crew.with_key("k")
    expect refusal(keyed.report(pile_a, "sound", 0, 20_000)) == "409 wrong_stage"
    for pile in [pile_a, pile_b] { _ = crew.cast(pile, steady_trucks()) }
    wait(delay)
    expect keyed.report(pile_a, "sound", 0, 20_000).status() == 201

    // Neither of these is told that it's been done.
    wait(delay)
    expect refusal(keyed.report(pile_a, "defect", 0, 20_000)) == "409 key_reused"
    expect refusal(keyed.report(pile_b, "sound", 0, 20_000)) == "409 key_reused"
    expect keyed.accept(pile_a).status() == 201
  })
}

// A TestClient can't send these headers.
test "a key that's empty or sent twice is refused" with scenarios {
  keys = each("idempotency-key:", "idempotency-key: a\r\nidempotency-key: b")
  with_pier(_ => {
    token =
      anonymous().post("/login", `{"name":"rahim","password":"rahim password"}`).text_at("token")
    lines: List<Text> = [
      "POST {pile_a}/finish HTTP/1.1",
      "host: 127.0.0.1",
      "authorization: Bearer {token}",
      "content-type: application/json",
      "content-length: 2",
      keys,
      "",
      `{}`,
    ]
    expect refusal(scenarios.write("raw", lines.join("\r\n"), 2s)[0]) == "400 odd_key"
  })
}

test "a request that's sent several times at once, and again the next day, is signed once"
    with scenarios {
  with_pier(crew => {
    keyed = crew.with_key("k")
    statuses =
      simulate(only: [], () => tasks.map_index(3, _ => keyed.pass(pile_a, "drilling").status()))
    expect statuses == [201, 201, 201]
    move_clock(25h)
    expect refusal(keyed.pass(pile_a, "drilling")) == "409 already_done"
    expect crew.tester.get("{pile_a}/history").int_at("items.size") == 2
  })
}

test "whatever fails, a request that's retried the next day is signed just once" with scenarios {
  with_pier(crew => {
    keyed = crew.with_key("k")
    _ = simulate(() => keyed.pass(pile_a, "drilling"))
    move_clock(25h)
    _ = keyed.pass(pile_a, "drilling")
    expect crew.tester.get("{pile_a}/history").int_at("items.size") == 2
  })
}
