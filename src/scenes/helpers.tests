// The steps that scenes share. A scene runs the real server on a simulated network, disk and clock.
import json
import server/scenarios { Reply, TestClient, anonymous, as_user, move_clock }
import ../main { with_server }
import ../pour { Litres }
import ../samples { Measured }

// Accounts.

pub fn log_in(name: Str) -> TestClient {
  login = json.object().put("name", name).put("password", "{name} password").finish()
  as_user(name).with_login(anonymous().post("/login", login))
}

pub fn invite(by: TestClient, name: Str, role: Str) -> Reply {
  by.post("/people", json.object().put("name", name).put("role", role).finish())
}

pub fn join(name: Str, invitation: Reply) -> Reply {
  body = json.object().put("code", invitation.text_at("code")).put("password", "{name} password")
  anonymous().post("/join", body.finish())
}

pub fn hire(admin: TestClient, name: Str, role: Str) -> TestClient {
  expect join(name, invite(admin, name, role)).status() == 204
  log_in(name)
}

pub data Crew {
  admin: TestClient,
  engineer: TestClient,
  inspector: TestClient,
  tester: TestClient,
  designer: TestClient,
}

pub fn hire_crew(prefix: Str = "") -> Crew {
  admin = log_in("admin")
  Crew {
    admin,
    engineer: hire(admin, "{prefix}rahim", "engineer"),
    inspector: hire(admin, "{prefix}nasrin", "inspector"),
    tester: hire(admin, "{prefix}karim", "tester"),
    designer: hire(admin, "{prefix}farida", "designer"),
  }
}

pub fn Crew.in_role(self, role: Str) -> TestClient {
  match role {
    "engineer" => @engineer
    "inspector" => @inspector
    "tester" => @tester
    "designer" => @designer
    else => @admin
  }
}

// The same people, with this `idempotency-key` on all that they send.
pub fn Crew.with_key(self, key: Str) -> Crew {
  Crew {
    admin: @admin.with_header("idempotency-key", key),
    engineer: @engineer.with_header("idempotency-key", key),
    inspector: @inspector.with_header("idempotency-key", key),
    tester: @tester.with_header("idempotency-key", key),
    designer: @designer.with_header("idempotency-key", key),
  }
}

// Reading a reply.

pub fn refusal(reply: Reply) -> Text { "{reply.status()} {reply.text_at("error")}" }

// One field of each item in a reply's list.
pub fn texts_in(reply: Reply, list: Str, field: Str) -> List<Text> {
  List.filled_by(reply.int_at("{list}.size"), i => reply.text_at("{list}.{i}.{field}"))
}

// A pile's findings or doubts, each as its `label` and its range.
fn ranges_in(pile: Reply, list: Str, label: Str) -> List<Text> {
  List.filled_by(pile.int_at("{list}.size"), i => {
    (from_mm, to_mm) =
      (pile.int_at("{list}.{i}.span.from_mm"), pile.int_at("{list}.{i}.span.to_mm"))
    "{pile.text_at("{list}.{i}.{label}")} {from_mm}-{to_mm}"
  })
}

pub fn findings_in(pile: Reply) -> Text { ranges_in(pile, "findings", "sign").join(", ") }

pub fn doubts_in(pile: Reply) -> Text { ranges_in(pile, "doubts", "need").join(", ") }

// Piers and designs.

pub const pile_a = "/piers/P1/piles/A"
pub const pile_b = "/piers/P1/piles/B"
pub const pile_c = "/piers/P1/piles/C"

// A pile that's 1 m wide, so each metre of it needs 785.4 litres.
pub fn plan(name: Str) -> Text {
  `{"name":"` + name + `","design":{"diameter_mm":1000,"cutoff_mm":2000,"toe_mm":20000}}`
}

pub fn Crew.add_pier(self, name: Str, piles: [Str]) -> Reply {
  @designer.post(
    "/piers",
    `{"name":"` + name + `","piles":[` + piles.map(pile => plan(pile)).join(",") + "]}",
  )
}

// Runs a scene in which pier P1 has the piles A and B.
pub fn with_pier(scene: fn(Crew)) {
  with_server(() => {
    crew = hire_crew()
    expect crew.add_pier("P1", ["A", "B"]).status() == 201
    scene(crew)
  })
}

pub fn Crew.set_tolerance(self, pile: Str, mm: Int) -> Reply {
  @designer.post("{pile}/tolerance", json.object().put("level_tolerance_mm", mm).finish())
}

// Runs a scene in which pile A has a tolerance of 200 mm.
pub fn with_tolerance(scene: fn(Crew)) {
  with_pier(crew => {
    expect crew.set_tolerance(pile_a, 200).status() == 201
    scene(crew)
  })
}

pub fn Crew.release(self) -> Reply { @engineer.post("/piers/P1/release", `{}`) }

pub fn Crew.may_proceed(self) -> Bool {
  @engineer.get("/piers/P1").json_at("may_proceed") == "true"
}

// Before the pour.

pub fn Crew.pass(self, pile: Str, stop: Str) -> Reply {
  body = json.object().put("stop", stop).put("passed", true)
  @inspector.post(
    "{pile}/inspections",
    (if stop == "drilling" { body.put("depth_mm", 20_000) } else { body }).finish(),
  )
}

pub fn Crew.authorize(self, pile: Str) -> Reply { @engineer.post("{pile}/authorization", `{}`) }

pub fn Crew.prepare(self, pile: Str) {
  for stop in ["drilling", "cleaning", "cage"] { expect @pass(pile, stop).status() == 201 }
  expect @authorize(pile).text_at("status") == "authorized"
}

pub const short_times = `"cleaning_valid_minutes":30,"max_pause_minutes":10`

// Adds pile C, whose design also has these fields, and authorizes its pour.
pub fn Crew.prepare_pile_c(self, fields: Str) {
  expect @designer.post("/piers/P1/piles", plan("C").replace("}}", ",{fields}}}")).status() == 201
  @prepare(pile_c)
}

// The pour.

// One of five trucks that each raise the level by 4 m, with the pipe well buried. 3,142 litres are
// enough for that.
pub fn steady_truck(number: Int, litres: Litres = 3_500) -> Measured {
  level = 20_000 - 4_000 * number
  (litres, level, min(level + 7_000, 19_700))
}

// All five of them. Those that `short` numbers have too little concrete.
pub fn steady_trucks(short: [Int] = []) -> List<Measured> {
  List.filled_by(5, i => steady_truck(i + 1, if short.has(i + 1) { 3_000 } else { 3_500 }))
}

pub fn Crew.log(self, pile: Str, number: Int, measured: Measured) -> Reply {
  (litres, level, pipe) = measured
  reading = json.object().put("number", number).put("volume_litres", litres).put("level_mm", level)
  body = if pipe is some(tip) { reading.put("pipe_mm", tip) } else { reading.put("pipe_out", true) }
  @engineer.post("{pile}/trucks", body.finish())
}

// Authorizes a fresh pile and logs each reading after its delay. Returns the findings after each.
pub fn Crew.findings_after(self, pile: Str, readings: [(Duration, Measured)]) -> List<Text> {
  @prepare(pile)
  var findings = List<Text>()
  for index, (delay, measured) in readings {
    move_clock(delay)  // A `wait` is slower, and a race after it would be tried in fewer orders.
    reply = @log(pile, index + 1, measured)
    expect reply.status() == 201
    findings.push(findings_in(reply))
  }

  findings
}

pub fn Crew.finish(self, pile: Str) -> Reply { @engineer.post("{pile}/finish", `{}`) }

// Takes a fresh pile to the end of its pour, with these readings five minutes apart.
pub fn Crew.cast(self, pile: Str, readings: [Measured]) -> Reply {
  _ = @findings_after(pile, readings.map(measured => (5m, measured)))
  @finish(pile)
}

// Tests, repairs and decisions.

pub fn span_json(from_mm: Int, to_mm: Int) -> json.Writer {
  json.object().put("from_mm", from_mm).put("to_mm", to_mm)
}

pub fn Crew.report(self, pile: Str, outcome: Str, from_mm: Int, to_mm: Int) -> Reply {
  body = json.object().put("method", "sonic logging").put("outcome", outcome)
  @tester.post("{pile}/tests", body.object("span", span_json(from_mm, to_mm)).finish())
}

pub fn Crew.order_repair(self, pile: Str, from_mm: Int, to_mm: Int) -> Reply {
  @designer.post(
    "{pile}/repair-orders",
    json.object().object("span", span_json(from_mm, to_mm)).finish(),
  )
}

pub fn Crew.finish_repair(self, pile: Str, number: Int) -> Reply {
  @engineer.post("{pile}/repairs", json.object().put("repair", number).finish())
}

pub fn Crew.accept(self, pile: Str) -> Reply { @designer.post("{pile}/acceptance", `{}`) }

pub fn Crew.cast_and_accept(self, pile: Str) {
  _ = @cast(pile, steady_trucks())
  expect @accept(pile).status() == 201
}

pub fn Crew.reject(self, pile: Str, replacements: [Str]) -> Reply {
  @designer.post(
    "{pile}/rejection",
    `{"replacements":[` + replacements.map(name => plan(name)).join(",") + "]}",
  )
}

// Every step in turn.

// Every POST under /piers, as whose job it is, its path and its body. They can be taken in this
// order once pile B is accepted.
pub fn every_step() -> List<(Text, Text, Text)> {
  [
    ("designer", "/piers", `{"name":"P2","piles":[` + plan("A") + "]}"),
    ("designer", "{pile_a}/tolerance", `{"level_tolerance_mm":200}`),
    ("inspector", "{pile_a}/inspections", `{"stop":"drilling","passed":true,"depth_mm":20000}`),
    ("inspector", "{pile_a}/inspections", `{"stop":"cleaning","passed":true}`),
    ("inspector", "{pile_a}/inspections", `{"stop":"cage","passed":true}`),
    ("engineer", "{pile_a}/authorization", `{}`),
    (
      "engineer",
      "{pile_a}/trucks",
      `{"number":1,"volume_litres":17000,"level_mm":0,"pipe_mm":19700}`,
    ),
    ("engineer", "{pile_a}/finish", `{}`),
    ("designer", "{pile_a}/repair-orders", `{"span":{"from_mm":0,"to_mm":9}}`),
    ("engineer", "{pile_a}/repairs", `{"repair":1}`),
    (
      "tester",
      "{pile_a}/tests",
      `{"method":"core","outcome":"sound","span":{"from_mm":0,"to_mm":9}}`,
    ),
    ("designer", "{pile_a}/acceptance", `{}`),
    ("engineer", "/piers/P1/release", `{}`),
    ("designer", "/piers/P1/piles", plan("C")),
    ("designer", "{pile_a}/rejection", `{"replacements":[` + plan("A1") + "]}"),
  ]
}
