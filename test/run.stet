// Runs the built server at its limits, with real sockets and files. This starts in an empty folder,
// with the program's path in PROGRAM, a free port in PORT, and its address in URL.
import exec
import json
import settings
import tasks
import unix
import web

const max_piles = 1_000
const max_readings = 1_000
const max_tests = 1_000
const max_repairs = 100
const many_keys = 100_001  // one more than the store allows a caller by default
const bottom = 300_000
const password = "a long password"

// Starts the server, and waits until it says that it's ready.
fn start() -> exec.Child {
  program = settings.program("PROGRAM") else panic("PROGRAM isn't set")
  options = exec.Start {
    output: :pipe,
    error: :inherit,
    settings: [
      exec.EnvVar { name: "ADMIN_NAME", value: "admin" },
      exec.EnvVar { name: "ADMIN_PASSWORD", value: password },
    ],
    overrides: exec.any_environment(),
  }

  :started(server) = exec.start(program, options) else panic("the server didn't start")
  if Exec.stream(server, :output)?.next() is none { panic("the server didn't start") }
  server
}

fn post(client: web.Client, path: Url, take body: json.Writer = json.object()) -> json.Tree {
  client.post_json<json.Tree>(path, body.finish())
}

fn expect_refusal(client: web.Client, path: Url, take body: json.Writer) {
  sent = client.send(path, web.Request { method: "POST", body: :json(body.finish()) })
  if sent.status() != 409 { panic("a request past a limit wasn't refused") }
}

fn log_in(url: Url, name: Str) -> web.Client {
  site = web.site(url)
  reply =
    post(web.Client { site }, "/login", json.object().put("name", name).put("password", password))
  web.Client { site, auth: web.bearer_from_secret(copy reply.at("token").text(), url) }
}

fn hire(url: Url, admin: web.Client, role: Str) -> web.Client {
  invitation = post(admin, "/people", json.object().put("name", role).put("role", role))
  joining = json.object().put("code", invitation.at("code").text()).put("password", password)
  _ = web.Client { site: web.site(url) }.post("/join", :json(joining.finish()))
  log_in(url, role)
}

data Design is json.Json { diameter_mm: Int = 10_000, cutoff_mm: Int = 0, toe_mm: Int = bottom }
data Plan is json.Json { name: Text, design: Design = Design {} }

// Each truck has too little concrete, and its pipe's tip is only at the surface.
fn truck(number: Int) -> json.Writer {
  level = max(bottom - 300 * number, 0)
  reading = json.object().put("number", number).put("volume_litres", 20_000)
  reading.put("level_mm", level).put("pipe_mm", level)
}

// Each truck is a little short and has no clear rise, so every reading is judged with all that came
// before it. Only the run of them all is short by more than 500 mm.
fn small_truck(number: Int) -> json.Writer {
  litres = if number % 10 < 3 { 7_814 } else { 7_815 }
  reading = json.object().put("number", number).put("volume_litres", litres)
  reading.put("level_mm", bottom - 100 * number).put("pipe_mm", bottom)
}

// One truck fills the bottom 250 mm. Then the pipe is out, and the level sinks by 1 mm in every
// four soundings.
fn sinking_top(number: Int) -> json.Writer {
  reading = json.object().put("number", number).put("level_mm", bottom - 250 + number / 4)
  if number == 1 {
    return reading.put("volume_litres", 20_000).put("pipe_mm", bottom)
  }

  reading.put("volume_litres", 0).put("pipe_out", true)
}

fn authorize(inspector: web.Client, engineer: web.Client, pile: Int) {
  for stop in ["drilling", "cleaning", "cage"] {
    passed = json.object().put("stop", stop).put("passed", true)
    _ = post(
      inspector,
      "/piers/P/piles/{pile}/inspections",
      if stop == "drilling" { passed.put("depth_mm", bottom) } else { passed },
    )
  }

  _ = post(engineer, "/piers/P/piles/{pile}/authorization")
}

fn whole_pile() -> json.Writer {
  json.object().object("span", json.object().put("from_mm", 0).put("to_mm", bottom))
}

fn report(outcome: Str) -> json.Writer {
  whole_pile().put("method", "m".repeat(100)).put("outcome", outcome).put("note", "n".repeat(4_000))
}

// Fails the cage of pile 3, under the key with this number.
fn fail_cage(inspector: web.Client, key: Int) {
  _ = inspector.request("/piers/P/piles/3/inspections", web.Request {
    method: "POST",
    headers: [("idempotency-key", "key-{key}")],
    body: :json(`{"stop":"cage","passed":false}`),
  })
}

fn main() {
  url = settings.url("URL") else panic("URL isn't set")
  var server = start()
  admin = log_in(url, "admin")
  (engineer, inspector) = (hire(url, admin, "engineer"), hire(url, admin, "inspector"))
  (tester, designer) = (hire(url, admin, "tester"), hire(url, admin, "designer"))

  plans = List.filled_by(max_piles, i => Plan { name: "{i}" })
  _ = post(designer, "/piers", json.object().put("name", "P").put("piles", plans))
  expect_refusal(
    designer,
    "/piers/P/piles",
    json.object().put("name", "X").put("design", Design {}),
  )

  authorize(inspector, engineer, 0)
  for number in 1..=max_readings { _ = post(engineer, "/piers/P/piles/0/trucks", truck(number)) }
  expect_refusal(engineer, "/piers/P/piles/0/trucks", truck(max_readings + 1))
  _ = post(engineer, "/piers/P/piles/0/finish")

  for number in 1..=max_repairs {
    _ = post(designer, "/piers/P/piles/0/repair-orders", whole_pile())
    _ = post(engineer, "/piers/P/piles/0/repairs", json.object().put("repair", number))
  }

  expect_refusal(designer, "/piers/P/piles/0/repair-orders", whole_pile())

  // Each defect has to be looked for in all the tests after it, so this is the slowest order.
  for _ in 1..max_tests { _ = post(tester, "/piers/P/piles/0/tests", report("defect")) }
  _ = post(tester, "/piers/P/piles/0/tests", report("sound"))
  expect_refusal(tester, "/piers/P/piles/0/tests", report("sound"))
  _ = post(designer, "/piers/P/piles/0/acceptance")
  expect_refusal(engineer, "/piers/P/release", json.object())

  authorize(inspector, engineer, 1)
  _ = post(designer, "/piers/P/piles/1/tolerance", json.object().put("level_tolerance_mm", 500))
  for number in 1..=max_readings {
    _ = post(engineer, "/piers/P/piles/1/trucks", small_truck(number))
  }

  _ = post(engineer, "/piers/P/piles/1/finish")

  authorize(inspector, engineer, 2)
  for number in 1..=max_readings {
    _ = post(engineer, "/piers/P/piles/2/trucks", sinking_top(number))
  }

  expect_refusal(engineer, "/piers/P/piles/2/trucks", sinking_top(max_readings + 1))

  authorize(inspector, engineer, 3)
  _ = tasks.map_index(many_keys, max_tasks: 32, key => fail_cage(inspector, key))

  // It's all really on the disk.
  _ = exec.stop(server, :kill, 0s)
  server = start()
  if admin.get_json<json.Tree>("/piers/P").at("waiting_for").items().count() != max_piles - 1 {
    panic("the acceptance is lost")
  }

  if admin.get_json<json.Tree>("/piers/P/piles/0/trucks").at("trucks").items().count()
      != max_readings {
    panic("a truck is lost")
  }

  if admin.get_json<json.Tree>("/piers/P/piles/0/width?depth_mm=5").at("width_mm").int() != 9_213 {
    panic("the width is wrong")
  }

  // Every truck has `no_rise`, the pour stops below the cutoff, and there's the one short run.
  if admin.get_json<json.Tree>("/piers/P/piles/1").at("findings").items().count()
      != max_readings + 2 {
    panic("the findings of the longest run are wrong")
  }

  sunk = admin.get_json<json.Tree>("/piers/P/piles/2")
  if sunk.at("findings").items().map(found => copy found.at("sign").text())
      != List.filled(250, "level_fell") {
    panic("the findings with the pipe out are wrong")
  }

  // On Windows, :term is a kill.
  stopped = exec.stop(server, :term, 10s)
  if stopped is not :exited(0) and Process.system() is not :windows {
    panic("the server didn't stop cleanly")
  }
}
