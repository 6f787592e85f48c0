// The routes for one pile.
import format { Flat }
import json { Json }
import server/http { Body, Created, Reply, Request, Response, SignedIn }
import server/verbs { Verbs }
import ./depths { Depth }
import ./design { Name }
import ./history { Entry, Event, NewTolerance, Note, Rejection, Remark, RepairDone, RepairOrder }
import ./hole { Inspection }
import ./pour { Reading }
import ./repeats { write_once }
import ./review { Test }
import ./state { database }
import ./views { LogView, Page, Paging, PileView }

pub fn add_routes(edit router: http.Router<Text>) {
  router.read("GET /piers/:pier/piles/:pile", show)
  router.read("GET /piers/:pier/piles/:pile/history", show_history)
  router.read("GET /piers/:pier/piles/:pile/trucks", show_log)
  router.read("GET /piers/:pier/piles/:pile/width", show_width)
  router.write("POST /piers/:pier/piles/:pile/tolerance", set_tolerance)
  router.write("POST /piers/:pier/piles/:pile/inspections", inspect)
  router.write("POST /piers/:pier/piles/:pile/authorization", authorize)
  router.write("POST /piers/:pier/piles/:pile/trucks", log_reading)
  router.write("POST /piers/:pier/piles/:pile/finish", finish_pour)
  router.write("POST /piers/:pier/piles/:pile/tests", report_test)
  router.write("POST /piers/:pier/piles/:pile/repair-orders", order_repair)
  router.write("POST /piers/:pier/piles/:pile/repairs", finish_repair)
  router.write("POST /piers/:pier/piles/:pile/acceptance", accept)
  router.write("POST /piers/:pier/piles/:pile/rejection", reject)
}

fn show(_: SignedIn<Text>, request: Request, pier: Name, pile: Name) -> PileView {
  now = Clock.now()
  database.read(request, state => views.pile_view(state, pier, pile, now))
}

fn show_history(
  _: SignedIn<Text>,
  request: Request,
  pier: Name,
  pile: Name,
  paging: Paging,
) -> Page<Entry> {
  database.read(request, state => {
    _ = state.pile(pier, pile)
    views.history_page(state, pier, pile, paging)
  })
}

fn show_log(_: SignedIn<Text>, request: Request, pier: Name, pile: Name) -> LogView {
  database.read(request, state => views.log_view(state.pile(pier, pile)))
}

data AtDepth is http.Query { depth_mm: Depth }
data Width { width_mm: Int? }
Width is Json { writes_null = true }

fn show_width(_: SignedIn<Text>, request: Request, pier: Name, pile: Name, at: AtDepth) -> Width {
  database.read(request, state => {
    found = state.pile(pier, pile)
    Width { width_mm: found.pour()?.width_at(at.depth_mm, found.design.level_tolerance_mm) }
  })
}

// A body that has T's fields, and may have a note beside them.
data Noted<T> { fields: Flat<T>, note: Note? = none }
Noted<T: Json> is Json

fn record(
  caller: SignedIn<Text>,
  request: Request,
  sent: Body,
  pier: Str,
  pile: Str,
  event: Event,
  note: Note?,
) -> Response {
  write_once(request, caller, sent, (state, tx) => {
    state.record(tx, pier, pile, event, note)
    Created(views.pile_view(state, pier, pile, tx.now)).respond()
  })
}

fn set_tolerance(
  caller: SignedIn<Text>,
  request: Request,
  sent: Body,
  pier: Name,
  pile: Name,
  body: Noted<NewTolerance>,
) -> Response {
  record(caller, request, sent, pier, pile, :tolerance_set(body.fields.value), body.note)
}

fn inspect(
  caller: SignedIn<Text>,
  request: Request,
  sent: Body,
  pier: Name,
  pile: Name,
  body: Noted<Inspection>,
) -> Response {
  record(caller, request, sent, pier, pile, :inspected(body.fields.value), body.note)
}

fn authorize(
  caller: SignedIn<Text>,
  request: Request,
  sent: Body,
  pier: Name,
  pile: Name,
  body: Remark,
) -> Response {
  record(caller, request, sent, pier, pile, :authorized, body.note)
}

fn log_reading(
  caller: SignedIn<Text>,
  request: Request,
  sent: Body,
  pier: Name,
  pile: Name,
  body: Noted<Reading>,
) -> Response {
  record(caller, request, sent, pier, pile, :poured(body.fields.value), body.note)
}

fn finish_pour(
  caller: SignedIn<Text>,
  request: Request,
  sent: Body,
  pier: Name,
  pile: Name,
  body: Remark,
) -> Response {
  record(caller, request, sent, pier, pile, :pour_finished, body.note)
}

fn report_test(
  caller: SignedIn<Text>,
  request: Request,
  sent: Body,
  pier: Name,
  pile: Name,
  body: Noted<Test>,
) -> Response {
  record(caller, request, sent, pier, pile, :tested(body.fields.value), body.note)
}

fn order_repair(
  caller: SignedIn<Text>,
  request: Request,
  sent: Body,
  pier: Name,
  pile: Name,
  body: Noted<RepairOrder>,
) -> Response {
  record(caller, request, sent, pier, pile, :repair_ordered(body.fields.value), body.note)
}

fn finish_repair(
  caller: SignedIn<Text>,
  request: Request,
  sent: Body,
  pier: Name,
  pile: Name,
  body: Noted<RepairDone>,
) -> Response {
  record(caller, request, sent, pier, pile, :repaired(body.fields.value), body.note)
}

fn accept(
  caller: SignedIn<Text>,
  request: Request,
  sent: Body,
  pier: Name,
  pile: Name,
  body: Remark,
) -> Response {
  record(caller, request, sent, pier, pile, :accepted, body.note)
}

fn reject(
  caller: SignedIn<Text>,
  request: Request,
  sent: Body,
  pier: Name,
  pile: Name,
  body: Noted<Rejection>,
) -> Response {
  record(caller, request, sent, pier, pile, :rejected(body.fields.value), body.note)
}
