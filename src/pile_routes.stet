// The routes for one pile.
import format { Flat }
import json { Json }
import server/http { Created, Reply, Request, Response, SignedIn }
import server/verbs { Verbs }
import ./design { Name }
import ./history { Entry, Event, Note, Remark }
import ./hole { Inspection }
import ./state { database }
import ./views { Page, Paging, PileView }

pub fn add_routes(edit router: http.Router<Text>) {
  router.read("GET /piers/:pier/piles/:pile", show)
  router.read("GET /piers/:pier/piles/:pile/history", show_history)
  router.write("POST /piers/:pier/piles/:pile/inspections", inspect)
  router.write("POST /piers/:pier/piles/:pile/authorization", authorize)
}

fn show(_: SignedIn<Text>, request: Request, pier: Name, pile: Name) -> PileView {
  now = Clock.now()
  database.read(request, state => views.pile_view(state, pier, pile, now))
}

fn show_history(
  _: SignedIn<Text>,
  request: Request,
  pier: Name,
  pile: Name,
  paging: Paging,
) -> Page<Entry> {
  database.read(request, state => views.history_page(state, pier, pile, paging))
}

// A body that has T's fields, and may have a note beside them.
data Noted<T> { fields: Flat<T>, note: Note? = none }
Noted<T: Json> is Json

fn record(
  caller: SignedIn<Text>,
  request: Request,
  pier: Str,
  pile: Str,
  event: Event,
  note: Note?,
) -> Response {
  database.write(request, caller, (state, tx) => {
    state.record(tx, pier, pile, event, note)
    Created(views.pile_view(state, pier, pile, tx.now)).respond()
  })
}

fn inspect(
  caller: SignedIn<Text>,
  request: Request,
  pier: Name,
  pile: Name,
  body: Noted<Inspection>,
) -> Response {
  record(caller, request, pier, pile, :inspected(body.fields.value), body.note)
}

fn authorize(
  caller: SignedIn<Text>,
  request: Request,
  pier: Name,
  pile: Name,
  body: Remark,
) -> Response {
  record(caller, request, pier, pile, :authorized, body.note)
}
