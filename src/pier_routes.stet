// The routes for piers.
import error
import json { Json }
import server/http { Body, Created, Reply, Request, Response, SignedIn }
import server/verbs { Verbs }
import ./design { Name, Plan, Plans }
import ./history { Entry, Remark }
import ./repeats { write_once }
import ./state { database, whole_pier }
import ./views { Page, Paging, PierView }

pub fn add_routes(edit router: http.Router<Text>) {
  router.read("GET /piers", list)
  router.write("POST /piers", create)
  router.read("GET /piers/:pier", show)
  router.write("POST /piers/:pier/piles", add_pile)
  router.write("POST /piers/:pier/release", release)
  router.read("GET /piers/:pier/history", show_history)
}

data PierSummary is Json { name: Text, may_proceed: Bool }

fn list(_: SignedIn<Text>, request: Request, paging: Paging) -> Page<PierSummary> {
  database.read(request, state => {
    page = state.piers.all().page(paging.from, paging.limit, (name, pier) => {
      PierSummary { name, may_proceed: pier.release is not none }
    })

    Page { items: page.items, next: page.next }
  })
}

data NewPier is Json { name: Name, piles: Plans }

fn create(caller: SignedIn<Text>, request: Request, sent: Body, new: NewPier) -> Response {
  write_once(request, caller, sent, (state, tx) => {
    state.add_pier(tx, new.name, new.piles)
    Created(views.pier_view(state, new.name, tx.now)).respond()
  })
}

fn show(_: SignedIn<Text>, request: Request, pier: Name) -> PierView {
  now = Clock.now()
  database.read(request, state => views.pier_view(state, pier, now))
}

fn add_pile(
  caller: SignedIn<Text>,
  request: Request,
  sent: Body,
  pier: Name,
  plan: Plan,
) -> Response {
  write_once(request, caller, sent, (state, tx) => {
    state.add_pile(tx, pier, plan)
    Created(views.pile_view(state, pier, plan.name, tx.now)).respond()
  })
}

fn release(
  caller: SignedIn<Text>,
  request: Request,
  sent: Body,
  pier: Name,
  body: Remark,
) -> Response {
  write_once(request, caller, sent, (state, tx) => {
    state.release(tx, pier, body.note)
    Created(views.pier_view(state, pier, tx.now)).respond()
  })
}

fn show_history(_: SignedIn<Text>, request: Request, pier: Name, paging: Paging) -> Page<Entry> {
  database.read(request, state => {
    if not state.piers.has(pier) { fail error.not_found() }
    views.history_page(state, pier, whole_pier, paging)
  })
}
