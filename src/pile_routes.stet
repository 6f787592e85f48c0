// The routes for one pile.
import server/http { Request, SignedIn }
import server/verbs { Verbs }
import ./design { Name }
import ./history { Entry }
import ./state { database }
import ./views { Page, Paging, PileView }

pub fn add_routes(edit router: http.Router<Text>) {
  router.read("GET /piers/:pier/piles/:pile", show)
  router.read("GET /piers/:pier/piles/:pile/history", show_history)
}

fn show(_: SignedIn<Text>, request: Request, pier: Name, pile: Name) -> PileView {
  database.read(request, state => views.pile_view(state, pier, pile))
}

fn show_history(
  _: SignedIn<Text>,
  request: Request,
  pier: Name,
  pile: Name,
  paging: Paging,
) -> Page<Entry> {
  database.read(request, state => views.history_page(state, pier, pile, paging))
}
