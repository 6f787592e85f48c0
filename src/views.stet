// What the API shows of piers and piles.
import error
import json { Json }
import server/http
import ./design { Design }
import ./history { Entry }
import ./state { State }

type PageSize = Int where 1 <= it <= 200
pub data Paging is http.Query { from: Text = "", limit: PageSize = 50 }

pub data Page<T> { items: List<T>, next: Text? }
pub Page<T: Json> is Json { writes_null = true }

data PileSummary is Json { name: Text }
pub data PierView is Json { name: Text, piles: List<PileSummary> }

pub fn pier_view(state: State, pier: Str) -> PierView {
  _ = error.found(state.piers.get(pier))
  piles = state.piles.all().under(pier).to_list().map((((_, name), _)) => PileSummary { name })
  PierView { name: pier, piles }
}

pub data PileView is Json { pier: Text, name: Text, design: Design }

pub fn pile_view(state: State, pier: Str, name: Str) -> PileView {
  pile = error.found(state.piles.get((pier, name)))
  PileView { pier, name, design: pile.design }
}

pub fn history_page(state: State, pier: Str, pile: Str, paging: Paging) -> Page<Entry> {
  if not state.piles.has((pier, pile)) { fail error.not_found() }

  page =
    state.history.all().under((pier, pile)).page(paging.from, paging.limit, (_, entry) => entry)
  Page { items: page.items, next: page.next }
}
