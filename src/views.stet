// What the API shows of piers and piles.
import error
import format { Flat }
import json { Json }
import server/http
import ./crew { Signature }
import ./depths { Depth, Span }
import ./design { Design, Name }
import ./history { Entry }
import ./hole { is_fit_to_pour }
import ./pile { Pile }
import ./pour { Pour, Reading }
import ./review { Doubt, Test }
import ./signs { Finding }
import ./state { State }

type PageSize = Int where 1 <= it <= 200
pub data Paging is http.Query { from: Text = "", limit: PageSize = 50 }

pub data Page<T> { items: List<T>, next: Text? }
pub Page<T: Json> is Json { writes_null = true }

// What a pile is waiting for.
pub type Status =
  | awaiting_drilling
  | awaiting_cleaning
  | awaiting_cage
  | cleaning_expired
  | awaiting_authorization
  | authorized
  | pouring
  | in_doubt
  | awaiting_decision
  | accepted
  | rejected

fn status_of(pile: Pile, now: Moment) -> Status {
  // A crew acts on these two, so neither is shown unless it's so.
  claim (result is :accepted) == (pile.verdict is :accepted)
  claim (result is :authorized)
    == (pile.verdict is :undecided
      and pile.stage is :preparing(hole)
      and hole.is_authorized
      and is_fit_to_pour(hole, pile.design, now))

  // The designer is asked to decide just when an acceptance would be taken.
  claim (result is :awaiting_decision) == (pile.after(:accepted, now) is not none)

  if pile.verdict is :accepted { return :accepted }
  if pile.verdict is :rejected(_) { return :rejected }

  match pile.stage {
    :preparing(hole) => match hole.obstacle(pile.design, now) {
      some(:drilling_unsigned) => :awaiting_drilling
      some(:cleaning_unsigned) => :awaiting_cleaning
      some(:cage_unsigned) => :awaiting_cage
      some(_) => :cleaning_expired
      none => if hole.is_authorized { :authorized } else { :awaiting_authorization }
    }
    :pouring(_) => :pouring
    :poured(_, _) => if pile.doubts().is_empty() { :awaiting_decision } else { :in_doubt }
  }
}

pub data PileSummary is Json { name: Text, status: Status }

pub data PierView is Json {
  name: Text,
  may_proceed: Bool,
  release: Signature?,
  waiting_for: List<Text>,
  piles: List<PileSummary>,
}

pub fn pier_view(state: State, pier: Str, now: Moment) -> PierView {
  claim if succeeds {
    result.may_proceed == (state.piers.row(pier)?.release is not none)
  }

  release = error.found(state.piers.get(pier)).release
  var piles = List<PileSummary>(), waiting_for = List<Text>()
  for row in state.piles.all().under(pier) {
    (name, pile) = (row.key().1, row.value())
    piles.push(PileSummary { name, status: status_of(pile, now) })
    if pile.holds_up_pier() { waiting_for.push(name) }
  }

  PierView { name: pier, may_proceed: release is not none, release, waiting_for, piles }
}

data HoleView is Json { depth_mm: Depth?, cleaning_expires_at: Moment? }

data PourView is Json { bottom_mm: Depth, level_mm: Depth, trucks: Int, volume_litres: Int }

pub data PileView is Json {
  pier: Text,
  name: Text,
  status: Status,
  replaced_by: List<Name>? = none,
  design: Design,
  hole: HoleView? = none,
  pour: PourView? = none,
  findings: List<Finding> = [],
  tests: List<Test> = [],
  doubts: List<Doubt> = [],
}

pub fn pile_view(state: State, pier: Str, name: Str, now: Moment) -> PileView {
  claim if succeeds and state.piles.row((pier, name)) is some(stored) {
    result.status == status_of(stored, now)
  }

  // A finished pour shows a doubt just when its acceptance would be refused.
  claim if succeeds
      and state.piles.row((pier, name)) is some(stored)
      and stored.verdict is :undecided
      and stored.stage is :poured(_, _) {
    result.doubts.is_empty() == (stored.after(:accepted, now) is not none)
  }

  pile = state.pile(pier, name)
  var view = PileView { pier, name, status: status_of(pile, now), design: pile.design }
  if pile.verdict is :rejected(names) { view.replaced_by = names }

  match pile.stage {
    :preparing(hole) => view.hole = HoleView {
      depth_mm: hole.drilled_mm,
      cleaning_expires_at: hole.cleaning_expiry(pile.design),
    }
    :pouring(pour) => {
      view.pour = pour_view(pour)
      view.findings = signs.in_log(pour, pile.design)
    }
    :poured(pour, review) => {
      view.pour = pour_view(pour)
      view.findings = signs.in_finished_log(pour, pile.design)
      view.tests = review.tests
      view.doubts = pile.doubts()
    }
  }

  view
}

fn pour_view(pour: Pour) -> PourView {
  PourView {
    bottom_mm: pour.bottom_mm,
    level_mm: pour.level(),
    trucks: pour.trucks.size,
    volume_litres: pour.trucks.sum(logged => logged.reading.volume_litres),
  }
}

data ReadingView is Json { reading: Flat<Reading>, at: Moment, filled: Span?, width_mm: Int? }
pub data LogView is Json { trucks: List<ReadingView> }

pub fn log_view(pile: Pile) -> LogView {
  pour = pile.pour() else return LogView { trucks: [] }
  var trucks = List<ReadingView>()
  for index, logged in pour.trucks {
    band = pour.band(index, pile.design.level_tolerance_mm)
    trucks.push(ReadingView {
      reading: Flat(logged.reading),
      at: logged.at,
      filled: band?.span,
      width_mm: band?.width_mm,
    })
  }

  LogView { trucks }
}

pub fn history_page(state: State, pier: Str, pile: Str, paging: Paging) -> Page<Entry> {
  page =
    state.history.all().under((pier, pile)).page(paging.from, paging.limit, (_, entry) => entry)
  Page { items: page.items, next: page.next }
}
