// Proofs that growers' figures reach gardeners only by a release, and that a garden is private.
// Nothing calls these.
import server/backend { Staff, Tx, User }
import ../share/calendar { MonthDay }
import ./account
import ./catalogs
import ./gardens
import ./regions
import ./releases
import ./state { State }
import ./varieties

type Outcome<T, E> = replied(T) | refused(E)

fn outcome<T, E>(ask: fn() -> T fails E) -> Outcome<T, E> {
  :replied(ask() catch failure { return :refused(failure) })
}

// ## What's compared
// Add each new query, and each new change that a gardener can make, to one of these.

// Every query that a gardener or a visitor may call gives the same answer, or the same refusal.
fn queries_agree(a: State, b: State, user: User, id: Text) -> ProofOnly<Bool> {
  lists = (outcome(() => catalogs.list(a)), outcome(() => catalogs.list(b)))
  ones = (outcome(() => catalogs.one(a, id)), outcome(() => catalogs.one(b, id)))
  plans = (outcome(() => gardens.mine(user, a)), outcome(() => gardens.mine(user, b)))
  profiles = (outcome(() => account.profile(user, a)), outcome(() => account.profile(user, b)))
  (as_user, as_visitor) = (greetings_agree(a, b, user), greetings_agree(a, b, none))
  proof_only(
    agree(lists) and agree(ones) and agree(plans) and agree(profiles) and as_user and as_visitor
  )
}

fn greetings_agree(a: State, b: State, user: User?) -> ProofOnly<Bool> {
  names = (outcome(() => account.me(user, a)), outcome(() => account.me(user, b)))
  homes = (outcome(() => gardens.my_region(user, a)), outcome(() => gardens.my_region(user, b)))
  proof_only(agree(names) and agree(homes))
}

spec fn agree<T: Exact>(pair: (T, T)) -> Bool { identical(pair.0, pair.1) }

pub type Change =
  | choose_region(region_id: Text)
  | plan(region_id: Text, variety_id: Text, date: MonthDay, start: MonthDay?)
  | remove(id: Text)

fn Change.make(self, user: User, edit db: State, edit tx: Tx) {
  match self {
    :choose_region(region_id) => gardens.choose_region(user, edit db, edit tx, region_id)
    :plan(region_id, variety_id, date, start) =>
      gardens.plan(user, edit db, edit tx, region_id, variety_id, date, start: start)
    :remove(id) => gardens.remove(user, edit db, edit tx, id)
  }
}

// The change gets the same reply, or the same refusal, and leaves the same garden.
fn changes_agree(
  take a: State,
  take b: State,
  user: User,
  take tx: Tx,
  change: Change,
) -> ProofOnly<Bool> {
  var same_tx = copy tx

  // allow(lost-edit): it's a dry run
  in_a = outcome(() => change.make(user, edit a, edit tx))

  // allow(lost-edit): so is this
  in_b = outcome(() => change.make(user, edit b, edit same_tx))
  proof_only(identical(in_a, in_b) and a.saved_garden(tx.user_id) == b.saved_garden(tx.user_id))
}

// ## The working figures
// These hold whatever the regions and varieties are changed to, including added and removed ones.

pub fn revisions_stay_unseen(
  db: State,
  other: State,
  user: User,
  region_id: Text,
) -> ProofOnly<Bool> fails nothing {
  claim result

  queries_agree(db, db.with_figures_of(other), user, region_id)
}

pub fn revisions_change_no_reply(
  db: State,
  other: State,
  user: User,
  take tx: Tx,
  change: Change,
) -> ProofOnly<Bool> fails nothing {
  claim result

  changes_agree(copy db, db.with_figures_of(other), user, tx, change)
}

// ## Other people's gardens

pub fn other_gardens_stay_unseen(
  db: State,
  other: State,
  user: User,
  region_id: Text,
) -> ProofOnly<Bool> fails nothing {
  claim result

  same = queries_agree(db, db.with_gardens_of(other), user, region_id)
  proof_only(if db.has_same_garden_as(other, user.id) { same })
}

pub fn other_gardens_change_no_reply(
  db: State,
  other: State,
  user: User,
  take tx: Tx,
  change: Change,
) -> ProofOnly<Bool> fails nothing {
  claim result

  owner = copy tx.user_id
  same = changes_agree(copy db, db.with_gardens_of(other), user, tx, change)
  proof_only(if db.has_same_garden_as(other, owner) { same })
}

// That goes for the staff's own queries too, apart from `people.list`, which reads the accounts.
pub fn staff_see_no_gardens(db: State, other: State, staff: Staff, id: Text) -> ProofOnly<Bool>
    fails nothing {
  claim result

  replanted = db.with_gardens_of(other)
  before = (
    outcome(() => regions.list(staff, db)),
    outcome(() => regions.one(staff, db, id)),
    outcome(() => varieties.list(staff, db)),
    outcome(() => varieties.one(staff, db, id)),
    outcome(() => releases.overview(staff, db)),
    outcome(() => releases.review(staff, db, id)),
  )
  after = (
    outcome(() => regions.list(staff, replanted)),
    outcome(() => regions.one(staff, replanted, id)),
    outcome(() => varieties.list(staff, replanted)),
    outcome(() => varieties.one(staff, replanted, id)),
    outcome(() => releases.overview(staff, replanted)),
    outcome(() => releases.review(staff, replanted, id)),
  )
  proof_only(identical(before, after))
}
