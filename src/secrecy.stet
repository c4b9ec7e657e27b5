// A proof that growers' figures reach gardeners only by a release. Nothing calls this.
import server/backend { User }
import ./catalogs
import ./gardens
import ./state { State }

type Outcome<T, E> = replied(T) | refused(E)

fn outcome<T, E>(ask: fn() -> T fails E) -> Outcome<T, E> {
  :replied(ask() catch failure { return :refused(failure) })
}

// Whatever the working figures are changed to, each query that shows gardeners any figures gives
// the same answer, or the same refusal.
pub fn revisions_stay_unseen(
  db: State,
  other: State,
  user: User,
  region_id: Text,
) -> ProofOnly<Bool> fails nothing {
  claim result

  revised = db.with_figures_of(other)
  before = (
    outcome(() => catalogs.list(db)),
    outcome(() => catalogs.one(db, region_id)),
    outcome(() => gardens.mine(user, db)),
  )
  after = (
    outcome(() => catalogs.list(revised)),
    outcome(() => catalogs.one(revised, region_id)),
    outcome(() => gardens.mine(user, revised)),
  )
  proof_only(identical(before, after))
}
