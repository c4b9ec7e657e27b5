// What the server saves, and the rules that every change has to follow. Rows are held in memory,
// and each change is synced to a log on disk before the reply is sent.
part access, rules, saving

import calls
import server/backend { Staff, User }
import server/members
import server/private_rows
import server/private_rows { Private }
import server/saved_state
import server/store
import ../share/calendar { Day, days_in_year, MonthDay }
import ../share/catalog
import ../share/catalog { Candidate, Catalog }
import ../share/edition { note_as_saved }
import ../share/region { Region }
import ../share/variety { Description, look_of, Variety }
import ./roles
import ./roles { Duty, Role }

pub type UserName = Text
  where not it.is_blank() and it.char_count() <= 100, "Enter a name of up to 100 characters."

// Who did something, by their account's id, and when.
pub data Stamp { user_id: Text, at: Moment }

pub fn Stamp.new(tx: saved_state.Tx) -> Stamp { Stamp { user_id: tx.user_id, at: tx.now } }

pub data InviterIndexes { inviter: store.Index<Text> }

pub InviterIndexes is store.Indexes<Text, Text> {
  fn add_keys(edit self, _invitee: Text, inviter: Text) { @inviter.add(inviter) }
}

pub data SavedRegion { region: Region, revised: Stamp }

// `look` isn't unique, here or for varieties, since an earlier build may have saved twins.
pub data RegionIndexes { name: store.Index<Text>, look: store.Index<Text> }

pub RegionIndexes is store.Indexes<Text, SavedRegion> {
  fn add_keys(edit self, _id: Text, saved: SavedRegion) {
    @name.add_unique(saved.region.sort_key())
    @look.add(saved.region.look())
  }
}

pub data SavedVariety { variety: Variety, revised: Stamp }
pub data VarietyIndexes { name: store.Index<(Text, Text)>, look: store.Index<(Text, Text)> }

pub VarietyIndexes is store.Indexes<Text, SavedVariety> {
  fn add_keys(edit self, _id: Text, saved: SavedVariety) {
    @name.add_unique(saved.variety.sort_key())
    @look.add(saved.variety.look())
  }
}

// One release of a region's catalog. They're numbered from 1.
pub data Edition {
  number: Int,
  catalog: Catalog,
  note: Description,
  released: Stamp,
  is_withdrawn: Bool = false,
}

// It keeps the variety's title, so that it still makes sense if a later edition drops that. `date`
// is when it goes in the ground. Only an indoor start has a `start`, which is kept as it was
// planned and never worked out again.
pub data SavedPlan {
  id: Text,
  variety_id: Text,
  title: Text,
  date: MonthDay,
  start: MonthDay? = none,
}

pub data Garden { region_id: Text? = none, plans: List<SavedPlan> = [] }

// Earlier builds saved this field as `sowings`, before a plan could be an indoor start. It keeps
// that name on the disk, so that their gardens still open.
pub Garden is store.Row { plans as "sowings" }

pub type State {
  // By user id. Show these to others, and not email addresses.
  pub names: store.Table<Text, UserName> = store.Table(),

  // How many decisions admins have made about each person, by user id.
  pub account_revisions: store.Table<Text, Int> = store.Table(),

  // Which admin last sent each person's invitation, both by user id. The row stays once it's been
  // accepted. An invitation that an earlier build saved has none.
  pub inviters: store.Table<Text, Text, store.InMemory, InviterIndexes> = store.Table(),

  // The growers' working figures, by id. They aren't `pub`, so only access.stet can give them out.
  regions: store.Table<Text, SavedRegion, store.InMemory, RegionIndexes> = store.Table(),
  varieties: store.Table<Text, SavedVariety, store.InMemory, VarietyIndexes> = store.Table(),

  editions: store.Table<Text, Edition> = store.Table(),         // each region's latest, by its id
  gardens: store.Table<Text, Private<Garden>> = store.Table(),  // by user id
}

pub State is store.Tables

pub const database = saved_state.Database<State>.new()

// Users sign in with an email address that they've shown is theirs. Their session is in a cookie.
pub const store_options: saved_state.Options = saved_state.Options {
  members: members.Options {
    token_transport: :cookie,
    names: :confirmed_emails,
    top_role: Role.admin.rank(),  // so that an admin who leaves can be removed by another
  },
}

pub State is saved_state.Stored {
  keeps_members = true
  keeps_jobs = true
  staff_role = Role.grower.rank()  // The lowest rank for an export that takes `Staff`.

  // This runs after every change. If a rule is broken, nothing is saved. rules.stet works each
  // one out. Those with a `proved require` are also proved for every route, and the others say why
  // they aren't.
  fn rules(before: State, after: State, edit tx: saved_state.Tx) {
    // A new table won't compile until it's named here, as a reminder to give it its rules.
    State {
      names: _,
      account_revisions: _,
      inviters: _,
      regions: _,
      varieties: _,
      editions: _,
      gardens: _,
    } = after

    // ## Accounts
    kept_own_name =
      tx.keeps_rule("only an admin can set someone else's name", may_set_names(before, after, tx))
    proved require kept_own_name

    // These two aren't proved, since they depend on what Stet's own calls do to its accounts, and
    // the prover is told too little about that.
    tx.guard_rule(
      "an open invitation belongs to the admin who last sent it",
      keeps_senders(before, after, tx),
    )
    tx.guard_rule(
      "an admin who's disabled or demoted has no open invitation",
      ends_invitations(before, after, tx),
    )

    // ## Figures
    kept_growers =
      tx.keeps_rule("only a grower can change the figures", may_change_figures(before, after, tx))
    proved require kept_growers

    kept_shown = tx.keeps_rule("a name shows something", has_shown_names(before, after))
    proved require kept_shown

    // This isn't proved, since the prover loses track of an index's counts, as in the sample's
    // loops. `put_region` and `put_variety` each claim it instead, of the row that they save.
    tx.guard_rule("nothing is given a name that looks like another's", adds_no_twin(before, after))

    kept_seasons =
      tx.keeps_rule("a season never runs through a freezing month", saves_no_winter(before, after))
    proved require kept_seasons

    // ## Editions
    kept_editors = tx.keeps_rule(
      "only an editor can change what gardeners see",
      may_change_editions(before, after, tx),
    )
    proved require kept_editors

    kept_only_releases = tx.keeps_rule(
      "an edition is only withdrawn, or replaced by the next, with today's figures or a new note",
      only_releases_or_withdraws(before, after),
    )
    proved require kept_only_releases

    kept_editions = tx.keeps_rule(
      "no new edition's season runs through a freezing month",
      releases_no_winter(before, after),
    )
    proved require kept_editions

    // ## Gardens
    kept_gardens =
      tx.keeps_rule("only its gardener can change a garden", may_change_gardens(before, after, tx))
    proved require kept_gardens

    kept_listed = tx.keeps_rule(
      "a new plan has dates that are listed in the edition on show in its garden's region",
      adds_only_listed_plans(before, after),
    )
    proved require kept_listed

    kept_plans = tx.keeps_rule(
      "a release, a withdrawal or a move never removes a plan or changes its dates",
      keeps_plans_through_editions(before, after) and keeps_plans_through_moves(before, after),
    )
    proved require kept_plans
  }

  fn invariants(before: State, after: State, edit checks: saved_state.Checks) {
    State { regions, editions, gardens, .. } = after

    // Otherwise its gardener couldn't open it, and the rules above would take it for empty.
    has_owner = gardens.all_changes(before.gardens, (id, _, next) => (next?.owner else id) == id)
    kept_owners = checks.keeps_rule("a garden is saved under its owner's id", has_owner)
    proved require kept_owners

    // Otherwise there could be a catalog that no screen lets the editor withdraw.
    has_region = editions.all_changes(
      before.editions,
      (id, _, _) => after.on_show(id) is none or regions.has(id),
    )
      and regions.all_changes(
        before.regions,
        (id, _, _) => after.on_show(id) is none or regions.has(id),
      )
    kept_regions = checks.keeps_rule("a catalog that's on show has a region", has_region)
    proved require kept_regions
  }
}

fn is_invited(tx: saved_state.Tx, id: Str) -> Bool { tx.members.get(id)?.invited == true }

// The ids of the people whom that admin was the last to invite, and who haven't accepted.
pub fn State.open_invitations(self, tx: saved_state.Tx, inviter: Str) -> List<Text> {
  @inviters.all_with_key(it => it.inviter, inviter).keys().filter(id => is_invited(tx, id))
}

const no_garden = Garden {}

// Only the rules and claims may call this (see main.stet).
fn opened(owner: Str, stored: Private<Garden>?) -> read Garden {
  from stored

  row = stored else return no_garden
  row.read(private_rows.read_as(owner)) else no_garden
}

// The catalog that a region would have if it were released now.
fn State.compile(self, region_id: Str) -> Catalog? {
  // The rules and the code both call this, so only these claims would notice a mistake in it.
  claim result?.region == @regions.row(region_id)?.region
  claim every id: Text {
    if result is some(made)
        and @varieties.row(id) is some(saved)
        and catalog.can_ripen(made.region, saved.variety) {
      any listing in made.listings { listing.id == id and listing.variety == saved.variety }
    }
  }

  // Each listing is a saved variety with today's figures, and none comes twice.
  claim if result is some(made) {
    every listing in made.listings { @varieties.row(listing.id)?.variety == listing.variety }
  }

  claim if result is some(made) { made.listings.all_distinct(it => it.id) }

  place = try @regions.get(region_id)
  catalog.compile(place.region, @candidates())
}

fn State.candidates(self) -> List<Candidate> {
  claim every it in result { @varieties.row(it.id)?.variety == it.variety }
  claim every id: Text {
    if @varieties.row(id) is not none {
      any it in result { it.id == id }
    }
  }

  claim result.all_distinct(it => it.id)

  // A Map keeps the index's order, and shows the prover that no id comes twice.
  by_id = @varieties.all_by(it => it.name).to_map()
  by_id.map((id, saved) => Candidate { id, variety: saved.variety })
}

// ## For claims
// Other modules' claims read the private tables through these. No code can call them.

pub spec fn State.saved_region(self, id: Str) -> Region? { @regions.row(id)?.region }
pub spec fn State.saved_variety(self, id: Str) -> Variety? { @varieties.row(id)?.variety }
pub spec fn State.saved_edition(self, region_id: Str) -> Edition? { @editions.row(region_id) }

pub spec fn State.has_same_garden_as(self, other: State, owner: Str) -> Bool {
  identical(@gardens.row(owner), other.gardens.row(owner))
}

pub spec fn State.saved_garden(self, owner: Str) -> Garden { opened(owner, @gardens.row(owner)) }

// These two are for the proofs in secrecy.stet, which would say nothing if they swapped nothing.
pub fn State.with_figures_of(self, other: State) -> State {
  // This names every table, so a new one won't compile until it's put on one side or the other.
  claim {
    State { names, account_revisions, inviters, regions, varieties, editions, gardens } = result
    identical((regions, varieties), (other.regions, other.varieties))
      and identical((names, account_revisions, inviters), (@names, @account_revisions, @inviters))
      and identical((editions, gardens), (@editions, @gardens))
  }

  var revised = copy self
  revised.regions = copy other.regions
  revised.varieties = copy other.varieties
  revised
}

pub fn State.with_gardens_of(self, other: State) -> State {
  claim identical(result, State { ..self, gardens: other.gardens })

  var replanted = copy self
  replanted.gardens = copy other.gardens
  replanted
}
