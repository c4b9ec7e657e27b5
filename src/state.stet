// What the server saves, and the rules that every change has to follow. Rows are held in memory,
// and each change is synced to a log on disk before the reply is sent.
part access

import calls
import server/backend { Staff, User }
import server/members
import server/private_rows
import server/private_rows { Private }
import server/saved_state
import server/store
import ../share/calendar { Day, days_in_year, MonthDay }
import ../share/catalog
import ../share/catalog { Candidate, Catalog }
import ../share/region { Region }
import ../share/variety { Description, look_of, Variety }
import ./roles
import ./roles { Duty, Role }

pub type UserName = Text
  where not it.is_blank() and it.char_count() <= 100, "Enter a name of up to 100 characters."

// Who did something, by their account's id, and when.
pub data Stamp { user_id: Text, at: Moment }

pub fn Stamp.new(tx: saved_state.Tx) -> Stamp { Stamp { user_id: tx.user_id, at: tx.now } }

pub data InviterIndexes { inviter: store.Index<Text> }

pub InviterIndexes is store.Indexes<Text, Text> {
  fn add_keys(edit self, _invitee: Text, inviter: Text) { @inviter.add(inviter) }
}

pub data SavedRegion { region: Region, revised: Stamp }

// `look` isn't unique, here or for varieties, since an earlier build may have saved twins.
pub data RegionIndexes { name: store.Index<Text>, look: store.Index<Text> }

pub RegionIndexes is store.Indexes<Text, SavedRegion> {
  fn add_keys(edit self, _id: Text, saved: SavedRegion) {
    @name.add_unique(saved.region.sort_key())
    @look.add(saved.region.look())
  }
}

pub data SavedVariety { variety: Variety, revised: Stamp }
pub data VarietyIndexes { name: store.Index<(Text, Text)>, look: store.Index<(Text, Text)> }

pub VarietyIndexes is store.Indexes<Text, SavedVariety> {
  fn add_keys(edit self, _id: Text, saved: SavedVariety) {
    @name.add_unique(saved.variety.sort_key())
    @look.add(saved.variety.look())
  }
}

// One release of a region's catalog. They're numbered from 1.
pub data Edition {
  number: Int,
  catalog: Catalog,
  note: Description,
  released: Stamp,
  is_withdrawn: Bool = false,
}

// It keeps the variety's title, so that it still makes sense if a later edition drops that. `date`
// is when it goes in the ground. Only an indoor start has a `start`, which is kept as it was
// planned and never worked out again.
pub data Plan { id: Text, variety_id: Text, title: Text, date: MonthDay, start: MonthDay? = none }

pub data Garden { region_id: Text? = none, plans: List<Plan> = [] }

pub Garden is store.Row { plans as "sowings" }

pub type State {
  // By user id. Show these to others, and not email addresses.
  pub names: store.Table<Text, UserName> = store.Table(),

  // How many decisions admins have made about each person, by user id.
  pub account_revisions: store.Table<Text, Int> = store.Table(),

  // Which admin last sent each person's invitation, both by user id. The row stays once it's been
  // accepted. An invitation that an earlier build saved has none.
  pub inviters: store.Table<Text, Text, store.InMemory, InviterIndexes> = store.Table(),

  // The growers' working figures, by id. They aren't `pub`, so only access.stet can give them out.
  regions: store.Table<Text, SavedRegion, store.InMemory, RegionIndexes> = store.Table(),
  varieties: store.Table<Text, SavedVariety, store.InMemory, VarietyIndexes> = store.Table(),

  editions: store.Table<Text, Edition> = store.Table(),         // each region's latest, by its id
  gardens: store.Table<Text, Private<Garden>> = store.Table(),  // by user id
}

pub State is store.Tables

pub const database = saved_state.Database<State>.new()

// Users sign in with an email address that they've shown is theirs. Their session is in a cookie.
pub const store_options: saved_state.Options = saved_state.Options {
  members: members.Options {
    token_transport: :cookie,
    names: :confirmed_emails,
    top_role: Role.admin.rank(),  // so that an admin who leaves can be removed by another
  },
}

pub State is saved_state.Stored {
  keeps_members = true
  keeps_jobs = true
  staff_role = Role.grower.rank()  // The lowest rank for an export that takes `Staff`.

  // This runs after every change. If a rule is broken, nothing is saved. The roles are spelled out
  // here, and not taken from `Role.may`, so that a slip in that table can't loosen a rule.
  fn rules(before: State, after: State, edit tx: saved_state.Tx) {
    State { names, account_revisions, inviters, regions, varieties, editions, gardens } = after
    role = roles.with_rank(tx.role)

    only_own_name = names.all_changes(before.names, (member_id, _, _) => member_id == tx.user_id)
    tx.guard_rule("only an admin can set someone else's name", only_own_name or role is :admin)

    keeps_sender = inviters.all_changes(before.inviters, (id, _, next) => {
      inviter = next else return not is_invited(tx, id)
      inviter == tx.user_id and is_enabled_admin(tx, inviter)
    })

    tx.guard_rule("an open invitation belongs to the admin who last sent it", keeps_sender)

    // Each decision about a person changes their revision (see main.stet).
    none_left = account_revisions.all_changes(before.account_revisions, (id, _, _) => {
      is_enabled_admin(tx, id) or after.open_invitations(tx, id).is_empty()
    })

    tx.guard_rule("an admin who's disabled or demoted has no open invitation", none_left)

    only_own_garden = gardens.all_changes(before.gardens, (id, _, _) => id == tx.user_id)
    kept_gardens = tx.keeps_rule("only its gardener can change a garden", only_own_garden)
    proved require kept_gardens

    are_listed = gardens.all_changes(before.gardens, (id, previous, next) => {
      (was, now) = (opened(id, previous), opened(id, next))
      now.plans.all(plan => was.plans.has(plan) or after.is_listed(now.region_id, plan))
    })

    kept_listed = tx.keeps_rule(
      "a new plan has dates that are listed in the edition on show in its garden's region",
      are_listed,
    )
    proved require kept_listed

    is_release = not editions.all_changes(before.editions, (_, _, _) => false)
    none_lost = gardens.all_changes(before.gardens, (id, previous, next) => {
      (was, now) = (opened(id, previous), opened(id, next))
      is_move = now.region_id != was.region_id
      not (is_release or is_move) or was.plans.all(plan => now.plans.has(plan))
    })

    kept_plans =
      tx.keeps_rule("a release or a move never removes a plan or changes its dates", none_lost)
    proved require kept_plans

    is_grower = role is :grower | :admin
    by_grower = regions.all_changes(before.regions, (_, _, _) => is_grower)
      and varieties.all_changes(before.varieties, (_, _, _) => is_grower)
    kept_growers = tx.keeps_rule("only a grower can change the figures", by_grower)
    proved require kept_growers

    show_something = regions.all_changes(before.regions, (_, _, next) => next?.region.look() != "")
      and varieties.all_changes(before.varieties, (_, _, next) => {
        (crop, name) = next?.variety.look() else return true
        crop != "" and name != ""
      })

    kept_shown = tx.keeps_rule("a name shows something", show_something)
    proved require kept_shown

    // Twins that an earlier build saved may stay.
    no_new_twin = regions.all_new_values(
      before.regions,
      saved => saved.region.look(),
      look => { regions.count_by(it => it.look, look) <= 1 },
    )
      and varieties.all_new_values(
        before.varieties,
        saved => saved.variety.look(),
        look => { varieties.count_by(it => it.look, look) <= 1 },
      )
    tx.guard_rule("nothing is given a name that looks like another's", no_new_twin)

    // A month that averages below freezing has frosts, whatever dates were entered.
    no_winter = regions.all_changes(before.regions, (_, _, next) => {
      saved = next else return true
      not saved.region.climate.season_has_month_below(0.0)
    })

    kept_seasons = tx.keeps_rule("a season never runs through a freezing month", no_winter)
    proved require kept_seasons

    // The rule above never saw the regions that an earlier build saved.
    no_wintry_edition = editions.all_changes(before.editions, (_, _, next) => {
      edition = next else return true
      edition.is_withdrawn or not edition.catalog.region.climate.season_has_month_below(0.0)
    })

    kept_editions =
      tx.keeps_rule("no new edition's season runs through a freezing month", no_wintry_edition)
    proved require kept_editions

    by_editor = editions.all_changes(before.editions, (_, _, _) => role is :editor | :admin)
    kept_editors = tx.keeps_rule("only an editor can change what gardeners see", by_editor)
    proved require kept_editors

    only_releases = editions.all_changes(before.editions, (id, previous, next) => {
      edition = next else return false
      if previous is some(earlier) and edition == Edition { ..earlier, is_withdrawn: true } {
        return true
      }

      is_new_note = previous is some(shown)
        and not shown.is_withdrawn
        and edition.note != shown.note
        and edition.catalog == shown.catalog
      edition.number == (previous?.number else 0) + 1
        and (is_new_note or edition.catalog == before.compile(id))
    })

    kept_only_releases = tx.keeps_rule(
      "an edition is only withdrawn, or replaced by the next, with today's figures or a new note",
      only_releases,
    )
    proved require kept_only_releases
  }

  fn invariants(before: State, after: State, edit checks: saved_state.Checks) {
    State { regions, editions, gardens, .. } = after

    // Otherwise its gardener couldn't open it, and the rules above would take it for empty.
    has_owner = gardens.all_changes(before.gardens, (id, _, next) => (next?.owner else id) == id)
    kept_owners = checks.keeps_rule("a garden is saved under its owner's id", has_owner)
    proved require kept_owners

    // Otherwise there could be a catalog that no screen lets the editor withdraw.
    has_region = editions.all_changes(
      before.editions,
      (id, _, _) => after.on_show(id) is none or regions.has(id),
    )
      and regions.all_changes(
        before.regions,
        (id, _, _) => after.on_show(id) is none or regions.has(id),
      )
    kept_regions = checks.keeps_rule("a catalog that's on show has a region", has_region)
    proved require kept_regions
  }
}

fn is_invited(tx: saved_state.Tx, id: Str) -> Bool { tx.members.get(id)?.invited == true }

fn is_enabled_admin(tx: saved_state.Tx, id: Str) -> Bool {
  tx.members.get(id) is some(member) and member.role == Role.admin.rank() and not member.disabled
}

// The ids of the people whom that admin was the last to invite, and who haven't accepted.
pub fn State.open_invitations(self, tx: saved_state.Tx, inviter: Str) -> List<Text> {
  @inviters.all_with_key(it => it.inviter, inviter).keys().filter(id => is_invited(tx, id))
}

const no_garden = Garden {}

// Only the rules and claims may call this (see main.stet).
fn opened(owner: Str, stored: Private<Garden>?) -> read Garden {
  from stored

  row = stored else return no_garden
  row.read(private_rows.read_as(owner)) else no_garden
}

// For the rules. It leaves `on_show` and `Catalog.listing` to the code that it checks.
fn State.is_listed(self, region_id: Text?, plan: Plan) -> Bool {
  id = region_id else return false
  edition = @editions.get(id) else return false
  day = edition.catalog.region.climate.day_of(plan.date)
  not edition.is_withdrawn
    and edition.catalog.listings.any(it => it.id == plan.variety_id and lists(it, day, plan.start))
}

fn lists(listing: catalog.Listing, day: Day, start: MonthDay?) -> Bool {
  started = start else return listing.outdoors?.sowing.has(day) == true
  weeks = listing.variety.weeks_indoors else return false
  listing.indoors?.planting_out.has(day) == true
    and started.number() == (day - 7 * weeks).floor_mod(days_in_year)
}

// The catalog that a region would have if it were released now.
fn State.compile(self, region_id: Str) -> Catalog? {
  // The rules and the code both call this, so only these claims would notice a mistake in it.
  claim result?.region == @regions.row(region_id)?.region
  claim every id: Text {
    if result is some(made)
        and @varieties.row(id) is some(saved)
        and catalog.can_ripen(made.region, saved.variety) {
      any listing in made.listings { listing.id == id and listing.variety == saved.variety }
    }
  }

  // Each listing is a saved variety with today's figures, and none comes twice.
  claim if result is some(made) {
    every listing in made.listings { @varieties.row(listing.id)?.variety == listing.variety }
  }

  claim if result is some(made) { made.listings.all_distinct(it => it.id) }

  place = try @regions.get(region_id)
  catalog.compile(place.region, @candidates())
}

fn State.candidates(self) -> List<Candidate> {
  claim every it in result { @varieties.row(it.id)?.variety == it.variety }
  claim every id: Text {
    if @varieties.row(id) is not none {
      any it in result { it.id == id }
    }
  }

  claim result.all_distinct(it => it.id)

  // A Map keeps the index's order, and shows the prover that no id comes twice.
  by_id = @varieties.all_by(it => it.name).to_map()
  by_id.map((id, saved) => Candidate { id, variety: saved.variety })
}

// ## For claims
// Other modules' claims read the private tables through these. No code can call them.

pub spec fn State.saved_region(self, id: Str) -> Region? { @regions.row(id)?.region }
pub spec fn State.saved_variety(self, id: Str) -> Variety? { @varieties.row(id)?.variety }
pub spec fn State.saved_edition(self, region_id: Str) -> Edition? { @editions.row(region_id) }

pub spec fn State.has_same_garden_as(self, other: State, owner: Str) -> Bool {
  identical(@gardens.row(owner), other.gardens.row(owner))
}

pub spec fn State.saved_garden(self, owner: Str) -> Garden { opened(owner, @gardens.row(owner)) }

// These two are for the proofs in secrecy.stet, which would say nothing if they swapped nothing.
pub fn State.with_figures_of(self, other: State) -> State {
  // This names every table, so a new one won't compile until it's put on one side or the other.
  claim {
    State { names, account_revisions, inviters, regions, varieties, editions, gardens } = result
    identical((regions, varieties), (other.regions, other.varieties))
      and identical((names, account_revisions, inviters), (@names, @account_revisions, @inviters))
      and identical((editions, gardens), (@editions, @gardens))
  }

  var revised = copy self
  revised.regions = copy other.regions
  revised.varieties = copy other.varieties
  revised
}

pub fn State.with_gardens_of(self, other: State) -> State {
  claim identical(result, State { ..self, gardens: other.gardens })

  var replanted = copy self
  replanted.gardens = copy other.gardens
  replanted
}
