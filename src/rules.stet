// Whether a change keeps each rule in `State.rules`, in the same order. These stay apart from the
// code that they check. For example, they spell out the roles and don't ask `Role.may`, so that a
// slip in that table can't loosen a rule.
part of state

// ## Accounts

fn may_set_names(before: State, after: State, tx: saved_state.Tx) -> Bool {
  is_admin = roles.with_rank(tx.role) is :admin
  after.names.all_changes(before.names, (id, _, _) => is_admin or id == tx.user_id)
}

fn keeps_senders(before: State, after: State, tx: saved_state.Tx) -> Bool {
  after.inviters.all_changes(before.inviters, (id, _, next) => {
    inviter = next else return not is_invited(tx, id)
    inviter == tx.user_id and is_enabled_admin(tx, inviter)
  })
}

// Each decision about a person changes their revision (see main.stet).
fn ends_invitations(before: State, after: State, tx: saved_state.Tx) -> Bool {
  after.account_revisions.all_changes(before.account_revisions, (id, _, _) => {
    is_enabled_admin(tx, id) or after.open_invitations(tx, id).is_empty()
  })
}

fn is_enabled_admin(tx: saved_state.Tx, id: Str) -> Bool {
  tx.members.get(id) is some(member) and member.role == Role.admin.rank() and not member.disabled
}

// ## Figures

fn may_change_figures(before: State, after: State, tx: saved_state.Tx) -> Bool {
  is_grower = roles.with_rank(tx.role) is :grower | :admin
  after.regions.all_changes(before.regions, (_, _, _) => is_grower)
    and after.varieties.all_changes(before.varieties, (_, _, _) => is_grower)
}

fn has_shown_names(before: State, after: State) -> Bool {
  after.regions.all_changes(before.regions, (_, _, next) => next?.region.look() != "")
    and after.varieties.all_changes(before.varieties, (_, _, next) => {
      (crop, name) = next?.variety.look() else return true
      crop != "" and name != ""
    })
}

// Twins that an earlier build saved may stay.
fn adds_no_twin(before: State, after: State) -> Bool {
  has_no_twin_region = after.regions.all_new_values(
    before.regions,
    saved => saved.region.look(),
    look => { after.regions.count_by(it => it.look, look) <= 1 },
  )
  has_no_twin_variety = after.varieties.all_new_values(
    before.varieties,
    saved => saved.variety.look(),
    look => { after.varieties.count_by(it => it.look, look) <= 1 },
  )

  has_no_twin_region and has_no_twin_variety
}

// A month that averages below freezing has frosts, whatever dates were entered.
fn saves_no_winter(before: State, after: State) -> Bool {
  after.regions.all_changes(before.regions, (_, _, next) => {
    saved = next else return true
    not saved.region.climate.season_has_month_below(0.0)
  })
}

// ## Editions

fn may_change_editions(before: State, after: State, tx: saved_state.Tx) -> Bool {
  is_editor = roles.with_rank(tx.role) is :editor | :admin
  after.editions.all_changes(before.editions, (_, _, _) => is_editor)
}

fn only_releases_or_withdraws(before: State, after: State) -> Bool {
  after.editions.all_changes(before.editions, (id, previous, next) => {
    edition = next else return false
    if previous is some(earlier) and edition == Edition { ..earlier, is_withdrawn: true } {
      return true
    }

    is_new_note = previous is some(shown)
      and not shown.is_withdrawn
      and edition.note != shown.note
      and edition.catalog == shown.catalog
    edition.number == (previous?.number else 0) + 1
      and (is_new_note or edition.catalog == before.compile(id))
  })
}

// `saves_no_winter` never saw the regions that an earlier build saved.
fn releases_no_winter(before: State, after: State) -> Bool {
  after.editions.all_changes(before.editions, (_, _, next) => {
    edition = next else return true
    edition.is_withdrawn or not edition.catalog.region.climate.season_has_month_below(0.0)
  })
}

// ## Gardens

fn may_change_gardens(before: State, after: State, tx: saved_state.Tx) -> Bool {
  after.gardens.all_changes(before.gardens, (id, _, _) => id == tx.user_id)
}

fn adds_only_listed_plans(before: State, after: State) -> Bool {
  after.gardens.all_changes(before.gardens, (id, previous, next) => {
    (was, now) = (opened(id, previous), opened(id, next))
    now.plans.all(plan => was.plans.has(plan) or after.is_listed(now.region_id, plan))
  })
}

// It leaves `on_show` and `Catalog.listing` to the code that it checks.
fn State.is_listed(self, region_id: Text?, plan: SavedPlan) -> Bool {
  id = region_id else return false
  edition = @editions.get(id) else return false
  day = edition.catalog.region.climate.day_of(plan.date)
  not edition.is_withdrawn
    and edition.catalog.listings.any(it => it.id == plan.variety_id and lists(it, day, plan.start))
}

fn lists(listing: catalog.Listing, day: Day, start: MonthDay?) -> Bool {
  started = start else return listing.outdoors?.sowing.has(day) == true
  weeks = listing.variety.weeks_indoors else return false
  listing.indoors?.planting_out.has(day) == true
    and started.number() == (day - 7 * weeks).floor_mod(days_in_year)
}

// If any edition changes, every garden keeps its plans.
fn keeps_plans_through_editions(before: State, after: State) -> Bool {
  after.editions.all_changes(before.editions, (_, _, _) => {
    after.gardens.all_changes(before.gardens, (id, previous, next) => {
      opened(id, next).has_plans_of(opened(id, previous))
    })
  })
}

fn keeps_plans_through_moves(before: State, after: State) -> Bool {
  after.gardens.all_changes(before.gardens, (id, previous, next) => {
    (was, now) = (opened(id, previous), opened(id, next))
    now.region_id == was.region_id or now.has_plans_of(was)
  })
}

fn Garden.has_plans_of(self, was: Garden) -> Bool { was.plans.all(plan => @plans.has(plan)) }
