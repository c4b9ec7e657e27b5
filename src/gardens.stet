// Each gardener's own region, and what they've planned there.
import calls
import server/backend { Tx, User }
import ../share/calendar
import ../share/calendar { Day, MonthDay }
import ../share/catalog { Catalog, Listing }
import ../share/ripening
import ./catalogs
import ./state { State }

const max_plans = 300

// A SavedPlan as the page is sent it. It's a type of its own, so that a field that's saved later
// isn't sent by accident, and so that the page can change without changing the saved data.
// A sowing is on `date`. An indoor start begins on `start`, and is planted out on `date`.
pub data Plan { key id: Text, variety_id: Text, title: Text, date: MonthDay, start: MonthDay? }

// `catalog` is none if they haven't chosen a region, or if its catalog has been withdrawn.
pub data MyGarden { region_id: Text?, catalog: Catalog?, plans: List<Plan> }

export query mine(user: User, db: State) -> MyGarden {
  claim if succeeds { result.region_id == db.saved_garden(user.id).region_id }
  claim if succeeds and result.region_id is some(id) { result.catalog == db.on_show(id)?.catalog }

  // Whatever is on show, each plan is sent with the dates that it was saved with.
  spec saved = db.saved_garden(user.id).plans
  claim if succeeds and result.region_id is not none {
    result.plans.size == saved.size and every i, it in result.plans {
      it.variety_id == saved[i].variety_id
        and it.date == saved[i].date
        and it.start == saved[i].start
    }
  }

  garden = db.garden_of(user)
  region_id = garden.region_id else return MyGarden { region_id: none, catalog: none, plans: [] }
  plans = garden.plans.map(it => Plan {
    id: it.id,
    variety_id: it.variety_id,
    title: it.title,
    date: it.date,
    start: it.start,
  })

  MyGarden { region_id, catalog: db.on_show(region_id)?.catalog, plans }
}

export query my_region(user: User?, db: State) -> Text? by anyone {
  db.garden_of(try user).region_id
}

// The plans stay, and are judged by the new region's catalog.
export mutation choose_region(_: User, edit db: State, edit tx: Tx, region_id: Text) {
  spec was = (old db).saved_garden(old tx.user_id)
  claim succeeds == ((old db).on_show(region_id) is not none)
  claim if succeeds {
    db.saved_garden(tx.user_id) == state.Garden { ..was, region_id }
  }

  if db.on_show(region_id) is none { fail catalogs.no_catalog() }
  db.put_garden(tx, state.Garden { ..db.garden_to_change(tx), region_id })
}

// With a `start`, it's an indoor start that goes out on `date`. A first plan also chooses the
// garden's region.
export mutation plan(
  _: User,
  edit db: State,
  edit tx: Tx,
  region_id: Text,
  variety_id: Text,
  date: MonthDay,
  start: MonthDay? = none,
) {
  spec was = (old db).saved_garden(old tx.user_id)
  claim succeeds
    == ((was.region_id is none or was.region_id == region_id)
      and (old db).on_show(region_id) is some(shown)
      and is_safe_by(shown.catalog, variety_id, date, start)
      and was.plans.size < 300
      and every it in was.plans {
        it.variety_id != variety_id or it.date != date or it.start != start
      })

  // It adds just the plan that was asked for, and keeps the others.
  claim if succeeds {
    now = db.saved_garden(tx.user_id)
    now.region_id == region_id
      and now.plans.last() is some(added)
      and (added.variety_id == variety_id and added.date == date and added.start == start)
      and now.plans == was.plans + [added]
  }

  var garden = db.garden_to_change(tx)
  if (garden.region_id else region_id) != region_id {
    fail calls.invalid("Your garden is in another region. Make this your region first.")
  }

  edition = db.on_show(region_id) else fail catalogs.no_catalog()
  listing = listing_to_plan(edition.catalog, variety_id, date, start)
  if garden.plans.any(it => it.variety_id == variety_id and it.date == date and it.start == start) {
    kind = if start is none { "sowing" } else { "start" }
    fail calls.invalid("That {kind} is already in your garden.")
  }

  if garden.plans.size >= max_plans {
    fail calls.invalid("A garden has room for {max_plans} plans. Remove one first.")
  }

  garden.region_id = region_id
  garden.plans.push(state.SavedPlan {
    id: tx.new_id(),
    variety_id,
    title: listing.variety.title(),
    date,
    start,
  })

  db.put_garden(tx, garden)
}

spec fn is_safe_by(catalog: Catalog, variety_id: Str, date: MonthDay, start: MonthDay?) -> Bool {
  climate = catalog.region.climate
  day = climate.day_of(date)
  catalog.listing(variety_id) is some(found)
    and if start is some(started) {
      found.variety.weeks_indoors is some(weeks)
        and ripening.is_safe_to_plant_out(climate, found.variety.need, weeks, day)
        and calendar.has_date(day - 7 * weeks, started)
    } else {
      ripening.is_safe_to_sow(climate, found.variety.need, day)
    }
}

// The gardener's screen may show an older edition, so the days are checked against the one on show.
fn listing_to_plan(catalog: Catalog, variety_id: Str, date: MonthDay, start: MonthDay?) -> Listing {
  claim succeeds == is_safe_by(catalog, variety_id, date, start)

  listing = catalog.listing(variety_id)
    else fail calls.invalid("That variety isn't in this region's catalog.")
  day = catalog.region.climate.day_of(date)
  if start is some(started) {
    check_start(listing, started, day)
  } else {
    check_sowing(listing, day)
  }

  listing
}

fn check_sowing(listing: Listing, day: Day) {
  sowing = listing.outdoors?.sowing
    else fail calls.invalid("That variety can't be sown outdoors here. Start it indoors.")
  if not sowing.has(day) {
    fail calls.invalid("That day isn't in this variety's sowing window, which is {sowing.label()}.")
  }
}

fn check_start(listing: Listing, start: MonthDay, out: Day) {
  windows = listing.indoors else fail calls.invalid("No indoor start is listed for that variety.")
  if not windows.planting_out.has(out) {
    fail calls.invalid(
      "That day isn't in this variety's window for planting out, which is {windows.planting_out.label()}."
    )
  }

  listed = windows.start_for(out)
  if calendar.date_on(listed) != start {
    fail calls.invalid(
      "Going out on {calendar.label(out)} means starting on {calendar.label(listed)}."
    )
  }
}

export mutation remove(_: User, edit db: State, edit tx: Tx, id: Text) {
  spec was = (old db).saved_garden(old tx.user_id)
  claim succeeds == any it in was.plans { it.id == id }
  claim if succeeds {
    now = db.saved_garden(tx.user_id)
    now.region_id == was.region_id
      and any i, it in was.plans { it.id == id and now.plans == was.plans.without(i) }
  }

  var garden = db.garden_to_change(tx)
  at = garden.plans.find_where(it => it.id == id)
    else fail calls.not_found("That plan isn't in your garden.")
  _ = garden.plans.remove(at)
  db.put_garden(tx, garden)
}
