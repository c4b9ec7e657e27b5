// The warnings about plans that a new edition, or a move to another region, has left unlisted.
import ../../share/calendar { Day }
import ../../share/catalog { Catalog, Listing }
import ../../share/variety { look_of_title }
import ../../src/gardens { Plan }
import ./plantings { when }

// A variety that's removed and added again has a new entry, with another id. It may not be the same
// seed, so the gardener decides.
type Reason =
  | sowing_unlisted(listing: Listing)
  | start_unlisted(listing: Listing, out: Day)
  | new_entry(variety_id: Text)
  | variety_gone

fn reason_for(plan: Plan, catalog: Catalog, ids_by_title: Map<Text, Text>) -> Reason {
  if catalog.listing(plan.variety_id) is some(listing) {
    if plan.start is none { return :sowing_unlisted(listing) }
    return :start_unlisted(listing, catalog.region.climate.day_of(plan.date))
  }

  if ids_by_title.get(look_of_title(plan.title)) is some(id) { return :new_entry(id) }
  :variety_gone
}

fn index_by_title(catalog: Catalog) -> Map<Text, Text> {
  var ids = Map<Text, Text>()
  for it in catalog.listings {
    _ = ids.get_or_insert(look_of_title(it.variety.title()), it.id)
  }

  ids
}

// ## The words

// A variety that's still listed may have been renamed since it was planned.
fn Reason.title(self, plan: Plan) -> Text {
  match self {
    :sowing_unlisted(listing) | :start_unlisted(listing, _) => listing.variety.title()
    :new_entry(_) | :variety_gone => plan.title
  }
}

fn Reason.warning(self, plan: Plan) -> Text {
  (title, days) = (@title(plan), when(plan.date, plan.start))
  as_planned = "{title}, which you planned {when(plan.date, plan.start, preposition: "for")},"
  match self {
    :sowing_unlisted(listing) => "{title} can't be sown {days}. {advice_on_sowing(listing)}"
    :start_unlisted(listing, out) =>
      "{title} is no longer listed {days}. {advice_on_start(listing, out)}"
    :new_entry(_) => "{as_planned} has a new entry in the catalog."
    :variety_gone => {
      gone = "{as_planned} isn't in your region's catalog now."
      if plan.start is none { gone } else { "{gone} {no_start_is_listed}" }
    }
  }
}

fn advice_on_sowing(listing: Listing) -> Text {
  windows = listing.outdoors else return "It can now only be started indoors."
  "Its window is now {windows.sowing.label()}."
}

const no_start_is_listed = "No day is listed for planting it out."

fn advice_on_start(listing: Listing, out: Day) -> Text {
  windows = listing.indoors else return no_start_is_listed
  if not windows.planting_out.has(out) {
    return "Planting out is now {windows.planting_out.label()}."
  }

  "Going out on {calendar.label(out)} now means starting on {calendar.label(windows.start_for(out))}."
}

// ## The views

pub view Misfits(region_id: Str, catalog: Catalog, plans: [Plan]) {
  live ids_by_title = index_by_title(catalog)

  for plan in plans {
    <Misfit region_id={region_id} plan={plan} reason={reason_for(plan, catalog, @ids_by_title)}/>
  }
}

view Misfit(region_id: Str, plan: Plan, reason: Reason) {
  <div class="alert warning misfit">
    <p>
      {reason.warning(plan)}
      if reason is :new_entry(variety_id) {
        " " <a href="/catalogs/{region_id}/{variety_id}">"Plan it again"</a>
      }
    </p>
    <button
      class="small"
      aria-label="Remove {reason.title(plan)} {when(plan.date, plan.start)}"
      on.click={await Server.gardens.remove(plan.id)}
    >
      "Remove"
    </button>
  </div>
}
