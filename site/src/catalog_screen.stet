// A region's released catalog, as gardeners read it.
import icons { Icon }
import locale
import text_search
import ../../share/calendar { Day, days_in_year }
import ../../share/catalog { Catalog, Listing }
import ../../src/account
import ../../src/catalogs
import ../../src/gardens
import ./calendar_chart { CalendarChart, Frame, ListingRow }
import ./editors_note { EditorsNote }
import ./garden_buttons { MyRegionButton }
import ./layout { Shell }
import ./parts { BackLink }
import ./today

table Order | label: Str        | label_with_starts: Str {
  crop      | "By crop"         | "By crop"
  deadline  | "Soonest to sow"  | "Soonest to sow or start"
  harvest   | "Soonest to pick" | "Soonest to pick"
}

view CatalogScreen(
  region_id: Text,
  edit search: Text = "",
  edit order: Order = :crop,
  edit only_today: Bool = false,
) at "/catalogs/{region_id}" in Shell {
  live me = await Server.account.me()
  live my_region = await Server.gardens.my_region()
  live edition = await Server.catalogs.one(region_id)
  live place = @edition.catalog.region
  live frame = Frame.of(@edition.catalog)
  live has_starts = @frame.first_start is not none
  live day = @place.climate.day_of(today.date)
  live shown = in_order(@edition.catalog.listings, @order)
    .filter(it => matches(it, @search) and (not @only_today or is_open(it, @day)))

  <title>"The {@place.name} catalog"</title>
  <BackLink href="/">"All regions"</BackLink>
  <header>
    <hgroup>
      <h1>{@place.name}</h1>
      <p>
        "Edition {@edition.number}, released {locale.moment_date(@edition.released_at)}. {@place.description}"
      </p>
    </hgroup>
    <div class="row">
      <button class="ghost screen-only wide-only" on.click={Window.print()}>
        <Icon name={icons.printer}/>"Print"
      </button>
      if @me is not none {
        <MyRegionButton region_id={region_id} my_region={@my_region}/>
      }
    </div>
  </header>
  <EditorsNote
    region_id={region_id}
    shown={@edition.shown_note()}
    may_edit={@me?.duties.has(:release) == true}
  />
  <SeasonFigures catalog={@edition.catalog} day={@day} has_starts={@has_starts}/>
  if @edition.catalog.listings.is_empty() {
    <p class="empty">"None of our varieties can ripen between this region's frosts."</p>
  } else {
    <div class="row filters screen-only">
      <input
        type="search"
        aria-label="Search"
        placeholder="Search the catalog"
        value={edit @search}
      />
      <select aria-label="Order" value={edit @order}>
        for choice in Order.all {
          <option value={choice.name}>
            if @has_starts { {choice.label_with_starts} } else { {choice.label} }
          </option>
        }
      </select>
      <label>
        <input type="checkbox" role="switch" checked={edit @only_today}/>{today_label(@has_starts)}
      </label>
    </div>
    if @shown.is_empty() {
      <p class="empty">"Nothing in this catalog matches that."</p>
    } else {
      <CalendarChart frame={@frame}>
        for listing in @shown {
          <ListingRow frame={@frame} listing={listing} href="/catalogs/{region_id}/{listing.id}"/>
        }
      </CalendarChart>
    }
  }
}

view SeasonFigures(catalog: Catalog, day: Day, has_starts: Bool) {
  live climate = catalog.region.climate

  <dl class="stats">
    <div><dt>"Last spring frost"</dt><dd>{calendar.label(@climate.spring())}</dd></div>
    <div><dt>"First fall frost"</dt><dd>{calendar.label(@climate.fall())}</dd></div>
    <div><dt>"Frost-free days"</dt><dd>"{@climate.frost_free_days()}"</dd></div>
    open = catalog.listings.count(it => is_open(it, day))
    if open > 0 {
      <div><dt>{today_label(has_starts)}</dt><dd>"{open} of {catalog.listings.size}"</dd></div>
    } else if next_opening(catalog, day) is some((wait, label)) {
      <div><dt>{label}</dt><dd>{wait.with_noun("day", "days")}</dd></div>
    }
  </dl>
}

fn today_label(has_starts: Bool) -> Text {
  if has_starts { "Can be sown or started today" } else { "Can be sown today" }
}

fn is_open(listing: Listing, day: Day) -> Bool {
  listing.outdoors?.sowing.day_like(day) is not none
    or listing.indoors?.starting.day_like(day) is not none
}

// How many days it is until the next window opens for sowing or starting, and which that is.
fn next_opening(catalog: Catalog, day: Day) -> (Int, Text)? {
  var openings = List<(Day, Text)>()
  for it in catalog.listings {
    if it.outdoors is some(windows) { openings.push((windows.sowing.first, "Sowing opens in")) }
    if it.indoors is some(windows) {
      openings.push((windows.starting.first, "Indoor starts open in"))
    }
  }

  openings.map(((first, label)) => ((first - day).floor_mod(days_in_year), label)).min()
}

fn matches(listing: Listing, search: Str) -> Bool {
  text = "{listing.variety.name} {listing.variety.crop} {listing.variety.description}"
  search.words().list().all(word => text_search.contains(text, word))
}

fn in_order(listings: [Listing], order: Order) -> List<Listing> {
  listings.sorted_by(it => match order {
    :crop => 0  // A catalog is already in that order.
    :deadline => either(it.outdoors?.sowing.last, it.indoors?.starting.last).max() else never
    :harvest => either(it.outdoors?.picking.first, it.indoors?.picking.first).min() else never
  })
}

// The days that there are, of a listing's two ways.
fn either(outdoors: Day?, indoors: Day?) -> List<Day> { [outdoors, indoors].filter_map(it => it) }
