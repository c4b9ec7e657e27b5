// A region's released catalog, as gardeners read it.
import icons { Icon }
import locale
import text_search
import ../../share/calendar { Day, days_in_year }
import ../../share/catalog { Catalog, Listing }
import ../../src/account
import ../../src/catalogs
import ../../src/gardens
import ./calendar_chart { CalendarChart, Frame, ListingRow }
import ./garden_buttons { MyRegionButton }
import ./layout { Shell }
import ./parts { BackLink }
import ./today

table Order | label: Str {
  crop      | "By crop"
  deadline  | "Soonest to sow"
  harvest   | "Soonest to pick"
}

view CatalogScreen(
  region_id: Text,
  edit search: Text = "",
  edit order: Order = :crop,
  edit only_today: Bool = false,
) at "/catalogs/{region_id}" in Shell {
  live me = await Server.account.me()
  live my_region = await Server.gardens.my_region()
  live edition = await Server.catalogs.one(region_id)
  live place = @edition.catalog.region
  live frame = Frame.of(@edition.catalog)
  live day = @place.climate.day_of(today.date)
  live shown = in_order(@edition.catalog.listings, @order)
    .filter(it => matches(it, @search) and (not @only_today or is_open(it, @day)))

  <title>"The {@place.name} catalog"</title>
  <BackLink href="/">"All regions"</BackLink>
  <header>
    <hgroup>
      <h1>{@place.name}</h1>
      <p>
        "Edition {@edition.number}, released {locale.moment_date(@edition.released_at)}. {@place.description}"
      </p>
    </hgroup>
    <div class="row">
      <button class="ghost screen-only wide-only" on.click={Window.print()}>
        <Icon name={icons.printer}/>"Print"
      </button>
      if @me is not none {
        <MyRegionButton region_id={region_id} my_region={@my_region}/>
      }
    </div>
  </header>
  if not @edition.note.is_blank() {
    <blockquote class="editors-note">
      <small>"From the editor"</small><p>{@edition.note}</p>
    </blockquote>
  }
  <SeasonFigures catalog={@edition.catalog} day={@day}/>
  if @edition.catalog.listings.is_empty() {
    <p class="empty">"None of our varieties can ripen between this region's frosts."</p>
  } else {
    <div class="row filters screen-only">
      <input
        type="search"
        aria-label="Search"
        placeholder="Search the catalog"
        value={edit @search}
      />
      <select aria-label="Order" value={edit @order}>
        for choice in Order.all { <option value={choice.name}>{choice.label}</option> }
      </select>
      <label>
        <input type="checkbox" role="switch" checked={edit @only_today}/>"Can be sown today"
      </label>
    </div>
    if @shown.is_empty() {
      <p class="empty">"Nothing in this catalog matches that."</p>
    } else {
      <CalendarChart frame={@frame}>
        for listing in @shown {
          <ListingRow frame={@frame} listing={listing} href="/catalogs/{region_id}/{listing.id}"/>
        }
      </CalendarChart>
    }
  }
}

view SeasonFigures(catalog: Catalog, day: Day) {
  live climate = catalog.region.climate

  <dl class="stats">
    <div><dt>"Last spring frost"</dt><dd>{calendar.label(@climate.spring())}</dd></div>
    <div><dt>"First fall frost"</dt><dd>{calendar.label(@climate.fall())}</dd></div>
    <div><dt>"Frost-free days"</dt><dd>"{@climate.frost_free_days()}"</dd></div>
    open = catalog.listings.count(it => is_open(it, day))
    if open > 0 {
      <div><dt>"Can be sown today"</dt><dd>"{open} of {catalog.listings.size}"</dd></div>
    } else if not catalog.listings.is_empty() {
      wait = (@climate.spring() + 1 - day).floor_mod(days_in_year)
      <div><dt>"Sowing opens in"</dt><dd>{wait.with_noun("day", "days")}</dd></div>
    }
  </dl>
}

fn is_open(listing: Listing, day: Day) -> Bool { listing.outdoors?.sowing.has(day) == true }

fn matches(listing: Listing, search: Str) -> Bool {
  text = "{listing.variety.name} {listing.variety.crop} {listing.variety.description}"
  search.words().list().all(word => text_search.contains(text, word))
}

fn in_order(listings: [Listing], order: Order) -> List<Listing> {
  listings.sorted_by(it => match order {
    :crop => 0  // A catalog is already in that order.
    :deadline => it.outdoors?.sowing.last else 0
    :harvest => it.outdoors?.picking.first else 0
  })
}
