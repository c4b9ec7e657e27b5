// One variety in a released catalog, where a gardener tries out sowing days.
import ../../share/calendar { Day }
import ../../share/catalog { Listing }
import ../../share/region { Climate }
import ../../share/ripening
import ../../src/account
import ../../src/catalogs
import ../../src/gardens
import ./garden_buttons { PlanButton }
import ./layout { Shell }
import ./parts { BackLink }
import ./today
import ./warmth_chart { WarmthChart }

view ListingScreen(
  region_id: Text,
  variety_id: Text,
) at "/catalogs/{region_id}/{variety_id}" in Shell {
  live me = await Server.account.me()
  live my_region = await Server.gardens.my_region()
  live edition = await Server.catalogs.one(region_id)
  live place = @edition.catalog.region

  <BackLink href="/catalogs/{region_id}">{@place.name}</BackLink>
  if @edition.catalog.listing(variety_id) is some(listing) {
    variety = listing.variety
    <title>"{variety.title()} in {@place.name}"</title>
    <hgroup>
      <h1>{variety.name}</h1>
      <p>"{variety.crop}. {variety.description}"</p>
    </hgroup>
    <dl class="stats wordy">
      if listing.outdoors is some(windows) {
        <div><dt>"Sow"</dt><dd>{windows.sowing.label()}</dd></div>
        <div><dt>"Pick"</dt><dd>{windows.picking.label()}</dd></div>
      }
      <div>
        <dt>"Degree-days needed above {variety.need.base} °C"</dt>
        <dd>{variety.need.warmth.with_commas()}</dd>
      </div>
    </dl>
    if listing.outdoors is some(windows) {
      <Planner climate={@place.climate} listing={listing} window={windows.sowing}>
        view button(sown) {
          <PlanButton
            region_id={region_id}
            variety_id={variety_id}
            sown={sown}
            is_signed_in={@me is not none}
            my_region={@my_region}
          />
        }
      </Planner>
    }
  } else {
    <p class="empty">"That variety isn't in this region's catalog."</p>
  }
}

view Planner(climate: Climate, listing: Listing, window: ripening.Days, button: view(Day)) {
  var chosen: Day? = none
  live current_day = climate.day_of(today.date)

  // A new edition may narrow the window while this is open.
  live sown = (@chosen
    else if window.has(@current_day) { @current_day } else { window.first }).clamp(
      window.first, window.last,
    )
  live ripe =
    ripening.ripening_day(climate, listing.variety.need, @sown) else panic("a listed day ripens")

  <div class="workbench lopsided">
    <div class="card">
      <WarmthChart climate={climate} need={listing.variety.need} sown={@sown} ripe={@ripe}/>
    </div>
    <div class="card stack">
      <h2>"Try a sowing day"</h2>
      <input
        type="range"
        aria-label="Sowing day"
        aria-valuetext={calendar.label(@sown)}
        min={window.first}
        max={window.last}
        value={@sown}
        on.input={@chosen = value}
      />
      <p class="verdict" role="status">
        "Sow on "
        <strong>{calendar.label(@sown)}</strong>
        ", and pick from "
        <strong>{calendar.label(@ripe)}</strong> "."
      </p>
      <p class="muted">
        "That's {days(@ripe - @sown)} after sowing, and {days(climate.fall() - @ripe)} before the fall frost."
      </p>
      button(@sown)
    </div>
  </div>
}

fn days(count: Int) -> Text { count.with_noun("day", "days") }
