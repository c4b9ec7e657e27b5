// One variety in a released catalog, where a gardener tries out days to sow it or plant it out.
import ../../share/calendar { Day }
import ../../share/catalog { Listing }
import ../../share/region { Climate }
import ../../share/ripening { Days }
import ../../share/variety { Need }
import ../../src/account
import ../../src/catalogs
import ../../src/gardens
import ./calendar_chart { Frame }
import ./garden_buttons { PlanButton }
import ./layout { Shell }
import ./parts { BackLink, IndoorsOnlyBadge }
import ./today
import ./warmth_chart { Growth, WarmthChart }
import ./ways { Schedule, Way }

view ListingScreen(
  region_id: Text,
  variety_id: Text,
) at "/catalogs/{region_id}/{variety_id}" in Shell {
  live me = await Server.account.me()
  live my_region = await Server.gardens.my_region()
  live edition = await Server.catalogs.one(region_id)
  live place = @edition.catalog.region

  <BackLink href="/catalogs/{region_id}">{@place.name}</BackLink>
  if @edition.catalog.listing(variety_id) is some(listing) {
    seed = listing.variety
    <title>"{seed.title()} in {@place.name}"</title>
    <hgroup>
      <h1>
        {seed.name} if listing.outdoors is none { " " <IndoorsOnlyBadge/> }
      </h1>
      <p>"{seed.crop}. {seed.description}"</p>
    </hgroup>
    <ListedWays climate={@place.climate} listing={listing}>
      view button(schedule) {
        <PlanButton
          region_id={region_id}
          variety_id={variety_id}
          schedule={schedule}
          is_signed_in={@me is not none}
          my_region={@my_region}
        />
      }
    </ListedWays>
  } else {
    <p class="empty">"That variety isn't in this region's catalog."</p>
  }
}

// The dates of each way that's listed, and a planner for it. They aren't a loop's rows, since that
// would change what a reload puts back in their sliders after a new edition.
view ListedWays(climate: Climate, listing: Listing, button: view(Schedule)) {
  need = listing.variety.need

  <dl class="stats wordy">
    if listing.outdoors is some(windows) {
      <div><dt>"Sow"</dt><dd>{windows.sowing.label()}</dd></div>
      <div><dt>"Pick"</dt><dd>{windows.picking.label()}</dd></div>
    }
    <div>
      <dt>"Degree-days needed above {need.base} °C"</dt><dd>{need.warmth.with_commas()}</dd>
    </div>
  </dl>
  if ways.sowing_of(listing) is some(way) {
    <Planner climate={climate} need={need} way={way} button={button}/>
  }
  if listing.indoors is some(windows) and ways.indoor_start_of(listing) is some(way) {
    <dl class="stats wordy">
      <div><dt>"Start indoors"</dt><dd>{windows.starting.label()}</dd></div>
      <div><dt>"Plant out"</dt><dd>{windows.planting_out.label()}</dd></div>
      <div><dt>"Pick after planting out"</dt><dd>{windows.picking.label()}</dd></div>
    </dl>
    <Planner climate={climate} need={need} way={way} button={button}/>
  }
}

view Planner(climate: Climate, need: Need, way: Way, button: view(Schedule)) {
  var chosen: Day? = none
  live planted = day_to_try(way.window(), @chosen else way.planted_if_begun(today.date.number()))
  live schedule = way.schedule(climate, need, @planted) else panic("a listed day ripens")
  live frame = Frame { climate, first_start: way.first_start() }

  (heading, slider, job) = match way {
    :sowing(_) => ("Try a sowing day", "Sowing day", "sowing")
    :indoor_start(_, _) => ("Try an indoor start", "Planting-out day", "planting out")
  }

  <div class="workbench lopsided">
    <div class="card">
      <WarmthChart
        growth={Growth { frame: @frame, need, weeks: way.weeks(), schedule: @schedule }}
      />
    </div>
    <div class="card stack">
      <h2>{heading}</h2>
      <DaySlider label={slider} window={way.window()} day={@planted} on.choose={@chosen = value}/>
      <Verdict schedule={@schedule}/>
      <p class="muted">
        "That's {days(@schedule.ripe - @planted)} after {job}, and {days(climate.fall() - @schedule.ripe)} before the fall frost."
      </p>
      button(@schedule)
    </div>
  </div>
}

view Verdict(schedule: Schedule) {
  <p class="verdict" role="status">
    if schedule.start is some(start) {
      "Start indoors on " <strong>{calendar.label(start)}</strong> ", plant out on "
    } else {
      "Sow on "
    }
    <strong>{calendar.label(schedule.planted)}</strong>
    ", and pick from "
    <strong>{calendar.label(schedule.ripe)}</strong> "."
  </p>
}

// A new edition may narrow the window while a planner is open.
fn day_to_try(window: Days, wanted: Day?) -> Day {
  (wanted else window.first).clamp(window.first, window.last)
}

view DaySlider(label: Str, window: Days, day: Day, on.choose: Day) {
  <input
    type="range"
    aria-label={label}
    aria-valuetext={calendar.label(day)}
    min={window.first}
    max={window.last}
    value={day}
    on.input={on.choose(value)}
  />
}

fn days(count: Int) -> Text { count.with_noun("day", "days") }
