// One variety in a released catalog, where a gardener tries out days to sow it or plant it out.
import ../../share/calendar { Day }
import ../../share/region { Climate }
import ../../share/ripening { Days, IndoorWindows }
import ../../share/variety { Need, Weeks }
import ../../src/account
import ../../src/catalogs
import ../../src/gardens
import ./calendar_chart { Frame }
import ./garden_buttons { PlanButton }
import ./layout { Shell }
import ./parts { BackLink, IndoorsOnlyBadge }
import ./today
import ./warmth_chart { Growth, WarmthChart }

view ListingScreen(
  region_id: Text,
  variety_id: Text,
) at "/catalogs/{region_id}/{variety_id}" in Shell {
  live me = await Server.account.me()
  live my_region = await Server.gardens.my_region()
  live edition = await Server.catalogs.one(region_id)
  live place = @edition.catalog.region

  <BackLink href="/catalogs/{region_id}">{@place.name}</BackLink>
  if @edition.catalog.listing(variety_id) is some(listing) {
    seed = listing.variety
    <title>"{seed.title()} in {@place.name}"</title>
    <hgroup>
      <h1>
        {seed.name} if listing.outdoors is none { " " <IndoorsOnlyBadge/> }
      </h1>
      <p>"{seed.crop}. {seed.description}"</p>
    </hgroup>
    <dl class="stats wordy">
      if listing.outdoors is some(windows) {
        <div><dt>"Sow"</dt><dd>{windows.sowing.label()}</dd></div>
        <div><dt>"Pick"</dt><dd>{windows.picking.label()}</dd></div>
      }
      <div>
        <dt>"Degree-days needed above {seed.need.base} °C"</dt>
        <dd>{seed.need.warmth.with_commas()}</dd>
      </div>
    </dl>
    if listing.outdoors is some(windows) {
      <SowingPlanner climate={@place.climate} need={seed.need} window={windows.sowing}>
        view button(sown) {
          <PlanButton
            region_id={region_id}
            variety_id={variety_id}
            planted={sown}
            start={none}
            is_signed_in={@me is not none}
            my_region={@my_region}
          />
        }
      </SowingPlanner>
    }
    if listing.indoors is some(windows) and seed.weeks_indoors is some(weeks) {
      <dl class="stats wordy">
        <div><dt>"Start indoors"</dt><dd>{windows.starting.label()}</dd></div>
        <div><dt>"Plant out"</dt><dd>{windows.planting_out.label()}</dd></div>
        <div><dt>"Pick after planting out"</dt><dd>{windows.picking.label()}</dd></div>
      </dl>
      <StartPlanner climate={@place.climate} need={seed.need} weeks={weeks} windows={windows}>
        view button(out) {
          <PlanButton
            region_id={region_id}
            variety_id={variety_id}
            planted={out}
            start={windows.start_for(out)}
            is_signed_in={@me is not none}
            my_region={@my_region}
          />
        }
      </StartPlanner>
    }
  } else {
    <p class="empty">"That variety isn't in this region's catalog."</p>
  }
}

view SowingPlanner(climate: Climate, need: Need, window: Days, button: view(Day)) {
  var chosen: Day? = none
  live sown = day_to_try(window, @chosen else window.day_like(today.date.number()))
  live ripe = ripening.ripening_day(climate, need, @sown) else panic("a listed day ripens")
  live frame = Frame { climate, first_start: none }

  <div class="workbench lopsided">
    <div class="card">
      <WarmthChart
        growth={Growth { frame: @frame, need, weeks: none, planted: @sown }}
        ripe={@ripe}
      />
    </div>
    <div class="card stack">
      <h2>"Try a sowing day"</h2>
      <DaySlider label="Sowing day" window={window} day={@sown} on.choose={@chosen = value}/>
      <p class="verdict" role="status">
        "Sow on "
        <strong>{calendar.label(@sown)}</strong>
        ", and pick from "
        <strong>{calendar.label(@ripe)}</strong> "."
      </p>
      <p class="muted">
        "That's {days(@ripe - @sown)} after sowing, and {days(climate.fall() - @ripe)} before the fall frost."
      </p>
      button(@sown)
    </div>
  </div>
}

view StartPlanner(
  climate: Climate,
  need: Need,
  weeks: Weeks,
  windows: IndoorWindows,
  button: view(Day),
) {
  var chosen: Day? = none
  live if_started_today = windows.starting.day_like(today.date.number()).map(day => day + 7 * weeks)
  live out = day_to_try(windows.planting_out, @chosen else @if_started_today)
  live ripe =
    ripening.seedlings_ripening_day(climate, need, weeks, @out) else panic("a listed day ripens")
  live frame = Frame { climate, first_start: windows.starting.first }

  <div class="workbench lopsided">
    <div class="card">
      <WarmthChart growth={Growth { frame: @frame, need, weeks, planted: @out }} ripe={@ripe}/>
    </div>
    <div class="card stack">
      <h2>"Try an indoor start"</h2>
      <DaySlider
        label="Planting-out day"
        window={windows.planting_out}
        day={@out}
        on.choose={@chosen = value}
      />
      <p class="verdict" role="status">
        "Start indoors on "
        <strong>{calendar.label(windows.start_for(@out))}</strong>
        ", plant out on "
        <strong>{calendar.label(@out)}</strong>
        ", and pick from "
        <strong>{calendar.label(@ripe)}</strong> "."
      </p>
      <p class="muted">
        "That's {days(@ripe - @out)} after planting out, and {days(climate.fall() - @ripe)} before the fall frost."
      </p>
      button(@out)
    </div>
  </div>
}

// A new edition may narrow the window while a planner is open.
fn day_to_try(window: Days, wanted: Day?) -> Day {
  (wanted else window.first).clamp(window.first, window.last)
}

view DaySlider(label: Str, window: Days, day: Day, on.choose: Day) {
  <input
    type="range"
    aria-label={label}
    aria-valuetext={calendar.label(day)}
    min={window.first}
    max={window.last}
    value={day}
    on.input={on.choose(value)}
  />
}

fn days(count: Int) -> Text { count.with_noun("day", "days") }
