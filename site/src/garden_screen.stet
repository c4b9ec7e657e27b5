// A gardener's own plans, judged by the edition that's on show now.
import icons { Icon }
import ../../share/calendar { Day, days_in_year }
import ../../share/catalog { Catalog }
import ../../share/ripening { Days, Windows }
import ../../src/gardens { Plan }
import ./calendar_chart { CalendarChart, CalendarRow, Frame }
import ./layout { Shell }
import ./today
import ../../share/variety

// A sowing that will ripen.
data Schedule { key id: Text, variety_id: Text, name: Text, crop: Text, sown: Day, ripe: Day }

fn schedule_for(catalog: Catalog, plan: Plan) -> Schedule? {
  variety.Variety { name, crop, need, .. } = (try catalog.listing(plan.variety_id)).variety
  sown = catalog.region.climate.day_of(plan.date)
  ripe = try ripening.ripening_day(catalog.region.climate, need, sown)
  Schedule { id: plan.id, variety_id: plan.variety_id, name, crop, sown, ripe }
}

fn Schedule.windows(self) -> Windows {
  Windows {
    sowing: Days { first: @sown, last: @sown },
    picking: Days { first: @ripe, last: @ripe },
  }
}

view GardenScreen() at "/garden" in Shell {
  live garden = await Server.gardens.mine()

  <title>"My garden"</title>
  if @garden.region_id is some(region_id) and @garden.catalog is some(catalog) {
    <Garden region_id={region_id} catalog={catalog} plans={@garden.plans}/>
  } else {
    <h1>"My garden"</h1>
    <div class="empty">
      if @garden.region_id is none {
        <p>"Choose your region, and then plan what you'll sow there."</p>
      } else {
        <p>
          "Your region's catalog has been withdrawn. Your plans are kept. You'll see them if it's released again, or once you choose a region."
        </p>
      }
      <a class="button primary" href="/">"Choose a region"</a>
    </div>
  }
}

view Garden(region_id: Str, catalog: Catalog, plans: [Plan]) {
  live schedules =
    plans.filter_map(plan => schedule_for(catalog, plan)).sorted_by(schedule => schedule.sown)
  live misfits = plans.filter(plan => schedule_for(catalog, plan) is none)
  live frame = Frame { climate: catalog.region.climate, first_start: none }
  live namesakes = ids_by_title(catalog)

  <header>
    <hgroup><h1>"My garden"</h1><p>"In {catalog.region.name}. Only you can see this."</p></hgroup>
    <a class="button primary screen-only" href="/catalogs/{region_id}">"Choose seeds"</a>
  </header>
  for plan in @misfits {
    namesake = @namesakes.get(look_of_title(plan.title))
    <Misfit region_id={region_id} catalog={catalog} plan={plan} namesake={namesake}/>
  }
  if plans.is_empty() {
    <p class="empty">
      "Nothing is planned yet. Open a variety in the catalog, and pick a day to sow it."
    </p>
  }
  if not @schedules.is_empty() {
    <dl class="stats wordy">
      for day in next_workdays(@schedules, today.date.number()) {
        <div class.busy={day.to_sow.size + day.to_pick.size > 2}>
          <dt>
            if day.wait == 0 { "Today" } else { "In {day.wait.with_noun("day", "days")}" }
          </dt>
          if not day.to_sow.is_empty() { <dd>"Sow {day.to_sow.join(", ")}"</dd> }
          if not day.to_pick.is_empty() { <dd>"Pick {day.to_pick.join(", ")}"</dd> }
        </div>
      }
    </dl>
    <CalendarChart frame={@frame}>
      for schedule in @schedules {
        <CalendarRow frame={@frame} outdoors={schedule.windows()} indoors={none}>
          <a href="/catalogs/{region_id}/{schedule.variety_id}">{schedule.name}</a>
          <small>{schedule.crop}</small>
          <button
            class="icon ghost small row-action screen-only"
            aria-label="Remove {schedule.name} on {calendar.label(schedule.sown)}"
            on.click={await Server.gardens.remove(schedule.id)}
          >
            <Icon name={icons.x}/>
          </button>
        </CalendarRow>
      }
    </CalendarChart>
  }
}

// A sowing that a new edition, or a move to another region, has put out of season.
view Misfit(region_id: Str, catalog: Catalog, plan: Plan, namesake: Text?) {
  live day = calendar.label(plan.date.number())
  live listing = catalog.listing(plan.variety_id)
  live title = @listing?.variety.title() else plan.title

  <div class="alert warning misfit">
    <p>
      if @listing?.outdoors is some(windows) {
        "{@title} can't be sown on {@day}. Its window is now {windows.sowing.label()}."
      } else if @listing is not none {
        "{@title} can't be sown on {@day}. It can now only be started indoors."
      } else if namesake is some(other_id) {
        "{@title}, which you planned for {@day}, has a new entry in the catalog. "
        <a href="/catalogs/{region_id}/{other_id}">"Plan it again"</a>
      } else {
        "{@title}, which you planned for {@day}, isn't in your region's catalog now."
      }
    </p>
    <button
      class="small"
      aria-label="Remove {@title} on {@day}"
      on.click={await Server.gardens.remove(plan.id)}
    >
      "Remove"
    </button>
  </div>
}

// A variety that's removed and added again has a new id. It may not be the same seed, so the
// gardener decides.
fn ids_by_title(catalog: Catalog) -> Map<Text, Text> {
  var ids = Map<Text, Text>()
  for it in catalog.listings {
    _ = ids.get_or_insert(look_of_title(it.variety.title()), it.id)
  }

  ids
}

// The crop is in brackets, and spaces at its ends don't count.
fn look_of_title(title: Str) -> Text {
  variety.look_of(title).replace("( ", "(").replace(" )", ")")
}

// `wait` is in days, and the lists have varieties' names.
data Workday { key wait: Int, to_sow: List<Text> = [], to_pick: List<Text> = [] }

// The next four days that have any work. A day that has passed comes round again next year.
fn next_workdays(schedules: [Schedule], from: Day) -> List<Workday> {
  var by_wait = Map<Int, Workday>()
  for schedule in schedules {
    sowing = (schedule.sown - from).floor_mod(days_in_year)
    picking = (schedule.ripe - from).floor_mod(days_in_year)
    by_wait.get_or_insert(sowing, Workday { wait: sowing }).to_sow.push(schedule.name)
    by_wait.get_or_insert(picking, Workday { wait: picking }).to_pick.push(schedule.name)
  }

  var days = by_wait.values().sorted_by(day => day.wait)
  days.truncate(4)
  days
}
