// A gardener's own plans, judged by the edition that's on show now.
import icons { Icon }
import ../../share/calendar { Day, days_in_year }
import ../../share/catalog { Catalog, Listing }
import ../../share/ripening { Days, IndoorWindows, Windows }
import ../../share/variety { Variety }
import ../../src/gardens { Plan }
import ./calendar_chart { CalendarChart, CalendarRow, Frame, Job }
import ./layout { Shell }
import ./today

// A plan that the catalog lists, as days of its season. Only an indoor start has a `start`.
data Schedule { key id: Text, plan: Plan, seed: Variety, start: Day?, planted: Day, ripe: Day }

fn schedule_for(catalog: Catalog, plan: Plan) -> Schedule? {
  Listing { variety: seed, indoors, .. } = try catalog.listing(plan.variety_id)
  climate = catalog.region.climate
  planted = climate.day_of(plan.date)
  if plan.start is none {
    ripe = try ripening.ripening_day(climate, seed.need, planted)
    return Schedule { id: plan.id, plan, seed, start: none, planted, ripe }
  }

  start = (try indoors).start_for(planted)
  if calendar.date_on(start) != plan.start { return none }
  ripe = try ripening.seedlings_ripening_day(climate, seed.need, try seed.weeks_indoors, planted)
  Schedule { id: plan.id, plan, seed, start, planted, ripe }
}

fn just(day: Day) -> Days { Days { first: day, last: day } }

fn Schedule.outdoors(self) -> Windows? {
  if @start is not none { return none }
  Windows { sowing: just(@planted), picking: just(@ripe) }
}

fn Schedule.indoors(self) -> IndoorWindows? {
  IndoorWindows { starting: just(try @start), planting_out: just(@planted), picking: just(@ripe) }
}

fn Schedule.jobs(self) -> List<(Job, Day)> {
  start = @start else return [(:sow, @planted), (:pick, @ripe)]
  [(:start, start), (:plant_out, @planted), (:pick, @ripe)]
}

// Words that tell a plan from every other of that variety.
fn when(plan: Plan) -> Text {
  day = calendar.label(plan.date.number())
  start = plan.start else return "on {day}"
  "to start on {calendar.label(start.number())} and go out on {day}"
}

view GardenScreen() at "/garden" in Shell {
  live garden = await Server.gardens.mine()

  <title>"My garden"</title>
  if @garden.region_id is some(region_id) and @garden.catalog is some(catalog) {
    <Garden region_id={region_id} catalog={catalog} plans={@garden.plans}/>
  } else {
    <h1>"My garden"</h1>
    <div class="empty">
      if @garden.region_id is none {
        <p>"Choose your region, and then plan what you'll sow there."</p>
      } else {
        <p>
          "Your region's catalog has been withdrawn. Your plans are kept. You'll see them if it's released again, or once you choose a region."
        </p>
      }
      <a class="button primary" href="/">"Choose a region"</a>
    </div>
  }
}

view Garden(region_id: Str, catalog: Catalog, plans: [Plan]) {
  live schedules =
    plans.filter_map(plan => schedule_for(catalog, plan)).sorted_by(it => it.start else it.planted)
  live misfits = plans.filter(plan => schedule_for(catalog, plan) is none)
  live frame = Frame {
    climate: catalog.region.climate,
    first_start: @schedules.filter_map(it => it.start).min(),
  }

  live namesakes = ids_by_title(catalog)

  <header>
    <hgroup><h1>"My garden"</h1><p>"In {catalog.region.name}. Only you can see this."</p></hgroup>
    <a class="button primary screen-only" href="/catalogs/{region_id}">"Choose seeds"</a>
  </header>
  for plan in @misfits {
    namesake = @namesakes.get(look_of_title(plan.title))
    <Misfit region_id={region_id} catalog={catalog} plan={plan} namesake={namesake}/>
  }
  if plans.is_empty() {
    <p class="empty">
      "Nothing is planned yet. Open a variety in the catalog, and pick a day to sow or start it."
    </p>
  }
  if not @schedules.is_empty() {
    <dl class="stats wordy">
      for day in next_workdays(@schedules, today.date.number()) {
        <div class.busy={day.jobs.size > 2}>
          date = calendar.label(today.date.number() + day.wait)
          <dt>
            if day.wait == 0 {
              "Today, {date}"
            } else {
              "In {day.wait.with_noun("day", "days")}, on {date}"
            }
          </dt>
          for job in Job.all {
            titles = day.jobs.filter(it => it.0 == job).map(it => it.1)
            if not titles.is_empty() { <dd>"{job.verb} {titles.join(", ")}"</dd> }
          }
        </div>
      }
    </dl>
    <CalendarChart frame={@frame}>
      for schedule in @schedules {
        <CalendarRow frame={@frame} outdoors={schedule.outdoors()} indoors={schedule.indoors()}>
          <a href="/catalogs/{region_id}/{schedule.plan.variety_id}">{schedule.seed.name}</a>
          <small>{schedule.seed.crop}</small>
          <button
            class="icon ghost small row-action screen-only"
            aria-label="Remove {schedule.seed.name} {when(schedule.plan)}"
            on.click={await Server.gardens.remove(schedule.id)}
          >
            <Icon name={icons.x}/>
          </button>
        </CalendarRow>
      }
    </CalendarChart>
  }
}

// A plan that a new edition, or a move to another region, has left unlisted.
view Misfit(region_id: Str, catalog: Catalog, plan: Plan, namesake: Text?) {
  live day = calendar.label(plan.date.number())
  live planned = if plan.start is none { "for {@day}" } else { when(plan) }
  live listing = catalog.listing(plan.variety_id)
  live title = @listing?.variety.title() else plan.title

  <div class="alert warning misfit">
    <p>
      if @listing is some(listing) and plan.start is none {
        "{@title} can't be sown on {@day}. "
        if listing.outdoors is some(windows) {
          "Its window is now {windows.sowing.label()}."
        } else {
          "It can now only be started indoors."
        }
      } else if @listing is some(listing) {
        "{@title} is no longer listed {when(plan)}. "
        {advice_on_start(listing, catalog.region.climate.day_of(plan.date))}
      } else if namesake is some(other_id) {
        "{@title}, which you planned {@planned}, has a new entry in the catalog. "
        <a href="/catalogs/{region_id}/{other_id}">"Plan it again"</a>
      } else {
        "{@title}, which you planned {@planned}, isn't in your region's catalog now."
        if plan.start is not none { " {no_start_is_listed}" }
      }
    </p>
    <button
      class="small"
      aria-label="Remove {@title} {when(plan)}"
      on.click={await Server.gardens.remove(plan.id)}
    >
      "Remove"
    </button>
  </div>
}

const no_start_is_listed = "No day is listed for planting it out."

fn advice_on_start(listing: Listing, out: Day) -> Text {
  windows = listing.indoors else return no_start_is_listed
  if not windows.planting_out.has(out) {
    return "Planting out is now {windows.planting_out.label()}."
  }

  "Going out on {calendar.label(out)} now means starting on {calendar.label(windows.start_for(out))}."
}

// A variety that's removed and added again has a new id. It may not be the same seed, so the
// gardener decides.
fn ids_by_title(catalog: Catalog) -> Map<Text, Text> {
  var ids = Map<Text, Text>()
  for it in catalog.listings {
    _ = ids.get_or_insert(look_of_title(it.variety.title()), it.id)
  }

  ids
}

// The crop is in brackets, and spaces at its ends don't count.
fn look_of_title(title: Str) -> Text {
  variety.look_of(title).replace("( ", "(").replace(" )", ")")
}

// `wait` is in days, and each job is with a variety's name and crop.
data Workday { key wait: Int, jobs: List<(Job, Text)> = [] }

// The next four days that have any work. A day that has passed comes round again next year.
fn next_workdays(schedules: [Schedule], from: Day) -> List<Workday> {
  var by_wait = Map<Int, Workday>()
  for schedule in schedules {
    for (job, day) in schedule.jobs() {
      wait = (day - from).floor_mod(days_in_year)
      by_wait.get_or_insert(wait, Workday { wait }).jobs.push((job, schedule.seed.title()))
    }
  }

  var days = by_wait.values().sorted_by(day => day.wait)
  days.truncate(4)
  days
}
