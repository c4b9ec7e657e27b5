// A gardener's own sowings, judged by the edition that's on show now.
import icons { Icon }
import ../../share/calendar { Day, days_in_year }
import ../../share/catalog { Catalog }
import ../../share/ripening { Days, Windows }
import ../../src/gardens { Sowing }
import ./calendar_chart { CalendarChart, CalendarRow }
import ./layout { Shell }
import ./today
import ../../share/variety

// A sowing that will ripen.
data Plan { key id: Text, variety_id: Text, name: Text, crop: Text, sown: Day, ripe: Day }

fn plan_for(catalog: Catalog, sowing: Sowing) -> Plan? {
  variety.Variety { name, crop, need, .. } = (try catalog.listing(sowing.variety_id)).variety
  sown = catalog.region.climate.day_of(sowing.date)
  ripe = try ripening.ripening_day(catalog.region.climate, need, sown)
  Plan { id: sowing.id, variety_id: sowing.variety_id, name, crop, sown, ripe }
}

fn Plan.windows(self) -> Windows {
  Windows {
    sowing: Days { first: @sown, last: @sown },
    picking: Days { first: @ripe, last: @ripe },
  }
}

view GardenScreen() at "/garden" in Shell {
  live garden = await Server.gardens.mine()

  <title>"My garden"</title>
  if @garden.region_id is some(region_id) and @garden.catalog is some(catalog) {
    <Garden region_id={region_id} catalog={catalog} sowings={@garden.sowings}/>
  } else {
    <h1>"My garden"</h1>
    <div class="empty">
      if @garden.region_id is none {
        <p>"Choose your region, and then plan what you'll sow there."</p>
      } else {
        <p>
          "Your region's catalog has been withdrawn. Your sowings are kept, and will be back with its next edition."
        </p>
      }
      <a class="button primary" href="/">"Choose a region"</a>
    </div>
  }
}

view Garden(region_id: Str, catalog: Catalog, sowings: [Sowing]) {
  live plans = sowings.filter_map(sowing => plan_for(catalog, sowing)).sorted_by(plan => plan.sown)
  live misfits = sowings.filter(sowing => plan_for(catalog, sowing) is none)

  <header>
    <hgroup><h1>"My garden"</h1><p>"In {catalog.region.name}. Only you can see this."</p></hgroup>
    <a class="button primary screen-only" href="/catalogs/{region_id}">"Choose seeds"</a>
  </header>
  for sowing in @misfits { <Misfit catalog={catalog} sowing={sowing}/> }
  if sowings.is_empty() {
    <p class="empty">
      "Nothing is planned yet. Open a variety in the catalog, and pick a day to sow it."
    </p>
  }
  if not @plans.is_empty() {
    <dl class="stats wordy">
      for i, job in next_jobs(@plans, today.date.number()) key i {
        <div>
          <dt>
            if job.wait == 0 { "Today" } else { "In {job.wait.with_noun("day", "days")}" }
          </dt>
          <dd>{job.text}</dd>
        </div>
      }
    </dl>
    <CalendarChart climate={catalog.region.climate}>
      for plan in @plans {
        <CalendarRow climate={catalog.region.climate} windows={plan.windows()}>
          <a href="/catalogs/{region_id}/{plan.variety_id}">{plan.name}</a>
          <small>{plan.crop}</small>
          <button
            class="icon ghost small row-action screen-only"
            aria-label="Remove {plan.name} on {calendar.label(plan.sown)}"
            on.click={await Server.gardens.remove(plan.id)}
          >
            <Icon name={icons.x}/>
          </button>
        </CalendarRow>
      }
    </CalendarChart>
  }
}

// A sowing that a new edition, or a move to another region, has put out of season.
view Misfit(catalog: Catalog, sowing: Sowing) {
  live day = calendar.label(sowing.date.number())

  <div class="alert warning misfit">
    <p>
      if catalog.listing(sowing.variety_id) is some(listing) {
        "{sowing.title} can't be sown on {@day}. Its window is now {listing.windows.sowing.label()}."
      } else {
        "{sowing.title}, which you planned for {@day}, isn't in your region's catalog now."
      }
    </p>
    <button
      class="small"
      aria-label="Remove {sowing.title} on {@day}"
      on.click={await Server.gardens.remove(sowing.id)}
    >
      "Remove"
    </button>
  </div>
}

// `wait` is in days.
data Job { wait: Int, text: Text }

// A day that has passed comes round again next year.
fn next_jobs(plans: [Plan], from: Day) -> List<Job> {
  var jobs = List<Job>()
  for plan in plans {
    jobs.push(Job { wait: (plan.sown - from).floor_mod(days_in_year), text: "Sow {plan.name}" })
    jobs.push(Job { wait: (plan.ripe - from).floor_mod(days_in_year), text: "Pick {plan.name}" })
  }

  jobs.sort_by(job => job.wait)
  jobs.truncate(4)
  jobs
}
