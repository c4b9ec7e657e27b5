// A gardener's own plans, judged by the edition that's on show now.
import icons { Icon }
import ../../share/calendar { Day }
import ../../share/catalog { Catalog }
import ../../share/ripening { Days, IndoorWindows, Windows }
import ../../src/gardens { Plan }
import ./calendar_chart { CalendarChart, CalendarRow, Frame }
import ./layout { Shell }
import ./misfits { Misfits }
import ./next_jobs { NextJobs }
import ./plantings { judge, Planting, when }
import ./ways { Schedule }

view GardenScreen() at "/garden" in Shell {
  live garden = await Server.gardens.mine()

  <title>"My garden"</title>
  if @garden.region_id is some(region_id) and @garden.catalog is some(catalog) {
    <Garden region_id={region_id} catalog={catalog} plans={@garden.plans}/>
  } else {
    <h1>"My garden"</h1>
    <div class="empty">
      if @garden.region_id is none {
        <p>"Choose your region, and then plan what you'll sow there."</p>
      } else {
        <p>
          "Your region's catalog has been withdrawn. Your plans are kept. You'll see them if it's released again, or once you choose a region."
        </p>
      }
      <a class="button primary" href="/">"Choose a region"</a>
    </div>
  }
}

view Garden(region_id: Str, catalog: Catalog, plans: [Plan]) {
  live judged = judge(catalog, plans)
  live frame = Frame {
    climate: catalog.region.climate,
    first_start: @judged.plantings.filter_map(it => it.schedule.start).min(),
  }

  <header>
    <hgroup><h1>"My garden"</h1><p>"In {catalog.region.name}. Only you can see this."</p></hgroup>
    <a class="button primary screen-only" href="/catalogs/{region_id}">"Choose seeds"</a>
  </header>
  <Misfits region_id={region_id} catalog={catalog} plans={@judged.unlisted}/>
  if plans.is_empty() {
    <p class="empty">
      "Nothing is planned yet. Open a variety in the catalog, and pick a day to sow or start it."
    </p>
  }
  if not @judged.plantings.is_empty() {
    <NextJobs plantings={@judged.plantings}/>
    <CalendarChart frame={@frame}>
      for planting in @judged.plantings key planting.plan.id {
        <PlantingRow region_id={region_id} frame={@frame} planting={planting}/>
      }
    </CalendarChart>
  }
}

view PlantingRow(region_id: Str, frame: Frame, planting: Planting) {
  Planting { plan, seed, schedule } = planting

  <CalendarRow frame={frame} outdoors={as_outdoors(schedule)} indoors={as_indoors(schedule)}>
    <a href="/catalogs/{region_id}/{plan.variety_id}">{seed.name}</a>
    <small>{seed.crop}</small>
    <button
      class="icon ghost small row-action screen-only"
      aria-label="Remove {seed.name} {when(plan.date, plan.start)}"
      on.click={await Server.gardens.remove(plan.id)}
    >
      <Icon name={icons.x}/>
    </button>
  </CalendarRow>
}

// The chart draws a schedule as windows of one day each.
fn as_outdoors(schedule: Schedule) -> Windows? {
  if schedule.start is not none { return none }
  Windows { sowing: just(schedule.planted), picking: just(schedule.ripe) }
}

fn as_indoors(schedule: Schedule) -> IndoorWindows? {
  Schedule { start, planted, ripe } = schedule
  IndoorWindows { starting: just(try start), planting_out: just(planted), picking: just(ripe) }
}

fn just(day: Day) -> Days { Days { first: day, last: day } }
