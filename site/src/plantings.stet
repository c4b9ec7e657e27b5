// What the edition on show makes of a gardener's plans.
import ../../share/calendar { MonthDay }
import ../../share/catalog { Catalog }
import ../../share/variety { Variety }
import ../../src/gardens { Plan }
import ./ways { Schedule }

// A plan that the catalog lists.
pub data Planting { plan: Plan, seed: Variety, schedule: Schedule }

// The plantings are in order of their first days. The other plans stay in the order they were made.
pub data Judged { plantings: List<Planting>, unlisted: List<Plan> }

pub fn judge(catalog: Catalog, plans: [Plan]) -> Judged {
  var plantings = List<Planting>(), unlisted = List<Plan>()
  for plan in plans {
    if planting_for(catalog, plan) is some(planting) {
      plantings.push(planting)
    } else {
      unlisted.push(plan)
    }
  }

  plantings.sort_by(it => it.schedule.first_day())
  Judged { plantings, unlisted }
}

fn planting_for(catalog: Catalog, plan: Plan) -> Planting? {
  listing = try catalog.listing(plan.variety_id)
  way = if plan.start is none { ways.sowing_of(listing) } else { ways.indoor_start_of(listing) }
  climate = catalog.region.climate
  schedule = try way?.schedule(climate, listing.variety.need, climate.day_of(plan.date))
  if schedule.start.map(calendar.date_on) != plan.start { return none }
  Planting { plan, seed: listing.variety, schedule }
}

// Words that tell a plan from every other of its variety. Only a sowing's use the preposition, as
// in "for May 20".
pub fn when(date: MonthDay, start: MonthDay?, preposition: Str = "on") -> Text {
  day = calendar.label(date.number())
  started = start else return "{preposition} {day}"
  "to start on {calendar.label(started.number())} and go out on {day}"
}
