// When a variety can be sown, started indoors, planted out and picked. The server uses this for
// catalogs, and the page for previews. Warmth is counted in tenths of a degree-day, so nothing is
// ever rounded.
import ./calendar { Day, days_in_year }
import ./region { Climate }
import ./variety { BaseTemperature, indoor_warmth, Need, Variety, Weeks }

// ## The rule
// These say when a variety can be sown, as SPEC.md does, and when it can be planted out, as
// README.md does. They're never run, and the code below is proved against them.

// The degrees above `base` of each day from `from` up to, but not including, `to`.
pub spec fn gathered(climate: Climate, base: BaseTemperature, from: Int, to: Int) -> Int {
  range_list(from, to).sum(day => max(0, climate.temperature_on(day).units - base.units))
}

pub spec fn is_safe_to_sow(climate: Climate, need: Need, day: Day) -> Bool {
  climate.spring() < day < climate.fall()
    and gathered(climate, need.base, day, climate.fall()) >= need.warmth * 10
}

// Whether `ripe` is the first day by whose end there's been enough warmth, and is before the frost.
pub spec fn ripens_on(climate: Climate, need: Need, sown: Day, ripe: Day) -> Bool {
  sown <= ripe < climate.fall()
    and gathered(climate, need.base, sown, ripe) < need.warmth * 10
    and gathered(climate, need.base, sown, ripe + 1) >= need.warmth * 10
}

// Each day indoors counts as a day at 20 °C.
pub spec fn gathered_indoors(base: BaseTemperature, weeks: Weeks) -> Int {
  7 * weeks * max(0, 200 - base.units)
}

pub spec fn is_safe_to_plant_out(climate: Climate, need: Need, weeks: Weeks, day: Day) -> Bool {
  climate.spring() < day < climate.fall()
    and gathered_indoors(need.base, weeks) + gathered(climate, need.base, day, climate.fall())
      >= need.warmth * 10
}

// As `ripens_on`, for seedlings that go out on `out`.
pub spec fn seedlings_ripen_on(
  climate: Climate,
  need: Need,
  weeks: Weeks,
  out: Day,
  ripe: Day,
) -> Bool {
  indoors = gathered_indoors(need.base, weeks)
  out <= ripe < climate.fall()
    and indoors + gathered(climate, need.base, out, ripe) < need.warmth * 10
    and indoors + gathered(climate, need.base, out, ripe + 1) >= need.warmth * 10
}

proof fn adds_up(climate: Climate, base: BaseTemperature, from: Int, middle: Int, to: Int) {
  require from <= middle <= to
  claim gathered(climate, base, from, to)
    == gathered(climate, base, from, middle) + gathered(climate, base, middle, to)
  claim gathered(climate, base, from, middle) >= 0 and gathered(climate, base, middle, to) >= 0

  range_list_join(from, middle, to)
}

// ## The calculation

// A run of days, with both ends included.
pub data Days { first: Day, last: Day }

pub fn Days.has(self, day: Day) -> Bool { @first <= day <= @last }

// The one of these days that has the same date as `day`, if there is one. A start may be in the
// year before its season, so a plain `has` would miss it.
pub fn Days.day_like(self, day: Day) -> Day? {
  found = @first + (day - @first).floor_mod(days_in_year)
  if found <= @last { found } else { none }
}

pub fn Days.length(self) -> Int { @last - @first + 1 }

pub fn Days.label(self) -> Text {
  if @first == @last { return calendar.label(@first) }
  "{calendar.label(@first)} – {calendar.label(@last)}"
}

pub data Windows { sowing: Days, picking: Days }

pub fn warmth_on(climate: Climate, base: BaseTemperature, day: Day) -> Int {
  temperature = climate.temperature_on(day)
  if temperature > base { temperature.units - base.units } else { 0 }
}

// The warmth that's still to gather, which is at most a whole need.
type Wanted = Int where 1 <= it <= 100_000

// Whether a plant that goes in the ground on `day` gets `wanted` between the frosts.
spec fn has_time(climate: Climate, base: BaseTemperature, wanted: Int, day: Day) -> Bool {
  climate.spring() < day < climate.fall() and gathered(climate, base, day, climate.fall()) >= wanted
}

// Returns the day by whose end it has that warmth, or none if it would meet either frost.
fn day_reaching(climate: Climate, base: BaseTemperature, wanted: Wanted, from: Day) -> Day? {
  claim (result is not none) == has_time(climate, base, wanted, from)
  claim if result is some(day) {
    from <= day < climate.fall()
      and gathered(climate, base, from, day) < wanted <= gathered(climate, base, from, day + 1)
  }

  if from <= climate.spring() { return none }
  var warmth = 0
  for day in from..climate.fall() {
    invariant warmth == gathered(climate, base, from, day) and warmth < wanted

    warmth += warmth_on(climate, base, day)
    proof adds_up(climate, base, from, day + 1, climate.fall())
    if warmth >= wanted { return day }
  }

  none
}

// An earlier day only gathers more, so this counts back from the fall frost until it has enough.
fn days_with_time(climate: Climate, base: BaseTemperature, wanted: Wanted) -> Days? {
  claim every day: Day {
    (result is some(days) and days.has(day)) == has_time(climate, base, wanted, day)
  }

  claim if result is some(days) { days.first <= days.last }

  (first, fall) = (climate.spring() + 1, climate.fall())
  var warmth = 0
  for last in reverse first..fall {
    invariant warmth == gathered(climate, base, last, fall)
    invariant every day in last..fall { not has_time(climate, base, wanted, day) }

    warmth += warmth_on(climate, base, last)
    proof adds_up(climate, base, last, last + 1, fall)
    if warmth >= wanted {
      prove every day in first..=last { has_time(climate, base, wanted, day) } by {
        adds_up(climate, base, day, last, fall)
      }

      return Days { first, last }
    }
  }

  none
}

// ## Sowing outdoors
// Nothing here is given a variety's weeks, so no warmth from indoors can count.

// Returns the day on which a sowing is ripe, or none if it would meet either frost.
pub fn ripening_day(climate: Climate, need: Need, sown: Day) -> Day? {
  claim (result is not none) == is_safe_to_sow(climate, need, sown)
  claim if result is some(ripe) { ripens_on(climate, need, sown, ripe) }

  day_reaching(climate, need.base, need.warmth * 10, sown)
}

// Whether these windows have every safe sowing day and no other, and say when those ripen.
pub spec fn are_right(climate: Climate, need: Need, windows: Windows) -> Bool {
  Windows { sowing, picking } = windows
  sowing.first <= sowing.last
    and (every day: Day { sowing.has(day) == is_safe_to_sow(climate, need, day) })
    and ripens_on(climate, need, sowing.first, picking.first)
    and ripens_on(climate, need, sowing.last, picking.last)
}

// Returns none if no sowing can ripen in this climate.
pub fn windows(climate: Climate, need: Need) -> Windows? {
  claim if result is some(found) { are_right(climate, need, found) }
  claim if result is none {
    every day: Day { not is_safe_to_sow(climate, need, day) }
  }

  // The harm, said without the rule: nothing is ever in the ground on the day of a frost.
  claim if result is some(Windows { sowing, picking }) {
    climate.spring() < sowing.first <= picking.first
      and sowing.last <= picking.last < climate.fall()
  }

  sowing = try days_with_time(climate, need.base, need.warmth * 10)

  // The claims prove that both ripen. A panic here, even one that can't be reached, would have
  // `catalog.compile` work out every date a second time, to check its Catalog's `where`.
  first = try ripening_day(climate, need, sowing.first)
  last = try ripening_day(climate, need, sowing.last)
  Windows { sowing, picking: Days { first, last } }
}

// ## Starting indoors

pub data IndoorWindows { starting: Days, planting_out: Days, picking: Days }

// How many days it is from any start to its planting out.
fn IndoorWindows.lead(self) -> Int { @planting_out.first - @starting.first }

pub fn IndoorWindows.start_for(self, out: Day) -> Day { out - @lead() }
pub fn IndoorWindows.out_for(self, start: Day) -> Day { start + @lead() }

// No variety can be made, saved or sent that would be ripe in its pot, and no other is refused.
pub proof fn is_never_ripe_in_its_pot(seed: Variety, need: Need, weeks: Weeks) {
  claim if seed.weeks_indoors is some(own) {
    gathered_indoors(seed.need.base, own) < seed.need.warmth * 10
  }

  claim need.is_met_indoors(weeks) == (gathered_indoors(need.base, weeks) >= need.warmth * 10)
  claim not need.is_met_indoors(none)
}

// What seedlings still have to gather once they're out.
fn wanted_outdoors(need: Need, weeks: Weeks) -> Wanted {
  require not need.is_met_indoors(weeks)
  claim result == need.warmth * 10 - gathered_indoors(need.base, weeks)

  need.warmth * 10 - indoor_warmth(need.base, weeks)
}

// Returns the day on which seedlings are ripe, or none if they would meet either frost.
pub fn seedlings_ripening_day(climate: Climate, need: Need, weeks: Weeks, out: Day) -> Day? {
  require not need.is_met_indoors(weeks)
  claim (result is not none) == is_safe_to_plant_out(climate, need, weeks, out)
  claim if result is some(ripe) { seedlings_ripen_on(climate, need, weeks, out, ripe) }

  day_reaching(climate, need.base, wanted_outdoors(need, weeks), out)
}

// Whether these windows have every safe planting-out day and no other, and say when those are
// started and when they ripen.
pub spec fn are_right_indoors(
  climate: Climate,
  need: Need,
  weeks: Weeks,
  windows: IndoorWindows,
) -> Bool {
  IndoorWindows { starting, planting_out, picking } = windows
  planting_out.first <= planting_out.last
    and (every day: Day {
      planting_out.has(day) == is_safe_to_plant_out(climate, need, weeks, day)
    })
    and starting.first == planting_out.first - 7 * weeks
    and starting.last == planting_out.last - 7 * weeks
    and seedlings_ripen_on(climate, need, weeks, planting_out.first, picking.first)
    and seedlings_ripen_on(climate, need, weeks, planting_out.last, picking.last)
}

// Returns none if the variety has no weeks indoors, or can't ripen in this climate even with them.
pub fn indoor_windows(climate: Climate, need: Need, weeks_indoors: Weeks?) -> IndoorWindows? {
  require not need.is_met_indoors(weeks_indoors)
  claim if result is some(found) {
    weeks_indoors is some(weeks) and are_right_indoors(climate, need, weeks, found)
  }

  claim if result is none and weeks_indoors is some(weeks) {
    every day: Day { not is_safe_to_plant_out(climate, need, weeks, day) }
  }

  // The harm, said without the rule: seedlings are never outdoors on the day of a frost, and never
  // go out before they're started.
  claim if result is some(IndoorWindows { starting, planting_out, picking }) {
    climate.spring() < planting_out.first <= picking.first
      and planting_out.last <= picking.last < climate.fall()
      and starting.first < planting_out.first
      and starting.last < planting_out.last
  }

  weeks = try weeks_indoors
  out = try days_with_time(climate, need.base, wanted_outdoors(need, weeks))
  first = try seedlings_ripening_day(climate, need, weeks, out.first)
  last = try seedlings_ripening_day(climate, need, weeks, out.last)
  IndoorWindows {
    starting: Days { first: out.first - 7 * weeks, last: out.last - 7 * weeks },
    planting_out: out,
    picking: Days { first, last },
  }
}

// ## The whole season

// The warmth between the frosts, in tenths.
fn outdoor_warmth(climate: Climate, base: BaseTemperature) -> Int {
  claim result == gathered(climate, base, climate.spring() + 1, climate.fall())

  var warmth = 0
  for day in climate.spring() + 1..climate.fall() {
    invariant warmth == gathered(climate, base, climate.spring() + 1, day)

    warmth += warmth_on(climate, base, day)
  }

  warmth
}

// The whole degree-days above `base` that there are between the frosts, and in any weeks indoors.
pub fn season_warmth(climate: Climate, base: BaseTemperature, weeks_indoors: Weeks? = none) -> Int {
  spec indoors = if weeks_indoors is some(weeks) { gathered_indoors(base, weeks) } else { 0 }
  claim result == (indoors + gathered(climate, base, climate.spring() + 1, climate.fall())) / 10

  in_pot = if weeks_indoors is some(weeks) { indoor_warmth(base, weeks) } else { 0 }
  (in_pot + outdoor_warmth(climate, base)) / 10
}

// What a variety gets from a whole season, and how far that is from its need, in whole degree-days.
pub data Shortfall { outdoors: Int, with_indoors: Int?, short_by: Int }

pub fn shortfall(climate: Climate, need: Need, weeks_indoors: Weeks?) -> Shortfall {
  spec in_all = season_warmth(climate, need.base, weeks_indoors: weeks_indoors)
  claim result.outdoors == season_warmth(climate, need.base)
  claim result.with_indoors == if weeks_indoors is none { none } else { some(in_all) }
  claim result.short_by == need.warmth - in_all

  tenths = outdoor_warmth(climate, need.base)
  outdoors = tenths / 10
  with_indoors = weeks_indoors.map(weeks => (indoor_warmth(need.base, weeks) + tenths) / 10)
  Shortfall { outdoors, with_indoors, short_by: need.warmth - (with_indoors else outdoors) }
}
