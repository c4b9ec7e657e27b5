// When a variety can be sown and picked. The server uses this for catalogs, and the page for
// previews. Warmth is counted in tenths of a degree-day, so nothing is ever rounded.
import ./calendar { Day }
import ./region { Climate }
import ./variety { BaseTemperature, Need }

// ## The rule
// These say it as the brief does. They're never run, and the code below is proved against them.

// The degrees above `base` of each day from `from` up to, but not including, `to`.
pub spec fn gathered(climate: Climate, base: BaseTemperature, from: Int, to: Int) -> Int {
  range_list(from, to).sum(day => max(0, climate.temperature_on(day).units - base.units))
}

pub spec fn is_safe_to_sow(climate: Climate, need: Need, day: Day) -> Bool {
  climate.spring() < day < climate.fall()
    and gathered(climate, need.base, day, climate.fall()) >= need.warmth * 10
}

// Whether `ripe` is the first day by whose end there's been enough warmth, and is before the frost.
pub spec fn ripens_on(climate: Climate, need: Need, sown: Day, ripe: Day) -> Bool {
  sown <= ripe < climate.fall()
    and gathered(climate, need.base, sown, ripe) < need.warmth * 10
    and gathered(climate, need.base, sown, ripe + 1) >= need.warmth * 10
}

proof fn adds_up(climate: Climate, base: BaseTemperature, from: Int, middle: Int, to: Int) {
  require from <= middle <= to
  claim gathered(climate, base, from, to)
    == gathered(climate, base, from, middle) + gathered(climate, base, middle, to)
  claim gathered(climate, base, from, middle) >= 0 and gathered(climate, base, middle, to) >= 0

  range_list_join(from, middle, to)
}

// ## The calculation

// A run of days, with both ends included.
pub data Days { first: Day, last: Day }

pub fn Days.has(self, day: Day) -> Bool { @first <= day <= @last }

pub fn Days.length(self) -> Int { @last - @first + 1 }

pub fn Days.label(self) -> Text {
  if @first == @last { return calendar.label(@first) }
  "{calendar.label(@first)} – {calendar.label(@last)}"
}

pub data Windows { sowing: Days, picking: Days }

pub fn warmth_on(climate: Climate, base: BaseTemperature, day: Day) -> Int {
  temperature = climate.temperature_on(day)
  if temperature > base { temperature.units - base.units } else { 0 }
}

// Returns the day on which a sowing is ripe, or none if it would meet either frost.
pub fn ripening_day(climate: Climate, need: Need, sown: Day) -> Day? {
  claim (result is not none) == is_safe_to_sow(climate, need, sown)
  claim if result is some(ripe) { ripens_on(climate, need, sown, ripe) }

  if sown <= climate.spring() { return none }
  var warmth = 0
  for day in sown..climate.fall() {
    invariant warmth == gathered(climate, need.base, sown, day) and warmth < need.warmth * 10

    warmth += warmth_on(climate, need.base, day)
    proof adds_up(climate, need.base, sown, day + 1, climate.fall())
    if warmth >= need.warmth * 10 { return day }
  }

  none
}

// An earlier sowing only gathers more, so this counts back from the fall frost until it has enough.
fn sowing_days(climate: Climate, need: Need) -> Days? {
  claim every day: Day {
    (result is some(days) and days.has(day)) == is_safe_to_sow(climate, need, day)
  }

  claim if result is some(days) { days.first <= days.last }

  (first, fall) = (climate.spring() + 1, climate.fall())
  var warmth = 0
  for last in reverse first..fall {
    invariant warmth == gathered(climate, need.base, last, fall)
    invariant every day in last..fall { not is_safe_to_sow(climate, need, day) }

    warmth += warmth_on(climate, need.base, last)
    proof adds_up(climate, need.base, last, last + 1, fall)
    if warmth >= need.warmth * 10 {
      prove every day in first..=last { is_safe_to_sow(climate, need, day) } by {
        adds_up(climate, need.base, day, last, fall)
      }

      return Days { first, last }
    }
  }

  none
}

// Whether these windows have every safe sowing day and no other, and say when those ripen.
pub spec fn are_right(climate: Climate, need: Need, windows: Windows) -> Bool {
  Windows { sowing, picking } = windows
  sowing.first <= sowing.last
    and (every day: Day { sowing.has(day) == is_safe_to_sow(climate, need, day) })
    and ripens_on(climate, need, sowing.first, picking.first)
    and ripens_on(climate, need, sowing.last, picking.last)
}

// Returns none if the variety can't ripen in this climate.
pub fn windows(climate: Climate, need: Need) -> Windows? {
  claim if result is some(found) { are_right(climate, need, found) }
  claim if result is none {
    every day: Day { not is_safe_to_sow(climate, need, day) }
  }

  // The harm, said without the rule: nothing is ever in the ground on the day of a frost.
  claim if result is some(Windows { sowing, picking }) {
    climate.spring() < sowing.first <= picking.first
      and sowing.last <= picking.last < climate.fall()
  }

  sowing = try sowing_days(climate, need)
  first = ripening_day(climate, need, sowing.first) else panic("the first sowing day is safe")
  last = ripening_day(climate, need, sowing.last) else panic("the last sowing day is safe")
  Windows { sowing, picking: Days { first, last } }
}

// The whole degree-days above `base` that there are between the frosts.
pub fn season_warmth(climate: Climate, base: BaseTemperature) -> Int {
  claim result == gathered(climate, base, climate.spring() + 1, climate.fall()) / 10

  var warmth = 0
  for day in climate.spring() + 1..climate.fall() {
    invariant warmth == gathered(climate, base, climate.spring() + 1, day)

    warmth += warmth_on(climate, base, day)
  }

  warmth / 10
}
