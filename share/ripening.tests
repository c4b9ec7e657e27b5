import time
import ./calendar { label }
import ./figures { melon, moor, on, prairie, radish, southland, valley }
import ./region { MonthlyAverage, Region }
import ./variety { Celsius }

fn dates(place: Region, plant: Variety) -> Text {
  Windows { sowing, picking } = windows(place.climate, plant.need) else return "left out"
  "sow {label(sowing.first)} to {label(sowing.last)}, pick {label(picking.first)} to {label(picking.last)}"
}

// From May 11, the melon has 777 by the end of July, and needs 13 days of August. Counting back
// from the frost gives 777 from July 1, and it needs 13 days of June. Those leave 7 to spare.
expect dates(valley(), melon()) == "sow May 11 to Jun 18, pick Aug 13 to Sep 18"
expect dates(moor(), melon()) == "left out"
expect dates(moor(), radish()) == "sow Jun 11 to Jul 29, pick Jul 16 to Aug 30"
expect dates(southland(), melon()) == "sow Nov 1 to Jan 1, pick Jan 29 to Mar 31"

test "exactly enough warmth gives one sowing day, and one degree-day less gives none" {
  expect season_warmth(valley().climate, 10.0) == 1_182
  expect dates(valley(), melon(warmth: 1_182)) == "sow May 11 to May 11, pick Sep 19 to Sep 19"
  expect dates(valley(), melon(warmth: 1_183)) == "left out"
  expect dates(valley(july: 21.9), melon(warmth: 1_179)) == "left out"  // It has 1,178.9.
}

test "a cold month takes no warmth away" {
  expect season_warmth(valley(july: -20.0).climate, 10.0) == 1_182 - 372
}

test "nothing grows between frosts that have no day between them" {
  expect dates(valley(fall_frost: on(:may, each(10, 11))), melon(warmth: 1)) == "left out"
  expect dates(valley(fall_frost: on(:may, 12)), melon(warmth: 5))
    == "sow May 11 to May 11, pick May 11 to May 11"
}

// ## Starting indoors
// The prairie has 1,247 degree-days above 10 °C, and a week indoors adds 70.

fn indoor_dates(warmth: Int, weeks: Weeks?, base: BaseTemperature = 10.0) -> Text {
  IndoorWindows { starting, planting_out, picking } =
    indoor_windows(prairie().climate, Need { base, warmth }, weeks) else return "left out"
  "start {starting.label()}, out {planting_out.label()}, pick {picking.label()}"
}

expect indoor_dates(1_400, 6) == "start Mar 30 – May 10, out May 11 – Jun 21, pick Aug 24 – Sep 30"
expect indoor_dates(880, 4) == "start Apr 13 – Jun 27, out May 11 – Jul 25, pick Jul 21 – Sep 30"
expect indoor_dates(880, none) == "left out"

test "exactly enough warmth gives one planting-out day, and one degree-day less gives none" {
  expect season_warmth(prairie().climate, 10.0, weeks_indoors: 6) == 1_667
  expect indoor_dates(1_667, 6) == "start Mar 30, out May 11, pick Sep 30"
  expect indoor_dates(1_668, 6) == "left out"
}

test "half a degree-day from indoors isn't rounded away" {
  expect indoor_warmth(10.5, 5) == 3_325
  expect indoor_dates(1_400, 5, base: 10.5)
    == "start Apr 6 – May 1, out May 11 – Jun 5, pick Sep 11 – Sep 30"

  // The season has 1,175.5, so the two halves make a whole.
  expect season_warmth(prairie().climate, 10.5, weeks_indoors: 5) == 1_508
  expect indoor_dates(1_508, 5, base: 10.5) == "start Apr 6, out May 11, pick Sep 30"
}

test "weeks indoors add nothing above a base of over 20 °C, and take nothing away" {
  expect indoor_dates(31, 2, base: 21.0) == "start Apr 27 – Jun 17, out May 11 – Jul 1, pick Jul 31"
  expect dates(prairie(), Variety { ..melon(), need: Need { base: 21.0, warmth: 31 } })
    == "sow May 11 to Jul 1, pick Jul 31 to Jul 31"
}

// ## A slow, plain model
// It walks through std's calendar, and shares nothing with the code but the figures.

fn is_on(date: time.Date, frost: calendar.MonthDay) -> Bool {
  date.month == Int(frost.month) + 1 and date.day == frost.day
}

// Returns how many days after it goes in the ground it's ripe, or none if the fall frost comes
// first.
fn grow(climate: Climate, need: Need, planted: time.Date, so_far: Celsius) -> Int? {
  var warmth = so_far, age = 0
  loop {
    date = planted.plus_days(age) else never
    if is_on(date, climate.fall_frost) { return none }
    warmth += max(Celsius(0), climate.temperatures[date.month - 1] - need.base)
    if warmth >= Celsius(need.warmth) { return age }
    age += 1
  }
}

// Plants on each day of a year from the spring frost, and expects `ripe_on` to agree about them
// all. Returns the days that are safe, and those on which they ripen.
fn plant_each_day(
  climate: Climate,
  need: Need,
  so_far: Celsius,
  ripe_on: fn(Day) -> Day?,
) -> (List<Day>, List<Day>) {
  new_year = time.Date.of(2025, 1, 1) else never
  var spring = 0
  while not is_on(new_year.plus_days(spring) else never, climate.spring_frost) { spring += 1 }

  var safe = List<Day>(), ripe = List<Day>(), is_over = false
  for day in spring..spring + 365 {
    date = new_year.plus_days(day) else never
    if is_on(date, climate.fall_frost) { is_over = true }
    age = if day == spring or is_over { none } else { grow(climate, need, date, so_far) }
    expect ripe_on(day) == age.map(it => day + it)
    if age is some(days) {
      safe.push(day)
      ripe.push(day + days)
    }
  }

  (safe, ripe)
}

fn compare_with_model(climate: Climate, need: Need, weeks: Weeks) {
  (safe, ripe) = plant_each_day(climate, need, 0.0, day => ripening_day(climate, need, day))
  found = windows(climate, need)
  expect found?.sowing.first == safe.first() and found?.sowing.last == safe.last()
  expect (found?.sowing.length() else 0) == safe.size
  expect found?.picking.first == ripe.min() and found?.picking.last == ripe.max()
  compare_indoors(climate, need, weeks)
}

fn compare_indoors(climate: Climate, need: Need, weeks: Weeks) {
  var in_pot = Celsius(0), age = 0
  for _ in 0..weeks {
    for _ in 0..7 {
      in_pot += max(Celsius(0), Celsius(20) - need.base)
      age += 1
    }
  }

  expect need.is_met_indoors(weeks) == (in_pot >= Celsius(need.warmth))
  if need.is_met_indoors(weeks) { return }

  (safe, ripe) =
    plant_each_day(climate, need, in_pot, day => seedlings_ripening_day(climate, need, weeks, day))
  expect (season_warmth(climate, need.base, weeks_indoors: weeks) < need.warmth) == safe.is_empty()
  expect (shortfall(climate, need, weeks).short_by > 0) == safe.is_empty()
  found = indoor_windows(climate, need, weeks)
  expect found?.planting_out.first == safe.first() and found?.planting_out.last == safe.last()
  expect (found?.planting_out.length() else 0) == safe.size
  expect found?.picking.first == ripe.min() and found?.picking.last == ripe.max()
  starts = safe.map(day => day - age)
  expect found?.starting.first == starts.first() and found?.starting.last == starts.last()
  for i, day in safe {
    expect found?.start_for(day) == starts[i] and found?.out_for(starts[i]) == day
  }
}

// These figures are mild, so that most of them have a window.
test "the windows agree with sowing or planting out on each day in turn" (
  spring: u16,
  length: u16,
  heat: [u8; 12],
  warmth: u16,
  weeks: Weeks,
) {
  frost_free = Int(length) % 364
  climate = Climate {
    spring_frost: calendar.date_on(spring),
    fall_frost: calendar.date_on(Int(spring) + frost_free + 1),
    temperatures: heat.map(tenths => Celsius.units(Int(tenths) + 40)),
  }

  compare_with_model(climate, Need { base: 6.5, warmth: Int(warmth) % 1_500 + 1 }, weeks)
}

test "they agree for any figures that a grower could enter" (
  spring_frost: calendar.MonthDay,
  fall_frost: calendar.MonthDay,
  averages: [MonthlyAverage; 12],
  need: Need,
  weeks: Weeks,
) {
  compare_with_model(
    Climate { spring_frost, fall_frost, temperatures: averages.map(it => it) },
    need,
    weeks,
  )
}

test "they agree at the limits of the thermometer and of the calendar" {
  (spring_frost, fall_frost) = each(
    (on(:january, 1), on(:december, 31)),
    (on(:december, 31), on(:december, 30)),
    (on(:december, 31), on(:january, 2)),
    (on(:march, 1), on(:february, 28)),
    (on(:july, 1), on(:july, 1)),
  )
  climate = Climate {
    spring_frost,
    fall_frost,
    temperatures: [-9.9, -80.0, -10.0, -0.1, 0.0, 0.1, 45.0, 30.1, 30.0, 3.9, -10.1, -5.0],
  }

  for base in [Celsius(-10), -0.2, 0.0, 30.0] {
    for warmth in [1, 468, 469, 5_000, 10_000] {
      for weeks in [1, 12] { compare_with_model(climate, Need { base, warmth }, weeks) }
    }
  }
}
