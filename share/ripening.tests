import time
import ./calendar { label }
import ./figures { melon, moor, on, radish, southland, valley }
import ./region { MonthlyAverage, Region }
import ./variety { Celsius, Variety }

fn dates(place: Region, plant: Variety) -> Text {
  Windows { sowing, picking } = windows(place.climate, plant.need) else return "left out"
  "sow {label(sowing.first)} to {label(sowing.last)}, pick {label(picking.first)} to {label(picking.last)}"
}

// From May 11, the melon has 777 by the end of July, and needs 13 days of August. Counting back
// from the frost gives 777 from July 1, and it needs 13 days of June. Those leave 7 to spare.
expect dates(valley(), melon()) == "sow May 11 to Jun 18, pick Aug 13 to Sep 18"
expect dates(moor(), melon()) == "left out"
expect dates(moor(), radish()) == "sow Jun 11 to Jul 29, pick Jul 16 to Aug 30"
expect dates(southland(), melon()) == "sow Nov 1 to Jan 1, pick Jan 29 to Mar 31"

test "exactly enough warmth gives one sowing day, and one degree-day less gives none" {
  expect season_warmth(valley().climate, 10.0) == 1_182
  expect dates(valley(), melon(warmth: 1_182)) == "sow May 11 to May 11, pick Sep 19 to Sep 19"
  expect dates(valley(), melon(warmth: 1_183)) == "left out"
  expect dates(valley(july: 21.9), melon(warmth: 1_179)) == "left out"  // It has 1,178.9.
}

test "a cold month takes no warmth away" {
  expect season_warmth(valley(july: -20.0).climate, 10.0) == 1_182 - 372
}

test "nothing grows between frosts that have no day between them" {
  expect dates(valley(fall_frost: on(:may, each(10, 11))), melon(warmth: 1)) == "left out"
  expect dates(valley(fall_frost: on(:may, 12)), melon(warmth: 5))
    == "sow May 11 to May 11, pick May 11 to May 11"
}

// ## A slow, plain model
// It walks through std's calendar, and shares nothing with the code but the figures.

fn is_on(date: time.Date, frost: calendar.MonthDay) -> Bool {
  date.month == Int(frost.month) + 1 and date.day == frost.day
}

// Returns how many days after sowing it's ripe, or none if the fall frost comes first.
fn grow(climate: Climate, need: Need, sown: time.Date) -> Int? {
  var warmth = Celsius(0), age = 0
  loop {
    date = sown.plus_days(age) else never
    if is_on(date, climate.fall_frost) { return none }
    warmth += max(Celsius(0), climate.temperatures[date.month - 1] - need.base)
    if warmth >= Celsius(need.warmth) { return age }
    age += 1
  }
}

// Sows on each day of a year from the spring frost, and expects the code to agree about them all.
fn compare_with_model(climate: Climate, need: Need) {
  new_year = time.Date.of(2025, 1, 1) else never
  var spring = 0
  while not is_on(new_year.plus_days(spring) else never, climate.spring_frost) { spring += 1 }

  var safe = List<Day>(), ripe = List<Day>(), is_over = false
  for day in spring..spring + 365 {
    date = new_year.plus_days(day) else never
    if is_on(date, climate.fall_frost) { is_over = true }
    age = if day == spring or is_over { none } else { grow(climate, need, date) }
    expect ripening_day(climate, need, day) == age.map(it => day + it)
    if age is some(days) {
      safe.push(day)
      ripe.push(day + days)
    }
  }

  found = windows(climate, need)
  expect found?.sowing.first == safe.first() and found?.sowing.last == safe.last()
  expect (found?.sowing.length() else 0) == safe.size
  expect found?.picking.first == ripe.min() and found?.picking.last == ripe.max()
}

// These figures are mild, so that most of them have a window.
test "the windows agree with sowing on each day in turn" (
  spring: u16,
  length: u16,
  heat: [u8; 12],
  warmth: u16,
) {
  frost_free = Int(length) % 364
  climate = Climate {
    spring_frost: calendar.date_on(spring),
    fall_frost: calendar.date_on(Int(spring) + frost_free + 1),
    temperatures: heat.map(tenths => Celsius.units(Int(tenths) + 40)),
  }

  compare_with_model(climate, Need { base: 6.5, warmth: Int(warmth) % 1_500 + 1 })
}

test "they agree for any figures that a grower could enter" (
  spring_frost: calendar.MonthDay,
  fall_frost: calendar.MonthDay,
  averages: [MonthlyAverage; 12],
  need: Need,
) {
  compare_with_model(
    Climate { spring_frost, fall_frost, temperatures: averages.map(it => it) },
    need,
  )
}

test "they agree at the limits of the thermometer and of the calendar" {
  (spring_frost, fall_frost) = each(
    (on(:january, 1), on(:december, 31)),
    (on(:december, 31), on(:december, 30)),
    (on(:december, 31), on(:january, 2)),
    (on(:march, 1), on(:february, 28)),
    (on(:july, 1), on(:july, 1)),
  )
  climate = Climate {
    spring_frost,
    fall_frost,
    temperatures: [-9.9, -80.0, -10.0, -0.1, 0.0, 0.1, 45.0, 30.1, 30.0, 3.9, -10.1, -5.0],
  }

  for base in [Celsius(-10), -0.2, 0.0, 30.0] {
    for warmth in [1, 468, 469, 5_000, 10_000] {
      compare_with_model(climate, Need { base, warmth })
    }
  }
}
