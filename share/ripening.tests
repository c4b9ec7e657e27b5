import time
import ./calendar { label }
import ./figures { melon, moor, on, radish, southland, valley }
import ./region { MonthlyAverage, Region }
import ./variety { Celsius, Variety }

fn dates(place: Region, plant: Variety) -> Text {
  Windows { sowing, picking } = windows(place.climate, plant.need) else return "left out"
  "sow {label(sowing.first)} to {label(sowing.last)}, pick {label(picking.first)} to {label(picking.last)}"
}

// From May 11, the melon has 777 by the end of July, and needs 13 days of August. Counting back
// from the frost gives 777 from July 1, and it needs 13 days of June. Those leave 7 to spare.
expect dates(valley(), melon()) == "sow May 11 to Jun 18, pick Aug 13 to Sep 18"
expect dates(moor(), melon()) == "left out"
expect dates(moor(), radish()) == "sow Jun 11 to Jul 29, pick Jul 16 to Aug 30"
expect dates(southland(), melon()) == "sow Nov 1 to Jan 1, pick Jan 29 to Mar 31"

test "exactly enough warmth gives one sowing day, and one degree-day less gives none" {
  expect season_warmth(valley().climate, 10.0) == 1_182
  expect dates(valley(), melon(warmth: 1_182)) == "sow May 11 to May 11, pick Sep 19 to Sep 19"
  expect dates(valley(), melon(warmth: 1_183)) == "left out"
  expect dates(valley(july: 21.9), melon(warmth: 1_179)) == "left out"  // It has 1,178.9.
}

test "a cold month takes no warmth away" {
  expect season_warmth(valley(july: -20.0).climate, 10.0) == 1_182 - 372
}

test "nothing grows between frosts that have no day between them" {
  expect dates(valley(fall_frost: on(:may, each(10, 11))), melon(warmth: 1)) == "left out"
  expect dates(valley(fall_frost: on(:may, 12)), melon(warmth: 5))
    == "sow May 11 to May 11, pick May 11 to May 11"
}

// ## A slow, plain model
// It walks through std's calendar, and shares nothing with the code but the figures.

fn is_on(date: time.Date, frost: calendar.MonthDay) -> Bool {
  date.month == Int(frost.month) + 1 and date.day == frost.day
}

// Returns how many days after sowing it's ripe, or none if the fall frost comes first.
fn grow(climate: Climate, need: Need, sown: time.Date) -> Int? {
  var warmth = Celsius(0), age = 0
  loop {
    date = sown.plus_days(age) else never
    if is_on(date, climate.fall_frost) { return none }
    warmth += max(Celsius(0), climate.temperatures[date.month - 1] - need.base)
    if warmth >= Celsius(need.warmth) { return age }
    age += 1
  }
}

test "the windows agree with sowing on each day in turn" (
  spring: u16,
  length: u16,
  heat: [u8; 12],
  warmth: u16,
) {
  frost_free = Int(length) % 364
  climate = Climate {
    spring_frost: calendar.date_on(spring),
    fall_frost: calendar.date_on(Int(spring) + frost_free + 1),
    temperatures: heat.map(tenths => Celsius.units(Int(tenths) + 40)),
  }

  need = Need { base: 6.5, warmth: Int(warmth) % 1_500 + 1 }

  new_year = time.Date.of(2025, 1, 1) else never
  var safe = List<Day>(), ripe = List<Day>()
  for day in Int(spring) % 365 + 1..=Int(spring) % 365 + frost_free {
    age = grow(climate, need, new_year.plus_days(day) else never) else continue
    safe.push(day)
    ripe.push(day + age)
  }

  Windows { sowing, picking } = windows(climate, need) else {
    expect safe.is_empty()
    return
  }

  expect safe.first() == sowing.first and safe.last() == sowing.last
  expect safe.size == sowing.last - sowing.first + 1
  expect ripe.min() == picking.first and ripe.max() == picking.last
}
