// A region and its climate, as growers describe them.
import unicode
import ./calendar { Day, days_in_year, has_date, Month, MonthDay }
import ./variety { Celsius, Description, Name }

// The limits are wider than anywhere on Earth, and still catch a summer that's typed in Fahrenheit.
pub type MonthlyAverage = Celsius where -80.0 <= it <= 45.0, "Enter -80 to 45 °C."

pub type Temperatures = List<MonthlyAverage> where it.size == 12, "Enter all twelve months."

// The last frost of spring, the first of fall, and each month's average from January on.
pub data Climate { spring_frost: MonthDay, fall_frost: MonthDay, temperatures: Temperatures }

pub data Region { name: Name, description: Description, climate: Climate }

// The order of a list of regions.
pub fn Region.sort_key(self) -> Text { unicode.name_key(@name) }

// No region can be given another's.
pub fn Region.look(self) -> Text { variety.look_of(@name) }

// The rule in ripening.stet and its code both call `spring`, `fall` and `temperature_on`, so only
// their own claims would notice a mistake in them.
pub fn Climate.spring(self) -> Day {
  claim has_date(result, @spring_frost) and 0 <= result < days_in_year

  @spring_frost.number()
}

// This is the next such date after the spring frost, which south of the equator is in the next
// year.
pub fn Climate.fall(self) -> Day {
  claim has_date(result, @fall_frost) and @spring() <= result < @spring() + days_in_year

  // The harm: a season never runs through the date of either frost.
  claim every day in @spring() + 1..result {
    not has_date(day, @spring_frost) and not has_date(day, @fall_frost)
  }

  @day_of(@fall_frost)
}

// The day of the season that has this date. A season's year begins with its spring frost.
pub fn Climate.day_of(self, date: MonthDay) -> Day {
  claim @spring() <= result < @spring() + days_in_year
  claim result.floor_mod(days_in_year) == date.number()

  @spring() + (date.number() - @spring()).floor_mod(days_in_year)
}

pub fn Climate.frost_free_days(self) -> Int { max(0, @fall() - @spring() - 1) }

pub fn Climate.average_in(self, month: Month) -> Celsius { @temperatures[Int(month)] }

pub fn Climate.temperature_on(self, day: Day) -> Celsius {
  claim every date: MonthDay {
    if has_date(day, date) { result == @temperatures[Int(date.month)] }
  }

  @average_in(calendar.month_on(day))
}

// Says why a region with these frosts can't be saved or released, if it can't.
pub fn Climate.frost_problem(self) -> Text? {
  if not @season_has_warmest_month() {
    return "The warmest month isn't between these frosts. Are they the wrong way round?"
  }

  if @season_has_winter() {
    return "There's a winter between these frosts. Check their dates and their order."
  }

  none
}

// If it doesn't, the frosts have most likely been swapped, and gardeners would be told to sow in
// winter.
fn Climate.season_has_warmest_month(self) -> Bool {
  warmest = @temperatures.max()
  for day in @spring() + 1..@fall() {
    if @temperature_on(day) == warmest { return true }
  }

  false
}

// Catches wrong frosts that leave some of the warmest month in the season. A month can hardly be
// free of frost if it's freezing, or if it's much colder than both of the months that have one. The
// margin is for tropical highlands, whose coolest months are too cloudy for frost.
fn Climate.season_has_winter(self) -> Bool {
  claim if @season_has_month_below(0.0) { result }

  colder = min(@average_in(@spring_frost.month), @average_in(@fall_frost.month))
  @season_has_month_below(max(Celsius(0), Celsius(colder) - 5.0))
}

// Whether a month that's wholly between the frosts has an average below `floor`.
pub fn Climate.season_has_month_below(self, floor: Celsius) -> Bool {
  claim result == any day in @spring() + 1..@fall() {
    @temperature_on(day) < floor and not @is_in_month_of_frost(day)
  }

  for day in @spring() + 1..@fall() {
    if @temperature_on(day) < floor and not @is_in_month_of_frost(day) { return true }
  }

  false
}

fn Climate.is_in_month_of_frost(self, day: Day) -> Bool {
  claim every date: MonthDay {
    if has_date(day, date) {
      result == (date.month == @spring_frost.month or date.month == @fall_frost.month)
    }
  }

  month = calendar.month_on(day)
  month == @spring_frost.month or month == @fall_frost.month
}
