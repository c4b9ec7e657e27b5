// The calendar of an ordinary year. Frosts come round every year, so dates here have no year, and
// there's no leap day.

pub const days_in_year = 365

pub table Month | title: Str  | length: Int | days_before: Int {
  january       | "January"   | 31          | 0
  february      | "February"  | 28          | 31
  march         | "March"     | 31          | 59
  april         | "April"     | 30          | 90
  may           | "May"       | 31          | 120
  june          | "June"      | 30          | 151
  july          | "July"      | 31          | 181
  august        | "August"    | 31          | 212
  september     | "September" | 30          | 243
  october       | "October"   | 31          | 273
  november      | "November"  | 30          | 304
  december      | "December"  | 31          | 334
}

pub fn Month.short_title(self) -> Text { @title.first_bytes(3) }

pub data MonthDay { month: Month, day: Int }
  where 1 <= day <= month.length, "That month has no such day."

// A count of days from January 1, which is day 0. A season that runs into a second year goes on
// counting, so its January 1 is day 365.
pub type Day = Int

// Each month begins where the one before it ends, and together they fill the year.
claim Month.january.days_before == 0
  and Month.december.days_before + Month.december.length == days_in_year

claim every month: Month {
  every next: Month {
    if Int(next) == Int(month) + 1 { next.days_before == month.days_before + month.length }
  }
}

// Whether that day has this date, in whichever year it is.
pub spec fn has_date(day: Int, date: MonthDay) -> Bool {
  day.floor_mod(days_in_year) + 1 == date.month.days_before + date.day
}

pub fn MonthDay.number(self) -> Day {
  claim 0 <= result < days_in_year
  claim has_date(result, self)

  @month.days_before + @day - 1
}

pub fn month_on(day: Day) -> Month {
  claim result.days_before <= day.floor_mod(days_in_year) < result.days_before + result.length

  Month.all.last_where(month => month.days_before <= day.floor_mod(days_in_year)) else :january
}

pub fn date_on(day: Day) -> MonthDay {
  claim result.number() == day.floor_mod(days_in_year)
  claim every date: MonthDay { has_date(day, date) == (date == result) }

  month = month_on(day)
  MonthDay { month, day: day.floor_mod(days_in_year) - month.days_before + 1 }
}

// Writes a day as "May 14".
pub fn label(day: Day) -> Text {
  date = date_on(day)
  "{date.month.short_title()} {date.day}"
}
