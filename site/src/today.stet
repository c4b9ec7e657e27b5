// Today's date on the reader's own calendar.
import locale
import time
import ../../share/calendar { Month, MonthDay }

var now = Clock.now()

pub live date = month_and_day(locale.local_date(@now) else time.date(@now))

task keep_time {
  loop {
    await sleep(1m)
    @now = Clock.now()
  }
}

// A leap day counts as March 1, so that it's never inside a window that has closed.
fn month_and_day(local: time.Date) -> MonthDay {
  if local.month == 2 and local.day == 29 { return MonthDay { month: :march, day: 1 } }
  MonthDay { month: Month.all[local.month - 1], day: local.day }
}
