// The calendar chart: a row for each variety, with bars for sowing and picking between the frosts.
// Its drawings are measured in days, so a bar's x is its first day and its width is its length.
import icons { Icon }
import ../../share/calendar
import ../../share/calendar { Day, days_in_year }
import ../../share/region { Climate }
import ../../share/ripening { Days, Windows }
import ./today

// The whole months that hold the season, with at least ten days of frost at each end.
pub fn axis_for(climate: Climate) -> Days {
  (early, late) = (climate.spring() - 10, climate.fall() + 10)
  (start, end) = (calendar.date_on(early), calendar.date_on(late))
  Days { first: early - start.day + 1, last: late - end.day + end.month.length }
}

fn month_starts(axis: Days) -> List<Day> {
  var starts = List<Day>(), day = axis.first
  while day <= axis.last {
    starts.push(day)
    day += calendar.month_on(day).length
  }

  starts
}

// Where today is on the chart, if it's there.
fn marked_day(climate: Climate, date: calendar.MonthDay) -> Day? {
  day = climate.day_of(date)
  [day, day - days_in_year].first_where(it => axis_for(climate).has(it))
}

// Its children are CalendarRows.
pub view CalendarChart(climate: Climate, children: view()) {
  <div class="calendar card">
    <div class="heading">
      <Legend shows_today={marked_day(climate, today.date) is not none}/>
      <MonthScale axis={axis_for(climate)}/>
      <span class="column">"Sow"</span>
      <span class="column">"Pick"</span>
    </div>
    <ul>children()</ul>
  </div>
}

view Legend(shows_today: Bool) {
  <div class="legend" aria-hidden="true">
    <span class="sowing">"Sow"</span>
    <span class="picking">"Pick"</span>
    <span class="frost">"Frost"</span>
    if shows_today { <span class="today">"Today"</span> }
  </div>
}

pub view MonthScale(axis: Days) {
  <svg class="scale" aria-hidden="true">
    for start in month_starts(axis) {
      month = calendar.month_on(start)
      middle = F64(start - axis.first) + F64(month.length) / 2.0
      <text x="{(middle * 100.0 / F64(axis.length())).to_fixed(1)}%" y="75%">
        {month.short_title()}
      </text>
    }
  </svg>
}

// Its children say what the row is for.
pub view CalendarRow(climate: Climate, windows: Windows, children: view()) {
  <li class="calendar-row">
    <div class="name">children()</div>
    <Track climate={climate} windows={windows}/>
    <span class="dates sow">
      <Icon name={icons.sprout}/>
      <span class="sr-only">"Sow "</span>
      {windows.sowing.label()}
    </span>
    <span class="dates pick">
      <Icon name={icons.shopping_basket}/>
      <span class="sr-only">"Pick "</span>
      {windows.picking.label()}
    </span>
  </li>
}

view Track(climate: Climate, windows: Windows) {
  live axis = axis_for(climate)

  Windows { sowing, picking } = windows

  <svg
    class="track"
    viewBox="{@axis.first} 0 {@axis.length()} 48"
    preserveAspectRatio="none"
    aria-hidden="true"
  >
    <Backdrop climate={climate} height={48}/>
    <rect
      class="growing"
      x={sowing.first}
      width={picking.first - sowing.first + 1}
      y="16"
      height="2"
    />
    <rect
      class="sowing"
      x={sowing.first}
      width={sowing.length()}
      y="11"
      height="12"
      data-tip="Sow {sowing.label()}"
    />
    <rect
      class="picking"
      x={picking.first}
      width={picking.length()}
      y="25"
      height="12"
      data-tip="Pick {picking.label()}"
    />
  </svg>
}

// The frosts, the months and today, for an svg that's measured in days.
pub view Backdrop(climate: Climate, height: Int) {
  live axis = axis_for(climate)

  <g>
    <rect class="frost" x={@axis.first} width={climate.spring() - @axis.first + 1} height={height}/>
    <rect class="frost" x={climate.fall()} width={@axis.last - climate.fall() + 1} height={height}/>
    for start in month_starts(@axis) {
      <line class="month" x1={start} x2={start} y2={height}/>
    }
    if marked_day(climate, today.date) is some(day) {
      <line class="today" x1={F64(day) + 0.5} x2={F64(day) + 0.5} y2={height}/>
    }
  </g>
}
