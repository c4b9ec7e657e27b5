// The calendar chart: a row for each variety, with bars for each way to grow it.
// Its drawings are measured in days, so a bar's x is its first day and its width is its length.
import icons { Icon }
import ../../share/calendar
import ../../share/calendar { Day, days_in_year }
import ../../share/catalog { Catalog, Listing }
import ../../share/region { Climate }
import ../../share/ripening { Days, IndoorWindows, Windows }
import ./parts { IndoorsOnlyBadge }
import ./today

// What a chart's rows have in common. `first_start` is none if nothing on it is started indoors.
pub data Frame { climate: Climate, first_start: Day? }

pub fn Frame.of(catalog: Catalog) -> Frame {
  first_start = catalog.listings.filter_map(it => it.indoors?.starting.first).min()
  Frame { climate: catalog.region.climate, first_start }
}

// The whole months that hold every start day and the season, with at least ten days of frost at
// each end.
pub fn Frame.axis(self) -> Days {
  early = min(@climate.spring() - 10, @first_start else @climate.spring())
  late = @climate.fall() + 10
  (start, end) = (calendar.date_on(early), calendar.date_on(late))
  Days { first: early - start.day + 1, last: late - end.day + end.month.length }
}

fn month_starts(axis: Days) -> List<Day> {
  var starts = List<Day>(), day = axis.first
  while day <= axis.last {
    starts.push(day)
    day += calendar.month_on(day).length
  }

  starts
}

// Where a date is on the chart. One that's over a year wide may have it twice.
fn Frame.days_with(self, date: calendar.MonthDay) -> List<Day> {
  (day, axis) = (@climate.day_of(date), @axis())
  [day - days_in_year, day].filter(it => axis.has(it))
}

// Its children are CalendarRows.
pub view CalendarChart(frame: Frame, children: view()) {
  live has_starts = frame.first_start is not none

  <div class="calendar card" class.has-starts={@has_starts}>
    <div class="heading">
      <div class="legend" aria-hidden="true">
        <span class="sowing">"Sow"</span>
        if @has_starts {
          <span class="starting">"Start indoors"</span>
          <span class="planting-out">"Plant out"</span>
        }
        <span class="picking">"Pick"</span>
        <span class="frost">"Frost"</span>
        if not frame.days_with(today.date).is_empty() { <span class="today">"Today"</span> }
      </div>
      <MonthScale axis={frame.axis()}/>
      <span class="column">
        if @has_starts { "Sow or start" } else { "Sow" }
      </span>
      <span class="column">"Pick"</span>
    </div>
    <ul>children()</ul>
  </div>
}

pub view MonthScale(axis: Days) {
  live starts = month_starts(axis)

  // The style sheet takes this size as the room that all the months' names need.
  <div class="scale" style.font-size="{@starts.size * 24}px" aria-hidden="true">
    <svg>
      for start in @starts {
        month = calendar.month_on(start)
        middle = F64(start - axis.first) + F64(month.length) / 2.0
        <text x="{(middle * 100.0 / F64(axis.length())).to_fixed(1)}%" y="75%">
          {month.short_title()}
        </text>
      }
    </svg>
  </div>
}

// The link's attributes are passed on.
pub view ListingRow(frame: Frame, listing: Listing, ...a) {
  <CalendarRow frame={frame} outdoors={listing.outdoors} indoors={listing.indoors}>
    <a ...>{listing.variety.name}</a>
    <small>{listing.variety.crop}</small>
    if listing.outdoors is none { <IndoorsOnlyBadge/> }
  </CalendarRow>
}

// Its children say what the row is for. Each way has a track and a picking window of its own.
pub view CalendarRow(frame: Frame, outdoors: Windows?, indoors: IndoorWindows?, children: view()) {
  <li class="calendar-row">
    <div class="name">children()</div>
    if outdoors is some(Windows { sowing, picking }) {
      <div class="way outdoors">
        <Track frame={frame}>
          <Stem from={sowing.first} to={picking.first} y={16}/>
          <Bar job={:sow} days={sowing} y={11}/>
          <Bar job={:pick} days={picking} y={25}/>
        </Track>
        <Dates job={:sow} days={sowing}/>
        <Dates job={:pick} days={picking}/>
      </div>
    }
    if indoors is some(IndoorWindows { starting, planting_out, picking }) {
      <div class="way indoors">
        <Track frame={frame}>
          <Stem from={starting.first} to={planting_out.first} y={9}/>
          <Stem from={planting_out.first} to={picking.first} y={23}/>
          <Bar job={:start} days={starting} y={4}/>
          <Bar job={:plant_out} days={planting_out} y={18}/>
          <Bar job={:pick} days={picking} y={32}/>
        </Track>
        <div>
          <Dates job={:start} days={starting}/>
          <Dates job={:plant_out} days={planting_out}/>
        </div>
        <Dates job={:pick} days={picking}/>
      </div>
    }
  </li>
}

// The class gives a job's bar, its dates and its place in the legend one color.
pub table Job | verb: Str   | class: Literal {
  start       | "Start"     | "starting"
  plant_out   | "Plant out" | "planting-out"
  sow         | "Sow"       | "sowing"
  pick        | "Pick"      | "picking"
}

view Dates(job: Job, days: Days) {
  <span class="dates {job.class}">
    match job {
      :start => <Icon name={icons.house}/>
      :plant_out => <Icon name={icons.shovel}/>
      :sow => <Icon name={icons.sprout}/>
      :pick => <Icon name={icons.shopping_basket}/>
    }
    <span class="verb">"{job.verb} "</span>
    {days.label()}
  </span>
}

// The backdrop stretches to fill a tall row, and the bars keep their thickness.
view Track(frame: Frame, children: view()) {
  live axis = frame.axis()
  live view_box = "{@axis.first} 0 {@axis.length()} 48"

  <div class="lane" aria-hidden="true">
    <svg class="backdrop" viewBox={@view_box} preserveAspectRatio="none">
      <Backdrop frame={frame} height={48}/>
    </svg>
    <svg class="track" viewBox={@view_box} preserveAspectRatio="none">children()</svg>
  </div>
}

view Bar(job: Job, days: Days, y: Int) {
  <rect
    class="bar {job.class}"
    x={days.first}
    width={days.length()}
    y={y}
    height="12"
    data-tip="{job.verb} {days.label()}"
  />
}

// The thin line that leads from one job to the next.
view Stem(from: Day, to: Day, y: Int) {
  <rect class="growing" x={from} width={to - from + 1} y={y} height="2"/>
}

// The frosts, the months and today, for an svg that's measured in days.
pub view Backdrop(frame: Frame, height: Int) {
  live axis = frame.axis()

  (spring, fall) = (frame.climate.spring(), frame.climate.fall())

  <g>
    <rect class="frost" x={@axis.first} width={spring - @axis.first + 1} height={height}/>
    <rect class="frost" x={fall} width={@axis.last - fall + 1} height={height}/>
    for start in month_starts(@axis) {
      <line class="month" x1={start} x2={start} y2={height}/>
    }
    for day in frame.days_with(today.date) {
      <line class="today" x1={F64(day) + 0.5} x2={F64(day) + 0.5} y2={height}/>
    }
  </g>
}
