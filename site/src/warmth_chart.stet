// How a plant's warmth builds up, from the day that it's sown or started until the fall frost.
import ../../share/calendar { Day }
import ../../share/ripening
import ../../share/variety { Need, Weeks }
import ./calendar_chart { Backdrop, Frame, MonthScale }
import ./ways { Schedule }

// The drawing is measured in days across, and is 100 high. It leaves room above for a label.
const tallest = 85.0

// A sowing has no `weeks`, even if its variety does.
pub data Growth { frame: Frame, need: Need, weeks: Weeks?, schedule: Schedule }

// The scale is set by the whole season's warmth, so it holds still while the day moves.
fn Growth.level(self, tenths: Int) -> F64 {
  most = ripening.season_warmth(@frame.climate, @need.base, weeks_indoors: @weeks)
  100.0 - tallest * F64(tenths) / F64(most * 10)
}

// The area under the running total, from the start of `from` to the start of `to`. Outdoors, warmth
// grows at one rate all month, so the line only bends where a month begins.
fn Growth.area(self, from: Day, to: Day) -> Text {
  var points: Text = "{from},100", warmth = 0
  for day in @schedule.first_day()..=to {
    if day == from or day == to or (day > from and calendar.date_on(day).day == 1) {
      points.add(" {day},{@level(warmth).to_fixed(1)}")
    }

    warmth += if day < @schedule.planted {
      variety.daily_indoor_warmth(@need.base)
    } else {
      ripening.warmth_on(@frame.climate, @need.base, day)
    }
  }

  "{points} {to},100"
}

pub view WarmthChart(growth: Growth) {
  live axis = growth.frame.axis()
  live goal = growth.level(growth.need.warmth * 10)

  Growth { frame, need, weeks, schedule } = growth
  Schedule { start, planted, ripe } = schedule
  since = if weeks is none { "sowing" } else { "starting indoors" }

  <figure>
    <div class="plot">
      <svg
        viewBox="{@axis.first} 0 {@axis.length()} 100"
        preserveAspectRatio="none"
        role="img"
        aria-label="The warmth gathered since {since}, which is enough on {calendar.label(ripe)}"
      >
        <Backdrop frame={frame} height={100}/>
        if start is some(started) {
          <polygon class="indoors" points={growth.area(started, planted)}/>
        }
        <polygon class="growing" points={growth.area(planted, ripe + 1)}/>
        <polygon class="spare" points={growth.area(ripe + 1, frame.climate.fall())}/>
        <line x1={@axis.first} x2={@axis.last + 1} y1={@goal} y2={@goal}/>
      </svg>
      <span class="goal" style.top="{@goal}%">
        "Ripe at {need.warmth.with_commas()} degree-days"
      </span>
    </div>
    <MonthScale axis={@axis}/>
    <figcaption>
      if weeks is some(count) {
        "Purple is the warmth of its {count.with_noun("week", "weeks")} indoors, where each day is taken to be at 20 °C. Green is what it gathers once it's out. "
      } else {
        "Green is the warmth that it gathers as it grows. "
      }
      "Orange is what's to spare before the frost."
    </figcaption>
  </figure>
}
