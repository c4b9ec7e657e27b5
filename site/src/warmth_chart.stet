// How a sowing's warmth builds up, from the day that it's sown until the fall frost.
import ../../share/calendar { Day }
import ../../share/region { Climate }
import ../../share/ripening
import ../../share/variety { Need }
import ./calendar_chart { Backdrop, Frame, MonthScale }

// The drawing is measured in days across, and is 100 high. It leaves room above for a label.
const tallest = 85.0

// The scale is set by the whole season's warmth, so it holds still while the sowing day moves.
fn level(climate: Climate, need: Need, tenths: Int) -> F64 {
  100.0 - tallest * F64(tenths) / F64(ripening.season_warmth(climate, need.base) * 10)
}

// The area under the running total, from the start of `from` to the start of `to`. Warmth grows at
// one rate all month, so the line only bends where a month begins.
fn area(climate: Climate, need: Need, sown: Day, from: Day, to: Day) -> Text {
  var points: Text = "{from},100", warmth = 0
  for day in sown..=to {
    if day == from or day == to or (day > from and calendar.date_on(day).day == 1) {
      points.add(" {day},{level(climate, need, warmth).to_fixed(1)}")
    }

    warmth += ripening.warmth_on(climate, need.base, day)
  }

  "{points} {to},100"
}

pub view WarmthChart(climate: Climate, need: Need, sown: Day, ripe: Day) {
  live frame = Frame { climate, first_start: none }
  live axis = @frame.axis()
  live goal = level(climate, need, need.warmth * 10)

  <figure>
    <div class="plot">
      <svg
        viewBox="{@axis.first} 0 {@axis.length()} 100"
        preserveAspectRatio="none"
        role="img"
        aria-label="The warmth gathered since sowing, which is enough on {calendar.label(ripe)}"
      >
        <Backdrop frame={@frame} height={100}/>
        <polygon class="growing" points={area(climate, need, sown, sown, ripe + 1)}/>
        <polygon class="spare" points={area(climate, need, sown, ripe + 1, climate.fall())}/>
        <line x1={@axis.first} x2={@axis.last + 1} y1={@goal} y2={@goal}/>
      </svg>
      <span class="goal" style.top="{@goal}%">
        "Ripe at {need.warmth.with_commas()} degree-days"
      </span>
    </div>
    <MonthScale axis={@axis}/>
    <figcaption>
      "Green is the warmth that it gathers as it grows. Orange is what's to spare before the frost."
    </figcaption>
  </figure>
}
