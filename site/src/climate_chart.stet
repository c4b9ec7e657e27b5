// A region's year at a glance: a column for each month's temperature, over the frost-free season.
import ../../share/calendar { days_in_year, Month }
import ../../share/region { Climate }
import ../../share/variety

// Every region has the same scale, so that they can be compared. Zero is at this height.
const zero_line = 70.0

fn level(average: variety.Celsius) -> F64 { (zero_line - F64(average) * 2.2).clamp(0.0, 96.0) }

pub view ClimateChart(climate: Climate) {
  <figure>
    <svg
      viewBox="0 0 {days_in_year} 96"
      role="img"
      aria-label="The average temperature of each month"
    >
      <rect class="frost" width={days_in_year} height="96"/>

      // A season that runs past the new year comes round again on the left.
      for shift in [0, days_in_year] {
        <rect
          class="season"
          x={climate.spring() + 1 - shift}
          width={climate.frost_free_days()}
          height="96"
        />
      }
      for month in Month.all {
        average = climate.average_in(month)
        <rect
          class="average"
          class.freezing={average < 0.0}
          x={month.days_before + 5}
          width={month.length - 10}
          y={min(level(average), zero_line)}
          height={(level(average) - zero_line).abs()}
          rx="2"
          data-tip="{month.title}: {average} °C"
        />
      }
      <line x2={days_in_year} y1={zero_line} y2={zero_line}/>
    </svg>
    <div aria-hidden="true">
      for month in Month.all { <span>{month.title.first_bytes(1)}</span> }
    </div>
  </figure>
}
