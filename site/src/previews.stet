// What a grower's figures would mean, worked out as they're typed.
import editing { Draft }
import ../../share/catalog
import ../../share/region { Climate }
import ../../share/ripening
import ../../share/variety { Need, Variety, Weeks }
import ../../src/regions { RegionRow }
import ../../src/varieties { VarietyRow }
import ./climate_chart { ClimateChart }
import ./parts { IndoorsOnlyBadge }

pub view VarietyPreview(draft: Draft<Variety>, places: [RegionRow]) {
  live need = draft.need.value()
  live weeks = draft.weeks_indoors.value()

  <aside class="card stack">
    <h2>"Where it ripens"</h2>
    if places.is_empty() {
      <p class="muted">"There are no regions yet."</p>
    } else if @weeks is none and not draft.weeks_indoors.text().is_blank() {
      <p class="muted">"Enter 1 to 12 whole weeks indoors, or none, to find out."</p>
    } else if @need?.is_met_indoors(@weeks) == true {
      <p class="danger">"With that many weeks indoors, it would be ripe in its pot."</p>
    } else if @need is some(typed) {
      <ul class="outcomes">
        for place in places {
          <Outcome
            title={place.region.name}
            climate={place.region.climate}
            need={typed}
            weeks={@weeks}
          />
        }
      </ul>
    } else {
      <p class="muted">"Enter its base temperature and needed warmth to find out."</p>
    }
  </aside>
}

pub view RegionPreview(climate: Climate?, seeds: [VarietyRow]) {
  <aside class="card stack">
    <h2>"What ripens here"</h2>
    if climate is some(typed) {
      ripe = seeds.count(seed => catalog.ways(typed, seed.variety) is not none)
      <ClimateChart climate={typed}/>
      <p role="status">
        "{ripe} of {seeds.size.with_noun("variety", "varieties")}, in {typed.frost_free_days().with_noun("frost-free day", "frost-free days")}"
      </p>
      <ul class="outcomes">
        for seed in seeds {
          <Outcome
            title={seed.variety.title()}
            climate={typed}
            need={seed.variety.need}
            weeks={seed.variety.weeks_indoors}
          />
        }
      </ul>
    } else {
      <p class="muted">"Enter both frosts and all twelve months to find out."</p>
    }
  </aside>
}

view Outcome(title: Str, climate: Climate, need: Need, weeks: Weeks?) {
  live outdoors = ripening.windows(climate, need)
  live indoors = ripening.indoor_windows(climate, need, weeks)

  <li>
    <strong>{title}</strong>
    <div class="ways">
      if @outdoors is some(windows) {
        <span class="status success">"Sow {windows.sowing.label()}"</span>
      }
      if @indoors is some(windows) {
        if @outdoors is none { <IndoorsOnlyBadge/> }
        <span class="status success">"Start {windows.starting.label()}"</span>
        <span class="status success">"Plant out {windows.planting_out.label()}"</span>
      }
      if @outdoors is none and @indoors is none {
        short = ripening.shortfall(climate, need, weeks).short_by
        <span class="status danger">"{short.with_noun("degree-day", "degree-days")} short"</span>
      }
    </div>
  </li>
}
