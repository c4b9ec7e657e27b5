// What a grower's figures would mean, worked out as they're typed.
import ../../share/region { Climate }
import ../../share/ripening
import ../../share/variety { Need }
import ../../src/regions { RegionRow }
import ../../src/varieties { VarietyRow }
import ./climate_chart { ClimateChart }

pub view VarietyPreview(need: Need?, places: [RegionRow]) {
  <aside class="card stack">
    <h2>"Where it ripens"</h2>
    if places.is_empty() {
      <p class="muted">"There are no regions yet."</p>
    } else if need is some(typed) {
      <ul class="outcomes">
        for place in places {
          <Outcome title={place.region.name} climate={place.region.climate} need={typed}/>
        }
      </ul>
    } else {
      <p class="muted">"Enter its base temperature and needed warmth to find out."</p>
    }
  </aside>
}

pub view RegionPreview(climate: Climate?, seeds: [VarietyRow]) {
  <aside class="card stack">
    <h2>"What ripens here"</h2>
    if climate is some(typed) {
      ripe = seeds.count(seed => ripening.windows(typed, seed.variety.need) is not none)
      <ClimateChart climate={typed}/>
      <p role="status">
        "{ripe} of {seeds.size.with_noun("variety", "varieties")}, in {typed.frost_free_days().with_noun("frost-free day", "frost-free days")}"
      </p>
      <ul class="outcomes">
        for seed in seeds {
          <Outcome title={seed.variety.title()} climate={typed} need={seed.variety.need}/>
        }
      </ul>
    } else {
      <p class="muted">"Enter both frosts and all twelve months to find out."</p>
    }
  </aside>
}

view Outcome(title: Str, climate: Climate, need: Need) {
  <li>
    <strong>{title}</strong>
    if ripening.windows(climate, need) is some(windows) {
      <span class="status success">"Sow {windows.sowing.label()}"</span>
    } else {
      short = need.warmth - ripening.season_warmth(climate, need.base)
      <span class="status danger">"{short.with_noun("degree-day", "degree-days")} short"</span>
    }
  </li>
}
