// The first screen, where a gardener chooses their region.
import ../../share/calendar
import ../../src/account
import ../../src/catalogs { Cover }
import ../../src/gardens
import ./climate_chart { ClimateChart }
import ./garden_buttons { MyRegionBadge }
import ./layout { Shell }

view HomeScreen() at "/" in Shell {
  live me = await Server.account.me()
  live my_region = await Server.gardens.my_region()
  live covers = await Server.catalogs.list()

  <hgroup class="welcome">
    <h1>"Where do you garden?"</h1>
    <p>
      "A melon that ripens in one valley may never finish in another. Choose your region to see just the seeds that will ripen there, and when to sow and pick them."
    </p>
  </hgroup>
  if @covers.is_empty() {
    <div class="empty">
      <p>"No catalog has been released yet."</p>
      if @me is some(me) and not me.duties.is_empty() {
        <a href="/regions">"Start with the regions"</a>
      }
    </div>
  }
  <ul class="covers">
    for cover in @covers.sorted_by(it => it.region_id != @my_region) {
      <CoverCard cover={cover} is_mine={cover.region_id == @my_region}/>
    }
  </ul>
}

view CoverCard(cover: Cover, is_mine: Bool) {
  live climate = cover.region.climate

  <li class="card cover">
    <div class="row">
      <h2><a href="/catalogs/{cover.region_id}">{cover.region.name}</a></h2>
      if is_mine { <MyRegionBadge/> }
    </div>
    <p class="muted">{cover.region.description}</p>
    <ClimateChart climate={@climate}/>
    <div class="row facts">
      <strong>{cover.variety_count.with_noun("variety", "varieties")}</strong>
      <span class="end muted">
        "Frosts {calendar.label(@climate.spring())} and {calendar.label(@climate.fall())}"
      </span>
    </div>
  </li>
}
