// The growers' list of regions.
import fields
import icons { Icon }
import extra/data_table { DataTable }
import ../../share/calendar
import ../../share/ripening
import ../../src/account { Byline }
import ../../src/regions { RegionRow }
import ../../src/sample
import ./layout { Shell }
import ./parts { RowLink, Signed }

// The frosts are days of the year, so that they sort by date.
data Line { id: Text, name: Text, spring: Int, fall: Int, days: Int, warmth: Int, revised: Byline }

Line is fields.Fields

fn Line.new(row: RegionRow) -> Line {
  climate = row.region.climate
  Line {
    id: row.id,
    name: row.region.name,
    spring: climate.spring_frost.number(),
    fall: climate.fall_frost.number(),
    days: climate.frost_free_days(),
    warmth: ripening.season_warmth(climate, 10.0),
    revised: row.revised,
  }
}

const columns = [
  data_table.column("name", "Region"),
  data_table.column("spring", "Spring frost", searchable: false),
  data_table.column("fall", "Fall frost", searchable: false),
  data_table.column("days", "Frost-free days"),
  data_table.column("warmth", "Degree-days above 10 °C"),
  data_table.column("revised.at", "Last revised", also_shows: ["revised.name"]),
]

view RegionsScreen() at "/regions" in Shell {
  live me = await Server.account.profile()
  live rows = await Server.regions.list()
  live table = data_table.table(@rows.map(row => Line(row)), line => line.id, columns)

  <title>"Regions"</title>
  <header>
    <hgroup>
      <h1>"Regions"</h1>
      <p>"The frosts and warmth of each one. Gardeners see these figures only after a release."</p>
    </hgroup>
    if @me.duties.has(:revise) {
      <a class="button primary" href="/regions/new"><Icon name={icons.plus}/>"Add a region"</a>
    }
  </header>
  if @rows.is_empty() and @me.duties.has(:manage) {
    <div class="card row">
      <p>"Just trying it out? The sample has five invented regions, and seeds to go with them."</p>
      <button class="end" on.click={await Server.sample.load()}>"Load the sample"</button>
    </div>
  }
  <DataTable table={@table} label="Regions" empty="There are no regions yet.">
    view cell(line, field) {
      match field {
        "name" => <RowLink href="/regions/{line.id}" name={line.name}/>
        "spring" => "{calendar.label(line.spring)}"
        "fall" => "{calendar.label(line.fall)}"
        "warmth" => "{line.warmth.with_commas()}"
        "revised.at" => <Signed byline={line.revised}/>
        else => "{@table.cell_text(line, field)}"
      }
    }
  </DataTable>
}
