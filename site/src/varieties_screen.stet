// The growers' list of varieties.
import icons { Icon }
import extra/data_table { DataTable }
import ../../src/varieties
import ./layout { Shell }
import ./parts { Signed }
import ../../src/account

const columns = [
  data_table.column("variety.name", "Variety"),
  data_table.column("variety.crop", "Crop", filter: true),
  data_table.column("variety.need.base", "Base (°C)"),
  data_table.column("variety.need.warmth", "Degree-days"),
  data_table.column("revised.at", "Last revised", also_shows: ["revised.name"]),
]

view VarietiesScreen() at "/varieties" in Shell {
  live me = await Server.account.profile()
  live rows = await Server.varieties.list()
  live table = data_table.table(@rows, row => row.id, columns)

  <title>"Varieties"</title>
  <header>
    <hgroup>
      <h1>"Varieties"</h1>
      <p>"The warmth that each one needs. Gardeners see these figures only after a release."</p>
    </hgroup>
    if @me.duties.has(:revise) {
      <a class="button primary" href="/varieties/new"><Icon name={icons.plus}/>"Add a variety"</a>
    }
  </header>
  <DataTable table={@table} label="Varieties" empty="There are no varieties yet.">
    view cell(row, field) {
      match field {
        "variety.name" => <a class="row-link" href="/varieties/{row.id}">{row.variety.name}</a>
        "variety.need.warmth" => "{row.variety.need.warmth.with_commas()}"
        "revised.at" => <Signed byline={row.revised}/>
        else => "{@table.cell_text(row, field)}"
      }
    }
  </DataTable>
}
