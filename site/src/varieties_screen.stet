// The growers' list of varieties.
import extra/data_table { DataTable }
import ../../src/varieties
import ./layout { Shell }

const columns = [
  data_table.column("variety.name", "Variety"),
  data_table.column("variety.crop", "Crop", filter: true),
  data_table.column("variety.need.base", "Base (°C)"),
  data_table.column("variety.need.warmth", "Degree-days"),
]

view VarietiesScreen() at "/varieties" in Shell {
  live rows = await Server.varieties.list()
  live table = data_table.table(@rows, row => row.id, columns)

  <title>"Varieties"</title>
  <h1>"Varieties"</h1>
  <DataTable table={@table} label="Varieties" empty="There are no varieties yet."/>
}
