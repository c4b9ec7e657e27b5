// The growers' list of varieties.
import fields
import icons { Icon }
import extra/data_table { DataTable }
import ../../share/variety { Variety }
import ../../src/varieties { VarietyRow }
import ./layout { Shell }
import ./parts { RowLink, Signed }
import ../../src/account { Byline }

// `crop` is as it's first spelled, so that the filter offers each crop once.
data Line { id: Text, variety: Variety, crop: Text, revised: Byline }

Line is fields.Fields

fn lines(rows: [VarietyRow]) -> List<Line> {
  crops = variety.crops_of(rows.map(row => row.variety))
  rows.map(row => Line {
    id: row.id,
    variety: row.variety,
    crop: crops[variety.look_of(row.variety.crop)],
    revised: row.revised,
  })
}

const columns = [
  data_table.column("variety.name", "Variety"),
  data_table.column("crop", "Crop", filter: true),
  data_table.column("variety.need.base", "Base (°C)"),
  data_table.column("variety.need.warmth", "Degree-days"),
  data_table.column("variety.weeks_indoors", "Weeks indoors"),
  data_table.column("revised.at", "Last revised", also_shows: ["revised.name"]),
]

view VarietiesScreen() at "/varieties" in Shell {
  live me = await Server.account.profile()
  live rows = await Server.varieties.list()
  live table = data_table.table(lines(@rows), row => row.id, columns)

  <title>"Varieties"</title>
  <header>
    <hgroup>
      <h1>"Varieties"</h1>
      <p>"The warmth that each one needs. Gardeners see these figures only after a release."</p>
    </hgroup>
    if @me.duties.has(:revise) {
      <a class="button primary" href="/varieties/new"><Icon name={icons.plus}/>"Add a variety"</a>
    }
  </header>
  <DataTable table={@table} label="Varieties" empty="There are no varieties yet.">
    view cell(row, field) {
      match field {
        "variety.name" => <RowLink href="/varieties/{row.id}" name={row.variety.name}/>
        "crop" => "{row.variety.crop}"
        "variety.need.warmth" => "{row.variety.need.warmth.with_commas()}"
        "revised.at" => <Signed byline={row.revised}/>
        else => "{@table.cell_text(row, field)}"
      }
    }
  </DataTable>
}
