// Which regions' catalogs are waiting for the editor.
import extra/data_table { DataTable }
import ../../src/releases { Status }
import ./layout { Shell }
import ./parts { RowLink, Signed }

const columns = [
  data_table.column("name", "Region"),
  data_table.column("status", "Status", searchable: false),
  data_table.column("listed", "Will list"),
  data_table.column("held_back", "Held back"),
  data_table.column("number", "Edition"),
  data_table.column("released.at", "Released", also_shows: ["released.name"]),
]

view ReleasesScreen() at "/releases" in Shell {
  live rows = await Server.releases.overview()
  live table = data_table.table(@rows, row => row.region_id, columns)

  <title>"Releases"</title>
  <hgroup>
    <h1>"Releases"</h1>
    <p>"Gardeners keep the edition that they have until the editor releases the next one."</p>
  </hgroup>
  <DataTable table={@table} label="Releases" empty="The growers haven't added a region yet.">
    view cell(row, field) {
      match field {
        "name" => <RowLink href="/releases/{row.region_id}" name={row.name}/>
        "status" => <StatusBadge status={row.status}/>
        "released.at" => if row.released is some(byline) { <Signed byline={byline}/> }
        else => "{@table.cell_text(row, field)}"
      }
    }
  </DataTable>
}

pub view StatusBadge(status: Status) {
  match status {
    :unreleased => <span class="badge">"Not released yet"</span>
    :changed => <span class="badge warning">"Changes waiting"</span>
    :current => <span class="badge success">"Up to date"</span>
    :withdrawn => <span class="badge danger">"Withdrawn"</span>
  }
}
