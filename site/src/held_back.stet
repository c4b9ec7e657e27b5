// The varieties that can't ripen in a region, and how close each one comes.
import fields
import extra/data_table
import ../../share/region { Climate }
import ../../share/ripening { Shortfall }
import ../../share/variety { Celsius }
import ../../src/varieties { VarietyRow }

data Line {
  id: Text,
  name: Text,
  crop: Text,
  base: Celsius,
  needs: Int,
  gets: Int,
  with_indoors: Int?,
  short: Int,
}

Line is fields.Fields

fn Line.new(climate: Climate, row: VarietyRow) -> Line {
  variety.Variety { name, crop, need, weeks_indoors, .. } = row.variety
  Shortfall { outdoors, with_indoors, short_by } = ripening.shortfall(climate, need, weeks_indoors)
  Line {
    id: row.id,
    name,
    crop,
    base: need.base,
    needs: need.warmth,
    gets: outdoors,
    with_indoors,
    short: short_by,
  }
}

const columns = [
  data_table.column("name", "Variety"),
  data_table.column("crop", "Crop"),
  data_table.column("base", "Base (°C)"),
  data_table.column("needs", "Degree-days needed"),
  data_table.column("gets", "Between the frosts"),
  data_table.column("with_indoors", "With weeks indoors"),
  data_table.column("short", "Short by"),
]

pub view HeldBackTable(climate: Climate, rows: [VarietyRow]) {
  live lines = rows.map(row => Line(climate, row))
  live table = data_table.table(@lines, line => line.id, columns, default_sort: "short")

  <data_table.Table table={@table} label="Held back" empty="Nothing is held back from this region.">
    view cell(line, field) {
      match field {
        "name" => <a class="row-link" href="/varieties/{line.id}">{line.name}</a>
        "needs" => "{line.needs.with_commas()}"
        "gets" => "{line.gets.with_commas()}"
        "with_indoors" => if line.with_indoors is some(total) { "{total.with_commas()}" }
        "short" => <strong>{line.short.with_commas()}</strong>
        else => "{@table.cell_text(line, field)}"
      }
    }
  </data_table.Table>
  <data_table.Footer table={@table}/>
}
