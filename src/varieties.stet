// The varieties that growers keep. Nothing here reaches gardeners before a release.
import fields
import server/backend { Staff, Tx }
import ../share/variety { Variety }
import ./state { State }

pub data VarietyRow { key id: Text, variety: Variety }

pub VarietyRow is fields.Fields

export query list(staff: Staff, db: State) -> List<VarietyRow> {
  db.all_varieties(staff).map(((id, saved)) => VarietyRow { id, variety: saved.variety })
}

export mutation add(_: Staff, edit db: State, edit tx: Tx, variety: Variety) -> Text {
  id = tx.new_id()
  db.put_variety(tx, id, variety)
  id
}
