// The varieties that growers keep. Nothing here reaches gardeners before a release.
import calls { Edit, Seen }
import fields
import server/backend { Staff, Tx }
import ../share/variety { Variety }
import ./account
import ./account { Byline }
import ./state { SavedVariety, State }

pub data VarietyRow { key id: Text, variety: Variety, revised: Byline }

pub VarietyRow is fields.Fields

fn row(db: State, id: Str, saved: SavedVariety) -> VarietyRow {
  VarietyRow { id, variety: saved.variety, revised: account.byline(db, saved.revised) }
}

export query list(staff: Staff, db: State) -> List<VarietyRow> {
  db.all_varieties(staff).map(((id, saved)) => row(db, id, saved))
}

export query one(staff: Staff, db: State, id: Text) -> VarietyRow {
  row(db, id, db.variety(staff, id))
}

export mutation add(_: Staff, edit db: State, edit tx: Tx, variety: Variety) -> Text {
  claim if succeeds { db.saved_variety(result) == variety }

  id = tx.new_id()
  db.put_variety(tx, id, variety)
  id
}

export mutation revise(
  staff: Staff,
  edit db: State,
  edit tx: Tx,
  id: Text,
  change: Edit<Variety>,
) -> Variety {
  // It only replaces the figures that the grower's form began with.
  claim if succeeds {
    (old db).saved_variety(id) is some(was)
      and change.over(was) == result
      and db.saved_variety(id) == result
  }

  claim every other: Text {
    other == id or db.saved_variety(other) == (old db).saved_variety(other)
  }

  state.permit(staff.role, :revise)
  variety = change.over(db.variety(staff, id).variety)
  db.put_variety(tx, id, variety)
  variety
}

export mutation remove(staff: Staff, edit db: State, edit tx: Tx, id: Text, seen: Seen<Variety>) {
  claim if succeeds {
    (old db).saved_variety(id) == seen.value and db.saved_variety(id) is none
  }

  claim every other: Text {
    other == id or db.saved_variety(other) == (old db).saved_variety(other)
  }

  state.permit(staff.role, :revise)
  seen.check_unchanged(db.variety(staff, id).variety)
  db.remove_variety(tx, id)
}
