// The regions that growers keep. Nothing here reaches gardeners before a release.
import calls { Edit, Seen }
import fields
import server/backend { Staff, Tx }
import ../share/region { Region }
import ../share/region_form { RegionForm }
import ./account
import ./account { Byline }
import ./state { SavedRegion, State }

pub data RegionRow { key id: Text, region: Region, revised: Byline }

pub RegionRow is fields.Fields

fn row(db: State, id: Str, saved: SavedRegion) -> RegionRow {
  RegionRow { id, region: saved.region, revised: account.byline(db, saved.revised) }
}

export query list(staff: Staff, db: State) -> List<RegionRow> {
  db.all_regions(staff).map(((id, saved)) => row(db, id, saved))
}

export query one(staff: Staff, db: State, id: Text) -> RegionRow {
  row(db, id, db.region(staff, id))
}

export mutation add(_: Staff, edit db: State, edit tx: Tx, region: Region) -> Text {
  claim if succeeds { db.saved_region(result) == region }

  id = tx.new_id()
  db.put_region(tx, id, region)
  id
}

export mutation revise(
  staff: Staff,
  edit db: State,
  edit tx: Tx,
  id: Text,
  change: Edit<RegionForm>,
) -> RegionForm {
  // It only replaces the figures that the grower's form began with.
  claim if succeeds {
    (old db).saved_region(id) is some(was)
      and change.over(RegionForm(was)) == result
      and db.saved_region(id) == result.region()
  }

  claim every other: Text {
    other == id or db.saved_region(other) == (old db).saved_region(other)
  }

  state.permit(staff.role, :revise)
  revised = change.over(RegionForm(db.region(staff, id).region))
  db.put_region(tx, id, revised.region())
  revised
}

export mutation remove(staff: Staff, edit db: State, edit tx: Tx, id: Text, seen: Seen<Region>) {
  claim if succeeds {
    (old db).saved_region(id) == seen.value and db.saved_region(id) is none
  }

  claim every other: Text {
    other == id or db.saved_region(other) == (old db).saved_region(other)
  }

  state.permit(staff.role, :revise)
  seen.check_unchanged(db.region(staff, id).region)
  db.remove_region(tx, id)
}
