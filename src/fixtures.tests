// The seed houses that the scenes begin with, and the calls that their staff make.
import calls { Edit, Seen }
import server/scenarios { anonymous, TestClient }
import ../share/figures { brandywine, melon, midget, moor, prairie, radish, valley }
import ../share/region { Region }
import ../share/region_form { RegionForm }
import ../share/variety { Description, Variety }
import ./catalogs
import ./note_fixtures { march_1 }
import ./people_fixtures { editor, grower, signed_in }
import ./regions { RegionRow }
import ./releases
import ./sample
import ./varieties { VarietyRow }

// Gus the grower, Edda the editor, and the ids of what he has entered.
pub data Company {
  gus: TestClient,
  edda: TestClient,
  valley: Text,
  moor: Text,
  melon: Text,
  radish: Text,
}

// Nothing has been released yet.
pub fn company() -> Company {
  gus = grower()
  Company {
    valley: gus.send(Server.regions.add(valley())),
    moor: gus.send(Server.regions.add(moor())),
    melon: gus.send(Server.varieties.add(melon())),
    radish: gus.send(Server.varieties.add(radish())),
    gus,
    edda: editor(),
  }
}

pub fn region_edit(was: Region, now: Region) -> Edit<RegionForm> {
  Edit.of(RegionForm(was), RegionForm(now))
}

pub fn Company.revise_valley(self, revised: Region) {
  saved = @gus.send(Server.regions.one(@valley)).region
  _ = @gus.send(Server.regions.revise(@valley, region_edit(saved, revised)))
}

pub fn Company.revise_melon(self, revised: Variety) {
  saved = @gus.send(Server.varieties.one(@melon)).variety
  _ = @gus.send(Server.varieties.revise(@melon, Edit.of(saved, revised)))
}

// The prairie, with Brandywine and Minnesota Midget on show. Both have weeks indoors.
pub data Nursery { gus: TestClient, edda: TestClient, prairie: Text, tomato: Text, melon: Text }

pub fn nursery() -> Nursery {
  (gus, edda) = (grower(), editor())
  prairie_id = gus.send(Server.regions.add(prairie()))
  tomato = gus.send(Server.varieties.add(brandywine()))
  melon_id = gus.send(Server.varieties.add(midget()))
  release(edda, prairie_id)
  Nursery { gus, edda, prairie: prairie_id, tomato, melon: melon_id }
}

pub fn Nursery.revise(self, variety_id: Str, revised: Variety) {
  saved = @gus.send(Server.varieties.one(variety_id)).variety
  _ = @gus.send(Server.varieties.revise(variety_id, Edit.of(saved, revised)))
}

// The admin has loaded the sample. Edda has released its Lake Plain and its Southern Downs, each as
// edition 1 with the note `march_1`.
pub data House { admin: TestClient, edda: TestClient, lake: Text, downs: Text }

pub fn house() -> House {
  (admin, edda) = (signed_in("admin"), editor())
  admin.send(Server.sample.load())
  (lake, downs) = (region_named(admin, "Lake Plain").id, region_named(admin, "Southern Downs").id)
  for id in [copy lake, copy downs] { release(edda, id, note: march_1) }
  House { admin, edda, lake, downs }
}

pub fn region_named(staff: TestClient, name: Str) -> RegionRow {
  staff.send(Server.regions.list()).first_where(row => row.region.name == name) else never
}

pub fn variety_named(staff: TestClient, name: Str) -> VarietyRow {
  staff.send(Server.varieties.list()).first_where(row => row.variety.name == name) else never
}

pub fn names_on_show() -> List<Text> {
  anonymous().send(Server.catalogs.list()).map(cover => cover.region.name)
}

pub fn proposal(staff: TestClient, region_id: Str) -> Seen<releases.Proposal> {
  Seen.of(staff.send(Server.releases.review(region_id)).proposal)
}

pub fn release(editor: TestClient, region_id: Str, note: Description = "") {
  editor.send(Server.releases.release(proposal(editor, region_id), note))
}

pub fn withdraw(editor: TestClient, region_id: Str) {
  number = editor.send(Server.releases.review(region_id)).last?.number else 0
  editor.send(Server.releases.withdraw(region_id, Seen.of(number)))
}
