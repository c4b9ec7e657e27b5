// The seed houses that the scenes begin with, and the calls that their staff make.
import calls { Edit, Seen }
import server/scenarios { anonymous, TestClient }
import ../share/figures { brandywine, melon, midget, moor, prairie, radish, valley }
import ../share/region { Region }
import ../share/region_form { RegionForm }
import ../share/variety { Description, Variety }
import ./catalogs
import ./people_fixtures { editor, grower }
import ./regions
import ./releases
import ./varieties

// Gus the grower, Edda the editor, and the ids of what he has entered.
pub data Company {
  gus: TestClient,
  edda: TestClient,
  valley: Text,
  moor: Text,
  melon: Text,
  radish: Text,
}

// Nothing has been released yet.
pub fn company() -> Company {
  gus = grower()
  Company {
    valley: gus.send(Server.regions.add(valley())),
    moor: gus.send(Server.regions.add(moor())),
    melon: gus.send(Server.varieties.add(melon())),
    radish: gus.send(Server.varieties.add(radish())),
    gus,
    edda: editor(),
  }
}

pub fn region_edit(was: Region, now: Region) -> Edit<RegionForm> {
  Edit.of(RegionForm(was), RegionForm(now))
}

pub fn Company.revise_valley(self, revised: Region) {
  saved = @gus.send(Server.regions.one(@valley)).region
  _ = @gus.send(Server.regions.revise(@valley, region_edit(saved, revised)))
}

pub fn Company.revise_melon(self, revised: Variety) {
  saved = @gus.send(Server.varieties.one(@melon)).variety
  _ = @gus.send(Server.varieties.revise(@melon, Edit.of(saved, revised)))
}

// The prairie, with Brandywine and Minnesota Midget on show. Both have weeks indoors.
pub data Nursery { gus: TestClient, edda: TestClient, prairie: Text, tomato: Text, melon: Text }

pub fn nursery() -> Nursery {
  (gus, edda) = (grower(), editor())
  prairie_id = gus.send(Server.regions.add(prairie()))
  tomato = gus.send(Server.varieties.add(brandywine()))
  melon_id = gus.send(Server.varieties.add(midget()))
  release(edda, prairie_id)
  Nursery { gus, edda, prairie: prairie_id, tomato, melon: melon_id }
}

pub fn Nursery.revise(self, variety_id: Str, revised: Variety) {
  saved = @gus.send(Server.varieties.one(variety_id)).variety
  _ = @gus.send(Server.varieties.revise(variety_id, Edit.of(saved, revised)))
}

pub fn proposal(staff: TestClient, region_id: Str) -> Seen<releases.Proposal> {
  Seen.of(staff.send(Server.releases.review(region_id)).proposal)
}

pub fn release(editor: TestClient, region_id: Str, note: Description = "") {
  editor.send(Server.releases.release(proposal(editor, region_id), note))
}

pub fn shown_note(region_id: Str) -> Seen<releases.ShownNote> {
  edition = anonymous().send(Server.catalogs.one(region_id))
  Seen.of(releases.ShownNote { number: edition.number, note: edition.note })
}

pub fn change_note(editor: TestClient, region_id: Str, note: Description) -> Int? {
  editor.send(Server.releases.change_note(region_id, shown_note(region_id), note))
}

pub fn withdraw(editor: TestClient, region_id: Str) {
  number = editor.send(Server.releases.review(region_id)).last?.number else 0
  editor.send(Server.releases.withdraw(region_id, Seen.of(number)))
}
