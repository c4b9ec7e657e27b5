// Changing the editor's note from a catalog's own page.
import calls { Seen }
import json
import server/scenarios { anonymous, TestClient }
import ../share/figures { melon, on, valley }
import ./account { joined, signed_in }
import ./catalogs
import ./fixtures { change_note, company, editor, grower, release, shown_note, withdraw }
import ./main { play }
import ./notes { march_1, on_show }
import ./regions
import ./releases { ShownNote }
import ./sample

with scenarios

const march_15 = "Orders close on March 15."
const sold_out = "Sold out of melons."

// The admin has loaded the sample, and Edda has released Lake Plain as edition 1, with `march_1`.
data House { admin: TestClient, edda: TestClient, lake: Text }

fn house() -> House {
  (admin, edda) = (signed_in("admin"), editor())
  admin.send(Server.sample.load())
  lake =
    admin.send(Server.regions.list()).first_where(it => it.region.name == "Lake Plain") else never
  release(edda, lake.id, note: march_1)
  House { admin, edda, lake: lake.id }
}

test "a new note takes none of the growers' waiting revisions with it" {
  play(() => {
    firm = company()
    release(firm.edda, firm.valley, note: march_1)
    shown = anonymous().send(Server.catalogs.one(firm.valley)).catalog
    firm.revise_melon(melon(warmth: 2_000))
    firm.revise_valley(valley(fall_frost: on(:september, 10)))
    expect change_note(firm.edda, firm.valley, march_15) == 2
    expect anonymous().send(Server.catalogs.one(firm.valley)).catalog == shown
    expect firm.edda.send(Server.releases.review(firm.valley)).proposal.status is :changed
  })
}

test "white space counts as no note, even if the review screen released it" {
  play(() => {
    House { edda, lake, .. } = house()
    expect change_note(edda, lake, " \n\t\u{a0}\u{3000}") == 2 and on_show(lake) == (2, "")
    release(edda, lake, note: "  ")
    for blank in ["", " ", "  "] { expect change_note(edda, lake, blank) is none }
    expect change_note(edda, lake, " Order soon. ") == 4 and on_show(lake) == (4, " Order soon. ")
  })
}

test "the server refuses a note of 401 characters" {
  play(() => {
    House { edda, lake, .. } = house()
    body = json.fill(
      `{"region_id": ?, "seen": {"number": 1, "note": ?}, "note": ?}`,
      lake,
      march_1,
      "é".repeat(401),
    )
    expect edda.post("/_calls/releases/change_note", body).contains("Keep this to 400 characters.")
    expect on_show(lake) == (1, march_1)
  })
}

test "a visitor, a gardener and a grower can't change a note" {
  play(() => {
    lake = house().lake
    for (outsider, status) in [(anonymous(), 401), (joined("ann"), 403), (grower(), 403)] {
      for note in [march_15, march_1, ""] {
        saving = Server.releases.change_note(lake, shown_note(lake), note)
        expect outsider.post_call(saving).status() == status
      }
    }

    expect on_show(lake) == (1, march_1)
  })
}

test "a Save is refused once the catalog is withdrawn, and after it's been released again" {
  play(() => {
    House { admin, edda, lake } = house()
    saving = Server.releases.change_note(lake, shown_note(lake), each(march_15, march_1))
    withdraw(admin, lake)
    expect edda.send(saving) fails e and e.message == "This catalog has been withdrawn."
    expect on_show(lake) fails e and e.kind is :not_found

    release(admin, lake, note: march_1)
    expect edda.send(saving) fails e and e.code == "changed_elsewhere"
    expect on_show(lake) == (2, march_1)
  })
}

test "a Save has to bring back the note that it replaces" {
  play(() => {
    House { edda, lake, .. } = house()
    unaware = Seen.of(ShownNote { number: 1, note: "" })
    expect edda.send(Server.releases.change_note(lake, unaware, sold_out)) fails e
      and e.code == "changed_elsewhere"
  })
}

test "a Save makes one edition, even if the server crashes, or the old note has been put back" {
  play(() => {
    House { admin, edda, lake } = house()
    saving = Server.releases.change_note(lake, shown_note(lake), march_15)
    same_call = edda.with_header("idempotency-key", "first-save")
    _ = simulate(() => same_call.post_call(saving))
    expect same_call.send(saving) == 2 and on_show(lake) == (2, march_15)

    expect change_note(admin, lake, march_1) == 3
    expect edda.send(saving) fails e and e.code == "changed_elsewhere"
    expect on_show(lake) == (3, march_1)
  })
}
