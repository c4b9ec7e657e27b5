// What the server does with a call that sets the editor's note, whatever page it comes from.
import calls { Seen }
import json
import server/scenarios { anonymous }
import ../share/edition { ShownNote }
import ../share/figures { melon, on, prairie, valley }
import ./catalogs
import ./fixtures { company, House, house, proposal, release, withdraw }
import ./main { play }
import ./note_fixtures { change_note, march_1, march_15, on_show, shown_note, sold_out }
import ./people_fixtures { grower, joined, signed_in }
import ./regions
import ./releases

with scenarios

test "a page that wasn't sent the last note can't release, even if it's from an earlier build" {
  play(() => {
    admin = signed_in("admin")
    id = admin.send(Server.regions.add(prairie()))
    release(admin, id, note: march_1)
    seen = proposal(admin, id).value
    unaware = Seen.of(releases.Proposal { ..seen, last_note: "" })
    expect admin.send(Server.releases.release(unaware, "")) fails e
      and e.code == "changed_elsewhere"

    body = json.fill(
      `{"seen": {"region_id": ?, "number": 2, "status": "current", "digest": ?}, "note": ""}`,
      id,
      seen.digest,
    )
    reply = admin.post("/_calls/releases/release", body)
    expect reply.contains("last_note") and on_show(id) == (1, march_1)
  })
}

test "a new note takes none of the growers' waiting revisions with it" {
  play(() => {
    firm = company()
    release(firm.edda, firm.valley, note: march_1)
    shown = anonymous().send(Server.catalogs.one(firm.valley)).catalog
    firm.revise_melon(melon(warmth: 2_000))
    firm.revise_valley(valley(fall_frost: on(:september, 10)))
    expect change_note(firm.edda, firm.valley, march_15) == 2
    expect anonymous().send(Server.catalogs.one(firm.valley)).catalog == shown
    expect firm.edda.send(Server.releases.review(firm.valley)).proposal.status is :changed
  })
}

test "white space counts as no note, even if the review screen released it" {
  play(() => {
    House { edda, lake, .. } = house()
    expect change_note(edda, lake, " \n\t\u{a0}\u{3000}") == 2 and on_show(lake) == (2, "")
    release(edda, lake, note: "  ")
    for blank in ["", " ", "  "] { expect change_note(edda, lake, blank) is none }
    expect change_note(edda, lake, " Order soon. ") == 4 and on_show(lake) == (4, " Order soon. ")
  })
}

test "the server refuses a note of 401 characters" {
  play(() => {
    House { edda, lake, .. } = house()
    body = json.fill(
      `{"region_id": ?, "seen": {"number": 1, "note": ?}, "note": ?}`,
      lake,
      march_1,
      "é".repeat(401),
    )
    expect edda.post("/_calls/releases/change_note", body).contains("Keep this to 400 characters.")
    expect on_show(lake) == (1, march_1)
  })
}

test "a visitor, a gardener and a grower can't change a note" {
  play(() => {
    lake = house().lake
    for (outsider, status) in [(anonymous(), 401), (joined("ann"), 403), (grower(), 403)] {
      for note in [march_15, march_1, ""] {
        saving = Server.releases.change_note(lake, shown_note(lake), note)
        expect outsider.post_call(saving).status() == status
      }
    }

    expect on_show(lake) == (1, march_1)
  })
}

test "a Save is refused once the catalog is withdrawn, and after it's been released again" {
  play(() => {
    House { admin, edda, lake, .. } = house()
    saving = Server.releases.change_note(lake, shown_note(lake), each(march_15, march_1))
    withdraw(admin, lake)
    expect edda.send(saving) fails e and e.message == "This catalog has been withdrawn."
    expect on_show(lake) fails e and e.kind is :not_found

    release(admin, lake, note: march_1)
    expect edda.send(saving) fails e and e.code == "changed_elsewhere"
    expect on_show(lake) == (2, march_1)
  })
}

test "a Save has to bring back the note that it replaces" {
  play(() => {
    House { edda, lake, .. } = house()
    unaware = Seen.of(ShownNote { number: 1, note: "" })
    expect edda.send(Server.releases.change_note(lake, unaware, sold_out)) fails e
      and e.code == "changed_elsewhere"
  })
}

test "a Save makes one edition, even if the server crashes, or the old note has been put back" {
  play(() => {
    House { admin, edda, lake, .. } = house()
    saving = Server.releases.change_note(lake, shown_note(lake), march_15)
    same_call = edda.with_header("idempotency-key", "first-save")
    _ = simulate(() => same_call.post_call(saving))
    expect same_call.send(saving) == 2 and on_show(lake) == (2, march_15)

    expect change_note(admin, lake, march_1) == 3
    expect edda.send(saving) fails e and e.code == "changed_elsewhere"
    expect on_show(lake) == (3, march_1)
  })
}
