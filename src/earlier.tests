// Scenes on data that earlier builds really saved, some of which today's would refuse.
// test/earlier/save.mjs says what's in it. None of it is the sample: its "Lake Plain" has the
// temperatures of `figures.prairie`.
import calls { Edit }
import test_tabs { css }
import server/scenarios { anonymous, becomes_true, checkpoint, TestClient }
import ../share/figures { early_gold, midget, prairie }
import ../share/region { Region }
import ../share/variety { Variety }
import ./catalogs
import ./fixtures { names_on_show, region_edit, region_named, release, withdraw }
import ./main { play_on }
import ./note_fixtures { change_note }
import ./page_fixtures { choose_for }
import ./people
import ./people_fixtures { editor, grower, mailed_code, signed_in }
import ./regions
import ./regions { RegionRow }
import ./releases
import ./reset
import ./varieties

with scenarios, test_tabs

fn data_folder(first: [u8], second: [u8], end: [u8]) -> List<(Str, [u8])> {
  [("data/state.0", first), ("data/state.1", second), ("data/state.end", end)]
}

// ## Seasons that have a winter

const winters_0: [u8] = embed "../test/earlier/winters/state.0"
const winters_1: [u8] = embed "../test/earlier/winters/state.1"
const winters_end: [u8] = embed "../test/earlier/winters/state.end"

fn play_on_winters(scene: fn()) {
  play_on(data_folder(winters_0, winters_1, winters_end), scene)
}

test "a region that was saved with a winter isn't released until a grower has mended it" {
  name = each("Lake Plain", "Mild Bay")
  play_on_winters(() => {
    (gus, edda) = (grower(), editor())
    RegionRow { id, region, .. } = region_named(gus, name)
    for staff in [copy edda, signed_in("admin")] {
      expect release(staff, id) fails e and e.message.contains("a winter between these frosts")
    }

    expect anonymous().send(Server.catalogs.one(id)) fails e and e.kind is :not_found
    tab = edda.open_tab("/releases/{id}")
    expect tab.texts(css(".alert p")) == [
      "There's a winter between these frosts. Check their dates and their order.",
      "A grower has to mend this region's figures before its catalog can be released.",
    ]
    expect tab.is_disabled("Release edition 1")

    _ = gus.send(Server.regions.revise(id, region_edit(region, prairie(name: name))))
    expect becomes_true(15s, () => tab.count(css(".alert")) == 0)
    tab.reload()
    tab.click("Release edition 1")
    catalog = anonymous().open_tab("/catalogs/{id}")
    expect catalog.texts(css(".calendar-row a")) == ["Early Gold"]
    expect catalog.texts(css(".dates")) == ["Sow May 11 – Aug 21", "Pick Jun 24 – Sep 30"]
  })
}

test "a wintry edition that's on show stays until it's withdrawn or replaced" {
  play_on_winters(() => {
    admin = signed_in("admin")
    RegionRow { id, region, .. } = region_named(admin, "Cold Shore")
    expect release(admin, id) fails e and e.kind is :invalid
    shown = anonymous().send(Server.catalogs.one(id))
    expect shown.number == 1
      and shown.catalog.listings.map(it => it.outdoors?.sowing.label()) == [some("Jul 21 – Sep 15")]

    if each(true, false) {
      withdraw(admin, id)
      expect release(admin, id) fails e and e.kind is :invalid
      expect names_on_show().is_empty()
    }

    mended = prairie(name: "Cold Shore")
    _ = admin.send(Server.regions.revise(id, region_edit(region, mended)))
    release(admin, id)
    expect anonymous().send(Server.catalogs.one(id)).catalog.region == mended
  })
}

test "a wintry edition can't be given a new note, even once its region has been mended" {
  play_on_winters(() => {
    admin = signed_in("admin")
    RegionRow { id, region, .. } = region_named(admin, "Cold Shore")
    shown = anonymous().send(Server.catalogs.one(id))
    if each(true, false) {
      _ = admin.send(Server.regions.revise(id, region_edit(region, prairie(name: "Cold Shore"))))
    }

    expect change_note(admin, id, "Order soon.") fails e and e.message.contains("frosts are wrong")
    expect change_note(admin, id, shown.note) is none
    expect anonymous().send(Server.catalogs.one(id)) == shown
  })
}

// ## Names that look the same

const twins_0: [u8] = embed "../test/earlier/twins/state.0"
const twins_1: [u8] = embed "../test/earlier/twins/state.1"
const twins_end: [u8] = embed "../test/earlier/twins/state.end"

fn play_on_twins(scene: fn()) { play_on(data_folder(twins_0, twins_1, twins_end), scene) }

test "twins that were saved are on show as before, until one is renamed and released" {
  play_on_twins(() => {
    (gus, edda) = (grower(), editor())
    as_before: List<Text> = ["Lake  Plain", "Lake Plain", "\u{200b}"]
    expect names_on_show() == as_before
    for row in edda.send(Server.releases.overview()) {
      listings = anonymous().send(Server.catalogs.one(row.region_id)).catalog.listings
      expect listings.map(it => it.variety.name) == ["Early  Gold", "Early Gold", "\u{200b}"]
      expect row.number == 1 and row.status is :current
    }

    id = region_named(gus, "Lake  Plain").id
    tab = gus.open_tab("/regions/{id}")
    tab.type("Name", "Lake   Plain")
    tab.click("Save")
    expect tab.is_visible("Another region has this name.")
    tab.type("Name", "Lake Shore")
    tab.click("Save")
    expect names_on_show() == as_before
    release(edda, id)
    expect names_on_show() == ["Lake Plain", "Lake Shore", "\u{200b}"]
  })
}

test "a saved twin's figures can still be revised, but it can't be given a third" {
  play_on_twins(() => {
    gus = grower()
    for name in ["Lake Plain", "Lake  Plain"] {
      RegionRow { id, region, .. } = region_named(gus, name)
      _ = gus.send(Server.regions.revise(id, region_edit(region, Region {
        ..region,
        description: "Flat.",
      })))
    }

    for row in gus.send(Server.varieties.list())[..2] {
      sweet = Variety { ..row.variety, description: "Sweet." }
      _ = gus.send(Server.varieties.revise(row.id, Edit.of(row.variety, sweet)))
    }

    expect gus.send(Server.regions.add(prairie(name: "Lake   Plain"))) fails e and e.field == "name"
    expect gus.send(Server.varieties.add(early_gold(name: "Early   Gold"))) fails e
      and e.field == "name"
  })
}

test "a grower can rename or remove what was saved with a name that shows nothing" {
  is_removed = each(true, false)
  play_on_twins(() => {
    admin = signed_in("admin")
    desk = admin.open_tab("/releases")
    for step in ["(no name)", "Withdraw", "Withdraw it"] { desk.click(step) }
    for (screen, name) in [("/regions", "Lake Shore"), ("/varieties", "Late Gold")] {
      tab = admin.open_tab(screen)
      tab.click("(no name)")
      if is_removed {
        tab.click("Remove")
        tab.click("Remove it")
      } else {
        if screen == "/varieties" { tab.type("Crop", "Melon") }
        tab.type("Name", name)
        tab.click("Save")
      }

      expect tab.address() == screen
        and tab.texts(css(".row-link"))[2..] == if is_removed { [] } else { [name] }
    }
  })
}

// ## A garden from before there were weeks indoors

const garden_0: [u8] = embed "../test/earlier/garden/state.0"
const garden_1: [u8] = embed "../test/earlier/garden/state.1"
const garden_end: [u8] = embed "../test/earlier/garden/state.end"

// A scene can't check a password that a real build hashed, so this sets a new one.
fn signed_in_as_founder() -> TestClient {
  since = checkpoint()
  anonymous().send(Server.reset.send_link("founder@example.com"))
  anonymous().send(Server.reset.set_password(mailed_code("founder", since), "a-password"))
  signed_in("founder")
}

test "a saved edition is still up to date, and a saved sowing stays one when its variety gets weeks" {
  play_on(data_folder(garden_0, garden_1, garden_end), () => {
    founder = signed_in_as_founder()
    [row] = founder.send(Server.releases.overview()) else never
    expect row.number == 1 and row.status is :current
    expect anonymous().open_tab("/catalogs/{row.region_id}").texts(css(".dates"))
      == ["Sow May 11 – Jul 2", "Pick Aug 14 – Sep 30"]
    tab = founder.open_tab("/garden")
    expect tab.texts(css(".dates")) == ["Sow May 20", "Pick Aug 18"]

    [saved] = founder.send(Server.varieties.list()) else never
    _ = founder.send(Server.varieties.revise(saved.id, Edit.of(midget(weeks: none), midget())))
    release(founder, row.region_id)
    tab.reload()
    expect tab.texts(css(".dates")) == ["Sow May 20", "Pick Aug 18"]
    expect tab.count(css(".misfit")) == 0
  })
}

// ## Invitations from before their senders were recorded

const invitations_0: [u8] = embed "../test/earlier/invitations/state.0"
const invitations_1: [u8] = embed "../test/earlier/invitations/state.1"
const invitations_end: [u8] = embed "../test/earlier/invitations/state.end"

test "a saved invitation has no sender until it's sent again, and outlasts the admin who sent it" {
  play_on(data_folder(invitations_0, invitations_1, invitations_end), () => {
    signed_in_as_founder().send(Server.people.invite("Di", "di@example.com", :grower))
    office = signed_in("admin").open_tab("/people")
    names = css("tbody tr > :first-child")
    expect office.texts(names) == ["Admin", "Cy Invited", "Di Invited by Admin", "Admin"]
    choose_for(office, "founder", "Disable")
    expect office.texts(names) == ["Admin Disabled", "Cy Invited", "Admin"]
    choose_for(office, "cy", "Withdraw the invitation")
    expect office.texts(names) == ["Admin Disabled", "Admin"]
  })
}
