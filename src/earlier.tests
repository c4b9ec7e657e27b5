// Scenes on data that earlier builds really saved, and that today's would refuse.
// test/earlier/save.mjs says what's in it.
import calls { Edit }
import test_tabs { css }
import server/scenarios { anonymous, becomes_true, TestClient }
import ../share/figures { lake_plain }
import ./account { signed_in }
import ./catalogs
import ./fixtures { editor, grower, release, withdraw }
import ./main { play_on }
import ./regions
import ./regions { RegionRow }

with scenarios, test_tabs

fn data_folder(first: [u8], second: [u8], end: [u8]) -> List<(Str, [u8])> {
  [("data/state.0", first), ("data/state.1", second), ("data/state.end", end)]
}

fn region_named(staff: TestClient, name: Str) -> RegionRow {
  staff.send(Server.regions.list()).first_where(row => row.region.name == name) else never
}

fn names_on_show() -> List<Text> {
  anonymous().send(Server.catalogs.list()).map(cover => cover.region.name)
}

// ## Seasons that have a winter

const winters_0: [u8] = embed "../test/earlier/winters/state.0"
const winters_1: [u8] = embed "../test/earlier/winters/state.1"
const winters_end: [u8] = embed "../test/earlier/winters/state.end"

fn play_on_winters(scene: fn()) {
  play_on(data_folder(winters_0, winters_1, winters_end), scene)
}

test "a region that was saved with a winter isn't released until a grower has mended it" {
  name = each("Lake Plain", "Mild Bay")
  play_on_winters(() => {
    (gus, edda) = (grower(), editor())
    RegionRow { id, region, .. } = region_named(gus, name)
    for staff in [copy edda, signed_in("admin")] {
      expect release(staff, id) fails e and e.message.contains("a winter between these frosts")
    }

    expect anonymous().send(Server.catalogs.one(id)) fails e and e.kind is :not_found
    tab = edda.open_tab("/releases/{id}")
    expect tab.texts(css(".alert p")) == [
      "There's a winter between these frosts. Check their dates and their order.",
      "A grower has to mend this region's figures before its catalog can be released.",
    ]
    expect tab.is_disabled("Release edition 1")

    _ = gus.send(Server.regions.revise(id, Edit.of(region, lake_plain(name: name))))
    expect becomes_true(15s, () => tab.count(css(".alert")) == 0)
    tab.reload()
    tab.click("Release edition 1")
    catalog = anonymous().open_tab("/catalogs/{id}")
    expect catalog.texts(css(".calendar-row a")) == ["Early Gold"]
    expect catalog.texts(css(".dates")) == ["Sow May 11 – Aug 21", "Pick Jun 24 – Sep 30"]
  })
}

test "a wintry edition that's on show stays until it's withdrawn or replaced" {
  play_on_winters(() => {
    admin = signed_in("admin")
    RegionRow { id, region, .. } = region_named(admin, "Cold Shore")
    expect release(admin, id) fails e and e.kind is :invalid
    shown = anonymous().send(Server.catalogs.one(id))
    expect shown.number == 1
      and shown.catalog.listings.map(it => it.windows.sowing.label()) == ["Jul 21 – Sep 15"]

    if each(true, false) {
      withdraw(admin, id)
      expect release(admin, id) fails e and e.kind is :invalid
      expect names_on_show().is_empty()
    }

    mended = lake_plain(name: "Cold Shore")
    _ = admin.send(Server.regions.revise(id, Edit.of(region, mended)))
    release(admin, id)
    expect anonymous().send(Server.catalogs.one(id)).catalog.region == mended
  })
}
