import sim
import tasks
import test_tabs { css }
import server/scenarios
import ../share/calendar { Month }
import ../share/figures { moor, on, prairie, southland, valley }
import ./fixtures { company, region_edit }
import ./main { play }
import ./page_fixtures { type_frost }
import ./people_fixtures { editor, grower, joined, signed_in }

test "the table has each region's frosts, season and warmth" with scenarios, test_tabs {
  play(() => {
    gus = grower()
    for region in [valley(), southland()] { _ = gus.send(Server.regions.add(region)) }
    cells = gus.open_tab("/regions").texts(css("tbody td"))
    expect cells[..5] == ["Southland", "Oct 31", "Apr 1", "151", "1,510"]
    expect cells[6..11] == ["Warm Valley", "May 10", "Sep 20", "132", "1,182"]
  })
}

test "a grower adds a region, is told of each mistake, and revises it" with scenarios, test_tabs {
  play(() => {
    gus = grower()
    tab = gus.open_tab("/regions/new")
    tab.type("Name", "High Moor")
    for i, month in Month.all {
      tab.type(month.short_title(), "{moor().climate.temperatures[i]}")
    }

    type_frost(tab, "Last spring frost", "August", "31")
    type_frost(tab, "First fall frost", "June", "31")
    tab.click("Save")
    expect tab.has_text(css("form"), "That month has no such day.")
    type_frost(tab, "First fall frost", "June", "10")
    tab.click("Save")
    expect tab.has_text(css("form"), "Are they the wrong way round?")
    type_frost(tab, "Last spring frost", "June", "10")
    type_frost(tab, "First fall frost", "August", "31")
    tab.click("Save")
    expect gus.send(Server.regions.list()).map(row => row.region) == [moor()]

    tab.click("High Moor")
    tab.type("Jul", "61")
    tab.click("Save")
    expect tab.is_visible("Enter -80 to 45 °C.")
    tab.type("Jul", "16")
    tab.click("Save")
    expect tab.texts(css("tbody td"))[4] == "346"

    tab.click("High Moor")
    tab.click("Remove")
    tab.click("Remove it")
    expect tab.is_visible("There are no regions yet.")
  })
}

test "a name that's taken, or a season with no days, is refused" with scenarios {
  play(() => {
    gus = grower()
    _ = gus.send(Server.regions.add(valley()))
    twin = Region { ..moor(), name: " warm valley" }
    expect gus.send(Server.regions.add(twin)) fails e
      and e.message == "Another region has this name."
    no_season = Region { ..valley(fall_frost: on(:may, 10)), name: "Icebox" }
    expect gus.send(Server.regions.add(no_season)) fails e and e.message.contains("warmest month")
  })
}

test "a name that only looks different, or shows nothing, is refused" with scenarios {
  play(() => {
    gus = grower()
    _ = gus.send(Server.regions.add(prairie()))
    other = gus.send(Server.regions.add(prairie(name: "OpenPrairie")))
    for (name, message) in [
      ("Open  Prairie", "Another region has this name."),
      ("open\u{a0}prairie", "Another region has this name."),
      ("Open Pr\u{ad}airie", "Another region has this name."),
      ("\u{200b}", "Enter a name of up to 60 characters."),
    ] {
      refused = prairie(name: name)
      expect gus.send(Server.regions.add(refused)) fails e and e.message == message
      renaming = Server.regions.revise(other, region_edit(prairie(name: "OpenPrairie"), refused))
      expect gus.send(renaming) fails e and e.message == message
    }
  })
}

test "when twins are added at once, just one is saved" (_seed: sim.Seed) with scenarios {
  set_time_limit(5m)
  play(() => {
    (admin, names) = (signed_in("admin"), ["Open Prairie", "Open  Prairie"])
    statuses = simulate(only: [], () => tasks.map_index(2, i => {
      admin.post_call(Server.regions.add(prairie(name: names[i]))).status()
    }))

    expect statuses.count(status => status == 200) == 1
    expect admin.send(Server.regions.list()).size == 1
  })
}

test "frosts that put a winter in the season are refused" with scenarios {
  play(() => {
    gus = grower()

    // The moor's frosts are swapped, and its August is as warm as its July.
    var swapped = moor()
    swapped.climate.temperatures[Int(Month.august)] = 15.0
    swapped.climate.spring_frost = on(:august, 25)
    swapped.climate.fall_frost = on(:june, 10)
    mistyped = valley(fall_frost: on(:april, 20))
    expect gus.send(Server.regions.add(each(swapped, mistyped))) fails e and e.kind is :invalid
  })
}

test "a screen that's out of date can't revise or remove a region" with scenarios {
  play(() => {
    gus = grower()
    id = gus.send(Server.regions.add(valley()))
    _ = gus.send(Server.regions.revise(id, region_edit(valley(), valley(july: 23.0))))
    late_edit = Server.regions.revise(id, region_edit(valley(), valley(july: 21.0)))
    expect gus.send(late_edit) fails e and e.code == "changed_elsewhere"
    expect gus.send(Server.regions.remove(id, Seen.of(valley()))) fails e
      and e.code == "changed_elsewhere"
  })
}

test "only a grower changes regions, and gardeners can't read them" with scenarios {
  play(() => {
    (id, ann) = (grower().send(Server.regions.add(valley())), joined("ann"))
    for other in [editor(), copy ann] {
      expect other.send(Server.regions.add(moor())) fails e and e.kind is :forbidden
      expect other.send(Server.regions.revise(id, region_edit(valley(), moor()))) fails e
        and e.kind is :forbidden
      expect other.send(Server.regions.remove(id, Seen.of(valley()))) fails e
        and e.kind is :forbidden
    }

    expect ann.send(Server.regions.one(id)) fails e and e.kind is :forbidden
  })
}

test "the form says what would ripen in a region, before it's saved" with scenarios, test_tabs {
  play(() => {
    firm = company()
    tab = firm.gus.open_tab("/regions/{firm.valley}")
    expect tab.is_visible("2 of 2 varieties, in 132 frost-free days")

    // August then has 14 days, so the melon gets 777 + 140.
    type_frost(tab, "First fall frost", "August", "15")
    expect tab.texts(css(".outcomes .status"))[0] == "Sow May 11 – May 14"
    tab.type("Jul", "21")
    expect tab.is_visible("1 of 2 varieties, in 96 frost-free days")
    expect tab.texts(css(".outcomes .status"))[0] == "14 degree-days short"
  })
}
