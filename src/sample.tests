import calls { Edit }
import test_tabs { css, open_tab }
import server/scenarios { wait }
import ./catalogs
import ./fixtures { region_named, release, variety_named }
import ./gardens
import ./main { play }
import ./page_fixtures { drawn }
import ./people_fixtures { grower, signed_in }
import ./regions
import ./releases
import ./varieties

test "only an admin loads the sample, only once, and it releases nothing"
    with scenarios, test_tabs {
  play(() => {
    (admin, gus) = (signed_in("admin"), grower())
    expect not gus.open_tab("/regions").is_visible("Load the sample")
    expect gus.send(Server.sample.load()) fails e and e.kind is :forbidden

    tab = admin.open_tab("/regions")
    tab.click("Load the sample")
    expect tab.count(css("tbody tr")) == 5 and not tab.is_visible("Load the sample")
    expect admin.send(Server.sample.load()) fails e
      and e.message.contains("no regions or varieties")
    expect admin.send(Server.catalogs.list()).is_empty()
  })
}

test "a newcomer gets from an empty site to Brandywine's dates, as in README.md"
    with scenarios, test_tabs {
  play(() => {
    tab = signed_in("admin").open_tab("/")
    for step in ["Regions", "Load the sample", "Releases", "Lake Plain", "Release edition 1"] {
      tab.click(step)
    }

    for step in ["See what gardeners see", "Brandywine"] { tab.click(step) }
    expect tab.is_visible("Start indoors only")

    // It needs 980 outdoors. There are 908 from July 1, and 8 days of June add 76.
    expect tab.texts(css("dd"))
      == ["1,400", "Mar 29 – May 12", "May 10 – Jun 23", "Aug 22 – Sep 30"]
  })
}

test "indoor starts ripen 6 of the 15 tomatoes and melons that were held back" with scenarios {
  play(() => {
    admin = signed_in("admin")
    admin.send(Server.sample.load())
    seeds = admin.send(Server.varieties.list()).filter(it => it.variety.weeks_indoors is not none)
    expect seeds.map(it => "{it.variety.crop} {it.variety.weeks_indoors else 0}")
      == ["Melon 4", "Melon 4", "Tomato 6", "Tomato 6", "Watermelon 4"]

    var unsown = 0, saved = List<Text>()
    for row in admin.send(Server.regions.list()) {
      next = admin.send(Server.releases.review(row.id)).next
      for seed in seeds {
        if next.listing(seed.id)?.outdoors is not none { continue }
        unsown += 1
        if next.listing(seed.id) is not none {
          saved.push("{row.region.name}: {seed.variety.crop}")
        }
      }
    }

    expect unsown == 15 and saved.size == 6 and saved.has("Larch Highlands: Tomato")
  })
}

test "a start window may open before the new year" with scenarios, test_tabs {
  play(() => {
    admin = signed_in("admin")
    admin.send(Server.sample.load())
    (coast, row) = (region_named(admin, "Fog Coast"), variety_named(admin, "Brandywine"))
    expect admin.send(Server.releases.review(coast.id)).next.listing(row.id) is none

    longer = Variety { ..row.variety, weeks_indoors: 12 }
    _ = admin.send(Server.varieties.revise(row.id, Edit.of(row.variety, longer)))
    release(admin, coast.id)
    admin.send(Server.gardens.plan(coast.id, row.id, on(:march, 13), start: on(:december, 19)))

    // It's then December 20, which is on the chart twice. December 1 is day -31.
    wait(24h * 294)
    tab = open_tab("/catalogs/{coast.id}?only_today=true")
    expect tab.texts(css(".dates"))
      == ["Start Dec 19 – Apr 12", "Plant out Mar 13 – Jul 5", "Pick Sep 5 – Oct 31"]
    expect tab.attribute(css(".track"), "viewBox") == "-31 0 396 48"
    expect drawn(tab, "rect.starting") == "-13+115"
    expect tab.count(css("line.today[x1='-11.5']")) == 1 and tab.count(css("line.today")) == 2
    tab.close()

    wait(24h * 16)  // until January 5
    expect open_tab("/catalogs/{coast.id}?only_today=true").texts(css(".calendar-row a"))
      == ["Brandywine"]
    garden = signed_in("admin").open_tab("/garden")
    expect garden.texts(css(".dates")) == ["Start Dec 19", "Plant out Mar 13", "Pick Sep 5"]
    expect garden.attribute(css(".track"), "viewBox") == "-31 0 396 48"
    expect garden.texts(css("dt"))
      == ["In 67 days, on Mar 13", "In 243 days, on Sep 5", "In 348 days, on Dec 19"]
  })
}
