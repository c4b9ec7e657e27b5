import json
import tasks
import test_tabs { css }
import server/scenarios { anonymous, becomes_true, kill, start, wait }
import server/two_worlds
import ../share/calendar
import ../share/figures { brandywine, melon, midget, moor, on, radish, southland, valley }
import ../share/region
import ./catalogs
import ./fixtures { company, House, house, nursery, proposal, release, variety_named, withdraw }
import ./gardens
import ./main { play }
import ./people_fixtures { joined, signed_in }
import ./regions
import ./varieties

with scenarios

// What a visitor is told is the last day to sow each variety.
fn last_days(region_id: Str) -> List<Text> {
  listings = anonymous().send(Server.catalogs.one(region_id)).catalog.listings
  listings.map(it => "{it.variety.name} {calendar.label(it.outdoors?.sowing.last else never)}")
}

test "revised figures reach gardeners only at the next release, even across a restart" {
  play(() => {
    firm = company()
    expect anonymous().send(Server.catalogs.list()).is_empty()
    expect last_days(firm.valley) fails e and e.kind is :not_found
    release(firm.edda, firm.valley)
    expect last_days(firm.valley) == ["Amber Jun 18", "Ruby Aug 24"]

    // That frost takes 50 degree-days from the melon, which is five days of June.
    firm.revise_valley(valley(fall_frost: on(:september, 10)))
    firm.gus.send(Server.varieties.remove(firm.radish, Seen.of(radish())))
    release(firm.edda, firm.moor)
    kill()
    start([])
    expect last_days(firm.valley) == ["Amber Jun 18", "Ruby Aug 24"]
    release(firm.edda, firm.valley)
    expect last_days(firm.valley) == ["Amber Jun 13"]
    expect last_days(firm.moor).is_empty()
  })
}

test "nothing that a gardener or a visitor is sent depends on unreleased figures" {
  set_time_limit(5m)
  two_worlds.run(play, worlds => {
    (firm, ann) = (company(), joined("ann"))
    release(firm.edda, firm.valley)
    _ = worlds.secretly(owner: firm.gus, outsiders: [ann, anonymous()], () => {
      firm.revise_melon(melon(warmth: 2_000))
      firm.revise_valley(region.Region { ..valley(july: 25.0), name: "Hot Valley" })
      firm.gus.post_call(Server.regions.remove(firm.moor, Seen.of(moor())))
    })

    ann.send(Server.gardens.plan(firm.valley, firm.melon, on(:june, 1)))
  })
}

test "nor does it depend on a region or a variety that has been added since the release" {
  set_time_limit(5m)
  adds_region = each(true, false)
  two_worlds.run(play, worlds => {
    (firm, ann) = (company(), joined("ann"))
    release(firm.edda, firm.valley)
    added = worlds.secretly(owner: firm.gus, outsiders: [ann, anonymous()], () => {
      if adds_region { return firm.gus.post_call(Server.regions.add(southland())) }
      firm.gus.post_call(Server.varieties.add(variety.Variety {
        ..melon(warmth: 5),
        name: "Quick",
      }))
    })

    // She has somehow got hold of its id.
    id = json.decode<Text>(added.body)
    expect ann.send(Server.catalogs.one(id)) fails e and e.kind is :not_found
    expect ann.send(Server.gardens.choose_region(id)) fails e and e.kind is :not_found
    expect ann.send(Server.gardens.plan(id, firm.melon, on(:december, 1))) fails e
      and e.kind is :not_found
    expect ann.send(Server.gardens.plan(firm.valley, id, on(:june, 1))) fails e
      and e.kind is :invalid
    ann.send(Server.gardens.plan(firm.valley, firm.melon, on(:june, 1)))
  })
}

test "a catalog that has changed since the editor saw it isn't released" {
  play(() => {
    firm = company()
    (valley_seen, moor_seen) = (proposal(firm.edda, firm.valley), proposal(firm.edda, firm.moor))
    firm.revise_melon(melon(warmth: 901))
    expect firm.edda.send(Server.releases.release(valley_seen, "")) fails e
      and e.message.starts_with("This catalog has changed since you saw it.")

    // The melon is still held back from the moor, so that catalog is as she saw it.
    firm.edda.send(Server.releases.release(moor_seen, ""))
  })
}

test "when two editors release while a grower revises, at most what they saw goes out, once" {
  play(() => {
    simulate(only: [], () => {
      (firm, admin) = (company(), signed_in("admin"))
      releasing = Server.releases.release(proposal(admin, firm.valley), "")
      revising = Server.varieties.revise(firm.melon, calls.Edit.of(melon(), melon(warmth: 500)))
      statuses = tasks.map_index(3, i => match i {
        0 => firm.edda.post_call(releasing).status()
        1 => admin.post_call(releasing).status()
        else => firm.gus.post_call(revising).status()
      })

      released = statuses[..2].count(status => status == 200)
      expect released <= 1 and statuses[2] == 200
      expect anonymous().send(Server.catalogs.list()).size == released
      if released == 1 { expect last_days(firm.valley)[0] == "Amber Jun 18" }
    })
  })
}

test "a release is made once, even if the server crashes or its disk fails" {
  play(() => {
    firm = company()
    releasing = Server.releases.release(proposal(firm.edda, firm.valley), "")
    same_call = firm.edda.with_header("idempotency-key", "first-release")
    _ = simulate(() => same_call.post_call(releasing))
    same_call.send(releasing)
    expect anonymous().send(Server.catalogs.one(firm.valley)).number == 1
  })
}

test "a withdrawn catalog is hidden, and no late call undoes a newer decision" {
  play(() => {
    firm = company()
    release(firm.edda, firm.valley)
    late_release = Server.releases.release(proposal(firm.edda, firm.valley), "")
    withdraw(firm.edda, firm.valley)
    expect firm.edda.send(late_release) fails e and e.code == "changed_elsewhere"
    expect anonymous().send(Server.catalogs.list()).is_empty()
    expect last_days(firm.valley) fails e and e.kind is :not_found

    release(firm.edda, firm.valley)
    late_withdrawal = Server.releases.withdraw(firm.valley, Seen.of(1))
    expect firm.edda.send(late_withdrawal) fails e and e.code == "changed_elsewhere"
    expect anonymous().send(Server.catalogs.one(firm.valley)).number == 2
  })
}

test "a region can't be removed until its catalog is withdrawn" {
  play(() => {
    firm = company()
    release(firm.edda, firm.valley)
    removing = Server.regions.remove(firm.valley, Seen.of(valley()))
    expect firm.gus.send(removing) fails e and e.message.contains("Ask an editor to withdraw it")
    withdraw(firm.edda, firm.valley)
    firm.gus.send(removing)
  })
}

test "neither a grower nor a gardener can release or withdraw" {
  play(() => {
    firm = company()
    release(firm.edda, firm.valley)
    seen = proposal(firm.gus, firm.valley)
    for other in [copy firm.gus, joined("ann")] {
      expect other.send(Server.releases.release(seen, "")) fails e and e.kind is :forbidden
      expect other.send(Server.releases.withdraw(firm.valley, Seen.of(1))) fails e
        and e.kind is :forbidden
    }
  })
}

// ## Through the page

test "the editor sees what's held back and by how much, releases, and withdraws" with test_tabs {
  play(() => {
    firm = company()
    tab = firm.edda.open_tab("/releases")
    expect tab.texts(css("tbody td"))[..4] == ["High Moor", "Not released yet", "1", "1"]
    expect tab.texts(css("tbody td"))[6..10] == ["Warm Valley", "Not released yet", "2", "0"]
    tab.click("High Moor")
    expect tab.is_visible("Listed (1)")
      and tab.texts(css(".dates.sowing")) == ["Sow Jun 11 – Jul 29"]
    tab.click("Held back (1)")
    expect tab.texts(css("tbody td")) == ["Amber", "Melon", "10.0", "900", "315", "", "585"]

    tab.type("A note to gardeners (optional)", "A short list.")
    tab.set_network(each(:ok, :lost_reply(1)))
    tab.click("Release edition 1")
    wait(20s)
    expect tab.is_visible("Up to date") and tab.is_visible("Release edition 2")
    expect anonymous().send(Server.catalogs.one(firm.moor)).note == "A short list."

    tab.click("Withdraw")
    tab.click("Withdraw it")
    tab.visit("/releases")
    expect tab.texts(css("tbody td"))[..6]
      == ["High Moor", "Withdrawn", "1", "1", "1", "Mar 1, 2027 by edda"]
  })
}

test "the editor is shown each thing that a release would change" with test_tabs {
  play(() => {
    firm = company()
    for id in [copy firm.valley, copy firm.moor] { release(firm.edda, id) }
    firm.revise_valley(valley(july: 21.0))
    firm.revise_melon(melon(warmth: 1_160))
    _ = firm.gus.send(Server.varieties.add(variety.Variety { ..melon(warmth: 800), name: "Quick" }))
    tab = firm.edda.open_tab("/releases")
    expect tab.texts(css("tbody .badge")) == ["Up to date", "Changes waiting"]

    tab.click("Warm Valley")
    expect tab.texts(css(".changes strong")) == ["Warm Valley", "Amber (Melon)", "Quick (Melon)"]
    expect tab.texts(css(".changes .badge")) == ["Dropped", "Added"]
    expect tab.texts(css(".changes p")) == ["July: 22.0 °C → 21.0 °C"]

    // Ten more degree-days take one more day in summer.
    firm.revise_valley(valley())
    firm.revise_melon(melon(warmth: 910))
    tab.reload()
    expect tab.texts(css(".changes p")) == [
      "Degree-days: 900 → 910",
      "Sow: May 11 – Jun 18 → May 11 – Jun 17",
      "Pick: Aug 13 – Sep 18 → Aug 14 – Sep 18",
    ]
  })
}

test "Release is stopped once if a revision arrives while the editor is reading" with test_tabs {
  play(() => {
    firm = company()
    tab = firm.edda.open_tab("/releases/{firm.valley}")
    firm.revise_melon(melon(warmth: 2_000))
    expect becomes_true(15s, () => tab.is_visible("Held back (1)"))
    tab.click("Release edition 1")
    expect tab.has_text(css("body"), "changed since")
    expect anonymous().send(Server.catalogs.list()).is_empty()
    tab.click("Release edition 1")
    expect last_days(firm.valley) == ["Ruby Aug 24"]

    growers_tab = firm.gus.open_tab("/releases/{firm.valley}")
    expect growers_tab.is_visible("Only an editor can release this catalog.")
    expect not growers_tab.is_visible("Withdraw")
  })
}

// ## Weeks indoors

test "what a variety is short by allows for its warmth indoors" with test_tabs {
  play(() => {
    firm = nursery()
    firm.revise(firm.tomato, brandywine(warmth: 1_668))

    // It gets 1,175.5 outdoors and 332.5 indoors.
    need = variety.Need { base: 10.5, warmth: 1_510 }
    firm.revise(firm.melon, variety.Variety { ..midget(weeks: 5), need })
    tab = firm.edda.open_tab("/releases/{firm.prairie}")
    tab.click("Held back (2)")
    expect tab.texts(css("tbody td")).chunks(7).list() == [
      ["Brandywine", "Tomato", "10.0", "1,668", "1,247", "1,667", "1"],
      ["Minnesota Midget", "Melon", "10.5", "1,510", "1,175", "1,508", "2"],
    ]
  })
}

test "the review and both forms agree about how far short a variety is" with test_tabs {
  play(() => {
    House { admin, edda, lake, .. } = house()
    review = edda.open_tab("/releases/{lake}")
    review.click("Held back (2)")
    expect review.texts(css("tbody td")).chunks(7).list() == [
      ["Clemson Spineless", "Okra", "15.0", "750", "583", "", "167"],
      ["Moon and Stars", "Watermelon", "13.0", "1,250", "849", "1,045", "205"],
    ]

    short_ones = css(".outcomes li:has(.danger) > *")
    expect admin.open_tab("/regions/{lake}").texts(short_ones) == [
      "Clemson Spineless (Okra)",
      "167 degree-days short",
      "Moon and Stars (Watermelon)",
      "205 degree-days short",
    ]

    form = admin.open_tab("/varieties/{variety_named(admin, "Moon and Stars").id}")
    expect form.texts(css(".outcomes li:nth-child(3) > *"))
      == ["Lake Plain", "205 degree-days short"]
  })
}

test "the editor sees a change of weeks and the dates that it moves, before gardeners do"
    with test_tabs {
  play(() => {
    firm = nursery()
    (earlier, shown) =
      (proposal(firm.edda, firm.prairie), anonymous().send(Server.catalogs.one(firm.prairie)))
    firm.revise(firm.tomato, brandywine(weeks: 4))
    expect anonymous().send(Server.catalogs.one(firm.prairie)) == shown
    expect firm.edda.send(Server.releases.release(earlier, "")) fails e
      and e.code == "changed_elsewhere"

    tab = firm.edda.open_tab("/releases/{firm.prairie}")
    expect tab.is_visible("Changes waiting") and tab.is_visible("Start indoors only")
    expect tab.texts(css(".changes p")) == [
      "Weeks indoors: 6 → 4",
      "Start indoors: Mar 30 – May 10 → Apr 13 – May 8",
      "Plant out: May 11 – Jun 21 → May 11 – Jun 5",
      "Pick after planting out: Aug 24 – Sep 30 → Sep 9 – Sep 29",
    ]

    firm.revise(firm.tomato, brandywine(weeks: none))
    firm.revise(firm.melon, midget(weeks: none))
    tab.reload()
    expect tab.texts(css(".changes .row > *"))
      == ["Brandywine (Tomato)", "Dropped", "Minnesota Midget (Melon)"]
    expect tab.texts(css(".changes p"))[..2]
      == ["Weeks indoors: 4 → none", "Start indoors: Apr 13 – Jun 27 → none"]
  })
}
