import calls { Seen }
import tasks
import test_tabs { css, open_tab }
import server/scenarios { anonymous, becomes_true, TestClient, wait }
import server/two_worlds
import ../share/calendar { MonthDay }
import ../share/figures { brandywine, melon, midget, on, valley }
import ../share/variety { Variety }
import ./fixtures {
  Company, company, House, house, Nursery, nursery, release, variety_named, withdraw,
}
import ./main { play }
import ./page_fixtures { drawn, sign_in_by_form }
import ./people
import ./people_fixtures { invited, joined, seen_by, signed_in }
import ./regions
import ./sample
import ./varieties

with scenarios

fn with_catalogs() -> Company {
  firm = company()
  for id in [copy firm.valley, copy firm.moor] { release(firm.edda, id) }
  firm
}

test "a sowing is taken on the first and last listed days, and not a day outside them" {
  play(() => {
    (firm, ann) = (with_catalogs(), joined("ann"))
    for date in [on(:may, 11), on(:june, 18)] {
      ann.send(Server.gardens.plan(firm.valley, firm.melon, date))
    }

    for date in [on(:may, 10), on(:june, 19), on(:january, 1)] {
      expect ann.send(Server.gardens.plan(firm.valley, firm.melon, date)) fails e
        and e.message.ends_with("which is May 11 – Jun 18.")
    }

    expect ann.send(Server.gardens.mine()).plans.map(it => it.date) == [on(:may, 11), on(:june, 18)]
  })
}

test "a sowing is judged by the edition on show in the gardener's own region" {
  play(() => {
    (firm, ann) = (with_catalogs(), joined("ann"))
    expect ann.send(Server.gardens.plan(firm.moor, firm.melon, on(:june, 11))) fails e
      and e.message == "That variety isn't in this region's catalog."
    firm.revise_melon(melon(warmth: 1_182))
    ann.send(Server.gardens.plan(firm.valley, firm.melon, on(:june, 1)))
    release(firm.edda, firm.valley)
    expect ann.send(Server.gardens.plan(firm.valley, firm.melon, on(:june, 2))) fails e
      and e.message.ends_with("which is May 11.")

    on_the_moor = Server.gardens.plan(firm.moor, firm.radish, on(:june, 11))
    expect ann.send(on_the_moor) fails e
      and e.message.starts_with("Your garden is in another region.")
    expect anonymous().send(on_the_moor) fails e and e.kind is :signed_out
    withdraw(firm.edda, firm.moor)
    expect ann.send(Server.gardens.choose_region(firm.moor)) fails e and e.kind is :not_found
  })
}

test "sowings that are sent at once are all kept, and a repeated one only once" {
  play(() => {
    simulate(only: [], () => {
      (firm, ann) = (with_catalogs(), joined("ann"))
      plans = [1, 2, 2, 3].map(day => Server.gardens.plan(firm.valley, firm.melon, on(:june, day)))
      replies = tasks.map_index(plans.size, i => ann.post_call(plans[i]))
      expect replies.count(reply => reply.status() == 200) == 3
      expect ann.send(Server.gardens.mine()).plans.map(it => it.date.day).sorted() == [1, 2, 3]
    })
  })
}

test "a full garden takes no more of either kind until a plan is removed" {
  set_time_limit(2m)
  play(() => {
    (firm, ann) = (company(), joined("ann"))
    ids = ["A", "B", "C"].map(name => firm.gus.send(Server.varieties.add(Variety {
      ..melon(warmth: 71),
      name,
      weeks_indoors: 1,
    })))

    release(firm.edda, firm.valley)
    for id in ids {
      for day in 130..230 {
        start = if day % 2 == 0 { some(calendar.date_on(day - 7)) } else { none }
        ann.send(Server.gardens.plan(firm.valley, id, calendar.date_on(day), start: start))
      }
    }

    one_more = Server.gardens.plan(firm.valley, firm.melon, on(:june, 1))
    expect ann.send(one_more) fails e and e.message.contains("room for 300 plans")
    one_more_start = Server.gardens.plan(firm.valley, ids[0], on(:may, 12), start: on(:may, 5))
    expect ann.send(one_more_start) fails e and e.message.contains("room for 300 plans")
    ann.send(Server.gardens.remove(ann.send(Server.gardens.mine()).plans[0].id))
    ann.send(one_more)
  })
}

test "nobody else, not even an admin, can tell what's in a garden" {
  set_time_limit(5m)
  two_worlds.run(play, worlds => {
    // The test can't find these calls by itself.
    (admin, (_, cy_id)) = (signed_in("admin"), invited("cy"))
    admin.send(Server.sample.load())
    admin.send(Server.people.set_role(cy_id, seen_by(admin, cy_id), :gardener))

    (firm, ann, bo) = (with_catalogs(), joined("ann"), joined("bo"))
    _ = worlds.secretly(owner: ann, outsiders: [bo, admin], () => {
      ann.post_call(Server.gardens.plan(firm.valley, firm.melon, on(:june, 1)))
    })
  })
}

// ## Indoor starts

fn Nursery.start(self, gardener: TestClient, variety_id: Str, start: MonthDay, out: MonthDay) {
  gardener.send(Server.gardens.plan(@prairie, variety_id, out, start: start))
}

// All three go in the ground on May 20.
fn Nursery.plan_three(self, gardener: TestClient) {
  @start(gardener, @tomato, on(:april, 8), on(:may, 20))
  @start(gardener, @melon, on(:april, 22), on(:may, 20))
  gardener.send(Server.gardens.plan(@prairie, @melon, on(:may, 20)))
}

test "a start is refused unless its pair of days is listed, and is new to the garden" {
  play(() => {
    (firm, ann) = (nursery(), joined("ann"))
    firm.plan_three(ann)
    for (start, out, ending) in [
      (on(:april, 8), on(:may, 20), "That start is already in your garden."),
      (on(:march, 29), on(:may, 10), "planting out, which is May 11 – Jun 21."),
      (on(:may, 11), on(:june, 22), "planting out, which is May 11 – Jun 21."),
      (on(:april, 9), on(:may, 20), "Going out on May 20 means starting on Apr 8."),
    ] {
      expect firm.start(ann, firm.tomato, start, out) fails e and e.message.ends_with(ending)
    }

    expect ann.send(Server.gardens.plan(firm.prairie, firm.tomato, on(:may, 20))) fails e
      and e.message == "That variety can't be sown outdoors here. Start it indoors."

    firm.start(ann, firm.tomato, on(:march, 30), on(:may, 11))
    firm.start(ann, firm.tomato, on(:may, 10), on(:june, 21))
    expect ann.send(Server.gardens.mine()).plans.map(it => it.start)
      == [some(on(:april, 8)), on(:april, 22), none, on(:march, 30), on(:may, 10)]
  })
}

test "a start is judged by the weeks on show, and keeps its dates when those change" {
  play(() => {
    (firm, ann, bo) = (nursery(), joined("ann"), joined("bo"))
    firm.revise(firm.tomato, brandywine(weeks: 4))
    expect firm.start(ann, firm.tomato, on(:april, 22), on(:may, 20)) fails e and e.kind is :invalid
    firm.start(ann, firm.tomato, on(:april, 8), on(:may, 20))
    planned = ann.send(Server.gardens.mine()).plans

    release(firm.edda, firm.prairie)
    expect ann.send(Server.gardens.mine()).plans == planned
    expect firm.start(bo, firm.tomato, on(:april, 8), on(:may, 20)) fails e
      and e.message == "Going out on May 20 means starting on Apr 22."
    firm.start(ann, firm.tomato, on(:april, 22), on(:may, 20))
  })
}

// ## Through the page

test "a gardener signs in, plans two sowings, and sees what's next" with test_tabs {
  play(() => {
    (firm, _, tab) = (with_catalogs(), joined("ann"), open_tab("/"))
    tab.visit("/catalogs/{firm.valley}/{firm.melon}")
    tab.click("Sign in to plan a garden")
    sign_in_by_form(tab, "ann", "a-password")
    tab.click("Choose a region")
    tab.click("Warm Valley")
    tab.click("Make this my region")
    tab.click("Amber")
    tab.type("Sowing day", "151")
    tab.set_network(:lost_reply(1))
    tab.click("Add to my garden")
    expect becomes_true(20s, () => tab.is_visible("It's in your garden for Jun 1."))
    tab.click("Add to my garden")
    expect tab.has_text(css("body"), "That sowing is already in your garden.")
    tab.visit("/catalogs/{firm.valley}/{firm.radish}")
    tab.click("Add to my garden")

    tab.click("My garden")
    expect tab.texts(css(".dates")) == ["Sow May 11", "Pick Jun 6", "Sow Jun 1", "Pick Aug 23"]
    expect drawn(tab, "li:last-child rect.picking") == "234+1"
    expect tab.texts(css("dt")) == [
      "In 71 days, on May 11",
      "In 92 days, on Jun 1",
      "In 97 days, on Jun 6",
      "In 175 days, on Aug 23",
    ]
    expect tab.texts(css("dd"))
      == ["Sow Ruby (Radish)", "Sow Amber (Melon)", "Pick Ruby (Radish)", "Pick Amber (Melon)"]
    tab.click("Remove Ruby on May 11")
    expect tab.texts(css("dd")) == ["Sow Amber (Melon)", "Pick Amber (Melon)"]
    tab.click("Catalogs")
    expect tab.texts(css(".cover h2")) == ["Warm Valley", "High Moor"]
  })
}

test "a sowing day that has passed comes round again next year" with test_tabs {
  play(() => {
    (firm, _) = (with_catalogs(), joined("ann"))
    signed_in("ann").send(Server.gardens.plan(firm.valley, firm.radish, on(:may, 11)))
    wait(24h * 97)
    tab = signed_in("ann").open_tab("/garden")
    expect tab.texts(css(".stats div > *"))
      == ["Today, Jun 6", "Pick Ruby (Radish)", "In 339 days, on May 11", "Sow Ruby (Radish)"]
  })
}

test "a garden warns of a sowing that a new edition or a move has spoiled" with test_tabs {
  play(() => {
    (firm, ann) = (with_catalogs(), joined("ann"))
    ann.send(Server.gardens.plan(firm.valley, firm.melon, on(:june, 18)))
    firm.revise_melon(melon(warmth: 910))
    tab = ann.open_tab("/garden")
    expect tab.count(css(".misfit")) == 0
    release(firm.edda, firm.valley)
    too_late = "Amber (Melon) can't be sown on Jun 18. Its window is now May 11 – Jun 17."
    expect becomes_true(15s, () => tab.is_visible(too_late)) and tab.count(css(".dates")) == 0
    withdraw(firm.edda, firm.valley)
    expect becomes_true(15s, () => tab.has_text(css("main"), "Your plans are kept"))

    tab.visit("/catalogs/{firm.moor}/{firm.radish}")
    expect not tab.is_visible("Add to my garden")
    tab.click("Make this my region")
    tab.click("My garden")
    expect tab.is_visible(
      "Amber (Melon), which you planned for Jun 18, isn't in your region's catalog now."
    )
    tab.click("Remove Amber (Melon) on Jun 18")
    expect tab.has_text(css("main"), "Nothing is planned yet.")
  })
}

// Adds melons that are ripe 19 days after a sowing in mid-May, and releases them in the valley.
fn Company.release_quick_melons(self, names: [Str]) -> List<Text> {
  ids = names.map(name => @gus.send(Server.varieties.add(Variety { ..melon(warmth: 100), name })))
  release(@edda, @valley)
  ids
}

const six_names: [Str] = ["Ace", "Bell", "Cub", "Dawn", "Elf", "Fig"]

test "a garden's next jobs name all six sowings of one day" with test_tabs {
  play(() => {
    (firm, ann) = (company(), joined("ann"))
    for id in firm.release_quick_melons(six_names) {
      ann.send(Server.gardens.plan(firm.valley, id, on(:may, 11)))
    }

    tab = ann.open_tab("/garden")
    for name in six_names { expect tab.has_text(css(".stats"), name) }
  })
}

type DayOfMay = Int where 11 <= it <= 13

test "each day of a garden's next jobs has all of its jobs, and no day is skipped" (
  days: [DayOfMay; 6],
) with test_tabs {
  set_time_limit(5m)
  play(() => {
    (firm, ann) = (company(), joined("ann"))
    ids = firm.release_quick_melons(six_names)

    // It's March 1, so May 11 is in 71 days.
    var jobs = Set<(Int, Str)>()
    for which, day in days {
      ann.send(Server.gardens.plan(firm.valley, ids[which], on(:may, day)))
      for wait in [day + 60, day + 60 + 19] { jobs.add((wait, six_names[which])) }
    }

    tab = ann.open_tab("/garden")
    (labels, cells) = (tab.texts(css(".stats dt")), tab.texts(css(".stats > div")))
    waits = labels.map(label => label.words().list()[1].to_int() else never)
    for wait in 0..=(waits.last() else never) {
      shown = cells.filter(cell => cell.starts_with("In {wait} days")).join(" ")
      for name in six_names { expect shown.contains(name) == jobs.has((wait, name)) }
    }
  })
}

test "a garden doesn't say that a variety is gone once it's been added again" with test_tabs {
  (name, crop) = each(("Amber", "Melon"), ("Am\u{ad}ber ", "Melon"), ("Amber", " Mel\u{200b}on "))
  play(() => {
    (firm, ann) = (with_catalogs(), joined("ann"))
    ann.send(Server.gardens.plan(firm.valley, firm.melon, on(:june, 1)))
    firm.gus.send(Server.varieties.remove(firm.melon, Seen.of(melon())))
    _ = firm.gus.send(Server.varieties.add(Variety { ..melon(), name, crop }))
    release(firm.edda, firm.valley)
    tab = ann.open_tab("/garden")
    expect not tab.has_text(css(".misfit"), "isn't in your region's catalog")
    tab.click("Plan it again")
    expect tab.is_visible("Sow on May 11, and pick from Aug 13.")
  })
}

test "a garden whose region is removed and added again says how to get it back" with test_tabs {
  play(() => {
    (firm, ann) = (with_catalogs(), joined("ann"))
    ann.send(Server.gardens.plan(firm.valley, firm.melon, on(:june, 1)))
    withdraw(firm.edda, firm.valley)
    firm.gus.send(Server.regions.remove(firm.valley, Seen.of(valley())))
    release(firm.edda, firm.gus.send(Server.regions.add(valley())))
    tab = ann.open_tab("/garden")
    expect tab.has_text(css(".empty p"), "choose a region")
    for step in ["Choose a region", "Warm Valley", "Make this my region", "My garden"] {
      tab.click(step)
    }

    expect tab.texts(css(".dates")) == ["Sow Jun 1", "Pick Aug 23"]
  })
}

// The melon that Ann planned is revised or replaced, and may be renamed, narrowed or held back.
test "a garden's warning agrees with the catalog that the gardener can read" with test_tabs {
  (name, warmth) = (each("Amber", "Gold"), each(900, 910, 2_000))
  is_replaced = each(false, true)
  play(() => {
    (firm, ann) = (with_catalogs(), joined("ann"))
    ann.send(Server.gardens.plan(firm.valley, firm.melon, on(:june, 18)))
    next = Variety { ..melon(warmth: warmth), name }
    if is_replaced {
      firm.gus.send(Server.varieties.remove(firm.melon, Seen.of(melon())))
      _ = firm.gus.send(Server.varieties.add(next))
    } else {
      firm.revise_melon(next)
    }

    release(firm.edda, firm.valley)
    tab = ann.open_tab("/garden")
    warnings = tab.texts(css(".misfit p"))
    expect warnings.is_empty() == (not is_replaced and warmth == 900)

    tab.click("Choose seeds")
    listed = tab.texts(css(".calendar-row a"))
    for warning in warnings {
      is_listed = listed.any(it => warning.starts_with("{it} (Melon)"))
      expect warning.contains("isn't in your region's catalog") == not is_listed
    }
  })
}

// ## Indoor starts, through the page

test "a gardener plans two starts and a sowing, and sees each day's jobs" with test_tabs {
  play(() => {
    firm = nursery()
    tab = joined("ann").open_tab("/catalogs/{firm.prairie}/{firm.tomato}")
    tab.type("Planting-out day", "139")
    tab.click("Add this start to my garden")
    expect tab.is_visible("It's in your garden to start on Apr 8 and go out on May 20.")
    tab.visit("/catalogs/{firm.prairie}/{firm.melon}")
    for slider in ["Sowing day", "Planting-out day"] { tab.type(slider, "139") }
    for step in ["Add to my garden", "Add this start to my garden", "My garden"] { tab.click(step) }

    expect tab.texts(css(".stats div > *")) == [
      "In 38 days, on Apr 8",
      "Start Brandywine (Tomato)",
      "In 52 days, on Apr 22",
      "Start Minnesota Midget (Melon)",
      "In 80 days, on May 20",
      "Plant out Brandywine (Tomato), Minnesota Midget (Melon)",
      "Sow Minnesota Midget (Melon)",
      "In 145 days, on Jul 24",
      "Pick Minnesota Midget (Melon)",
    ]
    expect tab.texts(css(".dates")) == [
      "Start Apr 8", "Plant out May 20", "Pick Aug 27",
      "Start Apr 22", "Plant out May 20", "Pick Jul 24",
      "Sow May 20", "Pick Aug 18",
    ]
    expect drawn(tab, "li:first-child rect.starting") == "97+1"
    expect tab.count(css(".misfit")) == 0 and not tab.is_visible("Start indoors only")

    tab.click("Remove Minnesota Midget to start on Apr 22 and go out on May 20")
    expect tab.texts(css(".dates"))[3..] == ["Sow May 20", "Pick Aug 18"]
  })
}

test "a start that a release leaves unlisted keeps its dates, and says what's listed now"
    with test_tabs {
  play(() => {
    (firm, ann) = (nursery(), joined("ann"))
    firm.plan_three(ann)
    firm.start(ann, firm.tomato, on(:may, 10), on(:june, 21))
    tab = ann.open_tab("/garden")
    as_planned = tab.screen()
    firm.revise(firm.tomato, brandywine(weeks: 4))
    tab.reload()
    expect tab.screen() == as_planned

    release(firm.edda, firm.prairie)
    tab.reload()
    expect tab.texts(css(".misfit p")) == [
      "Brandywine (Tomato) is no longer listed to start on Apr 8 and go out on May 20. Going out on May 20 now means starting on Apr 22.",
      "Brandywine (Tomato) is no longer listed to start on May 10 and go out on Jun 21. Planting out is now May 11 – Jun 5.",
    ]
    expect tab.texts(css(".calendar-row a")) == ["Minnesota Midget", "Minnesota Midget"]

    firm.start(ann, firm.tomato, on(:april, 22), on(:may, 20))
    firm.revise(firm.tomato, brandywine(weeks: none))
    release(firm.edda, firm.prairie)
    tab.reload()
    expect tab.texts(css(".misfit p"))
      == [
        "Apr 8 and go out on May 20",
        "May 10 and go out on Jun 21",
        "Apr 22 and go out on May 20",
      ].map(
        days => "Brandywine (Tomato), which you planned to start on {days}, isn't in your region's catalog now. No day is listed for planting it out."
      )
  })
}

test "a page that still offers an earlier edition's pair is refused" with test_tabs {
  play(() => {
    (firm, bo) = (nursery(), joined("bo"))
    tab = bo.open_tab("/catalogs/{firm.prairie}/{firm.tomato}")
    tab.type("Planting-out day", "139")
    tab.set_network(:late_request(10s))
    tab.click("Add this start to my garden")
    firm.revise(firm.tomato, brandywine(weeks: 4))
    release(firm.edda, firm.prairie)
    tab.set_network(:ok)
    expect becomes_true(30s, () => tab.has_text(css("body"), "means starting on Apr 22."))
    wait(15s)
    expect bo.send(Server.gardens.mine()).plans.is_empty()
  })
}

test "a plan isn't turned into the other kind when its own is no longer listed" with test_tabs {
  (revised, warning, left) = each(
    (
      midget(weeks: none),
      "Minnesota Midget (Melon) is no longer listed to start on Apr 22 and go out on May 20. No day is listed for planting it out.",
      "Sow May 20",
    ),
    (
      midget(warmth: 1_300),
      "Minnesota Midget (Melon) can't be sown on May 20. It can now only be started indoors.",
      "Start Apr 22",
    ),
  )
  play(() => {
    (firm, ann) = (nursery(), joined("ann"))
    firm.plan_three(ann)
    firm.revise(firm.melon, revised)
    release(firm.edda, firm.prairie)
    tab = ann.open_tab("/garden")
    expect tab.texts(css(".misfit p")) == [warning]
    expect tab.count(css(".calendar-row")) == 2 and tab.texts(css(".dates"))[3] == left
  })
}

test "a move keeps a start's dates, and warns if the new region doesn't list them" with test_tabs {
  play(() => {
    (firm, ann) = (nursery(), joined("ann"))
    firm.start(ann, firm.tomato, on(:may, 10), on(:june, 21))
    warm = firm.gus.send(Server.regions.add(valley()))
    release(firm.edda, warm)
    ann.send(Server.gardens.choose_region(warm))
    tab = ann.open_tab("/garden")
    expect tab.has_text(css(".misfit"), "Planting out is now May 11 – Jun 10.")
    ann.send(Server.gardens.choose_region(firm.prairie))
    tab.reload()
    expect tab.texts(css(".dates")) == ["Start May 10", "Plant out Jun 21", "Pick Sep 30"]
  })
}

test "a southern start that's before the new year comes round after its picking" with test_tabs {
  play(() => {
    House { admin, downs, .. } = house()
    tab = joined("ann").open_tab("/catalogs/{downs}/{variety_named(admin, "Minnesota Midget").id}")
    tab.type("Planting-out day", "374")  // January 10, in the season's second year
    expect tab.is_visible("Start indoors on Dec 13, plant out on Jan 10, and pick from Mar 12.")
    for step in ["Add this start to my garden", "My garden"] { tab.click(step) }
    expect tab.texts(css(".stats div > *")) == [
      "In 11 days, on Mar 12",
      "Pick Minnesota Midget (Melon)",
      "In 287 days, on Dec 13",
      "Start Minnesota Midget (Melon)",
      "In 315 days, on Jan 10",
      "Plant out Minnesota Midget (Melon)",
    ]
  })
}

test "a start whose variety is removed and added again has to be planned again" with test_tabs {
  play(() => {
    (House { admin, edda, lake, .. }, ann) = (house(), joined("ann"))
    tomato = variety_named(admin, "Brandywine")
    ann.send(Server.gardens.plan(lake, tomato.id, on(:may, 20), start: on(:april, 8)))
    admin.send(Server.varieties.remove(tomato.id, Seen.of(tomato.variety)))
    _ = admin.send(Server.varieties.add(tomato.variety))
    release(edda, lake)
    tab = ann.open_tab("/garden")
    expect tab.count(css(".stats, .calendar-row")) == 0
    expect tab.texts(css(".misfit p")) == [
      "Brandywine (Tomato), which you planned to start on Apr 8 and go out on May 20, has a new entry in the catalog. Plan it again",
    ]
    tab.click("Plan it again")
    expect tab.is_visible("Start indoors on Mar 29, plant out on May 10, and pick from Aug 22.")
  })
}
