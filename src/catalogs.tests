import calls { Edit }
import test_tabs { BrowserTab, css, open_blank_tab, open_tab }
import server/scenarios { becomes_true, wait }
import ../share/figures { brandywine, melon, midget, on, southland }
import ../share/variety
import ./fixtures { company, House, house, nursery, proposal, release, variety_named, withdraw }
import ./main { play }
import ./page_fixtures { drawn }
import ./people_fixtures { joined }
import ./regions
import ./releases
import ./varieties

with scenarios, test_tabs

fn is_near(tab: BrowserTab, selector: Str, attribute: Str, expected: F64) -> Bool {
  text = tab.attribute(css(selector), attribute) else return false
  text.to_float() is some(value) and (value - expected).abs() < 0.05
}

fn names(tab: BrowserTab) -> List<Text> { tab.texts(css(".calendar-row .name > :first-child")) }

test "a visitor chooses a region, and reads its windows in words and on the chart" {
  play(() => {
    (firm, tab) = (company(), open_tab("/"))
    expect tab.is_visible("No catalog has been released yet.")
    firm.edda.send(Server.releases.release(proposal(firm.edda, firm.valley), "Try the melon."))
    release(firm.edda, firm.moor)
    tab.reload()
    expect tab.texts(css(".cover h2")) == ["High Moor", "Warm Valley"]
    expect tab.texts(css(".facts > *"))
      == ["1 variety", "Frosts Jun 10 and Aug 31", "2 varieties", "Frosts May 10 and Sep 20"]
    expect drawn(tab, ".cover:last-child .season:nth-of-type(2)") == "130+132"
    expect tab.attribute(css(".cover:last-child .average:nth-of-type(10)"), "data-tip")
      == "July: 22.0 °C"

    // Zero is at 70, and a degree is 2.2 high. The valley's January is -2 °C, and its June is 20.
    for (nth, top, height) in [(4, 70.0, 4.4), (9, 26.0, 44.0)] {
      column = ".cover:last-child .average:nth-of-type({nth})"
      expect is_near(tab, column, "y", top) and is_near(tab, column, "height", height)
    }

    tab.click("Warm Valley")
    expect tab.is_visible("Try the melon.") and names(tab) == ["Amber", "Ruby"]
    expect tab.texts(css("dd")) == ["May 10", "Sep 20", "132", "71 days"]
    expect tab.texts(css(".dates.sowing")) == ["Sow May 11 – Jun 18", "Sow May 11 – Aug 24"]
    expect tab.texts(css(".dates.picking")) == ["Pick Aug 13 – Sep 18", "Pick Jun 6 – Sep 18"]

    // April 1 is day 90, May 11 is 130, August 13 is 224 and September 20 is 262.
    expect tab.texts(css(".scale text")) == ["Apr", "May", "Jun", "Jul", "Aug", "Sep"]
    expect tab.attribute(css(".scale text", text: "May"), "x") == "24.9%"  // 45.5 of 183 days
    expect tab.attribute(css("li:first-child .track"), "viewBox") == "90 0 183 48"
    expect drawn(tab, "li:first-child rect.sowing") == "130+39"
    expect drawn(tab, "li:first-child rect.picking") == "224+37"
    expect drawn(tab, "li:first-child rect.frost:nth-child(1)") == "90+40"
    expect drawn(tab, "li:first-child rect.frost:nth-child(2)") == "262+11"

    tab.visit("/catalogs/{firm.moor}")
    expect names(tab) == ["Ruby"]
  })
}

test "a southern season is one unbroken bar through the new year" {
  play(() => {
    firm = company()
    id = firm.gus.send(Server.regions.add(southland()))
    release(firm.edda, id)
    tab = open_tab("/catalogs/{id}")
    expect tab.texts(css(".scale text")) == ["Oct", "Nov", "Dec", "Jan", "Feb", "Mar", "Apr"]
    expect drawn(tab, "li:first-child rect.sowing") == "304+62"

    // It's March 1, or day 424. The radish takes 20 days, so it can be sown until March 12.
    expect tab.attribute(css("li:first-child line.today"), "x1") == "424.5"
    expect tab.is_visible("1 of 2")
    tab.click("Can be sown today")
    expect names(tab) == ["Ruby"]
    tab.close()
    wait(24h * 12)
    later = open_tab("/catalogs/{id}?only_today=true")
    expect later.is_visible("233 days")
      and later.is_visible("Nothing in this catalog matches that.")
  })
}

test "today is the gardener's own date, and a leap day doesn't reopen a window" {
  play(() => {
    firm = company()
    id = firm.gus.send(Server.regions.add(southland()))
    firm.revise_melon(melon(warmth: 320))  // Its last day is then February 28.
    release(firm.edda, id)

    // It's now 09:00 UTC on February 29, which in Hawaii is still the 28th.
    wait(24h * 365)
    tab = open_blank_tab()
    tab.set_time_zone("Pacific/Honolulu")
    tab.visit("/catalogs/{id}?only_today=true")
    expect names(tab) == ["Amber", "Ruby"]
    wait(62m)
    expect names(tab) == ["Ruby"]
  })
}

test "a gardener searches the catalog, and puts it in order" {
  play(() => {
    firm = company()
    release(firm.edda, firm.valley)
    tab = open_tab("/catalogs/{firm.valley}")
    tab.type("Order", "Soonest to pick")
    expect names(tab) == ["Ruby", "Amber"]
    tab.type("Order", "Soonest to sow")
    expect names(tab) == ["Amber", "Ruby"]
    tab.type("Search", "sweet MELON")
    expect names(tab) == ["Amber"]
  })
}

test "an open catalog follows releases, and not revisions" {
  play(() => {
    firm = company()
    release(firm.edda, firm.valley)
    tab = firm.gus.open_tab("/catalogs/{firm.valley}")
    firm.revise_melon(melon(warmth: 1_183))
    wait(30s)
    expect names(tab) == ["Amber", "Ruby"]
    release(firm.edda, firm.valley)
    expect becomes_true(15s, () => names(tab) == ["Ruby"])
    withdraw(firm.edda, firm.valley)
    expect becomes_true(15s, () => tab.is_visible("There's no catalog for that region."))
  })
}

test "a gardener tries sowing days, and sees when each would ripen" {
  play(() => {
    firm = company()
    for id in [copy firm.valley, copy firm.moor] { release(firm.edda, id) }
    tab = firm.gus.open_tab("/catalogs/{firm.valley}")
    tab.click("Amber")
    expect tab.texts(css("dd")) == ["May 11 – Jun 18", "Aug 13 – Sep 18", "900"]
    expect tab.is_visible("Sow on May 11, and pick from Aug 13.")

    // From June 1, it has 672 by August 1, and 902 by the end of August 23. The season's 1,182 are
    // drawn 85 high, so those are at 100 - 48.3 and 100 - 64.9.
    tab.type("Sowing day", "151")
    expect tab.is_visible("Sow on Jun 1, and pick from Aug 23.")
    expect tab.is_visible("That's 83 days after sowing, and 28 days before the fall frost.")
    expect tab.attribute(css("polygon.growing"), "points")
      == "151,100 151,100.0 181,78.4 212,51.7 235,35.1 235,100"
    expect tab.attribute(css("polygon.spare"), "points")
      == "235,100 235,35.1 243,29.4 262,22.6 262,100"

    expect is_near(tab, ".plot svg > line", "y1", 35.3)

    firm.revise_melon(melon(warmth: 1_182))
    release(firm.edda, firm.valley)
    expect becomes_true(15s, () => tab.is_visible("Sow on May 11, and pick from Sep 19."))
    tab.visit("/catalogs/{firm.moor}/{firm.melon}")
    expect tab.is_visible("That variety isn't in this region's catalog.")
  })
}

// ## Indoor starts

test "the chart shows when to start, plant out and pick, apart from any sowing" {
  play(() => {
    tab = open_tab("/catalogs/{nursery().prairie}")
    expect tab.texts(css(".name > *"))
      == ["Minnesota Midget", "Melon", "Brandywine", "Tomato", "Start indoors only"]
    expect tab.texts(css("li:first-child .outdoors .dates"))
      == ["Sow May 11 – Jul 2", "Pick Aug 14 – Sep 30"]
    expect tab.texts(css("li:first-child .indoors .dates"))
      == ["Start Apr 13 – Jun 27", "Plant out May 11 – Jul 25", "Pick Jul 21 – Sep 30"]
    expect tab.texts(css("li:last-child .dates"))
      == ["Start Mar 30 – May 10", "Plant out May 11 – Jun 21", "Pick Aug 24 – Sep 30"]

    // It would begin in April without the starts. March 1 is day 59, and March 30 is 88.
    expect tab.texts(css(".scale text")) == ["Mar", "Apr", "May", "Jun", "Jul", "Aug", "Sep", "Oct"]
    expect tab.attribute(css("li:last-child .track"), "viewBox") == "59 0 245 48"
    expect drawn(tab, "li:last-child rect.starting") == "88+42"
    expect drawn(tab, "li:last-child rect.planting-out") == "130+42"
    expect drawn(tab, "li:last-child rect.picking") == "235+38"
    expect drawn(tab, "li:last-child rect.frost:nth-child(1)") == "59+71"
    expect drawn(tab, "li:first-child .outdoors rect.picking") == "225+48"
    expect drawn(tab, "li:first-child .indoors rect.picking") == "201+72"
  })
}

fn last_figure(tab: BrowserTab) -> List<Text> { tab.texts(css(".stats > div:last-child > *")) }

test "the countdown, and the filter and count for today, take in start days" {
  play(() => {
    address = "/catalogs/{nursery().prairie}"
    tab = open_tab(address)
    expect last_figure(tab) == ["Indoor starts open in", "29 days"]
    tab.close()

    // These are April 1, May 10, May 11 and July 2. Planting out doesn't count.
    for (days, open) in [
      (31, "Brandywine"),
      (39, "Minnesota Midget, Brandywine"),
      (1, "Minnesota Midget"),
      (52, "Minnesota Midget"),
    ] {
      wait(24h * days)
      later = open_tab(address)
      later.click("Can be sown or started today")
      expect names(later).join(", ") == open
      expect last_figure(later) == ["Can be sown or started today", "{names(later).size} of 2"]
      later.close()
    }

    wait(24h)
    expect last_figure(open_tab(address)) == ["Indoor starts open in", "270 days"]
  })
}

test "once the starts are over, the countdown is to the first sowing" {
  play(() => {
    firm = nursery()
    firm.revise(firm.tomato, brandywine(warmth: 1_667))  // Its only start day is March 30.
    firm.revise(firm.melon, midget(weeks: none))
    release(firm.edda, firm.prairie)
    wait(24h * 30)
    expect last_figure(open_tab("/catalogs/{firm.prairie}")) == ["Sowing opens in", "41 days"]
  })
}

test "the orders go by the last day to sow or start, and the first to pick, either way" {
  play(() => {
    firm = nursery()

    // Late is sown until Jun 28, between Minnesota Midget's last start and its last sowing. Bare is
    // sown until May 22, between Slow's last sowing on May 11 and its last start on May 25. Early
    // is picked from Jul 29, between Minnesota Midget's two first pickings.
    for (name, warmth, weeks) in [
      ("Late", 920, none),
      ("Bare", 1_200, none),
      ("Slow", 1_247, 4),
      ("Early", 700, none),
    ] {
      _ = firm.gus.send(Server.varieties.add(variety.Variety {
        ..brandywine(warmth: warmth, weeks: weeks),
        name,
      }))
    }

    release(firm.edda, firm.prairie)
    tab = open_tab("/catalogs/{firm.prairie}")
    tab.type("Order", "Soonest to sow or start")
    expect names(tab) == ["Brandywine", "Bare", "Slow", "Late", "Minnesota Midget", "Early"]
    tab.type("Order", "Soonest to pick")
    expect names(tab) == ["Minnesota Midget", "Early", "Late", "Slow", "Brandywine", "Bare"]
  })
}

test "a gardener tries a day for each way that's listed, and only a start has warmth from indoors" {
  play(() => {
    firm = nursery()
    tab = open_tab("/catalogs/{firm.prairie}/{firm.melon}")
    expect tab.texts(css("dd")) == [
      "May 11 – Jul 2", "Aug 14 – Sep 30", "880", "Apr 13 – Jun 27", "May 11 – Jul 25",
      "Jul 21 – Sep 30",
    ]
    tab.type("Sowing day", "139")
    tab.type("Planting-out day", "139")
    expect tab.texts(css(".verdict")) == [
      "Sow on May 20, and pick from Aug 18.",
      "Start indoors on Apr 22, plant out on May 20, and pick from Jul 24.",
    ]
    expect tab.count(css("polygon.indoors")) == 1 and not tab.is_visible("Start indoors only")

    tab.visit("/catalogs/{firm.prairie}/{firm.tomato}")
    expect tab.is_visible("Start indoors only") and not tab.is_visible("Sowing day")
    expect tab.is_visible("Start indoors on Mar 30, plant out on May 11, and pick from Aug 24.")
    expect tab.has_text(
      css("figcaption"),
      "6 weeks indoors, where each day is taken to be at 20 °C",
    )

    // From April 8, it has 230 by May 1, 420 as it goes out, 468 by June 1, and 1,407 by the end of
    // August 27. The 1,667 that it could have are drawn 85 high.
    tab.type("Planting-out day", "139")
    expect tab.attribute(css(".plot svg"), "viewBox") == "59 0 245 100"
    expect tab.attribute(css("polygon.indoors"), "points")
      == "97,100 97,100.0 120,88.3 139,78.6 139,100"
    expect tab.attribute(css("polygon.growing"), "points")
      == "139,100 139,78.6 151,76.1 181,62.4 212,43.4 239,28.3 239,100"
    expect is_near(tab, ".plot svg > line", "y1", 28.6)
    expect tab.is_visible("That's 99 days after planting out, and 35 days before the fall frost.")

    // Today is offered first, once it's a start day.
    tab.close()
    wait(24h * 31)
    expect open_tab("/catalogs/{firm.prairie}/{firm.tomato}").texts(css(".verdict strong"))[..2]
      == ["Apr 1", "May 13"]
  })
}

test "a start that's being tried follows a change of weeks, once that's released" {
  play(() => {
    House { admin, edda, lake, .. } = house()
    tomato = variety_named(admin, "Brandywine")
    tab = joined("ann").open_tab("/catalogs/{lake}/{tomato.id}")
    tab.type("Planting-out day", "170")
    expect tab.is_visible("Start indoors on May 9, plant out on Jun 20, and pick from Sep 25.")

    as_tried = tab.screen()
    shorter = variety.Variety { ..tomato.variety, weeks_indoors: 4 }
    _ = admin.send(Server.varieties.revise(tomato.id, Edit.of(tomato.variety, shorter)))
    wait(30s)
    expect tab.screen() == as_tried

    // June 20 is then too late, so it offers the last day that isn't.
    release(edda, lake)
    verdict = "Start indoors on May 11, plant out on Jun 8, and pick from Sep 29."
    expect becomes_true(15s, () => tab.is_visible(verdict))
  })
}

test "every bar is as thick as the others, and the frost fills even the tallest row" {
  set_time_limit(2m)
  play(() => {
    tab = open_tab("/catalogs/{nursery().prairie}")
    for (width, is_paper) in [(700, true), (320, false), (1_280, false)] {
      tab.resize(width, 1_500)
      tab.set_printing(is_paper)
      bars = tab.bounding_boxes(css(".bar"))
      expect bars.size == 8 and bars.all(bar => (bar.height - bars[0].height).abs() < 0.1)
    }

    // This is the row that's marked "Start indoors only". It has a border of one pixel.
    row = tab.bounding_box(css(".calendar-row:last-child"))
    frost = tab.bounding_box(css(".calendar-row:last-child .frost:first-child"))
    expect (row.height - 1.0 - frost.height).abs() < 0.1
  })
}

test "the widest chart keeps its dates and its months apart, on a phone and on paper" {
  set_time_limit(2m)
  play(() => {
    firm = nursery()
    climate = region.Climate {
      spring_frost: on(:march, 24),
      fall_frost: on(:march, 23),
      temperatures: List.filled(12, 20.0),
    }

    id = firm.gus.send(Server.regions.add(region.Region { ..southland(), climate }))
    firm.revise(firm.tomato, brandywine(weeks: 12))
    release(firm.edda, id)
    tab = open_tab("/catalogs/{id}")
    for (width, is_paper) in [(320, false), (700, true)] {
      tab.resize(width, 1_500)
      tab.set_printing(is_paper)
      expect tab.count(css(".scale text")) == 17
        and not tab.overflows_horizontally(css(".calendar"))

      // Only every other month is named here.
      boxes = tab.bounding_boxes(css(".dates, .track, .scale text:nth-child(odd)"))
      for i, box in boxes { expect not boxes[..i].any(other => other.overlaps(box)) }
      for i in 0..tab.count(css(".calendar-row")) {
        expect not tab.overflows_horizontally(css(".calendar-row:nth-child({i + 1})"))
      }
    }
  })
}
