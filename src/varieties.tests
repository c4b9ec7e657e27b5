import test_tabs { css }
import server/scenarios { anonymous, kill, start }
import ../share/figures { early_gold, melon, midget, radish }
import ../share/variety { Need }
import ./fixtures { company, house, nursery, variety_named }
import ./main { play }
import ./people_fixtures { editor, grower, invited, joined }

test "the table lists each variety's figures, in order of crop" with scenarios, test_tabs {
  play(() => {
    gus = grower()
    for variety in [radish(), midget(), melon()] { _ = gus.send(Server.varieties.add(variety)) }
    cells = gus.open_tab("/varieties").texts(css("tbody td"))
    expect cells[..6] == ["Amber", "Melon", "10.0", "900", "", "Mar 1, 2027 by gus"]
    expect cells[6..12] == ["Minnesota Midget", "Melon", "10.0", "880", "4", "Mar 1, 2027 by gus"]
    expect cells[12..] == ["Ruby", "Radish", "5.0", "300", "", "Mar 1, 2027 by gus"]
  })
}

test "a grower adds a variety, is told of each mistake, and removes it" with scenarios, test_tabs {
  play(() => {
    gus = grower()
    _ = gus.send(Server.varieties.add(melon()))
    tab = gus.open_tab("/varieties")
    tab.click("Add a variety")
    tab.type("Name", "AMBER ")
    tab.type("Crop", "mel")
    tab.click(css("[role=option]", text: "Melon"))
    tab.type("Base temperature (°C)", "50")
    tab.type("Needed warmth (degree-days)", "0")
    tab.click("Save")
    expect tab.is_visible("Enter -10 to 30 °C.")
      and tab.is_visible("Enter 1 to 10,000 degree-days.")
    tab.type("Base temperature (°C)", "12.5")
    tab.type("Needed warmth (degree-days)", "750")
    tab.click("Save")
    expect tab.is_visible("That crop already has a variety with this name.")
    tab.type("Name", "Early Gold")
    tab.click("Save")
    expect tab.texts(css("tbody td"))[6..10] == ["Early Gold", "Melon", "12.5", "750"]

    tab.click("Early Gold")
    tab.click("Remove")
    tab.click("Remove it")
    expect tab.address() == "/varieties" and tab.texts(css("tbody a")) == ["Amber"]
  })
}

test "a variety that only looks different from another of its crop is refused" with scenarios {
  play(() => {
    gus = grower()
    _ = gus.send(Server.varieties.add(early_gold()))
    for twin in [early_gold(name: "Early  Gold"), early_gold(crop: "Mel\u{200b}on")] {
      expect gus.send(Server.varieties.add(twin)) fails e
        and e.message == "That crop already has a variety with this name."
    }

    _ = gus.send(Server.varieties.add(early_gold(crop: "Tomato")))
  })
}

test "a name or a crop that shows nothing is refused as blank" with scenarios, test_tabs {
  (label, field) = each(("Name", "name"), ("Crop", "crop"))
  play(() => {
    gus = grower()
    id = gus.send(Server.varieties.add(early_gold()))
    tab = gus.open_tab("/varieties/{id}")
    tab.type(label, "\u{200b}")
    tab.click("Save")
    expect tab.texts(css(".field-error")) == ["Enter a name of up to 60 characters."]
    expect tab.is_focused(label)

    blank = if field == "name" {
      early_gold(name: "\u{200b}")
    } else {
      early_gold(crop: "\u{200b}")
    }

    expect gus.send(Server.varieties.add(blank)) fails e and e.field == field
  })
}

test "a crop is offered once, however it's been spelled" with scenarios, test_tabs {
  play(() => {
    gus = grower()
    for variety in [melon(), early_gold(crop: "Melon\u{ad}"), radish()] {
      _ = gus.send(Server.varieties.add(variety))
    }

    tab = gus.open_tab("/varieties/new")
    tab.type("Crop", "mel")
    expect tab.texts(css("[role=option]")) == ["Melon"]

    table = gus.open_tab("/varieties")
    table.click("Filter by Crop")
    expect table.texts(css("label:has([type=checkbox])")) == ["Melon 2", "Radish 1"]
    table.click(css("label", text: "Melon 2"))
    expect table.texts(css(".row-link")) == ["Amber", "Early Gold"]
  })
}

test "two growers who revise one variety at once both keep their change" with scenarios, test_tabs {
  play(() => {
    (gus, (gil, _)) = (grower(), invited("gil", :grower))
    id = gus.send(Server.varieties.add(melon()))
    (first, second) = (gus.open_tab("/varieties/{id}"), gil.open_tab("/varieties/{id}"))
    first.type("Needed warmth (degree-days)", "950")
    second.type("Description", "Very sweet.")
    first.click("Save")
    second.click("Save")
    expect second.has_text(css("form"), "changed")
    second.click("Save")
    saved = gus.send(Server.varieties.one(id))
    expect saved.variety == Variety { ..melon(warmth: 950), description: "Very sweet." }
    expect saved.revised.name == "gil"
  })
}

test "one grower's base and another's warmth are both kept" with scenarios, test_tabs {
  play(() => {
    admin = house().admin
    address = "/varieties/{variety_named(admin, "Brandywine").id}"
    (first, second) = (grower().open_tab(address), admin.open_tab(address))
    first.type("Base temperature (°C)", "9")
    second.type("Needed warmth (degree-days)", "1300")
    second.click("Save")
    first.click("Save")
    expect variety_named(admin, "Brandywine").variety.need == Need { base: 10.0, warmth: 1_300 }
    expect first.value("Needed warmth (degree-days)") == "1300"
      and not first.is_visible("Keep mine")
    first.click("Save")
    expect variety_named(admin, "Brandywine").variety.need == Need { base: 9.0, warmth: 1_300 }
  })
}

test "a screen that's out of date can't revise or remove a variety" with scenarios {
  play(() => {
    gus = grower()
    id = gus.send(Server.varieties.add(melon()))
    _ = gus.send(Server.varieties.revise(id, Edit.of(melon(), melon(warmth: 950))))
    late_edit = Server.varieties.revise(id, Edit.of(melon(), melon(warmth: 800)))
    expect gus.send(late_edit) fails e and e.code == "changed_elsewhere"
    expect gus.send(Server.varieties.remove(id, Seen.of(melon()))) fails e
      and e.code == "changed_elsewhere"
    gus.send(Server.varieties.remove(id, Seen.of(melon(warmth: 950))))
    expect gus.send(late_edit) fails e and e.message == "That variety has been removed."
  })
}

test "a variety is added once, even if it's sent again after a restart" with scenarios {
  play(() => {
    gus = grower()
    same_call = gus.with_header("idempotency-key", "k1")
    id = same_call.send(Server.varieties.add(melon()))
    kill()
    start([])
    expect same_call.send(Server.varieties.add(melon())) == id
    expect gus.send(Server.varieties.list()).size == 1
  })
}

test "only a grower changes varieties, and gardeners can't list them" with scenarios, test_tabs {
  play(() => {
    (id, edda, ann) = (grower().send(Server.varieties.add(melon())), editor(), joined("ann"))
    for other in [copy edda, copy ann] {
      expect other.send(Server.varieties.add(radish())) fails e and e.kind is :forbidden
      expect other.send(Server.varieties.revise(id, Edit.of(melon(), radish()))) fails e
        and e.kind is :forbidden
      expect other.send(Server.varieties.remove(id, Seen.of(melon()))) fails e
        and e.kind is :forbidden
    }

    expect ann.send(Server.varieties.list()) fails e and e.kind is :forbidden
    expect anonymous().send(Server.varieties.list()) fails e and e.kind is :signed_out
    tab = edda.open_tab("/varieties/{id}")
    expect tab.is_disabled("Name") and not tab.is_visible("Save")
  })
}

test "the form says where a variety would ripen, before it's saved" with scenarios, test_tabs {
  play(() => {
    firm = company()
    tab = firm.gus.open_tab("/varieties/{firm.melon}")
    expect tab.texts(css(".outcomes strong")) == ["High Moor", "Warm Valley"]
    expect tab.texts(css(".outcomes .status")) == ["585 degree-days short", "Sow May 11 – Jun 18"]
    tab.type("Needed warmth (degree-days)", "315")
    expect tab.texts(css(".outcomes .status")) == ["Sow Jun 11", "Sow May 11 – Aug 10"]
    tab.type("Needed warmth (degree-days)", "")
    expect tab.count(css(".outcomes")) == 0
  })
}

// ## Weeks indoors

test "the form takes 1 to 12 whole weeks, or none" with scenarios, test_tabs {
  play(() => {
    gus = grower()
    id = gus.send(Server.varieties.add(melon()))
    tab = gus.open_tab("/varieties/{id}")
    for typed in ["0", "13", "2.5"] {
      tab.type("Weeks indoors", typed)
      tab.click("Save")
      expect tab.count(css(".field-error")) == 1 and tab.is_focused("Weeks indoors")
      expect gus.send(Server.varieties.one(id)).variety == melon()
    }

    for typed in ["1", "12", ""] {
      tab.type("Weeks indoors", typed)
      tab.click("Save")
      expect gus.send(Server.varieties.one(id)).variety.weeks_indoors == typed.to_int()
      tab.click("Amber")
    }
  })
}

test "the form refuses a need that would be met in the pot" with scenarios, test_tabs {
  play(() => {
    gus = grower()
    id = gus.send(Server.varieties.add(midget()))
    tab = gus.open_tab("/varieties/{id}")
    tab.type("Needed warmth (degree-days)", "280")
    tab.click("Save")
    expect tab.has_text(css("form"), "It would be ripe in its pot.")
    expect gus.send(Server.varieties.one(id)).variety == midget()
    tab.type("Needed warmth (degree-days)", "281")
    tab.click("Save")
    expect gus.send(Server.varieties.one(id)).variety == midget(warmth: 281)
  })
}

// No Variety can hold bad figures, so they're sent as text.
fn midget_json(warmth: Int, weeks: Str) -> Text {
  `{"name":"Minnesota Midget","crop":"Melon","description":"","need":{"base":10,"warmth":WARMTH},"weeks_indoors":WEEKS}`
    .replace("WARMTH", "{warmth}")
    .replace("WEEKS", weeks)
}

test "the server refuses those weeks and that need too" with scenarios {
  wrong = each(
    midget_json(2_000, "0"),
    midget_json(2_000, "13"),
    midget_json(2_000, "2.5"),
    midget_json(280, "4"),
  )
  play(() => {
    gus = grower()
    for (figures, status) in [(copy wrong, 400), (midget_json(880, "4"), 200)] {
      adding = `{"variety":NOW}`.replace("NOW", figures)
      expect gus.post("/_calls/varieties/add", adding).status() == status
    }

    id = gus.send(Server.varieties.list())[0].id
    for (figures, status) in [(copy wrong, 400), (midget_json(281, "4"), 200)] {
      revising = `{"id":"ID","change":{"was":WAS,"now":NOW}}`
        .replace("WAS", midget_json(880, "4"))
        .replace("NOW", figures)
        .replace("ID", id)
      expect gus.post("/_calls/varieties/revise", revising).status() == status
    }
  })
}

test "the previews show both ways, and allow for the warmth indoors" with scenarios, test_tabs {
  play(() => {
    firm = nursery()
    region = firm.gus.open_tab("/regions/{firm.prairie}")
    expect region.is_visible("2 of 2 varieties, in 143 frost-free days")
    expect region.texts(css(".ways > *")) == [
      "Sow May 11 – Jul 2", "Start Apr 13 – Jun 27", "Plant out May 11 – Jul 25",
      "Start indoors only", "Start Mar 30 – May 10", "Plant out May 11 – Jun 21",
    ]

    tab = firm.gus.open_tab("/varieties/{firm.tomato}")
    for (weeks, outcome) in [
      ("4", "Start indoors only, Start Apr 13 – May 8, Plant out May 11 – Jun 5"),
      ("2", "13 degree-days short"),
      ("", "153 degree-days short"),
      ("13", ""),
      ("2.5", ""),
    ] {
      tab.type("Weeks indoors", weeks)
      expect tab.texts(css(".ways > *")).join(", ") == outcome
    }

    tab.type("Weeks indoors", "4")
    tab.type("Needed warmth (degree-days)", "280")
    expect tab.has_text(css("aside"), "ripe in its pot") and tab.count(css(".outcomes")) == 0
  })
}
