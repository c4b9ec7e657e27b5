// These tests break each rule in `State.rules` on purpose. The mutations never do, so nothing else
// would notice if a rule were weakened or removed.
import unicode
import ../share/calendar { Month }
import ../share/figures { brandywine, melon, moor, on, southland, valley }
import ../share/region { Climate }
import ../share/variety { Celsius }

const stamp = Stamp { user_id: "gus", at: Moment.epoch() }

fn edition(number: Int, catalog: Catalog) -> Edition {
  Edition { number, catalog, note: "", released: stamp }
}

// The valley's catalog was released before there was a melon, and the moor's never has been.
fn sample_state() -> State {
  var sample = State {}
  sample.varieties.insert("melon", SavedVariety { variety: melon(), revised: stamp })
  sample.regions.insert("valley", SavedRegion { region: valley(), revised: stamp })
  sample.regions.insert("moor", SavedRegion { region: moor(), revised: stamp })
  sample.editions.insert("valley", edition(1, Catalog { region: valley(), listings: [] }))
  sample
}

// Returns whether the rules let Ann make this edit, if she has that role.
fn State.allows(self, role: Role, make_edit: fn(edit State)) -> Bool {
  var after = copy self, tx = saved_state.fake_tx("ann", Moment.epoch(), role.rank())
  make_edit(edit after)
  saved_state.run_rules(self, after, edit tx)
  tx.broken_rule is none
}

fn is_allowed(role: Role, make_edit: fn(edit State)) -> Bool {
  sample_state().allows(role, make_edit)
}

test "only an admin can set someone else's name" (role: Role) {
  expect is_allowed(role, db => db.names.put("ann", "Ann"))
  expect is_allowed(role, db => db.names.put("bo", "Bo")) == (role is :admin)
}

// Adds someone who hasn't chosen a password, and returns their id.
fn add_invitee(edit tx: saved_state.Tx, name: Str, role: Role) -> Text {
  member = members.add_account(edit tx, "{name}@example.com", members.no_password(), database)
  members.set_role(edit tx, member.id, role.rank(), members.allowed_by_app(), database)
  copy member.id
}

test "only an enabled admin has an open invitation, and it keeps its sender" (
  role: Role,
  is_disabled: Bool,
) {
  var tx = saved_state.fake_tx("", Moment.epoch(), Role.admin.rank())
  (ada, bo) = (add_invitee(edit tx, "ada", :admin), add_invitee(edit tx, "bo", role))
  cy = add_invitee(edit tx, "cy", :grower)
  if is_disabled {
    members.disable(edit tx, bo, members.allowed_by_app(), database)
  }

  var sent = State {}
  sent.inviters.put(cy, bo)
  var decided = copy sent
  decided.account_revisions.put(bo, 1)

  is_admin = role is :admin and not is_disabled
  expect keeps_rules(State {}, sent, tx, bo) == is_admin
  expect keeps_rules(sent, decided, tx, ada) == is_admin
  expect not keeps_rules(State {}, sent, tx, ada) and not keeps_rules(sent, State {}, tx, ada)
}

fn keeps_rules(before: State, after: State, so_far: saved_state.Tx, user_id: Str) -> Bool {
  var tx = copy so_far
  saved_state.act_as(edit tx, user_id)
  saved_state.run_rules(before, after, edit tx)
  tx.broken_rule is none
}

test "only its gardener can change a garden" (role: Role) {
  expect is_allowed(role, db => db.gardens.put("ann", Private("ann", Garden {})))
  expect not is_allowed(role, db => db.gardens.put("bo", Private(each("ann", "bo"), Garden {})))
}

test "only a grower can change the figures" (role: Role) {
  may = role is :grower | :admin
  revised = SavedVariety { variety: Variety { ..melon(warmth: 5), name: "Quick" }, revised: stamp }
  expect is_allowed(role, db => db.varieties.put(each("melon", "new"), revised)) == may
  expect is_allowed(role, db => db.varieties.remove("melon")) == may

  warmer = SavedRegion { region: valley(july: 30.0), revised: stamp }
  expect is_allowed(role, db => db.regions.put("valley", warmer)) == may
  expect is_allowed(role, db => db.regions.remove("moor")) == may
}

fn catalog_with(variety: Variety) -> Catalog {
  catalog.compile(valley(), [Candidate { id: "melon", variety }])
}

fn withdraw_valley(edit db: State) {
  _ = db.editions.update("valley", it => { it.is_withdrawn = true })
}

test "only an editor can change what gardeners see" (role: Role) {
  may = role is :editor | :admin
  expect is_allowed(role, db => db.editions.put("valley", edition(2, catalog_with(melon())))) == may
  expect is_allowed(role, db => withdraw_valley(edit db)) == may
}

test "an edition is only withdrawn, or replaced by the next, with today's figures or a new note" {
  saved = Candidate { id: "melon", variety: melon() }
  wrong = each(
    edition(2, catalog.compile(valley(), [saved, saved])),
    edition(2, catalog.compile(valley(), [saved, Candidate { ..saved, id: "removed" }])),
    edition(2, catalog.compile(valley(july: 30.0), [saved])),
    edition(1, catalog_with(melon())),
    edition(3, catalog_with(melon())),
    edition(2, catalog_with(melon(warmth: 800))),
    edition(2, Catalog { region: valley(), listings: [] }),
  )
  expect not is_allowed(:admin, db => db.editions.put("valley", wrong))
  expect not is_allowed(:admin, db => db.editions.remove("valley"))
}

test "only an editor can change a note, and only in the next edition of what's on show" (
  role: Role,
) {
  noted = Edition { ..edition(2, Catalog { region: valley(), listings: [] }), note: "Order soon." }
  expect is_allowed(role, db => db.editions.put("valley", noted)) == (role is :editor | :admin)
  for wrong in [
    Edition { ..noted, number: 1 },
    Edition { ..noted, number: 3 },
    Edition { ..noted, catalog: catalog_with(melon(warmth: 800)) },
  ] {
    expect not is_allowed(role, db => db.editions.put("valley", wrong))
  }

  var withdrawn = sample_state()
  withdraw_valley(edit withdrawn)
  expect not withdrawn.allows(role, db => db.editions.put("valley", noted))
}

test "a catalog is in order of crop and name, whichever was added first" {
  var db = sample_state()
  for (id, crop, name) in [("a", "Radish", "Ace"), ("b", "melon", "Zest"), ("z", "Bean", "Zip")] {
    db.varieties.put(id, SavedVariety {
      variety: Variety { ..melon(), crop, name },
      revised: stamp,
    })
  }

  expect (db.compile("valley") else never).listings.map(it => it.id) == ["z", "melon", "b", "a"]
}

test "a catalog that's on show has a region" {
  expect not is_allowed(:admin, db => db.regions.remove("valley"))
  expect is_allowed(:admin, db => {
    withdraw_valley(edit db)
    db.regions.remove("valley")
  })
}

// ## Seasons

test "a season never runs through a freezing month" {
  // The valley's December is 0 °C, and its January is -2.
  for (fall_frost, is_right) in [(on(:january, 31), true), (on(:february, 1), false)] {
    saved = SavedRegion { region: valley(fall_frost: fall_frost), revised: stamp }
    expect is_allowed(:admin, db => db.regions.put("valley", saved)) == is_right
  }
}

// An earlier build has saved the valley with this climate.
fn saved_earlier(climate: Climate) -> State {
  var db = sample_state()
  db.regions.put("valley", SavedRegion { region: Region { ..valley(), climate }, revised: stamp })
  db
}

test "no new edition's season runs through a freezing month, though an old one can be withdrawn" {
  for (fall_frost, is_right) in [(on(:january, 31), true), (on(:february, 1), false)] {
    var earlier = saved_earlier(valley(fall_frost: fall_frost).climate)
    next = edition(2, earlier.compile("valley") else never)
    expect earlier.allows(:admin, db => db.editions.put("valley", next)) == is_right
    earlier.editions.put("valley", next)
    expect earlier.allows(:admin, db => withdraw_valley(edit db))
  }
}

fn may_enter(climate: Climate) -> Bool {
  var db = State {}
  tx = saved_state.fake_tx("gus", Moment.epoch(), Role.grower.rank())
  db.put_region(tx, "valley", Region { ..valley(), climate }) catch _ { return false }
  true
}

test "saved frosts are released just when they could be entered today" (
  spring_frost: MonthDay,
  fall_frost: MonthDay,
  averages: [region.MonthlyAverage; 12],
) {
  tx = saved_state.fake_tx("edda", Moment.epoch(), Role.editor.rank())
  for temperatures in [
    valley().climate.temperatures,
    southland().climate.temperatures,
    averages.map(it => it),
  ] {
    climate = Climate { spring_frost, fall_frost, temperatures }
    var db = saved_earlier(climate)
    _ = db.release(tx, "valley", "") catch _ {}
    expect (db.on_show("valley")?.number == 2) == may_enter(climate)
  }
}

test "a month of the season may be 5 degrees cooler than both frosts' months, and no more" {
  // The valley's frosts are both in months of 15 °C.
  expect may_enter(valley(july: 10.0).climate) and not may_enter(valley(july: 9.9).climate)
}

test "a place that has no frost can be entered as README.md says" {
  climate = Climate {
    spring_frost: on(:january, 15),
    fall_frost: on(:january, 14),
    temperatures: [12.0, 13.0, 16.0, 19.0, 23.0, 27.0, 29.0, 29.0, 26.0, 22.0, 17.0, 13.0],
  }

  expect may_enter(climate) and climate.frost_free_days() == 363
}

type Summer = Celsius where 12.0 <= it <= 30.0
type Cooling = Celsius where 2.0 <= it <= 6.0
type DaysAway = Int where 1 <= it <= 90

// Each month is cooler than the last, going either way from the warmest.
test "frosts around midsummer are taken, and never the wrong way round" (
  warmest: Month,
  summer: Summer,
  cooling: Cooling,
  days_before: DaysAway,
  days_after: DaysAway,
) {
  temperatures: List<region.MonthlyAverage> = Month.all.map(month => {
    apart = (Int(month) - Int(warmest)).abs()
    summer - cooling * min(apart, 12 - apart)
  })

  midsummer = on(warmest, 15).number()
  (early, late) =
    (calendar.date_on(midsummer - days_before), calendar.date_on(midsummer + days_after))
  expect may_enter(Climate { spring_frost: early, fall_frost: late, temperatures })
  expect not may_enter(Climate { spring_frost: late, fall_frost: early, temperatures })
}

// ## Plans

fn sowing(date: MonthDay) -> SavedPlan {
  SavedPlan { id: "{date.number()}", variety_id: "melon", title: "Amber (Melon)", date }
}

// An earlier edition listed this day, and today's doesn't.
const spoiled = sowing(on(:july, 1))

fn put_anns(edit db: State, region_id: Text?, plans: List<SavedPlan>) {
  db.gardens.put("ann", Private("ann", Garden { region_id, plans }))
}

// The valley's edition lists the melon from May 11 to June 18. By the growers' newer figures, it
// could be sown until September. The moor's edition leaves it out.
fn planted_state() -> State {
  var db = sample_state()
  db.editions.put("valley", edition(2, catalog_with(melon())))
  db.editions.put("moor", edition(1, Catalog { region: moor(), listings: [] }))
  db.varieties.put("melon", SavedVariety { variety: melon(warmth: 5), revised: stamp })
  put_anns(edit db, "valley", [spoiled])
  db
}

fn may_save(region_id: Text?, plans: List<SavedPlan>) -> Bool {
  planted_state().allows(:admin, db => put_anns(edit db, region_id, plans))
}

test "a new plan has dates that are listed in the edition on show in its garden's region" {
  for date in [on(:may, 11), on(:june, 18)] { expect may_save("valley", [spoiled, sowing(date)]) }
  for date in [on(:may, 10), on(:june, 19)] {
    expect not may_save("valley", [spoiled, sowing(date)])
    expect not may_save("valley", [SavedPlan { ..spoiled, date }])
  }

  listed = sowing(on(:june, 15))
  expect not may_save("valley", [spoiled, SavedPlan { ..listed, variety_id: "radish" }])
  expect not may_save("moor", [spoiled, listed]) and not may_save(none, [spoiled, listed])

  var withdrawn = planted_state()
  withdraw_valley(edit withdrawn)
  expect not withdrawn.allows(:admin, db => put_anns(edit db, "valley", [spoiled, listed]))
}

test "a release, a withdrawal or a move never removes a plan, though its gardener may" {
  expect may_save("valley", [])
  expect may_save("moor", [spoiled]) and not may_save("moor", [])
  expect not planted_state().allows(:admin, db => db.gardens.remove("ann"))

  (is_withdrawal, is_tidied) = (each(false, true), each(false, true))
  is_saved = planted_state().allows(:editor, db => {
    if is_withdrawal {
      withdraw_valley(edit db)
    } else {
      db.editions.put("valley", edition(3, catalog_with(melon(warmth: 5))))
    }

    if is_tidied { put_anns(edit db, "valley", []) }
  })

  expect is_saved == not is_tidied
}

// With 6 weeks it can go out in the valley from May 11 to May 31, and it can't be sown there.
fn started_state() -> State {
  var db = planted_state()
  db.editions.put("valley", edition(2, catalog_with(brandywine(warmth: 1_500))))
  db
}

fn started(start: MonthDay, out: MonthDay) -> SavedPlan { SavedPlan { ..sowing(out), start } }

test "a new start has a pair of days that's listed, and isn't taken for a sowing" {
  for (plan, is_right) in [
    (started(on(:march, 30), on(:may, 11)), true),
    (started(on(:april, 19), on(:may, 31)), true),
    (started(on(:march, 29), on(:may, 10)), false),
    (started(on(:april, 20), on(:june, 1)), false),
    (started(on(:march, 31), on(:may, 11)), false),
    (sowing(on(:may, 11)), false),
  ] {
    expect started_state().allows(:admin, db => put_anns(edit db, "valley", [plan])) == is_right
  }

  // This edition only lists sowings.
  expect not may_save("valley", [started(on(:march, 30), on(:may, 11))])
}

test "a release never moves a start, even to a day that it lists" {
  var db = started_state()
  put_anns(edit db, "valley", [started(on(:march, 30), on(:may, 11))])
  shorter = brandywine(weeks: 4)
  db.varieties.put("melon", SavedVariety { variety: shorter, revised: stamp })
  is_moved = each(false, true)
  is_released = db.allows(:editor, after => {
    after.editions.put("valley", edition(3, catalog_with(shorter)))
    if is_moved {
      put_anns(edit after, "valley", [started(on(:april, 13), on(:may, 11))])
    }
  })

  expect is_released == not is_moved
}

test "a garden is saved under its owner's id" {
  expect not is_allowed(:admin, db => db.gardens.put("ann", Private("bo", Garden {})))
}

// ## Names

// They all look different. The last two have a Cyrillic a and an accent.
table Plain | text: Str {
  blank     | ""
  spaced    | "Lake Plain"
  joined    | "LakePlain"
  split     | "Lake Pl ain"
  cyrillic  | "L\u{430}ke Plain"
  accented  | "Lake\u{301} Plain"
}

const unseen: [Str] = [
  "\u{200b}", "\u{ad}", "\u{200d}", "\u{2060}", "\u{feff}", "\u{202c}", "\u{34f}", "\u{fe0f}",
  "\u{3164}", "\u{e0020}", "\u{1}", "\u{7f}",
]

const spaces: [Str] = [" ", "\t", "\n", "\u{a0}", "\u{85}", "\u{2009}", "\u{3000}", "\u{2800}"]

// Changes to a name that leave it looking the same. `at` and `which` wrap round.
type Disguise =
  | hide(at: u8, which: u8)
  | widen(which: u8)
  | swap_spaces(which: u8)
  | shout
  | compose

type Disguises = List<Disguise> where it.size <= 5

fn Plain.disguised(self, disguises: Disguises) -> Text {
  var name: Text = @text
  for disguise in disguises {
    name = match disguise {
      :hide(at, which) => {
        start = name.first_bytes(Int(at) % (name.size + 1))
        "{start}{unseen[Int(which) % unseen.size]}{name.strip_prefix(start) else never}"
      }
      :widen(which) => {
        space = spaces[Int(which) % spaces.size]
        "{space}{name.replace(" ", " {space}")}{space}"
      }
      :swap_spaces(which) => name.replace(" ", spaces[Int(which) % spaces.size])
      :shout => unicode.upper(name)
      :compose => unicode.nfc(name)
    }
  }

  name
}

type Named = region | variety | crop

// Returns whether a grower may save this name under this id.
fn State.takes(edit self, named: Named, id: Str, typed: Str) -> Bool {
  tx = saved_state.fake_tx("gus", Moment.epoch(), Role.grower.rank())
  name = variety.Name.of(typed) else return false
  match named {
    :region => @put_region(tx, id, Region { ..valley(), name })
    :variety => @put_variety(tx, id, Variety { ..melon(), name })
    :crop => @put_variety(tx, id, Variety { ..melon(), crop: name })
  } catch _ {
    return false
  }

  true
}

test "a name is taken just when it shows something, and looks like no other" (
  named: Named,
  entries: List<(Plain, Disguises)>,
) {
  var db = State {}, taken = List<Plain>()
  for i, (plain, disguises) in entries {
    is_new = plain != :blank and not taken.has(plain)
    expect db.takes(named, "{i}", plain.disguised(disguises)) == is_new
    taken.push(plain)

    // It's no twin of itself.
    if is_new { expect db.takes(named, "{i}", plain.text) }
  }
}

test "a name shows something, and nothing is given one that looks like another's" {
  for (name, is_right) in [("Warm  Valley", false), ("\u{200b}", false), ("WarmValley", true)] {
    saved = SavedRegion { region: Region { ..moor(), name }, revised: stamp }
    expect is_allowed(:admin, db => db.regions.put(each("moor", "new"), saved)) == is_right
  }

  for (name, crop, is_right) in [
    ("Am\u{ad}ber", "Melon", false),
    ("Amber", "Mel\u{ad}on", false),
    ("\u{200b}", "Melon", false),
    ("Amber", "\u{200b}", false),
    ("Amber", "Tomato", true),
  ] {
    saved = SavedVariety { variety: Variety { ..melon(), name, crop }, revised: stamp }
    expect is_allowed(:admin, db => db.varieties.put("new", saved)) == is_right
  }
}
