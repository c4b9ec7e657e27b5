// These tests break each rule in `State.rules` on purpose. The mutations never do, so nothing else
// would notice if a rule were weakened or removed.
import ../share/figures { melon, moor, valley }

const stamp = Stamp { user_id: "gus", at: Moment.epoch() }

fn edition(number: Int, catalog: Catalog) -> Edition {
  Edition { number, catalog, note: "", released: stamp }
}

// The valley's catalog was released before there was a melon, and the moor's never has been.
fn sample_state() -> State {
  var sample = State {}
  sample.varieties.insert("melon", SavedVariety { variety: melon(), revised: stamp })
  sample.regions.insert("valley", SavedRegion { region: valley(), revised: stamp })
  sample.regions.insert("moor", SavedRegion { region: moor(), revised: stamp })
  sample.editions.insert("valley", edition(1, Catalog { region: valley(), listings: [] }))
  sample
}

// Returns whether the rules let Ann make this edit, if she has that role.
fn is_allowed(role: Role, make_edit: fn(edit State)) -> Bool {
  before = sample_state()
  var after = copy before, tx = saved_state.fake_tx("ann", Moment.epoch(), role.rank())
  make_edit(edit after)
  saved_state.run_rules(before, after, edit tx)
  tx.broken_rule is none
}

test "only an admin can set someone else's name" (role: Role) {
  expect is_allowed(role, db => db.names.put("ann", "Ann"))
  expect is_allowed(role, db => db.names.put("bo", "Bo")) == (role is :admin)
}

test "only its gardener can change a garden" (role: Role) {
  expect is_allowed(role, db => db.gardens.put("ann", Private("ann", Garden {})))
  expect not is_allowed(role, db => db.gardens.put("bo", Private(each("ann", "bo"), Garden {})))
}

test "only a grower can change the figures" (role: Role) {
  may = role is :grower | :admin
  revised = SavedVariety { variety: melon(warmth: 5), revised: stamp }
  expect is_allowed(role, db => db.varieties.put(each("melon", "new"), revised)) == may
  expect is_allowed(role, db => db.varieties.remove("melon")) == may

  warmer = SavedRegion { region: valley(july: 30.0), revised: stamp }
  expect is_allowed(role, db => db.regions.put("valley", warmer)) == may
  expect is_allowed(role, db => db.regions.remove("moor")) == may
}

fn catalog_with(variety: Variety) -> Catalog {
  catalog.compile(valley(), [Candidate { id: "melon", variety }])
}

fn withdraw_valley(edit db: State) {
  _ = db.editions.update("valley", it => { it.is_withdrawn = true })
}

test "only an editor can change what gardeners see" (role: Role) {
  may = role is :editor | :admin
  expect is_allowed(role, db => db.editions.put("valley", edition(2, catalog_with(melon())))) == may
  expect is_allowed(role, db => withdraw_valley(edit db)) == may
}

test "an edition is only withdrawn, or replaced by the next one, from today's figures" {
  saved = Candidate { id: "melon", variety: melon() }
  wrong = each(
    edition(2, catalog.compile(valley(), [saved, saved])),
    edition(2, catalog.compile(valley(), [saved, Candidate { ..saved, id: "removed" }])),
    edition(2, catalog.compile(valley(july: 30.0), [saved])),
    edition(1, catalog_with(melon())),
    edition(3, catalog_with(melon())),
    edition(2, catalog_with(melon(warmth: 800))),
    edition(2, Catalog { region: valley(), listings: [] }),
  )
  expect not is_allowed(:admin, db => db.editions.put("valley", wrong))
  expect not is_allowed(:admin, db => db.editions.remove("valley"))
}

test "a catalog that's on show has a region" {
  expect not is_allowed(:admin, db => db.regions.remove("valley"))
  expect is_allowed(:admin, db => {
    withdraw_valley(edit db)
    db.regions.remove("valley")
  })
}
