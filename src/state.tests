// These tests break each rule in `State.rules` on purpose. The mutations never do, so nothing else
// would notice if a rule were weakened or removed.
import ../share/figures { melon, valley }

const stamp = Stamp { user_id: "gus", at: Moment.epoch() }

fn sample_state() -> State {
  var sample = State {}
  sample.varieties.insert("melon", SavedVariety { variety: melon(), revised: stamp })
  sample.regions.insert("valley", SavedRegion { region: valley(), revised: stamp })
  sample
}

// Returns whether the rules let Ann make this edit, if she has that role.
fn is_allowed(role: Role, make_edit: fn(edit State)) -> Bool {
  before = sample_state()
  var after = copy before, tx = saved_state.fake_tx("ann", Moment.epoch(), role.rank())
  make_edit(edit after)
  saved_state.run_rules(before, after, edit tx)
  tx.broken_rule is none
}

test "only an admin can set someone else's name" (role: Role) {
  expect is_allowed(role, db => db.names.put("ann", "Ann"))
  expect is_allowed(role, db => db.names.put("bo", "Bo")) == (role is :admin)
}

test "only a grower can change the figures" (role: Role) {
  may = role is :grower | :admin
  revised = SavedVariety { variety: melon(warmth: 5), revised: stamp }
  expect is_allowed(role, db => db.varieties.put(each("melon", "new"), revised)) == may
  expect is_allowed(role, db => db.varieties.remove("melon")) == may

  warmer = SavedRegion { region: valley(july: 30.0), revised: stamp }
  expect is_allowed(role, db => db.regions.put("valley", warmer)) == may
  expect is_allowed(role, db => db.regions.remove("valley")) == may
}
