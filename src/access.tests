import calls { Seen }
import server/access_test { Customer }
import server/scenarios { anonymous, TestClient }
import server/two_worlds
import ../share/calendar { Month }
import ../share/figures { melon, moor, on, valley }
import ../share/region { Climate, Region }
import ../share/variety { Variety }
import ./fixtures { region_edit, release, withdraw }
import ./gardens
import ./main { play }
import ./people
import ./people_fixtures { invited, joined, seen_by, signed_in }
import ./regions
import ./releases
import ./sample
import ./varieties

// This fails if a user can see or change what's another's, or use what's only for staff. It finds
// each export by itself. What the app is meant to share is listed here.
test "each route keeps users apart" with scenarios {
  set_time_limit(5m)
  access_test.run(play, set_up_users, [
    :shared("/_calls/account/join"),
    :shared("/_calls/reset/*"),
    :shared("/_calls/catalogs/*"),

    // Any gardener may use any released region or variety.
    :shared_input("POST /_calls/gardens/choose_region", "region_id"),
    :shared_input("POST /_calls/gardens/plan", "region_id"),
    :shared_input("POST /_calls/gardens/plan", "variety_id"),
  ])
}

// The test above lets a `:shared` route send anything. This one plays a scene twice, changing only
// a secret, and fails if any route then sends an outsider something different.
test "only admins can tell what a member's email address is" with scenarios {
  set_time_limit(5m)
  two_worlds.run(play, worlds => {
    (admin, (bo, bo_id)) = (signed_in("admin"), invited("bo"))
    _ = worlds.secretly_either(
      owner: admin,
      outsiders: [bo, anonymous()],
      () => admin.post_call(Server.people.invite("Ann", "ann@example.com", :gardener)),
      () => admin.post_call(Server.people.invite("Ann", "amy@example.com", :gardener)),
    )

    // The test can't make up arguments for these.
    admin.send(Server.sample.load())
    id = admin.send(Server.regions.add(valley()))
    planning = Server.gardens.plan(id, admin.send(Server.varieties.add(melon())), on(:june, 1))
    release(admin, id)
    bo.send(planning)
    expect anonymous().post_call(planning).status() == 401
    keeping_role = Server.people.set_role(bo_id, seen_by(admin, bo_id), :gardener)
    admin.send(keeping_role)
    for (outsider, status) in [(copy bo, 403), (anonymous(), 401)] {
      expect outsider.post_call(keeping_role).status() == status
      expect outsider.post_call(Server.sample.load()).status() == status
      expect outsider.post_call(Server.regions.add(moor())).status() == status
      expect outsider.post_call(Server.regions.revise(id, region_edit(valley(), moor()))).status()
        == status
      expect outsider.post_call(Server.regions.remove(id, Seen.of(valley()))).status() == status
      expect outsider.post_call(Server.releases.withdraw(id, Seen.of(1))).status() == status
    }
  })
}

const staff_routes: List<Text> = [
  "/_calls/people/*", "/_calls/regions/*", "/_calls/releases/*", "/_calls/sample/*",
  "/_calls/varieties/*",
]

// What a role may use comes after `except`, so that a route that's added later is refused too.
const not_for_growers = """
  /_calls/people/* /_calls/sample/* /_calls/releases/*
  except /_calls/releases/overview /_calls/releases/review
  """
const not_for_editors = """
  /_calls/people/* /_calls/sample/* /_calls/regions/* /_calls/varieties/*
  except /_calls/regions/list /_calls/regions/one /_calls/varieties/list /_calls/varieties/one
  """

// This is called for each of two users, on one server. If the test can't make an export work, it
// prints a line to add here, and a release waits for that.
fn set_up_users(name: Str) -> Customer {
  (user, signed_out, admin) = (joined(name), joined("old-{name}"), signed_in("admin"))
  expect signed_out.post("/_calls/sign_out", "").status() == 204
  (grower, _) = invited("grower-{name}", :grower)
  (editor, _) = invited("editor-{name}", :editor)
  (leaver, leaver_id) = invited("left-{name}", :grower)

  // A released variety is public, so its name mustn't be one that the test takes for a user's
  // secret.
  number = grower.send(Server.varieties.list()).size
  variety = Variety { ..melon(warmth: 100), name: "Melon {number}", weeks_indoors: 1 }
  variety_id = grower.send(Server.varieties.add(variety))
  region_id = released_region(grower, editor, name)
  for month in Month.all {
    user.send(Server.gardens.plan(region_id, variety_id, on(month, 15)))
    user.send(Server.gardens.plan(region_id, variety_id, on(month, 15), start: on(month, 8)))
  }

  Customer {
    people: [user],
    staff: [copy admin, copy grower, copy editor],
    staff_only: staff_routes,
    refused: [
      (signed_out, "/_calls/account/profile"),
      (grower, not_for_growers),
      (editor, not_for_editors),
    ],
    leavers: [
      (
        leaver,
        admin.new_call(Server.people.set_disabled(leaver_id, seen_by(admin, leaver_id), true)),
      ),
    ],
  }
}

// The test can't make up a valid climate, so this shows it the calls that need one.
fn released_region(grower: TestClient, editor: TestClient, name: Str) -> Text {
  for month in Month.all {
    spare = year_round("Spare of {name}", month)
    spare_id = grower.send(Server.regions.add(spare))
    _ = grower.send(Server.regions.revise(spare_id, region_edit(spare, spare)))
    grower.send(Server.regions.remove(spare_id, Seen.of(spare)))
  }

  region = year_round("Valley of {name}", :january)
  id = grower.send(Server.regions.add(region))
  _ = grower.send(Server.regions.revise(id, region_edit(region, region)))

  // Nor can it copy a review whose last note is empty.
  release(editor, id, note: "Orders close soon.")
  withdraw(editor, id)
  release(editor, id, note: "Orders close soon.")
  id
}

// It's warm all year, apart from two days of frost.
fn year_round(name: Str, frost_month: Month) -> Region {
  climate = Climate {
    spring_frost: on(frost_month, 2),
    fall_frost: on(frost_month, 1),
    temperatures: Month.all.map(_ => 20.0),
  }

  Region { ..valley(), name, climate }
}
