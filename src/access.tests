import calls { Edit, Seen }
import server/access_test { Customer }
import server/scenarios { anonymous, TestClient }
import server/two_worlds
import ../share/figures { melon, on, valley }
import ../share/region { Region }
import ../share/variety { Variety }
import ./account { joined, signed_in }
import ./fixtures { release, withdraw }
import ./main { play }
import ./people { invited }
import ./regions
import ./varieties
import ./gardens

// This fails if a user can see or change what's another's, or use what's only for staff. It finds
// each export by itself. What the app is meant to share is listed here.
test "each route keeps users apart" with scenarios {
  set_time_limit(5m)
  access_test.run(play, set_up_users, [
    :shared("/_calls/account/join"),
    :shared("/_calls/reset/*"),
    :shared("/_calls/catalogs/*"),

    // Any gardener may use any released region or variety.
    :shared_input("POST /_calls/gardens/choose_region", "region_id"),
    :shared_input("POST /_calls/gardens/plan", "region_id"),
    :shared_input("POST /_calls/gardens/plan", "variety_id"),
  ])
}

// The test above lets a `:shared` route send anything. This one plays a scene twice, changing only
// a secret, and fails if any route then sends an outsider something different.
test "only admins can tell what a member's email address is" with scenarios {
  set_time_limit(5m)
  two_worlds.run(play, worlds => {
    (admin, (bo, _)) = (signed_in("admin"), invited("bo"))
    _ = worlds.secretly_either(
      owner: admin,
      outsiders: [bo, anonymous()],
      () => admin.post_call(Server.people.invite("Ann", "ann@example.com", :gardener)),
      () => admin.post_call(Server.people.invite("Ann", "amy@example.com", :gardener)),
    )
  })
}

const staff_routes: List<Text> = [
  "/_calls/people/*", "/_calls/regions/*", "/_calls/releases/*", "/_calls/sample/*",
  "/_calls/varieties/*",
]

// What a role may use comes after `except`, so that a route that's added later is refused too.
const not_for_growers = """
  /_calls/people/* /_calls/sample/* /_calls/releases/*
  except /_calls/releases/overview /_calls/releases/review
  """
const not_for_editors = """
  /_calls/people/* /_calls/sample/* /_calls/regions/* /_calls/varieties/*
  except /_calls/regions/list /_calls/regions/one /_calls/varieties/list /_calls/varieties/one
  """

// This is called for each of two users, on one server. If the test can't make an export work, it
// prints a line to add here, and a release waits for that.
fn set_up_users(name: Str) -> Customer {
  (user, signed_out, admin) = (joined(name), joined("old-{name}"), signed_in("admin"))
  expect signed_out.post("/_calls/sign_out", "").status() == 204
  (grower, _) = invited("grower-{name}", :grower)
  (editor, _) = invited("editor-{name}", :editor)
  (leaver, leaver_id) = invited("left-{name}", :grower)

  // A released variety is public, so its name mustn't be one that the test takes for a user's
  // secret.
  number = grower.send(Server.varieties.list()).size
  variety_id = grower.send(Server.varieties.add(Variety { ..melon(), name: "Melon {number}" }))
  user.send(Server.gardens.plan(released_region(grower, editor, name), variety_id, on(:june, 1)))
  Customer {
    people: [user],
    staff: [copy admin, copy grower, copy editor],
    staff_only: staff_routes,
    refused: [
      (signed_out, "/_calls/account/profile"),
      (grower, not_for_growers),
      (editor, not_for_editors),
    ],
    leavers: [(leaver, admin.new_call(Server.people.set_disabled(leaver_id, true)))],
  }
}

// The test can't make up a valid climate, so this shows it the calls that need one.
fn released_region(grower: TestClient, editor: TestClient, name: Str) -> Text {
  region = Region { ..valley(), name: "Valley of {name}" }
  spare = Region { ..region, name: "Spare of {name}" }
  id = grower.send(Server.regions.add(region))
  _ = grower.send(Server.regions.revise(id, Edit.of(region, region)))
  grower.send(Server.regions.remove(grower.send(Server.regions.add(spare)), Seen.of(spare)))
  release(editor, id)
  withdraw(editor, id)
  release(editor, id)
  id
}
