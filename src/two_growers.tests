// Two growers who have one region's form open at once.
import test_tabs { BrowserTab, css }
import server/scenarios { anonymous, TestClient, wait }
import ../share/calendar { Month }
import ../share/region { Climate }
import ./account { signed_in }
import ./catalogs
import ./fixtures { grower, release }
import ./main { play }
import ./regions
import ./sample

with scenarios, test_tabs

// The sample's Lake Plain is open in both tabs.
data Desks { admin: TestClient, lake: Text, first: BrowserTab, second: BrowserTab }

fn open_desks() -> Desks {
  (admin, gus) = (signed_in("admin"), grower())
  admin.send(Server.sample.load())
  lake =
    admin.send(Server.regions.list()).first_where(it => it.region.name == "Lake Plain") else never
  (first, second) = (gus.open_tab("/regions/{lake.id}"), admin.open_tab("/regions/{lake.id}"))
  Desks { admin, lake: lake.id, first, second }
}

fn Desks.saved(self) -> Climate { @admin.send(Server.regions.one(@lake)).region.climate }

fn Desks.saved_months(self) -> List<Text> {
  climate = @saved()
  [Month.january, :july, :august].map(month => "{climate.average_in(month)}")
}

// The second grower saves, and then the first presses Save and is stopped. Their page has either
// heard of the other's change by then, or it hasn't.
fn Desks.save_both(self) {
  if each(true, false) {
    @second.click("Save")
    wait(15s)
    @first.click("Save")
  } else {
    @first.set_network(:late_request(5s))
    @first.click("Save")
    @second.click("Save")
    wait(15s)
  }

  expect @first.address() == "/regions/{@lake}"
}

test "changes to different months are both kept, with nothing to choose" {
  set_time_limit(2m)
  play(() => {
    desks = open_desks()
    desks.first.type("Jan", "-6")
    desks.second.type("Aug", "18")
    desks.save_both()
    expect not desks.first.is_visible("Keep mine") and desks.first.value("Aug") == "18.0"
    desks.first.click("Save")
    expect desks.saved_months() == ["-6.0", "22.0", "18.0"]

    release(desks.admin, desks.lake)
    listings = anonymous().send(Server.catalogs.one(desks.lake)).catalog.listings
    tomato = listings.first_where(it => it.variety.name == "Brandywine") else never
    expect tomato.indoors?.planting_out.label() == "May 10 – Jun 13"
  })
}

test "a month that both have changed shows the other's figure, and is all that a choice settles" {
  set_time_limit(2m)
  (choice, august) = each(("Keep mine", "20.0"), ("Use theirs", "18.0"))
  play(() => {
    desks = open_desks()
    desks.first.type("Jan", "-6")
    desks.first.type("Aug", "20")
    desks.second.type("Jul", "23")
    desks.second.type("Aug", "18")
    desks.save_both()
    expect desks.first.has_text(css(".months > :nth-child(8)"), "This changed to “18.0”")
    desks.first.click(choice)
    desks.first.click("Save")
    expect desks.saved_months() == ["-6.0", "23.0", august]
  })
}
