// What becomes of an admin's invitations once they're disabled, or given another role.
import sim
import tasks
import test_tabs { BrowserTab, css }
import server/scenarios { anonymous, checkpoint, kill, start, TestClient, wait }
import ./account { joined, mailed_code, signed_in }
import ./main { play }
import ./people { id_of, invited, listed, seen_by }
import ./reset
import ./roles { Role }

with scenarios, test_tabs

// Returns the code in the link that's mailed.
fn invite(admin: TestClient, name: Str, role: Role) -> Text {
  since = checkpoint()
  admin.send(Server.people.invite(name, "{name.lower_ascii()}@example.com", role))
  mailed_code(name, since)
}

// Returns whether the link worked.
fn accept(code: Str) -> Bool {
  anonymous().post_call(Server.reset.set_password(code, "a-password")).status() == 200
}

// Ada, Bo and Bo's id.
fn two_admins() -> (TestClient, TestClient, Text) {
  ada = signed_in("admin")
  expect accept(invite(ada, "Ada", :admin)) and accept(invite(ada, "Bo", :admin))
  (signed_in("ada"), signed_in("bo"), id_of(ada, "bo"))
}

// Each row's name and badges, after those of the first admin, Ada and Bo.
fn others(office: BrowserTab) -> List<Text> {
  office.reload()
  office.texts(css("tbody tr > :first-child"))[3..]
}

fn choose_for_bo(office: BrowserTab, choice: Str) {
  office.click("Change bo@example.com")
  office.click(choice)
}

test "an admin who's shut out can't get back in by an invitation, even once they're let back" {
  set_time_limit(2m)
  (shut_out, let_back) = each(("Disable", "Enable"), ("Make editor", "Make admin"))
  play(() => {
    (ada, bo, _) = two_admins()
    codes = [invite(bo, "Cy", :admin), invite(bo, "Di", :grower)]
    kill()
    start([])
    office = ada.open_tab("/people")
    before = others(office)
    choose_for_bo(office, shut_out)
    expect not codes.any(code => accept(code))
    expect before == ["Cy Invited by Bo", "Di Invited by Bo"] and others(office).is_empty()

    wait(15m)  // Nobody is sent two links within ten minutes.
    since = checkpoint()
    anonymous().send(Server.reset.send_link("cy@example.com"))
    choose_for_bo(office, let_back)
    wait(1m)
    expect since.outgoing_calls("MAIL cy@example.com").is_empty()
    expect not codes.any(code => accept(code)) and others(office).is_empty()
    expect joined("cy").send(Server.account.profile()).role is :gardener
  })
}

test "an invitation stays if it's been accepted, or if another admin sent it last" {
  set_time_limit(2m)
  play(() => {
    (ada, bo, _) = two_admins()
    [cy, first_di, eve] = ["Cy", "Di", "Eve"].map(name => invite(bo, name, :grower)) else never
    flo = invite(ada, "Flo", :grower)
    expect accept(cy)
    di = invite(ada, "Di", :grower)
    office = ada.open_tab("/people")
    before = others(office)
    choose_for_bo(office, "Disable")
    expect not accept(eve) and not accept(first_di)
    expect before == ["Cy", "Di Invited by Ada", "Eve Invited by Bo", "Flo Invited by Ada"]
    expect others(office) == ["Cy", "Di Invited by Ada", "Flo Invited by Ada"]
    expect accept(di) and accept(flo)
    for name in ["cy", "di", "flo"] {
      expect signed_in(name).send(Server.account.profile()).role is :grower
    }
  })
}
