import tasks
import test_tabs { BrowserTab, css }
import server/scenarios { anonymous, becomes_true, checkpoint, wait }
import ./main { play }
import ./page_fixtures { choose_for }
import ./people
import ./people_fixtures { id_of, invited, listed, mailed_code, seen_by, signed_in }
import ./reset
import ./roles { Role }
import ./varieties

fn invite_by_form(office: BrowserTab, role: Role) {
  office.click("Invite someone")
  office.type("Their name", "ann")
  office.type("Their email", "ann@example.com")
  office.type("Their role", role.name)
  office.click("Invite")
}

test "an admin invites a grower, demotes them, and disables them" with scenarios, test_tabs {
  play(() => {
    (office, since) = (signed_in("admin").open_tab("/"), checkpoint())
    office.click("People")
    invite_by_form(office, :grower)
    anonymous().send(Server.reset.set_password(mailed_code("ann", since), "a-password"))

    ann = signed_in("ann")
    expect ann.send(Server.varieties.list()).is_empty()
    choose_for(office, "ann", "Make gardener")
    expect ann.send(Server.varieties.list()) fails e and e.kind is :forbidden
    choose_for(office, "ann", "Disable")
    expect ann.send(Server.people.list()) fails e and e.kind is :signed_out
  })
}

test "a grower or an editor can't list, invite, promote or disable anyone" with scenarios {
  play(() => {
    ((ann, _), _) = (invited("ann", each(Role.grower, Role.editor)), invited("bo"))
    expect ann.send(Server.people.list()) fails e and e.message == "Only an admin can do that."
    inviting = Server.people.invite("cy", "cy@example.com", :gardener)
    expect ann.send(inviting) fails e and e.kind is :forbidden
    for person in signed_in("admin").send(Server.people.list()) {
      seen = Seen.of(person.revision)
      expect ann.send(Server.people.set_role(person.id, seen, :grower)) fails e
        and e.kind is :forbidden
      expect ann.send(Server.people.set_disabled(person.id, seen, true)) fails e
        and e.kind is :forbidden
    }
  })
}

test "an admin can disable another, even the first, but not themselves" with scenarios {
  play(() => {
    ((ann, ann_id), first) = (invited("ann", :admin), signed_in("admin"))
    first_id = id_of(ann, "admin")
    ann.send(Server.people.set_disabled(first_id, seen_by(ann, first_id), true))
    expect first.send(Server.people.list()) fails e and e.kind is :signed_out
    expect ann.send(Server.people.set_disabled(ann_id, seen_by(ann, ann_id), true)) fails e
      and e.kind is :forbidden
  })
}

test "a late change of role doesn't undo another admin's" with scenarios, test_tabs {
  play(() => {
    ((ann, ann_id), (bo, _)) = (invited("ann", :grower), invited("bo", :admin))
    office = signed_in("admin").open_tab("/people")
    office.click("Change ann@example.com")
    office.set_network(:late_request(5s))
    office.click("Make editor")
    bo.send(Server.people.set_role(ann_id, seen_by(bo, ann_id), :gardener))
    office.set_network(:ok)
    expect becomes_true(20s, () => office.has_text(css("body"), "has changed since you saw it"))
    expect ann.send(Server.account.profile()).role is :gardener

    // Having been told, they can decide again, and then change their own mind.
    for role in [Role.editor, :grower] {
      wait(10s)
      choose_for(office, "ann", "Make {role.name}")
      expect ann.send(Server.account.profile()).role == role
    }
  })
}

test "a late Enable doesn't let in someone whom another admin has since shut out"
    with scenarios, test_tabs {
  play(() => {
    (_, (bo, _)) = (invited("ann", :grower), invited("bo", :admin))
    (office, bos_office) = (signed_in("admin").open_tab("/people"), bo.open_tab("/people"))
    choose_for(office, "ann", "Disable")
    wait(10s)
    office.set_network(:late_request(30s))
    choose_for(office, "ann", "Enable")
    bos_office.reload()
    for choice in ["Enable", "Disable"] { choose_for(bos_office, "ann", choice) }
    office.set_network(:ok)
    wait(1m)
    expect anonymous().send(Server.account.sign_in("ann@example.com", "a-password")) fails e
      and e.kind is :forbidden
  })
}

test "an invitation doesn't give back a role that another admin has taken away"
    with scenarios, test_tabs {
  play(() => {
    (admin, (bo, _)) = (signed_in("admin"), invited("bo", :admin))
    inviting = Server.people.invite("Ann", "ann@example.com", :admin)
    admin.send(inviting)
    choose_for(bo.open_tab("/people"), "ann", "Make grower")
    _ = admin.post_call(inviting)
    expect listed(admin, "ann")?.role == Role.grower
  })
}

test "an invitation can be sent again just as it was, until it's accepted" with scenarios {
  play(() => {
    admin = signed_in("admin")
    admin.send(Server.people.invite("ann", "ann@example.com", :grower))
    first = listed(admin, "ann") else never
    for (name, role) in [("Annie", Role.grower), ("ann", :editor)] {
      expect admin.send(Server.people.invite(name, "ANN@example.com", role)) fails e
        and e.message.starts_with("They're already invited as ann, grower.")
    }

    wait(5m)
    (ann, _) = invited("ann", :grower)
    expect admin.send(Server.people.withdraw(first.id, Seen.of(first.revision))) fails e
      and e.code == "changed_elsewhere"
    expect admin.post_call(Server.people.invite("Anna", "ann@example.com", :admin)).status() == 409
    me = ann.send(Server.account.profile())
    expect me.name == "ann" and me.role is :grower
  })
}

test "a withdrawn invitation's link ends, and its address can be invited afresh"
    with scenarios, test_tabs {
  play(() => {
    (office, since) = (signed_in("admin").open_tab("/people"), checkpoint())
    invite_by_form(office, :editor)
    code = mailed_code("ann", since)
    choose_for(office, "ann", "Withdraw the invitation")
    expect anonymous().send(Server.reset.set_password(code, "a-password")) fails e
      and e.kind is :invalid
    expect invited("ann", :grower).0.send(Server.account.profile()).role is :grower
  })
}

// ## Two admins at once

test "of two admins who shut each other out at once, one is left" with scenarios {
  play(() => {
    (first, (bo, bo_id)) = (signed_in("admin"), invited("bo", :admin))
    first_id = id_of(bo, "admin")
    disabling = Server.people.set_disabled(bo_id, seen_by(first, bo_id), true)
    demoting = Server.people.set_role(first_id, seen_by(bo, first_id), :gardener)
    replies = simulate(only: [], () => tasks.map_index(2, i => {
      if i == 0 { first.post_call(disabling) } else { bo.post_call(demoting) }
    }))

    expect replies.count(reply => reply.status() == 200) == 1
  })
}

type Switch = role | access
type Switches = List<Switch> where 1 <= it.size <= 3

// A switch that's made twice leaves Ann looking just as she did.
fn Switch.make(self, office: BrowserTab, ann: Person) {
  choose_for(office, "ann", match self {
    :role => if ann.role is :grower { "Make editor" } else { "Make grower" }
    :access => if ann.is_disabled { "Enable" } else { "Disable" }
  })
}

type Decision = switch(Switch) | withdraw | invite_as_admin

fn Decision.make(self, office: BrowserTab, ann: Person) {
  match self {
    :switch(switch) => switch.make(office, ann)
    :withdraw => choose_for(office, "ann", "Withdraw the invitation")
    :invite_as_admin => invite_by_form(office, :admin)
  }
}

test "no late decision about a person changes what another admin has decided since" (
  late: Decision,
  meanwhile: Switches,
) with scenarios, test_tabs {
  set_time_limit(5m)
  play(() => {
    (admin, (bo, _)) = (signed_in("admin"), invited("bo", :admin))
    admin.send(Server.people.invite("ann", "ann@example.com", :grower))
    (office, bos_office) = (admin.open_tab("/people"), bo.open_tab("/people"))
    office.set_network(:late_request(10s))
    late.make(office, listed(admin, "ann") else never)
    for switch in meanwhile { switch.make(bos_office, listed(bo, "ann") else never) }

    decided = listed(bo, "ann")
    office.set_network(:ok)
    wait(15s)
    expect listed(bo, "ann") == decided
  })
}
