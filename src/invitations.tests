// What becomes of an admin's invitations once they're disabled, or given another role.
import sim
import tasks
import test_tabs { BrowserTab, css }
import server/scenarios { anonymous, checkpoint, kill, start, TestClient, wait }
import ./account
import ./main { play }
import ./page_fixtures { choose_for }
import ./people
import ./people_fixtures { id_of, invited, joined, listed, mailed_code, seen_by, signed_in }
import ./reset
import ./roles { Role }

with scenarios, test_tabs

// Returns the code in the link that's mailed.
fn invite(admin: TestClient, name: Str, role: Role) -> Text {
  since = checkpoint()
  admin.send(Server.people.invite(name, "{name.lower_ascii()}@example.com", role))
  mailed_code(name, since)
}

// Returns whether the link worked.
fn accept(code: Str) -> Bool {
  anonymous().post_call(Server.reset.set_password(code, "a-password")).status() == 200
}

// Ada, Bo and Bo's id.
fn two_admins() -> (TestClient, TestClient, Text) {
  ada = signed_in("admin")
  expect accept(invite(ada, "Ada", :admin)) and accept(invite(ada, "Bo", :admin))
  (signed_in("ada"), signed_in("bo"), id_of(ada, "bo"))
}

// Each row's name and badges, after those of the first admin, Ada and Bo.
fn others(office: BrowserTab) -> List<Text> {
  office.reload()
  office.texts(css("tbody tr > :first-child"))[3..]
}

test "an admin who's shut out can't get back in by an invitation, even once they're let back" {
  set_time_limit(2m)
  (shut_out, let_back) = each(("Disable", "Enable"), ("Make editor", "Make admin"))
  play(() => {
    (ada, bo, _) = two_admins()
    codes = [invite(bo, "Cy", :admin), invite(bo, "Di", :grower)]
    kill()
    start([])
    office = ada.open_tab("/people")
    before = others(office)
    choose_for(office, "bo", shut_out)
    expect not codes.any(code => accept(code))
    expect before == ["Cy Invited by Bo", "Di Invited by Bo"] and others(office).is_empty()

    wait(15m)  // Nobody is sent two links within ten minutes.
    since = checkpoint()
    anonymous().send(Server.reset.send_link("cy@example.com"))
    choose_for(office, "bo", let_back)
    wait(1m)
    expect since.outgoing_calls("MAIL cy@example.com").is_empty()
    expect not codes.any(code => accept(code)) and others(office).is_empty()
    expect joined("cy").send(Server.account.profile()).role is :gardener
  })
}

test "an invitation stays if it's been accepted, or if another admin sent it last" {
  set_time_limit(2m)
  play(() => {
    (ada, bo, _) = two_admins()
    [cy, first_di, eve] = ["Cy", "Di", "Eve"].map(name => invite(bo, name, :grower)) else never
    flo = invite(ada, "Flo", :grower)
    expect accept(cy)
    di = invite(ada, "Di", :grower)
    office = ada.open_tab("/people")
    before = others(office)
    choose_for(office, "bo", "Disable")
    expect not accept(eve) and not accept(first_di)
    expect before == ["Cy", "Di Invited by Ada", "Eve Invited by Bo", "Flo Invited by Ada"]
    expect others(office) == ["Cy", "Di Invited by Ada", "Flo Invited by Ada"]
    expect accept(di) and accept(flo)
    for name in ["cy", "di", "flo"] {
      expect signed_in(name).send(Server.account.profile()).role is :grower
    }
  })
}

test "an invitation is still its sender's after another admin has changed its role" {
  set_time_limit(2m)
  play(() => {
    (ada, bo, _) = two_admins()
    code = invite(bo, "Cy", :grower)
    office = ada.open_tab("/people")
    choose_for(office, "cy", "Make editor")
    expect others(office) == ["Cy Invited by Bo"] and listed(ada, "cy")?.role == Role.editor
    choose_for(office, "bo", "Disable")
    expect others(office).is_empty() and not accept(code)
  })
}

// ## Any order of events

test "an invitation that races its sender's shutting out lets nobody in" (
  _seed: sim.Seed,
  is_demoted: Bool,
) {
  set_time_limit(5m)
  play(() => {
    (ada, (bo, bo_id), since) = (signed_in("admin"), invited("bo", :admin), checkpoint())
    seen = seen_by(ada, bo_id)
    simulate(only: [], () => tasks.map_index(2, i => {
      if i == 0 {
        reply = bo.post_call(Server.people.invite("Cy", "cy@example.com", :admin))
        expect [200, if is_demoted { 403 } else { 401 }].has(reply.status())
      } else if is_demoted {
        ada.send(Server.people.set_role(bo_id, seen, :editor))
      } else {
        ada.send(Server.people.set_disabled(bo_id, seen, true))
      }
    }))

    wait(1m)
    expect listed(ada, "cy") is none
    expect since.outgoing_calls("MAIL cy@").is_empty() or not accept(mailed_code("cy", since))
  })
}

type Sender = ada | bo

table Guest | role: Role {
  cy        | :admin
  di        | :gardener
  eve       | :editor
}

// The first admin decides about the two senders, and about their guests.
type Step =
  | invite(Sender, Guest)
  | accept(Guest)
  | withdraw(Guest)
  | set_role(Sender, Role)
  | set_disabled(Sender, Bool)
  | restart

type Steps = List<Step> where it.size <= 6

data Standing { role: Role = :admin, is_disabled: Bool = false }
data Link { guest: Guest, sender: Sender, code: Text }

// `open` has the links that should work, and `ended` has the codes of all the others.
data Model {
  senders: List<Standing> = [Standing {}, Standing {}],
  open: List<Link> = [],
  ended: List<Text> = [],
  members: List<Guest> = [],
}

fn Model.may_invite(self, sender: Sender) -> Bool { @senders[Int(sender)] == Standing {} }

fn Model.end(edit self, is_over: fn(Link) -> Bool) {
  @ended.append(@open.filter(link => is_over(link)).map(link => link.code))
  @open.retain(link => not is_over(link))
}

fn Model.take_step(edit self, first: TestClient, step: Step) {
  match step {
    :invite(sender, guest) => if @may_invite(sender) and not @members.has(guest) {
      @end(link => link.guest == guest)
      @open.push(Link {
        guest,
        sender,
        code: invite(signed_in(sender.name), guest.name, guest.role),
      })
    }
    :accept(guest) => if @open.first_where(it => it.guest == guest) is some(link) {
      expect accept(link.code)
      @open.retain(it => it.guest != guest)
      @members.push(guest)
    }
    :withdraw(guest) => if @open.any(link => link.guest == guest) {
      id = id_of(first, guest.name)
      first.send(Server.people.withdraw(id, seen_by(first, id)))
      @end(link => link.guest == guest)
    }
    :set_role(sender, role) => {
      id = id_of(first, sender.name)
      first.send(Server.people.set_role(id, seen_by(first, id), role))
      @senders[Int(sender)].role = role
    }
    :set_disabled(sender, is_disabled) => {
      id = id_of(first, sender.name)
      first.send(Server.people.set_disabled(id, seen_by(first, id), is_disabled))
      @senders[Int(sender)].is_disabled = is_disabled
    }
    :restart => {
      kill()
      start([])
    }
  }

  shut_out = Sender.all.filter(sender => not @may_invite(sender))
  @end(link => shut_out.has(link.sender))
}

test "a link works just while it's the latest, and its sender has been an admin ever since" (
  before: Steps,
  after: Steps,
) {
  set_time_limit(5m)
  play(() => {
    (first, _) = (signed_in("admin"), Sender.all.map(sender => invited(sender.name, :admin)))
    var model = Model {}
    opening = [Step.invite(:bo, :cy), :invite(:ada, :di)]
    for step in opening + before + [Step.set_disabled(:bo, true)] + after {
      model.take_step(first, step)
      for guest in Guest.all {
        is_invited = model.open.any(link => link.guest == guest)
        expected = if is_invited or model.members.has(guest) {
          (guest.role, is_invited)
        } else {
          none
        }

        expect listed(first, guest.name).map(it => (it.role, it.is_invited)) == expected
      }
    }

    expect not model.ended.any(code => accept(code)) and model.open.all(link => accept(link.code))
  })
}
