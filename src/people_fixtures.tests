// The people in the scenes. Each has the address NAME@example.com, and the same password.
import calls { Seen }
import server/scenarios {
  Checkpoint, Reply, TestClient, anonymous, as_user, becomes_true, checkpoint, last_as_reply,
}
import ./account
import ./people { Person }
import ./reset
import ./roles { Role }

// Returns a gardener who has joined by themselves.
pub fn joined(name: Str) -> TestClient {
  since = checkpoint()
  _ = post_join(name, none)
  as_user(name).with_login(post_join(name, mailed_code(name, since)))
}

pub fn post_join(name: Str, code: Text?) -> Reply {
  anonymous().post_call(Server.account.join(name, "{name}@example.com", "a-password", code))
}

// Returns the code in the newest mail to them, which starts with that or with a link that ends in
// it.
pub fn mailed_code(name: Str, since: Checkpoint) -> Text {
  to_them: Text = "MAIL {name.lower_ascii()}@example.com"
  expect becomes_true(20s, () => not since.outgoing_calls(to_them).is_empty())
  line = copy last_as_reply(since.outgoing_calls(to_them)).body.lines()[0]
  Text(line.cut('#').1 else line)
}

// The settings in `play` add an admin, who is `signed_in("admin")`.
pub fn signed_in(name: Str) -> TestClient {
  signing_in = Server.account.sign_in("{name}@example.com", "a-password")
  as_user(name).with_login(anonymous().post_call(signing_in))
}

// Returns someone whom the admin has invited, and their account's id.
pub fn invited(name: Str, role: Role = :gardener) -> (TestClient, Text) {
  (admin, since) = (signed_in("admin"), checkpoint())
  admin.send(Server.people.invite(name, "{name}@example.com", role))
  anonymous().send(Server.reset.set_password(mailed_code(name, since), "a-password"))
  (signed_in(name), id_of(admin, name))
}

pub fn grower() -> TestClient { invited("gus", :grower).0 }
pub fn editor() -> TestClient { invited("edda", :editor).0 }

pub fn listed(admin: TestClient, name: Str) -> Person? {
  admin.send(Server.people.list()).first_where(it => it.email == "{name}@example.com")
}

pub fn id_of(admin: TestClient, name: Str) -> Text {
  listed(admin, name)?.id else panic("not listed")
}

// What the admin's list says of that account now.
pub fn seen_by(admin: TestClient, id: Str) -> Seen<Int> {
  person = admin.send(Server.people.list()).first_where(it => it.id == id) else panic("not listed")
  Seen.of(person.revision)
}
