// What admins do to other people's accounts, including each other's. Nobody can change their own,
// so an admin is always left.
//
// Nothing here sets a password or an address, since whoever can do that can sign in as anyone, and
// read what's private to them. People choose their own passwords, by a link that's mailed to them.
import calls { Seen }
import fields
import server/backend { After, Staff, Tx }
import server/members
import server/password_reset
import ./account
import ./account { UserName }
import ./account_mail
import ./roles
import ./roles { Role }
import ./state { database, State }

// If the role went to whoever joined first, a stranger could take over a new server. If no admin
// can sign in, a new ADMIN_EMAIL adds another, who can then disable the old ones.
pub fn add_first_admin() {
  members.add_admin_from_env_with(
    "ADMIN_EMAIL",
    "ADMIN_PASSWORD",
    database,
    Role.admin.rank(),
    (draft, admin) => { draft.state.names.insert(admin.id, "Admin") },
  )
}

pub data Person {
  key id: Text,
  name: Text,
  email: Text,
  role: Role,
  is_invited: Bool,
  inviter: Text?,  // The name of whoever last invited them, if that's known.
  is_disabled: Bool,
  may_change: Bool,
  revision: Int,
}

pub Person is fields.Fields

pub spec fn is_admin(staff: Staff) -> Bool { staff.role == Role.admin.rank() }

export query list(staff: Staff) -> List<Person> {
  claim if succeeds { is_admin(staff) }

  state.permit(staff.role, :manage)

  // This is read first, so that a revision is never newer than the account that it's sent with.
  db = database.state()
  database.members().list().items.map(member => Person {
    id: member.id,
    name: account.name_of(db, member.id),
    email: member.name,
    role: roles.with_rank(member.role),
    is_invited: member.invited,
    inviter: db.inviters.get(member.id).map(id => account.name_of(db, id)),
    is_disabled: member.disabled,
    may_change: member.id != staff.id,
    revision: revision_of(db, member.id),
  })
}

fn revision_of(db: State, id: Str) -> Int { db.account_revisions.get(id) else 0 }

// Keeps a late call from undoing another admin's decision. Comparing the account itself would miss
// someone who has been let back in, and then shut out again.
fn count_decision(edit db: State, id: Str, seen: Seen<Int>) {
  claim if succeeds { is_next_decision(old db, db, id, seen) }

  revision = revision_of(db, id)
  seen.check_unchanged(revision, "This person's account has changed since you saw it.")
  db.account_revisions.put(id, revision + 1)
}

spec fn is_next_decision(before: State, after: State, id: Str, seen: Seen<Int>) -> Bool {
  seen.value == (before.account_revisions.row(id) else 0)
    and after.account_revisions.row(id) == seen.value + 1
}

// Adds a member, and mails them a link. Until they've used it, inviting them again sends a new one.
// Checking the mail settings needs a port, which a transaction can't use. So this returns `After`,
// and Invitation's `save` is the transaction.
export mutation invite(
  staff: Staff,
  name: UserName,
  email: Text,
  role: Role,
) -> After<Invitation, ()> {
  claim if succeeds { is_admin(staff) }

  state.permit(staff.role, :manage)
  account_mail.check_can_send()
  After(Invitation { name, email, role })
}

data Invitation { name: UserName, email: Text, role: Role }

Invitation is backend.Change {
  fn save(self, staff: Staff, edit db: State, edit tx: Tx) {
    claim if succeeds { is_admin(staff) }

    state.permit(staff.role, :manage)
    member = password_reset.invite(edit tx, @email, members.as_staff(staff), database)

    // Only someone who has been invited before has a name already.
    if db.names.get(member.id) is some(name) {
      role = roles.with_rank(member.role)
      if name != @name or role != @role {
        fail calls.invalid(
          "They're already invited as {name}, {role.name}. Enter that name and role to send it again, or withdraw it first.",
          field: "email",
        )
      }
    }

    members.set_role(edit tx, member.id, @role.rank(), members.as_staff(staff), database)
    db.names.put(member.id, @name)
    db.inviters.put(member.id, tx.user_id)
    db.account_revisions.put(member.id, revision_of(db, member.id) + 1)
  }
}

export mutation withdraw(staff: Staff, edit db: State, edit tx: Tx, id: Text, seen: Seen<Int>) {
  claim if succeeds { is_admin(staff) }
  claim if succeeds { seen.value == ((old db).account_revisions.row(id) else 0) }

  state.permit(staff.role, :manage)
  count_decision(edit db, id, seen)
  remove_invitee(staff, edit db, edit tx, id)
}

// Removes someone who hasn't accepted, which ends their link and frees their address.
fn remove_invitee(staff: Staff, edit db: State, edit tx: Tx, id: Str) {
  members.withdraw_invitation(edit tx, id, members.as_staff(staff), database)
  db.names.remove(id)
  db.account_revisions.remove(id)
  db.inviters.remove(id)
}

// An admin who's shut out could otherwise get back in, by having invited another address of theirs.
fn withdraw_all_from(staff: Staff, edit db: State, edit tx: Tx, inviter: Str) {
  claim db.account_revisions.row(inviter) == (old db).account_revisions.row(inviter)

  // Nobody else's invitation goes, and nor does one that has no sender.
  claim every id: Text {
    (old db).inviters.row(id) == inviter or db.inviters.row(id) == (old db).inviters.row(id)
  }

  for id in db.open_invitations(tx, inviter) {
    if id == inviter { panic("nobody invites themselves") }
    remove_invitee(staff, edit db, edit tx, id)
  }
}

export mutation set_role(
  staff: Staff,
  edit db: State,
  edit tx: Tx,
  id: Text,
  seen: Seen<Int>,
  role: Role,
) {
  claim if succeeds { is_admin(staff) }
  claim if succeeds { is_next_decision(old db, db, id, seen) }

  state.permit(staff.role, :manage)
  count_decision(edit db, id, seen)
  if role is not :admin { withdraw_all_from(staff, edit db, edit tx, id) }
  members.set_role(edit tx, id, role.rank(), members.as_staff(staff), database)
}

// For someone who has left. They're signed out and can't sign in, and their rows stay.
export mutation set_disabled(
  staff: Staff,
  edit db: State,
  edit tx: Tx,
  id: Text,
  seen: Seen<Int>,
  is_disabled: Bool,
) {
  claim if succeeds { is_admin(staff) }
  claim if succeeds { is_next_decision(old db, db, id, seen) }

  state.permit(staff.role, :manage)
  count_decision(edit db, id, seen)
  if is_disabled {
    withdraw_all_from(staff, edit db, edit tx, id)
    members.disable(edit tx, id, members.as_staff(staff), database)
  } else {
    members.enable(edit tx, id, members.as_staff(staff), database)
  }
}
