// What staff and owners do to other people's accounts. Each can change those of a lower rank, and
// owners can also demote or disable each other. Nobody can change their own, so an owner is always
// left.
//
// Nothing here sets a password or an address, since whoever can do that can sign in as anyone, and
// read what's private to them. People choose their own passwords, by a link that's mailed to them.
import server/backend { After, Staff, Tx }
import server/members
import server/password_reset
import ./access
import ./account { UserName }
import ./account_mail
import ./roles { Role }
import ./state { database, State }

// If the role went to whoever joined first, a stranger could take over a new server. If no owner
// can sign in, a new ADMIN_EMAIL adds another, who can then disable the old ones.
pub fn add_first_owner() {
  members.add_admin_from_env_with(
    "ADMIN_EMAIL",
    "ADMIN_PASSWORD",
    database,
    Role.owner.rank(),
    (draft, owner) => {
      draft.state.names.insert(owner.id, free_owner_name(draft.state))
    },
  )
}

// A name that's taken mustn't stop a new owner from being added.
fn free_owner_name(db: State) -> UserName {
  var name: Text = "Owner", number = 1
  while not account.holders_of(db, name).is_empty() {
    number += 1
    name = "Owner {number}"
  }

  UserName.of(name) else panic("that's short enough")
}

pub data Person {
  key id: Text,
  name: Text,
  email: Text,
  role: Role,
  is_invited: Bool,
  is_disabled: Bool,
  may_change: Bool,
}

export query list(staff: Staff) -> List<Person> {
  database.members().list().items.map(member => Person {
    id: member.id,
    name: account.name_of(database.state().names, member.id),
    email: member.name,
    role: roles.with_rank(member.role),
    is_invited: member.invited,
    is_disabled: member.disabled,
    may_change: member.role < staff.role
      or (member.role == staff.role and staff.role >= Role.owner.rank() and member.id != staff.id),
  })
}

// Adds a member, mails them a link, and returns their id. Until they've used the link, inviting
// them again sends a new one.
//
// Checking the mail settings needs a port, which a transaction can't use. So this returns `After`,
// and Invitation's `save` is the transaction.
export mutation invite(
  _: Staff,
  name: UserName,
  email: Text,
  role: Role,
) -> After<Invitation, Text> {
  account_mail.check_can_send()
  After(Invitation { name, email, role })
}

data Invitation { name: UserName, email: Text, role: Role }

Invitation is backend.Change {
  fn save(self, staff: Staff, edit db: State, edit tx: Tx) -> Text {
    if @role is not :regular { roles.check_at_least(staff.role, :owner) }
    member = password_reset.invite(edit tx, @email, members.as_staff(staff), database)
    if member.role != @role.rank() { give_role(staff, edit tx, member.id, @role) }
    account.set_name(edit db, member.id, @name)
    member.id
  }
}

// Removes someone who hasn't accepted, which ends their link and frees their address.
export mutation withdraw(staff: Staff, edit db: State, edit tx: Tx, id: Text) {
  members.withdraw_invitation(edit tx, id, members.as_staff(staff), database)
  db.names.remove(id)
}

export mutation set_role(staff: Staff, edit _db: State, edit tx: Tx, id: Text, role: Role) {
  was_owner = is_acting_owner(tx, id)
  give_role(staff, edit tx, id, role)
  if was_owner and role is not :owner { lower_invitations(staff, edit tx) }
}

pub fn give_role(staff: Staff, edit tx: Tx, id: Str, role: Role) {
  claim before members.set_role(_, member_id, rank, _, _) {
    staff.role >= Role.owner.rank() and member_id == id and rank == role.rank()
  }

  roles.check_at_least(staff.role, :owner)
  members.set_role(edit tx, id, role.rank(), members.as_staff(staff), database)
}

// For someone who has left. They're signed out and can't sign in, and their rows stay.
export mutation set_disabled(
  staff: Staff,
  edit _db: State,
  edit tx: Tx,
  id: Text,
  is_disabled: Bool,
) {
  if is_disabled {
    was_owner = is_acting_owner(tx, id)
    members.disable(edit tx, id, members.as_staff(staff), database)
    if was_owner { lower_invitations(staff, edit tx) }
  } else {
    members.enable(edit tx, id, members.as_staff(staff), database)
  }
}

fn is_acting_owner(tx: Tx, id: Str) -> Bool {
  member = tx.members.get(id) else return false
  access.is_acting_owner(member)
}

// An owner who is removed may have invited another address of their own. Nothing records who sent
// an invitation, so each that's still open becomes a regular's.
fn lower_invitations(staff: Staff, edit tx: Tx) {
  everyone = tx.members.list().items
  for member in everyone.filter(it => it.invited and it.role > Role.regular.rank()) {
    give_role(staff, edit tx, member.id, :regular)
  }
}
