// What staff and admins do to other people's accounts. Each can change those of a lower rank, and
// admins can also demote or disable each other. Nobody can change their own, so an admin is always
// left. Only an admin can let a disabled person back in.
//
// Nothing here sets a password or an address, since whoever can do that can sign in as anyone, and
// read what's private to them. People choose their own passwords, by a link that's mailed to them.
import server/backend { Staff, Tx }
import server/members
import server/password_reset
import ./access
import ./account
import ./account { UserName }
import ./account_mail
import ./roles
import ./roles { Role }
import ./state { database, State }

// If the role went to whoever joined first, a stranger could take over a new server. If no admin
// can sign in, a new ADMIN_EMAIL adds another, who can then disable the old ones.
pub fn add_first_admin() {
  members.add_admin_from_env_with(
    "ADMIN_EMAIL",
    "ADMIN_PASSWORD",
    database,
    Role.admin.rank(),
    (draft, admin) => { draft.state.names.insert(admin.id, "Admin") },
  )
}

pub data Person {
  key id: Text,
  name: Text,
  email: Text,
  role: Role,
  is_invited: Bool,
  is_disabled: Bool,
  may_change: Bool,
}

export query list(staff: Staff) -> List<Person> {
  database.members().list().items.map(member => Person {
    id: member.id,
    name: account.name_of(database.state(), member.id),
    email: member.name,
    role: roles.with_rank(member.role),
    is_invited: member.invited,
    is_disabled: member.disabled,
    may_change: member.role < staff.role
      or (member.role == staff.role and staff.role >= Role.admin.rank() and member.id != staff.id),
  })
}

// Adds a member, and mails them a link. Until they've used it, inviting them again sends a new one.
export mutation invite(
  staff: Staff,
  edit db: State,
  edit tx: Tx,
  name: UserName,
  email: Text,
  role: Role,
) {
  account_mail.check_can_send()
  if role is not :viewer { access.permit(tx, :give_roles) }
  member = password_reset.invite(edit tx, email, members.as_staff(staff), database)

  // Someone who was invited before may have another role already.
  if member.role != role.rank() { give_role(staff, edit tx, member.id, role) }
  db.names.put(member.id, name)
}

// Removes someone who hasn't accepted, which ends their link and frees their address.
export mutation withdraw(staff: Staff, edit db: State, edit tx: Tx, id: Text) {
  claim if old tx.role < Role.admin.rank() and (old tx).members.get(id)?.disabled == true {
    members.withdraw_invitation never called
  }

  // Anyone could then invite them again.
  if tx.members.get(id)?.disabled == true { access.permit(tx, :let_back_in) }
  members.withdraw_invitation(edit tx, id, members.as_staff(staff), database)
  db.names.remove(id)
}

export mutation set_role(staff: Staff, edit _db: State, edit tx: Tx, id: Text, role: Role) {
  give_role(staff, edit tx, id, role)
}

// main.stet claims that no other code sets a role.
pub fn give_role(staff: Staff, edit tx: Tx, id: Str, role: Role) {
  claim if succeeds { old tx.role >= Role.admin.rank() }

  access.permit(tx, :give_roles)
  members.set_role(edit tx, id, role.rank(), members.as_staff(staff), database)
}

// For someone who has left. They're signed out and can't sign in, and their rows stay.
export mutation set_disabled(
  staff: Staff,
  edit _db: State,
  edit tx: Tx,
  id: Text,
  is_disabled: Bool,
) {
  claim if old tx.role < Role.admin.rank() { members.enable never called }

  if is_disabled {
    members.disable(edit tx, id, members.as_staff(staff), database)
  } else {
    access.permit(tx, :let_back_in)
    members.enable(edit tx, id, members.as_staff(staff), database)
  }
}
