// What moderators and admins do to other people's accounts. Each can change those of a lower rank,
// and admins can also demote or disable each other. Nobody can change their own, so an admin is
// always left.
//
// Nothing here sets a password or an address, since whoever can do that can sign in as anyone, and
// read what's private to them. People choose their own passwords, by a link that's mailed to them.
import fields
import server/backend { After, Staff, Tx }
import server/members
import server/password_reset
import server/rules
import ./account_mail
import ./roles { Role }
import ./rows/person { Person, UserName }
import ./rows/ruling
import ./rows/vouch { Vouch }
import ./standing
import ./state { database, State }

// If the role went to whoever joined first, a stranger could take over a new server. If no admin
// can sign in, a new ADMIN_EMAIL adds another, who can then disable the old ones.
pub fn add_first_admin() {
  members.add_admin_from_env_with(
    "ADMIN_EMAIL",
    "ADMIN_PASSWORD",
    database,
    Role.admin.rank(),
    (draft, admin) => {
      now = draft.tx.now
      draft.state.rulings.put(draft.tx.user_id, ruling.naming(admin.id))
      draft.state.people.insert(admin.id, Person {
        name: unused_admin_name(draft.state),
        joined_at: now,
        regular_since: now,
      })
    },
  )
}

fn unused_admin_name(db: State) -> UserName {
  claim db.count_named(result) == 0

  var name: UserName = "Admin", number = 1
  while db.count_named(name) > 0 {
    number += 1
    name = UserName.of("Admin {number}") else panic("that's short enough")
  }

  name
}

pub data Account {
  key id: Text,
  name: Text,
  email: Text,
  role: Role,
  is_invited: Bool,
  is_disabled: Bool,
  may_change: Bool,
}

pub Account is fields.Fields

export query list(staff: Staff) -> List<Account> {
  database.members().list().items.map(member => Account {
    id: member.id,
    name: database.state().name_of(member.id),
    email: member.name,
    role: roles.with_rank(member.role),
    is_invited: member.invited,
    is_disabled: member.disabled,
    may_change: member.role < staff.role
      or (member.role == staff.role and staff.role >= Role.admin.rank() and member.id != staff.id),
  })
}

// Adds a member, and mails them a link. Until they've used it, inviting them again sends a new one.
// Checking the mail settings needs a port, which a transaction can't use. So this returns `After`,
// and Invitation's `save` is the transaction.
export mutation invite(_: Staff, name: UserName, email: Text, role: Role) -> After<Invitation, ()> {
  account_mail.check_can_send()
  After(Invitation { name, email, role })
}

data Invitation { name: UserName, email: Text, role: Role }

Invitation is backend.Change {
  fn save(self, staff: Staff, edit db: State, edit tx: Tx) {
    claim if @role is :member { promotes_only(old db, db, none) }

    if @role is not :member { roles.check_at_least(staff.role, :admin) }
    member = password_reset.invite(edit tx, @email, members.as_staff(staff), database)
    members.set_role(edit tx, member.id, @role.rank(), members.as_staff(staff), database)
    standing.welcome(edit db, tx, member.id, @name)
    if @role is not :member { standing.name_regular(edit db, edit tx, member.id) }
  }
}

// Removes someone who hasn't accepted, which ends their link and frees their address, their name
// and any vouch that was lent to them.
export mutation withdraw(staff: Staff, edit db: State, edit tx: Tx, id: Text) {
  claim if succeeds { not db.has_sponsor(id) }
  claim never uses ruling.naming

  members.withdraw_invitation(edit tx, id, members.as_staff(staff), database)
  db.people.put(id, Person { ..db.person(id), name: "Someone who never came", has_left: true })
  release_vouch(edit db, tx, id)
}

fn release_vouch(edit db: State, tx: Tx, newcomer_id: Str) {
  (id, lent) = db.vouch_for(newcomer_id) else return
  db.vouches.put(id, Vouch { ..lent, status: :released(tx.now) })
}

// An earlier release left a vouch lent when its invitation was withdrawn, so each start frees any
// of those. If that can't be saved, the server still starts, and the next start tries again.
pub fn release_stranded_vouches() {
  for id in database.state().vouches.all_by(it => it.lent_to).map(row => row.value().newcomer_id) {
    if database.members().get(id) is not none { continue }
    database.change(rules.no_caller(), (db, tx) => {
      if db.person(id).has_left { release_vouch(edit db, tx, id) }
    }) catch e {
      Log.line("couldn't free a vouch for a withdrawn invitation: {e}")
    }
  }
}

export mutation set_role(staff: Staff, edit db: State, edit tx: Tx, id: Text, role: Role) {
  claim promotes_only(old db, db, if role is :member { none } else { some(id) })

  roles.check_at_least(staff.role, :admin)
  members.set_role(edit tx, id, role.rank(), members.as_staff(staff), database)
  if role is not :member { standing.name_regular(edit db, edit tx, id) }
}

// A new forum has nobody who could vouch, so a moderator can skip the five posts for someone.
export mutation name_regular(_: Staff, edit db: State, edit tx: Tx, id: Text) {
  claim promotes_only(old db, db, id)
  claim if succeeds { db.is_regular(id) }

  standing.name_regular(edit db, edit tx, id)
}

// The rules let these mutations name any regular, so this says that it's nobody but the chosen one.
spec fn promotes_only(before: State, after: State, chosen: Text?) -> Bool {
  every id: Text {
    chosen == id or after.people.row(id)?.regular_since == before.people.row(id)?.regular_since
  }
}

// For someone who has left. They're signed out and can't sign in, and their rows stay.
export mutation set_disabled(
  staff: Staff,
  edit db: State,
  edit tx: Tx,
  id: Text,
  is_disabled: Bool,
) {
  claim never uses ruling.naming

  if is_disabled {
    members.disable(edit tx, id, members.as_staff(staff), database)
  } else {
    members.enable(edit tx, id, members.as_staff(staff), database)
  }

  db.people.put(id, Person { ..db.person(id), has_left: is_disabled })
}
