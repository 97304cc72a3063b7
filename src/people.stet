// What planners and admins do to other people's accounts. Each can change those of a lower rank,
// and admins can also demote or disable each other. Nobody can change their own, so an admin is
// always left.
//
// Nothing here sets a password or an address, since whoever can do that can sign in as anyone, and
// read what's private to them. People choose their own passwords, by a link that's mailed to them.
import calls
import fields
import server/backend { After, Tx }
import server/members
import server/password_reset
import ./access
import ./account
import ./account { UserName }
import ./account_mail
import ./due_elsewhere
import ./roles
import ./roles { Planner, Role }
import ./state { database, State }

// If the role went to whoever joined first, a stranger could take over a new server. If no admin
// can sign in, a new ADMIN_EMAIL adds another, who can then disable the old ones.
pub fn add_first_admin() {
  members.add_admin_from_env_with(
    "ADMIN_EMAIL",
    "ADMIN_PASSWORD",
    database,
    Role.admin.rank(),
    (draft, admin) => { draft.state.names.insert(admin.id, "Admin") },
  )
}

pub table Account | label: Str {
  active          | "Active"
  invited         | "Invited"
  disabled        | "Disabled"
  absent          | "No account"
}

// `may_change` is about their account. Any planner can change anyone's desk.
pub data Person {
  key id: Text,
  name: Text,
  desk_id: Text?,
  desk_name: Text,
  email: Text = "",
  role: Role = :member,
  account: Account = :absent,
  may_change: Bool = true,
}

pub Person is fields.Fields

export query list(planner: Planner) -> List<Person> {
  db = database.state()
  with_accounts = database.members().list().items.map(member => Person {
    ..person(db, member.id),
    email: member.name,
    role: roles.with_rank(member.role),
    account: if member.disabled { :disabled } else if member.invited { :invited } else { :active },
    may_change: member.role < planner.role
      or (planner.role >= Role.admin.rank() and member.id != planner.id),
  })

  with_accounts + db.without_accounts.all().keys().map(id => person(db, id))
}

fn person(db: State, id: Str) -> Person {
  desk_id = db.postings.get(id)
  desk_name = db.desks.get(desk_id else "")?.name else "No desk"
  Person { id, name: account.name_of(db, id), desk_id, desk_name }
}

export mutation set_desk(planner: Planner, edit db: State, edit tx: Tx, id: Text, desk_id: Text?) {
  is_here = tx.members.get(id)?.disabled == false or db.without_accounts.has(id)
  if not is_here {
    fail calls.not_found("That person has been removed or disabled.")
  }

  post(edit db, planner, tx.now, id, desk_id)
}

fn post(edit db: State, planner: Planner, now: Moment, person_id: Str, desk_id: Text?) {
  claim if succeeds and (old db).is_sound() and (old db).has_nobody_due_elsewhere(now) {
    db.has_nobody_due_elsewhere(now)
  }

  if desk_id is some(id) {
    _ = access.desk(db, planner, id)
    due_elsewhere.check_new_desk(db, planner, now, person_id, id)
    db.postings.put(person_id, id)
  } else {
    db.postings.remove(person_id)
  }
}

// Whether everyone who was known `before` has the name and the desk that they had, and no shift,
// request, break or day has changed.
spec fn leaves_others_alone(db: State, before: State) -> Bool {
  identical(db, State {
    ..before,
    names: db.names,
    postings: db.postings,
    without_accounts: db.without_accounts,
  })
    and every id: Text {
      if before.names.has(id) {
        db.names.row(id) == before.names.row(id) and db.postings.row(id) == before.postings.row(id)
      }
    }
}

// For someone who has no email address, and reads their time from the printed sheet.
export mutation add_without_account(
  planner: Planner,
  edit db: State,
  edit tx: Tx,
  name: UserName,
  desk_id: Text?,
) -> Text {
  claim if succeeds { leaves_others_alone(db, old db) }

  id = tx.new_id()
  db.names.insert(id, name)
  db.without_accounts.insert(id, tx.now)
  post(edit db, planner, tx.now, id, desk_id)
  id
}

pub type Invited = first_time | again

// Adds a member, and mails them a link. Until they've used it, inviting them again by the same name
// sends a new one, and changes nothing else.
//
// Checking the mail settings needs a port, which a transaction can't use. So this returns `After`,
// and Invitation's `save` is the transaction.
export mutation invite(
  _: Planner,
  name: UserName,
  email: Text,
  role: Role = :member,
  desk_id: Text? = none,
) -> After<Invitation, Invited> {
  account_mail.check_can_send()
  After(Invitation { name, email, role, desk_id })
}

data Invitation { name: UserName, email: Text, role: Role, desk_id: Text? }

Invitation is backend.Change {
  fn save(self, planner: Planner, edit db: State, edit tx: Tx) -> Invited {
    claim if succeeds { leaves_others_alone(db, old db) }

    if @role is not :member { roles.check_is_admin(planner.role) }
    if tx.members.by_name(@email) is some(holder) and holder.invited {
      name = account.name_of(db, holder.id)
      if name != @name {
        fail calls.invalid("{name} has already been invited at that address.", field: "email")
      }
    }

    member = password_reset.invite(edit tx, @email, members.as_staff(planner), database)
    if db.names.has(member.id) { return :again }

    members.set_role(edit tx, member.id, @role.rank(), members.as_staff(planner), database)
    db.names.insert(member.id, @name)
    if @desk_id is not none { post(edit db, planner, tx.now, member.id, @desk_id) }
    :first_time
  }
}

// Removes someone who has no account, or who hasn't accepted their invitation. Their name stays,
// since an earlier sheet may show it.
export mutation remove(planner: Planner, edit db: State, edit tx: Tx, id: Text) {
  if db.without_accounts.has(id) {
    db.without_accounts.remove(id)
  } else {
    members.withdraw_invitation(edit tx, id, members.as_staff(planner), database)
  }

  db.postings.remove(id)
}

export mutation set_role(planner: Planner, edit _db: State, edit tx: Tx, id: Text, role: Role) {
  roles.check_is_admin(planner.role)
  members.set_role(edit tx, id, role.rank(), members.as_staff(planner), database)
}

// For someone who has left. They can't sign in, and lose their desk, so no draft has them.
export mutation set_disabled(
  planner: Planner,
  edit db: State,
  edit tx: Tx,
  id: Text,
  is_disabled: Bool,
) {
  if is_disabled {
    members.disable(edit tx, id, members.as_staff(planner), database)
    db.postings.remove(id)
  } else {
    members.enable(edit tx, id, members.as_staff(planner), database)
  }
}
