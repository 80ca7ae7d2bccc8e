// What admins do to people's accounts. Admins can demote or disable each other, but not themselves,
// so one is always left.
//
// Nothing here sets a password or an address, since whoever can do that can sign in as anyone, and
// read what's private to them. People choose their own passwords, by a link that's mailed to them.
import calls
import fields
import server/backend { After, Staff, Tx }
import server/members
import server/password_reset
import ../share/job { Job }
import ./access
import ./account { UserName }
import ./account_mail
import ./roles { Role }
import ./state { database, State }

// If the role went to whoever joined first, a stranger could take over a new server. If no admin
// can sign in, a new ADMIN_EMAIL adds another, who can then disable the old ones.
pub fn add_first_admin() {
  members.add_admin_from_env_with(
    "ADMIN_EMAIL",
    "ADMIN_PASSWORD",
    database,
    Role.admin.rank(),
    (draft, admin) => { draft.state.names.insert(admin.id, "Admin") },
  )
}

pub data Person {
  key id: Text,
  name: Text,
  email: Text,
  jobs: List<Job>,
  is_admin: Bool,
  is_invited: Bool,
  is_disabled: Bool,
  is_you: Bool,
}

pub Person is fields.Fields

export query list(staff: Staff) -> List<Person> {
  database.members().list().items.map(member => Person {
    id: member.id,
    name: database.state().name_of(member.id),
    email: member.name,
    jobs: access.jobs_of(database.state(), member.id),
    is_admin: roles.is_admin(member.role),
    is_invited: member.invited,
    is_disabled: member.disabled,
    is_you: member.id == staff.id,
  })
}

// Adds a member, and mails them a link. Until they've used it, inviting them again sends a new one.
// Checking the mail settings needs a port, which a transaction can't use. So this returns `After`,
// and Invitation's `save` is the transaction.
export mutation invite(
  _: Staff,
  name: UserName,
  email: Text,
  jobs: List<Job>,
) -> After<Invitation, ()> {
  account_mail.check_can_send()
  After(Invitation { name, email, jobs: Job.all.filter(job => jobs.has(job)) })
}

data Invitation { name: UserName, email: Text, jobs: List<Job> }

Invitation is backend.Change {
  fn save(self, staff: Staff, edit db: State, edit tx: Tx) {
    member = password_reset.invite(edit tx, @email, members.as_staff(staff), database)
    db.names.put(member.id, @name)
    db.jobs.put(member.id, @jobs)
  }
}

// Removes someone who hasn't accepted, which ends their link and frees their address.
export mutation withdraw(staff: Staff, edit db: State, edit tx: Tx, id: Text) {
  members.withdraw_invitation(edit tx, id, members.as_staff(staff), database)
  db.names.remove(id)
  db.jobs.remove(id)
}

// This sets one job and not the list, so that two admins can't undo each other's changes.
export mutation set_job(_: Staff, edit db: State, edit tx: Tx, id: Text, job: Job, has_it: Bool) {
  if tx.members.get(id) is none {
    fail calls.not_found("That person's account has been removed.")
  }

  db.jobs.put(id, Job.all.filter(other => if other == job {
    has_it
  } else {
    db.has_job(id, other)
  }))
}

export mutation set_role(staff: Staff, edit _db: State, edit tx: Tx, id: Text, role: Role) {
  members.set_role(edit tx, id, role.rank(), members.as_staff(staff), database)
}

// For someone who has left. They're signed out and can't sign in, and their rows stay.
export mutation set_disabled(
  staff: Staff,
  edit _db: State,
  edit tx: Tx,
  id: Text,
  is_disabled: Bool,
) {
  if is_disabled {
    members.disable(edit tx, id, members.as_staff(staff), database)
  } else {
    members.enable(edit tx, id, members.as_staff(staff), database)
  }
}
