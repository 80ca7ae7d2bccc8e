// An account's role says whether it manages other accounts, and is saved as its rank (`user.role`).
// What someone may do with orders and invoices goes by their jobs instead (share/job.stet).

pub type Role = member | admin

pub table Role.rank(self) -> Int {
  :member => 0
  :admin  => 5
}

pub fn is_admin(rank: Int) -> Bool { rank >= Role.admin.rank() }

// The rule that only an admin gives out jobs would mean nothing if a member counted as one.
claim every role: Role { is_admin(role.rank()) == (role is :admin) }
