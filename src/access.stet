// Who may see and do what. Queries and mutations get their rows from these functions, and don't
// test the user themselves.
import calls
import server/backend { User }
import ./roles { Role }

pub fn may_host(user: User) -> Bool { user.role >= Role.host.rank() }

pub fn is_admin(user: User) -> Bool { user.role >= Role.admin.rank() }

pub fn check_may_host(user: User) {
  if not may_host(user) {
    fail calls.forbidden("Only hosts can set a round. An admin can make you one.")
  }
}
