// Who may see and do what. Queries and mutations get their rows from these functions, and don't
// test the caller themselves. An export that takes `Staff` has already turned residents away.
import calls
import server/backend { Staff, User }
import ./roles { Role }

pub fn is_staff(user: User) -> Bool { user.role >= Role.scientist.rank() }

pub fn may_record_level(rank: Int) -> Bool { rank >= Role.duty_officer.rank() }

pub fn check_may_record_level(staff: Staff) {
  if not may_record_level(staff.role) {
    fail calls.forbidden("Only a duty officer can record the alert level.")
  }
}
