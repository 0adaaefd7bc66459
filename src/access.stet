// Who may do what. Handlers ask here, and don't test the caller's role themselves.
import error
import server/http { Staff }

// A role's code is what server/members stores. The codes don't rank the roles: `may` decides.
pub table Role | code: Int {
  engineer     | 1
  manager      | 2
  admin        | 3
}

pub fn role_with_code(code: Int) -> Role? { Role.all.first_where(role => role.code == code) }

// All staff may read everything about the coatings, so reading isn't listed.
pub type Action = add_coating | manage_staff

table may(role: Role, action: Action) -> Bool {
  :engineer or :manager | :add_coating  => true
  :admin                | :manage_staff => true
  _                     | _             => false
}

pub fn permit(caller: Staff<Text>, action: Action) {
  if not (role_with_code(caller.role) is some(role) and may(role, action)) {
    fail error.forbidden("Your role may not do that.", code: "not_allowed")
  }
}
