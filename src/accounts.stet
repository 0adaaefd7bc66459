// Accounts, which only the shop's staff have. An admin adds them, and nobody signs up.
import error
import json { Json }
import server/account
import server/http { Anyone, Created, NoLimit, Request, Response, SignedIn, Staff }
import server/members
import server/verbs { Verbs }
import ./access { Role }
import ./queries
import ./state { database }

pub fn add_routes(edit router: http.Router<Text>) {
  router.write("POST /logout", log_out)
  router.read("GET /staff", list)
  router.write("DELETE /staff/:id", disable)

  // Hashing a password needs a longer time limit.
  router.with(http.Options { ..members.slow, sensitive: true }, group => {
    group.write("POST /login", log_in)
    group.write("POST /password", change_password)
    group.write("POST /staff", create)
  })
}

// server/members limits the rate of logins itself.
fn log_in(_: Anyone<NoLimit>, request: Request) -> Response {
  members.log_in_by_name(request, database)
}

fn log_out(caller: SignedIn<Text>, request: Request) -> Response {
  members.log_out(request, caller, database)
}

data NewPassword is Json { old_password: account.Password, password: account.Password }

fn change_password(caller: SignedIn<Text>, request: Request, new: NewPassword) -> Response {
  members.new_password(
    request,
    caller,
    new.old_password,
    new.password,
    database,
    (_, member) => member.to_response(),
  )
}

data NewPerson is Json { name: Text, password: Text, role: Role }
data Person is Json { id: Text, name: Text, role: Role, disabled: Bool = false }
data People is Json { staff: List<Person> }

fn create(caller: Staff<Text>, request: Request, new: NewPerson) -> Response {
  access.permit(caller, :manage_staff)
  password = members.hash_password(new.password, database)
  database.write(request, caller, (_, tx) => {
    member = members.add_account(edit tx, new.name, password, database)
    members.set_role(edit tx, member.id, new.role.code, members.as_staff(caller), database)
    Created(Person { id: member.id, name: member.name, role: new.role }).respond()
  })
}

// All staff may list their colleagues, since records name people by their ids.
fn list(_: Staff<Text>, request: Request) -> People {
  queries.refuse_unknown(request, known: [])
  staff = database.members().list().items.map(member => Person {
    id: member.id,
    name: member.name,
    role: access.role_with_code(member.role) else panic("every member is given a role"),
    disabled: member.disabled,
  })

  People { staff }
}

// An account is disabled and not removed, so that the records of what it did keep their name.
fn disable(caller: Staff<Text>, request: Request, id: Str) -> Response {
  access.permit(caller, :manage_staff)
  if id == caller.id {
    fail error.conflict("You can't disable yourself.", code: "own_account")
  }

  database.write(request, caller, (_, tx) => {
    members.disable(edit tx, id, members.allowed_by_app(), database)
    http.empty(204)
  })
}
