// Accounts, passwords and sessions.
import server/scenarios { anonymous, kill, start }
import /src/main { with_server }
import /src/shop as shops { hire, log_in, person }

with scenarios

test "only an admin adds and disables staff" {
  with_server(() => {
    root = log_in("root")
    eve = hire(root, "eve", "engineer")
    expect eve.post("/staff", person("mal", "admin")).status() == 403
    expect root.post("/staff", person("eve", "manager")).status() == 409

    staff = eve.get("/staff")
    expect staff.text_at("staff.1.role") == "engineer"
    (root_id, eve_id) = (staff.text_at("staff.0.id"), staff.text_at("staff.1.id"))
    expect eve.delete("/staff/{root_id}").status() == 403
    expect root.delete("/staff/{root_id}").status() == 409
    expect root.delete("/staff/nobody").status() == 404
    expect root.delete("/staff/{eve_id}").status() == 204
    expect eve.get("/staff").status() == 401
  })
}

test "staff can replace the password that the admin chose" {
  with_server(() => {
    eve = hire(log_in("root"), "eve", "engineer")
    change = `{"old_password":"eve password","password":"only eve knows"}`
    expect eve.post("/password", change).status() == 200
    expect anonymous().post("/login", "name=eve&password=eve+password", :form).status() == 401
    expect anonymous().post("/login", "name=eve&password=only+eve+knows", :form).status() == 200
  })
}

test "signing out ends just that session, even across a restart" {
  with_server(() => {
    first = hire(log_in("root"), "eve", "engineer")
    second = log_in("eve")
    expect second.post("/logout", "").status() == 204
    expect second.get("/claims").status() == 401 and first.get("/claims").status() == 200

    kill()
    start([])
    expect second.get("/claims").status() == 401 and first.get("/claims").status() == 200
  })
}
