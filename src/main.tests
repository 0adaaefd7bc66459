// These tests run the real server on a simulated network, disk and clock.
import server/scenarios { TestClient, anonymous, as_user, kill, start }

const admin_settings: List<Text> = ["ADMIN_NAME=root", "ADMIN_PASSWORD=root password"]

fn with_server(scenario: fn()) { scenarios.run(main, settings: admin_settings, scenario) }

fn log_in(name: Str) -> TestClient {
  as_user(name)
    .with_login(anonymous().post("/login", "name={name}&password={name}+password", :form))
}

test "a coating's name is taken once, even across a crash" with scenarios {
  with_server(() => {
    root = log_in("root")
    expect anonymous().post("/coatings", `{"name":"VIS"}`).status() == 401
    expect root.post("/coatings", `{"name":" "}`).status() == 400
    expect root.post("/coatings", `{"name":"VIS"}`).status() == 201

    kill()
    start([])
    expect root.post("/coatings", `{"name":"vis"}`).status() == 409
  })
}
