// These tests run the real server on a simulated network, disk and clock, which starts at 09:00 on
// 2027-03-01.
import server/scenarios { TestClient, anonymous, as_user }

with scenarios

fn with_server(scene: fn()) {
  settings = ["DIVISION_NAME=division", "DIVISION_PASSWORD=division password"]
  scenarios.run(main, settings: settings, scene)
}

fn sign_up(name: Str) -> TestClient {
  as_user(name).with_login(anonymous().post("/join", "name={name}&password={name}+password", :form))
}

fn log_in(name: Str) -> TestClient {
  as_user(name)
    .with_login(anonymous().post("/login", "name={name}&password={name}+password", :form))
}

const tender = `{"title":"New rails","closes_at":"2027-03-01T10:00:00Z"}`

test "only the division publishes a tender, and only one that closes later" {
  with_server(() => {
    division = log_in("division")
    expect anonymous().post("/tenders", tender).status() == 401
    expect sign_up("ann").post("/tenders", tender).status() == 403
    expect division.post("/tenders", tender.replace("T10:", "T08:")).status() == 422
    expect division.post("/tenders", tender).text_at("title") == "New rails"
  })
}
