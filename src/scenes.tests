// Helpers for the tests that run the real server on a simulated network, disk and clock. A scene
// starts on Monday 2027-03-01, just after 10:00 in Italy.
import json
import server/scenarios { Reply, TestClient, anonymous, as_user }
import ./main

pub fn with_server(scene: fn()) {
  settings = ["PRODUCER_NAME=paola", "PRODUCER_PASSWORD=paola password"]
  scenarios.run(main.main, settings: settings, scene)
}

pub fn try_log_in(name: Str, password: Str) -> Reply {
  anonymous().post("/login", json.object().put("name", name).put("password", password).finish())
}

pub fn signed_in(name: Str) -> TestClient {
  as_user(name).with_login(try_log_in(name, "{name} password"))
}

pub data Person { id: Text, client: TestClient }

pub fn add_person(producer: TestClient, name: Str, role: Str) -> Person {
  body = json.object().put("name", name).put("password", "{name} password").put("role", role)
  Person { id: producer.post("/people", body.finish()).text_at("id"), client: signed_in(name) }
}

pub fn is_refused(reply: Reply, status: Int, code: Str) -> Bool {
  reply.status() == status and reply.text_at("error") == code
}
