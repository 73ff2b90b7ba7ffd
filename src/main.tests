// These tests run the real server on a simulated network, disk and clock, which starts on Monday
// 2027-03-01 at 10:00 in Italy.
import server/scenarios { TestClient, anonymous, as_user, kill, start }

with scenarios

fn with_server(scene: fn()) {
  scenarios.run(main, settings: ["PRODUCER_NAME=paola", "PRODUCER_PASSWORD=paola password"], scene)
}

fn log_in(name: Str) -> TestClient {
  as_user(name)
    .with_login(anonymous().post("/login", "name={name}&password={name}+password", :form))
}

test "a garment is saved under one spelling of its code, and survives a crash" {
  with_server(() => {
    (producer, coat) = (log_in("paola"), `{"name":"Wool coat","steam_minutes":10}`)
    expect anonymous().put("/garments/COAT-1", coat).status() == 401
    expect producer.put("/garments/coat-1", coat).status() == 404
    expect producer.put("/garments/COAT-1", `{"name":" ","steam_minutes":10}`).status() == 400
    expect producer.put("/garments/COAT-1", `{"name":"Coat","steam_minutes":-1}`).status() == 400
    expect producer.put("/garments/COAT-1", coat).status() == 201

    kill()
    start([])
    expect producer.put("/garments/COAT-1", coat).status() == 200
  })
}
