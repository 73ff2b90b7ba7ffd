// Helpers for the tests that run the real server on a simulated network, disk and clock. A scene
// starts on Monday 2027-03-01, just after 10:00 in Italy.
import json
import server/scenarios { Reply, TestClient, anonymous, as_user }
import ./main

pub const today = "2027-03-01"
pub const monday = "2027-03-08"
pub const tuesday = "2027-03-09"

pub fn with_server(scene: fn()) {
  settings = ["PRODUCER_NAME=paola", "PRODUCER_PASSWORD=paola password"]
  scenarios.run(main.main, settings: settings, scene)
}

pub fn try_log_in(name: Str, password: Str) -> Reply {
  anonymous().post("/login", json.object().put("name", name).put("password", password).finish())
}

pub fn signed_in(name: Str) -> TestClient {
  as_user(name).with_login(try_log_in(name, "{name} password"))
}

pub data Person { id: Text, client: TestClient }

pub fn add_person(producer: TestClient, name: Str, role: Str) -> Person {
  body = json.object().put("name", name).put("password", "{name} password").put("role", role)
  Person { id: producer.post("/people", body.finish()).text_at("id"), client: signed_in(name) }
}

pub fn is_refused(reply: Reply, status: Int, code: Str) -> Bool {
  reply.status() == status and reply.text_at("error") == code
}

pub fn model_body(name: Str, agent_id: Str, hourly_cents: Int) -> Text {
  json.object().put("name", name).put("agent", agent_id).put("hourly_cents", hourly_cents).finish()
}

pub fn garment_body(steam_minutes: Int, name: Str = "A sample") -> Text {
  json.object().put("name", name).put("steam_minutes", steam_minutes).finish()
}

// One person in each role, and the ids of the agent's two models, who each earn a euro a minute.
// There is a COAT, a HAT and a SKIRT, which each take 15 minutes to steam.
pub data House {
  producer: TestClient,
  merchandiser: TestClient,
  agent: Person,
  ada: Text,
  bea: Text,
}

pub fn new_house() -> House {
  producer = signed_in("paola")
  agent = add_person(producer, "aldo", "agent")
  for code in ["COAT", "HAT", "SKIRT"] { _ = producer.put("/garments/{code}", garment_body(15)) }

  ada = producer.post("/models", model_body("Ada", agent.id, 6_000)).text_at("id")
  bea = producer.post("/models", model_body("Bea", agent.id, 6_000)).text_at("id")
  House {
    producer,
    merchandiser: add_person(producer, "marta", "merchandiser").client,
    agent,
    ada,
    bea,
  }
}

pub fn with_house(scene: fn(House)) { with_server(() => scene(new_house())) }

// The studio is open on Monday from 09:00 to 18:00.
pub fn with_open_day(scene: fn(House)) {
  with_house(house => {
    house.open(monday)
    scene(house)
  })
}

// The same, and of the COAT, HAT, JACKET and SKIRT, only the COAT is steamed, for 30 minutes.
pub fn with_rail(scene: fn(House)) {
  with_open_day(house => {
    for (code, minutes) in [("COAT", 30), ("HAT", 0), ("JACKET", 0), ("SKIRT", 0)] {
      _ = house.set_steaming(code, minutes)
    }

    scene(house)
  })
}

// Adds the garment if it's new.
pub fn House.set_steaming(self, code: Str, minutes: Int) -> Reply {
  @merchandiser.put("/garments/{code}", garment_body(minutes))
}

pub fn span(from: Str, until: Str) -> Text {
  json.object().put("from", from).put("until", until).finish()
}

pub fn House.set_free(self, model: Str, date: Str, spans: [Text]) -> Reply {
  @agent.client.put("/models/{model}/availability/{date}", `{"windows":[` + spans.join(",") + "]}")
}

const usual_launch = "2027-04-01"

// It takes 10 minutes to put on, and 15 to shoot unless `shot_minutes` is given.
pub fn outfit_body(
  name: Str,
  model: Str,
  garments: List<Text>,
  launch: Str = usual_launch,
  shot_minutes: Int? = none,
) -> Text {
  body = json.object()
    .put("name", name)
    .put("model", model)
    .put("garments", garments)
    .put("launch", launch)
  if shot_minutes is some(given) { body.put("shot_minutes", given).finish() } else { body.finish() }
}

// Returns the outfit's id. If no garments are given, it has one of its own that isn't steamed.
pub fn House.request(
  self,
  name: Str,
  model: Str,
  garments: List<Text>? = none,
  launch: Str = usual_launch,
  shot_minutes: Int? = none,
) -> Text {
  if garments is none { _ = @set_steaming(name, 0) }
  body = outfit_body(name, model, garments else [name], launch, shot_minutes)
  @merchandiser.post("/outfits", body).text_at("id")
}

// Adds a model who earns 2 euros a minute and is free at those times on Monday, and returns her id.
// She gets that many outfits with garments of their own, named like "ADA-1", and one for each
// garment that she's `wearing`, named like "ADA-HAT".
pub fn House.cast(self, name: Str, spans: [Text], outfits: Int = 0, wearing: [Str] = []) -> Text {
  model = @producer.post("/models", model_body(name, @agent.id, 12_000)).text_at("id")
  expect @set_free(model, monday, spans).status() == 200
  for number in 1..=outfits { _ = @request("{name.upper_ascii()}-{number}", model) }
  for code in wearing { _ = @request("{name.upper_ascii()}-{code}", model, [code]) }
  model
}

// Opens the studio from 09:00, with both models free all day.
pub fn House.open(self, date: Str, until: Str = "18:00") {
  expect @producer.put("/shoots/{date}", span("09:00", until)).status() == 201
  for model in [@ada, @bea] {
    expect @set_free(model, date, [span("08:00", "20:00")]).status() == 200
  }
}

pub fn House.plan(self, date: Str) -> Reply { @producer.post("/shoots/{date}/plan", `{}`) }

pub fn House.shoot(self, date: Str) -> Reply { @producer.get("/shoots/{date}") }

// Returns a day's shots, as in "Winter 09:10, Spring 09:40".
pub fn House.shots(self, date: Str) -> Text {
  day = @shoot(date)
  List
    .filled_by(
      day.int_at("shots.size"),
      i => "{day.text_at("shots.{i}.name")} {day.text_at("shots.{i}.starts")}",
    )
    .join(", ")
}

pub fn House.confirm(self, date: Str) -> Reply { @producer.post("/shoots/{date}/confirm", "") }

pub fn House.sheet(self, date: Str) -> Reply { @producer.get("/shoots/{date}/call-sheet") }

// What the house's agent sees.
pub fn House.calls_for(self, model: Str) -> Reply { @agent.client.get("/models/{model}/calls") }

pub fn left_out(planned: Reply) -> List<Text> {
  List.filled_by(
    planned.int_at("left_out.size"),
    i => "{planned.text_at("left_out.{i}.outfit")} {planned.text_at("left_out.{i}.reason")}",
  )
}

const no_improvement = `{"exchanges":0,"saved_cents":0,"is_settled":true}`

pub fn expect_no_change(first: Reply, second: Reply) {
  expect first.json_at("improvement.is_settled") == "true"
  expect second.json_at("shoot") == first.json_at("shoot") and left_out(second) == left_out(first)
  expect second.json_at("improvement") == no_improvement
}

// The plan books all that's waiting, and is settled with nothing to save. Returns its cost.
pub fn House.expect_to_book(self, date: Str, shots: Str) -> Int {
  planned = @plan(date)
  expect @shots(date) == shots and left_out(planned) == []
  expect planned.json_at("improvement") == no_improvement
  planned.int_at("shoot.cost_cents")
}

// Returns Monday's plan.
pub fn House.expect_to_settle_at(self, cost_cents: Int) -> Reply {
  planned = @plan(monday)
  expect planned.int_at("shoot.cost_cents") == cost_cents and left_out(planned) == []
  expect_no_change(planned, @plan(monday))
  planned
}

pub fn break_body(name: Str, minutes: Int, from: Str, until: Str, stops: Str? = none) -> Text {
  body =
    json.object().put("name", name).put("minutes", minutes).put("from", from).put("until", until)
  if stops is some(given) { body.put("stops", given).finish() } else { body.finish() }
}

pub fn House.add_break(self, date: Str, body: Str) -> Reply {
  @producer.post("/shoots/{date}/breaks", body)
}
