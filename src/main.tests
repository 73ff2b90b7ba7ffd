// Tests of the whole server: failures, access to every route, and generated requests.
import tasks
import server/access_test { Customer }
import server/request_search
import server/scenarios { Reply }
import ./scenes {
  House, add_person, break_body, garment_body, model_body, monday, outfit_body, signed_in, span,
  with_house, with_server,
}

with scenarios

fn House.request_once(self) -> Reply {
  @merchandiser.with_header("idempotency-key", "k")
    .post("/outfits", outfit_body("Spring", @bea, ["COAT"], shot_minutes: 20))
}

// This runs many times, each with a different crash, power loss or disk fault.
test "whatever fails, a confirmed arrival stands and a retry books nothing twice" {
  with_house(house => {
    house.open(monday)
    _ = house.request("Winter", house.ada, ["COAT"], shot_minutes: 20)
    sheet = simulate(() => {
      _ = house.request_once()
      _ = house.plan(monday)
      house.confirm(monday)
    })

    if sheet.end is :status(200) { expect house.sheet(monday).body == sheet.body }

    expect house.request_once().status() == 201 and house.plan(monday).status() == 200
    expect house.confirm(monday).int_at("cost_cents") == 4_000
    expect house.shots(monday) == "Winter 09:10, Spring 09:55"
  })
}

// A customer is an agent, with a model who is called on a day of their own.
fn set_up_agent(name: Str) -> Customer {
  producer = signed_in("paola")
  (agent, spare) =
    (add_person(producer, name, "agent"), add_person(producer, "{name}-spare", "agent"))
  merchandiser = add_person(
    producer,
    "buyer-{producer.get("/people").int_at("items.size")}",
    "merchandiser",
  ).client
  date = "2027-03-{10 + producer.get("/shoots").int_at("items.size")}"

  model = producer.post("/models", model_body("{name} model", agent.id, 6_000)).text_at("id")
  _ = producer.put("/models/{model}", model_body("{name} model", agent.id, 7_000))
  _ = agent.client.put(
    "/models/{model}/availability/{date}",
    `{"windows":[` + span("09:00", "12:00") + "]}",
  )
  _ = producer.post("/models", model_body("{name} spare's model", spare.id, 6_000))
  for code in ["COAT", "HAT"] { _ = merchandiser.put("/garments/{code}", garment_body(15)) }

  ids = List.filled_by(
    3,
    _ => merchandiser.post(
      "/outfits",
      outfit_body("Winter", model, ["COAT", "HAT"], shot_minutes: 20),
    ).text_at("id"),
  )

  _ = merchandiser.put("/outfits/{ids[2]}/garments", `{"garments":["HAT","COAT"]}`)
  _ = producer.put("/shoots/2027-05-01", span("09:00", "10:00"))
  _ = producer.delete("/shoots/2027-05-01")
  _ = producer.put("/shoots/{date}", span("09:00", "12:00"))
  _ = producer.post("/shoots/{date}/plan", `{}`)
  _ = producer.post("/shoots/{date}/breaks", break_body("Coffee", 10, "09:20", "11:00"))
  tea = producer.post("/shoots/{date}/breaks", break_body("Tea", 5, "11:00", "12:00", "set"))
  _ = producer.delete("/shoots/{date}/breaks/{tea.text_at("breaks.1.id")}")
  _ = producer.post("/shoots/{date}/confirm", "")
  _ = producer.put("/outfits/{ids[1]}/garments", `{"garments":["HAT"]}`)
  _ = producer.delete("/shoots/{date}/outfits/{ids[0]}")
  _ = producer.post("/shoots/{date}/plan", `{}`)

  Customer {
    people: [agent.client],
    staff: [producer, merchandiser],
    staff_only: [
      "/people/*", "/garments/*", "/outfits/*", "/shoots/*", "POST /models", "PUT /models/:id",
    ],
    refused: [(merchandiser, "/people/*"), (merchandiser, "/shoots/*")],
    leavers: [(spare.client, producer.new_request("DELETE", "/people/{spare.id}", ""))],
  }
}

test "each route keeps agents apart" {
  set_time_limit(5m)

  // A date is nobody's own, and any agent may say that their model is free on it.
  access_test.run(with_server, set_up_agent, [
    :shared_input("PUT /models/:id/availability/:date", "date"),
  ])
}

// This fails if a request breaks a rule in state.stet, causes a panic or gets a 500.
test "no sequence of requests breaks a rule" (seed: request_search.Seed) {
  set_time_limit(5m)
  request_search.run(with_server, seed, set_up_agent)
}
