import server/scenarios
import ./scenes { add_person, is_refused, model_body, with_house }

with scenarios

test "only a producer adds a model or changes their rate" {
  with_house(house => {
    body = model_body("Ada", house.agent.id, 9_000)
    for client in [house.agent.client, house.merchandiser] {
      expect client.post("/models", body).status() == 403
      expect client.put("/models/{house.ada}", body).status() == 403
    }

    expect house.producer.put("/models/nobody", body).status() == 404
    expect house.producer.put("/models/{house.ada}", body).int_at("hourly_cents") == 9_000
    expect house.producer.post("/models", model_body("Cloe", house.agent.id, -1)).status() == 400
  })
}

test "a model's agent has to be an agent" {
  with_house(house => {
    (merchandiser, gone) = (
      add_person(house.producer, "mia", "merchandiser"),
      add_person(house.producer, "gino", "agent"),
    )
    _ = house.producer.delete("/people/{gone.id}")
    for id in ["nobody", merchandiser.id, gone.id] {
      expect is_refused(
        house.producer.post("/models", model_body("Cloe", id, 1)),
        400,
        "unknown_agent",
      )
    }
  })
}

test "agents see their own models, and merchandisers see no rates" {
  with_house(house => {
    rival = add_person(house.producer, "rita", "agent")
    expect rival.client.get("/models").int_at("items.size") == 0
    _ = house.producer.put("/models/{house.bea}", model_body("Bea", rival.id, 7_000))

    own = house.agent.client.get("/models")
    expect own.int_at("items.size") == 1 and own.int_at("items.0.hourly_cents") == 6_000
    expect rival.client.get("/models").text_at("items.0.name") == "Bea"

    all = house.merchandiser.get("/models")
    expect all.int_at("items.size") == 2 and not all.contains("hourly_cents")
  })
}
