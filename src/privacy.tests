// Each scene is played twice, with one secret changed. An outsider then tries every route, and has
// to be sent the same bytes both times.
import server/scenarios { anonymous }
import server/two_worlds
import ./scenes {
  House, add_person, break_body, model_body, monday, new_house, outfit_body, span, tuesday,
  with_server,
}

with scenarios

fn House.confirm_a_day(self, date: Str) {
  @open(date)
  _ = @request("Winter", @ada, ["COAT"])
  _ = @request("Spring", @bea, ["COAT"])
  expect @plan(date).status() == 200 and @confirm(date).status() == 200
}

test "a merchandiser can't tell what a model earns" {
  two_worlds.run(with_server, worlds => {
    house = new_house()
    path = "/models/{house.ada}"
    _ = worlds.secretly_either(
      owner: house.producer,
      outsiders: [house.merchandiser, anonymous()],
      () => house.producer.put(path, model_body("Ada", house.agent.id, 7_000)),
      () => house.producer.put(path, model_body("Ada", house.agent.id, 900_000)),
    )
    house.confirm_a_day(monday)
    expect house.merchandiser.delete("/shoots/{monday}").status() == 403
    expect anonymous().delete("/shoots/{monday}").status() == 401
    worlds.also_get(["/models?limit=1"])
  })
}

test "an agent can't tell that another has a model, or when she works" {
  two_worlds.run(with_server, worlds => {
    house = new_house()
    rita = add_person(house.producer, "rita", "agent")
    _ = worlds.secretly(owner: rita.client, outsiders: [house.agent.client, anonymous()], () => {
      added = house.producer.post("/models", model_body("Cloe", rita.id, 7_000))
      cloe = added.text_at("id")
      _ = rita.client.put(
        "/models/{cloe}/availability/{tuesday}",
        `{"windows":[` + span("09:00", "12:00") + "]}",
      )
      _ = house.merchandiser.post("/outfits", outfit_body("Summer", cloe, ["HAT"]))
      _ = house.producer.put("/shoots/{tuesday}", span("09:00", "18:00"))
      _ = house.plan(tuesday)
      expect house.confirm(tuesday).int_at("calls.size") == 1
      added
    })

    _ = house.producer.post("/models", model_body("Dora", house.agent.id, 6_000))
    house.confirm_a_day(monday)
    worlds.also_get(["/models?limit=1", "/models?limit=2", "/models/{house.ada}/calls?limit=1"])
  })
}

test "an agent can't tell a break's name, its range or what it stops" {
  two_worlds.run(with_server, worlds => {
    house = new_house()
    house.open(monday)
    _ = house.set_free(house.ada, monday, [span("11:30", "12:00"), span("13:00", "13:30")])
    for code in ["COAT", "HAT"] { _ = house.request(code, house.ada, [code], shot_minutes: 20) }
    _ = house.plan(monday)
    _ = worlds.secretly_either(
      owner: house.producer,
      outsiders: [house.agent.client, anonymous()],
      () => house.add_break(monday, break_body("Lunch", 60, "12:00", "13:00")),
      () => house.add_break(monday, break_body("Backdrop", 60, "11:00", "15:00", "set")),
    )
    expect house.confirm(monday).int_at("calls.0.breaks.size") == 1
    expect house.agent.client.delete("/shoots/{monday}").status() == 403
    expect anonymous().delete("/shoots/{monday}").status() == 401
  })
}
