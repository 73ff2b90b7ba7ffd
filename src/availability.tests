import server/scenarios
import ./scenes { add_person, is_refused, model_body, monday, span, today, with_house }

with scenarios

test "an agent enters, replaces and clears a model's windows" {
  with_house(house => {
    path = "/models/{house.ada}/availability"
    _ = house.set_free(house.ada, monday, [span("07:00", "08:00")])
    _ = house.set_free(house.ada, monday, [
      span("14:00", "18:00"),
      span("11:00", "12:00"),
      span("09:00", "11:00"),
    ])
    _ = house.set_free(house.bea, monday, [span("09:00", "10:00")])
    listed = house.agent.client.get(path)
    expect listed.int_at("items.size") == 1
    expect listed.json_at("items.0.windows")
      == "[{span("09:00", "12:00")},{span("14:00", "18:00")}]"

    expect house.set_free(house.ada, monday, []).status() == 200
    expect house.producer.get(path).int_at("items.size") == 0
  })
}

test "a window has to run forward, on a day that isn't past" {
  with_house(house => {
    expect is_refused(house.set_free(house.ada, monday, [span("10:00", "10:00")]), 400, "backwards")
    expect house.set_free(house.ada, monday, [span("10:00", "25:00")]).status() == 400
    expect house.set_free(house.ada, "2027-02-30", []).status() == 404
    expect is_refused(house.set_free(house.ada, "2027-02-28", []), 409, "begun")
    expect house.set_free(house.ada, today, [span("00:00", "24:00")]).status() == 200
  })
}

test "nobody else sees or changes a model's availability, not even their last agent" {
  with_house(house => {
    rita = add_person(house.producer, "rita", "agent")
    _ = house.producer.put("/models/{house.ada}", model_body("Ada", rita.id, 6_000))
    path = "/models/{house.ada}/availability"
    for client in [house.agent.client, house.merchandiser] {
      expect client.get(path).status() == 404
      expect client.put("{path}/{monday}", `{"windows":[]}`).status() == 404
    }

    expect rita.client.get(path).status() == 200
  })
}
