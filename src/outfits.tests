import server/scenarios { day, wait }
import ./scenes { add_person, is_refused, outfit_body, with_house }

with scenarios

test "outfits are listed by launch date, until they launch" {
  with_house(house => {
    _ = house.request("Spring", house.ada, ["SKIRT"])
    winter = house.request("Winter", house.bea, ["COAT", "HAT"], "2027-03-02")
    expect house.producer.get("/outfits").text_at("items.0.name") == "Winter"
    expect house.agent.client.get("/outfits").status() == 403

    wait(day)
    expect house.producer.get("/outfits").int_at("items.size") == 1
    expect house.producer.get("/outfits/{winter}").json_at("garments") == `["COAT","HAT"]`
  })
}

test "an outfit needs a known model, known garments and a launch to come" {
  with_house(house => {
    client = house.merchandiser
    expect is_refused(
      client.post("/outfits", outfit_body("A", "nobody", ["HAT"])),
      400,
      "unknown_model",
    )
    expect is_refused(
      client.post("/outfits", outfit_body("A", house.ada, ["HAT"], "2027-03-01")),
      400,
      "launched",
    )

    unknown = client.post("/outfits", outfit_body("A", house.ada, ["HAT", "CAPE"]))
    expect is_refused(unknown, 400, "unknown_garment") and unknown.text_at("field") == "garments[1]"
    expect client.post("/outfits", outfit_body("A", house.ada, [])).status() == 400
    expect client.post("/outfits", outfit_body("A", house.ada, ["HAT", "HAT"])).status() == 400
  })
}

test "an outfit is withdrawn by whoever requested it, or by a producer" {
  with_house(house => {
    colleague = add_person(house.producer, "mia", "merchandiser").client
    for client in [house.merchandiser, house.producer] {
      id = house.request("Winter", house.ada, ["COAT"])
      expect is_refused(colleague.delete("/outfits/{id}"), 403, "not_yours")
      expect client.delete("/outfits/{id}").status() == 204
      expect client.get("/outfits/{id}").status() == 404
    }
  })
}
