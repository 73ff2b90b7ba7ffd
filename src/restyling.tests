// Changing an outfit's garments.
import json
import tasks
import server/scenarios { Reply, TestClient, kill, start, wait }
import ./scenes {
  House, add_person, break_body, is_refused, left_out, model_body, monday, span, with_rail,
}

with scenarios

fn restyle_as(client: TestClient, id: Str, garments: List<Text>) -> Reply {
  client.put("/outfits/{id}/garments", json.object().put("garments", garments).finish())
}

fn House.restyle(self, id: Str, garments: List<Text>) -> Reply {
  restyle_as(@merchandiser, id, garments)
}

fn House.outfit(self, id: Str) -> Reply { @merchandiser.get("/outfits/{id}") }

// Confirms a day on which Ada has just the time for one outfit of COAT, and returns its id.
fn House.confirm_coat(self) -> Text {
  id = @request("A1", @cast("Ada", [span("09:00", "09:25")]), ["COAT"])
  expect @plan(monday).status() == 200 and @confirm(monday).status() == 200
  id
}

fn movements_in(sheet: Reply) -> List<Text> {
  List.filled_by(
    sheet.int_at("movements.size"),
    i => ["at", "garment", "from", "to"]
      .map(field => sheet.text_at("movements.{i}.{field}"))
      .join(" "),
  )
}

test "a waiting outfit gets other garments, and keeps the rest and its priority" {
  with_rail(house => {
    ada = house.cast("Ada", [span("09:00", "09:25")])
    (first, second) = (house.request("A1", ada, ["COAT"]), house.request("A2", ada, ["COAT"]))
    before = house.outfit(first)
    changed = house.restyle(first, ["JACKET", "HAT"])
    expect changed.status() == 200 and changed.json_at("shoot") == "null"
    expect changed.body == before.body.replace(`["COAT"]`, `["JACKET","HAT"]`)

    planned = house.plan(monday)
    expect house.shots(monday) == "A1 09:10" and left_out(planned) == ["{second} no_room"]
    expect planned.json_at("shoot.shots.0.garments") == `["JACKET","HAT"]`
    expect planned.int_at("shoot.cost_cents") == 3_000
  })
}

test "a shoot shows new garments at once, and its call sheet when it's confirmed again" {
  with_rail(house => {
    id = house.confirm_coat()
    issued = house.sheet(monday)
    expect issued.json_at("shots.0.garments") == `["COAT"]` and issued.int_at("revision") == 1
    expect house.restyle(id, ["JACKET"]).text_at("shoot") == monday
    for _ in 0..2 {
      day = house.shoot(monday)
      expect house.shots(monday) == "A1 09:10" and day.json_at("shots.0.garments") == `["JACKET"]`
      expect day.int_at("cost_cents") == 3_000 and day.text_at("status") == "changed"
      expect house.sheet(monday).body == issued.body.replace(`"confirmed"`, `"changed"`)
      expect house.outfit(id).json_at("garments") == `["JACKET"]`
      kill()
      start([])
    }

    sheet = house.confirm(monday)
    expect sheet.int_at("revision") == 2 and sheet.text_at("calls.0.arrives") == "09:00"
    expect movements_in(sheet) == ["09:00 JACKET rail model", "09:25 JACKET model rail"]
  })
}

test "a day is changed only while its garments differ from its call sheet's" {
  with_rail(house => {
    id = house.confirm_coat()
    same = house.restyle(id, ["COAT"])
    expect same.status() == 200 and house.shoot(monday).text_at("status") == "confirmed"

    changed = restyle_as(house.producer, id, ["JACKET"])
    expect changed.text_at("requested_by") == same.text_at("requested_by")
    expect house.shoot(monday).text_at("status") == "changed"

    _ = house.restyle(id, ["COAT"])
    expect house.shoot(monday).text_at("status") == "confirmed"
      and house.sheet(monday).int_at("revision") == 1
  })
}

test "the same garments in another order change a day" {
  with_rail(house => {
    id = house.confirm_coat()
    _ = house.restyle(id, ["COAT", "HAT"])
    _ = house.confirm(monday)
    _ = house.restyle(id, ["HAT", "COAT"])
    day = house.shoot(monday)
    expect day.json_at("shots.0.garments") == `["HAT","COAT"]`
      and day.text_at("status") == "changed"
  })
}

test "a new garment's steaming time is locked, and a dropped one's is free" {
  with_rail(house => {
    id = house.confirm_coat()
    _ = house.restyle(id, ["JACKET"])
    expect is_refused(house.set_steaming("JACKET", 5), 409, "booked")
    expect house.set_steaming("COAT", 5).status() == 200

    // The call sheet was worked out with the old steaming time.
    expect house.restyle(id, ["COAT"]).status() == 200
    expect house.shoot(monday).text_at("status") == "changed"
  })
}

test "dropping a shared garment moves nothing, and the next plan closes the gap" {
  with_rail(house => {
    ada = house.cast("Ada", [span("09:00", "18:00")])
    ids = ["A1", "A2"].map(name => house.request(name, ada, ["COAT"]))
    expect house.plan(monday).int_at("shoot.cost_cents") == 14_000
    expect house.shots(monday) == "A1 09:10, A2 10:05"

    expect house.restyle(ids[1], ["JACKET"]).status() == 200
    expect house.shots(monday) == "A1 09:10, A2 10:05"
      and house.shoot(monday).int_at("cost_cents") == 14_000
    expect is_refused(house.set_steaming("COAT", 5), 409, "booked")
    expect house.expect_to_settle_at(8_000).int_at("improvement.saved_cents") == 6_000
  })
}

test "a garment that's now shared is steamed, and no time or fee changes" {
  with_rail(house => {
    (ada, bea) =
      (house.cast("Ada", [span("09:00", "09:25")]), house.cast("Bea", [span("15:00", "15:25")]))
    _ = house.request("A1", ada, ["COAT"])
    id = house.request("B1", bea, ["JACKET"])
    _ = house.add_break(monday, break_body("Lunch", 60, "12:00", "13:00"))
    expect house.plan(monday).int_at("shoot.cost_cents") == 6_000
    expect house.shots(monday) == "A1 09:10, B1 15:10"

    // She keeps the rate at which she was booked.
    _ = house.producer.put("/models/{bea}", model_body("Bea", house.agent.id, 99_000))
    before = house.shoot(monday)
    expect house.restyle(id, ["COAT"]).status() == 200
    expect house.shoot(monday).body == before.body.replace("JACKET", "COAT")

    sheet = house.confirm(monday)
    expect movements_in(sheet) == [
      "09:00 COAT rail model",
      "09:25 COAT model steamer",
      "09:55 COAT steamer rail",
      "15:00 COAT rail model",
      "15:25 COAT model rail",
    ]
    expect sheet.text_at("movements.0.model") == ada and sheet.text_at("movements.3.model") == bea
  })
}

test "a garment that another shot needs too soon is refused, and nothing changes" {
  // Bea dresses while Ada wears the coat, a minute before it's steamed, or just after.
  (dresses, fits) = each(("09:15", false), ("09:54", false), ("09:55", true))
  has_coat = each(0, 1)
  with_rail(house => {
    models = [
      house.cast("Ada", [span("09:00", "09:25")]),
      house.cast("Bea", [span(dresses, "18:00")]),
    ]
    _ = house.request("WINTER", models[has_coat], ["COAT"])
    id = house.request("SPRING", models[1 - has_coat], ["JACKET"])
    _ = house.plan(monday)
    expect house.confirm(monday).text_at("shots.1.dresses") == dresses

    (day, outfit) = (house.shoot(monday), house.outfit(id))
    changed = house.restyle(id, ["HAT", "COAT"])
    if fits {
      expect changed.status() == 200
    } else {
      expect is_refused(changed, 409, "garment_clash")
      expect house.shoot(monday).body == day.body and house.outfit(id).body == outfit.body
    }
  })
}

test "a bad list, the wrong person or a shoot that has opened changes nothing" {
  with_rail(house => {
    tomorrow = "2027-03-02"
    house.open(tomorrow)
    id = house.request("A1", house.ada, ["COAT"])
    _ = house.plan(tomorrow)
    bad_lists: List<List<Text>> = [[], ["HAT", "HAT"], ["hat"]]
    for garments in bad_lists { expect house.restyle(id, garments).status() == 400 }
    expect is_refused(house.restyle(id, ["SCARF"]), 400, "unknown_garment")

    colleague = add_person(house.producer, "mia", "merchandiser").client
    expect is_refused(restyle_as(colleague, id, ["HAT"]), 403, "not_yours")
    expect restyle_as(house.agent.client, id, ["HAT"]).status() == 403
    expect house.restyle("nothing", ["HAT"]).status() == 404

    wait(23h)
    for code in ["HAT", "COAT"] { expect is_refused(house.restyle(id, [code]), 409, "begun") }
    expect house.outfit(id).json_at("garments") == `["COAT"]`
    expect house.shoot(tomorrow).json_at("shots.0.garments") == `["COAT"]`

    _ = house.producer.delete("/shoots/{tomorrow}/outfits/{id}")
    expect house.restyle(id, ["HAT"]).status() == 200
  })
}

test "of two shots that ask for one garment at once, just one gets it" {
  with_rail(house => {
    ada = house.cast("Ada", [span("09:00", "09:50")])
    ids = ["JACKET", "HAT"].map(code => house.request(code, ada, [code]))
    _ = house.plan(monday)
    replies = simulate(only: [], () => tasks.map_index(2, i => house.restyle(ids[i], ["COAT"])))
    expect replies.count(reply => reply.status() == 200) == 1
    expect replies.count(reply => is_refused(reply, 409, "garment_clash")) == 1
    expect house.shoot(monday).body.count("COAT") == 1
  })
}

test "a plan neither books an outfit nor leaves it out by garments that changed meanwhile" {
  (changed, is_planned) = (each(0, 1), each(true, false))
  with_rail(house => {
    // There's time for both, but not for steaming the coat between them.
    ada = house.cast("Ada", [span("09:00", "09:50")])
    ids = ["A1", "A2"].map(name => house.request(name, ada, ["COAT"]))
    if is_planned { _ = house.plan(monday) }
    replies = simulate(only: [], () => tasks.map_index(2, i => {
      if i == 0 { return house.plan(monday) }
      expect house.restyle(ids[changed], ["JACKET"]).status() == 200
      house.shoot(monday)
    }))

    (planned, was_saved_first) = (replies[0], replies[1].int_at("shots.size") > 0)
    if planned.status() == 200 {
      expect was_saved_first or left_out(planned) == []
    } else {
      expect is_refused(planned, 409, "changed_meanwhile")
    }

    expect left_out(house.plan(monday)) == [] and house.shoot(monday).body.count("JACKET") == 1
  })
}

test "whatever fails, an outfit and its shot change together" {
  with_rail(house => {
    id = house.confirm_coat()
    reply = simulate(() => house.restyle(id, ["JACKET"]))
    garments = house.outfit(id).json_at("garments")
    expect house.shoot(monday).json_at("shots.0.garments") == garments
    if reply.end is :status(200) { expect garments == `["JACKET"]` }
  })
}
