import tasks
import server/scenarios { Reply, wait }
import ./scenes { House, garment_body, is_refused, model_body, monday, span, today, with_house }

with scenarios

test "a booked outfit has to be taken off before it's withdrawn" {
  with_house(house => {
    house.open(monday)
    winter = house.request("Winter", house.ada, ["COAT"], shot_minutes: 20)
    _ = house.request("Spring", house.bea, ["HAT"], shot_minutes: 20)
    _ = house.plan(monday)
    expect house.merchandiser.get("/outfits/{winter}").text_at("shoot") == monday
    expect is_refused(house.merchandiser.delete("/outfits/{winter}"), 409, "booked")

    expect house.producer.delete("/shoots/{monday}/outfits/{winter}").status() == 200
    expect house.producer.delete("/shoots/{monday}/outfits/{winter}").status() == 404
    expect house.shots(monday) == "Spring 09:30"
    expect house.merchandiser.delete("/outfits/{winter}").status() == 204
  })
}

test "a model who has to leave early loses just the shots that no longer fit" {
  with_house(house => {
    house.open(monday)
    _ = house.request("Winter", house.ada, ["COAT"], shot_minutes: 20)
    spring = house.request("Spring", house.ada, ["HAT"], shot_minutes: 20)
    _ = house.plan(monday)
    expect house.set_free(house.ada, monday, [span("09:00", "10:00")]).json_at("released_outfits")
      == "[]"
    expect house.set_free(house.ada, monday, [span("09:00", "09:59")]).text_at("released_outfits.0")
      == spring
    expect house.shots(monday) == "Winter 09:10"
    expect house.merchandiser.get("/outfits/{spring}").json_at("shoot") == "null"
  })
}

test "hours and steaming times can't change under a coming shoot" {
  with_house(house => {
    house.open(monday)
    winter = house.request("Winter", house.ada, ["COAT"])
    _ = house.request("Spring", house.bea, ["COAT"])
    _ = house.plan(monday)
    expect is_refused(
      house.producer.put("/shoots/{monday}", span("09:01", "18:00")),
      409,
      "shots_outside",
    )
    expect is_refused(house.set_steaming("COAT", 30), 409, "booked")
    expect house.merchandiser.put("/garments/COAT", garment_body(15, "Coat")).status() == 200

    // Afterward, an outfit that wasn't shot can still be freed for another day.
    wait(8 * 24h)
    expect house.set_steaming("COAT", 30).status() == 200
    expect house.producer.delete("/shoots/{monday}/outfits/{winter}").status() == 200
  })
}

// Books an outfit on today's shoot, which opens in an hour.
fn House.book_today(self, garments: List<Text>) {
  expect @producer.put("/shoots/{today}", span("11:00", "18:00")).status() == 201
  expect @set_free(@ada, today, [span("11:00", "18:00")]).status() == 200
  _ = @request("Today", @ada, garments)
  expect @plan(today).int_at("shoot.shots.size") == 1
}

test "each garment of a booked outfit keeps its steaming time" {
  with_house(house => {
    house.open(monday)
    _ = house.request("Winter", house.ada, ["SKIRT", "COAT"])
    _ = house.plan(monday)
    expect is_refused(house.set_steaming("COAT", 30), 409, "booked")
    expect house.merchandiser.get("/garments").json_at("items.0")
      == `{"code":"COAT","name":"A sample","steam_minutes":15}`
  })
}

test "a garment keeps its steaming time until today's shoot opens" {
  with_house(house => {
    house.book_today(["SKIRT", "COAT"])
    expect is_refused(house.set_steaming("SKIRT", 30), 409, "booked")
    wait(59m)
    expect is_refused(house.set_steaming("SKIRT", 30), 409, "booked")
    wait(1m)
    expect house.set_steaming("SKIRT", 30).status() == 200
  })
}

test "a garment keeps its steaming time for a later shoot, though today's has opened" {
  with_house(house => {
    house.book_today(["COAT"])
    house.open(monday)
    later = house.request("Later", house.ada, ["COAT"])
    _ = house.plan(monday)
    wait(1h)
    expect is_refused(house.plan(today), 409, "begun")
    expect is_refused(house.set_steaming("COAT", 30), 409, "booked")
    expect house.producer.delete("/shoots/{monday}/outfits/{later}").status() == 200
    expect house.set_steaming("COAT", 30).status() == 200
  })
}

test "canceling a draft frees its outfits" {
  with_house(house => {
    house.open(monday)
    winter = house.request("Winter", house.ada, ["COAT"])
    _ = house.plan(monday)
    expect house.producer.delete("/shoots/{monday}").status() == 204
    expect house.merchandiser.get("/outfits/{winter}").json_at("shoot") == "null"
  })
}

test "a plan isn't saved over a change that was made while it was worked out" {
  rival_change = each(0..3)
  with_house(house => {
    house.open(monday)
    winter = house.request("Winter", house.ada, ["COAT"])
    replies = simulate(only: [], () => tasks.map_index(2, i => match (i, rival_change) {
      (0, _) => house.plan(monday)
      (_, 0) => house.set_free(house.ada, monday, [])
      (_, 1) => house.merchandiser.delete("/outfits/{winter}")
      else => house.producer.put("/shoots/{monday}", span("09:00", "09:10"))
    }))

    expect replies[0].status() == 200 or is_refused(replies[0], 409, "changed_meanwhile")
    expect replies[1].status() is 200 | 204 | 409
    expect house.shots(monday) == if replies[1].status() == 409 { "Winter 09:10" } else { "" }
  })
}

test "a model isn't booked at a rate that changed while the plan was worked out" {
  with_house(house => {
    house.open(monday)
    _ = house.request("Winter", house.ada, ["COAT"], shot_minutes: 20)
    replies = simulate(only: [], () => tasks.map_index(2, i => {
      if i == 0 { return house.plan(monday) }
      _ = house.producer.put("/models/{house.ada}", model_body("Ada", house.agent.id, 9_000))
      house.shoot(monday)
    }))

    expect replies[0].status() == 200 or is_refused(replies[0], 409, "changed_meanwhile")

    // If she was booked by then, either request may have come first, and she keeps that rate.
    was_booked = replies[1].int_at("shots.size") > 0
    expect house.plan(monday).int_at("shoot.cost_cents")
      == if was_booked { replies[1].int_at("cost_cents") } else { 3_000 }
  })
}
