import tasks
import server/scenarios { Reply, wait }
import ./state { Garment, Model, Outfit }
import ./timetable { Window }
import ./scenes {
  House, expect_no_change, is_refused, left_out, model_body, monday, span, tuesday, with_house,
  with_open_day,
}

with scenarios

test "a shared garment is steamed between two models" {
  with_house(house => {
    house.open(monday)
    _ = house.request("Winter", house.ada, ["COAT", "HAT"], shot_minutes: 20)
    _ = house.request("Spring", house.bea, ["COAT", "SKIRT"], shot_minutes: 20)
    expect house.merchandiser.post("/shoots/{monday}/plan", `{}`).status() == 403
    expect house.plan(tuesday).status() == 404
    expect house.plan(monday).int_at("shoot.cost_cents") == 4_000
    expect house.shots(monday) == "Winter 09:10, Spring 09:55"
  })
}

test "the order is improved, and planning again changes nothing" {
  with_house(house => {
    house.open(monday)
    for (model, code) in [(house.ada, "COAT"), (house.bea, "HAT")] {
      for garment in [code, "SKIRT"] {
        _ = house.request(garment, model, [garment], shot_minutes: 20)
      }
    }

    (first, second) = (house.plan(monday), house.plan(monday))
    expect first.int_at("shoot.cost_cents") == 10_000
      and first.int_at("improvement.saved_cents") == 2_000
    expect second.json_at("shoot") == first.json_at("shoot")
    expect second.json_at("improvement") == `{"exchanges":0,"saved_cents":0,"is_settled":true}`
  })
}

test "a model isn't paid through a gap in her availability if all her shots fit after it" {
  with_house(house => {
    house.open(monday)
    _ = house.set_free(house.ada, monday, [span("09:00", "09:30"), span("14:00", "18:00")])
    _ = house.request("Winter", house.ada, ["COAT"], shot_minutes: 20)
    _ = house.request("Spring", house.ada, ["HAT"], shot_minutes: 20)
    planned = house.plan(monday)
    expect planned.int_at("shoot.cost_cents") == 5_000
    expect house.shots(monday) == "Winter 14:10, Spring 14:40"
    expect_no_change(planned, house.plan(monday))
  })
}

test "the soonest launch gets the room, unless it's too late for it" {
  with_house(house => {
    house.open(monday, until: "09:30")
    later = house.request("Later", house.ada, ["COAT"], "2027-03-20")
    _ = house.request("Sooner", house.ada, ["COAT"], tuesday)
    _ = house.request("Asked second", house.ada, ["COAT"], tuesday)
    _ = house.request("Too late", house.ada, ["COAT"], monday)
    planned = house.plan(monday)
    expect house.shots(monday) == "Sooner 09:10" and planned.int_at("left_out.size") == 2
    expect planned.text_at("left_out.1.outfit") == later
      and planned.text_at("left_out.1.reason") == "no_room"
  })
}

fn House.plan_only(self, date: Str, ids: List<Text>) -> Reply {
  @producer.post("/shoots/{date}/plan", json.object().put("outfits", ids).finish())
}

test "a producer can choose the outfits" {
  with_house(house => {
    for date in [monday, tuesday] { house.open(date) }
    winter = house.request("Winter", house.ada, ["COAT"])
    urgent = house.request("Urgent", house.ada, ["HAT"], tuesday)
    for _ in 0..2 {
      expect house.plan_only(monday, [winter, winter]).int_at("shoot.shots.size") == 1
    }

    expect is_refused(house.plan_only(tuesday, [winter]), 409, "booked")
    expect is_refused(house.plan_only(tuesday, [urgent]), 409, "launched")
    expect is_refused(house.plan_only(tuesday, ["nothing"]), 400, "unknown_outfit")

    wait(7 * 24h)
    expect is_refused(house.plan(monday), 409, "begun")
  })
}

test "a plan that's retried gets its first reply, though an outfit was withdrawn since" {
  with_house(house => {
    house.open(monday, until: "09:30")
    ids = ["Winter", "Spring"].map(name => house.request(name, house.ada, ["COAT"]))
    producer = house.producer.with_header("idempotency-key", "k")
    body = json.object().put("outfits", ids).finish()
    first = producer.post("/shoots/{monday}/plan", body)
    expect house.merchandiser.delete("/outfits/{ids[1]}").status() == 204
    expect producer.post("/shoots/{monday}/plan", body).body == first.body
  })
}

test "two days that are planned at once don't both get an outfit" {
  with_house(house => {
    dates = [monday, tuesday]
    for date in dates { house.open(date) }
    _ = house.request("Winter", house.ada, ["COAT"])
    replies = simulate(only: [], () => tasks.map_index(2, i => house.plan(dates[i])))
    expect replies.all(
      reply => reply.status() == 200 or is_refused(reply, 409, "changed_meanwhile")
    )
    expect house.shots(monday) + house.shots(tuesday) == "Winter 09:10"
  })
}

test "a plan isn't saved if an outfit that it books or leaves out has other garments by then" {
  (date, hours) = (Date { year: 2027, month: 3, day: 8 }, Window { from: 540, until: 590 })
  outfit = Outfit {
    name: "Winter",
    model: "ada",
    garments: ["COAT"],
    launch: Date { ..date, month: 4 },
    dress_minutes: 10,
    shot_minutes: 15,
    requested_by: "marta",
  }

  var stored = State {}
  for code in ["COAT", "HAT"] {
    stored.garments.put(code, Garment { name: code, steam_minutes: 30 })
  }

  stored.models.put("ada", Model { name: "Ada", agent: "aldo", hourly_cents: 6_000 })
  stored.availability.put(("ada", date), [hours])
  stored.shoots.put(date, Shoot(hours))
  for id in ["first", "second"] { stored.outfits.put(id, outfit) }
  proposed = plan_from(Frozen.of(brief_for(stored, date, none, Moment.epoch())))
  expect proposed.left_out == [LeftOut { outfit: "second", reason: :no_room }]
  expect still_holds(stored, date, proposed)

  stored.outfits.put(each("first", "second"), Outfit { ..outfit, garments: ["HAT"] })
  expect save(edit stored, date, proposed) fails error.Error { status: 409, .. }
}

// The tests from here on are about days that have room for more only once they're reordered.

// The studio opens at 09:00, Bea is free until it closes, and both models earn 2 euros a minute.
fn House.open_short_day(self, until: Str, ada_until: Str) {
  @open(monday, until)
  for (model, name, leaves) in [(@ada, "Ada", ada_until), (@bea, "Bea", until)] {
    expect @producer.put("/models/{model}", model_body(name, @agent.id, 12_000)).status() == 200
    expect @set_free(model, monday, [span("09:00", leaves)]).status() == 200
  }
}

// Requests A1, B1, B2 and A2, and returns their ids.
fn House.request_two_each(self, a2_launch: Str = "2027-04-01") -> List<Text> {
  [
    @request("A1", @ada),
    @request("B1", @bea),
    @request("B2", @bea),
    @request("A2", @ada, launch: a2_launch),
  ]
}

// Returns the names of the outfits that a plan booked, in alphabetical order.
fn booked(planned: Reply) -> Text {
  List
    .filled_by(planned.int_at("shoot.shots.size"), i => planned.text_at("shoot.shots.{i}.name"))
    .sorted()
    .join(" ")
}

test "room that a reordering makes is used by the same plan" {
  with_house(house => {
    house.open_short_day("11:00", ada_until: "09:50")
    _ = house.request_two_each()
    planned = house.plan(monday)
    expect booked(planned) == "A1 A2 B1 B2" and left_out(planned) == []
    for (at, starts) in [(0, "09:10"), (1, "09:35")] {
      expect planned.text_at("shoot.shots.{at}.model") == house.ada
      expect planned.text_at("shoot.shots.{at}.starts") == starts
    }

    expect planned.int_at("shoot.cost_cents") == 16_000
    expect_no_change(planned, house.plan(monday))
  })
}

test "room that a reordering makes is used for a chosen list" {
  with_house(house => {
    house.open_short_day("11:00", ada_until: "09:50")
    ids = house.request_two_each()
    planned = house.plan_only(monday, ids)
    expect booked(planned) == "A1 A2 B1 B2" and planned.int_at("shoot.cost_cents") == 16_000
    expect_no_change(planned, house.plan_only(monday, ids))
  })
}

test "room that a reordering makes around a shared garment is used" {
  with_house(house => {
    house.open_short_day("11:05", ada_until: "11:05")
    _ = house.request("B1", house.bea, ["COAT"])
    _ = house.request("B2", house.bea)
    _ = house.request("B3", house.bea)
    _ = house.request("A1", house.ada)
    _ = house.request("B4", house.bea, ["COAT"])
    _ = house.request("A2", house.ada, ["COAT"])
    planned = house.plan(monday)
    expect booked(planned) == "A1 A2 B1 B2 B3 B4" and planned.int_at("shoot.cost_cents") == 28_000
  })
}

test "room that a reordering makes goes to the soonest launch" {
  with_house(house => {
    house.open_short_day("11:00", ada_until: "09:50")
    a2 = house.request_two_each(a2_launch: "2027-05-01")[3]
    _ = house.request("A3", house.ada, launch: "2027-04-15")
    planned = house.plan(monday)
    expect booked(planned) == "A1 A3 B1 B2" and planned.int_at("shoot.cost_cents") == 16_000
    expect left_out(planned) == ["{a2} no_room"]
  })
}

test "room that a reordering makes goes to the first of a chosen list" {
  with_house(house => {
    house.open_short_day("11:00", ada_until: "09:50")
    ids = house.request_two_each(a2_launch: "2027-05-01")
    a3 = house.request("A3", house.ada, launch: "2027-04-15")
    planned = house.plan_only(monday, ids + [a3])
    expect booked(planned) == "A1 A2 B1 B2" and left_out(planned) == ["{a3} no_room"]
  })
}

test "an outfit that misses by a minute has no room, however often it's planned" {
  with_house(house => {
    house.open_short_day("11:00", ada_until: "09:49")
    a2 = house.request_two_each()[3]
    cleo = house.producer.post("/models", model_body("Cleo", house.agent.id, 12_000)).text_at("id")
    c1 = house.request("C1", cleo)
    planned = house.plan(monday)
    expect booked(planned) == "A1 B1 B2" and planned.int_at("shoot.cost_cents") == 11_000
    expect left_out(planned) == ["{a2} no_room", "{c1} model_unavailable"]
    expect_no_change(planned, house.plan(monday))
  })
}

test "a confirmed day makes room by calling a model later" {
  with_house(house => {
    house.open_short_day("11:00", ada_until: "09:50")
    _ = house.plan_only(monday, copy house.request_two_each()[..3])
    sheet = house.confirm(monday)
    expect sheet.text_at("calls.0.arrives") == "09:00" and sheet.text_at("calls.0.name") == "Ada"
    expect sheet.text_at("calls.1.arrives") == "09:15"

    planned = house.plan(monday)
    expect booked(planned) == "A1 A2 B1 B2" and planned.int_at("shoot.cost_cents") == 16_000
    expect planned.text_at("shoot.status") == "changed"
    expect planned.text_at("shoot.calls.0.name") == "Ada"
    expect planned.text_at("shoot.calls.0.arrives") == "09:00"
    expect planned.text_at("shoot.calls.1.arrives") >= "09:40"
  })
}

// Ada has to wait for the coat that Bea wears, and misses by a minute. Each of these gives her that
// minute. Besides these, room depends only on the shoot itself.
type Relief = own_availability | other_availability | steaming

fn House.relieve(self, relief: Relief) -> Reply {
  match relief {
    :own_availability => @set_free(@ada, monday, [span("09:00", "10:06")])
    :other_availability => @set_free(@bea, monday, [span("09:00", "09:30")])
    :steaming => @set_steaming("COAT", 14)
  }
}

test "whatever makes room while a day is planned, the plan doesn't say that there's none" {
  relief = each(Relief.all)
  with_house(house => {
    house.open_short_day("11:00", ada_until: "10:05")
    _ = house.set_free(house.bea, monday, [span("09:01", "09:30")])
    _ = house.request("B1", house.bea, ["COAT"])
    _ = house.request("A1", house.ada, ["COAT"])
    replies = simulate(only: [], () => tasks.map_index(2, i => {
      if i == 0 { return house.plan(monday) }
      _ = house.relieve(relief)
      house.shoot(monday)
    }))

    (planned, was_saved_first) = (replies[0], replies[1].int_at("shots.size") > 0)
    if planned.status() == 200 {
      expect was_saved_first or booked(planned) == "A1 B1"
    } else {
      expect is_refused(planned, 409, "changed_meanwhile") and house.shots(monday) == ""
      expect booked(house.plan(monday)) == "A1 B1"
    }
  })
}

// The tests from here on are about days that get cheaper only if all of a model's shots move.

test "all of a model's shots move after the gap in her day, and behind another model" {
  with_open_day(house => {
    _ = house.cast("Ada", [span("09:00", "14:00")], outfits: 1)
    _ = house.cast("Bea", [span("09:00", "10:00"), span("13:00", "18:00")], outfits: 3)
    _ = house.expect_to_settle_at(16_000)
  })
}

test "three models, one with a gap, get the cheapest day" {
  with_open_day(house => {
    _ = house.cast("Ada", [span("09:00", "18:00")], outfits: 3)
    _ = house.cast("Bea", [span("09:00", "11:00"), span("13:00", "18:00")], outfits: 5)
    _ = house.cast("Cleo", [span("09:00", "14:00")], outfits: 4)
    _ = house.expect_to_settle_at(54_000)
  })
}

test "four models, two with a gap and one who comes late, get the cheapest day" {
  with_open_day(house => {
    _ = house.cast("Ada", [span("09:00", "14:00"), span("17:00", "18:00")], outfits: 6)
    _ = house.cast("Bea", [span("13:00", "18:00")], outfits: 3)
    _ = house.cast("Cleo", [span("09:00", "11:00"), span("13:00", "18:00")], outfits: 7)
    _ = house.cast("Dora", [span("09:00", "18:00")], outfits: 3)
    _ = house.expect_to_settle_at(87_000)
  })
}

test "four models, two with a gap and two free all day, get the cheapest day" {
  with_open_day(house => {
    _ = house.cast("Ada", [span("09:00", "18:00")], outfits: 4)
    _ = house.cast("Bea", [span("09:00", "18:00")], outfits: 5)
    _ = house.cast("Cleo", [span("09:00", "11:00"), span("13:00", "18:00")], outfits: 5)
    _ = house.cast("Dora", [span("09:00", "15:00"), span("16:00", "18:00")], outfits: 6)
    _ = house.expect_to_settle_at(92_000)
  })
}

test "moving a model's shots on a confirmed day calls nobody earlier" {
  with_open_day(house => {
    ada = house.cast("Ada", [span("12:45", "14:00")], outfits: 1)
    bea = house.cast("Bea", [span("09:00", "10:00")], outfits: 2)
    _ = house.plan(monday)
    expect house.confirm(monday).int_at("cost_cents") == 11_000

    _ = house.set_free(ada, monday, [span("09:00", "14:00")])
    _ = house.set_free(bea, monday, [span("09:00", "10:00"), span("13:00", "18:00")])
    _ = house.request("BEA-3", bea)
    planned = house.expect_to_settle_at(16_000)
    expect planned.text_at("shoot.status") == "changed"
    for at in 0..2 {
      earliest = if planned.text_at("shoot.calls.{at}.name") == "Ada" { "12:45" } else { "13:00" }
      expect planned.text_at("shoot.calls.{at}.arrives") >= earliest
    }
  })
}
