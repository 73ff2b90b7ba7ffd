import tasks
import server/scenarios { Reply, kill, start, wait }
import ./scenes { House, break_body, is_refused, left_out, monday, span, with_house, with_open_day }

with scenarios

const day_path: Text = "/shoots/{monday}"

fn House.add_lunch(self, from: Str, until: Str) -> Reply {
  @add_break(monday, break_body("Lunch", 60, from, until))
}

fn House.delete_first_break(self) -> Reply {
  @producer.delete("{day_path}/breaks/{@shoot(monday).text_at("breaks.0.id")}")
}

// Returns a shoot's or a call sheet's breaks, as in "Coffee 09:50, Lunch 12:00".
fn breaks_in(day: Reply) -> Text {
  List
    .filled_by(
      day.int_at("breaks.size"),
      i => "{day.text_at("breaks.{i}.name")} {day.text_at("breaks.{i}.starts")}",
    )
    .join(", ")
}

fn shot_times(day: Reply) -> Text {
  List.filled_by(day.int_at("shots.size"), i => day.text_at("shots.{i}.starts")).join(" ")
}

test "lunch is timed between two models, so that neither is paid through it" {
  with_open_day(house => {
    for name in ["Ada", "Bea"] { _ = house.cast(name, [span("09:00", "18:00")], outfits: 8) }
    added = house.add_lunch("12:00", "14:00")
    lunch = json.object()
      .put("id", added.text_at("breaks.0.id"))
      .put("name", "Lunch")
      .put("minutes", 60)
      .put("from", "12:00")
      .put("until", "14:00")
      .put("stops", "all")
      .put("starts", "12:00")
      .put("ends", "13:00")
    expect added.status() == 201 and added.json_at("breaks.0") == lunch.finish()
    expect is_refused(house.confirm(monday), 409, "nothing_booked")

    planned = house.expect_to_settle_at(76_000)
    expect planned.int_at("shoot.shots.size") == 16 and planned.int_at("shoot.breaks.size") == 1
    for at in 0..2 { expect planned.json_at("shoot.calls.{at}.breaks") == "[]" }
  })
}

test "a garment is steamed through lunch, and only the day's order gives no room" {
  with_open_day(house => {
    _ = house.set_steaming("COAT", 60)
    _ = house.request("A", house.cast("Ada", [span("11:35", "12:00")]), ["COAT"])
    _ = house.request("B", house.cast("Bea", [span("13:00", "13:25")]), ["COAT"])
    cleos = house.request("C", house.cast("Cleo", [span("12:00", "13:00")]))
    doras = house.request("D", house.cast("Dora", []))
    expect breaks_in(house.add_lunch("11:00", "14:00")) == "Lunch 11:00"

    planned = house.plan(monday)
    expect house.shots(monday) == "A 11:45, B 13:10"
      and breaks_in(house.shoot(monday)) == "Lunch 12:00"
    expect planned.int_at("shoot.cost_cents") == 6_000
    expect left_out(planned) == ["{cleos} no_room", "{doras} model_unavailable"]

    sheet = house.confirm(monday)
    expect sheet.text_at("movements.1.to") == "steamer"
      and sheet.text_at("movements.1.at") == "12:00"
    expect sheet.text_at("movements.2.from") == "steamer"
      and sheet.text_at("movements.2.at") == "13:00"
  })
}

test "moving lunch from between a model's shots is an exchange" {
  with_open_day(house => {
    ada = house.cast("Ada", [span("11:35", "12:00"), span("13:00", "13:25")], outfits: 2)
    _ = house.add_lunch("12:00", "14:00")
    _ = house.expect_to_settle_at(20_000)
    expect shot_times(house.shoot(monday)) == "11:45 13:10"
      and breaks_in(house.shoot(monday)) == "Lunch 12:00"

    _ = house.set_free(ada, monday, [span("11:35", "13:25")])
    planned = house.expect_to_settle_at(8_000)
    expect shot_times(house.shoot(monday)) == "11:45 12:10"
      and breaks_in(house.shoot(monday)) == "Lunch 12:25"
    expect planned.json_at("improvement") == `{"exchanges":1,"saved_cents":12000,"is_settled":true}`
  })
}

// Ada is free all day and is shot at 09:10, and then lunch is asked for. Returns the shoot.
fn House.plan_ada_then_lunch(self) -> Reply {
  _ = @cast("Ada", [span("09:00", "18:00")], outfits: 1)
  _ = @expect_to_book(monday, "ADA-1 09:10")
  added = @add_lunch("12:00", "14:00")
  expect breaks_in(added) == "Lunch 12:00"
  added
}

test "a new outfit shifts lunch, and leaves the shot that isn't in its way" {
  with_open_day(house => {
    _ = house.plan_ada_then_lunch()
    _ = house.cast("Bea", [span("12:00", "12:25")], outfits: 1)
    expect house.expect_to_book(monday, "ADA-1 09:10, BEA-1 12:10") == 6_000
    expect breaks_in(house.shoot(monday)) == "Lunch 12:25"
  })
}

test "lunch makes a confirmed model come later, but never earlier" {
  with_open_day(house => {
    ada = house.cast("Ada", [span("12:00", "12:50")], outfits: 2)
    _ = house.plan(monday)
    expect house.confirm(monday).text_at("calls.0.arrives") == "12:00"

    _ = house.set_free(ada, monday, [span("09:00", "12:50")])
    before = house.shoot(monday)
    expect is_refused(house.add_lunch("12:00", "13:30"), 409, "no_room")
    expect house.shoot(monday).body == before.body and before.text_at("status") == "confirmed"

    _ = house.set_free(ada, monday, [span("09:00", "13:50")])
    added = house.add_lunch("12:00", "13:30")
    expect added.status() == 201 and breaks_in(added) == "Lunch 12:00"
    expect shot_times(added) == "13:10 13:35" and added.int_at("cost_cents") == 8_000
    expect added.text_at("status") == "changed"
    expect breaks_in(house.sheet(monday)) == ""
    expect house.calls_for(ada).text_at("items.0.call.arrives") == "12:00"

    sheet = house.confirm(monday)
    expect sheet.int_at("revision") == 2 and sheet.json_at("breaks") == added.json_at("breaks")
    expect sheet.text_at("calls.0.arrives") == "13:00"
  })
}

test "a break needs a name, a length that fits its range, and a range within the hours" {
  with_open_day(house => {
    for body in [
      break_body("Lunch", 0, "12:00", "13:00"),
      break_body("Lunch", 61, "12:00", "13:00"),
      break_body("Lunch", 60, "13:00", "12:00"),
      break_body("Lunch", 60, "12:00", "13:00", "crew"),
      break_body(" ", 60, "12:00", "13:00"),
      break_body("x".repeat(201), 60, "12:00", "13:00"),
    ] {
      expect house.add_break(monday, body).status() == 400
    }

    for (from, until) in [("17:30", "18:30"), ("08:59", "10:00")] {
      expect is_refused(
        house.add_break(monday, break_body("Tea", 15, from, until)),
        409,
        "break_outside",
      )
    }

    expect breaks_in(house.add_break(monday, break_body("Rest", 540, "09:00", "18:00")))
      == "Rest 09:00"
  })
}

test "a model dresses during a change of set but not lunch, and deleting it moves nothing" {
  with_open_day(house => {
    _ = house.cast("Ada", [span("11:35", "13:15")], outfits: 2)
    _ = house.add_lunch("12:00", "13:00")
    first = house.plan(monday)
    expect house.shots(monday) == "ADA-1 11:45" and first.int_at("shoot.cost_cents") == 3_000
    expect first.text_at("left_out.0.reason") == "no_room"

    expect house.delete_first_break().status() == 200
    _ = house.add_break(monday, break_body("Backdrop", 60, "12:00", "13:00", "set"))
    second = house.expect_to_settle_at(18_000)
    expect shot_times(house.shoot(monday)) == "11:45 13:00"
    expect second.json_at("shoot.calls.0.breaks") == `[{"from":"12:00","until":"13:00"}]`

    deleted = house.delete_first_break()
    expect shot_times(deleted) == "11:45 13:00" and deleted.int_at("cost_cents") == 18_000
    expect house.expect_to_settle_at(8_000).json_at("improvement")
      == `{"exchanges":0,"saved_cents":10000,"is_settled":true}`
  })
}

test "a confirmed day is changed just while its breaks differ from its call sheet's" {
  with_open_day(house => {
    _ = house.cast("Ada", [span("09:00", "09:50")], outfits: 2)
    _ = house.plan(monday)
    sheet = house.confirm(monday)
    _ = house.add_break(monday, break_body("Coffee", 15, "09:00", "11:00"))
    added = house.add_break(monday, break_body("Lights", 30, "09:00", "11:00", "set"))
    expect breaks_in(added) == "Coffee 09:50, Lights 10:05"
    expect added.json_at("shots") == sheet.json_at("shots") and added.text_at("status") == "changed"

    kill()
    start([])
    expect house.shoot(monday).body == added.body
    expect is_refused(house.producer.put(day_path, span("09:00", "10:45")), 409, "break_outside")
    expect is_refused(house.producer.put(day_path, span("09:00", "09:45")), 409, "shots_outside")
    expect breaks_in(house.delete_first_break()) == "Lights 10:05"
    expect house.delete_first_break().text_at("status") == "confirmed"
    expect house.confirm(monday).body == sheet.body and sheet.int_at("revision") == 1
  })
}

test "a break that's deleted and asked for again is another break" {
  with_open_day(house => {
    first = house.plan_ada_then_lunch()
    _ = house.confirm(monday)
    _ = house.delete_first_break()
    second = house.add_lunch("12:00", "14:00")
    expect breaks_in(second) == "Lunch 12:00" and second.text_at("status") == "changed"
    expect second.text_at("breaks.0.id") != first.text_at("breaks.0.id")

    sheet = house.confirm(monday)
    expect sheet.int_at("revision") == 2 and sheet.int_at("cost_cents") == 3_000
    expect sheet.text_at("calls.0.arrives") == "09:00"
  })
}

test "a seventh break is refused for its range, then for being the seventh, and not for room" {
  with_open_day(house => {
    tea = break_body("Tea", 10, "09:00", "10:00")
    for _ in 0..6 { expect house.add_break(monday, tea).status() == 201 }

    late = break_body("Tea", 10, "17:30", "18:30")
    expect is_refused(house.add_break(monday, late), 409, "break_outside")
    expect is_refused(house.add_break(monday, tea), 409, "too_many_breaks")
  })
}

test "a day has up to six breaks, which only a producer changes, and only until it opens" {
  with_house(house => {
    (producer, path) = (house.producer, "/shoots/2027-03-02")
    _ = producer.put(path, span("09:00", "18:00"))
    tea = break_body("Tea", 10, "09:00", "18:00")
    for at in 0..6 {
      expect producer.post("{path}/breaks", tea).text_at("breaks.{at}.starts") == "09:{at}0"
    }

    expect is_refused(producer.post("{path}/breaks", tea), 409, "too_many_breaks")

    id = producer.get(path).text_at("breaks.2.id")
    for outsider in [house.agent.client, house.merchandiser] {
      expect outsider.post("{path}/breaks", tea).status() == 403
      expect outsider.delete("{path}/breaks/{id}").status() == 403
    }

    expect house.add_break(monday, tea).status() == 404
    expect producer.delete("{day_path}/breaks/{id}").status() == 404
    house.open(monday)
    expect producer.delete("{day_path}/breaks/{id}").status() == 404
    expect producer.delete("{path}/breaks/nothing").status() == 404

    wait(23h)
    expect is_refused(producer.delete("{path}/breaks/{id}"), 409, "begun")
    expect is_refused(producer.post("{path}/breaks", tea), 409, "begun")
  })
}

test "losing a shot moves no break, and canceling a draft removes its breaks" {
  with_open_day(house => {
    ada = house.cast("Ada", [span("11:35", "12:25")], outfits: 2)
    _ = house.add_lunch("12:00", "14:00")
    last = house.plan(monday).text_at("shoot.shots.1.outfit")
    expect breaks_in(house.producer.delete("{day_path}/outfits/{last}")) == "Lunch 12:25"
    expect house.set_free(ada, monday, []).int_at("released_outfits.size") == 1
    _ = house.plan(monday)
    expect breaks_in(house.shoot(monday)) == "Lunch 12:25"

    expect house.producer.delete(day_path).status() == 204
    house.open(monday)
    expect breaks_in(house.shoot(monday)) == ""
  })
}

test "an agent sees the times of the confirmed breaks that their model is paid through" {
  with_open_day(house => {
    ada = house.cast("Ada", [span("11:35", "13:25")], outfits: 2)
    _ = house.add_lunch("12:00", "13:00")
    _ = house.add_break(monday, break_body("Lights", 10, "11:35", "11:45", "set"))
    _ = house.add_break(monday, break_body("Backdrop", 10, "13:00", "13:10", "set"))
    _ = house.add_break(monday, break_body("Tea", 10, "13:25", "13:35"))
    _ = house.expect_to_settle_at(20_000)
    sheet = house.confirm(monday)
    for _ in 0..4 { _ = house.delete_first_break() }

    expect house.sheet(monday).json_at("breaks") == sheet.json_at("breaks")
    expect house.calls_for(ada).json_at("items.0.call.breaks")
      == "[{span("12:00", "13:00")},{span("13:00", "13:10")}]"
  })
}

test "a plan neither loses a break that's added meanwhile, nor brings back one that's deleted" {
  with_open_day(house => {
    _ = house.cast("Ada", [span("09:00", "18:00")], outfits: 2)
    _ = house.add_break(monday, break_body("Coffee", 10, "09:00", "09:10"))
    replies = simulate(only: [], () => tasks.map_index(3, i => match i {
      0 => house.plan(monday)
      1 => house.add_lunch("09:10", "10:10")
      else => house.delete_first_break()
    }))

    expect replies[1].status() == 201 and replies[2].status() == 200
    expect breaks_in(house.shoot(monday)) == "Lunch 09:10"
    if replies[0].status() == 200 {
      expect shot_times(house.shoot(monday)) == "10:20 10:45"
    } else {
      expect is_refused(replies[0], 409, "changed_meanwhile")
        and shot_times(house.shoot(monday)) == ""
    }
  })
}

test "whatever fails, a break that's retried is added once" {
  with_open_day(house => {
    producer = house.producer.with_header("idempotency-key", "k")
    lunch = break_body("Lunch", 60, "12:00", "15:00")
    _ = simulate(() => producer.post("{day_path}/breaks", lunch))
    expect producer.post("{day_path}/breaks", lunch).status() == 201
    expect breaks_in(house.shoot(monday)) == "Lunch 12:00"
  })
}
