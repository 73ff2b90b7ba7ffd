import tasks
import server/scenarios { Reply, kill, start, wait }
import ./scenes {
  House, add_person, break_body, garment_body, is_refused, model_body, monday, span, tuesday,
  with_house,
}

with scenarios

// Ada and then Bea wear the coat. Returns the id of Ada's outfit.
fn House.plan_coats(self) -> Text {
  @open(monday)
  winter = @request("Winter", @ada, ["COAT"], shot_minutes: 20)
  _ = @request("Spring", @bea, ["COAT"], shot_minutes: 20)
  expect @plan(monday).status() == 200
  winter
}

test "confirming a day gives its arrivals, garment movements and cost" {
  with_house(house => {
    _ = house.plan_coats()
    expect house.sheet(monday).status() == 404
    expect house.merchandiser.post("/shoots/{monday}/confirm", "").status() == 403

    sheet = house.confirm(monday)
    expect sheet.text_at("calls.0.name") == "Ada" and sheet.text_at("calls.0.arrives") == "09:00"
    expect sheet.text_at("calls.1.arrives") == "09:45"
      and sheet.json_at("calls.1.paid") == span("09:55", "10:15")
    expect sheet.int_at("calls.1.fee_cents") == 2_000 and sheet.int_at("cost_cents") == 4_000
    expect List.filled_by(
      sheet.int_at("movements.size"),
      i => "{sheet.text_at("movements.{i}.at")} {sheet.text_at("movements.{i}.to")}",
    ) == ["09:00 model", "09:30 steamer", "09:45 rail", "09:45 model", "10:15 rail"]

    // Neither a new rate, a restart nor a second confirmation changes it.
    _ = house.producer.put("/models/{house.ada}", model_body("Ada", house.agent.id, 9_000))
    kill()
    start([])
    expect house.confirm(monday).body == sheet.body
    expect house.sheet(monday).body == sheet.body
  })
}

test "a call sheet's JSON names each garment, and stays as issued while the day changes" {
  with_house(house => {
    winter = house.plan_coats()
    _ = house.confirm(monday)
    _ = house.producer.delete("/shoots/{monday}/outfits/{winter}")

    sheet = house.sheet(monday)
    steamed = json.object()
      .put("at", "09:30")
      .put("garment", "COAT")
      .put("from", "model")
      .put("to", "steamer")
      .put("outfit", winter)
      .put("model", house.ada)
    expect sheet.json_at("movements.1") == steamed.finish() and sheet.int_at("movements.size") == 5
    expect sheet.int_at("shots.size") == 2 and sheet.int_at("cost_cents") == 4_000
    expect house.shoot(monday).int_at("cost_cents") == 2_000
  })
}

test "an empty day isn't confirmed, and nor is one that has begun" {
  with_house(house => {
    house.open(tuesday)
    expect is_refused(house.confirm(tuesday), 409, "nothing_booked")
    _ = house.plan_coats()
    wait(7 * 24h)
    expect is_refused(house.confirm(monday), 409, "begun")
  })
}

test "a model isn't called earlier when the morning frees up" {
  with_house(house => {
    winter = house.plan_coats()
    _ = house.confirm(monday)
    _ = house.producer.delete("/shoots/{monday}/outfits/{winter}")
    _ = house.merchandiser.delete("/outfits/{winter}")
    _ = house.request("Summer", house.bea, ["HAT"])
    _ = house.plan(monday)

    stale = house.sheet(monday)
    expect stale.text_at("status") == "changed" and stale.int_at("calls.size") == 2
    sheet = house.confirm(monday)
    expect sheet.int_at("revision") == 2 and sheet.int_at("calls.size") == 1
    expect sheet.text_at("calls.0.arrives") == "09:45"
    expect house.shots(monday) == "Spring 09:55, Summer 10:25"
  })
}

test "emptying a confirmed day is no way round its arrivals" {
  with_house(house => {
    _ = house.plan_coats()
    _ = house.confirm(monday)
    for model in [house.ada, house.bea] { _ = house.set_free(model, monday, []) }
    expect house.confirm(monday).int_at("cost_cents") == 0
    expect is_refused(house.producer.delete("/shoots/{monday}"), 409, "confirmed")

    _ = house.set_free(house.bea, monday, [span("09:00", "10:14")])
    expect house.plan(monday).text_at("left_out.1.reason") == "model_unavailable"
    _ = house.set_free(house.bea, monday, [span("09:00", "10:15")])
    expect house.plan(monday).text_at("shoot.calls.0.arrives") == "09:45"
  })
}

test "an agent sees their own models' confirmed calls, and when one is dropped" {
  with_house(house => {
    (agent, path) = (house.agent.client, "/models/{house.ada}/calls")
    winter = house.plan_coats()
    expect agent.get(path).int_at("items.size") == 0
    _ = house.confirm(monday)
    expect agent.get(path).text_at("items.0.call.arrives") == "09:00"
    expect not agent.get(path).contains(house.bea)
    expect add_person(house.producer, "rita", "agent").client.get(path).status() == 404
    expect agent.get("/shoots/{monday}/call-sheet").status() == 403

    _ = house.producer.delete("/shoots/{monday}/outfits/{winter}")
    _ = house.confirm(monday)
    expect agent.get(path).json_at("items.0.call") == "null"
  })
}

test "a confirmation isn't lost to a plan that's made at the same time" {
  with_house(house => {
    _ = house.plan_coats()
    _ = house.request("Summer", house.bea, ["HAT"])
    replies = simulate(only: [], () => tasks.map_index(2, i => if i == 0 {
      house.confirm(monday)
    } else {
      house.plan(monday)
    }))

    expect replies[1].status() == 200 or is_refused(replies[1], 409, "changed_meanwhile")
    expect house.sheet(monday).json_at("calls") == replies[0].json_at("calls")
  })
}

// Ada is free all day, earns 2 euros a minute, and has one outfit named Hat. Returns its id and the
// call sheet.
fn House.confirm_hat(self) -> (Text, Reply) {
  @open(monday)
  @rename(@ada, "Ada")
  hat = @request("Hat", @ada, ["HAT"])
  _ = @expect_to_book(monday, "Hat 09:10")
  (hat, @confirm(monday))
}

fn House.rename(self, model: Str, name: Str) {
  expect @producer.put("/models/{model}", model_body(name, @agent.id, 12_000)).status() == 200
}

test "a call sheet keeps the names of a renamed model and a withdrawn outfit" {
  with_house(house => {
    (hat, issued) = house.confirm_hat()
    expect issued.text_at("calls.0.name") == "Ada" and issued.text_at("shots.0.name") == "Hat"
    expect issued.int_at("revision") == 1

    house.rename(house.ada, "Carla")
    _ = house.producer.delete("/shoots/{monday}/outfits/{hat}")
    expect house.merchandiser.delete("/outfits/{hat}").status() == 204
    for _ in 0..2 {
      expect house.sheet(monday).body == issued.body.replace(`"confirmed"`, `"changed"`)
      expect house.calls_for(house.ada).text_at("items.0.call.name") == "Ada"
      kill()
      start([])
    }
  })
}

test "a model's new name reaches the call sheet only in a new revision" {
  with_house(house => {
    (_, issued) = house.confirm_hat()
    house.rename(house.ada, "Carla")
    day = house.shoot(monday)
    expect day.text_at("calls.0.name") == "Carla" and day.text_at("status") == "confirmed"
    expect house.sheet(monday).body == issued.body

    second = house.confirm(monday)
    expect second.int_at("revision") == 2 and second.text_at("calls.0.name") == "Carla"
    expect second.text_at("calls.0.arrives") == "09:00"
      and second.int_at("calls.0.fee_cents") == 3_000
    agents = house.calls_for(house.ada)
    expect agents.int_at("items.0.revision") == 2 and agents.text_at("items.0.call.name") == "Carla"
    expect house.confirm(monday).body == second.body
  })
}

test "a name that's changed back, or one that isn't on the sheet, makes no new revision" {
  with_house(house => {
    (_, issued) = house.confirm_hat()
    for name in ["Carla", "Ada"] { house.rename(house.ada, name) }
    house.rename(house.bea, "Dora")
    expect house.confirm(monday).body == issued.body and issued.int_at("revision") == 1
  })
}

test "an outfit that's confirmed on another day is on both sheets, until the first is confirmed" {
  with_house(house => {
    (hat, _) = house.confirm_hat()
    _ = house.producer.delete("/shoots/{monday}/outfits/{hat}")
    house.open(tuesday)
    _ = house.expect_to_book(tuesday, "Hat 09:10")
    _ = house.confirm(tuesday)
    for (date, status) in [(monday, "changed"), (tuesday, "confirmed")] {
      sheet = house.sheet(date)
      expect sheet.text_at("shots.0.outfit") == hat and sheet.text_at("status") == status
    }

    expect house.merchandiser.get("/outfits/{hat}").text_at("shoot") == tuesday

    emptied = house.confirm(monday)
    expect emptied.int_at("revision") == 2 and emptied.json_at("shots") == "[]"
    expect emptied.int_at("cost_cents") == 0
    agents = house.calls_for(house.ada)
    expect agents.json_at("items.0.call") == "null"
    expect agents.text_at("items.1.call.arrives") == "09:00"
  })
}

test "a model's new agent sees her call, at the fee that the old one agreed" {
  with_house(house => {
    _ = house.confirm_hat()
    rita = add_person(house.producer, "rita", "agent")
    _ = house.producer.put("/models/{house.ada}", model_body("Ada", rita.id, 24_000))

    ritas = rita.client.get("/models/{house.ada}/calls")
    expect ritas.int_at("items.0.revision") == 1 and ritas.int_at("items.0.call.fee_cents") == 3_000
    expect ritas.text_at("items.0.call.arrives") == "09:00"
    expect house.calls_for(house.ada).status() == 404
    expect house.shoot(monday).text_at("status") == "confirmed"
  })
}

// Each kind of edit to what a call sheet was made from.
type Edit =
  | rename
  | raise
  | withdraw
  | restyle
  | resteam
  | release
  | lengthen
  | add_break
  | plan
  | confirm

// Some are refused, depending on the edits before them.
fn House.make(self, change: Edit, number: Int, outfit: Str) -> Reply {
  day = "/shoots/{monday}"
  match change {
    :rename => @producer.put("/models/{@ada}", model_body("Ada {number}", @agent.id, 6_000))
    :raise => @producer.put("/models/{@bea}", model_body("Bea", @agent.id, 7_000 + number))
    :withdraw => {
      _ = @producer.delete("{day}/outfits/{outfit}")
      @merchandiser.delete("/outfits/{outfit}")
    }
    :restyle => @merchandiser.put("/outfits/{outfit}/garments", `{"garments":["HAT"]}`)
    :resteam => @producer.put("/garments/COAT", garment_body(5, "A cape"))
    :release => @set_free(@bea, monday, [])
    :lengthen => @producer.put(day, span("08:00", "19:00"))
    :add_break => @add_break(monday, break_body("Tea", 10, "09:00", "11:00"))
    :plan => @plan(monday)
    :confirm => @confirm(monday)
  }
}

// Returns the call sheet, whatever its status, and the calls that the agent sees.
fn House.copies(self) -> List<Text> {
  sheet = @sheet(monday).body.replace(`"changed"`, `"confirmed"`)
  [sheet, @calls_for(@ada).body, @calls_for(@bea).body]
}

test "whatever is edited, a call sheet and its calls change only with a new revision" (
  edits: [Edit; 8],
) {
  with_house(house => {
    winter = house.plan_coats()
    var revision = house.confirm(monday).int_at("revision"), issued = house.copies()
    for number, change in edits {
      reply = house.make(change, number, winter)
      if change is :confirm and reply.int_at("revision") > revision {
        (revision, issued) = (reply.int_at("revision"), house.copies())
      }

      expect house.copies() == issued
    }
  })
}
