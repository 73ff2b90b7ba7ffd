import tasks
import server/scenarios { Reply, wait }
import ./scenes { House, is_refused, with_house }

with scenarios

const monday = "2027-03-08"
const tuesday = "2027-03-09"

test "a shared garment is steamed between two models" {
  with_house(house => {
    house.open(monday)
    _ = house.request("Winter", house.ada, ["COAT", "HAT"])
    _ = house.request("Spring", house.bea, ["COAT", "SKIRT"])
    expect house.merchandiser.post("/shoots/{monday}/plan", `{}`).status() == 403
    expect house.plan(tuesday).status() == 404
    expect house.plan(monday).int_at("shoot.cost_cents") == 4_000
    expect house.shots(monday) == "Winter 09:10, Spring 09:55"
  })
}

test "the order is improved, and planning again changes nothing" {
  with_house(house => {
    house.open(monday)
    for (model, code) in [(house.ada, "COAT"), (house.bea, "HAT")] {
      for garment in [code, "SKIRT"] { _ = house.request(garment, model, [garment]) }
    }

    (first, second) = (house.plan(monday), house.plan(monday))
    expect first.int_at("shoot.cost_cents") == 10_000
      and first.int_at("improvement.saved_cents") == 2_000
    expect second.json_at("shoot") == first.json_at("shoot")
    expect second.json_at("improvement") == `{"exchanges":0,"saved_cents":0,"is_settled":true}`
  })
}

test "the soonest launch gets the room, unless it's too late for it" {
  with_house(house => {
    house.open(monday, until: "09:30")
    later = house.request("Later", house.ada, ["COAT"], "2027-03-20")
    _ = house.request("Sooner", house.ada, ["COAT"], tuesday)
    _ = house.request("Asked second", house.ada, ["COAT"], tuesday)
    _ = house.request("Too late", house.ada, ["COAT"], monday)
    planned = house.plan(monday)
    expect house.shots(monday) == "Sooner 09:10" and planned.int_at("left_out.size") == 2
    expect planned.text_at("left_out.1.outfit") == later
      and planned.text_at("left_out.1.reason") == "no_room"
  })
}

fn House.plan_only(self, date: Str, ids: List<Text>) -> Reply {
  @producer.post("/shoots/{date}/plan", json.object().put("outfits", ids).finish())
}

test "a producer can choose the outfits" {
  with_house(house => {
    for date in [monday, tuesday] { house.open(date) }
    winter = house.request("Winter", house.ada, ["COAT"])
    urgent = house.request("Urgent", house.ada, ["HAT"], tuesday)
    for _ in 0..2 {
      expect house.plan_only(monday, [winter, winter]).int_at("shoot.shots.size") == 1
    }

    expect is_refused(house.plan_only(tuesday, [winter]), 409, "booked")
    expect is_refused(house.plan_only(tuesday, [urgent]), 409, "launched")
    expect is_refused(house.plan_only(tuesday, ["nothing"]), 400, "unknown_outfit")

    wait(7 * 24h)
    expect is_refused(house.plan(monday), 409, "begun")
  })
}

test "two days that are planned at once don't both get an outfit" {
  with_house(house => {
    dates = [monday, tuesday]
    for date in dates { house.open(date) }
    _ = house.request("Winter", house.ada, ["COAT"])
    replies = simulate(only: [], () => tasks.map_index(2, i => house.plan(dates[i])))
    expect replies.all(
      reply => reply.status() == 200 or is_refused(reply, 409, "changed_meanwhile")
    )
    expect house.shots(monday) + house.shots(tuesday) == "Winter 09:10"
  })
}
