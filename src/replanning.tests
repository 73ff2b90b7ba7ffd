// Scenes in which a day is planned again, and what's booked has to stay where it can.
import server/scenarios { Reply }
import ./scenes { House, expect_no_change, left_out, monday, span, with_open_day, with_rail }

with scenarios

// The plan books all that's waiting, and is settled.
fn House.expect_plan(self, shots: Str, cost_cents: Int, saved_cents: Int) -> Reply {
  planned = @plan(monday)
  expect @shots(monday) == shots and left_out(planned) == []
  expect planned.int_at("shoot.cost_cents") == cost_cents
  expect planned.int_at("improvement.saved_cents") == saved_cents
  expect_no_change(planned, @plan(monday))
  planned
}

test "an outfit that fits with nothing moved doesn't upset the day" {
  with_rail(house => {
    ada = house.cast("Ada", [span("16:00", "17:15")], wearing: ["HAT", "HAT", "HAT"])
    bea = house.cast("Bea", [span("09:00", "09:50")], wearing: ["JACKET", "JACKET"])
    cleo = house.cast("Cleo", [span("15:45", "16:10")], wearing: ["SKIRT"])
    _ = house.expect_to_settle_at(24_000)
    booked = "BEA-JACKET 09:10, BEA-JACKET 09:35, CLEO-SKIRT 15:55, "
      + "ADA-HAT 16:10, ADA-HAT 16:35, ADA-HAT 17:00"
    expect house.shots(monday) == booked

    adas = [span("09:00", "10:00"), span("12:00", "13:00"), span("16:00", "18:00")]
    _ = house.set_free(ada, monday, adas)
    _ = house.set_free(bea, monday, [span("09:00", "11:00"), span("14:00", "17:00")])
    _ = house.set_free(cleo, monday, [span("10:00", "17:00")])
    _ = house.request("ADA-HAT", ada, ["HAT"])
    _ = house.expect_plan("{booked}, ADA-HAT 17:25", cost_cents: 29_000, saved_cents: 0)
  })
}

// Ada is free all day, and is confirmed for 09:10. Returns her id.
fn House.confirm_ada(self) -> Text {
  ada = @cast("Ada", [span("09:00", "18:00")], wearing: ["SKIRT"])
  _ = @expect_plan("ADA-SKIRT 09:10", cost_cents: 3_000, saved_cents: 0)
  expect @confirm(monday).status() == 200
  ada
}

test "a confirmed shot isn't postponed for an outfit that fits without that" {
  with_rail(house => {
    ada = house.confirm_ada()
    _ = house.cast("Bea", [span("17:35", "18:00")], wearing: ["JACKET"])
    _ = house.expect_plan("ADA-SKIRT 09:10, BEA-JACKET 17:45", cost_cents: 6_000, saved_cents: 0)
    expect house.confirm(monday).status() == 200

    _ = house.request("ADA-HAT", ada, ["HAT"])
    shots = "ADA-SKIRT 09:10, ADA-HAT 09:35, BEA-JACKET 17:45"
    _ = house.expect_plan(shots, cost_cents: 11_000, saved_cents: 0)
  })
}

test "a saving on one model's shots leaves another's where it was" {
  with_rail(house => {
    _ = house.confirm_ada()
    _ = house.cast("Bea", [span("15:00", "18:00")], wearing: ["HAT", "COAT", "COAT"])
    shots = "ADA-SKIRT 09:10, BEA-COAT 15:10, BEA-HAT 15:40, BEA-COAT 16:05"
    _ = house.expect_plan(shots, cost_cents: 17_000, saved_cents: 5_000)
  })
}

const adas_hats = "ADA-HAT 15:10, ADA-HAT 15:35"

// Ada's first shot is postponed from the morning, and a second plan adds Bea. Returns her id.
fn House.plan_ada_then_bea(self) -> Text {
  _ = @cast("Ada", [span("09:00", "09:25"), span("15:00", "16:00")], wearing: ["HAT", "HAT"])
  _ = @expect_plan(adas_hats, cost_cents: 8_000, saved_cents: 67_000)
  bea = @cast("Bea", [span("17:00", "18:00")], wearing: ["JACKET"])
  planned = @expect_plan("{adas_hats}, BEA-JACKET 17:10", cost_cents: 11_000, saved_cents: 0)
  expect planned.int_at("improvement.exchanges") == 0
  bea
}

test "an outfit that needs a shift moves only the shot in its way" {
  with_rail(house => {
    _ = house.plan_ada_then_bea()
    _ = house.cast("Cleo", [span("17:00", "17:25")], wearing: ["SKIRT"])
    shots = "{adas_hats}, CLEO-SKIRT 17:10, BEA-JACKET 17:25"
    _ = house.expect_plan(shots, cost_cents: 14_000, saved_cents: 0)
  })
}

test "a shift keeps the day's order, though a shot could stay by changing places" {
  with_open_day(house => {
    _ = house.cast("Ada", [span("09:00", "09:25"), span("11:00", "11:25")], outfits: 1)
    _ = house.expect_to_book(monday, "ADA-1 09:10")
    _ = house.cast("Bea", [span("10:00", "18:00")], outfits: 1)
    _ = house.expect_to_book(monday, "ADA-1 09:10, BEA-1 10:10")
    _ = house.cast("Cleo", [span("09:00", "09:25")], outfits: 1)
    expect house.expect_to_book(monday, "CLEO-1 09:10, ADA-1 11:10, BEA-1 11:25") == 9_000
  })
}

test "later plans don't report an earlier plan's saving" {
  with_rail(house => {
    _ = house.request("BEA-JACKET", house.plan_ada_then_bea(), ["JACKET"])
    shots = "{adas_hats}, BEA-JACKET 17:10, BEA-JACKET 17:35"
    planned = house.expect_plan(shots, cost_cents: 16_000, saved_cents: 0)
    expect planned.int_at("improvement.exchanges") == 0
  })
}

test "two shots are swapped to save money, though their model has an unused morning" {
  with_rail(house => {
    free = [span("09:00", "10:00"), span("14:00", "18:00")]
    _ = house.cast("Ada", free, wearing: ["HAT", "COAT", "COAT"])
    _ = house.expect_to_settle_at(14_000)
    expect house.shots(monday) == "ADA-COAT 14:10, ADA-HAT 14:40, ADA-COAT 15:05"
  })
}
