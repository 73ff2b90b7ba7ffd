// Each write to the house's tables is repeated under its idempotency key, once the day has begun
// and a new request like it would mostly be refused.
import server/scenarios { wait }
import ./scenes { break_body, garment_body, model_body, outfit_body, span, today, with_house }

with scenarios

test "a write that was saved gives its first reply to a retry, whatever has happened since" {
  with_house(house => {
    _ = house.producer.put("/shoots/{today}", span("11:00", "18:00"))
    _ = house.set_free(house.ada, today, [span("11:00", "18:00")])
    booked = house.request("Winter", house.ada, ["COAT"])
    _ = house.plan(today)
    waiting = house.request("Spring", house.ada, ["HAT"])
    tea = house.add_break(today, break_body("Tea", 10, "16:00", "17:00"))

    (method, path, body): (Str, Text, Text) = each(
      ("PUT", "/garments/CAPE", garment_body(5, "Cape")),
      ("POST", "/models", model_body("Cloe", house.agent.id, 6_000)),
      ("PUT", "/models/{house.ada}", model_body("Ada", house.agent.id, 9_000)),
      ("PUT", "/models/{house.ada}/availability/{today}", `{"windows":[]}`),
      ("POST", "/outfits", outfit_body("Summer", house.ada, ["HAT"], "2027-03-02")),
      ("PUT", "/outfits/{booked}/garments", `{"garments":["SKIRT"]}`),
      ("DELETE", "/outfits/{waiting}", ""),
      ("PUT", "/shoots/{today}", span("11:00", "19:00")),
      ("DELETE", "/shoots/{today}", ""),
      ("DELETE", "/shoots/{today}/outfits/{booked}", ""),
      ("POST", "/shoots/{today}/breaks", break_body("Lunch", 60, "11:00", "12:00")),
      ("DELETE", "/shoots/{today}/breaks/{tea.text_at("breaks.0.id")}", ""),
      ("POST", "/shoots/{today}/confirm", ""),
      ("POST", "/shoots/{today}/plan", `{}`),
    )

    producer = house.producer.with_header("idempotency-key", "k")
    first = producer.call(method, path, body)
    expect first.status() is 200 | 201 | 204

    expect house.producer.delete("/people/{house.agent.id}").status() == 204
    wait(15h)
    retry = producer.call(method, path, body)
    expect retry.status() == first.status() and retry.body == first.body
  })
}
