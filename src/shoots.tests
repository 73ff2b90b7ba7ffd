import server/scenarios { wait }
import ./scenes { is_refused, monday, span, today, with_house }

with scenarios

test "a producer opens a day, changes its hours and cancels it" {
  with_house(house => {
    (producer, path) = (house.producer, "/shoots/{monday}")
    expect house.merchandiser.put(path, span("09:00", "18:00")).status() == 403
    expect is_refused(producer.put(path, span("18:00", "09:00")), 400, "backwards")
    expect producer.put(path, span("09:00", "18:00")).status() == 201
    expect producer.put(path, span("10:00", "18:00")).status() == 200
    expect producer.get("/shoots").json_at("items.0.hours") == span("10:00", "18:00")
    expect producer.delete(path).status() == 204
    expect producer.delete(path).status() == 404
  })
}

test "a day can be arranged until the studio opens" {
  with_house(house => {
    (producer, path) = (house.producer, "/shoots/{today}")
    expect is_refused(producer.put(path, span("10:00", "18:00")), 409, "begun")
    expect producer.put(path, span("11:00", "18:00")).status() == 201
    wait(1h)
    expect is_refused(producer.put(path, span("12:00", "18:00")), 409, "begun")
    expect is_refused(house.set_free(house.ada, today, []), 409, "begun")
  })
}

test "a shoot can't run through a change of the clocks" {
  with_house(house => {
    for path in ["/shoots/2027-03-28", "/shoots/2027-10-31"] {
      expect is_refused(house.producer.put(path, span("02:59", "12:00")), 400, "clock_change")
      expect house.producer.put(path, span("03:00", "12:00")).status() == 201
      expect house.producer.put(path, span("00:00", "02:00")).status() == 200
    }

    expect house.producer.put("/shoots/9999-12-31", span("00:00", "24:00")).status() == 201
    expect house.producer.put("/shoots/0000-01-01", span("00:00", "24:00")).status() == 409
  })
}
