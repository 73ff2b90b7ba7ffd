// The routes with which a producer asks for the crew's breaks, such as lunch or a change of set.
import error
import json { Json }
import time { Date }
import server/http { Request, Response }
import server/verbs { Verbs }
import ./access { Producer }
import ./bookings
import ./break_placing
import ./shoot_views
import ./state { database, Name }
import ./studio_time { ClockTime, Span }
import ./timetable { BreakTerms, ShotMinutes, Stops }

pub fn add_routes(edit router: http.Router<Text>) {
  router.write("POST /shoots/:date/breaks", add)
  router.write("DELETE /shoots/:date/breaks/:id", delete)
}

data BreakForm is Json {
  name: Name,
  minutes: ShotMinutes,
  from: ClockTime,
  until: ClockTime,
  stops: Stops = :all,
}

// Unlike a plan, this is quick even on the largest day, so it's worked out inside the write.
fn add(producer: Producer, request: Request, date: Date, form: BreakForm) -> Response {
  BreakForm { name, minutes, from, until, stops } = form
  range = Span { from, until }.window()
  if minutes > range.until - range.from {
    fail error.with_field(
      error.bad_request("the break is longer than its range", code: "too_long"),
      "minutes",
    )
  }

  database.write(request, producer.caller, (state, tx) => {
    var day = error.found(state.shoots.get(date))
    state.check_not_begun(date, tx.now)
    if not day.hours.covers(range) {
      fail error.conflict("that range is outside the studio's hours", code: "break_outside")
    }

    if day.timetable.breaks.size >= timetable.max_breaks {
      fail error.conflict("that day has all the breaks that it may", code: "too_many_breaks")
    }

    terms = BreakTerms { id: tx.new_id(), name, minutes, range, stops }
    availability = bookings.availability_for(state, date, day.timetable.looks())
    if not break_placing.add_break(edit day, terms, availability) {
      fail error.conflict("the break fits nowhere in the day's order", code: "no_room")
    }

    if not day.timetable.shots.all(shot => bookings.is_bookable(state, date, shot)) {
      panic("a shot is shifted only to where its model is free")
    }

    state.shoots.put(date, day)
    http.json_of(201, shoot_views.shoot_view(state, date, day))
  })
}

fn delete(producer: Producer, request: Request, date: Date, id: Str) -> Response {
  database.write(request, producer.caller, (state, tx) => {
    var day = error.found(state.shoots.get(date))
    at = error.found(day.timetable.breaks.find_where(pause => pause.terms.id == id))
    state.check_not_begun(date, tx.now)

    day.remove_break(at)
    state.shoots.put(date, day)
    http.json_of(200, shoot_views.shoot_view(state, date, day))
  })
}
