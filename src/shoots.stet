// The routes with which a producer opens a day in the studio. A date has at most one shoot, so a
// model or a garment can't be needed by two at once.
import error
import json { Json }
import time { Date }
import server/http { Request, Response }
import server/verbs { Verbs }
import ./access { Producer }
import ./bookings
import ./calls
import ./paging { Listing, PageWanted }
import ./shoot { Shoot, Status }
import ./shoot_views { ShootView }
import ./state { database }
import ./studio_time { Span }

pub fn add_routes(edit router: http.Router<Text>) {
  router.read("GET /shoots", list)
  router.read("GET /shoots/:date", show)
  router.write("PUT /shoots/:date", set_hours)
  router.write("DELETE /shoots/:date", cancel)
  router.write("DELETE /shoots/:date/outfits/:id", take_off)
}

data Summary is Json { date: Date, hours: Span, status: Status, shot_count: Int, cost_cents: Int }

fn summary(date: Date, day: Shoot) -> Summary {
  Summary {
    date,
    hours: Span.of(day.hours),
    status: day.status(),
    shot_count: day.timetable.shots.size,
    cost_cents: calls.cost(day.timetable),
  }
}

// Lists past shoots too, latest first.
fn list(_: Producer, request: Request, wanted: PageWanted) -> Listing<Summary> {
  database.read(request, state => {
    paging.listing(
      state.shoots.all()
        .reversed()
        .page(wanted.from, wanted.limit, (date, day) => summary(date, day))
    )
  })
}

fn show(_: Producer, request: Request, date: Date) -> ShootView {
  database.read(
    request,
    state => shoot_views.shoot_view(state, date, error.found(state.shoots.get(date))),
  )
}

fn set_hours(producer: Producer, request: Request, date: Date, span: Span) -> Response {
  hours = span.window()
  if studio_time.has_clock_change(date, hours) {
    fail error.bad_request("the clocks change during those hours", code: "clock_change")
  }

  database.write(request, producer.caller, (state, tx) => {
    state.check_not_begun(date, tx.now)
    if studio_time.has_come(date, hours.from, tx.now) {
      fail error.conflict("that opening time has passed", code: "begun")
    }

    is_new = not state.shoots.has(date)
    var day = state.shoots.get(date) else Shoot(hours)
    day.set_hours(hours) catch shut_out {
      fail match shut_out {
        :shot => error.conflict("a booked shot is outside those hours", code: "shots_outside")
        :break_range =>
          error.conflict("a break's range is outside those hours", code: "break_outside")
      }
    }

    state.shoots.put(date, day)
    http.json_of(if is_new { 201 } else { 200 }, summary(date, day))
  })
}

// A confirmed day stays, or opening it again would be a way to call its models earlier.
fn cancel(producer: Producer, request: Request, date: Date) -> Response {
  database.write(request, producer.caller, (state, _) => {
    day = error.found(state.shoots.get(date))
    if not day.arrivals.is_empty() {
      fail error.conflict(
        "arrival times were confirmed, so take the outfits off instead",
        code: "confirmed",
      )
    }

    state.shoots.remove(date)
    http.empty(204)
  })
}

// This moves no other shot, so it's allowed after the day has begun, for an outfit that wasn't
// shot.
fn take_off(producer: Producer, request: Request, date: Date, id: Str) -> Response {
  database.write(request, producer.caller, (state, _) => {
    var day = error.found(state.shoots.get(date))
    if bookings.date_of(state, id) != date { fail error.not_found() }

    day.remove(id)
    state.shoots.put(date, day)
    http.json_of(200, shoot_views.shoot_view(state, date, day))
  })
}
