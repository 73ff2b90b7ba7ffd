// Dates and times of day, which are all on the studio's clock in Italy.
import error
import json { Json }
import time { Date }
import zone
import ./timetable { Minute, Window }

fn italy() -> zone.Zone {
  zone.parse_posix("CET-1CEST,M3.5.0,M10.5.0/3") else panic("that's a valid time zone")
}

pub fn today(now: Moment) -> Date { italy().to_local(now).date }

// Whether the clock has reached this minute of that date.
pub fn has_come(date: Date, minute: Minute, now: Moment) -> Bool {
  local = italy().to_local(now)
  date < local.date or (date == local.date and minute <= 60 * local.time.hour + local.time.minute)
}

// Twice a year the hour from 02:00 is skipped or repeated, and minutes on the clock aren't minutes
// worked.
pub fn has_clock_change(date: Date, hours: Window) -> Bool {
  (studio, midnight) = (italy(), italy().start_of_day(date))
  is_changing = studio.offset_at(midnight).seconds != studio.offset_at(midnight + 12h).seconds
  is_changing and hours.from < 180 and 120 < hours.until
}

// A time as HH:MM, from 00:00 to 24:00.
pub data ClockTime { minute: Minute }

pub ClockTime is Shown {
  fn text(self) -> Text { "{(@minute / 60).zero_pad(2)}:{(@minute % 60).zero_pad(2)}" }
}

pub ClockTime is FromText {
  misfit = "must be a time from 00:00 to 24:00"

  fn read(text: Str) -> ClockTime? {
    (hour_digits, rest) = text.cut(':')
    minute_digits = try rest
    if hour_digits.size != 2 or minute_digits.size != 2 { return none }

    (hour, minute) = (Int(try hour_digits.to_u64()), Int(try minute_digits.to_u64()))
    if minute >= 60 { return none }
    ClockTime { minute: try Minute.of(60 * hour + minute) }
  }
}

// A window as clients send and see it.
pub data Span is Json { from: ClockTime, until: ClockTime }

pub fn Span.of(window: Window) -> Span {
  Span { from: ClockTime { minute: window.from }, until: ClockTime { minute: window.until } }
}

pub fn Span.window(self) -> Window {
  error.check(@from.minute < @until.minute, "`from` has to be before `until`", code: "backwards")
  Window { from: @from.minute, until: @until.minute }
}

spec fn has_minute(windows: [Window], minute: Int) -> Bool {
  any window in windows { window.from <= minute < window.until }
}

// Sorts windows, and joins those that overlap or touch, so that a shot can run across the join.
pub fn merged(windows: [Window]) -> List<Window> {
  claim timetable.are_in_order(result)
  claim every minute: Int { has_minute(result, minute) == has_minute(windows, minute) }

  var joined = List<Window>()
  sorted = windows.sorted_by(it => it.from)
  for done, window in sorted {
    invariant if joined.last() is some(last) {
      every i in done..sorted.size { last.from <= sorted[i].from }
    }

    invariant every minute: Int {
      has_minute(joined, minute) == has_minute(sorted[..done], minute)
    }

    if joined.last() is some(last) and window.from <= last.until {
      joined[joined.size - 1] = Window { from: last.from, until: max(last.until, window.until) }
    } else {
      joined.push(window)
    }
  }

  joined
}
