fn at(text: Str) -> Moment { time.parse(text) else panic("that's a time") }
fn on(text: Str) -> Date { Date.read(text) else panic("that's a date") }

test "the studio keeps Italian time, in winter and in summer" {
  expect today(at("2027-03-01T22:59:59Z")) == on("2027-03-01")
  expect today(at("2027-03-01T23:00:00Z")) == on("2027-03-02")
  expect has_come(on("2027-07-01"), 540, at("2027-07-01T07:00:00Z"))
  expect not has_come(on("2027-07-01"), 540, at("2027-07-01T06:59:59Z"))
  expect has_come(on("2027-06-30"), 1_440, at("2027-06-30T22:00:00Z"))
  expect not has_come(on("9999-12-31"), 0, at("2027-07-01T07:00:00Z"))
}

test "a time is read only as HH:MM" {
  expect ClockTime.read("09:05") == ClockTime { minute: 545 }
  expect ClockTime.read(each("", "9:05", "09:5", "09:60", "24:01", "+9:05", "09:05:00", "0905"))
    is none
}

test "every time reads back" {
  for minute in 0..=1_440 {
    expect ClockTime.read("{ClockTime { minute }}") == ClockTime { minute }
  }
}

test "merged windows have the same minutes, in order and with gaps between" (
  windows: List<Window>,
) {
  joined = merged(windows)
  for i in 1..joined.size { expect joined[i - 1].until < joined[i].from }
  for minute in 0..1_440 {
    expect joined.any(it => it.from <= minute < it.until)
      == windows.any(it => it.from <= minute < it.until)
  }
}
