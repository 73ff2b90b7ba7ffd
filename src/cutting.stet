// Cuts the models' windows down to the times at which a day may use them.
import ./calls
import ./room
import ./shoot { Shoot }
import ./timetable { Item, Timetable, Window }
import ./timing { Availability }

pub spec fn are_cut_to_hours(usable: Availability, availability: Availability, day: Shoot) -> Bool {
  every item: Item {
    every start: Int {
      room.is_free(item, start, usable)
        == (room.is_free(item, start, availability) and room.is_in_hours(item, start, day))
    }
  }
}

// Cuts each model's windows to the studio's hours, and to after their confirmed arrival.
pub fn usable_windows(day: Shoot, availability: Availability) -> Availability {
  claim are_cut_to_hours(result, availability, day)

  var usable = Map<Text, List<Window>>()
  for model, windows in availability {
    earliest = max(day.hours.from, day.arrivals.get(model) else 0)
    usable[model] = windows.filter_map(window => {
      (from, until) = (max(window.from, earliest), min(window.until, day.hours.until))
      if from < until { Window { from, until } } else { none }
    })
  }

  usable
}

// Cuts each booked model's windows to after their arrival on this day.
pub fn from_arrivals(day: Timetable, usable: Availability) -> Availability {
  Map.of(calls.of(day), call => {
    windows = usable[call.model].filter(window => call.arrives < window.until)
    (call.model, windows.map(window => Window { ..window, from: max(window.from, call.arrives) }))
  })
}
