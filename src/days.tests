// Helpers for the tests that plan a day without a server.
import ./approach { Approach }
import ./exchanges
import ./improving { Saving, Tactic, improve }
import ./placing { LeftOut, place }
import ./shoot { Shoot }
import ./timetable { Look, Window }
import ./timing { Availability }

pub fn new_day(from: Int, until: Int) -> Shoot { Shoot(Window { from, until }) }

pub fn all_day(models: [Str]) -> Availability {
  var availability = Map<Text, List<Window>>()
  for model in models { availability[model] = [Window { from: 0, until: 1_440 }] }
  availability
}

pub fn summary(day: Shoot) -> Text {
  day.timetable.shots.map(shot => "{shot.look.outfit}@{shot.start}").join(" ")
}

// Does what a plan begins with.
pub fn place_now(edit day: Shoot, looks: [Look], availability: Availability) -> List<LeftOut> {
  place(edit day, looks, availability, Approach.of(day.timetable))
}

pub fn improve_fully(
  edit day: Shoot,
  availability: Availability,
  tactic: Tactic = :exchange_repeatedly,
  approach: Approach = :afresh,
) -> Saving {
  var effort = exchanges.usual_effort
  improve(edit day, approach, availability, tactic, edit effort)
}
