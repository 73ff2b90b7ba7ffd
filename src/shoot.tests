import ./samples { shot, timetable_of }
import ./timetable { Shot }

const now = Moment.epoch()

fn booked(take shots: List<Shot>) -> Shoot {
  var shoot = Shoot(Window { from: 540, until: 1_080 })
  shoot.book(timetable_of(shots))
  shoot
}

test "a reordering is adopted only if it's cheaper" {
  var shoot = booked([shot(600, "a", "ada"), shot(700, "b", "ada")])
  expect not shoot.reorder(timetable_of([shot(600, "b", "ada"), shot(701, "a", "ada")]))
  expect not shoot.reorder(timetable_of([shot(600, "b", "ada"), shot(700, "a", "ada")]))
  expect shoot.timetable.shots[0].look.outfit == "a"
  expect shoot.reorder(timetable_of([shot(600, "b", "ada"), shot(699, "a", "ada")]))
}

// At 6 cents an hour, ten minutes cost a cent.
fn cheap_shots(first: Str, second: Str, second_start: Int) -> List<Shot> {
  var shots = [shot(600, first, "ada"), shot(second_start, second, "ada")]
  for edit each_shot in shots { each_shot.look.hourly_cents = 6 }
  shots
}

test "a saving that's lost in the rounding is no saving" {
  var shoot = booked(cheap_shots("a", "b", 644))
  expect not shoot.reorder(timetable_of(cheap_shots("b", "a", 635)))
  expect shoot.reorder(timetable_of(cheap_shots("b", "a", 634)))
}

test "a reordering can't lose an outfit, and a booking can't reorder" {
  var shoot = booked([shot(600, "a", "ada"), shot(700, "b", "ada")])
  expect shoot.reorder(timetable_of([shot(600, "a", "ada")])) fails :other_outfits
  expect shoot.book(timetable_of([
    shot(600, "b", "ada"),
    shot(700, "a", "ada"),
    shot(800, "c", "bea"),
  ])) fails :reordered
  expect shoot.book(timetable_of([
    shot(600, "a", "ada"),
    shot(800, "b", "ada"),
  ])) fails :nothing_added
}

test "the hours can't shut out a shot or its dressing" {
  var shoot = booked([shot(600, "a", "ada")])
  expect not shoot.set_hours(Window { from: 591, until: 620 })
  expect not shoot.set_hours(Window { from: 590, until: 619 })
  expect shoot.set_hours(Window { from: 590, until: 620 })
}

test "a day that changes is confirmed again, under a new revision" {
  var shoot = booked([shot(600, "a", "ada"), shot(700, "b", "ada")])
  expect shoot.status() == :draft
  for _ in 0..2 { shoot.confirm(now) }
  expect shoot.status() == :confirmed and shoot.confirmation?.revision == 1

  shoot.remove("a")
  expect shoot.status() == :changed and shoot.arrivals.get("ada") == 590
  shoot.confirm(now)
  expect shoot.confirmation?.revision == 2 and shoot.arrivals.get("ada") == 690
}

test "a model who is dropped and booked again can't be called earlier" {
  var shoot = booked([shot(600, "a", "ada")])
  shoot.confirm(now)
  shoot.remove("a")
  shoot.confirm(now)
  expect shoot.book(timetable_of([shot(599, "b", "ada")])) fails :outside_hours_or_too_early
}
