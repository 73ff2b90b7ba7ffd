import ./samples { look, pause, shot, terms, timetable_of }
import ./timetable { Shot }

const now = Moment.epoch()

fn booked(take shots: List<Shot>) -> Shoot {
  var shoot = Shoot(Window { from: 540, until: 1_080 })
  shoot.book(timetable_of(shots))
  shoot
}

test "a reordering is adopted only if it's cheaper" {
  var shoot = booked([shot(600, "a", "ada"), shot(700, "b", "ada")])
  expect not shoot.reorder(timetable_of([shot(600, "b", "ada"), shot(701, "a", "ada")]))
  expect not shoot.reorder(timetable_of([shot(600, "b", "ada"), shot(700, "a", "ada")]))
  expect shoot.timetable.shots[0].look.outfit == "a"
  expect shoot.reorder(timetable_of([shot(600, "b", "ada"), shot(699, "a", "ada")]))
}

// At 6 cents an hour, ten minutes cost a cent.
fn cheap_shots(first: Str, second: Str, second_start: Int) -> List<Shot> {
  var shots = [shot(600, first, "ada"), shot(second_start, second, "ada")]
  for edit each_shot in shots { each_shot.look.hourly_cents = 6 }
  shots
}

test "a saving that's lost in the rounding is no saving" {
  var shoot = booked(cheap_shots("a", "b", 644))
  expect not shoot.reorder(timetable_of(cheap_shots("b", "a", 635)))
  expect shoot.reorder(timetable_of(cheap_shots("b", "a", 634)))
}

test "a reordering can't lose an outfit, and a booking can't reorder" {
  var shoot = booked([shot(600, "a", "ada"), shot(700, "b", "ada")])
  expect shoot.reorder(timetable_of([shot(600, "a", "ada")])) fails :other_outfits
  expect shoot.book(timetable_of([
    shot(600, "b", "ada"),
    shot(700, "a", "ada"),
    shot(800, "c", "bea"),
  ])) fails :reordered
  expect shoot.book(timetable_of([
    shot(600, "a", "ada"),
    shot(800, "b", "ada"),
  ])) fails :nothing_added
}

test "the hours can't shut out a shot or its dressing" {
  var shoot = booked([shot(600, "a", "ada")])
  expect shoot.set_hours(Window { from: 591, until: 620 }) fails :shot
  expect shoot.set_hours(Window { from: 590, until: 619 }) fails :shot
  expect shoot.set_hours(Window { from: 590, until: 620 }) succeeds
}

test "a day that changes is confirmed again, under a new revision" {
  var shoot = booked([shot(600, "a", "ada"), shot(700, "b", "ada")])
  expect shoot.status() == :draft
  for _ in 0..2 { shoot.confirm(now, Names {}) }
  expect shoot.status() == :confirmed and shoot.confirmation?.revision == 1

  shoot.remove("a")
  expect shoot.status() == :changed and shoot.arrivals.get("ada") == 590
  shoot.confirm(now, Names {})
  expect shoot.confirmation?.revision == 2 and shoot.arrivals.get("ada") == 690
}

test "a model who is dropped and booked again can't be called earlier" {
  var shoot = booked([shot(600, "a", "ada")])
  shoot.confirm(now, Names {})
  shoot.remove("a")
  shoot.confirm(now, Names {})
  expect shoot.book(timetable_of([shot(599, "b", "ada")])) fails :outside_hours_or_too_early
}

// Lunch is at 10:30, between Ada's two shots.
fn with_lunch() -> Shoot {
  shots = [shot(600, "a", "ada"), shot(700, "b", "ada")]
  var shoot = booked(shots)
  shoot.add_break(terms("lunch"), timetable_of(shots, [pause(630, "lunch")]))
  shoot
}

test "a break gets another place only if that's cheaper, and isn't dropped or cut to save money" {
  var shoot = with_lunch(), short = pause(720, "lunch")
  short.terms.minutes = 29
  (later, cheaper) = ([pause(720, "lunch")], [shot(600, "a", "ada"), shot(699, "b", "ada")])
  expect not shoot.reorder(timetable_of(shoot.timetable.shots, later))
  expect shoot.reorder(timetable_of(cheaper)) fails :other_breaks
  expect shoot.reorder(timetable_of(cheaper, [short])) fails :other_breaks
  expect shoot.reorder(timetable_of(cheaper, later))
}

test "a booking may shift a break, but can't drop it or give it another place" {
  var shoot = with_lunch()
  fuller = shoot.timetable.shots + [shot(800, "c", "bea")]
  expect shoot.book(timetable_of(fuller)) fails :other_breaks
  expect shoot.book(timetable_of(fuller, [pause(720, "lunch")])) fails :reordered
  shoot.book(timetable_of(fuller, [pause(640, "lunch")]))
}

test "adding a break can't lose or reorder anything, or call a model earlier" {
  var shoot = with_lunch()
  shoot.confirm(now, Names {})
  (a, b) = (shot(600, "a", "ada"), shot(700, "b", "ada"))
  (lunch, tea) = (pause(630, "lunch"), pause(800, "tea"))
  expect shoot.add_break(tea.terms, timetable_of([a, b], [tea])) fails :other_breaks
  expect shoot.add_break(tea.terms, timetable_of([a], [lunch, tea])) fails :reordered
  expect shoot.add_break(
    tea.terms,
    timetable_of([a, b], [pause(720, "lunch"), tea]),
  ) fails :reordered
  earlier = timetable_of([shot(599, "a", "ada"), b], [lunch, tea])
  expect shoot.add_break(tea.terms, earlier) fails :outside_hours_or_too_early
}

test "the hours can't shut out any of a break's range" {
  var shoot = with_lunch()
  expect shoot.set_hours(Window { from: 540, until: 839 }) fails :break_range
  expect shoot.set_hours(Window { from: 540, until: 840 }) succeeds
}

test "other garments change one shot, and leave the times and the call sheet alone" {
  var shoot = with_lunch()
  shoot.confirm(now, Names {})
  (confirmed, in_hat) = (copy shoot, shot(700, "b", "ada", ["HAT"]))
  expect shoot.set_pieces("b", in_hat.look.pieces)
  expect shoot.timetable == timetable_of([shot(600, "a", "ada"), in_hat], [pause(630, "lunch")])
  expect shoot.status() == :changed and shoot.confirmation == confirmed.confirmation
  expect shoot.set_pieces("b", []) and shoot == confirmed
}

test "a shot gets a garment only if there's time to steam it, whichever shot wears it first" {
  (start, fits) = each((655, true), (656, false), (744, false), (745, true))
  before = booked(
    [shot(700, "a", "ada"), shot(start, "b", each("ada", "bea"), ["SKIRT", "COAT"])].sorted_by(
      it => it.start
    )
  )
  var shoot = copy before
  expect shoot.set_pieces("a", look("a", "ada", ["HAT", "COAT"]).pieces) == fits
  expect (shoot != before) == fits
}

test "shots are put back only to the times that they had, and at no more cost" {
  earlier = timetable_of([shot(600, "a", "ada"), shot(640, "b", "bea"), shot(700, "c", "bea")])
  var shoot = booked([shot(640, "b", "bea"), shot(670, "c", "bea"), shot(800, "a", "ada")])
  rest = copy shoot.timetable.shots[..2]
  expect shoot.put_back(earlier, earlier) fails :not_put_back
  expect shoot.put_back(earlier, timetable_of([shot(601, "a", "ada")] + rest)) fails :not_put_back
  expect shoot.put_back(earlier, timetable_of(rest)) fails :other_outfits
  shoot.put_back(earlier, timetable_of([shot(600, "a", "ada")] + rest))
}

test "a sheet that was saved with no names takes the first that it's confirmed with" {
  var shoot = booked([shot(600, "a", "ada")])
  shoot.confirm(now, Names {})
  shoot.confirmation = Confirmation { revision: 1, at: now, timetable: shoot.timetable }
  for (name, revision) in [("Ada", 1), ("Ada", 1), ("Carla", 2)] {
    shoot.confirm(now, Names { models: Map.of_pairs([("ada", name)]) })
    expect shoot.confirmation?.revision == revision
  }
}
