// What it means for outfits to fit in a day. Only claims use these, and they share no code with the
// timer that they judge.
import ./shoot { Shoot }
import ./timetable { Look, Timetable }
import ./timing { Availability }

// The set, the model and each garment are ready in time for the later shot.
pub spec fn leaves_time(earlier: Look, start: Int, later: Look, later_start: Int) -> Bool {
  spec (end, dresses) = (start + earlier.shot_minutes, later_start - later.dress_minutes)
  end <= later_start
    and (earlier.model != later.model or end <= dresses)
    and every piece in earlier.pieces {
      if later.has_garment(piece.code) { end + piece.steam_minutes <= dresses }
    }
}

// The shot and its dressing lie in one of the model's windows.
pub spec fn is_free(look: Look, start: Int, availability: Availability) -> Bool {
  availability.get(look.model) is some(windows) and any window in windows {
    window.from <= start - look.dress_minutes and start + look.shot_minutes <= window.until
  }
}

// The looks can be shot in this order, at these times.
pub spec fn is_workable(looks: [Look], starts: [Int], availability: Availability) -> Bool {
  starts.size == looks.size
    and every j in 0..looks.size { is_free(looks[j], starts[j], availability) }
    and every j in 0..looks.size {
      every i in 0..j { leaves_time(looks[i], starts[i], looks[j], starts[j]) }
    }
}

// New times for the booked shots, and the time of one more, which has `at` of them before it.
pub spec data Fit { starts: List<Int>, at: Int, start: Int }

pub spec fn is_fit(fit: Fit, booked: [Look], look: Look, availability: Availability) -> Bool {
  0 <= fit.at <= booked.size
    and is_workable(booked, fit.starts, availability)
    and is_free(look, fit.start, availability)
    and every i in 0..fit.at { leaves_time(booked[i], fit.starts[i], look, fit.start) }
    and every i in fit.at..booked.size { leaves_time(look, fit.start, booked[i], fit.starts[i]) }
}

// The shot and its dressing lie within the studio's hours, and after any confirmed arrival.
pub spec fn is_in_hours(look: Look, start: Int, day: Shoot) -> Bool {
  day.hours.from <= start - look.dress_minutes
    and (day.arrivals.get(look.model) else 0) <= start - look.dress_minutes
    and start + look.shot_minutes <= day.hours.until
}

// It could be the day's only shot.
pub spec fn fits_alone(look: Look, day: Shoot, availability: Availability) -> Bool {
  any start: Int {
    is_free(look, start, availability) and is_in_hours(look, start, day)
  }
}

// The day is full, or can't take the look at any place in its order, however its shots are shifted.
pub spec fn fits_nowhere(look: Look, day: Shoot, availability: Availability) -> Bool {
  spec booked = day.timetable.looks()
  booked.size >= timetable.max_shots or every fit: Fit {
    not (is_fit(fit, booked, look, availability)
      and is_in_hours(look, fit.start, day)
      and every i in 0..booked.size { is_in_hours(booked[i], fit.starts[i], day) })
  }
}

// `fits_nowhere` asks no more of a day than a timetable does. So no timetable has that look, at any
// rate, among the day's shots in their order, unless it puts some shot at a time that isn't
// allowed.
pub proof fn no_timetable_has_room(
  look: Look,
  day: Shoot,
  availability: Availability,
  fuller: Timetable,
  at: Size,
) {
  require fits_nowhere(look, day, availability), at < fuller.shots.size
  require fuller.looks().without(at) == day.timetable.looks()
  require Look { ..fuller.shots[at].look, hourly_cents: look.hourly_cents } == look

  claim any shot in fuller.shots {
    not (is_free(shot.look, shot.start, availability) and is_in_hours(shot.look, shot.start, day))
  }

  spec others = fuller.shots.without(at)
  spec fit = Fit { starts: others.map(shot => shot.start), at, start: fuller.shots[at].start }
  prove if every shot in fuller.shots { is_free(shot.look, shot.start, availability) } {
    is_fit(fit, day.timetable.looks(), look, availability)
  }
}
