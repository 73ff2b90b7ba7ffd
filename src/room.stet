// What it means for outfits to fit in a day. Only claims use these, and they share no code with the
// timer that they judge.
import ./timetable { Look }
import ./timing { Availability }

// The set, the model and each garment are ready in time for the later shot.
pub spec fn leaves_time(earlier: Look, start: Int, later: Look, later_start: Int) -> Bool {
  spec (end, dresses) = (start + earlier.shot_minutes, later_start - later.dress_minutes)
  end <= later_start
    and (earlier.model != later.model or end <= dresses)
    and every piece in earlier.pieces {
      if later.has_garment(piece.code) { end + piece.steam_minutes <= dresses }
    }
}

// The shot and its dressing lie in one of the model's windows.
pub spec fn is_free(look: Look, start: Int, availability: Availability) -> Bool {
  availability.get(look.model) is some(windows) and any window in windows {
    window.from <= start - look.dress_minutes and start + look.shot_minutes <= window.until
  }
}

// The looks can be shot in this order, at these times.
pub spec fn is_workable(looks: [Look], starts: [Int], availability: Availability) -> Bool {
  starts.size == looks.size
    and every j in 0..looks.size { is_free(looks[j], starts[j], availability) }
    and every j in 0..looks.size {
      every i in 0..j { leaves_time(looks[i], starts[i], looks[j], starts[j]) }
    }
}

// New times for the booked shots, and the time of one more, which has `at` of them before it.
pub spec data Fit { starts: List<Int>, at: Int, start: Int }

pub spec fn is_fit(fit: Fit, booked: [Look], look: Look, availability: Availability) -> Bool {
  0 <= fit.at <= booked.size
    and is_workable(booked, fit.starts, availability)
    and is_free(look, fit.start, availability)
    and every i in 0..fit.at { leaves_time(booked[i], fit.starts[i], look, fit.start) }
    and every i in fit.at..booked.size { leaves_time(look, fit.start, booked[i], fit.starts[i]) }
}
