// How freely a plan may move things. It depends on whether the day had shots before the plan, and
// nothing else in the planner asks that.
import ./timetable { Timetable }

pub type Approach =
  // The day had no shots, so each booking may give the whole day new times.
  | afresh
  // The day had no shots, but the plan has made a saving since, which new times could undo.
  | keeping_savings
  // The day had shots. This is its timetable before the plan, which moves only where it has to.
  | around_booked(Timetable)

pub fn Approach.of(before_plan: Timetable) -> Approach {
  if before_plan.shots.is_empty() { :afresh } else { :around_booked(before_plan) }
}
