// Where each garment has to go during a day.
import ./timetable { Timetable }

pub type Place = rail | model | steamer

// `outfit` and `model` name the shot that the garment is going to, or has just come from.
pub data Movement { at: Int, garment: Text, from: Place, to: Place, outfit: Text, model: Text }

// Every garment begins and ends on the rail. It's steamed only if it will be worn again.
pub fn of(day: Timetable) -> List<Movement> {
  var movements = List<Movement>()
  for position, shot in day.shots {
    for piece in shot.look.pieces {
      worn = Movement {
        at: shot.dress_start(),
        garment: piece.code,
        from: :rail,
        to: :model,
        outfit: shot.look.outfit,
        model: shot.look.model,
      }

      movements.push(worn)

      is_worn_again = day.shots[position + 1..].any(later => later.look.has_garment(piece.code))
      if is_worn_again and piece.steam_minutes > 0 {
        movements.push(Movement { ..worn, at: shot.end(), from: :model, to: :steamer })
        movements.push(Movement {
          ..worn,
          at: shot.end() + piece.steam_minutes,
          from: :steamer,
          to: :rail,
        })
      } else {
        movements.push(Movement { ..worn, at: shot.end(), from: :model, to: :rail })
      }
    }
  }

  // The sort is stable, so a garment that comes back and goes out in one minute comes back first.
  movements.sort_by(movement => movement.at)
  movements
}
