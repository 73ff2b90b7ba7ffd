// Where each garment has to go during a day.
part proofs/movements

import ./timetable { Piece, Shot, Timetable }

pub type Place = rail | model | steamer

// `outfit` and `model` name the shot that the garment is going to, or has just come from.
pub data Movement { at: Int, garment: Text, from: Place, to: Place, outfit: Text, model: Text }

// Every garment begins and ends on the rail. It's steamed only if it will be worn again.
pub fn of(day: Timetable) -> List<Movement> {
  claim are_movements_for(result, day.shots)

  var movements = List<Movement>()
  for position, shot in day.shots {
    for done, piece in shot.look.pieces {
      // What's listed so far is right for the earlier shots, and this one's earlier pieces.
      invariant are_listed_up_to(movements, day.shots, position, done)

      is_worn_again = day.shots[position + 1..].any(later => later.look.has_garment(piece.code))
      proof list_one_more(movements, outing(shot, piece, is_worn_again), day, position, done)
      movements.append(outing(shot, piece, is_worn_again))
    }
  }

  // The sort is stable, so a garment that comes back and goes out in one minute comes back first.
  spec unsorted = movements
  movements.sort_by(movement => movement.at)
  proof sorting_keeps_routes(movements, unsorted, day.shots)
  movements
}

// Takes a garment from the rail to one shot, and back.
fn outing(shot: Shot, piece: Piece, is_worn_again: Bool) -> List<Movement> {
  worn = Movement {
    at: shot.dress_start(),
    garment: piece.code,
    from: :rail,
    to: :model,
    outfit: shot.look.outfit,
    model: shot.look.model,
  }

  if not is_worn_again or piece.steam_minutes == 0 {
    return [worn, Movement { ..worn, at: shot.end(), from: :model, to: :rail }]
  }

  [
    worn,
    Movement { ..worn, at: shot.end(), from: :model, to: :steamer },
    Movement { ..worn, at: shot.end() + piece.steam_minutes, from: :steamer, to: :rail },
  ]
}

// The list is in order of time, and has the movements that the shots call for, and no others.
pub spec fn are_movements_for(movements: [Movement], shots: [Shot]) -> Bool {
  every j in 1..movements.size { movements[j - 1].at <= movements[j].at }
    and every movement in movements { is_called_for(movement, shots) }
    and every position, shot in shots {
      every piece in shot.look.pieces { is_served(movements, shots, position, piece) }
    }
    and if has_no_garment_twice(shots) { can_be_followed(movements) }
}

spec fn needs_steaming(shots: [Shot], position: Int, piece: Piece) -> Bool {
  piece.steam_minutes > 0 and any later in 0..shots.size {
    later > position and shots[later].look.has_garment(piece.code)
  }
}

// It takes this piece to the shot, away from it, or back from the steamer, at just the right time.
spec fn is_movement_for(movement: Movement, shot: Shot, piece: Piece, is_steamed: Bool) -> Bool {
  spec end = shot.start + shot.look.shot_minutes
  movement.garment == piece.code
    and movement.outfit == shot.look.outfit
    and movement.model == shot.look.model
    and match movement.from {
      :rail => movement.to is :model and movement.at == shot.start - shot.look.dress_minutes
      :model => movement.to == (if is_steamed { :steamer } else { :rail }) and movement.at == end
      :steamer => is_steamed and movement.to is :rail and movement.at == end + piece.steam_minutes
    }
}

spec fn is_called_for(movement: Movement, shots: [Shot]) -> Bool {
  any position, shot in shots {
    any piece in shot.look.pieces {
      is_movement_for(movement, shot, piece, needs_steaming(shots, position, piece))
    }
  }
}

spec fn is_served(movements: [Movement], shots: [Shot], position: Int, piece: Piece) -> Bool {
  spec is_steamed = needs_steaming(shots, position, piece)
  shots.get(position) is some(shot) and every from: Place {
    if from is not :steamer or is_steamed {
      any movement in movements {
        movement.from == from and is_movement_for(movement, shot, piece, is_steamed)
      }
    }
  }
}

// This is so of every outfit that can be requested.
spec fn has_no_garment_twice(shots: [Shot]) -> Bool {
  every shot in shots { shot.look.pieces.all_distinct(piece => piece.code) }
}

// A dresser who follows the list finds each garment where it says, and leaves them all on the rail.
spec fn can_be_followed(movements: [Movement]) -> Bool {
  every code: Text { is_round_trip(movements.filter(it => it.garment == code)) }
}

spec fn is_round_trip(route: [Movement]) -> Bool {
  route.size == 0
    or (route[0].from is :rail
      and every i in 1..route.size { route[i].from == route[i - 1].to }
      and route[route.size - 1].to is :rail)
}
