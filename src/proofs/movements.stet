// Why the movements can be followed: each garment's outings are listed one after another, and a
// stable sort by time leaves them in that order.
part of movements

// Within a minute, a garment comes back before it goes out.
spec fn rank(movement: Movement) -> Int {
  2 * movement.at + if movement.from is :rail { 1 } else { 0 }
}

spec fn is_each_garment_in_order(movements: [Movement]) -> Bool {
  every j in 0..movements.size {
    every i in 0..j {
      if movements[i].garment == movements[j].garment { rank(movements[i]) < rank(movements[j]) }
    }
  }
}

// Whether a piece comes before the one that the loops have reached.
spec fn is_done(i: Int, k: Int, position: Int, done: Int) -> Bool {
  i < position or (i == position and k < done)
}

spec fn are_listed_up_to(movements: [Movement], shots: [Shot], position: Int, done: Int) -> Bool {
  every movement in movements {
    any i, shot in shots {
      any k, piece in shot.look.pieces {
        is_done(i, k, position, done)
          and is_movement_for(movement, shot, piece, needs_steaming(shots, i, piece))
      }
    }
  }
    and every i, shot in shots {
      every k, piece in shot.look.pieces {
        if is_done(i, k, position, done) { is_served(movements, shots, i, piece) }
      }
    }
    and can_be_followed(movements)
    and if has_no_garment_twice(shots) { is_each_garment_in_order(movements) }
}

spec fn is_outing(added: [Movement], shot: Shot, piece: Piece, is_steamed: Bool) -> Bool {
  added.size == (if is_steamed { 3 } else { 2 })
    and added[0].from is :rail
    and added[1].from is :model
    and (not is_steamed or added[2].from is :steamer)
    and every movement in added { is_movement_for(movement, shot, piece, is_steamed) }
}

proof fn list_one_more(
  movements: [Movement],
  added: [Movement],
  day: Timetable,
  position: Size,
  done: Size,
) {
  require position < day.shots.size, done < day.shots[position].look.pieces.size

  spec shot = day.shots[position]
  spec piece = shot.look.pieces[done]

  require are_listed_up_to(movements, day.shots, position, done)
  require is_outing(added, shot, piece, needs_steaming(day.shots, position, piece))

  claim are_listed_up_to(movements + added, day.shots, position, done + 1)

  prove is_round_trip(added)
  prove every code: Text {
    is_round_trip((movements + added).filter(it => it.garment == code))
  } by {
    filter_join(movements, added, it => it.garment == code)
  }

  // The timetable has the garment back on the rail before it's wanted again.
  prove if has_no_garment_twice(day.shots) {
    every movement in movements {
      movement.garment != piece.code or rank(movement) < rank(added[0])
    }
  }
}

proof fn sorting_keeps_routes(sorted: [Movement], unsorted: [Movement], shots: [Shot]) {
  require are_listed_up_to(unsorted, shots, shots.size, 0)
  require every j in 0..sorted.size {
    every i in 0..j { sorted[i].at <= sorted[j].at }
  }

  require keeps_ties(sorted, unsorted, (a, b) => a.at < b.at)
  claim are_movements_for(sorted, shots)

  if has_no_garment_twice(shots) {
    prove every j in 0..sorted.size {
      every i in 0..j {
        if sorted[i].garment == sorted[j].garment { rank(sorted[i]) < rank(sorted[j]) }
      }
    } by {
      tied_items_kept_order(sorted, unsorted, i, j, (a, b) => a.at < b.at)
    }

    prove every code: Text { is_round_trip(sorted.filter(it => it.garment == code)) } by {
      one_order_for_a_garment(sorted, unsorted, code)
    }
  }
}

proof fn one_order_for_a_garment(one: [Movement], other: [Movement], code: Text) {
  require is_permutation(one, other), is_each_garment_in_order(one), is_each_garment_in_order(other)

  spec route = one.filter(it => it.garment == code)
  spec other_route = other.filter(it => it.garment == code)
  claim identical(route, other_route)

  // One route is sorted by rank, with no ties.
  route_is_in_order(one, code)

  // So is the other, and there is only one such order.
  route_is_in_order(other, code)
  permutation_sorted(route, other_route, (a, b) => rank(a) < rank(b))
}

proof fn route_is_in_order(movements: [Movement], code: Text) {
  require is_each_garment_in_order(movements)

  spec route = movements.filter(it => it.garment == code)
  claim every j in 0..route.size {
    every i in 0..j { rank(route[i]) < rank(route[j]) }
  }
}
