import ./samples { Diary, Sketch, look }
import ./timetable { Window }

expect moved([0, 1, 2, 3, 4], 0, 2, 3) == [2, 3, 4, 0, 1]
expect moved([0, 1, 2, 3, 4], 3, 2, 1) == [0, 3, 4, 1, 2]

fn searched(timer: Timer, take order: List<Size>, effort: Int = usual_effort) -> Search {
  var left = effort
  exchange_repeatedly(timer, order, edit left)
}

// Bea's long shot keeps Ada waiting between her two.
fn wasteful_day() -> Timer {
  var long = look("b", "bea")
  long.shot_minutes = 60
  open: List<Window> = [Window { from: 540, until: 1_080 }]
  items = samples.items_of([look("a1", "ada"), long, look("a2", "ada")])
  Timer(items, Map.of_pairs([("ada", open), ("bea", open)]))
}

test "a long shot is moved out from between a model's two" {
  expect wasteful_day().time([0, 1, 2])?.cost == 16_000
  best = searched(wasteful_day(), [0, 1, 2])
  expect best.timing.cost == 11_000 and best.exchanges == 1 and best.is_exhausted
}

test "an order is kept when the others only match its cost" {
  best = searched(wasteful_day(), [2, 0, 1])
  expect best.order == [2, 0, 1] and best.exchanges == 0 and best.is_exhausted
}

test "a search that runs out of effort says so, and keeps what it found" {
  best = searched(wasteful_day(), [0, 1, 2], effort: 1)
  expect best.timing.cost == 11_000 and not best.is_exhausted
}

test "no swap or move of a shot beats the order of an exhausted search" (
  sketches: [Sketch; 5],
  diaries: [Diary; 3],
) {
  timer = Timer(samples.items_from(sketches, []), samples.availability_from(diaries))
  first = timer.time([0, 1, 2, 3, 4]) else return
  best = searched(timer, [0, 1, 2, 3, 4])
  expect best.is_exhausted and best.order.sorted() == [0, 1, 2, 3, 4]
  expect first.cost - best.timing.cost >= best.exchanges

  for i in 0..5 {
    for j in 0..5 {
      var with_swap = copy best.order, with_move = copy best.order
      with_swap.swap(i, j)
      shot = with_move.remove(i)
      with_move.insert(j, shot)
      for other in [with_swap, with_move] {
        if timer.time(other) is some(timing) { expect timing.cost >= best.timing.cost }
      }
    }
  }
}
