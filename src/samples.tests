// Looks, shots and breaks for the tests of scheduling.
import ./timetable { Break, BreakTerms, Item, Look, Piece, Shot, Stops, Timetable, Window }

// It takes 10 minutes to put on and 20 to shoot, and each garment takes 15 to steam. The model
// earns a euro a minute.
pub fn look(outfit: Str, model: Str, garments: [Str] = []) -> Look {
  pieces = garments.map(code => Piece { code, steam_minutes: 15 })
  Look { outfit, model, hourly_cents: 6_000, dress_minutes: 10, shot_minutes: 20, pieces }
}

pub fn shot(start: Int, outfit: Str, model: Str, garments: [Str] = []) -> Shot {
  Shot { look: look(outfit, model, garments), start }
}

// It takes half an hour, between 10:00 and 14:00.
pub fn terms(id: Str, stops: Stops = :all) -> BreakTerms {
  BreakTerms { id, name: id, minutes: 30, range: Window { from: 600, until: 840 }, stops }
}

pub fn pause(start: Int, id: Str, stops: Stops = :all) -> Break {
  Break { terms: terms(id, stops), start }
}

pub fn timetable_of(take shots: List<Shot>, take breaks: List<Break> = []) -> Timetable {
  Timetable.of(shots, breaks) else panic("the shots or breaks clash")
}

// Generated days have few models and garments, and short times, so that shots get in each other's
// way.
pub type Few = Int where 0 <= it <= 2
pub type Short = Int where 0 <= it <= 12

pub data Sketch { model: Few, dress: Short, extra: Short, garments: [Bool; 3] }

pub fn look_from(outfit: Str, sketch: Sketch) -> Look {
  var pieces = List<Piece>()
  for number, is_worn in sketch.garments {
    if is_worn {
      pieces.push(Piece { code: "G{number}", steam_minutes: 7 * number })
    }
  }

  Look {
    outfit,
    model: "m{sketch.model}",
    hourly_cents: [10, 9_999, 25_000][sketch.model],
    dress_minutes: sketch.dress,
    shot_minutes: 1 + sketch.extra,
    pieces,
  }
}

pub fn looks_from(sketches: [Sketch]) -> List<Look> {
  List.filled_by(sketches.size, i => look_from("o{i}", sketches[i]))
}

pub fn items_of(looks: [Look]) -> List<Item> { looks.map(it => Item.look(it)) }

// A break, whose range lies between minutes 0 and 150, and how many items come before it.
pub data BreakSketch { place: Short, from: Short, extra: Short, slack: Short, stops: Stops }

pub fn items_from(sketches: [Sketch], breaks: [BreakSketch?]) -> List<Item> {
  var items = items_of(looks_from(sketches))
  for number, drawn in breaks {
    sketch = drawn else continue
    (from, minutes) = (5 * sketch.from, 1 + sketch.extra)
    range = Window { from, until: from + minutes + 6 * (12 - sketch.slack) }
    asked = BreakTerms { ..terms("p{number}", sketch.stops), minutes, range }
    items.insert(sketch.place % (items.size + 1), :pause(asked))
  }

  items
}

// A model's two windows, which lie between minutes 0 and 170.
pub data Diary { late: Short, morning: Short, gap: Short, afternoon: Short }

pub fn windows_from(diary: Diary) -> List<Window> {
  morning = Window { from: 3 * diary.late, until: 3 * diary.late + 49 - 4 * diary.morning }
  from = morning.until + 1 + diary.gap
  [morning, Window { from, until: from + 72 - 5 * diary.afternoon }]
}

pub fn availability_from(diaries: [Diary]) -> Map<Text, List<Window>> {
  Map.of_pairs(List.filled_by(diaries.size, i => ("m{i}", windows_from(diaries[i]))))
}
