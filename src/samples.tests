// Looks and shots for the tests of scheduling.
import ./timetable { Look, Piece, Shot, Timetable }

// It takes 10 minutes to put on and 20 to shoot, and each garment takes 15 to steam. The model
// earns a euro a minute.
pub fn look(outfit: Str, model: Str, garments: [Str] = []) -> Look {
  pieces = garments.map(code => Piece { code, steam_minutes: 15 })
  Look { outfit, model, hourly_cents: 6_000, dress_minutes: 10, shot_minutes: 20, pieces }
}

pub fn shot(start: Int, outfit: Str, model: Str, garments: [Str] = []) -> Shot {
  Shot { look: look(outfit, model, garments), start }
}

pub fn timetable_of(take shots: List<Shot>) -> Timetable {
  Timetable.of(shots) else panic("the shots clash")
}
