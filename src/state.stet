// The stored data, and the rules that every change to it has to pass.
import server/saved_state { Tx }
import server/store
import ./timetable { Minutes }

pub type Name = Text
  where not it.is_blank() and it.size <= 200, "must be 1 to 200 bytes, and not blank"

// A code has one spelling, so that one sample can't be booked twice under two.
pub type GarmentCode = Text
  where 1 <= it.size <= 40 and it.bytes.all(b => b is 'A'..='Z' | '0'..='9' | '-'),
    "must be 1 to 40 capital letters, digits or hyphens"

// One physical sample. A second copy of the same design has a code of its own.
pub data Garment { name: Name, steam_minutes: Minutes }

pub type State { pub garments: store.Table<Text, Garment> = store.Table() }
pub State is store.Tables

pub const database = saved_state.Database<State>.new()

pub State is saved_state.Stored {
  keeps_members = true

  fn rules(before: State, after: State, edit tx: Tx) {
    // A new table won't compile until it's listed here.
    State { garments } = after

    garments_stay = garments.all_changes(before.garments, (_, _, garment) => garment is not none)
    tx.guard_rule("a garment is never removed", garments_stay)
  }
}
