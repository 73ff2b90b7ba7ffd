// The stored data, and the rules that every change to it has to pass.
import error
import time { Date }
import server/saved_state { Tx }
import server/store
import ./access
import ./timetable { HourlyCents, Minutes, Window }

const max_rows = 100_000
const max_days_per_model = 10_000

pub type Name = Text
  where not it.is_blank() and it.size <= 200, "must be 1 to 200 bytes, and not blank"

// A code has one spelling, so that one sample can't be booked twice under two.
pub type GarmentCode = Text
  where 1 <= it.size <= 40 and it.bytes.all(b => b is 'A'..='Z' | '0'..='9' | '-'),
    "must be 1 to 40 capital letters, digits or hyphens"

// One physical sample. A second copy of the same design has a code of its own.
pub data Garment { name: Name, steam_minutes: Minutes }

// `agent` is the id of the account that enters the model's availability.
pub data Model { name: Name, agent: Text, hourly_cents: HourlyCents }

pub data ModelIndexes { agent: store.Index<Text> }

pub ModelIndexes is store.Indexes<Text, Model> {
  fn add_keys(edit self, _id: Text, model: Model) { @agent.add(model.agent) }
}

pub type State {
  pub garments: store.Table<Text, Garment> = store.Table(),
  pub models: store.Table<Text, Model, store.InMemory, ModelIndexes> = store.Table(),
  pub availability: store.Table<(Text, Date), List<Window>> = store.Table(),  // by model and date
}

pub State is store.Tables

pub const database = saved_state.Database<State>.new()

// Fails with 404 unless the user speaks for this model, so that agents can't find each other's.
pub fn State.own_model(self, user_id: Str, rank: Int, id: Str) -> Model {
  claim if succeeds {
    rank >= access.producer_rank or @models.row(id)?.agent == user_id
  }

  model = error.found(@models.get(id))
  if not access.speaks_for(user_id, rank, model.agent) { fail error.not_found() }
  model
}

pub State is saved_state.Stored {
  keeps_members = true

  fn rules(before: State, after: State, edit tx: Tx) {
    // A new table won't compile until it's listed here.
    State { garments, models, availability } = after

    // Outfits refer to garments and models, so those are never removed.
    staff_keep_garments = garments.all_changes(before.garments, (_, _, garment) => {
      garment is not none and tx.role >= access.merchandiser_rank
    })

    tx.guard_rule("only the house edits garments, and none is removed", staff_keep_garments)

    producers_keep_models = models.all_changes(before.models, (_, _, model) => {
      model is not none and tx.role >= access.producer_rank
    })

    tx.guard_rule("only a producer edits models, and none is removed", producers_keep_models)

    agents_keep_availability = availability.all_changes(before.availability, ((id, _), _, _) => {
      models.get(id) is some(model) and access.speaks_for(tx.user_id, tx.role, model.agent)
    })

    tx.guard_rule(
      "only their agent or a producer says when a model is free",
      agents_keep_availability,
    )

    is_within_quota = garments.size() <= max_rows
      and models.size() <= max_rows
      and availability.all_changes(
        before.availability,
        ((id, _), _, _) => availability.count_under(id) <= max_days_per_model,
      )
    tx.guard_rule(
      "the tables are within their quotas",
      is_within_quota,
      message: "The service has no room for more of these.",
    )
  }
}
