// The stored data, and the rules that every change to it has to pass.
import error
import time { Date }
import server/saved_state { Tx }
import server/store
import ./access
import ./bookings
import ./calls
import ./shoot { Shoot }
import ./studio_time
import ./timetable { HourlyCents, Minutes, ShotMinutes, Window }

const max_rows = 100_000
const max_days_per_model = 10_000
const max_upcoming_outfits = 10_000

pub type Name = Text
  where not it.is_blank() and it.size <= 200, "must be 1 to 200 bytes, and not blank"

// A code has one spelling, so that one sample can't be booked twice under two.
pub type GarmentCode = Text
  where 1 <= it.size <= 40 and it.bytes.all(b => b is 'A'..='Z' | '0'..='9' | '-'),
    "must be 1 to 40 capital letters, digits or hyphens"

// One physical sample. A second copy of the same design has a code of its own.
pub data Garment { name: Name, steam_minutes: Minutes }

// `agent` is the id of the account that enters the model's availability.
pub data Model { name: Name, agent: Text, hourly_cents: HourlyCents }

pub data ModelIndexes { agent: store.Index<Text> }

pub ModelIndexes is store.Indexes<Text, Model> {
  fn add_keys(edit self, _id: Text, model: Model) { @agent.add(model.agent) }
}

pub type GarmentCodes = List<GarmentCode>
  where 1 <= it.size <= 12 and Set.of(it).size == it.size, "must be 1 to 12 different garments"

pub data Outfit {
  name: Name,
  model: Text,
  garments: GarmentCodes,
  launch: Date,
  dress_minutes: Minutes,
  shot_minutes: ShotMinutes,
  requested_by: Text,
}

pub data OutfitIndexes { launch: store.Index<Date> }

pub OutfitIndexes is store.Indexes<Text, Outfit> {
  fn add_keys(edit self, _id: Text, outfit: Outfit) { @launch.add(outfit.launch) }
}

pub data ShootIndexes { outfit: store.Index<Text> }

pub ShootIndexes is store.Indexes<Date, Shoot> {
  // The keys are unique, so no change can book an outfit on two days.
  fn add_keys(edit self, _date: Date, day: Shoot) {
    for shot in day.timetable.shots { @outfit.add_unique(shot.look.outfit) }
  }
}

pub type State {
  pub garments: store.Table<Text, Garment> = store.Table(),
  pub models: store.Table<Text, Model, store.InMemory, ModelIndexes> = store.Table(),
  pub availability: store.Table<(Text, Date), List<Window>> = store.Table(),  // by model and date
  pub outfits: store.Table<Text, Outfit, store.InMemory, OutfitIndexes> = store.Table(),
  pub shoots: store.Table<Date, Shoot, store.InMemory, ShootIndexes> = store.Table(),
}

pub State is store.Tables

pub const database = saved_state.Database<State>.new()

// This doesn't call `access.speaks_for`, or a mistake there would change the claims with the code.
pub spec fn State.may_look_at(self, user_id: Str, rank: Int, id: Str) -> Bool {
  @models.row(id) is some(model)
    and (rank >= access.producer_rank or (rank == access.agent_rank and model.agent == user_id))
}

// Fails with 404 unless the user speaks for this model, so that agents can't find each other's.
pub fn State.own_model(self, user_id: Str, rank: Int, id: Str) -> Model {
  claim succeeds == @may_look_at(user_id, rank, id)
  claim if fails refusal { identical(refusal, error.not_found()) }

  model = error.found(@models.get(id))
  if not access.speaks_for(user_id, rank, model.agent) { fail error.not_found() }
  model
}

// A day begins when its shoot opens. Without a shoot, it can be arranged until it's over.
pub fn State.has_begun(self, date: Date, now: Moment) -> Bool {
  studio_time.has_come(date, @shoots.get(date)?.hours.from else timetable.minutes_per_day, now)
}

pub fn State.check_not_begun(self, date: Date, now: Moment) {
  if @has_begun(date, now) { fail error.conflict("that day has begun", code: "begun") }
}

pub State is saved_state.Stored {
  keeps_members = true

  fn rules(before: State, after: State, edit tx: Tx) {
    // A new table won't compile until it's listed here.
    State { garments, models, availability, outfits, shoots } = after

    // Outfits refer to garments and models, so those are never removed.
    staff_keep_garments = garments.all_changes(before.garments, (_, _, garment) => {
      garment is not none and tx.role >= access.merchandiser_rank
    })

    tx.guard_rule("only the house edits garments, and none is removed", staff_keep_garments)

    producers_keep_models = models.all_changes(before.models, (_, _, model) => {
      model is not none and tx.role >= access.producer_rank
    })

    tx.guard_rule("only a producer edits models, and none is removed", producers_keep_models)

    agents_keep_availability = availability.all_changes(before.availability, ((id, _), _, _) => {
      models.get(id) is some(model) and access.speaks_for(tx.user_id, tx.role, model.agent)
    })

    kept_availability = tx.keeps_rule(
      "only their agent or a producer says when a model is free",
      agents_keep_availability,
    )
    proved require kept_availability

    // The planner takes the first window that fits, so it would miss room if they weren't.
    windows_are_in_order = availability.all_changes(before.availability, (_, _, now) => {
      windows = now else return true
      timetable.are_in_order(windows)
    })

    kept_windows = tx.keeps_rule("a model's windows are in order", windows_are_in_order)
    proved require kept_windows

    requesters_keep_outfits = outfits.all_changes(
      before.outfits,
      (_, was, now) => match (was, now) {
        (none, some(outfit)) =>
          models.has(outfit.model) and outfit.garments.all(code => garments.has(code))
        (some(outfit), none) => access.may_change(tx.user_id, tx.role, outfit.requested_by)
        (some(earlier), some(later)) => later == Outfit { ..earlier, garments: later.garments }
          and later.garments.all(code => garments.has(code))
          and access.may_change(tx.user_id, tx.role, earlier.requested_by)
        (none, none) => true
      },
    )

    kept_requests = tx.keeps_rule(
      "an outfit names what exists, and its requester or a producer restyles or withdraws it",
      requesters_keep_outfits,
    )
    proved require kept_requests

    // A shoot keeps its own arrivals. This stops it from being removed, or replaced by another.
    arrivals_stand = shoots.all_changes(before.shoots, (_, was, now) => match (was, now) {
      (none, _) => true
      (some(earlier), some(later)) => shoot.is_nobody_earlier(earlier.arrivals, later.arrivals)
      (some(removed), none) => removed.arrivals.is_empty()
    })

    kept_arrivals = tx.keeps_rule("a confirmed arrival is never made earlier", arrivals_stand)
    proved require kept_arrivals

    // Taking outfits off a day and booking them again would be a way round `Shoot.reorder`.
    reorderings_save = shoots.all_changes(before.shoots, (_, was, now) => match (was, now) {
      (some(earlier), some(later)) => not later.timetable.is_reordering_of(earlier.timetable)
        or calls.cost(later.timetable) < calls.cost(earlier.timetable)
      else => true
    })

    kept_savings = tx.keeps_rule("a reordering lowers the cost", reorderings_save)
    proved require kept_savings

    bookings.guard_rules(before, after, edit tx)

    has_room_for_outfits = outfits.size() <= before.outfits.size()
      or outfits.all_by(it => it.launch).after(studio_time.today(tx.now)).count()
        <= max_upcoming_outfits
    is_within_quota = has_room_for_outfits
      and garments.size() <= max_rows
      and models.size() <= max_rows
      and shoots.size() <= max_rows
      and availability.all_changes(
        before.availability,
        ((id, _), _, _) => availability.count_under(id) <= max_days_per_model,
      )
    tx.guard_rule(
      "the tables are within their quotas",
      is_within_quota,
      message: "The service has no room for more of these.",
    )
  }
}
