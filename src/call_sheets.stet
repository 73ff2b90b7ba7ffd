// The routes that confirm a day, and show what was confirmed. A call sheet stays as it was issued
// until the day is confirmed again.
import error
import json { Json }
import time { Date }
import server/http { Request, Response, SignedIn }
import server/verbs { Verbs }
import ./access { Producer }
import ./calls
import ./movements { Movement, Place }
import ./paging { Listing, PageWanted }
import ./shoot { Confirmation, Names, Shoot, Status }
import ./shoot_views { BreakView, CallView, ShotView }
import ./state { database, State }
import ./studio_time { ClockTime }

pub fn add_routes(edit router: http.Router<Text>) {
  router.write("POST /shoots/:date/confirm", confirm)
  router.read("GET /shoots/:date/call-sheet", show)
  router.read("GET /models/:id/calls", list_calls)
}

data MovementView is Json {
  at: ClockTime,
  garment: Text,
  from: Place,
  to: Place,
  outfit: Text,
  model: Text,
}

fn movement_view(movement: Movement) -> MovementView {
  Movement { at, garment, from, to, outfit, model } = movement
  MovementView { at: ClockTime { minute: at }, garment, from, to, outfit, model }
}

spec fn movement_in(view: MovementView) -> Movement {
  MovementView { at, garment, from, to, outfit, model } = view
  Movement { at: at.minute, garment, from, to, outfit, model }
}

data SheetView is Json {
  date: Date,
  status: Status,
  revision: Int,
  confirmed_at: Moment,
  calls: List<CallView>,
  shots: List<ShotView>,
  breaks: List<BreakView>,
  movements: List<MovementView>,
  cost_cents: Int,
}

fn names_on(state: State, issued: Confirmation) -> Names {
  issued.names else shoot_views.current_names(state, issued.timetable)
}

// Returns none if the day hasn't been confirmed.
fn sheet_view(state: State, date: Date, day: Shoot) -> SheetView? {
  claim (result is none) == (day.confirmation is none)

  // It shows the shots and breaks that were confirmed, whatever has been planned since.
  claim if result is some(sheet) and day.confirmation is some(issued) {
    spec shots = issued.timetable.shots
    shoot_views.shows_shots(sheet.shots, shots)
      and shoot_views.shows_breaks(sheet.breaks, issued.timetable.breaks)
      and shoot_views.shows_calls(sheet.calls, issued.timetable)
      and movements.are_movements_for(sheet.movements.map(movement_in), shots)
      and sheet.cost_cents == sheet.calls.sum(call => call.fee_cents)
  }

  // It shows the names that were kept, whatever has been renamed or withdrawn since.
  claim if result is some(sheet)
      and day.confirmation is some(issued)
      and issued.names is some(names) {
    every call in sheet.calls { names.models.get(call.model) == call.name }
      and every shot in sheet.shots { names.outfits.get(shot.outfit) == shot.name }
  }

  confirmation = try day.confirmation
  (confirmed, kept) = (confirmation.timetable, names_on(state, confirmation))
  SheetView {
    date,
    status: day.status(),
    revision: confirmation.revision,
    confirmed_at: confirmation.at,
    calls: shoot_views.calls_of(kept, confirmed),
    shots: shoot_views.shots_of(kept, confirmed),
    breaks: shoot_views.breaks_of(confirmed),
    movements: movements.of(confirmed).map(movement_view),
    cost_cents: calls.cost(confirmed),
  }
}

fn confirm(producer: Producer, request: Request, date: Date) -> Response {
  database.write(request, producer.caller, (state, tx) => {
    var day = error.found(state.shoots.get(date))
    state.check_not_begun(date, tx.now)
    if day.status() is :draft and day.timetable.shots.is_empty() {
      fail error.conflict("nothing is booked on that day", code: "nothing_booked")
    }

    day.confirm(tx.now, shoot_views.current_names(state, day.timetable))
    state.shoots.put(date, day)
    http.json_of(200, sheet_view(state, date, day) else panic("the day was just confirmed"))
  })
}

fn show(_: Producer, request: Request, date: Date) -> SheetView {
  database.read(
    request,
    state => error.found(sheet_view(state, date, error.found(state.shoots.get(date)))),
  )
}

// `call` is null if the model was called, and has been dropped since.
data ModelDayView { date: Date, revision: Int, call: CallView? }
ModelDayView is Json { writes_null = true }

// Lists a model's confirmed days, from today on. Drafts aren't shown, since their times can move
// earlier.
fn list_calls(
  caller: SignedIn<Text>,
  request: Request,
  id: Str,
  wanted: PageWanted,
) -> Listing<ModelDayView> {
  today = studio_time.today(Clock.now())
  database.read(request, state => calls_listing(state, caller.id, caller.role, id, today, wanted))
}

fn calls_listing(
  state: State,
  user_id: Str,
  rank: Int,
  id: Str,
  today: Date,
  wanted: PageWanted,
) -> Listing<ModelDayView> {
  // Someone else's model is refused just as one that doesn't exist is.
  claim succeeds == state.may_look_at(user_id, rank, id)
  claim if fails refusal { identical(refusal, error.not_found()) }
  claim if succeeds {
    every item in result.items {
      state.shoots.row(item.date) is some(day)
        and day.arrivals.has(id)
        and shows_own_call(item, id, day)
    }
  }

  _ = state.own_model(user_id, rank, id)
  dates = state.shoots.all().from(today).page<Date>(wanted.from, wanted.limit, (date, day) => {
    if day.arrivals.has(id) { date } else { none }
  })

  Listing { items: dates.items.map(date => model_day_view(state, id, date)), next: dates.next }
}

fn model_day_view(state: State, id: Str, date: Date) -> ModelDayView {
  claim result.date == date
    and state.shoots.row(date) is some(day)
    and shows_own_call(result, id, day)

  day = state.shoots.get(date) else panic("that date was just listed")
  confirmation = day.confirmation else panic("arrivals come from a confirmation")
  own = calls.of(confirmation.timetable).first_where(it => it.model == id)
  names = names_on(state, confirmation)
  call = own.map(it => shoot_views.call_view(names, it, confirmation.timetable.breaks))
  ModelDayView { date, revision: confirmation.revision, call }
}

// It has that model's call from the last call sheet, or none if the sheet has no shot of theirs.
spec fn shows_own_call(view: ModelDayView, id: Str, day: Shoot) -> Bool {
  day.confirmation is some(issued) and view.revision == issued.revision and match view.call {
    some(call) => call.model == id
      and shoot_views.shows_call(call, issued.timetable)
      and if issued.names is some(names) { names.models.get(id) == call.name }
    none => every shot in issued.timetable.shots { shot.look.model != id }
  }
}
