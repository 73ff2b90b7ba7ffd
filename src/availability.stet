// The routes with which agents say when their models can work.
import error
import json { Json }
import time { Date }
import server/http { Request, Response, SignedIn }
import server/verbs { Verbs }
import ./bookings
import ./paging { Listing, PageWanted }
import ./state { database, State }
import ./studio_time { Span }

pub fn add_routes(edit router: http.Router<Text>) {
  router.read("GET /models/:id/availability", list)
  router.write("PUT /models/:id/availability/:date", save)
}

data DayView is Json { date: Date, windows: List<Span> }

fn list(caller: SignedIn<Text>, request: Request, id: Str, wanted: PageWanted) -> Listing<DayView> {
  today = studio_time.today(Clock.now())
  database.read(request, state => listing(state, caller.id, caller.role, id, today, wanted))
}

fn listing(
  state: State,
  user_id: Str,
  rank: Int,
  id: Str,
  today: Date,
  wanted: PageWanted,
) -> Listing<DayView> {
  // Someone else's model is refused just as one that doesn't exist is.
  claim succeeds == state.may_look_at(user_id, rank, id)
  claim if fails refusal { identical(refusal, error.not_found()) }
  claim if succeeds {
    every item in result.items {
      state.availability.row((id, item.date)) is some(windows)
        and item == DayView { date: item.date, windows: windows.map(Span.of) }
    }
  }

  _ = state.own_model(user_id, rank, id)
  days = state.availability.all().under(id).from((id, today))
  paging.listing(days.page(wanted.from, wanted.limit, ((_, date), windows) => {
    DayView { date, windows: windows.map(Span.of) }
  }))
}

type Spans = List<Span> where it.size <= 24, "can't have more than 24 windows"
data DayForm is Json { windows: Spans }

data SavedDayView is Json { date: Date, windows: List<Span>, released_outfits: List<Text> }

// Replaces the model's windows on that date. Their shots that no longer fit go back to waiting.
fn save(caller: SignedIn<Text>, request: Request, id: Str, date: Date, form: DayForm) -> Response {
  given = form.windows.map(span => span.window())
  database.write(request, caller, (state, tx) => {
    _ = state.own_model(tx.user_id, tx.role, id)
    state.check_not_begun(date, tx.now)

    windows = studio_time.merged(given)
    if windows.is_empty() {
      state.availability.remove((id, date))
    } else {
      state.availability.put((id, date), windows)
    }

    released_outfits = bookings.release_unavailable(edit state, date)
    http.json_of(200, SavedDayView { date, windows: windows.map(Span.of), released_outfits })
  })
}
