// Runs the built server at its limits: 10,000 outfits of 12 garments wait for two days. One day
// takes the most shots allowed, and the other runs out of time just short of that, so that every
// waiting outfit is tried in every position. Two more days each take 24 of those that are left, one
// with six breaks and one with none. The short day then gets longer hours and six breaks, and
// a last day grows from one shot to 24, and then to the most allowed.
import exec
import json { Json }
import random
import settings
import tasks
import web

const outfit_count = 10_000
const model_count = 12
const garment_count = 2_000

data Created is Json { id: Text }
data Session is Json { token: Text }
data Span is Json { from: Text, until: Text }
data Shot is Json { outfit: Text }
data Day is Json { shots: List<Shot>, cost_cents: Int }
data Improvement is Json { saved_cents: Int, is_settled: Bool }
data Plan is Json { shoot: Day, left_out: List<Shot>, improvement: Improvement }

// Starts the server, and waits until it says that it's ready.
fn start() -> exec.Child {
  program = settings.program("PROGRAM") else panic("PROGRAM isn't set")
  options = exec.Start {
    output: :pipe,
    env: [
      exec.Variable { name: "PRODUCER_NAME", value: "paola" },
      exec.Variable { name: "PRODUCER_PASSWORD", value: "paola password" },
    ],
    overrides: exec.any_environment(),
  }

  :started(server) = exec.start(program, options) else panic("the server didn't start")
  if Exec.stream(server, :output)?.next() is none { panic("the server didn't start") }
  server
}

fn put(api: web.Client, path: Url, body: json.Whole) {
  _ = api.request(path, web.Request { method: "PUT", body: :json(body) })
}

// Each model has 24 windows a day, with a minute's gap between them.
fn add_models(api: web.Client, dates: [Str]) -> List<Text> {
  agent = api.post_json<Created>(
    "/people",
    `{"name":"aldo","password":"aldo password","role":"agent"}`,
  ).id
  windows = List.filled_by(24, hour => Span {
    from: "{hour.zero_pad(2)}:00",
    until: "{hour.zero_pad(2)}:59",
  })

  var ids = List<Text>()
  for i in 0..model_count {
    model = json.object()
      .put("name", "Model {i}")
      .put("agent", agent)
      .put("hourly_cents", 1_000_000_000 - 77_777_777 * i)
    id = api.post_json<Created>("/models", model.finish()).id
    for date in dates {
      put(api, "/models/{id}/availability/{date}", json.object().put("windows", windows).finish())
    }

    ids.push(id)
  }

  ids
}

fn add_outfit(api: web.Client, number: Int, models: [Text]) {
  var rng = random.new(u64(number)), garments = Set<Text>()
  while garments.size < 12 { garments.add("{rng.below(garment_count).zero_pad(40)}") }
  outfit = json.object()
    .put("name", "{number}".pad_end(200, '.'))
    .put("model", models[rng.below(models.size)])
    .put("garments", garments.keys())
    .put("launch", "2100-01-01")
    .put("dress_minutes", 2 + rng.below(6))
    .put("shot_minutes", 3 + rng.below(3))
  _ = api.post_json<Created>("/outfits", outfit.finish())
}

fn plan(api: web.Client, date: Str, until: Str) -> Plan {
  put(api, "/shoots/{date}", json.encode(Span { from: "00:00", until }))
  began = Clock.monotonic()
  planned = api.post_json<Plan>("/shoots/{date}/plan", `{}`)
  Console.print(
    "{planned.shoot.shots.size} shots in {Clock.monotonic() - began}: {planned.improvement}"
  )
  planned
}

// Their ranges overlap, and begin an hour apart from midnight on.
fn add_breaks(api: web.Client, date: Str, count: Int) {
  for hour in 0..count {
    asked = json.object()
      .put("name", "{hour}".pad_end(200, '.'))
      .put("minutes", 30)
      .put("from", "0{hour}:00")
      .put("until", "0{hour + 3}:00")
      .put("stops", if hour % 2 == 0 { "all" } else { "set" })
    _ = api.post_json<Day>("/shoots/{date}/breaks", asked.finish())
  }
}

fn check_usual_day(api: web.Client, date: Str, outfits: List<Text>, break_count: Int) {
  put(api, "/shoots/{date}", json.encode(Span { from: "00:00", until: "24:00" }))
  add_breaks(api, date, break_count)
  began = Clock.monotonic()
  planned =
    api.post_json<Plan>("/shoots/{date}/plan", json.object().put("outfits", outfits).finish())
  took = Clock.monotonic() - began
  Console.print("{planned.shoot.shots.size} shots in {took}: {planned.improvement}")
  if not planned.left_out.is_empty() or not planned.improvement.is_settled or took > 1s {
    panic("a day of 24 outfits wasn't settled within a second")
  }
}

// The new garments are steamed all day, so they have to be compared with every later shot's.
fn restyle(api: web.Client, outfit: Str) {
  codes = List.filled_by(12, i => "{(garment_count + i).zero_pad(40)}")
  for code in codes {
    put(api, "/garments/{code}", `{"name":"Sample","steam_minutes":1440}`)
  }

  began = Clock.monotonic()
  put(api, "/outfits/{outfit}/garments", json.object().put("garments", codes).finish())
  Console.print("12 other garments in {Clock.monotonic() - began}")
}

fn main() {
  url = settings.url("URL") else panic("URL isn't set")
  var api = web.Client { site: web.site(url), timeout: 120s }, server = start()
  session = api.post_json<Session>("/login", `{"name":"paola","password":"paola password"}`)
  api.auth = web.bearer_from_secret(copy session.token, url)

  (long_day, short_day, usual_day) = ("2099-06-01", "2099-06-02", "2099-06-03")
  (paused_day, last_day) = ("2099-06-04", "2099-06-05")
  models = add_models(api, [long_day, short_day, usual_day, paused_day, last_day])
  _ = tasks.map_index(garment_count, max_tasks: 32, i => {
    put(
      api,
      "/garments/{i.zero_pad(40)}",
      json.object().put("name", "Sample").put("steam_minutes", i % 20).finish(),
    )
  })

  _ = tasks.map_index(outfit_count, max_tasks: 32, i => add_outfit(api, i, models))

  full = plan(api, long_day, "24:00")
  if full.shoot.shots.size != 200 or full.left_out.size != outfit_count - 200 {
    panic("the long day isn't full")
  }

  if full.improvement.saved_cents <= 0 { panic("the long day wasn't improved") }

  // The outfits arrived in no fixed order, so this count varies. It's usually just over 180.
  tight = plan(api, short_day, "13:00")
  if not (150 <= tight.shoot.shots.size < 200) { panic("the short day isn't nearly full") }

  check_usual_day(api, usual_day, tight.left_out[..24].map(it => it.outfit), 0)
  check_usual_day(api, paused_day, tight.left_out[24..48].map(it => it.outfit), 6)

  // The call sheet is really on the disk, and other garments change neither the order nor the cost.
  sheet = api.post_json<Day>("/shoots/{long_day}/confirm", `{}`)
  restyle(api, sheet.shots[0].outfit)
  _ = exec.stop(server, :kill, 0s)
  server = start()
  if sheet != full.shoot or api.get_json<Day>("/shoots/{long_day}/call-sheet") != sheet {
    panic("the call sheet is lost")
  }

  if api.get_json<Day>("/shoots/{long_day}") != sheet { panic("other garments changed the day") }

  // With these windows, each break can push the shots back by an hour, which the long day may not
  // have to spare.
  put(api, "/shoots/{short_day}", json.encode(Span { from: "00:00", until: "24:00" }))
  began = Clock.monotonic()
  add_breaks(api, short_day, 6)
  Console.print("6 breaks in {Clock.monotonic() - began}")
  longer = plan(api, short_day, "24:00")
  if longer.shoot.shots.size != 200 { panic("the day with breaks isn't full") }

  check_usual_day(api, last_day, longer.left_out[..1].map(it => it.outfit), 6)
  check_usual_day(api, last_day, longer.left_out[1..24].map(it => it.outfit), 0)
  if plan(api, last_day, "24:00").shoot.shots.size != 200 { panic("the last day isn't full") }

  if exec.stop(server, :term, 10s) is not :exited(0) { panic("the server didn't stop cleanly") }
}
