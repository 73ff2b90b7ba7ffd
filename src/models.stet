// The routes for the models that the house works with.
import error
import json { Json }
import server/http { Request, Response, SignedIn }
import server/saved_state { Tx }
import server/verbs { Verbs }
import ./access { Producer }
import ./paging { Listing, PageWanted }
import ./state { database, Model, Name, State }
import ./timetable { HourlyCents }

pub fn add_routes(edit router: http.Router<Text>) {
  router.read("GET /models", list)
  router.write("POST /models", add)
  router.write("PUT /models/:id", update)
}

data ModelForm is Json { name: Name, agent: Text, hourly_cents: HourlyCents }
data ModelView is Json { id: Text, name: Text, agent: Text, hourly_cents: Int? }

// Merchandisers choose models, but don't see what they're paid.
fn view(user_id: Str, rank: Int, id: Str, model: Model) -> ModelView {
  sees_pay = access.speaks_for(user_id, rank, model.agent)
  ModelView {
    id,
    name: model.name,
    agent: model.agent,
    hourly_cents: if sees_pay { model.hourly_cents } else { none },
  }
}

fn list(caller: SignedIn<Text>, request: Request, wanted: PageWanted) -> Listing<ModelView> {
  database.read(request, state => listing(state, caller.id, caller.role, wanted))
}

fn listing(state: State, user_id: Str, rank: Int, wanted: PageWanted) -> Listing<ModelView> {
  // An agent is shown only their own models.
  claim if rank == access.agent_rank {
    every item in result.items { state.models.row(item.id)?.agent == user_id }
  }

  // An item has nothing but what's in its own row, and a merchandiser's has no rate.
  claim every item in result.items {
    state.models.row(item.id) is some(model)
      and item == ModelView {
        id: item.id,
        name: model.name,
        agent: model.agent,
        hourly_cents: if rank == access.merchandiser_rank { none } else { model.hourly_cents },
      }
  }

  page = if access.role_of(rank) is :agent {
    state.models
      .all_with_key(it => it.agent, user_id)
      .page(wanted.from, wanted.limit, (id, model) => view(user_id, rank, id, model))
  } else {
    state.models.all()
      .page(wanted.from, wanted.limit, (id, model) => view(user_id, rank, id, model))
  }

  paging.listing(page)
}

fn model_from(tx: Tx, form: ModelForm) -> Model {
  is_agent = tx.members.get(form.agent) is some(member)
    and access.role_of(member.role) is :agent
    and not member.disabled
  if not is_agent {
    fail error.with_field(
      error.bad_request("there is no such agent", code: "unknown_agent"),
      "agent",
    )
  }

  Model { name: form.name, agent: form.agent, hourly_cents: form.hourly_cents }
}

fn add(producer: Producer, request: Request, form: ModelForm) -> Response {
  database.write(request, producer.caller, (state, tx) => {
    model = model_from(tx, form)
    id = tx.new_id()
    state.models.insert(id, model)
    http.json_of(201, view(tx.user_id, tx.role, id, model))
  })
}

fn update(producer: Producer, request: Request, id: Str, form: ModelForm) -> Response {
  database.write(request, producer.caller, (state, tx) => {
    if not state.models.has(id) { fail error.not_found() }
    model = model_from(tx, form)
    state.models.put(id, model)
    http.json_of(200, view(tx.user_id, tx.role, id, model))
  })
}
