import tasks
import server/scenarios { anonymous }
import ./scenes { add_person, is_refused, signed_in, try_log_in, with_server }

with scenarios

test "only a producer adds people" {
  with_server(() => {
    producer = signed_in("paola")
    merchandiser = add_person(producer, "marta", "merchandiser").client
    expect try_log_in("marta", "marta password").text_at("role") == "merchandiser"

    body = `{"name":"eva","password":"eva password","role":"producer"}`
    expect anonymous().post("/people", body).status() == 401
    expect merchandiser.post("/people", body).status() == 403
    expect merchandiser.get("/people").status() == 403
    expect producer.post("/people", body).status() == 201
    expect is_refused(producer.post("/people", body), 409, "taken")
    expect signed_in("eva").get("/people").int_at("items.size") == 3
  })
}

test "people choose their own password" {
  with_server(() => {
    agent = add_person(signed_in("paola"), "aldo", "agent").client
    body = `{"old_password":"aldo password","new_password":"only aldo knows"}`
    expect agent.post("/password", body).status() == 200
    expect try_log_in("aldo", "aldo password").status() == 401
    expect try_log_in("aldo", "only aldo knows").status() == 200
  })
}

test "someone who is disabled is shut out at once" {
  with_server(() => {
    producer = signed_in("paola")
    marta = add_person(producer, "marta", "merchandiser")
    expect producer.delete("/people/nobody").status() == 404
    expect producer.delete("/people/{marta.id}").status() == 204
    expect marta.client.get("/garments").status() == 401
    expect try_log_in("marta", "marta password").status() == 403
  })
}

test "a producer is left, even if two disable each other at once" {
  with_server(() => {
    (paola, paola_id) = (signed_in("paola"), try_log_in("paola", "paola password").text_at("id"))
    eva = add_person(paola, "eva", "producer")
    expect is_refused(paola.delete("/people/{paola_id}"), 409, "own_account")

    statuses = simulate(only: [], () => tasks.map_index(2, i => {
      reply = if i == 0 {
        paola.delete("/people/{eva.id}")
      } else {
        eva.client.delete("/people/{paola_id}")
      }

      reply.status()
    }))

    expect statuses.count(status => status == 204) == 1
  })
}
