import server/scenarios { anonymous, kill, start }
import ./scenes { add_person, garment_body, signed_in, with_server }

with scenarios

test "a garment is saved under one spelling of its code, and survives a crash" {
  with_server(() => {
    (producer, coat) = (signed_in("paola"), garment_body(10, "Wool coat"))
    expect anonymous().put("/garments/COAT-1", coat).status() == 401
    expect producer.put("/garments/coat-1", coat).status() == 404
    expect producer.put("/garments/COAT-1", garment_body(10, " ")).status() == 400
    expect producer.put("/garments/COAT-1", garment_body(-1, "Coat")).status() == 400
    expect producer.put("/garments/COAT-1", coat).status() == 201

    kill()
    start([])
    expect producer.put("/garments/COAT-1", coat).status() == 200
  })
}

test "merchandisers keep the garments, and agents can't see them" {
  with_server(() => {
    producer = signed_in("paola")
    merchandiser = add_person(producer, "marta", "merchandiser").client
    agent = add_person(producer, "aldo", "agent").client
    body = garment_body(5, "Silk scarf")
    for code in ["B", "A", "C"] {
      expect merchandiser.put("/garments/{code}", body).status() == 201
    }

    expect agent.put("/garments/D", body).status() == 403
    expect agent.get("/garments").status() == 403

    first = merchandiser.get("/garments?limit=2")
    expect first.text_at("items.0.code") == "A" and first.int_at("items.size") == 2
    rest = merchandiser.get("/garments?from={first.text_at("next")}")
    expect rest.body == `{"items":[{"code":"C","name":"Silk scarf","steam_minutes":5}],"next":null}`
  })
}
