import keys
import tasks
import server/scenarios { anonymous }
import ./scenes { new_member, elder, with_server, with_token }

with scenarios
with Keys, keys.KeyChecks = scenes.test_keys()

test "the elder signs in by her token, and a stranger can't" {
  with_server(() => {
    expect elder().get("/me").body == `{"id":1,"name":"Elder","is_available":true}`
    expect anonymous().get("/me").status() == 401
    expect with_token("stranger", "a token that was never issued").get("/me").status() == 401
  })
}

test "only the elder adds and renames people" {
  with_server(() => {
    wren = new_member("Wren")
    expect wren.client.post("/people", `{"name":"Moss","is_available":true}`).status() == 403
    expect elder().post("/people", `{"name":"Moss"}`).status() == 400
    expect elder().post("/people", `{"name":" ","is_available":true}`).status() == 400
    expect wren.client.put("/people/{wren.id}/name", `{"name":"Elder"}`).status() == 403
    expect elder().put("/people/{wren.id}/name", `{"name":"Wren B."}`).status() == 204
    expect elder().put("/people/99/name", `{"name":"Nobody"}`).status() == 404

    people = wren.client.get("/people")
    expect people.int_at("items.size") == 2 and people.text_at("items.1.name") == "Wren B."
  })
}

test "only the elder hands out tokens, and a token can be replaced or ended" {
  with_server(() => {
    (wren, moss) = (new_member("Wren"), new_member("Moss"))
    expect wren.client.get("/me").text_at("name") == "Wren"
    expect wren.client.post("/people/{moss.id}/token", "").status() == 403
    expect wren.client.delete("/people/{moss.id}/token").status() == 403

    expect elder().post("/people/{wren.id}/token", "").status() == 201
    expect elder().delete("/people/{moss.id}/token").status() == 204
    expect wren.client.get("/me").status() == 401 and moss.client.get("/me").status() == 401

    expect elder().post("/people/1/token", "").status() == 409
    expect elder().delete("/people/1/token").status() == 409
  })
}

test "availability is set by the person or the elder" {
  with_server(() => {
    (wren, moss) = (new_member("Wren"), new_member("Moss"))
    expect scenes.set_availability(moss.client, wren.id, false).status() == 403
    expect scenes.set_availability(wren.client, wren.id, false).status() == 204
    expect wren.client.get("/me").json_at("is_available") == "false"
    expect scenes.set_availability(elder(), wren.id, true).status() == 204
    expect wren.client.get("/me").json_at("is_available") == "true"
  })
}

fn with_key(key: Str) -> scenarios.TestClient { elder().with_header("idempotency-key", key) }

fn works(token: Str) -> Bool {
  status = with_token("Moss", token).get("/me").status()
  expect status is 200 | 401
  status == 200
}

fn token_in(reply: scenarios.Reply) -> Text {
  expect reply.status() == 201
  reply.text_at("token")
}

test "a repeated request for a token is refused, and ends none" {
  with_server(() => {
    path = "/people/{scenes.new_person("Moss", is_available: true)}/token"
    first = token_in(with_key("a").post(path, ""))
    expect scenes.refusal(with_key("a").post(path, "")) == "409 already_done"
    expect works(first)

    second = token_in(with_key("b").post(path, ""))
    expect not works(first)
    expect scenes.refusal(with_key("a").post(path, "")) == "409 already_done"
    expect works(second)

    (third, fourth) = (token_in(elder().post(path, "")), token_in(elder().post(path, "")))
    expect [first, second, third, fourth].filter(token => works(token)) == [fourth]
  })
}

test "a repeat ends no token for a whole day, even after a restart" {
  with_server(() => {
    path = "/people/{scenes.new_person("Moss", is_available: true)}/token"
    expect with_key("a").delete(path).status() == 204
    token = token_in(with_key("b").post(path, ""))

    scenarios.kill()
    scenarios.move_clock(23h + 59m)
    scenarios.start([])
    expect with_key("a").delete(path).status() == 204
    expect scenes.refusal(with_key("b").post(path, "")) == "409 already_done"
    expect works(token)
  })
}

test "of requests for a token that arrive at once with one key, one is done" {
  with_server(() => {
    path = "/people/{scenes.new_person("Moss", is_available: true)}/token"
    replies = simulate(only: [], () => tasks.map_index(3, _ => with_key("a").post(path, "")))
    sorted = replies.sorted_by(reply => reply.status())
    expect sorted[1..].all(reply => scenes.refusal(reply) == "409 already_done")
    expect works(token_in(sorted[0]))
  })
}

test "a token isn't stored, even for a repeat" {
  with_server(() => {
    (moss, since) = (scenes.new_person("Moss", is_available: true), scenarios.checkpoint())
    token = token_in(with_key("a").post("/people/{moss}/token", ""))
    expect since.places_reached(token) == []
  })
}
