import keys
import server/scenarios { anonymous }
import ./scenes { new_member, elder, with_server, with_token }

with scenarios
with Keys, keys.KeyChecks = scenes.test_keys()

test "the elder signs in by her token, and a stranger can't" {
  with_server(() => {
    expect elder().get("/me").body == `{"id":1,"name":"Elder","is_available":true}`
    expect anonymous().get("/me").status() == 401
    expect with_token("stranger", "a token that was never issued").get("/me").status() == 401
  })
}

test "only the elder adds and renames people" {
  with_server(() => {
    wren = new_member("Wren")
    expect wren.client.post("/people", `{"name":"Moss","is_available":true}`).status() == 403
    expect elder().post("/people", `{"name":"Moss"}`).status() == 400
    expect elder().post("/people", `{"name":" ","is_available":true}`).status() == 400
    expect wren.client.put("/people/{wren.id}/name", `{"name":"Elder"}`).status() == 403
    expect elder().put("/people/{wren.id}/name", `{"name":"Wren B."}`).status() == 204
    expect elder().put("/people/99/name", `{"name":"Nobody"}`).status() == 404

    people = wren.client.get("/people")
    expect people.int_at("items.size") == 2 and people.text_at("items.1.name") == "Wren B."
  })
}

test "only the elder hands out tokens, and a token can be replaced or ended" {
  with_server(() => {
    (wren, moss) = (new_member("Wren"), new_member("Moss"))
    expect wren.client.get("/me").text_at("name") == "Wren"
    expect wren.client.post("/people/{moss.id}/token", "").status() == 403
    expect wren.client.delete("/people/{moss.id}/token").status() == 403

    expect elder().post("/people/{wren.id}/token", "").status() == 201
    expect elder().delete("/people/{moss.id}/token").status() == 204
    expect wren.client.get("/me").status() == 401 and moss.client.get("/me").status() == 401

    expect elder().post("/people/1/token", "").status() == 409
    expect elder().delete("/people/1/token").status() == 409
  })
}

test "availability is set by the person or the elder" {
  with_server(() => {
    (wren, moss) = (new_member("Wren"), new_member("Moss"))
    expect scenes.set_availability(moss.client, wren.id, false).status() == 403
    expect scenes.set_availability(wren.client, wren.id, false).status() == 204
    expect wren.client.get("/me").json_at("is_available") == "false"
    expect scenes.set_availability(elder(), wren.id, true).status() == 204
    expect wren.client.get("/me").json_at("is_available") == "true"
  })
}
