import keys
import server/scenarios
import ./scenes {
  Scene, each_text, elder, new_craft, new_member, new_scene, new_skill, post_skill, with_server,
}

with scenarios
with Keys, KeyChecks = scenes.test_keys()

test "the elder names the skills of each craft" {
  with_server(() => {
    wren = new_member("Wren")
    (lanterns, kites) = (new_craft("Lanterns"), new_craft("Kites"))
    folding = new_skill(lanterns, "Fodling")
    expect elder().patch(folding, `{"name":"Folding"}`).status() == 204
    expect post_skill(lanterns, "folding", false).status() == 409
    expect post_skill(kites, "Folding", false).status() == 201
    expect post_skill(99, "Folding", false).status() == 404
    expect elder().post("/crafts/{kites}/skills", `{"name":"Tails"}`).status() == 400

    body = `{"name":"Tails","is_restricted":false}`
    expect wren.client.post("/crafts/{kites}/skills", body).status() == 403
    expect wren.client.patch(folding, body).status() == 403
    expect wren.client.get(folding).text_at("name") == "Folding"
    expect wren.client.get("/skills").int_at("items.size") == 2
    expect wren.client.get("/skills?craft_id={kites}").int_at("items.size") == 1
  })
}

test "a skill is hidden for as long as it's restricted" {
  with_server(() => {
    (wren, lanterns) = (new_member("Wren"), new_craft("Lanterns"))
    (_, knot) = (new_skill(lanterns, "Folding"), new_skill(lanterns, "Knot", is_restricted: true))
    expect elder().patch(knot, `{"name":"Last knot"}`).status() == 204
    expect each_text(elder().get("/skills"), "items", "name") == ["Folding", "Last knot"]
    expect each_text(wren.client.get("/skills"), "items", "name") == ["Folding"]
    expect wren.client.get(knot).status() == 404

    expect elder().patch(knot, `{"is_restricted":false}`).status() == 204
    expect wren.client.get(knot).status() == 200
    expect elder().patch(knot, `{"is_restricted":true}`).status() == 204
    expect wren.client.get(knot).status() == 404
  })
}

test "a renamed skill or variation keeps a name of its own, whatever its case" {
  with_server(() => {
    lanterns = new_craft("Lanterns")
    (folding, gluing) = (new_skill(lanterns, "Folding"), new_skill(lanterns, "Gluing"))
    ways = ["Plain", "Round"].map(name => scenes.new_variation(folding, name, 1))
    plain = "{folding}/variations/{ways[0]}"
    round = "{folding}/variations/{ways[1]}"
    for (first, second) in [(folding, gluing), (plain, round)] {
      expect elder().patch(first, scenes.named("Tall")).status() == 204
      expect elder().patch(second, scenes.named("TALL")).status() == 409
    }
  })
}

test "a hidden skill leaves no gap in a page, and no page after the last" {
  with_server(() => {
    Scene { craft_id, moss, .. } = new_scene()
    for name in ["Waxing", "Binding"] { _ = new_skill(craft_id, name) }
    for name in ["Gluing", "Zigzag"] { _ = new_skill(craft_id, name, is_restricted: true) }

    first = moss.client.get("/skills?craft_id={craft_id}&limit=2")
    expect each_text(first, "items", "name") == ["Binding", "Folding"]
    last = moss.client.get("/skills?craft_id={craft_id}&limit=1&after={first.text_at("next")}")
    expect each_text(last, "items", "name") == ["Waxing"]
    expect not last.body.contains(`"next"`)
  })
}

test "a skill that's removed and added again has none of the old admissions or permissions" {
  with_server(() => {
    Scene { craft_id, moss, .. } = new_scene()
    removed = new_skill(craft_id, "Knot", is_restricted: true)
    scenes.admit_all(removed, [moss.id])
    scenes.permit_all(removed, [moss.id])
    expect elder().delete(removed).status() == 204

    added = post_skill(craft_id, "Knot", is_restricted: true)
    expect added.status() == 201
    knot = "/skills/{added.text_at("id")}"
    for skill in [removed, knot] { expect moss.client.get(skill).status() == 404 }
    expect elder().get("{knot}/admissions").int_at("items.size") == 0
    expect each_text(elder().get("{knot}/permissions"), "items", "person_id") == ["1"]
  })
}
