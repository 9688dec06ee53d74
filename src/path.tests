import keys
import server/scenarios { Reply, TestClient }
import ./scenes {
  FourSkills, admit_all, elder, end_admission, new_craft, new_line, new_member, new_needs,
  new_skill, new_variation, put_need, skill_names, with_server,
}

with scenarios
with Keys, KeyChecks = scenes.test_keys()

fn path_of(client: TestClient, craft_id: Int, person_id: Int? = none) -> Reply {
  client.get("/crafts/{craft_id}/path{person_id.map(id => "?person_id={id}") else ""}")
}

// As in "Gluing learned, Folding ready; next Folding".
fn summary(path: Reply) -> Text {
  entries = List.filled_by(
    path.int_at("skills.size"),
    i => "{path.text_at("skills.{i}.skill.name")} {path.text_at("skills.{i}.status")}",
  )
  if path.json_at("learn_next") == "null" { return entries.join(", ") }
  "{entries.join(", ")}; next {elder().get("/skills/{path.text_at("learn_next")}").text_at("name")}"
}

const untouched: Str = "Cutting ready, Gluing ready, Folding waiting, Binding waiting"

test "each skill comes after those that it needs, and otherwise in the usual order" {
  with_server(() => {
    (moss, craft) = (new_member("Moss"), scenes.new_four_skills())
    path = path_of(moss.client, craft.id)
    expect summary(path) == untouched
    expect skill_names(path, "skills.3.needs") == ["Folding"]
    expect path.json_at("skills.3.skill") == moss.client.get(craft.binding).body
    expect path.json_at("skills.3.variations") == "[]"

    expect elder().delete(scenes.need(craft.folding, craft.gluing)).status() == 204
    expect summary(path_of(moss.client, craft.id))
      == "Cutting ready, Folding ready, Binding waiting, Gluing ready"
    expect elder().delete(scenes.need(craft.folding, craft.gluing)).status() == 404
  })
}

test "a craft may be empty, but it and the person have to exist" {
  with_server(() => {
    (moss, kites) = (new_member("Moss"), new_craft("Kites"))
    _ = scenes.new_four_skills()
    expect path_of(moss.client, kites).body == `{"skills":[],"learn_next":null}`
    expect path_of(moss.client, 99).status() == 404
    expect path_of(moss.client, kites, 99).status() == 404
  })
}

test "a need that's refused or repeated leaves the path as it was" {
  with_server(() => {
    (moss, wren, craft) = (new_member("Moss"), new_member("Wren"), scenes.new_four_skills())
    before = path_of(moss.client, craft.id)
    replies = [
      put_need(elder(), craft.gluing, craft.binding),
      put_need(elder(), craft.gluing, craft.gluing),
      put_need(elder(), craft.gluing, new_skill(new_craft("Kites"), "Tails")),
      put_need(wren.client, craft.cutting, craft.gluing),
      put_need(elder(), craft.binding, craft.folding),
    ]

    expect replies.map(reply => reply.status()) == [409, 409, 404, 403, 204]
    expect path_of(moss.client, craft.id).body == before.body
  })
}

test "a skill's needs are in the path's order, and go when their skill is removed" {
  with_server(() => {
    (moss, craft) = (new_member("Moss"), scenes.new_four_skills())
    new_needs([craft.binding, craft.gluing])
    expect skill_names(path_of(moss.client, craft.id), "skills.3.needs") == ["Gluing", "Folding"]

    expect elder().delete(craft.folding).status() == 204
    path = path_of(moss.client, craft.id)
    expect summary(path) == "Cutting ready, Gluing ready, Binding waiting"
    expect skill_names(path, "skills.2.needs") == ["Gluing"]
  })
}

// Gives Folding and Gluing a variation each, which its source may teach. Returns their ids.
fn new_plains(craft: FourSkills, source_id: Int) -> (Text, Text) {
  for skill in [craft.folding, craft.gluing] { scenes.permit_all(skill, [source_id]) }
  (
    new_variation(craft.folding, "Plain", source_id),
    new_variation(craft.gluing, "Plain", source_id),
  )
}

test "one lesson makes a skill learned and the next one ready, but needs refuse nothing" {
  with_server(() => {
    (ash, moss, wren) = (new_member("Ash"), new_member("Moss"), new_member("Wren"))
    craft = scenes.new_four_skills()
    (folded, glued) = new_plains(craft, ash.id)
    expect summary(path_of(moss.client, craft.id)) == "{untouched}; next Gluing"

    expect scenes.post_lesson(ash.client, craft.gluing, glued, ash.id, moss.id).status() == 201
    path = path_of(moss.client, craft.id)
    expect summary(path)
      == "Cutting ready, Gluing learned, Folding ready, Binding waiting; next Folding"
    expect path.json_at("skills.1.variations")
      == `[{"variation":{"id":"`
        + glued
        + `","name":"Plain"},"is_learned":true,"is_unbroken":true,`
        + `"teacher":{"id":2,"name":"Ash"},"lessons_away":1}]`

    expect path_of(wren.client, craft.id, moss.id).body == path.body
    expect path_of(wren.client, craft.id).text_at("skills.2.status") == "waiting"
    expect scenes.post_lesson(ash.client, craft.folding, folded, ash.id, wren.id).status() == 201
    expect scenes.permit(ash.client, craft.folding, wren.id).status() == 204
  })
}

test "a skill is learned by its source, and by both people in a lesson on a broken line" {
  with_server(() => {
    (ash, moss, reed) = (new_member("Ash"), new_member("Moss"), new_member("Reed"))
    craft = scenes.new_four_skills()
    (folded, _) = new_plains(craft, ash.id)
    _ = new_line(craft.folding, folded, [reed.id, moss.id])
    for member in [moss, reed] {
      path = path_of(member.client, craft.id)
      expect summary(path)
        == "Cutting ready, Gluing ready, Folding learned, Binding ready; next Gluing"
      expect path.json_at("skills.2.variations.0.is_learned") == "true"
      expect path.json_at("skills.2.variations.0.is_unbroken") == "false"
    }

    for_ash = path_of(ash.client, craft.id)
    expect summary(for_ash) == "Cutting ready, Gluing learned, Folding learned, Binding ready"
    expect for_ash.json_at("skills.1.variations.0.teacher") == "null"
    expect for_ash.json_at("skills.1.variations.0.lessons_away") == "null"
  })
}

test "a skill that the caller or the person can't see is left out, with the needs that name it" {
  with_server(() => {
    (moss, reed, lanterns) = (new_member("Moss"), new_member("Reed"), new_craft("Lanterns"))
    knot = new_skill(lanterns, "Knot", is_restricted: true)
    new_needs([new_skill(lanterns, "Binding"), knot, new_skill(lanterns, "Cutting")])
    without = path_of(moss.client, lanterns)
    expect summary(without) == "Binding ready, Cutting ready"
    for at in 0..2 { expect without.json_at("skills.{at}.needs") == "[]" }
    expect path_of(elder(), lanterns, moss.id).body == without.body

    admit_all(knot, [moss.id])
    for path in [
      path_of(moss.client, lanterns),
      path_of(elder(), lanterns, moss.id),
      path_of(moss.client, lanterns, 1),
    ] {
      expect summary(path) == "Cutting ready, Knot waiting, Binding waiting"
    }

    expect path_of(reed.client, lanterns, moss.id).body == without.body
    expect path_of(reed.client, lanterns, 1).body == without.body

    end_admission(knot, moss.id)
    expect path_of(moss.client, lanterns).body == without.body
  })
}
