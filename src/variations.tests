import keys
import server/scenarios { Reply, TestClient }
import ./scenes {
  Scene, each_text, elder, new_craft, new_member, new_person, new_scene, new_skill, new_variation,
  post_variation, refusal, with_server,
}

with scenarios
with Keys, KeyChecks = scenes.test_keys()

test "the elder records where a line begins, and what was made from it" {
  with_server(() => {
    (alder, wren, lanterns) =
      (new_person("Alder", is_available: false), new_member("Wren"), new_craft("Lanterns"))
    (folding, gluing) = (new_skill(lanterns, "Folding"), new_skill(lanterns, "Gluing"))
    plain = new_variation(folding, "Plain", alder)
    expect post_variation(elder(), folding, "Pleated", wren.id, based_on: plain).status() == 201
    expect post_variation(elder(), folding, "plain", alder).status() == 409
    expect post_variation(elder(), folding, "Round", 99).status() == 404
    expect post_variation(elder(), gluing, "Round", alder, based_on: plain).status() == 404
    expect post_variation(wren.client, folding, "Round", wren.id).status() == 403

    listed = wren.client.get("{folding}/variations")
    expect each_text(listed, "items", "name") == ["Plain", "Pleated"]
    expect listed.int_at("items.0.source_id") == alder
      and listed.text_at("items.1.based_on") == plain
    expect wren.client.get("{gluing}/variations").int_at("items.size") == 0
  })
}

test "the elder mends a mistake, but can't remove what something else rests on" {
  with_server(() => {
    (wren, folding) = (new_member("Wren"), new_skill(new_craft("Lanterns"), "Folding"))
    plain_id = new_variation(folding, "Plian", 1)
    pleated_id = post_variation(elder(), folding, "Pleated", 1, based_on: plain_id).text_at("id")
    (plain, pleated) = ("{folding}/variations/{plain_id}", "{folding}/variations/{pleated_id}")
    expect wren.client.patch(plain, `{"name":"Mine"}`).status() == 403
    expect wren.client.delete(pleated).status() == 403
      and wren.client.delete(folding).status() == 403
    expect elder().patch(plain, `{"note":"a\u0000b"}`).status() == 400
    expect elder().patch(plain, `{"name":"Plain"}`).status() == 204
    expect each_text(elder().get("{folding}/variations"), "items", "name") == ["Plain", "Pleated"]

    expect elder().delete(plain).status() == 409 and elder().delete(folding).status() == 409
    for path in [pleated, plain, folding] { expect elder().delete(path).status() == 204 }
    expect elder().get(folding).status() == 404
  })
}

test "a teacher makes a variation from one that they carry" {
  with_server(() => {
    (wren, folding) = (new_member("Wren"), new_skill(new_craft("Lanterns"), "Folding"))
    (plain, round) = (new_variation(folding, "Plain", 1), new_variation(folding, "Round", 1))
    _ = scenes.new_line(folding, plain, [1, wren.id])
    expect refusal(post_variation(wren.client, folding, "Pleated", wren.id, plain))
      == "403 no_permission"

    scenes.permit_all(folding, [wren.id])
    expect refusal(post_variation(wren.client, folding, "Pleated", 1, plain)) == "403 anothers_name"
    expect refusal(post_variation(wren.client, folding, "Pleated", wren.id)) == "403 needs_base"
    expect refusal(post_variation(wren.client, folding, "Pleated", wren.id, round)) == "403 no_line"
    expect post_variation(wren.client, folding, "Pleated", wren.id, plain).status() == 201

    line = wren.client.get("{folding}/line")
    expect each_text(line, "line", "person.name") == ["Wren", "Wren", "Elder"]
    expect each_text(line, "line", "is_unbroken") == ["true", "true", "true"]
  })
}

fn set_source(client: TestClient, skill: Str, id: Str, source_id: Int) -> Reply {
  client.patch("{skill}/variations/{id}", json.object().put("source_id", source_id).finish())
}

test "the elder moves where a line begins, and every answer follows" {
  with_server(() => {
    (ash, wren, reed) = (new_member("Ash"), new_member("Wren"), new_member("Reed"))
    folding = new_skill(new_craft("Lanterns"), "Folding")
    plain = new_variation(folding, "Plain", 1)
    _ = scenes.new_line(folding, plain, [ash.id, 1, wren.id])
    expect each_text(wren.client.get("{folding}/line"), "line", "is_unbroken")
      == ["true", "true", "false"]

    expect set_source(elder(), folding, plain, ash.id).status() == 204
    whole = wren.client.get("{folding}/line")
    expect each_text(whole, "line", "person.name") == ["Wren", "Elder", "Ash"]
    expect each_text(whole, "line", "is_unbroken") == ["true", "true", "true"]
    expect each_text(whole, "line", "is_source") == ["false", "false", "true"]
    expect wren.client.get("{folding}/variations/{plain}/nearest").int_at("teacher.id") == 1

    expect set_source(elder(), folding, plain, reed.id).status() == 204
    expect each_text(wren.client.get("{folding}/line"), "line", "is_unbroken")
      == ["false", "false", "false"]
    expect wren.client.get("{folding}/teachers").int_at("teachers.size") == 0
    expect wren.client.get("{folding}/variations/{plain}/nearest").json_at("teacher") == "null"
    expect elder().get("/at-risk").json_at("skills.0.only_teacher") == "null"
    expect elder().get("{folding}/lessons").int_at("items.size") == 2
  })
}

// Ash adds Pleated from Plain, and the elder adds Ribbed from Pleated. Returns their ids.
fn Scene.add_branches(self) -> (Text, Text) {
  pleated = post_variation(@ash.client, @skill, "Pleated", @ash.id, @plain).text_at("id")
  (pleated, post_variation(elder(), @skill, "Ribbed", @ash.id, pleated).text_at("id"))
}

fn Scene.correct(self, id: Str, body: Str) -> Reply {
  elder().patch("{@skill}/variations/{id}", body)
}

fn Scene.variations(self) -> Reply { elder().get("{@skill}/variations") }

fn renamed_and_based(name: Str, based_on: Str) -> Text {
  json.object().put("name", name).put("based_on", based_on).finish()
}

test "a correction that's refused changes nothing" {
  with_server(() => {
    scene = new_scene()
    (pleated, ribbed) = scene.add_branches()
    (plain, before) = (scene.plain, scene.variations().body)
    for base in [ribbed, pleated, plain] {
      expect refusal(scene.correct(plain, renamed_and_based("Flat", base))) == "409 based_on_itself"
    }

    elsewhere = new_variation(new_skill(new_craft("Kites"), "Tails"), "Long", 1)
    for base in [elsewhere, "{uuid.nil}"] {
      expect scene.correct(plain, renamed_and_based("Flat", base)).status() == 404
    }

    expect scene.correct(elsewhere, `{"source_id":2}`).status() == 404
    expect scene.correct(plain, `{"name":"Flat","source_id":99}`).status() == 404
    expect scene.correct(plain, `{"name":"Flat","source_id":null}`).status() == 400
    expect scene.correct(pleated, `{"recorded_by":1}`).status() == 400
    expect scene.correct(pleated, `{"name":"ribbed","source_id":1,"based_on":null}`).status() == 409
    for body in [`{"based_on":null}`, `{"source_id":1}`] {
      expect scene.ash.client.patch("{scene.skill}/variations/{pleated}", body).status() == 403
    }

    expect scene.variations().body == before
  })
}

test "a teacher's variation becomes the elder's word only if its source or base really changes" {
  with_server(() => {
    scene = new_scene()
    (pleated, ribbed) = scene.add_branches()
    ash = scene.ash
    same = json.object().put("note", "Two folds").put("source_id", ash.id)
    expect scene.correct(pleated, same.finish()).status() == 204
    expect scene.correct(pleated, renamed_and_based("Pleats", scene.plain)).status() == 204
    reworded = scene.variations()
    expect reworded.int_at("items.1.recorded_by") == ash.id
    expect reworded.text_at("items.1.based_on") == scene.plain

    expect scene.correct(pleated, `{"based_on":null}`).status() == 204
    corrected = scene.variations()
    expect not corrected.json_at("items.1").contains("based_on")
    expect each_text(corrected, "items", "recorded_by") == ["1", "1", "1"]
    expect corrected.int_at("items.1.source_id") == ash.id
    expect corrected.text_at("items.1.note") == "Two folds"
    expect corrected.text_at("items.2.based_on") == pleated

    // Plain can now come from what used to come from it.
    expect scene.correct(scene.plain, renamed_and_based("Flat", ribbed)).status() == 204
    tall = post_variation(ash.client, scene.skill, "Tall", ash.id, pleated).text_at("id")
    expect set_source(elder(), scene.skill, tall, 1).status() == 204
    last = scene.variations()
    expect each_text(last, "items", "name") == ["Flat", "Pleats", "Ribbed", "Tall"]
    expect last.int_at("items.3.recorded_by") == 1 and last.text_at("items.3.based_on") == pleated
  })
}

test "a loop that was put in by hand doesn't stop the elder's corrections, and she can mend it" {
  with_server(() => {
    scene = new_scene()
    (pleated, ribbed) = scene.add_branches()
    round = new_variation(scene.skill, "Round", 1)
    scenes.run_sql("update variation set based_on = {ribbed}::text::uuid where name = 'Plain'")

    expect scene.correct(round, renamed_and_based("Round", pleated)).status() == 204
    expect refusal(scene.correct(scene.plain, renamed_and_based("Plain", round)))
      == "409 based_on_itself"
    expect scene.correct(scene.plain, `{"based_on":null}`).status() == 204
  })
}
