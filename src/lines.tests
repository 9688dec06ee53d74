import json
import keys
import server/scenarios { TestClient }
import ./scenes {
  admit_all, each_text, elder, end_admission, new_craft, new_line, new_member, new_person,
  new_skill, new_variation, restrict, teacher_names, with_server,
}

with scenarios
with Keys, KeyChecks = scenes.test_keys()

test "an apprentice sees whose teaching they carry, and where the record has a gap" {
  with_server(() => {
    (alder, wren, moss) =
      (new_person("Alder", is_available: false), new_member("Wren"), new_member("Moss"))
    folding = new_skill(new_craft("Lanterns"), "Folding")
    lessons = new_line(folding, new_variation(folding, "Plain", alder), [alder, 1, wren.id])

    whole = wren.client.get("{folding}/line")
    expect each_text(whole, "line", "person.name") == ["Wren", "Elder", "Alder"]
    expect each_text(whole, "line", "steps_back") == ["0", "1", "2"]
    expect each_text(whole, "line", "is_source") == ["false", "false", "true"]
    expect each_text(whole, "line", "is_unbroken") == ["true", "true", "true"]
    expect whole.text_at("line.0.variation.name") == "Plain"
      and whole.json_at("line.0.taught_by") == "[1]"
    expect moss.client.get("{folding}/line?person_id={wren.id}").body == whole.body
    expect moss.client.get("{folding}/line").body == `{"line":[]}`
    expect moss.client.get("{folding}/line?person_id=99").status() == 404

    expect elder().delete(lessons[0]).status() == 204
    broken = wren.client.get("{folding}/line")
    expect each_text(broken, "line", "person.name") == ["Wren", "Elder"]
    expect each_text(broken, "line", "is_unbroken") == ["false", "false"]
  })
}

test "a teacher counts once, however many people taught them" {
  with_server(() => {
    (alder, wren) = (new_person("Alder", is_available: false), new_member("Wren"))
    birch = new_person("Birch", is_available: false)
    folding = new_skill(new_craft("Lanterns"), "Folding")
    (plain, round) =
      (new_variation(folding, "Plain", alder), new_variation(folding, "Round", birch))
    for _ in 0..2 { _ = new_line(folding, plain, [alder, wren.id]) }
    _ = new_line(folding, plain, [alder, birch, wren.id])
    _ = new_line(folding, round, [birch, wren.id])
    scenes.permit_all(folding, [alder, birch, wren.id])

    expect teacher_names(folding) == ["Wren"]
    listed = wren.client.get("{folding}/teachers")
    expect each_text(listed, "teachers.0.variations", "name") == ["Plain", "Round"]
  })
}

test "a teacher needs permission for that very skill, a line, time to teach and admission" {
  with_server(() => {
    (wren, lanterns) = (new_member("Wren"), new_craft("Lanterns"))
    (folding, gluing) = (new_skill(lanterns, "Folding"), new_skill(lanterns, "Gluing"))
    lessons = new_line(folding, new_variation(folding, "Plain", 1), [1, wren.id])
    scenes.permit_all(gluing, [wren.id])
    expect teacher_names(folding) == ["Elder"] and teacher_names(gluing) == []
    scenes.permit_all(folding, [wren.id])
    expect teacher_names(folding) == ["Elder", "Wren"]

    _ = scenes.set_availability(wren.client, wren.id, false)
    expect teacher_names(folding) == ["Elder"]
    _ = scenes.set_availability(wren.client, wren.id, true)

    restrict(folding)
    admit_all(gluing, [wren.id])
    expect teacher_names(folding) == ["Elder"]
    admit_all(folding, [wren.id])
    expect teacher_names(folding) == ["Elder", "Wren"]

    _ = scenes.withdraw(elder(), folding, 1)
    expect teacher_names(folding) == ["Wren"]
    _ = elder().delete(lessons[0])
    expect teacher_names(folding) == []
  })
}

// What the path says of the variation, which has to be what /nearest does.
fn in_path(client: TestClient, skill: Str, variation_id: Str, query: Str) -> List<Nearest> {
  path = client.get("/crafts/{client.get(skill).int_at("craft_id")}/path{query}")
  List
    .filled_by(path.int_at("skills.size"), i => "skills.{i}.variations")
    .flat_map(list => List.filled_by(path.int_at("{list}.size"), i => "{list}.{i}"))
    .filter(entry => path.text_at("{entry}.variation.id") == variation_id)
    .map(entry => json.decode<Nearest>(path.json_at(entry)))
}

fn suggested(client: TestClient, skill: Str, variation_id: Str, query: Str = "") -> Text {
  reply = client.get("{skill}/variations/{variation_id}/nearest{query}")
  expect in_path(client, skill, variation_id, query) == [json.decode<Nearest>(reply.body)]
  if reply.json_at("teacher") == "null" { return "nobody" }
  "{reply.text_at("teacher.name")} at {reply.json_at("lessons_away")}"
}

test "an apprentice is sent to the nearest available teacher in the same line" {
  with_server(() => {
    (fern, wren, moss) = (new_member("Fern"), new_member("Wren"), new_member("Moss"))
    (reed, newcomer) = (new_member("Reed"), new_member("Sorrel"))
    folding = new_skill(new_craft("Lanterns"), "Folding")
    (plain, round) = (new_variation(folding, "Plain", 1), new_variation(folding, "Round", reed.id))
    _ = new_line(folding, plain, [1, wren.id, moss.id])
    _ = new_line(folding, plain, [wren.id, fern.id])
    _ = new_line(folding, round, [reed.id, moss.id])
    scenes.permit_all(folding, [wren.id, moss.id, fern.id, reed.id])

    expect suggested(moss.client, folding, plain) == "Wren at 1"
    expect suggested(newcomer.client, folding, plain) == "Elder at null"
    for_moss = elder().get("{folding}/variations/{round}/nearest?person_id={moss.id}")
    expect for_moss.text_at("teacher.name") == "Reed"

    // The elder and Fern are both two lessons away, and the elder is nearer the source.
    _ = scenes.set_availability(elder(), wren.id, false)
    expect suggested(moss.client, folding, plain) == "Elder at 2"
    _ = scenes.set_availability(elder(), 1, false)
    expect suggested(moss.client, folding, plain) == "Fern at 2"

    // Reed carries another variation, and Moss isn't sent to Moss.
    _ = scenes.withdraw(elder(), folding, fern.id)
    expect suggested(moss.client, folding, plain) == "nobody"

    gluing = new_skill(new_craft("Kites"), "Gluing")
    expect moss.client.get("{gluing}/variations/{plain}/nearest").status() == 404
  })
}

test "a teacher is sent to their own learner only when nobody else can teach" {
  with_server(() => {
    (ash, moss, wren, reed) =
      (new_member("Ash"), new_member("Moss"), new_member("Wren"), new_member("Reed"))
    folding = new_skill(new_craft("Lanterns"), "Folding")
    plain = new_variation(folding, "Plain", ash.id)
    _ = new_line(folding, plain, [ash.id, moss.id, wren.id, reed.id])
    scenes.permit_all(folding, [ash.id, wren.id, reed.id])
    expect suggested(wren.client, folding, plain) == "Ash at 2"

    _ = scenes.set_availability(ash.client, ash.id, false)
    expect suggested(wren.client, folding, plain) == "Reed at 1"

    // Once Reed has taught Wren too, Reed is no longer just Wren's learner.
    _ = scenes.set_availability(ash.client, ash.id, true)
    _ = new_line(folding, plain, [reed.id, wren.id])
    expect suggested(wren.client, folding, plain) == "Reed at 1"
  })
}

// The elder is the source of Plain, and taught it to each of these, who have permission.
fn new_plain(skill: Str, teachers: [Int]) -> Text {
  plain = new_variation(skill, "Plain", 1)
  for id in teachers { _ = new_line(skill, plain, [1, id]) }
  scenes.permit_all(skill, teachers)
  plain
}

test "a tie goes to the teacher who has taught me the most skills" {
  with_server(() => {
    (ash, wren, moss) = (new_member("Ash"), new_member("Wren"), new_member("Moss"))
    lanterns = new_craft("Lanterns")
    (cutting, folding, gluing) = (
      new_skill(lanterns, "Cutting"),
      new_skill(lanterns, "Folding"),
      new_skill(lanterns, "Gluing"),
    )
    both = [ash.id, wren.id]
    (cut, folded, glued) =
      (new_plain(cutting, both), new_plain(folding, both), new_plain(gluing, both))
    expect suggested(moss.client, gluing, glued) == "Elder at null"

    for _ in 0..3 { _ = new_line(folding, folded, [ash.id, moss.id]) }
    expect suggested(moss.client, gluing, glued) == "Ash at null"
    _ = new_line(folding, folded, [wren.id, moss.id])
    expect suggested(moss.client, gluing, glued) == "Ash at null"
    _ = new_line(cutting, cut, [wren.id, moss.id])
    expect suggested(moss.client, gluing, glued) == "Wren at null"
    _ = scenes.withdraw(elder(), gluing, wren.id)
    expect suggested(moss.client, gluing, glued) == "Ash at null"
    _ = new_line(gluing, glued, [1, moss.id])
    expect suggested(moss.client, gluing, glued) == "Elder at 1"
  })
}

test "only this craft's lessons to me break a tie, even those in another variation of the skill" {
  with_server(() => {
    (wren, moss) = (new_member("Wren"), new_member("Moss"))
    (lanterns, tails) = (new_craft("Lanterns"), new_skill(new_craft("Kites"), "Tails"))
    (folding, gluing) = (new_skill(lanterns, "Folding"), new_skill(lanterns, "Gluing"))
    plain = new_plain(gluing, [wren.id])
    _ = new_line(tails, new_variation(tails, "Plain", 1), [wren.id, moss.id])
    _ = new_line(folding, new_variation(folding, "Plain", 1), [moss.id, wren.id])
    expect suggested(moss.client, gluing, plain) == "Elder at null"

    // Wren's line in this one is broken.
    _ = new_line(gluing, new_variation(gluing, "Thin", 1), [wren.id, moss.id])
    expect suggested(moss.client, gluing, plain) == "Wren at null"
  })
}

test "a skill breaks a tie only if both the caller and the person may see it" {
  with_server(() => {
    (wren, moss, reed) = (new_member("Wren"), new_member("Moss"), new_member("Reed"))
    lanterns = new_craft("Lanterns")
    (binding, knot) =
      (new_skill(lanterns, "Binding"), new_skill(lanterns, "Knot", is_restricted: true))
    (bound, tied) = (new_plain(binding, [wren.id]), new_plain(knot, [wren.id]))
    admit_all(knot, [wren.id, moss.id])
    _ = new_line(knot, tied, [wren.id, moss.id])
    about_moss = "?person_id={moss.id}"
    expect suggested(moss.client, binding, bound) == "Wren at null"
    expect suggested(elder(), binding, bound, about_moss) == "Wren at null"
    expect suggested(reed.client, binding, bound, about_moss) == "Elder at null"

    end_admission(knot, moss.id)
    expect suggested(moss.client, binding, bound) == "Elder at null"
    expect suggested(elder(), binding, bound, about_moss) == "Elder at null"
  })
}

test "two teachers may share a name, and one whose token has ended is still suggested" {
  with_server(() => {
    (wren, namesake) = (new_member("Wren"), new_person("Wren", is_available: true))
    folding = new_skill(new_craft("Lanterns"), "Folding")
    plain = new_variation(folding, "Plain", wren.id)
    _ = new_line(folding, plain, [wren.id, namesake])
    scenes.permit_all(folding, [wren.id, namesake])
    expect elder().delete("/people/{wren.id}/token").status() == 204

    expect teacher_names(folding) == ["Wren", "Wren"]
    expect elder().get("{folding}/variations/{plain}/nearest").int_at("teacher.id") == wren.id
  })
}
