import json
import keys
import server/scenarios { Reply }
import ./scenes {
  Scene, admit_all, elder, new_craft, new_line, new_member, new_scene, new_skill, new_variation,
  post_lesson, refusal, restrict, with_server,
}

with scenarios
with Keys, KeyChecks = scenes.test_keys()

test "the elder records and removes anyone's lessons" {
  with_server(() => {
    (wren, moss, lanterns) = (new_member("Wren"), new_member("Moss"), new_craft("Lanterns"))
    (folding, gluing) = (new_skill(lanterns, "Folding"), new_skill(lanterns, "Gluing"))
    plain = new_variation(folding, "Plain", 1)
    lessons = new_line(folding, plain, [1, wren.id, moss.id])
    expect post_lesson(elder(), folding, plain, wren.id, wren.id).status() == 400
    expect post_lesson(elder(), folding, plain, wren.id, 99).status() == 404
    expect post_lesson(elder(), folding, plain, 99, wren.id).status() == 404
    expect post_lesson(elder(), gluing, plain, 1, wren.id).status() == 404

    taught = moss.client.get("{folding}/lessons?teacher_id={wren.id}")
    expect taught.int_at("items.size") == 1 and taught.int_at("items.0.learner_id") == moss.id
    expect taught.int_at("items.0.recorded_by") == 1
    expect moss.client.get("{folding}/lessons?learner_id={wren.id}").int_at("items.0.teacher_id")
      == 1
    expect moss.client.get("{gluing}/lessons").int_at("items.size") == 0

    expect elder().delete("{folding}/variations/{plain}").status() == 409
    expect elder().delete(lessons[1].replace(folding, gluing)).status() == 404
    expect moss.client.delete(lessons[1]).status() == 403
    expect elder().delete(lessons[1]).status() == 204
    expect moss.client.get("{folding}/lessons").int_at("items.size") == 1
  })
}

fn post_dated(skill: Str, variation_id: Str, learner_id: Int, day: Str) -> Reply {
  body = json.object().put("variation_id", variation_id).put("learner_id", learner_id)
  elder().post("{skill}/lessons", body.put("taught_on", day).finish())
}

// The clock starts just after 09:00 UTC on 2027-03-01.
test "a lesson may be of long ago, but not of a day to come" {
  with_server(() => {
    (wren, folding) = (new_member("Wren"), new_skill(new_craft("Lanterns"), "Folding"))
    plain = new_variation(folding, "Plain", 1)
    for day in ["2027-03-02", "9999-12-31", "2027-02-30", "0000-01-01"] {
      expect post_dated(folding, plain, wren.id, day).status() == 400
    }

    for day in ["2027-03-01", "1890-06-01"] {
      expect post_dated(folding, plain, wren.id, day).status() == 201
      expect wren.client.get("{folding}/lessons").contains(day)
    }

    scenarios.move_clock(1h)
    expect post_dated(folding, plain, wren.id, "2027-03-02").status() == 201
  })
}

test "a teacher records only their own lessons, with permission and a line" {
  with_server(() => {
    (wren, moss, lanterns) = (new_member("Wren"), new_member("Moss"), new_craft("Lanterns"))
    (folding, gluing) = (new_skill(lanterns, "Folding"), new_skill(lanterns, "Gluing"))
    (plain, round) = (new_variation(folding, "Plain", 1), new_variation(folding, "Round", 1))
    expect refusal(post_lesson(wren.client, folding, plain, 1, wren.id)) == "403 anothers_name"

    _ = new_line(folding, plain, [1, wren.id])
    scenes.permit_all(gluing, [wren.id])
    expect refusal(post_lesson(wren.client, folding, plain, wren.id, moss.id))
      == "403 no_permission"

    scenes.permit_all(folding, [wren.id])
    expect refusal(post_lesson(wren.client, folding, round, wren.id, moss.id)) == "403 no_line"
    expect post_lesson(wren.client, folding, plain, wren.id, moss.id).status() == 201

    restrict(folding, admitted: [wren.id])
    expect refusal(post_lesson(wren.client, folding, plain, wren.id, moss.id)) == "409 not_admitted"
    admit_all(folding, [moss.id])
    expect post_lesson(wren.client, folding, plain, wren.id, moss.id).status() == 201
  })
}

test "a teacher removes only what they recorded, and only while they may teach" {
  with_server(() => {
    (wren, moss) = (new_member("Wren"), new_member("Moss"))
    folding = new_skill(new_craft("Lanterns"), "Folding")
    plain = new_variation(folding, "Plain", 1)
    by_elder = new_line(folding, plain, [1, wren.id, moss.id])
    scenes.permit_all(folding, [wren.id, moss.id])
    own = List.filled_by(
      2,
      _ => post_lesson(wren.client, folding, plain, wren.id, moss.id).text_at("id"),
    )

    refused = wren.client.delete(by_elder[1])
    expect refusal(refused) == "403 anothers_name"
    expect refused.text_at("error") == "Only the elder acts in another's name."
    expect refusal(moss.client.delete("{folding}/lessons/{own[0]}")) == "403 anothers_name"
    expect wren.client.delete("{folding}/lessons/{own[0]}").status() == 204
    _ = scenes.withdraw(elder(), folding, wren.id)
    expect refusal(wren.client.delete("{folding}/lessons/{own[1]}")) == "403 no_permission"
  })
}

test "a lesson is the caller's unless it names a teacher, and keeps a note of 2,000 characters" {
  with_server(() => {
    Scene { skill, plain, ash, moss, .. } = new_scene()
    for (size, status) in [(2_001, 400), (2_000, 201)] {
      body = json.object().put("variation_id", plain).put("learner_id", moss.id)
      expect ash.client.post("{skill}/lessons", body.put("note", "é".repeat(size)).finish())
          .status()
        == status
    }

    saved = ash.client.get("{skill}/lessons")
    expect saved.int_at("items.0.teacher_id") == ash.id
    expect saved.text_at("items.0.note") == "é".repeat(2_000)
  })
}

fn Scene.who_teaches_what(self) -> List<Text> {
  reply = elder().get("{@skill}/teachers")
  List.filled_by(reply.int_at("teachers.size"), i => {
    variations = scenes.each_text(reply, "teachers.{i}.variations", "name")
    "{reply.text_at("teachers.{i}.person.name")}: {variations.join(", ")}"
  })
}

test "only the elder records a lesson that completes its teacher's own line" {
  with_server(() => {
    scene = new_scene()
    _ = scene.add_gap()
    expect refusal(scene.post_plain_lesson(scene.wren, scene.moss.id)) == "403 own_line"
    expect elder().get("{scene.skill}/lessons").int_at("items.size") == 2
    expect scene.who_teaches_what() == ["Ash: Plain", "Wren: Plain"]
    expect scene.post_plain_lesson(scene.wren, scene.reed.id).status() == 201

    expect post_lesson(elder(), scene.skill, scene.plain, scene.wren.id, scene.moss.id).status()
      == 201
    expect scene.who_teaches_what() == ["Ash: Plain", "Wren: Plain, Pleated"]
    expect scene.post_plain_lesson(scene.wren, scene.moss.id).status() == 201
  })
}

test "a teacher can't complete their line through someone else, but another teacher can" {
  with_server(() => {
    scene = new_scene()
    _ = scene.add_gap()
    _ = new_line(scene.skill, scene.plain, [scene.reed.id, scene.moss.id])
    expect refusal(scene.post_plain_lesson(scene.wren, scene.reed.id)) == "403 own_line"

    expect scene.post_plain_lesson(scene.ash, scene.reed.id).status() == 201
    expect scene.who_teaches_what() == ["Ash: Plain", "Wren: Plain, Pleated"]
  })
}

test "a lesson's other refusals come before elders_lesson, and that before own_line" {
  with_server(() => {
    scene = new_scene()
    _ = scene.add_gap()
    (skill, wren) = (scene.skill, scene.wren)
    _ = scenes.withdraw(elder(), skill, scene.ash.id)

    // A lesson to the elder would now complete Wren's line too.
    _ = new_line(skill, scene.plain, [1, scene.moss.id])
    round = new_variation(skill, "Round", scene.ash.id)
    expect refusal(post_lesson(wren.client, skill, scene.plain, scene.ash.id, 1))
      == "403 anothers_name"
    expect refusal(scene.post_plain_lesson(scene.ash, 1)) == "403 no_permission"
    expect refusal(post_lesson(wren.client, skill, round, wren.id, 1)) == "403 no_line"
    expect refusal(scene.post_plain_lesson(wren, 1)) == "403 elders_lesson"

    restrict(skill, admitted: [wren.id])
    expect refusal(scene.post_plain_lesson(wren, scene.moss.id)) == "409 not_admitted"
    _ = scenes.withdraw(elder(), skill, wren.id)
    expect refusal(scene.post_plain_lesson(wren, scene.moss.id)) == "403 no_permission"
  })
}

test "a lesson or its correction is refused as self-taught, then for its date, and then with 404" {
  with_server(() => {
    scene = new_scene()
    Scene { skill, plain, ash, moss, wren, .. } = scene
    lesson = scene.teach_plain(ash, moss.id)
    before = elder().get("{skill}/lessons").body
    to_nobody = json.object().put("variation_id", plain).put("learner_id", 99)
    postdated = to_nobody.put("taught_on", "9999-01-01")
    for (body, expected) in [
      (postdated.put("teacher_id", 99).finish(), "400 self_taught"),
      (postdated.finish(), "400 future_date"),
    ] {
      expect refusal(ash.client.post("{skill}/lessons", body)) == expected
      expect refusal(ash.client.patch(lesson, body)) == expected
    }

    as_wren = to_nobody.put("teacher_id", wren.id).finish()
    expect ash.client.post("{skill}/lessons", as_wren).status() == 404
    expect ash.client.patch(lesson, as_wren).status() == 404
    expect elder().get("{skill}/lessons").body == before
  })
}

test "a key is its sender's own, and a refused lesson doesn't use it up" {
  with_server(() => {
    scene = new_scene()
    (ash, moss) = (scene.ash.with_key("k").client, scene.moss.with_key("k").client)
    lessons = "{scene.skill}/lessons"
    body = json.object().put("variation_id", scene.plain).put("learner_id", scene.wren.id).finish()
    _ = scene.teach_plain(scene.ash, scene.moss.id)
    expect refusal(moss.post(lessons, body)) == "403 no_permission"

    expect scenes.permit(scene.ash.client, scene.skill, scene.moss.id).status() == 204
    replies = [moss, moss, ash].map(client => client.post(lessons, body))
    expect replies.all(reply => reply.status() == 201)
    ids = replies.map(reply => reply.text_at("id"))
    expect ids[1] == ids[0] and ids[2] != ids[0]
    expect elder().get(lessons).int_at("items.size") == 3
  })
}

test "lessons are listed by teacher and learner together, and a missing person has none" {
  with_server(() => {
    Scene { skill, plain, ash, moss, wren, reed, .. } = new_scene()
    _ = new_line(skill, plain, [ash.id, moss.id, wren.id])
    direct = post_lesson(elder(), skill, plain, ash.id, wren.id).text_at("id")
    listed = reed.client.get("{skill}/lessons?teacher_id={ash.id}&learner_id={wren.id}")
    expect scenes.each_text(listed, "items", "id") == [direct]

    for name in ["teacher_id", "learner_id"] {
      empty = reed.client.get("{skill}/lessons?{name}=99")
      expect empty.status() == 200 and empty.int_at("items.size") == 0
    }

    expect reed.client.get("{skill}/line?person_id=99").status() == 404
  })
}
