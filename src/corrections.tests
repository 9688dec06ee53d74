// Correcting a lesson.
import json { Json }
import keys
import uuid
import server/scenarios { Reply, TestClient }
import ./scenes {
  Member, Scene, each_text, elder, new_craft, new_line, new_member, new_scene, new_skill,
  new_variation, refusal, restrict, teach, teacher_names, with_server,
}

with scenarios
with Keys, KeyChecks = scenes.test_keys()

fn Scene.listed(self) -> Reply { elder().get("{@skill}/lessons") }

fn Scene.path_of(self, member: Member) -> Reply { member.client.get("/crafts/{@craft_id}/path") }

fn to_learner(id: Int) -> Text { json.object().put("learner_id", id).finish() }

fn to_teacher(id: Int) -> Text { json.object().put("teacher_id", id).finish() }

fn to_variation(id: Str) -> Text { json.object().put("variation_id", id).finish() }

const new_note: Str = `{"note":"Two folds"}`

fn with_new_note(body: Str) -> Text { body.replace("\{", `{"note":"Two folds",`) }

test "a corrected lesson keeps its place, and the fields that are left out" {
  with_server(() => {
    scene = new_scene()
    ash = scene.ash.client
    body = json.object().put("variation_id", scene.plain).put("learner_id", scene.moss.id)
    added = ash.post(
      "{scene.skill}/lessons",
      body.put("taught_on", "2026-05-01").put("note", "First folds").finish(),
    )
    first = "{scene.skill}/lessons/{added.text_at("id")}"
    scenarios.wait(1s)
    _ = scene.teach_plain(scene.ash, scene.wren.id)
    before = scene.listed()
    expect before.text_at("items.0.id") == added.text_at("id")

    scenarios.wait(1s)
    expect ash.patch(first, `{"taught_on":"2026-05-02"}`).status() == 204
    redated = before.body.replace("2026-05-01", "2026-05-02")
    expect scene.listed().body == redated

    expect ash.patch(first, to_learner(scene.reed.id)).status() == 204
    moved = redated.replace(`"learner_id":3`, `"learner_id":5`)
    expect scene.listed().body == moved

    cleared = moved.replace(`"taught_on":"2026-05-02",`, "").replace("First folds", "")
    for correction in [`{"taught_on":null,"note":""}`, "\{}"] {
      expect ash.patch(first, correction).status() == 204
      expect scene.listed().body == cleared
    }
  })
}

test "a corrected learner has the line, and the other no longer does" {
  with_server(() => {
    scene = new_scene()
    (skill, moss, reed) = (scene.skill, scene.moss, scene.reed)
    lesson = scene.teach_plain(scene.ash, moss.id)
    expect scene.ash.client.patch(lesson, to_learner(reed.id)).status() == 204

    expect each_text(reed.client.get("{skill}/line"), "line", "is_unbroken") == ["true", "true"]
    nearest = reed.client.get("{skill}/variations/{scene.plain}/nearest")
    expect nearest.text_at("teacher.name") == "Ash" and nearest.int_at("lessons_away") == 1
    expect scene.path_of(reed).text_at("skills.0.status") == "learned"
    expect moss.client.get("{skill}/line").int_at("line.size") == 0
    expect scene.path_of(moss).text_at("skills.0.status") == "ready"
  })
}

test "a corrected variation is the one that's learned" {
  with_server(() => {
    scene = new_scene()
    ash = scene.ash
    pleated = scenes.post_variation(ash.client, scene.skill, "Pleated", ash.id, scene.plain)
    lesson = scene.teach_plain(ash, scene.moss.id)
    expect ash.client.patch(lesson, to_variation(pleated.text_at("id"))).status() == 204

    path = scene.path_of(scene.moss)
    expect each_text(path, "skills.0.variations", "variation.name") == ["Plain", "Pleated"]
    for field in ["is_learned", "is_unbroken"] {
      expect each_text(path, "skills.0.variations", field) == ["false", "true"]
    }
  })
}

test "the report follows a corrected teacher, and permissions stay" {
  with_server(() => {
    scene = new_scene()
    (skill, wren, reed) = (scene.skill, scene.wren, scene.reed)
    lesson = new_line(skill, scene.plain, [reed.id, wren.id]).first() else panic("there's one")
    scenes.permit_all(skill, [wren.id])
    (report, permissions) = (elder().get("/at-risk"), elder().get("{skill}/permissions"))
    expect each_text(report, "skills", "only_teacher.name") == ["Ash"]

    expect elder().patch(lesson, to_teacher(scene.ash.id)).status() == 204
    expect teacher_names(skill) == ["Ash", "Wren"]
    expect elder().get("/at-risk").int_at("skills.size") == 0

    expect elder().patch(lesson, to_teacher(reed.id)).status() == 204
    expect elder().get("/at-risk").body == report.body
    expect elder().get("{skill}/permissions").body == permissions.body
  })
}

test "a teacher's lesson becomes the elder's word only if she changes who taught whom what" {
  with_server(() => {
    scene = new_scene()
    (ash, reed) = (scene.ash, scene.reed)
    round = new_variation(scene.skill, "Round", reed.id)
    lesson = scene.teach_plain(ash, scene.moss.id)
    expect elder().patch(lesson, with_new_note(to_learner(scene.moss.id))).status() == 204
    expect scene.listed().int_at("items.0.recorded_by") == ash.id
    expect scene.listed().text_at("items.0.note") == "Two folds"

    change = each(to_learner(reed.id), to_teacher(reed.id), to_variation(round))
    expect elder().patch(lesson, change).status() == 204
    expect scene.listed().int_at("items.0.recorded_by") == 1
    for member in [ash, reed] {
      expect refusal(member.client.patch(lesson, new_note)) == "403 anothers_name"
    }
  })
}

test "a lesson's correction that's refused changes nothing" {
  with_server(() => {
    scene = new_scene()
    (skill, ash) = (scene.skill, scene.ash.client)
    gluing = new_skill(scene.craft_id, "Gluing")
    elsewhere = new_variation(gluing, "Thin", scene.ash.id)
    lesson = scene.teach_plain(scene.ash, scene.moss.id)
    before = scene.listed().body
    for client in [ash, elder()] {
      expect refusal(client.patch(lesson, with_new_note(`{"taught_on":"2028-03-01"}`)))
        == "400 future_date"
      for body in [to_learner(scene.ash.id), to_teacher(scene.moss.id)] {
        expect refusal(client.patch(lesson, with_new_note(body))) == "400 self_taught"
      }

      for body in [to_learner(99), to_teacher(99), to_variation(elsewhere)] {
        expect client.patch(lesson, with_new_note(body)).status() == 404
      }

      for path in ["{skill}/lessons/{uuid.nil}", lesson.replace(skill, gluing)] {
        expect client.patch(path, new_note).status() == 404
      }

      // Postgres refuses the last two, by which time the learner has been written.
      for field in [
        `"note":null`,
        `"teacher_id":null`,
        `"recorded_by":1`,
        `"note":"a\u0000b"`,
        `"taught_on":"0000-01-01"`,
      ] {
        expect client.patch(lesson, `{"learner_id":5,` + field + "}").status() == 400
      }
    }

    _ = scenes.withdraw(elder(), skill, scene.ash.id)
    expect refusal(ash.patch(lesson, new_note)) == "403 no_permission"
    expect scene.listed().body == before
    expect elder().patch(lesson, new_note).status() == 204
  })
}

fn answer(reply: Reply) -> (Int, Text) { (reply.status(), reply.body) }

test "a corrected note has the same limit as a new one" {
  with_server(() => {
    scene = new_scene()
    (ash, lesson) = (scene.ash.client, scene.teach_plain(scene.ash, scene.moss.id))
    body = json.object().put("variation_id", scene.plain).put("learner_id", scene.moss.id)
    overlong = body.put("note", "é".repeat(2_001)).finish()
    refused = ash.patch(lesson, overlong)
    expect refused.status() == 400
    expect answer(refused) == answer(ash.post("{scene.skill}/lessons", overlong))

    expect ash.patch(lesson, json.object().put("note", "é".repeat(2_000)).finish()).status() == 204
    expect scene.listed().text_at("items.0.note") == "é".repeat(2_000)
  })
}

test "whoever can't remove a lesson is answered as on removing it, whatever they send" {
  with_server(() => {
    scene = new_scene()
    (skill, ash, wren) = (scene.skill, scene.ash, scene.wren)
    lesson = scene.teach_plain(ash, wren.id)
    scenes.permit_all(skill, [wren.id])
    _ = scenes.withdraw(elder(), skill, ash.id)
    restrict(skill, admitted: [ash.id, wren.id])

    for (member, status) in [(ash, 403), (wren, 403), (scene.moss, 404)] {
      removal = member.client.delete(lesson)
      expect removal.status() == status
      for body in [new_note, "\{}", `{"note":7}`, "not JSON", "", to_learner(99)] {
        expect answer(member.client.patch(lesson, body)) == answer(removal)
      }
    }
  })
}

test "a tie follows corrected lessons, and still counts a skill once" {
  with_server(() => {
    (ash, wren, moss, reed) =
      (new_member("Ash"), new_member("Wren"), new_member("Moss"), new_member("Reed"))
    lanterns = new_craft("Lanterns")
    (cutting, folding, gluing) = (
      new_skill(lanterns, "Cutting"),
      new_skill(lanterns, "Folding"),
      new_skill(lanterns, "Gluing"),
    )
    ways = [(cutting, "Plain"), (folding, "Plain"), (folding, "Pleated"), (gluing, "Plain")].map(
      ((skill, name)) => {
        id = new_variation(skill, name, 1)
        for teacher in [ash.id, wren.id] { _ = new_line(skill, id, [1, teacher]) }
        scenes.permit_all(skill, [ash.id, wren.id])
        id
      }
    )

    cut = teach(ash, cutting, ways[0], moss.id)
    folded = List.filled_by(2, _ => teach(wren, folding, ways[1], moss.id))
    nearest = "{gluing}/variations/{ways[3]}/nearest"
    expect moss.client.get(nearest).text_at("teacher.name") == "Ash"
    expect wren.client.patch(folded[0], to_variation(ways[2])).status() == 204
    expect moss.client.get(nearest).text_at("teacher.name") == "Ash"
    expect ash.client.patch(cut, to_learner(reed.id)).status() == 204
    expect moss.client.get(nearest).text_at("teacher.name") == "Wren"
  })
}

// ## What a teacher can't do by correcting

test "a teacher can't correct a lesson into one that they couldn't record, but the elder can" {
  with_server(() => {
    scene = new_scene()
    (skill, ash, wren, reed) = (scene.skill, scene.ash, scene.wren, scene.reed)
    round = new_variation(skill, "Round", reed.id)
    lesson = scene.teach_plain(ash, scene.moss.id)
    restrict(skill, admitted: [ash.id, scene.moss.id, reed.id])

    into_round = json.object().put("variation_id", round).put("teacher_id", reed.id)
    before = scene.listed().body
    attempts = [
      (into_round.put("learner_id", ash.id).finish(), "403 anothers_name"),
      (to_teacher(reed.id), "403 anothers_name"),
      (to_variation(round), "403 no_line"),
      (to_learner(wren.id), "409 not_admitted"),
      (to_learner(1), "403 elders_lesson"),
    ]

    for (body, expected) in attempts {
      expect refusal(ash.client.patch(lesson, with_new_note(body))) == expected
    }

    expect scene.listed().body == before
    for (body, _) in attempts { expect elder().patch(lesson, body).status() == 204 }
  })
}

fn Scene.what_wren_teaches(self) -> List<Text> {
  each_text(elder().get("{@skill}/teachers"), "teachers.1.variations", "name")
}

test "only the elder corrects a lesson so that it completes its teacher's own line" {
  with_server(() => {
    scene = new_scene()
    _ = scene.add_gap()
    lesson = scene.teach_plain(scene.wren, scene.reed.id)
    expect refusal(scene.wren.client.patch(lesson, to_learner(scene.moss.id))) == "403 own_line"
    expect scene.what_wren_teaches() == ["Plain"]

    expect elder().patch(lesson, to_learner(scene.moss.id)).status() == 204
    expect scene.what_wren_teaches() == ["Plain", "Pleated"]
  })
}

test "a lesson that has become part of its teacher's line can't vouch for its own correction" {
  with_server(() => {
    scene = new_scene()
    (wren, moss, reed) = (scene.wren, scene.moss, scene.reed)
    pleated = scene.add_gap()
    lesson = scene.teach_plain(wren, reed.id)
    _ = new_line(scene.skill, scene.plain, [reed.id, moss.id])
    expect scene.what_wren_teaches() == ["Plain", "Pleated"]

    expect refusal(wren.client.patch(lesson, to_learner(moss.id))) == "403 own_line"
    expect refusal(wren.client.patch(lesson, to_variation(pleated))) == "403 no_line"
    expect wren.client.patch(lesson, with_new_note(to_learner(reed.id))).status() == 204

    // Another lesson that says the same can vouch for it. Wren may then break the line.
    twin = scene.teach_plain(wren, reed.id)
    expect wren.client.patch(lesson, to_variation(pleated)).status() == 204
    expect wren.client.patch(twin, to_learner(scene.ash.id)).status() == 204
    expect scene.what_wren_teaches() == ["Plain"]
  })
}

test "a teacher corrects a date or a note even if they couldn't record that lesson today" {
  with_server(() => {
    scene = new_scene()
    (skill, ash) = (scene.skill, scene.ash)
    lesson = scene.teach_plain(ash, scene.moss.id)
    _ = elder().patch("{skill}/variations/{scene.plain}", `{"source_id":1}`)
    restrict(skill, admitted: [ash.id])

    for body in [with_new_note(to_learner(scene.moss.id)), `{"taught_on":"1990-06-01"}`] {
      expect ash.client.patch(lesson, body).status() == 204
    }

    saved = scene.listed()
    expect saved.text_at("items.0.note") == "Two folds"
    expect saved.text_at("items.0.taught_on") == "1990-06-01"
    expect refusal(ash.client.patch(lesson, to_learner(scene.reed.id))) == "403 no_line"
  })
}
