// Correcting a lesson.
import json { Json }
import keys
import uuid
import server/scenarios { Reply, TestClient }
import ./scenes {
  Folding, Member, each_text, elder, new_craft, new_folding, new_line, new_member, new_skill,
  new_variation, refusal, restrict, teach, teacher_names, with_server,
}

with scenarios
with Keys, KeyChecks = scenes.test_keys()

fn Folding.listed(self) -> Reply { elder().get("{@skill}/lessons") }

fn Folding.path_of(self, member: Member) -> Reply { member.client.get("/crafts/{@craft_id}/path") }

fn to_learner(id: Int) -> Text { json.object().put("learner_id", id).finish() }

fn to_teacher(id: Int) -> Text { json.object().put("teacher_id", id).finish() }

fn to_variation(id: Str) -> Text { json.object().put("variation_id", id).finish() }

const new_note: Str = `{"note":"Two folds"}`

fn with_new_note(body: Str) -> Text { body.replace("\{", `{"note":"Two folds",`) }

test "a corrected lesson keeps its place, and the fields that are left out" {
  with_server(() => {
    folding = new_folding()
    ash = folding.ash.client
    body = json.object().put("variation_id", folding.plain).put("learner_id", folding.moss.id)
    added = ash.post(
      "{folding.skill}/lessons",
      body.put("taught_on", "2026-05-01").put("note", "First folds").finish(),
    )
    first = "{folding.skill}/lessons/{added.text_at("id")}"
    scenarios.wait(1s)
    _ = folding.teach_plain(folding.ash, folding.wren.id)
    before = folding.listed()
    expect before.text_at("items.0.id") == added.text_at("id")

    scenarios.wait(1s)
    expect ash.patch(first, `{"taught_on":"2026-05-02"}`).status() == 204
    redated = before.body.replace("2026-05-01", "2026-05-02")
    expect folding.listed().body == redated

    expect ash.patch(first, to_learner(folding.reed.id)).status() == 204
    moved = redated.replace(`"learner_id":3`, `"learner_id":5`)
    expect folding.listed().body == moved

    cleared = moved.replace(`"taught_on":"2026-05-02",`, "").replace("First folds", "")
    for correction in [`{"taught_on":null,"note":""}`, "\{}"] {
      expect ash.patch(first, correction).status() == 204
      expect folding.listed().body == cleared
    }
  })
}

test "a corrected learner has the line, and the other no longer does" {
  with_server(() => {
    folding = new_folding()
    (skill, moss, reed) = (folding.skill, folding.moss, folding.reed)
    lesson = folding.teach_plain(folding.ash, moss.id)
    expect folding.ash.client.patch(lesson, to_learner(reed.id)).status() == 204

    expect each_text(reed.client.get("{skill}/line"), "line", "is_unbroken") == ["true", "true"]
    nearest = reed.client.get("{skill}/variations/{folding.plain}/nearest")
    expect nearest.text_at("teacher.name") == "Ash" and nearest.int_at("lessons_away") == 1
    expect folding.path_of(reed).text_at("skills.0.status") == "learned"
    expect moss.client.get("{skill}/line").int_at("line.size") == 0
    expect folding.path_of(moss).text_at("skills.0.status") == "ready"
  })
}

test "a corrected variation is the one that's learned" {
  with_server(() => {
    folding = new_folding()
    ash = folding.ash
    pleated = scenes.post_variation(ash.client, folding.skill, "Pleated", ash.id, folding.plain)
    lesson = folding.teach_plain(ash, folding.moss.id)
    expect ash.client.patch(lesson, to_variation(pleated.text_at("id"))).status() == 204

    path = folding.path_of(folding.moss)
    expect each_text(path, "skills.0.variations", "variation.name") == ["Plain", "Pleated"]
    for field in ["is_learned", "is_unbroken"] {
      expect each_text(path, "skills.0.variations", field) == ["false", "true"]
    }
  })
}

test "the report follows a corrected teacher, and permissions stay" {
  with_server(() => {
    folding = new_folding()
    (skill, wren, reed) = (folding.skill, folding.wren, folding.reed)
    lesson = new_line(skill, folding.plain, [reed.id, wren.id]).first() else panic("there's one")
    scenes.permit_all(skill, [wren.id])
    (report, permissions) = (elder().get("/at-risk"), elder().get("{skill}/permissions"))
    expect each_text(report, "skills", "only_teacher.name") == ["Ash"]

    expect elder().patch(lesson, to_teacher(folding.ash.id)).status() == 204
    expect teacher_names(skill) == ["Ash", "Wren"]
    expect elder().get("/at-risk").int_at("skills.size") == 0

    expect elder().patch(lesson, to_teacher(reed.id)).status() == 204
    expect elder().get("/at-risk").body == report.body
    expect elder().get("{skill}/permissions").body == permissions.body
  })
}

test "a teacher's lesson becomes the elder's word only if she changes who taught whom what" {
  with_server(() => {
    folding = new_folding()
    (ash, reed) = (folding.ash, folding.reed)
    round = new_variation(folding.skill, "Round", reed.id)
    lesson = folding.teach_plain(ash, folding.moss.id)
    expect elder().patch(lesson, with_new_note(to_learner(folding.moss.id))).status() == 204
    expect folding.listed().int_at("items.0.recorded_by") == ash.id
    expect folding.listed().text_at("items.0.note") == "Two folds"

    change = each(to_learner(reed.id), to_teacher(reed.id), to_variation(round))
    expect elder().patch(lesson, change).status() == 204
    expect folding.listed().int_at("items.0.recorded_by") == 1
    for member in [ash, reed] {
      expect refusal(member.client.patch(lesson, new_note)) == "403 anothers_name"
    }
  })
}

test "a lesson's correction that's refused changes nothing" {
  with_server(() => {
    folding = new_folding()
    (skill, ash) = (folding.skill, folding.ash.client)
    gluing = new_skill(folding.craft_id, "Gluing")
    elsewhere = new_variation(gluing, "Thin", folding.ash.id)
    lesson = folding.teach_plain(folding.ash, folding.moss.id)
    before = folding.listed().body
    for client in [ash, elder()] {
      expect refusal(client.patch(lesson, with_new_note(`{"taught_on":"2028-03-01"}`)))
        == "400 future_date"
      for body in [to_learner(folding.ash.id), to_teacher(folding.moss.id)] {
        expect refusal(client.patch(lesson, with_new_note(body))) == "400 self_taught"
      }

      for body in [to_learner(99), to_teacher(99), to_variation(elsewhere)] {
        expect client.patch(lesson, with_new_note(body)).status() == 404
      }

      for path in ["{skill}/lessons/{uuid.nil}", lesson.replace(skill, gluing)] {
        expect client.patch(path, new_note).status() == 404
      }

      // Postgres refuses the last two, by which time the learner has been written.
      for field in [
        `"note":null`,
        `"teacher_id":null`,
        `"recorded_by":1`,
        `"note":"a\u0000b"`,
        `"taught_on":"0000-01-01"`,
      ] {
        expect client.patch(lesson, `{"learner_id":5,` + field + "}").status() == 400
      }
    }

    _ = scenes.withdraw(elder(), skill, folding.ash.id)
    expect refusal(ash.patch(lesson, new_note)) == "403 no_permission"
    expect folding.listed().body == before
    expect elder().patch(lesson, new_note).status() == 204
  })
}

fn answer(reply: Reply) -> (Int, Text) { (reply.status(), reply.body) }

test "a corrected note has the same limit as a new one" {
  with_server(() => {
    folding = new_folding()
    (ash, lesson) = (folding.ash.client, folding.teach_plain(folding.ash, folding.moss.id))
    body = json.object().put("variation_id", folding.plain).put("learner_id", folding.moss.id)
    overlong = body.put("note", "é".repeat(2_001)).finish()
    refused = ash.patch(lesson, overlong)
    expect refused.status() == 400
    expect answer(refused) == answer(ash.post("{folding.skill}/lessons", overlong))

    expect ash.patch(lesson, json.object().put("note", "é".repeat(2_000)).finish()).status() == 204
    expect folding.listed().text_at("items.0.note") == "é".repeat(2_000)
  })
}

test "whoever can't remove a lesson is answered as on removing it, whatever they send" {
  with_server(() => {
    folding = new_folding()
    (skill, ash, wren) = (folding.skill, folding.ash, folding.wren)
    lesson = folding.teach_plain(ash, wren.id)
    scenes.permit_all(skill, [wren.id])
    _ = scenes.withdraw(elder(), skill, ash.id)
    restrict(skill, admitted: [ash.id, wren.id])

    for (member, status) in [(ash, 403), (wren, 403), (folding.moss, 404)] {
      removal = member.client.delete(lesson)
      expect removal.status() == status
      for body in [new_note, "\{}", `{"note":7}`, "not JSON", "", to_learner(99)] {
        expect answer(member.client.patch(lesson, body)) == answer(removal)
      }
    }
  })
}

test "a tie follows corrected lessons, and still counts a skill once" {
  with_server(() => {
    (ash, wren, moss, reed) =
      (new_member("Ash"), new_member("Wren"), new_member("Moss"), new_member("Reed"))
    lanterns = new_craft("Lanterns")
    (cutting, folding, gluing) = (
      new_skill(lanterns, "Cutting"),
      new_skill(lanterns, "Folding"),
      new_skill(lanterns, "Gluing"),
    )
    ways = [(cutting, "Plain"), (folding, "Plain"), (folding, "Pleated"), (gluing, "Plain")].map(
      ((skill, name)) => {
        id = new_variation(skill, name, 1)
        for teacher in [ash.id, wren.id] { _ = new_line(skill, id, [1, teacher]) }
        scenes.permit_all(skill, [ash.id, wren.id])
        id
      }
    )

    cut = teach(ash, cutting, ways[0], moss.id)
    folded = List.filled_by(2, _ => teach(wren, folding, ways[1], moss.id))
    nearest = "{gluing}/variations/{ways[3]}/nearest"
    expect moss.client.get(nearest).text_at("teacher.name") == "Ash"
    expect wren.client.patch(folded[0], to_variation(ways[2])).status() == 204
    expect moss.client.get(nearest).text_at("teacher.name") == "Ash"
    expect ash.client.patch(cut, to_learner(reed.id)).status() == 204
    expect moss.client.get(nearest).text_at("teacher.name") == "Wren"
  })
}

// ## What a teacher can't do by correcting

test "a teacher can't correct a lesson into one that they couldn't record, but the elder can" {
  with_server(() => {
    folding = new_folding()
    (skill, ash, wren, reed) = (folding.skill, folding.ash, folding.wren, folding.reed)
    round = new_variation(skill, "Round", reed.id)
    lesson = folding.teach_plain(ash, folding.moss.id)
    restrict(skill, admitted: [ash.id, folding.moss.id, reed.id])

    into_round = json.object().put("variation_id", round).put("teacher_id", reed.id)
    before = folding.listed().body
    attempts = [
      (into_round.put("learner_id", ash.id).finish(), "403 anothers_name"),
      (to_teacher(reed.id), "403 anothers_name"),
      (to_variation(round), "403 no_line"),
      (to_learner(wren.id), "409 not_admitted"),
      (to_learner(1), "403 elders_lesson"),
    ]

    for (body, expected) in attempts {
      expect refusal(ash.client.patch(lesson, with_new_note(body))) == expected
    }

    expect folding.listed().body == before
    for (body, _) in attempts { expect elder().patch(lesson, body).status() == 204 }
  })
}

fn Folding.what_wren_teaches(self) -> List<Text> {
  each_text(elder().get("{@skill}/teachers"), "teachers.1.variations", "name")
}

test "only the elder corrects a lesson so that it completes its teacher's own line" {
  with_server(() => {
    folding = new_folding()
    _ = folding.add_gap()
    lesson = folding.teach_plain(folding.wren, folding.reed.id)
    expect refusal(folding.wren.client.patch(lesson, to_learner(folding.moss.id))) == "403 own_line"
    expect folding.what_wren_teaches() == ["Plain"]

    expect elder().patch(lesson, to_learner(folding.moss.id)).status() == 204
    expect folding.what_wren_teaches() == ["Plain", "Pleated"]
  })
}

test "a lesson that has become part of its teacher's line can't vouch for its own correction" {
  with_server(() => {
    folding = new_folding()
    (wren, moss, reed) = (folding.wren, folding.moss, folding.reed)
    pleated = folding.add_gap()
    lesson = folding.teach_plain(wren, reed.id)
    _ = new_line(folding.skill, folding.plain, [reed.id, moss.id])
    expect folding.what_wren_teaches() == ["Plain", "Pleated"]

    expect refusal(wren.client.patch(lesson, to_learner(moss.id))) == "403 own_line"
    expect refusal(wren.client.patch(lesson, to_variation(pleated))) == "403 no_line"
    expect wren.client.patch(lesson, with_new_note(to_learner(reed.id))).status() == 204

    // Another lesson that says the same can vouch for it. Wren may then break the line.
    twin = folding.teach_plain(wren, reed.id)
    expect wren.client.patch(lesson, to_variation(pleated)).status() == 204
    expect wren.client.patch(twin, to_learner(folding.ash.id)).status() == 204
    expect folding.what_wren_teaches() == ["Plain"]
  })
}

test "a teacher corrects a date or a note even if they couldn't record that lesson today" {
  with_server(() => {
    folding = new_folding()
    (skill, ash) = (folding.skill, folding.ash)
    lesson = folding.teach_plain(ash, folding.moss.id)
    _ = elder().patch("{skill}/variations/{folding.plain}", `{"source_id":1}`)
    restrict(skill, admitted: [ash.id])

    for body in [with_new_note(to_learner(folding.moss.id)), `{"taught_on":"1990-06-01"}`] {
      expect ash.client.patch(lesson, body).status() == 204
    }

    saved = folding.listed()
    expect saved.text_at("items.0.note") == "Two folds"
    expect saved.text_at("items.0.taught_on") == "1990-06-01"
    expect refusal(ash.client.patch(lesson, to_learner(folding.reed.id))) == "403 no_line"
  })
}
