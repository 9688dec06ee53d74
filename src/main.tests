// Callers who act at the same time, and a server or a network that fails under them.
import json
import keys
import tasks
import server/scenarios
import ./scenes {
  Folding, elder, new_craft, new_folding, new_line, new_member, new_skill, new_variation, permit,
  teacher_names, with_server,
}

with scenarios
with Keys, KeyChecks = scenes.test_keys()

// Ash has taught Wren and Reed, who have permission, and have both taught Moss.
fn new_folding_with_teachers() -> Folding {
  folding = new_folding()
  Folding { skill, plain, ash, moss, wren, reed, .. } = folding
  for id in [wren.id, reed.id] { _ = new_line(skill, plain, [ash.id, id, moss.id]) }
  scenes.permit_all(skill, [wren.id, reed.id])
  folding
}

test "when two teachers give one learner permission at once, the learner counts once" {
  with_server(() => {
    folding = new_folding_with_teachers()
    statuses = simulate(
      only: [],
      () => tasks.map(
        [folding.wren, folding.reed],
        teacher => permit(teacher.client, folding.skill, folding.moss.id).status(),
      ),
    )
    expect statuses.sorted() == [204, 409]
    expect teacher_names(folding.skill) == ["Ash", "Moss", "Wren", "Reed"]
  })
}

test "the elder's withdrawal stands, whatever a teacher does at the same time" {
  with_server(() => {
    folding = new_folding_with_teachers()
    _ = simulate(
      only: [],
      () => tasks.all(
        () => permit(folding.wren.client, folding.skill, folding.moss.id),
        () => {
          expect scenes.withdraw(elder(), folding.skill, folding.moss.id).status() == 204
        },
      ),
    )
    expect teacher_names(folding.skill) == ["Ash", "Wren", "Reed"]
  })
}

test "a teacher's withdrawal stands, whatever another teacher does at the same time" {
  with_server(() => {
    folding = new_folding_with_teachers()
    (giver, other) = (folding.wren.client, folding.reed.client)
    expect permit(giver, folding.skill, folding.moss.id).status() == 204
    (withdrawn, given) = simulate(
      only: [],
      () => tasks.all(
        () => scenes.withdraw(giver, folding.skill, folding.moss.id).status(),
        () => scenes.refusal(permit(other, folding.skill, folding.moss.id)),
      ),
    )
    expect withdrawn == 204 and given is "409 already_permitted" | "409 withdrawn_by_teacher"
    expect teacher_names(folding.skill) == ["Ash", "Wren", "Reed"]
  })
}

test "a permission that the elder gives stands, even if its teacher withdraws it at the same time" {
  with_server(() => {
    folding = new_folding_with_teachers()
    giver = folding.wren.client
    expect permit(giver, folding.skill, folding.moss.id).status() == 204
    (by_teacher, by_elder) = simulate(
      only: [],
      () => tasks.all(
        () => scenes.withdraw(giver, folding.skill, folding.moss.id).status(),
        () => permit(elder(), folding.skill, folding.moss.id).status(),
      ),
    )
    expect by_teacher is 204 | 403 and by_elder == 204
    expect teacher_names(folding.skill) == ["Ash", "Moss", "Wren", "Reed"]
  })
}

test "of corrections that would make a loop between them, one is refused" {
  with_server(() => {
    skill = new_skill(new_craft("Lanterns"), "Folding")
    ring = ["Plain", "Pleated", "Ribbed"][..each(2, 3)].map(name => new_variation(skill, name, 1))
    replies = simulate(only: [], () => tasks.map_index(ring.size, i => {
      body = json.object().put("based_on", ring[(i + 1) % ring.size]).finish()
      elder().patch("{skill}/variations/{ring[i]}", body)
    }))

    expect replies.filter(reply => reply.status() != 204).map(reply => scenes.refusal(reply))
      == ["409 based_on_itself"]
    expect elder().get("{skill}/variations").body.count("based_on") == ring.size - 1
  })
}

test "of needs that would make a loop between them, one is refused" {
  with_server(() => {
    craft = scenes.new_four_skills()
    ring = [craft.cutting, craft.gluing, new_skill(craft.id, "Waxing")][..each(2, 3)]
    needs = List.filled_by(ring.size, i => scenes.need(ring[i], ring[(i + 1) % ring.size]))
    replies = simulate(only: [], () => tasks.map(needs, need => elder().put(need, "")))
    expect replies.filter(reply => reply.status() != 204).map(reply => scenes.refusal(reply))
      == ["409 needs_itself"]

    // Just those that were accepted are there to take back.
    expect needs.map(need => elder().delete(need).status() == 204)
      == replies.map(reply => reply.status() == 204)
  })
}

test "a need that's sent as its skill is removed is never left behind" {
  with_server(() => {
    craft = scenes.new_four_skills()
    (added, removed) = simulate(
      only: [],
      () => tasks.all(
        () => scenes.put_need(elder(), craft.gluing, craft.cutting).status(),
        () => elder().delete(craft.cutting).status(),
      ),
    )
    expect added is 204 | 404 and removed == 204
    expect elder().delete(scenes.need(craft.gluing, craft.cutting)).status() == 404
  })
}

// The database's rules look at the permission again, and mustn't turn either order into a 500.
test "a lesson that's sent as its teacher's permission ends is either saved or plainly refused" {
  with_server(() => {
    folding = new_folding_with_teachers()
    teacher = folding.wren
    (taught, withdrawn) = simulate(
      only: [],
      () => tasks.all(
        () => folding.post_plain_lesson(teacher, folding.moss.id).status(),
        () => scenes.withdraw(elder(), folding.skill, teacher.id).status(),
      ),
    )
    lessons = elder().get("{folding.skill}/lessons").int_at("items.size")
    expect (taught, lessons) is (201, 5) | (403, 4) and withdrawn == 204
  })
}

test "a request that's on its way when its token is ended or replaced does nothing" {
  with_server(() => {
    folding = new_folding_with_teachers()
    teacher = folding.wren
    lesson = folding.teach_plain(teacher, folding.moss.id)
    requests = [
      ("DELETE", lesson[..], "\{}"),
      ("PUT", "{folding.skill}/permissions/{folding.moss.id}", "\{}"),
      ("PUT", "/people/{teacher.id}/availability", `{"is_available":false}`),
      ("GET", "{folding.skill}/lessons", "\{}"),
      ("GET", "/skills", "\{}"),
      ("GET", "/crafts", "\{}"),
      ("GET", "/people", "\{}"),
      ("GET", "/me", "\{}"),
    ]

    token = "/people/{teacher.id}/token"
    for ending in ["DELETE", "POST"] {
      slow = scenes.with_token("Wren", elder().post(token, "").text_at("token")).with_slow_body(1s)
      (statuses, _) = tasks.all(
        () => tasks.map(requests, ((method, path, body)) => slow.call(method, path, body).status()),
        () => {
          scenarios.wait(200ms)
          expect elder().call(ending, token, "").status() is 201 | 204
        },
      )

      expect statuses == List.filled(requests.size, 401)
      expect elder().get("{folding.skill}/lessons").int_at("items.size") == 4 + 1
      expect teacher_names(folding.skill) == ["Ash", "Wren", "Reed"]
    }
  })
}

test "lessons that are recorded at once are all kept" {
  with_server(() => {
    folding = new_folding_with_teachers()
    teachers = [folding.wren, folding.reed]
    statuses =
      tasks.map_index(12, i => folding.post_plain_lesson(teachers[i % 2], folding.moss.id).status())
    expect statuses.all(status => status == 201)
    expect elder().get("{folding.skill}/lessons").int_at("items.size") == 4 + 12
  })
}

test "a retried lesson is recorded once, through lost replies and crashes" {
  set_time_limit(120s)
  with_server(() => {
    folding = new_folding_with_teachers()
    keyed = folding.wren.with_key("k")
    _ = simulate(() => folding.post_plain_lesson(keyed, folding.moss.id))
    expect scenarios.becomes_true(
      2m,
      () => folding.post_plain_lesson(keyed, folding.moss.id).end is :status(201),
    )
    expect elder().get("{folding.skill}/lessons").int_at("items.size") == 4 + 1
  })
}

fn Folding.lessons_of(self, learner_id: Int) -> scenarios.Reply {
  elder().get("{@skill}/lessons?learner_id={learner_id}")
}

test "corrections to different fields of one lesson at once are all kept" {
  with_server(() => {
    folding = new_folding_with_teachers()
    lesson = folding.teach_plain(folding.wren, folding.moss.id)
    (teacher, fern) = (folding.wren.client, new_member("Fern"))
    corrections = [
      (teacher, json.object().put("learner_id", fern.id).finish()),
      (teacher, json.object().put("note", "Two folds").finish()),
      (elder(), json.object().put("taught_on", "2026-05-01").finish()),
    ]

    statuses = simulate(
      only: [],
      () => tasks.map(corrections, ((client, body)) => client.patch(lesson, body).status()),
    )
    expect statuses == [204, 204, 204]
    saved = folding.lessons_of(fern.id)
    expect saved.text_at("items.0.note") == "Two folds"
    expect saved.text_at("items.0.taught_on") == "2026-05-01"
    expect saved.int_at("items.0.recorded_by") == folding.wren.id
  })
}

test "the elder's correction of a lesson stands, whatever its teacher sends at the same time" {
  with_server(() => {
    folding = new_folding_with_teachers()
    (lesson, fern) = (folding.teach_plain(folding.wren, folding.moss.id), new_member("Fern"))
    to_reed = json.object().put("learner_id", folding.reed.id).put("note", "Two folds")
    (by_teacher, by_elder) = simulate(
      only: [],
      () => tasks.all(
        () => folding.wren.client.patch(lesson, to_reed.finish()).status(),
        () => elder().patch(lesson, json.object().put("learner_id", fern.id).finish()).status(),
      ),
    )
    saved = folding.lessons_of(fern.id)
    expect by_elder == 204 and saved.int_at("items.0.recorded_by") == 1
    expect (by_teacher, saved.text_at("items.0.note")) is (204, "Two folds") | (403, "")
  })
}

test "a correction that's sent as its teacher's permission ends is saved or plainly refused" {
  with_server(() => {
    folding = new_folding_with_teachers()
    lesson = folding.teach_plain(folding.wren, folding.moss.id)
    (teacher, fern) = (folding.wren, new_member("Fern"))
    (corrected, withdrawn) = simulate(
      only: [],
      () => tasks.all(
        () => teacher.client.patch(lesson, json.object().put("learner_id", fern.id).finish())
          .status(),
        () => scenes.withdraw(elder(), folding.skill, teacher.id).status(),
      ),
    )
    expect (corrected, folding.lessons_of(fern.id).int_at("items.size")) is (204, 1) | (403, 0)
    expect withdrawn == 204
  })
}

test "a lesson's correction is saved whole or not at all, through lost replies and crashes" {
  set_time_limit(120s)
  with_server(() => {
    folding = new_folding_with_teachers()
    (lesson, fern) = (folding.teach_plain(folding.wren, folding.moss.id), new_member("Fern"))
    list = "{folding.skill}/lessons"
    before = elder().get(list).body
    body = json.object().put("learner_id", fern.id).put("note", "Two folds").finish()
    reply = simulate(() => folding.wren.client.patch(lesson, body))
    expect scenarios.becomes_true(2m, () => elder().get(list).end is :status(200))
    after = elder().get(list).body

    expect folding.wren.client.patch(lesson, body).status() == 204
    expect after == elder().get(list).body or (after == before and reply.end is not :status(204))
  })
}
