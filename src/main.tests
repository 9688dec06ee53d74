// Callers who act at the same time, and a server or a network that fails under them.
import json
import keys
import tasks
import server/scenarios
import ./scenes {
  Scene, elder, new_craft, new_line, new_scene, new_skill, new_variation, permit, teacher_names,
  with_server,
}

with scenarios
with Keys, KeyChecks = scenes.test_keys()

// Ash has taught Wren, who has permission too, and both have taught Moss. Keep this short, since a
// simulation tries fewer faults and orders the longer its set-up is.
fn new_scene_with_teachers() -> Scene {
  scene = new_scene()
  Scene { skill, plain, ash, moss, wren, .. } = scene
  _ = new_line(skill, plain, [ash.id, wren.id, moss.id])
  _ = new_line(skill, plain, [ash.id, moss.id])
  scenes.permit_all(skill, [wren.id])
  scene
}

test "when two teachers give one learner permission at once, the learner counts once" {
  with_server(() => {
    scene = new_scene_with_teachers()
    statuses = simulate(
      only: [],
      () => tasks.map(
        [scene.wren, scene.ash],
        teacher => permit(teacher.client, scene.skill, scene.moss.id).status(),
      ),
    )
    expect statuses.sorted() == [204, 409]
    expect teacher_names(scene.skill) == ["Ash", "Moss", "Wren"]
  })
}

test "the elder's withdrawal stands, whatever a teacher does at the same time" {
  with_server(() => {
    scene = new_scene_with_teachers()
    _ = simulate(
      only: [],
      () => tasks.all(
        () => permit(scene.wren.client, scene.skill, scene.moss.id),
        () => {
          expect scenes.withdraw(elder(), scene.skill, scene.moss.id).status() == 204
        },
      ),
    )
    expect teacher_names(scene.skill) == ["Ash", "Wren"]
  })
}

test "a teacher's withdrawal stands, whatever another teacher does at the same time" {
  with_server(() => {
    scene = new_scene_with_teachers()
    (giver, other) = (scene.wren.client, scene.ash.client)
    expect permit(giver, scene.skill, scene.moss.id).status() == 204
    (withdrawn, given) = simulate(
      only: [],
      () => tasks.all(
        () => scenes.withdraw(giver, scene.skill, scene.moss.id).status(),
        () => scenes.refusal(permit(other, scene.skill, scene.moss.id)),
      ),
    )
    expect withdrawn == 204 and given is "409 already_permitted" | "409 withdrawn_by_teacher"
    expect teacher_names(scene.skill) == ["Ash", "Wren"]
  })
}

test "a permission that the elder gives stands, even if its teacher withdraws it at the same time" {
  with_server(() => {
    scene = new_scene_with_teachers()
    giver = scene.wren.client
    expect permit(giver, scene.skill, scene.moss.id).status() == 204
    (by_teacher, by_elder) = simulate(
      only: [],
      () => tasks.all(
        () => scenes.withdraw(giver, scene.skill, scene.moss.id).status(),
        () => permit(elder(), scene.skill, scene.moss.id).status(),
      ),
    )
    expect by_teacher is 204 | 403 and by_elder == 204
    expect teacher_names(scene.skill) == ["Ash", "Moss", "Wren"]
  })
}

test "of corrections that would make a loop between them, one is refused" {
  with_server(() => {
    skill = new_skill(new_craft("Lanterns"), "Folding")
    ring = ["Plain", "Pleated", "Ribbed"][..each(2, 3)].map(name => new_variation(skill, name, 1))
    replies = simulate(only: [], () => tasks.map_index(ring.size, i => {
      body = json.object().put("based_on", ring[(i + 1) % ring.size]).finish()
      elder().patch("{skill}/variations/{ring[i]}", body)
    }))

    expect replies.filter(reply => reply.status() != 204).map(reply => scenes.refusal(reply))
      == ["409 based_on_itself"]
    expect elder().get("{skill}/variations").body.count("based_on") == ring.size - 1
  })
}

test "of needs that would make a loop between them, one is refused" {
  with_server(() => {
    craft = scenes.new_four_skills()
    ring = [craft.cutting, craft.gluing, new_skill(craft.id, "Waxing")][..each(2, 3)]
    needs = List.filled_by(ring.size, i => scenes.need(ring[i], ring[(i + 1) % ring.size]))
    replies = simulate(only: [], () => tasks.map(needs, need => elder().put(need, "")))
    expect replies.filter(reply => reply.status() != 204).map(reply => scenes.refusal(reply))
      == ["409 needs_itself"]

    // Just those that were accepted are there to take back.
    expect needs.map(need => elder().delete(need).status() == 204)
      == replies.map(reply => reply.status() == 204)
  })
}

test "a need that's sent as its skill is removed is never left behind" {
  with_server(() => {
    craft = scenes.new_four_skills()
    (added, removed) = simulate(
      only: [],
      () => tasks.all(
        () => scenes.put_need(elder(), craft.gluing, craft.cutting).status(),
        () => elder().delete(craft.cutting).status(),
      ),
    )
    expect added is 204 | 404 and removed == 204
    expect elder().delete(scenes.need(craft.gluing, craft.cutting)).status() == 404
  })
}

// The database's rules look at the permission again, and mustn't turn either order into a 500.
test "a lesson that's sent as its teacher's permission ends is either saved or plainly refused" {
  with_server(() => {
    scene = new_scene_with_teachers()
    teacher = scene.wren
    (taught, withdrawn) = simulate(
      only: [],
      () => tasks.all(
        () => scene.post_plain_lesson(teacher, scene.moss.id).status(),
        () => scenes.withdraw(elder(), scene.skill, teacher.id).status(),
      ),
    )
    lessons = elder().get("{scene.skill}/lessons").int_at("items.size")
    expect (taught, lessons) is (201, 4) | (403, 3) and withdrawn == 204
  })
}

test "a request that's on its way when its token is ended or replaced does nothing" {
  with_server(() => {
    scene = new_scene_with_teachers()
    teacher = scene.wren
    lesson = scene.teach_plain(teacher, scene.moss.id)
    requests = [
      ("DELETE", lesson[..], "\{}"),
      ("PUT", "{scene.skill}/permissions/{scene.moss.id}", "\{}"),
      ("PUT", "/people/{teacher.id}/availability", `{"is_available":false}`),
      ("GET", "{scene.skill}/lessons", "\{}"),
      ("GET", "/skills", "\{}"),
      ("GET", "/crafts", "\{}"),
      ("GET", "/people", "\{}"),
      ("GET", "/me", "\{}"),
    ]

    token = "/people/{teacher.id}/token"
    for ending in ["DELETE", "POST"] {
      slow = scenes.with_token("Wren", elder().post(token, "").text_at("token")).with_slow_body(1s)
      (statuses, _) = tasks.all(
        () => tasks.map(requests, ((method, path, body)) => slow.call(method, path, body).status()),
        () => {
          scenarios.wait(200ms)
          expect elder().call(ending, token, "").status() is 201 | 204
        },
      )

      expect statuses == List.filled(requests.size, 401)
      expect elder().get("{scene.skill}/lessons").int_at("items.size") == 3 + 1
      expect teacher_names(scene.skill) == ["Ash", "Wren"]
    }
  })
}

test "lessons that are recorded at once are all kept" {
  with_server(() => {
    scene = new_scene_with_teachers()
    teachers = [scene.wren, scene.ash]
    statuses =
      tasks.map_index(12, i => scene.post_plain_lesson(teachers[i % 2], scene.moss.id).status())
    expect statuses.all(status => status == 201)
    expect elder().get("{scene.skill}/lessons").int_at("items.size") == 3 + 12
  })
}

test "a retried lesson is recorded once, through lost replies and crashes" {
  set_time_limit(120s)
  with_server(() => {
    scene = new_scene_with_teachers()
    keyed = scene.wren.with_key("k")
    _ = simulate(() => scene.post_plain_lesson(keyed, scene.moss.id))
    expect scenarios.becomes_true(
      2m,
      () => scene.post_plain_lesson(keyed, scene.moss.id).end is :status(201),
    )
    expect elder().get("{scene.skill}/lessons").int_at("items.size") == 3 + 1
  })
}

fn Scene.lessons_of(self, learner_id: Int) -> scenarios.Reply {
  elder().get("{@skill}/lessons?learner_id={learner_id}")
}

test "corrections to different fields of one lesson at once are all kept" {
  with_server(() => {
    scene = new_scene_with_teachers()
    lesson = scene.teach_plain(scene.wren, scene.moss.id)
    (teacher, reed) = (scene.wren.client, scene.reed)
    corrections = [
      (teacher, json.object().put("learner_id", reed.id).finish()),
      (teacher, json.object().put("note", "Two folds").finish()),
      (elder(), json.object().put("taught_on", "2026-05-01").finish()),
    ]

    statuses = simulate(
      only: [],
      () => tasks.map(corrections, ((client, body)) => client.patch(lesson, body).status()),
    )
    expect statuses == [204, 204, 204]
    saved = scene.lessons_of(reed.id)
    expect saved.text_at("items.0.note") == "Two folds"
    expect saved.text_at("items.0.taught_on") == "2026-05-01"
    expect saved.int_at("items.0.recorded_by") == scene.wren.id
  })
}

test "the elder's correction of a lesson stands, whatever its teacher sends at the same time" {
  with_server(() => {
    scene = new_scene_with_teachers()
    (lesson, reed) = (scene.teach_plain(scene.wren, scene.moss.id), scene.reed)
    to_ash = json.object().put("learner_id", scene.ash.id).put("note", "Two folds")
    (by_teacher, by_elder) = simulate(
      only: [],
      () => tasks.all(
        () => scene.wren.client.patch(lesson, to_ash.finish()).status(),
        () => elder().patch(lesson, json.object().put("learner_id", reed.id).finish()).status(),
      ),
    )
    saved = scene.lessons_of(reed.id)
    expect by_elder == 204 and saved.int_at("items.0.recorded_by") == 1
    expect (by_teacher, saved.text_at("items.0.note")) is (204, "Two folds") | (403, "")
  })
}

test "a correction that's sent as its teacher's permission ends is saved or plainly refused" {
  with_server(() => {
    scene = new_scene_with_teachers()
    lesson = scene.teach_plain(scene.wren, scene.moss.id)
    (teacher, reed) = (scene.wren, scene.reed)
    (corrected, withdrawn) = simulate(
      only: [],
      () => tasks.all(
        () => teacher.client.patch(lesson, json.object().put("learner_id", reed.id).finish())
          .status(),
        () => scenes.withdraw(elder(), scene.skill, teacher.id).status(),
      ),
    )
    expect (corrected, scene.lessons_of(reed.id).int_at("items.size")) is (204, 1) | (403, 0)
    expect withdrawn == 204
  })
}

test "a lesson's correction is saved whole or not at all, through lost replies and crashes" {
  set_time_limit(120s)
  with_server(() => {
    scene = new_scene_with_teachers()
    (lesson, reed) = (scene.teach_plain(scene.wren, scene.moss.id), scene.reed)
    list = "{scene.skill}/lessons"
    before = elder().get(list).body
    body = json.object().put("learner_id", reed.id).put("note", "Two folds").finish()
    reply = simulate(() => scene.wren.client.patch(lesson, body))
    expect scenarios.becomes_true(2m, () => elder().get(list).end is :status(200))
    after = elder().get(list).body

    expect scene.wren.client.patch(lesson, body).status() == 204
    expect after == elder().get(list).body or (after == before and reply.end is not :status(204))
  })
}
