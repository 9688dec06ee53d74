import keys
import server/scenarios
import ./scenes {
  Member, Scene, each_text, elder, new_craft, new_line, new_member, new_scene, new_skill,
  new_variation, permit, refusal, restrict, teacher_names, with_server,
}

with scenarios
with Keys, KeyChecks = scenes.test_keys()

test "the elder gives and withdraws permission for one skill" {
  with_server(() => {
    (wren, lanterns) = (new_member("Wren"), new_craft("Lanterns"))
    (folding, gluing) = (new_skill(lanterns, "Folding"), new_skill(lanterns, "Gluing"))
    expect permit(wren.client, folding, wren.id).status() == 403
    expect permit(elder(), folding, 99).status() == 404
    expect permit(elder(), folding, wren.id).status() == 204
    expect each_text(wren.client.get("{folding}/permissions"), "items", "is_standing")
      == ["true", "true"]
    expect each_text(wren.client.get("{gluing}/permissions"), "items", "person_id") == ["1"]

    expect scenes.withdraw(wren.client, folding, 1).status() == 403
    expect scenes.withdraw(elder(), folding, wren.id).status() == 204
    expect each_text(wren.client.get("{folding}/permissions"), "items", "is_standing")
      == ["true", "false"]
  })
}

test "a teacher gives permission only to their own learner, and takes back only what they gave" {
  with_server(() => {
    (wren, moss, fern) = (new_member("Wren"), new_member("Moss"), new_member("Fern"))
    folding = new_skill(new_craft("Lanterns"), "Folding")
    (plain, round) = (new_variation(folding, "Plain", 1), new_variation(folding, "Round", 1))
    _ = new_line(folding, plain, [1, wren.id, moss.id])
    _ = new_line(folding, round, [wren.id, fern.id])
    expect refusal(permit(wren.client, folding, moss.id)) == "403 no_permission"

    // Wren taught Fern too, but in a variation where Wren's own line is broken.
    scenes.permit_all(folding, [wren.id])
    expect refusal(permit(wren.client, folding, fern.id)) == "403 not_your_learner"
    expect permit(wren.client, folding, moss.id).status() == 204
    expect refusal(permit(wren.client, folding, moss.id)) == "409 already_permitted"
    expect moss.client.get("{folding}/teachers").int_at("teachers.size") == 3

    expect refusal(scenes.withdraw(moss.client, folding, wren.id)) == "403 anothers_name"
    expect scenes.withdraw(wren.client, folding, moss.id).status() == 204
    expect moss.client.get("{folding}/teachers").int_at("teachers.size") == 2

    restrict(folding, admitted: [wren.id])
    expect refusal(permit(wren.client, folding, moss.id)) == "409 not_admitted"
  })
}

test "only the elder brings back a permission that she withdrew" {
  with_server(() => {
    (wren, moss) = (new_member("Wren"), new_member("Moss"))
    folding = new_skill(new_craft("Lanterns"), "Folding")
    _ = new_line(folding, new_variation(folding, "Plain", 1), [1, wren.id, moss.id])
    scenes.permit_all(folding, [wren.id])
    expect permit(wren.client, folding, moss.id).status() == 204
    expect scenes.withdraw(elder(), folding, moss.id).status() == 204

    expect refusal(scenes.withdraw(wren.client, folding, moss.id)) == "403 anothers_name"
    expect refusal(permit(wren.client, folding, moss.id)) == "409 withdrawn_by_elder"
    expect permit(elder(), folding, moss.id).status() == 204

    // What a teacher has passed on outlasts their own permission.
    _ = scenes.withdraw(elder(), folding, wren.id)
    expect teacher_names(folding) == ["Elder", "Moss"]
  })
}

test "once the elder gives a permission that a teacher gave, it's hers alone to withdraw" {
  with_server(() => {
    (wren, moss) = (new_member("Wren"), new_member("Moss"))
    folding = new_skill(new_craft("Lanterns"), "Folding")
    _ = new_line(folding, new_variation(folding, "Plain", 1), [1, wren.id, moss.id])
    scenes.permit_all(folding, [wren.id])
    expect permit(wren.client, folding, moss.id).status() == 204
    expect permit(elder(), folding, moss.id).status() == 204

    expect refusal(scenes.withdraw(wren.client, folding, moss.id)) == "403 anothers_name"
    expect teacher_names(folding) == ["Elder", "Wren", "Moss"]
  })
}

// The teacher records a lesson, and gives its learner permission.
fn Scene.pass_on(self, teacher: Member, learner: Member) {
  _ = @teach_plain(teacher, learner.id)
  expect permit(teacher.client, @skill, learner.id).status() == 204
}

test "a teacher's withdrawal holds until that teacher gives the permission back" {
  with_server(() => {
    scene = new_scene()
    Scene { skill, ash, moss, reed, .. } = scene
    scene.pass_on(ash, moss)
    scene.pass_on(moss, reed)
    expect scenes.withdraw(ash.client, skill, moss.id).status() == 204
    expect teacher_names(skill) == ["Ash", "Reed"]

    expect refusal(permit(reed.client, skill, moss.id)) == "403 not_your_learner"
    _ = scene.teach_plain(reed, moss.id)
    expect refusal(permit(reed.client, skill, moss.id)) == "409 withdrawn_by_teacher"
    for teacher in [ash, reed] {
      expect scenes.withdraw(teacher.client, skill, moss.id).status() == 404
    }

    expect reed.client.get("{skill}/permissions").json_at("items.2")
      == "\{\"person_id\":{moss.id},\"is_standing\":false,\"decided_by\":{ash.id}}"

    expect permit(ash.client, skill, moss.id).status() == 204
    expect teacher_names(skill) == ["Ash", "Moss", "Reed"]
    expect scenes.withdraw(ash.client, skill, moss.id).status() == 204
  })
}

test "the elder gives back what a teacher withdrew, and it's then hers" {
  with_server(() => {
    scene = new_scene()
    Scene { skill, plain, ash, moss, reed, .. } = scene
    scene.pass_on(ash, moss)
    expect scenes.withdraw(ash.client, skill, moss.id).status() == 204
    expect each_text(elder().get("/at-risk"), "skills", "only_teacher.name") == ["Ash"]
    expect refusal(scenes.post_lesson(moss.client, skill, plain, moss.id, reed.id))
      == "403 no_permission"

    expect permit(elder(), skill, moss.id).status() == 204
    expect elder().get("/at-risk").int_at("skills.size") == 0
    for id in [moss.id, ash.id] {
      refused = scenes.withdraw(ash.client, skill, id)
      expect refusal(refused) == "403 anothers_name"
      expect refused.text_at("error") == "Only the permission's giver or the elder can withdraw it."
    }

    expect scenes.withdraw(elder(), skill, moss.id).status() == 204
    expect refusal(permit(ash.client, skill, moss.id)) == "409 withdrawn_by_elder"
  })
}

test "a teacher gives back only what's still their own word, and only with permission" {
  with_server(() => {
    scene = new_scene()
    Scene { skill, ash, moss, wren, .. } = scene
    for learner in [moss, wren] {
      scene.pass_on(ash, learner)
      expect scenes.withdraw(ash.client, skill, learner.id).status() == 204
    }

    expect scenes.withdraw(elder(), skill, wren.id).status() == 204
    expect refusal(permit(ash.client, skill, wren.id)) == "409 withdrawn_by_elder"

    expect scenes.withdraw(elder(), skill, ash.id).status() == 204
    expect refusal(permit(ash.client, skill, moss.id)) == "403 no_permission"
    expect scenes.withdraw(ash.client, skill, moss.id).status() == 404
    scenes.permit_all(skill, [ash.id])
    expect permit(ash.client, skill, moss.id).status() == 204
  })
}

test "a teacher's withdrawal is the last reason to refuse, and outlasts their lesson" {
  with_server(() => {
    scene = new_scene()
    Scene { skill, ash, moss, reed, .. } = scene
    lesson = scene.teach_plain(ash, moss.id)
    scene.pass_on(ash, reed)
    _ = scene.teach_plain(reed, moss.id)
    expect permit(ash.client, skill, moss.id).status() == 204
    expect scenes.withdraw(ash.client, skill, moss.id).status() == 204

    expect ash.client.delete(lesson).status() == 204
    expect refusal(permit(ash.client, skill, moss.id)) == "403 not_your_learner"
    expect refusal(permit(reed.client, skill, moss.id)) == "409 withdrawn_by_teacher"

    restrict(skill, admitted: [reed.id])
    expect refusal(permit(reed.client, skill, moss.id)) == "409 not_admitted"
  })
}

test "a withdrawal stops a teacher where unavailability doesn't, and leaves what they gave" {
  with_server(() => {
    scene = new_scene()
    Scene { skill, ash, moss, reed, .. } = scene
    scene.pass_on(ash, moss)
    scene.pass_on(moss, reed)
    expect scenes.set_availability(elder(), moss.id, false).status() == 204
    expect teacher_names(skill) == ["Ash", "Reed"]
    expect scenes.set_availability(moss.client, moss.id, true).status() == 204
    expect teacher_names(skill) == ["Ash", "Moss", "Reed"]

    expect scenes.withdraw(elder(), skill, moss.id).status() == 204
    expect teacher_names(skill) == ["Ash", "Reed"]
    expect elder().get("/at-risk").int_at("skills.size") == 0
    expect refusal(scenes.withdraw(moss.client, skill, reed.id)) == "403 no_permission"

    expect scenes.withdraw(elder(), skill, reed.id).status() == 204
    report = elder().get("/at-risk")
    expect each_text(report, "skills", "skill.name") == ["Folding"]
    expect each_text(report, "skills", "only_teacher.name") == ["Ash"]
  })
}

test "withdrawing what a teacher has withdrawn is answered as for a permission never given" {
  with_server(() => {
    scene = new_scene()
    Scene { skill, ash, moss, wren, reed, .. } = scene
    scene.pass_on(ash, moss)
    expect scenes.withdraw(ash.client, skill, moss.id).status() == 204

    missing = scenes.withdraw(ash.client, skill, 99)
    for caller in [ash, reed] {
      for person in [moss, wren] {
        reply = scenes.withdraw(caller.client, skill, person.id)
        expect (reply.status(), reply.body) == (404, missing.body)
      }
    }
  })
}
