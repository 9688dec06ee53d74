import keys
import server/scenarios
import ./scenes {
  each_text, elder, new_craft, new_member, new_skill, new_line, new_variation, permit, refusal,
  with_server,
}

with scenarios
with Keys, KeyChecks = scenes.test_keys()

test "the elder gives and withdraws permission for one skill" {
  with_server(() => {
    (wren, lanterns) = (new_member("Wren"), new_craft("Lanterns"))
    (folding, gluing) = (new_skill(lanterns, "Folding"), new_skill(lanterns, "Gluing"))
    expect permit(wren.client, folding, wren.id).status() == 403
    expect permit(elder(), folding, 99).status() == 404
    expect permit(elder(), folding, wren.id).status() == 204
    expect each_text(wren.client.get("{folding}/permissions"), "items", "is_standing")
      == ["true", "true"]
    expect each_text(wren.client.get("{gluing}/permissions"), "items", "person_id") == ["1"]

    expect scenes.withdraw(wren.client, folding, 1).status() == 403
    expect scenes.withdraw(elder(), folding, wren.id).status() == 204
    expect each_text(wren.client.get("{folding}/permissions"), "items", "is_standing")
      == ["true", "false"]
  })
}

test "a teacher gives permission only to their own learner, and takes back only what they gave" {
  with_server(() => {
    (wren, moss, fern) = (new_member("Wren"), new_member("Moss"), new_member("Fern"))
    folding = new_skill(new_craft("Lanterns"), "Folding")
    (plain, round) = (new_variation(folding, "Plain", 1), new_variation(folding, "Round", 1))
    _ = new_line(folding, plain, [1, wren.id, moss.id])
    _ = new_line(folding, round, [wren.id, fern.id])
    expect refusal(permit(wren.client, folding, moss.id)) == "403 no_permission"

    // Wren taught Fern too, but in a variation where Wren's own line is broken.
    scenes.permit_all(folding, [wren.id])
    expect refusal(permit(wren.client, folding, fern.id)) == "403 not_your_learner"
    expect permit(wren.client, folding, moss.id).status() == 204
    expect refusal(permit(wren.client, folding, moss.id)) == "409 already_permitted"
    expect moss.client.get("{folding}/teachers").int_at("teachers.size") == 3

    expect refusal(scenes.withdraw(moss.client, folding, wren.id)) == "403 anothers_name"
    expect scenes.withdraw(wren.client, folding, moss.id).status() == 204
    expect moss.client.get("{folding}/teachers").int_at("teachers.size") == 2

    _ = elder().patch(folding, `{"is_restricted":true}`)
    _ = elder().put("{folding}/admissions/{wren.id}", "")
    expect refusal(permit(wren.client, folding, moss.id)) == "409 not_admitted"
  })
}

test "only the elder brings back a permission that she withdrew" {
  with_server(() => {
    (wren, moss) = (new_member("Wren"), new_member("Moss"))
    folding = new_skill(new_craft("Lanterns"), "Folding")
    _ = new_line(folding, new_variation(folding, "Plain", 1), [1, wren.id, moss.id])
    scenes.permit_all(folding, [wren.id])
    expect permit(wren.client, folding, moss.id).status() == 204
    expect scenes.withdraw(elder(), folding, moss.id).status() == 204

    expect refusal(scenes.withdraw(wren.client, folding, moss.id)) == "403 anothers_name"
    expect refusal(permit(wren.client, folding, moss.id)) == "409 withdrawn_by_elder"
    expect permit(elder(), folding, moss.id).status() == 204

    // What a teacher has passed on outlasts their own permission.
    _ = scenes.withdraw(elder(), folding, wren.id)
    expect each_text(elder().get("{folding}/teachers"), "teachers", "person.name")
      == ["Elder", "Moss"]
  })
}

test "once the elder gives a permission that a teacher gave, it's hers alone to withdraw" {
  with_server(() => {
    (wren, moss) = (new_member("Wren"), new_member("Moss"))
    folding = new_skill(new_craft("Lanterns"), "Folding")
    _ = new_line(folding, new_variation(folding, "Plain", 1), [1, wren.id, moss.id])
    scenes.permit_all(folding, [wren.id])
    expect permit(wren.client, folding, moss.id).status() == 204
    expect permit(elder(), folding, moss.id).status() == 204

    expect refusal(scenes.withdraw(wren.client, folding, moss.id)) == "403 anothers_name"
    expect each_text(elder().get("{folding}/teachers"), "teachers", "person.name")
      == ["Elder", "Wren", "Moss"]
  })
}
