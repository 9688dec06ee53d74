import keys
import server/scenarios
import ./scenes { each_text, elder, new_craft, new_member, new_skill, permit, with_server }

with scenarios
with Keys, KeyChecks = scenes.test_keys()

test "the elder gives and withdraws permission for one skill" {
  with_server(() => {
    (wren, lanterns) = (new_member("Wren"), new_craft("Lanterns"))
    (folding, gluing) = (new_skill(lanterns, "Folding"), new_skill(lanterns, "Gluing"))
    expect permit(wren.client, folding, wren.id).status() == 403
    expect permit(elder(), folding, 99).status() == 404
    expect permit(elder(), folding, wren.id).status() == 204
    expect each_text(wren.client.get("{folding}/permissions"), "items", "is_standing")
      == ["true", "true"]
    expect each_text(wren.client.get("{gluing}/permissions"), "items", "person_id") == ["1"]

    expect scenes.withdraw(wren.client, folding, 1).status() == 403
    expect scenes.withdraw(elder(), folding, wren.id).status() == 204
    expect each_text(wren.client.get("{folding}/permissions"), "items", "is_standing")
      == ["true", "false"]
  })
}
