import keys
import uuid
import server/scenarios
import ./scenes {
  elder, new_craft, new_member, new_skill, put_need, refusal, restrict, with_server,
}

with scenarios
with Keys, KeyChecks = scenes.test_keys()

test "a need is refused if it would make a loop, or names a skill of another craft" {
  with_server(() => {
    craft = scenes.new_four_skills()
    expect refusal(put_need(elder(), craft.gluing, craft.binding)) == "409 needs_itself"
    expect refusal(put_need(elder(), craft.gluing, craft.gluing)) == "409 needs_itself"
    for other in [new_skill(new_craft("Kites"), "Tails"), "/skills/{uuid.nil}", "/skills/first"] {
      expect put_need(elder(), craft.gluing, other).status() == 404
      expect put_need(elder(), other, craft.gluing).status() == 404
    }

    // Neither saying it again nor a second way to the same skill makes a loop.
    expect put_need(elder(), craft.binding, craft.folding).status() == 204
    expect put_need(elder(), craft.binding, craft.gluing).status() == 204
  })
}

test "a need is taken back once, and may then go the other way" {
  with_server(() => {
    craft = scenes.new_four_skills()
    expect put_need(elder(), craft.folding, craft.gluing).status() == 204
    expect elder().delete(scenes.need(craft.binding, craft.gluing)).status() == 404
    expect elder().delete(scenes.need(craft.folding, craft.gluing)).status() == 204
    expect elder().delete(scenes.need(craft.folding, craft.gluing)).status() == 404
    expect put_need(elder(), craft.gluing, craft.binding).status() == 204
  })
}

test "needs are the elder's alone, and her loop is refused even if it runs through a hidden skill" {
  with_server(() => {
    (wren, craft) = (new_member("Wren"), scenes.new_four_skills())
    scenes.permit_all(craft.cutting, [wren.id])
    expect put_need(wren.client, craft.cutting, craft.gluing).status() == 403
    expect wren.client.delete(scenes.need(craft.folding, craft.gluing)).status() == 403

    restrict(craft.folding)
    for hidden in [craft.folding, "/skills/{uuid.nil}"] {
      expect put_need(wren.client, craft.cutting, hidden).status() == 403
      expect put_need(wren.client, hidden, craft.cutting).status() == 404
    }

    expect refusal(put_need(elder(), craft.gluing, craft.binding)) == "409 needs_itself"
  })
}
