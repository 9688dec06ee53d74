import keys
import server/scenarios
import ./scenes {
  each_text, elder, new_craft, new_member, new_person, new_skill, new_variation, post_variation,
  refusal, with_server,
}

with scenarios
with Keys, KeyChecks = scenes.test_keys()

test "the elder records where a line begins, and what was made from it" {
  with_server(() => {
    (alder, wren, lanterns) =
      (new_person("Alder", is_available: false), new_member("Wren"), new_craft("Lanterns"))
    (folding, gluing) = (new_skill(lanterns, "Folding"), new_skill(lanterns, "Gluing"))
    plain = new_variation(folding, "Plain", alder)
    expect post_variation(elder(), folding, "Pleated", wren.id, based_on: plain).status() == 201
    expect post_variation(elder(), folding, "plain", alder).status() == 409
    expect post_variation(elder(), folding, "Round", 99).status() == 404
    expect post_variation(elder(), gluing, "Round", alder, based_on: plain).status() == 404
    expect post_variation(wren.client, folding, "Round", wren.id).status() == 403

    listed = wren.client.get("{folding}/variations")
    expect each_text(listed, "items", "name") == ["Plain", "Pleated"]
    expect listed.int_at("items.0.source_id") == alder
      and listed.text_at("items.1.based_on") == plain
    expect wren.client.get("{gluing}/variations").int_at("items.size") == 0
  })
}

test "the elder mends a mistake, but can't remove what something else rests on" {
  with_server(() => {
    (wren, folding) = (new_member("Wren"), new_skill(new_craft("Lanterns"), "Folding"))
    plain_id = new_variation(folding, "Plian", 1)
    pleated_id = post_variation(elder(), folding, "Pleated", 1, based_on: plain_id).text_at("id")
    (plain, pleated) = ("{folding}/variations/{plain_id}", "{folding}/variations/{pleated_id}")
    expect wren.client.patch(plain, `{"name":"Mine"}`).status() == 403
    expect wren.client.delete(pleated).status() == 403
      and wren.client.delete(folding).status() == 403
    expect elder().patch(plain, `{"note":"a\u0000b"}`).status() == 400
    expect elder().patch(plain, `{"name":"Plain"}`).status() == 204
    expect each_text(elder().get("{folding}/variations"), "items", "name") == ["Plain", "Pleated"]

    expect elder().delete(plain).status() == 409 and elder().delete(folding).status() == 409
    for path in [pleated, plain, folding] { expect elder().delete(path).status() == 204 }
    expect elder().get(folding).status() == 404
  })
}

test "a teacher makes a variation from one that they carry" {
  with_server(() => {
    (wren, folding) = (new_member("Wren"), new_skill(new_craft("Lanterns"), "Folding"))
    (plain, round) = (new_variation(folding, "Plain", 1), new_variation(folding, "Round", 1))
    _ = scenes.new_line(folding, plain, [1, wren.id])
    expect refusal(post_variation(wren.client, folding, "Pleated", wren.id, plain))
      == "403 no_permission"

    scenes.permit_all(folding, [wren.id])
    expect refusal(post_variation(wren.client, folding, "Pleated", 1, plain)) == "403 anothers_name"
    expect refusal(post_variation(wren.client, folding, "Pleated", wren.id)) == "403 needs_base"
    expect refusal(post_variation(wren.client, folding, "Pleated", wren.id, round)) == "403 no_line"
    expect post_variation(wren.client, folding, "Pleated", wren.id, plain).status() == 201

    line = wren.client.get("{folding}/line")
    expect each_text(line, "line", "person.name") == ["Wren", "Wren", "Elder"]
    expect each_text(line, "line", "is_unbroken") == ["true", "true", "true"]
  })
}
