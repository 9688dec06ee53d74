import keys
import server/scenarios
import ./scenes {
  each_text, elder, new_craft, new_line, new_member, new_person, new_skill, new_variation,
  with_server,
}

with scenarios
with Keys, KeyChecks = scenes.test_keys()

test "an apprentice sees whose teaching they carry, and where the record has a gap" {
  with_server(() => {
    (alder, wren, moss) =
      (new_person("Alder", is_available: false), new_member("Wren"), new_member("Moss"))
    folding = new_skill(new_craft("Lanterns"), "Folding")
    lessons = new_line(folding, new_variation(folding, "Plain", alder), [alder, 1, wren.id])

    whole = wren.client.get("{folding}/line")
    expect each_text(whole, "line", "person.name") == ["Wren", "Elder", "Alder"]
    expect each_text(whole, "line", "is_source") == ["false", "false", "true"]
    expect each_text(whole, "line", "is_unbroken") == ["true", "true", "true"]
    expect whole.text_at("line.0.variation.name") == "Plain"
      and whole.json_at("line.0.taught_by") == "[1]"
    expect moss.client.get("{folding}/line?person_id={wren.id}").body == whole.body
    expect moss.client.get("{folding}/line").body == `{"line":[]}`
    expect moss.client.get("{folding}/line?person_id=99").status() == 404

    expect elder().delete(lessons[0]).status() == 204
    broken = wren.client.get("{folding}/line")
    expect each_text(broken, "line", "person.name") == ["Wren", "Elder"]
    expect each_text(broken, "line", "is_unbroken") == ["false", "false"]
  })
}
