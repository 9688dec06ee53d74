import keys
import server/scenarios
import ./scenes {
  each_text, elder, new_craft, new_line, new_member, new_person, new_skill, new_variation,
  with_server,
}

with scenarios
with Keys, KeyChecks = scenes.test_keys()

test "an apprentice sees whose teaching they carry, and where the record has a gap" {
  with_server(() => {
    (alder, wren, moss) =
      (new_person("Alder", is_available: false), new_member("Wren"), new_member("Moss"))
    folding = new_skill(new_craft("Lanterns"), "Folding")
    lessons = new_line(folding, new_variation(folding, "Plain", alder), [alder, 1, wren.id])

    whole = wren.client.get("{folding}/line")
    expect each_text(whole, "line", "person.name") == ["Wren", "Elder", "Alder"]
    expect each_text(whole, "line", "is_source") == ["false", "false", "true"]
    expect each_text(whole, "line", "is_unbroken") == ["true", "true", "true"]
    expect whole.text_at("line.0.variation.name") == "Plain"
      and whole.json_at("line.0.taught_by") == "[1]"
    expect moss.client.get("{folding}/line?person_id={wren.id}").body == whole.body
    expect moss.client.get("{folding}/line").body == `{"line":[]}`
    expect moss.client.get("{folding}/line?person_id=99").status() == 404

    expect elder().delete(lessons[0]).status() == 204
    broken = wren.client.get("{folding}/line")
    expect each_text(broken, "line", "person.name") == ["Wren", "Elder"]
    expect each_text(broken, "line", "is_unbroken") == ["false", "false"]
  })
}

fn teachers_of(skill: Str) -> List<Text> {
  each_text(elder().get("{skill}/teachers"), "teachers", "person.name")
}

test "a teacher counts once, however many people taught them" {
  with_server(() => {
    (alder, wren) = (new_person("Alder", is_available: false), new_member("Wren"))
    birch = new_person("Birch", is_available: false)
    folding = new_skill(new_craft("Lanterns"), "Folding")
    (plain, round) =
      (new_variation(folding, "Plain", alder), new_variation(folding, "Round", birch))
    for _ in 0..2 { _ = new_line(folding, plain, [alder, wren.id]) }
    _ = new_line(folding, plain, [alder, birch, wren.id])
    _ = new_line(folding, round, [birch, wren.id])
    scenes.permit_all(folding, [alder, birch, wren.id])

    expect teachers_of(folding) == ["Wren"]
    listed = wren.client.get("{folding}/teachers")
    expect each_text(listed, "teachers.0.variations", "name") == ["Plain", "Round"]
  })
}

test "a teacher needs permission for that very skill, a line, time to teach and admission" {
  with_server(() => {
    (wren, lanterns) = (new_member("Wren"), new_craft("Lanterns"))
    (folding, gluing) = (new_skill(lanterns, "Folding"), new_skill(lanterns, "Gluing"))
    lessons = new_line(folding, new_variation(folding, "Plain", 1), [1, wren.id])
    scenes.permit_all(gluing, [wren.id])
    expect teachers_of(folding) == ["Elder"] and teachers_of(gluing) == []
    scenes.permit_all(folding, [wren.id])
    expect teachers_of(folding) == ["Elder", "Wren"]

    _ = scenes.set_availability(wren.client, wren.id, false)
    expect teachers_of(folding) == ["Elder"]
    _ = scenes.set_availability(wren.client, wren.id, true)

    _ = elder().patch(folding, `{"is_restricted":true}`)
    _ = elder().put("{gluing}/admissions/{wren.id}", "")
    expect teachers_of(folding) == ["Elder"]
    _ = elder().put("{folding}/admissions/{wren.id}", "")
    expect teachers_of(folding) == ["Elder", "Wren"]

    _ = scenes.withdraw(elder(), folding, 1)
    expect teachers_of(folding) == ["Wren"]
    _ = elder().delete(lessons[0])
    expect teachers_of(folding) == []
  })
}
