import keys
import server/scenarios
import ./scenes {
  Scene, admit_all, elder, new_craft, new_line, new_member, new_person, new_scene, new_skill,
  new_variation, with_server,
}

with scenarios
with Keys, KeyChecks = scenes.test_keys()

// `list` is "skills" or "variations", and `kind` is the same in the singular.
fn at_risk(list: Str, kind: Str, query: Str = "") -> List<Text> {
  reply = elder().get("/at-risk{query}")
  List.filled_by(reply.int_at("{list}.size"), i => {
    teacher = "{list}.{i}.only_teacher"
    who = if reply.json_at(teacher) == "null" { "nobody" } else { reply.text_at("{teacher}.name") }
    "{reply.text_at("{list}.{i}.{kind}.name")}: {who}"
  })
}

test "the elder sees which skills depend on one teacher, or have none" {
  with_server(() => {
    (alder, wren, moss) =
      (new_person("Alder", is_available: false), new_member("Wren"), new_member("Moss"))
    (folding, kites) = (new_skill(new_craft("Lanterns"), "Folding"), new_craft("Kites"))
    _ = new_skill(kites, "Tails", is_restricted: true)
    (plain, round) =
      (new_variation(folding, "Plain", alder), new_variation(folding, "Round", alder))

    // Wren has two teachers and two variations, and is still one person.
    _ = new_line(folding, plain, [alder, moss.id, wren.id])
    for variation in [plain, round] { _ = new_line(folding, variation, [alder, wren.id]) }
    scenes.permit_all(folding, [alder, wren.id])
    expect at_risk("skills", "skill") == ["Folding: Wren", "Tails: nobody"]
    expect at_risk("variations", "variation") == ["Plain: Wren", "Round: Wren"]
    expect at_risk("skills", "skill", "?craft_id={kites}") == ["Tails: nobody"]

    scenes.permit_all(folding, [moss.id])
    expect at_risk("skills", "skill") == ["Tails: nobody"]
    expect at_risk("variations", "variation") == ["Round: Wren"]

    _ = scenes.set_availability(wren.client, wren.id, false)
    expect at_risk("skills", "skill") == ["Folding: Moss", "Tails: nobody"]
    expect at_risk("variations", "variation") == ["Plain: Moss", "Round: nobody"]
    expect wren.client.get("/at-risk").status() == 403
  })
}

test "a restricted skill's teacher doesn't count until they're admitted" {
  with_server(() => {
    (wren, knot) =
      (new_member("Wren"), new_skill(new_craft("Lanterns"), "Knot", is_restricted: true))
    _ = new_line(knot, new_variation(knot, "Plain", 1), [1, wren.id])
    scenes.permit_all(knot, [wren.id])
    expect at_risk("skills", "skill") == ["Knot: Elder"]
    expect at_risk("variations", "variation") == ["Plain: Elder"]

    admit_all(knot, [wren.id])
    expect at_risk("skills", "skill") == [] and at_risk("variations", "variation") == []
  })
}

test "a skill's only teacher can't take it off the report by naming the elder as a learner" {
  with_server(() => {
    Scene { skill, plain, ash, .. } = new_scene()
    expect scenes.refusal(scenes.post_lesson(ash.client, skill, plain, ash.id, 1))
      == "403 elders_lesson"
    expect at_risk("skills", "skill") == ["Folding: Ash"]

    expect scenes.post_lesson(elder(), skill, plain, ash.id, 1).status() == 201
    expect at_risk("skills", "skill") == [] and at_risk("variations", "variation") == []
  })
}

fn needed_by(query: Str = "") -> List<Text> {
  reply = elder().get("/at-risk{query}")
  List.filled_by(reply.int_at("skills.size"), i => {
    names = scenes.skill_names(reply, "skills.{i}.needed_by")
    "{reply.text_at("skills.{i}.skill.name")} [{names.join(", ")}]"
  })
}

test "the elder sees what the loss of a skill would hold up" {
  with_server(() => {
    craft = scenes.new_four_skills()
    scenes.new_needs([craft.binding, craft.gluing])
    expect needed_by()
      == ["Binding []", "Cutting []", "Folding [Binding]", "Gluing [Binding, Folding]"]

    expect elder().delete(craft.folding).status() == 204
    expect needed_by() == ["Binding []", "Cutting []", "Gluing [Binding]"]
  })
}

test "a loss holds up skills that are safe or restricted too, in each craft" {
  with_server(() => {
    (wren, craft, kites) = (new_member("Wren"), scenes.new_four_skills(), new_craft("Kites"))
    scenes.new_needs([new_skill(kites, "Tails", is_restricted: true), new_skill(kites, "Spars")])
    _ = new_line(craft.folding, new_variation(craft.folding, "Plain", 1), [1, wren.id])
    scenes.permit_all(craft.folding, [wren.id])

    // A skill that can't be removed keeps its needs.
    expect elder().delete(craft.folding).status() == 409
    expect needed_by("?craft_id={kites}") == ["Spars [Tails]", "Tails []"]
    expect needed_by()
      == ["Binding []", "Cutting []", "Gluing [Binding, Folding]", "Spars [Tails]", "Tails []"]
  })
}
