import keys
import server/scenarios
import ./scenes { admit_all, each_text, elder, new_craft, new_member, new_skill, with_server }

with scenarios
with Keys, KeyChecks = scenes.test_keys()

test "an admission shows one skill to one person, until the elder ends it" {
  with_server(() => {
    (wren, moss, lanterns) = (new_member("Wren"), new_member("Moss"), new_craft("Lanterns"))
    knot = new_skill(lanterns, "Knot", is_restricted: true)
    wick = new_skill(lanterns, "Wick", is_restricted: true)
    for _ in 0..2 {
      expect elder().put("{knot}/admissions/{wren.id}", "").status() == 204
    }

    expect elder().put("{knot}/admissions/99", "").status() == 404

    expect each_text(elder().get("{knot}/admissions"), "items", "name") == ["Wren"]
    expect each_text(wren.client.get("/skills"), "items", "name") == ["Knot"]
    expect wren.client.get(knot).status() == 200
    expect wren.client.get(wick).status() == 404 and moss.client.get(knot).status() == 404

    expect elder().delete("{wick}/admissions/{wren.id}").status() == 404
    expect elder().delete("{knot}/admissions/{wren.id}").status() == 204
    expect wren.client.get(knot).status() == 404
  })
}

test "only the elder admits people, and an outsider's refusal doesn't show the skill" {
  with_server(() => {
    (wren, moss) = (new_member("Wren"), new_member("Moss"))
    knot = new_skill(new_craft("Lanterns"), "Knot", is_restricted: true)
    admit_all(knot, [wren.id])

    for (member, status) in [(wren, 403), (moss, 404)] {
      expect member.client.get("{knot}/admissions").status() == status
      expect member.client.put("{knot}/admissions/{moss.id}", "").status() == status
      expect member.client.delete("{knot}/admissions/{wren.id}").status() == status
    }
  })
}
