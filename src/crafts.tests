import keys
import server/scenarios
import ./scenes { each_text, elder, named, new_craft, new_member, restrict, with_server }

with scenarios
with Keys, KeyChecks = scenes.test_keys()

test "only the elder names crafts, and no two have one name" {
  with_server(() => {
    wren = new_member("Wren")
    (_, kites) = (new_craft("Paper lanterns"), new_craft("Kits"))
    expect wren.client.post("/crafts", named("Tops")).status() == 403
    expect wren.client.put("/crafts/{kites}/name", named("Tops")).status() == 403
    expect elder().post("/crafts", named(" paper LANTERNS")).status() == 409
    expect elder().put("/crafts/{kites}/name", named("paper lanterns")).status() == 409
    expect elder().put("/crafts/{kites}/name", named("Kites")).status() == 204
    expect each_text(wren.client.get("/crafts"), "items", "name") == ["Paper lanterns", "Kites"]
  })
}

test "a craft that doesn't exist has no report and no skills, unlike an empty or hidden one" {
  with_server(() => {
    scene = scenes.new_scene()
    moss = scene.moss.client
    expect elder().get("/at-risk?craft_id=99999").status() == 404
    expect elder().get("/skills?craft_id=99999").status() == 404
    expect moss.get("/at-risk?craft_id=99999").status() == 403
    expect moss.get("/skills?craft_id=99999").status() == 404

    restrict(scene.skill)
    kites = new_craft("Kites")
    for id in [scene.craft_id, kites] {
      listed = moss.get("/skills?craft_id={id}")
      expect (listed.status(), listed.body) == (200, `{"items":[]}`)
    }

    report = elder().get("/at-risk?craft_id={kites}")
    expect (report.status(), report.body) == (200, `{"skills":[],"variations":[]}`)
  })
}
