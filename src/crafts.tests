import keys
import server/scenarios
import ./scenes { new_craft, new_member, each_text, elder, named, with_server }

with scenarios
with Keys, KeyChecks = scenes.test_keys()

test "only the elder names crafts, and no two have one name" {
  with_server(() => {
    wren = new_member("Wren")
    (_, kites) = (new_craft("Paper lanterns"), new_craft("Kits"))
    expect wren.client.post("/crafts", named("Tops")).status() == 403
    expect wren.client.put("/crafts/{kites}/name", named("Tops")).status() == 403
    expect elder().post("/crafts", named(" paper LANTERNS")).status() == 409
    expect elder().put("/crafts/{kites}/name", named("paper lanterns")).status() == 409
    expect elder().put("/crafts/{kites}/name", named("Kites")).status() == 204
    expect each_text(wren.client.get("/crafts"), "items", "name") == ["Paper lanterns", "Kites"]
  })
}
