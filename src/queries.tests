// What any read does with a mistaken query. These find each route by themselves.
import keys
import server/scenarios
import ./scenes { Folding, elder, new_craft, new_folding, with_server }

with scenarios
with Keys, KeyChecks = scenes.test_keys()

fn read_routes() -> List<Text> {
  scenarios.served_routes().filter(((method, _)) => method == "GET").map(((_, route)) => route)
}

fn Folding.address(self, route: Str) -> Text {
  route
    .replace("/skills/:skill_id", @skill)
    .replace(":variation_id", @plain)
    .replace(":craft_id", "{@craft_id}")
}

fn Folding.ask_about_craft(self, route: Str, craft_id: Int) -> scenarios.Reply {
  query = if route.contains(":craft_id") { "" } else { "?craft_id={craft_id}" }
  elder().get(@address(route.replace(":craft_id", "{craft_id}")) + query)
}

test "a read that tells two crafts apart gets 404 for one that doesn't exist" (ids: [Int; 4]) {
  with_server(() => {
    (folding, kites) = (new_folding(), new_craft("Kites"))
    by_craft = read_routes().filter(route => {
      folding.ask_about_craft(route, folding.craft_id).body
        != folding.ask_about_craft(route, kites).body
    })

    expect by_craft.sorted() == ["/at-risk", "/crafts/:craft_id/path", "/skills"]
    for id in ids.filter(id => id != folding.craft_id and id != kites) {
      expect by_craft.filter(route => folding.ask_about_craft(route, id).status() != 404) == []
    }
  })
}
