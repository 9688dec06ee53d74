// What any read does with a mistaken query. These find each route by themselves.
import json
import keys
import uuid
import server/scenarios
import ./scenes { Scene, elder, new_craft, new_scene, restrict, with_server }

with scenarios
with Keys, KeyChecks = scenes.test_keys()

fn read_routes() -> List<Text> {
  scenarios.served_routes().filter(((method, _)) => method == "GET").map(((_, route)) => route)
}

fn Scene.address(self, route: Str) -> Text {
  route
    .replace("/skills/:skill_id", @skill)
    .replace(":variation_id", @plain)
    .replace(":craft_id", "{@craft_id}")
}

fn Scene.ask_about_craft(self, route: Str, craft_id: Int) -> scenarios.Reply {
  query = if route.contains(":craft_id") { "" } else { "?craft_id={craft_id}" }
  elder().get(@address(route.replace(":craft_id", "{craft_id}")) + query)
}

test "a read that tells two crafts apart gets 404 for one that doesn't exist" (ids: [Int; 4]) {
  with_server(() => {
    (scene, kites) = (new_scene(), new_craft("Kites"))
    by_craft = read_routes().filter(route => {
      scene.ask_about_craft(route, scene.craft_id).body != scene.ask_about_craft(route, kites).body
    })

    expect by_craft.sorted() == ["/at-risk", "/crafts/:craft_id/path", "/skills"]
    for id in ids.filter(id => id != scene.craft_id and id != kites) {
      expect by_craft.filter(route => scene.ask_about_craft(route, id).status() != 404) == []
    }
  })
}

fn unknown_name(reply: scenarios.Reply) -> Text {
  expect scenes.refusal(reply) == "400 unknown_name"
  reply.text_at("field")
}

test "a misspelled query is refused, and not answered about someone else" {
  with_server(() => {
    scene = new_scene()
    Scene { craft_id, skill, plain, ash, moss, wren, .. } = scene
    _ = scene.teach_plain(ash, wren.id)
    nearest = "{skill}/variations/{plain}/nearest"
    expect unknown_name(ash.client.get("{skill}/line?person={wren.id}")) == "person"
    expect unknown_name(ash.client.get("{nearest}?learner_id={wren.id}")) == "learner_id"
    expect unknown_name(ash.client.get("/crafts/{craft_id}/path?person={wren.id}")) == "person"
    expect unknown_name(ash.client.get("{skill}/lessons?learner={wren.id}")) == "learner"
    expect unknown_name(elder().get("/at-risk?craft={craft_id}")) == "craft"
    expect unknown_name(elder().get("/skills?craft={craft_id}")) == "craft"
    expect unknown_name(ash.client.get("{skill}/line?person_id={wren.id}&limit=1")) == "limit"

    expect ash.client.get("{nearest}?person_id={wren.id}").text_at("teacher.name") == "Ash"
    expect ash.client.get("{skill}/lessons?learner_id={wren.id}&limit=1").int_at("items.size") == 1

    expect moss.client.get("/at-risk?craft={craft_id}").status() == 403
    restrict(skill)
    replies = [skill, "/skills/{uuid.nil}"].map(path => moss.client.get("{path}/line?person=1"))
    expect replies[0].body == replies[1].body and replies.all(reply => reply.status() == 404)
  })
}

test "a query's names are judged as they're decoded, and before their values" {
  with_server(() => {
    line = "{new_scene().skill}/line"
    for query in ["", "person_id=", "person%5Fid=1", "&person_id=1&"] {
      expect elder().get("{line}?{query}").status() == 200
    }

    for (query, name) in [
      ("person", "person"),
      ("Person_id=1", "Person_id"),
      ("person_id+=1", "person_id "),
      ("?person_id=1", "?person_id"),
      ("x=1;person_id=1", "x"),
      ("%zz=1", "%zz"),
      ("%ff=1", "\u{fffd}"),
      ("person_id=99&x=1", "x"),
      ("person_id=one&x=1", "x"),
    ] {
      expect unknown_name(elder().get("{line}?{query}")) == name
    }
  })
}

// The query names that a read takes, or none if it ignores any others. A route that's added later
// takes no name until it's listed here.
fn names_taken_by(route: Str) -> List<Text>? {
  match route {
    "/skills" => ["craft_id", "limit", "after"]
    "/skills/:skill_id/lessons" => ["teacher_id", "learner_id", "limit", "after"]
    "/at-risk" => ["craft_id"]
    "/skills/:skill_id/line" | "/skills/:skill_id/variations/:variation_id/nearest"
      | "/crafts/:craft_id/path" => ["person_id"]
    "/healthz" | "/me" | "/people" | "/crafts" | "/skills/:skill_id" => none
    "/skills/:skill_id/admissions" | "/skills/:skill_id/permissions" | "/skills/:skill_id/teachers"
      | "/skills/:skill_id/variations" => none
    else => []
  }
}

// Sends the name to every read. Returns the replies of those that should refuse it.
fn Scene.refusals_of(self, name: Str) -> List<scenarios.Reply> {
  value = if name == "limit" { "1" } else { "" }
  read_routes().filter_map(route => {
    reply = elder().get("{@address(route)}?{name.percent_encode()}={value}")
    if names_taken_by(route) is some(taken) and not taken.has(name) { return reply }
    expect (route, reply.status()) == (route, 200)
    none
  })
}

test "a query's unknown name is answered just as a body's is" {
  with_server(() => {
    scene = new_scene()
    for name in ["person_id", "teacher_id", "learner_id", "craft_id", "limit", "after", ""] {
      in_body = elder().post("/crafts", json.object().put(name, 1).finish())
      for reply in scene.refusals_of(name) {
        expect (reply.status(), reply.body) == (400, in_body.body)
      }
    }
  })
}

test "any unknown name is refused, and sent back in the refusal" (drawn: Text) {
  with_server(() => {
    scene = new_scene()
    for name in [drawn[..], "\n", "a.b[0]", "Ꭰ".repeat(300)[..]].filter(
      text => not text.is_empty()
    ) {
      for reply in scene.refusals_of(name) { expect unknown_name(reply) == name }
    }
  })
}
