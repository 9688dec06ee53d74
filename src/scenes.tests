// Helpers for the tests that run the real server beside an empty database, on a simulated network
// and clock. Every person and craft in those tests is invented.
import json
import keys { FakeKeys }
import sql
import server/db { Schema }
import server/scenarios { Reply, TestClient, as_user }
import server/test_db
import ./database
import ./main

const elder_token: Str = "the elder's token for tests"

// The test database accepts any client, so its password is empty.
pub fn test_keys() -> FakeKeys {
  FakeKeys.with_keys([("DATABASE_URL", "".bytes), ("ELDER_TOKEN", elder_token.bytes)])
}

pub fn with_server(body: fn()) { test_db.run(main.main, database.Migrations.steps, body) }

// Sends a plain statement to the server's database, bypassing its routes.
pub fn run_sql(statement: sql.Statement) {
  with db.Pool = db.new_pool(), db.Db = test_db.of_scene() { _ = db.execute(statement) }
}

pub fn with_token(name: Str, token: Str) -> TestClient {
  as_user(name).with_header("authorization", "Bearer {token}")
}

pub fn elder() -> TestClient { with_token("elder", elder_token) }

// Someone who can sign in.
pub data Member { id: Int, client: TestClient }

pub fn Member.with_key(self, key: Str) -> Member {
  Member { id: @id, client: @client.with_header("idempotency-key", key) }
}

pub fn new_person(name: Str, is_available: Bool) -> Int {
  body = json.object().put("name", name).put("is_available", is_available).finish()
  elder().post("/people", body).int_at("id")
}

pub fn new_member(name: Str) -> Member {
  id = new_person(name, is_available: true)
  Member { id, client: with_token(name, elder().post("/people/{id}/token", "").text_at("token")) }
}

pub fn set_availability(client: TestClient, person_id: Int, is_available: Bool) -> Reply {
  body = json.object().put("is_available", is_available).finish()
  client.put("/people/{person_id}/availability", body)
}

pub fn named(name: Str) -> Text { json.object().put("name", name).finish() }

pub fn new_craft(name: Str) -> Int { elder().post("/crafts", named(name)).int_at("id") }

pub fn post_skill(craft_id: Int, name: Str, is_restricted: Bool) -> Reply {
  body = json.object().put("name", name).put("is_restricted", is_restricted).finish()
  elder().post("/crafts/{craft_id}/skills", body)
}

// Returns the new skill's path.
pub fn new_skill(craft_id: Int, name: Str, is_restricted: Bool = false) -> Text {
  "/skills/{post_skill(craft_id, name, is_restricted).text_at("id")}"
}

pub fn restrict(skill: Str, admitted: [Int] = []) {
  expect elder().patch(skill, `{"is_restricted":true}`).status() == 204
  admit_all(skill, admitted)
}

pub fn admit_all(skill: Str, people: [Int]) {
  for id in people {
    expect elder().put("{skill}/admissions/{id}", "").status() == 204
  }
}

pub fn end_admission(skill: Str, person_id: Int) {
  expect elder().delete("{skill}/admissions/{person_id}").status() == 204
}

// Returns one field of each item in a list of the reply.
pub fn each_text(reply: Reply, list: Str, field: Str) -> List<Text> {
  List.filled_by(reply.int_at("{list}.size"), i => reply.text_at("{list}.{i}.{field}"))
}

pub fn post_variation(
  client: TestClient,
  skill: Str,
  name: Str,
  source_id: Int,
  based_on: Str? = none,
) -> Reply {
  var body = json.object().put("name", name).put("source_id", source_id)
  if based_on is some(id) { body = body.put("based_on", id) }
  client.post("{skill}/variations", body.finish())
}

// The elder records where a line begins. Returns the variation's id.
pub fn new_variation(skill: Str, name: Str, source_id: Int) -> Text {
  post_variation(elder(), skill, name, source_id).text_at("id")
}

pub fn post_lesson(
  client: TestClient,
  skill: Str,
  variation_id: Str,
  teacher_id: Int,
  learner_id: Int,
) -> Reply {
  body = json.object().put("variation_id", variation_id).put("teacher_id", teacher_id)
  client.post("{skill}/lessons", body.put("learner_id", learner_id).finish())
}

// The elder records that each of these people taught the next. Returns the lessons' paths.
pub fn new_line(skill: Str, variation_id: Str, people: [Int]) -> List<Text> {
  List.filled_by(people.size - 1, i => {
    lesson = post_lesson(elder(), skill, variation_id, people[i], people[i + 1])
    "{skill}/lessons/{lesson.text_at("id")}"
  })
}

pub fn permit(client: TestClient, skill: Str, person_id: Int) -> Reply {
  client.put("{skill}/permissions/{person_id}", "")
}

pub fn withdraw(client: TestClient, skill: Str, person_id: Int) -> Reply {
  client.delete("{skill}/permissions/{person_id}")
}

pub fn permit_all(skill: Str, people: [Int]) {
  for id in people { expect permit(elder(), skill, id).status() == 204 }
}

pub fn teacher_names(skill: Str) -> List<Text> {
  each_text(elder().get("{skill}/teachers"), "teachers", "person.name")
}

// A refusal's status and code, as in "403 no_line".
pub fn refusal(reply: Reply) -> Text { "{reply.status()} {reply.text_at("code")}" }

pub fn id_of(skill: Str) -> Text { skill.trim_prefix("/skills/") }

// Returns the path which says that one skill needs another.
pub fn need(skill: Str, other: Str) -> Text { "{skill}/needs/{id_of(other)}" }

pub fn put_need(client: TestClient, skill: Str, other: Str) -> Reply {
  client.put(need(skill, other), "")
}

// The elder records that each of these skills needs the next.
pub fn new_needs(skills: [Text]) {
  for i in 1..skills.size {
    expect put_need(elder(), skills[i - 1], skills[i]).status() == 204
  }
}

pub data FourSkills { id: Int, binding: Text, cutting: Text, folding: Text, gluing: Text }

// A craft in which Binding needs Folding, and Folding needs Gluing.
pub fn new_four_skills() -> FourSkills {
  id = new_craft("Lanterns")
  (gluing, binding) = (new_skill(id, "Gluing"), new_skill(id, "Binding"))
  (folding, cutting) = (new_skill(id, "Folding"), new_skill(id, "Cutting"))
  new_needs([binding, folding, gluing])
  FourSkills { id, binding, cutting, folding, gluing }
}

// Returns the names of the skills whose ids are in a list of the reply.
pub fn skill_names(reply: Reply, list: Str) -> List<Text> {
  json.decode<List<Text>>(reply.json_at(list))
    .map(id => elder().get("/skills/{id}").text_at("name"))
}

// What many tests start from: one open skill, Folding, with one variation, Plain. Ash is its
// source, and has permission.
pub data Scene {
  craft_id: Int,
  skill: Text,
  plain: Text,
  ash: Member,
  moss: Member,
  wren: Member,
  reed: Member,
}

pub fn new_scene() -> Scene {
  (ash, moss, wren, reed) =
    (new_member("Ash"), new_member("Moss"), new_member("Wren"), new_member("Reed"))
  craft_id = new_craft("Lanterns")
  skill = new_skill(craft_id, "Folding")
  permit_all(skill, [ash.id])
  Scene { craft_id, skill, plain: new_variation(skill, "Plain", ash.id), ash, moss, wren, reed }
}

// The teacher records the lesson. Returns its path.
pub fn teach(teacher: Member, skill: Str, variation_id: Str, learner_id: Int) -> Text {
  added = post_lesson(teacher.client, skill, variation_id, teacher.id, learner_id)
  "{skill}/lessons/{added.text_at("id")}"
}

pub fn Scene.teach_plain(self, teacher: Member, learner_id: Int) -> Text {
  teach(teacher, @skill, @plain, learner_id)
}

// Sends the lesson that `teach_plain` does, for a test that looks at the reply.
pub fn Scene.post_plain_lesson(self, teacher: Member, learner_id: Int) -> Reply {
  post_lesson(teacher.client, @skill, @plain, teacher.id, learner_id)
}

// Moss made Pleated from Plain. Ash taught Wren Plain, Moss taught Wren Pleated, and Wren has
// permission. So Wren's line in Pleated is broken until someone teaches Moss. Returns Pleated's id.
pub fn Scene.add_gap(self) -> Text {
  pleated = post_variation(elder(), @skill, "Pleated", @moss.id, @plain).text_at("id")
  _ = new_line(@skill, @plain, [@ash.id, @wren.id])
  _ = new_line(@skill, pleated, [@moss.id, @wren.id])
  permit_all(@skill, [@wren.id])
  pleated
}
