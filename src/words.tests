// Names, wherever they're typed.
import json
import keys
import random
import sim
import server/scenarios { Reply }
import ./scenes {
  Scene, elder, named, new_scene, post_skill, post_variation, restrict, run_sql, with_server,
}

with scenarios
with Keys, KeyChecks = scenes.test_keys()

fn post_person(name: Str) -> Reply {
  elder().post("/people", json.object().put("name", name).put("is_available", true).finish())
}

fn Scene.post_branch(self, name: Str) -> Reply {
  post_variation(@ash.client, @skill, name, @ash.id, based_on: @plain)
}

fn Scene.all_names(self) -> List<Text> {
  ["/people", "/crafts", "/skills", "{@skill}/variations"].flat_map(
    list => scenes.each_text(elder().get(list), "items", "name")
  )
}

fn expect_bad_name(reply: Reply) {
  expect reply.status() == 400
  expect reply.text_at("field") == "name"
    and reply.text_at("error").contains("invisible characters")
}

test "a name with an invisible character is refused, but a note isn't" {
  with_server(() => {
    scene = new_scene()
    before = scene.all_names()
    expect_bad_name(post_person("\u{200b}"))
    expect_bad_name(post_person("\u{3164}"))
    expect_bad_name(elder().post("/crafts", named("\u{feff}Kites")))
    expect_bad_name(elder().patch(scene.skill, named("Fold\u{ad}ing")))
    expect_bad_name(scene.post_branch("Plain\u{200b}"))
    expect scene.all_names() == before

    expect post_person("Ꭰ Ꭱ Ꭲ").status() == 201
    expect scene.post_branch("Cafe\u{301}").status() == 201
    lesson = json.object().put("variation_id", scene.plain).put("learner_id", scene.moss.id)
    body = lesson.put("note", "Two\u{200b}folds").finish()
    expect scene.ash.client.post("{scene.skill}/lessons", body).status() == 201
  })
}

// The address of each name that can be changed, and the method that changes it.
fn Scene.renamings(self) -> List<(Text, Text)> {
  [
    ("PUT", "/people/{@moss.id}/name"),
    ("PUT", "/crafts/{@craft_id}/name"),
    ("PATCH", @skill),
    ("PATCH", "{@skill}/variations/{@plain}"),
  ]
}

fn Scene.rename_all(self, name: Str) -> List<Reply> {
  @renamings().map(((method, path)) => elder().call(method, path, named(name)))
}

// Unicode's Default_Ignorable_Code_Point, as the first and last of each range.
const invisible: List<(u32, u32)> = [
  (0xad, 0xad),
  (0x34f, 0x34f),
  (0x61c, 0x61c),
  (0x115f, 0x1160),
  (0x17b4, 0x17b5),
  (0x180b, 0x180f),
  (0x200b, 0x200f),
  (0x202a, 0x202e),
  (0x2060, 0x206f),
  (0x3164, 0x3164),
  (0xfe00, 0xfe0f),
  (0xfeff, 0xfeff),
  (0xffa0, 0xffa0),
  (0xfff0, 0xfff8),
  (0x1bca0, 0x1bca3),
  (0x1d173, 0x1d17a),
  (0xe0000, 0xe0fff),
]

fn char_of(code: u32) -> Char { Char.of(code) else panic("it's a character") }

test "no invisible character fits in a name" {
  for (first, last) in invisible {
    for code in first..=last { expect Name.of("Pla{char_of(code)}in") is none }
  }
}

test "no route saves a name with an invisible character, wherever it is" (seed: sim.Seed) {
  with_server(() => {
    var rng = random.new(Int(seed))
    scene = new_scene()
    before = scene.all_names()
    for (first, last) in invisible {
      (code, at) = (first + u32(rng.below(last - first + 1)), rng.below(6))
      name = "{"Plain"[..at]}{char_of(code)}{"Plain"[at..]}"
      added = [
        post_person(name),
        elder().post("/crafts", named(name)),
        post_skill(scene.craft_id, name, is_restricted: false),
        scene.post_branch(name),
      ]

      for reply in added + scene.rename_all(name) { expect_bad_name(reply) }
    }

    expect scene.all_names() == before
  })
}

test "a name that's changed has to be one that could be new" {
  with_server(() => {
    scene = new_scene()
    for name in ["", " ", "two\nlines", "a\u{0}b", "a".repeat(201)[..]] {
      as_new = post_person(name)
      expect_bad_name(as_new)
      for reply in scene.rename_all(name) + [elder().put("/people/99/name", named(name))] {
        expect (reply.status(), reply.body) == (400, as_new.body)
      }
    }
  })
}

// Older databases hold such names, though no route saves one.
fn set_saved_names(name: Str) {
  run_sql("update person set name = {name}")
  run_sql("update craft set name = {name}, name_key = lower({name})")
  run_sql("update skill set name = {name}, name_key = lower({name})")
  run_sql("update variation set name = {name}, name_key = lower({name})")
}

test "a saved name with an invisible character stands, and stops no other change" {
  with_server(() => {
    (scene, saved) = (new_scene(), "Plain\u{200b}")
    set_saved_names(saved)
    plain = "{scene.skill}/variations/{scene.plain}"
    restrict(scene.skill)
    expect scene.ash.client.get(scene.skill).status() == 404
    expect elder().patch(plain, `{"note":"Two folds","source_id":1}`).status() == 204
    expect elder().get("{scene.skill}/variations").text_at("items.0.note") == "Two folds"

    expect scene.rename_all(saved).all(reply => reply.status() == 204)
    for reply in scene.rename_all("Round\u{200b}") { expect_bad_name(reply) }
    expect scene.all_names().all(name => name == saved)

    expect scene.rename_all("Round").all(reply => reply.status() == 204)
    expect scene.all_names().count(name => name == "Round") == 4
  })
}
