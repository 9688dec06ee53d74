// Names, wherever they're typed.
import json
import keys
import server/db
import server/scenarios { Reply }
import server/test_db
import ./scenes { Folding, elder, named, new_folding, post_skill, post_variation, with_server }

with scenarios
with Keys, KeyChecks = scenes.test_keys()

fn post_person(name: Str) -> Reply {
  elder().post("/people", json.object().put("name", name).put("is_available", true).finish())
}

fn Folding.post_branch(self, name: Str) -> Reply {
  post_variation(@ash.client, @skill, name, @ash.id, based_on: @plain)
}

fn Folding.all_names(self) -> List<Text> {
  ["/people", "/crafts", "/skills", "{@skill}/variations"].flat_map(
    list => scenes.each_text(elder().get(list), "items", "name")
  )
}

fn expect_bad_name(reply: Reply) {
  expect reply.status() == 400
  expect reply.text_at("field") == "name"
    and reply.text_at("error").contains("invisible characters")
}

test "a name with an invisible character is refused, but a note isn't" {
  with_server(() => {
    folding = new_folding()
    before = folding.all_names()
    expect_bad_name(post_person("\u{200b}"))
    expect_bad_name(post_person("\u{3164}"))
    expect_bad_name(elder().post("/crafts", named("\u{feff}Kites")))
    expect_bad_name(elder().patch(folding.skill, named("Fold\u{ad}ing")))
    expect_bad_name(folding.post_branch("Plain\u{200b}"))
    expect folding.all_names() == before

    expect post_person("Ꭰ Ꭱ Ꭲ").status() == 201
    expect folding.post_branch("Cafe\u{301}").status() == 201
    lesson = json.object().put("variation_id", folding.plain).put("learner_id", folding.moss.id)
    body = lesson.put("note", "Two\u{200b}folds").finish()
    expect folding.ash.client.post("{folding.skill}/lessons", body).status() == 201
  })
}
