// These find each route by themselves, including any that are added later.
import keys
import server/access_test { Customer }
import server/request_search
import server/scenarios { anonymous }
import server/test_db
import server/two_worlds
import ./scenes {
  Member, admit_all, elder, end_admission, new_craft, new_line, new_member, new_skill,
  new_variation, post_lesson, run_sql, with_server,
}

with scenarios
with Keys, KeyChecks = scenes.test_keys()

// Gives a restricted skill a row of every kind, with the teacher admitted to it. `first` is a
// variation whose source is that teacher.
fn fill(skill: Str, first: Str, name: Str, teacher: Member, learner_id: Int) {
  admit_all(skill, [teacher.id, learner_id])
  scenes.permit_all(skill, [teacher.id])
  expect post_lesson(teacher.client, skill, first, teacher.id, learner_id).status() == 201
  own = scenes.post_variation(teacher.client, skill, "{name} own way", teacher.id, first)
  expect post_lesson(teacher.client, skill, own.text_at("id"), teacher.id, learner_id).status()
    == 201
  expect scenes.permit(teacher.client, skill, learner_id).status() == 204
}

test "someone who isn't admitted can't tell that a restricted skill exists" {
  set_time_limit(5m)
  two_worlds.run(with_server, worlds => {
    (wren, moss, fern) = (new_member("Wren"), new_member("Moss"), new_member("Fern"))
    lanterns = new_craft("Lanterns")
    folding = new_skill(lanterns, "Folding")
    _ = new_line(folding, new_variation(folding, "Plain", 1), [1, wren.id, moss.id])
    scenes.permit_all(folding, [wren.id, moss.id])

    // Fern and Wren have each taught Moss one open skill, so a secret lesson could break their tie.
    binding = new_skill(lanterns, "Binding")
    bound = new_variation(binding, "Plain", 1)
    for id in [fern.id, wren.id] { _ = new_line(binding, bound, [1, id]) }
    scenes.permit_all(binding, [fern.id, wren.id])
    _ = new_line(folding, new_variation(folding, "Round", fern.id), [fern.id, moss.id])

    // Moss is in the secret line, and has permission there, but is no longer admitted.
    _ = worlds.secretly(
      owner: wren.client,
      outsiders: [moss.client, fern.client, anonymous()],
      () => {
        added = scenes.post_skill(lanterns, "Closing knot", is_restricted: true)
        knot = "/skills/{added.text_at("id")}"
        fill(knot, new_variation(knot, "Hidden first way", wren.id), "Hidden", wren, moss.id)
        scenes.new_needs([binding, knot, folding])
        end_admission(knot, moss.id)
        added
      },
    )

    _ = new_skill(lanterns, "Gluing")
    worlds.also_get([
      "/skills?limit=1",
      "/skills?craft_id={lanterns}",
      "/crafts/{lanterns}/path?person_id=1",
      "/crafts/{lanterns}/path?person_id={wren.id}",
      "/crafts/{lanterns}/path?person_id={moss.id}",
      "{binding}/variations/{bound}/nearest?person_id={moss.id}",
    ])
  })
}

test "a write's reply isn't repeated once its caller's admission has ended" {
  with_server(() => {
    (wren, knot) =
      (new_member("Wren"), new_skill(new_craft("Lanterns"), "Knot", is_restricted: true))
    moss = new_member("Moss")
    admit_all(knot, [wren.id, moss.id])
    own = new_variation(knot, "Plain", wren.id)
    scenes.permit_all(knot, [wren.id])
    keyed = wren.client.with_header("idempotency-key", "k")
    expect post_lesson(keyed, knot, own, wren.id, moss.id).status() == 201

    end_admission(knot, wren.id)
    expect scenes.refusal(post_lesson(keyed, knot, own, wren.id, moss.id)) == "409 already_done"
  })
}

test "a teacher who isn't admitted is refused as if the skill didn't exist" {
  with_server(() => {
    (wren, knot) =
      (new_member("Wren"), new_skill(new_craft("Lanterns"), "Knot", is_restricted: true))
    own = new_variation(knot, "Plain", wren.id)
    scenes.permit_all(knot, [wren.id])
    replies = [knot, "/skills/{uuid.nil}"].map(
      skill => [
        post_lesson(wren.client, skill, own, wren.id, 1),
        scenes.post_variation(wren.client, skill, "Plain", wren.id, own),
        scenes.permit(wren.client, skill, 1),
        wren.client.post("{skill}/lessons", "not JSON"),
      ].map(reply => (reply.status(), reply.body))
    )

    expect replies[0] == replies[1] and replies[0].all(((status, _)) => status == 404)
  })
}

test "what's written in a restricted skill goes only to the database" {
  with_server(() => {
    (wren, moss, since) = (new_member("Wren"), new_member("Moss"), scenarios.checkpoint())
    lanterns = new_craft("Lanterns")
    knot = new_skill(lanterns, "Whispered knot", is_restricted: true)
    fill(knot, new_variation(knot, "Whispered first way", wren.id), "Whispered", wren, moss.id)
    expect scenes.post_skill(lanterns, "Whispered knot", true).status() == 409
    expect scenes.post_variation(elder(), knot, "Whispered own way", 1).status() == 409
    for text in ["Whispered", "whispered"] { expect since.places_reached(text) == [:peer("sql")] }
  })
}

// The access test won't try a route that the set-up has sent as the elder, unless it's hers alone.
fn begin_line_in_database(skill: Str, name: Str, source_id: Int) -> Text {
  run_sql("""
    insert into variation (skill_id, name, name_key, note, source_id, recorded_by)
    values ({scenes.id_of(skill)}::text::uuid, {name}, {name}, '', {source_id}, 1)
    """) catch e {
    panic("the first variation wasn't saved: {e}")
  }

  elder().get("{skill}/variations").text_at("items.0.id")
}

// A "customer" here is the teacher of one restricted skill. People and crafts are for all to see,
// so their names don't have the customer's in them.
fn set_up_teacher(name: Str) -> Customer {
  number = elder().get("/people").int_at("items.size")
  (teacher, learner) = (new_member("Teacher {number}"), new_member("Learner {number}"))
  craft_id = new_craft("Craft {number}")
  skill = new_skill(craft_id, "{name} skill", is_restricted: true)
  scenes.new_needs([skill, new_skill(craft_id, "{name} warm-up", is_restricted: true)])
  first = begin_line_in_database(skill, "{name} first way", teacher.id)
  fill(skill, first, name, teacher, learner.id)

  // One that nothing rests on, so that there's a variation to remove.
  expect scenes.post_variation(teacher.client, skill, "{name} spare way", teacher.id, first)
      .status()
    == 201
  for list in ["lessons", "permissions", "variations"] {
    next = teacher.client.get("{skill}/{list}?limit=1").text_at("next")
    expect teacher.client.get("{skill}/{list}?after={next}").status() == 200
  }

  // Once this teacher's admission ends, their line and permission mustn't show them anything.
  leaver = new_member("Leaver {number}")
  admit_all(skill, [leaver.id])
  expect post_lesson(teacher.client, skill, first, teacher.id, leaver.id).status() == 201
  scenes.permit_all(skill, [leaver.id])

  Customer {
    people: [teacher.client, learner.client],
    leavers: [(leaver.client, elder().new_request("DELETE", "{skill}/admissions/{leaver.id}", ""))],
    staff: [elder()],
    staff_only: [
      "GET /at-risk",
      "POST /people",
      "/people/:id/name",
      "/people/:id/token",
      "POST PUT /crafts/*",
      "PATCH DELETE /skills/:skill_id",
      "/skills/:skill_id/admissions/*",
      "/skills/:skill_id/needs/*",
      "PATCH DELETE /skills/:skill_id/variations/:id",
    ],
    never_changes: [
      ([teacher.client, learner.client], "select * from admission"),
      ([teacher.client, learner.client], "select * from need"),
      ([learner.client], "select * from lesson where teacher_id = {teacher.id}"),
      ([teacher.client, learner.client], "select * from permission where decided_by = 1"),
    ],
  }
}

test "each route keeps restricted skills apart, and the elder's routes are hers alone" {
  set_time_limit(10m)
  access_test.run(
    with_server,
    set_up_teacher,
    [
      :shared("GET /people"),
      :shared("GET /crafts"),
      // Any member gets any craft's path. path.tests has what it leaves out once an admission ends.
      :shared_input("GET /crafts/:craft_id/path", "craft_id"),
      :outlives_removal("GET /crafts/:craft_id/path"),
    ],
    read_rows: test_db.rows,
  )
}

test "no run of requests makes the server fail" (seed: request_search.Seed) {
  set_time_limit(10m)
  request_search.run(with_server, seed, set_up_with_elder, requests: 200)
}

// The search only sends requests as `people`, and many routes are the elder's alone.
fn set_up_with_elder(name: Str) -> Customer {
  people = set_up_teacher(name).people
  skill_id = people[0].get("/skills").text_at("items.0.id")
  _ = new_variation("/skills/{skill_id}", "{name} elder's way", 1)
  Customer { people: [elder()] + people }
}
