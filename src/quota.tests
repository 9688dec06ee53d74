import json
import keys
import server/scenarios
import ./scenes {
  Scene, elder, new_craft, new_line, new_member, new_scene, new_skill, new_variation, post_lesson,
  post_variation, refusal, run_sql, with_server,
}

with scenarios
with Keys, KeyChecks = scenes.test_keys()

// Each of these adds rows in the recorder's own name, without a request for each.
fn add_lessons(count: Int, recorded_by: Int, learner_id: Int) {
  run_sql("""
    insert into lesson (skill_id, variation_id, teacher_id, learner_id, note, recorded_by)
    select skill_id, id, {recorded_by}, {learner_id}, '', {recorded_by}
    from variation, generate_series(1, {count}::int)
    """)
}

fn add_variations(count: Int, recorded_by: Int) {
  run_sql("""
    insert into variation (skill_id, name, name_key, note, source_id, based_on, recorded_by)
    select skill_id, 'More', n || ' of ' || {count}::int, '', {recorded_by}, id, {recorded_by}
    from variation, generate_series(1, {count}::int) n where name = 'Plain'
    """)
}

test "a teacher has a share of a skill's lessons, and the skill has a limit" {
  set_time_limit(120s)
  with_server(() => {
    (wren, folding) = (new_member("Wren"), new_skill(new_craft("Lanterns"), "Folding"))
    plain = new_variation(folding, "Plain", 1)
    moss = new_member("Moss")
    _ = new_line(folding, plain, [1, wren.id])
    scenes.permit_all(folding, [wren.id])

    add_lessons(9_999, recorded_by: wren.id, learner_id: moss.id)
    last = post_lesson(wren.client, folding, plain, wren.id, moss.id)
    expect last.status() == 201
    expect refusal(post_lesson(wren.client, folding, plain, wren.id, moss.id)) == "409 over_quota"

    add_lessons(39_998, recorded_by: 1, learner_id: wren.id)
    expect post_lesson(elder(), folding, plain, wren.id, 1).status() == 201
    expect refusal(post_lesson(elder(), folding, plain, wren.id, 1)) == "409 skill_is_full"

    // A correction takes no more room.
    for (client, learner_id) in [(wren.client, new_member("Reed").id), (elder(), moss.id)] {
      body = json.object().put("learner_id", learner_id).finish()
      expect client.patch("{folding}/lessons/{last.text_at("id")}", body).status() == 204
    }

    // Another skill has its own room, so a refusal shows nothing of a hidden one.
    tails = new_skill(new_craft("Kites"), "Tails")
    scenes.permit_all(tails, [wren.id])
    expect post_lesson(wren.client, tails, new_variation(tails, "Long", wren.id), wren.id, moss.id)
        .status()
      == 201
  })
}

test "a teacher has a share of a skill's variations, and the skill has a limit" {
  with_server(() => {
    Scene { skill, plain, ash, .. } = new_scene()
    add_variations(99, recorded_by: ash.id)
    expect post_variation(ash.client, skill, "Round", ash.id, plain).status() == 201
    expect refusal(post_variation(ash.client, skill, "Tall", ash.id, plain)) == "409 over_quota"

    add_variations(398, recorded_by: 1)
    expect post_variation(elder(), skill, "Tall", 1).status() == 201
    expect refusal(post_variation(elder(), skill, "Wide", 1)) == "409 skill_is_full"

    tails = new_skill(new_craft("Kites"), "Tails")
    scenes.permit_all(tails, [ash.id])
    long = new_variation(tails, "Long", ash.id)
    expect post_variation(ash.client, tails, "Short", ash.id, long).status() == 201
  })
}

test "a variation leaves its teacher's share when the elder changes its source, but not its note" {
  with_server(() => {
    Scene { skill, plain, ash, moss, .. } = new_scene()
    add_variations(99, recorded_by: ash.id)
    last = post_variation(ash.client, skill, "Round", ash.id, plain)
    round = "{skill}/variations/{last.text_at("id")}"
    expect refusal(post_variation(ash.client, skill, "Tall", ash.id, plain)) == "409 over_quota"

    expect elder().patch(round, `{"note":"Two folds"}`).status() == 204
    expect refusal(post_variation(ash.client, skill, "Tall", ash.id, plain)) == "409 over_quota"

    expect elder().patch(round, json.object().put("source_id", moss.id).finish()).status() == 204
    expect post_variation(ash.client, skill, "Tall", ash.id, plain).status() == 201
    expect refusal(post_variation(ash.client, skill, "Wide", ash.id, plain)) == "409 over_quota"
  })
}
