// No route should be able to break the database's rules, so these send plain statements.
import keys
import sql
import server/scenarios
import ./scenes { elder, new_craft, new_line, new_member, new_skill, new_variation, run_sql }

with scenarios
with Keys, KeyChecks = scenes.test_keys()

const wren = 2
const moss = 3
const fern = 4
const reed = 5

// The elder taught Wren and Fern, and they both taught Moss. Wren has permission. The elder
// withdrew Fern's, who has it only for another skill. Reed was taught by Wren in that other skill
// alone.
fn with_one_line(scene: fn()) {
  scenes.with_server(() => {
    for name in ["Wren", "Moss", "Fern", "Reed"] { _ = new_member(name) }
    lanterns = new_craft("Lanterns")
    (folding, gluing) = (new_skill(lanterns, "Folding"), new_skill(lanterns, "Gluing"))
    plain = new_variation(folding, "Plain", 1)
    for teacher in [wren, fern] { _ = new_line(folding, plain, [1, teacher, moss]) }
    scenes.permit_all(folding, [wren])
    expect scenes.withdraw(elder(), folding, fern).status() == 204

    _ = new_line(gluing, new_variation(gluing, "Thin", 1), [1, wren, reed])
    scenes.permit_all(gluing, [fern])
    scene()
  })
}

fn outcome(statement: sql.Statement) -> Text {
  run_sql(statement) catch e { return "{e.detail()}" }
  "saved"
}

fn add_lesson(recorded_by: Int, teacher_id: Int, learner_id: Int) -> Text {
  outcome("""
    insert into lesson (skill_id, variation_id, teacher_id, learner_id, note, recorded_by)
    select skill_id, id, {teacher_id}, {learner_id}, '', {recorded_by}
    from variation where name = 'Plain'
    """)
}

test "a teacher's lesson is saved only in their own name, with permission" {
  with_one_line(() => {
    rule = "teacher_records_own_lesson"
    expect add_lesson(recorded_by: wren, teacher_id: 1, learner_id: wren).contains(rule)
    expect add_lesson(recorded_by: fern, teacher_id: fern, learner_id: reed).contains(rule)
    expect add_lesson(recorded_by: moss, teacher_id: moss, learner_id: reed).contains(rule)
    expect add_lesson(recorded_by: wren, teacher_id: wren, learner_id: reed) == "saved"
  })
}

test "a lesson keeps its identity, and a teacher's changes its learner only with permission" {
  with_one_line(() => {
    expect add_lesson(recorded_by: wren, teacher_id: wren, learner_id: fern) == "saved"
    expect outcome("update lesson set learner_id = {reed} where recorded_by = {wren}") == "saved"

    folding = "/skills/{elder().get("/skills").text_at("items.0.id")}"
    _ = new_variation(folding, "Round", 1)
    scenes.permit_all(folding, [moss])
    scenes.permit_all("/skills/{elder().get("/skills").text_at("items.1.id")}", [wren])
    expect scenes.withdraw(elder(), folding, wren).status() == 204
    refused = [
      outcome("update lesson set learner_id = {fern} where recorded_by = {wren}"),
      outcome("""
        update lesson set variation_id = (select id from variation where name = 'Round')
        where recorded_by = {wren}
        """),
      outcome(
        "update lesson set (teacher_id, recorded_by) = ({moss}, {moss}) where recorded_by = {wren}"
      ),
      outcome("update lesson set id = gen_random_uuid() where recorded_by = 1"),
      outcome(
        "update lesson set recorded_at = recorded_at - interval '1 day' where recorded_by = 1"
      ),
      outcome("""
        update lesson
        set (skill_id, variation_id) = (select skill_id, id from variation where name = 'Thin')
        where recorded_by = 1
        """),
    ]

    expect refused.filter(said => not said.contains("teacher_corrects_own_lesson")) == []
    expect outcome("update lesson set note = 'Two folds', taught_on = '2026-05-01'") == "saved"
    expect outcome(
      "update lesson set teacher_id = {fern}, recorded_by = 1 where recorded_by = {wren}"
    ) == "saved"
  })
}

// Older databases hold these, though no route saves one.
test "a teacher's lesson to the elder stands if it's already saved" {
  with_one_line(() => {
    expect add_lesson(recorded_by: wren, teacher_id: wren, learner_id: 1) == "saved"
    folding = elder().get("/skills").text_at("items.0.id")
    expect elder().get("/skills/{folding}/line").json_at("line.0.taught_by") == "[{wren}]"

    id = elder().get("/skills/{folding}/lessons?learner_id=1").text_at("items.0.id")
    as_wren = scenes.with_token("Wren", elder().post("/people/{wren}/token", "").text_at("token"))
    expect as_wren.patch("/skills/{folding}/lessons/{id}", `{"note":"Two folds"}`).status() == 204
  })
}

fn add_variation(recorded_by: Int, source_id: Int, is_branch: Bool) -> Text {
  outcome("""
    insert into variation (skill_id, name, name_key, note, source_id, based_on, recorded_by)
    select skill_id, 'Round', 'round', '', {source_id}, case when {is_branch} then id end,
      {recorded_by}
    from variation where name = 'Plain'
    """)
}

test "a teacher's variation is saved only as their own branch, with permission" {
  with_one_line(() => {
    rule = "teacher_adds_own_branch"
    expect add_variation(recorded_by: wren, source_id: wren, is_branch: false).contains(rule)
    expect add_variation(recorded_by: wren, source_id: moss, is_branch: true).contains(rule)
    expect add_variation(recorded_by: fern, source_id: fern, is_branch: true).contains(rule)
    expect add_variation(recorded_by: wren, source_id: wren, is_branch: true) == "saved"
  })
}

test "a teacher's branch can be reworded, but not made the beginning of a line" {
  with_one_line(() => {
    expect add_variation(recorded_by: wren, source_id: wren, is_branch: true) == "saved"
    expect outcome("update variation set based_on = null where name = 'Round'")
      .contains("teachers_branch_stays_as_added")
    expect outcome("update variation set name = 'Tall', note = 'Two folds' where name = 'Round'")
      == "saved"
  })
}

fn add_permission(decided_by: Int, person_id: Int, is_standing: Bool = true) -> Text {
  outcome("""
    insert into permission (skill_id, person_id, is_standing, decided_by)
    select id, {person_id}, {is_standing}, {decided_by} from skill where name = 'Folding'
    """)
}

test "a teacher's permission is saved only for their own learner" {
  with_one_line(() => {
    rule = "teacher_permits_own_learner"
    expect add_permission(decided_by: moss, person_id: moss).contains(rule)
    expect add_permission(decided_by: fern, person_id: moss).contains(rule)
    expect add_permission(decided_by: wren, person_id: reed).contains(rule)
    expect add_permission(decided_by: wren, person_id: moss, is_standing: false).contains(rule)
    expect add_permission(decided_by: wren, person_id: moss) == "saved"
  })
}

test "the elder's withdrawal can't be overwritten by a teacher, moved or deleted" {
  with_one_line(() => {
    expect outcome(
      "update permission set is_standing = true, decided_by = {wren} where not is_standing"
    ).contains("giver_or_elder_changes_permission")
    expect outcome("update permission set person_id = {reed} where not is_standing")
      .contains("giver_or_elder_changes_permission")
    expect outcome("delete from permission where not is_standing")
      .contains("elders_word_lasts_as_long_as_skill")
  })
}

fn set_wrens_word(is_standing: Bool) -> Text {
  outcome("update permission set is_standing = {is_standing} where decided_by = {wren}")
}

test "a teacher's withdrawal can't be overwritten by another teacher, or deleted" {
  with_one_line(() => {
    expect add_permission(decided_by: wren, person_id: moss) == "saved"
    expect set_wrens_word(is_standing: false) == "saved"

    scenes.permit_all("/skills/{elder().get("/skills").text_at("items.0.id")}", [fern])
    expect outcome(
      "update permission set is_standing = true, decided_by = {fern} where not is_standing"
    ).contains("giver_or_elder_changes_permission")
    expect outcome("delete from permission where not is_standing")
      .contains("withdrawal_lasts_as_long_as_skill")
    expect set_wrens_word(is_standing: true) == "saved"
  })
}

test "a teacher's word changes only with permission, and stands again only for their learner" {
  with_one_line(() => {
    rule = "giver_or_elder_changes_permission"
    folding = "/skills/{elder().get("/skills").text_at("items.0.id")}"
    expect add_permission(decided_by: wren, person_id: moss) == "saved"
    expect scenes.withdraw(elder(), folding, wren).status() == 204
    expect set_wrens_word(is_standing: false).contains(rule)

    scenes.permit_all(folding, [wren])
    expect outcome("delete from lesson where teacher_id = {wren}") == "saved"
    expect set_wrens_word(is_standing: false) == "saved"
    expect set_wrens_word(is_standing: true).contains(rule)

    // A withdrawal doesn't keep its skill from being removed.
    expect outcome("delete from lesson") == "saved" and outcome("delete from variation") == "saved"
    expect elder().delete(folding).status() == 204
  })
}

test "no update turns a teacher's row into one that couldn't have been added" {
  with_one_line(() => {
    expect add_lesson(recorded_by: wren, teacher_id: wren, learner_id: fern) == "saved"
    expect add_variation(recorded_by: wren, source_id: wren, is_branch: true) == "saved"
    expect add_permission(decided_by: wren, person_id: moss) == "saved"

    for_lessons = [
      outcome("update lesson set teacher_id = 1 where recorded_by = {wren}"),
      outcome("update lesson set recorded_by = {wren} where teacher_id = 1"),
    ]

    for_permissions = [
      outcome("update permission set decided_by = {fern} where decided_by = {wren}"),
      outcome("update permission set person_id = {reed} where decided_by = {wren}"),
    ]

    for_variations = [
      outcome("update variation set source_id = {moss} where name = 'Round'"),
      outcome(
        "update variation set (source_id, recorded_by) = ({fern}, {fern}) where name = 'Round'"
      ),
      outcome("""
        update variation
        set (skill_id, based_on) = (select skill_id, id from variation where name = 'Thin')
        where name = 'Round'
        """),
      outcome("update variation set based_on = null where name = 'Round'"),
      outcome("update variation set recorded_by = {wren} where name = 'Plain'"),
    ]

    expect for_lessons.all(said => said.contains("teacher_corrects_own_lesson"))
    expect for_permissions.all(said => said.contains("giver_or_elder_changes_permission"))
    expect for_variations.filter(said => not said.contains("teachers_branch_stays_as_added")) == []
  })
}

fn add_need(skill: Str, other: Str) -> Text {
  outcome("""
    insert into need select one.craft_id, one.id, other.id from skill one, skill other
    where one.name = {skill} and other.name = {other}
    """)
}

test "a need is saved only between two skills of one craft" {
  with_one_line(() => {
    _ = new_skill(new_craft("Kites"), "Tails")
    expect add_need("Folding", "Tails").contains("need_craft_id_other_id_fkey")
    expect add_need("Folding", "Folding").contains("need_check")
    expect add_need("Folding", "Gluing") == "saved"
  })
}
