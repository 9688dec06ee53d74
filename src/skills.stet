// The elder names the skills that make up each craft, and says which are restricted.
import error
import json { Json }
import sql { Row }
import unicode
import uuid { Uuid }
import server/db { Page, Tx }
import server/http { Created, Staff }
import server/owned
import server/row
import server/row_ids { Id }
import server/verbs { Verbs }
import ./access { Bearer, Member, Skills, Viewer }
import ./crafts
import ./permissions
import ./query
import ./words { Name }

pub fn add_routes(edit router: http.Router<Bearer>) {
  router.query("GET /skills", list_skills)
  router.query("GET /skills/:skill_id", show_skill)
  router.change("POST /crafts/:craft_id/skills", add_skill)
  router.change("PATCH /skills/:skill_id", change_skill)
  router.change("DELETE /skills/:skill_id", remove_skill)
}

pub data Skill is Json, Row { id: Uuid, craft_id: Int, name: Text, is_restricted: Bool }
pub data Filter is http.Query { craft_id: Int? = none }

// Fails with 404 for a craft that doesn't exist, which would otherwise pass for an empty one.
pub fn Filter.narrow(self, edit tx: Tx, skills: sql.Rows<Skills>) -> sql.Rows<Skills> {
  craft_id = @craft_id else return skills
  crafts.must_exist(edit tx, craft_id)
  skills.where("craft_id = {craft_id}")
}

fn list_skills(
  member: Member,
  edit tx: Tx,
  _: query.OnlyPaged<Filter>,
  filter: Filter,
  paging: owned.Wanted<100>,
) -> Page<Skill> {
  skills = filter.narrow(edit tx, access.visible_skills(member))
  tx.page<Skill>(skills, "name, id", paging.page())
}

fn show_skill(viewer: Viewer, edit tx: Tx) -> Skill {
  row.required(tx.one<Skill>("select * from {viewer.skill()}"))
}

// `is_restricted` has no default, so that no skill is shown by an oversight.
data NewSkill is Json { name: Name, is_restricted: Bool }
data Added is Json, Row { id: Id<Skills> }

// If the craft has a skill of that name, the unique key makes the reply a 409.
fn add_skill(elder: Staff<Bearer>, edit tx: Tx, craft_id: Int, new: NewSkill) -> Created<Added> {
  crafts.must_exist(edit tx, craft_id)
  added = row.required(tx.execute_one<Added>("""
    insert into {access.skills_for_elder(elder)} (craft_id, name, name_key, is_restricted)
    values ({craft_id}, {new.name}, {unicode.name_key(new.name)}, {new.is_restricted})
    returning id
    """))

  // The elder may teach what she names. She still counts as its teacher only if she's in a line.
  viewer = access.elder_viewing(elder, added.id.value, new.is_restricted)
  permissions.give_to_elder(edit tx, viewer)
  Created(added)
}

data Details is Json, Row { name: Text, is_restricted: Bool }

fn change_skill(elder: Staff<Bearer>, edit tx: Tx, skill_id: Uuid, patch: http.Patch<Details>) {
  skills = access.skills_for_elder(elder)
  current =
    error.found(tx.one<Details>("select name, is_restricted from {skills} where id = {skill_id}"))
  new = patch.applied_to(current)
  words.check_renaming(current.name, new.name)
  tx.must_change("""
    update {skills}
    set name = {new.name}, name_key = {unicode.name_key(new.name)},
      is_restricted = {new.is_restricted}
    where id = {skill_id}
    """)
}

// This is for a mistake. Once the skill has a variation, a foreign key makes the reply a 409.
fn remove_skill(elder: Staff<Bearer>, edit tx: Tx, skill_id: Uuid) {
  tx.must_change("delete from {access.skills_for_elder(elder)} where id = {skill_id}")
}
