// Who is calling, and which rows they may reach. A statement takes each table from one of these
// functions, so a handler can't forget a rule.

import error
import keys
import sql { Row }
import uuid { Uuid }
import server/auth
import server/db { Tx }
import server/http { MaybeStaff, SignedIn, Staff }
import server/row_ids
import server/tables
import server/verbs

// ## Callers

// In order of rank, since the library knows a role by its number. Its `Staff` is the elder.
pub type Role = member | elder

// The first migration adds this person.
pub const elder_id = 1

data TokenOwner is Row { id: Int }

// The elder's token is a setting. Every other is a member's, and is stored as its hash.
pub fn sign_in(request: http.SignInRequest, elder_token: keys.Key) -> auth.SignIn<Text> {
  proof = auth.verify_key("ELDER_TOKEN", request.bearer(), elder_token) catch e {
    return auth.key_unavailable(e)
  }

  if proof is not none {
    return auth.by_proof_lookup(proof, _ => :found("{elder_id}", Int(Role.elder)))
  }

  auth.by_hash(request.bearer(), hash => {
    owner = People.whole().find_by_token<TokenOwner>("token_hash", hash) else return :unknown
    :found("{owner.id}", Int(Role.member))
  })
}

pub fn person_id(caller: SignedIn<Text>) -> Int {
  caller.id.to_int() else panic("sign_in names each caller by their row's id")
}

// ## People

pub type People {}
People is tables.Shared { name = "person" }

pub fn people() -> sql.Rows<People> { People.rows().read_only() }

pub fn people_for_elder(_: Staff<Text>) -> sql.Writable<People, sql.Everyone> { People.rows() }

// People say for themselves whether they're available, and the elder may say it for anyone.
pub fn set_availability(user: MaybeStaff<Text>, id: Int, is_available: Bool) -> sql.Statement {
  if user.staff is none and id != person_id(user.caller) { fail error.forbidden() }
  "update {People.rows()} set is_available = {is_available} where id = {id}"
}

// ## Crafts

pub type Crafts {}
Crafts is tables.Shared { name = "craft" }

pub fn crafts() -> sql.Rows<Crafts> { Crafts.rows().read_only() }

pub fn crafts_for_elder(_: Staff<Text>) -> sql.Writable<Crafts, sql.Everyone> { Crafts.rows() }

// ## Skills

pub type Skills {}

Skills is tables.Shared {
  name = "skill"
  fixed = ["craft_id"]
}

pub Skills is row_ids.Table {
  Key = Uuid
  fn column() -> row_ids.Column { Skills.whole().ids_in("id") }
}

pub fn skills_for_elder(_: Staff<Text>) -> sql.Writable<Skills, sql.Everyone> { Skills.rows() }

// The one rule for who may know of a skill.
pub fn visible_skills(caller: SignedIn<Text>) -> sql.Rows<Skills> {
  all = Skills.rows().read_only()
  if person_id(caller) == elder_id { return all }
  admitted = Admissions.rows().where("person_id = {person_id(caller)}")
  all.where("not is_restricted or id in (select admission.skill_id from {admitted})")
}

// A caller who may know of the skill in the path. Anyone else gets the 404 of a skill that doesn't
// exist. The rows under a skill can only be reached through one of these.
pub check Viewer {
  pub readonly id: Int,
  pub readonly skill_id: Uuid,
  pub readonly is_restricted: Bool,
}

pub data InSkill { skill_id: Uuid }
data SkillAccess is Row { id: Uuid, is_restricted: Bool }

pub Viewer is verbs.Caller<Text> {
  checks = ["sees the skill"]
  fn admit(take by: SignedIn<Text>, given: InSkill, edit tx: Tx) -> Viewer {
    skill = error.found(tx.find<SkillAccess>(visible_skills(by), given.skill_id))
    Viewer { id: person_id(by), skill_id: skill.id, is_restricted: skill.is_restricted }
  }
}

pub fn elder_viewing(_: Staff<Text>, skill_id: Uuid, is_restricted: Bool) -> Viewer {
  Viewer { id: elder_id, skill_id, is_restricted }
}

pub fn Viewer.is_elder(self) -> Bool { @id == elder_id }

pub fn Viewer.must_be_elder(self) {
  if not @is_elder() { fail error.forbidden() }
}

// ## What's under a skill

pub type Admissions {}
Admissions is tables.Shared { name = "admission" }

pub fn Viewer.admissions_for_elder(self) -> sql.Writable<Admissions, sql.Everyone> {
  @must_be_elder()
  Admissions.rows().restrict_to("skill_id = {@skill_id}")
}

// For the rules about who can teach and be taught. The elder needs no admission.
pub fn Viewer.admitted_ids(self, edit tx: Tx) -> List<Int> {
  tx.all<Int>("select person_id from {Admissions.rows()} where skill_id = {@skill_id}") + [elder_id]
}

pub type Variations {}

Variations is tables.Shared {
  name = "variation"
  fixed = ["skill_id", "source_id", "based_on", "recorded_by"]
}

pub Variations is row_ids.Table {
  Key = Uuid
  fn column() -> row_ids.Column { Variations.whole().ids_in("id") }
}

pub fn Viewer.variations(self) -> sql.Writable<Variations, sql.Everyone> {
  Variations.rows().restrict_to("skill_id = {@skill_id}")
}

pub type Lessons {}
Lessons is tables.Shared { name = "lesson" }

pub Lessons is row_ids.Table {
  Key = Uuid
  fn column() -> row_ids.Column { Lessons.whole().ids_in("id") }
}

pub fn Viewer.lessons(self) -> sql.Writable<Lessons, sql.Everyone> {
  Lessons.rows().restrict_to("skill_id = {@skill_id}")
}

pub type Permissions {}
Permissions is tables.Shared { name = "permission" }

pub fn Viewer.permissions(self) -> sql.Writable<Permissions, sql.Everyone> {
  Permissions.rows().restrict_to("skill_id = {@skill_id}")
}
