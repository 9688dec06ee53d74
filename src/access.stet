// Who is calling, and which rows they may reach. A statement takes each table from one of these
// functions, so a handler can't forget a rule.

import error
import keys
import sql { Row }
import uuid { Uuid }
import server/auth
import server/db { Db, Tx }
import server/http { SignedIn, Staff }
import server/row
import server/row_ids
import server/tables
import server/verbs
import ./outline { Need, Outline }
import ./skills { Skill }

// ## Callers

// In order of rank, since the library knows a role by its number. Its `Staff` is the elder.
pub type Role = member | elder

// The first migration adds this person.
pub const elder_id = 1

// Who signed in, and by which token. The elder has no `token_hash`, since her token is a setting.
pub type Bearer { person_id: Int, token_hash: [u8; 32]? }

fn Bearer.account(self) -> Text { "{@person_id}" }

data TokenOwner is Row { id: Int }

// Every token but the elder's is a member's, and is stored as its hash.
pub fn sign_in(request: http.SignInRequest, elder_token: keys.Key) -> auth.SignIn<Bearer> {
  proof = auth.verify_key("ELDER_TOKEN", request.bearer(), elder_token) catch e {
    return auth.key_unavailable(e)
  }

  if proof is not none {
    elder = Bearer { person_id: elder_id, token_hash: none }
    return auth.by_proof_lookup_with_id(proof, _ => :found(elder, Int(Role.elder)), Bearer.account)
  }

  auth.by_hash_with_id(request.bearer(), hash => {
    owner = People.whole().find_by_token<TokenOwner>("token_hash", hash) else return :unknown
    :found(Bearer { person_id: owner.id, token_hash: hash }, Int(Role.member))
  }, Bearer.account)
}

// Whether the token that someone signed in with is still theirs. A request can wait for seconds
// between signing in and its transaction, and the elder may end or replace the token meanwhile.
fn holds_token(edit tx: Tx, bearer: Bearer) -> Bool {
  hash = bearer.token_hash else return true
  holders = People.rows().where("id = {bearer.person_id} and token_hash = {hash}")
  tx.one<Int>("select id from {holders}") is not none
}

fn token_ended() -> error.Error { error.new(401, "That token has ended.", code: "token_ended") }

// Anyone whose token stands, including the elder. A route under a skill takes a Viewer instead.
pub check Member { pub readonly id: Int }

pub Member is verbs.Caller<Bearer> {
  checks = ["holds a token"]
  fn admit(take by: SignedIn<Bearer>, _given: (), edit tx: Tx) -> Member {
    claim if succeeds {
      result.id == (old by).id.person_id
        and any holds_token(_, bearer) returned holds { bearer == (old by).id and holds }
    }

    if not holds_token(edit tx, by.id) { fail token_ended() }
    Member { id: by.id.person_id }
  }
}

// ## People

pub type People {}
People is tables.Shared { name = "person" }

pub fn people() -> sql.Rows<People> { People.rows().read_only() }

pub fn people_for_elder(_: Staff<Bearer>) -> sql.Writable<People, sql.Everyone> { People.rows() }

// People say for themselves whether they're available, and the elder may say it for anyone.
pub fn set_availability(member: Member, id: Int, is_available: Bool) -> sql.Statement {
  if member.id != id and member.id != elder_id { fail error.forbidden() }
  "update {People.rows()} set is_available = {is_available} where id = {id}"
}

// ## Crafts

pub type Crafts {}
Crafts is tables.Shared { name = "craft" }

pub fn crafts() -> sql.Rows<Crafts> { Crafts.rows().read_only() }

pub fn crafts_for_elder(_: Staff<Bearer>) -> sql.Writable<Crafts, sql.Everyone> { Crafts.rows() }

// ## Skills

pub type Skills {}

Skills is tables.Shared {
  name = "skill"
  fixed = ["craft_id"]
}

pub Skills is row_ids.Table {
  Key = Uuid
  fn column() -> row_ids.Column { Skills.whole().ids_in("id") }
}

pub fn skills_for_elder(_: Staff<Bearer>) -> sql.Writable<Skills, sql.Everyone> { Skills.rows() }

// Whether a skill is restricted, and whether the elder has admitted one person to it.
data SkillAccess is Row { is_restricted: Bool, is_admitted: Bool }

// The brief's rule. `found` is none if there's no such skill.
spec fn may_know(id: Int, found: SkillAccess?) -> Bool {
  found is some(skill) and (id == elder_id or not skill.is_restricted or skill.is_admitted)
}

// Whether a person may see a skill. The elder needs no admission.
pub fn may_see(person_id: Int, is_restricted: Bool, is_admitted: Bool) -> Bool {
  claim result == may_know(person_id, SkillAccess { is_restricted, is_admitted })

  not is_restricted or is_admitted or person_id == elder_id
}

fn access_to(edit tx: Tx, skill_id: Uuid, id: Int) -> SkillAccess? {
  admitted = Admissions.rows().where("skill_id = {skill_id} and person_id = {id}")
  tx.one<SkillAccess>("""
    select is_restricted, exists (select 1 from {admitted}) as is_admitted
    from {Skills.rows()} where id = {skill_id}
    """)
}

// The same rule for a list, where Postgres has to apply it, so that pages show no gaps.
pub fn visible_skills(member: Member) -> sql.Rows<Skills> {
  all = Skills.rows().read_only()
  if member.id == elder_id { return all }
  admitted = Admissions.rows().where("person_id = {member.id}")
  all.where("not is_restricted or id in (select admission.skill_id from {admitted})")
}

// A caller who may know of the skill in the path. Anyone else gets the 404 of a skill that doesn't
// exist. The rows under a skill can only be reached through one of these.
pub check Viewer {
  pub readonly id: Int,
  pub readonly skill_id: Uuid,
  pub readonly is_restricted: Bool,
}

pub data InSkill { skill_id: Uuid }

pub Viewer is verbs.Caller<Bearer> {
  checks = ["holds a token", "sees the skill"]
  fn admit(take by: SignedIn<Bearer>, given: InSkill, edit tx: Tx) -> Viewer {
    // Nothing about a skill is read for someone whose token has ended.
    claim before access_to(_, _, _) {
      any holds_token(_, bearer) returned holds { bearer == (old by).id and holds }
    }

    // A hidden skill and a missing one get the very same failure, and nobody else who holds a
    // token is refused.
    claim every access_to(_, _, _) returned found {
      if may_know((old by).id.person_id, found) {
        succeeds
      } else {
        fails error.Error(refusal) and identical(refusal, error.not_found())
      }
    }

    claim before access_to(_, skill_id, id) {
      (skill_id, id) == (given.skill_id, (old by).id.person_id)
    }

    claim holds_token called
    claim after holds_token(_, _) returned true { access_to called }

    claim if succeeds {
      any access_to(_, skill_id, id) returned found {
        (result.skill_id, result.id) == (skill_id, id)
          and found?.is_restricted == result.is_restricted
      }
    }

    // Nothing else is read, so no refusal can depend on what a hidden skill holds.
    claim never uses Db except [holds_token, access_to]

    if not holds_token(edit tx, by.id) { fail token_ended() }
    id = by.id.person_id
    skill = access_to(edit tx, given.skill_id, id) else fail error.not_found()
    if not may_see(id, skill.is_restricted, skill.is_admitted) { fail error.not_found() }
    Viewer { id, skill_id: given.skill_id, is_restricted: skill.is_restricted }
  }
}

pub fn elder_viewing(_: Staff<Bearer>, skill_id: Uuid, is_restricted: Bool) -> Viewer {
  Viewer { id: elder_id, skill_id, is_restricted }
}

pub fn Viewer.is_elder(self) -> Bool { @id == elder_id }

pub fn Viewer.must_be_elder(self) {
  if not @is_elder() { fail error.forbidden() }
}

pub fn Viewer.skill(self) -> sql.Rows<Skills> {
  Skills.rows().read_only().where("id = {@skill_id}")
}

// ## What's under a skill

pub type Admissions {}
Admissions is tables.Shared { name = "admission" }

pub fn Viewer.admissions_for_elder(self) -> sql.Writable<Admissions, sql.Everyone> {
  @must_be_elder()
  Admissions.rows().restrict_to("skill_id = {@skill_id}")
}

// For the rules about who can teach and be taught.
pub fn Viewer.admitted_ids(self, edit tx: Tx) -> List<Int> {
  tx.all<Int>("select person_id from {Admissions.rows()} where skill_id = {@skill_id}")
}

pub type Variations {}

Variations is tables.Shared {
  name = "variation"
  fixed = ["skill_id"]
}

pub Variations is row_ids.Table {
  Key = Uuid
  fn column() -> row_ids.Column { Variations.whole().ids_in("id") }
}

pub fn Viewer.variations(self) -> sql.Writable<Variations, sql.Everyone> {
  Variations.rows().restrict_to("skill_id = {@skill_id}")
}

pub type Lessons {}
Lessons is tables.Shared { name = "lesson" }

pub Lessons is row_ids.Table {
  Key = Uuid
  fn column() -> row_ids.Column { Lessons.whole().ids_in("id") }
}

pub fn Viewer.lessons(self) -> sql.Writable<Lessons, sql.Everyone> {
  Lessons.rows().restrict_to("skill_id = {@skill_id}")
}

pub type Permissions {}
Permissions is tables.Shared { name = "permission" }

pub fn Viewer.permissions(self) -> sql.Writable<Permissions, sql.Everyone> {
  Permissions.rows().restrict_to("skill_id = {@skill_id}")
}

pub type Needs {}
Needs is tables.Shared { name = "need" }

pub fn Viewer.needs_for_elder(self) -> sql.Writable<Needs, sql.Everyone> {
  @must_be_elder()
  Needs.rows().restrict_to("skill_id = {@skill_id}")
}

// ## A whole craft

// A caller who asks about a person in one craft. `skills` has those that they may both know of, in
// the order of `GET /skills`. Nothing about any other skill can be reached through one of these.
pub check CraftViewer {
  id: Int,
  craft_id: Int,
  pub readonly person_id: Int,
  pub readonly skills: List<Skill>,
}

data SharedAccess is Row { skill: Skill, admits_caller: Bool, admits_person: Bool }

spec fn both_may_know(id: Int, person_id: Int, found: SharedAccess) -> Bool {
  is_restricted = found.skill.is_restricted
  may_know(id, SkillAccess { is_restricted, is_admitted: found.admits_caller })
    and may_know(person_id, SkillAccess { is_restricted, is_admitted: found.admits_person })
}

fn access_in_craft(edit tx: Tx, craft_id: Int, id: Int, person_id: Int) -> List<SharedAccess> {
  tx.all<SharedAccess>("""
    select *,
      exists (select 1 from {Admissions.rows()}
        where admission.skill_id = skill.id and person_id = {id}) as admits_caller,
      exists (select 1 from {Admissions.rows()}
        where admission.skill_id = skill.id and person_id = {person_id}) as admits_person
    from {Skills.rows()} where craft_id = {craft_id} order by name, id
    """)
}

fn viewing_craft(edit tx: Tx, craft_id: Int, id: Int, person_id: Int) -> CraftViewer {
  claim if succeeds {
    any access_in_craft(_, which, caller, person) returned listed {
      (which, caller, person) == (craft_id, id, person_id)
        and (result.craft_id, result.id, result.person_id) == (craft_id, id, person_id)
        and result.skills
          == listed.filter(found => both_may_know(id, person_id, found)).map(found => found.skill)
    }
  }

  shared = access_in_craft(edit tx, craft_id, id, person_id).filter(found => {
    may_see(id, found.skill.is_restricted, found.admits_caller)
      and may_see(person_id, found.skill.is_restricted, found.admits_person)
  })

  CraftViewer { id, craft_id, person_id, skills: shared.map(found => found.skill) }
}

pub fn Member.craft(self, edit tx: Tx, craft_id: Int, person_id: Int) -> CraftViewer {
  claim if succeeds {
    any viewing_craft(_, which, caller, person) returned craft {
      (which, caller, person) == (craft_id, @id, person_id) and craft == result
    }
  }

  viewing_craft(edit tx, craft_id, @id, person_id)
}

pub fn Viewer.craft(self, edit tx: Tx, person_id: Int) -> CraftViewer {
  claim if succeeds {
    any viewing_craft(_, _, caller, person) returned craft {
      (caller, person) == (@id, person_id) and craft == result
    }
  }

  craft_id = row.required(tx.one<Int>("select craft_id from {@skill()}"))
  viewing_craft(edit tx, craft_id, @id, person_id)
}

pub fn elder_viewing_craft(_: Staff<Bearer>, edit tx: Tx, craft_id: Int) -> CraftViewer {
  viewing_craft(edit tx, craft_id, elder_id, elder_id)
}

pub fn CraftViewer.viewer_of(self, skill: Skill) -> Viewer {
  proved require @skills.has(skill)

  Viewer { id: @id, skill_id: skill.id, is_restricted: skill.is_restricted }
}

pub fn CraftViewer.lessons(self) -> sql.Rows<Lessons> {
  Lessons.rows().read_only().where("skill_id = any({@skills.map(skill => skill.id)})")
}

data NeedRow is Row { skill_id: Uuid, other_id: Uuid }

pub fn CraftViewer.outline(self, edit tx: Tx) -> Outline {
  claim if succeeds { result.skills == @skills }

  rows =
    tx.all<NeedRow>("select skill_id, other_id from {Needs.rows()} where craft_id = {@craft_id}")
  Outline(@skills, rows.map(need => Need { from: need.skill_id, to: need.other_id }))
}
