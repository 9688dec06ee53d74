// Makes drawn changes through the server's routes, and compares its replies with model.tests. This
// covers what the proofs can't see: the SQL, and what the routes feed to the proved rules.
import json { Json }
import keys
import random { Rng }
import sim
import uuid
import server/scenarios { Reply, TestClient }
import ./model {
  Change, Forebear, Lesson, Nearest, Path, Permission, Risk, Skill, Spot, Teacher, Way, people,
}
import ./scenes

with scenarios
with Keys, KeyChecks = scenes.test_keys()

test "the server agrees with a slow model" (seed: sim.Seed) {
  set_time_limit(5m)
  scenes.with_server(() => {
    var world = new_world([("Folding", false), ("Knot", true)]), rng = random.new(Int(seed))
    for step in 0..80 {
      at = rng.below(world.skills.size)
      (caller, change) = draw_change(edit rng, world.skills[at], step)
      world.make(at, caller, change)
      if rng.chance(0.2) {
        world.set_availability(pick(edit rng, people), rng.chance(0.7))
      }

      (reader, about) = (pick(edit rng, people), pick(edit rng, people))
      world.compare_records(world.skills[at], reader)
      world.compare_answers(world.skills[at], reader, about)
      world.compare_path(reader, about)
      world.compare_report()
    }
  })
}

test "paths through a craft with needs agree with a slow model" (seed: sim.Seed) {
  set_time_limit(5m)
  scenes.with_server(() => {
    var world = new_world([
      ("Waxing", false),
      ("Knot", true),
      ("Binding", false),
      ("Gluing", false),
      ("Cutting", false),
    ])
    var rng = random.new(Int(seed))
    for step in 0..80 {
      at = rng.below(world.skills.size)
      (caller, change) = draw_change(edit rng, world.skills[at], step)
      world.make(at, caller, change)
      (from, to) = (rng.below(world.skills.size), rng.below(world.skills.size))
      if rng.chance(0.5) { world.add_need(from, to) } else { world.remove_need(from, to) }

      world.compare_path(pick(edit rng, people), pick(edit rng, people))
      if rng.chance(0.2) { world.compare_report() }
    }
  })
}

// Everyone has taught everyone here, so a permission can be given back from any side.
test "only a withdrawal's own teacher, or the elder, ever undoes it" (seed: sim.Seed) {
  set_time_limit(5m)
  scenes.with_server(() => {
    var world = new_world([("Folding", false)]), rng = random.new(Int(seed))
    members = people[1..]
    world.make(0, model.elder, :add_way("Plain", members[0], none))
    world.make(0, model.elder, :give(members[0]))
    plain = copy world.skills[0].ways[0].id
    for teacher in members {
      for learner in members {
        world.make(0, model.elder, :add_lesson(plain, teacher, learner))
      }
    }

    // This goes by the server's own list, so it doesn't share the model's rules.
    list = "/skills/{world.skills[0].id}/permissions"
    var withdrawers = Map<Int, Int>(), standing: List<Int> = [model.elder, members[0]]
    for _ in 0..80 {
      caller = pick(edit rng, if rng.chance(0.2) { people } else { standing[1..] })
      person = pick(edit rng, members[1..])
      world.make(0, caller, if rng.chance(0.5) { :give(person) } else { :withdraw(person) })

      listed = list_at<Permission>(scenes.elder().get(list), "items")
      now = listed.filter(saved => saved.is_standing).map(saved => saved.person_id)
      if standing.has(person) and not now.has(person) { withdrawers[person] = caller }
      for id in now.filter(id => not standing.has(id)) {
        expect withdrawers.get(id) is none or withdrawers[id] == caller or caller == model.elder
      }

      expect listed == world.skills[0].permissions
      standing = now
    }
  })
}

// The model, and a client for each of its people.
data World { clients: List<TestClient>, craft_id: Int, skills: List<Skill>, away: List<Int> = [] }

// Each skill is a name, and whether it's restricted.
fn new_world(named: [(Str, Bool)]) -> World {
  clients = [scenes.elder()] + model.names[1..].map(name => scenes.new_member(name).client)
  lanterns = scenes.new_craft("Lanterns")
  skills = named.map(((name, is_restricted)) => Skill {
    id: scenes.post_skill(lanterns, name, is_restricted).text_at("id"),
    name,
    is_restricted,
  })

  World { clients, craft_id: lanterns, skills: skills.sorted_by(skill => skill.name[..]) }
}

// ## Changes

fn pick<T: Copy>(edit rng: Rng, items: [T]) -> T { items[rng.below(items.size)] }

// Most changes that are drawn blindly would be refused, and the lines would stay short. So this
// usually looks among several for one that a teacher may make, or else has the elder make it.
fn draw_change(edit rng: Rng, skill: Skill, step: Int) -> (Int, Change) {
  kind = rng.weighted(kind_weights) else panic("some kind has a weight")
  members = people[1..]
  if rng.chance(0.2) {
    teachers = members.filter(person => skill.permits(person))
    caller = pick(edit rng, if teachers.is_empty() or rng.chance(0.3) { members } else { teachers })
    return (caller, draw_of_kind(edit rng, skill, kind, caller, step))
  }

  for _ in 0..6 {
    caller = pick(edit rng, members)
    change = draw_of_kind(edit rng, skill, kind, caller, step)
    if skill.allows(caller, change) { return (caller, change) }
  }

  (model.elder, draw_of_kind(edit rng, skill, kind, pick(edit rng, people), step))
}

// There's one for each arm below.
const kind_weights: List<F64> = [1.0, 3.0, 1.0, 2.0, 1.0, 9.0, 2.0, 7.0, 2.0, 5.0, 3.0]

// A new variation or lesson is usually in the name of `author`.
fn draw_of_kind(edit rng: Rng, skill: Skill, kind: Int, author: Int, step: Int) -> Change {
  person = pick(edit rng, people)
  named = if rng.chance(0.8) { author } else { pick(edit rng, people) }
  name = "Way {rng.below(10)}-{step}"
  way = rng.choice(skill.ways) else return :add_way(name, named, none)
  match kind {
    0 => :restrict(rng.chance(0.5))
    1 => :admit(person)
    2 => :end_admission(person)
    3 => :add_way(name, named, if rng.chance(0.7) { way.id } else { none })
    4 => :remove_way(way)
    5 => :add_lesson(way.id, named, person)
    6 => :remove_lesson(rng.choice(skill.lessons) else return :remove_way(way))
    7 => :give(person)
    8 => :withdraw(person)
    9 => {
      lesson = rng.choice(skill.lessons) else return :add_lesson(way.id, named, person)
      :correct_lesson(lesson, Lesson {
        ..lesson,
        variation_id: pick(edit rng, [lesson.variation_id, way.id]),
        teacher_id: if rng.chance(0.7) { lesson.teacher_id } else { named },
        learner_id: pick(edit rng, [lesson.learner_id, person]),
        taught_on: pick(edit rng, [lesson.taught_on, none, "{1900 + step}-05-01"]),
        note: pick(edit rng, [lesson.note, "", "Note {step}"]),
      })
    }
    else => :correct_way(way, if rng.chance(0.5) { way.source_id } else { person }, pick(edit rng, [
      way.based_on,
      none,
      pick(edit rng, skill.ways).id,
    ]))
  }
}

data Origin { source_id: Int, based_on: Text? }
Origin is Json { writes_null = true }

// Returns a body with just the fields that differ.
fn differences(lesson: Lesson, wanted: Lesson) -> Text {
  var body = json.object()
  if wanted.variation_id != lesson.variation_id {
    body = body.put("variation_id", wanted.variation_id)
  }

  if wanted.teacher_id != lesson.teacher_id { body = body.put("teacher_id", wanted.teacher_id) }
  if wanted.learner_id != lesson.learner_id { body = body.put("learner_id", wanted.learner_id) }
  if wanted.taught_on != lesson.taught_on { body = body.put("taught_on", wanted.taught_on) }
  if wanted.note != lesson.note { body = body.put("note", wanted.note) }
  body.finish()
}

fn send(client: TestClient, skill: Str, change: Change) -> Reply {
  match change {
    :restrict(is_restricted) =>
      client.patch(skill, json.object().put("is_restricted", is_restricted).finish())
    :admit(person) => client.put("{skill}/admissions/{person}", "")
    :end_admission(person) => client.delete("{skill}/admissions/{person}")
    :add_way(name, source, based_on) => scenes.post_variation(client, skill, name, source, based_on)
    :correct_way(way, source_id, based_on) =>
      client.patch("{skill}/variations/{way.id}", json.encode(Origin { source_id, based_on }))
    :remove_way(way) => client.delete("{skill}/variations/{way.id}")
    :add_lesson(way, teacher, learner) => scenes.post_lesson(client, skill, way, teacher, learner)
    :correct_lesson(lesson, wanted) =>
      client.patch("{skill}/lessons/{lesson.id}", differences(lesson, wanted))
    :remove_lesson(lesson) => client.delete("{skill}/lessons/{lesson.id}")
    :give(person) => scenes.permit(client, skill, person)
    :withdraw(person) => scenes.withdraw(client, skill, person)
  }
}

fn World.make(edit self, at: Int, caller: Int, change: Change) {
  client = @clients[caller - 1]
  edit skill = @skills[at]
  reply = send(client, "/skills/{skill.id}", change)
  if not skill.is_seen_by(caller) {
    expect_same(reply, send(client, "/skills/{uuid.nil}", change))
  } else if not skill.allows(caller, change) {
    expect reply.status() is 400..=499
  } else if change is :add_way(_, _, _) | :add_lesson(_, _, _) {
    expect reply.status() == 201
    skill.apply(caller, change, reply.text_at("id"))
  } else {
    expect reply.status() == 204
    skill.apply(caller, change, "")
  }
}

fn World.add_need(edit self, at: Int, other: Int) {
  id = copy @skills[other].id
  reply = scenes.put_need(scenes.elder(), "/skills/{@skills[at].id}", id)
  if @skills[at].may_need(@skills, @skills[other]) {
    expect reply.status() == 204
    @skills[at].needs.push_unique(id)
  } else {
    expect scenes.refusal(reply) == "409 needs_itself"
  }
}

fn World.remove_need(edit self, at: Int, other: Int) {
  id = copy @skills[other].id
  reply = scenes.elder().delete(scenes.need("/skills/{@skills[at].id}", id))
  expect reply.status() == if @skills[at].needs.has(id) { 204 } else { 404 }
  @skills[at].needs.retain(needed => needed != id)
}

fn World.set_availability(edit self, person: Int, is_available: Bool) {
  expect scenes.set_availability(@clients[person - 1], person, is_available).status() == 204
  @away.retain(other => other != person)
  if not is_available { @away.push(person) }
}

fn expect_same(reply: Reply, other: Reply) {
  expect (reply.status(), reply.body) == (other.status(), other.body)
}

// ## Reads

// Returns none if the skill is hidden from the reader, who is then answered as if it didn't exist.
fn World.ask(self, reader: Int, skill: Skill, path: Str) -> Reply? {
  client = @clients[reader - 1]
  reply = client.get("/skills/{skill.id}{path}")
  if skill.is_seen_by(reader) { return reply }
  expect_same(reply, client.get("/skills/{uuid.nil}{path}"))
  none
}

fn list_at<T: Json + Owned>(reply: Reply, field: Str) -> List<T> {
  json.decode<List<T>>(reply.json_at(field))
}

fn World.compare_records(self, skill: Skill, reader: Int) {
  expect scenes.each_text(@clients[reader - 1].get("/skills"), "items", "name")
    == @skills.filter(listed => listed.is_seen_by(reader)).map(listed => listed.name)
  expect scenes.each_text(scenes.elder().get("/skills/{skill.id}/admissions"), "items", "id")
    == skill.admitted.map(person => "{person}")

  if @ask(reader, skill, "") is some(reply) {
    expect reply.json_at("is_restricted") == "{skill.is_restricted}"
  }

  if @ask(reader, skill, "/variations") is some(reply) {
    expect list_at<Way>(reply, "items") == skill.ways
  }

  if @ask(reader, skill, "/lessons") is some(reply) {
    expect list_at<Lesson>(reply, "items").sorted_by(lesson => lesson.id[..]) == skill.lessons
  }

  if @ask(reader, skill, "/permissions") is some(reply) {
    expect list_at<Permission>(reply, "items") == skill.permissions
  }
}

fn World.compare_answers(self, skill: Skill, reader: Int, about: Int) {
  query = if about == reader { "" } else { "?person_id={about}" }
  if @ask(reader, skill, "/line{query}") is some(reply) {
    expect list_at<Forebear>(reply, "line") == skill.line(about)
  }

  if @ask(reader, skill, "/teachers") is some(reply) {
    expect list_at<Teacher>(reply, "teachers") == skill.teachers(@away)
  }

  seen = model.seen_by_both(@skills, reader, about)
  for way in skill.ways {
    reply = @ask(reader, skill, "/variations/{way.id}/nearest{query}") else break
    expect json.decode<Nearest>(reply.body)
      == skill.nearest(@away, seen, Spot { person: about, way: way.id })
  }
}

fn World.compare_path(self, reader: Int, about: Int) {
  query = if about == reader { "" } else { "?person_id={about}" }
  expect json.decode<Path>(@clients[reader - 1].get("/crafts/{@craft_id}/path{query}").body)
    == model.path(@away, model.seen_by_both(@skills, reader, about), about)
}

fn World.compare_report(self) {
  reply = scenes.elder().get("/at-risk")
  expect list_at<Risk>(reply, "skills")
    == @skills.filter_map(skill => skill.risk(@away, @skills, none))
  expect list_at<Risk>(reply, "variations")
    == @skills.flat_map(skill => skill.ways.filter_map(way => skill.risk(@away, @skills, way)))
}
