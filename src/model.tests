// A slow, plain model of the service, written from NOTES.md. It calls none of the program's code,
// so that one slip can't change both. replies.tests compares the server with it.
import json { Json }

pub const elder = 1

// A person's id is their position here, counting from 1.
pub const names: List<Text> = ["Elder", "Wren", "Moss", "Fern", "Reed"]
pub const people: List<Int> = [1, 2, 3, 4, 5]

pub data Way is Json { id: Text, name: Text, source_id: Int, based_on: Text?, recorded_by: Int }

pub data Lesson is Json {
  id: Text,
  variation_id: Text,
  teacher_id: Int,
  learner_id: Int,
  taught_on: Text? = none,
  note: Text = "",
  recorded_by: Int,
}

fn Lesson.says_same_as(self, other: Lesson) -> Bool {
  @variation_id == other.variation_id
    and @teacher_id == other.teacher_id
    and @learner_id == other.learner_id
}

pub data Permission is Json { person_id: Int, is_standing: Bool, decided_by: Int }

pub data Skill {
  id: Text,
  name: Text,
  is_restricted: Bool,
  needs: List<Text> = [],
  admitted: List<Int> = [],
  ways: List<Way> = [],
  lessons: List<Lesson> = [],
  permissions: List<Permission> = [Permission { person_id: 1, is_standing: true, decided_by: 1 }],
}

// ## Lines

// A person, and the id of a variation.
pub data Spot { person: Int, way: Text }

// Widens a circle by one step at a time, and says at which step each spot came into it.
fn spread(starts: [Spot], beyond: fn(Spot) -> List<Spot>) -> Map<Spot, Int> {
  var circle = Map.of(starts, spot => (copy spot, 0)), steps = 0
  loop {
    steps += 1
    new = circle.keys().flat_map(spot => beyond(spot)).filter(spot => not circle.has(spot))
    if new.is_empty() { return circle }
    for spot in new { circle[spot] = steps }
  }
}

fn Skill.teachers_of(self, spot: Spot) -> List<Spot> {
  @lessons
    .filter(lesson => lesson.variation_id == spot.way and lesson.learner_id == spot.person)
    .map(lesson => Spot { person: lesson.teacher_id, way: spot.way })
}

fn Skill.way_begun_at(self, spot: Spot) -> Way? {
  @ways.first_where(way => way.id == spot.way and way.source_id == spot.person)
}

// Where the teaching at a spot came from: its teachers, and for a source, what they made it from.
fn Skill.behind(self, spot: Spot) -> List<Spot> {
  var spots = @teachers_of(spot)
  if @way_begun_at(spot) is some(way) and way.based_on is some(older) {
    spots.push(Spot { person: spot.person, way: older })
  }

  spots
}

// The fewest steps back to where a line began, or none if the line is broken.
fn Skill.generation(self, spot: Spot) -> Int? {
  spread([spot], later => @behind(later))
    .filter_map((earlier, steps) => {
      if @way_begun_at(earlier) is some(way) and way.based_on is none { steps } else { none }
    })
    .min()
}

pub fn Skill.carries(self, person: Int, way: Str) -> Bool {
  @generation(Spot { person, way }) is not none
}

// ## Who may do what

pub fn Skill.is_seen_by(self, person: Int) -> Bool {
  person == elder or not @is_restricted or @admitted.has(person)
}

fn Skill.permission_of(self, person: Int) -> Permission? {
  @permissions.first_where(permission => permission.person_id == person)
}

pub fn Skill.permits(self, person: Int) -> Bool { @permission_of(person)?.is_standing else false }

fn Skill.withdrawer_of(self, person: Int) -> Int? {
  if @permits(person) { none } else { @permission_of(person)?.decided_by }
}

pub type Change =
  | restrict(is_restricted: Bool)
  | admit(person: Int)
  | end_admission(person: Int)
  | add_way(name: Text, source: Int, based_on: Text?)
  | correct_way(Way, source: Int, based_on: Text?)
  | remove_way(Way)
  | add_lesson(way: Text, teacher: Int, learner: Int)
  | correct_lesson(Lesson, wanted: Lesson)
  | remove_lesson(Lesson)
  | give(person: Int)
  | withdraw(person: Int)

pub fn Skill.allows(self, caller: Int, change: Change) -> Bool {
  @is_possible(change)
    and (caller == elder
      or (@is_seen_by(caller) and @permits(caller) and @teacher_may(caller, change)))
}

// What holds even for the elder.
fn Skill.is_possible(self, change: Change) -> Bool {
  match change {
    :end_admission(person) => @admitted.has(person)
    :correct_way(way, _, based_on) => not @ways_behind(based_on).has(way.id)
    :remove_way(way) => @lessons.all(lesson => lesson.variation_id != way.id)
      and @ways.all(other => other.based_on != way.id)
    :add_lesson(_, teacher, learner) => teacher != learner
    :correct_lesson(_, wanted) => wanted.teacher_id != wanted.learner_id
    else => true
  }
}

// The id of a variation, and of each that it comes from.
fn Skill.ways_behind(self, id: Text?) -> List<Text> {
  way = @ways.first_where(other => other.id == id) else return []
  @ways_behind(way.based_on) + [way.id]
}

fn Skill.teacher_may(self, caller: Int, change: Change) -> Bool {
  match change {
    :restrict(_) | :admit(_) | :end_admission(_) | :correct_way(_, _, _) | :remove_way(_) => false
    :add_way(_, source, based_on) =>
      source == caller and based_on is some(older) and @carries(caller, older)
    :add_lesson(way, teacher, learner) => teacher == caller
      and @carries(caller, way)
      and @is_seen_by(learner)
      and learner != elder
      and not @mends_own_line(caller, change)
    :correct_lesson(lesson, wanted) => lesson.recorded_by == caller
      and (wanted.says_same_as(lesson) or @may_enter_instead(caller, lesson, wanted))
    :remove_lesson(lesson) => lesson.recorded_by == caller
    :give(person) => (@permission_of(person) is none or @withdrawer_of(person) == caller)
      and @is_seen_by(person)
      and @lessons.any(lesson => {
        (lesson.teacher_id, lesson.learner_id) == (caller, person)
          and @carries(caller, lesson.variation_id)
      })
    :withdraw(person) => @permits(person) and @permission_of(person)?.decided_by == caller
  }
}

fn Skill.may_enter_instead(self, caller: Int, lesson: Lesson, wanted: Lesson) -> Bool {
  var without = copy self
  without.apply(caller, :remove_lesson(lesson), "")
  without.allows(caller, :add_lesson(wanted.variation_id, wanted.teacher_id, wanted.learner_id))
}

fn Skill.mends_own_line(self, caller: Int, change: Change) -> Bool {
  var after = copy self
  after.apply(caller, change, "")
  @ways.any(way => after.carries(caller, way.id) and not @carries(caller, way.id))
}

// `id` is the one that the server gave to a new variation or lesson.
pub fn Skill.apply(edit self, caller: Int, change: Change, id: Str) {
  match change {
    :restrict(is_restricted) => @is_restricted = is_restricted
    :admit(person) => @admitted.push_unique(person)
    :end_admission(person) => @admitted.retain(other => other != person)
    :add_way(name, source_id, based_on) =>
      @ways.push(Way { id, name, source_id, based_on, recorded_by: caller })
    :correct_way(way, source_id, based_on) => if source_id != way.source_id
        or based_on != way.based_on {
      @ways.retain(other => other != way)
      @ways.push(Way { ..way, source_id, based_on, recorded_by: elder })
    }
    :remove_way(way) => @ways.retain(other => other != way)
    :add_lesson(variation_id, teacher_id, learner_id) =>
      @lessons.push(Lesson { id, variation_id, teacher_id, learner_id, recorded_by: caller })
    :correct_lesson(lesson, wanted) => {
      is_elders_now = caller == elder and not wanted.says_same_as(lesson)
      @lessons.retain(other => other != lesson)
      @lessons.push(Lesson {
        ..wanted,
        recorded_by: if is_elders_now { elder } else { lesson.recorded_by },
      })
    }
    :remove_lesson(lesson) => @lessons.retain(other => other != lesson)
    :give(person_id) | :withdraw(person_id) => {
      @permissions.retain(permission => permission.person_id != person_id)
      is_standing = change is :give(_)
      @permissions.push(Permission { person_id, is_standing, decided_by: caller })
    }
  }

  @admitted.sort()
  @ways.sort_by(way => way.name[..])
  @lessons.sort_by(lesson => lesson.id[..])
  @permissions.sort_by(permission => permission.person_id)
}

// ## Answers

// `away` lists the people who aren't available.
fn Skill.can_teach(self, away: [Int], person: Int, way: Str) -> Bool {
  @permits(person) and @carries(person, way) and not away.has(person) and @is_seen_by(person)
}

// These records have the fields of the server's replies.
pub data Named<T> { id: T, name: Text }

pub Named<T: Json> is Json

fn named_person(id: Int) -> Named<Int> { Named { id, name: names[id - 1] } }

fn Way.named(self) -> Named<Text> { Named { id: @id, name: @name } }

pub data Forebear is Json {
  person: Named<Int>,
  variation: Named<Text>,
  steps_back: Int,
  is_source: Bool,
  is_unbroken: Bool,
  taught_by: List<Int>,
}

pub fn Skill.line(self, person: Int) -> List<Forebear> {
  own = @ways
    .map(way => Spot { person, way: way.id })
    .filter(spot => @way_begun_at(spot) is not none or not @teachers_of(spot).is_empty())

  spread(own, spot => @behind(spot))
    .map((spot, steps_back) => Forebear {
      person: named_person(spot.person),
      variation: (@ways.first_where(way => way.id == spot.way) else panic("it's recorded")).named(),
      steps_back,
      is_source: @way_begun_at(spot) is not none,
      is_unbroken: @carries(spot.person, spot.way),
      taught_by: people.filter(id => @teachers_of(spot).any(teacher => teacher.person == id)),
    })
    .sorted_by(forebear => (forebear.steps_back, forebear.person.id, forebear.variation.id[..]))
}

pub data Teacher is Json { person: Named<Int>, variations: List<Named<Text>> }

pub fn Skill.teachers(self, away: [Int]) -> List<Teacher> {
  people
    .map(person => Teacher {
      person: named_person(person),
      variations: @ways.filter(way => @can_teach(away, person, way.id)).map(way => way.named()),
    })
    .filter(teacher => not teacher.variations.is_empty())
}

fn Skill.leads_down(self, from: Spot, to: Spot) -> Bool {
  spread([to], spot => @teachers_of(spot)).has(from)
}

fn Skill.is_own_learner(self, asker: Spot, other: Spot) -> Bool {
  @leads_down(asker, other) and not @leads_down(other, asker)
}

pub data Nearest is Json { teacher: Named<Int>?, lessons_away: Int? }

// The skills that count when a caller asks about a person.
pub fn seen_by_both(craft: [Skill], caller: Int, person: Int) -> List<Skill> {
  craft.filter(skill => skill.is_seen_by(caller) and skill.is_seen_by(person))
}

fn skills_taught(seen: [Skill], teacher: Int, learner: Int) -> Int {
  seen.count(
    skill => skill.lessons.any(
      lesson => (lesson.teacher_id, lesson.learner_id) == (teacher, learner)
    )
  )
}

pub fn Skill.nearest(self, away: [Int], seen: [Skill], asker: Spot) -> Nearest {
  spots = people.map(person => Spot { person, way: asker.way })
  lessons_away = spread(
    [asker],
    one => spots.filter(other => @teachers_of(one).has(other) or @teachers_of(other).has(one)),
  )

  teachers = spots.filter(spot => spot != asker and @can_teach(away, spot.person, spot.way))
  others = teachers.filter(spot => not @is_own_learner(asker, spot))
  best = (if others.is_empty() { teachers } else { others }).min_by(
    spot => (
      lessons_away.get(spot) else 99,
      -skills_taught(seen, spot.person, asker.person),
      @generation(spot) else 99,
      spot.person,
    )
  ) else return Nearest { teacher: none, lessons_away: none }

  Nearest { teacher: named_person(best.person), lessons_away: lessons_away.get(best) }
}

// `variation` is none if it's the whole skill that's at risk.
pub data Risk is Json {
  skill: Named<Text>,
  variation: Named<Text>?,
  only_teacher: Named<Int>?,
  needed_by: List<Text>?,
}

pub fn Skill.risk(self, away: [Int], craft: [Skill], only: Way?) -> Risk? {
  ways = @ways.filter(way => only is none or only == way)
  teachers = people.filter(person => ways.any(way => @can_teach(away, person, way.id)))
  if teachers.size > 1 { return none }
  Risk {
    skill: Named { id: @id, name: @name },
    variation: only.map(way => way.named()),
    only_teacher: teachers.first().map(person => named_person(person)),
    needed_by: if only is none {
      craft.filter(other => other.rests_on(craft, @id)).map(other => other.id)
    } else {
      none
    },
  }
}

// ## A whole craft, whose skills are listed by name

// Whether this skill needs that one, by any number of steps.
fn Skill.rests_on(self, craft: [Skill], id: Str) -> Bool {
  craft.any(other => @needs.has(other.id) and (other.id == id or other.rests_on(craft, id)))
}

pub fn Skill.may_need(self, craft: [Skill], other: Skill) -> Bool {
  other.id != @id and not other.rests_on(craft, @id)
}

fn Skill.has_learned(self, person: Int, way: Way) -> Bool {
  way.source_id == person
    or @lessons.any(
      lesson => lesson.variation_id == way.id and [lesson.teacher_id, lesson.learner_id].has(person)
    )
}

fn Skill.is_learned_by(self, person: Int) -> Bool { @ways.any(way => @has_learned(person, way)) }

pub data WayEntry is Json {
  variation: Named<Text>,
  is_learned: Bool,
  is_unbroken: Bool,
  teacher: Named<Int>?,
  lessons_away: Int?,
}

pub data Entry is Json {
  skill: Named<Text>,
  needs: List<Text>,
  status: Text,
  variations: List<WayEntry>,
}

pub data Path is Json { skills: List<Entry>, learn_next: Text? }

pub fn path(away: [Int], seen: [Skill], person: Int) -> Path {
  var listed = List<Skill>()
  while listed.size < seen.size {
    left = seen.filter(skill => not listed.has(skill))
    listed.push(
      left.first_where(skill => not left.any(other => skill.needs.has(other.id)))
        else panic("there's no loop")
    )
  }

  skills = listed.map(skill => skill.entry(away, listed, person))
  to_learn = skills.filter(
    entry => entry.status == "ready" and entry.variations.any(way => way.teacher is not none)
  )
  Path { skills, learn_next: to_learn.map(entry => entry.skill.id).first() }
}

fn Skill.entry(self, away: [Int], listed: [Skill], person: Int) -> Entry {
  needed = listed.filter(other => @needs.has(other.id))
  is_waiting = needed.any(other => not other.is_learned_by(person))
  Entry {
    skill: Named { id: @id, name: @name },
    needs: needed.map(other => other.id),
    status: if @is_learned_by(person) {
      "learned"
    } else if is_waiting {
      "waiting"
    } else {
      "ready"
    },
    variations: @ways.map(way => {
      nearest = @nearest(away, listed, Spot { person, way: way.id })
      WayEntry {
        variation: way.named(),
        is_learned: @has_learned(person, way),
        is_unbroken: @carries(person, way.id),
        teacher: nearest.teacher,
        lessons_away: nearest.lessons_away,
      }
    }),
  }
}
