// The tables. Every statement in the program is checked against them.
import server/db
import server/db_rules
import server/idempotency_sql

pub type Migrations {}

// At startup the server runs any of these that it hasn't run before. To change a table, add a step
// at the end, and never edit one that has run.
pub Migrations is db.Schema {
  steps = [
    // Another app has another id, so neither starts on the other's database.
    db.app_id("0ae93438db505bf2"),
    idempotency_sql.create_table,
    db.step(
      "create_person",
      """
        create table person (
          id bigserial primary key,
          name text not null,
          is_available boolean not null,
          token_hash bytea unique);
        insert into person (name, is_available) values ('Elder', true)
        """,
    ),
    db.step(
      "create_craft",
      """
        create table craft (
          id bigserial primary key,
          name text not null,
          name_key text not null unique)
        """,
    ),
    // Skills and all that's under them have random ids, since a gap in a sequence would show that
    // something is hidden.
    db.step(
      "create_skill",
      """
        create table skill (
          id uuid primary key default gen_random_uuid(),
          craft_id bigint not null references craft,
          name text not null,
          name_key text not null,
          is_restricted boolean not null,
          unique (craft_id, name_key))
        """,
    ),
    db.step(
      "create_admission",
      """
        create table admission (
          skill_id uuid not null references skill on delete cascade,
          person_id bigint not null references person,
          primary key (skill_id, person_id))
        """,
    ),
    db.step(
      "create_variation",
      """
        create table variation (
          id uuid primary key default gen_random_uuid(),
          skill_id uuid not null references skill,
          name text not null,
          name_key text not null,
          note text not null,
          source_id bigint not null references person,
          based_on uuid,
          recorded_by bigint not null references person,
          unique (skill_id, id),
          unique (skill_id, name_key),
          foreign key (skill_id, based_on) references variation (skill_id, id))
        """,
    ),
    db.step(
      "create_lesson",
      """
        create table lesson (
          id uuid primary key default gen_random_uuid(),
          skill_id uuid not null,
          variation_id uuid not null,
          teacher_id bigint not null references person,
          learner_id bigint not null references person,
          taught_on date,
          note text not null,
          recorded_by bigint not null references person,
          recorded_at timestamptz not null default now(),
          check (teacher_id <> learner_id),
          foreign key (skill_id, variation_id) references variation (skill_id, id));
        create index lesson_by_skill on lesson (skill_id, recorded_at, id)
        """,
    ),
    // A row that isn't standing is a permission that `decided_by` has withdrawn.
    db.step(
      "create_permission",
      """
        create table permission (
          skill_id uuid not null references skill on delete cascade,
          person_id bigint not null references person,
          is_standing boolean not null,
          decided_by bigint not null references person,
          primary key (skill_id, person_id))
        """,
    ),
    // Postgres checks these at each commit, whichever route made the change. Person 1 is the elder.
    // They leave unbroken lines to authority.stet, since following one would double a write's work.
    // The builds before them keep them too, so going back to one is safe.
    db_rules.on_insert(
      "teacher_records_own_lesson",
      "lesson",
      """
        new.recorded_by = 1 or (
          new.recorded_by = new.teacher_id
          and exists (select 1 from permission
            where skill_id = new.skill_id and person_id = new.recorded_by and is_standing))
        """,
    ).ignorable(),
    // No longer in force. It's dropped below, in favor of `teacher_corrects_own_lesson`.
    db_rules.on_update("lesson_is_never_changed", "lesson", "false").ignorable(),
    db_rules.on_insert(
      "teacher_adds_own_branch",
      "variation",
      """
        new.recorded_by = 1 or (
          new.recorded_by = new.source_id
          and new.based_on is not null
          and exists (select 1 from permission
            where skill_id = new.skill_id and person_id = new.recorded_by and is_standing))
        """,
    ).ignorable(),
    db_rules.on_insert(
      "teacher_permits_own_learner",
      "permission",
      """
        new.decided_by = 1 or (
          new.is_standing
          and exists (select 1 from permission givers
            where givers.skill_id = new.skill_id and givers.person_id = new.decided_by
              and givers.is_standing)
          and exists (select 1 from lesson
            where skill_id = new.skill_id and teacher_id = new.decided_by
              and learner_id = new.person_id))
        """,
    ).ignorable(),
    // No longer in force. It's dropped below, in favor of `giver_or_elder_changes_permission`.
    db_rules.on_update(
      "only_elder_changes_permission",
      "permission",
      "new.decided_by = 1 and new.skill_id = old.skill_id and new.person_id = old.person_id",
    ).ignorable(),
    db_rules.on_delete(
      "elders_word_lasts_as_long_as_skill",
      "permission",
      "old.decided_by <> 1 or not exists (select 1 from skill where id = old.skill_id)",
    ).ignorable(),
    db_rules.on_update(
      "teachers_branch_stays_as_added",
      "variation",
      """
        new.recorded_by = 1 or (
          new.recorded_by = old.recorded_by
          and new.source_id = old.source_id
          and new.skill_id = old.skill_id
          and new.based_on is not distinct from old.based_on)
        """,
    ).ignorable(),
    // This finds who has taught someone, without reading all of a craft's lessons.
    db.step(
      "index_lesson_by_learner",
      "create index concurrently if not exists lesson_by_learner on lesson (learner_id, skill_id)",
    ),
    db.step(
      "index_skill_by_craft",
      "create unique index concurrently if not exists skill_by_craft on skill (craft_id, id)",
    ),
    // The skill needs the other to be learned first. An older build just doesn't show these.
    db.step(
      "create_need",
      """
        create table need (
          craft_id bigint not null,
          skill_id uuid not null,
          other_id uuid not null,
          primary key (craft_id, skill_id, other_id),
          check (skill_id <> other_id),
          foreign key (craft_id, skill_id) references skill (craft_id, id) on delete cascade,
          foreign key (craft_id, other_id) references skill (craft_id, id) on delete cascade)
        """,
    ).ignorable(),
    // A date or a note may always change. Who taught whom what is either the elder's word, or a
    // change that its recorder could have added. An older build never updates a lesson.
    db_rules.on_update(
      "teacher_corrects_own_lesson",
      "lesson",
      """
        new.id = old.id and new.skill_id = old.skill_id and new.recorded_at = old.recorded_at
        and (new.recorded_by = 1 or (
          new.recorded_by = old.recorded_by
          and new.teacher_id = old.teacher_id
          and ((new.variation_id = old.variation_id and new.learner_id = old.learner_id)
            or exists (select 1 from permission
              where skill_id = new.skill_id and person_id = new.recorded_by and is_standing))))
        """,
    ).ignorable(),
    db_rules.drop("lesson_is_never_changed").ignorable(),
    // A teacher withdraws what they gave, and gives it back as they could have given it. An older
    // build takes any withdrawal for the elder's, so there only she can give it back.
    db_rules.on_update(
      "giver_or_elder_changes_permission",
      "permission",
      """
        new.skill_id = old.skill_id and new.person_id = old.person_id
        and (new.decided_by = 1 or (
          new.decided_by = old.decided_by
          and exists (select 1 from permission givers
            where givers.skill_id = new.skill_id and givers.person_id = new.decided_by
              and givers.is_standing)
          and (not new.is_standing or exists (select 1 from lesson
            where skill_id = new.skill_id and teacher_id = new.decided_by
              and learner_id = new.person_id))))
        """,
    ).ignorable(),
    db_rules.drop("only_elder_changes_permission").ignorable(),
    // An older build withdraws a teacher's permission by deleting it while it stands.
    db_rules.on_delete(
      "withdrawal_lasts_as_long_as_skill",
      "permission",
      "old.is_standing or not exists (select 1 from skill where id = old.skill_id)",
    ).ignorable(),
  ]
}
